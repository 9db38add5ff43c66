import csv
import keys
import tasks
import server/scenarios { Reply, TestClient }
import ./measure { Money }
import ./model
import ./scenes {
  add_estimator, admin, foreign_names, import_catalog, import_foreign_catalog, import_oak_boards,
  import_sample_catalog, job_body, json_line, json_line_in, test_keys, with_awkward_catalog,
  with_server,
}

with scenarios
with Keys, keys.KeyChecks = test_keys()

// Returns the path of the new job's shopping list.
fn add_job(estimator: TestClient, lines: [Text]) -> Text {
  "/jobs/{estimator.post("/jobs", job_body("Loft", lines)).int_at("id")}/shopping-list"
}

fn loft() -> List<Text> {
  [
    json_line("board", "m2", "42.5", "7/50"),
    json_line("Trim", "m", "12", "1/10"),
    json_line("Screws", "piece", "1000", "1/3"),
  ]
}

fn summary(reply: Reply, at: Int) -> Text {
  entry = "materials.{at}"
  purchases = List.filled_by(reply.int_at("{entry}.purchases.size"), i => {
    purchase = "{entry}.purchases.{i}"
    "{reply.int_at("{purchase}.packs")} {reply.text_at("{purchase}.product.sku")}"
  })

  figures = ["needed", "covered", "cost"].map(name => "{name} {reply.json_at("{entry}.{name}")}")
  (purchases + figures).join(", ")
}

test "a takeoff becomes the cheapest packs that cover it" {
  with_server(() => {
    import_sample_catalog()
    ann = add_estimator("ann")
    list = ann.get(add_job(ann, loft()))
    expect summary(list, 0) == "1 B-10, 7 B-1, needed 48.4500, covered 48.9600, cost 151.50"
    expect summary(list, 1) == "3 T-36, 1 T-24, needed 13.2000, covered 13.2000, cost 31.20"
    expect summary(list, 2) == "1 S-1000, 4 S-100, needed 1334.0000, covered 1400.0000, cost 46.00"
    expect list.json_at("total") == "228.70"
    expect ann.get(add_job(ann, [])).json_at("total") == "0.00"
  })
}

fn house() -> List<Text> {
  [
    json_line_in("Kitchen", "Board", "m2", "10.0000", "1/10"),
    json_line_in("Hall", "Trim", "m", "6.0000", "0/1"),
    json_line_in("Hall", "board", "m2", "12.0000", "3/20"),
    json_line_in("kitchen", "Trim", "m", "4.0000", "1/5"),
    json_line("Screws", "piece", "150.0000", "0/1"),
  ]
}

test "a material's lines are bought together, whatever their rooms" {
  with_server(() => {
    import_sample_catalog()
    ann = add_estimator("ann")
    path = add_job(ann, house())
    list = ann.get(path)
    expect list.int_at("materials.size") == 3 and list.json_at("total") == "118.20"
    expect summary(list, 0) == "1 B-10, needed 24.8000, covered 28.8000, cost 85.00"
    expect summary(list, 1) == "3 T-36, needed 10.8000, covered 10.8000, cost 25.20"
    expect summary(list, 2) == "2 S-100, needed 150.0000, covered 200.0000, cost 8.00"
    expect list.text_at("materials.0.material") == "Board"
    expect list.text_at("materials.0.unit") == "m2"
    expect list.body.count(`"takeoff"`) == 1 and list.json_at("materials.2.takeoff") == house()[4]
    expect ann.get("{path}.csv").body.lines()[1..] == [
      "Board,B-10,Plasterboard bundle,m2,28.8,1,85.00,85.00",
      "Trim,T-36,Trim 3.6 m,m,3.6,3,8.40,25.20",
      "Screws,S-100,Screws (bag),piece,100,2,4.00,8.00",
    ]
  })
}

// The cost of each of an entry's lines, with spaces between them.
fn line_costs(reply: Reply, at: Int) -> Text {
  lines = "materials.{at}.lines"
  List.filled_by(reply.int_at("{lines}.size"), i => reply.json_at("{lines}.{i}.cost")).join(" ")
}

test "an entry has its lines as the job shows them, each with its share of the cost" {
  with_server(() => {
    import_sample_catalog()
    ann = add_estimator("ann")
    list = ann.get(add_job(ann, house()))
    priced = List.filled_by(5, at => {
      house()[at].replace("}", ",\"cost\":{["37.70", "14.00", "47.30", "11.20", "8.00"][at]}}")
    })

    expect list.json_at("materials.0.lines") == "[{priced[0]},{priced[2]}]"
    expect list.json_at("materials.1.lines") == "[{priced[1]},{priced[3]}]"
    expect list.json_at("materials.2.lines") == "[{priced[4]}]"
  })
}

test "rooms are added up in order of first appearance, and spelled as they first were" {
  with_server(() => {
    import_sample_catalog()
    ann = add_estimator("ann")
    expect ann.get(add_job(ann, house())).json_at("rooms")
      == `[{"room":"Kitchen","cost":48.90},{"room":"Hall","cost":61.30},{"room":null,"cost":8.00}]`
    expect ann.get(add_job(ann, [])).json_at("rooms") == "[]"

    // The first entry has the last room, and the second spelling of another.
    lines = [
      json_line("Screws", "piece", "100", "0"),
      json_line_in("hall", "Trim", "m", "2.4", "0"),
      json_line_in("Loft", "Screws", "piece", "100", "0"),
      json_line_in("HALL", "Screws", "piece", "100", "0"),
    ]
    expect ann.get(add_job(ann, lines)).json_at("rooms")
      == `[{"room":null,"cost":4.00},{"room":"hall","cost":10.00},{"room":"Loft","cost":4.00}]`
  })
}

fn with_glue(quantity: Str) -> List<Text> {
  [
    json_line_in("Hall", "Glue", "piece", "0", "0"),
    json_line_in("Hall", "Board", "m2", "1", "0"),
    json_line_in("Loft", "Glue", "piece", quantity, "0"),
  ]
}

test "a material that isn't sold is refused at its first line with a quantity, if it has one" {
  with_server(() => {
    import_sample_catalog()
    ann = add_estimator("ann")
    refusal = ann.get(add_job(ann, with_glue("2")))
    expect refusal.status() == 422 and refusal.text_at("code") == "no_product"
    expect refusal.text_at("field") == "takeoff[2]"

    list = ann.get(add_job(ann, with_glue("0")))
    expect summary(list, 0) == "needed 0.0000, covered 0.0000, cost 0.00"
    expect line_costs(list, 0) == "0.00 0.00"
    expect summary(list, 1) == "1 B-1, needed 1.0000, covered 2.8800, cost 9.50"
    expect list.json_at("rooms") == `[{"room":"Hall","cost":9.50},{"room":"Loft","cost":0.00}]`
  })
}

test "three thirds make a whole, and the first room gets the odd cent" {
  with_server(() => {
    import_sample_catalog()
    ann = add_estimator("ann")
    lines = ["A", "B", "C"].map(room => json_line_in(room, "Screws", "piece", "25", "1/3"))
    list = ann.get(add_job(ann, lines))
    expect summary(list, 0) == "1 S-100, needed 100.0000, covered 100.0000, cost 4.00"
    expect line_costs(list, 0) == "1.34 1.33 1.33"
  })
}

test "wastes over large primes add up exactly" {
  with_server(() => {
    import_sample_catalog()
    ann = add_estimator("ann")
    primes = [999_999_937, 999_999_929, 999_999_893, 999_999_883, 999_999_797]
    wastes = primes.map(d => "1/{d}") + primes.map(d => "{d - 1}/{d}")
    var lines =
      List.filled_by(10, at => json_line_in("Room {at}", "Screws", "piece", "1", wastes[at]))
    lines.push(json_line_in("Room 10", "Screws", "piece", "85", "0"))
    list = ann.get(add_job(ann, lines))
    expect summary(list, 0) == "1 S-100, needed 100.0000, covered 100.0000, cost 4.00"
    expect line_costs(list, 0) == "{"0.04 ".repeat(5)}{"0.08 ".repeat(5)}3.40"

    lines[0] = json_line_in("Room 0", "Screws", "piece", "1", "2/999999937")
    expect summary(ann.get(add_job(ann, lines)), 0)
      == "2 S-100, needed 101.0000, covered 200.0000, cost 8.00"
  })
}

test "a saved job costs what a plain search says, from an imported catalog at real sizes" {
  with_server(() => {
    ann = add_estimator("ann")
    for seed in 100..104 {
      example = model.example(u64(seed))
      rows = example.catalog.map(
        row => "{row.sku},{row.name},{row.material},{row.unit.name},{row.pack_size},{row.price}"
      )
      expect import_catalog(rows.map(row => row[..])).status() == 200
      lines = example.takeoff.map(
        row => json_line(row.material, row.unit.name, "{row.quantity}", "{row.waste}")
      )
      list = ann.get(add_job(ann, lines))
      for at, cents in example.cents {
        expect list.json_at("materials.{at}.cost") == "{Money.units(cents)}"
      }
    }
  })
}

test "a tie in price gets the same mix whatever the order of the file's rows" {
  with_server(() => {
    ann = add_estimator("ann")
    path = add_job(ann, [json_line("Trim", "m", "6", "0")])
    rows: List<Str> = [
      "A,a,Trim,m,2.4,6", "B,b,Trim,m,2.4,6", "C,c,Trim,m,3.6,9", "D,d,Trim,m,3.6,9",
    ]
    for file in [rows, rows.reversed()] {
      expect import_catalog(file).status() == 200
      expect summary(ann.get(path), 0) == "1 C, 1 A, needed 6.0000, covered 6.0000, cost 15.00"
    }
  })
}

test "a list is refused, and never short, if a material isn't sold in its unit" {
  with_server(() => {
    import_sample_catalog()
    ann = add_estimator("ann")
    for missing in [json_line("Trim", "m2", "1", "0"), json_line("Glue", "piece", "1", "0")] {
      path = add_job(ann, [json_line("Trim", "m", "1", "0"), missing])
      reply = ann.get(path)
      expect reply.status() == 422 and reply.text_at("code") == "no_product"
      expect reply.text_at("field") == "takeoff[1]"
      expect ann.get("{path}.csv").status() == 422
    }
  })
}

test "a material beyond ASCII is bought whatever its case, spaces and way of typing accents" {
  with_server(() => {
    import_foreign_catalog()
    ann = add_estimator("ann")
    for (typed, sku) in foreign_names {
      path = add_job(ann, [json_line(typed, "m", "1", "0")])
      expect summary(ann.get(path), 0).starts_with("1 {sku}, needed")
      expect csv.rows(ann.get("{path}.csv").body, ',')[1][..2] == [typed, sku]
    }

    for other in ["Ètai", "石膏ホート"] {
      expect ann.get(add_job(ann, [json_line(other, "m", "1", "0")])).text_at("code")
        == "no_product"
    }
  })
}

test "a stray space in a material's name doesn't hide the cheaper pack" {
  with_server(() => {
    ann = add_estimator("ann")
    path = add_job(ann, [json_line("Oak board", "m2", "10", "0")])
    for gap in ["  ", "\t", "\u{a0}"] {
      import_oak_boards(gap)
      expect summary(ann.get(path), 0) == "1 O-10, needed 10.0000, covered 10.0000, cost 50.00"
    }
  })
}

test "part of a piece is rounded up after its waste, and a zero-width space isn't a space" {
  with_awkward_catalog(ann => {
    list = ann.get(add_job(ann, [json_line("Steel prop", "piece", "2.5", "3/2")]))
    expect summary(list, 0) == "7 E-1, needed 7.0000, covered 7.0000, cost 84.00"
    refusal = ann.get(add_job(ann, [json_line("Steel\u{200b}prop", "piece", "2.5", "3/2")]))
    expect refusal.status() == 422 and refusal.text_at("code") == "no_product"
  })
}

test "a total that's too large is refused" {
  with_server(() => {
    _ = import_catalog(["A,a,Gold,m,0.0001,10000000", "B,b,Gold,m2,0.0001,10000000"])
    ann = add_estimator("ann")
    one_line = add_job(ann, [json_line("Gold", "m", "100000000", "0")])
    two_lines =
      add_job(ann, [json_line("Gold", "m", "60", "0"), json_line("Gold", "m2", "60", "0")])
    expect ann.get(one_line).text_at("code") == "too_costly"
    expect ann.get(two_lines).text_at("code") == "too_costly"
    expect ann.get(two_lines).text_at("field") == "takeoff[1]"
  })
}

test "a list that's made during an import has one catalog's prices, and later ones have the new" {
  with_server(() => {
    before = import_catalog(["A,a,Trim,m,1,1"]).text_at("version")
    ann = add_estimator("ann")
    path = add_job(ann, [json_line("Trim", "m", "10", "0")])
    (_, list) = simulate(
      only: [],
      () => tasks.all(() => import_catalog(["B,b,Trim,m,1,2"]), () => ann.get(path)),
    )
    expect list.json_at("total")
      == if list.text_at("catalog_version") == before { "10.00" } else { "20.00" }
    expect ann.get(path).json_at("total") == "20.00"
  })
}

test "the list downloads as CSV" {
  with_server(() => {
    import_sample_catalog()
    ann = add_estimator("ann")
    reply = ann.get("{add_job(ann, loft())}.csv")
    expect reply.header("content-type") == sheets.content_type
    expect reply.header("content-disposition").contains("shopping-list-1.csv")
    expect reply.body.starts_with("\u{feff}")
    expect reply.body.lines() == [
      "material,sku,name,unit,pack_size,packs,price,cost",
      "board,B-10,Plasterboard bundle,m2,28.8,1,85.00,85.00",
      "board,B-1,Plasterboard sheet,m2,2.88,7,9.50,66.50",
      "Trim,T-36,Trim 3.6 m,m,3.6,3,8.40,25.20",
      "Trim,T-24,Trim 2.4 m,m,2.4,1,6.00,6.00",
      "Screws,S-1000,Screws (tub),piece,1000,1,30.00,30.00",
      "Screws,S-100,Screws (bag),piece,100,4,4.00,16.00",
    ]
  })
}

test "a spreadsheet can't run a supplier's text as a formula, or drop a SKU's zeros" {
  with_server(() => {
    _ = import_catalog(["007,=1+1,Trim,m,1,1"])
    ann = add_estimator("ann")
    reply = ann.get("{add_job(ann, [json_line("Trim", "m", "1", "0")])}.csv")
    expect csv.rows(reply.body, ',')[1][..3] == ["Trim", "'007", "'=1+1"]
  })
}

fn rooms_csv(list_path: Str) -> Text { list_path.replace("shopping-list", "rooms.csv") }

// Each row's cells, without any quotes.
fn sheet_rows(reply: Reply) -> List<Text> { csv.rows(reply.body, ',').map(row => row.join(",")) }

test "each line's cost downloads as CSV, in the takeoff's order, for the job's owner alone" {
  with_server(() => {
    import_sample_catalog()
    ann = add_estimator("ann")
    path = rooms_csv(add_job(ann, house()))
    reply = ann.get(path)
    expect reply.header("content-type") == sheets.content_type
    expect reply.header("content-disposition").contains("rooms-1.csv")
    expect sheet_rows(reply) == [
      "room,material,unit,quantity,waste,cost",
      "Kitchen,Board,m2,10,'1/10,37.70",
      "Hall,Trim,m,6,'0/1,14.00",
      "Hall,board,m2,12,'3/20,47.30",
      "kitchen,Trim,m,4,'1/5,11.20",
      ",Screws,piece,150,'0/1,8.00",
    ]
    expect [add_estimator("bo"), admin()].all(other => other.get(path).status() == 404)
    expect sheet_rows(ann.get(rooms_csv(add_job(ann, [])))) == sheet_rows(reply)[..1]
  })
}

test "rooms.csv is refused as the shopping list is" {
  with_server(() => {
    import_sample_catalog()
    ann = add_estimator("ann")
    path = add_job(ann, with_glue("2"))
    refusal = ann.get(rooms_csv(path))
    expect refusal.status() == 422 and refusal.text_at("code") == "no_product"
    expect refusal.text_at("field") == "takeoff[2]"
    expect sheet_rows(ann.get(rooms_csv(add_job(ann, with_glue("0")))))[1..]
      == ["Hall,Glue,piece,0,'0/1,0.00", "Hall,Board,m2,1,'0/1,9.50", "Loft,Glue,piece,0,'0/1,0.00"]
  })
}

test "a spreadsheet can't run a room or a material as a formula, or change it as a number" {
  with_server(() => {
    _ = import_catalog(["A,a,=1+1,m,1,1", "B,b,007,m,1,1"])
    ann = add_estimator("ann")
    lines = [
      json_line_in("1.10", "=1+1", "m", "0.25", "999999936/999999937"),
      json_line_in(`@A1, "top"`, "007", "m", "100", "0"),
    ]
    expect csv.rows(ann.get(rooms_csv(add_job(ann, lines))).body, ',')[1..] == [
      ["'1.10", "'=1+1", "m", "0.25", "'999999936/999999937", "1.00"],
      [`'@A1, "top"`, "'007", "m", "100", "'0/1", "100.00"],
    ]
  })
}

// The SKU of each row of the CSV, for a job that buys one of each.
fn sku_cells(skus: [Text]) -> List<Text> {
  rows = List.filled_by(skus.size, at => "{skus[at]},Pack,Stock {at},m,1,1")
  expect import_catalog(rows.map(row => row[..])).status() == 200
  ann = add_estimator("ann")
  path = add_job(ann, List.filled_by(skus.size, at => json_line("Stock {at}", "m", "1", "0")))
  csv.rows(ann.get("{path}.csv").body, ',')[1..].map(row => copy row[1])
}

test "a spreadsheet can't turn the SKU of 12 mm marine ply into March 12" {
  with_server(() => { expect sku_cells(["MAR12"]) == ["'MAR12"] })
}

test "any SKU that reads as a month and a number is marked, even among others" {
  with_server(() => {
    for month in [
      "JAN", "Feb", "march", "APR", "May", "JUNE", "jul", "Aug", "SEPT", "Oct", "NOV", "December",
    ] {
      for sku in ["{month}12", "{month}-01", "{month} 2400", "9{month}", "12-{month}-18"] {
        expect sku_cells(["PLY", sku]) == ["PLY", "'{sku}"]
      }
    }
  })
}

test "a SKU that reads as a date marks the others that have a digit, but such a room isn't marked" {
  with_awkward_catalog(ann => {
    lines = [json_line_in("May 2", "Board", "m2", "28", "0"), json_line("Ply", "m2", "2", "0")]
    path = add_job(ann, lines)
    expect csv.rows(ann.get("{path}.csv").body, ',')[1..].map(row => copy row[1])
      == ["'B-10", "'MAR12"]
    expect sheet_rows(ann.get(rooms_csv(path)))[1..]
      == ["May 2,Board,m2,28,'0/1,85.00", ",Ply,m2,2,'0/1,40.00"]
  })
}

test "other SKUs are left as they are" {
  with_server(() => {
    skus: List<Text> = ["B-10", "MA12", "MAR", "MARINE12", "MAR12X", "12"]
    expect sku_cells(skus) == skus
  })
}
