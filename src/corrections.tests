import keys
import tasks
import server/scenarios { TestClient, anonymous, kill, start }
import ./scenes {
  add_account, add_estimator, admin, correct, import_sample_catalog, job_body, json_line_in,
  search_products, skus, stored_rows, test_keys, with_awkward_catalog, with_server, with_token,
}
import ./two_trims { Sku, import_at, json_at, priced }

with scenarios
with Keys, keys.KeyChecks = test_keys()

// The scene is given Ann, who has saved job 1.
fn with_saved_job(scene: fn(TestClient)) {
  with_server(() => {
    import_sample_catalog()
    ann = add_estimator("ann")
    lines = [
      json_line_in("Kitchen", "Board", "m2", "10", "1/10"),
      json_line_in("Hall", "Board", "m2", "12", "3/20"),
    ]
    expect ann.post("/jobs", job_body("House", lines)).int_at("id") == 1
    expect bought(ann) == "1 B-10 for 85.00"
    scene(ann)
  })
}

fn bought(ann: TestClient) -> Text {
  list = ann.get("/jobs/1/shopping-list")
  expect list.int_at("materials.0.purchases.size") == 1
  packs = list.int_at("materials.0.purchases.0.packs")
  "{packs} {list.text_at("materials.0.purchases.0.product.sku")} for {list.json_at("total")}"
}

fn price_of(sku: Str) -> Text { search_products("sku = \"{sku}\"").json_at("items.0.price") }

test "a correction replies with the product, and a saved job uses its price" {
  with_saved_job(ann => {
    reply = correct("B-10", "90.00")
    expect reply.status() == 200
      and reply.body
        == `{"sku":"B-10","name":"Plasterboard bundle","material":"Board","unit":"m2","pack_size":28.8000,"price":90.00}`
    expect reply.body == search_products(`sku = "B-10"`).json_at("items.0")
    expect bought(ann) == "9 B-1 for 85.50"
    expect ann.get("/jobs/1/shopping-list").json_at("rooms")
      == `[{"room":"Kitchen","cost":37.92},{"room":"Hall","cost":47.58}]`
    expect ann.get("/jobs/1/shopping-list.csv").contains(",9,9.50,85.50")
    expect ["37.92", "47.58"].all(cost => ann.get("/jobs/1/rooms.csv").contains(cost))

    again = correct("B-10", "90.00")
    expect again.status() == 200 and again.body == reply.body
  })
}

test "searches filter and sort on corrected prices" {
  with_saved_job(ann => {
    import_sample_catalog(more: ["S 4/40,Screws,Screws,piece,100,4.00"])
    expect correct("T-36", "5.00").status() == 200 and correct("S 4/40", "7.25").status() == 200
    found = search_products("price < 8", "price")
    expect skus(found, "items") == "S-100 T-36 T-24 S 4/40"
    expect [0, 1, 2, 3].map(at => found.json_at("items.{at}.price"))
      == ["4.00", "5.00", "6.00", "7.25"]
    expect bought(ann) == "1 B-10 for 85.00"
  })
}

test "a price may be corrected to either limit" {
  with_saved_job(ann => {
    expect correct("B-10", "0").status() == 200 and bought(ann) == "1 B-10 for 0.00"
    expect correct("B-10", "10000000").status() == 200 and bought(ann) == "9 B-1 for 85.50"
    expect price_of("B-10") == "10000000.00"
  })
}

test "a price may be in quotes" {
  with_saved_job(_ => {
    expect correct("B-10", `"90.00"`).json_at("price") == "90.00"
  })
}

test "a bad correction is refused, and changes nothing" {
  with_saved_job(_ => {
    before = (search_products("").body, stored_rows())
    for price in ["-1", "-0.01", "1.005", "10000000.01", "1e400", "null", `"1.005"`, `"low"`] {
      expect correct("B-10", price).status() == 400
    }

    for body in [`{"sku":"B-10"}`, `{"price":1}`, `{"sku":"B-10","price":1,"pack_size":2}`, ""] {
      expect admin().patch("/products", body).status() == 400
    }

    for sku in ["b-10", "B-100", "B-", "B-%", " B-10", "B-10 ", "", "B".repeat(201)] {
      expect correct(sku, "1").status() == 404
    }

    expect correct("B-10\0", "1").status() == 400
    expect (search_products("").body, stored_rows()) == before
  })
}

test "only staff correct a price" {
  with_saved_job(ann => {
    before = stored_rows()
    expect correct("B-10", "1.00", ann).status() == 403
    expect correct("B-10", "1.00", anonymous()).status() == 401
    expect correct("B-10", "1.00", with_token("eve", "never issued")).status() == 401
    expect bought(ann) == "1 B-10 for 85.00" and stored_rows() == before
    expect correct("B-10", "1.00", add_account("sam", "staff").1).status() == 200
  })
}

test "a repeat sets the price again, even under its idempotency key" {
  with_awkward_catalog(_ => {
    with_key = admin().with_header("idempotency-key", "k")
    expect correct("B-10", "90.00", with_key).status() == 200
    expect correct("B-10", "95.00").status() == 200 and price_of("B-10") == "95.00"
    expect correct("B-10", "90.00", with_key).status() == 200 and price_of("B-10") == "90.00"
  })
}

test "a correction survives a restart" {
  with_saved_job(_ => {
    expect correct("B-10", "90.00").status() == 200
    kill()
    start([])
    expect price_of("B-10") == "90.00"
  })
}

test "the next import has the last word, even if it's the same file" {
  with_saved_job(ann => {
    before = ann.get("/catalog").body
    expect correct("B-10", "90.00").status() == 200
    expect ann.get("/catalog").body != before
    import_sample_catalog()
    expect price_of("B-10") == "85.00" and bought(ann) == "1 B-10 for 85.00"
    expect ann.get("/catalog").body == before
  })
}

test "a correction ends a client's copy of the catalog, unless the price is as it was" {
  with_saved_job(ann => {
    returning = ann.with_header("if-none-match", ann.get("/catalog").header("etag"))
    expect correct("B-10", "85").status() == 200 and returning.get("/catalog").status() == 304
    expect correct("B-10", "90").status() == 200
    fetched = returning.get("/catalog")
    expect fetched.status() == 200 and fetched.json_at("products.1.price") == "90.00"
    expect ann.get("/jobs/1/shopping-list").text_at("catalog_version") == fetched.text_at("version")
  })
}

// ## Against a model, at the same time, and with faults

type Dollars = Int where -1 <= it <= 2
type Step = by_staff(Sku, Dollars) | by_estimator(Sku, Dollars) | reimport(Bool) | restart
type Steps = List<Step> where it.size <= 12

// Whether a search and the compressed catalog both have just these products.
fn is_served(prices: Map<Sku, Int>) -> Bool {
  search_products("").json_at("items") == json_at(prices)
    and admin().get("/catalog").json_at("products") == json_at(prices)
}

test "each price is the last that staff gave, and a version never means two catalogs" (
  steps: Steps,
) {
  set_time_limit(5m)
  with_server(() => {
    ann = add_estimator("ann")
    var prices = priced(1, 1), versions = Map<Text, Text>()
    expect import_at(prices).status() == 200
    for step in steps {
      match step {
        :by_staff(sku, price) => {
          status = if price < 0 { 400 } else if sku == :unknown { 404 } else { 200 }
          expect correct(sku.name, "{price}").status() == status
          if status == 200 { prices[sku] = price }
        }
        :by_estimator(sku, price) => expect correct(sku.name, "{price}", ann).status() == 403
        :reimport(is_dearer) => {
          prices = priced(1, if is_dearer { 2 } else { 1 })
          expect import_at(prices).status() == 200
        }
        :restart => {
          kill()
          start([])
        }
      }

      expect is_served(prices)
      version = ann.get("/catalog").text_at("version")
      expect versions.get_or_insert(version, json_at(prices)) == json_at(prices)
    }
  })
}

test "corrections at the same time all count" {
  with_server(() => {
    _ = import_at(priced(1, 1))
    sent: List<(Text, Text)> = [("a", "2"), ("a", "3"), ("b", "4")]
    (replies, _) = simulate(
      only: [],
      () => tasks.all(
        () => tasks.map_index(3, at => correct(sent[at].0, sent[at].1)),
        () => admin().get("/catalog"),
      ),
    )
    expect replies.map(reply => reply.json_at("price")) == ["2.00", "3.00", "4.00"]
    expect is_served(priced(2, 4)) or is_served(priced(3, 4))
  })
}

test "a correction during an import comes wholly before it or after it" {
  with_server(() => {
    _ = import_at(priced(1, 1))
    (imported, corrected) =
      simulate(only: [], () => tasks.all(() => import_at(priced(2, 2)), () => correct("a", "3")))
    expect corrected.status() == 200
    is_import_last = admin().get("/catalog").text_at("version") == imported.text_at("version")
    expect is_served(if is_import_last { priced(2, 2) } else { priced(3, 2) })
  })
}

test "whatever fails during a correction, the catalog that's sent is the one that's stored" {
  set_time_limit(5m)
  with_server(() => {
    _ = import_at(priced(1, 1))
    (corrected, _) =
      simulate(() => tasks.all(() => correct("a", "2"), () => admin().get("/catalog")))
    expect is_served(priced(2, 1))
      or (is_served(priced(1, 1)) and corrected.end is not :status(200))
  })
}
