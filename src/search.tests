import keys
import server/scenarios { Reply }
import ./scenes {
  admin, foreign_names, import_catalog, import_foreign_catalog, import_oak_boards,
  import_sample_catalog, search_products, skus, test_keys, with_awkward_catalog, with_server,
}

with scenarios
with Keys, keys.KeyChecks = test_keys()

fn found(filter: Str, sort: Str = "") -> Text { skus(search_products(filter, sort), "items") }

test "products are found by material, unit and price" {
  with_server(() => {
    import_sample_catalog()
    expect found(`material = "TRIM"`) == "T-24 T-36"
    expect found(`material contains "crew"`) == "S-100 S-1000"
    expect found(`unit in ("m", "m2") and price <= 8.40`) == "T-24 T-36"
    expect found(`unit != "m" and price > 9.5`, "-price") == "B-10 S-1000"
    expect found(`pack_size = 2.88`) == "B-1"
    expect found(`material = "'; drop table product; --"`) == ""
    expect search_products(`material = "trim"`).text_at("items.0.material") == "Trim"
  })
}

test "a material beyond ASCII is found whatever its case, spaces and way of typing accents" {
  with_server(() => {
    import_foreign_catalog()
    for (typed, sku) in foreign_names {
      for operator in ["=", "contains", "starts_with"] {
        expect found("material {operator} \"{typed}\"") == sku
      }
    }

    expect found(`material in ("ÉTAI", "брус")`) == "F-2 R-1"
    expect found(`material != "ÉTAI" and price < 4`) == "F-1 G-1"
    expect found(`material = "Ètai"`) == "" and found(`material = "石膏ホート"`) == ""
    expect search_products(`material = "γύψος"`).text_at("items.0.material") == "Γύψος"
  })
}

test "a material is found whatever space is between its words, and is shown as it was imported" {
  with_server(() => {
    for gap in ["  ", "\t", "\u{a0}"] {
      import_oak_boards(gap)
      reply = search_products(`material = "oak board"`)
      expect skus(reply, "items") == "O-1 O-10"
      expect [0, 1].map(at => reply.text_at("items.{at}.material"))
        == ["Oak board", "Oak{gap}board"]
      for operator in ["=", "contains", "starts_with"] {
        expect found("material {operator} \"oak \u{a0} board\"") == "O-1 O-10"
      }
    }
  })
}

test "other fields are matched exactly, except for the case of A to Z in part of one" {
  with_awkward_catalog(_ => {
    expect found(`name contains "SHEET"`) == "B-1" and found(`name starts_with "Étai"`) == "E-1"
    for filter in [`name = "sheet"`, `name contains "étai"`, `unit = "M2"`] {
      expect found(filter) == ""
    }
  })
}

test "pages follow the sort order" {
  with_server(() => {
    import_sample_catalog()
    first = search_products("", "material,-price", "&limit=3")
    expect skus(first, "items") == "B-10 B-1 S-1000"
    second = search_products("", "material,-price", "&limit=3&after={first.text_at("next")}")
    expect skus(second, "items") == "S-100 T-36 T-24"
  })
}

test "after an import, a search's next page comes from the new catalog" {
  with_awkward_catalog(_ => {
    first = search_products("price >= 0", "sku", "&limit=2")
    expect skus(first, "items") == "B-1 B-10"
    expect import_catalog(["A-1,New,Trim,m,1,1.00", "C-1,New,Trim,m,1,1.00"]).status() == 200
    second = search_products("price >= 0", "sku", "&limit=2&after={first.text_at("next")}")
    expect skus(second, "items") == "C-1"
  })
}

test "a search that makes no sense is refused" {
  with_server(() => {
    for filter in ["price <", `price = "low"`, `color = "red"`, `material_key = "trim"`] {
      expect search_products(filter).status() == 400
    }

    expect search_products("", "color").status() == 400
  })
}
