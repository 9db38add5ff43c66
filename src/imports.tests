import keys
import tasks
import server/scenarios { Reply }
import ./scenes {
  add_estimator, admin, awkward_catalog, import_catalog, import_sample_catalog, skus, test_keys,
  with_awkward_catalog, with_server,
}

with scenarios
with Keys, keys.KeyChecks = test_keys()

fn listed() -> Text { skus(admin().get("/products"), "items") }

test "an import replaces the whole catalog" {
  with_server(() => {
    import_sample_catalog()
    reply = import_catalog(["T-24,Trim,Trim,m,2.4,6.25", "A-1,Sheet,Board,m2,2.9768,12"])
    expect reply.int_at("products") == 2 and listed() == "A-1 T-24"
    expect admin().get("/products").json_at("items.0")
      == `{"sku":"A-1","name":"Sheet","material":"Board","unit":"m2","pack_size":2.9768,"price":12.00}`
  })
}

test "only staff import" {
  with_server(() => {
    expect add_estimator("ann").put("/catalog", "", :text).status() == 403
  })
}

test "an import that fails changes nothing" {
  with_server(() => {
    _ = import_catalog(["A,Trim,Trim,m,1,1"])

    // Only the database refuses the last, for its NUL. The others are refused as they're read.
    for bad in ["C,Trim,Trim,m,0,1", "C,\",Trim,m,1,1\nD,\",Trim,m,1,1", "C,Tr\0im,Trim,m,1,1"] {
      expect import_catalog(["B,Trim,Trim,m,1,1", bad]).status() == 400
      expect listed() == "A"
    }
  })
}

fn import_with_columns(count: Size) -> Reply {
  extra = ",note".repeat(count - 6)
  file = "sku,name,material,unit,pack_size,price{extra}\nA,Trim,Trim,m,1,1{extra}"
  admin().put("/catalog", file, :text)
}

test "a file has to be UTF-8, and can have up to 1,000 columns" {
  with_awkward_catalog(_ => {
    latin_1 = awkward_catalog.char_list().map(c => u8(Int(c)))
    expect admin().call_with_bytes("PUT", "/catalog", latin_1).status() == 400
    expect import_with_columns(1_001).status() == 400
    expect listed() == "B-1 B-10 E-1 MAR12"
    expect import_with_columns(1_000).int_at("products") == 1 and listed() == "A"
  })
}

test "imports at the same time don't mix" {
  with_server(() => {
    files = [["A,a,Trim,m,1,1", "B,b,Trim,m,1,1"], ["B,b,Trim,m,1,2", "C,c,Trim,m,1,2"]]
    simulate(only: [], () => {
      expect tasks.map_index(2, at => import_catalog(files[at]).status()) == [200, 200]
    })

    expect listed() is "A B" | "B C"
  })
}

test "whatever fails during an import, the catalog that's sent is the whole of the one that's stored" {
  set_time_limit(5m)
  with_server(() => {
    _ = import_catalog(["A,a,Trim,m,1,1", "B,b,Trim,m,1,1"])
    (imported, _) = simulate(
      () => tasks.all(
        () => import_catalog(["C,c,Trim,m,1,1", "D,d,Trim,m,1,1"]),
        () => admin().get("/catalog"),
      )
    )
    expect listed() == "C D" or (listed() == "A B" and imported.end is not :status(200))
    expect skus(admin().get("/catalog"), "products") == listed()
  })
}
