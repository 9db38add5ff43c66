import keys
import tasks
import server/scenarios
import ./scenes {
  add_estimator, admin, import_catalog, import_sample_catalog, skus, test_keys, with_server,
}

with scenarios
with Keys, keys.KeyChecks = test_keys()

fn listed() -> Text { skus(admin().get("/products"), "items") }

test "an import replaces the whole catalog" {
  with_server(() => {
    import_sample_catalog()
    reply = import_catalog(["T-24,Trim,Trim,m,2.4,6.25", "A-1,Sheet,Board,m2,2.9768,12"])
    expect reply.int_at("products") == 2 and listed() == "A-1 T-24"
    expect admin().get("/products").json_at("items.0")
      == `{"sku":"A-1","name":"Sheet","material":"Board","unit":"m2","pack_size":2.9768,"price":12.00}`
  })
}

test "only staff import" {
  with_server(() => {
    expect add_estimator("ann").put("/catalog", "", :text).status() == 403
  })
}

test "an import that fails changes nothing" {
  with_server(() => {
    _ = import_catalog(["A,Trim,Trim,m,1,1"])

    // The first is refused as it's read. Only the database refuses the second, for its NUL.
    for bad in ["C,Trim,Trim,m,0,1", "C,Tr\0im,Trim,m,1,1"] {
      expect import_catalog(["B,Trim,Trim,m,1,1", bad]).status() == 400
      expect listed() == "A"
    }
  })
}

test "imports at the same time don't mix" {
  with_server(() => {
    files = [["A,a,Trim,m,1,1", "B,b,Trim,m,1,1"], ["B,b,Trim,m,1,2", "C,c,Trim,m,1,2"]]
    simulate(only: [], () => {
      expect tasks.map_index(2, at => import_catalog(files[at]).status()) == [200, 200]
    })

    expect listed() is "A B" | "B C"
  })
}
