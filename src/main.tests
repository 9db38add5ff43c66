// Tests that no route lets one caller see or change another's jobs.
import server/access_test { Customer }
import server/scenarios { anonymous }
import server/test_db
import server/two_worlds
import ./scenes {
  add_estimator, admin, import_sample_catalog, job_body, json_line, json_line_in, test_keys,
  with_server,
}

with scenarios
with Keys, KeyChecks = test_keys()

fn set_up_estimator(name: Str) -> Customer {
  import_sample_catalog()
  estimator = add_estimator(name)
  for room in ["loft", "shed"] {
    body = job_body("{name}'s {room}", [json_line_in("{name}'s stairs", "Trim", "m", "18", "1/10")])
    _ = estimator.put("/jobs/{estimator.post("/jobs", body).int_at("id")}", body)
  }

  _ = estimator.get("/jobs?after={estimator.get("/jobs?limit=1").text_at("next")}")
  _ = estimator.get("/products?filter=price%3C10&sort=price")
  _ = admin().patch("/products", `{"sku":"B-10","price":90}`)
  Customer {
    people: [estimator],
    staff: [admin()],
    staff_only: ["PATCH /products"],
    never_changes: [([estimator], "select * from product, catalog")],
  }
}

// This finds each route by itself, and fails if one estimator can see or change another's data,
// or can change the catalog.
test "each route keeps estimators apart" {
  set_time_limit(5m)
  access_test.run(
    with_server,
    set_up_estimator,
    [
      :shared("GET /products"),
      :shared("GET /catalog"),
      :untested("PUT /catalog"),  // Only staff can call these, which other tests check.
      :untested("/accounts/*"),
    ],
    read_rows: test_db.rows,
  )
}

fn loft() -> Text {
  job_body("Loft", [json_line_in("Eaves", "Trim", "m", "18", "1/10")])
}

test "neither another estimator nor staff can tell what's in a job" {
  set_time_limit(5m)
  two_worlds.run(with_server, worlds => {
    import_sample_catalog()
    (ann, bo) = (add_estimator("ann"), add_estimator("bo"))
    _ = bo.post("/jobs", loft())

    // Only the first has a shopping list, so a refusal would tell them apart too.
    vault =
      job_body("Vault", [json_line("Gold", "m2", "7", "0"), json_line("Board", "m2", "5", "1/3")])
    _ = worlds.secretly_either(
      owner: ann,
      outsiders: [bo, admin(), anonymous()],
      () => ann.post("/jobs", loft()),
      () => ann.post("/jobs", vault),
    )
  })
}

test "nor can they tell that there is one, except by the id of their own next job" {
  set_time_limit(5m)
  two_worlds.run(
    with_server,
    worlds => {
      import_sample_catalog()
      (ann, bo) = (add_estimator("ann"), add_estimator("bo"))
      _ = bo.post("/jobs", loft())
      _ = worlds.secretly(
        owner: ann,
        outsiders: [bo, admin(), anonymous()],
        () => ann.post("/jobs", loft()),
      )
      worlds.also_get(["/jobs?limit=1"])
    },
    except: ["POST /jobs"],
  )
}

test "neither another estimator nor staff can change a job, or replay the request that added it" {
  with_server(() => {
    import_sample_catalog()
    ann = add_estimator("ann")
    added = ann.with_header("idempotency-key", "k").post("/jobs", loft())
    path = "/jobs/{added.int_at("id")}"
    for other in [add_estimator("bo"), admin()] {
      expect other.put(path, job_body("Mine", [])).status() == 404
      expect other.delete(path).status() == 404
      own = other.with_header("idempotency-key", "k").post("/jobs", loft())
      expect own.int_at("id") != added.int_at("id")
      expect other.delete("/jobs/{own.int_at("id")}").status() == 204
    }

    expect ann.get(path).body == added.body
  })
}
