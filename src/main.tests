import server/access_test { Customer }
import server/scenarios { anonymous }
import ./scenes {
  add_estimator, admin, import_sample_catalog, job_body, line, test_keys, with_server,
}

with scenarios
with Keys, KeyChecks = test_keys()

test "only staff hand out tokens, and a new token ends the last one" {
  with_server(() => {
    ann = add_estimator("ann")
    expect ann.get("/products").body == `{"items":[]}`
    expect anonymous().get("/products").status() == 401
    expect ann.post("/accounts", `{"name":"bo","role":"staff"}`).status() == 403
    expect ann.post("/accounts/2/token", "").status() == 403
    expect admin().post("/accounts/2/token", "").status() == 201
    expect ann.get("/products").status() == 401
  })
}

fn set_up_estimator(name: Str) -> Customer {
  import_sample_catalog()
  estimator = add_estimator(name)
  for room in ["loft", "shed"] {
    body = job_body("{name}'s {room}", [line("Trim", "m", "18", "1/10")])
    _ = estimator.put("/jobs/{estimator.post("/jobs", body).int_at("id")}", body)
  }

  _ = estimator.get("/jobs?after={estimator.get("/jobs?limit=1").text_at("next")}")
  Customer { people: [estimator] }
}

// This finds each route by itself, and fails if one estimator can see or change another's data.
test "each route keeps estimators apart" {
  set_time_limit(5m)
  access_test.run(with_server, set_up_estimator, [
    :shared("/products"),
    :shared("GET /catalog"),
    :untested("PUT /catalog"),  // Only staff can call these, which other tests check.
    :untested("/accounts/*"),
  ])
}
