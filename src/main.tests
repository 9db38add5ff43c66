import server/scenarios { anonymous }
import ./scenes { add_estimator, admin, test_keys, with_server }

with scenarios
with Keys, KeyChecks = test_keys()

test "only staff hand out tokens, and a new token ends the last one" {
  with_server(() => {
    ann = add_estimator("ann")
    expect ann.get("/products").body == `{"items":[]}`
    expect anonymous().get("/products").status() == 401
    expect ann.post("/accounts", `{"name":"bo","role":"staff"}`).status() == 403
    expect ann.post("/accounts/2/token", "").status() == 403
    expect admin().post("/accounts/2/token", "").status() == 201
    expect ann.get("/products").status() == 401
  })
}
