import keys
import tasks
import server/scenarios { Reply, TestClient, anonymous, wait }
import ./scenes {
  add_estimator, admin, import_sample_catalog, job_body, json_line, stored_rows, test_keys,
  with_awkward_catalog, with_server, with_token,
}

with scenarios
with Keys, keys.KeyChecks = test_keys()

fn adding(name: Str, role: Str) -> Int {
  admin().post("/accounts", json.object().text("name", name).text("role", role).finish()).status()
}

test "an account needs a name of up to 100 characters and a known role, and a token needs an account" {
  with_awkward_catalog(_ => {
    expect adding("é".repeat(100), "estimator") == 201
    expect adding("é".repeat(101), "estimator") == 400 and adding("", "estimator") == 400
    expect adding("bo", "admin") == 400
    expect admin().post("/accounts/999999/token", "").status() == 404
  })
}

test "only staff hand out tokens, and a new token ends the last one" {
  with_server(() => {
    ann = add_estimator("ann")
    expect ann.get("/products").body == `{"items":[]}`
    expect anonymous().get("/products").status() == 401
    expect ann.post("/accounts", `{"name":"bo","role":"staff"}`).status() == 403
    expect ann.post("/accounts/2/token", "").status() == 403
    expect admin().post("/accounts/2/token", "").status() == 201
    expect ann.get("/products").status() == 401
  })
}

test "staff can't make themselves a token for the admin's account" {
  with_server(() => {
    (_, sam) = scenes.add_account("sam", "staff")
    reply = sam.post("/accounts/1/token", "")
    expect reply.status() == 409 and reply.text_at("code") == "admin_account"
  })
}

test "whoever asks for whose token, an account always has just one that works" {
  with_server(() => {
    accounts = [
      (1, admin()),
      scenes.add_account("sam", "staff"),
      scenes.add_account("ann", "estimator"),
    ]
    (_, asker) = accounts[each(0..3)]
    (id, holder) = accounts[each(0..3)]
    reply = asker.post("/accounts/{id}/token", "")
    is_replaced = reply.status() == 201
    expect holder.get("/jobs").status() == if is_replaced { 401 } else { 200 }
    if is_replaced {
      expect with_token("new", reply.text_at("token")).get("/jobs").status() == 200
    }
  })
}

// ## A token that's replaced during a write

// Each way to change something. Sam's account is 2, Ann's is 3, and Sam has job 1.
table Write   | method: Str | path: Str           | body: Str {
  own_token   | "POST"      | "/accounts/2/token" | "\{}"
  other_token | "POST"      | "/accounts/3/token" | "\{}"
  new_account | "POST"      | "/accounts"         | `{"name":"eve","role":"staff"}`
  correction  | "PATCH"     | "/products"         | `{"sku":"B-10","price":1}`
  new_catalog | "PUT"       | "/catalog"          | "sku,name,material,unit,pack_size,price\nA,a,Trim,m,1,1"
  new_job     | "POST"      | "/jobs"             | `{"name":"Shed","takeoff":[]}`
  changed_job | "PUT"       | "/jobs/1"           | `{"name":"Shed","takeoff":[]}`
  deleted_job | "DELETE"    | "/jobs/1"           | "\{}"
}

fn Write.send(self, client: TestClient) -> Reply {
  client.call(@method, @path, @body, if self == :new_catalog { :text } else { :json })
}

fn with_sam(scene: fn(TestClient)) {
  with_server(() => {
    import_sample_catalog()
    (_, sam) = scenes.add_account("sam", "staff")
    _ = scenes.add_account("ann", "estimator")
    expect sam.post("/jobs", job_body("Loft", [json_line("Trim", "m", "1", "0")])).int_at("id") == 1
    scene(sam)
  })
}

// Returns a client with Sam's new token, and all that's stored just after it's been answered.
fn replace_sams_token() -> (TestClient, List<List<Text?>>) {
  reply = admin().post("/accounts/2/token", "")
  expect reply.status() == 201
  (with_token("new sam", reply.text_at("token")), stored_rows())
}

test "a request that's held open while its token is replaced gets 401, and changes nothing" {
  write = each(Write.all)
  with_sam(sam => {
    (held, (new_sam, rows)) = tasks.all(
      () => write.send(sam.with_slow_body(1s)),
      () => {
        wait(500ms)
        replace_sams_token()
      },
    )

    expect held.status() == 401 and stored_rows() == rows
    expect write.send(new_sam).status() is 200 | 201 | 204
  })
}

test "however a request and the replacement of its token overlap, nothing changes after the answer" {
  set_time_limit(5m)
  write = each(Write.all)
  with_sam(sam => {
    (raced, (new_sam, rows)) =
      simulate(only: [], () => tasks.all(() => write.send(sam), () => replace_sams_token()))
    expect raced.status() is 200 | 201 | 204 | 401 and stored_rows() == rows
    expect new_sam.get("/jobs").status() == 200 and sam.get("/jobs").status() == 401
  })
}

test "of two staff who replace each other's tokens at once, just one does" {
  with_sam(sam => {
    (id, tom) = scenes.add_account("tom", "staff")
    (by_sam, by_tom) = simulate(
      only: [],
      () => tasks.all(
        () => sam.post("/accounts/{id}/token", ""),
        () => tom.post("/accounts/2/token", ""),
      ),
    )
    expect [by_sam.status(), by_tom.status()].sorted() == [201, 401]
  })
}
