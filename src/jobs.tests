import keys
import tasks
import server/scenarios
import ./scenes {
  add_estimator, job_body, json_line, json_line_in, test_keys, with_awkward_catalog, with_server,
}

with scenarios
with Keys, keys.KeyChecks = test_keys()

fn board() -> Text { json_line("Board", "m2", "42.5000", "7/50") }
fn trim() -> Text { json_line("Trim", "m", "18.0000", "10/100") }

test "a job is saved, replaced and deleted, and the next one is left alone" {
  with_server(() => {
    ann = add_estimator("ann")
    added = ann.post("/jobs", job_body("Loft", [trim(), board()]))
    expect added.status() == 201 and added.json_at("takeoff") == "[{trim()},{board()}]"
    path = "/jobs/{added.int_at("id")}"
    other = ann.post("/jobs", job_body("Shed", [trim()]))
    expect ann.get(path).body == added.body

    expect ann.put(path, job_body("Attic", [board()])).status() == 200
    expect ann.get(path).json_at("takeoff") == "[{board()}]"
    expect ann.get("/jobs").text_at("items.0.name") == "Attic"

    expect ann.delete(path).status() == 204
    expect ann.get(path).status() == 404
      and ann.put(path, job_body("Loft", [trim()])).status() == 404
    expect ann.get("/jobs/{other.int_at("id")}").body == other.body
  })
}

test "jobs are listed in pages, in the order that they were added" {
  with_awkward_catalog(ann => {
    for name in ["Loft", "Attic", "Shed"] {
      expect ann.post("/jobs", job_body(name, [])).status() == 201
    }

    first = ann.get("/jobs?limit=2")
    expect first.json_at("items") == `[{"id":1,"name":"Loft"},{"id":2,"name":"Attic"}]`
    expect ann.get("/jobs?limit=2&after={first.text_at("next")}").body
      == `{"items":[{"id":3,"name":"Shed"}]}`
  })
}

test "a room is shown as it was written, and a line that has none is shown without one" {
  with_server(() => {
    ann = add_estimator("ann")
    in_hall = json_line_in(" HALL é", "Board", "m2", "1.0000", "0/1")
    added = ann.post("/jobs", job_body("Loft", [in_hall, trim().replace("\{", `{"room":null,`)]))
    expect added.status() == 201 and added.json_at("takeoff") == "[{in_hall},{trim()}]"
    expect ann.get("/jobs/{added.int_at("id")}").body == added.body
  })
}

test "a bad line is refused by its position, and the job stays as it was" {
  with_server(() => {
    ann = add_estimator("ann")
    added = ann.post("/jobs", job_body("Loft", [trim()]))
    path = "/jobs/{added.int_at("id")}"
    for (bad, field) in [
      (json_line(" BOARD", "m2", "1", "0"), "takeoff[1]"),
      (json_line("Trim", "m", "100000000", "1/50"), "takeoff[1]"),
      (json_line("Trim", "m", "-1", "0"), "takeoff[1].quantity"),
      (json_line("Trim", "m", "1.00001", "0"), "takeoff[1].quantity"),
      (json_line("Trim", "m", "1", "0.14"), "takeoff[1].waste"),
      (json_line("Trim", "ft", "1", "0"), "takeoff[1].unit"),
      (json_line_in("", "Trim", "m", "1", "0"), "takeoff[1].room"),
      (json_line_in("  ", "Trim", "m", "1", "0"), "takeoff[1].room"),
      (json_line_in("é".repeat(201), "Trim", "m", "1", "0"), "takeoff[1].room"),
    ] {
      reply = ann.put(path, job_body("Attic", [board(), bad]))
      expect reply.status() == 400 and reply.text_at("field") == field
    }

    expect ann.get(path).body == added.body
  })
}

// The status of saving a job with these lines, and for a refusal its code and field.
fn saving(lines: [Text]) -> Text {
  reply = add_estimator("ann").post("/jobs", job_body("Loft", lines))
  if reply.status() == 201 { return "201" }
  "{reply.status()} {reply.text_at("code")} {reply.text_at("field")}"
}

test "a material and unit may be repeated in another room, but not in the same one" {
  with_server(() => {
    repeated = "400 repeated_material takeoff[1]"
    hall = json_line_in("Hall", "Board", "m2", "1", "0")
    hall_again = json_line_in(" HALL", "board", "m2", "2", "1/10")
    (nowhere, nowhere_again) =
      (json_line("Board", "m2", "1", "0"), json_line("board", "m2", "2", "1/10"))
    expect saving([hall, hall_again]) == repeated and saving([nowhere, nowhere_again]) == repeated
    expect saving([hall, nowhere_again]) == "201" and saving([nowhere, hall_again]) == "201"
    for (other, outcome) in [("E\u{301}TAGE\u{a0}", repeated), ("Etage", "201")] {
      expect saving(["Étage", other].map(room => json_line_in(room, "Trim", "m", "1", "0")))
        == outcome
    }
  })
}

test "the limit is on a material's sum, and the earliest line that takes one over it is named" {
  with_server(() => {
    start = [
      json_line_in("A", "Board", "m2", "60000000", "0"),
      json_line_in("A", "Trim", "m", "1", "0"),
    ]
    over = json_line_in("B", "Board", "m2", "40000000", "1/100")
    expect saving(start + [over]) == "400 too_large takeoff[2]"
    expect saving(start + [json_line_in("B", "Board", "m2", "40000000", "0")]) == "201"
    expect saving(start + [json_line_in("B", "Board", "m", "100000000", "0")]) == "201"
    expect saving(start + [json_line_in("B", "Trim", "m", "100000000", "0"), over])
      == "400 too_large takeoff[2]"
    expect saving(start + [over, start[1]]) == "400 too_large takeoff[2]"
    expect saving(start + [start[0]]) == "400 repeated_material takeoff[2]"
  })
}

test "a material beyond ASCII can't be repeated in another spelling" {
  with_server(() => {
    ann = add_estimator("ann")
    for (other, status) in [("éTAI", 400), ("E\u{301}tai\u{a0}", 400), ("Etai", 201)] {
      body = job_body("Loft", [json_line("Étai", "m", "1", "0"), json_line(other, "m", "1", "0")])
      expect ann.post("/jobs", body).status() == status
    }
  })
}

test "takeoffs that are saved at the same time don't mix" {
  with_server(() => {
    ann = add_estimator("ann")
    path = "/jobs/{ann.post("/jobs", job_body("Loft", [])).int_at("id")}"
    bodies = [job_body("A", [board(), trim()]), job_body("B", [trim()])]
    saved = simulate(only: [], () => tasks.map(bodies, body => ann.put(path, body)))
    expect saved.all(reply => reply.status() == 200)
    now = ann.get(path).body
    expect saved.any(reply => reply.body == now)
  })
}

test "a retry doesn't add a job twice, even if a reply is lost" {
  with_server(() => {
    ann = add_estimator("ann").with_header("idempotency-key", "k")
    _ = simulate(only: [:lost_reply], () => ann.post("/jobs", job_body("Loft", [trim()])))
    expect ann.post("/jobs", job_body("Loft", [trim()])).status() == 201
    expect ann.get("/jobs").int_at("items.size") == 1
  })
}
