// Each estimator keeps their own jobs. A job is a name and a takeoff.
import error
import json { Json }
import sql { Row }
import server/db { Page, Tx }
import server/http { Created, SignedIn }
import server/owned
import server/row
import server/row_ids { Id, Searchable }
import server/verbs { Verbs }
import ./access { Bearer, Jobs }
import ./names { Name }
import ./takeoff { Line, Takeoff }

pub fn add_routes(edit router: http.Router<Bearer>) {
  router.read("GET /jobs", list_jobs)
  router.query("GET /jobs/:id", find_job)
  router.change("DELETE /jobs/:id", delete_job)

  // This fits 1,000 lines with the longest names, even if JSON escapes each character in 12 bytes.
  // Matching that many names can take longer than the usual 250 ms.
  router.with(http.Options { max_body: 5 << 20, cpu: 2s }, group => {
    group.change("POST /jobs", add_job)
    group.change("PUT /jobs/:id", replace_job)
  })
}

data Heading is Json, Row { id: Id<Jobs>, name: Text }
data JobBody is Json { name: Name, takeoff: Takeoff }
data StoredLine is Row { position: Int, line: Line }

pub data Job { id: Id<Jobs>, name: Text, takeoff: List<Line> }
pub Job is Json
Job is Searchable { skip takeoff }  // Its lines are deleted with it, so they need no ids.

fn list_jobs(caller: SignedIn<Bearer>, paging: owned.Wanted<100>) -> Page<Heading> {
  db.page<Heading>(access.jobs_to_read(caller), "id", paging.page())
}

// Someone else's job gets 404, as if it didn't exist.
pub fn find_job(caller: SignedIn<Bearer>, edit tx: Tx, id: Int) -> Job {
  heading = error.found(tx.find<Heading>(access.jobs_to_read(caller), id))
  lines = tx.all<Line>("select * from {access.lines_to_read(caller, id)} order by position")
  Job { id: heading.id, name: heading.name, takeoff: lines }
}

fn add_job(caller: SignedIn<Bearer>, edit tx: Tx, body: JobBody) -> Created<Job> {
  access.hold_token(caller, edit tx)
  id = row.required(
    tx.execute_one<Int>(
      "insert into {access.jobs_to_change(caller)} (name) values ({body.name}) returning id"
    )
  )
  add_lines(caller, edit tx, id, body.takeoff)
  Created(find_job(caller, edit tx, id))
}

fn replace_job(caller: SignedIn<Bearer>, edit tx: Tx, id: Int, body: JobBody) -> Job {
  access.hold_token(caller, edit tx)
  tx.must_change("update {access.jobs_to_change(caller)} set name = {body.name} where id = {id}")
  tx.execute("delete from {access.lines_to_change(caller, id)}")
  add_lines(caller, edit tx, id, body.takeoff)
  find_job(caller, edit tx, id)
}

fn add_lines(caller: SignedIn<Bearer>, edit tx: Tx, id: Int, lines: [Line]) {
  claim before access.lines_to_change(_, _) { takeoff.is_valid(lines) }

  takeoff.validate(lines)
  rows = List.filled_by(lines.size, position => StoredLine { position, line: lines[position] })
  _ = tx.insert_all(access.lines_to_change(caller, id), rows)
}

fn delete_job(caller: SignedIn<Bearer>, edit tx: Tx, id: Int) {
  access.hold_token(caller, edit tx)
  tx.must_change("delete from {access.jobs_to_change(caller)} where id = {id}")
}
