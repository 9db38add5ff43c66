import keys
import tasks
import server/scenarios { Reply, anonymous, checkpoint, kill, set_peer, start, wait }
import ./scenes { admin, correct, import_catalog, test_keys, with_server }
import ./two_trims { import_at, json_at, priced }

with scenarios
with Keys, keys.KeyChecks = test_keys()

// This is large enough to be worth compressing.
fn import_trims(price: Str) -> Reply {
  rows = List.filled_by(50, at => "T-{at},Trim,Trim,m,2.4,{price}")
  import_catalog(rows.map(text => text[..]))
}

fn fetch_gzipped() -> Reply {
  admin().with_header("accept-encoding", "gzip").get("/catalog")
}

fn count_loads(since: scenarios.Checkpoint) -> Int {
  since.log_lines().count(line => line.contains("compressed the stored catalog"))
}

test "the catalog is compressed as it's imported, and sent that way to clients that accept it" {
  with_server(() => {
    expect admin().get("/catalog").body == `{"version":"empty","products":[]}`
    version = import_trims("6").text_at("version")
    since = checkpoint()
    (plain, gzipped) = (admin().get("/catalog"), fetch_gzipped())
    expect plain.text_at("version") == version and plain.int_at("products.size") == 50
    expect gzipped.header("content-encoding") == "gzip"
    expect gzipped.bytes().size < plain.bytes().size / 4
    expect count_loads(since) == 0
    expect anonymous().get("/catalog").status() == 401
  })
}

test "a client keeps its copy until the products change" {
  with_server(() => {
    _ = import_trims("6")
    first = fetch_gzipped()
    expect first.header("cache-control") == "private, no-cache"
    returning = admin().with_header("if-none-match", first.header("etag"))
    expect returning.get("/catalog").status() == 304
    _ = import_trims("6")
    expect returning.get("/catalog").status() == 304
    _ = import_trims("7")
    expect returning.get("/catalog").json_at("products.0.price") == "7.00"
  })
}

test "after a restart, a crowd gets the same catalog, which is compressed once" {
  with_server(() => {
    _ = import_trims("6")
    before = fetch_gzipped().bytes()
    kill()
    start([])
    since = checkpoint()
    expect tasks.map_index(5, _ => fetch_gzipped().bytes()).all(bytes => bytes == before)
    expect count_loads(since) == 1
  })
}

// ## During corrections

data Fetch { sent_at: Moment, took: Duration, dollars: Int }

fn timed_fetch() -> Fetch {
  sent_at = Clock.now()
  reply = admin().get("/catalog")
  dollars = reply.json_at("products.0.price").trim_suffix(".00").to_int() else panic("it's whole")
  expect reply.json_at("products") == json_at(priced(dollars, 0))
  Fetch { sent_at, took: Clock.now() - sent_at, dollars }
}

// Raises a price by a dollar at a time, and returns when each was answered.
fn run_of_corrections(gap: Duration) -> List<Moment> {
  List.filled_by(25, at => {
    wait(gap)
    expect correct("a", "{at + 2}").status() == 200
    Clock.now()
  })
}

// Compressing takes none of a test's time, so a slow database stands in for a large catalog.
test "however often corrections and fetches come, a fetch is fresh and doesn't queue for long" {
  set_time_limit(5m)
  (correction_gap, fetch_gap) = (each(0ms, 30ms, 300ms), each(20ms, 70ms))
  with_server(() => {
    _ = import_at(priced(0, 0))
    expect correct("a", "1").status() == 200
    set_peer("sql", :slow(20ms))
    first = timed_fetch()
    (answers, fetches) = tasks.all(
      () => run_of_corrections(correction_gap),
      () => tasks.map_index(40, at => {
        wait(fetch_gap * at)
        timed_fetch()
      }),
    )
    for fetch in fetches {
      expect fetch.dollars >= 1 + answers.count(answered_at => answered_at <= fetch.sent_at)
      expect fetch.took <= first.took * 3
    }
  })
}

test "a client who gives up on a fetch doesn't make those behind it start again" {
  with_server(() => {
    _ = import_at(priced(0, 0))
    expect correct("a", "1").status() == 200
    set_peer("sql", :slow(20ms))
    first = timed_fetch()
    expect correct("a", "2").status() == 200
    (abandoned, behind) = tasks.all(
      () => admin().with_timeout(first.took * 2 / 3).get("/catalog"),
      () => {
        wait(first.took / 2)
        timed_fetch()
      },
    )
    expect abandoned.end is not :status(200) and behind.dollars == 2 and behind.took < first.took
  })
}
