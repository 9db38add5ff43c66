import keys
import tasks
import server/scenarios { Reply, anonymous, checkpoint, kill, start }
import ./scenes { admin, import_catalog, test_keys, with_server }

with scenarios
with Keys, keys.KeyChecks = test_keys()

// This is large enough to be worth compressing.
fn import_trims(price: Str) -> Reply {
  rows = List.filled_by(50, at => "T-{at},Trim,Trim,m,2.4,{price}")
  import_catalog(rows.map(text => text[..]))
}

fn fetch_gzipped() -> Reply {
  admin().with_header("accept-encoding", "gzip").get("/catalog")
}

fn count_loads(since: scenarios.Checkpoint) -> Int {
  since.log_lines().count(line => line.contains("compressed the stored catalog"))
}

test "the catalog is compressed as it's imported, and sent that way to clients that accept it" {
  with_server(() => {
    expect admin().get("/catalog").body == `{"version":"empty","products":[]}`
    version = import_trims("6").text_at("version")
    since = checkpoint()
    (plain, gzipped) = (admin().get("/catalog"), fetch_gzipped())
    expect plain.text_at("version") == version and plain.int_at("products.size") == 50
    expect gzipped.header("content-encoding") == "gzip"
    expect gzipped.bytes().size < plain.bytes().size / 4
    expect count_loads(since) == 0
    expect anonymous().get("/catalog").status() == 401
  })
}

test "a client keeps its copy until the products change" {
  with_server(() => {
    _ = import_trims("6")
    first = fetch_gzipped()
    expect first.header("cache-control") == "private, no-cache"
    returning = admin().with_header("if-none-match", first.header("etag"))
    expect returning.get("/catalog").status() == 304
    _ = import_trims("6")
    expect returning.get("/catalog").status() == 304
    _ = import_trims("7")
    expect returning.get("/catalog").json_at("products.0.price") == "7.00"
  })
}

test "after a restart, a crowd gets the same catalog, which is compressed once" {
  with_server(() => {
    _ = import_trims("6")
    before = fetch_gzipped().bytes()
    kill()
    start([])
    since = checkpoint()
    expect tasks.map_index(5, _ => fetch_gzipped().bytes()).all(bytes => bytes == before)
    expect count_loads(since) == 1
  })
}
