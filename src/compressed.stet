// The catalog's response, which is compressed once and then kept in memory for every core.
import error
import json { Json }
import semaphore { Semaphore }
import tasks
import server/compression { Precompressed }
import server/http
import ./product { Product }

// The products as they were at one version.
pub data Edition is Json { version: Text, products: List<Product> }

pub type Compressed { pub readonly version: Text, response: Precompressed }

// This takes a while, so call it in `request.compute`.
pub fn Compressed.new(edition: Edition) -> Compressed {
  // The version and the body are both this edition's.
  claim result.version == edition.version
  claim before http.json(_, body) { body == json.encode(edition) }

  // A response with a strong etag wouldn't be compressed.
  etag = http.Version { tag: edition.version, weak: true }.etag()
  response = http.json(200, json.encode(edition))
    .header("etag", etag)
    .header("cache-control", "private, no-cache")
  Compressed { version: edition.version, response: Precompressed(response) }
}

pub fn Compressed.response_for(self, request: http.Request) -> http.Response {
  @response.response_for(request)
}

// Turns are numbered from 1, and `kept_in` is the one in which `latest` was read or imported.
pub type Shelf { latest: Frozen<Compressed>? = none, kept_in: Int = 0, turn: Int = 0 }

pub fn Shelf.new() -> Shelf { Shelf {} }

pub fn Shelf.last_kept(self) -> Frozen<Compressed>? { @latest }

pub fn Shelf.last_turn(self) -> Int { @turn }

pub fn Shelf.begin_turn(edit self) { @turn += 1 }

// If `turn` came from `last_turn`, this has all that was saved before that call.
pub fn Shelf.kept_after(self, turn: Int) -> Frozen<Compressed>? {
  if @kept_in > turn { @latest } else { none }
}

pub fn Shelf.keep(edit self, take compressed: Frozen<Compressed>) {
  @latest = compressed
  @kept_in = @turn
}

// Every estimator sees the same catalog, so all requests can share this.
pub locked port Kept = Shelf { last_kept, last_turn, begin_turn, kept_after, keep }
pub locked port Turns = Semaphore

// An import or a correction may have changed the version since, so the caller says which is
// current.
pub fn find(version: Str) -> Frozen<Compressed>? {
  kept = try Kept.last_kept()
  if kept.version == version { kept } else { none }
}

// Whatever calls `Kept.keep` does so in its turn. So a crowd of requests doesn't compress the same
// catalog many times over, and an old one never replaces a newer.
pub fn in_turn<R: Owned>(f: fn() -> R fails error.Error) -> R {
  semaphore.with_permit(Turns, () => {
    Kept.begin_turn()
    f()
  }) catch tasks.CancelReason(_) {
    fail error.unavailable("the catalog is being replaced")
  }
}
