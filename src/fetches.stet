// Estimators fetch the whole catalog, from a compressed copy that each server keeps in memory.
//
// That copy only changes in a *refresh*, and a server runs one refresh at a time. A fetch may get:
// - The kept copy, if its version is the one that the database has now.
// - A copy from a refresh that began after the fetch arrived. It has all that was saved by then, so
//   it will do even if there have been corrections since.
// - Failing those, a copy that the fetch loads in a refresh of its own.
//
// So however fast corrections come, a fetch waits for two compressions at most.
import error
import semaphore { Semaphore }
import tasks
import server/db { Db, Tx }
import server/http { SignedIn }
import server/verbs { Verbs }
import ./access { Bearer }
import ./compressed { Compressed, Edition }
import ./product { Product }
import ./versions

pub fn add_routes(edit router: http.Router<Bearer>) {
  large = http.Options { cpu: 30s, memory: 1 << 30, time_limit: 5m }
  router.with(large, group => group.read("GET /catalog", show_catalog))
}

// ## Which copy a fetch gets

// Whether the database has had this version during the call, so that it isn't a stale one.
spec fn is_current(version: Str) -> Bool {
  any versions.current(_) returned stored { stored == version }
}

// Whether this version was kept by a refresh that began during the call.
spec fn is_from_later_refresh(version: Str) -> Bool {
  any Kept.newer_than(refresh) returned found {
    Kept.last_refresh returned refresh and found is some(kept) and kept.version == version
  }
}

fn show_catalog(_: SignedIn<Bearer>, request: http.Request) -> http.Response {
  claim before Compressed.response_for(sent, _) {
    is_current(sent.version) or is_from_later_refresh(sent.version)
  }

  at_arrival = Kept.last_refresh()
  sent = kept_if_current() else in_refresh(() => {
    // Others are waiting for this, so it carries on if its own client leaves.
    as_cleanup(() => Kept.newer_than(at_arrival) else kept_if_current() else load(request))
  })

  sent.response_for(request)
}

fn kept_if_current() -> Frozen<Compressed>? {
  claim if succeeds and result is some(kept) { is_current(kept.version) }

  version = db.snapshot(tx => versions.current(edit tx))
  kept = try Kept.last_kept()
  if kept.version == version { kept } else { none }
}

// For a server that has restarted since the import or didn't make it, and after a correction.
fn load(request: http.Request) -> Frozen<Compressed> {
  claim if succeeds { is_current(result.version) }

  // The version and the products are read at one moment.
  claim db.snapshot.calls.size <= 1
  claim never uses Db except [db.snapshot, Tx.one, Tx.all]

  edition = db.snapshot(tx => Edition {
    version: versions.current(edit tx),
    products: tx.all<Product>("select * from {access.products()} order by sku"),
  })

  prove is_current(edition.version)
  loaded = request.compute(() => Frozen.of(Compressed(edition)))
  prove loaded.version == edition.version
  Kept.keep(loaded)
  Log.line("compressed the stored catalog")
  loaded
}

// ## Keeping a copy

// Runs an import's `save`, and then keeps the copy that it has ready, so no fetch has to load it.
pub fn save_and_keep(ready: Frozen<Compressed>, save: fn() fails error.Error) {
  in_refresh(() => {
    save()
    Kept.keep(ready)
  })
}

// Whatever calls `Kept.keep` does so in here. So a crowd of fetches doesn't compress the same
// catalog many times over, and an old copy never replaces a newer.
fn in_refresh<R: Owned>(f: fn() -> R fails error.Error) -> R {
  semaphore.with_permit(RefreshLock, () => {
    Kept.begin_refresh()
    f()
  }) catch tasks.CancelReason(_) {
    fail error.unavailable("the catalog is being replaced")
  }
}

// Refreshes are numbered from 1. `kept_by` is the one that loaded or imported `latest`.
pub type Shelf { latest: Frozen<Compressed>? = none, kept_by: Int = 0, refreshes_begun: Int = 0 }

pub fn Shelf.new() -> Shelf { Shelf {} }

pub fn Shelf.last_kept(self) -> Frozen<Compressed>? { @latest }

pub fn Shelf.last_refresh(self) -> Int { @refreshes_begun }

pub fn Shelf.begin_refresh(edit self) { @refreshes_begun += 1 }

// Returns the kept copy if it came from a later refresh than this one.
pub fn Shelf.newer_than(self, refresh: Int) -> Frozen<Compressed>? {
  if @kept_by > refresh { @latest } else { none }
}

pub fn Shelf.keep(edit self, take compressed: Frozen<Compressed>) {
  @latest = compressed
  @kept_by = @refreshes_begun
}

// Every estimator sees the same catalog, so all requests can share this.
pub locked port Kept = Shelf { last_kept, last_refresh, begin_refresh, newer_than, keep }
pub locked port RefreshLock = Semaphore
