// Estimators fetch the whole catalog.
import server/db { Db, Tx }
import server/http { SignedIn }
import server/verbs { Verbs }
import ./access { Bearer }
import ./compressed { Compressed, Edition, Kept }
import ./product { Product }
import ./versions

pub fn add_routes(edit router: http.Router<Bearer>) {
  large = http.Options { cpu: 30s, memory: 1 << 30, time_limit: 5m }
  router.with(large, group => group.read("GET /catalog", show_catalog))
}

// Whether the database has had this version during the call, so that it isn't a stale one.
spec fn is_current(version: Str) -> Bool {
  any versions.current(_) returned stored { stored == version }
}

// Whether this version was kept in a turn that began during the call.
spec fn is_from_later_turn(version: Str) -> Bool {
  any Kept.kept_after(turn) returned found {
    Kept.last_turn returned turn and found is some(kept) and kept.version == version
  }
}

fn find_kept() -> Frozen<Compressed>? {
  claim if succeeds and result is some(kept) { is_current(kept.version) }

  compressed.find(db.snapshot(tx => versions.current(edit tx)))
}

fn show_catalog(_: SignedIn<Bearer>, request: http.Request) -> http.Response {
  claim before Compressed.response_for(sent, _) {
    is_current(sent.version) or is_from_later_turn(sent.version)
  }

  // Requests ahead of this one may do the work. What they read after it arrived will do even if
  // it's been corrected again since, so it waits for two compressions at most.
  arrived_in = Kept.last_turn()
  kept = find_kept() else compressed.in_turn(() => {
    // Others are waiting for this, so it carries on if its own client leaves.
    as_cleanup(() => Kept.kept_after(arrived_in) else find_kept() else restore(request))
  })

  kept.response_for(request)
}

// For a server that has restarted since the import or didn't make it, and after a correction.
fn restore(request: http.Request) -> Frozen<Compressed> {
  claim if succeeds { is_current(result.version) }

  // The version and the products are read at one moment.
  claim db.snapshot.calls.size <= 1
  claim never uses Db except [db.snapshot, Tx.one, Tx.all]

  edition = db.snapshot(tx => Edition {
    version: versions.current(edit tx),
    products: tx.all<Product>("select * from {access.products()} order by sku"),
  })

  prove is_current(edition.version)
  restored = request.compute(() => Frozen.of(Compressed(edition)))
  prove restored.version == edition.version
  Kept.keep(restored)
  Log.line("compressed the stored catalog")
  restored
}
