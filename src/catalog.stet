// Staff import the supplier's catalog, which replaces the last one whole, and estimators fetch it.
import codec
import json { Json }
import sha256
import server/db { Db, Tx }
import server/http { SignedIn, Staff }
import server/row
import server/verbs { Verbs }
import ./access { Bearer }
import ./compressed { Compressed, Edition, Kept }
import ./names
import ./price_list
import ./product { Product, StoredProduct }

pub fn add_routes(edit router: http.Router<Bearer>) {
  large = http.Options { cpu: 30s, memory: 1 << 30, time_limit: 5m }
  router.with(large, group => group.read("GET /catalog", show_catalog))
  router.with(http.Options { ..large, max_body: 32 << 20 }, group => {
    group.write("PUT /catalog", replace_catalog)
  })
}

pub fn current_version(edit tx: Tx) -> Text {
  row.required(tx.one<Text>("select version from {access.catalog()}"))
}

// Whether the database has had this version during the call, so that it isn't a stale one.
spec fn is_current(version: Str) -> Bool {
  any current_version(_) returned stored { stored == version }
}

// Whether this version was kept in a turn that began during the call.
spec fn is_from_later_turn(version: Str) -> Bool {
  any Kept.kept_after(turn) returned found {
    Kept.last_turn returned turn and found is some(kept) and kept.version == version
  }
}

fn find_kept() -> Frozen<Compressed>? {
  claim if succeeds and result is some(kept) { is_current(kept.version) }

  compressed.find(db.snapshot(tx => current_version(edit tx)))
}

fn show_catalog(_: SignedIn<Bearer>, request: http.Request) -> http.Response {
  claim before Compressed.response_for(sent, _) {
    is_current(sent.version) or is_from_later_turn(sent.version)
  }

  // Requests ahead of this one may do the work. What they read after it arrived will do even if
  // it's been corrected again since, so it waits for two compressions at most.
  arrived_in = Kept.last_turn()
  kept = find_kept() else compressed.in_turn(() => {
    // Others are waiting for this, so it carries on if its own client leaves.
    as_cleanup(() => Kept.kept_after(arrived_in) else find_kept() else restore(request))
  })

  kept.response_for(request)
}

// For a server that has restarted since the import or didn't make it, and after a correction.
fn restore(request: http.Request) -> Frozen<Compressed> {
  claim if succeeds { is_current(result.version) }

  // The version and the products are read at one moment.
  claim db.snapshot.calls.size <= 1
  claim never uses Db except [db.snapshot, Tx.one, Tx.all]

  edition = db.snapshot(tx => Edition {
    version: current_version(edit tx),
    products: tx.all<Product>("select * from {access.products()} order by sku"),
  })

  prove is_current(edition.version)
  restored = request.compute(() => Frozen.of(Compressed(edition)))
  prove restored.version == edition.version
  Kept.keep(restored)
  Log.line("compressed the stored catalog")
  restored
}

pub fn digest(text: Str) -> Text { codec.hex(sha256.sha256(text)[..16]) }

fn read_edition(file: [u8]) -> Edition {
  products = price_list.read(file)
  Edition { version: digest(json.encode(products)), products }
}

data Imported is Json { version: Text, products: Int }

fn replace_catalog(staff: Staff<Bearer>, request: http.Request, body: http.Body) -> Imported {
  // All of the file goes to `save` in one transaction, and isn't kept until that has committed.
  claim db.bulk_transaction.calls.size <= 1
  claim before save(_, _, saved) {
    any price_list.read(file) returned products {
      file == body.bytes and saved.products == products
    }
  }

  claim before Kept.keep(_) { db.bulk_transaction returned _ }
  claim if succeeds { db.bulk_transaction returned _ }

  edition = request.compute(() => Frozen.of(read_edition(body.bytes)))
  ready = request.compute(() => Frozen.of(Compressed(edition)))
  compressed.in_turn(() => {
    db.bulk_transaction(tx => save(staff, edit tx, edition))
    Kept.keep(ready)
  })

  Imported { version: edition.version, products: edition.products.size }
}

fn save(staff: Staff<Bearer>, edit tx: Tx, edition: Edition) {
  claim before access.products_for_staff(_) {
    access.catalog_for_staff called and Tx.must_change called
  }

  claim if succeeds { access.hold_token returned _ }

  // This has to come first. It locks the catalog's one row, so that imports take turns.
  tx.must_change("update {access.catalog_for_staff(staff)} set version = {edition.version}")

  products = access.products_for_staff(staff)
  tx.execute("delete from {products}")
  for batch in edition.products.chunks(2_000) {
    rows =
      batch.map(product => StoredProduct { product, material_key: names.key(product.material) })
    _ = tx.insert_all(products, rows)
  }

  // This comes last, so that a long import doesn't hold up the token's replacement.
  access.hold_token(http.caller_of_staff(staff), edit tx)
}
