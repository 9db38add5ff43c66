// Staff import the supplier's catalog, which replaces the last one whole, and estimators fetch it.
import codec
import json { Json }
import sha256
import server/db { Tx }
import server/http { SignedIn, Staff }
import server/row
import server/verbs { Verbs }
import ./access
import ./compressed { Compressed, Edition, Kept }
import ./price_list
import ./product { Product, StoredProduct, material_key }

pub fn add_routes(edit router: http.Router<Text>) {
  large = http.Options { cpu: 30s, memory: 1 << 30, time_limit: 5m }
  router.with(large, group => group.read("GET /catalog", show_catalog))
  router.with(http.Options { ..large, max_body: 32 << 20 }, group => {
    group.write("PUT /catalog", replace_catalog)
  })
}

pub fn current_version(edit tx: Tx) -> Text {
  row.required(tx.one<Text>("select version from {access.catalog()}"))
}

fn find_kept() -> Frozen<Compressed>? { Kept.find(db.snapshot(tx => current_version(edit tx))) }

fn show_catalog(_: SignedIn<Text>, request: http.Request) -> http.Response {
  // The request whose turn came first may have done the work, so look again before doing it.
  kept = find_kept() else compressed.in_turn(() => find_kept() else restore(request))
  kept.response_for(request)
}

// For a server that has restarted since the import, or that didn't make it.
fn restore(request: http.Request) -> Frozen<Compressed> {
  edition = db.snapshot(tx => Edition {
    version: current_version(edit tx),
    products: tx.all<Product>("select * from {access.products()} order by sku"),
  })

  restored = request.compute(() => Frozen.of(Compressed(edition)))
  Kept.keep(restored)
  Log.line("compressed the stored catalog")
  restored
}

fn read_edition(file: [u8]) -> Edition {
  products = price_list.read(file)
  Edition { version: codec.hex(sha256.sha256(json.encode(products))[..16]), products }
}

data Imported is Json { version: Text, products: Int }

fn replace_catalog(staff: Staff<Text>, request: http.Request, body: http.Body) -> Imported {
  edition = request.compute(() => Frozen.of(read_edition(body.bytes)))
  ready = request.compute(() => Frozen.of(Compressed(edition)))
  compressed.in_turn(() => {
    db.bulk_transaction(tx => save(staff, edit tx, edition))
    Kept.keep(ready)
  })

  Imported { version: edition.version, products: edition.products.size }
}

fn save(staff: Staff<Text>, edit tx: Tx, edition: Edition) {
  // This has to come first. It locks the catalog's one row, so that imports take turns.
  tx.must_change("update {access.catalog_for_staff(staff)} set version = {edition.version}")

  products = access.products_for_staff(staff)
  tx.execute("delete from {products}")
  for batch in edition.products.chunks(2_000) {
    rows =
      batch.map(product => StoredProduct { product, material_key: material_key(product.material) })
    _ = tx.insert_all(products, rows)
  }
}
