// Staff import the supplier's catalog, which replaces the last one whole.
import json { Json }
import server/db { Tx }
import server/http { Staff }
import server/verbs { Verbs }
import ./access { Bearer }
import ./compressed { Compressed, Edition }
import ./fetches { Kept }
import ./names
import ./price_list
import ./product { StoredProduct }
import ./versions

pub fn add_routes(edit router: http.Router<Bearer>) {
  large = http.Options { cpu: 30s, memory: 1 << 30, time_limit: 5m, max_body: 32 << 20 }
  router.with(large, group => group.write("PUT /catalog", replace_catalog))
}

fn read_edition(file: [u8]) -> Edition {
  products = price_list.read(file)
  Edition { version: versions.of_import(products), products }
}

data Imported is Json { version: Text, products: Int }

fn replace_catalog(staff: Staff<Bearer>, request: http.Request, body: http.Body) -> Imported {
  // All of the file goes to `save` in one transaction, and isn't kept until that has committed.
  claim db.bulk_transaction.calls.size <= 1
  claim before save(_, _, saved) {
    any price_list.read(file) returned products {
      file == body.bytes and saved.products == products
    }
  }

  claim before Kept.keep(_) { db.bulk_transaction returned _ }
  claim if succeeds { db.bulk_transaction returned _ }

  edition = request.compute(() => Frozen.of(read_edition(body.bytes)))
  ready = request.compute(() => Frozen.of(Compressed(edition)))
  fetches.save_and_keep(ready, () => db.bulk_transaction(tx => save(staff, edit tx, edition)))
  Imported { version: edition.version, products: edition.products.size }
}

fn save(staff: Staff<Bearer>, edit tx: Tx, edition: Edition) {
  claim before access.products_for_staff(_) {
    access.catalog_for_staff called and Tx.must_change called
  }

  claim if succeeds { access.hold_token returned _ }

  versions.lock_and_set(staff, edit tx, edition.version)
  products = access.products_for_staff(staff)
  tx.execute("delete from {products}")
  for batch in edition.products.chunks(2_000) {
    rows =
      batch.map(product => StoredProduct { product, material_key: names.key(product.material) })
    _ = tx.insert_all(products, rows)
  }

  // This has to come last. access.stet gives the order of locks.
  access.hold_token(http.caller_of_staff(staff), edit tx)
}
