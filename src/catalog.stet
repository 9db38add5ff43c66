// Staff import the supplier's catalog, which replaces the last one whole.
import codec
import json { Json }
import sha256
import sql { Row }
import server/db { Tx }
import server/http { Staff }
import server/verbs { Verbs }
import ./access
import ./price_list
import ./product { Product, material_key }

pub fn add_routes(edit router: http.Router<Text>) {
  router.with(
    http.Options { max_body: 32 << 20, cpu: 30s, memory: 1 << 30, time_limit: 5m },
    group => { group.write("PUT /catalog", replace_catalog) },
  )
}

// The version is a digest of the products, so importing the same ones again doesn't change it.
data Edition { version: Text, products: List<Product> }

fn Edition.new(take products: List<Product>) -> Edition {
  Edition { version: codec.hex(sha256.sha256(json.encode(products))[..16]), products }
}

data Imported is Json { version: Text, products: Int }

fn replace_catalog(staff: Staff<Text>, request: http.Request, body: http.Body) -> Imported {
  edition = request.compute(() => Frozen.of(Edition(price_list.read(body.bytes))))
  db.bulk_transaction(tx => save(staff, edit tx, edition))
  Imported { version: edition.version, products: edition.products.size }
}

data StoredProduct is Row { product: Product, material_key: Text }

fn save(staff: Staff<Text>, edit tx: Tx, edition: Edition) {
  // This has to come first. It locks the catalog's one row, so that imports take turns.
  tx.must_change("update {access.catalog_for_staff(staff)} set version = {edition.version}")

  products = access.products_for_staff(staff)
  tx.execute("delete from {products}")
  for batch in edition.products.chunks(2_000) {
    rows =
      batch.map(product => StoredProduct { product, material_key: material_key(product.material) })
    _ = tx.insert_all(products, rows)
  }
}
