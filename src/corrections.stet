// Staff correct one product's price, between imports.
import error
import json { Json }
import server/db { Tx }
import server/http { Staff }
import server/verbs { Verbs }
import ./access
import ./catalog
import ./measure { Price }
import ./product { Product }

pub fn add_routes(edit router: http.Router<Text>) {
  // A retry just sets the price again, so this isn't a `change`, which would keep its reply.
  router.write("PATCH /products", correct_price)
}

data Correction is Json { sku: Text, price: Price }

fn correct_price(staff: Staff<Text>, correction: Correction) -> Product {
  db.transaction(tx => save(staff, edit tx, correction))
}

fn save(staff: Staff<Text>, edit tx: Tx, correction: Correction) -> Product {
  stored = error.found(tx.find<Product>(access.products(), correction.sku))
  if stored.price == correction.price { return stored }

  // The version is what tells each server and client that its copy of the catalog is stale. It's
  // written first, as in an import, since that locks the row on which they take turns. If another
  // writer has committed since `stored` was read, this transaction is run again.
  version = next_version(catalog.current_version(edit tx), correction)
  tx.must_change("update {access.catalog_for_staff(staff)} set version = {version}")

  corrected = Product { ..stored, price: correction.price }
  tx.save(access.products_for_staff(staff), stored, corrected)
  corrected
}

// The last version and the correction settle every price, so the other products needn't be read.
fn next_version(last: Str, correction: Correction) -> Text {
  catalog.digest("{last} {json.encode(correction)}")
}
