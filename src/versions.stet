// The catalog's version, which tells each server and client whether its copy is stale. An import
// changes it, and so does a correction.
import codec
import json
import sha256
import server/db { Tx }
import server/http { Staff }
import server/row
import ./access { Bearer }
import ./product { Correction, Product }

// This depends only on the products, so importing the same ones again gives the same version.
pub fn of_import(products: List<Product>) -> Text { digest(json.encode(products)) }

// The last version and the correction settle every price, so the other products needn't be read.
pub fn after_correction(last: Str, correction: Correction) -> Text {
  digest("{last} {json.encode(correction)}")
}

fn digest(text: Str) -> Text { codec.hex(sha256.sha256(text)[..16]) }

pub fn current(edit tx: Tx) -> Text {
  row.required(tx.one<Text>("select version from {access.catalog()}"))
}

// Call this before writing any product. It locks the catalog's one row until `tx` ends, so imports
// and corrections are saved one at a time, across all servers.
pub fn lock_and_set(staff: Staff<Bearer>, edit tx: Tx, version: Str) {
  tx.must_change("update {access.catalog_for_staff(staff)} set version = {version}")
}
