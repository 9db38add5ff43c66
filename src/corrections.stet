// Staff correct one product's price, between imports.
import error
import sql
import server/db { Db, Tx }
import server/http { Staff }
import server/verbs { Verbs }
import ./access { Bearer }
import ./product { Correction, Product }
import ./versions

pub fn add_routes(edit router: http.Router<Bearer>) {
  // A retry just sets the price again, so this isn't a `change`, which would keep its reply.
  router.write("PATCH /products", correct_price)
}

fn correct_price(staff: Staff<Bearer>, correction: Correction) -> Product {
  // It's saved as it was sent, in one transaction, and the reply waits until that has committed.
  claim db.transaction.calls.size <= 1
  claim before save(_, _, saved) { saved == correction }
  claim if succeeds { db.transaction returned _ and save returned result }

  // That transaction holds the caller's token.
  claim if succeeds { access.hold_token returned _ }

  db.transaction(tx => {
    corrected = save(staff, edit tx, correction)

    // This has to come last. access.stet gives the order of locks.
    access.hold_token(http.caller_of_staff(staff), edit tx)
    corrected
  })
}

fn save(staff: Staff<Bearer>, edit tx: Tx, correction: Correction) -> Product {
  // The reply is the product that was found, at the new price.
  claim if succeeds {
    any find(_, sku) returned found {
      sku == correction.sku and result == Product { ..found, price: correction.price }
    }
  }

  // A price that differs is saved.
  claim if succeeds {
    after find(_, _) returned found { found.price == correction.price or Tx.save called }
  }

  // Only that product is saved, with only its price changed, and after the catalog's version.
  claim Tx.save.calls.size <= 1
  claim before Tx.save<access.Products, sql.Everyone, Product>(_, _, was, now) {
    find(sku: correction.sku) returned was
      and now == Product { ..was, price: correction.price }
      and access.catalog_for_staff called
      and Tx.must_change called
  }

  claim never uses Db except [Tx.find, Tx.one, Tx.must_change, Tx.save]

  stored = find(edit tx, correction.sku)
  if stored.price == correction.price { return stored }

  // If another writer has committed since `stored` was read, this transaction is run again.
  version = versions.after_correction(versions.current(edit tx), correction)
  versions.lock_and_set(staff, edit tx, version)

  corrected = Product { ..stored, price: correction.price }
  tx.save(access.products_for_staff(staff), stored, corrected)
  corrected
}

fn find(edit tx: Tx, sku: Str) -> Product { error.found(tx.find<Product>(access.products(), sku)) }
