// Estimators look through the catalog, a page at a time.
import server/db { Page }
import server/http { SignedIn }
import server/owned
import server/verbs { Verbs }
import ./access
import ./product { Product }

pub fn add_routes(edit router: http.Router<Text>) { router.read("GET /products", list_products) }

fn list_products(_: SignedIn<Text>, paging: owned.Wanted<100>) -> Page<Product> {
  db.page<Product>(access.products(), "sku", paging.page())
}
