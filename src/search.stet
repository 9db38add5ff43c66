// Estimators search the catalog, a page at a time.
import filters
import server/db { Page }
import server/db_query
import server/http { SignedIn }
import server/owned
import server/verbs { Verbs }
import ./access { Bearer }
import ./names
import ./product { Product, StoredProduct }

pub fn add_routes(edit router: http.Router<Bearer>) {
  router.with(http.Options { time_limit: 10s }, group => group.read("GET /products", search))
}

// As in ?filter=material = "trim" and unit = "m" and price < 10&sort=-price
data Search is http.Query { filter: Text = "", sort: Text = "" }

fn search(_: SignedIn<Bearer>, asked: Search, paging: owned.Wanted<100>) -> Page<Product> {
  filter = if asked.filter.is_blank() { filters.everything() } else { filters.parse(asked.filter) }
  query = db_query.build("products", filter, filters.parse_sort(asked.sort), _ => products())
  query.page<Product>(paging.page())
}

fn products() -> db_query.Table {
  db_query.table(
    access.products(),
    fields: [
      db_query.column("sku", :text),
      db_query.column("name", :text),
      db_query.column<StoredProduct>("material", :text)
        .compared_by(db_query.column("material_key", :text), as_material_key),
      db_query.column("unit", :text),
      db_query.column("pack_size", :decimal),
      db_query.column("price", :decimal),
    ],
    rule: filters.everything(),
    key: ["sku"],
  )
}

// A search finds the same products for a material as a takeoff does.
fn as_material_key(value: filters.Value) -> filters.Value {
  if value is :text(material) { :text(names.key(material)) } else { value }
}
