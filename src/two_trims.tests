// A catalog of two products that differ only in their SKUs and prices, for following price changes.
import server/scenarios { Reply }
import ./scenes { import_catalog }

pub type Sku = a | b | unknown

pub fn priced(a: Int, b: Int) -> Map<Sku, Int> { Map.of_pairs([(Sku.a, a), (Sku.b, b)]) }

pub fn import_at(prices: Map<Sku, Int>) -> Reply {
  rows = prices.map((sku, price) => "{sku.name},Trim,Trim,m,2.4,{price}")
  import_catalog(rows.map(row => row[..]))
}

// The products as a search or a fetch should give them.
pub fn json_at(prices: Map<Sku, Int>) -> Text {
  fields = `"name":"Trim","material":"Trim","unit":"m","pack_size":2.4000`
  products = prices.map((sku, price) => "\{\"sku\":\"{sku.name}\",{fields},\"price\":{price}.00}")
  "[{products.join(",")}]"
}
