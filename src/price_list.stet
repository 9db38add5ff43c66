// Reads a supplier's catalog from CSV.
import csv
import error
import ./product { Product }

const max_products = 200_000
const max_columns = 1_000

// Returns the products in order of SKU, or fails with a 400 that says which line is wrong.
pub fn read(file: [u8]) -> List<Product> {
  text = file.utf8() else fail error.bad_request("the catalog isn't UTF-8 text")
  var products = read_rows(text) catch e {
    fail match e {
      csv.ParseError(problem) => problem.error()
      csv.RecordError(problem) => problem.error()
      error.Error(other) => other
    }
  }

  // An empty file is far likelier to be a failed export than a wish to sell nothing.
  if products.is_empty() { fail error.bad_request("the catalog has no products") }
  products.sort_by(product => product.sku[..])
  products
}

fn read_rows(text: Str) -> List<Product> {
  var reader = csv.named_reader(text, ',', max_columns)
  var products = List<Product>(), lines = Map<Text, Int>()
  while reader.next() {
    if products.size == max_products {
      fail error.new(413, "a catalog can have at most {max_products} products")
    }

    product = reader.decode<Product>(csv.RecordOptions { trim_cells: true })
    if lines.get(product.sku) is some(first) {
      fail error.bad_request("line {reader.line} has the same sku as line {first}")
    }

    lines[product.sku] = reader.line
    products.push(product)
  }

  products
}
