// Reads a supplier's catalog from CSV.
import csv
import error
import system
import unicode
import ./product { Product }

const max_products = 200_000
const max_columns = 1_000

// Returns the products in order of SKU, or fails with a 400 that says which line is wrong.
pub fn read(file: [u8]) -> List<Product> {
  text = file.utf8() else fail error.bad_request("the catalog isn't UTF-8 text")
  var products = read_rows(text) catch e {
    fail match e {
      csv.ParseError(problem) => problem.error()
      csv.RecordError(problem) => problem.error()
      error.Error(other) => other
    }
  }

  // An empty file is far likelier to be a failed export than a wish to sell nothing.
  if products.is_empty() { fail error.bad_request("the catalog has no products") }
  products.sort_by(product => product.sku[..])
  products
}

fn read_rows(text: Str) -> List<Product> {
  var products = List<Product>(), lines = Map<Text, Int>()
  for_each_row(text, reader => {
    if products.is_empty() { check_columns(reader.names) }
    if products.size == max_products {
      fail error.new(413, "a catalog can have at most {max_products} products")
    }

    product = reader.decode<Product>(csv.RecordOptions { trim_cells: true })
    if lines.get(product.sku) is some(first) {
      fail error.bad_request("line {reader.line} has the same sku as line {first}")
    }

    lines[product.sku] = reader.line
    products.push(product)
  })

  products
}

// Extra columns may share a name, but with two prices there's no knowing which is meant.
fn check_columns(names: [Text]) {
  for column in csv.column_names<Product>() {
    if names.count(name => name.trim() == column) > 1 {
      fail error.with_field(error.bad_request("two columns have this name"), column)
    }
  }
}

// This reads by lines because `csv.named_reader` refuses any name that's repeated.
fn for_each_row<E>(text: Str, use_row: fn(csv.LineReader) fails E) {
  var reader = csv.named_line_reader_with(csv.Options {
    header_rules: csv.HeaderRules { duplicate_names: :first },
    max_row_bytes: system.no_limit,
    max_cells: max_columns,
  })

  var rest = text, line_number = 1
  while not rest.is_empty() or reader.is_mid_row() {
    line = rest[..min(rest.find_or_end('\n') + 1, rest.size)]
    match if rest.is_empty() { reader.end() } else { reader.add_line(line) } {
      :row => use_row(reader)
      :need_input => if reader.is_mid_row() and opens_with_ditto(line) {
        fail error.bad_request("line {line_number} has a lone quote, such as a ditto mark")
      }
      :invalid(kind) => fail csv.ParseError { line: reader.error_line(), kind }
    }

    rest = rest[line.size..]
    line_number += 1
  }
}

// For a line that ends inside a quoted cell, whether it opened that with a quote that stands alone,
// as a ditto mark does. CSV would take all up to the next quote as one cell, and lose those rows.
fn opens_with_ditto(line: Str) -> Bool {
  // Quotes inside the cell come in pairs, so it opened at the last that's left over.
  var at = line.find_last('"') else return false
  while line[..at].ends_with(`"`) { at = line[..at - 1].find_last('"') else return false }

  after = unicode.trim(line[at + 1..])
  after.is_empty() or after.starts_with(",")
}
