// A plan's purchases and its lines, as CSV that's safe to open in a spreadsheet.
import csv
import ./date_like { reads_as_date }
import ./plan { Entry }
import ./takeoff { PricedLine }

// One row for each product. There's no row for the total, so that the cost column can be summed.
pub fn of_purchases(entries: [Entry]) -> csv.Writer {
  // Only :codes protects such a SKU, but it puts a ' before every SKU that has a digit.
  has_date =
    entries.any(entry => entry.purchases.any(purchase => reads_as_date(purchase.product.sku)))
  skus: csv.ColumnFormat = if has_date { :codes } else { :words }
  var sheet = csv.Writer.for_people(',', columns: [:words, skus, :words])
  sheet.write_row(["material", "sku", "name", "unit", "pack_size", "packs", "price", "cost"])
  for entry in entries {
    for purchase in entry.purchases {
      product = purchase.product
      cost = plan.cost_of([purchase]) else panic("one purchase costs no more than the total")
      sheet.write_row([
        entry.material,
        product.sku,
        product.name,
        product.unit.name,
        product.pack_size.text().without_trailing_zeros(),
        "{purchase.packs}",
        "{product.price}",
        "{cost}",
      ])
    }
  }

  sheet
}

// One row for each line, and none for the total.
pub fn of_lines(lines: [PricedLine]) -> csv.Writer {
  // A waste factor is :words, or a spreadsheet would take 1/10 for a date.
  var sheet = csv.Writer.for_people(',', columns: [:words, :words, :general, :general, :words])
  sheet.write_row(["room", "material", "unit", "quantity", "waste", "cost"])
  for priced in lines {
    line = priced.line.value
    sheet.write_row([
      line.room else "",
      line.material,
      line.unit.name,
      line.quantity.text().without_trailing_zeros(),
      "{line.waste}",
      "{priced.cost}",
    ])
  }

  sheet
}
