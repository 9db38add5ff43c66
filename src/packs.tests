import ./measure { PackSize, Price }

fn trim(sku: Str, pack_size: PackSize, price: Price) -> Product {
  Product { sku, name: sku, material: "Trim", unit: :m, pack_size, price }
}

fn shown(purchases: [Purchase]) -> Text {
  purchases.map(purchase => "{purchase.packs} {purchase.product.sku}").join(", ")
}

test "an exact fit buys no more, and the least bit over buys another pack" {
  catalog = [trim("short", 2.4, 6)]
  expect shown(choose(catalog, "Trim", :m, 7.2)) == "3 short"
  expect shown(choose(catalog, "Trim", :m, 7.2001)) == "4 short"
}

test "a cheaper product of another unit or material is passed over" {
  catalog = [
    Product { ..trim("sheet", 3, 1), unit: :m2 },
    Product { ..trim("pipe", 3, 1), material: "Pipe" },
    trim("long", 3, 9),
  ]
  expect shown(choose(catalog, "TRIM", :m, 6)) == "2 long"
  expect choose(catalog, "Trim", :piece, 6) fails :no_product
  expect choose(catalog, "Board", :m, 6) fails :no_product
}

test "nothing is bought when nothing is needed" { expect choose([], "Trim", :m, 0).is_empty() }

test "counts are topped up or cut down to fit" {
  offers = [trim("long", 3, 6), trim("short", 1, 3)]
  expect shown(fit(offers, [0, 1], 7)) == "2 long, 1 short"
  expect shown(fit(offers, [5, 5], 7)) == "1 long, 4 short"
}
