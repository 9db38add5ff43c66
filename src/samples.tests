// Products and lines for the tests that call the planner without a server.
import ./measure { Amount, Money, PackSize, Price, Quantity, Unit }
import ./product { Product }
import ./takeoff { Line }
import ./waste { Waste }

pub fn offer(sku: Str, material: Str, unit: Unit, pack_size: PackSize, price: Price) -> Product {
  Product { sku, name: sku, material, unit, pack_size, price }
}

pub fn line(material: Str, unit: Unit, quantity: Quantity, waste: Str = "0") -> Line {
  Line { material, unit, quantity, waste: Waste.read(waste) else panic("that's a fraction") }
}

// Each size of Panel is sold at one price per square meter, and by the pallet of 100 at 5% off.
// Sizes are in ten-thousandths of a square meter.
pub fn panels(sizes: [Int], cents_per_m2: Int) -> List<Product> {
  var products = List<Product>()
  for at, size in sizes {
    cents = (size * cents_per_m2 + 5_000) / 10_000
    products.push(offer("S{at}", "Panel", :m2, Amount.units(size), Money.units(cents)))
    products.push(offer("P{at}", "Panel", :m2, Amount.units(size * 100), Money.units(cents * 95)))
  }

  products
}
