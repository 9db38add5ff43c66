// What a supplier sells.
import csv { Csv }
import json { Json }
import sql { Row }
import ./measure { PackSize, Price, Unit }
import ./names { Name }

// One pack, which holds `pack_size` of a material and costs `price`.
pub data Product {
  sku: Name,
  name: Name,
  material: Name,
  unit: Unit,
  pack_size: PackSize,
  price: Price,
} where pack_size.units % unit.step.units == 0, "can't have part of a piece in a pack"

pub Product is Csv
pub Product is Json
pub Product is Row { keyed_by = ["sku"] }

// Whether a line with this material and unit may buy the product.
pub spec fn Product.is_for(self, material: Str, unit: Unit) -> Bool {
  opaque
  @unit == unit and names.wording(@material) == names.wording(material)
}

pub data StoredProduct { product: Product, material_key: Text }
pub StoredProduct is Row

// A new price for one product.
pub data Correction { sku: Text, price: Price }
pub Correction is Json

// Compares prices for the same amount, without dividing. In a tie the larger pack is better, since
// there are fewer to carry, and then the lower SKU, so that a catalog's order doesn't matter.
pub fn Product.is_better_value_than(self, other: Product) -> Bool {
  ours = i128(@price.units) * other.pack_size.units
  theirs = i128(other.price.units) * @pack_size.units
  if ours != theirs { return ours < theirs }
  if @pack_size != other.pack_size { @pack_size > other.pack_size } else { @sku < other.sku }
}
