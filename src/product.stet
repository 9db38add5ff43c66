// What a supplier sells.
import json { Json }
import sql { Row }
import unicode
import ./measure { PackSize, Price, Unit }

// One pack, which holds `pack_size` of a material and costs `price`.
pub data Product {
  sku: Text,
  name: Text,
  material: Text,
  unit: Unit,
  pack_size: PackSize,
  price: Price,
}

pub Product is Json
pub Product is Row

// Names of materials match whatever their case, so "MDF" is "mdf".
pub fn material_key(material: Str) -> Text { unicode.name_key(material) }

// Compares prices for the same amount, without dividing. In a tie the larger pack is better, since
// there are fewer to carry.
pub fn Product.is_better_value_than(self, other: Product) -> Bool {
  ours = i128(@price.units) * other.pack_size.units
  theirs = i128(other.price.units) * @pack_size.units
  ours < theirs or (ours == theirs and @pack_size > other.pack_size)
}
