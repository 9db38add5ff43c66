// What a supplier sells.
import csv { Csv }
import json { Json }
import sql { Row }
import unicode
import ./measure { PackSize, Price, Unit }

pub type Name = Text
  where it.char_count() <= 200, "can't be over 200 characters",
    not unicode.trim(it).is_empty(), "can't be blank"

// One pack, which holds `pack_size` of a material and costs `price`.
pub data Product {
  sku: Name,
  name: Name,
  material: Name,
  unit: Unit,
  pack_size: PackSize,
  price: Price,
} where pack_size.units % unit.step.units == 0, "can't have part of a piece in a pack"

pub Product is Csv
pub Product is Json
pub Product is Row { keyed_by = ["sku"] }

// Names of materials match whatever their case and spacing, so "MDF  board" is "mdf board". Each
// product's key is stored, so a change to this needs a migration.
pub fn material_key(material: Str) -> Text { unicode.words(unicode.name_key(material)).join(" ") }

// Two names are the same if they have the same words, whatever their case and the space between
// them. The claims use this and the code doesn't, so that a slip in `material_key` can't change
// both. It isn't a `spec fn`, since the prover couldn't then suppose that its calls return.
pub fn wording(name: Str) -> Text { unicode.words(unicode.name_key(name)).join(" ") }

// Whether a line with this material and unit may buy the product.
pub spec fn Product.is_for(self, material: Str, unit: Unit) -> Bool {
  opaque
  @unit == unit and wording(@material) == wording(material)
}

pub data StoredProduct { product: Product, material_key: Text }
pub StoredProduct is Row

// Compares prices for the same amount, without dividing. In a tie the larger pack is better, since
// there are fewer to carry, and then the lower SKU, so that a catalog's order doesn't matter.
pub fn Product.is_better_value_than(self, other: Product) -> Bool {
  ours = i128(@price.units) * other.pack_size.units
  theirs = i128(other.price.units) * @pack_size.units
  if ours != theirs { return ours < theirs }
  if @pack_size != other.pack_size { @pack_size > other.pack_size } else { @sku < other.sku }
}
