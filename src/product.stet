// What a supplier sells.
import json { Json }
import sql { Row }
import ./measure { PackSize, Price, Unit }

// One pack, which holds `pack_size` of a material and costs `price`.
pub data Product {
  sku: Text,
  name: Text,
  material: Text,
  unit: Unit,
  pack_size: PackSize,
  price: Price,
}

pub Product is Json
pub Product is Row
