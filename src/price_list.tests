const header: Str = "sku,name,material,unit,pack_size,price\n"

fn refusal(file: Str) -> Text {
  _ = read(file) catch e { return "{e.status} {e.public_message()}" }
  "accepted"
}

test "columns are found by name, and cells are trimmed" {
  file = "\u{feff}price,unit,notes,sku,name,material,pack_size\r\n 4.5,piece,,S-1 ,\"Screw, 4\"\"\",Screws,50\r\n"
  expect read(file) == [
    Product {
      sku: "S-1",
      name: `Screw, 4"`,
      material: "Screws",
      unit: :piece,
      pack_size: 50,
      price: 4.50,
    },
  ]
}

test "a bad row is refused by its line" {
  bad = each(
    "A,Trim,Trim,m,1,1",
    ",Trim,Trim,m,1,1",
    "B,Trim,\u{a0},m,1,1",
    "B,Trim,Trim,ft,1,1",
    "B,Trim,Trim,m,0,1",
    "B,Trim,Trim,m,1.00001,1",
    "B,Screws,Screws,piece,1.5,1",
    "B,Trim,Trim,m,1,-1",
    "B,Trim,Trim,m,1,1.005",
    "B,Trim,Trim,m,1,",
    "B,Trim,Trim,m,1",
  )
  why = refusal("{header}A,Trim,Trim,m,1,1\n{bad}\n")
  expect why.starts_with("400") and why.contains("line 3")
}

test "a file with no products is refused" {
  expect refusal(each("", header)) == "400 the catalog has no products"
}

test "two extra columns may have the same name" {
  file = "sku,notes,name,material,unit,pack_size,price,notes\nA,new,Trim,Trim,m,1,1,primed\n"
  expect refusal(file) == "accepted"
}
