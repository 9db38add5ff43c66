const header: Str = "sku,name,material,unit,pack_size,price\n"

fn refusal(file: Str) -> Text {
  _ = read(file) catch e { return "{e.status} {e.public_message()}" }
  "accepted"
}

test "columns are found by name, and cells are trimmed" {
  file = "\u{feff}price,unit,notes,sku,name,material,pack_size\r\n 4.5,piece,,S-1 ,\"Screw, 4\"\"\",Screws,50\r\n"
  expect read(file) == [
    Product {
      sku: "S-1",
      name: `Screw, 4"`,
      material: "Screws",
      unit: :piece,
      pack_size: 50,
      price: 4.50,
    },
  ]
}

test "a bad row is refused by its line" {
  bad = each(
    "A,Trim,Trim,m,1,1",
    ",Trim,Trim,m,1,1",
    "B,Trim,\u{a0},m,1,1",
    "B,Trim,Trim,ft,1,1",
    "B,Trim,Trim,m,0,1",
    "B,Trim,Trim,m,1.00001,1",
    "B,Screws,Screws,piece,1.5,1",
    "B,Trim,Trim,m,1,-1",
    "B,Trim,Trim,m,1,1.005",
    "B,Trim,Trim,m,1,",
    "B,Trim,Trim,m,1",
  )
  why = refusal("{header}A,Trim,Trim,m,1,1\n{bad}\n")
  expect why.starts_with("400") and why.contains("line 3")
}

test "a file with no products is refused" {
  expect refusal(each("", header)) == "400 the catalog has no products"
}

test "two extra columns may have the same name" {
  file = "sku,notes,name,material,unit,pack_size,price,notes\nA,new,Trim,Trim,m,1,1,primed\n"
  expect refusal(file) == "accepted"
}

// A catalog of one product, with two more columns at the given positions.
fn with_columns(first: (Int, Str), second: (Int, Str)) -> Text {
  var names = header.trim().split(',').list(), cells = "A,Trim,Trim,m,2.4,6".split(',').list()
  for (at, name) in [first, second] {
    names.insert(at, name)
    cells.insert(at, "1")
  }

  "{names.join(",")}\n{cells.join(",")}\n"
}

test "extra columns change nothing, whatever they're called and wherever they are" {
  names: List<Str> = ["notes", " notes ", "", "PRICE"]
  file = with_columns((each(0..=6), names[each(0..4)]), (each(0..=7), names[each(0..4)]))
  expect read(file) == read("{header}A,Trim,Trim,m,2.4,6")
}

test "a file that repeats one of a product's own columns is refused" {
  name = each("sku", "name", "material", "unit", "pack_size", "price", " price ")
  expect refusal(with_columns((each(0..=6), name), (0, each("notes", name)))).starts_with("400")
}

test "a file whose last quote isn't closed is refused, and a closed one may span lines" {
  expect refusal("{header}A,Trim,Trim,m,1,1\nB,\"Trim\n").starts_with("400")
  expect read("{header}A,\"Trim\r\noak\",Trim,m,1,1")[0].name == "Trim\r\noak"
}

test "ditto marks in place of a name are refused, and don't hide a product" {
  file = """
    {header}B-1,Sheet,Board,m2,2.88,9.50
    B-5,",Board,m2,14.4,46.00
    B-10,",Board,m2,28.8,85.00
    """
  expect refusal(file).starts_with("400 line 3 ")
}

fn with_notes(rows: [Str], ending: Str) -> Text {
  "{header.trim()},note{ending}{rows.join(ending)}{ending}"
}

test "so are ditto marks in a column of notes, but a note may have several lines" {
  ending = each("\n", "\r\n")
  dittos: List<Str> = [
    "B-1,Sheet,Board,m2,2.88,9.50,In stock",
    `B-5,Pack,Board,m2,14.4,46.00,"`,
    `B-10,Bundle,Board,m2,28.8,85.00,"`,
  ]
  expect refusal(with_notes(dittos, ending)).starts_with("400 line 3 ")

  long_note: List<Str> = [
    `B-1,Sheet,Board,m2,2.88,9.50,"In stock`,
    `Call first"`,
    "B-10,Bundle,Board,m2,28.8,85.00,",
  ]
  expect read(with_notes(long_note, ending)).map(product => copy product.sku) == ["B-1", "B-10"]
}

// What a supplier might put in a cell, with no thought for CSV's quoting.
table Scrawl | text: Str {
  word       | "Board"
  ditto      | `"`
  padded     | `"  `
  inches     | `4"`
  quoted     | `"a, b"`
}

test "whatever is in a supplier's cells, every row is imported as its own product, or none is" {
  var file = "first,{header.trim()},last\n"
  for row in 1..=2 {
    (first, name, last) = (each(Scrawl.all).text, each(Scrawl.all).text, each(Scrawl.all).text)
    file.add("{first},B-{row},{name},Board,m2,{row},{row},{last}\n")
  }

  products = read(file) catch e {
    expect e.status == 400
    return
  }

  expect products.map(product => "{product.sku} at {product.price}")
    == ["B-1 at 1.00", "B-2 at 2.00"]
}

table Piece | text: Str {
  letter    | "a"
  comma     | ","
  quote     | `""`
  space     | " "
  tab       | "\t"
  no_break  | "\u{a0}"
  lf        | "\n"
  crlf      | "\r\n"
}

type Cell = List<Piece> where it.size <= 4

// Each row, including the header, has a quoted cell at either end.
test "a quoted cell is refused by its first line just if it spans lines and begins like a ditto" (
  cells: [Cell; 6],
  has_byte_order_mark: Bool,
) {
  between: List<Str> = [
    ",{header.trim()},",
    "\n",
    ",A,a,Trim,m,1,1,",
    "\r\n",
    ",B,b,Trim,m,1,1,",
    "",
  ]
  var file: Text = if has_byte_order_mark { "\u{feff}" } else { "" }, bad_lines = List<Int>()
  for at, cell in cells {
    first = cell.first_where(piece => piece is not :space | :tab | :no_break)
    if cell.any(piece => piece is :lf | :crlf) and first is some(:comma | :lf | :crlf) {
      bad_lines.push(file.count("\n") + 1)
    }

    file.add("\"{cell.map(piece => piece.text).join("")}\"{between[at]}")
  }

  if bad_lines.first() is some(line) {
    expect refusal(file).starts_with("400 line {line} ")
  } else {
    expect read(file).map(product => copy product.sku) == ["A", "B"]
  }
}
