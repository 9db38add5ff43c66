// Helpers for tests that run the real server beside an empty database.
import json
import keys { FakeKeys }
import server/db { Schema }
import server/scenarios { Reply, TestClient, as_user }
import server/test_db
import ./database
import ./main

const admin_token: Str = "the admin's token for tests"

// The test database accepts any client, so its password is empty.
pub fn test_keys() -> FakeKeys {
  FakeKeys.with_keys([("DATABASE_URL", "".bytes), ("ADMIN_TOKEN", admin_token.bytes)])
}

pub fn with_server(scene: fn()) { test_db.run(main.main, database.Migrations.steps, scene) }

pub fn with_token(name: Str, token: Str) -> TestClient {
  as_user(name).with_header("authorization", "Bearer {token}")
}

pub fn admin() -> TestClient { with_token("admin", admin_token) }

// Returns the new account's id, and a client that has its token.
pub fn add_account(name: Str, role: Str) -> (Int, TestClient) {
  body = json.object().text("name", name).text("role", role).finish()
  id = admin().post("/accounts", body).int_at("id")
  (id, with_token(name, admin().post("/accounts/{id}/token", "").text_at("token")))
}

pub fn add_estimator(name: Str) -> TestClient { add_account(name, "estimator").1 }

pub fn import_catalog(rows: [Str]) -> Reply {
  admin().put("/catalog", "sku,name,material,unit,pack_size,price\n{rows.join("\n")}", :text)
}

pub fn import_sample_catalog(more: [Str] = []) {
  rows: List<Str> = [
    "B-1,Plasterboard sheet,Board,m2,2.88,9.50",
    "B-10,Plasterboard bundle,Board,m2,28.8,85.00",
    "S-100,Screws (bag),Screws,piece,100,4.00",
    "S-1000,Screws (tub),Screws,piece,1000,30.00",
    "T-24,Trim 2.4 m,Trim,m,2.4,6.00",
    "T-36,Trim 3.6 m,Trim,m,3.6,8.40",
  ]
  expect import_catalog(rows + more).status() == 200
}

// It has an accent in a name, a space in a material, and a SKU that reads as a date.
pub const awkward_catalog: Str = """
  sku,name,material,unit,pack_size,price
  B-1,Sheet,Board,m2,2.88,9.50
  B-10,Bundle,Board,m2,28.8,85.00
  E-1,Étai,Steel prop,piece,1,12.00
  MAR12,Marine ply,Ply,m2,2.88,40.00
  """

// The scene is given Ann, an estimator who has no jobs.
pub fn with_awkward_catalog(scene: fn(TestClient)) {
  with_server(() => {
    expect admin().put("/catalog", awkward_catalog, :text).status() == 200
    scene(add_estimator("ann"))
  })
}

// Names beyond ASCII. The first two differ only in their accents, and so are different materials.
pub fn import_foreign_catalog() {
  reply = import_catalog([
    "F-1,Plain,Etai,m,1,1",
    "F-2,Accented,Étai,m,1,2",
    "G-1,Greek,Γύψος,m,1,3",
    "J-1,Japanese,石膏ボード,m,1,4",
    "M-1,German,Maßband,m,1,5",
    "R-1,Russian,\u{a0}Брус\u{3000},m,1,6",
  ])
  expect reply.status() == 200
}

// The bundle's material has `gap` between its words.
pub fn import_oak_boards(gap: Str) {
  reply = import_catalog([
    "O-1,Board,Oak board,m2,1,10.00",
    "O-10,Bundle,Oak{gap}board,m2,10,50.00",
    "O-20,Offer,Oakboard,m2,20,1.00",
  ])
  expect reply.status() == 200
}

// What an estimator might type for each of those products, and its SKU.
pub const foreign_names: List<(Text, Text)> = [
  ("ETAI", "F-1"),
  ("éTAI", "F-2"),
  ("E\u{301}tai", "F-2"),  // The accent is a character of its own.
  ("\u{a0}Étai\u{2003}", "F-2"),
  ("ΓΎΨΟΣ", "G-1"),
  ("\u{3000}石膏ホ\u{3099}ート\u{3099}", "J-1"),
  ("MASSBAND", "M-1"),
  ("бРУС", "R-1"),
]

pub fn correct(sku: Str, price: Str, client: TestClient = admin()) -> Reply {
  client.patch("/products", "\{\"sku\":{json.quote(sku)},\"price\":{price}}")
}

// `more` is the rest of the query, such as "&limit=3".
pub fn search_products(filter: Str, sort: Str = "", more: Str = "") -> Reply {
  admin().get("/products?filter={filter.percent_encode()}&sort={sort}{more}")
}

// Every row that a request could change.
pub fn stored_rows() -> List<List<Text?>> {
  test_db.rows("""
    select account::text from account union all select product::text from product
    union all select catalog::text from catalog union all select job::text from job
    union all select takeoff_line::text from takeoff_line order by 1
    """)
}

// The SKUs in a reply's list of products, with spaces between them.
pub fn skus(reply: Reply, list: Str) -> Text {
  List.filled_by(reply.int_at("{list}.size"), at => reply.text_at("{list}.{at}.sku")).join(" ")
}

// A takeoff's line, as JSON.
pub fn json_line(material: Str, unit: Str, quantity: Str, waste: Str) -> Text {
  """
    \{"material":{json.quote(material)},"unit":"{unit}","quantity":{quantity},"waste":"{waste}"}
    """
}

pub fn json_line_in(room: Str, material: Str, unit: Str, quantity: Str, waste: Str) -> Text {
  "\{\"room\":{json.quote(room)},{json_line(material, unit, quantity, waste)[1..]}"
}

pub fn job_body(name: Str, takeoff: [Text]) -> Text {
  "\{\"name\":{json.quote(name)},\"takeoff\":[{takeoff.join(",")}]}"
}
