// A job's shopping list, which is worked out from the current catalog each time it's asked for.
import csv
import json { Json }
import server/db { Db, Tx }
import server/http { SignedIn }
import server/sheets
import server/verbs { Verbs }
import ./access { Bearer }
import ./catalog
import ./jobs
import ./measure { Cost }
import ./names
import ./plan { Entry, Plan }
import ./product { Product }
import ./rooms { Room }
import ./takeoff { PricedLine }

pub fn add_routes(edit router: http.Router<Bearer>) {
  router.with(http.Options { cpu: 30s, memory: 1 << 30, time_limit: 1m }, group => {
    group.read("GET /jobs/:id/shopping-list", shopping_list)
    group.read("GET /jobs/:id/shopping-list.csv", download)
    group.read("GET /jobs/:id/rooms.csv", download_rooms)
  })
}

data ShoppingList {
  job: Text,
  catalog_version: Text,
  materials: List<Entry>,
  lines: List<PricedLine> = [],
  rooms: List<Room>,
  total: Cost,
}

ShoppingList is Json { skip lines }  // Only rooms.csv needs them in the takeoff's order.

fn shopping_list(caller: SignedIn<Bearer>, request: http.Request, id: Int) -> ShoppingList {
  // Everything is read in one snapshot, so an import can't change the prices partway through.
  claim db.snapshot.calls.size <= 1
  claim never uses Db except [db.snapshot, Tx.one, Tx.all, Tx.find]

  // The list is the plan for this job and all the products that the query found.
  claim before plan.for_takeoff(planned, products) {
    (any jobs.find_job(_, _, asked) returned job { asked == id and job.takeoff == planned })
      and any Tx.all<Product>(_, _) returned found { found == products }
  }

  claim if succeeds {
    any plan.for_takeoff(_, _) returned made {
      made.entries == result.materials
        and made.lines == result.lines
        and made.rooms == result.rooms
        and made.total == result.total
    }
  }

  (job, catalog_version, products) = db.snapshot(tx => {
    job = jobs.find_job(caller, edit tx, id)
    keys = job.takeoff.map(line => names.key(line.material))
    products = tx.all<Product>(
      "select * from {access.products()} where material_key = any({keys}) order by sku"
    )
    (job, catalog.current_version(edit tx), products)
  })

  Plan { entries: materials, lines, rooms, total } = request.compute(() => {
    plan.for_takeoff(job.takeoff, products) catch unplanned { fail unplanned.error() }
  })

  ShoppingList { job: job.name, catalog_version, materials, lines, rooms, total }
}

fn download(caller: SignedIn<Bearer>, request: http.Request, id: Int) -> http.Response {
  list = shopping_list(caller, request, id)
  sheets.download("shopping-list-{id}.csv", as_sheet(list.materials))
}

// One row for each product. There's no row for the total, so that the cost column can be summed.
fn as_sheet(entries: [Entry]) -> csv.Writer {
  // Only :codes protects such a SKU, but it puts a ' before every SKU that has a digit.
  has_date =
    entries.any(entry => entry.purchases.any(purchase => reads_as_date(purchase.product.sku)))
  skus: csv.ColumnFormat = if has_date { :codes } else { :words }
  var sheet = csv.Writer.for_people(',', columns: [:words, skus, :words])
  sheet.write_row(["material", "sku", "name", "unit", "pack_size", "packs", "price", "cost"])
  for entry in entries {
    for purchase in entry.purchases {
      product = purchase.product
      cost = plan.cost_of([purchase]) else panic("one purchase costs no more than the total")
      sheet.write_row([
        entry.material,
        product.sku,
        product.name,
        product.unit.name,
        product.pack_size.text().without_trailing_zeros(),
        "{purchase.packs}",
        "{product.price}",
        "{cost}",
      ])
    }
  }

  sheet
}

const months: List<Text> = [
  "january", "february", "march", "april", "may", "june", "july", "august", "september", "october",
  "november", "december",
]

// Whether a spreadsheet could take the SKU for a date, as it would MAR12 or 1-Sept.
fn reads_as_date(sku: Str) -> Bool {
  letters = sku.bytes.filter(byte => byte.is_letter()).lower_ascii()
  letters.size >= 3
    and months.any(month => month.bytes.starts_with(letters))
    and sku.bytes.any(byte => byte.is_digit())
}

fn download_rooms(caller: SignedIn<Bearer>, request: http.Request, id: Int) -> http.Response {
  list = shopping_list(caller, request, id)
  sheets.download("rooms-{id}.csv", as_rooms_sheet(list.lines))
}

// One row for each line, and none for the total.
fn as_rooms_sheet(lines: [PricedLine]) -> csv.Writer {
  // A waste factor is :words, or a spreadsheet would take 1/10 for a date.
  var sheet = csv.Writer.for_people(',', columns: [:words, :words, :general, :general, :words])
  sheet.write_row(["room", "material", "unit", "quantity", "waste", "cost"])
  for priced in lines {
    line = priced.line.value
    sheet.write_row([
      line.room else "",
      line.material,
      line.unit.name,
      line.quantity.text().without_trailing_zeros(),
      "{line.waste}",
      "{priced.cost}",
    ])
  }

  sheet
}
