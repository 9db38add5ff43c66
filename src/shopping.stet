// A job's shopping list, which is worked out from the current catalog each time it's asked for.
import json { Json }
import server/db { Db, Tx }
import server/http { SignedIn }
import server/sheets
import server/verbs { Verbs }
import ./access { Bearer }
import ./catalog
import ./jobs
import ./measure { Cost }
import ./names
import ./plan { Entry, Plan }
import ./product { Product }
import ./rooms { Room }
import ./spreadsheets
import ./takeoff

pub fn add_routes(edit router: http.Router<Bearer>) {
  router.with(http.Options { cpu: 30s, memory: 1 << 30, time_limit: 1m }, group => {
    group.read("GET /jobs/:id/shopping-list", shopping_list)
    group.read("GET /jobs/:id/shopping-list.csv", download)
    group.read("GET /jobs/:id/rooms.csv", download_rooms)
  })
}

data ShoppingList {
  job: Text,
  catalog_version: Text,
  materials: List<Entry>,
  lines: List<takeoff.PricedLine> = [],
  rooms: List<Room>,
  total: Cost,
}

ShoppingList is Json { skip lines }  // Only rooms.csv needs them in the takeoff's order.

fn shopping_list(caller: SignedIn<Bearer>, request: http.Request, id: Int) -> ShoppingList {
  // Everything is read in one snapshot, so an import can't change the prices partway through.
  claim db.snapshot.calls.size <= 1
  claim never uses Db except [db.snapshot, Tx.one, Tx.all, Tx.find]

  // The list is the plan for this job and all the products that the query found.
  claim before plan.for_takeoff(planned, products) {
    (any jobs.find_job(_, _, asked) returned job { asked == id and job.takeoff == planned })
      and any Tx.all<Product>(_, _) returned found { found == products }
  }

  claim if succeeds {
    any plan.for_takeoff(_, _) returned made {
      made.entries == result.materials
        and made.lines == result.lines
        and made.rooms == result.rooms
        and made.total == result.total
    }
  }

  (job, catalog_version, products) = db.snapshot(tx => {
    job = jobs.find_job(caller, edit tx, id)
    keys = job.takeoff.map(line => names.key(line.material))
    products = tx.all<Product>(
      "select * from {access.products()} where material_key = any({keys}) order by sku"
    )
    (job, catalog.current_version(edit tx), products)
  })

  Plan { entries: materials, lines, rooms, total } = request.compute(() => {
    plan.for_takeoff(job.takeoff, products) catch unplanned { fail unplanned.error() }
  })

  ShoppingList { job: job.name, catalog_version, materials, lines, rooms, total }
}

fn download(caller: SignedIn<Bearer>, request: http.Request, id: Int) -> http.Response {
  list = shopping_list(caller, request, id)
  sheets.download("shopping-list-{id}.csv", spreadsheets.of_purchases(list.materials))
}

fn download_rooms(caller: SignedIn<Bearer>, request: http.Request, id: Int) -> http.Response {
  list = shopping_list(caller, request, id)
  sheets.download("rooms-{id}.csv", spreadsheets.of_lines(list.lines))
}
