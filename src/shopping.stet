// A job's shopping list, which is worked out from the current catalog each time it's asked for.
import format { Flat }
import json { Json }
import server/db { Db, Tx }
import server/http { SignedIn }
import server/sheets
import server/verbs { Verbs }
import ./access { Bearer }
import ./jobs
import ./names
import ./plan { Bill, Plan }
import ./product { Product }
import ./spreadsheets
import ./versions

pub fn add_routes(edit router: http.Router<Bearer>) {
  router.with(http.Options { cpu: 30s, memory: 1 << 30, time_limit: 1m }, group => {
    group.read("GET /jobs/:id/shopping-list", shopping_list)
    group.read("GET /jobs/:id/shopping-list.csv", download_purchases)
    group.read("GET /jobs/:id/rooms.csv", download_rooms)
  })
}

data ShoppingList is Json { job: Text, catalog_version: Text, bill: Flat<Bill> }

fn shopping_list(caller: SignedIn<Bearer>, request: http.Request, id: Int) -> ShoppingList {
  // The list is this job's plan, and nothing else is read for it.
  claim plan_job.calls.size <= 1
  claim never uses Db except [plan_job]
  claim if succeeds {
    any plan_job(_, _, asked) returned planned {
      asked == id and result.bill.value == planned.plan.bill
    }
  }

  planned = plan_job(caller, request, id)
  ShoppingList {
    job: planned.name,
    catalog_version: planned.catalog_version,
    bill: Flat(planned.plan.bill),
  }
}

fn download_purchases(caller: SignedIn<Bearer>, request: http.Request, id: Int) -> http.Response {
  planned = plan_job(caller, request, id)
  sheets.download("shopping-list-{id}.csv", spreadsheets.of_purchases(planned.plan.bill.entries))
}

fn download_rooms(caller: SignedIn<Bearer>, request: http.Request, id: Int) -> http.Response {
  planned = plan_job(caller, request, id)
  sheets.download("rooms-{id}.csv", spreadsheets.of_lines(planned.plan.lines))
}

data PlannedJob { name: Text, catalog_version: Text, plan: Plan }

fn plan_job(caller: SignedIn<Bearer>, request: http.Request, id: Int) -> PlannedJob {
  // Everything is read in one snapshot, so an import can't change the prices partway through.
  claim db.snapshot.calls.size <= 1
  claim never uses Db except [db.snapshot, Tx.one, Tx.all, Tx.find]

  // The plan is for this job and all the products that the query found.
  claim before plan.for_takeoff(planned, products) {
    (any jobs.find_job(_, _, asked) returned job { asked == id and job.takeoff == planned })
      and any Tx.all<Product>(_, _) returned found { found == products }
  }

  claim if succeeds { plan.for_takeoff returned result.plan }

  (job, catalog_version, products) = db.snapshot(tx => {
    job = jobs.find_job(caller, edit tx, id)
    keys = job.takeoff.map(line => names.key(line.material))
    products = tx.all<Product>(
      "select * from {access.products()} where material_key = any({keys}) order by sku"
    )
    (job, versions.current(edit tx), products)
  })

  made = request.compute(() => {
    plan.for_takeoff(job.takeoff, products) catch unplanned { fail unplanned.error() }
  })

  PlannedJob { name: job.name, catalog_version, plan: made }
}
