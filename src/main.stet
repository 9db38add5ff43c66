// An HTTP service that turns a building job's takeoff into the cheapest packs that cover it. Any
// number of copies can share the database. NOTES.md lists the rules that must always hold.

import cores
import keys
import semaphore { Semaphore }
import settings
import system
import server/config
import server/db { Db, Tx }
import server/http
import server/owned
import server/tables
import ./access { Bearer, Role }
import ./accounts
import ./corrections
import ./database
import ./fetches { Kept, RefreshLock, Shelf }
import ./imports
import ./jobs
import ./search
import ./shopping

// Every route asks for jobs as the caller who signed in to that request.
claim before access.own_jobs(caller) inside http.run_route {
  any http.Call<http.SignedIn<Bearer>>.verified returned admitted { admitted.id == caller.id }
}

// There's no other way to a job or its lines, even for staff.
claim never uses tables.OfMember.writable except [access.own_jobs, access.hold_token]
claim never uses tables.OfMember.readable
claim never uses tables.OfMember.as_parents

claim never uses tables.OfMember.whole except [
  access.sign_in,
  access.accounts_for_staff,
  access.Jobs.column,
]

claim never uses tables.OfParent.under except [access.lines_of]
claim never uses tables.OfParent.whole

// Only an import and a correction write the catalog, and only inside a transaction.
claim never uses tables.Unowned.whole except [imports.save, corrections.save]
claim before imports.save(_, _, _) inside db.bulk_transaction { true }
claim before corrections.save(_, _, _) inside db.transaction { true }

// Every route writes products as a caller who was let in to that request as staff.
claim before access.products_for_staff(staff) inside http.run_route {
  any http.Call<http.Staff<Bearer>>.verified returned admitted { admitted.id == staff.id }
}

claim never uses owned.Whole.for_staff except [
  access.products_for_staff,
  access.catalog_for_staff,
  access.accounts_for_staff,
]

// A request holds its caller's token before it can write an account or a job, so a token that has
// been replaced can't. An import and a correction have claims of their own, since they hold it
// last. access.stet says why.
claim before access.accounts_for_staff(_) inside http.run_route { access.hold_token returned _ }
claim before access.jobs_to_change(_) inside http.run_route { access.hold_token returned _ }

claim before access.hold_token(caller, _) inside http.run_route {
  (any http.Call<http.SignedIn<Bearer>>.verified returned admitted { admitted.id == caller.id })
    or any http.Call<http.Staff<Bearer>>.verified returned admitted { admitted.id == caller.id }
}

fn add_routes(edit router: http.Router<Bearer>) {
  accounts.add_routes(edit router)
  fetches.add_routes(edit router)
  imports.add_routes(edit router)
  corrections.add_routes(edit router)
  search.add_routes(edit router)
  jobs.add_routes(edit router)
  shopping.add_routes(edit router)
  router.health("/healthz", () => true)
}

// HOSTS lists the names that the server answers to, and DATABASE_URL names the database.
pub fn main() {
  system.private_file_modes()  // so that this machine's other users can't read what it saves
  host = settings.host("HOST") else "127.0.0.1"
  port = settings.port("PORT") else 8080
  admin_token = Keys.get("ADMIN_TOKEN") else fail config.invalid("ADMIN_TOKEN", "it isn't set")
  if not keys.has_min_size(admin_token, 16) {
    fail config.invalid("ADMIN_TOKEN", "it's under 16 bytes, so it could be guessed")
  }

  http_config = http.Config { max_body: 65_536, staff_role: Int(Role.staff) }

  // Check the settings first, since a migration can't be undone.
  http_config.validate(host)

  // Transactions behave as if they ran one at a time, across all copies of the server. So what a
  // handler has checked is still true when it commits.
  var opened = db.open_from_settings(db.all_serializable())
  opened.migrate<database.Migrations>()

  // Up to four cores serve requests. They share what's created above, and the database's
  // connections. Each has its own copy of anything that's created inside this call.
  with Kept = Shelf(), RefreshLock = Semaphore(1) {
    cores.each(config.core_count(port), _ => {
      with Db = opened {
        http.serve(
          host,
          port,
          http_config,
          request => access.sign_in(request, admin_token),
          http.json_errors,
          add_routes,
        )
      }
    })
  }
}
