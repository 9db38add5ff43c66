// Who is calling, and which rows they may reach. A statement takes each table from one of these
// functions, and the library adds the owner's condition, so a handler can't forget it.

import error
import json { Json }
import keys
import sql { Row }
import server/auth
import server/db { Tx }
import server/http { SignedIn, Staff }
import server/row_ids
import server/tables
import ./product { StoredProduct }

// ## Callers

// In order of rank, since the library knows a role by its number.
pub type Role = estimator | staff
pub Role is Json
pub Role is Row

// The first migration adds this account, which is staff.
pub const admin_id = 1

// An account, and the hash of the token that a request has for it. The admin's has none.
pub type Bearer { account: Int, token_hash: List<u8>? }

fn Bearer.account_id(self) -> Text { "{@account}" }

data TokenOwner is Row { id: Int, role: Role }

// The admin's token is a setting. Every other is stored, as its hash.
pub fn sign_in(request: http.SignInRequest, admin_token: keys.Key) -> auth.SignIn<Bearer> {
  proof = auth.verify_key("ADMIN_TOKEN", request.bearer(), admin_token) catch e {
    return auth.key_unavailable(e)
  }

  if proof is not none {
    admin = Bearer { account: admin_id, token_hash: none }
    return auth.by_proof_lookup_with_id(
      proof,
      _ => :found(admin, Int(Role.staff)),
      Bearer.account_id,
    )
  }

  auth.by_hash_with_id(request.bearer(), hash => find_bearer(hash), Bearer.account_id)
}

fn find_bearer(hash: [u8; 32]) -> auth.LookupResult<Bearer> {
  owner = Accounts.whole().find_by_token<TokenOwner>("token_hash", hash) else return :unknown
  :found(Bearer { account: owner.id, token_hash: copy hash[..] }, Int(owner.role))
}

// ## Holding a token
//
// Every write calls `hold_token` in its transaction, which locks the caller's account. Whichever of
// these locks a request needs, it takes them in this order:
// 1. Its server's `fetches.RefreshLock`, before the transaction begins.
// 2. The catalog's row, by `versions.lock_and_set`, and then the products.
// 3. The caller's account.
// 4. Jobs and their lines, or another account.
//
// So a write to an account or a job holds the token first, while an import and a correction hold it
// last. An import is long, and would otherwise hold up the token's replacement. A correction does
// as an import does, or the two could deadlock.

data StoredToken is Row { token_hash: List<u8>? }

// Fails with 401 if the caller's token has been replaced since they signed in. Otherwise it can't
// be replaced until `tx` ends. The lock isn't a shared one, which a stream of the account's own
// writes could keep held for ever.
pub fn hold_token(caller: SignedIn<Bearer>, edit tx: Tx) {
  claim if succeeds and caller.id.token_hash is not none {
    any Tx.one<StoredToken>(_, _) returned found {
      found is some(stored) and stored.token_hash == caller.id.token_hash
    }
  }

  if caller.id.token_hash is none { return }  // The admin's token can't be replaced.
  account = Accounts.writable(caller.owner())
  stored = tx.one<StoredToken>("select token_hash from {account} for no key update")
  if stored?.token_hash != caller.id.token_hash {
    fail error.new(401, "this token has been replaced")
  }
}

// ## Tables

pub type Accounts {}

Accounts is tables.OfMember {
  name = "account"
  member_column = "id"
}

pub fn accounts_for_staff(staff: Staff<Bearer>) -> sql.Writable<Accounts, sql.Everyone> {
  Accounts.whole().for_staff(staff)
}

pub type Products {}

Products is tables.Unowned {
  name = "product"
  Public = StoredProduct
}

pub fn products() -> sql.Rows<StoredProduct> { Products.readable() }

pub fn products_for_staff(staff: Staff<Bearer>) -> sql.Writable<Products, sql.Everyone> {
  Products.whole().for_staff(staff)
}

// This table has one row, which has the products' version. Imports and corrections change it.
pub type Catalog {}
pub data CatalogVersion is Row { version: Text }

Catalog is tables.Unowned {
  name = "catalog"
  Public = CatalogVersion
}

pub fn catalog() -> sql.Rows<CatalogVersion> { Catalog.readable() }

pub fn catalog_for_staff(staff: Staff<Bearer>) -> sql.Writable<Catalog, sql.Everyone> {
  Catalog.whole().for_staff(staff)
}

pub type Jobs {}

Jobs is tables.OfMember {
  name = "job"
  member_column = "owner_id"
}

// This allows an `Id<Jobs>`, which keeps a reply from being repeated after its job is deleted.
pub Jobs is row_ids.Table {
  Key = Int
  fn column() -> row_ids.Column { Jobs.whole().ids_in("id") }
}

fn own_jobs(caller: SignedIn<Bearer>) -> sql.Writable<Jobs> {
  claim before tables.OfMember.writable<Jobs>(member, _) {
    any http.SignedIn<Bearer>.owner(asked) returned owner {
      asked.id == caller.id and owner == member
    }
  }

  Jobs.writable(caller.owner())
}

pub fn jobs_to_read(caller: SignedIn<Bearer>) -> sql.Rows<Jobs> { own_jobs(caller).read_only() }

// This is only `own_jobs`, but reads use that too, and they hold no token. So writes have a name of
// their own, which main.stet claims is never called before `hold_token`.
pub fn jobs_to_change(caller: SignedIn<Bearer>) -> sql.Writable<Jobs> { own_jobs(caller) }

pub type TakeoffLines {}

TakeoffLines is tables.OfParent {
  Parent = Jobs
  name = "takeoff_line"
  parent_column = "job_id"
}

fn lines_of(take jobs: sql.Writable<Jobs>, job_id: Int) -> sql.Writable<TakeoffLines> {
  TakeoffLines.under(jobs.as_parents()).writable().under_parent(job_id)
}

pub fn lines_to_read(caller: SignedIn<Bearer>, job_id: Int) -> sql.Rows<TakeoffLines> {
  lines_of(own_jobs(caller), job_id).read_only()
}

pub fn lines_to_change(caller: SignedIn<Bearer>, job_id: Int) -> sql.Writable<TakeoffLines> {
  lines_of(jobs_to_change(caller), job_id)
}
