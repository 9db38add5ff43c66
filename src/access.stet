// Who is calling, and which rows they may reach. A statement takes each table from one of these
// functions, and the library adds the owner's condition, so a handler can't forget it.

import json { Json }
import keys
import sql { Row }
import server/auth
import server/http { SignedIn, Staff }
import server/row_ids
import server/tables
import ./product { StoredProduct }

// ## Callers

// In order of rank, since the library knows a role by its number.
pub type Role = estimator | staff
pub Role is Json
pub Role is Row

// The first migration adds this account, which is staff.
pub const admin_id = 1

data TokenOwner is Row { id: Int, role: Role }

// The admin's token is a setting. Every other is stored, as its hash.
pub fn sign_in(request: http.SignInRequest, admin_token: keys.Key) -> auth.SignIn<Text> {
  proof = auth.verify_key("ADMIN_TOKEN", request.bearer(), admin_token) catch e {
    return auth.key_unavailable(e)
  }

  if proof is not none {
    return auth.by_proof_lookup(proof, _ => :found("{admin_id}", Int(Role.staff)))
  }

  auth.by_hash(request.bearer(), hash => {
    owner = Accounts.whole().find_by_token<TokenOwner>("token_hash", hash) else return :unknown
    :found("{owner.id}", Int(owner.role))
  })
}

// ## Tables

pub type Accounts {}

Accounts is tables.OfMember {
  name = "account"
  member_column = "id"
}

pub fn accounts_for_staff(staff: Staff<Text>) -> sql.Writable<Accounts, sql.Everyone> {
  Accounts.whole().for_staff(staff)
}

pub type Products {}

Products is tables.Unowned {
  name = "product"
  Public = StoredProduct
}

pub fn products() -> sql.Rows<StoredProduct> { Products.readable() }

pub fn products_for_staff(staff: Staff<Text>) -> sql.Writable<Products, sql.Everyone> {
  Products.whole().for_staff(staff)
}

// This table has one row, which says which import the products came from.
pub type Catalog {}
pub data CatalogVersion is Row { version: Text }

Catalog is tables.Unowned {
  name = "catalog"
  Public = CatalogVersion
}

pub fn catalog() -> sql.Rows<CatalogVersion> { Catalog.readable() }

pub fn catalog_for_staff(staff: Staff<Text>) -> sql.Writable<Catalog, sql.Everyone> {
  Catalog.whole().for_staff(staff)
}

pub type Jobs {}

Jobs is tables.OfMember {
  name = "job"
  member_column = "owner_id"
}

// This allows an `Id<Jobs>`, which keeps a reply from being repeated after its job is deleted.
pub Jobs is row_ids.Table {
  Key = Int
  fn column() -> row_ids.Column { Jobs.whole().ids_in("id") }
}

pub fn own_jobs(caller: SignedIn<Text>) -> sql.Writable<Jobs> {
  claim before tables.OfMember.writable<Jobs>(member, _) {
    any http.SignedIn<Text>.owner(asked) returned owner {
      asked.id == caller.id and owner == member
    }
  }

  Jobs.writable(caller.owner())
}

pub type TakeoffLines {}

TakeoffLines is tables.OfParent {
  Parent = Jobs
  name = "takeoff_line"
  parent_column = "job_id"
}

pub fn own_lines(caller: SignedIn<Text>, job_id: Int) -> sql.Writable<TakeoffLines> {
  TakeoffLines.under(own_jobs(caller).as_parents()).writable().under_parent(job_id)
}
