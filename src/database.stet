// The tables.
import server/db
import server/idempotency_sql

pub type Migrations {}

// At startup the server runs any of these that it hasn't run before. To change a table, add a step
// at the end, and never edit one that has run.
pub Migrations is db.Schema {
  steps = [
    db.app_id("ccc801e3f9d7d246"),
    idempotency_sql.create_table,
    db.step(
      "create_account",
      """
        create table account (
          id bigserial primary key,
          name text not null,
          role text not null,
          token_hash bytea unique);
        insert into account (name, role) values ('admin', 'staff')
        """,
    ),
    db.step(
      "create_product",
      """
        create table product (
          sku text collate "C" primary key,
          name text not null,
          material text not null,
          unit text not null check (unit in ('m2', 'm', 'piece')),
          pack_size numeric(13, 4) not null check (pack_size > 0),
          price numeric(10, 2) not null check (price >= 0),
          constraint whole_pieces check (unit <> 'piece' or pack_size = trunc(pack_size)))
        """,
    ),
    db.step(
      "create_catalog",
      """
        alter table product add column material_key text not null;
        create index product_by_material on product (material_key, sku);
        create table catalog (id int primary key check (id = 1), version text not null);
        insert into catalog values (1, 'empty')
        """,
    ),
    db.step("index_prices", "create index product_by_price on product (price, sku)"),
    db.step(
      "create_job",
      """
        create table job (
          id bigserial primary key,
          owner_id bigint not null references account,
          name text not null);
        create index job_by_owner on job (owner_id, id);
        create table takeoff_line (
          job_id bigint not null references job on delete cascade,
          position int not null,
          material text not null,
          unit text not null check (unit in ('m2', 'm', 'piece')),
          quantity numeric(13, 4) not null check (quantity >= 0),
          waste text not null,
          primary key (job_id, position))
        """,
    ),
    db.step(
      "forbid_stored_admin_token",
      """
        update account set token_hash = null where id = 1;
        alter table account add constraint no_admin_token check (id <> 1 or token_hash is null)
        """,
    ),

    // An older build would buy each room's line apart, with packs to spare, so it mustn't start.
    db.step("add_rooms", "alter table takeoff_line add column room text").block_rollback(),
  ]
}
