// The tables.
import server/db
import server/idempotency_sql

pub type Migrations {}

// At startup the server runs any of these that it hasn't run before. To change a table, add a step
// at the end, and never edit one that has run.
pub Migrations is db.Schema {
  steps = [
    db.app_id("ccc801e3f9d7d246"),
    idempotency_sql.create_table,
    db.step(
      "create_account",
      """
        create table account (
          id bigserial primary key,
          name text not null,
          role text not null,
          token_hash bytea unique);
        insert into account (name, role) values ('admin', 'staff')
        """,
    ),
    db.step(
      "create_product",
      """
        create table product (
          sku text collate "C" primary key,
          name text not null,
          material text not null,
          unit text not null check (unit in ('m2', 'm', 'piece')),
          pack_size numeric(13, 4) not null check (pack_size > 0),
          price numeric(10, 2) not null check (price >= 0),
          constraint whole_pieces check (unit <> 'piece' or pack_size = trunc(pack_size)))
        """,
    ),
    db.step(
      "create_catalog",
      """
        alter table product add column material_key text not null;
        create index product_by_material on product (material_key, sku);
        create table catalog (id int primary key check (id = 1), version text not null);
        insert into catalog values (1, 'empty')
        """,
    ),
    db.step("index_prices", "create index product_by_price on product (price, sku)"),
    db.step(
      "create_job",
      """
        create table job (
          id bigserial primary key,
          owner_id bigint not null references account,
          name text not null);
        create index job_by_owner on job (owner_id, id);
        create table takeoff_line (
          job_id bigint not null references job on delete cascade,
          position int not null,
          material text not null,
          unit text not null check (unit in ('m2', 'm', 'piece')),
          quantity numeric(13, 4) not null check (quantity >= 0),
          waste text not null,
          primary key (job_id, position))
        """,
    ),
    db.step(
      "forbid_stored_admin_token",
      """
        update account set token_hash = null where id = 1;
        alter table account add constraint no_admin_token check (id <> 1 or token_hash is null)
        """,
    ),

    // An older build would buy each room's line apart, with packs to spare, so it mustn't start.
    db.step("add_rooms", "alter table takeoff_line add column room text").block_rollback(),

    // Each run of white space becomes one space. The characters aren't in brackets, which would
    // take their bytes one by one in a SQL_ASCII database. An older build would store the old keys
    // again.
    db.step(
      "join_spaces_in_material_keys",
      """
        update product set material_key = regexp_replace(material_key, spaces, ' ', 'g')
        from concat(
          '([\\t-\\r ]|\u{85}|\u{a0}|\u{1680}|\u{2000}|\u{2001}|\u{2002}|\u{2003}|\u{2004}|\u{2005}|',
          '\u{2006}|\u{2007}|\u{2008}|\u{2009}|\u{200a}|\u{2028}|\u{2029}|\u{202f}|\u{205f}|\u{3000})+'
        ) spaces
        where material_key <> regexp_replace(material_key, spaces, ' ', 'g')
        """,
    ).block_rollback(),
  ]
}
