import keys
import sql
import server/scenarios
import server/test_db
import ./main
import ./scenes { admin, import_sample_catalog, job_body, json_line, json_line_in, skus, test_keys }

with scenarios
with Keys, keys.KeyChecks = test_keys()

test "a job that was saved before there were rooms opens, and buys the same packs" {
  old_job: sql.Sql = """
    insert into job (owner_id, name) values (1, 'Loft');
    insert into takeoff_line values (1, 0, 'Board', 'm2', 42.5, '7/50')
    """
  test_db.run(main.main, Migrations.steps[..8], inserts: [old_job], () => {
    expect admin().get("/jobs/1").json_at("takeoff")
      == "[{json_line("Board", "m2", "42.5000", "7/50")}]"
    import_sample_catalog()
    list = admin().get("/jobs/1/shopping-list")
    expect [0, 1].map(at => list.int_at("materials.0.purchases.{at}.packs")) == [1, 7]
    expect list.json_at("total") == "151.50"
  })
}

// These are the rows of a build that counted the spaces inside a name.
fn with_old_oak(takeoff: sql.Sql, scene: fn()) {
  old_rows: sql.Sql = """
    insert into product values
      ('O-1', 'Board', 'Oak board', 'm2', 1, 10, 'oak board'),
      ('O-10', 'Bundle', 'Oak  board', 'm2', 10, 50, 'oak  board'),
      ('O-20', 'Offer', 'Oakboard', 'm2', 20, 1, 'oakboard');
    insert into job (owner_id, name) values (1, 'Loft')
    """
  test_db.run(main.main, Migrations.steps[..9], inserts: [old_rows, takeoff], scene)
}

test "a stored catalog and job ignore extra spaces, though the job then has a repeat" {
  takeoff: sql.Sql = """
    insert into takeoff_line values
      (1, 0, 'Oak board', 'm2', 4, '0/1', 'Bed 1'), (1, 1, 'Oak  board', 'm2', 6, '0/1', 'Bed  1')
    """
  with_old_oak(takeoff, () => {
    lines = [
      json_line_in("Bed 1", "Oak board", "m2", "4.0000", "0/1"),
      json_line_in("Bed  1", "Oak  board", "m2", "6.0000", "0/1"),
    ]
    expect admin().get("/jobs/1").json_at("takeoff") == "[{lines.join(",")}]"
    list = admin().get("/jobs/1/shopping-list")
    expect list.int_at("materials.size") == 1 and list.json_at("materials.0.needed") == "10.0000"
    expect list.int_at("materials.0.purchases.size") == 1
      and list.int_at("materials.0.purchases.0.packs") == 1
      and list.text_at("materials.0.purchases.0.product.sku") == "O-10"
    expect list.json_at("rooms") == `[{"room":"Bed 1","cost":50.00}]`
    expect skus(admin().get("/products?filter=material%3D%22oak%20board%22"), "items") == "O-1 O-10"
    expect admin().post("/jobs", job_body("Loft", lines)).text_at("code") == "repeated_material"
  })
}

test "a stored job gets its list even if its spellings add up to more than could be saved" {
  takeoff: sql.Sql = """
    insert into takeoff_line values
      (1, 0, 'Oak board', 'm2', 100000000, '0/1'), (1, 1, 'Oak  board', 'm2', 50000000, '1/1')
    """
  with_old_oak(takeoff, () => {
    list = admin().get("/jobs/1/shopping-list")
    expect list.json_at("materials.0.needed") == "200000000.0000"
    expect list.json_at("total") == "1000000000.00"
  })
}

// The migration is in SQL, so it can't share the code's idea of white space.
test "whichever character is in a stored name, it's a space there just if it would be in an import" {
  old_rows: sql.Sql = """
    insert into product
    select code, 'Pack', name, 'm', 1, 1, name
    from generate_series(1, 65535) code, concat('a', chr(code), 'b ', chr(code), 'c') name
    where code not between 55296 and 57343
    """
  test_db.run(main.main, Migrations.steps[..9], inserts: [old_rows], () => {
    changed = test_db.rows(
      "select sku, material_key from product where material_key <> material order by sku::int"
    )
    spaces = List
      .filled_by(65_536, code => code)
      .filter(code => Char.of(u32(code)) is some(c) and c.is_space())
    expect changed.map(row => "{row[0] else ""}: {row[1] else ""}")
      == spaces.map(code => "{code}: a b c")
  })
}
