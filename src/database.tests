import keys
import sql
import server/scenarios
import server/test_db
import ./main
import ./scenes { admin, import_sample_catalog, line, test_keys }

with scenarios
with Keys, keys.KeyChecks = test_keys()

test "a job that was saved before there were rooms opens, and buys the same packs" {
  old_job: sql.Sql = """
    insert into job (owner_id, name) values (1, 'Loft');
    insert into takeoff_line values (1, 0, 'Board', 'm2', 42.5, '7/50')
    """
  test_db.run(main.main, Migrations.steps[..8], inserts: [old_job], () => {
    expect admin().get("/jobs/1").json_at("takeoff") == "[{line("Board", "m2", "42.5000", "7/50")}]"
    import_sample_catalog()
    list = admin().get("/jobs/1/shopping-list")
    expect [0, 1].map(at => list.int_at("materials.0.purchases.{at}.packs")) == [1, 7]
    expect list.json_at("total") == "151.50"
  })
}
