// The server starts on a database that an older build made, and migrates it.
import error
import sql
import server/db
import server/scenarios { TestClient }
import server/test_db
import /src/migrations
import /src/main { with_old_database }
import ./other_program { expect_settled_for_good, tamper }
import ./requests {
  add_payments, current_hash, ids_by_page, issue_key, log_in, payment, records, refusal, seal,
  take_batch,
}

with main

const sealed = "/partners/1/batches/1"
const open = "/partners/1/batches/2"
const sealed_records: List<Text> = ["Ann 500 2027-03-01", "Bo 700 2027-03-01"]

// Gives the scene the admin, after an upgrade from just before `first_new`. The old database had
// those two batches, and then these `changes`. Neither batch's `last_number` had been raised.
fn after_upgrade(first_new: db.Step, changes: [Sql] = [], scene: fn(TestClient)) {
  old_rows: List<Sql> = [
    "insert into partner (name) values ('Bank')",
    """
      with started as (
        insert into batch (partner_id, name, payment_count, total_cents)
        values (1, 'Sealed', 2, 1200), (1, 'Open', 1, 5))
      insert into payment values
        (1, 1, 1, 'Ann', 500, '2027-03-01'),
        (1, 1, 2, 'Bo', 700, '2027-03-01'),
        (1, 2, 1, 'Cy', 5, '2027-03-01')
      """,
    "update batch set is_sealed = true where id = 1",
  ]
  with_old_database(first_new, old_rows + changes, () => scene(log_in("root")))
}

test "an upgrade that adds the check at the commit starts on sealed and damaged batches" {
  miscount: Sql = "update batch set total_cents = 6, last_number = 1 where id = 2"
  after_upgrade(migrations.refuse_payment_truncate, [miscount], admin => {
    expect records(admin, sealed) == sealed_records
    expect add_payments(admin, open, [payment("Di", 1)]).status() == 201
    expect admin.get("{open}/file").text_at("code") == "check_failed"

    expect tamper("update batch set total_cents = 8 where id = 2") fails error.Error { .. }
    tamper("update batch set total_cents = 6 where id = 2")
    expect records(admin, open) == ["Cy 5 2027-03-01", "Di 1 2027-03-01"]
    expect tamper("update batch set total_cents = 7 where id = 2") fails error.Error { .. }
  })
}

test "an upgrade lets a batch take payments again if its numbers had got ahead of it" {
  after_upgrade(migrations.protect_payments_version, admin => {
    expect test_db.rows("select last_number from batch order by id") == [["0"], ["1"]]
    expect add_payments(admin, open, [payment("Di", 1)]).int_at("first_number") == 2
    expect records(admin, open) == ["Cy 5 2027-03-01", "Di 1 2027-03-01"]
    expect records(admin, sealed) == sealed_records
  })
}

test "an upgrade gives no batch a hash, and an open one gets its own when it's sealed" {
  after_upgrade(migrations.add_sealed_sha256, admin => {
    for batch in [sealed, open] { expect admin.get(batch).json_at("sealed_sha256") == "null" }
    expect records(admin, sealed) == sealed_records
    expect records(admin, open) == ["Cy 5 2027-03-01"]

    hash = current_hash(admin, open)
    expect seal(admin, open, hash).text_at("sealed_sha256") == hash
  })
}

test "a batch that was sealed before the upgrade, or by another program, is taken at its report's hash" {
  after_upgrade(migrations.add_steps_after_seal, admin => {
    (bank, _) = issue_key(admin, "/partners/1", "bank")
    expect ids_by_page(bank, "state=sealed") == [[1]] and ids_by_page(bank, "state=open") == [[2]]
    tamper("update batch set is_sealed = true where id = 2")

    for batch in [sealed, open] {
      expect refusal(take_batch(bank, batch, "")) == (409, "file_changed")
      taken = take_batch(bank, batch, current_hash(bank, batch))
      expect taken.text_at("state") == "taken" and taken.json_at("sealed_sha256") == "null"
    }
  })
}

test "a program that blanks a setting can't undo a settlement from before the upgrade" {
  settling: Sql = "update batch set reference = 'run-1', is_settled = true where id = 1"
  after_upgrade(migrations.guard_batches, [settling], admin => {
    (bank, _) = issue_key(admin, "/partners/1", "bank")
    expect_settled_for_good(bank, sealed)
  })
}
