// An operator seals a batch at the file that they reviewed.
import tasks
import server/scenarios { kill, start }
import /src/main
import ./other_program { at_each_stage, damage, is_saved, race }
import ./requests { add_payments, current_hash, expect_replayed, payment, records, seal }
import ./set_up { add_batch_in, with_bank, with_batch, with_empty_batch }

with main

test "a sealed batch refuses every edit, and its file stays the same" {
  with_empty_batch((admin, batch) => {
    _ = add_payments(admin, batch, [payment("Ann", 5)])
    hash = current_hash(admin, batch)
    expect admin.get("{batch}/report").json_at("is_sealed") == "false"
    expect seal(admin, batch, hash).json_at("is_sealed") == "true"

    expect add_payments(admin, batch, [payment("Bo", 1)]).text_at("code") == "sealed"
    expect admin.put("{batch}/payments/1", payment("Bo", 1)).text_at("code") == "sealed"
    expect admin.delete("{batch}/payments/1").text_at("code") == "sealed"
    expect seal(admin, batch, hash).text_at("code") == "sealed"
    expect admin.get("{batch}/report").json_at("is_sealed") == "true"

    kill()
    start([])
    expect current_hash(admin, batch) == hash and records(admin, batch) == ["Ann 5 2027-03-01"]
  })
}

test "a batch shows the hash that it was sealed at, and none until then" {
  with_batch(:open, :ann_and_bo, (admin, bank, batch, hash) => {
    started = admin.post("/partners/1/batches", `{"name":"April"}`)
    expect started.json_at("sealed_sha256") == "null"

    file = bank.get("{batch}/file").bytes()
    for wrong in ["0".repeat(64), "", "a\u{0}b"] {
      refused = seal(admin, batch, wrong)
      expect refused.status() == 409 and refused.text_at("code") == "file_changed"
      expect admin.get(batch).json_at("sealed_sha256") == "null"
    }

    sealed = seal(admin, batch, hash)
    expect sealed.status() == 200 and sealed.text_at("sealed_sha256") == hash
    expect seal(admin, batch, "0".repeat(64)).text_at("code") == "sealed"
    expect bank.get(batch).text_at("sealed_sha256") == hash

    listed = bank.get("/partners/1/batches")
    expect listed.text_at("items.0.sealed_sha256") == hash
    expect listed.json_at("items.1.sealed_sha256") == "null"

    expect bank.get("{batch}/file").bytes() == file
    start([])
    expect bank.get("{batch}/file").bytes() == file
  })
}

test "a batch isn't sealed if it has changed since it was reviewed, or fails its check" {
  with_empty_batch((admin, batch) => {
    reviewed = current_hash(admin, batch)
    _ = add_payments(admin, batch, [payment("Ann", 5)])
    expect seal(admin, batch, reviewed).text_at("code") == "file_changed"

    damage("update payment set amount_cents = 6")
    expect seal(admin, batch, current_hash(admin, batch)).text_at("code") == "check_failed"
    expect seal(admin, batch, reviewed).text_at("code") == "check_failed"
    expect admin.get(batch).json_at("is_sealed") == "false"
    expect admin.get(batch).json_at("sealed_sha256") == "null"
  })
}

test "a seal is replayed under its idempotency key" {
  with_batch(:open, :ann_and_bo, (admin, _, batch, hash) => {
    expect_replayed(admin, "sealed", client => seal(client, batch, hash))
  })
}

// ## At once

test "of a seal and a correction at once, only one is saved" {
  with_empty_batch((admin, batch) => {
    _ = add_payments(admin, batch, [payment("Ann", 5)])
    hash = current_hash(admin, batch)
    statuses = simulate(only: [], () => tasks.map_index(2, i => match i {
      0 => seal(admin, batch, hash).status()
      else => admin.put("{batch}/payments/1", payment("Bo", 5)).status()
    }))

    expect statuses == [200, 409] or statuses == [409, 204]
    expect (current_hash(admin, batch) == hash) == (statuses[0] == 200)
  })
}

test "of a seal and another program's edit at once, only one is saved" {
  set_time_limit(2m)
  with_bank((admin, bank) => at_each_stage(id => {
    (batch, hash) = add_batch_in(admin, bank, :open, :ann_and_bo)
    (is_sealed, is_edited) = race(
      id,
      () => seal(admin, batch, hash).status() == 200,
      () => is_saved("update payment set payee = 'Eve' where batch_id = {id}"),
    )

    expect is_sealed != is_edited
    expect (current_hash(admin, batch) == hash) == is_sealed
    is_sealed
  }))
}
