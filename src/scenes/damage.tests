// A batch whose rows were changed with triggers off fails its check, until they're put back.
import codec
import sha256
import sql
import server/scenarios { Reply, TestClient }
import server/test_db
import /src/states { State }
import /src/main
import ./other_program {
  all_rows, at_each_stage, damage, forge_first, race, restart_after_triggers_off, tamper,
  tamper_with_triggers_off,
}
import ./requests {
  add_batch, add_payments, expect_withheld, pages, payment, problems, records, refusal, reject,
  rejected_figures, seal, settle, take_batch, withdraw,
}
import ./set_up { add_batch_in, with_bank, with_batch, with_empty_batch }

with main

// ## Fetching it

test "a damaged batch is withheld at once, and offered again when it's repaired" {
  with_empty_batch((admin, batch) => {
    _ = add_payments(admin, batch, [payment("Ann", 5), payment("Bo", 0)])
    good = records(admin, batch)
    match each(0..3) {
      0 => damage("update payment set amount_cents = 6 where number = 1")
      1 => damage("update batch set total_cents = 6")
      else => damage("delete from payment where number = 2")
    }

    refused = admin.get("{batch}/file")
    expect refused.status() == 409 and refused.text_at("code") == "check_failed"
    both = admin.get("{batch}/export")
    expect both.json_at("report.passed") == "false" and not both.contains(`"file"`)
    expect both.int_at("report.problems.size") == 1

    tamper("update payment set amount_cents = 5 where number = 1")
    tamper("update batch set total_cents = 5")
    tamper("insert into payment values (1, 1, 2, 'Bo', 0, '2027-03-01') on conflict do nothing")
    expect records(admin, batch) == good
  })
}

test "a sealed batch that now pays someone else is withheld until it's put back" {
  with_batch(:sealed, :ann_and_bo, (_, bank, batch, hash) => {
    restart_after_triggers_off(["update payment set payee = 'Eve' where number = 1"])

    shown = bank.get("{batch}/report")
    expect shown.json_at("report.problems") == `["seal_differs"]`
    expect shown.json_at("is_sealed") == "true" and shown.text_at("report.sha256") != hash
    expect shown.int_at("report.stored_total_cents") == 1200
    expect shown.int_at("report.decoded_total_cents") == 1200
    expect bank.get(batch).text_at("sealed_sha256") == hash
    expect_withheld(bank, batch, [hash, shown.text_at("report.sha256")])

    restart_after_triggers_off(["update payment set payee = 'Ann' where number = 1"])
    download = bank.get("{batch}/file")
    expect download.status() == 200 and codec.hex(sha256.sha256(download.bytes())) == hash
  })
}

test "a sealed batch with other amounts or dates fails its check, and its report lists the seal last" {
  with_batch(:sealed, :ann_and_bo, (admin, _, batch, _) => {
    moves_date = each(false, true)
    restart_after_triggers_off([
      if moves_date {
        "update payment set value_date = '2027-03-02' where number = 2"
      } else {
        "update payment set amount_cents = 1200 - amount_cents"
      },
    ])
    expect admin.get("{batch}/report").json_at("report.problems") == `["seal_differs"]`

    restart_after_triggers_off([
      "update payment set amount_cents = 501 where number = 1",
      "update payment set amount_cents = 700, value_date = '2027-03-01' where number = 2",
    ])
    shown = admin.get("{batch}/report")
    expect shown.json_at("report.problems") == `["total_differs","seal_differs"]`
    expect shown.int_at("report.stored_total_cents") == 1200
    expect shown.int_at("report.decoded_total_cents") == 1201
  })
}

// Most of these keep the count and the total right. Some change nothing that's in the file, and
// some undo others.
type Forgery =
  | rename
  | move_dates
  | swap_amounts
  | raise_with_total
  | add_counted
  | remove_counted
  | reorder
  | renumber
  | miscount

fn statements_for(forgery: Forgery) -> List<sql.Statement> {
  match forgery {
    :rename => ["update payment set payee = reverse(payee)"]
    :move_dates => ["update payment set value_date = value_date + 1"]
    :swap_amounts => ["update payment set amount_cents = 1200 - amount_cents"]
    :raise_with_total => [
      "update payment set amount_cents = amount_cents + 1",
      "update batch set total_cents = total_cents + payment_count",
    ]
    :add_counted => [
      "insert into payment select 1, 1, max(number) + 1, 'Eve', 0, '2027-03-01' from payment",
      "update batch set payment_count = payment_count + 1",
    ]
    :remove_counted => [
      """
        with gone as (
          delete from payment where number = (select max(number) from payment) returning amount_cents)
        update batch set payment_count = payment_count - 1, total_cents = total_cents - amount_cents
        from gone
        """,
    ]
    :reorder => ["update payment set number = -number"]
    :renumber => ["update payment set number = number + 100"]
    :miscount => ["update batch set payment_count = payment_count + 1"]
  }
}

// Returns all that an operator approves by sealing the one batch.
fn approved_rows() -> List<List<Text?>> {
  test_db.rows("select payment_count, total_cents from batch")
    + test_db.rows("select payee, amount_cents, value_date from payment order by number")
}

test "whatever is done to a sealed batch, a partner gets its file just if it's as approved" {
  set_time_limit(5m)
  with_batch(:open, :ann_and_bo, (admin, bank, batch, hash) => {
    (file, approved) = (bank.get("{batch}/file").bytes(), approved_rows())
    _ = seal(admin, batch, hash)

    tamper("create table backup as select * from payment")
    restore: List<sql.Statement> = [
      "delete from payment",
      "insert into payment select * from backup",
      "update batch set payment_count = 2, total_cents = 1200",
    ]
    for first in Forgery.all {
      for second in Forgery.all {
        restart_after_triggers_off(restore + statements_for(first) + statements_for(second))
        is_intact = approved_rows() == approved
        download = bank.get("{batch}/file")
        expect (first, second, download.status())
          == (first, second, if is_intact { 200 } else { 409 })
        if is_intact {
          expect download.bytes() == file
        } else {
          expect_withheld(bank, batch, [hash])
        }
      }
    }
  })
}

// ## Taking a step on it

test "a take checks the rows afresh, and so does its retry, even under an idempotency key" {
  with_batch(:sealed, :ann_cy_and_di, (admin, bank, batch, hash) => {
    (retrying, is_retry) = (bank.with_header("idempotency-key", "k"), each(false, true))
    if is_retry { expect take_batch(retrying, batch, hash).status() == 200 }

    tamper_with_triggers_off(["update payment set payee = 'Eve' where number = 1"])
    for sent in [hash, "wrong"] {
      expect refusal(take_batch(retrying, batch, sent)) == (409, "check_failed")
    }

    if not is_retry {
      expect bank.get(batch).text_at("state") == "sealed" and withdraw(admin, batch).status() == 200
      expect refusal(take_batch(bank, batch, hash)) == (409, "withdrawn")
    }
  })
}

test "a damaged batch can't be rejected from or settled until it's put back" {
  with_batch(:taken, :ann_and_bo, (_, bank, batch, _) => {
    (retrying, taken) = (bank.with_header("idempotency-key", "k"), bank.get(batch).body)
    forge_first("Eve", 9000)
    expect refusal(reject(retrying, batch, [(1, "closed")])) == (409, "check_failed")
    expect refusal(reject(bank, batch, [(3, "closed")])) == (409, "check_failed")
    for cents in [1200, 1] {
      expect refusal(settle(bank, batch, 2, cents)) == (409, "check_failed")
    }

    expect refusal(reject(bank, batch, [(1, "closed")], "run-2")) == (409, "taken")
    expect refusal(settle(bank, batch, 2, 1200, "run-2")) == (409, "taken")
    expect bank.get(batch).body == taken and pages(bank, "{batch}/rejections") == [[]]
    expect problems(bank, batch) == `["total_differs","seal_differs"]`

    forge_first("Ann", 500)
    expect rejected_figures(reject(retrying, batch, [(1, "closed")])) == (1, 500)
    expect settle(bank, batch, 1, 700).text_at("state") == "settled"

    forge_first("Eve", 9000)
    expect refusal(reject(bank, batch, [(2, "closed")])) == (409, "settled")
    expect refusal(settle(bank, batch, 1, 700)) == (409, "settled")
  })
}

test "a damaged batch gets check_failed before total_too_large" {
  with_batch(:taken, :amounts([Int.max_value(), -Int.max_value(), 5]), (_, bank, batch, _) => {
    forge_first("Eve", Int.max_value())
    expect refusal(reject(bank, batch, [(2, "x")])) == (409, "check_failed")
  })
}

test "a rejection never records a payment that's forged while it runs" {
  set_time_limit(2m)
  with_bank((admin, bank) => at_each_stage(id => {
    (batch, _) = add_batch_in(admin, bank, :open, :amounts([500]))
    tamper("update batch set is_sealed = true, reference = 'run-1' where id = {id}")
    tamper("alter table payment disable trigger user")
    (is_rejected, _) = race(
      id,
      () => reject(bank, batch, [(1, "closed")]).status() == 200,
      () => tamper("update payment set amount_cents = 9000 where batch_id = {id}"),
    )

    tamper("alter table payment enable trigger user")
    expect rejected_figures(bank.get(batch)) == if is_rejected { (1, 500) } else { (0, 0) }
    is_rejected
  }))
}

// ## Fetching it after a refused step

test "a refused take shows in the report and withholds the file, with no restart" {
  with_batch(:sealed, :ann_and_bo, (_, bank, batch, hash) => {
    forge_first("Eve", 500)
    expect refusal(take_batch(bank, batch, hash)) == (409, "check_failed")
    expect problems(bank, batch) == `["seal_differs"]`
    expect_withheld(bank, batch, [hash])

    forge_first("Ann", 500)
    expect take_batch(bank, batch, hash).status() == 200
  })
}

test "a refused seal shows in the report and withholds the file, with no restart" {
  with_batch(:open, :ann_and_bo, (admin, bank, batch, hash) => {
    forge_first("Ann", 600)
    refused = seal(admin, batch, hash)
    expect refusal(refused) == (409, "check_failed")
    expect problems(bank, batch) == `["total_differs"]`
    expect_withheld(bank, batch, [hash])

    // The version that the seal's failure carries isn't sent.
    expect refused.body == bank.get("{batch}/file").body
  })
}

// Each of these runs the check, on a batch in that state.
table Checking | state: State {
  seal         | :open
  first_take   | :sealed
  retake       | :taken
  reject       | :taken
  settle       | :taken
}

fn Checking.send(self, admin: TestClient, bank: TestClient, batch: Str, hash: Str) -> Reply {
  match self {
    :seal => seal(admin, batch, hash)
    :first_take | :retake => take_batch(bank, batch, hash)
    :reject => reject(bank, batch, [(1, "closed")])
    :settle => settle(bank, batch, 2, 1200)
  }
}

test "whichever request checks a batch, its report and its file then follow what that found" {
  set_time_limit(2m)
  (checking, has_key) = (each(Checking.all), each(false, true))
  with_batch(checking.state, :ann_and_bo, (admin, bank, batch, hash) => {
    clients = [admin, bank].map(client => if has_key {
      client.with_header("idempotency-key", "k")
    } else {
      client
    })

    // This one's cached file stays, as its forgery shows.
    other = add_batch(admin, "/partners/1")
    _ = add_payments(admin, other, [payment("Cy", 1), payment("Di", 2)])
    _ = admin.delete("{other}/payments/1")
    cached = records(bank, other)
    tamper_with_triggers_off(["update payment set payee = 'Eve' where batch_id = 2"])

    for cents in [600, 800, 600] {
      forge_first("Eve", cents)
      before = all_rows()
      expect refusal(checking.send(clients[0], clients[1], batch, hash)) == (409, "check_failed")
      expect all_rows() == before
      expect bank.get("{batch}/report").int_at("report.decoded_total_cents") == cents + 700
      expect_withheld(bank, batch, [hash])
    }

    forge_first("Ann", 500)
    expect checking.send(clients[0], clients[1], batch, hash).status() == 200
    expect records(bank, batch) == ["Ann 500 2027-03-01", "Bo 700 2027-03-01"]
    expect records(bank, other) == cached
  })
}

test "a batch that has been refused a step shows its repair, and is cached again after an edit" {
  with_batch(:open, :ann_and_bo, (admin, _, batch, hash) => {
    forge_first("Ann", 600)
    expect refusal(seal(admin, batch, hash)) == (409, "check_failed")
    forge_first("Ann", 500)
    shown = admin.get("{batch}/report")
    expect shown.json_at("report.passed") == "true" and shown.text_at("report.sha256") == hash

    expect admin.put("{batch}/payments/1", payment("Cy", 500)).status() == 204
    corrected = records(admin, batch)
    expect corrected == ["Cy 500 2027-03-01", "Bo 700 2027-03-01"]
    forge_first("Eve", 500)
    expect records(admin, batch) == corrected
  })
}
