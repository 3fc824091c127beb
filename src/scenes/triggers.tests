// The database holds other programs to the rules, beside a running server. src/database.tests tries
// the triggers more fully, with no server.
import error
import sql
import server/test_db
import /src/states { State }
import /src/main
import ./other_program {
  all_rows, expect_settled_for_good, is_saved, is_saved_without_notes,
  rename_payees_beside_temporary_batch, tamper,
}
import ./requests {
  add_batch, add_payments, count_and_total, current_hash, payment, records, reject, seal,
}
import ./set_up { add_batch_in, with_bank, with_batch, with_empty_batch }

with main

test "the database refuses another program's change to a sealed batch" {
  with_empty_batch((admin, batch) => {
    empty = add_batch(admin, "/partners/1")
    _ = add_payments(admin, batch, [payment("Ann", 5)])
    for path in [batch, empty] {
      expect seal(admin, path, current_hash(admin, path)).status() == 200
    }

    _ = add_batch(admin, "/partners/1")

    expect tamper("update payment set payee = 'Bo'") fails error.Error { status: 500, .. }
    expect tamper("update payment set batch_id = 3") fails error.Error { status: 500, .. }
    expect tamper("delete from payment") fails error.Error { status: 500, .. }
    expect tamper("insert into payment values (1, 2, 1, 'Bo', 0, '2027-03-01')") fails error.Error {
      status: 500,
      ..,
    }

    expect tamper("update batch set is_sealed = false") fails error.Error { status: 400, .. }
    expect not is_saved("update batch set is_sealed = false, sealed_sha256 = null")
    expect tamper("delete from batch where id = 2") fails error.Error { status: 500, .. }
    expect records(admin, batch) == ["Ann 5 2027-03-01"] and records(admin, empty) == []
  })
}

test "another program can't change a kept hash or give an open batch one, and its seal keeps none" {
  with_batch(:sealed, :ann_and_bo, (admin, _, _, _) => {
    other = add_batch(admin, "/partners/1")
    _ = add_payments(admin, other, [payment("Cy", 1)])
    expect not is_saved("update batch set sealed_sha256 = null where id = 1")
    expect tamper("update batch set sealed_sha256 = 'ab' where id = 2") fails error.Error {
      status: 400,
      ..,
    }

    tamper("update batch set is_sealed = true where id = 2")
    expect admin.get(other).json_at("sealed_sha256") == "null"
    expect records(admin, other) == ["Cy 1 2027-03-01"]
  })
}

test "another program can't truncate the payments, of a sealed batch or an open one" {
  with_empty_batch((admin, batch) => {
    _ = add_payments(admin, batch, [payment("Ann", 5)])
    hash = current_hash(admin, batch)  // The file is now cached.
    if each(false, true) { expect seal(admin, batch, hash).status() == 200 }

    expect tamper("truncate payment") fails error.Error { status: 500, .. }
    expect tamper("truncate batch cascade") fails error.Error { status: 500, .. }
    expect tamper("truncate partner cascade") fails error.Error { status: 500, .. }
    expect admin.get("{batch}/payments").int_at("items.size") == 1
    expect current_hash(admin, batch) == hash and records(admin, batch) == ["Ann 5 2027-03-01"]
  })
}

test "another program can't put more in a batch than a route could" {
  set_time_limit(2m)
  with_empty_batch((admin, batch) => {
    expect tamper("""
      with added as (
        insert into payment select 1, 1, n, 'Ann', 0, '2027-03-01' from generate_series(1, 100001) n)
      update batch set payment_count = 100001
      """) fails error.Error { status: 500, .. }

    expect count_and_total(admin, batch) == (0, 0)
  })
}

test "a program's own temporary table called batch gets past neither the cache nor the seal" {
  with_empty_batch((admin, batch) => {
    _ = add_payments(admin, batch, [payment("Ann", 5)])
    expect records(admin, batch) == ["Ann 5 2027-03-01"]
    rename_payees_beside_temporary_batch()
    expect records(admin, batch) == ["Ann! 5 2027-03-01"]

    expect seal(admin, batch, current_hash(admin, batch)).status() == 200
    expect rename_payees_beside_temporary_batch() fails error.Error { status: 500, .. }
    expect test_db.rows("select payee from payment") == [["Ann!"]]
  })
}

// ## A program that changes its settings

test "a program that blanks a setting can't undo a settlement" {
  with_batch(:settled, :ann_and_bo, (_, bank, batch, _) => expect_settled_for_good(bank, batch))
}

test "a program that blanks a setting can edit an open batch, but undoes no step and overfills no batch" {
  set_time_limit(2m)
  with_bank((admin, bank) => {
    for state in [State.withdrawn, :sealed, :taken, :taken, :open] {
      _ = add_batch_in(admin, bank, state, :ann_and_bo)
    }

    expect reject(bank, "/partners/1/batches/4", [(1, "closed")]).status() == 200

    forbidden: List<sql.Statement> = [
      "update batch set is_withdrawn = false where id = 1",
      "update batch set reference = null where id = 3",
      "update batch set is_sealed = false, sealed_sha256 = null where id = 2",
      "update payment set payee = 'Eve' where batch_id = 2",
      "with gone as (delete from payment where batch_id = 2) delete from batch where id = 2",
      """
        with gone as (delete from rejection)
        update batch set rejected_count = 0, rejected_total_cents = 0 where id = 4
        """,
      """
        with added as (
          insert into payment select 1, 5, n, 'Cy', 0, '2027-03-01' from generate_series(3, 100001) n)
        update batch set payment_count = 100001 where id = 5
        """,
    ]
    before = all_rows()
    for i, statement in forbidden {
      expect (i, is_saved_without_notes(statement)) == (i, false)
      expect all_rows() == before
    }

    expect is_saved_without_notes(
      "update payment set payee = 'Eve' where (batch_id, number) = (5, 1)"
    )
    expect records(bank, "/partners/1/batches/5") == ["Eve 500 2027-03-01", "Bo 700 2027-03-01"]
  })
}
