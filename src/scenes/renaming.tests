// Renaming a payee in all of a partner's open batches.
import codec
import json
import sha256
import sql
import tasks
import server/db
import server/scenarios { TestClient, anonymous, start }
import server/test_db
import /src/states { State }
import /src/main { with_server }
import ./other_program { at_each_stage, damage, fall_behind, is_saved, race, tamper }
import ./requests {
  add_batch, add_operator, add_partner, add_payments, count_and_total, current_hash, issue_key,
  listed_as, log_in, pages, payment, records, refusal, reject, rename, renamed, seal, settle,
  withdraw,
}
import ./set_up { add_batch_in, pay, with_bank, with_batch, with_empty_batch, with_partner }

with main

// Gives the scene the admin, and the paths of the first two of a partner's three batches. A fourth
// is another partner's.
fn with_payees(scene: fn(TestClient, Str, Str)) {
  with_empty_batch((admin, a) => {
    (b, c) = (add_batch(admin, "/partners/1"), add_batch(admin, "/partners/1"))
    _ = add_payments(admin, c, [
      payment("Ann", 900),
      payment("ann", 1),
      payment("Ann ", 2),
      payment("Anna", 3),
    ])
    _ = add_payments(admin, b, [payment("Bo", 100)])
    _ = add_payments(admin, a, [payment("Ann", 500), payment("Bo", 700), payment("Ann", -200)])
    _ = add_payments(admin, add_batch(admin, add_partner(admin, "Other")), [payment("Ann", 50)])
    scene(admin, a, b)
  })
}

// Returns the stored payees, with a comma after each payment and a bar after each batch.
fn payees(from_batch: Int = 1) -> Text {
  rows = test_db.rows("""
    select batch_id, string_agg(payee, ',' order by number) from payment group by 1 order by 1
    """)
  rows
    .filter(row => row[0]?.to_int() is some(id) and id >= from_batch)
    .map(row => row[1] else panic("a payee is never null"))
    .join("|")
}

const first_payees = "Ann,Bo,Ann|Bo|Ann,ann,Ann ,Anna|Ann"

fn all_but_payees() -> List<List<Text?>> {
  test_db.rows("select to_jsonb(batch) - 'payments_version' from batch order by id")
    + test_db.rows("select to_jsonb(payment) - 'payee' from payment order by batch_id, number")
}

test "a rename changes just the payees that match exactly, and just their batches' files" {
  with_payees((admin, a, b) => {
    (a_file, b_file, kept) = (admin.get("{a}/file"), admin.get("{b}/file"), all_but_payees())
    reply = rename(add_operator(admin, "ann"), "Ann", "Ann Ltd")
    expect reply.status() == 200 and reply.body == `{"payment_count":3,"batch_ids":[1,3]}`
    expect payees() == "Ann Ltd,Bo,Ann Ltd|Bo|Ann Ltd,ann,Ann ,Anna|Ann"
    expect all_but_payees() == kept and count_and_total(admin, a) == (3, 1000)
    expect pages(admin, "{a}/payments") == [
      [
        listed_as(1, payment("Ann Ltd", 500)),
        listed_as(2, payment("Bo", 700)),
        listed_as(3, payment("Ann Ltd", -200)),
      ],
    ]

    download = admin.with_header("if-none-match", a_file.header("etag")).get("{a}/file")
    expect download.status() == 200 and download.bytes().size == a_file.bytes().size + 8
    expect admin.get("{a}/report").json_at("report.passed") == "true"
    expect current_hash(admin, a) == codec.hex(sha256.sha256(download.bytes()))
    expect admin.with_header("if-none-match", b_file.header("etag")).get("{b}/file").status() == 304

    for unused in ["Ann", "A%", "Ann_", "Ltd", "%", "' or ''='"] {
      expect rename(admin, unused, "Zed").body == `{"payment_count":0,"batch_ids":[]}`
    }

    expect rename(admin, "Ann", "Ann Ltd").body == renamed(0, [])
    expect rename(admin, "Bo", "Ann Ltd").body == renamed(2, [1, 2])
    expect all_but_payees() == kept
    expect add_payments(admin, a, [payment("Ann", 1)]).int_at("first_number") == 4
    expect payees() == "Ann Ltd,Ann Ltd,Ann Ltd,Ann|Ann Ltd|Ann Ltd,ann,Ann ,Anna|Ann"
  })
}

test "a rename takes an operator and two valid names that differ, even if nothing matches" {
  with_payees((admin, _, _) => {
    for bad in ["", "é".repeat(51), "a\u{0}b"] {
      expect rename(admin, bad, "Zed").status() == 400
      for from in ["Ann", "Nobody"] { expect rename(admin, from, bad).status() == 400 }
    }

    for name in ["Ann", "Nobody"] { expect rename(admin, name, name).status() == 400 }
    expect admin.post("/partners/1/rename-payee", `{"old_payee":"Ann"}`).status() == 400

    (bank, _) = issue_key(admin, "/partners/1", "bank")
    for client in [bank, anonymous()] { expect rename(client, "Ann", "Zed").status() == 401 }
    expect rename(admin, "Ann", "Zed", "/partners/9").status() == 404
    expect payees() == first_payees

    expect rename(admin, "Ann", "é".repeat(50)).body == renamed(3, [1, 3])
    expect rename(admin, "ann", "ANN").body == renamed(1, [3])
  })
}

test "a rename's retry gets the first reply, and renames nothing that's been added since" {
  with_payees((admin, _, b) => {
    retrying = admin.with_header("idempotency-key", "k")
    (from, first) = each(("Ann", renamed(3, [1, 3])), ("Cy", renamed(0, [])))
    _ = simulate(only: [:lost_reply], () => rename(retrying, from, "Ann Ltd"))
    expect rename(retrying, from, "Ann Ltd").body == first

    _ = add_payments(admin, b, [payment(from, 1)])
    expect rename(retrying, from, "Ann Ltd").body == first
    expect refusal(rename(retrying, from, "Zed")) == (409, "key_reused")
    expect records(admin, b) == ["Bo 100 2027-03-01", "{from} 1 2027-03-01"]
  })
}

test "a rename passes over every batch that isn't open, and doesn't count it" {
  with_bank((admin, bank) => {
    batches = [State.taken, :taken, :sealed, :withdrawn, :open, :open].map(
      state => add_batch_in(admin, bank, state, :ann_and_bo).0
    )
    for batch in batches[..2] { _ = reject(bank, batch, [(1, "misspelled")]) }
    _ = settle(bank, batches[0], 1, 700)
    _ = withdraw(admin, batches[4])

    listed = bank.get("/partners/1/batches")
    expect List.filled_by(6, i => listed.text_at("items.{i}.state"))
      == ["settled", "taken", "sealed", "withdrawn", "withdrawn", "open"]

    for expected in [renamed(1, [6]), renamed(0, [])] {
      expect rename(admin, "Ann", "Anne").body == expected
      expect payees() == "Ann,Bo|Ann,Bo|Ann,Bo|Ann,Bo|Ann,Bo|Anne,Bo"
      expect bank.get("/partners/1/batches").body == listed.body
    }

    expect test_db.rows("select payee from rejection") == [["Ann"], ["Ann"]]
  })
}

test "a seal at the hash from before a rename is refused" {
  with_payees((admin, a, _) => {
    reviewed = current_hash(admin, a)
    _ = rename(admin, "Ann", "Eve")
    expect refusal(seal(admin, a, reviewed)) == (409, "file_changed")
  })
}

test "a rename reaches an open batch that fails its check, and doesn't mend it" {
  with_payees((admin, a, _) => {
    damage("update batch set total_cents = 6 where id = 1")
    expect rename(admin, "Ann", "Eve").body == renamed(3, [1, 3])
    expect refusal(admin.get("{a}/file")) == (409, "check_failed")
  })
}

test "a rename that the database refuses in one batch is saved in none" {
  with_payees((admin, _, _) => {
    tamper("""
      create function refuse() returns trigger language plpgsql as $$ begin raise 'no'; end $$
      """)
    tamper("""
      create trigger refuse after update on payment for each row when (new.batch_id = 3)
        execute function refuse()
      """)
    expect rename(admin, "Ann", "Eve").status() == 500 and payees() == first_payees
  })
}

// ## At once

test "of two renames of one payee at once, one gets every payment and the other none" {
  with_payees((admin, _, _) => {
    names = ["X", "Y"]
    replies = simulate(only: [], () => tasks.map_index(2, i => rename(admin, "Ann", names[i]).body))
    winner = if replies[0] == renamed(0, []) { 1 } else { 0 }
    expect replies[winner] == renamed(3, [1, 3]) and replies[1 - winner] == renamed(0, [])

    name = names[winner]
    expect payees() == "{name},Bo,{name}|Bo|{name},ann,Ann ,Anna|Ann"
  })
}

// Each is something that may happen to two batches, of Ann and Bo and of Bo, while Ann is renamed.
type Rival =
  | rename_bo_to_ann
  | correct
  | remove
  | seal
  | withdraw
  | other_program_renames_bo
  | other_program_seals
  | other_program_deletes

// Writes as another program that takes a while to commit. Returns whether it changed any row.
fn tamper_slowly(statement: sql.Statement) -> Bool {
  with db.Pool = db.new_pool(), db.Db = test_db.of_scene() {
    db.transaction(tx => {
      count = tx.execute_and_count(statement)
      for _ in 0..10 { _ = tx.one<Int>("select 1") }
      count > 0
    })
  }
}

// Returns whether it was saved.
fn Rival.act(self, admin: TestClient, partner: Str, batch_id: Int, hash: Str) -> Bool {
  batch = "{partner}/batches/{batch_id}"
  reply = match self {
    :rename_bo_to_ann => rename(admin, "Bo", "Ann", partner)
    :correct => admin.put("{batch}/payments/1", payment("Cy", 500, "2027-03-02"))
    :remove => admin.delete("{batch}/payments/1")
    :seal => seal(admin, batch, hash)
    :withdraw => withdraw(admin, batch)
    :other_program_renames_bo => return tamper_slowly("""
      update payment set payee = 'Ann' where payee = 'Bo' and batch_id >= {batch_id}
      """)
    :other_program_seals => return tamper_slowly("""
      update batch set is_sealed = true where id = {batch_id}
      """)
    :other_program_deletes => return is_saved("""
      with gone as (delete from payment where batch_id = {batch_id})
      delete from batch where id = {batch_id}
      """)
  }

  expect reply.status() < 300 or refusal(reply) == (409, "file_changed")
  reply.status() < 300
}

// Returns the payees that are left if the rename comes wholly first, and if it comes wholly last.
table Rival.payees_left(self) -> (Str, Str) {
  :rename_bo_to_ann or :other_program_renames_bo => ("X,Ann|Ann", "X,X|X")
  :correct                                       => ("Cy,Bo|Bo", "Cy,Bo|Bo")
  :remove                                        => ("Bo|Bo", "Bo|Bo")
  :seal or :withdraw or :other_program_seals     => ("X,Bo|Bo", "Ann,Bo|Bo")
  :other_program_deletes                         => ("Bo", "Bo")
}

test "whatever happens during a rename comes wholly before it or wholly after" {
  set_time_limit(5m)
  rival = each(Rival.all)
  with_server(() => {
    admin = log_in("root")
    at_each_stage(turn => {
      (partner, a, b) = (add_partner(admin, "Bank {turn}"), 2 * turn - 1, 2 * turn)
      hash = pay(admin, add_batch(admin, partner), :ann_and_bo)
      _ = add_payments(admin, add_batch(admin, partner), [payment("Bo", 1)])
      (reply, is_rival_saved) = race(
        turn,
        () => rename(admin, "Ann", "X", partner).body,
        () => rival.act(admin, partner, a, hash),
        request_delay: 20,
      )

      is_first = reply == renamed(1, [a])
      (if_first, if_last) = rival.payees_left()
      expect payees(from_batch: a) == if is_first { if_first } else { if_last }
      expect is_rival_saved == not (is_first and rival == :seal)
      if not is_first {
        is_bo_renamed = rival is :rename_bo_to_ann | :other_program_renames_bo
        expect reply == if is_bo_renamed { renamed(3, [a, b]) } else { renamed(0, []) }
      }

      is_first
    })
  })
}

// ## During an import

// Far more writes than there's time for during a rename.
const endless = 100

// Starts a batch with Ann and Bo, whose value date is that many days on.
fn new_batch_statement(days: Int) -> sql.Statement {
  """
    with started as (
      insert into batch (partner_id, name, payment_count) values (1, 'Imported', 2) returning id)
    insert into payment
    select 1, id, number, payee, 0, date '2027-03-01' + {days}::int
    from started, (values (1, 'Ann'), (2, 'Bo')) paid (number, payee)
    """
}

// Another program writes as fast as it can, until Zed has a payment. Returns false if it gave up.
fn write_until_renamed(statements_for: fn(Int) -> List<sql.Statement>) -> Bool {
  with db.Pool = db.new_pool(), db.Db = test_db.of_scene() {
    for turn in 1..=endless {
      if db.one<Int>("select 1 from payment where payee = 'Zed' limit 1") is not none {
        return true
      }

      statements = statements_for(turn)
      db.transaction(tx => for statement in statements { tx.execute(statement) })
    }
  }

  false
}

// Returns the reply of the rename that left the payments to Zed.
fn renamed_to_zed() -> Text {
  ids = test_db.rows("select batch_id from payment where payee = 'Zed' order by batch_id")
    .map(row => row[0]?.to_int() else panic("an id is a number"))
  renamed(ids.size, Set.of(ids).keys())
}

test "a rename and a withdrawal behind it don't wait for an import to end" {
  set_time_limit(2m)
  with_batch(:open, :ann_and_bo, (admin, _, first, _) => {
    for _ in 0..2 { tamper(new_batch_statement(0)) }
    (is_in_time, reply, withdrawn) = tasks.all(
      () => write_until_renamed(turn => [new_batch_statement(turn)]),
      () => rename(admin, "Ann", "Zed").body,
      () => {
        fall_behind(20)
        withdraw(admin, first).status()
      },
    )

    expect is_in_time and withdrawn == 200
    tamper(new_batch_statement(0))
    expect reply == renamed_to_zed()
    expect payees().starts_with("Zed,Bo|Zed,Bo|Zed,Bo|") and payees().ends_with("|Ann,Bo")
  })
}

// Each is a way to go on paying Ann, when the first batch pays her and the rest are empty.
type Traffic = to_new_batches | to_empty_batches | to_first_batch | to_first_and_new | sealing_each

fn added_ann_statement(batch: Int, days: Int) -> sql.Statement {
  """
    with added as (
      insert into payment values (1, {batch}, {days + 2}, 'Ann', 0, date '2027-03-01' + {days}::int))
    update batch set payment_count = payment_count + 1 where id = {batch}
    """
}

// A payment's value date says which turn added it.
fn Traffic.statements(self, turn: Int) -> List<sql.Statement> {
  match self {
    :to_new_batches => [new_batch_statement(turn)]
    :to_empty_batches => [added_ann_statement(turn + 1, turn)]
    :to_first_and_new if turn % 5 != 0 => [new_batch_statement(turn)]
    :to_first_batch | :to_first_and_new => [added_ann_statement(1, turn)]
    :sealing_each => [
      new_batch_statement(turn),
      """
        update batch set is_sealed = true
        where name = 'Imported' and not is_sealed and id < (select max(id) from batch)
        """,
    ]
  }
}

test "however payments keep coming, a rename ends first, and gets just those up to one moment" {
  set_time_limit(5m)
  (traffic, delay) = (each(Traffic.all), each(0..3))
  with_batch(:open, :ann_and_bo, (admin, _, _, _) => {
    tamper(
      "insert into batch (partner_id, name) select 1, 'Empty' from generate_series(1, {endless})"
    )
    (is_in_time, reply) = tasks.all(
      () => write_until_renamed(turn => traffic.statements(turn)),
      () => {
        fall_behind(delay)
        rename(admin, "Ann", "Zed").body
      },
    )

    expect is_in_time and reply == renamed_to_zed()
    expect payees().starts_with("Zed,Bo")
    missed = test_db.rows("""
      select batch_id from payment join batch on id = batch_id
      where payee = 'Ann' and not is_sealed
        and value_date <= (select max(value_date) from payment where payee = 'Zed')
      """)
    expect missed == []
  })
}

// ## After a long history

// Another program gives the partner batches of this name, whose payments go round that many payees.
fn fill_batches(partner: Int, name: Str, count: Int, size: Int, payee_count: Int) {
  tamper("""
    with started as (
      insert into batch (partner_id, name, payment_count)
      select {partner}, {name}, {size} from generate_series(1, {count}::int) returning id, name)
    insert into payment
    select {partner}, id, n, name || ' ' || n % {payee_count}, 0, '2027-03-01'
    from started, generate_series(1, {size}::int) n order by id, n
    """)
}

// A statement takes none of a test's time, so this has Postgres count the payments that it reads.
fn rename_and_count_reads(admin: TestClient, from: Str, to: Str) -> (Text, Int) {
  tamper("""
    do $$ begin
      create table if not exists reads (count bigint);
      delete from reads;
      create or replace function count_reads() returns trigger language plpgsql as '
        begin
          insert into reads
            select seq_tup_read + idx_tup_fetch from pg_stat_xact_user_tables where relname = ''payment'';
          return null;
        end';
      create or replace trigger count_reads after update on payment execute function count_reads();
    end $$
    """)
  start([])  // A new session counts from nothing.
  reply = rename(admin, from, to).body
  (reply, test_db.rows("select count from reads")[0][0]?.to_int() else panic("it's a number"))
}

test "a rename of a few payments doesn't read the partner's history" {
  set_time_limit(2m)
  with_partner(admin => {
    fill_batches(1, "Supplier", 10, 2_000, 20)
    tamper("update batch set is_sealed = true")
    tamper("analyze")
    fill_batches(1, "Acme", 100, 1, 1)

    (reply, reads) = rename_and_count_reads(admin, "Acme 0", "Acme Ltd")
    expect reply == renamed(100, List.filled_by(100, i => 11 + i)) and reads <= 200
    (empty_reply, more_reads) = rename_and_count_reads(admin, "Supplier 7", "Zed")
    expect empty_reply == renamed(0, []) and more_reads <= 200

    tamper("analyze")
    expect rename_and_count_reads(admin, "Acme Ltd", "Acme").1 <= 200
  })
}

// When Postgres last looked at the tables, to plan its searches.
type Analyzed = at_no_time | before_history | after_history | just_now

test "whatever the history, a rename reads only the open batches' payments, twice at most" {
  set_time_limit(5m)
  (analyzed, history_count, payee_count) = (each(Analyzed.all), each(1, 10), each(1, 20))
  with_partner(admin => {
    _ = add_partner(admin, "Other")
    if analyzed == :before_history {
      fill_batches(2, "Supplier", history_count, 2_000, payee_count)
      tamper("analyze")
    }

    fill_batches(1, "Supplier", history_count, 2_000, payee_count)
    tamper(
      "update batch set is_sealed = id % 2 = 1, is_withdrawn = id % 2 = 0 where partner_id = 1"
    )
    if analyzed == :after_history { tamper("analyze") }
    fill_batches(1, "Acme", 100, 2, 2)
    fill_batches(1, "Supplier", 50, 1, 1)
    if analyzed == :just_now { tamper("analyze") }

    for (payee, count) in [("Acme 0", 100), ("Supplier 0", 50), ("Supplier 7", 0)] {
      (reply, reads) = rename_and_count_reads(admin, payee, "Zed")
      expect json.parse(reply).at("payment_count").int() == count
      expect reads <= 2 * 250
    }
  })
}
