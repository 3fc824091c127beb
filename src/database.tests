// These tests write to the tables directly, as another program or a mistaken route would.
import error
import fake_net
import sql
import server/db { Schema, Tx }
import server/test_db
import ./edits

with fake_net.Network = test_db.network(),
  Net = fake_net.FakeNet {},
  test_db.TestDb = test_db.new(Migrations.steps),
  db.Pool = db.new_pool(),
  db.Db = test_db.of_scene()

// Runs the scene on a new database, which has one partner. A closure takes its providers from where
// it is written, so the scene gets its connection from the `with` above and not from here.
fn with_database(scene: fn()) {
  test_db.connect(_ => {
    _ = db.execute("insert into partner (name) values ('Bank')")
    scene()
  })
}

const overview: Str = embed "database.stet"

test "the triggers that src/database.stet lists are just those in force" {
  var listed = List<Text>()
  for i, piece in overview.split('`').list() {
    if i % 2 == 1 { listed.push(piece) }
  }

  with_database(() => {
    in_force = db.all<Text>("""
      select tgname::text from pg_trigger
      where not tgisinternal and tgenabled = 'O' and tgrelid::regclass::text !~ '^st_'
      """)
    expect in_force.sorted() == listed.sorted()
  })
}

// ## Edits to an open batch

// Most of these move one side of a batch without the other. Some undo what others do.
type Write =
  | add_row
  | add_free_row
  | remove_rows
  | raise_amounts
  | move_rows
  | renumber_rows
  | forget_numbers
  | count_one_in
  | count_free_one_in
  | count_none
  | raise_total
  | recount
  | replace_batch

fn statement_for(write: Write) -> sql.Statement {
  match write {
    :add_row => "insert into payment values (1, 1, nextval('numbers'), 'Bo', 5, '2027-03-01')"
    :add_free_row => "insert into payment values (1, 1, nextval('numbers'), 'Bo', 0, '2027-03-01')"
    :remove_rows => "delete from payment where batch_id = 1"
    :raise_amounts => "update payment set amount_cents = amount_cents + 1"
    :move_rows => "update payment set batch_id = 3 - batch_id"
    :renumber_rows => "update payment set number = nextval('numbers')"
    :forget_numbers => "update batch set last_number = 0"
    :count_one_in => "update batch set payment_count = payment_count + 1, total_cents = total_cents + 5 where id = 1"
    :count_free_one_in => "update batch set payment_count = payment_count + 1 where id = 1"
    :count_none => "update batch set payment_count = 0, total_cents = 0 where id = 1"
    :raise_total => "update batch set total_cents = total_cents + 1 where id = 1"
    :recount => """
      update batch set (payment_count, total_cents) =
        (select count(*), coalesce(sum(amount_cents), 0) from payment where batch_id = batch.id)
      """
    :replace_batch => """
      do $$ begin
        delete from payment where batch_id = 1;
        delete from batch where id = 1;
        insert into batch (id, partner_id, name) values (1, 1, 'Again');
      end $$
      """
  }
}

// Leaves one payment of 5 cents in the first batch, and none in the second.
fn reset(edit tx: Tx) {
  tx.execute("delete from payment")
  tx.execute("delete from batch")
  tx.execute("insert into batch (id, partner_id, name) values (1, 1, 'A'), (2, 1, 'B')")
  tx.execute(statement_for(:add_row))
  tx.execute(statement_for(:count_one_in))
}

// This is the rule as NOTES.md has it, worked out the slow way.
fn all_add_up(edit tx: Tx) -> Bool {
  tx.all<Int>("""
    select id from batch
    where payment_count <> (select count(*) from payment where batch_id = batch.id)
      or total_cents <> (select coalesce(sum(amount_cents), 0) from payment where batch_id = batch.id)
    """)
    .is_empty()
}

data RolledBack { adds_up: Bool }

fn would_add_up(writes: [Write]) -> Bool {
  db.transaction(tx => {
    for write in writes { tx.execute(statement_for(write)) }
    fail RolledBack { adds_up: all_add_up(edit tx) }
  }) catch RolledBack(tried) {
    tried.adds_up
  }
}

fn commits(writes: [Write]) -> Bool {
  db.transaction(
    tx => for write in writes { tx.execute(statement_for(write)) }
  ) catch error.Error { status: 500, .. } {
    return false
  }

  true
}

test "two writes commit together exactly when they leave every batch adding up" {
  with_database(() => {
    _ = db.execute("create sequence numbers")
    for first in Write.all {
      for second in Write.all {
        db.transaction(tx => reset(edit tx))
        writes = [first, second]
        adds_up = would_add_up(writes)
        expect (writes, commits(writes)) == (writes, adds_up)
        expect db.all<Int>("select batch_id from movement").is_empty()
      }
    }
  })
}

// A route numbers new payments from `last_number`, so that has to cover every number ever used.
test "whatever is written, a batch's next number is above all that it has had" {
  with_database(() => {
    _ = db.execute("create sequence numbers")
    _ = db.execute("create table used (batch_id bigint, number bigint)")
    for first in Write.all {
      for second in Write.all {
        db.transaction(tx => {
          reset(edit tx)
          tx.execute("delete from used")
          for write in [first, second] {
            tx.execute("insert into used select batch_id, number from payment")
            tx.execute(statement_for(write))
            if write == :replace_batch { tx.execute("delete from used where batch_id = 1") }
          }

          tx.execute("insert into used select batch_id, number from payment")
          tx.execute(statement_for(:recount))
        })

        uncovered = db.all<Int>("""
          select number from used join batch on batch.id = batch_id where number > last_number
          """)
        expect (first, second, uncovered) == (first, second, [])
      }
    }
  })
}

// Each of these leaves some batch with one more payment than the first had.
type Growth = by_adding | by_moving | by_starting_anew

fn grow(edit tx: Tx, growth: Growth) {
  match growth {
    :by_adding => tx.execute("insert into payment values (1, 1, 200000, 'Bo', 0, '2027-03-01')")
    :by_moving => tx.execute("update payment set batch_id = 1, number = 200000 where batch_id = 2")
    :by_starting_anew => tx.execute("""
      with started as (
        insert into batch (id, partner_id, name, payment_count)
        select 3, 1, 'C', payment_count + 1 from batch where id = 1 returning payment_count)
      insert into payment
      select 1, 3, generate_series(1, payment_count), 'Bo', 0, '2027-03-01' from started
      """)
  }

  tx.execute("""
    update batch set payment_count = (select count(*) from payment where batch_id = batch.id)
    where id < 3
    """)
}

test "however a batch grows, it may reach the routes' limit and may not pass it" {
  set_time_limit(2m)
  (growth, room) = (each(Growth.all), each(1, 0))
  with_database(() => {
    _ = db.execute("""
      with started as (
        insert into batch (id, partner_id, name, payment_count)
        values (1, 1, 'A', {edits.max_payments - room}), (2, 1, 'B', 1) returning id, payment_count)
      insert into payment
      select 1, id, generate_series(1, payment_count), 'Bo', 0, '2027-03-01' from started
      """)

    if room == 1 {
      db.transaction(tx => grow(edit tx, growth))
    } else {
      expect db.transaction(tx => grow(edit tx, growth)) fails error.Error { status: 500, .. }
    }

    expect db.one<Int>("select max(payment_count) from batch") == some(edits.max_payments)
  })
}

test "a batch that was over the limit before the database had it may shrink, and may not grow" {
  set_time_limit(2m)
  with_database(() => {
    _ = db.execute("alter table batch disable trigger user")
    _ = db.execute("insert into batch (partner_id, name, payment_count) values (1, 'A', 100002)")
    _ = db.execute("alter table batch enable trigger user")
    _ = db.execute(
      "insert into payment select 1, 1, generate_series(1, 100002), 'Bo', 0, '2027-03-01'"
    )
    _ = db.execute("create sequence numbers start 200000")

    expect not commits([:add_row, :count_one_in])
    db.transaction(tx => {
      tx.execute("delete from payment where number = 1")
      tx.execute("update batch set payment_count = 100001")
    })
  })
}

// ## The steps after the seal

// Some of these take a step. The rest undo one, or change what a seal or a withdrawal has fixed.
type Move =
  | seal
  | take_for_a
  | take_for_b
  | reject
  | settle
  | withdraw
  | unseal
  | untake
  | unreject
  | uncount_rejections
  | reword_rejection
  | truncate_rejections
  | unsettle
  | unwithdraw
  | edit_payment
  | add_payment
  | add_uncounted
  | rename
  | set_hash
  | set_last_number
  | set_version
  | delete_batch

fn statement_for_move(move: Move) -> sql.Statement {
  match move {
    :seal => "update batch set is_sealed = true"
    :take_for_a => "update batch set reference = 'a'"
    :take_for_b => "update batch set reference = 'b'"
    :reject => """
      with added as (insert into rejection values (1, 1, 1, 1, 'Bo', 5, '2027-03-01', 'closed'))
      update batch set rejected_count = 1, rejected_total_cents = 5
      """
    :settle => "update batch set is_settled = true"
    :withdraw => "update batch set is_withdrawn = true"
    :unseal => "update batch set is_sealed = false"
    :untake => "update batch set reference = null"
    :unreject => """
      with gone as (delete from rejection)
      update batch set rejected_count = 0, rejected_total_cents = 0
      """
    :uncount_rejections => "update batch set rejected_count = 0, rejected_total_cents = 0"
    :reword_rejection => "update rejection set reason = 'other'"
    :truncate_rejections => "truncate rejection"
    :unsettle => "update batch set is_settled = false"
    :unwithdraw => "update batch set is_withdrawn = false"
    :edit_payment => "update payment set payee = payee || '!'"
    :add_payment => """
      with added as (
        insert into payment select 1, 1, last_number + 1, 'Eve', 0, '2027-03-01' from batch)
      update batch set payment_count = payment_count + 1
      """
    :add_uncounted => "insert into payment values (1, 1, 2, 'Eve', 0, '2027-03-01')"
    :rename => "update batch set name = name || '!'"
    :set_hash => "update batch set sealed_sha256 = 'ab'"
    :set_last_number => "update batch set last_number = last_number + 1"
    :set_version => "update batch set payments_version = md5('')::uuid"
    :delete_batch => "with gone as (delete from payment) delete from batch"
  }
}

// Leaves one batch, with one payment of 5 cents, whatever state the last was in.
fn start_over(steps: [Move]) {
  db.transaction(tx => {
    tx.execute("alter table batch disable trigger user")
    tx.execute("alter table payment disable trigger user")
    tx.execute("alter table rejection disable trigger user")
    tx.execute("delete from rejection")
    tx.execute("delete from payment")
    tx.execute("delete from batch")
  })

  db.transaction(tx => {
    tx.execute("alter table batch enable trigger user")
    tx.execute("alter table payment enable trigger user")
    tx.execute("alter table rejection enable trigger user")
    tx.execute("""
      insert into batch (id, partner_id, name, payment_count, total_cents) values (1, 1, 'A', 1, 5)
      """)
    tx.execute("insert into payment values (1, 1, 1, 'Bo', 5, '2027-03-01')")
    for step in steps { tx.execute(statement_for_move(step)) }
  })
}

fn stored_rows() -> List<Text> {
  db.all<Text>("""
    select batch::text from batch
    union all select payment::text from payment
    union all select rejection::text from rejection
    """)
}

// What any role can do to its own session.
type Meddling = nothing | blank_settings | flip_settings | reset_settings | check_early | use_decoys

fn statement_for_meddling(meddling: Meddling) -> sql.Statement {
  match meddling {
    :nothing => "select 1"

    // Postgres doesn't list the settings that a function makes up, so this looks in their code.
    :blank_settings => """
      select set_config(named[1], ' ', true)
      from pg_proc, regexp_matches(prosrc, 'current_setting[(]''([a-z_]+[.][^'']+)', 'g') named
      where pronamespace = 'public'::regnamespace
      """

    // Those that are left out would stop any write, or only slow it.
    :flip_settings => """
      select set_config(name, (boot_val = 'off')::text, true) from pg_settings
      where context = 'user' and vartype = 'bool'
        and name !~ 'transaction|exit_on_error|conforming_strings|debug|trace|jit'
      """
    :reset_settings => "do $$ begin reset all; end $$"
    :check_early => "set constraints all immediate"
    :use_decoys => "set local search_path = public, app, pg_catalog"
  }
}

// The role's own schema gets a function that renews no version, and comparisons that find no
// difference. Postgres prefers these to its own, since their types fit exactly.
fn add_decoys() {
  _ = db.execute("""
    do $$ begin
      create schema app authorization current_user;
      create function app.gen_random_uuid() returns uuid return (select payments_version from batch);
      create function app.differ(numeric, integer) returns boolean return false;
      create function app.differ(bigint, numeric) returns boolean return false;
      create operator app.<> (function = app.differ, leftarg = numeric, rightarg = integer);
      create operator app.<> (function = app.differ, leftarg = bigint, rightarg = numeric);
    end $$
    """)
}

// A constraint's refusal is a 400 or a 409, and a trigger's is a 500.
fn changes_rows(statement: sql.Statement, meddling: Meddling = :nothing) -> Bool {
  before = stored_rows()
  db.transaction(tx => {
    if meddling != :check_early { tx.execute(statement_for_meddling(meddling)) }
    tx.execute(statement)
    tx.execute(statement_for_meddling(meddling))
  }) catch error.Error { status: 400 | 409 | 500, .. } {}

  stored_rows() != before
}

test "in each state, and whatever its settings, a program can make just the moves that lead on" {
  set_time_limit(5m)
  meddling = each(Meddling.all)
  when_open: List<Move> = [
    :seal,
    :withdraw,
    :edit_payment,
    :add_payment,
    :rename,
    :set_last_number,
    :set_version,
    :delete_batch,
  ]
  cases: List<(List<Move>, List<Move>)> = [
    ([], when_open),
    ([:seal], [:take_for_a, :take_for_b, :withdraw]),
    ([:seal, :take_for_a], [:reject, :settle]),
    ([:seal, :take_for_a, :reject], [:settle]),
    ([:seal, :take_for_a, :reject, :settle], []),
    ([:seal, :take_for_a, :settle], []),
    ([:withdraw], []),
    ([:seal, :withdraw], []),
  ]
  with_database(() => {
    if meddling == :use_decoys { add_decoys() }
    for (steps, allowed) in cases {
      start_over(steps)
      for move in Move.all {
        is_saved = changes_rows(statement_for_move(move), meddling)
        expect "{steps} {move} {is_saved}" == "{steps} {move} {allowed.has(move)}"
        if is_saved { start_over(steps) }
      }
    }
  })
}

// Each of these differs from the one true rejection in a single place, or in none.
test "a rejection is saved only if it's a record of the file, and is counted exactly" {
  with_database(() => {
    for wrong in 0..=8 {
      start_over([:seal, :take_for_a])
      off = List.filled_by(8, i => if i == wrong { 1 } else { 0 })
      is_saved = changes_rows("""
        with added as (
          insert into rejection
          select 1, 1, {1 + off[0]}, {1 + off[1]}, {["Bo", "Cy"][off[2]]}, {5 + off[3]},
            date '2027-03-01' + {off[4]}::int, 'closed'
          where {off[5] == 0})
        update batch set rejected_count = {1 + off[6]}, rejected_total_cents = {5 + off[3] + off[7]}
        """)
      expect (wrong, is_saved) == (wrong, wrong == 8)
    }
  })
}

test "a rejection can't be left uncounted, nor a batch start with some counted" {
  with_database(() => {
    for steps in 0..=3 {
      start_over([Move.seal, :take_for_a, :settle][..steps])
      expect not changes_rows(
        "insert into rejection values (1, 1, 1, 1, 'Bo', 5, '2027-03-01', 'x')"
      )
    }

    expect not changes_rows("""
      insert into batch (id, partner_id, name, is_sealed, reference, rejected_count)
      values (2, 1, 'B', true, 'a', 1)
      """)
  })
}

// These have to be tried on an empty batch, where no payment's foreign key gets in the way.
test "a sealed or withdrawn batch can't be moved or deleted, even along with a step" {
  with_database(() => {
    _ = db.execute("insert into partner (name) values ('Other')")
    _ = db.execute("""
      insert into batch (id, partner_id, name, is_sealed, is_withdrawn)
      values (1, 1, 'Sealed', true, false), (2, 1, 'Withdrawn', false, true)
      """)
    for id in [1, 2] {
      expect not changes_rows("update batch set is_withdrawn = true, id = 3 where id = {id}")
      expect not changes_rows(
        "update batch set is_withdrawn = true, partner_id = 2 where id = {id}"
      )
      expect not changes_rows("delete from batch where id = {id}")
    }
  })
}

// A column that's added later is final at the seal only if a rule lists it.
test "a batch has no column that the rules about its steps don't know of" {
  with_database(() => {
    columns = db.all<Text>("""
      select column_name::text from information_schema.columns
      where table_name = 'batch' order by ordinal_position
      """)
    expect columns.join(" ")
      == "id partner_id name payment_count total_cents last_number is_sealed payments_version "
        + "sealed_sha256 reference rejected_count rejected_total_cents is_settled is_withdrawn"
  })
}

// A test can't add a role, so the owner gives up its own rights. It keeps those on `partner`, since
// Postgres checks a foreign key as the table's owner, whoever writes.
test "the rights that README.md lists are enough to edit a batch and to take each step" {
  cases: List<(List<Move>, sql.Statement)> = [
    ([:rename, :seal, :withdraw], "select 1"),
    ([:add_payment], "grant insert on payment to current_user"),
    ([:edit_payment], "grant update on payment to current_user"),
    ([:seal, :take_for_a, :reject, :settle], "grant insert on rejection to current_user"),
  ]
  (moves, further_grant) = cases[each(0..cases.size)]
  with_database(() => {
    start_over([])
    db.transaction(tx => {
      tx.execute(
        "revoke all on batch, payment, rejection, movement, st_rule_turns from current_user"
      )
      tx.execute("grant select on batch, payment, rejection to current_user")
      tx.execute("grant update on batch to current_user")
      tx.execute("grant select, insert, delete on movement to current_user")
      tx.execute(further_grant)
    })

    for move in moves { expect changes_rows(statement_for_move(move)) }
  })
}
