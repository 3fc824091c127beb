// What the scenes do straight to the database, as another program would.
import error
import sql
import tasks
import server/db
import server/scenarios { TestClient, start }
import server/test_db
import ./requests { current_hash, refusal, take_batch }

pub fn all_rows() -> List<List<Text?>> {
  test_db.rows("""
    select batch::text from batch
    union all select payment::text from payment
    union all select rejection::text from rejection
    order by 1
    """)
}

// ## With the triggers on

// Writes to the database as another program would.
pub fn tamper(statement: sql.Statement) {
  with db.Pool = db.new_pool(), db.Db = test_db.of_scene() { _ = db.execute(statement) }
}

// Like `tamper`, but returns false if a trigger refuses it.
pub fn is_saved(statement: sql.Statement) -> Bool {
  tamper(statement) catch error.Error { status: 500, .. } { return false }
  true
}

// Like `is_saved`, for a program that then blanks the setting where server/db_rules keeps its
// notes.
pub fn is_saved_without_notes(statement: sql.Statement) -> Bool {
  with db.Pool = db.new_pool(), db.Db = test_db.of_scene() {
    db.transaction(tx => {
      tx.execute(statement)
      tx.execute("set local stet.notes = ' '")
    }) catch error.Error { status: 500, .. } {
      return false
    }
  }

  true
}

// Expects that a settled batch stays so, though such a program tries to undo that.
pub fn expect_settled_for_good(bank: TestClient, batch: Str) {
  expect not is_saved_without_notes("update batch set is_settled = false, reference = null")
  shown = bank.get(batch)
  expect shown.text_at("state") == "settled" and shown.text_at("reference") == "run-1"
  expect refusal(take_batch(bank, batch, current_hash(bank, batch), "run-2")) == (409, "settled")
}

// Postgres looks for a name among a session's temporary tables first.
pub fn rename_payees_beside_temporary_batch() {
  tamper("""
    do $$ begin
      create temporary table batch on commit drop as select * from batch;
      update payment set payee = payee || '!';
    end $$
    """)
}

// ## With triggers off

// Like `tamper`, for a program that turns off the check that a batch adds up.
pub fn damage(statement: sql.Statement) {
  tamper("alter table movement disable trigger batch_adds_up")
  tamper(statement)
  tamper("delete from movement")
  tamper("alter table movement enable trigger batch_adds_up")
}

pub fn tamper_with_triggers_off(statements: [sql.Statement]) {
  tamper("alter table payment disable trigger user")
  tamper("alter table batch disable trigger user")
  for statement in statements { tamper(statement) }
  tamper("alter table payment enable trigger user")
  tamper("alter table batch enable trigger user")
}

// Writes as the database's owner could. The restart then empties the cache.
pub fn restart_after_triggers_off(statements: [sql.Statement]) {
  tamper_with_triggers_off(statements)
  start([])
}

// Changes the first payment with the triggers off.
pub fn forge_first(payee: Str, amount_cents: Int) {
  tamper_with_triggers_off([
    "update payment set payee = {payee}, amount_cents = {amount_cents} where number = 1",
  ])
}

// ## Races

// A statement takes none of a test's time, so a task falls behind by sending some of its own.
pub fn fall_behind(statements: Int) {
  with db.Pool = db.new_pool(), db.Db = test_db.of_scene() {
    for _ in 0..statements { _ = db.one<Int>("select 1") }
  }
}

// Runs a request and a rival at once. The rival comes one statement later at each turn, and the
// request starts late enough that the rival is ahead at the first.
pub fn race<A: Owned, B: Owned>(
  turn: Int,
  request: concurrent fn() -> A,
  rival: concurrent fn() -> B,
  request_delay: Int = 5,
) -> (A, B) {
  tasks.all(
    () => {
      fall_behind(request_delay)
      request()
    },
    () => {
      fall_behind(turn)
      rival()
    },
  )
}

// Runs enough turns of a race for its rival to meet each stage of the request. They're numbered
// from 1, and each returns whether the request came first. Some have to, and some mustn't.
pub fn at_each_stage(run_turn: fn(Int) -> Bool) {
  var outcomes = Set<Bool>()
  for turn in 1..=40 { outcomes.add(run_turn(turn)) }
  expect outcomes.size == 2
}
