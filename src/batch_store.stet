// Saves edits to a batch. Each takes the batch's lock, and saves its row and its payments together.
//
// A batch may be large, so an edit loads only its head and the one payment that the edit names.

import sql { OneOwner, Row }
import server/db { Tx }
import server/db_group
import ./access { Batches, Operator, Payer, Payments, Rejections }
import ./batch_file { Payee, Payment }
import ./edits { Head }
import ./heads
import ./rejections { Named }

data Edited { head: Head, payment: Payment? }

fn payment_tables(edit payment: Payment?, edit tables: db_group.Tables) {
  tables.row("payment (partner_id, batch_id, number)", edit payment)
  tables.lock_by(["partner_id", "batch_id"])
}

data Numbered is Row { batch_id: Int, number: Int, payment: Payment }

// Adds payments at the end of a batch, and returns the number of the first.
pub fn add_payments(edit tx: Tx, operator: Operator, batch: Int, payments: [Payment]) -> Int {
  // The rows that are inserted are the payments that were counted, in order and in this batch.
  claim before Head.add(_, counted) { counted == payments }
  claim before Tx.insert_all<Payments, OneOwner, Numbered>(_, _, saved) {
    saved.size == payments.size and every i in 0..saved.size {
      saved[i].payment == payments[i]
        and saved[i].batch_id == batch
        and saved[i].number == saved[0].number + i
    }
  }

  claim if succeeds { Tx.insert_all<Payments, OneOwner, Numbered> returned _ }
  claim if succeeds { result + payments.size - 1 <= Int.max_value() }

  first = heads.update(edit tx, access.editable_tables(operator), batch, head => head.add(payments))

  // The batch stays locked until the commit. As groups, these would take a statement each.
  rows = List.filled_by(payments.size, i => Numbered {
    batch_id: batch,
    number: first.checked_add(i) else panic("Head.add found a number for each payment"),
    payment: payments[i],
  })

  _ = tx.insert_all(access.editable_payments(operator), rows)
  first
}

// Corrects a payment, or removes it if `new` is none.
pub fn replace_payment(edit tx: Tx, operator: Operator, batch: Int, number: Int, new: Payment?) {
  tables = access.editable_tables(operator)
  (head_key, payment_key) = (tables.key(["{batch}"]), tables.key(["{batch}", "{number}"]))
  _ = db_group.update_several(
    edit tx,
    Edited { head: Head(), payment: none },
    (edited, groups) => {
      groups.add(head_key, edit edited.head, heads.head_tables, _ => true)
      groups.add(payment_key, edit edited.payment, payment_tables, _ => true)
    },
    edited => edited.head.replace(edit edited.payment, new),
  )
}

// Keeps an open batch as it is until the commit, and fails if it isn't open.
pub fn lock_open(edit tx: Tx, operator: Operator, batch: Int) {
  tables = access.editable_tables(operator)
  heads.lock(edit tx, tables, operator.partner, batch, head => head.check_open())
}

pub fn seal(edit tx: Tx, operator: Operator, batch: Int, sha256: Text) {
  claim before Head.seal(_, kept) { kept == sha256 }

  heads.update(edit tx, access.editable_tables(operator), batch, head => head.seal(sha256))
}

pub fn withdraw(edit tx: Tx, operator: Operator, batch: Int) {
  heads.update(edit tx, access.editable_tables(operator), batch, head => head.withdraw())
}

// ## Renaming a payee

// Renames in the partner's open batches, since no other may change. Returns how many payments that
// was, and their batches' ids in order.
pub fn rename_payee(edit tx: Tx, operator: Operator, from: Payee, to: Payee) -> (Int, List<Int>) {
  // A partner's renames take turns, since two could each hold a batch that the other comes to need.
  tx.lock(operator.partner)

  // Postgres takes the open batches to be like the history, and would scan all of that for a few
  // payments. Its guess at the cost would also have it compile the search, which takes longer.
  tx.execute("set local enable_seqscan = off")
  tx.execute("set local jit = off")
  batches = lock_open_paying(edit tx, operator, from)

  // No count or total moves, so the heads stay as they are, and no payment has to be loaded.
  // Postgres may not use the list to search the index, but it always uses the range.
  count = tx.execute_and_count("""
    update {access.editable_payments(operator)} set payee = {to}
    where batch_id = any({batches}) and batch_id between {batches.min()} and {batches.max()}
      and payee = {from}
    """)
  (count, batches.sorted())
}

// A batch gets a new version whenever one of its payments is written, and never an old one.
data Version is Row { id: Int, payments_version: Text }
data Searched is Row { version: Version, is_paying: Bool }

// After this many searches, a rename stops new batches from being started until it's done.
const patient_searches = 10

// Keeps the open batches that pay this payee at one moment as they are until the commit, and
// returns their ids. That moment is its last search's, so what other batches gain later can wait.
fn lock_open_paying(edit tx: Tx, operator: Operator, payee: Payee) -> List<Int> {
  // Each batch that the last search found was then locked, and hadn't changed.
  claim if succeeds {
    last search_open(payee: payee) returned latest
      and last lock_unchanged(_, _, wanted) returned held
      and wanted == latest.filter(one => one.is_paying).map(one => one.version)
      and held.size == wanted.size
  }

  // The batches are just those that were locked unchanged.
  claim if succeeds {
    every lock_unchanged returned held {
      every id in held { result.has(id) }
    }
  }

  claim if succeeds {
    every id in result {
      any lock_unchanged returned held { held.has(id) }
    }
  }

  var kept = List<Int>(), searched = List<Text>(), searches = 0
  loop {
    found = search_open(edit tx, operator, payee, searched)
    paying = found.filter(one => one.is_paying).map(one => one.version)
    unchanged = lock_unchanged(edit tx, operator, paying)
    kept.extend(unchanged)
    if unchanged.size == paying.size { return kept }

    // One was edited or closed before it was locked, so the rename has to come after that. Each
    // batch can do that only once, so the searches end if no more batches are started.
    searched.append(found.map(one => one.version.payments_version))
    searches += 1
    if searches == patient_searches { access.lock_partner_row(edit tx, operator.partner) }
  }
}

fn open_batches(operator: Operator) -> sql.Rows<Batches> {
  access.batches(operator.partner).where("not is_sealed and not is_withdrawn")
}

// Looks for the payee in each open batch, unless its version has been searched already. Postgres
// could answer an `exists` by reading all of the partner's payments, but has to run this subquery
// for one batch at a time.
fn search_open(edit tx: Tx, operator: Operator, payee: Payee, searched: [Text]) -> List<Searched> {
  tx.all<Searched>("""
    select id, payments_version, (
        select 1 from {access.editable_payments(operator)}
        where batch_id = batch.id and payee = {payee} limit 1
      ) is not null as is_paying
    from {open_batches(operator)}
    where payments_version not in (select unnest({searched}::uuid[]))
    order by id
    """)
}

// Locks these batches, and returns the ids of those that are still open and at the same version.
fn lock_unchanged(edit tx: Tx, operator: Operator, versions: [Version]) -> List<Int> {
  claim before Tx.all<Version> {
    heads.lock_all(_, _, _, versions.map(version => version.id)) returned _
  }

  claim if succeeds {
    last Tx.all<Version> returned rows
      and result == versions.filter(version => Set.of(rows).has(version)).map(version => version.id)
  }

  ids = versions.map(version => version.id)
  heads.lock_all(edit tx, access.editable_tables(operator), operator.partner, ids)
  current = Set.of(tx.all<Version>("""
    select id, payments_version from {open_batches(operator)} where id = any({ids})
    """))
  versions.filter(version => current.has(version)).map(version => version.id)
}

// ## The partner's steps

// Keeps a batch as it is until the commit, as lock_open does, and fails unless it can be taken.
pub fn lock_takeable(edit tx: Tx, payer: Payer, batch: Int, reference: Text) {
  tables = access.payers_tables(payer)
  heads.lock(edit tx, tables, payer.partner, batch, head => head.check_takeable(reference))
}

pub fn take_for(edit tx: Tx, payer: Payer, batch: Int, reference: Text) {
  claim before Head.take_for(_, kept) { kept == reference }

  heads.update(edit tx, access.payers_tables(payer), batch, head => head.take_for(reference))
}

// Like lock_takeable, for a batch that has to be taken already.
pub fn lock_taken(edit tx: Tx, payer: Payer, batch: Int, reference: Text) {
  tables = access.payers_tables(payer)
  heads.lock(edit tx, tables, payer.partner, batch, head => head.check_taken_for(reference))
}

data Rejection is Row { batch_id: Int, position: Int, number: Int, payment: Payment, reason: Text }

// Rejects all of the named payments that haven't been yet, or none. They're taken from the
// `records` of the file that has just been checked, since its rows could have been forged by now.
pub fn reject(
  edit tx: Tx,
  payer: Payer,
  batch: Int,
  reference: Text,
  named: [Named],
  records: [Payment],
) {
  // The rows that are inserted are the payments that were counted, and in this batch.
  claim before Tx.insert_all<Rejections, OneOwner, Rejection>(_, _, saved) {
    last Head.reject(_, _, counted) returned _
      and saved.size == counted.size
      and every i in 0..saved.size {
        saved[i].payment == counted[i] and saved[i].batch_id == batch
      }
  }

  claim if succeeds { Tx.insert_all<Rejections, OneOwner, Rejection> returned _ }

  positions: List<Int> = named.map(one => one.position)
  earlier = tx.all<Int>("""
    select position from {access.rejections(payer.partner, batch)} where position = any({positions})
    """)

  new = rejections.first_named(named, Set.of(earlier), records.size)
  payments =
    new.map(one => records.get(one.position - 1) else panic("each position is in the file"))

  // Positions are looked up here, since Postgres may compare each with every row.
  numbers =
    tx.all<Int>("select number from {access.payments(payer.partner, batch)} order by number")
  wanted = new.map(
    one => numbers.get(one.position - 1) else panic("a taken batch's payments never change")
  )

  heads.update(
    edit tx,
    access.payers_tables(payer),
    batch,
    head => head.reject(reference, payments),
  )
  rows = List.filled_by(new.size, i => Rejection {
    batch_id: batch,
    position: new[i].position,
    number: wanted[i],
    payment: payments[i],
    reason: new[i].reason,
  })

  _ = tx.insert_all(access.payers_rejections(payer), rows)
}

pub fn settle(
  edit tx: Tx,
  payer: Payer,
  batch: Int,
  reference: Text,
  paid_count: Int,
  paid_total_cents: Int,
) {
  claim before Head.settle(_, named, count, total) {
    named == reference and count == paid_count and total == paid_total_cents
  }

  tables = access.payers_tables(payer)
  heads.update(edit tx, tables, batch, head => head.settle(reference, paid_count, paid_total_cents))
}
