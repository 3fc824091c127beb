// Saves a partner's take, rejections and settlement. A route locks the batch by one of these
// functions, checks its rows, and then saves the step by another.

import sql { OneOwner, Row }
import server/db { Tx }
import ./access { Payer, Rejections }
import ./batch_file { Payment }
import ./edits { Head }
import ./heads
import ./rejections { SentRejection }

// Keeps a batch as it is until the commit, and fails unless it can be taken.
pub fn lock_takeable(edit tx: Tx, payer: Payer, batch: Int, reference: Text) {
  tables = access.payers_tables(payer)
  heads.lock(edit tx, tables, payer.partner, batch, head => head.check_takeable(reference))
}

pub fn take_for(edit tx: Tx, payer: Payer, batch: Int, reference: Text) {
  claim before Head.take_for(_, kept) { kept == reference }

  heads.update(edit tx, access.payers_tables(payer), batch, head => head.take_for(reference))
}

// Like lock_takeable, for a batch that has to be taken already.
pub fn lock_taken(edit tx: Tx, payer: Payer, batch: Int, reference: Text) {
  tables = access.payers_tables(payer)
  heads.lock(edit tx, tables, payer.partner, batch, head => head.check_taken_for(reference))
}

data Rejection is Row { batch_id: Int, position: Int, number: Int, payment: Payment, reason: Text }

// Rejects all of the sent payments that haven't been yet, or none. They're taken from the
// `records` of the file that has just been checked, since its rows could have been forged by now.
pub fn reject(
  edit tx: Tx,
  payer: Payer,
  batch: Int,
  reference: Text,
  sent: [SentRejection],
  records: [Payment],
) {
  // The rows that are inserted are the payments that were counted, and in this batch.
  claim before Tx.insert_all<Rejections, OneOwner, Rejection>(_, _, saved) {
    last Head.reject(_, _, counted) returned _
      and saved.size == counted.size
      and every i in 0..saved.size {
        saved[i].payment == counted[i] and saved[i].batch_id == batch
      }
  }

  claim if succeeds { Tx.insert_all<Rejections, OneOwner, Rejection> returned _ }

  positions: List<Int> = sent.map(one => one.position)
  earlier = tx.all<Int>("""
    select position from {access.rejections(payer.partner, batch)} where position = any({positions})
    """)

  newly_rejected = rejections.first_mentions(sent, Set.of(earlier), records.size)
  payments = newly_rejected.map(
    one => records.get(one.position - 1) else panic("each position is in the file")
  )

  // Positions are looked up here, since Postgres may compare each with every row.
  all_numbers =
    tx.all<Int>("select number from {access.payments(payer.partner, batch)} order by number")
  rejected_numbers = newly_rejected.map(
    one => all_numbers.get(one.position - 1) else panic("a taken batch's payments never change")
  )

  heads.update(
    edit tx,
    access.payers_tables(payer),
    batch,
    head => head.reject(reference, payments),
  )
  rows = List.filled_by(newly_rejected.size, i => Rejection {
    batch_id: batch,
    position: newly_rejected[i].position,
    number: rejected_numbers[i],
    payment: payments[i],
    reason: newly_rejected[i].reason,
  })

  _ = tx.insert_all(access.payers_rejections(payer), rows)
}

pub fn settle(
  edit tx: Tx,
  payer: Payer,
  batch: Int,
  reference: Text,
  paid_count: Int,
  paid_total_cents: Int,
) {
  claim before Head.settle(_, named, count, total) {
    named == reference and count == paid_count and total == paid_total_cents
  }

  tables = access.payers_tables(payer)
  heads.update(edit tx, tables, batch, head => head.settle(reference, paid_count, paid_total_cents))
}
