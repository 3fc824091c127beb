// Saves an operator's edits to one batch. Each takes the batch's lock, and saves its row and its
// payments together.
//
// A batch may be large, so an edit loads only its head and the one payment that the edit names.

import sql { OneOwner, Row }
import server/db { Tx }
import server/db_group
import ./access { Operator, Payments }
import ./batch_file { Payment }
import ./edits { Head }
import ./heads

data Edited { head: Head, payment: Payment? }

fn payment_tables(edit payment: Payment?, edit tables: db_group.Tables) {
  tables.row("payment (partner_id, batch_id, number)", edit payment)
  tables.lock_by(["partner_id", "batch_id"])
}

data Numbered is Row { batch_id: Int, number: Int, payment: Payment }

// Adds payments at the end of a batch, and returns the number of the first.
pub fn add_payments(edit tx: Tx, operator: Operator, batch: Int, payments: [Payment]) -> Int {
  // The rows that are inserted are the payments that were counted, in order and in this batch.
  claim before Head.add(_, counted) { counted == payments }
  claim before Tx.insert_all<Payments, OneOwner, Numbered>(_, _, saved) {
    saved.size == payments.size and every i in 0..saved.size {
      saved[i].payment == payments[i]
        and saved[i].batch_id == batch
        and saved[i].number == saved[0].number + i
    }
  }

  claim if succeeds { Tx.insert_all<Payments, OneOwner, Numbered> returned _ }
  claim if succeeds { result + payments.size - 1 <= Int.max_value() }

  first = heads.update(edit tx, access.editable_tables(operator), batch, head => head.add(payments))

  // The batch stays locked until the commit. As groups, these would take a statement each.
  rows = List.filled_by(payments.size, i => Numbered {
    batch_id: batch,
    number: first.checked_add(i) else panic("Head.add found a number for each payment"),
    payment: payments[i],
  })

  _ = tx.insert_all(access.editable_payments(operator), rows)
  first
}

// Corrects a payment, or removes it if `new` is none.
pub fn replace_payment(edit tx: Tx, operator: Operator, batch: Int, number: Int, new: Payment?) {
  tables = access.editable_tables(operator)
  (head_key, payment_key) = (tables.key(["{batch}"]), tables.key(["{batch}", "{number}"]))
  _ = db_group.update_several(
    edit tx,
    Edited { head: Head(), payment: none },
    (edited, groups) => {
      groups.add(head_key, edit edited.head, heads.head_tables, _ => true)
      groups.add(payment_key, edit edited.payment, payment_tables, _ => true)
    },
    edited => edited.head.replace(edit edited.payment, new),
  )
}

// Keeps an open batch as it is until the commit, and fails if it isn't open.
pub fn lock_open(edit tx: Tx, operator: Operator, batch: Int) {
  tables = access.editable_tables(operator)
  heads.lock(edit tx, tables, operator.partner, batch, head => head.check_open())
}

pub fn seal(edit tx: Tx, operator: Operator, batch: Int, sha256: Text) {
  claim before Head.seal(_, kept) { kept == sha256 }

  heads.update(edit tx, access.editable_tables(operator), batch, head => head.seal(sha256))
}

pub fn withdraw(edit tx: Tx, operator: Operator, batch: Int) {
  heads.update(edit tx, access.editable_tables(operator), batch, head => head.withdraw())
}
