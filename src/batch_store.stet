// Saves edits to a batch. Each takes the batch's lock, and saves its row and its payments together.
//
// A batch may be large, so an edit loads only its head and the one payment that the edit names.

import server/db { Tx }
import server/db_group
import ./access { Operator }
import ./batch_file { Payment }
import ./edits { Edit, Head }

data Edited { head: Head, payment: Payment? }

fn head_tables(edit head: Head, edit tables: db_group.Tables) {
  tables.required_row("batch (partner_id, id)", edit head)
}

fn payment_tables(edit payment: Payment?, edit tables: db_group.Tables) {
  tables.row("payment (partner_id, batch_id, number)", edit payment)
  tables.lock_by(["partner_id", "batch_id"])
}

// Adds payments at the end of a batch, and returns the number of the first.
pub fn add_payments(edit tx: Tx, operator: Operator, batch: Int, payments: [Payment]) -> Int {
  key = access.editable_tables(operator).key(["{batch}"])
  (first, _) = db_group.update(
    edit tx,
    key,
    Head(),
    head_tables,
    _ => true,
    head => { head.take_numbers(payments.size) },
  )

  steps = List.filled_by(payments.size, i => Step { number: first + i, change: :add(payments[i]) })
  apply(edit tx, operator, batch, steps)
  first
}

pub data Step { number: Int, change: Edit }

pub fn apply(edit tx: Tx, operator: Operator, batch: Int, steps: [Step]) {
  tables = access.editable_tables(operator)
  _ = db_group.update_each(
    edit tx,
    steps,
    Edited { head: Head(), payment: none },
    (edited, groups, step) => {
      groups.add(tables.key(["{batch}"]), edit edited.head, head_tables, _ => true)
      groups.add(
        tables.key(["{batch}", "{step.number}"]),
        edit edited.payment,
        payment_tables,
        _ => true,
      )
    },
    (edited, step) => edited.head.apply(edit edited.payment, step.change),
  )
}

pub fn seal(edit tx: Tx, operator: Operator, batch: Int) {
  key = access.editable_tables(operator).key(["{batch}"])
  _ = db_group.update(edit tx, key, Head(), head_tables, _ => true, head => head.seal())
}
