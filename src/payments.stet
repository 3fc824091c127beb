// The routes by which operators add, correct and remove a batch's payments, and rename a payee.
import json { Json }
import sql { Row }
import time { Date }
import server/db { Page, Tx }
import server/http { Created }
import server/owned
import server/verbs { Verbs }
import ./access { Operator }
import ./batch_file { Payee, Payment }
import ./batches
import ./operator_edits
import ./renaming

pub fn add_routes(edit router: http.Router<Text>) {
  router.with(http.Options { max_body: 1 << 20 }, group => {
    group.change("POST /partners/:partner/batches/:batch/payments", add_payments)
  })

  router.query("GET /partners/:partner/batches/:batch/payments", list_payments)
  router.change("PUT /partners/:partner/batches/:batch/payments/:number", correct_payment)
  router.change("DELETE /partners/:partner/batches/:batch/payments/:number", remove_payment)
  router.change("POST /partners/:partner/rename-payee", rename_payee)
}

// Postgres has no year 0.
type ValueDate = Date where it.year >= 1, "can't be before the year 1"

data SentPayment is Json { payee: Payee, amount_cents: Int, value_date: ValueDate }

fn SentPayment.payment(self) -> Payment {
  Payment { payee: @payee, amount_cents: @amount_cents, value_date: @value_date }
}

type SentPayments = List<SentPayment> where 1 <= it.size <= 1_000
data NewPayments is Json { payments: SentPayments }
data Added is Json { first_number: Int, last_number: Int }

fn add_payments(operator: Operator, edit tx: Tx, batch: Int, new: NewPayments) -> Created<Added> {
  payments = new.payments.map(sent => sent.payment())
  first_number = operator_edits.add_payments(edit tx, operator, batch, payments)
  Created(Added { first_number, last_number: first_number + (payments.size - 1) })
}

fn correct_payment(operator: Operator, edit tx: Tx, batch: Int, number: Int, sent: SentPayment) {
  operator_edits.replace_payment(edit tx, operator, batch, number, sent.payment())
}

fn remove_payment(operator: Operator, edit tx: Tx, batch: Int, number: Int) {
  operator_edits.replace_payment(edit tx, operator, batch, number, none)
}

data Renaming is Json { old_payee: Payee, new_payee: Payee }
  where old_payee != new_payee, "the two names have to differ"

data Renamed is Json { payment_count: Int, batch_ids: List<Int> }

fn rename_payee(operator: Operator, edit tx: Tx, sent: Renaming) -> Renamed {
  (payment_count, batch_ids) =
    renaming.rename_payee(edit tx, operator, sent.old_payee, sent.new_payee)
  Renamed { payment_count, batch_ids }
}

data Listed is Json, Row { number: Int, payee: Text, amount_cents: Int, value_date: Date }

fn list_payments(
  operator: Operator,
  edit tx: Tx,
  batch: Int,
  paging: owned.Wanted<1_000>,
) -> Page<Listed> {
  _ = batches.find_batch(edit tx, operator.partner, batch)
  tx.page<Listed>(access.payments(operator.partner, batch), "number", paging.page())
}
