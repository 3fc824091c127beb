// The routes by which a partner takes a sealed batch, and says what became of its payments.
import json { Json }
import sql { Row }
import time { Date }
import server/db { Page, Tx }
import server/http
import server/owned
import server/verbs { Verbs }
import ./access { Payer, Reader }
import ./batches { Batch }
import ./editions
import ./edits { Label }
import ./partner_steps
import ./rejections { SentRejection }
import ./step_check

pub fn add_routes(edit router: http.Router<Text>) {
  checking = http.Options { ..access.open_to_partners, cpu: editions.building_cpu }
  router.with(checking, group => {
    // A 200 tells the partner to pay, so it's never replayed for a batch that's since been settled.
    group.change("POST /partners/:partner/batches/:batch/take", take_batch, key: :ignored)
    group.change("POST /partners/:partner/batches/:batch/settle", settle)
  })

  // A reason's 100 characters can take 12 bytes each as JSON's escapes.
  router.with(http.Options { ..checking, max_body: 2 << 20 }, group => {
    group.change("POST /partners/:partner/batches/:batch/rejections", reject)
  })

  router.with(access.open_to_partners, group => {
    group.query("GET /partners/:partner/batches/:batch/rejections", list_rejections)
  })
}

data Taking is Json { sha256: Text, reference: Label }

fn take_batch(payer: Payer, edit tx: Tx, batch: Int, taking: Taking) -> Batch {
  // A take or its retry succeeds only if the batch, as read under its lock, passes and has the hash
  // that the partner sent.
  claim before step_check.check_afresh(_, _, fetched) {
    partner_steps.lock_takeable(batch: fetched) returned _
  }

  claim before partner_steps.take_for(_, _, taken, kept) {
    last step_check.check_afresh(batch: batch) returned found
      and found.report.passed
      and found.report.sha256 == taking.sha256
      and taken == batch
      and kept == taking.reference
  }

  claim if succeeds { partner_steps.take_for returned _ }

  partner_steps.lock_takeable(edit tx, payer, batch, taking.reference)
  step_check.check_afresh(edit tx, payer.partner, batch).check_hash(taking.sha256)
  partner_steps.take_for(edit tx, payer, batch, taking.reference)
  batches.find_batch(edit tx, payer.partner, batch)
}

type SentRejections = List<SentRejection> where 1 <= it.size <= 1_000
data Rejecting is Json { reference: Label, rejections: SentRejections }

fn reject(payer: Payer, edit tx: Tx, batch: Int, sent: Rejecting) -> Batch {
  // Payments are rejected only from a batch that, as read under its lock, passes.
  claim before step_check.check_afresh(_, _, fetched) {
    partner_steps.lock_taken(batch: fetched) returned _
  }

  claim before partner_steps.reject(batch: changed) {
    last step_check.check_afresh(batch: changed) returned found and found.report.passed
  }

  partner_steps.lock_taken(edit tx, payer, batch, sent.reference)
  passed = step_check.check_afresh(edit tx, payer.partner, batch)
  partner_steps.reject(edit tx, payer, batch, sent.reference, sent.rejections, passed.records)
  batches.find_batch(edit tx, payer.partner, batch)
}

data Listed is Json, Row {
  position: Int,
  number: Int,
  payee: Text,
  amount_cents: Int,
  value_date: Date,
  reason: Text,
}

fn list_rejections(
  reader: Reader,
  edit tx: Tx,
  batch: Int,
  paging: owned.Wanted<1_000>,
) -> Page<Listed> {
  _ = batches.find_batch(edit tx, reader.partner, batch)
  tx.page<Listed>(access.rejections(reader.partner, batch), "position", paging.page())
}

data Settling is Json { reference: Label, paid_count: Int, paid_total_cents: Int }

fn settle(payer: Payer, edit tx: Tx, batch: Int, sent: Settling) -> Batch {
  // A batch is settled only if, as read under its lock, it passes.
  claim before step_check.check_afresh(_, _, fetched) {
    partner_steps.lock_taken(batch: fetched) returned _
  }

  claim before partner_steps.settle(batch: changed) {
    last step_check.check_afresh(batch: changed) returned found and found.report.passed
  }

  // The figures that are checked are the ones that the partner sent.
  claim if succeeds {
    partner_steps.settle(
      _, _, batch, sent.reference, sent.paid_count, sent.paid_total_cents,
    ) returned _
  }

  partner_steps.lock_taken(edit tx, payer, batch, sent.reference)
  _ = step_check.check_afresh(edit tx, payer.partner, batch)
  partner_steps.settle(
    edit tx,
    payer,
    batch,
    sent.reference,
    sent.paid_count,
    sent.paid_total_cents,
  )
  batches.find_batch(edit tx, payer.partner, batch)
}
