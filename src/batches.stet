// The routes for batches.
import error
import json { Json }
import sql { Row }
import server/db { Page, Tx }
import server/http { Created }
import server/owned
import server/row_ids { Id }
import server/verbs { Verbs }
import ./access { Batches, Operator, PartnerRows, Reader }
import ./editions
import ./names { Name }
import ./operator_edits
import ./states { State }
import ./step_check

pub fn add_routes(edit router: http.Router<Text>) {
  router.change("POST /partners/:partner/batches", add_batch)
  router.change("POST /partners/:partner/batches/:batch/withdraw", withdraw)
  router.with(access.open_to_partners, group => {
    group.query("GET /partners/:partner/batches", list_batches)
    group.query("GET /partners/:partner/batches/:batch", show_batch)
  })

  router.with(http.Options { cpu: editions.building_cpu }, group => {
    group.change("POST /partners/:partner/batches/:batch/seal", seal)
  })
}

data NewBatch is Json { name: Name }

pub data Batch is Row {
  id: Id<Batches>,
  name: Text,
  payment_count: Int,
  total_cents: Int,
  is_sealed: Bool,
  sealed_sha256: Text?,
  state: State,
  reference: Text?,
  rejected_count: Int,
  rejected_total_cents: Int,
}

pub Batch is Json { writes_null = true }

fn shown_batches(partner: PartnerRows) -> sql.Rows<Batch> {
  "select *, {states.column} from {access.batches(partner)}"
}

fn add_batch(operator: Operator, edit tx: Tx, new: NewBatch) -> Created<Batch> {
  id = access.add_batch(edit tx, operator, new.name)
  Created(find_batch(edit tx, operator.partner, id))
}

data Filter is http.Query { state: State? }

fn list_batches(
  reader: Reader,
  edit tx: Tx,
  filter: Filter,
  paging: owned.Wanted<100>,
) -> Page<Batch> {
  var rows = shown_batches(reader.partner)
  if filter.state is some(state) { rows = rows.where("state = {state}") }
  tx.page<Batch>(rows, "id", paging.page())
}

fn show_batch(reader: Reader, edit tx: Tx, batch: Int) -> Batch {
  find_batch(edit tx, reader.partner, batch)
}

pub fn find_batch(edit tx: Tx, partner: PartnerRows, batch: Int) -> Batch {
  error.found(tx.find<Batch>(shown_batches(partner), batch))
}

// The operator names the file that they've reviewed, so that nobody's later edit is sealed unseen.
data Reviewed is Json { sha256: Text }

fn seal(operator: Operator, edit tx: Tx, batch: Int, reviewed: Reviewed) -> Batch {
  // A batch is sealed only if, as read under its lock, it passes and has the reviewed hash. That's
  // the hash that it keeps.
  claim before step_check.check_afresh(_, _, fetched) {
    operator_edits.lock_open(batch: fetched) returned _
  }

  claim before operator_edits.seal(_, _, sealed, kept) {
    last step_check.check_afresh(batch: batch) returned found
      and found.report.passed
      and found.report.sha256 == reviewed.sha256
      and sealed == batch
      and kept == reviewed.sha256
  }

  claim if succeeds { operator_edits.seal returned _ }

  operator_edits.lock_open(edit tx, operator, batch)
  passed = step_check.check_afresh(edit tx, operator.partner, batch)
  passed.check_hash(reviewed.sha256)
  operator_edits.seal(edit tx, operator, batch, passed.report.sha256)
  find_batch(edit tx, operator.partner, batch)
}

// This doesn't run the check, since a batch that fails it may be just the one to call back.
fn withdraw(operator: Operator, edit tx: Tx, batch: Int) -> Batch {
  operator_edits.withdraw(edit tx, operator, batch)
  find_batch(edit tx, operator.partner, batch)
}
