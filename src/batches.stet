// The routes for batches.
import error
import json { Json }
import sql { Row }
import server/db { Page, Tx }
import server/http { Created }
import server/owned
import server/row_ids { Id }
import server/verbs { Verbs }
import ./access { Batches, Operator }

pub fn add_routes(edit router: http.Router<Text>) {
  router.change("POST /partners/:partner/batches", add_batch)
  router.query("GET /partners/:partner/batches", list_batches)
  router.query("GET /partners/:partner/batches/:batch", show_batch)
}

type Name = Text where 1 <= it.char_count() <= 100

data NewBatch is Json { name: Name }

data Batch is Json, Row {
  id: Id<Batches>,
  name: Text,
  payment_count: Int,
  total_cents: Int,
  is_sealed: Bool,
}

fn add_batch(operator: Operator, edit tx: Tx, new: NewBatch) -> Created<Batch> {
  id = access.add_batch(edit tx, operator, new.name)
  Created(show_batch(operator, edit tx, id))
}

fn list_batches(operator: Operator, edit tx: Tx, paging: owned.Wanted<100>) -> Page<Batch> {
  tx.page<Batch>(access.batches(operator.partner), "id", paging.page())
}

fn show_batch(operator: Operator, edit tx: Tx, batch: Int) -> Batch {
  error.found(tx.find<Batch>(access.batches(operator.partner), batch))
}
