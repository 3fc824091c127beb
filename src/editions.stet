// Reads a batch from the database, builds its export, and says how that's cached.

import error
import json { Json }
import sql { Row }
import server/cached
import server/db { Tx }
import ./access { PartnerRows }
import ./batch_file { Contents, Payment }
import ./states { State }
import ./verification { Export, Stored }

// Building the largest batch takes longer than a request is usually given.
pub const building_cpu = 5s

// This is the cache's key, and it settles all that an export is built from. The database gives a
// batch a new `payments_version` whenever one of its payments is written, by any program.
pub data Edition {
  id: Int,
  payment_count: Int,
  total_cents: Int,
  payments_version: Text,
  sealed_sha256: Text?,
}

pub Edition is Json
pub Edition is Row

pub Edition is cached.Question<PartnerRows> {
  name = "exports"
  ttl = 24h

  // An edit changes the key, so it needn't end the entries of the partner's other batches.
  ends_at_changes = false

  fn answer(self, partner: PartnerRows, edit tx: Tx) -> Export { @build(partner, edit tx) }
}

pub fn Edition.build(self, partner: PartnerRows, edit tx: Tx) -> Export {
  // What's checked is this edition, as it was just loaded.
  claim before verification.export(checked) {
    last Edition.load(loaded, _, _) returned stored and loaded == self and checked == stored
  }

  claim if succeeds {
    any verification.export returned made { identical(result, made) }
  }

  verification.export(@load(partner, edit tx))
}

pub fn Edition.load(self, partner: PartnerRows, edit tx: Tx) -> Stored {
  // It has the rows that were read, beside the batch's own count, total and hash.
  claim if succeeds {
    result.payment_count == @payment_count
      and result.contents.total_cents == @total_cents
      and result.sealed_sha256 == @sealed_sha256
      and result.contents.batch_id == @id
      and any Tx.all<Payment> returned rows { rows == result.contents.payments }
  }

  payments = tx.all<Payment>("""
    select payee, amount_cents, value_date from {access.payments(partner, @id)} order by number
    """)
  contents = Contents { batch_id: @id, total_cents: @total_cents, payments }
  Stored { contents, payment_count: @payment_count, sealed_sha256: @sealed_sha256 }
}

// A batch's edition, and how far the batch has got. That's read each time, and never cached.
pub data Current { edition: Edition, is_sealed: Bool, state: State }
pub Current is Row

pub fn find_current(edit tx: Tx, partner: PartnerRows, batch: Int) -> Current {
  rows = access.batches(partner)
  error.found(tx.one<Current>("select *, {states.column} from {rows} where id = {batch}"))
}
