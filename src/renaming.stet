// Renames a payee in all of a partner's open batches, as they are at one moment. It's written so
// that neither an import nor a long history holds it up.

import sql { Row }
import server/db { Tx }
import ./access { Batches, Operator }
import ./batch_file { Payee }
import ./heads
import ./states

// Renames in the partner's open batches, since no other may change. Returns how many payments that
// was, and their batches' ids in order.
pub fn rename_payee(edit tx: Tx, operator: Operator, from: Payee, to: Payee) -> (Int, List<Int>) {
  // A partner's renames take turns, since two could each hold a batch that the other comes to need.
  tx.lock(operator.partner)

  // Postgres takes the open batches to be like the history, and would scan all of that for a few
  // payments. Its guess at the cost would also have it compile the search, which takes longer.
  tx.execute("set local enable_seqscan = off")
  tx.execute("set local jit = off")
  batches = lock_open_paying(edit tx, operator, from)

  // No count or total moves, so the heads stay as they are, and no payment has to be loaded.
  // Postgres may not use the list to search the index, but it always uses the range.
  count = tx.execute_and_count("""
    update {access.editable_payments(operator)} set payee = {to}
    where batch_id = any({batches}) and batch_id between {batches.min()} and {batches.max()}
      and payee = {from}
    """)
  (count, batches.sorted())
}

// A batch gets a new version whenever one of its payments is written, and never an old one.
data Version is Row { id: Int, payments_version: Text }
data Searched is Row { version: Version, is_paying: Bool }

// After this many searches, a rename stops new batches from being started until it's done.
const patient_searches = 10

// Keeps the open batches that pay this payee at one moment as they are until the commit, and
// returns their ids. That moment is its last search's, so what other batches gain later can wait.
fn lock_open_paying(edit tx: Tx, operator: Operator, payee: Payee) -> List<Int> {
  // Each batch that the last search found was then locked, and hadn't changed.
  claim if succeeds {
    last search_open(payee: payee) returned latest
      and last lock_unchanged(_, _, wanted) returned held
      and wanted == latest.filter(one => one.is_paying).map(one => one.version)
      and held.size == wanted.size
  }

  // The batches are just those that were locked unchanged.
  claim if succeeds {
    every lock_unchanged returned held {
      every id in held { result.has(id) }
    }
  }

  claim if succeeds {
    every id in result {
      any lock_unchanged returned held { held.has(id) }
    }
  }

  var kept = List<Int>(), searched = List<Text>(), searches = 0
  loop {
    found = search_open(edit tx, operator, payee, searched)
    paying = found.filter(one => one.is_paying).map(one => one.version)
    unchanged = lock_unchanged(edit tx, operator, paying)
    kept.extend(unchanged)
    if unchanged.size == paying.size { return kept }

    // One was edited or closed before it was locked, so the rename has to come after that. Each
    // batch can do that only once, so the searches end if no more batches are started.
    searched.append(found.map(one => one.version.payments_version))
    searches += 1
    if searches == patient_searches { access.lock_partner_row(edit tx, operator.partner) }
  }
}

fn open_batches(operator: Operator) -> sql.Rows<Batches> {
  access.batches(operator.partner).where("{states.is_open}")
}

// Looks for the payee in each open batch, unless its version has been searched already. Postgres
// could answer an `exists` by reading all of the partner's payments, but has to run this subquery
// for one batch at a time.
fn search_open(edit tx: Tx, operator: Operator, payee: Payee, searched: [Text]) -> List<Searched> {
  tx.all<Searched>("""
    select id, payments_version, (
        select 1 from {access.editable_payments(operator)}
        where batch_id = batch.id and payee = {payee} limit 1
      ) is not null as is_paying
    from {open_batches(operator)}
    where payments_version not in (select unnest({searched}::uuid[]))
    order by id
    """)
}

// Locks these batches, and returns the ids of those that are still open and at the same version.
fn lock_unchanged(edit tx: Tx, operator: Operator, versions: [Version]) -> List<Int> {
  claim before Tx.all<Version> {
    heads.lock_all(_, _, _, versions.map(version => version.id)) returned _
  }

  claim if succeeds {
    last Tx.all<Version> returned rows
      and result == versions.filter(version => Set.of(rows).has(version)).map(version => version.id)
  }

  ids = versions.map(version => version.id)
  heads.lock_all(edit tx, access.editable_tables(operator), operator.partner, ids)
  current = Set.of(tx.all<Version>("""
    select id, payments_version from {open_batches(operator)} where id = any({ids})
    """))
  versions.filter(version => current.has(version)).map(version => version.id)
}
