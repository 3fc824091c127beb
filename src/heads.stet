// Loads, saves and locks a batch's head, which is its own row. Each function takes the tables that
// src/access.stet gives to an operator or to a partner.
//
// A batch has two locks, which are held until the commit. Every change that a route makes takes its
// group's lock, and that always comes first. Other programs don't take that one, so only the lock
// on the row keeps them from changing the batch.

import error
import sql { Row }
import server/db { Tx }
import server/db_group { OwnedTables }
import ./access { PartnerRows }
import ./edits { Head }

pub fn head_tables(edit head: Head, edit tables: db_group.Tables) {
  tables.required_row("batch (partner_id, id)", edit head)
}

// Takes the group's lock, and saves the change unless it fails. Returns what the change does.
pub fn update<T: Owned>(
  edit tx: Tx,
  tables: OwnedTables,
  batch: Int,
  change: pure fn(edit Head) -> T fails error.Error,
) -> T {
  key = tables.key(["{batch}"])
  db_group.update(edit tx, key, Head(), head_tables, _ => true, head => change(edit head)).0
}

// Takes both locks, or fails if `check` does.
pub fn lock(
  edit tx: Tx,
  tables: OwnedTables,
  partner: PartnerRows,
  batch: Int,
  check: pure fn(Head) fails error.Error,
) {
  update(edit tx, tables, batch, head => check(head))
  access.lock_batch_row(edit tx, partner, batch)
}

// A group fails if what it has loaded changes under it, so this loads nothing that another program
// may be editing. That program may also have deleted the batch since it was found.
data Bare is Row { id: Int }

fn bare_tables(edit bare: Bare?, edit tables: db_group.Tables) {
  tables.row("batch (partner_id, id)", edit bare)
}

// Takes both locks on each of these batches that still exists, whatever its state.
pub fn lock_all(edit tx: Tx, tables: OwnedTables, partner: PartnerRows, batches: [Int]) {
  missing: Bare? = none
  _ = db_group.update_each(
    edit tx,
    batches,
    missing,
    (bare, groups, batch) => groups.add(tables.key(["{batch}"]), edit bare, bare_tables, _ => true),
    (_, _) => {},
  )

  access.lock_batch_rows(edit tx, partner, batches)
}
