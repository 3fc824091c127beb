// The database as it is today, and the migrations that lead to it. The tests check every statement
// in the program against those.
//
// ## Tables
// - partner: a settlement partner. The rows of the next four each belong to one.
// - partner_key: which partner each API key is for.
// - batch: a batch's count, total and hash, and the steps that it has had (edits.Head).
// - payment: a batch's payments, in the order of their numbers.
// - rejection: a copy of each rejected record, with its position in the file and its reason.
// - movement: empty between transactions, and only there to check that batches add up.
//
// ## The rules in force
// These hold for every program. Under each are the triggers that keep it, and the step in
// src/migrations.stet that has their SQL. A test compares the database's triggers with what this
// file has in backticks.
//
// Each write to a payment gives its batch a new random payments_version, which no program can
// choose. That tells the cache of the change, and makes each rule about a batch's row cover its
// payments.
//   add_payments_version: `payment_added`, `payment_removed`, `payment_changed_from`,
//     `payment_changed_to`
//   protect_payments_version: `payments_version_set`
//
// A commit moves a batch's count and total just as it moves its payments, unless it mends the
// batch.
//   add_up_at_commit: `batch_adds_up`, which is fed by `move_batch`, `move_added`, `move_removed`,
//     `move_changed_from` and `move_changed_to`
//
// A batch's last_number rises to the highest number that it has had, and never falls.
//   keep_last_number: `number_added`, `number_changed`, `last_number_lowered`
//
// No batch grows past 100,000 payments.
//   guard_batches: `batch_starts_within_quota`, `batch_stays_within_quota`
//
// A sealed batch's contents never change, and nor does a reference, or anything of a settled or
// withdrawn batch. A sealed or withdrawn batch is never deleted.
//   guard_batches: `sealed_contents_are_final`, `reference_is_final`, `ended_batch_is_final`,
//     `closed_batch_is_kept`
//
// A rejection is a record of a taken batch's file, is counted in the batch's rejected figures, and
// is never changed or deleted.
//   create_rejection: `rejection_added`, `rejections_add_up`
//   guard_rejections: `rejection_is_final`
//
// Neither payments nor rejections can be truncated.
//   refuse_payment_truncate: `payment_truncated`
//   create_rejection: `rejection_truncated`
//
// Three more are check constraints, so they hold even with the triggers off. Only a sealed batch
// has a hash (add_sealed_sha256). A taken batch is sealed and isn't withdrawn, and only a taken one
// has rejected figures or is settled (add_steps_after_seal).
//
// Nothing from server/db_rules is in force. src/dropped_rules.stet says why.

import server/api_keys_sql
import server/cached
import server/db
import server/db_group
import server/db_rules
import server/idempotency_sql
import server/members_sql
import server/session_sql
import ./dropped_rules
import ./migrations

pub type Migrations {}

// At startup the server runs any of these that it hasn't run before. To change a table, add a step
// at the end, and never edit or move one that has run.
pub Migrations is db.Schema {
  steps = [
    // Another app has another id, so neither starts on the other's database.
    db.app_id("69f1a5ab7e7dafd2"),
    idempotency_sql.create_table,
    members_sql.create_table,
    session_sql.create_table,
    migrations.create_partner,
    migrations.create_batch,
    db_group.create_table,
    migrations.create_payment,
    cached.create_table,
    migrations.add_payments_version,
    dropped_rules.sealed_batch_is_final,
    dropped_rules.sealed_batch_is_kept,
    api_keys_sql.create_table,
    migrations.create_partner_key,
    migrations.refuse_payment_truncate,
    migrations.protect_payments_version,
    migrations.add_up_at_commit,
    migrations.keep_last_number,
    dropped_rules.batch_starts_within_quota,
    dropped_rules.batch_stays_within_quota,
    migrations.add_sealed_sha256,
    migrations.add_steps_after_seal,
    dropped_rules.sealed_contents_are_final,
    dropped_rules.ended_batch_is_final,
    dropped_rules.reference_is_final,
    dropped_rules.withdrawn_batch_is_kept,
    db_rules.drop("sealed_batch_is_final"),
    migrations.create_rejection,
    dropped_rules.rejection_is_final,
    dropped_rules.rejection_is_kept,
    migrations.guard_batches,
    migrations.guard_rejections,
    db_rules.drop("batch_starts_within_quota").ignorable(),
    db_rules.drop("batch_stays_within_quota").ignorable(),
    db_rules.drop("sealed_batch_is_kept").ignorable(),
    db_rules.drop("withdrawn_batch_is_kept").ignorable(),
    db_rules.drop("sealed_contents_are_final").ignorable(),
    db_rules.drop("ended_batch_is_final").ignorable(),
    db_rules.drop("reference_is_final").ignorable(),
    db_rules.drop("rejection_is_final").ignorable(),
    db_rules.drop("rejection_is_kept").ignorable(),
    migrations.narrow_search_paths,
  ]
}
