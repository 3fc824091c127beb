// The tables. The tests check every statement in the program against them.
import server/api_keys_sql
import server/cached
import server/db
import server/db_group
import server/db_rules
import server/idempotency_sql
import server/members_sql
import server/session_sql
import ./dropped_rules
import ./migrations

pub type Migrations {}

// At startup the server runs any of these that it hasn't run before. To change a table, add a step
// at the end, and never edit or move one that has run.
pub Migrations is db.Schema {
  steps = [
    // Another app has another id, so neither starts on the other's database.
    db.app_id("69f1a5ab7e7dafd2"),
    idempotency_sql.create_table,
    members_sql.create_table,
    session_sql.create_table,
    migrations.create_partner,
    migrations.create_batch,
    db_group.create_table,
    migrations.create_payment,
    cached.create_table,
    migrations.add_payments_version,
    dropped_rules.sealed_batch_is_final,
    dropped_rules.sealed_batch_is_kept,
    api_keys_sql.create_table,
    migrations.create_partner_key,
    migrations.refuse_payment_truncate,
    migrations.protect_payments_version,
    migrations.add_up_at_commit,
    migrations.keep_last_number,
    dropped_rules.batch_starts_within_quota,
    dropped_rules.batch_stays_within_quota,
    migrations.add_sealed_sha256,
    migrations.add_steps_after_seal,
    dropped_rules.sealed_contents_are_final,
    dropped_rules.ended_batch_is_final,
    dropped_rules.reference_is_final,
    dropped_rules.withdrawn_batch_is_kept,
    db_rules.drop("sealed_batch_is_final"),
    migrations.create_rejection,
    dropped_rules.rejection_is_final,
    dropped_rules.rejection_is_kept,
    migrations.guard_batches,
    migrations.guard_rejections,
    db_rules.drop("batch_starts_within_quota").ignorable(),
    db_rules.drop("batch_stays_within_quota").ignorable(),
    db_rules.drop("sealed_batch_is_kept").ignorable(),
    db_rules.drop("withdrawn_batch_is_kept").ignorable(),
    db_rules.drop("sealed_contents_are_final").ignorable(),
    db_rules.drop("ended_batch_is_final").ignorable(),
    db_rules.drop("reference_is_final").ignorable(),
    db_rules.drop("rejection_is_final").ignorable(),
    db_rules.drop("rejection_is_kept").ignorable(),
    migrations.narrow_search_paths,
  ]
}
