// None of these rules is in force, since later migrations drop them all. They're kept only because
// a migration that has run has to stay as it was.
//
// Don't add another. server/db_rules notes a broken rule in a setting until the commit, and any
// role can blank that. The triggers in `guard_batches` and `guard_rejections` have taken their
// place.
import server/db_rules

pub const sealed_batch_is_final =
  db_rules.on_update("sealed_batch_is_final", "batch", "not old.is_sealed")

pub const sealed_batch_is_kept =
  db_rules.on_delete("sealed_batch_is_kept", "batch", "not old.is_sealed")

pub const batch_starts_within_quota = db_rules.on_insert(
  "batch_starts_within_quota",
  "batch",
  "new.payment_count <= 100000",
).ignorable()

pub const batch_stays_within_quota = db_rules.on_update(
  "batch_stays_within_quota",
  "batch",
  "new.payment_count <= 100000 or new.payment_count <= old.payment_count",
).ignorable()

pub const sealed_contents_are_final = db_rules.on_update(
  "sealed_contents_are_final",
  "batch",
  """
    not old.is_sealed or (
      new.is_sealed
      and new.id = old.id
      and new.partner_id = old.partner_id
      and new.name = old.name
      and new.payment_count = old.payment_count
      and new.total_cents = old.total_cents
      and new.last_number = old.last_number
      and new.payments_version = old.payments_version
      and new.sealed_sha256 is not distinct from old.sealed_sha256)
    """,
)

pub const ended_batch_is_final =
  db_rules.on_update("ended_batch_is_final", "batch", "not (old.is_settled or old.is_withdrawn)")

pub const reference_is_final = db_rules.on_update(
  "reference_is_final",
  "batch",
  "old.reference is null or new.reference = old.reference",
)

pub const withdrawn_batch_is_kept =
  db_rules.on_delete("withdrawn_batch_is_kept", "batch", "not old.is_withdrawn")

pub const rejection_is_final = db_rules.on_update("rejection_is_final", "rejection", "false")

pub const rejection_is_kept = db_rules.on_delete("rejection_is_kept", "rejection", "false")
