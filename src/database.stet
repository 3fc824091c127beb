// The tables. The tests check every statement in the program against them.
import server/api_keys_sql
import server/cached
import server/db
import server/db_group
import server/db_rules
import server/idempotency_sql
import server/members_sql
import server/session_sql

pub type Migrations {}

// At startup the server runs any of these that it hasn't run before. To change a table, add a step
// at the end, and never edit one that has run.
pub Migrations is db.Schema {
  steps = [
    // Another app has another id, so neither starts on the other's database.
    db.app_id("69f1a5ab7e7dafd2"),
    idempotency_sql.create_table,
    members_sql.create_table,
    session_sql.create_table,
    db.step(
      "create_partner",
      "create table partner (id bigserial primary key, name text not null unique)",
    ),
    db.step(
      "create_batch",
      """
        create table batch (
          id bigserial primary key,
          partner_id bigint not null references partner,
          name text not null,
          payment_count bigint not null default 0,
          total_cents bigint not null default 0,
          last_number bigint not null default 0,
          is_sealed boolean not null default false,
          unique (partner_id, id))
        """,
    ),
    db_group.create_table,
    db.step(
      "create_payment",
      """
        create table payment (
          partner_id bigint not null,
          batch_id bigint not null,
          number bigint not null,
          payee text not null check (octet_length(payee) between 1 and 100),
          amount_cents bigint not null,
          value_date date not null check (value_date between '0001-01-01' and '9999-12-31'),
          primary key (partner_id, batch_id, number),
          foreign key (partner_id, batch_id) references batch (partner_id, id))
        """,
    ),
    cached.create_table,

    // The version is random and not a count, so that none is used again after a backup is restored.
    db.step(
      "add_payments_version",
      """
        alter table batch add column payments_version uuid not null default gen_random_uuid();
        create function renew_payments_version() returns trigger language plpgsql as $$
          begin
            update batch set payments_version = gen_random_uuid()
              where id in (select batch_id from changed);
            return null;
          end $$;
        create trigger payment_added after insert on payment referencing new table as changed
          execute function renew_payments_version();
        create trigger payment_removed after delete on payment referencing old table as changed
          execute function renew_payments_version();
        create trigger payment_changed_from after update on payment referencing old table as changed
          execute function renew_payments_version();
        create trigger payment_changed_to after update on payment referencing new table as changed
          execute function renew_payments_version()
        """,
    ),

    // Each write to a payment updates its batch's version, so the first of these covers payments
    // too.
    db_rules.on_update("sealed_batch_is_final", "batch", "not old.is_sealed"),
    db_rules.on_delete("sealed_batch_is_kept", "batch", "not old.is_sealed"),
    api_keys_sql.create_table,
    db.step(
      "create_partner_key",
      """
        create table partner_key (
          key_id text primary key,
          partner_id bigint not null references partner)
        """,
    ),

    // A truncate fires none of the triggers above, and even an earlier snapshot then finds no rows.
    // One of batch or partner has to include payment, so this refuses those too.
    db.step(
      "refuse_payment_truncate",
      """
        create function refuse_truncate() returns trigger language plpgsql as $$
          begin
            raise '% cannot be truncated', tg_table_name using hint = 'Use delete.';
          end $$;
        create trigger payment_truncated before truncate on payment
          execute function refuse_truncate()
        """,
    ).ignorable(),

    // No program chooses a version, so none can bring an old one back. And the renewal has to find
    // the real batch table, even in a session that has a temporary one of that name.
    db.step(
      "protect_payments_version",
      """
        create function choose_payments_version() returns trigger language plpgsql as $$
          begin
            new.payments_version = gen_random_uuid();
            return new;
          end $$;
        create trigger payments_version_set before update on batch for each row
          when (new.payments_version <> old.payments_version)
          execute function choose_payments_version();
        select set_config('search_path', current_setting('search_path') || ', pg_temp', true);
        alter function renew_payments_version() set search_path from current
        """,
    ).ignorable(),
  ]
}
