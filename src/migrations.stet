// The SQL of this program's own migrations, in the order that they run. Never edit one that has
// run. src/database.stet lists them, and says what's in force once they all have.
import server/db

pub const create_partner = db.step(
  "create_partner",
  "create table partner (id bigserial primary key, name text not null unique)",
)

pub const create_batch = db.step(
  "create_batch",
  """
    create table batch (
      id bigserial primary key,
      partner_id bigint not null references partner,
      name text not null,
      payment_count bigint not null default 0,
      total_cents bigint not null default 0,
      last_number bigint not null default 0,
      is_sealed boolean not null default false,
      unique (partner_id, id))
    """,
)

pub const create_payment = db.step(
  "create_payment",
  """
    create table payment (
      partner_id bigint not null,
      batch_id bigint not null,
      number bigint not null,
      payee text not null check (octet_length(payee) between 1 and 100),
      amount_cents bigint not null,
      value_date date not null check (value_date between '0001-01-01' and '9999-12-31'),
      primary key (partner_id, batch_id, number),
      foreign key (partner_id, batch_id) references batch (partner_id, id))
    """,
)

// The version is random and not a count, so that none is used again after a backup is restored.
pub const add_payments_version = db.step(
  "add_payments_version",
  """
    alter table batch add column payments_version uuid not null default gen_random_uuid();
    create function renew_payments_version() returns trigger language plpgsql as $$
      begin
        update batch set payments_version = gen_random_uuid()
          where id in (select batch_id from changed);
        return null;
      end $$;
    create trigger payment_added after insert on payment referencing new table as changed
      execute function renew_payments_version();
    create trigger payment_removed after delete on payment referencing old table as changed
      execute function renew_payments_version();
    create trigger payment_changed_from after update on payment referencing old table as changed
      execute function renew_payments_version();
    create trigger payment_changed_to after update on payment referencing new table as changed
      execute function renew_payments_version()
    """,
)

pub const create_partner_key = db.step(
  "create_partner_key",
  """
    create table partner_key (
      key_id text primary key,
      partner_id bigint not null references partner)
    """,
)

// A truncate fires none of the triggers above, and even an earlier snapshot then finds no rows.
// One of batch or partner has to include payment, so this refuses those too.
pub const refuse_payment_truncate = db.step(
  "refuse_payment_truncate",
  """
    create function refuse_truncate() returns trigger language plpgsql as $$
      begin
        raise '% cannot be truncated', tg_table_name using hint = 'Use delete.';
      end $$;
    create trigger payment_truncated before truncate on payment
      execute function refuse_truncate()
    """,
).ignorable()

// No program chooses a version, so none can bring an old one back. And the renewal has to find
// the real batch table, even in a session that has a temporary one of that name.
pub const protect_payments_version = db.step(
  "protect_payments_version",
  """
    create function choose_payments_version() returns trigger language plpgsql as $$
      begin
        new.payments_version = gen_random_uuid();
        return new;
      end $$;
    create trigger payments_version_set before update on batch for each row
      when (new.payments_version <> old.payments_version)
      execute function choose_payments_version();
    select set_config('search_path', current_setting('search_path') || ', pg_temp', true);
    alter function renew_payments_version() set search_path from current
    """,
).ignorable()

// A transaction commits only if it moves each batch's count and total exactly as it moves its
// payments. So a batch that adds up always will. One that was damaged earlier is mended by a
// transaction that leaves it adding up, and only that takes a recount.
//
// Each write adds entries to `movement`: positive for a payment, and negative for what the batch's
// own row says. The commit takes them out again, and they have to cancel. Recounting the batch at
// every edit made a correction to the largest 15 times as slow.
pub const add_up_at_commit = db.step(
  "add_up_at_commit",
  """
    select set_config('search_path', current_setting('search_path') || ', pg_temp', true);
    create table movement (
      batch_id bigint not null, payments numeric not null, cents numeric not null);
    create index on movement (batch_id);

    create function move_payments() returns trigger language plpgsql
      set search_path from current as $$
      declare direction int = tg_argv[0];
      begin
        insert into movement
          select batch_id, direction * count(*), direction * sum(amount_cents)
          from changed group by batch_id;
        return null;
      end $$;
    create trigger move_added after insert on payment referencing new table as changed
      execute function move_payments(1);
    create trigger move_removed after delete on payment referencing old table as changed
      execute function move_payments('-1');
    create trigger move_changed_from after update on payment referencing old table as changed
      execute function move_payments('-1');
    create trigger move_changed_to after update on payment referencing new table as changed
      execute function move_payments(1);

    create function move_batch() returns trigger language plpgsql
      set search_path from current as $$
      begin
        insert into movement
          select old.id, old.payment_count, old.total_cents where tg_op <> 'INSERT'
          union all
          select new.id, -new.payment_count::numeric, -new.total_cents::numeric
            where tg_op <> 'DELETE';
        return null;
      end $$;
    create trigger move_batch
      after insert or delete or update of id, payment_count, total_cents on batch
      for each row execute function move_batch();

    create function check_movements() returns trigger language plpgsql
      set search_path from current as $$
      declare is_uneven boolean;
      begin
        with taken as (delete from movement where batch_id = new.batch_id returning *)
          select sum(payments) <> 0 or sum(cents) <> 0 into is_uneven from taken;
        if is_uneven then
          perform from batch where id = new.batch_id and (payment_count, total_cents) <> (
            select count(*), coalesce(sum(amount_cents), 0) from payment
            where partner_id = batch.partner_id and batch_id = batch.id);
          if found then
            raise 'the payments of batch % would not add up to its count and total', new.batch_id;
          end if;
        end if;
        return null;
      end $$;
    create constraint trigger batch_adds_up after insert on movement initially deferred
      for each row execute function check_movements()
    """,
).ignorable()

// The routes number new payments from a batch's `last_number`. So whichever program writes, that
// rises to the highest number that the batch has had, and never falls.
pub const keep_last_number = db.step(
  "keep_last_number",
  """
    select set_config('search_path', current_setting('search_path') || ', pg_temp', true);
    create function hold_last_number() returns trigger language plpgsql as $$
      begin
        new.last_number = old.last_number;
        return new;
      end $$;
    create trigger last_number_lowered before update on batch for each row
      when (new.last_number < old.last_number) execute function hold_last_number();

    create function raise_last_number() returns trigger language plpgsql
      set search_path from current as $$
      begin
        update batch set last_number = highest
          from (select batch_id, max(number) as highest from changed group by batch_id) used
          where id = batch_id and last_number < highest;
        return null;
      end $$;
    create trigger number_added after insert on payment referencing new table as changed
      execute function raise_last_number();
    create trigger number_changed after update on payment referencing new table as changed
      execute function raise_last_number();

    update batch
      set last_number = (
        select max(number) from payment where partner_id = batch.partner_id and batch_id = batch.id)
      where not is_sealed and exists (
        select from payment
        where partner_id = batch.partner_id and batch_id = batch.id and number > last_number)
    """,
).ignorable()

// Batches that are sealed already get no hash, since their rows may have changed by now.
pub const add_sealed_sha256 = db.step(
  "add_sealed_sha256",
  """
    alter table batch add column sealed_sha256 text
      constraint open_batch_has_no_hash check (is_sealed or sealed_sha256 is null)
    """,
)

// A batch's state follows from these and `is_sealed`, so one that another program seals is
// sealed. An older build would offer a withdrawn batch's file, so it mustn't start.
pub const add_steps_after_seal = db.step(
  "add_steps_after_seal",
  """
    alter table batch
      add column reference text check (char_length(reference) between 1 and 100),
      add column rejected_count bigint not null default 0,
      add column rejected_total_cents bigint not null default 0,
      add column is_settled boolean not null default false,
      add column is_withdrawn boolean not null default false,
      add constraint taken_batch_is_sealed_and_not_withdrawn
        check (reference is null or (is_sealed and not is_withdrawn)),
      add constraint only_taken_batch_goes_on check (
        reference is not null
        or (rejected_count = 0 and rejected_total_cents = 0 and not is_settled))
    """,
).block_rollback()

// A rejection is a copy of the record at that position in a taken batch's file, so it's listed and
// added up without a join. Adding one updates its batch's row. That waits for other writers, is
// refused if the batch is settled, and has the commit recount the rejected figures.
//
// The check is planned afresh each time, since a plan from when there were few payments would read
// them all for each row.
pub const create_rejection = db.step(
  "create_rejection",
  """
    select set_config('search_path', current_setting('search_path') || ', pg_temp', true);
    create table rejection (
      partner_id bigint not null,
      batch_id bigint not null,
      position bigint not null,
      number bigint not null,
      payee text not null,
      amount_cents bigint not null,
      value_date date not null,
      reason text not null check (char_length(reason) between 1 and 100),
      primary key (partner_id, batch_id, position),
      foreign key (partner_id, batch_id) references batch (partner_id, id));
    create trigger rejection_truncated before truncate on rejection
      execute function refuse_truncate();

    create function check_new_rejections() returns trigger language plpgsql
      set search_path from current set plan_cache_mode = force_custom_plan as $$
      declare touched batch; numbers bigint[];
      begin
        for touched in
          update batch set rejected_count = rejected_count
          where id in (select batch_id from changed) returning *
        loop
          numbers = array(
            select number from payment
            where partner_id = touched.partner_id and batch_id = touched.id order by number);
          if touched.reference is null or exists (
            select from changed
            where batch_id = touched.id and (number, payee, amount_cents, value_date) is distinct from (
              select (number, payee, amount_cents, value_date) from payment
              where partner_id = touched.partner_id and batch_id = touched.id
                and number = numbers[changed.position]))
          then
            raise 'batch % is not taken, or has no such record to reject', touched.id;
          end if;
        end loop;
        return null;
      end $$;
    create trigger rejection_added after insert on rejection referencing new table as changed
      execute function check_new_rejections();

    create function recount_rejections() returns trigger language plpgsql
      set search_path from current as $$
      begin
        perform from batch where id = new.id and (rejected_count, rejected_total_cents) <> (
          select count(*), coalesce(sum(amount_cents), 0) from rejection
          where partner_id = batch.partner_id and batch_id = batch.id);
        if found then
          raise 'the rejections of batch % would not add up to its rejected figures', new.id;
        end if;
        return null;
      end $$;
    create constraint trigger rejections_add_up
      after insert or update of rejected_count, rejected_total_cents, is_settled on batch
      initially deferred for each row when (new.reference is not null)
      execute function recount_rejections()
    """,
)

// Each trigger says when a write is refused. Each write to a payment updates its batch's version,
// so these cover payments too. The quota is edits.max_payments, and a batch that's already over it
// may shrink.
pub const guard_batches = db.step(
  "guard_batches",
  """
    create function refuse_write() returns trigger language plpgsql as $$
      begin
        raise 'that would break the rule %', tg_name;
      end $$;

    create trigger batch_starts_within_quota after insert on batch for each row
      when (new.payment_count > 100000)
      execute function refuse_write();
    create trigger batch_stays_within_quota after update on batch for each row
      when (new.payment_count > 100000 and new.payment_count > old.payment_count)
      execute function refuse_write();

    create trigger sealed_contents_are_final after update on batch for each row
      when (old.is_sealed and (
        not new.is_sealed
        or new.id <> old.id
        or new.partner_id <> old.partner_id
        or new.name <> old.name
        or new.payment_count <> old.payment_count
        or new.total_cents <> old.total_cents
        or new.last_number <> old.last_number
        or new.payments_version <> old.payments_version
        or new.sealed_sha256 is distinct from old.sealed_sha256))
      execute function refuse_write();
    create trigger reference_is_final after update on batch for each row
      when (old.reference is not null and new.reference is distinct from old.reference)
      execute function refuse_write();
    create trigger ended_batch_is_final after update on batch for each row
      when (old.is_settled or old.is_withdrawn)
      execute function refuse_write();
    create trigger closed_batch_is_kept after delete on batch for each row
      when (old.is_sealed or old.is_withdrawn)
      execute function refuse_write()
    """,
).ignorable()

pub const guard_rejections = db.step(
  "guard_rejections",
  """
    create trigger rejection_is_final after update or delete on rejection for each row
      execute function refuse_write()
    """,
).ignorable()

// A writer's own schema could have an operator or a function that's found before Postgres's.
pub const narrow_search_paths = db.step(
  "narrow_search_paths",
  """
    select set_config('search_path', quote_ident(current_schema()) || ', pg_temp', true);
    alter function renew_payments_version() set search_path from current;
    alter function choose_payments_version() set search_path from current;
    alter function move_payments() set search_path from current;
    alter function move_batch() set search_path from current;
    alter function check_movements() set search_path from current;
    alter function raise_last_number() set search_path from current;
    alter function check_new_rejections() set search_path from current;
    alter function recount_rejections() set search_path from current
    """,
).ignorable()
