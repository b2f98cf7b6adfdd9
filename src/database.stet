// The tables, and the rules that the database itself enforces.
import server/db
import server/db_rules
import server/idempotency_sql

pub type Migrations {}

// At startup the server runs any of these that it hasn't run before. To change a table, add a step
// at the end, and never edit one that has run.
pub Migrations is db.Schema {
  steps = [
    // This stops the server from starting on another app's database.
    db.app_id("cd016f9e9ed812fe"),
    idempotency_sql.create_table,
    db.step(
      "create_account",
      """
        create table account (
          id bigserial primary key,
          name text not null,
          role text not null,
          token_hash bytea unique);
        insert into account (name, role) values ('admin', 'admin')
        """,
    ),
    db.step(
      "create_reference",
      """
        create table standard (
          id bigserial primary key,
          lift numeric not null,
          drag numeric not null,
          moment numeric not null,
          lift_limit numeric not null,
          drag_limit numeric not null,
          moment_limit numeric not null);
        create table tunnel_log (ran_at timestamptz primary key);
        create table reference (
          id bigserial primary key,
          ran_at timestamptz not null unique references tunnel_log,
          standard_id bigint not null references standard,
          lift numeric not null,
          drag numeric not null,
          moment numeric not null,
          has_passed boolean not null)
        """,
    ),
    db.step(
      "create_order",
      """
        create table test_order (
          id bigserial primary key,
          owner_id bigint not null references account,
          title text not null,
          speed_tolerance numeric not null,
          angle_tolerance numeric not null,
          lines jsonb not null);
        create index order_by_owner on test_order (owner_id, id);
        create table point (
          id bigserial primary key,
          order_id bigint not null references test_order,
          configuration text not null,
          speed numeric not null,
          angle numeric not null,
          constraint requested_once unique (order_id, configuration, speed, angle))
        """,
    ),
    db.step(
      "create_run",
      """
        create table run (
          id bigserial primary key,
          order_id bigint not null references test_order,
          configuration text not null,
          ran_at timestamptz not null unique references tunnel_log,
          reading_count integer not null,
          unique (order_id, id));
        alter table point add unique (order_id, id);
        create index run_by_order on run (order_id, ran_at);
        create table reading (
          id bigserial primary key,
          order_id bigint not null references test_order,
          run_id bigint not null,
          speed numeric not null,
          angle numeric not null,
          lift numeric not null,
          drag numeric not null,
          moment numeric not null,
          point_id bigint,
          fit text,
          foreign key (order_id, run_id) references run (order_id, id),
          foreign key (order_id, point_id) references point (order_id, id),
          constraint matched_has_fit check ((point_id is null) = (fit is null)));
        create index reading_by_run on reading (run_id);
        create index reading_by_point on reading (point_id)
        """,
    ),
    db.step(
      "add_point_status",
      """
        alter table reading add unique (order_id, point_id, id);
        alter table point
          add status text not null default 'not_run',
          add reading_id bigint,
          add constraint accepted_has_reading check ((status = 'accepted') = (reading_id is not null)),
          add constraint reading_is_of_point foreign key (order_id, id, reading_id)
            references reading (order_id, point_id, id)
        """,
    ),
    db.step(
      "add_reference_rejection",
      """
        alter table reference
          add rejected_by bigint references account,
          add rejected_because text,
          add constraint rejected_has_failed check (rejected_by is null or not has_passed)
        """,
    ),
    db_rules.on_update("failure_is_final", "reference", "old.has_passed and not new.has_passed"),
    db.step(
      "create_charge",
      """
        alter table test_order add point_price numeric not null;
        create table charge (
          point_id bigint constraint billed_once primary key,
          order_id bigint not null references test_order,
          amount numeric not null,
          billed_at timestamptz not null default now(),
          foreign key (order_id, point_id) references point (order_id, id));
        create index charge_by_order on charge (order_id, point_id)
        """,
    ),
    db_rules.on_insert(
      "charge_is_earned",
      "charge",
      """
        exists (select 1 from point where id = new.point_id and status = 'accepted')
          and exists (select 1 from test_order where id = new.order_id and point_price = new.amount)
        """,
    ),
    db_rules.on_update("charge_is_final", "charge", "false"),
    db_rules.on_delete("charge_is_kept", "charge", "false"),
    db.step("index_point_status", "create index point_by_status on point (status)"),

    // What a point is accepted on stays as it was uploaded, so the rules below needn't watch it.
    db_rules.on_update("standard_is_final", "standard", "false"),
    db_rules.on_update("order_is_final", "test_order", "false"),
    db_rules.on_update("run_is_final", "run", "false"),
    db_rules.on_update("reading_is_final", "reading", "false"),
    db_rules.on_delete("reading_is_kept", "reading", "false"),
    db_rules.on_delete("point_is_kept", "point", "false"),
    db_rules.on_delete("reference_is_kept", "reference", "false"),
    db_rules.on_update(
      "point_keeps_its_target",
      "point",
      """
        (new.id, new.order_id, new.configuration, new.speed, new.angle)
          = (old.id, old.order_id, old.configuration, old.speed, old.angle)
        """,
    ),
    db_rules.on_update(
      "reference_keeps_its_loads",
      "reference",
      """
        (new.ran_at, new.standard_id, new.lift, new.drag, new.moment)
          = (old.ran_at, old.standard_id, old.lift, old.drag, old.moment)
        """,
    ),

    // A point is accepted only by an update, and only on good data. The rules work that out from
    // the measurements, and share nothing with the code that decides.
    db_rules.on_insert("point_starts_not_run", "point", "new.status = 'not_run'"),
    db_rules.on_update(
      "accepted_is_within_tolerance",
      "point",
      """
        new.reading_id is null or exists (
          select 1 from reading
            join run on run.id = reading.run_id
            join test_order on test_order.id = run.order_id
          where reading.id = new.reading_id
            and run.configuration = new.configuration
            and abs(reading.speed - new.speed) <= test_order.speed_tolerance
            and abs(reading.angle - new.angle) <= test_order.angle_tolerance)
        """,
    ),
    db_rules.on_update(
      "accepted_is_between_passes",
      "point",
      """
        new.reading_id is null or exists (
          select 1 from reading join run on run.id = reading.run_id
          where reading.id = new.reading_id
            and (select has_passed from reference where reference.ran_at < run.ran_at
              order by reference.ran_at desc limit 1)
            and (select has_passed from reference where reference.ran_at > run.ran_at
              order by reference.ran_at limit 1))
        """,
    ),
    db_rules.on_update(
      "accepted_is_charged",
      "point",
      "new.reading_id is null or exists (select 1 from charge where point_id = new.id)",
    ),
    db_rules.on_insert(
      "reference_meets_its_standard",
      "reference",
      """
        new.has_passed = (
          select abs(new.lift - lift) <= lift_limit
            and abs(new.drag - drag) <= drag_limit
            and abs(new.moment - moment) <= moment_limit
          from standard where id = new.standard_id)
        """,
    ),
    db_rules.on_insert("failure_reopens_its_points", "reference", no_result_on_a_failure),
    db_rules.on_update("rejection_reopens_its_points", "reference", no_result_on_a_failure),

    // No point gets a status that the lists don't know, or goes back to being a first attempt.
    db.step(
      "check_point_status",
      """
        alter table point add constraint status_is_known check (status in
          ('not_run', 'out_of_tolerance', 'no_reference_before', 'drifted', 'awaiting_reference', 'accepted'))
        """,
    ),
    db_rules.on_update(
      "tried_stays_tried",
      "point",
      "new.status <> 'not_run' or old.status = 'not_run'",
    ),

    // No index should begin with a point's status. While few points are accepted, Postgres would
    // use it for `charge_is_earned`, and read every accepted point for each charge.
    db.step(
      "index_unaccepted_points",
      """
        create index concurrently if not exists unaccepted_point
          on point (configuration, order_id, speed, angle) where reading_id is null
        """,
    ),
    db.step("drop_point_status_index", "drop index concurrently if exists point_by_status")
      .ignorable(),

    // Account 1 signs in by ADMIN_TOKEN alone, so changing that setting ends all access to it.
    db.step(
      "check_admin_token",
      """
        update account set token_hash = null where id = 1;
        alter table account add constraint admin_token_is_setting check (id <> 1 or token_hash is null)
        """,
    ),

    // It's null for the standards that were already stored, which have always been started.
    db.step("add_standard_start", "alter table standard add starts_at timestamptz"),

    // Together these keep each new reference with the standard of its day, whichever is added
    // first.
    db_rules.on_insert(
      "reference_has_its_days_standard",
      "reference",
      """
        new.standard_id = coalesce(
          (select max(id) from standard where coalesce(starts_at, '-infinity') <= new.ran_at),
          (select min(id) from standard))
        """,
    ),
    db_rules.on_insert(
      "standard_starts_after_references",
      "standard",
      "new.starts_at is not null and not exists (select 1 from reference where ran_at >= new.starts_at)",
    ),

    // Readings that are off the scale are stored too, but none may be a point's result.
    db_rules.on_update(
      "accepted_is_on_scale",
      "point",
      """
        new.reading_id is null or exists (
          select 1 from reading
          where id = new.reading_id and greatest(abs(lift), abs(drag), abs(moment)) <= 1000)
        """,
    ),

    // What's withdrawn keeps its row and its time, which another upload may then take. An older
    // build would go on counting it, so it must not start.
    db.step("add_free_times", "alter table tunnel_log add is_free boolean not null default false")
      .block_rollback(),

    // Statements test `is_withdrawn`. Until it has statistics, Postgres expects almost no row to
    // pass `withdrawn_at is null`, and would read every run or reference for each point.
    db.step(
      "add_run_withdrawal",
      """
        alter table run
          add is_withdrawn boolean not null default false,
          add withdrawn_by bigint references account,
          add withdrawn_because text,
          add withdrawn_at timestamptz,
          add constraint run_withdrawal_is_whole
            check (num_nonnulls(withdrawn_by, withdrawn_because, withdrawn_at) = 3 * is_withdrawn::int),
          drop constraint run_ran_at_key;
        create unique index run_ran_at_key on run (ran_at) where not is_withdrawn
        """,
    ),

    // From here on, a step that drops a rule follows the one that takes its place.
    db_rules.on_update(
      "run_is_only_withdrawn",
      "run",
      """
        not old.is_withdrawn and new.is_withdrawn
          and (new.id, new.order_id, new.configuration, new.ran_at, new.reading_count)
            = (old.id, old.order_id, old.configuration, old.ran_at, old.reading_count)
        """,
    ),
    db_rules.drop("run_is_final"),
    db_rules.on_update(
      "withdrawn_run_gives_no_result",
      "run",
      """
        not exists (
          select 1 from reading
            join point on point.id = reading.point_id and point.reading_id = reading.id
          where reading.run_id = new.id)
        """,
    ),

    // A point may have many charges, as long as all but one have been credited.
    db.step(
      "add_charge_credit",
      """
        alter table charge
          add credited_at timestamptz,
          drop constraint billed_once;
        create unique index billed_once on charge (point_id) where credited_at is null;
        alter table charge add primary key (point_id, billed_at)
        """,
    ),
    db_rules.on_update(
      "charge_is_only_credited",
      "charge",
      """
        old.credited_at is null and new.credited_at is not null
          and (new.point_id, new.order_id, new.amount, new.billed_at)
            = (old.point_id, old.order_id, old.amount, old.billed_at)
        """,
    ),
    db_rules.drop("charge_is_final"),
    db_rules.on_insert("charge_starts_uncredited", "charge", "new.credited_at is null"),

    // An accepted point is paid for. One that's not_run isn't, and has no attempt that counts.
    // These are one rule, since each that has a subquery slows the saving of every point.
    db_rules.on_update(
      "status_fits_charges_and_runs",
      "point",
      """
        case new.status
          when 'accepted' then
            exists (select 1 from charge where point_id = new.id and credited_at is null)
          when 'not_run' then
            not exists (select 1 from charge where point_id = new.id and credited_at is null)
              and not exists (
                select 1 from reading join run on run.id = reading.run_id
                where reading.point_id = new.id and not run.is_withdrawn)
          else true
        end
        """,
    ),
    db_rules.drop("accepted_is_charged"),
    db_rules.drop("tried_stays_tried"),
    db.step(
      "add_reference_withdrawal",
      """
        alter table reference
          add is_withdrawn boolean not null default false,
          add withdrawn_by bigint references account,
          add withdrawn_because text,
          add withdrawn_at timestamptz,
          add constraint reference_withdrawal_is_whole
            check (num_nonnulls(withdrawn_by, withdrawn_because, withdrawn_at) = 3 * is_withdrawn::int),
          drop constraint reference_ran_at_key;
        create unique index reference_ran_at_key on reference (ran_at) where not is_withdrawn;
        create index reference_by_time on reference (ran_at, id)
        """,
    ),
    db_rules.on_update(
      "reference_is_only_failed_or_withdrawn",
      "reference",
      """
        not old.is_withdrawn and case
          when not new.is_withdrawn then old.has_passed and not new.has_passed
          else (new.has_passed, new.rejected_by, new.rejected_because)
            is not distinct from (old.has_passed, old.rejected_by, old.rejected_because)
        end
        """,
    ),
    db_rules.drop("failure_is_final"),
    db_rules.on_update(
      "failure_is_withdrawn_by_admin",
      "reference",
      """
        not new.is_withdrawn or new.has_passed
          or exists (select 1 from account where id = new.withdrawn_by and role = 'admin')
        """,
    ),

    // These are the earlier rules on references, with whatever is withdrawn left out.
    db_rules.on_update(
      "accepted_is_between_counted_passes",
      "point",
      """
        new.reading_id is null or exists (
          select 1 from reading join run on run.id = reading.run_id
          where reading.id = new.reading_id and not run.is_withdrawn
            and (select has_passed from reference
              where not reference.is_withdrawn and reference.ran_at < run.ran_at
              order by reference.ran_at desc limit 1)
            and (select has_passed from reference
              where not reference.is_withdrawn and reference.ran_at > run.ran_at
              order by reference.ran_at limit 1))
        """,
    ),
    db_rules.drop("accepted_is_between_passes"),
    db_rules.on_insert("new_reference_leaves_sound_results", "reference", no_unsound_result_nearby),
    db_rules.drop("failure_reopens_its_points"),
    db_rules.on_update(
      "changed_reference_leaves_sound_results",
      "reference",
      no_unsound_result_nearby,
    ),
    db_rules.drop("rejection_reopens_its_points"),
    db_rules.on_insert(
      "standard_starts_after_counted_references",
      "standard",
      """
        new.starts_at is not null
          and not exists (select 1 from reference where not is_withdrawn and ran_at >= new.starts_at)
        """,
    ),
    db_rules.drop("standard_starts_after_references"),

    // A credit has the time of the withdrawal that earned it.
    db.step(
      "index_withdrawals",
      """
        create index run_by_withdrawal on run (withdrawn_at) where withdrawn_at is not null;
        create index reference_by_withdrawal on reference (withdrawn_at) where withdrawn_at is not null
        """,
    ),
    db_rules.on_update(
      "credit_is_earned",
      "charge",
      """
        exists (select 1 from point where id = new.point_id and status <> 'accepted')
          and (exists (select 1 from run where withdrawn_at = new.credited_at)
            or exists (select 1 from reference where withdrawn_at = new.credited_at))
        """,
    ),

    // A reference may arrive rejected, and has then failed whatever it measured.
    db_rules.on_insert(
      "reference_is_judged_or_rejected",
      "reference",
      """
        (new.rejected_by is null) = (new.rejected_because is null)
          and new.has_passed = (
            select new.rejected_by is null
              and abs(new.lift - lift) <= lift_limit
              and abs(new.drag - drag) <= drag_limit
              and abs(new.moment - moment) <= moment_limit
            from standard where id = new.standard_id)
        """,
    ),
    db_rules.drop("reference_meets_its_standard"),

    // These are null for the references that were already stored. An older build would leave them
    // out of new ones, so it must not start.
    db.step(
      "add_reference_upload",
      "alter table reference add uploaded_by bigint references account, add uploaded_at timestamptz",
    ).block_rollback(),
    db_rules.on_insert(
      "reference_names_its_uploader",
      "reference",
      """
        new.uploaded_at is not null
          and exists (select 1 from account where id = new.uploaded_by and role in ('operator', 'admin'))
        """,
    ),
    db_rules.on_update(
      "reference_keeps_its_uploader",
      "reference",
      "(new.uploaded_by, new.uploaded_at) is not distinct from (old.uploaded_by, old.uploaded_at)",
    ),
  ]
}

// If this reference has failed, no result comes from a run between it and its neighbors. Steps that
// have run use this, so never edit it.
const no_result_on_a_failure: Literal = """
  new.has_passed or not exists (
    select 1 from run
      join reading on reading.run_id = run.id
      join point on point.id = reading.point_id and point.reading_id = reading.id
    where run.ran_at > coalesce(
        (select max(reference.ran_at) from reference where reference.ran_at < new.ran_at), '-infinity')
      and run.ran_at < coalesce(
        (select min(reference.ran_at) from reference where reference.ran_at > new.ran_at), 'infinity'))
  """

// If this reference has failed or been withdrawn, each result from a run between its neighbors
// still has a pass on both sides. Steps that have run use this, so never edit it.
const no_unsound_result_nearby: Literal = """
  (new.has_passed and not new.is_withdrawn) or not exists (
    select 1 from run
      join reading on reading.run_id = run.id
      join point on point.id = reading.point_id and point.reading_id = reading.id
    where not run.is_withdrawn
      and run.ran_at > coalesce(
        (select max(reference.ran_at) from reference
          where not reference.is_withdrawn and reference.ran_at < new.ran_at), '-infinity')
      and run.ran_at < coalesce(
        (select min(reference.ran_at) from reference
          where not reference.is_withdrawn and reference.ran_at > new.ran_at), 'infinity')
      and ((select has_passed from reference
          where not reference.is_withdrawn and reference.ran_at < run.ran_at
          order by reference.ran_at desc limit 1)
        and (select has_passed from reference
          where not reference.is_withdrawn and reference.ran_at > run.ran_at
          order by reference.ran_at limit 1)) is not true)
  """
