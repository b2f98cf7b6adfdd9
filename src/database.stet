// The steps that have built the database, oldest first. This is a history, so a later step may undo
// part of an earlier one. For the rules that hold today, read database/rules.stet. Those in
// database/dropped.stet no longer do.
import server/db
import server/db_rules
import server/idempotency_sql
import ./database/dropped
import ./database/rules

pub type Migrations {}

// At startup the server runs any of these that it hasn't run before. To change a table, add a step
// at the end, and never edit one that has run. A step that drops a rule follows the one that takes
// its place.
pub Migrations is db.Schema {
  steps = [
    // This stops the server from starting on another app's database.
    db.app_id("cd016f9e9ed812fe"),
    idempotency_sql.create_table,
    db.step(
      "create_account",
      """
        create table account (
          id bigserial primary key,
          name text not null,
          role text not null,
          token_hash bytea unique);
        insert into account (name, role) values ('admin', 'admin')
        """,
    ),
    db.step(
      "create_reference",
      """
        create table standard (
          id bigserial primary key,
          lift numeric not null,
          drag numeric not null,
          moment numeric not null,
          lift_limit numeric not null,
          drag_limit numeric not null,
          moment_limit numeric not null);
        create table tunnel_log (ran_at timestamptz primary key);
        create table reference (
          id bigserial primary key,
          ran_at timestamptz not null unique references tunnel_log,
          standard_id bigint not null references standard,
          lift numeric not null,
          drag numeric not null,
          moment numeric not null,
          has_passed boolean not null)
        """,
    ),
    db.step(
      "create_order",
      """
        create table test_order (
          id bigserial primary key,
          owner_id bigint not null references account,
          title text not null,
          speed_tolerance numeric not null,
          angle_tolerance numeric not null,
          lines jsonb not null);
        create index order_by_owner on test_order (owner_id, id);
        create table point (
          id bigserial primary key,
          order_id bigint not null references test_order,
          configuration text not null,
          speed numeric not null,
          angle numeric not null,
          constraint requested_once unique (order_id, configuration, speed, angle))
        """,
    ),
    db.step(
      "create_run",
      """
        create table run (
          id bigserial primary key,
          order_id bigint not null references test_order,
          configuration text not null,
          ran_at timestamptz not null unique references tunnel_log,
          reading_count integer not null,
          unique (order_id, id));
        alter table point add unique (order_id, id);
        create index run_by_order on run (order_id, ran_at);
        create table reading (
          id bigserial primary key,
          order_id bigint not null references test_order,
          run_id bigint not null,
          speed numeric not null,
          angle numeric not null,
          lift numeric not null,
          drag numeric not null,
          moment numeric not null,
          point_id bigint,
          fit text,
          foreign key (order_id, run_id) references run (order_id, id),
          foreign key (order_id, point_id) references point (order_id, id),
          constraint matched_has_fit check ((point_id is null) = (fit is null)));
        create index reading_by_run on reading (run_id);
        create index reading_by_point on reading (point_id)
        """,
    ),
    db.step(
      "add_point_status",
      """
        alter table reading add unique (order_id, point_id, id);
        alter table point
          add status text not null default 'not_run',
          add reading_id bigint,
          add constraint accepted_has_reading check ((status = 'accepted') = (reading_id is not null)),
          add constraint reading_is_of_point foreign key (order_id, id, reading_id)
            references reading (order_id, point_id, id)
        """,
    ),
    db.step(
      "add_reference_rejection",
      """
        alter table reference
          add rejected_by bigint references account,
          add rejected_because text,
          add constraint rejected_has_failed check (rejected_by is null or not has_passed)
        """,
    ),
    dropped.failure_is_final,
    db.step(
      "create_charge",
      """
        alter table test_order add point_price numeric not null;
        create table charge (
          point_id bigint constraint billed_once primary key,
          order_id bigint not null references test_order,
          amount numeric not null,
          billed_at timestamptz not null default now(),
          foreign key (order_id, point_id) references point (order_id, id));
        create index charge_by_order on charge (order_id, point_id)
        """,
    ),
    rules.charge_is_earned,
    dropped.charge_is_final,
    rules.charge_is_kept,
    db.step("index_point_status", "create index point_by_status on point (status)"),

    rules.standard_is_final,
    rules.order_is_final,
    dropped.run_is_final,
    rules.reading_is_final,
    rules.reading_is_kept,
    rules.point_is_kept,
    rules.reference_is_kept,
    rules.point_keeps_its_target,
    rules.reference_keeps_its_loads,

    rules.point_starts_not_run,
    rules.accepted_is_within_tolerance,
    dropped.accepted_is_between_passes,
    dropped.accepted_is_charged,
    dropped.reference_meets_its_standard,
    dropped.failure_reopens_its_points,
    dropped.rejection_reopens_its_points,

    db.step(
      "check_point_status",
      """
        alter table point add constraint status_is_known check (status in
          ('not_run', 'out_of_tolerance', 'no_reference_before', 'drifted', 'awaiting_reference', 'accepted'))
        """,
    ),
    dropped.tried_stays_tried,

    // No index should begin with a point's status. While few points are accepted, Postgres would
    // use it for `charge_is_earned`, and read every accepted point for each charge.
    db.step(
      "index_unaccepted_points",
      """
        create index concurrently if not exists unaccepted_point
          on point (configuration, order_id, speed, angle) where reading_id is null
        """,
    ),
    db.step("drop_point_status_index", "drop index concurrently if exists point_by_status")
      .ignorable(),

    // Account 1 signs in by ADMIN_TOKEN alone, so changing that setting ends all access to it.
    db.step(
      "check_admin_token",
      """
        update account set token_hash = null where id = 1;
        alter table account add constraint admin_token_is_setting check (id <> 1 or token_hash is null)
        """,
    ),

    // It's null for the standards that were already stored, which have always been started.
    db.step("add_standard_start", "alter table standard add starts_at timestamptz"),

    rules.reference_has_its_days_standard,
    dropped.standard_starts_after_references,

    rules.accepted_is_on_scale,

    // What's withdrawn keeps its row and its time, which another upload may then take. An older
    // build would go on counting it, so it must not start.
    db.step("add_free_times", "alter table tunnel_log add is_free boolean not null default false")
      .block_rollback(),

    // Statements test `is_withdrawn`. Until it has statistics, Postgres expects almost no row to
    // pass `withdrawn_at is null`, and would read every run or reference for each point.
    db.step(
      "add_run_withdrawal",
      """
        alter table run
          add is_withdrawn boolean not null default false,
          add withdrawn_by bigint references account,
          add withdrawn_because text,
          add withdrawn_at timestamptz,
          add constraint run_withdrawal_is_whole
            check (num_nonnulls(withdrawn_by, withdrawn_because, withdrawn_at) = 3 * is_withdrawn::int),
          drop constraint run_ran_at_key;
        create unique index run_ran_at_key on run (ran_at) where not is_withdrawn
        """,
    ),

    rules.run_is_only_withdrawn,
    db_rules.drop("run_is_final"),
    rules.withdrawn_run_gives_no_result,

    // A point may have many charges, as long as all but one have been credited.
    db.step(
      "add_charge_credit",
      """
        alter table charge
          add credited_at timestamptz,
          drop constraint billed_once;
        create unique index billed_once on charge (point_id) where credited_at is null;
        alter table charge add primary key (point_id, billed_at)
        """,
    ),
    rules.charge_is_only_credited,
    db_rules.drop("charge_is_final"),
    rules.charge_starts_uncredited,

    rules.status_fits_charges_and_runs,
    db_rules.drop("accepted_is_charged"),
    db_rules.drop("tried_stays_tried"),
    db.step(
      "add_reference_withdrawal",
      """
        alter table reference
          add is_withdrawn boolean not null default false,
          add withdrawn_by bigint references account,
          add withdrawn_because text,
          add withdrawn_at timestamptz,
          add constraint reference_withdrawal_is_whole
            check (num_nonnulls(withdrawn_by, withdrawn_because, withdrawn_at) = 3 * is_withdrawn::int),
          drop constraint reference_ran_at_key;
        create unique index reference_ran_at_key on reference (ran_at) where not is_withdrawn;
        create index reference_by_time on reference (ran_at, id)
        """,
    ),
    rules.reference_is_only_failed_or_withdrawn,
    db_rules.drop("failure_is_final"),
    rules.failure_is_withdrawn_by_admin,

    rules.accepted_is_between_counted_passes,
    db_rules.drop("accepted_is_between_passes"),
    rules.new_reference_leaves_sound_results,
    db_rules.drop("failure_reopens_its_points"),
    rules.changed_reference_leaves_sound_results,
    db_rules.drop("rejection_reopens_its_points"),
    rules.standard_starts_after_counted_references,
    db_rules.drop("standard_starts_after_references"),

    // These are for credit_is_earned.
    db.step(
      "index_withdrawals",
      """
        create index run_by_withdrawal on run (withdrawn_at) where withdrawn_at is not null;
        create index reference_by_withdrawal on reference (withdrawn_at) where withdrawn_at is not null
        """,
    ),
    rules.credit_is_earned,

    rules.reference_is_judged_or_rejected,
    db_rules.drop("reference_meets_its_standard"),

    // These are null for the references that were already stored. An older build would leave them
    // out of new ones, so it must not start.
    db.step(
      "add_reference_upload",
      "alter table reference add uploaded_by bigint references account, add uploaded_at timestamptz",
    ).block_rollback(),
    rules.reference_names_its_uploader,
    rules.reference_keeps_its_uploader,
  ]
}
