// Every rule that the database enforces today, by table. They're checked at each commit, and share
// nothing with the code that decides.
//
// Each is a step in database.stet that has run, so never edit one. To change a rule, write a new
// one here, add steps for it and to drop the old one, and move the old one to dropped.stet.
// Constraints are written in their tables' own steps, so each section here only names those that
// hold.
import server/db_rules

// ## Accounts

// Constraint: admin_token_is_setting.

// ## Standards

pub const standard_is_final = db_rules.on_update("standard_is_final", "standard", "false")

// With reference_has_its_days_standard, this keeps each new reference with the standard of its day,
// whichever is added first.
pub const standard_starts_after_counted_references = db_rules.on_insert(
  "standard_starts_after_counted_references",
  "standard",
  """
    new.starts_at is not null
      and not exists (select 1 from reference where not is_withdrawn and ran_at >= new.starts_at)
    """,
)

// ## References

// Constraints: rejected_has_failed, reference_withdrawal_is_whole, and reference_ran_at_key, by
// which no two that count have the same time.

pub const reference_has_its_days_standard = db_rules.on_insert(
  "reference_has_its_days_standard",
  "reference",
  """
    new.standard_id = coalesce(
      (select max(id) from standard where coalesce(starts_at, '-infinity') <= new.ran_at),
      (select min(id) from standard))
    """,
)

// A reference may arrive rejected, and has then failed whatever it measured.
pub const reference_is_judged_or_rejected = db_rules.on_insert(
  "reference_is_judged_or_rejected",
  "reference",
  """
    (new.rejected_by is null) = (new.rejected_because is null)
      and new.has_passed = (
        select new.rejected_by is null
          and abs(new.lift - lift) <= lift_limit
          and abs(new.drag - drag) <= drag_limit
          and abs(new.moment - moment) <= moment_limit
        from standard where id = new.standard_id)
    """,
)

pub const reference_names_its_uploader = db_rules.on_insert(
  "reference_names_its_uploader",
  "reference",
  """
    new.uploaded_at is not null
      and exists (select 1 from account where id = new.uploaded_by and role in ('operator', 'admin'))
    """,
)

pub const reference_is_only_failed_or_withdrawn = db_rules.on_update(
  "reference_is_only_failed_or_withdrawn",
  "reference",
  """
    not old.is_withdrawn and case
      when not new.is_withdrawn then old.has_passed and not new.has_passed
      else (new.has_passed, new.rejected_by, new.rejected_because)
        is not distinct from (old.has_passed, old.rejected_by, old.rejected_because)
    end
    """,
)

pub const failure_is_withdrawn_by_admin = db_rules.on_update(
  "failure_is_withdrawn_by_admin",
  "reference",
  """
    not new.is_withdrawn or new.has_passed
      or exists (select 1 from account where id = new.withdrawn_by and role = 'admin')
    """,
)

pub const reference_keeps_its_loads = db_rules.on_update(
  "reference_keeps_its_loads",
  "reference",
  """
    (new.ran_at, new.standard_id, new.lift, new.drag, new.moment)
      = (old.ran_at, old.standard_id, old.lift, old.drag, old.moment)
    """,
)

pub const reference_keeps_its_uploader = db_rules.on_update(
  "reference_keeps_its_uploader",
  "reference",
  "(new.uploaded_by, new.uploaded_at) is not distinct from (old.uploaded_by, old.uploaded_at)",
)

pub const reference_is_kept = db_rules.on_delete("reference_is_kept", "reference", "false")

pub const new_reference_leaves_sound_results =
  db_rules.on_insert("new_reference_leaves_sound_results", "reference", no_unsound_result_nearby)

pub const changed_reference_leaves_sound_results = db_rules.on_update(
  "changed_reference_leaves_sound_results",
  "reference",
  no_unsound_result_nearby,
)

// If this reference has failed or been withdrawn, each result from a run between its neighbors
// still has a pass on both sides. The two rules above use this, so never edit it.
const no_unsound_result_nearby: Literal = """
  (new.has_passed and not new.is_withdrawn) or not exists (
    select 1 from run
      join reading on reading.run_id = run.id
      join point on point.id = reading.point_id and point.reading_id = reading.id
    where not run.is_withdrawn
      and run.ran_at > coalesce(
        (select max(reference.ran_at) from reference
          where not reference.is_withdrawn and reference.ran_at < new.ran_at), '-infinity')
      and run.ran_at < coalesce(
        (select min(reference.ran_at) from reference
          where not reference.is_withdrawn and reference.ran_at > new.ran_at), 'infinity')
      and ((select has_passed from reference
          where not reference.is_withdrawn and reference.ran_at < run.ran_at
          order by reference.ran_at desc limit 1)
        and (select has_passed from reference
          where not reference.is_withdrawn and reference.ran_at > run.ran_at
          order by reference.ran_at limit 1)) is not true)
  """

// ## Orders

pub const order_is_final = db_rules.on_update("order_is_final", "test_order", "false")

// ## Runs and their readings

// Constraints: matched_has_fit, run_withdrawal_is_whole, and run_ran_at_key, by which no two runs
// that count have the same time.

pub const run_is_only_withdrawn = db_rules.on_update(
  "run_is_only_withdrawn",
  "run",
  """
    not old.is_withdrawn and new.is_withdrawn
      and (new.id, new.order_id, new.configuration, new.ran_at, new.reading_count)
        = (old.id, old.order_id, old.configuration, old.ran_at, old.reading_count)
    """,
)

pub const withdrawn_run_gives_no_result = db_rules.on_update(
  "withdrawn_run_gives_no_result",
  "run",
  """
    not exists (
      select 1 from reading
        join point on point.id = reading.point_id and point.reading_id = reading.id
      where reading.run_id = new.id)
    """,
)

// Like an order, a reading stays as it was sent, so the rules on points needn't watch it.
pub const reading_is_final = db_rules.on_update("reading_is_final", "reading", "false")

pub const reading_is_kept = db_rules.on_delete("reading_is_kept", "reading", "false")

// ## Points

// Constraints: requested_once, status_is_known, accepted_has_reading and reading_is_of_point.

// A point is accepted only by an update, which the next three rules check against what was
// measured.
pub const point_starts_not_run =
  db_rules.on_insert("point_starts_not_run", "point", "new.status = 'not_run'")

pub const accepted_is_within_tolerance = db_rules.on_update(
  "accepted_is_within_tolerance",
  "point",
  """
    new.reading_id is null or exists (
      select 1 from reading
        join run on run.id = reading.run_id
        join test_order on test_order.id = run.order_id
      where reading.id = new.reading_id
        and run.configuration = new.configuration
        and abs(reading.speed - new.speed) <= test_order.speed_tolerance
        and abs(reading.angle - new.angle) <= test_order.angle_tolerance)
    """,
)

// Readings that are off the scale are stored too, but none may be a point's result.
pub const accepted_is_on_scale = db_rules.on_update(
  "accepted_is_on_scale",
  "point",
  """
    new.reading_id is null or exists (
      select 1 from reading
      where id = new.reading_id and greatest(abs(lift), abs(drag), abs(moment)) <= 1000)
    """,
)

pub const accepted_is_between_counted_passes = db_rules.on_update(
  "accepted_is_between_counted_passes",
  "point",
  """
    new.reading_id is null or exists (
      select 1 from reading join run on run.id = reading.run_id
      where reading.id = new.reading_id and not run.is_withdrawn
        and (select has_passed from reference
          where not reference.is_withdrawn and reference.ran_at < run.ran_at
          order by reference.ran_at desc limit 1)
        and (select has_passed from reference
          where not reference.is_withdrawn and reference.ran_at > run.ran_at
          order by reference.ran_at limit 1))
    """,
)

// An accepted point is paid for. One that's not_run isn't, and has no attempt that counts. These
// are one rule, since each that has a subquery slows the saving of every point.
pub const status_fits_charges_and_runs = db_rules.on_update(
  "status_fits_charges_and_runs",
  "point",
  """
    case new.status
      when 'accepted' then
        exists (select 1 from charge where point_id = new.id and credited_at is null)
      when 'not_run' then
        not exists (select 1 from charge where point_id = new.id and credited_at is null)
          and not exists (
            select 1 from reading join run on run.id = reading.run_id
            where reading.point_id = new.id and not run.is_withdrawn)
      else true
    end
    """,
)

pub const point_keeps_its_target = db_rules.on_update(
  "point_keeps_its_target",
  "point",
  """
    (new.id, new.order_id, new.configuration, new.speed, new.angle)
      = (old.id, old.order_id, old.configuration, old.speed, old.angle)
    """,
)

pub const point_is_kept = db_rules.on_delete("point_is_kept", "point", "false")

// ## Charges

// Constraint: billed_once, by which all but one of a point's charges have to have been credited.

pub const charge_is_earned = db_rules.on_insert(
  "charge_is_earned",
  "charge",
  """
    exists (select 1 from point where id = new.point_id and status = 'accepted')
      and exists (select 1 from test_order where id = new.order_id and point_price = new.amount)
    """,
)

pub const charge_starts_uncredited =
  db_rules.on_insert("charge_starts_uncredited", "charge", "new.credited_at is null")

pub const charge_is_only_credited = db_rules.on_update(
  "charge_is_only_credited",
  "charge",
  """
    old.credited_at is null and new.credited_at is not null
      and (new.point_id, new.order_id, new.amount, new.billed_at)
        = (old.point_id, old.order_id, old.amount, old.billed_at)
    """,
)

// A credit has the time of the withdrawal that earned it.
pub const credit_is_earned = db_rules.on_update(
  "credit_is_earned",
  "charge",
  """
    exists (select 1 from point where id = new.point_id and status <> 'accepted')
      and (exists (select 1 from run where withdrawn_at = new.credited_at)
        or exists (select 1 from reference where withdrawn_at = new.credited_at))
    """,
)

pub const charge_is_kept = db_rules.on_delete("charge_is_kept", "charge", "false")
