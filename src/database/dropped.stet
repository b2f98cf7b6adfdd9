// None of these rules holds today. Each was added by a step in database.stet and dropped by a later
// one. They're kept because a step that has run can't be edited or removed. The comment on each
// names the rule in rules.stet that took its place.
import server/db_rules

// Now reference_is_only_failed_or_withdrawn.
pub const failure_is_final =
  db_rules.on_update("failure_is_final", "reference", "old.has_passed and not new.has_passed")

// Now charge_is_only_credited.
pub const charge_is_final = db_rules.on_update("charge_is_final", "charge", "false")

// Now run_is_only_withdrawn.
pub const run_is_final = db_rules.on_update("run_is_final", "run", "false")

// Now accepted_is_between_counted_passes.
pub const accepted_is_between_passes = db_rules.on_update(
  "accepted_is_between_passes",
  "point",
  """
    new.reading_id is null or exists (
      select 1 from reading join run on run.id = reading.run_id
      where reading.id = new.reading_id
        and (select has_passed from reference where reference.ran_at < run.ran_at
          order by reference.ran_at desc limit 1)
        and (select has_passed from reference where reference.ran_at > run.ran_at
          order by reference.ran_at limit 1))
    """,
)

// Now status_fits_charges_and_runs.
pub const accepted_is_charged = db_rules.on_update(
  "accepted_is_charged",
  "point",
  "new.reading_id is null or exists (select 1 from charge where point_id = new.id)",
)

// Now status_fits_charges_and_runs.
pub const tried_stays_tried = db_rules.on_update(
  "tried_stays_tried",
  "point",
  "new.status <> 'not_run' or old.status = 'not_run'",
)

// Now reference_is_judged_or_rejected.
pub const reference_meets_its_standard = db_rules.on_insert(
  "reference_meets_its_standard",
  "reference",
  """
    new.has_passed = (
      select abs(new.lift - lift) <= lift_limit
        and abs(new.drag - drag) <= drag_limit
        and abs(new.moment - moment) <= moment_limit
      from standard where id = new.standard_id)
    """,
)

// Now standard_starts_after_counted_references.
pub const standard_starts_after_references = db_rules.on_insert(
  "standard_starts_after_references",
  "standard",
  "new.starts_at is not null and not exists (select 1 from reference where ran_at >= new.starts_at)",
)

// Now new_reference_leaves_sound_results.
pub const failure_reopens_its_points =
  db_rules.on_insert("failure_reopens_its_points", "reference", no_result_on_a_failure)

// Now changed_reference_leaves_sound_results.
pub const rejection_reopens_its_points =
  db_rules.on_update("rejection_reopens_its_points", "reference", no_result_on_a_failure)

// Only the two dropped rules above use this.
const no_result_on_a_failure: Literal = """
  new.has_passed or not exists (
    select 1 from run
      join reading on reading.run_id = run.id
      join point on point.id = reading.point_id and point.reading_id = reading.id
    where run.ran_at > coalesce(
        (select max(reference.ran_at) from reference where reference.ran_at < new.ran_at), '-infinity')
      and run.ran_at < coalesce(
        (select min(reference.ran_at) from reference where reference.ran_at > new.ran_at), 'infinity'))
  """
