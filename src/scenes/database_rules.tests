// What the database itself refuses, whichever route or program writes to it.
import sql
import server/scenarios { TestClient }
import ../main { after_upgrade }
import ./support/replies { bill, entries, no_changes }
import ./support/requests {
  admin, loads, loads_with_one, loose, on_the_day, reference_at, reject, replace_reference, run_at,
  standard_from, withdraw_reference, withdraw_run,
}
import ./support/setups { with_order }
import ./support/stored { verdict_on }

with main

// References pass at 09:10 and 09:20, and fail at 09:30. Point 1 is accepted on reading 1, and
// point 2 has drifted on reading 2.
fn with_history(scene: fn(TestClient, Int)) {
  with_order(["09:10", "09:20"], (otto, _, id) => {
    _ = reference_at(otto, "09:30", lift: "0.52")
    _ = run_at(otto, id, "09:11", ["0"])
    _ = run_at(otto, id, "09:21", ["2"])
    scene(otto, id)
  })
}

const by_otto: Sql =
  "is_withdrawn = true, withdrawn_by = 2, withdrawn_because = 'Misfiled.', withdrawn_at = now()"

// Adds a reading that claims to hit point 3, which is the clean model at 50 m/s and 4 degrees, and
// accepts the point on it. Its run and the charge are added too.
fn verdict_on_result(
  time: Str = "09:15",
  configuration: Str = "clean",
  speed: Str = "50",
  angle: Str = "4",
  charge: Str? = "12.50",
  measured: Text = loads(),
) -> Text {
  verdict_on("""
    with logged as (insert into tunnel_log values ({on_the_day(time)}::text::timestamptz) returning *),
      made as (
        insert into run (order_id, configuration, ran_at, reading_count)
        select 1, {configuration}, ran_at, 1 from logged returning id),
      taken as (
        insert into reading (order_id, run_id, speed, angle, lift, drag, moment, point_id, fit)
        select 1, id, {speed}::text::numeric, {angle}::text::numeric, lift, drag, moment, 3,
          'within_tolerance'
        from made, json_to_record({measured}::text::json) as (lift numeric, drag numeric, moment numeric)
        returning id),
      billed as (
        insert into charge (order_id, point_id, amount)
        select 1, 3, {charge}::text::numeric where {charge}::text is not null)
    update point set status = 'accepted', reading_id = (select id from taken) where id = 3
    """)
}

// Adds a reference, and leaves the points as they are.
fn verdict_on_reference(
  time: Str,
  measured: Str,
  has_passed: Bool,
  standard: Int = 1,
  rejected_by: Int? = none,
  rejected_because: Str? = none,
  uploaded_by: Int? = 2,
  has_upload_time: Bool = true,
) -> Text {
  verdict_on("""
    with logged as (insert into tunnel_log values ({on_the_day(time)}::text::timestamptz) returning *)
    insert into reference
      (ran_at, standard_id, lift, drag, moment, has_passed, rejected_by, rejected_because,
        uploaded_by, uploaded_at)
    select ran_at, {standard}, lift, drag, moment, {has_passed}, {rejected_by}, {rejected_because},
      {uploaded_by}, case when {has_upload_time} then now() end
    from logged, json_to_record({measured}::text::json) as (lift numeric, drag numeric, moment numeric)
    """)
}

fn verdict_on_standard(starts_at: Text?) -> Text {
  verdict_on("""
    insert into standard (starts_at, lift, drag, moment, lift_limit, drag_limit, moment_limit)
    values ({starts_at}::text::timestamptz, 0, 0, 0, 0, 0, 0)
    """)
}

// ## Results and statuses

test "the database accepts a point only within tolerance, between two passes and with its charge" {
  with_history((otto, _) => {
    for speed in ["49.499", "50.501", "50.5000001"] {
      expect verdict_on_result(speed: speed) == "accepted_is_within_tolerance"
    }

    for angle in ["3.899", "4.101", "3.8999999"] {
      expect verdict_on_result(angle: angle) == "accepted_is_within_tolerance"
    }

    expect verdict_on_result(configuration: "flaps") == "accepted_is_within_tolerance"

    // These have no reference before, a failed one after, a failed one before, and none after.
    _ = reference_at(otto, "09:40")
    for time in ["09:05", "09:25", "09:35", "09:45"] {
      expect verdict_on_result(time) == "accepted_is_between_counted_passes"
    }

    expect verdict_on_result(charge: none) == "status_fits_charges_and_runs"
    expect verdict_on_result(charge: "13") == "charge_is_earned"
    expect verdict_on_result(speed: "50.5", angle: "3.9") == "saved"
  })
}

test "the database refuses a point that's accepted on a reading that's off the scale" {
  with_history((_, _) => {
    for value in ["1000.000001", "-1000.000001", "1000.0000001"] {
      for measured in loads_with_one(value) {
        expect verdict_on_result(measured: measured) == "accepted_is_on_scale"
      }
    }

    expect verdict_on_result(measured: loads("1000", "-1000", "1000")) == "saved"
  })
}

test "the database refuses a point that's accepted on a drifted reading, or that starts out tried" {
  with_history((_, _) => {
    expect verdict_on(
      "update point set status = 'accepted', reading_id = 2 where id = 2",
      "insert into charge (order_id, point_id, amount) values (1, 2, 12.5)",
    ) == "accepted_is_between_counted_passes"
    expect verdict_on("""
      insert into point (order_id, configuration, speed, angle, status)
      values (1, 'clean', 50, 6, 'awaiting_reference')
      """)
      == "point_starts_not_run"
  })
}

test "the database refuses an unknown status, and a repeat that's no longer free" {
  with_history((_, _) => {
    expect verdict_on("update point set status = 'lost' where id = 2") == "status_is_known"
    expect verdict_on("update point set status = 'not_run' where id = 2")
      == "status_fits_charges_and_runs"
  })
}

test "the database refuses a failed reference that leaves a result standing on it" {
  with_history((otto, id) => {
    _ = run_at(otto, id, "09:15", ["4"])
    for time in ["09:12", "09:16"] {
      expect verdict_on_reference(time, loads("0.6"), false) == "new_reference_leaves_sound_results"
    }

    for reference in [1, 2] {
      expect verdict_on("update reference set has_passed = false where id = {reference}")
        == "changed_reference_leaves_sound_results"
    }

    for time in ["09:09", "09:22"] {
      expect verdict_on_reference(time, loads("0.6"), false) == "saved"
    }

    expect verdict_on(
      "update reference set has_passed = false where id = 1",
      "update point set status = 'drifted', reading_id = null",
    ) == "saved"
  })
}

// ## Charges and credits

test "the database itself refuses a wrong charge, and the return of a failed reference" {
  with_history((_, _) => {
    expect verdict_on("insert into charge (order_id, point_id, amount) values (1, 1, 12.5)")
      == "billed_once"
    expect verdict_on("insert into charge (order_id, point_id, amount) values (1, 2, 12.5)")
      == "charge_is_earned"
    expect verdict_on("update charge set amount = 25") == "charge_is_only_credited"
    expect verdict_on("delete from charge") == "charge_is_kept"
    expect verdict_on("update reference set has_passed = true where id = 3")
      == "reference_is_only_failed_or_withdrawn"
    expect verdict_on("update point set status = 'accepted' where id = 2") == "accepted_has_reading"
    expect verdict_on("update point set status = 'accepted', reading_id = 1 where id = 2")
      == "reading_is_of_point"
  })
}

test "the database refuses a wrong credit, and a charge that outlasts all of its point's runs" {
  with_history((otto, id) => {
    expect verdict_on(
      "update run set {by_otto} where id = 2",
      "update charge set credited_at = now()",
    ) == "credit_is_earned"
    expect verdict_on("""
      insert into charge (order_id, point_id, amount, credited_at) values (1, 1, 12.5, now())
      """)
      == "charge_starts_uncredited"
    expect verdict_on(
      "update run set {by_otto} where id = 1",
      "update point set status = 'not_run', reading_id = null where id = 1",
    ) == "status_fits_charges_and_runs"

    _ = reject(otto, 2)
    expect verdict_on("update charge set credited_at = now()") == "credit_is_earned"
    expect verdict_on("update charge set credited_at = now(), amount = 1")
      == "charge_is_only_credited"
    _ = withdraw_run(otto, id, 1)
    expect verdict_on("update charge set credited_at = null") == "charge_is_only_credited"
  })
}

test "the database doesn't let a credited charge pay for a point" {
  with_history((otto, id) => {
    _ = withdraw_run(otto, id, run_at(otto, id, "09:12", ["4"]).int_at("id"))
    expect verdict_on_result(charge: none) == "status_fits_charges_and_runs"
    expect verdict_on_result() == "saved"
  })
}

// ## New references

test "the database refuses a reference whose verdict isn't its standard's" {
  with_history((_, _) => {
    for drifted in [loads(lift: "0.489999"), loads(drag: "0.031001"), loads(moment: "-0.105001")] {
      expect verdict_on_reference("09:40", drifted, true) == "reference_is_judged_or_rejected"
    }

    expect verdict_on_reference("09:40", loads("0.5100001"), true)
      == "reference_is_judged_or_rejected"

    at_limits = loads("0.49", "0.031", "-0.105")
    expect verdict_on_reference("09:40", at_limits, false) == "reference_is_judged_or_rejected"
    expect verdict_on_reference("09:40", at_limits, true) == "saved"
  })
}

test "the database takes a reference that arrives rejected only as a failure, with who and why" {
  with_history((_, _) => {
    expect verdict_on_reference("09:40", loads(), true, 1, 2, loose) == "rejected_has_failed"
    expect verdict_on_reference("09:40", loads(), false, 1, 2, none)
      == "reference_is_judged_or_rejected"
    for has_passed in [true, false] {
      expect verdict_on_reference("09:40", loads(), has_passed, 1, none, loose)
        == "reference_is_judged_or_rejected"
    }

    expect verdict_on_reference("09:40", loads(), false, 1, 2, loose) == "saved"
  })
}

test "the database has each new reference say which of the staff uploaded it and when, for good" {
  with_history((_, _) => {
    for account in [none, some(3)] {
      expect verdict_on_reference("09:40", loads(), true, uploaded_by: account)
        == "reference_names_its_uploader"
    }

    expect verdict_on_reference("09:40", loads(), true, has_upload_time: false)
      == "reference_names_its_uploader"
    expect verdict_on_reference("09:40", loads(), true) == "saved"

    // A reference may be changed only by failing or withdrawing it, so these do that too.
    expect verdict_on("update reference set has_passed = false, uploaded_by = 1 where id > 3")
      == "reference_keeps_its_uploader"
    expect verdict_on("update reference set {by_otto}, uploaded_at = null where id > 3")
      == "reference_keeps_its_uploader"
  })
}

// ## Standards

test "the database refuses a reference that's judged by the standard of another day" {
  with_history((_, _) => {
    for time in ["10:00", "09:50", "10:10"] { _ = standard_from(time, lift: "0.5") }
    for (time, in_force) in [("09:49", 1), ("09:50", 3), ("10:00", 3), ("10:10", 4)] {
      for standard in 1..=4 {
        if standard == in_force { continue }
        expect verdict_on_reference(time, loads(), true, standard)
          == "reference_has_its_days_standard"
      }

      expect verdict_on_reference(time, loads(), true, in_force) == "saved"
    }
  })
}

test "the database refuses a standard that doesn't start after every reference" {
  with_history((_, _) => {
    for start in [none, some(on_the_day("09:05")), some(on_the_day("09:30"))] {
      expect verdict_on_standard(start) == "standard_starts_after_counted_references"
    }

    expect verdict_on_standard(on_the_day("09:31")) == "saved"
  })
}

// ## Withdrawals

test "the database lets a run be withdrawn once, on the record, and with no result left on it" {
  with_history((otto, id) => {
    expect verdict_on("update run set is_withdrawn = true, withdrawn_at = now() where id = 2")
      == "run_withdrawal_is_whole"
    expect verdict_on("update run set {by_otto}, configuration = 'flaps' where id = 2")
      == "run_is_only_withdrawn"
    expect verdict_on("update run set {by_otto} where id = 1") == "withdrawn_run_gives_no_result"

    _ = withdraw_run(otto, id, run_at(otto, id, "09:12", ["0"]).int_at("id"))
    expect verdict_on("update point set reading_id = 3 where id = 1")
      == "accepted_is_between_counted_passes"
    expect verdict_on("update run set {by_otto} where id = 3") == "run_is_only_withdrawn"
    expect verdict_on("""
      update run set is_withdrawn = false, withdrawn_by = null, withdrawn_because = null, withdrawn_at = null
      where id = 3
      """)
      == "run_is_only_withdrawn"
    expect verdict_on("""
      insert into run (order_id, configuration, ran_at, reading_count)
      select 1, 'clean', ran_at, 1 from run where id = 1
      """)
      == "run_ran_at_key"
  })
}

test "the database lets a reference be withdrawn once and as it was, and a failure only by an admin" {
  with_history((otto, _) => {
    expect verdict_on("update reference set is_withdrawn = true, withdrawn_at = now() where id = 3")
      == "reference_withdrawal_is_whole"
    expect verdict_on("update reference set {by_otto} where id = 3")
      == "failure_is_withdrawn_by_admin"
    expect verdict_on("update reference set {by_otto}, has_passed = true where id = 3")
      == "reference_is_only_failed_or_withdrawn"

    id = reference_at(otto, "09:40").int_at("id")
    expect verdict_on("update reference set {by_otto} where id = {id}") == "saved"
    expect verdict_on("update reference set has_passed = false where id = {id}")
      == "reference_is_only_failed_or_withdrawn"
    expect verdict_on("update reference set withdrawn_because = 'Other.' where id = {id}")
      == "reference_is_only_failed_or_withdrawn"
    expect verdict_on("""
      insert into reference (ran_at, standard_id, lift, drag, moment, has_passed)
      select ran_at, standard_id, lift, drag, moment, has_passed from reference where id = 1
      """)
      == "reference_ran_at_key"
  })
}

test "the database lets no result stand on a withdrawn reference, or be sheltered by one" {
  with_history((otto, _) => {
    for reference in [1, 2] {
      expect verdict_on("update reference set {by_otto} where id = {reference}")
        == "changed_reference_leaves_sound_results"
    }

    for time in ["09:13", "09:26"] {
      _ = withdraw_reference(otto, reference_at(otto, time).int_at("id"))
    }

    expect verdict_on_result("09:25") == "accepted_is_between_counted_passes"
    expect verdict_on_reference("09:14", loads("0.6"), false)
      == "new_reference_leaves_sound_results"
    expect verdict_on("update reference set has_passed = false where id = 2")
      == "changed_reference_leaves_sound_results"
  })
}

// ## What's already stored

test "the database keeps what was ordered and measured as it was" {
  with_history((otto, _) => {
    expect verdict_on("update standard set drag_limit = 1") == "standard_is_final"
    expect verdict_on("update test_order set speed_tolerance = 1") == "order_is_final"
    expect verdict_on("update run set configuration = 'flaps'") == "run_is_only_withdrawn"
    expect verdict_on("update reading set drag = 0") == "reading_is_final"
    expect verdict_on("delete from reading where id = 2") == "reading_is_kept"
    expect verdict_on("delete from point where id = 3") == "point_is_kept"
    expect verdict_on("delete from reference where id = 3") == "reference_is_kept"
    expect verdict_on("update point set angle = 5 where id = 3") == "point_keeps_its_target"

    // A reference may be changed only by failing it, so these do that too.
    id = reference_at(otto, "09:40").int_at("id")
    expect verdict_on("update reference set has_passed = false, moment = 0 where id = {id}")
      == "reference_keeps_its_loads"
    expect verdict_on("""
      update reference set has_passed = false, ran_at = ran_at - interval '19 minutes' where id = {id}
      """)
      == "reference_keeps_its_loads"
  })
}

// The rows are as the release before the rules on points left them: one point accepted and one
// waiting.
test "the database's rules are added to one that's in use, and its points go on from there" {
  saved: Sql = """
    insert into standard (lift, drag, moment, lift_limit, drag_limit, moment_limit)
      values (0.5, 0.03, -0.1, 0.01, 0.001, 0.005);
    insert into tunnel_log
      select '2027-01-04T09:00Z'::timestamptz + at * interval '1 minute' from unnest(array[10, 11, 20, 21]) at;
    insert into reference (ran_at, standard_id, lift, drag, moment, has_passed)
      values ('2027-01-04T09:10Z', 1, 0.5, 0.03, -0.1, true), ('2027-01-04T09:20Z', 1, 0.5, 0.03, -0.1, true);
    insert into test_order (owner_id, title, speed_tolerance, angle_tolerance, lines, point_price)
      values (1, 'Wing', 0.5, 0.1, '[]', 12.5);
    insert into point (order_id, configuration, speed, angle, status)
      values (1, 'clean', 50, 0, 'awaiting_reference'), (1, 'clean', 50, 2, 'awaiting_reference');
    insert into run (order_id, configuration, ran_at, reading_count)
      values (1, 'clean', '2027-01-04T09:11Z', 1), (1, 'clean', '2027-01-04T09:21Z', 1);
    insert into reading (order_id, run_id, speed, angle, lift, drag, moment, point_id, fit)
      values (1, 1, 50, 0, 0, 0, 0, 1, 'within_tolerance'), (1, 2, 50, 2, 0, 0, 0, 2, 'within_tolerance');
    update point set status = 'accepted', reading_id = 1 where id = 1;
    insert into charge (order_id, point_id, amount) values (1, 1, 12.5)
    """

  after_upgrade(:before_rules_on_points, saved, () => {
    expect verdict_on("update reference set has_passed = false where id = 1")
      == "changed_reference_leaves_sound_results"
    expect reference_at(admin(), "09:30").json_at("points") == `{"accepted":[2],"reopened":[]}`
    expect reject(admin(), 1).json_at("points") == `{"accepted":[],"reopened":[1]}`
    expect bill(admin(), 1) == "25.00 of 25.00, 1 free"

    // What was stored before there were withdrawals can be withdrawn, and its charge credited.
    expect withdraw_run(admin(), 1, 1).json_at("points.credited") == "[1]"
    expect replace_reference(admin(), 1, on_the_day("09:10"), loads()).json_at("points")
      == no_changes
    expect run_at(admin(), 1, "09:11", ["0"]).json_at("points.accepted") == "[1]"
    expect entries(admin(), 1) == "charged 1 1 2; credited 1"
  })
}
