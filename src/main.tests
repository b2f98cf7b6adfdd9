// These tests run the real server beside an empty database, on a simulated network and clock.
import decimal
import json
import sql
import server/access_test { Customer }
import server/db { Schema }
import server/scenarios { Reply, TestClient, anonymous }
import server/two_worlds
import ./model { Event, Model, Point, Reading, Run }
import ./scenes/support/replies { bill, entries, judgment, no_changes, rows, statuses }
import ./scenes/support/requests {
  add_account, admin, bad_reference, good_reference, line, loads, loads_with_one, loose,
  open_tunnel, place_order, reading, reject, replace_reference, run_angles, set_standard, time_of,
  upload_readings, upload_reference, withdraw_reference, withdraw_run,
}
import ./scenes/support/setups { with_order }
import ./scenes/support/stored { verdict_on }

with main

// ## The database's own rules

// References pass at 10 and 20 minutes, and fail at 30. Point 1 is accepted on reading 1, and
// point 2 has drifted on reading 2.
fn with_history(scene: fn(TestClient, Int)) {
  with_order((otto, _, id) => {
    for minute in [10, 20] { _ = good_reference(otto, minute) }
    _ = bad_reference(otto, 30)
    _ = run_angles(otto, id, 11, ["0"])
    _ = run_angles(otto, id, 21, ["2"])
    scene(otto, id)
  })
}

test "the database itself refuses a wrong charge, and the return of a failed reference" {
  with_history((_, _) => {
    expect verdict_on("insert into charge (order_id, point_id, amount) values (1, 1, 12.5)")
      == "billed_once"
    expect verdict_on("insert into charge (order_id, point_id, amount) values (1, 2, 12.5)")
      == "charge_is_earned"
    expect verdict_on("update charge set amount = 25") == "charge_is_only_credited"
    expect verdict_on("delete from charge") == "charge_is_kept"
    expect verdict_on("update reference set has_passed = true where id = 3")
      == "reference_is_only_failed_or_withdrawn"
    expect verdict_on("update point set status = 'accepted' where id = 2") == "accepted_has_reading"
    expect verdict_on("update point set status = 'accepted', reading_id = 1 where id = 2")
      == "reading_is_of_point"
  })
}

// Adds a reading that claims to hit point 3, which is the clean model at 50 m/s and 4 degrees, and
// accepts the point on it. Its run and the charge are added too.
fn verdict_on_result(
  minute: Int = 15,
  configuration: Str = "clean",
  speed: Str = "50",
  angle: Str = "4",
  charge: Str? = "12.50",
  measured: Text = loads(),
) -> Text {
  verdict_on("""
    with logged as (insert into tunnel_log values ({time_of(minute)}::text::timestamptz) returning *),
      made as (
        insert into run (order_id, configuration, ran_at, reading_count)
        select 1, {configuration}, ran_at, 1 from logged returning id),
      taken as (
        insert into reading (order_id, run_id, speed, angle, lift, drag, moment, point_id, fit)
        select 1, id, {speed}::text::numeric, {angle}::text::numeric, lift, drag, moment, 3,
          'within_tolerance'
        from made, json_to_record({measured}::text::json) as (lift numeric, drag numeric, moment numeric)
        returning id),
      billed as (
        insert into charge (order_id, point_id, amount)
        select 1, 3, {charge}::text::numeric where {charge}::text is not null)
    update point set status = 'accepted', reading_id = (select id from taken) where id = 3
    """)
}

test "the database accepts a point only within tolerance, between two passes and with its charge" {
  with_history((otto, _) => {
    for speed in ["49.499", "50.501", "50.5000001"] {
      expect verdict_on_result(speed: speed) == "accepted_is_within_tolerance"
    }

    for angle in ["3.899", "4.101", "3.8999999"] {
      expect verdict_on_result(angle: angle) == "accepted_is_within_tolerance"
    }

    expect verdict_on_result(configuration: "flaps") == "accepted_is_within_tolerance"

    // These have no reference before, a failed one after, a failed one before, and none after.
    _ = good_reference(otto, 40)
    for minute in [5, 25, 35, 45] {
      expect verdict_on_result(minute) == "accepted_is_between_counted_passes"
    }

    expect verdict_on_result(charge: none) == "status_fits_charges_and_runs"
    expect verdict_on_result(charge: "13") == "charge_is_earned"
    expect verdict_on_result(speed: "50.5", angle: "3.9") == "saved"
  })
}

test "the database refuses a point that's accepted on a reading that's off the scale" {
  with_history((_, _) => {
    for value in ["1000.000001", "-1000.000001", "1000.0000001"] {
      for measured in loads_with_one(value) {
        expect verdict_on_result(measured: measured) == "accepted_is_on_scale"
      }
    }

    expect verdict_on_result(measured: loads("1000", "-1000", "1000")) == "saved"
  })
}

test "the database refuses a point that's accepted on a drifted reading, or that starts out tried" {
  with_history((_, _) => {
    expect verdict_on(
      "update point set status = 'accepted', reading_id = 2 where id = 2",
      "insert into charge (order_id, point_id, amount) values (1, 2, 12.5)",
    ) == "accepted_is_between_counted_passes"
    expect verdict_on("""
      insert into point (order_id, configuration, speed, angle, status)
      values (1, 'clean', 50, 6, 'awaiting_reference')
      """)
      == "point_starts_not_run"
  })
}

// Adds a reference, and leaves the points as they are.
fn verdict_on_reference(
  minute: Int,
  measured: Str,
  has_passed: Bool,
  standard: Int = 1,
  rejected_by: Int? = none,
  rejected_because: Str? = none,
) -> Text {
  verdict_on("""
    with logged as (insert into tunnel_log values ({time_of(minute)}::text::timestamptz) returning *)
    insert into reference
      (ran_at, standard_id, lift, drag, moment, has_passed, rejected_by, rejected_because,
        uploaded_by, uploaded_at)
    select ran_at, {standard}, lift, drag, moment, {has_passed}, {rejected_by}, {rejected_because},
      2, now()
    from logged, json_to_record({measured}::text::json) as (lift numeric, drag numeric, moment numeric)
    """)
}

test "the database refuses a reference whose verdict isn't its standard's" {
  with_history((_, _) => {
    for drifted in [loads(lift: "0.489999"), loads(drag: "0.031001"), loads(moment: "-0.105001")] {
      expect verdict_on_reference(40, drifted, true) == "reference_is_judged_or_rejected"
    }

    expect verdict_on_reference(40, loads("0.5100001"), true) == "reference_is_judged_or_rejected"

    at_limits = loads("0.49", "0.031", "-0.105")
    expect verdict_on_reference(40, at_limits, false) == "reference_is_judged_or_rejected"
    expect verdict_on_reference(40, at_limits, true) == "saved"
  })
}

test "the database takes a reference that arrives rejected only as a failure, with who and why" {
  with_history((_, _) => {
    expect verdict_on_reference(40, loads(), true, 1, 2, loose) == "rejected_has_failed"
    expect verdict_on_reference(40, loads(), false, 1, 2, none) == "reference_is_judged_or_rejected"
    for has_passed in [true, false] {
      expect verdict_on_reference(40, loads(), has_passed, 1, none, loose)
        == "reference_is_judged_or_rejected"
    }

    expect verdict_on_reference(40, loads(), false, 1, 2, loose) == "saved"
  })
}

fn verdict_on_upload(uploaded_by: Int?, uploaded_at: Moment?) -> Text {
  verdict_on("""
    with logged as (insert into tunnel_log values ({time_of(40)}::text::timestamptz) returning *)
    insert into reference (ran_at, standard_id, lift, drag, moment, has_passed, uploaded_by, uploaded_at)
    select ran_at, 1, 0.5, 0.03, -0.1, true, {uploaded_by}, {uploaded_at} from logged
    """)
}

test "the database has each new reference say which of the staff uploaded it and when, for good" {
  with_history((_, _) => {
    for account in [none, some(3)] {
      expect verdict_on_upload(account, Clock.now()) == "reference_names_its_uploader"
    }

    expect verdict_on_upload(2, none) == "reference_names_its_uploader"
    expect verdict_on_upload(2, Clock.now()) == "saved"

    // A reference may be changed only by failing or withdrawing it, so these do that too.
    expect verdict_on("update reference set has_passed = false, uploaded_by = 1 where id > 3")
      == "reference_keeps_its_uploader"
    expect verdict_on("update reference set {by_otto}, uploaded_at = null where id > 3")
      == "reference_keeps_its_uploader"
  })
}

test "the database refuses a reference that's judged by the standard of another day" {
  with_history((_, _) => {
    for minute in [60, 50, 70] { _ = set_standard(admin(), starts_at: time_of(minute)) }
    for (minute, in_force) in [(49, 1), (50, 3), (60, 3), (70, 4)] {
      for standard in 1..=4 {
        if standard == in_force { continue }
        expect verdict_on_reference(minute, loads(), true, standard)
          == "reference_has_its_days_standard"
      }

      expect verdict_on_reference(minute, loads(), true, in_force) == "saved"
    }
  })
}

fn verdict_on_standard(starts_at: Text?) -> Text {
  verdict_on("""
    insert into standard (starts_at, lift, drag, moment, lift_limit, drag_limit, moment_limit)
    values ({starts_at}::text::timestamptz, 0, 0, 0, 0, 0, 0)
    """)
}

test "the database refuses a standard that doesn't start after every reference" {
  with_history((_, _) => {
    for start in [none, some(time_of(5)), some(time_of(30))] {
      expect verdict_on_standard(start) == "standard_starts_after_counted_references"
    }

    expect verdict_on_standard(time_of(31)) == "saved"
  })
}

test "the database refuses a failed reference that leaves a result standing on it" {
  with_history((otto, id) => {
    _ = run_angles(otto, id, 15, ["4"])
    for minute in [12, 16] {
      expect verdict_on_reference(minute, loads("0.6"), false)
        == "new_reference_leaves_sound_results"
    }

    for reference in [1, 2] {
      expect verdict_on("update reference set has_passed = false where id = {reference}")
        == "changed_reference_leaves_sound_results"
    }

    for minute in [9, 22] {
      expect verdict_on_reference(minute, loads("0.6"), false) == "saved"
    }

    expect verdict_on(
      "update reference set has_passed = false where id = 1",
      "update point set status = 'drifted', reading_id = null",
    ) == "saved"
  })
}

test "the database refuses an unknown status, and a repeat that's no longer free" {
  with_history((_, _) => {
    expect verdict_on("update point set status = 'lost' where id = 2") == "status_is_known"
    expect verdict_on("update point set status = 'not_run' where id = 2")
      == "status_fits_charges_and_runs"
  })
}

// The rows are as the release before the rules on points left them: one point accepted and one
// waiting.
test "the database's rules are added to one that's in use, and its points go on from there" {
  earlier = database.Migrations.steps[..14]
  saved: Sql = """
    insert into standard (lift, drag, moment, lift_limit, drag_limit, moment_limit)
      values (0.5, 0.03, -0.1, 0.01, 0.001, 0.005);
    insert into tunnel_log
      select '2027-02-28T00:00Z'::timestamptz + at * interval '1 minute' from unnest(array[10, 11, 20, 21]) at;
    insert into reference (ran_at, standard_id, lift, drag, moment, has_passed)
      values ('2027-02-28T00:10Z', 1, 0.5, 0.03, -0.1, true), ('2027-02-28T00:20Z', 1, 0.5, 0.03, -0.1, true);
    insert into test_order (owner_id, title, speed_tolerance, angle_tolerance, lines, point_price)
      values (1, 'Wing', 0.5, 0.1, '[]', 12.5);
    insert into point (order_id, configuration, speed, angle, status)
      values (1, 'clean', 50, 0, 'awaiting_reference'), (1, 'clean', 50, 2, 'awaiting_reference');
    insert into run (order_id, configuration, ran_at, reading_count)
      values (1, 'clean', '2027-02-28T00:11Z', 1), (1, 'clean', '2027-02-28T00:21Z', 1);
    insert into reading (order_id, run_id, speed, angle, lift, drag, moment, point_id, fit)
      values (1, 1, 50, 0, 0, 0, 0, 1, 'within_tolerance'), (1, 2, 50, 2, 0, 0, 0, 2, 'within_tolerance');
    update point set status = 'accepted', reading_id = 1 where id = 1;
    insert into charge (order_id, point_id, amount) values (1, 1, 12.5)
    """

  after_upgrade(earlier, saved, () => {
    expect verdict_on("update reference set has_passed = false where id = 1")
      == "changed_reference_leaves_sound_results"
    expect good_reference(admin(), 30).json_at("points") == `{"accepted":[2],"reopened":[]}`
    expect reject(admin(), 1).json_at("points") == `{"accepted":[],"reopened":[1]}`
    expect bill(admin(), 1) == "25.00 of 25.00, 1 free"

    // What was stored before there were withdrawals can be withdrawn, and its charge credited.
    expect withdraw_run(admin(), 1, 1).json_at("points.credited") == "[1]"
    expect replace_reference(admin(), 1, time_of(10), loads()).json_at("points") == no_changes
    expect run_angles(admin(), 1, 11, ["0"]).json_at("points.accepted") == "[1]"
    expect entries(admin(), 1) == "charged 1 1 2; credited 1"
  })
}

test "the database keeps what was ordered and measured as it was" {
  with_history((otto, _) => {
    expect verdict_on("update standard set drag_limit = 1") == "standard_is_final"
    expect verdict_on("update test_order set speed_tolerance = 1") == "order_is_final"
    expect verdict_on("update run set configuration = 'flaps'") == "run_is_only_withdrawn"
    expect verdict_on("update reading set drag = 0") == "reading_is_final"
    expect verdict_on("delete from reading where id = 2") == "reading_is_kept"
    expect verdict_on("delete from point where id = 3") == "point_is_kept"
    expect verdict_on("delete from reference where id = 3") == "reference_is_kept"
    expect verdict_on("update point set angle = 5 where id = 3") == "point_keeps_its_target"

    // A reference may be changed only by failing it, so these do that too.
    id = good_reference(otto, 40).int_at("id")
    expect verdict_on("update reference set has_passed = false, moment = 0 where id = {id}")
      == "reference_keeps_its_loads"
    expect verdict_on("""
      update reference set has_passed = false, ran_at = ran_at - interval '19 minutes' where id = {id}
      """)
      == "reference_keeps_its_loads"
  })
}

const by_otto: Sql =
  "is_withdrawn = true, withdrawn_by = 2, withdrawn_because = 'Misfiled.', withdrawn_at = now()"

test "the database lets a run be withdrawn once, on the record, and with no result left on it" {
  with_history((otto, id) => {
    expect verdict_on("update run set is_withdrawn = true, withdrawn_at = now() where id = 2")
      == "run_withdrawal_is_whole"
    expect verdict_on("update run set {by_otto}, configuration = 'flaps' where id = 2")
      == "run_is_only_withdrawn"
    expect verdict_on("update run set {by_otto} where id = 1") == "withdrawn_run_gives_no_result"

    _ = withdraw_run(otto, id, run_angles(otto, id, 12, ["0"]).int_at("id"))
    expect verdict_on("update point set reading_id = 3 where id = 1")
      == "accepted_is_between_counted_passes"
    expect verdict_on("update run set {by_otto} where id = 3") == "run_is_only_withdrawn"
    expect verdict_on("""
      update run set is_withdrawn = false, withdrawn_by = null, withdrawn_because = null, withdrawn_at = null
      where id = 3
      """)
      == "run_is_only_withdrawn"
    expect verdict_on("""
      insert into run (order_id, configuration, ran_at, reading_count)
      select 1, 'clean', ran_at, 1 from run where id = 1
      """)
      == "run_ran_at_key"
  })
}

test "the database refuses a wrong credit, and a charge that outlasts all of its point's runs" {
  with_history((otto, id) => {
    expect verdict_on(
      "update run set {by_otto} where id = 2",
      "update charge set credited_at = now()",
    ) == "credit_is_earned"
    expect verdict_on("""
      insert into charge (order_id, point_id, amount, credited_at) values (1, 1, 12.5, now())
      """)
      == "charge_starts_uncredited"
    expect verdict_on(
      "update run set {by_otto} where id = 1",
      "update point set status = 'not_run', reading_id = null where id = 1",
    ) == "status_fits_charges_and_runs"

    _ = reject(otto, 2)
    expect verdict_on("update charge set credited_at = now()") == "credit_is_earned"
    expect verdict_on("update charge set credited_at = now(), amount = 1")
      == "charge_is_only_credited"
    _ = withdraw_run(otto, id, 1)
    expect verdict_on("update charge set credited_at = null") == "charge_is_only_credited"
  })
}

test "the database doesn't let a credited charge pay for a point" {
  with_history((otto, id) => {
    _ = withdraw_run(otto, id, run_angles(otto, id, 12, ["4"]).int_at("id"))
    expect verdict_on_result(charge: none) == "status_fits_charges_and_runs"
    expect verdict_on_result() == "saved"
  })
}

test "the database lets a reference be withdrawn once and as it was, and a failure only by an admin" {
  with_history((otto, _) => {
    expect verdict_on("update reference set is_withdrawn = true, withdrawn_at = now() where id = 3")
      == "reference_withdrawal_is_whole"
    expect verdict_on("update reference set {by_otto} where id = 3")
      == "failure_is_withdrawn_by_admin"
    expect verdict_on("update reference set {by_otto}, has_passed = true where id = 3")
      == "reference_is_only_failed_or_withdrawn"

    id = good_reference(otto, 40).int_at("id")
    expect verdict_on("update reference set {by_otto} where id = {id}") == "saved"
    expect verdict_on("update reference set has_passed = false where id = {id}")
      == "reference_is_only_failed_or_withdrawn"
    expect verdict_on("update reference set withdrawn_because = 'Other.' where id = {id}")
      == "reference_is_only_failed_or_withdrawn"
    expect verdict_on("""
      insert into reference (ran_at, standard_id, lift, drag, moment, has_passed)
      select ran_at, standard_id, lift, drag, moment, has_passed from reference where id = 1
      """)
      == "reference_ran_at_key"
  })
}

test "the database lets no result stand on a withdrawn reference, or be sheltered by one" {
  with_history((otto, _) => {
    for reference in [1, 2] {
      expect verdict_on("update reference set {by_otto} where id = {reference}")
        == "changed_reference_leaves_sound_results"
    }

    for minute in [13, 26] {
      _ = withdraw_reference(otto, good_reference(otto, minute).int_at("id"))
    }

    expect verdict_on_result(25) == "accepted_is_between_counted_passes"
    expect verdict_on_reference(14, loads("0.6"), false) == "new_reference_leaves_sound_results"
    expect verdict_on("update reference set has_passed = false where id = 2")
      == "changed_reference_leaves_sound_results"
  })
}

// ## Against a plain model

type Minute = Int where 0 <= it < 14

type Aim =
  | hit
  | miss_then_hit_twice
  | wrong_speed
  | wrong_angle
  | off_scale
  | off_scale_then_hit
  | hit_with_extra_places
  | miss_by_extra_places
  | skip

// A run aims at 0 and 2 degrees at 50 m/s, and at 0 degrees at 60 m/s.
data Plan { is_second_order: Bool, is_flaps: Bool, aims: [Aim; 3] }

// `replacement` is a minute and whether it meets its standard, and is only sent for a reference.
data Withdrawal {
  minute: Minute,
  is_by_admin: Bool = true,
  replacement: (Minute, Bool)? = none,
  is_replacement_rejected: Bool = false,
}

// A reference passes or drifts by the standard of its day. A standard may be sent without a start.
type Action =
  | pass(Minute)
  | drift(Minute)
  | reject(Minute)
  | arrive_rejected(Minute)
  | run(Minute, Plan)
  | standard(Minute?)
  | withdraw(Withdrawal)

type Actions = List<Action> where it.size <= 14

// The scene itself comes after every Minute.
const minute_of_scene = 14

const spots = [(500_000, 0), (500_000, 20_000), (600_000, 0)]

fn Plan.run(self) -> Run {
  var readings = [Reading { speed: 0, angle: 0 }, Reading { speed: -100, angle: 3_600_010 }].list()
  for at, (speed, angle) in spots {
    errors: List<(Int, Int, Int)> = match @aims[at] {
      :hit => [(5_000, -1_000, 0)]
      :miss_then_hit_twice => [(0, -1_010, 0), (-5_000, 1_000, 0), (0, 0, 0)]
      :wrong_speed => [(-5_010, 0, 0)]
      :wrong_angle => [(0, 1_010, 0)]
      :off_scale => [(0, 0, -10_000_010_000)]
      :off_scale_then_hit => [(0, 0, 10_000_010_000), (0, 0, 10_000_000_000)]
      :hit_with_extra_places => [(25_005, 0, 0), (4_995, -125, -9_999_999_995)]
      :miss_by_extra_places => [
        (5_001, 0, 0),
        (0, -1_004, 0),
        (0, 0, 10_000_000_001),
        (-25_005, 5_004, 0),
      ]
      :skip => []
    }

    for (faster, steeper, moment) in errors {
      readings.push(Reading { speed: speed + faster, angle: angle + steeper, moment })
    }
  }

  Run {
    order: if @is_second_order { 2 } else { 1 },
    configuration: if @is_flaps { "flaps" } else { "clean" },
    readings,
  }
}

// Places two orders that ask for the same, and returns their points. The flaps have no 2 degrees.
fn place_twin_orders(client: TestClient) -> List<Point> {
  var points = List<Point>()
  for order in 1..=2 {
    wanted = [
      ("flaps", 60, 0),
      ("clean", 50, 2),
      ("clean", 60, 0),
      ("flaps", 50, 0),
      ("clean", 50, 0),
    ]
    _ = place_order(client, wanted.map(((name, speed, angle)) => line(name, speed, angle, angle)))
    for (configuration, speed, angle) in wanted {
      id = points.size + 1
      points.push(Point { id, order, configuration, speed: speed * 1000, angle: angle * 1000 })
    }
  }

  points
}

fn thousandths(count: Int) -> Text { (F64(count) / 1000).to_fixed(3) }
fn shown(sent: Int) -> Text { thousandths(model.rounded(sent)) }
fn dollars(points: Int) -> Text { (F64(points) * 12.5).to_fixed(2) }

fn expect_same_order(client: TestClient, order: Int, plain: Model) {
  points = plain.points.filter(point => point.order == order)
  expect statuses(client, order) == points.map(point => plain.status(point)).join(" ")

  results = points.filter_map(point => {
    found = try plain.result(point)
    "{point.id} {point.configuration} {shown(found.reading.speed)} "
      + "{shown(found.reading.angle)} {found.minute}.000000 {found.place + 1}.000000 "
      + decimal.text(model.rounded(found.reading.moment), 6)
  })

  fields = [
    "point_id", "configuration", "speed", "angle", "loads.lift", "loads.drag", "loads.moment",
  ]
  expect rows(client.get("/orders/{order}/results"), "items", fields) == results

  reply = client.get("/orders/{order}/bill")
  charges = plain.charges.filter(id => points.any(point => point.id == id)).sorted()
  credits = plain.credits.filter(id => points.any(point => point.id == id)).sorted()
  expect rows(reply, "charges", ["point_id", "amount"]) == charges.map(id => "{id} 12.50")
  expect rows(reply, "credits", ["point_id", "amount"]) == credits.map(id => "{id} 12.50")
  expect reply.json_at("total") == dollars(charges.size - credits.size)
  expect reply.json_at("quote") == dollars(points.size)
  expect reply.int_at("free_repeats_owed")
    == points.count(point => plain.remains(point) and plain.was_tried(point))
}

fn expect_same_work(client: TestClient, plain: Model) {
  var groups = List<(Text, List<Text>)>()
  for name in ["clean", "flaps"] {
    left = plain.points.filter(point => point.configuration == name and plain.remains(point))
    items = left.sorted_by(point => (point.order, point.speed, point.angle)).map(point => {
      work = if plain.was_tried(point) { "free_repeat" } else { "first_attempt" }
      "{point.id} {point.order} {thousandths(point.speed)} {thousandths(point.angle)} {work} "
        + plain.status(point)
    })

    if not items.is_empty() { groups.push((name, items)) }
  }

  reply = client.get("/remaining")
  expect rows(reply, "configurations", ["configuration"]) == groups.map(group => group.0)
  for at, (_, items) in groups {
    fields = ["id", "order_id", "speed", "angle", "work", "status"]
    expect rows(reply, "configurations.{at}.points", fields) == items
  }
}

fn send_run(otto: TestClient, minute: Int, run: Run, plain: Model) -> Reply {
  // To show where a result came from, its lift is its run's minute, and its drag is its place.
  readings = List.filled_by(run.readings.size, at => {
    taken = run.readings[at]
    measured = loads("{minute}", "{at + 1}", "{taken.moment}e-7")
    reading(decimal.text(taken.speed, 4), decimal.text(taken.angle, 4), measured)
  })

  reply = upload_readings(otto, run.order, time_of(minute), readings, run.configuration)
  if reply.status() != 201 { return reply }

  expect rows(reply, "readings", ["point_id", "fit"]) == run.readings.map(taken => {
    point = plain.point_for(run, taken) else return "null null"
    "{point.id} {if point.is_hit_by(taken) { "within_tolerance" } else { "out_of_tolerance" }}"
  })

  reply
}

// In thousandths. Each standard expects 0.02 more than the one before, so a reference that has
// drifted from one would pass the next.
fn lift_of_standard(position: Int) -> Int { 500 + 20 * position }

fn send_standard(start: Minute?, edit plain: Model) {
  lift = thousandths(lift_of_standard(plain.starts.size))
  reply = set_standard(admin(), lift, start.map(minute => time_of(minute)))
  expect reply.status() == if plain.add_standard(start else minute_of_scene) { 201 } else { 409 }
  expect admin().get("/standards").int_at("items.size") == plain.starts.size
}

fn send_reference(
  otto: TestClient,
  minute: Int,
  lift_error: Int,
  plain: Model,
  rejected_because: Str? = none,
) -> Reply {
  position = plain.standard_at(minute)
  lift = thousandths(lift_of_standard(position) + lift_error)
  reply = upload_reference(otto, time_of(minute), loads(lift), rejected_because)
  if reply.status() != 201 { return reply }

  standards = admin().get("/standards")
  id = standards.int_at("items.{plain.starts.size - 1 - position}.id")
  expect judgment(reply) == (id, lift_error <= 10 and rejected_because is none)
  reply
}

// Withdraws the first upload from that minute on, if there is one, in both the server and the
// model.
fn send_withdrawal(
  otto: TestClient,
  wanted: Withdrawal,
  edit plain: Model,
  edit ids: Map<Int, Int>,
) {
  later = plain.minutes[wanted.minute..].find_where(event => event is not none) else return
  minute = wanted.minute + later
  event = plain.minutes[minute] else panic("it was just found")
  id = ids.get(minute) else panic("each upload has an id")
  replacement: (Int, Bool)? = if event is :reference(_) {
    wanted.replacement.map(((at, passes)) => (Int(at), passes))
  } else {
    none
  }

  client = if wanted.is_by_admin { admin() } else { copy otto }
  reply = match (event, replacement) {
    (:run(run), _) => withdraw_run(client, run.order, id)
    (_, none) => withdraw_reference(client, id)
    (_, some((at, passes))) => {
      lift = lift_of_standard(plain.standard_at(at)) + if passes { 5 } else { 20 }
      rejected_because: Str? = if wanted.is_replacement_rejected { loose } else { none }
      replace_reference(client, id, time_of(at), loads(thousandths(lift)), rejected_because)
    }
  }

  is_forbidden = event == :reference(false) and not wanted.is_by_admin
  is_taken = replacement is some((at, _)) and at != minute and plain.minutes[at] is not none
  expect reply.status() == if is_forbidden { 403 } else if is_taken { 409 } else { 200 }
  if reply.status() != 200 { return }

  if replacement is some((at, _)) { ids[at] = reply.int_at("replacement.id") }
  judged = replacement.map(((at, passes)) => (at, passes and not wanted.is_replacement_rejected))
  expect reply.json_at("points") == json.encode(plain.withdraw(minute, judged))
}

// Takes the action in both the server and the model. `ids` has each upload's id by its minute.
fn act(otto: TestClient, action: Action, edit plain: Model, edit ids: Map<Int, Int>) {
  (minute, event, reply) = match action {
    :pass(at) => (at, Event.reference(true), send_reference(otto, at, 5, plain))
    :drift(at) => (at, Event.reference(false), send_reference(otto, at, 20, plain))
    :arrive_rejected(at) => (at, Event.reference(false), send_reference(otto, at, 5, plain, loose))
    :reject(at) if plain.minutes[at] is not some(:reference(_)) => return
    :reject(at) =>
      (at, Event.reference(false), reject(otto, ids.get(at) else panic("it has an id")))
    :run(at, plan) => (at, Event.run(plan.run()), send_run(otto, at, plan.run(), plain))
    :standard(start) => return send_standard(start, edit plain)
    :withdraw(wanted) => return send_withdrawal(otto, wanted, edit plain, edit ids)
  }

  expect reply.status() == match (action, plain.minutes[minute]) {
    (:reject(_), some(:reference(true))) => 200
    (_, none) => 201
    else => 409
  }

  if reply.status() == 409 { return }

  ids[minute] = reply.int_at("id")
  expect reply.json_at("points") == json.encode(plain.record(minute, event))
}

// The references in `passes` come first, and only their replies are compared.
fn compare_with_model(passes: [Minute], actions: [Action]) {
  with_server(() => {
    (otto, ann) = (open_tunnel(), add_account("ann", :aerodynamicist))
    points = place_twin_orders(ann)
    var plain = Model { points, minutes: List.filled(14, none), starts: [minute_of_scene] }
    var ids = Map<Int, Int>()
    for minute in passes { act(otto, :pass(minute), edit plain, edit ids) }

    for action in actions {
      act(otto, action, edit plain, edit ids)
      for order in 1..=2 { expect_same_order(ann, order, plain) }
      expect_same_work(ann, plain)
    }
  })
}

// Few random lists would get a point accepted, so a case may start with some references.
test "the server agrees with a plain model after each upload, in any order" (
  starts_empty: Bool,
  actions: Actions,
) {
  set_time_limit(5m)
  compare_with_model(if starts_empty { [] } else { [0, 5, 10] }, actions)
}

// A standard can't start before a stored reference, so few random lists would have several in use.
test "the server agrees with the model on which of several standards judges each reference" (
  starts: [Minute?; 3],
  minutes: [Minute; 3],
  late_start: Minute?,
) {
  set_time_limit(5m)
  standards = starts.map(start => Action.standard(start))
  references = minutes.map(minute => Action.drift(minute))
  compare_with_model([], standards + references + [:standard(late_start), :pass(13)])
}

test "the server agrees with the model as points go through every status" {
  clean = Plan { is_second_order: false, is_flaps: false, aims: [:hit, :wrong_speed, :hit] }
  flaps = Plan { is_second_order: true, is_flaps: true, aims: [:miss_then_hit_twice, :hit, :skip] }
  again = Plan { ..clean, aims: [:miss_then_hit_twice, :hit, :wrong_angle] }
  compare_with_model(
    [],
    [
      :run(3, clean),
      :run(4, flaps),
      :pass(1),  // The points that were hit now wait,
      :pass(6),  // and are accepted.
      :run(9, again),
      :drift(5),  // One goes back to waiting, and the others have drifted.
      :drift(13),
      :pass(11),       // This rescues the run at 9.
      :run(7, again),  // Its points' results change.
      :run(8, flaps),
      :reject(6),
      :reject(6),
    ],
  )
}

test "the server agrees with the model on readings that have extra places" {
  aims = [Aim.hit_with_extra_places, :miss_by_extra_places, :hit_with_extra_places]
  first = Plan { is_second_order: false, is_flaps: false, aims }
  again = Plan { ..first, aims: [:miss_by_extra_places, :hit_with_extra_places, :skip] }
  compare_with_model([0, 5], [:run(2, first), :run(3, again), :withdraw(Withdrawal { minute: 2 })])
}

// Few random lists would withdraw something that a charge depends on, so these start with some.
test "the server agrees with the model as uploads are withdrawn from among charged points" (
  plans: [Plan; 2],
  rejected: Minute,
  withdrawals: [Withdrawal; 4],
  last: Action,
) {
  set_time_limit(5m)
  good = Plan { ..plans[0], aims: [:hit, :hit, :hit] }
  uploads: List<Action> = [
    :run(2, good),
    :run(7, plans[0]),
    :run(8, plans[1]),
    :reject(rejected),
    :drift(12),
  ]
  compare_with_model([0, 5, 10], uploads + withdrawals.map(each => Action.withdraw(each)) + [last])
}

test "the server agrees with the model as points are charged, credited and charged again" {
  clean = Plan { is_second_order: false, is_flaps: false, aims: [:hit, :hit, :hit] }
  partial = Plan { ..clean, aims: [:hit, :wrong_speed, :skip] }
  compare_with_model(
    [0, 5, 10],
    [
      :run(2, clean),
      :run(7, partial),
      :withdraw(Withdrawal { minute: 5, replacement: (4, false) }),  // Both runs drift.
      :withdraw(Withdrawal { minute: 4, is_by_admin: false }),
      :withdraw(Withdrawal { minute: 4, replacement: (7, true) }),
      :withdraw(Withdrawal { minute: 4 }),
      :reject(10),
      :withdraw(Withdrawal { minute: 2 }),  // Only the point with no other attempt is credited.
      :run(2, Plan { ..clean, is_second_order: true }),
      :withdraw(Withdrawal { minute: 10, replacement: (10, true) }),
      :withdraw(Withdrawal { minute: 0 }),
      :withdraw(Withdrawal { minute: 7 }),
    ],
  )
}

// ## Access

// Each aerodynamicist has two orders, and one has a point that's accepted and one to be repeated.
fn set_up_customer(name: Str) -> Customer {
  (member, otto) = (add_account(name, :aerodynamicist), open_tunnel())
  ids = [0, 1].map(_ => place_order(member, [line("clean", 50, 0, 4)]).int_at("id"))
  minute = ids[0] * 10
  for at in [minute, minute + 5] { _ = good_reference(otto, at) }
  _ = run_angles(otto, ids[0], minute + 1, ["0", "2.2"])
  _ = run_angles(otto, ids[0], minute + 2, ["4"])
  _ = reject(otto, good_reference(otto, minute + 6).int_at("id"))
  _ = withdraw_reference(otto, good_reference(otto, minute + 7).int_at("id"))
  misfiled = run_angles(otto, ids[1], minute + 3, ["0"]).int_at("id")
  _ = withdraw_run(otto, ids[1], misfiled, "It wasn't {name}'s.")

  Customer {
    people: [member],
    staff: [admin(), otto],
    staff_only: [
      "POST /accounts/*",
      "POST /standards",
      "POST /references/*",
      "POST /orders/:id/runs/*",
    ],
  }
}

test "each route keeps aerodynamicists apart" {
  set_time_limit(5m)
  access_test.run(with_server, set_up_customer, [
    :shared_reply("GET /standards"),
    :shared_reply("GET /references"),
    :shared_input("GET /accounts/:id", "id"),  // Everyone may look up the staff.
  ])
}

// Ids are handed out in order, so a new order's id shows how many came before it (NOTES.md).
test "an aerodynamicist can't tell that another has an order, until they place one" {
  set_time_limit(5m)
  two_worlds.run(
    with_server,
    worlds => {
      (otto, ann) = (open_tunnel(), add_account("ann", :aerodynamicist))
      bo = add_account("bo", :aerodynamicist)
      own = place_order(bo, [line("clean", 50, 0, 4)]).int_at("id")
      for minute in [10, 20] { _ = good_reference(otto, minute) }
      _ = run_angles(otto, own, 11, ["0", "2.2"])

      _ = worlds.secretly(owner: ann, outsiders: [bo, anonymous()], () => {
        placed = place_order(ann, [line("clean", 50, 0, 4), line("canard", 70, 0, 0)])
        _ = run_angles(otto, placed.int_at("id"), 12, ["0", "2", "4.2"])
        placed
      })

      worlds.also_get(["/orders?limit=1", "/remaining?limit=1", "/remaining?order_id={own + 1}"])
    },
    except: ["POST /orders"],
  )
}

test "placing an order tells an aerodynamicist nothing of what's in another's" {
  set_time_limit(5m)
  two_worlds.run(with_server, worlds => {
    (ann, bo) = (add_account("ann", :aerodynamicist), add_account("bo", :aerodynamicist))
    _ = worlds.secretly_either(
      owner: ann,
      outsiders: [bo],
      () => place_order(ann, [line("clean", 50, 0, 4)]),
      () => place_order(ann, [line("canard", 70, 6, 10)], speed: "0.2"),
    )
    expect place_order(bo, [line("clean", 50, 0, 4)]).status() == 201
  })
}
