// Takes the same actions in the server and in the plain model of ../model.tests, and compares them.
import decimal
import json
import server/scenarios { Reply, TestClient }
import ../main { with_server }
import ../model { Event, Model, Point, Reading, Run }
import ./support/replies { judgment, rows, statuses }
import ./support/requests {
  add_account, admin, after_nine, line, loads, loose, on_the_day, open_tunnel, place_order, reading,
  reject, replace_reference, set_standard, upload_readings, upload_reference, withdraw_reference,
  withdraw_run,
}

with main

// ## Actions

type Minute = Int where 0 <= it < 14

type Aim =
  | hit
  | miss_then_hit_twice
  | wrong_speed
  | wrong_angle
  | off_scale
  | off_scale_then_hit
  | hit_with_extra_places
  | miss_by_extra_places
  | skip

// A run aims at 0 and 2 degrees at 50 m/s, and at 0 degrees at 60 m/s.
data Plan { is_second_order: Bool, is_flaps: Bool, aims: [Aim; 3] }

// `replacement` is a minute and whether it meets its standard, and is only sent for a reference.
data Withdrawal {
  minute: Minute,
  is_by_admin: Bool = true,
  replacement: (Minute, Bool)? = none,
  is_replacement_rejected: Bool = false,
}

// A reference passes or drifts by the standard of its day. A standard may be sent without a start.
type Action =
  | pass(Minute)
  | drift(Minute)
  | reject(Minute)
  | arrive_rejected(Minute)
  | run(Minute, Plan)
  | standard(Minute?)
  | withdraw(Withdrawal)

type Actions = List<Action> where it.size <= 14

// The scene itself comes after every Minute.
const minute_of_scene = 14

const spots = [(500_000, 0), (500_000, 20_000), (600_000, 0)]

fn Plan.run(self) -> Run {
  var readings = [Reading { speed: 0, angle: 0 }, Reading { speed: -100, angle: 3_600_010 }].list()
  for at, (speed, angle) in spots {
    errors: List<(Int, Int, Int)> = match @aims[at] {
      :hit => [(5_000, -1_000, 0)]
      :miss_then_hit_twice => [(0, -1_010, 0), (-5_000, 1_000, 0), (0, 0, 0)]
      :wrong_speed => [(-5_010, 0, 0)]
      :wrong_angle => [(0, 1_010, 0)]
      :off_scale => [(0, 0, -10_000_010_000)]
      :off_scale_then_hit => [(0, 0, 10_000_010_000), (0, 0, 10_000_000_000)]
      :hit_with_extra_places => [(25_005, 0, 0), (4_995, -125, -9_999_999_995)]
      :miss_by_extra_places => [
        (5_001, 0, 0),
        (0, -1_004, 0),
        (0, 0, 10_000_000_001),
        (-25_005, 5_004, 0),
      ]
      :skip => []
    }

    for (faster, steeper, moment) in errors {
      readings.push(Reading { speed: speed + faster, angle: angle + steeper, moment })
    }
  }

  Run {
    order: if @is_second_order { 2 } else { 1 },
    configuration: if @is_flaps { "flaps" } else { "clean" },
    readings,
  }
}

// Places two orders that ask for the same, and returns their points. The flaps have no 2 degrees.
fn place_twin_orders(client: TestClient) -> List<Point> {
  var points = List<Point>()
  for order in 1..=2 {
    wanted = [
      ("flaps", 60, 0),
      ("clean", 50, 2),
      ("clean", 60, 0),
      ("flaps", 50, 0),
      ("clean", 50, 0),
    ]
    _ = place_order(client, wanted.map(((name, speed, angle)) => line(name, speed, angle, angle)))
    for (configuration, speed, angle) in wanted {
      id = points.size + 1
      points.push(Point { id, order, configuration, speed: speed * 1000, angle: angle * 1000 })
    }
  }

  points
}

// ## Comparing

fn thousandths(count: Int) -> Text { (F64(count) / 1000).to_fixed(3) }
fn shown(sent: Int) -> Text { thousandths(model.rounded(sent)) }
fn dollars(points: Int) -> Text { (F64(points) * 12.5).to_fixed(2) }

fn expect_same_order(client: TestClient, order: Int, plain: Model) {
  points = plain.points.filter(point => point.order == order)
  expect statuses(client, order) == points.map(point => plain.status(point)).join(" ")

  results = points.filter_map(point => {
    found = try plain.result(point)
    "{point.id} {point.configuration} {shown(found.reading.speed)} "
      + "{shown(found.reading.angle)} {found.minute}.000000 {found.place + 1}.000000 "
      + decimal.text(model.rounded(found.reading.moment), 6)
  })

  fields = [
    "point_id", "configuration", "speed", "angle", "loads.lift", "loads.drag", "loads.moment",
  ]
  expect rows(client.get("/orders/{order}/results"), "items", fields) == results

  reply = client.get("/orders/{order}/bill")
  charges = plain.charges.filter(id => points.any(point => point.id == id)).sorted()
  credits = plain.credits.filter(id => points.any(point => point.id == id)).sorted()
  expect rows(reply, "charges", ["point_id", "amount"]) == charges.map(id => "{id} 12.50")
  expect rows(reply, "credits", ["point_id", "amount"]) == credits.map(id => "{id} 12.50")
  expect reply.json_at("total") == dollars(charges.size - credits.size)
  expect reply.json_at("quote") == dollars(points.size)
  expect reply.int_at("free_repeats_owed")
    == points.count(point => plain.remains(point) and plain.was_tried(point))
}

fn expect_same_work(client: TestClient, plain: Model) {
  var groups = List<(Text, List<Text>)>()
  for name in ["clean", "flaps"] {
    left = plain.points.filter(point => point.configuration == name and plain.remains(point))
    items = left.sorted_by(point => (point.order, point.speed, point.angle)).map(point => {
      work = if plain.was_tried(point) { "free_repeat" } else { "first_attempt" }
      "{point.id} {point.order} {thousandths(point.speed)} {thousandths(point.angle)} {work} "
        + plain.status(point)
    })

    if not items.is_empty() { groups.push((name, items)) }
  }

  reply = client.get("/remaining")
  expect rows(reply, "configurations", ["configuration"]) == groups.map(group => group.0)
  for at, (_, items) in groups {
    fields = ["id", "order_id", "speed", "angle", "work", "status"]
    expect rows(reply, "configurations.{at}.points", fields) == items
  }
}

// ## Acting

fn send_run(otto: TestClient, minute: Int, run: Run, plain: Model) -> Reply {
  // To show where a result came from, its lift is its run's minute, and its drag is its place.
  readings = List.filled_by(run.readings.size, at => {
    taken = run.readings[at]
    measured = loads("{minute}", "{at + 1}", "{taken.moment}e-7")
    reading(decimal.text(taken.speed, 4), decimal.text(taken.angle, 4), measured)
  })

  reply =
    upload_readings(otto, run.order, on_the_day(after_nine(minute)), readings, run.configuration)
  if reply.status() != 201 { return reply }

  expect rows(reply, "readings", ["point_id", "fit"]) == run.readings.map(taken => {
    point = plain.point_for(run, taken) else return "null null"
    "{point.id} {if point.is_hit_by(taken) { "within_tolerance" } else { "out_of_tolerance" }}"
  })

  reply
}

// In thousandths. Each standard expects 0.02 more than the one before, so a reference that has
// drifted from one would pass the next.
fn lift_of_standard(position: Int) -> Int { 500 + 20 * position }

fn send_standard(start: Minute?, edit plain: Model) {
  lift = thousandths(lift_of_standard(plain.starts.size))
  reply = set_standard(admin(), lift, start.map(minute => on_the_day(after_nine(minute))))
  expect reply.status() == if plain.add_standard(start else minute_of_scene) { 201 } else { 409 }
  expect admin().get("/standards").int_at("items.size") == plain.starts.size
}

fn send_reference(
  otto: TestClient,
  minute: Int,
  lift_error: Int,
  plain: Model,
  rejected_because: Str? = none,
) -> Reply {
  position = plain.standard_at(minute)
  lift = thousandths(lift_of_standard(position) + lift_error)
  reply = upload_reference(otto, on_the_day(after_nine(minute)), loads(lift), rejected_because)
  if reply.status() != 201 { return reply }

  standards = admin().get("/standards")
  id = standards.int_at("items.{plain.starts.size - 1 - position}.id")
  expect judgment(reply) == (id, lift_error <= 10 and rejected_because is none)
  reply
}

// Withdraws the first upload from that minute on, if there is one, in both the server and the
// model.
fn send_withdrawal(
  otto: TestClient,
  wanted: Withdrawal,
  edit plain: Model,
  edit ids: Map<Int, Int>,
) {
  later = plain.minutes[wanted.minute..].find_where(event => event is not none) else return
  minute = wanted.minute + later
  event = plain.minutes[minute] else panic("it was just found")
  id = ids.get(minute) else panic("each upload has an id")
  replacement: (Int, Bool)? = if event is :reference(_) {
    wanted.replacement.map(((at, passes)) => (Int(at), passes))
  } else {
    none
  }

  client = if wanted.is_by_admin { admin() } else { copy otto }
  reply = match (event, replacement) {
    (:run(run), _) => withdraw_run(client, run.order, id)
    (_, none) => withdraw_reference(client, id)
    (_, some((at, passes))) => {
      lift = lift_of_standard(plain.standard_at(at)) + if passes { 5 } else { 20 }
      rejected_because: Str? = if wanted.is_replacement_rejected { loose } else { none }
      replace_reference(
        client,
        id,
        on_the_day(after_nine(at)),
        loads(thousandths(lift)),
        rejected_because,
      )
    }
  }

  is_forbidden = event == :reference(false) and not wanted.is_by_admin
  is_taken = replacement is some((at, _)) and at != minute and plain.minutes[at] is not none
  expect reply.status() == if is_forbidden { 403 } else if is_taken { 409 } else { 200 }
  if reply.status() != 200 { return }

  if replacement is some((at, _)) { ids[at] = reply.int_at("replacement.id") }
  judged = replacement.map(((at, passes)) => (at, passes and not wanted.is_replacement_rejected))
  expect reply.json_at("points") == json.encode(plain.withdraw(minute, judged))
}

// Takes the action in both the server and the model. `ids` has each upload's id by its minute.
fn act(otto: TestClient, action: Action, edit plain: Model, edit ids: Map<Int, Int>) {
  (minute, event, reply) = match action {
    :pass(at) => (at, Event.reference(true), send_reference(otto, at, 5, plain))
    :drift(at) => (at, Event.reference(false), send_reference(otto, at, 20, plain))
    :arrive_rejected(at) => (at, Event.reference(false), send_reference(otto, at, 5, plain, loose))
    :reject(at) if plain.minutes[at] is not some(:reference(_)) => return
    :reject(at) =>
      (at, Event.reference(false), reject(otto, ids.get(at) else panic("it has an id")))
    :run(at, plan) => (at, Event.run(plan.run()), send_run(otto, at, plan.run(), plain))
    :standard(start) => return send_standard(start, edit plain)
    :withdraw(wanted) => return send_withdrawal(otto, wanted, edit plain, edit ids)
  }

  expect reply.status() == match (action, plain.minutes[minute]) {
    (:reject(_), some(:reference(true))) => 200
    (_, none) => 201
    else => 409
  }

  if reply.status() == 409 { return }

  ids[minute] = reply.int_at("id")
  expect reply.json_at("points") == json.encode(plain.record(minute, event))
}

// The references in `passes` come first, and only their replies are compared.
fn compare_with_model(passes: [Minute], actions: [Action]) {
  with_server(() => {
    (otto, ann) = (open_tunnel(), add_account("ann", :aerodynamicist))
    points = place_twin_orders(ann)
    var plain = Model { points, minutes: List.filled(14, none), starts: [minute_of_scene] }
    var ids = Map<Int, Int>()
    for minute in passes { act(otto, :pass(minute), edit plain, edit ids) }

    for action in actions {
      act(otto, action, edit plain, edit ids)
      for order in 1..=2 { expect_same_order(ann, order, plain) }
      expect_same_work(ann, plain)
    }
  })
}

// ## The tests

// Few random lists would get a point accepted, so a case may start with some references.
test "the server agrees with a plain model after each upload, in any order" (
  starts_empty: Bool,
  actions: Actions,
) {
  set_time_limit(5m)
  compare_with_model(if starts_empty { [] } else { [0, 5, 10] }, actions)
}

// A standard can't start before a stored reference, so few random lists would have several in use.
test "the server agrees with the model on which of several standards judges each reference" (
  starts: [Minute?; 3],
  minutes: [Minute; 3],
  late_start: Minute?,
) {
  set_time_limit(5m)
  standards = starts.map(start => Action.standard(start))
  references = minutes.map(minute => Action.drift(minute))
  compare_with_model([], standards + references + [:standard(late_start), :pass(13)])
}

test "the server agrees with the model as points go through every status" {
  clean = Plan { is_second_order: false, is_flaps: false, aims: [:hit, :wrong_speed, :hit] }
  flaps = Plan { is_second_order: true, is_flaps: true, aims: [:miss_then_hit_twice, :hit, :skip] }
  again = Plan { ..clean, aims: [:miss_then_hit_twice, :hit, :wrong_angle] }
  compare_with_model(
    [],
    [
      :run(3, clean),
      :run(4, flaps),
      :pass(1),  // The points that were hit now wait,
      :pass(6),  // and are accepted.
      :run(9, again),
      :drift(5),  // One goes back to waiting, and the others have drifted.
      :drift(13),
      :pass(11),       // This rescues the run at 9.
      :run(7, again),  // Its points' results change.
      :run(8, flaps),
      :reject(6),
      :reject(6),
    ],
  )
}

test "the server agrees with the model on readings that have extra places" {
  aims = [Aim.hit_with_extra_places, :miss_by_extra_places, :hit_with_extra_places]
  first = Plan { is_second_order: false, is_flaps: false, aims }
  again = Plan { ..first, aims: [:miss_by_extra_places, :hit_with_extra_places, :skip] }
  compare_with_model([0, 5], [:run(2, first), :run(3, again), :withdraw(Withdrawal { minute: 2 })])
}

// Few random lists would withdraw something that a charge depends on, so these start with some.
test "the server agrees with the model as uploads are withdrawn from among charged points" (
  plans: [Plan; 2],
  rejected: Minute,
  withdrawals: [Withdrawal; 4],
  last: Action,
) {
  set_time_limit(5m)
  good = Plan { ..plans[0], aims: [:hit, :hit, :hit] }
  uploads: List<Action> = [
    :run(2, good),
    :run(7, plans[0]),
    :run(8, plans[1]),
    :reject(rejected),
    :drift(12),
  ]
  compare_with_model([0, 5, 10], uploads + withdrawals.map(each => Action.withdraw(each)) + [last])
}

test "the server agrees with the model as points are charged, credited and charged again" {
  clean = Plan { is_second_order: false, is_flaps: false, aims: [:hit, :hit, :hit] }
  partial = Plan { ..clean, aims: [:hit, :wrong_speed, :skip] }
  compare_with_model(
    [0, 5, 10],
    [
      :run(2, clean),
      :run(7, partial),
      :withdraw(Withdrawal { minute: 5, replacement: (4, false) }),  // Both runs drift.
      :withdraw(Withdrawal { minute: 4, is_by_admin: false }),
      :withdraw(Withdrawal { minute: 4, replacement: (7, true) }),
      :withdraw(Withdrawal { minute: 4 }),
      :reject(10),
      :withdraw(Withdrawal { minute: 2 }),  // Only the point with no other attempt is credited.
      :run(2, Plan { ..clean, is_second_order: true }),
      :withdraw(Withdrawal { minute: 10, replacement: (10, true) }),
      :withdraw(Withdrawal { minute: 0 }),
      :withdraw(Withdrawal { minute: 7 }),
    ],
  )
}
