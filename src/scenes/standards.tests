// Which standard judges a reference, and how a mistyped one is corrected. What the database itself
// refuses is in database_rules.tests.
import json
import sql
import tasks
import server/scenarios { TestClient, wait }
import ../main { after_upgrade, with_server }
import ../model { Model }
import ./support/replies {
  bill, column, entries, ids_by_page, judgment, results, rows, statuses, time_at,
}
import ./support/requests {
  add_account, admin, after_nine, line, loads, on_the_day, open_tunnel, place_order, reference_at,
  reject, replace_reference, run_at, set_standard, standard_from, upload_reference,
  withdraw_reference,
}
import ./support/setups { with_drifted_run, with_order }

with main

// ## The standard in force

test "a reference is judged once, and a new standard changes no verdict" {
  with_server(() => {
    otto = add_account("otto", :operator)
    expect reference_at(otto, "09:01").text_at("code") == "no_standard"
    expect set_standard(otto).status() == 403
    expect set_standard(admin()).status() == 201
    expect reference_at(otto, "09:01", lift: "0.505").status() == 201
    expect reference_at(otto, "09:02", lift: "0.52").status() == 201

    expect standard_from("09:03", lift: "0.52").status() == 201
    expect otto.get("/standards").json_at("items.0.standard.expected.lift") == "0.520000"
    expect reference_at(otto, "09:03", lift: "0.505").status() == 201
    expect reference_at(otto, "09:04", lift: "0.52").status() == 201

    listed = otto.get("/references")
    newest_first = [0, 1, 2, 3].map(at => listed.json_at("items.{at}.has_passed"))
    expect newest_first.join(" ") == "true false false true"
  })
}

test "a late reference isn't judged by a standard that was added after it ran" {
  with_order((otto, ann, id) => {
    _ = reference_at(otto, "09:00")
    _ = run_at(otto, id, "09:30")
    expect set_standard(admin(), lift: "0.52").status() == 201

    had_drifted = each(true, false)
    closing = reference_at(otto, "10:00", lift: if had_drifted { "0.52" } else { "0.5" })
    expect judgment(closing) == (1, not had_drifted)
    if had_drifted {
      expect closing.json_at("points") == `{"accepted":[],"reopened":[1,2,3]}`
      expect statuses(ann, id) == "drifted drifted drifted"
      expect bill(ann, id) == "0.00 of 37.50, 3 free"
    } else {
      expect closing.json_at("points") == `{"accepted":[1,2,3],"reopened":[]}`
      expect bill(ann, id) == "37.50 of 37.50, 0 free"
    }
  })
}

test "a standard judges from its start, and the first one judges what ran before any had started" {
  with_order((otto, _, _) => {
    expect standard_from("10:00").status() == 201
    expect judgment(reference_at(otto, "10:00", lift: "0.52")) == (2, true)
    expect judgment(reference_at(otto, "09:59", lift: "0.52")) == (1, false)
  })
}

test "of the standards that have started, the last added judges, even if it started first" {
  with_order((otto, _, _) => {
    expect standard_from("10:00", lift: "5.2").status() == 201
    expect standard_from("09:00").status() == 201
    expect judgment(reference_at(otto, "11:00", lift: "0.52")) == (3, true)
  })
}

test "a replacement is judged by the standard of its own time" {
  with_order(["09:00"], (otto, _, _) => {
    _ = standard_from("09:45")
    reply = replace_reference(otto, 1, on_the_day("10:00"), loads("0.52"))
    expect reply.int_at("standard_id") == 1 and reply.int_at("replacement.standard_id") == 2
    expect reply.json_at("replacement.has_passed") == "true"
  })
}

test "a reference that arrives together with a standard is judged by the one that was in force" {
  with_server(() => {
    otto = open_tunnel()
    start = each(none, some(on_the_day("09:05")))
    replies = simulate(only: [], () => tasks.map_index(2, i => {
      if i == 0 {
        set_standard(admin(), "0.52", start)
      } else {
        reference_at(otto, "09:10", lift: "0.52")
      }
    }))

    // If the reference came first, it's too late for a standard to start before it.
    is_in_force = start is not none and replies[0].status() == 201
    expect judgment(replies[1]) == if is_in_force { (2, true) } else { (1, false) }
    expect replies[0].status() == if is_in_force or start is none { 201 } else { 409 }
  })
}

// ## When a standard starts

test "a standard can't start in the future, or by the time of a stored reference" {
  with_order((otto, _, _) => {
    _ = reference_at(otto, "10:00")
    for time in ["10:00", "09:00"] {
      refusal = standard_from(time)
      expect refusal.status() == 409 and refusal.text_at("code") == "starts_too_early"
    }

    for time in ["2999-01-04T10:00:00Z", "{Clock.now() + 1s}", "10:01"] {
      refusal = set_standard(admin(), starts_at: time)
      expect refusal.status() == 400 and refusal.text_at("field") == "starts_at"
    }

    expect standard_from("10:01").status() == 201
    expect otto.get("/standards").int_at("items.size") == 2
  })
}

test "a standard with no start begins when it's added" {
  with_server(() => {
    otto = open_tunnel()
    wait(1m)
    sent = Clock.now()
    starts_at = json.decode<Moment>(set_standard(admin(), lift: "0.52").json_at("starts_at"))
    expect sent <= starts_at <= Clock.now()
    expect judgment(upload_reference(otto, "{starts_at - 1us}", loads())) == (1, true)
    expect judgment(upload_reference(otto, "{starts_at}", loads())) == (2, false)
  })
}

test "a misspelled start is refused, and isn't taken for a standard that starts now" {
  with_server(() => {
    standard = set_standard(admin()).json_at("standard")
    expect admin().post("/standards", standard).status() == 201
    misspelled = standard.replace(`"expected"`, `"start_at":"2027-01-04T10:00:00Z","expected"`)
    expect admin().post("/standards", misspelled).status() == 400
  })
}

// The release before starts judged the reference at 10:00 by standard 1, and then added another.
test "standards from before an upgrade have always been started, and their references stand" {
  saved: Sql = """
    insert into standard (lift, drag, moment, lift_limit, drag_limit, moment_limit)
      values (0.5, 0.03, -0.1, 0.01, 0.001, 0.005), (0.52, 0.03, -0.1, 0.01, 0.001, 0.005);
    insert into tunnel_log values ('2027-01-04T10:00Z');
    insert into reference (ran_at, standard_id, lift, drag, moment, has_passed)
      values ('2027-01-04T10:00Z', 1, 0.5, 0.03, -0.1, true)
    """

  after_upgrade(:before_standard_starts, saved, () => {
    expect standard_from("10:00").status() == 409
    expect standard_from("11:00", lift: "0.54").status() == 201
    expect column(admin().get("/standards"), "starts_at") == "2027-01-04T11:00:00.000Z null null"

    for time in ["09:00", "10:59", "11:00"] { _ = reference_at(admin(), time, lift: "0.52") }
    expect rows(admin().get("/references"), "items", ["standard_id", "has_passed"])
      == ["3 false", "2 true", "1 true", "2 true"]
    expect judgment(reject(admin(), 1)) == (1, false)
  })
}

// ## Correcting a standard

// Follows README.md, and calls `watch` after each step that can change a point. The right standard
// expects `lift`, and `later` has the start and the lift of each that was added after the mistyped
// one.
fn correct_standard(
  otto: TestClient,
  starts_at: Text,
  lift: Str,
  later: [(Text, Text)] = [],
  watch: fn(),
) {
  listed = otto.get("/references")
  start = json.decode<Moment>(json.quote(starts_at))
  newest_first = List
    .filled_by(Size(listed.int_at("items.size")), at => "items.{at}")
    .filter(item => time_at(listed, "{item}.ran_at") >= start)

  for item in newest_first {
    expect withdraw_reference(admin(), listed.int_at("{item}.id")).status() == 200
    watch()
  }

  expect set_standard(admin(), lift, starts_at).status() == 201
  for (its_start, its_lift) in later {
    expect set_standard(admin(), its_lift, its_start).status() == 201
  }

  for item in reverse newest_first {
    (ran_at, measured) = (listed.text_at("{item}.ran_at"), listed.json_at("{item}.loads"))
    reason = json.parse(listed.json_at(item)).at("rejected_because").opt_text()
    expect upload_reference(otto, ran_at, measured, reason).status() == 201
    watch()
  }
}

// Where README.md says to start the correction of the standard with this id.
fn start_to_correct(mistyped: Int) -> Text {
  oldest_first = rows(admin().get("/standards"), "items", ["starts_at"]).reversed()
  starts = oldest_first[mistyped - 1..]
  if mistyped == 1 or starts[0] == "null" { return "2000-01-01T00:00:00Z" }
  starts.min() else panic("it has its own start")
}

test "a mistyped standard can be replaced once the references that it judged are withdrawn" {
  with_order((otto, ann, id) => {
    expect standard_from("09:45", lift: "5.2").status() == 201
    _ = reference_at(otto, "09:00")
    _ = run_at(otto, id, "09:30")
    expect judgment(reference_at(otto, "10:00", lift: "0.52")) == (2, false)
    expect standard_from("09:45").status() == 409

    expect withdraw_reference(admin(), 2).status() == 200
    expect statuses(ann, id) == "awaiting_reference awaiting_reference awaiting_reference"
    expect standard_from("09:45").status() == 201

    again = reference_at(otto, "10:00", lift: "0.52")
    expect judgment(again) == (3, true) and again.json_at("points.accepted") == "[1,2,3]"
    expect bill(ann, id) == "37.50 of 37.50, 0 free"
    expect ids_by_page(ann, "/references") == [3, 2, 1]
  })
}

test "correcting a standard doesn't bill for a run that a rejected reference had spoiled" {
  with_drifted_run(:rejected, (otto, ann, id) => {
    correct_standard(otto, on_the_day("09:45"), "0.5", () => {})
    expect statuses(ann, id) == "drifted drifted drifted"
    expect bill(ann, id) == "0.00 of 37.50, 3 free"
  })
}

test "a failure that's withdrawn after the pass that follows it, and uploaded first, gives no result" {
  with_order((otto, ann, id) => {
    _ = reference_at(otto, "09:00")
    _ = run_at(otto, id, "09:30")
    _ = reference_at(otto, "10:00", lift: "0.55")
    _ = reference_at(otto, "11:00")

    correct_standard(otto, on_the_day("09:45"), "0.5", () => { expect results(ann, id).is_empty() })
    expect rows(ann.get("/references"), "items", ["id", "standard_id"])
      == ["5 2", "3 1", "4 2", "2 1", "1 1"]
    expect statuses(ann, id) == "drifted drifted drifted"
    expect entries(ann, id) == "charged ; credited "
  })
}

test "a mistyped first standard doesn't judge an earlier reference that arrives after its correction" {
  with_server(() => {
    _ = set_standard(admin(), lift_limit: "0.1")
    (otto, ann) = (add_account("otto", :operator), add_account("ann", :aerodynamicist))
    id = place_order(ann, [line("clean", 50, 0, 4)]).int_at("id")
    _ = reference_at(otto, "11:00")
    correct_standard(otto, start_to_correct(1), "0.5", () => {})

    expect judgment(reference_at(otto, "09:00", lift: "0.55")) == (2, false)
    _ = run_at(otto, id, "09:30")
    expect statuses(ann, id) == "drifted drifted drifted"
    expect bill(ann, id) == "0.00 of 37.50, 3 free"
  })
}

test "a mistyped standard from before there were starts judges nothing after its correction" {
  saved: Sql = """
    insert into standard (lift, drag, moment, lift_limit, drag_limit, moment_limit)
      values (0.5, 0.03, -0.1, 0.01, 0.001, 0.005), (0.5, 0.03, -0.1, 0.1, 0.001, 0.005)
    """

  after_upgrade(:before_standard_starts, saved, () => {
    _ = reference_at(admin(), "11:00")
    correct_standard(admin(), start_to_correct(2), "0.5", () => {})
    expect judgment(reference_at(admin(), "09:00", lift: "0.55")) == (3, false)
  })
}

// ## What any correction gives and bills

// Which standards a reference meets. The mistyped one expects 0.5, and the right one 0.51.
table Meets     | lift: Str | mistyped: Bool | right: Bool {
  both          | "0.505"   | true           | true
  only_mistyped | "0.495"   | true           | false
  only_right    | "0.515"   | false          | true
  neither       | "0.55"    | false          | false
}

data Filed { meets: Meets, is_rejected: Bool }
type FiledAt = Int where 0 <= it < 5

// Point n is run between the nth reference and the next. Those from `start` on are judged again.
fn try_correction(filed: [Filed; 5], start: FiledAt, are_runs_late: Bool) {
  was_passing = filed.map(each => each.meets.mistyped and not each.is_rejected)
  is_passing = List.filled_by(5, at => {
    was_rejected = filed[at].meets.mistyped and filed[at].is_rejected
    if at < start { was_passing[at] } else { filed[at].meets.right and not was_rejected }
  })

  points = [1, 2, 3, 4]
  before = points.filter(n => was_passing[n - 1] and was_passing[n]).map(n => "{n}")
  after = points.filter(n => is_passing[n - 1] and is_passing[n]).map(n => "{n}")

  with_server(() => {
    (otto, ann) = (open_tunnel(), add_account("ann", :aerodynamicist))
    id = place_order(ann, [line("clean", 50, 2, 8)]).int_at("id")
    for at, each in filed { _ = reference_at(otto, after_nine(at * 10), each.meets.lift) }

    if not are_runs_late { run_each_point(otto, id) }
    for at, each in filed {
      if each.is_rejected { _ = reject(otto, at + 1) }
    }

    if are_runs_late { run_each_point(otto, id) }
    expect given_points(ann, id) == before

    was_billed = billed_points(ann, id)
    correct_standard(otto, on_the_day(after_nine(start * 10)), "0.51", () => {
      expect given_points(ann, id).all(point => before.has(point) or after.has(point))
    })

    expect given_points(ann, id) == after
    expect billed_points(ann, id).filter(point => not before.has(point) and not after.has(point))
      == was_billed.filter(point => not before.has(point) and not after.has(point))
  })
}

fn run_each_point(otto: TestClient, order: Int) {
  for n in 1..=4 { _ = run_at(otto, order, after_nine(n * 10 - 5), ["{n * 2}"]) }
}

fn given_points(client: TestClient, order: Int) -> List<Text> {
  rows(client.get("/orders/{order}/results"), "items", ["point_id"])
}

fn billed_points(client: TestClient, order: Int) -> List<Text> {
  rows(client.get("/orders/{order}/bill"), "charges", ["point_id"])
}

test "a correction gives and bills only points that are accepted before it or after it" (
  filed: [Filed; 5],
  start: FiledAt,
  are_runs_late: Bool,
) {
  set_time_limit(5m)
  try_correction(filed, start, are_runs_late)
}

test "one bad reference among good ones spoils its points all through a correction" {
  set_time_limit(5m)
  var filed = [Filed { meets: :both, is_rejected: false }; 5]
  filed[each(1..4)] =
    each(Filed { meets: :neither, is_rejected: false }, Filed { meets: :both, is_rejected: true })
  try_correction(filed, 1, true)
}

// ## What judges after any correction

const minute_count = 14

type Minute = Int where 0 <= it < minute_count
type Position = Int where 0 <= it < 3

// What each of three standards should expect. A reference that meets one fails the others.
const lifts: [Str; 3] = ["0.5", "0.52", "0.54"]

// One of three standards is mistyped, and is corrected when there's one reference, at `stored`.
fn try_mistyped(starts: [Minute; 3], mistyped: Position, stored: Minute) {
  typed_right = Model { points: [], minutes: [], starts: starts.list().map(start => Int(start)) }
  with_server(() => {
    for at, start in starts {
      _ = standard_from(after_nine(start), if at == mistyped { "5.2" } else { lifts[at] })
    }

    _ = reference_at(admin(), after_nine(stored), lifts[typed_right.standard_at(stored)])

    later = [0, 1, 2]
      .filter(at => at > mistyped)
      .map(at => (on_the_day(after_nine(starts[at])), Text(lifts[at])))
    correct_standard(admin(), start_to_correct(mistyped + 1), lifts[mistyped], later, () => {})

    // Each of these meets only the standard that should have been in force.
    for minute in 0..minute_count {
      if minute == stored { continue }
      _ = reference_at(admin(), after_nine(minute), lifts[typed_right.standard_at(minute)])
    }

    listed = admin().get("/references")
    counted = List
      .filled_by(Size(listed.int_at("items.size")), at => listed.json_at("items.{at}"))
      .filter(item => not item.contains("withdrawn_at"))
    expect counted.size == minute_count and counted.all(item => item.contains(`"has_passed":true`))
  })
}

test "after a correction, every reference is judged as if the standard had been typed right" (
  starts: [Minute; 3],
  mistyped: Position,
  stored: Minute,
) {
  set_time_limit(5m)
  try_mistyped(starts, mistyped, stored)
}

test "any of three standards can be corrected, whether they start in order or not" {
  set_time_limit(5m)
  starts: [Minute; 3] = each([3, 6, 9], [9, 6, 3])
  try_mistyped(starts, each(0..3), 4)
}
