// Writes that are sent again under the same idempotency key.
import tasks
import server/scenarios { Reply, wait }
import ../main { with_server }
import ./support/replies {
  all_that_is_stored, bill, column, entries, expect_already_withdrawn, rows, statuses, whole,
}
import ./support/requests {
  add_account, admin, after_nine, line, loads, on_the_day, place_order, reference_at, reject,
  replace_reference, run_at, under_key, withdraw_reference, withdraw_run,
}
import ./support/setups { between_passes, with_order }

with main

// ## Keys

test "a key is remembered for 24 hours, and only for the account that sent it" {
  with_order((otto, _, _) => {
    by_file = under_key(otto, "reference-1000.json")
    _ = reference_at(by_file, "10:00")
    _ = withdraw_reference(otto, 1)
    expect reference_at(under_key(admin(), "reference-1000.json"), "10:00").int_at("id") == 2
    _ = withdraw_reference(otto, 2)

    wait(23h + 59m)
    expect_already_withdrawn(reference_at(by_file, "10:00"))
    wait(2m)
    expect reference_at(by_file, "10:00").int_at("id") == 3
  })
}

test "a refusal doesn't use up its key, and a write that's stored does" {
  between_passes((otto, ann, _) => {
    keyed = under_key(otto, "reference.json")
    replies = ["10:00", "11:00", "12:00", "11:00"].map(time => reference_at(keyed, time))
    expect replies.map(reply => reply.status()) == [409, 201, 409, 201]
    expect replies[0].text_at("code") == "time_taken" and replies[2].text_at("code") == "key_reused"
    expect whole(replies[3]) == whole(replies[1])
    expect ann.get("/references").int_at("items.size") == 3
  })
}

// ## After a failure

test "an order whose reply was lost isn't placed again by a retry with its key" {
  with_server(() => {
    ann = add_account("ann", :aerodynamicist).with_header("idempotency-key", "wing")
    _ = simulate(only: [:lost_reply], () => place_order(ann, [line("clean", 50, 0, 4)]))
    expect place_order(ann, [line("clean", 50, 0, 4)]).status() == 201
    expect ann.get("/orders").int_at("items.size") == 1
  })
}

test "whatever fails, a reference that's sent again accepts and bills its points once" {
  set_time_limit(5m)
  with_order((otto, ann, id) => {
    _ = reference_at(otto, "09:10")
    _ = run_at(otto, id, "09:11", ["0", "2"])

    retrying = otto.with_header("idempotency-key", "closing")
    _ = simulate(() => reference_at(retrying, "09:20"))
    expect reference_at(retrying, "09:20").json_at("points.accepted") == "[1,2]"
    expect statuses(ann, id) == "accepted accepted not_run"
    expect bill(ann, id) == "25.00 of 37.50, 0 free"
  })
}

test "whatever fails, a replacement that's sent again is stored once, and credits its points once" {
  set_time_limit(5m)
  between_passes((otto, ann, id) => {
    _ = run_at(otto, id, "09:30")

    retrying = otto.with_header("idempotency-key", "correction")
    _ = simulate(() => replace_reference(retrying, 2, on_the_day("10:00"), loads("0.52")))
    again = replace_reference(retrying, 2, on_the_day("10:00"), loads("0.52"))
    expect again.json_at("points.credited") == "[1,2,3]"
    expect column(ann.get("/references"), "has_passed") == "false true true"
    expect entries(ann, id) == "charged 1 2 3; credited 1 2 3"
  })
}

// ## After a withdrawal

test "a reference that's been withdrawn is refused under its old key, and stored under a new one" {
  with_order(["09:00", "11:00"], (otto, ann, id) => {
    _ = run_at(otto, id, "09:30")

    by_file = under_key(otto, "reference-1000.json")
    first = reference_at(by_file, "10:00", lift: "0.55")
    expect first.status() == 201
    expect whole(reference_at(by_file, "10:00", lift: "0.55")) == whole(first)

    expect withdraw_reference(admin(), 3).json_at("points.accepted") == "[1,2,3]"
    expect_already_withdrawn(reference_at(by_file, "10:00", lift: "0.55"))
    expect ann.get("/references").int_at("items.size") == 3

    again = reference_at(under_key(otto, "reference-1000.json-2"), "10:00", lift: "0.55")
    expect again.status() == 201 and again.json_at("points.reopened") == "[1,2,3]"
    expect ann.get("/references").int_at("items.size") == 4
  })
}

test "a run that's been withdrawn is refused under its old key, and its withdrawal can be repeated" {
  between_passes((otto, ann, id) => {
    (by_file, withdrawing) = (under_key(otto, "run-0930.json"), under_key(otto, "withdraw-0930"))
    _ = run_at(by_file, id, "09:30")
    first = withdraw_run(withdrawing, id, 1)
    expect first.status() == 200 and whole(withdraw_run(withdrawing, id, 1)) == whole(first)

    expect_already_withdrawn(run_at(by_file, id, "09:30"))
    expect statuses(ann, id) == "not_run not_run not_run"
    expect bill(ann, id) == "0.00 of 37.50, 0 free"

    expect run_at(under_key(otto, "run-0930.json-2"), id, "09:30").status() == 201
    expect bill(ann, id) == "37.50 of 37.50, 0 free"
    expect_already_withdrawn(run_at(by_file, id, "09:30"))
  })
}

test "a repeat that arrives together with its upload's withdrawal stores nothing" {
  between_passes((otto, ann, id) => {
    by_file = under_key(otto, "run-0930.json")
    first = run_at(by_file, id, "09:30")
    replies = simulate(only: [], () => tasks.map_index(2, i => {
      if i == 0 { withdraw_run(otto, id, 1) } else { run_at(by_file, id, "09:30") }
    }))

    expect replies[0].status() == 200
    if whole(replies[1]) != whole(first) { expect_already_withdrawn(replies[1]) }
    expect column(ann.get("/orders/{id}/runs"), "withdrawn_by") == "2"
    expect bill(ann, id) == "0.00 of 37.50, 0 free"
  })
}

// ## Any writes

type Nth = Int where 1 <= it <= 3

// An upload is of the nth time, and the others are of the nth id.
type Write =
  | run(Nth)
  | reference(Nth)
  | reject(Nth)
  | withdraw_run(Nth)
  | withdraw_reference(Nth)
  | replace(Nth)

type Writes = List<Write> where it.size <= 6

// Each write has a key of its own, so sending it again is a repeat.
fn Write.send(self, order: Int) -> Reply {
  client = under_key(admin(), "{self}")
  match self {
    :run(n) => run_at(client, order, after_nine(n * 10 + 5), ["0"])
    :reference(n) => reference_at(client, after_nine(n * 10))
    :reject(n) => reject(client, n)
    :withdraw_run(n) => withdraw_run(client, order, n)
    :withdraw_reference(n) => withdraw_reference(client, n)
    :replace(n) => replace_reference(client, n, on_the_day(after_nine(n * 10)), loads())
  }
}

// Whether the run or the reference in an upload's reply is listed, and isn't withdrawn.
fn Write.stands(self, order: Int, reply: Reply) -> Bool {
  listed = admin().get(if self is :run(_) { "/orders/{order}/runs" } else { "/references" })
  at = rows(listed, "items", ["id"]).find(reply.json_at("id")) else return false
  not listed.json_at("items.{at}").contains("withdrawn_at")
}

// Sends two references and a run between them, then these, and then all of them again.
fn try_repeats(writes: [Write]) {
  all = [Write.reference(1), :reference(2), :run(1)].list() + writes
  with_order((_, _, id) => {
    var firsts = Map<Write, Reply>()
    for write in all + all {
      before = all_that_is_stored(id)
      reply = write.send(id)
      if reply.status() == 201 { expect write.stands(id, reply) }

      if firsts.get(write) is some(first) {
        if first.status() == 201 and not write.stands(id, first) {
          expect_already_withdrawn(reply)
        } else {
          expect whole(reply) == whole(first)
        }

        expect all_that_is_stored(id) == before
      } else if reply.status() < 300 {
        firsts[write] = reply
      }
    }
  })
}

test "whatever is repeated, a 201 names an upload that stands, and all else gets its first reply" (
  writes: Writes,
) {
  set_time_limit(5m)
  try_repeats(writes)
}

test "a rejection and a replacement get their first replies, after their references are withdrawn" {
  try_repeats([:reject(1), :withdraw_reference(1), :replace(2), :withdraw_reference(3)])
}
