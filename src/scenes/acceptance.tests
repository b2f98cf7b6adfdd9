// When runs and references accept a point, and when they reopen it.
import tasks
import ../main
import ./support/replies { bill, column, statuses }
import ./support/requests {
  add_account, after_nine, line, place_order, reference_at, reject, run_at, upload_run,
}
import ./support/setups { with_order }

with main

// ## One upload at a time

test "a point that's within tolerance is accepted once a second reference passes" {
  with_order((otto, ann, id) => {
    _ = reference_at(otto, "09:10")
    _ = run_at(otto, id, "09:11", ["0.1", "2.101"])
    expect statuses(ann, id) == "awaiting_reference out_of_tolerance not_run"
    expect ann.get("/orders/{id}/results").int_at("items.size") == 0

    expect reference_at(otto, "09:20").json_at("points") == `{"accepted":[1],"reopened":[]}`
    expect statuses(ann, id) == "accepted out_of_tolerance not_run"
    expect column(ann.get("/orders/{id}/results"), "angle") == "0.100"
  })
}

test "a result has all that its reading measured, and is the point's earliest good one" {
  with_order(["09:10", "09:20"], (otto, ann, id) => {
    _ = upload_run(otto, id, "09:15", "clean", [("50", "2")])

    // This run is uploaded later but was made earlier. It misses once, and then hits twice.
    run = upload_run(otto, id, "09:12", "clean", [("50.501", "2"), ("49.6", "2.07"), ("50", "2")])
    expect run.json_at("points") == `{"accepted":[],"reopened":[]}`
    expect ann.get("/orders/{id}/results").json_at("items")
      == `[{"point_id":2,"configuration":"clean","speed":49.600,"angle":2.070,`
        + `"loads":{"lift":9.120000,"drag":2.000000,"moment":-1.000000},"run_id":2}]`
  })
}

test "a failed reference spoils the runs on both sides of it, as far as the next references" {
  with_order((otto, ann, id) => {
    _ = reference_at(otto, "09:10")
    _ = run_at(otto, id, "09:11", ["0"])
    _ = reference_at(otto, "09:20")
    _ = run_at(otto, id, "09:21", ["0", "2"])
    expect reference_at(otto, "09:30", lift: "0.52").json_at("points")
      == `{"accepted":[],"reopened":[2]}`
    _ = run_at(otto, id, "09:31", ["4"])
    expect reference_at(otto, "09:40").json_at("points") == `{"accepted":[],"reopened":[]}`
    expect statuses(ann, id) == "accepted drifted drifted"

    _ = run_at(otto, id, "09:41", ["2", "4"])
    expect reference_at(otto, "09:50").json_at("points.accepted") == "[2,3]"
    expect column(ann.get("/orders/{id}/results"), "loads.lift") == "9.110000 9.410000 9.410000"
  })
}

test "a late upload takes its place by the time at which it was run" {
  with_order((otto, ann, id) => {
    _ = reference_at(otto, "09:10")
    _ = reference_at(otto, "09:50")
    _ = run_at(otto, id, "09:05", ["4"])
    expect run_at(otto, id, "09:20", ["0"]).json_at("points.accepted") == "[1]"
    expect run_at(otto, id, "09:40", ["2"]).json_at("points.accepted") == "[2]"
    expect statuses(ann, id) == "accepted accepted no_reference_before"

    expect reference_at(otto, "09:30", lift: "0.52").json_at("points.reopened") == "[1,2]"
    expect ann.get("/orders/{id}/results").int_at("items.size") == 0
    expect reference_at(otto, "09:25").json_at("points.accepted") == "[1]"
    expect reference_at(otto, "09:01").json_at("points.accepted") == "[3]"
    expect statuses(ann, id) == "accepted drifted accepted"
  })
}

test "rejecting a reference reopens the points of every order that had nothing else to stand on" {
  with_order((otto, ann, id) => {
    bo = add_account("bo", :aerodynamicist)
    other = place_order(bo, [line("clean", 50, 0, 2)]).int_at("id")
    references =
      ["09:10", "09:20", "09:30", "09:40"].map(time => reference_at(otto, time).int_at("id"))
    _ = run_at(otto, id, "09:11", ["0", "2"])
    _ = run_at(otto, other, "09:21", ["0"])
    _ = run_at(otto, id, "09:31", ["2", "4"])
    expect column(ann.get("/orders/{id}/results"), "run_id") == "1 1 3"

    expect reject(ann, references[1]).status() == 403 and reject(otto, 99).status() == 404
    expect reject(otto, references[1]).json_at("points") == `{"accepted":[],"reopened":[1,4]}`
    expect statuses(ann, id) == "drifted accepted accepted"
    expect statuses(bo, other) == "drifted not_run"
    expect column(ann.get("/orders/{id}/results"), "run_id") == "3 3"

    expect reject(otto, references[1]).text_at("code") == "already_failed"
    expect ann.get("/references").text_at("items.2.rejected_because") == "The balance was loose."
  })
}

// ## Uploads that arrive together

test "two runs and their closing reference arrive at once, and each point is billed once" {
  with_order((otto, ann, id) => {
    _ = reference_at(otto, "09:10")
    replies = simulate(only: [], () => tasks.map_index(3, i => {
      if i == 2 {
        reference_at(otto, "09:20")
      } else {
        run_at(otto, id, after_nine(11 + i), ["0", "2"])
      }
    }))

    expect replies.all(reply => reply.status() == 201)
    expect replies.sum(reply => reply.int_at("points.accepted.size")) == 2
    expect column(ann.get("/orders/{id}/results"), "loads.lift") == "9.110000 9.110000"
    expect bill(ann, id) == "25.00 of 37.50, 0 free"
  })
}

test "a run that arrives together with the failure of its reference doesn't stay accepted" {
  with_order((otto, ann, id) => {
    references = ["09:10", "09:20"].map(time => reference_at(otto, time).int_at("id"))
    is_rejection = each(true, false)
    replies = simulate(only: [], () => tasks.map_index(2, i => {
      if i == 0 { return run_at(otto, id, "09:11", ["0"]) }
      if is_rejection {
        reject(otto, references[1])
      } else {
        reference_at(otto, "09:15", lift: "0.52")
      }
    }))

    expect replies.all(reply => reply.status() < 300)
    expect statuses(ann, id) == "drifted not_run not_run"
  })
}
