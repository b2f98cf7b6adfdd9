// Taking back a run or a reference. billing.tests has more on the credits that this earns.
import tasks
import ../main { with_server }
import ./support/replies {
  bill, column, entries, expect_already_withdrawn, ids_by_page, no_changes, outline, rows, statuses,
  time_at,
}
import ./support/requests {
  add_account, admin, line, loads, on_the_day, open_tunnel, place_order, reading, reference_at,
  reject, replace_reference, run_at, upload_readings, withdraw_reference, withdraw_run,
}
import ./support/setups { between_passes, with_drifted_run, with_order }

with main

// ## A run

test "a withdrawn run's points are first attempts again, and its time is free" {
  with_server(() => {
    (otto, ann) = (open_tunnel(), add_account("ann", :aerodynamicist))
    id = place_order(ann, [line("clean", 50, 0, 4), line("flaps-20", 50, 0, 4)]).int_at("id")
    for time in ["09:00", "10:00"] { _ = reference_at(otto, time) }
    _ = run_at(otto, id, "09:30")
    withdrawn = withdraw_run(otto, id, 1)
    expect withdrawn.status() == 200
    expect withdrawn.json_at("points") == `{"accepted":[],"reopened":[1,2,3],"credited":[1,2,3]}`
    expect bill(ann, id) == "0.00 of 75.00, 0 free"
    expect statuses(ann, id) == "not_run not_run not_run not_run not_run not_run"
    expect outline(ann.get("/remaining")) == "clean: 1 2 3; flaps-20: 4 5 6"
    expect ann.get("/orders/{id}/results").int_at("items.size") == 0

    refiled = run_at(otto, id, "09:30", configuration: "flaps-20")
    expect refiled.status() == 201 and refiled.json_at("points.accepted") == "[4,5,6]"
    expect ids_by_page(ann, "/orders/{id}/runs") == [2, 1]
    expect ann.get("/orders/{id}/runs").text_at("items.1.withdrawn_because") == "Misfiled."

    expect run_at(otto, id, "09:45").json_at("points.accepted") == "[1,2,3]"
    expect bill(ann, id) == "75.00 of 75.00, 0 free"
    expect entries(ann, id) == "charged 1 1 2 2 3 3 4 5 6; credited 1 2 3"
  })
}

test "a withdrawn run's points stand on whatever other attempts they have" {
  between_passes((otto, ann, id) => {
    _ = run_at(otto, id, "09:20")
    readings = [reading("50", "0", loads()), reading("51", "2", loads())]
    _ = upload_readings(otto, id, on_the_day("09:40"), readings)

    expect withdraw_run(otto, id, 1).json_at("points")
      == `{"accepted":[],"reopened":[2,3],"credited":[2,3]}`
    expect bill(ann, id) == "12.50 of 37.50, 1 free"
    expect statuses(ann, id) == "accepted out_of_tolerance not_run"
    expect rows(ann.get("/orders/{id}/results"), "items", ["point_id", "run_id"]) == ["1 2"]
  })
}

test "withdrawing a run needs staff, the run's own order and a reason" {
  between_passes((otto, ann, id) => {
    _ = run_at(otto, id, "09:30")
    other = place_order(ann, [line("clean", 50, 0, 4)]).int_at("id")
    expect withdraw_run(ann, id, 1).status() == 403
    expect withdraw_run(otto, other, 1).status() == 404
    expect withdraw_run(otto, id, 2).status() == 404 and withdraw_run(otto, 9, 1).status() == 404
    for reason in ["", "x".repeat(1_001)] {
      expect withdraw_run(otto, id, 1, reason).status() == 400
    }

    expect statuses(ann, id) == "accepted accepted accepted"
    expect withdraw_run(admin(), id, 1, "é".repeat(1_000)).status() == 200
  })
}

test "a withdrawn run is listed as it was, with who withdrew it, why and when" {
  with_order((otto, ann, id) => {
    _ = run_at(otto, id, "09:30")
    before = ann.get("/orders/{id}/runs").json_at("items.0")
    sent = Clock.now()
    reply = withdraw_run(otto, id, 1)
    expect sent <= time_at(reply, "withdrawn_at") <= Clock.now()

    listed = before.trim_suffix("}")
      + `,"withdrawn_by":2,"withdrawn_because":"Misfiled.","withdrawn_at":`
      + reply.json_at("withdrawn_at")
    expect ann.get("/orders/{id}/runs").json_at("items.0") == listed + "}"
    expect reply.body == "{listed},\"points\":{reply.json_at("points")}}"
  })
}

test "a run's withdrawal is final, and its time can be taken by one upload at a time" {
  with_order((otto, ann, id) => {
    for run in 1..=2 {
      _ = run_at(otto, id, "09:30")
      expect withdraw_run(otto, id, run).status() == 200
    }

    expect reference_at(otto, "09:30").status() == 201
    expect_already_withdrawn(withdraw_run(otto, id, 1, "Another reason."))
    expect run_at(otto, id, "09:30").text_at("code") == "time_taken"
    expect column(ann.get("/orders/{id}/runs"), "withdrawn_because") == "Misfiled. Misfiled."
  })
}

// ## A reference

test "withdrawing a closing reference credits its points, which wait for another" {
  between_passes((otto, ann, id) => {
    _ = run_at(otto, id, "09:30")
    expect withdraw_reference(ann, 2).status() == 403
      and withdraw_reference(otto, 3).status() == 404
    for body in [`{"reason":""}`, "\{}"] {
      expect otto.post("/references/2/withdrawal", body).status() == 400
    }

    withdrawn = withdraw_reference(otto, 2)
    expect withdrawn.status() == 200
    expect withdrawn.json_at("points") == `{"accepted":[],"reopened":[1,2,3],"credited":[1,2,3]}`
    expect statuses(ann, id) == "awaiting_reference awaiting_reference awaiting_reference"
    expect bill(ann, id) == "0.00 of 37.50, 0 free"
    expect_already_withdrawn(withdraw_reference(otto, 2))
    expect_already_withdrawn(reject(otto, 2))

    expect reference_at(otto, "10:30").json_at("points.accepted") == "[1,2,3]"
    expect bill(ann, id) == "37.50 of 37.50, 0 free"

    before = ann.get("/orders/{id}/bill").body
    expect replace_reference(otto, 3, on_the_day("10:15"), loads()).json_at("points") == no_changes
    expect statuses(ann, id) == "accepted accepted accepted"
    expect ann.get("/orders/{id}/bill").body == before
  })
}

test "only an admin withdraws a failed reference, and everyone sees who did and why" {
  with_order(["09:00", "11:00"], (otto, ann, id) => {
    is_rejected = each(true, false)
    _ = reference_at(otto, "10:00", lift: if is_rejected { "0.5" } else { "5" })
    if is_rejected { _ = reject(otto, 3) }
    _ = run_at(otto, id, "09:30")
    before = ann.get("/references").json_at("items.1")
    expect withdraw_reference(otto, 3).status() == 403
    expect statuses(ann, id) == "drifted drifted drifted"

    sent = Clock.now()
    reply = withdraw_reference(add_account("ada", :admin), 3)
    expect sent <= time_at(reply, "withdrawn_at") <= Clock.now()
    listed = before.trim_suffix("}")
      + `,"withdrawn_by":4,"withdrawn_because":"Mistyped.","withdrawn_at":`
      + reply.json_at("withdrawn_at")
    expect ann.get("/references").json_at("items.1") == listed + "}"
    expect reply.body == listed + `,"points":{"accepted":[1,2,3],"reopened":[],"credited":[]}}`
    expect withdraw_reference(otto, 3).status() == 403
    expect withdraw_reference(admin(), 3).status() == 409
  })
}

test "a run may take a withdrawn reference's time, and lies between the ones that count" {
  with_order(["09:00", "10:00", "11:00"], (otto, _, id) => {
    _ = withdraw_reference(otto, 2)
    expect run_at(otto, id, "10:00").json_at("points.accepted") == "[1,2,3]"
    expect reference_at(otto, "10:00").text_at("code") == "time_taken"
    expect reject(otto, 1).json_at("points.reopened") == "[1,2,3]"
  })
}

// ## A reference and its replacement

test "a mistyped reference is corrected at its own time, and listed after its replacement" {
  with_drifted_run((otto, ann, id) => {
    _ = reference_at(otto, "11:00")
    expect replace_reference(otto, 2, on_the_day("10:00"), loads()).status() == 403

    reply = replace_reference(admin(), 2, on_the_day("10:00"), loads())
    expect reply.status() == 200 and reply.int_at("id") == 2
    expect reply.json_at("points") == `{"accepted":[1,2,3],"reopened":[],"credited":[]}`
    expect bill(ann, id) == "37.50 of 37.50, 0 free"

    listed = ann.get("/references")
    expect rows(listed, "items", ["id", "loads.lift", "has_passed"])
      == ["3 0.500000 true", "4 0.500000 true", "2 5.000000 false", "1 0.500000 true"]
    expect listed.json_at("items.1") == reply.json_at("replacement")
    expect listed.int_at("items.2.withdrawn_by") == 1
    expect listed.text_at("items.2.withdrawn_because") == "Mistyped."
    expect ids_by_page(ann, "/references") == [3, 4, 2, 1]
  })
}

test "a replacement that would be refused as an upload withdraws nothing" {
  with_drifted_run((otto, ann, id) => {
    _ = reference_at(otto, "11:00")
    before = ann.get("/references").body
    for time in ["09:30", "11:00"] {
      refusal = replace_reference(admin(), 2, on_the_day(time), loads())
      expect refusal.status() == 409 and refusal.text_at("code") == "time_taken"
    }

    expect replace_reference(admin(), 2, "2999-01-04T10:00:00Z", loads()).status() == 400
    expect replace_reference(admin(), 2, on_the_day("10:00"), loads("1e30")).status() == 400
    expect ann.get("/references").body == before
    expect reference_at(otto, "10:00").text_at("code") == "time_taken"
    expect statuses(ann, id) == "drifted drifted drifted"
  })
}

test "when one failure replaces another, nothing is accepted or charged in between" {
  with_drifted_run((otto, ann, id) => {
    _ = reference_at(otto, "11:00")
    reply = replace_reference(admin(), 2, on_the_day("10:00"), loads("0.52"))
    expect reply.status() == 200 and reply.json_at("replacement.has_passed") == "false"
    expect reply.json_at("points") == no_changes
    expect statuses(ann, id) == "drifted drifted drifted"
    expect entries(ann, id) == "charged ; credited "
  })
}

test "a replacement at another time settles the runs around both times, in every order" {
  with_order(["09:00", "11:00", "12:00", "13:00"], (otto, ann, id) => {
    other = place_order(ann, [line("clean", 50, 0, 4)]).int_at("id")
    _ = reference_at(otto, "10:00", lift: "5")
    _ = run_at(otto, other, "09:30")
    _ = run_at(otto, id, "12:15")

    expect replace_reference(admin(), 5, on_the_day("12:30"), loads("5")).json_at("points")
      == `{"accepted":[4,5,6],"reopened":[1,2,3],"credited":[1,2,3]}`
    expect bill(ann, id) == "0.00 of 37.50, 3 free"
    expect bill(ann, other) == "37.50 of 37.50, 0 free"
  })
}

// ## Requests that arrive together

test "of two withdrawals that arrive together, one is refused, and each point is credited once" {
  between_passes((otto, ann, id) => {
    _ = run_at(otto, id, "09:30")
    is_run = each(true, false)
    replies = simulate(only: [], () => tasks.map_index(2, _ => {
      if is_run { withdraw_run(otto, id, 1) } else { withdraw_reference(otto, 2) }
    }))

    expect replies.map(reply => reply.status()).sorted() == [200, 409]
    expect entries(ann, id) == "charged 1 2 3; credited 1 2 3"
  })
}

test "an operator's withdrawal that arrives together with a rejection takes no failure away" {
  between_passes((otto, ann, id) => {
    _ = run_at(otto, id, "09:30")
    _ = reference_at(otto, "11:00")
    replies = simulate(only: [], () => tasks.map_index(2, i => {
      if i == 0 { reject(otto, 2) } else { withdraw_reference(otto, 2) }
    }))

    was_rejected = replies[0].status() == 200
    expect replies.map(reply => reply.status())
      == if was_rejected { [200, 403] } else { [409, 200] }
    expect bill(ann, id) == "37.50 of 37.50, {if was_rejected { 3 } else { 0 }} free"
  })
}

test "a run that arrives together with a withdrawal leaves each point paid for once" {
  between_passes((otto, ann, id) => {
    _ = run_at(otto, id, "09:30")
    replies = simulate(only: [], () => tasks.map_index(2, i => {
      if i == 0 { withdraw_run(otto, id, 1) } else { run_at(otto, id, "09:45") }
    }))

    expect replies[0].json_at("points.credited") == replies[1].json_at("points.accepted")
    expect column(ann.get("/orders/{id}/results"), "run_id") == "2 2 2"
    expect bill(ann, id) == "37.50 of 37.50, 0 free"
  })
}
