// Charges and credits.
import server/scenarios { kill, start }
import ../main { with_server }
import ./support/replies { bill, entries, rows, statuses }
import ./support/requests {
  add_account, line, loads, on_the_day, open_tunnel, place_order, reading, reference_at, reject,
  run_at, upload_readings, withdraw_run,
}
import ./support/setups { between_passes, with_order }

with main

// ## Charges

test "a point is billed when it's first accepted, and never again" {
  with_order((otto, ann, id) => {
    _ = reference_at(otto, "09:10")
    _ = run_at(otto, id, "09:11", ["0", "0", "2.2"])
    expect bill(ann, id) == "0.00 of 37.50, 1 free"
    closing = reference_at(otto, "09:20").int_at("id")
    expect bill(ann, id) == "12.50 of 37.50, 1 free"
    _ = reject(otto, closing)
    expect bill(ann, id) == "12.50 of 37.50, 2 free"

    _ = reference_at(otto, "09:30")
    for time in ["09:31", "09:32"] { _ = run_at(otto, id, time) }
    expect reference_at(otto, "09:40").json_at("points.accepted") == "[1,2,3]"
    expect bill(ann, id) == "37.50 of 37.50, 0 free"
  })
}

test "an order keeps the price at which it was placed" {
  with_order((otto, ann, id) => {
    kill()
    start(["POINT_PRICE=20"])
    later = place_order(ann, [line("clean", 50, 0, 0)]).int_at("id")
    for time in ["09:10", "09:20"] { _ = reference_at(otto, time) }
    _ = run_at(otto, id, "09:11", ["0"])
    _ = run_at(otto, later, "09:12", ["0"])
    expect bill(ann, id) == "12.50 of 37.50, 0 free"
    expect bill(ann, later) == "20.00 of 20.00, 0 free"
  })
}

// ## Credits

test "a rejection leaves a charge standing, until its point goes back to not_run" {
  between_passes((otto, ann, id) => {
    _ = run_at(otto, id, "09:30")
    _ = reject(otto, 2)
    expect statuses(ann, id) == "drifted drifted drifted"
    expect bill(ann, id) == "37.50 of 37.50, 3 free"

    expect withdraw_run(otto, id, 1).json_at("points")
      == `{"accepted":[],"reopened":[],"credited":[1,2,3]}`
    expect statuses(ann, id) == "not_run not_run not_run"
    expect bill(ann, id) == "0.00 of 37.50, 0 free"
  })
}

test "a point that was already reopened, and has another attempt, keeps its one charge" {
  between_passes((otto, ann, id) => {
    _ = run_at(otto, id, "09:30")
    _ = upload_readings(otto, id, on_the_day("09:40"), [reading("51", "0", loads())])
    _ = reject(otto, 2)
    expect withdraw_run(otto, id, 1).json_at("points.credited") == "[2,3]"
    expect bill(ann, id) == "12.50 of 37.50, 1 free"

    for time in ["11:00", "12:00"] { _ = reference_at(otto, time) }
    _ = run_at(otto, id, "11:30")
    expect entries(ann, id) == "charged 1 2 2 3 3; credited 2 3"
  })
}

test "charges and credits are at the order's price, by point and then oldest first" {
  between_passes((otto, ann, id) => {
    kill()
    start(["POINT_PRICE=20"])
    var billed_at = List<Text>(), credited_at = List<Text>()
    for run in 1..=2 {
      readings = [reading("50", "2", loads()), reading("50", "0", loads())]
      _ = upload_readings(otto, id, on_the_day("09:30"), readings)
      billed_at.push(ann.get("/orders/{id}/bill").text_at("charges.{run * 2 - 1}.billed_at"))
      credited_at.push(withdraw_run(otto, id, run).text_at("withdrawn_at"))
    }

    expect billed_at[0] < credited_at[0] < billed_at[1] < credited_at[1]
    reply = ann.get("/orders/{id}/bill")
    expect rows(reply, "charges", ["point_id", "amount", "billed_at"])
      == [1, 2].flat_map(point => billed_at.map(time => "{point} 12.50 {time}"))
    expect rows(reply, "credits", ["point_id", "amount", "credited_at"])
      == [1, 2].flat_map(point => credited_at.map(time => "{point} 12.50 {time}"))
  })
}

test "at a price of 0, points are still charged and credited" {
  with_server(() => {
    kill()
    start(["POINT_PRICE=0"])
    (otto, ann) = (open_tunnel(), add_account("ann", :aerodynamicist))
    id = place_order(ann, [line("clean", 50, 0, 4)]).int_at("id")
    for time in ["09:00", "10:00"] { _ = reference_at(otto, time) }
    expect bill(ann, id) == "0.00 of 0.00, 0 free"

    _ = run_at(otto, id, "09:30")
    each_point: List<Text> = ["1 0.00", "2 0.00", "3 0.00"]
    expect rows(ann.get("/orders/{id}/bill"), "charges", ["point_id", "amount"]) == each_point
    expect bill(ann, id) == "0.00 of 0.00, 0 free"

    expect withdraw_run(otto, id, 1).json_at("points.credited") == "[1,2,3]"
    for list in ["charges", "credits"] {
      expect rows(ann.get("/orders/{id}/bill"), list, ["point_id", "amount"]) == each_point
    }

    expect bill(ann, id) == "0.00 of 0.00, 0 free"
  })
}
