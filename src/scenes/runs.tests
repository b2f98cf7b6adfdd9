// Uploading a run, and matching its readings to points.
import ../main { with_server }
import ./support/replies { outcomes, statuses }
import ./support/requests {
  add_account, after_nine, line, open_tunnel, place_order, reference_at, run_at, upload_run,
}
import ./support/setups { between_passes }

with main

test "each reading is matched to a point of its run's order and configuration" {
  with_server(() => {
    (otto, ann) = (open_tunnel(), add_account("ann", :aerodynamicist))
    _ = place_order(ann, [line("flaps", 50, 0, 2)])
    id = place_order(ann, [line("clean", 50, 0, 2), line("flaps", 50, 0, 2)]).int_at("id")

    run = upload_run(otto, id, "09:01", "flaps", [("50.2", "2.05"), ("51", "0"), ("0", "0")])
    expect run.json_at("readings.0") == `{"point_id":6,"fit":"within_tolerance"}`
    expect run.json_at("readings.1") == `{"point_id":5,"fit":"out_of_tolerance"}`
    expect run.json_at("readings.2") == `{"point_id":null,"fit":null}`
    expect ann.get("/orders/{id}/runs").int_at("items.0.reading_count") == 3
  })
}

test "a run is matched by its own order's tolerances for speed and for angle" {
  with_server(() => {
    (otto, ann) = (open_tunnel(), add_account("ann", :aerodynamicist))
    lines = [line("clean", 50, 0, 0)]
    (usual, other) = (place_order(ann, lines), place_order(ann, lines, speed: "0.2", angle: "0.3"))
    expect other.json_at("tolerance") == `{"speed":0.200,"angle":0.300}`

    readings = [("50.5", "0.1"), ("49.8", "-0.3"), ("49.499", "0"), ("50", "0.301")]
    for minute, (order, hit) in [(usual.int_at("id"), 0), (other.int_at("id"), 1)] {
      run = upload_run(otto, order, after_nine(minute), "clean", readings)
      for at in 0..readings.size {
        expect run.text_at("readings.{at}.fit")
          == if at == hit { "within_tolerance" } else { "out_of_tolerance" }
      }
    }
  })
}

test "a reading that's as near to two points counts for the one that was ordered first" {
  between_passes((otto, ann, _) => {
    at_2 = line("clean", 50, 2, 2)
    id = place_order(ann, [at_2.replace(`"first":2,"last":2`, `"first":2.1,"last":2.1`), copy at_2])
      .int_at("id")
    expect run_at(otto, id, "09:30", ["2.05"]).json_at("points.accepted") == "[4]"
    expect statuses(ann, id) == "accepted not_run"
  })
}

test "angles don't wrap around" {
  between_passes((otto, ann, id) => {
    expect outcomes(run_at(otto, id, "09:40", ["360", "-358"])) == ["null null", "null null"]
    expect statuses(ann, id) == "not_run not_run not_run"
  })
}

test "a run needs an operator, a configuration of its order and a time of its own" {
  with_server(() => {
    (otto, ann) = (open_tunnel(), add_account("ann", :aerodynamicist))
    id = place_order(ann, [line("clean", 50, 0, 2)]).int_at("id")
    expect run_at(ann, id, "09:01", ["0"]).status() == 403
    expect run_at(otto, id + 1, "09:01", ["0"]).status() == 404
    expect run_at(otto, id, "09:01", []).status() == 400
    expect upload_run(otto, id, "09:01", "flaps", [("50", "0")]).text_at("field") == "configuration"

    expect run_at(otto, id, "09:01", ["0"]).status() == 201
    expect run_at(otto, id, "09:01", ["0"]).text_at("code") == "time_taken"
    expect reference_at(otto, "09:01").text_at("code") == "time_taken"
    expect ann.get("/orders/{id}/runs").int_at("items.size") == 1
  })
}
