// Measurements that are off the scale, or far from anything that can be ordered.
import sql
import ../main { after_upgrade }
import ./support/replies { bill, column, judgment, outcomes, results, statuses }
import ./support/requests {
  admin, line, loads, loads_with_one, on_the_day, place_order, reading, reference_at, run_at,
  set_standard, upload_readings, upload_reference,
}
import ./support/setups { between_passes, with_order }

with main

// All that an instrument may report. This is written apart from the server's own types.
type AnyCoefficient = Decimal(6) where -1_000_000_000 <= it <= 1_000_000_000

type AnyCondition = Decimal(3) where -1_000_000_000 <= it <= 1_000_000_000

// A coefficient that's none is what the standard expects.
fn loads_with(values: [AnyCoefficient?; 3]) -> Text {
  (lift, drag, moment) = (values[0] else 0.5, values[1] else 0.03, values[2] else -0.1)
  loads(lift.text(), drag.text(), moment.text())
}

// ## References

test "a closing reference that reads off the scale fails, and its points aren't billed" {
  with_order((otto, ann, id) => {
    _ = reference_at(otto, "09:00")
    _ = run_at(otto, id, "09:30")
    _ = reference_at(otto, "10:00", lift: "9999")
    _ = reference_at(otto, "11:00")
    expect statuses(ann, id) == "drifted drifted drifted"
    expect bill(ann, id) == "0.00 of 37.50, 3 free"
  })
}

test "a late reference that reads off the scale is listed, and reopens its points" {
  with_order(["09:00", "11:00"], (otto, ann, id) => {
    expect run_at(otto, id, "09:30").json_at("points.accepted") == "[1,2,3]"

    broken = reference_at(otto, "10:00", lift: "9999")
    expect broken.status() == 201 and judgment(broken) == (1, false)
    expect broken.json_at("points") == `{"accepted":[],"reopened":[1,2,3]}`
    expect column(ann.get("/references"), "loads.lift") == "0.500000 9999.000000 0.500000"
    expect bill(ann, id) == "37.50 of 37.50, 3 free"
  })
}

test "whatever a reference measures, it's kept as it was sent and judged" (
  values: [AnyCoefficient?; 3],
) {
  set_time_limit(5m)
  should_pass = values[0].map(lift => 0.49 <= lift <= 0.51) != false
    and values[1].map(drag => 0.029 <= drag <= 0.031) != false
    and values[2].map(moment => -0.105 <= moment <= -0.095) != false

  with_order((otto, ann, id) => {
    _ = reference_at(otto, "09:00")
    _ = run_at(otto, id, "09:30")
    closing = upload_reference(otto, on_the_day("10:00"), loads_with(values))
    expect closing.status() == 201 and judgment(closing) == (1, should_pass)
    expect ann.get("/references").json_at("items.0.loads") == loads_with(values)

    _ = reference_at(otto, "11:00")
    expect bill(ann, id)
      == if should_pass { "37.50 of 37.50, 0 free" } else { "0.00 of 37.50, 3 free" }
  })
}

test "a reference may measure up to a billion, and a standard may expect up to a thousand" {
  with_order((otto, _, _) => {
    for measured in ["1000000000.000001", "-1000000000.000001", "1e30", "1e-351"].flat_map(
      value => loads_with_one(value).list()
    ) {
      expect upload_reference(otto, on_the_day("09:00"), measured).status() == 400
    }

    widest = loads("1000000000.000000", "-1000000000.000000", "999999999.999999")
    expect upload_reference(otto, on_the_day("09:00"), widest).json_at("loads") == widest
    expect set_standard(admin(), lift: "1000.000001").text_at("field") == "expected.lift"
    expect set_standard(admin(), lift: "1000").status() == 201
  })
}

// ## Readings

test "a wind-off reading and one that's off the scale don't cost a run its good reading" {
  between_passes((otto, ann, id) => {
    readings = [
      reading("-0.01", "0", loads()),
      reading("50", "0", loads(lift: "9999")),
      reading("50", "2", loads()),
    ]
    expect outcomes(upload_readings(otto, id, on_the_day("09:30"), readings))
      == ["null null", "1 out_of_tolerance", "2 within_tolerance"]
    expect statuses(ann, id) == "out_of_tolerance accepted not_run"
    expect bill(ann, id) == "12.50 of 37.50, 1 free"
  })
}

test "a reading is on the scale up to a thousand, and is stored up to a billion" {
  between_passes((otto, ann, id) => {
    readings = [("0", "-1000.000001"), ("0", "-1000"), ("2", "-1000000000")].map(
      ((angle, moment)) => reading("50", angle, loads(moment: moment))
    )
    expect upload_readings(otto, id, on_the_day("09:30"), readings).status() == 201
    expect statuses(ann, id) == "accepted out_of_tolerance not_run"
    expect column(ann.get("/orders/{id}/results"), "loads.moment") == "-1000.000000"

    beyond = reading("50", "4", loads(moment: "-1000000001"))
    expect upload_readings(otto, id, on_the_day("09:40"), [beyond]).status() == 400
  })
}

test "a run is refused whole for a value beyond a billion, or with too many places" {
  between_passes((otto, ann, id) => {
    for value in ["1000000000.001", "-1000000000.001", "1e-351"] {
      odd_loads = loads_with_one(value).map(measured => reading("50", "0", measured))
      for odd in odd_loads + [reading(value, "0", loads()), reading("50", value, loads())] {
        readings = [reading("50", "2", loads()), copy odd]
        expect upload_readings(otto, id, on_the_day("09:30"), readings).status() == 400
      }
    }

    expect statuses(ann, id) == "not_run not_run not_run"
  })
}

test "a result may have a speed that can't be ordered" {
  between_passes((otto, ann, _) => {
    id = place_order(ann, [line("clean", 0, 0, 0)]).int_at("id")
    run = upload_readings(otto, id, on_the_day("09:30"), [reading("-0.01", "0", loads())])
    expect outcomes(run) == ["4 within_tolerance"]
    expect column(ann.get("/orders/{id}/results"), "speed") == "-0.010"
    expect place_order(ann, [line("clean", 0, 0, 0).replace(`"speed":0`, `"speed":-0.01`)]).status()
      == 400
  })
}

// The point is at the edge of what can be ordered, with the widest tolerances, so that readings
// beyond that edge can hit it. A speed or an angle that's none is the point's own.
fn try_reading(speed: AnyCondition?, angle: AnyCondition?, values: [AnyCoefficient?; 3]) {
  (at_speed, at_angle) = (speed else 10_000, angle else -360)
  is_aimed = -40_000 <= at_speed <= 60_000 and -2_160 <= at_angle <= 1_440
  is_on_scale = values.all(value => value.map(each => -1_000 <= each <= 1_000) != false)
  is_hit = 0 <= at_speed <= 20_000 and -720 <= at_angle <= 0 and is_on_scale

  between_passes((otto, ann, _) => {
    lines = [line("clean", 10_000, -360, -360)]
    id = place_order(ann, lines, speed: "10000", angle: "360").int_at("id")
    odd = reading(at_speed.text(), at_angle.text(), loads_with(values))
    outcome = if is_hit {
      "4 within_tolerance"
    } else if is_aimed {
      "4 out_of_tolerance"
    } else {
      "null null"
    }

    expect outcomes(upload_readings(otto, id, on_the_day("09:30"), [copy odd])) == [copy outcome]
    expect bill(ann, id).starts_with(if is_hit { "12.50 of" } else { "0.00 of" })

    good = reading("9999.000", "-359.000", loads_with([none, none, none]))
    run = upload_readings(otto, id, on_the_day("09:40"), [copy odd, copy good])
    expect outcomes(run) == [outcome, "4 within_tolerance"]

    results = ann.get("/orders/{id}/results")
    (shown_speed, shown_angle) = (column(results, "speed"), column(results, "angle"))
    expect reading(shown_speed, shown_angle, results.json_at("items.0.loads"))
      == if is_hit { odd } else { good }
  })
}

test "whatever a reading measures, its run is kept, and it's given and billed only if it hit" (
  speed: AnyCondition?,
  angle: AnyCondition?,
  values: [AnyCoefficient?; 3],
) {
  set_time_limit(5m)
  try_reading(speed, angle, values)
}

test "readings at the ends of their ranges are matched like any others" {
  edges: List<(AnyCondition, AnyCondition)> = [
    (20_000, -720),
    (20_000.001, -720),
    (60_000, 1_440),
    (-1_000_000_000, 1_000_000_000),
  ]
  (speed, angle) = each(edges)
  try_reading(speed, angle, [1_000, -1_000, none])
}

test "any one coefficient can take a reading off the scale" {
  var values: [AnyCoefficient?; 3] = [none, none, none]
  values[each(0..3)] = each(1_000.000001, -1_000.000001)
  try_reading(none, none, values)
}

// The database refuses such results now, so these are stored before it has that rule. Each is the
// one result of its order, and only the first is on the scale.
test "a result that's off the scale isn't shown, even if one is stored" {
  saved: Sql = """
    create table measured (id serial, lift numeric, drag numeric, moment numeric);
    insert into measured (lift, drag, moment) values (1000, -1000, 999.9999996),
      (9999, 0, 0), (0, 9999, 0), (0, 0, 9999), (-1000.000001, 0, 0), (0, -1000.000001, 0), (0, 0, -1000.000001),
      (1000.0000004, 0, 0), (0, -1000.0000004, 0), (0, 0, 1000.0000004);
    insert into test_order (id, owner_id, title, speed_tolerance, angle_tolerance, lines, point_price)
      select id, 1, 'Wing', 0.5, 0.1, '[]', 12.5 from measured;
    insert into tunnel_log select to_timestamp(id) from measured;
    insert into point (id, order_id, configuration, speed, angle) select id, id, 'clean', 50, 0 from measured;
    insert into run (id, order_id, configuration, ran_at, reading_count)
      select id, id, 'clean', to_timestamp(id), 1 from measured;
    insert into reading (id, order_id, run_id, speed, angle, lift, drag, moment, point_id, fit)
      select id, id, id, 50, 0, lift, drag, moment, id, 'within_tolerance' from measured;
    update point set status = 'accepted', reading_id = id;
    drop table measured
    """

  after_upgrade(:before_rules_on_points, saved, () => {
    expect results(admin(), 1) == ["1 50.000 0.000 1000.000000 -1000.000000 1000.000000"]
    for order in 2..=10 {
      expect admin().get("/orders/{order}/results").status() == 500
    }
  })
}
