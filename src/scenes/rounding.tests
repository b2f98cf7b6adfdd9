// Measurements that have more decimal places than are shown.
import sql
import ../main { after_upgrade }
import ./support/replies { bill, column, judgment, outcomes, refused_field, results, statuses }
import ./support/requests {
  admin, line, loads, loads_with_one, on_the_day, place_order, reading, reference_at,
  replace_reference, run_at, set_standard, upload_readings, upload_reference,
}
import ./support/setups { between_passes, with_order }

with main

// Digits to write after a value's last place, which take it as little further from zero as can be.
fn a_hair_after(places: Size) -> Text { "{"0".repeat(349 - places)}1" }

// ## What's shown

test "a reading with extra places is accepted and billed, and its result is rounded" {
  between_passes((otto, ann, id) => {
    measured = loads("0.8123456789", "0.0520004", "-0.2000006")
    readings = [reading("50.12345678901234", "0.0204999", measured)]
    run = upload_readings(otto, id, on_the_day("09:30"), readings)
    expect run.status() == 201 and run.json_at("points.accepted") == "[1]"
    expect results(ann, id) == ["1 50.123 0.020 0.812346 0.052000 -0.200001"]
    expect bill(ann, id) == "12.50 of 37.50, 0 free"
  })
}

test "a result's halves go away from zero, and it's rounded only once" {
  between_passes((otto, ann, id) => {
    _ = upload_readings(otto, id, on_the_day("09:30"), [
      reading("50.0005", "-0.0125", loads(lift: "0.8000005", moment: "-0.2000025")),
      reading("49.99949999", "1.9995", loads()),
    ])
    expect results(ann, id) == [
      "1 50.001 -0.013 0.800001 0.030000 -0.200003",
      "2 49.999 2.000 0.500000 0.030000 -0.100000",
    ]
    expect bill(ann, id) == "25.00 of 37.50, 0 free"
  })
}

test "a reading may have exponents, and a result that rounds to zero has no minus sign" {
  between_passes((otto, ann, id) => {
    readings = [
      reading("-0.0123456", "0.30000000000000004", loads()),
      reading("5.00123456e1", "-1.2246467991473532e-16", loads(drag: "1.26e-5")),
    ]
    expect outcomes(upload_readings(otto, id, on_the_day("09:30"), readings))
      == ["null null", "1 within_tolerance"]
    expect results(ann, id) == ["1 50.012 0.000 0.500000 0.000013 -0.100000"]
  })
}

test "a reading with extra places may miss its point, or be off the scale" {
  between_passes((otto, ann, id) => {
    readings = [
      reading("50.9123456", "2.00004", loads()),
      reading("50", "4", loads("9999.12345678")),
    ]
    expect upload_readings(otto, id, on_the_day("09:30"), readings).status() == 201
    expect statuses(ann, id) == "not_run out_of_tolerance out_of_tolerance"
    expect bill(ann, id) == "0.00 of 37.50, 2 free"
  })
}

test "references and a replacement with extra places are judged, and shown rounded" {
  with_order((otto, ann, id) => {
    expect judgment(reference_at(otto, "09:00", lift: "0.50312345")) == (1, true)
    expect column(ann.get("/references"), "loads.lift") == "0.503123"
    _ = run_at(otto, id, "09:30")

    closing = reference_at(otto, "10:00", lift: "0.5312345")
    expect closing.status() == 201 and judgment(closing) == (1, false)
    expect closing.json_at("loads.lift") == "0.531235"
    expect statuses(ann, id) == "drifted drifted drifted"

    replaced = replace_reference(admin(), 2, on_the_day("10:00"), loads("0.4987654321"))
    expect replaced.json_at("loads.lift") == "0.531235"
    expect replaced.json_at("replacement.has_passed") == "true"
    expect replaced.json_at("replacement.loads.lift") == "0.498765"
    expect replaced.json_at("points.accepted") == "[1,2,3]"
    expect bill(ann, id) == "37.50 of 37.50, 0 free"
  })
}

// Releases that took no extra places had these same migrations. They stored every value with
// exactly three or six places.
test "measurements from before an upgrade are shown as they were" {
  saved: Sql = """
    insert into standard (starts_at, lift, drag, moment, lift_limit, drag_limit, moment_limit)
      values ('2027-01-04T08:00Z', 0.5, 0.03, -0.1, 0.01, 0.001, 0.005);
    insert into tunnel_log values ('2027-01-04T08:00Z'), ('2027-01-04T09:30Z');
    insert into reference (ran_at, standard_id, lift, drag, moment, has_passed)
      values ('2027-01-04T08:00Z', 1, -1000000000.000000, 999999999.999999, 0.000000, false);
    insert into test_order (owner_id, title, speed_tolerance, angle_tolerance, lines, point_price)
      values (1, 'Wing', 0.5, 0.1, '[]', 12.5);
    insert into point (order_id, configuration, speed, angle) values (1, 'clean', 50, 0);
    insert into run (order_id, configuration, ran_at, reading_count)
      values (1, 'clean', '2027-01-04T09:30Z', 1);
    insert into reading (order_id, run_id, speed, angle, lift, drag, moment, point_id, fit)
      values (1, 1, 50.500, -0.001, 1000.000000, 0.000001, -0.100000, 1, 'within_tolerance');
    update point set status = 'drifted'
    """

  after_upgrade(:before_uploaders, saved, () => {
    expect admin().get("/references").json_at("items.0.loads")
      == loads("-1000000000.000000", "999999999.999999", "0.000000")
    for time in ["09:00", "10:00"] { _ = reference_at(admin(), time) }
    expect results(admin(), 1) == ["1 50.500 -0.001 1000.000000 0.000001 -0.100000"]
  })
}

// ## What's refused

test "an order or a standard may have no extra places, and a reading may have 350" {
  between_passes((otto, ann, id) => {
    too_fine = line("clean", 50, 0, 4).replace(`"speed":50`, `"speed":50.0001`)
    expect refused_field(place_order(ann, [too_fine])) == "lines[0].speed"
    expect refused_field(place_order(ann, [line("clean", 50, 0, 4)], angle: "0.1001"))
      == "tolerance.angle"
    expect refused_field(set_standard(admin(), lift: "0.5000001")) == "expected.lift"

    for (speed, angle, field) in [
      ("1000000001.0001", "0", "readings[0].speed"),
      ("1000000000.0001", "0", "readings[0].speed"),
      ("50", "1e-351", "readings[0].angle"),
    ] {
      readings = [reading(speed, angle, loads())]
      expect refused_field(upload_readings(otto, id, on_the_day("09:30"), readings)) == field
    }

    expect ann.get("/orders/{id}/runs").int_at("items.size") == 0

    run = upload_readings(otto, id, on_the_day("09:30"), [reading("50", "1e-350", loads())])
    expect run.status() == 201 and run.json_at("points.accepted") == "[1]"
    expect results(ann, id) == ["1 50.000 0.000 0.500000 0.030000 -0.100000"]
  })
}

test "a coefficient that's too large or has too many places is named, and nothing is stored" {
  between_passes((otto, ann, id) => {
    for value in ["-1000000000.0000001", "0.5{a_hair_after(0)}"] {
      for at, measured in loads_with_one(value) {
        field = "loads.{["lift", "drag", "moment"][at]}"
        time = on_the_day("09:30")
        readings = [reading("50", "0", loads()), reading("50", "2", measured)]
        expect refused_field(upload_readings(otto, id, time, readings)) == "readings[1].{field}"
        expect refused_field(upload_reference(otto, time, measured)) == field
        expect refused_field(replace_reference(otto, 2, time, measured)) == "replacement.{field}"
      }
    }

    expect ann.get("/orders/{id}/runs").int_at("items.size") == 0
    expect column(ann.get("/references"), "id") == "2 1"
    expect not ann.get("/references").contains("withdrawn")
  })
}

// ## At the edges

test "rounding doesn't bring a reference within its limits" {
  with_order((otto, ann, id) => {
    _ = reference_at(otto, "09:00")
    _ = run_at(otto, id, "09:30")
    for minute, measured in [
      loads(lift: "0.51{a_hair_after(2)}"),
      loads(lift: "0.4899996"),
      loads(drag: "0.0310004"),
      loads(drag: "0.0289995"),
      loads(moment: "-0.105{a_hair_after(3)}"),
      loads(moment: "-0.0949999999"),
    ] {
      expect judgment(upload_reference(otto, on_the_day("10:0{minute}"), measured)) == (1, false)
    }

    expect bill(ann, id) == "0.00 of 37.50, 3 free"

    inside = loads("0.5099999999", "0.0290004", "-0.1049995")
    replaced = replace_reference(admin(), 2, on_the_day("10:00"), inside)
    expect replaced.json_at("replacement.loads") == loads("0.510000", "0.029000", "-0.105000")
    expect bill(ann, id) == "37.50 of 37.50, 0 free"
  })
}

test "rounding doesn't bring a reading within tolerance" {
  between_passes((otto, ann, id) => {
    readings = [
      reading("50.5004", "0", loads()),
      reading("50", "-0.1{a_hair_after(1)}", loads()),
      reading("49.4995", "2", loads()),
      reading("50.4999999", "3.9000001", loads()),
    ]
    expect outcomes(upload_readings(otto, id, on_the_day("09:30"), readings))
      == ["1 out_of_tolerance", "1 out_of_tolerance", "2 out_of_tolerance", "3 within_tolerance"]
    expect results(ann, id) == ["3 50.500 3.900 0.500000 0.030000 -0.100000"]
    expect bill(ann, id) == "12.50 of 37.50, 2 free"
  })
}

test "rounding doesn't bring a reading onto the scale" {
  between_passes((otto, ann, id) => {
    beyond =
      ["1000.0000004", "-1000.{a_hair_after(0)}"].flat_map(value => loads_with_one(value).list())
    readings = beyond.map(measured => reading("50", "0", measured))
      + [reading("50", "2", loads("999.9999996", "-999.9999995"))]
    expect outcomes(upload_readings(otto, id, on_the_day("09:30"), readings))
      == List<Text>.filled(6, "1 out_of_tolerance") + ["2 within_tolerance"]
    expect ann.get("/orders/{id}/results").json_at("items.0.loads")
      == loads("1000.000000", "-1000.000000", "-0.100000")
    expect bill(ann, id) == "12.50 of 37.50, 1 free"
  })
}
