// How large a request or a page may be.
import server/test_db
import ../main { with_server }
import ./support/replies { bill, column, refused_field }
import ./support/requests {
  add_account, admin, line, loads, name_account, on_the_day, place_order, reading, run_at,
  upload_readings,
}
import ./support/setups { between_passes }

with main

test "an order's lines may have 5,000 points, and one that they share counts for each" {
  with_server(() => {
    ann = add_account("ann", :aerodynamicist)
    too_long = line("clean", 50, 0, 25, "0.01")
    refusal = place_order(ann, [copy too_long, copy too_long])
    expect refusal.status() == 400 and refusal.text_at("code") == "too_many_points"

    longest = too_long.replace(`"last":25`, `"last":24.99`)
    expect place_order(ann, [copy longest, copy longest]).status() == 201
    expect test_db.rows("select count(*) from point") == [["2500"]]
    expect bill(ann, 1) == "0.00 of 31250.00, 0 free"
  })
}

test "an order may have 200 lines and a title of 200 characters, and a name may have 100" {
  with_server(() => {
    ann = add_account("ann", :aerodynamicist)
    lines = List.filled(201, line("clean", 50, 0, 4))
    expect refused_field(place_order(ann, lines)) == "lines"
    expect place_order(ann, lines[..200]).status() == 201

    expect refused_field(place_order(ann, lines[..1], title: "é".repeat(201))) == "title"
    expect place_order(ann, lines[..1], title: "é".repeat(200)).status() == 201

    expect refused_field(name_account("é".repeat(101))) == "name"
    expect name_account("é".repeat(100)).status() == 201
  })
}

test "a run may have 1,000 readings" {
  between_passes((otto, ann, id) => {
    readings = List.filled(1_001, reading("50", "0", loads()))
    expect refused_field(upload_readings(otto, id, on_the_day("09:30"), readings)) == "readings"

    run = upload_readings(otto, id, on_the_day("09:30"), readings[..1_000])
    expect run.status() == 201 and run.json_at("points.accepted") == "[1]"
    expect bill(ann, id) == "12.50 of 37.50, 0 free"
  })
}

test "a run, its withdrawal, a reference and a standard each have a limit on their bytes" {
  between_passes((otto, _, id) => {
    run = `{"configuration":"clean","ran_at":"2027-01-04T09:30:00Z","readings":[`
      + "{reading("50", "0", loads())}]}"
    reference = `{"ran_at":"2027-01-04T11:00:00Z","loads":` + "{loads()}}"
    standard = otto.get("/standards").json_at("items.0.standard")
    reason = Text(`{"reason":"Misfiled."}`)

    for (client, path, body, max_bytes, status) in [
      (copy otto, "/orders/{id}/runs", run, 3_000_000, 201),
      (copy otto, "/orders/{id}/runs/1/withdrawal", copy reason, 1_000_000, 200),
      (copy otto, "/references", reference, 65_536, 201),
      (copy otto, "/references/3/rejection", copy reason, 65_536, 200),
      (admin(), "/references/3/withdrawal", reason, 65_536, 200),
      (admin(), "/standards", standard, 65_536, 201),
    ] {
      expect client.post(path, body.pad_end(max_bytes + 1)).status() == 413
      expect client.post(path, body.pad_end(max_bytes)).status() == status
    }
  })
}

test "an order's results and points come in pages of 1 to 1,000, by point" {
  between_passes((otto, ann, id) => {
    _ = run_at(otto, id, "09:30", ["4", "2", "0"])
    for (list, field) in [("results", "point_id"), ("points", "id")] {
      path = "/orders/{id}/{list}"
      first = ann.get("{path}?limit=2")
      last = ann.get("{path}?limit=2&after={first.text_at("next")}")
      expect column(first, field) == "1 2" and column(last, field) == "3"
      expect not last.body.contains(`"next"`)

      expect ann.get("{path}?limit=1000").status() == 200
      for query in ["limit=0", "limit=1001", "after=zz"] {
        expect ann.get("{path}?{query}").status() == 400
      }
    }
  })
}
