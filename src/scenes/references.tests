// Uploading a reference, and what's recorded with it. What it does to points is in
// acceptance.tests, and which standard judges it is in standards.tests.
import server/scenarios { Reply }
import ../main { after_upgrade, with_server }
import ./support/replies { column, entries, judgment, refused_field, rows, statuses, time_at }
import ./support/requests {
  add_account, admin, after_nine, loads, loose, on_the_day, open_tunnel, reference_at, reject,
  replace_reference, set_standard, standard_from, upload_reference, withdraw_reference,
}
import ./support/setups { between_passes, with_drifted_run }
import ./support/stored { two_earlier_references, verdict_on }

with main

// ## Judging

test "a reference needs an operator, and a time of its own that has passed" {
  with_server(() => {
    otto = open_tunnel()
    expect reference_at(add_account("ann", :aerodynamicist), "09:01").status() == 403
    expect upload_reference(otto, "2027-03-01T10:00:00Z", loads()).text_at("field") == "ran_at"
    expect upload_reference(otto, "9999-12-31T23:59:59Z", loads()).status() == 400
    expect reference_at(otto, "09:00", lift: "0.52").status() == 201
    expect reference_at(otto, "09:00").text_at("code") == "time_taken"
    expect upload_reference(otto, "2027-01-04T10:00:00+01:00", loads()).status() == 409
    expect otto.get("/references").int_at("items.size") == 1
  })
}

test "each coefficient is judged by its own value and limit, on both sides" {
  with_server(() => {
    otto = open_tunnel()
    cases = [
      (loads(lift: "0.51", drag: "0.031", moment: "-0.095"), "true"),
      (loads(lift: "0.49", drag: "0.029", moment: "-0.105"), "true"),
      (loads(lift: "0.510001"), "false"),
      (loads(lift: "0.489999"), "false"),
      (loads(drag: "0.031001"), "false"),
      (loads(drag: "0.028999"), "false"),
      (loads(moment: "-0.094999"), "false"),
      (loads(moment: "-0.105001"), "false"),
    ]

    for minute, (measured, has_passed) in cases {
      expect upload_reference(otto, on_the_day(after_nine(minute)), measured).json_at("has_passed")
        == has_passed
    }
  })
}

test "a standard and a reference read back as they were sent" {
  with_server(() => {
    otto = open_tunnel()
    standard = otto.get("/standards")
    expect standard.json_at("items.0.standard.expected")
      == loads("0.500000", "0.030000", "-0.100000")
    expect column(standard, "standard.lift_limit") == "0.010000"
    expect column(standard, "standard.drag_limit") == "0.001000"
    expect column(standard, "standard.moment_limit") == "0.005000"

    added = set_standard(admin(), starts_at: "2027-01-04T01:02:03.000003+01:00")
    expect added.text_at("starts_at") == "2027-01-04T00:02:03.000003Z"
    expect otto.get("/standards").json_at("items.0") == added.body

    newest = added.int_at("id")
    measured = loads("0.500001", "0.030002", "-0.100003")
    id = upload_reference(otto, "2027-01-04T01:02:03.000004+01:00", measured).int_at("id")
    expect reject(otto, id).json_at("loads") == measured

    listed = otto.get("/references")
    expect listed.json_at("items.0.loads") == measured
    expect column(listed, "ran_at") == "2027-01-04T00:02:03.000004Z"
    expect listed.int_at("items.0.standard_id") == newest
    expect listed.int_at("items.0.rejected_by") == 2
  })
}

// ## Arriving rejected

// The verdict of the reference at this path, and who rejected it and why.
fn rejection_at(reply: Reply, path: Str = "") -> Text {
  ["has_passed", "rejected_by", "rejected_because"]
    .map(field => reply.text_at("{path}{field}"))
    .join(" ")
}

test "a reference that's uploaded with its rejection never passes, and is a failure like any other" {
  with_drifted_run(:rejected, (otto, ann, id) => {
    _ = withdraw_reference(admin(), 2)
    _ = standard_from("09:45", lift: "0.5")

    again = upload_reference(otto, on_the_day("10:00"), loads(), loose)
    expect again.status() == 201 and judgment(again) == (2, false)
    expect rejection_at(again) == "false 2 {loose}"
    expect again.json_at("points") == `{"accepted":[],"reopened":[1,2,3]}`
    expect statuses(ann, id) == "drifted drifted drifted"
    expect entries(ann, id) == "charged ; credited "

    refusal = reject(otto, 3)
    expect refusal.status() == 409 and refusal.text_at("code") == "already_failed"
    expect withdraw_reference(otto, 3).status() == 403
  })
}

test "a replacement may arrive rejected, and so may a reference that would have failed anyway" {
  with_drifted_run(:rejected, (otto, ann, id) => {
    reply = replace_reference(admin(), 2, on_the_day("10:05"), loads(), "It was still loose.")
    expect rejection_at(reply, "replacement.") == "false 1 It was still loose."
    expect reply.int_at("replacement.uploaded_by") == 1
    expect statuses(ann, id) == "drifted drifted drifted"
    expect entries(ann, id) == "charged ; credited "

    drifted = upload_reference(otto, on_the_day("11:00"), loads("0.55"), loose)
    expect drifted.status() == 201 and rejection_at(drifted) == "false 2 {loose}"
    expect rejection_at(ann.get("/references"), "items.0.") == "false 2 {loose}"
  })
}

// ## Who uploaded it

test "a pass that's slipped in before a failure shows who uploaded it, and that it came later" {
  with_drifted_run((otto, ann, _) => {
    sent = Clock.now()
    slipped = upload_reference(otto, "2027-01-04T09:59:59.999999Z", loads())
    expect slipped.status() == 201 and slipped.json_at("points.accepted") == "[1,2,3]"

    listed = ann.get("/references")
    expect rows(listed, "items", ["id", "uploaded_by"]) == ["2 2", "3 2", "1 2"]
    uploaded_at = time_at(listed, "items.1.uploaded_at")
    expect time_at(listed, "items.0.uploaded_at") < sent <= uploaded_at <= Clock.now()
    expect time_at(slipped, "uploaded_at") == uploaded_at

    _ = withdraw_reference(admin(), 3)
    fields = ["uploaded_by", "uploaded_at"]
    expect rows(ann.get("/references"), "items", fields) == rows(listed, "items", fields)
  })
}

test "a replacement was uploaded by whoever withdrew its reference, at the same moment" {
  with_drifted_run((_, _, _) => {
    reply = replace_reference(add_account("ada", :admin), 2, on_the_day("10:00"), loads())
    expect reply.int_at("uploaded_by") == 2 and reply.int_at("replacement.uploaded_by") == 4
    expect reply.json_at("replacement.uploaded_at") == reply.json_at("withdrawn_at")
  })
}

test "a reference can't say who uploaded it, and a null rejection or replacement is none" {
  between_passes((otto, _, _) => {
    start = `{"ran_at":"2027-01-04T11:00:00Z","loads":` + loads()
    expect refused_field(otto.post("/references", start + `,"uploaded_by":1}`)) == "uploaded_by"

    added = otto.post("/references", start + `,"rejected_because":null}`)
    expect judgment(added) == (1, true) and not added.body.contains("rejected_by")

    withdrawn = otto.post("/references/3/withdrawal", `{"reason":"Misfiled.","replacement":null}`)
    expect withdrawn.status() == 200 and not withdrawn.body.contains("replacement")
  })
}

test "references from before an upgrade show no uploader, even once they're rejected or withdrawn" {
  after_upgrade(:before_uploaders, two_earlier_references, () => {
    expect verdict_on("update reference set has_passed = false, uploaded_by = 1 where id = 1")
      == "reference_keeps_its_uploader"
    expect reject(admin(), 1).status() == 200
    expect replace_reference(admin(), 2, on_the_day("10:00"), loads()).status() == 200

    listed = admin().get("/references")
    expect [0, 1, 2].map(at => listed.json_at("items.{at}").count("uploaded_")) == [2, 0, 0]
  })
}
