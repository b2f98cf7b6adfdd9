// These tests run the real server beside an empty database, on a simulated network and clock.
import keys { FakeKeys }
import server/db { Schema }
import server/scenarios { anonymous }
import server/test_db
import ./helpers {
  add_account, admin, admin_token, bad_reference, good_reference, open_tunnel, set_standard,
  upload_reference,
}

with scenarios

// The test database accepts any client, so its password is empty.
with Keys, KeyChecks =
  FakeKeys.with_keys([("DATABASE_URL", "".bytes), ("ADMIN_TOKEN", admin_token.bytes)])

fn with_server(scene: fn()) { test_db.run(main, database.Migrations.steps, scene) }

// ## Accounts

test "only an admin hands out tokens, and a new token ends the last one" {
  with_server(() => {
    (ann, otto) = (add_account("ann", :aerodynamicist), add_account("otto", :operator))
    expect anonymous().post("/accounts/2/token", "").status() == 401
    expect ann.post("/accounts/2/token", "").status() == 403
    expect otto.post("/accounts/2/token", "").status() == 403
    expect otto.post("/accounts", `{"name":"eve","role":"admin"}`).status() == 403
    expect admin().post("/accounts/2/token", "").status() == 201
    expect ann.post("/accounts/2/token", "").status() == 401
  })
}

// ## References

test "a reference is judged once, by the standard that's newest when it's uploaded" {
  with_server(() => {
    otto = add_account("otto", :operator)
    expect good_reference(otto, 1).text_at("code") == "no_standard"
    expect set_standard(otto).status() == 403
    expect set_standard(admin()).status() == 201
    expect good_reference(otto, 1).status() == 201 and bad_reference(otto, 2).status() == 201

    expect set_standard(admin(), lift: "0.52").status() == 201
    expect otto.get("/standards").json_at("items.0.standard.expected.lift") == "0.520000"
    expect good_reference(otto, 3).status() == 201 and bad_reference(otto, 4).status() == 201

    listed = otto.get("/references")
    newest_first = [0, 1, 2, 3].map(at => listed.json_at("items.{at}.has_passed"))
    expect newest_first.join(" ") == "true false false true"
  })
}

test "a reference needs an operator, and a time of its own that has passed" {
  with_server(() => {
    otto = open_tunnel()
    expect good_reference(add_account("ann", :aerodynamicist), 1).status() == 403
    expect upload_reference(otto, "2027-03-01T10:00:00Z", "0.5").text_at("field") == "ran_at"
    expect upload_reference(otto, "9999-12-31T23:59:59Z", "0.5").status() == 400
    expect bad_reference(otto, 0).status() == 201
    expect good_reference(otto, 0).text_at("code") == "time_taken"
    expect upload_reference(otto, "2027-02-28T01:00:00+01:00", "0.5").status() == 409
    expect otto.get("/references").int_at("items.size") == 1
  })
}
