// The callers and requests that the scenes share.
import json
import server/scenarios { Reply, TestClient, as_user }
import ../../access { Role }
import ../../main { admin_token }

// ## Callers

pub fn with_token(name: Str, token: Str) -> TestClient {
  as_user(name).with_header("authorization", "Bearer {token}")
}

pub fn admin() -> TestClient { with_token("admin", admin_token) }

pub fn add_account(name: Str, role: Role) -> TestClient {
  body = json.object().text("name", name).text("role", role.name).finish()
  id = admin().post("/accounts", body).int_at("id")
  with_token(name, admin().post("/accounts/{id}/token", "").text_at("token"))
}

// Adds an operator, and returns the reply.
pub fn name_account(name: Str) -> Reply {
  admin().post("/accounts", json.object().text("name", name).text("role", "operator").finish())
}

pub fn under_key(client: TestClient, key: Str) -> TestClient {
  client.with_header("idempotency-key", key)
}

// ## Times and loads

// The tunnel does all of its work on one day, some weeks before the scene. A `time` is a time of
// that day, such as "09:30", and this writes it out as a request needs it.
pub fn on_the_day(time: Str) -> Text { "2027-01-04T{time}:00Z" }

// The `time` that's this many minutes after 09:00, for a test that counts or draws its times.
pub fn after_nine(minutes: Int) -> Text {
  "{(9 + minutes / 60).zero_pad(2)}:{(minutes % 60).zero_pad(2)}"
}

// The defaults are the standard's.
pub fn loads(lift: Str = "0.5", drag: Str = "0.03", moment: Str = "-0.1") -> Text {
  "\{\"lift\":{lift},\"drag\":{drag},\"moment\":{moment}}"
}

// Loads in which just one coefficient has this value, for each coefficient.
pub fn loads_with_one(value: Str) -> [Text; 3] {
  [loads(lift: value), loads(drag: value), loads(moment: value)]
}

// ## Standards

pub fn set_standard(
  client: TestClient,
  lift: Str = "0.5",
  starts_at: Text? = none,
  lift_limit: Str = "0.01",
) -> Reply {
  limits = "\"lift_limit\":{lift_limit}," + `"drag_limit":0.001,"moment_limit":0.005`
  start = if starts_at is some(time) { ",\"starts_at\":\"{time}\"" } else { "" }
  client.post("/standards", "\{\"expected\":{loads(lift)},{limits}{start}}")
}

pub fn standard_from(time: Str, lift: Str = "0.52") -> Reply {
  set_standard(admin(), lift, starts_at: on_the_day(time))
}

// Sets the standard, and returns an operator.
pub fn open_tunnel() -> TestClient {
  expect set_standard(admin()).status() == 201
  add_account("otto", :operator)
}

// ## Orders

pub fn line(configuration: Str, speed: Int, first: Int, last: Int, step: Str = "2") -> Text {
  sweep = "\{\"first\":{first},\"last\":{last},\"step\":{step}}"
  "\{\"configuration\":\"{configuration}\",\"speed\":{speed},\"sweep\":{sweep}}"
}

// `speed` and `angle` are the order's tolerances.
pub fn place_order(
  client: TestClient,
  lines: [Text],
  speed: Str = "0.5",
  angle: Str = "0.1",
  title: Text? = none,
) -> Reply {
  tolerance = "\"tolerance\":\{\"speed\":{speed},\"angle\":{angle}}"
  name = title else "{client.name}'s wing"
  client.post("/orders", "\{\"title\":\"{name}\",{tolerance},\"lines\":[{lines.join(",")}]}")
}

// ## Runs

pub fn reading(speed: Str, angle: Str, measured: Str) -> Text {
  "\{\"speed\":{speed},\"angle\":{angle},\"loads\":{measured}}"
}

pub fn upload_readings(
  client: TestClient,
  order: Int,
  ran_at: Str,
  readings: [Text],
  configuration: Str = "clean",
) -> Reply {
  head = "\"configuration\":\"{configuration}\",\"ran_at\":\"{ran_at}\""
  client.post("/orders/{order}/runs", "\{{head},\"readings\":[{readings.join(",")}]}")
}

// Each reading is a speed and an angle. To show where it came from, its lift is the run's time, as
// in 9.30, its drag is its place in the run, counting from 1, and its moment is minus the order's
// id.
pub fn upload_run(
  client: TestClient,
  order: Int,
  time: Str,
  configuration: Str,
  readings: [(Str, Str)],
) -> Reply {
  lift = time.trim_prefix("0").replace(":", ".")
  items = List.filled_by(readings.size, at => {
    (speed, angle) = readings[at]
    reading(speed, angle, loads(lift, drag: "{at + 1}", moment: "{-order}"))
  })

  upload_readings(client, order, on_the_day(time), items, configuration)
}

// A run at exactly 50 m/s. By default it hits all three points of `with_order`.
pub fn run_at(
  client: TestClient,
  order: Int,
  time: Str,
  angles: [Str] = ["0", "2", "4"],
  configuration: Str = "clean",
) -> Reply {
  upload_run(client, order, time, configuration, angles.map(angle => ("50", angle)))
}

pub fn withdraw_run(client: TestClient, order: Int, run: Int, reason: Str = "Misfiled.") -> Reply {
  body = json.object().text("reason", reason).finish()
  client.post("/orders/{order}/runs/{run}/withdrawal", body)
}

// ## References

fn new_reference(ran_at: Str, measured: Str, rejected_because: Str?) -> Text {
  rejection = rejected_because.map(reason => ",\"rejected_because\":{json.quote(reason)}") else ""
  "\{\"ran_at\":\"{ran_at}\",\"loads\":{measured}{rejection}}"
}

pub fn upload_reference(
  client: TestClient,
  ran_at: Str,
  measured: Str,
  rejected_because: Str? = none,
) -> Reply {
  client.post("/references", new_reference(ran_at, measured, rejected_because))
}

// By default it passes the standard of `open_tunnel`. With a lift of 0.52, it fails.
pub fn reference_at(client: TestClient, time: Str, lift: Str = "0.5") -> Reply {
  upload_reference(client, on_the_day(time), loads(lift))
}

pub const loose: Str = "The balance was loose."

pub fn reject(client: TestClient, reference: Int, reason: Str = loose) -> Reply {
  client.post("/references/{reference}/rejection", json.object().text("reason", reason).finish())
}

pub fn withdraw_reference(client: TestClient, reference: Int, reason: Str = "Mistyped.") -> Reply {
  client.post("/references/{reference}/withdrawal", json.object().text("reason", reason).finish())
}

pub fn replace_reference(
  client: TestClient,
  reference: Int,
  ran_at: Str,
  measured: Str,
  rejected_because: Str? = none,
) -> Reply {
  replacement = new_reference(ran_at, measured, rejected_because)
  body = "\{\"reason\":\"Mistyped.\",\"replacement\":{replacement}}"
  client.post("/references/{reference}/withdrawal", body)
}
