// Runs the real server beside a new database, on a simulated network and clock. The tests that do
// so are in scenes/, with a file for each subject, and each says `with main` to get these fakes.
import keys { FakeKeys }
import sql
import server/db { Schema }
import server/scenarios { anonymous, becomes_true, start_command }
import server/test_db

pub const admin_token: Str = "the admin's token for tests"

with scenarios

// The test database accepts any client, so its password is empty.
with Keys, KeyChecks =
  FakeKeys.with_keys([("DATABASE_URL", "".bytes), ("ADMIN_TOKEN", admin_token.bytes)])

pub fn with_server(scene: fn()) {
  test_db.run(main, database.Migrations.steps, settings: ["POINT_PRICE=12.50"], scene)
}

// Earlier releases, and how many of the migrations each had. A comment names the last of those.
pub table Release        | step_count: Size {
  before_rules_on_points | 14  // index_point_status
  before_standard_starts | 35  // check_admin_token
  before_uploaders       | 65  // credit_is_earned
}

// Starts the server on a database that this release has migrated, and that has these rows. On the
// simulated network, the rest can take longer than the ten seconds that `run` allows for a start.
pub fn after_upgrade(release: Release, saved: Sql, scene: fn()) {
  earlier = database.Migrations.steps[..release.step_count]
  settings = ["POINT_PRICE=12.50", "PORT=8090"]
  test_db.run(main, earlier, autostart: false, settings: settings, inserts: [saved], () => {
    _ = start_command("")
    expect becomes_true(1m, () => anonymous().get("/healthz").end is :status(200))
    scene()
  })
}
