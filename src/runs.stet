// The routes for the test runs that operators upload.
import error
import format
import json { Json }
import sql { Row }
import server/db { Page, Tx }
import server/http { Created, MaybeStaff, Staff }
import server/owned
import server/row
import server/row_ids { Id }
import server/verbs { Verbs }
import ./access { Runs, Turn }
import ./drift { MeasuredLoads }
import ./lines { Configuration, MeasuredAngle, MeasuredSpeed }
import ./matching { Fit, Measured, Setpoint }
import ./orders { Order }
import ./settlement { Changes }
import ./tunnel_log
import ./withdrawal { Reason, Upload }

// A repeat of this doesn't reach its handler. repeated_uploads.stet refuses it if the run that has
// the `id` in the first reply has been withdrawn.
pub const upload_route = "POST /orders/:id/runs"

pub fn add_routes(edit router: http.Router<Text>) {
  // The largest run's 5,000 values may have 1.75 MB of decimal places among them.
  router.with(http.Options { ..access.turn_limits, max_body: 3_000_000 }, group => {
    group.change(upload_route, upload_run)
  })

  // A reason needs far less. This was once a run's limit too, and callers may rely on it.
  router.with(http.Options { ..access.turn_limits, max_body: 1_000_000 }, group => {
    group.change("POST /orders/:id/runs/:run_id/withdrawal", withdraw_run)
  })

  router.query("GET /orders/:id/runs", list_runs)
}

const max_run_readings = 1_000

data Reading is Json, Row { speed: MeasuredSpeed, angle: MeasuredAngle, loads: MeasuredLoads }
type Readings = List<Reading> where 1 <= it.size <= max_run_readings
data NewRun is Json { configuration: Configuration, ran_at: Moment, readings: Readings }

// Both fields are none for a reading that wasn't requested.
data Outcome is Row { point_id: Int? = none, fit: Fit? = none }
Outcome is Json { writes_null = true }

data NewReading is Row { order_id: Int, run_id: Int, reading: Reading, outcome: Outcome }
data Wanted is Row { id: Int, setpoint: Setpoint }
data Uploaded is Json { id: Int, readings: List<Outcome>, points: Changes }

fn upload_run(staff: Staff<Text>, edit tx: Tx, id: Int, new: NewRun) -> Created<Uploaded> {
  turn = access.take_turn(staff, edit tx)
  order = error.found(tx.find<Order>(access.all_orders(turn), id))
  wanted = tx.all<Wanted>("""
    select id, speed, angle from {access.all_points(turn)}
    where order_id = {id} and configuration = {new.configuration} order by id
    """)
  if wanted.is_empty() {
    fail error.with_field(error.bad_request("isn't in this order"), "configuration")
  }

  tunnel_log.enter(turn, edit tx, new.ran_at)
  run_id = row.required(tx.execute_one<Int>("""
    insert into {access.all_runs(turn)} (order_id, configuration, ran_at, reading_count)
    values ({id}, {new.configuration}, {new.ran_at}, {new.readings.size})
    returning id
    """))

  points = wanted.map(point => point.setpoint)
  readings = new.readings.map(reading => {
    measured = Measured { speed: reading.speed, angle: reading.angle }
    outcome = match order.tolerance.judge_reading(points, measured, reading.loads) {
      some(found) => Outcome { point_id: wanted[found.at].id, fit: found.fit }
      none => Outcome {}
    }

    NewReading { order_id: id, run_id, reading, outcome }
  })

  _ = tx.insert_all(access.all_readings(turn), readings)
  changes = settlement.after_run(turn, edit tx, :upload, id, run_id)
  Created(Uploaded { id: run_id, readings: readings.map(each => each.outcome), points: changes })
}

data Run is Json, Row {
  id: Id<Runs>,
  configuration: Text,
  ran_at: Moment,
  reading_count: Int,
  withdrawn_by: Int?,
  withdrawn_because: Text?,
  withdrawn_at: Moment?,
}

data Withdrawal is Json { reason: Reason }
data Withdrawn is Json { run: format.Flat<Run>, points: Changes }

// Takes back a run that was filed by mistake. Its readings are kept.
fn withdraw_run(
  staff: Staff<Text>,
  edit tx: Tx,
  id: Int,
  run_id: Int,
  wanted: Withdrawal,
) -> Withdrawn {
  turn = access.take_turn(staff, edit tx)
  runs = access.all_runs(turn).where("order_id = {id}")
  stored = error.found(tx.find<Upload>(runs, run_id))
  run: Run = withdrawal.withdraw(turn, edit tx, runs, stored, :run, wanted.reason)
  points = settlement.after_run(turn, edit tx, :withdrawal, id, run_id)
  Withdrawn { run: format.Flat(run), points }
}

fn list_runs(user: MaybeStaff<Text>, edit tx: Tx, id: Int, paging: owned.Wanted<200>) -> Page<Run> {
  _ = orders.find(user, edit tx, id)
  runs = access.visible_runs(user).where("order_id = {id}")
  tx.page<Run>(runs, "ran_at desc, id desc", paging.page())
}
