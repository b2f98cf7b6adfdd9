// Keeps each point's stored status and its bill up to date. Whatever adds or withdraws a run or a
// reference, or fails a reference, calls this in the same transaction. A status is always worked
// out afresh from all of the point's attempts, so the order of uploads makes no difference to it.
import json { Json }
import sql { Row }
import server/db { Tx }
import ./acceptance { Attempt, Standing }
import ./access { Turn }
import ./billing { Move }
import ./payment { Cause }
import ./timeline { Timeline, Verdict }

// The ids of the points that a request has changed. Only a withdrawal's reply has `credited`.
pub data Changes { accepted: List<Int>, reopened: List<Int>, credited: List<Int>? }
pub Changes is Json

data RunsOfOrder is Row { order_id: Int, run_ids: List<Int> }

pub fn after_run(turn: Turn, edit tx: Tx, cause: Cause, order_id: Int, run_id: Int) -> Changes {
  settle(turn, edit tx, cause, [RunsOfOrder { order_id, run_ids: [run_id] }])
}

// `times` are those of the references that were added, failed or withdrawn.
pub fn after_references(turn: Turn, edit tx: Tx, cause: Cause, times: [Moment]) -> Changes {
  var affected = Map<Int, List<Int>>()
  for ran_at in times {
    for runs in runs_around(turn, edit tx, ran_at) {
      affected.get_or_insert(runs.order_id, []).extend(runs.run_ids)
    }
  }

  runs_by_order = affected.map((order_id, run_ids) => RunsOfOrder { order_id, run_ids })
  settle(turn, edit tx, cause, runs_by_order.sorted_by(runs => runs.order_id))
}

// Only the runs from the reference before this time to the one after it can depend on what's there.
fn runs_around(turn: Turn, edit tx: Tx, ran_at: Moment) -> List<RunsOfOrder> {
  references = access.counted_references()
  tx.all<RunsOfOrder>("""
    select run.order_id, array_agg(run.id) as run_ids from {access.counted_runs(turn)}
    where run.ran_at > coalesce(
        (select max(reference.ran_at) from {references} where reference.ran_at < {ran_at}),
        '-infinity')
      and run.ran_at < coalesce(
        (select min(reference.ran_at) from {references} where reference.ran_at > {ran_at}),
        'infinity')
    group by run.order_id
    """)
}

data PointStanding is Row { id: Int, standing: Standing }
data PointAttempt is Row { point_id: Int, attempt: Attempt }

// An order may have any number of runs, so only this many points have their attempts in memory.
const points_at_once = 1_000

// Settles every point that these runs have a reading for.
fn settle(turn: Turn, edit tx: Tx, cause: Cause, runs_by_order: [RunsOfOrder]) -> Changes {
  var accepted = List<Int>(), reopened = List<Int>(), credited = List<Int>()
  for runs in runs_by_order {
    tried = tx.all<PointStanding>("""
      select point.id, point.status, point.reading_id from {access.all_points(turn)}
      where point.id in (
        select reading.point_id from {access.all_readings(turn)} where reading.run_id = any({runs.run_ids}))
      order by point.id
      """)

    for points in tried.chunks(points_at_once) {
      moves = update_statuses(turn, edit tx, points)
      credited.append(billing.record(turn, edit tx, runs.order_id, cause, moves))
      for move in moves {
        if move.was != :accepted and move.now == :accepted { accepted.push(move.point_id) }
        if acceptance.is_reopened(move.was, move.now) { reopened.push(move.point_id) }
      }
    }
  }

  Changes { accepted, reopened, credited: if cause == :withdrawal { credited } else { none } }
}

fn update_statuses(turn: Turn, edit tx: Tx, tried: [PointStanding]) -> List<Move> {
  // A run's hits of a point stand or fall together, as do its misses, so the first of each will do.
  rows = tx.all<PointAttempt>("""
    select reading.point_id, min(reading.id) as reading_id, run.ran_at, reading.fit
    from {access.all_readings(turn)} join {access.counted_runs(turn)} on run.id = reading.run_id
    where reading.point_id = any({tried.map(point => point.id)})
    group by reading.point_id, run.ran_at, reading.fit
    """)
  times = rows.map(row => row.attempt.ran_at)
  references = references_around(edit tx, times)

  var attempts = Map<Int, List<Attempt>>()
  for row in rows { attempts.get_or_insert(row.point_id, []).push(row.attempt) }

  var moves = List<Move>(), changed = List<PointStanding>()
  for point in tried {
    own = attempts.get(point.id) else []  // All of its runs may have been withdrawn.
    standing = acceptance.standing(own, references)
    if standing == point.standing { continue }

    changed.push(PointStanding { ..point, standing })
    moves.push(Move { point_id: point.id, was: point.standing.status, now: standing.status })
  }

  save_standings(turn, edit tx, changed)
  moves
}

// Each statement costs the database a setup of its rules, and each row a search of its batch.
const batch_size = 100

fn save_standings(turn: Turn, edit tx: Tx, points: [PointStanding]) {
  for batch in points.chunks(batch_size) {
    ids = batch.map(point => point.id)
    statuses = batch.map(point => point.standing.status)
    reading_ids = batch.map(point => point.standing.reading_id)
    tx.must_change("""
      update {access.all_points(turn)}
      set status = ({statuses}::text[])[array_position({ids}::bigint[], id)],
        reading_id = ({reading_ids}::bigint[])[array_position({ids}::bigint[], id)]
      where id = any({ids})
      """)
  }
}

// Every reference from the last one before these times to the first one after them.
fn references_around(edit tx: Tx, times: [Moment]) -> Timeline {
  (some(first), some(last)) = (times.min(), times.max()) else return Timeline { verdicts: [] }
  references = access.counted_references()
  verdicts = tx.all<Verdict>("""
    select ran_at, has_passed from {references}
    where ran_at >= coalesce(
        (select max(reference.ran_at) from {references} where reference.ran_at < {first}), {first})
      and ran_at <= coalesce(
        (select min(reference.ran_at) from {references} where reference.ran_at > {last}), {last})
    order by ran_at
    """)

  // allow(slow-guard): one pass confirms the order that the database gave, which the proofs rely on.
  Timeline { verdicts }
}
