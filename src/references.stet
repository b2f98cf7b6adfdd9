// The routes for the standard reference run, and for the operators' repeats of it.
import error
import format
import json { Json }
import sql { Row }
import server/db { Page, Tx }
import server/http { Created, SignedIn, Staff }
import server/owned
import server/row
import server/row_ids { Id }
import server/verbs { Verbs }
import ./access { Admin, References, Turn }
import ./drift { MeasuredLoads, Standard }
import ./settlement { Changes }
import ./tunnel_log
import ./withdrawal { Reason, Upload }

// A repeat of this doesn't reach its handler. repeated_uploads.stet refuses it if the reference
// that has the `id` in the first reply has been withdrawn.
pub const upload_route = "POST /references"

pub fn add_routes(edit router: http.Router<Text>) {
  router.read("GET /standards", list_standards)
  router.read("GET /references", list_references)

  // One reference may settle many orders, and the largest order takes about two seconds. A standard
  // may have to wait for that turn to end.
  router.with(http.Options { time_limit: 5m, cpu: 2s }, group => {
    group.change("POST /standards", add_standard)
    group.change(upload_route, add_reference)
    group.change("POST /references/:id/rejection", reject_reference)
    group.change("POST /references/:id/withdrawal", withdraw_reference)
  })
}

type Paging = owned.Wanted<200>

data NewStandard is Json { starts_at: Moment? = none, standard: format.Flat<Standard> }

// One with no start was stored before standards had them, and has always been started.
data SavedStandard is Row { id: Int, starts_at: Moment?, standard: Standard }
SavedStandard is Json { writes_null = true }

fn add_standard(admin: Admin, edit tx: Tx, new: NewStandard) -> Created<SavedStandard> {
  turn = access.take_turn(admin.staff, edit tx)
  starts_at = new.starts_at else turn.began_at
  if starts_at > turn.began_at {
    fail error.with_field(error.bad_request("is in the future"), "starts_at")
  }

  // A reference keeps its verdict, so the standard of its day can't be replaced while it counts.
  references = access.counted_references()
  if tx.one<Int>("select id from {references} where ran_at >= {starts_at} limit 1") is not none {
    fail error.conflict(
      "a standard has to start after every stored reference",
      code: "starts_too_early",
    )
  }

  standard = new.standard.value
  Created(row.required(tx.execute_one<SavedStandard>("""
    insert into {access.standards_for_admin(admin, turn)}
      (starts_at, lift, drag, moment, lift_limit, drag_limit, moment_limit)
    values ({starts_at}, {standard.expected.lift}, {standard.expected.drag}, {standard.expected.moment},
      {standard.lift_limit}, {standard.drag_limit}, {standard.moment_limit})
    returning *
    """)))
}

// The last-added standard that had started by then, or the first ever added if none had.
fn standard_at(edit tx: Tx, time: Moment) -> SavedStandard? {
  standards = access.standards()
  tx.one<SavedStandard>("""
    select * from {standards} where starts_at is null or starts_at <= {time} order by id desc limit 1
    """)
    else tx.one<SavedStandard>("select * from {standards} order by id limit 1")
}

fn list_standards(_: SignedIn<Text>, paging: Paging) -> Page<SavedStandard> {
  db.page<SavedStandard>(access.standards(), "id desc", paging.page())
}

// One that arrives with its rejection never counts as passing, even for a moment.
data NewReference is Json { ran_at: Moment, loads: MeasuredLoads, rejected_because: Reason? = none }

data Reference is Json, Row {
  id: Id<References>,
  ran_at: Moment,
  standard_id: Int,
  loads: MeasuredLoads,
  has_passed: Bool,
  uploaded_by: Int?,  // These two are none if it was stored before they were kept.
  uploaded_at: Moment?,
  rejected_by: Int?,
  rejected_because: Text?,
  withdrawn_by: Int?,
  withdrawn_because: Text?,
  withdrawn_at: Moment?,
}

data Judged is Json { reference: format.Flat<Reference>, points: Changes }

fn add_reference(staff: Staff<Text>, edit tx: Tx, new: NewReference) -> Created<Judged> {
  turn = access.take_turn(staff, edit tx)
  reference = judge_and_store(turn, edit tx, new)
  Created(settle(turn, edit tx, reference))
}

fn judge_and_store(turn: Turn, edit tx: Tx, new: NewReference) -> Reference {
  in_force = standard_at(edit tx, new.ran_at)
    else fail error.conflict("an admin has to set the standard first", code: "no_standard")

  rejected_by = new.rejected_because.map(_ => turn.account_id())
  has_passed = rejected_by is none and in_force.standard.is_met_by(new.loads)

  tunnel_log.enter(turn, edit tx, new.ran_at)
  row.required(tx.execute_one<Reference>("""
    insert into {access.all_references(turn)}
      (ran_at, standard_id, lift, drag, moment, has_passed, uploaded_by, uploaded_at,
        rejected_by, rejected_because)
    values ({new.ran_at}, {in_force.id}, {new.loads.lift}, {new.loads.drag}, {new.loads.moment},
      {has_passed}, {turn.account_id()}, {turn.began_at}, {rejected_by}, {new.rejected_because})
    returning *
    """))
}

// What says whether a reference may be rejected or withdrawn.
data Stored is Row { upload: Upload, has_passed: Bool }

data Rejection is Json { reason: Reason }

// Fails a reference that had passed, as when its calibration turns out to have been wrong.
fn reject_reference(staff: Staff<Text>, edit tx: Tx, id: Int, rejection: Rejection) -> Judged {
  turn = access.take_turn(staff, edit tx)
  references = access.all_references(turn)
  stored = error.found(tx.find<Stored>(references, id))
  withdrawal.refuse_if_withdrawn(stored.upload.state, :reference)
  if not stored.has_passed {
    fail error.conflict("that reference has already failed", code: "already_failed")
  }

  reference = row.required(tx.execute_one<Reference>("""
    update {references}
    set has_passed = false, rejected_by = {turn.account_id()}, rejected_because = {rejection.reason}
    where id = {id} returning *
    """))

  settle(turn, edit tx, reference)
}

fn settle(turn: Turn, edit tx: Tx, take reference: Reference) -> Judged {
  points = settlement.after_references(turn, edit tx, :upload, [reference.ran_at])
  Judged { reference: format.Flat(reference), points }
}

data Withdrawal is Json { reason: Reason, replacement: NewReference? = none }

data Withdrawn is Json {
  reference: format.Flat<Reference>,
  replacement: Reference?,
  points: Changes,
}

// Takes back a reference that was filed by mistake, and may store the right one in the same step.
fn withdraw_reference(staff: Staff<Text>, edit tx: Tx, id: Int, wanted: Withdrawal) -> Withdrawn {
  turn = access.take_turn(staff, edit tx)
  references = access.all_references(turn)
  stored = error.found(tx.find<Stored>(references, id))

  // Taking a failure away lets data through.
  if not stored.has_passed and not access.is_admin(staff) { fail error.forbidden() }

  reference: Reference =
    withdrawal.withdraw(turn, edit tx, references, stored.upload, :reference, wanted.reason)
  replacement = wanted.replacement.map(new => judge_and_store(turn, edit tx, new))

  // Points are settled once, after both, so nothing is charged or credited for a state in between.
  var times: List<Moment> = [reference.ran_at]
  if replacement is some(added) { times.push_unique(added.ran_at) }
  points = settlement.after_references(turn, edit tx, :withdrawal, times)
  Withdrawn { reference: format.Flat(reference), replacement, points }
}

fn list_references(_: SignedIn<Text>, paging: Paging) -> Page<Reference> {
  db.page<Reference>(access.references(), "ran_at desc, id desc", paging.page())
}
