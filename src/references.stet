// The routes for references, which are the operators' repeats of the standard run.
import error
import format
import json { Json }
import sql { Row }
import server/db { Page, Tx }
import server/http { Created, SignedIn, Staff }
import server/owned
import server/row
import server/row_ids { Id }
import server/verbs { Verbs }
import ./access { References, Turn }
import ./drift { MeasuredLoads }
import ./settlement { Changes }
import ./standards
import ./tunnel_log
import ./withdrawal { Reason, Upload }

// A repeat of this doesn't reach its handler. repeated_uploads.stet refuses it if the reference
// that has the `id` in the first reply has been withdrawn.
pub const upload_route = "POST /references"

pub fn add_routes(edit router: http.Router<Text>) {
  router.read("GET /references", list_references)

  router.with(access.turn_limits, group => {
    group.change(upload_route, add_reference)
    group.change("POST /references/:id/rejection", reject_reference)
    group.change("POST /references/:id/withdrawal", withdraw_reference)
  })
}

// One that arrives with its rejection never counts as passing, even for a moment.
data NewReference is Json { ran_at: Moment, loads: MeasuredLoads, rejected_because: Reason? = none }

data Reference is Json, Row {
  id: Id<References>,
  ran_at: Moment,
  standard_id: Int,
  loads: MeasuredLoads,
  has_passed: Bool,
  uploaded_by: Int?,  // These two are none if it was stored before they were kept.
  uploaded_at: Moment?,
  rejected_by: Int?,
  rejected_because: Text?,
  withdrawn_by: Int?,
  withdrawn_because: Text?,
  withdrawn_at: Moment?,
}

data Judged is Json { reference: format.Flat<Reference>, points: Changes }

fn add_reference(staff: Staff<Text>, edit tx: Tx, new: NewReference) -> Created<Judged> {
  turn = access.take_turn(staff, edit tx)
  reference = judge_and_store(turn, edit tx, new)
  Created(settle_points_around(turn, edit tx, reference))
}

fn judge_and_store(turn: Turn, edit tx: Tx, new: NewReference) -> Reference {
  in_force = standards.in_force_at(edit tx, new.ran_at)
    else fail error.conflict("an admin has to set the standard first", code: "no_standard")

  rejected_by = new.rejected_because.map(_ => turn.account_id())
  has_passed = rejected_by is none and in_force.standard.is_met_by(new.loads)

  tunnel_log.enter(turn, edit tx, new.ran_at)
  row.required(tx.execute_one<Reference>("""
    insert into {access.all_references(turn)}
      (ran_at, standard_id, lift, drag, moment, has_passed, uploaded_by, uploaded_at,
        rejected_by, rejected_because)
    values ({new.ran_at}, {in_force.id}, {new.loads.lift}, {new.loads.drag}, {new.loads.moment},
      {has_passed}, {turn.account_id()}, {turn.began_at}, {rejected_by}, {new.rejected_because})
    returning *
    """))
}

// What says whether a reference may be rejected or withdrawn.
data StoredReference is Row { upload: Upload, has_passed: Bool }

data Rejection is Json { reason: Reason }

// Fails a reference that had passed, as when its calibration turns out to have been wrong.
fn reject_reference(staff: Staff<Text>, edit tx: Tx, id: Int, rejection: Rejection) -> Judged {
  turn = access.take_turn(staff, edit tx)
  references = access.all_references(turn)
  stored = error.found(tx.find<StoredReference>(references, id))
  withdrawal.refuse_if_withdrawn(stored.upload.state, :reference)
  if not stored.has_passed {
    fail error.conflict("that reference has already failed", code: "already_failed")
  }

  reference = row.required(tx.execute_one<Reference>("""
    update {references}
    set has_passed = false, rejected_by = {turn.account_id()}, rejected_because = {rejection.reason}
    where id = {id} returning *
    """))

  settle_points_around(turn, edit tx, reference)
}

fn settle_points_around(turn: Turn, edit tx: Tx, take reference: Reference) -> Judged {
  points = settlement.after_references(turn, edit tx, :upload, [reference.ran_at])
  Judged { reference: format.Flat(reference), points }
}

data Withdrawal is Json { reason: Reason, replacement: NewReference? = none }

data Withdrawn is Json {
  reference: format.Flat<Reference>,
  replacement: Reference?,
  points: Changes,
}

// Takes back a reference that was filed by mistake, and may store the right one in the same step.
fn withdraw_reference(staff: Staff<Text>, edit tx: Tx, id: Int, wanted: Withdrawal) -> Withdrawn {
  turn = access.take_turn(staff, edit tx)
  references = access.all_references(turn)
  stored = error.found(tx.find<StoredReference>(references, id))

  // Taking a failure away lets data through.
  if not stored.has_passed and not access.is_admin(staff) { fail error.forbidden() }

  reference: Reference =
    withdrawal.withdraw(turn, edit tx, references, stored.upload, :reference, wanted.reason)
  replacement = wanted.replacement.map(new => judge_and_store(turn, edit tx, new))

  // Points are settled once, after both, so nothing is charged or credited for a state in between.
  var times: List<Moment> = [reference.ran_at]
  if replacement is some(added) { times.push_unique(added.ran_at) }
  points = settlement.after_references(turn, edit tx, :withdrawal, times)
  Withdrawn { reference: format.Flat(reference), replacement, points }
}

fn list_references(_: SignedIn<Text>, paging: owned.Wanted<200>) -> Page<Reference> {
  db.page<Reference>(access.references(), "ran_at desc, id desc", paging.page())
}
