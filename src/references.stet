// The routes for the standard reference run, and for the operators' repeats of it.
import error
import format
import json { Json }
import sql { Row }
import server/db { Page, Tx }
import server/http { Created, SignedIn, Staff }
import server/owned
import server/row
import server/row_ids { Id }
import server/verbs { Verbs }
import ./access { Admin, References, Turn }
import ./drift { Loads, Standard }
import ./settlement { Changes }
import ./tunnel_log

pub fn add_routes(edit router: http.Router<Text>) {
  router.change("POST /standards", add_standard)
  router.read("GET /standards", list_standards)
  router.read("GET /references", list_references)

  // One reference may settle many orders, and the largest order takes about two seconds.
  router.with(http.Options { time_limit: 5m, cpu: 2s }, group => {
    group.change("POST /references", add_reference)
    group.change("POST /references/:id/rejection", reject_reference)
  })
}

type Paging = owned.Wanted<200>

data SavedStandard is Json, Row { id: Int, standard: Standard }

// The newest standard judges each reference that's uploaded from then on.
fn add_standard(admin: Admin, edit tx: Tx, new: Standard) -> Created<SavedStandard> {
  Created(row.required(tx.execute_one<SavedStandard>("""
    insert into {access.standards_for_admin(admin)}
      (lift, drag, moment, lift_limit, drag_limit, moment_limit)
    values ({new.expected.lift}, {new.expected.drag}, {new.expected.moment},
      {new.lift_limit}, {new.drag_limit}, {new.moment_limit})
    returning *
    """)))
}

fn list_standards(_: SignedIn<Text>, paging: Paging) -> Page<SavedStandard> {
  db.page<SavedStandard>(access.standards(), "id desc", paging.page())
}

data NewReference is Json { ran_at: Moment, loads: Loads }

data Reference is Json, Row {
  id: Id<References>,
  ran_at: Moment,
  standard_id: Int,
  loads: Loads,
  has_passed: Bool,
  rejected_by: Int?,
  rejected_because: Text?,
}

data Judged is Json { reference: format.Flat<Reference>, points: Changes }

fn add_reference(staff: Staff<Text>, edit tx: Tx, new: NewReference) -> Created<Judged> {
  turn = access.take_turn(staff, edit tx)
  newest = tx.one<SavedStandard>("select * from {access.standards()} order by id desc limit 1")
    else fail error.conflict("an admin has to set the standard first", code: "no_standard")

  tunnel_log.enter(turn, edit tx, new.ran_at)
  reference = row.required(tx.execute_one<Reference>("""
    insert into {access.all_references(turn)}
      (ran_at, standard_id, lift, drag, moment, has_passed)
    values ({new.ran_at}, {newest.id}, {new.loads.lift}, {new.loads.drag}, {new.loads.moment},
      {newest.standard.is_met_by(new.loads)})
    returning *
    """))

  Created(settle(turn, edit tx, reference))
}

type Reason = Text where 1 <= it.char_count() <= 1_000
data Rejection is Json { reason: Reason }

// Fails a reference that had passed, as when its calibration turns out to have been wrong.
fn reject_reference(staff: Staff<Text>, edit tx: Tx, id: Int, rejection: Rejection) -> Judged {
  turn = access.take_turn(staff, edit tx)
  references = access.all_references(turn)
  if not error.found(tx.find<Reference>(references, id)).has_passed {
    fail error.conflict("that reference has already failed", code: "already_failed")
  }

  reference = row.required(tx.execute_one<Reference>("""
    update {references}
    set has_passed = false, rejected_by = {access.account_id(staff)}, rejected_because = {rejection.reason}
    where id = {id} returning *
    """))

  settle(turn, edit tx, reference)
}

fn settle(turn: Turn, edit tx: Tx, take reference: Reference) -> Judged {
  points = settlement.after_reference(turn, edit tx, reference.ran_at)
  Judged { reference: format.Flat(reference), points }
}

fn list_references(_: SignedIn<Text>, paging: Paging) -> Page<Reference> {
  db.page<Reference>(access.references(), "ran_at desc", paging.page())
}
