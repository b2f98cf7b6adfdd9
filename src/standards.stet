// The routes for standards, which say what a reference should measure.
import error
import format
import json { Json }
import sql { Row }
import server/db { Page, Tx }
import server/http { Created, SignedIn }
import server/owned
import server/row
import server/verbs { Verbs }
import ./access { Admin }
import ./drift { Standard }
import ./future

pub fn add_routes(edit router: http.Router<Text>) {
  router.read("GET /standards", list_standards)
  router.with(access.turn_limits, group => group.change("POST /standards", add_standard))
}

data NewStandard is Json { starts_at: Moment? = none, standard: format.Flat<Standard> }

// One with no start was stored before standards had them, and has always been started.
pub data SavedStandard { id: Int, starts_at: Moment?, standard: Standard }
pub SavedStandard is Row
pub SavedStandard is Json { writes_null = true }

fn add_standard(admin: Admin, edit tx: Tx, new: NewStandard) -> Created<SavedStandard> {
  turn = access.take_turn(admin.staff, edit tx)
  starts_at = new.starts_at else turn.began_at
  future.refuse_starts_at(turn, starts_at)

  // A reference keeps its verdict, so the standard of its day can't be replaced while it counts.
  references = access.counted_references()
  if tx.one<Int>("select id from {references} where ran_at >= {starts_at} limit 1") is not none {
    fail error.conflict(
      "a standard has to start after every stored reference",
      code: "starts_too_early",
    )
  }

  standard = new.standard.value
  Created(row.required(tx.execute_one<SavedStandard>("""
    insert into {access.standards_for_admin(admin, turn)}
      (starts_at, lift, drag, moment, lift_limit, drag_limit, moment_limit)
    values ({starts_at}, {standard.expected.lift}, {standard.expected.drag}, {standard.expected.moment},
      {standard.lift_limit}, {standard.drag_limit}, {standard.moment_limit})
    returning *
    """)))
}

// The last-added standard that had started by then, or the first ever added if none had.
pub fn in_force_at(edit tx: Tx, time: Moment) -> SavedStandard? {
  standards = access.standards()
  tx.one<SavedStandard>("""
    select * from {standards} where starts_at is null or starts_at <= {time} order by id desc limit 1
    """)
    else tx.one<SavedStandard>("select * from {standards} order by id limit 1")
}

fn list_standards(_: SignedIn<Text>, paging: owned.Wanted<200>) -> Page<SavedStandard> {
  db.page<SavedStandard>(access.standards(), "id desc", paging.page())
}
