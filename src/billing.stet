// A point is charged for when it's accepted, and may be credited by a withdrawal. The database
// keeps at most one charge for a point that hasn't been credited, so it's never paid for twice.
import json { Json }
import sql { Row }
import server/db { Tx }
import server/http { MaybeStaff }
import server/row
import server/verbs { Verbs }
import ./acceptance { Status }
import ./access { Turn }
import ./orders { Money, Price }
import ./payment { Cause }

pub fn add_routes(edit router: http.Router<Text>) {
  router.query("GET /orders/:id/bill", show_bill)
}

// A change in a point's status, or just in its result.
pub data Move { point_id: Int, was: Status, now: Status }

// Makes the charges and credits that these moves call for. Returns the points that were credited.
pub fn record(turn: Turn, edit tx: Tx, order_id: Int, cause: Cause, moves: [Move]) -> List<Int> {
  price = row.required(
    tx.one<Price>("select point_price from {access.all_orders(turn)} where id = {order_id}")
  )
  charges = access.all_charges(turn)
  charged = Set.of(tx.all<Int>("""
    select point_id from {charges}
    where point_id = any({moves.map(move => move.point_id)}) and credited_at is null
    """))

  var added = List<NewCharge>(), credited = List<Int>()
  for move in moves {
    point_id = move.point_id
    entry = payment.entry_for(cause, move.was, move.now, charged.has(point_id)) else continue
    match entry {
      :charge =>
        added.push(NewCharge { order_id, point_id, amount: price, billed_at: turn.began_at })
      :credit => credited.push(point_id)
    }
  }

  _ = tx.insert_all(charges, added)
  if not credited.is_empty() {
    tx.must_change("""
      update {charges} set credited_at = {turn.began_at}
      where point_id = any({credited}) and credited_at is null
      """)
  }

  credited
}

data NewCharge is Row { order_id: Int, point_id: Int, amount: Price, billed_at: Moment }
data Charge is Json, Row { point_id: Int, amount: Price, billed_at: Moment }
data Credit is Json { point_id: Int, amount: Price, credited_at: Moment }

// A credit is always for the whole of one charge, so it's kept in that charge's row.
data SavedCharge is Row { charge: Charge, credited_at: Moment? }

fn SavedCharge.credit(self) -> Credit? {
  Credit { point_id: @charge.point_id, amount: @charge.amount, credited_at: try @credited_at }
}

// `quote` is what the total will be once every point has been accepted.
data Bill is Json {
  total: Money,
  quote: Money,
  free_repeats_owed: Int,
  charges: List<Charge>,
  credits: List<Credit>,
}

fn show_bill(user: MaybeStaff<Text>, edit tx: Tx, id: Int) -> Bill {
  order = orders.find(user, edit tx, id)
  statuses =
    tx.all<Status>("select status from {access.visible_points(user)} where order_id = {id}")
  saved = tx.all<SavedCharge>(
    "select * from {access.visible_charges(user)} where order_id = {id} order by point_id, billed_at"
  )
  (charges, credits) = (saved.map(each => each.charge), saved.filter_map(each => each.credit()))

  Bill {
    total: charges.sum(each => each.amount) - credits.sum(each => each.amount),
    quote: order.point_price * statuses.size,
    free_repeats_owed: statuses.count(status => status.work == :free_repeat),
    charges,
    credits,
  }
}
