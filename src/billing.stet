// Each point is charged for when it's first accepted. The database keeps at most one charge for a
// point, and never changes it, so every repeat is free.
import json { Json }
import sql { Row }
import server/db { Tx }
import server/http { MaybeStaff }
import server/row
import server/verbs { Verbs }
import ./acceptance { Status }
import ./access { Turn }
import ./orders { Money, Price }

pub fn add_routes(edit router: http.Router<Text>) {
  router.query("GET /orders/:id/bill", show_bill)
}

// Charges for those of these accepted points that have no charge yet.
pub fn charge(turn: Turn, edit tx: Tx, order_id: Int, accepted: [Int]) {
  price = row.required(
    tx.one<Price>("select point_price from {access.all_orders(turn)} where id = {order_id}")
  )
  charges = accepted.map(point_id => NewCharge {
    order_id,
    point_id,
    amount: price,
    billed_at: turn.began_at,
  })

  _ = tx.insert_all_new_and_count(access.all_charges(turn), "point_id", charges)
}

data NewCharge is Row { order_id: Int, point_id: Int, amount: Price, billed_at: Moment }
data Charge is Json, Row { point_id: Int, amount: Price, billed_at: Moment }

// `quote` is what the total will be once every point has been accepted.
data Bill is Json { total: Money, quote: Money, free_repeats_owed: Int, charges: List<Charge> }

fn show_bill(user: MaybeStaff<Text>, edit tx: Tx, id: Int) -> Bill {
  order = orders.find(user, edit tx, id)
  statuses =
    tx.all<Status>("select status from {access.visible_points(user)} where order_id = {id}")
  charges = tx.all<Charge>(
    "select * from {access.visible_charges(user)} where order_id = {id} order by point_id"
  )

  Bill {
    total: charges.sum(each => each.amount),
    quote: order.point_price * statuses.size,
    free_repeats_owed: statuses.count(status => status.work == :free_repeat),
    charges,
  }
}
