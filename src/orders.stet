// The routes by which aerodynamicists order work, and follow it.
import error
import format
import json { Json }
import settings
import sql { Row }
import server/db { Page, Tx }
import server/http { Created, MaybeStaff }
import server/owned
import server/row
import server/row_ids { Id }
import server/verbs { Verbs }
import ./acceptance { Status }
import ./access { Aerodynamicist, Orders }
import ./drift { MeasuredLoads }
import ./lines { Line, MeasuredAngle, MeasuredSpeed, Target }
import ./matching { Tolerance }

pub fn add_routes(edit router: http.Router<Text>) {
  router.change("POST /orders", place_order)
  router.read("GET /orders", list_orders)
  router.query("GET /orders/:id", show_order)
  router.query("GET /orders/:id/points", list_points)
  router.query("GET /orders/:id/results", list_results)
}

const max_lines = 200
const max_points = 5_000

pub type Money = Decimal(2)
pub type Price = Money where 0 <= it <= 1_000_000_000

// An order keeps the price that the tunnel asked when it was placed.
pub data Tariff { point_price: Price }

type Title = Text where 1 <= it.char_count() <= 200
type Lines = List<Line> where 1 <= it.size <= max_lines

data NewOrder is Json { title: Title, tolerance: Tolerance, lines: Lines }

pub data Order {
  id: Id<Orders>,
  owner_id: Int,
  title: Text,
  tolerance: Tolerance,
  point_price: Price,
}

pub Order is Json
pub Order is Row

fn place_order(owner: Aerodynamicist, edit tx: Tx, new: NewOrder) -> Created<Order> {
  if new.lines.sum(line => line.sweep.count()) > max_points {
    fail error.bad_request("an order's lines may have {max_points} points", code: "too_many_points")
  }

  order = row.required(tx.execute_one<Order>("""
    insert into {access.own_orders(owner)}
      (title, speed_tolerance, angle_tolerance, lines, point_price)
    values ({new.title}, {new.tolerance.speed}, {new.tolerance.angle}, {json.AsText(new.lines)},
      {settings.Given<Tariff>.get().point_price})
    returning *
    """))

  _ = tx.insert_all(access.own_points(owner, order.id.value), lines.targets(new.lines))
  Created(order)
}

fn list_orders(user: MaybeStaff<Text>, paging: owned.Wanted<200>) -> Page<Order> {
  db.page<Order>(access.visible_orders(user), "id desc", paging.page())
}

// Someone else's order gets 404, as if it didn't exist.
pub fn find(user: MaybeStaff<Text>, edit tx: Tx, id: Int) -> Order {
  error.found(tx.find<Order>(access.visible_orders(user), id))
}

data SavedOrder is Row { order: Order, lines: json.AsText<List<Line>> }
data OrderInFull is Json { order: format.Flat<Order>, lines: List<Line> }

fn show_order(user: MaybeStaff<Text>, edit tx: Tx, id: Int) -> OrderInFull {
  saved = error.found(tx.find<SavedOrder>(access.visible_orders(user), id))
  OrderInFull { order: format.Flat(saved.order), lines: saved.lines.value }
}

data ListedPoint is Json, Row { id: Int, target: Target, status: Status }

fn list_points(
  user: MaybeStaff<Text>,
  edit tx: Tx,
  id: Int,
  paging: owned.Wanted<1000>,
) -> Page<ListedPoint> {
  _ = find(user, edit tx, id)
  tx.page<ListedPoint>(access.visible_points(user).where("order_id = {id}"), "id", paging.page())
}

// No point is accepted on loads that are off the scale. If one were, its result couldn't be read.
type LoadsOnScale = MeasuredLoads where it.is_on_scale()

// The reading that was accepted for a point, with the speed and angle that were really measured.
data Result is Json, Row {
  point_id: Int,
  configuration: Text,
  speed: MeasuredSpeed,
  angle: MeasuredAngle,
  loads: LoadsOnScale,
  run_id: Int,
}

fn list_results(
  user: MaybeStaff<Text>,
  edit tx: Tx,
  id: Int,
  paging: owned.Wanted<1000>,
) -> Page<Result> {
  _ = find(user, edit tx, id)
  results: sql.Rows<Result> = """
    select point.id as point_id, point.configuration, reading.speed, reading.angle,
      reading.lift, reading.drag, reading.moment, reading.run_id
    from {access.visible_points(user)}
      join {access.visible_readings(user)} on reading.id = point.reading_id
    where point.order_id = {id}
    """
  tx.page<Result>(results, "point_id", paging.page())
}
