// The work that's left, with each configuration's points together, since changing the model is
// slow.
import json { Json }
import sql { Row }
import server/db { Tx }
import server/http { MaybeStaff }
import server/owned
import server/verbs { Verbs }
import ./acceptance { Status, Work }
import ./access
import ./lines { Angle, Speed }
import ./orders

pub fn add_routes(edit router: http.Router<Text>) { router.query("GET /remaining", list_remaining) }

data Filter is http.Query { order_id: Int? = none }
type Paging = owned.Wanted<5000>

data RemainingPoint is Row {
  id: Int,
  configuration: Text,
  order_id: Int,
  speed: Speed,
  angle: Angle,
  status: Status,
}

data Item is Json { id: Int, order_id: Int, speed: Speed, angle: Angle, work: Work, status: Status }
data Group is Json { configuration: Text, points: List<Item> }

// A page counts points, so its last group may go on in the next page.
data Remaining is Json { configurations: List<Group>, next: Text? }

fn list_remaining(
  user: MaybeStaff<Text>,
  edit tx: Tx,
  filter: Filter,
  paging: Paging,
) -> Remaining {
  unfinished = Status.all.filter(status => status.work is not none)

  // The test of reading_id lets Postgres use the index of points that aren't accepted.
  var rows = access.visible_points(user).where("reading_id is null and status = any({unfinished})")
  if filter.order_id is some(id) {
    _ = orders.find(user, edit tx, id)
    rows = rows.where("order_id = {id}")
  }

  // Within a configuration, this is the order of the runs: one for each order and speed.
  page = tx.page<RemainingPoint>(rows, "configuration, order_id, speed, angle", paging.page())

  var configurations = List<Group>()
  for points in page.items.chunks_by(point => point.configuration[..]) {
    configurations.push(Group {
      configuration: points[0].configuration,
      points: points.map(item_of),
    })
  }

  Remaining { configurations, next: page.next }
}

fn item_of(point: RemainingPoint) -> Item {
  Item {
    id: point.id,
    order_id: point.order_id,
    speed: point.speed,
    angle: point.angle,
    work: point.status.work else panic("only points that have work left were read"),
    status: point.status,
  }
}
