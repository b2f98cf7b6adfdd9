// Who is calling, and which rows they may reach. A statement takes each table from one of these
// functions, so a handler can't forget whose rows it is reading.

import error
import json { Json }
import keys
import sql { Row }
import server/auth
import server/db { Tx }
import server/http { MaybeStaff, SignedIn, Staff }
import server/row
import server/row_ids
import server/tables
import server/verbs

// ## Callers

// In order of rank, since the library knows a role by its number. Operators and admins are the
// tunnel's staff.
pub type Role = aerodynamicist | operator | admin
pub Role is Json
pub Role is Row

pub check Admin { pub staff: Staff<Text> }

pub Admin is verbs.Caller<Text> {
  checks = ["admin"]
  role = Int(Role.admin)
  fn admit(take by: Staff<Text>, _given: (), edit _tx: verbs.NoDatabase) -> Admin {
    Admin { staff: by }
  }
}

pub fn is_admin(staff: Staff<Text>) -> Bool { staff.role == Int(Role.admin) }

// An order is billed to whoever places it, so the tunnel's own staff can't.
pub check Aerodynamicist { owner: auth.Owner }

pub Aerodynamicist is verbs.Caller<Text> {
  checks = ["aerodynamicist"]
  fn admit(take by: SignedIn<Text>, _given: (), edit _tx: verbs.NoDatabase) -> Aerodynamicist {
    if by.role != Int(Role.aerodynamicist) { fail error.forbidden() }
    Aerodynamicist { owner: by.owner() }
  }
}

// The first migration adds this account, which is an admin.
pub const admin_id = 1

data TokenOwner is Row { id: Int, role: Role }

// The admin's token is a setting. Every other is stored, as its hash.
pub fn sign_in(request: http.SignInRequest, admin_token: keys.Key) -> auth.SignIn<Text> {
  proof = auth.verify_key("ADMIN_TOKEN", request.bearer(), admin_token) catch e {
    return auth.key_unavailable(e)
  }

  if proof is not none {
    return auth.by_proof_lookup(proof, _ => :found("{admin_id}", Int(Role.admin)))
  }

  auth.by_hash(request.bearer(), hash => {
    owner = Accounts.whole().find_by_token<TokenOwner>("token_hash", hash) else return :unknown
    :found("{owner.id}", Int(owner.role))
  })
}

// ## Turns

// A point's status depends on every run and reference, and a reference's verdict on the standards.
// So the transactions that change those go one at a time, across all copies of the server. Their
// tables can't be written without a Turn.
pub check Turn { staff: read Staff<Text>, pub began_at: Moment }

// The limits of every route that takes a turn, since it may have to wait for others to end. One
// reference may settle many orders, and the largest order takes about two seconds. Matching the
// largest run to it takes about a tenth of a second.
pub const turn_limits = http.Options { time_limit: 5m, cpu: 2s }

// Waits for those ahead in the queue. The turn lasts until the transaction ends.
pub fn take_turn(staff: Staff<Text>, edit tx: Tx) -> Turn {
  tx.execute("select pg_advisory_xact_lock(hashtext(current_schema() || '.tunnel'))")

  // now() is from before the wait, so it could date this turn's work before that of the last one.
  Turn { staff, began_at: row.required(tx.one<Moment>("select clock_timestamp()")) }
}

// Whose turn it is.
pub fn Turn.account_id(self) -> Int {
  @staff.id.to_int() else panic("sign_in gives each caller their account's id")
}

// ## Tables

pub type Accounts {}
Accounts is tables.Shared { name = "account" }

pub fn accounts(_: Admin) -> sql.Writable<Accounts, sql.Everyone> { Accounts.rows() }

// Runs and references name the staff who acted on them, so everyone may see who those are.
pub fn staff_accounts() -> sql.Rows<Accounts> {
  Accounts.rows().read_only().where("role in ('operator', 'admin')")
}

pub type Standards {}
Standards is tables.Shared { name = "standard" }

pub type TunnelLog {}
TunnelLog is tables.Shared { name = "tunnel_log" }

pub type References {}
References is tables.Shared { name = "reference" }

pub References is row_ids.Table {
  Key = Int
  fn column() -> row_ids.Column { References.whole().ids_in("id") }
}

// Everyone's points depend on the standards and the references, so everyone may read those.
pub fn standards() -> sql.Rows<Standards> { Standards.rows().read_only() }
pub fn references() -> sql.Rows<References> { References.rows().read_only() }

// A withdrawn reference stays on the record, but counts for nothing.
pub fn counted_references() -> sql.Rows<References> { references().where("not is_withdrawn") }

pub fn standards_for_admin(_: Admin, _: Turn) -> sql.Writable<Standards, sql.Everyone> {
  Standards.rows()
}

pub fn tunnel_log(_: Turn) -> sql.Writable<TunnelLog, sql.Everyone> { TunnelLog.rows() }

pub fn all_references(_: Turn) -> sql.Writable<References, sql.Everyone> { References.rows() }

pub type Orders {}

Orders is tables.OfMember {
  name = "test_order"
  member_column = "owner_id"
}

pub Orders is row_ids.Table {
  Key = Int
  fn column() -> row_ids.Column { Orders.whole().ids_in("id") }
}

pub type Points {}

Points is tables.OfParent {
  Parent = Orders
  name = "point"
  parent_column = "order_id"
}

pub fn own_orders(caller: Aerodynamicist) -> sql.Writable<Orders> { Orders.writable(caller.owner) }

pub fn own_points(caller: Aerodynamicist, order_id: Int) -> sql.Writable<Points> {
  Points.under(own_orders(caller).as_parents()).writable().under_parent(order_id)
}

// Staff see everyone's orders, and an aerodynamicist only their own.
pub fn visible_orders(user: MaybeStaff<Text>) -> sql.Rows<Orders> {
  if user.staff is some(staff) { return Orders.whole().for_staff(staff).read_only() }
  Orders.readable(user.caller.owner())
}

pub fn visible_points(user: MaybeStaff<Text>) -> sql.Rows<Points> {
  if user.staff is some(staff) {
    return Points.whole(Orders.whole()).for_staff(staff).read_only()
  }

  Points.under(Orders.writable(user.caller.owner()).as_parents()).readable()
}

pub fn all_orders(turn: Turn) -> sql.Rows<Orders> {
  Orders.whole().for_staff(turn.staff).read_only()
}

pub fn all_points(turn: Turn) -> sql.Writable<Points, sql.Everyone> {
  Points.whole(Orders.whole()).for_staff(turn.staff)
}

pub type Runs {}

Runs is tables.OfParent {
  Parent = Orders
  name = "run"
  parent_column = "order_id"
}

pub Runs is row_ids.Table {
  Key = Int
  fn column() -> row_ids.Column { Runs.whole(Orders.whole()).ids_in("id") }
}

pub type Readings {}

Readings is tables.OfParent {
  Parent = Orders
  name = "reading"
  parent_column = "order_id"
}

pub fn all_runs(turn: Turn) -> sql.Writable<Runs, sql.Everyone> {
  Runs.whole(Orders.whole()).for_staff(turn.staff)
}

// A withdrawn run stays on the record, but counts for nothing.
pub fn counted_runs(turn: Turn) -> sql.Rows<Runs> {
  all_runs(turn).read_only().where("not is_withdrawn")
}

// The column that says whether a run or a reference has been withdrawn.
pub data Withdrawable { is_withdrawn: Bool }
pub Withdrawable is Row

pub type UploadId = run(Int) | reference(Int)

// This reaches anyone's run, so the id has to come from a reply that the caller may see.
pub fn state_of(upload: UploadId) -> Withdrawable {
  row.required(match upload {
    :run(id) => Runs.whole(Orders.whole()).any_owner_lookup<Withdrawable>("id", id)
    :reference(id) =>
      db.one<Withdrawable>("select is_withdrawn from {references()} where id = {id}")
  })
}

pub fn all_readings(turn: Turn) -> sql.Writable<Readings, sql.Everyone> {
  Readings.whole(Orders.whole()).for_staff(turn.staff)
}

pub fn visible_runs(user: MaybeStaff<Text>) -> sql.Rows<Runs> {
  if user.staff is some(staff) {
    return Runs.whole(Orders.whole()).for_staff(staff).read_only()
  }

  Runs.under(Orders.writable(user.caller.owner()).as_parents()).readable()
}

pub fn visible_readings(user: MaybeStaff<Text>) -> sql.Rows<Readings> {
  if user.staff is some(staff) {
    return Readings.whole(Orders.whole()).for_staff(staff).read_only()
  }

  Readings.under(Orders.writable(user.caller.owner()).as_parents()).readable()
}

pub type Charges {}

Charges is tables.OfParent {
  Parent = Orders
  name = "charge"
  parent_column = "order_id"
}

pub fn all_charges(turn: Turn) -> sql.Writable<Charges, sql.Everyone> {
  Charges.whole(Orders.whole()).for_staff(turn.staff)
}

pub fn visible_charges(user: MaybeStaff<Text>) -> sql.Rows<Charges> {
  if user.staff is some(staff) {
    return Charges.whole(Orders.whole()).for_staff(staff).read_only()
  }

  Charges.under(Orders.writable(user.caller.owner()).as_parents()).readable()
}
