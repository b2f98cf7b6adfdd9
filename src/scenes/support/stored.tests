// For scenes that write to the database without going through the server.
import sql
import server/db
import server/test_db

// Sends statements in one transaction, as a faulty route would. Returns the name of the constraint
// or the rule that refused them, or "saved".
pub fn verdict_on(first: sql.Statement, second: sql.Statement? = none) -> Text {
  with db.Pool = db.new_pool(), db.Db = test_db.of_scene() {
    db.transaction(tx => {
      tx.execute(first)
      if second is some(statement) { tx.execute(statement) }
    }) catch e {
      if e.cause is :constraint(name) | :duplicate(name) | :foreign_key(name) { return name }
      return "{e}".trim_prefix("it broke the rule ")
    }
  }

  "saved"
}

// Before uploaders were kept, references 1 and 2 passed at 09:00 and 10:00.
pub const two_earlier_references: Sql = """
  insert into standard (starts_at, lift, drag, moment, lift_limit, drag_limit, moment_limit)
    values ('2027-01-04T08:00Z', 0.5, 0.03, -0.1, 0.01, 0.001, 0.005);
  insert into tunnel_log values ('2027-01-04T09:00Z'), ('2027-01-04T10:00Z');
  insert into reference (ran_at, standard_id, lift, drag, moment, has_passed)
    select ran_at, 1, 0.5, 0.03, -0.1, true from tunnel_log order by ran_at
  """
