// The times that can't be in the future. Both are compared with the database's clock, but a request
// may wait minutes for its turn, so one is read from before that wait and the other from after it.
import error
import server/db { Tx }
import ./access { Turn }

// A run or a reference was made before it was sent, so this goes by now(), which is from before the
// wait. A passing reference that was dated ahead would vouch for runs that haven't been made yet.
pub fn refuse_ran_at(edit tx: Tx, ran_at: Moment) {
  if tx.one<Bool>("select {ran_at} > now()") == true { fail refusal("ran_at") }
}

// A standard with no start of its own starts when its turn began, so this goes by that.
pub fn refuse_starts_at(turn: Turn, starts_at: Moment) {
  if starts_at > turn.began_at { fail refusal("starts_at") }
}

fn refusal(field: Literal) -> error.Error {
  error.with_field(error.bad_request("is in the future"), field)
}
