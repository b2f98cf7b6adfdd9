// The tunnel makes one run at a time, so the times of its runs put them all in one order.
import error
import server/db { Tx }
import ./access { Turn }
import ./future

// Takes a time for a run or a reference. A repeated upload is refused here, as its time is taken.
pub fn enter(turn: Turn, edit tx: Tx, ran_at: Moment) {
  future.refuse_ran_at(edit tx, ran_at)
  added = tx.execute_and_count("""
    insert into {access.tunnel_log(turn)} (ran_at) values ({ran_at})
    on conflict (ran_at) do update set is_free = false where tunnel_log.is_free
    """)
  if added == 0 {
    fail error.conflict("a run or a reference already has that time", code: "time_taken")
  }
}

// Gives up the time of a run or a reference that has just been withdrawn.
pub fn free(turn: Turn, edit tx: Tx, ran_at: Moment) {
  tx.must_change("update {access.tunnel_log(turn)} set is_free = true where ran_at = {ran_at}")
}
