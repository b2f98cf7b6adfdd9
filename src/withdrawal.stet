// Taking back a run or a reference that was filed by mistake. It stays on the record, but counts
// for nothing, and its time is free again.
import error
import sql { Row }
import server/db { Tx }
import server/row
import ./access { Turn, Withdrawable }
import ./tunnel_log

// Why something that was uploaded is withdrawn or rejected.
pub type Reason = Text
  where it.char_count() <= 1_000 and not it.is_blank(),
    "must be 1 to 1000 characters, and not only white space"

// What a request asks for, which words its refusal.
pub table Subject | refusal: error.Sentence {
  run             | "that run has been withdrawn"
  reference       | "that reference has been withdrawn"
  repeated_upload | "that upload has been withdrawn, so send it again under a new key"
}

// A withdrawal is final, so nothing more can be done with what's withdrawn.
pub fn refuse_if_withdrawn(state: Withdrawable, subject: Subject) {
  if state.is_withdrawn {
    fail error.conflict(subject.refusal, code: "already_withdrawn")
  }
}

// What a withdrawal needs to know of a stored run or reference.
pub data Upload { id: Int, ran_at: Moment, state: Withdrawable }
pub Upload is Row

// Withdraws one of `rows`, and returns its row as it then is. The caller has to settle its points.
pub fn withdraw<R: Row + Owned, T: sql.Named>(
  turn: Turn,
  edit tx: Tx,
  rows: sql.Writable<T, sql.Everyone>,
  upload: Upload,
  subject: Subject,
  reason: Reason,
) -> R {
  refuse_if_withdrawn(upload.state, subject)
  withdrawn = row.required(tx.execute_one<R>("""
    update {rows}
    set is_withdrawn = true, withdrawn_by = {turn.account_id()},
      withdrawn_because = {reason}, withdrawn_at = {turn.began_at}
    where id = {upload.id} returning *
    """))

  tunnel_log.free(turn, edit tx, upload.ran_at)
  withdrawn
}
