// What a change in a point's status does to its bill.
import ./acceptance { Status }

// A rejection counts as an upload, and a replacement as part of its withdrawal.
pub type Cause = upload | withdrawal

pub type Entry = charge | credit

// `is_charged` says whether the point has a charge that hasn't been credited.
pub fn entry_for(cause: Cause, was: Status, now: Status, is_charged: Bool) -> Entry? {
  claim (result == :charge) == (now == :accepted and not is_charged)
  claim (result == :credit)
    == (is_charged
      and cause == :withdrawal
      and ((was == :accepted and now != :accepted) or (was != :not_run and now == :not_run)))

  if now == :accepted {
    return if is_charged { none } else { :charge }
  }

  if not is_charged or cause != :withdrawal or was == now { return none }
  if was == :accepted or now == :not_run { :credit } else { none }
}

// `payments` is the number of a point's charges, less its credits.
spec fn is_fair(status: Status, was_ever_accepted: Bool, payments: Int) -> Bool {
  0 <= payments <= 1
    and (if status == :accepted { payments == 1 })
    and (if status == :not_run or not was_ever_accepted { payments == 0 })
}

// After credits, I pay once for an accepted point, nothing for one that's not_run or was never
// accepted, and never twice for any. A new point is fair, and each change keeps it so.
pub proof fn bill_stays_fair(
  cause: Cause,
  was: Status,
  now: Status,
  was_ever_accepted: Bool,
  payments: Int,
) {
  require is_fair(was, was_ever_accepted, payments)

  // An upload takes no attempt away.
  require cause == :withdrawal or was == :not_run or now != :not_run

  claim is_fair(:not_run, false, 0)
  claim is_fair(
    now,
    was_ever_accepted or now == :accepted,
    match entry_for(cause, was, now, payments > 0) {
      some(:charge) => payments + 1
      some(:credit) => payments - 1
      none => payments
    },
  )
}
