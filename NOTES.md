# Notes

## Open questions

There are none.

## Rules that must always hold

1. I am never given a point unless it was measured within my tolerance, between two passing
   reference runs, with no failed one between those.
2. A failed reference reopens every point that depended on it, and no other.
3. After credits, I pay once for an accepted point, nothing for one that's `not_run` or was never
   accepted, and never twice for any.
4. No point of my order gets lost: it is accepted, waiting for a reference, or listed as remaining.
5. When the tunnel has tried a point and not delivered it, the repeat is free, however many it takes.
6. Other aerodynamicists can't see my orders, and only the tunnel's staff can upload runs.
7. A reference is judged by the standard in force when it ran, however late it's uploaded, and even
   if a standard is added at the same moment.
8. I am never given, or billed for, a reading that was off the scale.
9. My points' statuses and results are exactly what they would be had the withdrawn runs and
   references never been uploaded. In every other rule, what's withdrawn counts for nothing.
10. A failed reference stops counting only when an admin withdraws it, and I can always see who did
    so and why.
11. No measurement is ever edited or erased, and orders and standards can't be changed or canceled.
12. Correcting a standard as README.md says never gives me, or bills me for, a point that is accepted
    neither before the correction nor after it.
13. When an upload gets 201, the run or reference in its reply is stored, and isn't withdrawn.
14. I can always name who withdrew, rejected or newly uploaded a reference.

## Other rules

- There is one tunnel, and it makes one run at a time. No two runs or references may have the same
  `ran_at`, so a repeated upload gets 409, but a withdrawal frees its time. A `ran_at` in the future
  gets 400.
- A run may be dated before its order was placed. Two references may be any distance apart.
- The standard in force is the last-added one whose start is at or before the reference's `ran_at`.
  If none had started by then, it's the first one ever added.
- A standard that's sent without `starts_at` starts when it's added, which is after any uploads
  that were ahead of it. A start in the future gets 400, and one at or before the `ran_at` of any
  reference that isn't withdrawn, even a failed one, gets 409.
- Standards that were stored before they had starts have always been started, and show `starts_at`
  as null. References that were stored by then keep their standards and verdicts.
- What a run or a reference measured is stored with all of its digits, and shown rounded: a speed or
  an angle to three places, and a coefficient to six. A half goes away from zero.
- The digits as sent say whether a value is within a tolerance, a standard's limits, the scale or
  ±1,000,000,000. The rounded ones say which point is nearest, and what's within five tolerances.
  So at 0.5 ± 0.01, a reference with a lift of 0.5100004 fails, though it's shown as 0.510000.
- A measurement may need 350 decimal places. Zeros at its end don't count, and it may be in quotes.
  An order or a standard with extra places gets 400.
- A reference that reads off the scale is stored, shown and judged like any other.
- A new standard changes no verdict. A value that is exactly at a limit or a tolerance passes.
- A point that several lines of one order ask for is one point, but counts toward the order's 5,000
  once for each line. Two orders never share a point, and there is no quota on orders.
- A reading counts for one point at most: the nearest that it is within tolerance of, with each
  error measured as a share of its tolerance. A tie goes to the point that was ordered first.
- A reading that's within tolerance of no point is a missed attempt at the nearest one within five
  tolerances. If there is none, it is stored and counts for nothing.
- Speeds and angles are matched in that way whatever their size or sign, so a result may have one
  that couldn't be ordered, such as -0.01 m/s. Angles don't wrap around at 360 degrees.
- A reading with any coefficient beyond ±1,000 is off the scale. It is stored, and is never a hit.
  It's an `out_of_tolerance` attempt at the point that it would otherwise have counted for, if there
  is one. The run's other readings count as usual.
- Runs and references may be uploaded in any order. Only `ran_at` says which references a run lies
  between, so a late reference can reopen a point or rescue one. References cover every order.
- A point's result is its earliest good reading, and within a run the one that's listed first. If a
  failed reference spoils that, and the point has another good one, it stays accepted and its result
  changes. A late upload of an earlier good reading changes it too.
- A point that's owed is `drifted` if any reading that hit it is next to a failed reference,
  `no_reference_before` if it was hit but none is, and otherwise `out_of_tolerance`.
- Staff may reject a reference that had passed, which makes it a failed one. It never passes again.
- A reference or a replacement that's sent with `rejected_because` is stored as rejected by its
  sender, whatever it measured. It's a failed one from the start.
- A reason, or a new account's name, that's only white space gets 400. That includes non-breaking and
  zero-width spaces. Any other is kept as it was sent, and so are blank ones that were already stored.
- A withdrawal is final. Withdrawing it again, or rejecting a withdrawn reference, gets 409
  `already_withdrawn`. An operator gets 403 for a failed reference, even if it's already withdrawn.
- What's withdrawn stays listed as it was, with `withdrawn_by`, `withdrawn_because` and
  `withdrawn_at`, which the others don't have. Where listed times tie, the higher id comes first.
- A reference's withdrawal and its replacement are one step, so points, charges and credits go
  straight from how they stood before to how they stand after both. If the replacement would be
  refused as an upload, the request gets that refusal and changes nothing.
- Repeating a rejection or a withdrawal under its key gets the first reply, even if that reference or
  its replacement has since been withdrawn.
- An order keeps the price at which it was placed.
- A point is charged when it's accepted, unless it has a charge that hasn't been credited. Repeating
  an accepted point takes a new order, and is billed.
- A charged point is credited in full when a withdrawal takes it out of `accepted`, or back to
  `not_run`. Nothing else earns a credit, so a failed or rejected reference leaves the charge standing.
- So a point that a failed replacement spoils is credited. A charge stands when its run is withdrawn,
  if a failure had already reopened the point and another attempt keeps it from `not_run`.
- A bill lists every charge and credit ever made, by point and then oldest first. Those, withdrawals
  and references' uploads are dated when their request's turn came, which is after any that were
  ahead of it.
- A point that only awaits its closing reference isn't listed as remaining.
- Orders, points and runs are numbered in sequence, so gaps in my ids show how much others order.
