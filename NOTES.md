# Notes

## Rules that must always hold

1. I am never given a point unless it was measured within my tolerance, between two passing
   reference runs, with no failed one between those.
2. A failed reference reopens every point that depended on it, and no other.
3. After credits, I pay once for an accepted point, nothing for one that's `not_run` or was never
   accepted, and never twice for any.
4. No point of my order gets lost: it is accepted, waiting for a reference, or listed as remaining.
5. When the tunnel has tried a point and not delivered it, the repeat is free, however many it takes.
6. Other aerodynamicists can't see my orders, and only the tunnel's staff can upload runs.
7. A reference is judged by the standard in force when it ran, however late it's uploaded, and even
   if a standard is added at the same moment.
8. I am never given, or billed for, a reading that was off the scale.
9. My points' statuses and results are exactly what they would be had the withdrawn runs and
   references never been uploaded. In every other rule, what's withdrawn counts for nothing.
10. A failed reference stops counting only when an admin withdraws it, and I can always see why. I can
    always name who withdrew, rejected or newly uploaded a reference.
11. No measurement is ever edited or erased, and orders and standards can't be changed or canceled.
12. Correcting a standard as README.md says never gives me, or bills me for, a point that is accepted
    neither before the correction nor after it.
13. When an upload gets 201, the run or reference in its reply is stored, and isn't withdrawn.

## Other rules

### Orders

- An order may have 200 lines, whose sweeps add up to 5,000 points. A point that several of its lines
  ask for is one point, but counts toward the 5,000 once for each.
- Two orders never share a point, so repeating an accepted one takes a new order, and is billed. There
  is no quota on orders, or on an order's runs.
- Orders, points and runs are numbered in sequence, so gaps in my ids show how much others order.

### Times and standards

- There is one tunnel, and it makes one run at a time. No two runs or references may have the same
  `ran_at`, so the second gets 409. A `ran_at` or a `starts_at` in the future gets 400.
- Runs and references may be uploaded in any order. Only `ran_at` says which references a run lies
  between, so a late reference can reopen a point or rescue one. References cover every order, and
  may be any distance apart. A run may be dated before its order was placed.
- The standard in force is the last-added one whose start is at or before the reference's `ran_at`.
  If none had started by then, it's the first one ever added. One whose `starts_at` is null is from
  before standards had starts, and has always been started.
- A standard that starts at or before the `ran_at` of any reference, even a failed one, gets 409.
- A request's turn comes after any that were ahead of it. That's the time of its charges, its credits,
  its withdrawal and its `uploaded_at`, and the start of a standard that's sent without one.

### Numbers

- An order's speeds are 0 to 10,000 m/s, and its angles are within ±360 degrees, with up to three
  decimal places. A standard's coefficients are on the scale, which is ±1,000, with up to six.
  Anything else gets 400.
- A measurement may be anything within ±1,000,000,000 that needs up to 350 decimal places, not counting
  zeros at its end. It may have an exponent, or be in quotes. Anything else gets a 400 that names the
  field, and nothing is stored.
- A measurement is stored with all of its digits. It's shown rounded once, to the nearest: a speed or
  an angle to three places, and a coefficient to six. A half goes away from zero, so -0.0125 degrees
  is -0.013, and -0.0004 is 0.000.
- The digits as sent say whether a value is within a tolerance, a limit, the scale or ±1,000,000,000,
  and one that's exactly at the edge is within it. So at 50 ± 0.5 m/s, 50.4996 is a hit and 50.5004 is
  a miss, though both round to 50.500. The rounded ones say which point is nearest, and what's within
  five tolerances.

### Readings and points

- A run may have 1,000 readings. Its body may have 3,000,000 bytes, its withdrawal's 1,000,000, and any
  other request's 65,536.
- A reading counts for one point at most: the nearest that it is within tolerance of, with each error
  measured as a share of its tolerance. If there is none, it's a miss of the nearest one within five
  tolerances, or else it's stored and counts for nothing. A tie goes to the point that was ordered first.
- Speeds and angles are matched in that way whatever their size or sign, so a result may have one
  that couldn't be ordered, such as -0.01 m/s. Angles don't wrap around at 360 degrees.
- A reading with any coefficient off the scale is stored, and is a miss of the point that it would
  otherwise have counted for, if there is one.
- A point's result is its earliest good reading, and within a run the one that's listed first. So it
  changes if an earlier good one is uploaded, or if it's spoiled and the point has another.
- A point that's owed is `drifted` if any reading that hit it is next to a failed reference,
  `no_reference_before` if it was hit but none is, and otherwise `out_of_tolerance`. One that only
  awaits its closing reference isn't listed as remaining.

### Charges and credits

- A point is charged when it's accepted, unless it has a charge that hasn't been credited. The price
  is the one at which its order was placed.
- A charge is credited in full exactly when a withdrawal, with any replacement, takes its point out of
  `accepted` or back to `not_run`. So uploading a failed reference, or rejecting one, leaves the charge
  standing on a point that has no result.
- A bill lists every charge and credit ever made, by point and then oldest first.

### Rejections, withdrawals and accounts

- A rejected reference is a failed one, and never passes again. One that's sent with
  `rejected_because` is rejected by its sender from the start, whatever it measured.
- A withdrawal is final. Withdrawing it again, or rejecting a withdrawn reference, gets 409
  `already_withdrawn`. An operator gets 403 for a failed reference, even if it's already withdrawn.
- If a replacement would be refused as an upload, the request gets that refusal and changes nothing.
- Repeating a rejection or a withdrawal under its key gets the first reply, even if that reference or
  its replacement has since been withdrawn.
- Only what's withdrawn has `withdrawn_by`, `withdrawn_because` and `withdrawn_at`, and only a rejected
  reference has `rejected_by`. A reference from before uploaders were kept has no `uploaded_by` or
  `uploaded_at`. Where listed times tie, the higher id comes first.
- A reason may have 1,000 characters, an order's title 200 and an account's name 100. A reason or a name
  that's only white space gets 400, and that includes non-breaking and zero-width spaces. Any other is
  kept as it was sent.
- Looking up an account that isn't staff gets 404, and asking for a token for account 1 gets 409.
