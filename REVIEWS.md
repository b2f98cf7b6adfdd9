# Reviews

Each review tells of the program as it was then. The owner has since decided all eleven cases below,
and README.md and NOTES.md say what holds today.

## 2027-01-09, at 01a5146

**No bug was found.** This is what was tried, on the built program and Postgres:

- About 6,000 random uploads, rejections, withdrawals, replacements and standards, with values as
  little as 1e-350 from each edge. Statuses, results, bills and paged lists all agreed with a
  separate model that uses exact decimals.
- About 75 spellings of a number, here and in the build from before extra places. Whatever that took
  gave the same value and verdict, and what it stored read the same after the upgrade.
- Odd times and text, strangers, reused idempotency keys, one run sent ten times at once, killing the
  server during a large reference and its withdrawal, and README.md's examples.
- 30 runs at once, each of 1,000 readings with 350 places (4 s in all), and 700 runs over the same
  1,000 points (1 s for the last). One reference accepted 100,000 points in 22 s, and 600,000 in 157 s.

### For the owner to decide

README.md or NOTES.md allows each of these, but each could hurt a user. All were seen. The order and
the standard are those of the ticket's cases, unless they say otherwise.

1. **Correcting a standard can bill for data that was already rejected.** References pass at 09:00
   and 10:00, and the second is rejected. A good run at 09:30 is then uploaded, and is `drifted`, with
   a total of 0. To correct a standard that starts at 09:45, follow README.md: withdraw the reference at
   10:00, add the standard, upload the reference again, and reject it again. Between the last two steps
   the points are accepted, and their results can be read. They end `drifted`, with no results and a
   total of 37.50. Should a reference be able to arrive already rejected?
2. **Float noise at an edge fails a value that's shown as passing.** This is the open question in
   NOTES.md. A moment of -0.10500000000000001, which is -0.1 - 0.005 in floating point, fails and
   reopens its points, though it's shown as -0.105000, which passes. At 0.2 ± 0.1 degrees, the ticket's
   own 0.30000000000000004 is a miss, and 0.3 is a hit. The ticket says that the service should round
   for operators and "then" match and judge, which can be read as asking for these to pass.
3. **An operator can get around a failed reference.** One passes at 09:00, a good run is at 09:30, and
   one fails at 10:00. The operator gets 403 for withdrawing the failure, but may upload a passing
   reference dated 09:59:59.999999. That accepts the points, for 37.50, with no admin involved, and a
   reference doesn't show who uploaded it or when. Should such a rescue need an admin?
4. **A mistyped first standard still judges what's uploaded late.** It has a lift limit of 0.1, for
   0.01, and is corrected as README.md says, from the earliest reference, at 11:00. A reference from
   09:00 with lift 0.55 then arrives, passes by the mistyped limit, and lets a run at 09:30 be accepted
   and billed. Starting the correction before the tunnel's first run would avoid that.
5. **Waiting uploads can hold up everyone's reads.** With a turn held for 45 s and 20 uploads waiting,
   `GET /orders/1` got 504 after 30 s. The uploads were all saved. README.md says to raise `SQL_POOL`.
6. **The last release can't be gone back to.** Once a reference with extra places is stored, the build
   from before still starts, and `GET /references` gets 500.

## 2027-01-09, second review, at d8e114d

**No bug was found.** This looked where the review above didn't, on the built program and Postgres:

- 5,000 random writes from ten callers at once, over two servers, while about 1,200 database
  connections were cut. Each was retried under its key. None was lost or done twice, and statuses,
  results, credits and paged lists agreed with a separate model. No bill that was read meanwhile
  charged a point twice.
- Upgrades from the first release, both directly and through two later ones, and a dump restored
  with configurations sorted as in English. Each agreed with the model, before and after more writes.
- 104 trials with stale or missing table statistics and 10,000 points on one reference, where no
  request took 3 s. After a history of 5,000 orders, runs and references, the largest order was
  accepted in 1.1 s. Its bill could still be read after 100 rounds of charges and credits (76 MB).
- Times from year 0 and under a microsecond apart, huge exponents, a value with 2.9 million zeros,
  misspelled and repeated fields, sweeps and prices at their limits, and another's paging cursors.

### For the owner to decide

These go on from the six above, with the same order and standard. The documents allow each, and all
were seen.

7. **Uploading again under the same idempotency key stores nothing, and gets 201.** References pass at
   09:00 and 11:00, around a good run at 09:30. One that fails at 10:00 is uploaded with its file's name
   as the key, and an admin withdraws it. Sent again, it gets the first reply, which says that it
   reopened all three points. They stay accepted, and only an `x-already-done` header shows that it was
   a repeat. README.md's corrections say to upload things again, but not that this needs a new key.
8. **The same measurements cost 37.50 or nothing, by the order of their uploads.** Take the run and the
   three references of case 7, with no withdrawal. The points end `drifted`, with no results. The total
   is 0 if the references are uploaded in the order in which they ran, and 37.50 if the 11:00 one comes
   before the failure. An operator chooses that order. Should a late failure earn a credit?
9. **"Who withdrew it and why" can say very little.** Rule 10's "who" is an account's number, and no
   route gives its name, even to an admin. The reason may be one space. An admin can also take another
   admin's token and withdraw a failure in that name, or an aerodynamicist's and order at their cost.
   That ends the other's token, but no route shows who took it.
10. **A reference with a mistyped year vouches for runs.** With no other before it, a pass dated in
    the year 0020 opened a run 2,000 years later, which the next pass accepted for 37.50. NOTES.md lets
    references be any distance apart, and lets a run be dated before its order. Should there be a limit?
11. **A sweep that's well off isn't shown as tried.** A run at 0.6, 2.6 and 4.6 degrees is over five
    tolerances from each point. They stay `not_run`, and the bill shows no free repeats owed, though
    rule 5 can be read as promising three. The price is the same either way.
