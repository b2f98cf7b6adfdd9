# Wind Tunnel Test Orders

This is an HTTP service, on Postgres, for a group that orders measurements from a wind tunnel. The
tunnel's instruments can drift, so the service decides which measurements can be trusted, bills for
those, and lists the work that remains.

- An **order** is what an aerodynamicist asks for. Each of its lines names a configuration of the
  model, a speed and a sweep of angles. Its tolerance says how far off a speed or an angle may be.
- A **point** is one configuration, speed and angle of an order.
- A **run** is a list of readings that the tunnel took of one configuration, which an operator
  uploads. A reading has a speed, an angle, and the coefficients of lift, drag and moment.
- A **reference** is a repeat of one well-known measurement, made between runs to check for drift.
- A **standard** says what a reference should measure, and within what limits. An admin sets it. A
  reference passes if it meets the standard that was in force when it ran, and otherwise fails.

A point is **accepted**, and billed once, when a reading is within its tolerance and the nearest
references before and after that run both passed. If the tunnel tries a point and doesn't deliver it,
the repeat is free. NOTES.md has the finer rules.

## Running it

You need Stet and Postgres 14 or later. These commands build the server and start it at
http://127.0.0.1:8080, on a development database in data/. It creates its own tables.

    stet build
    export ADMIN_TOKEN=$(openssl rand -hex 16) POINT_PRICE=12.50
    kit/bin/with-database tmp/main &

Once it's listening, this takes an order from start to finish. It expects an empty database.

    api() { curl -s "127.0.0.1:8080$2" -H "Authorization: Bearer $1" ${3:+--json "$3"}; echo; }
    api $ADMIN_TOKEN /accounts '{"name": "Ann", "role": "aerodynamicist"}'
    api $ADMIN_TOKEN /accounts '{"name": "Otto", "role": "operator"}'
    ANN=$(api $ADMIN_TOKEN /accounts/2/token '{}' | cut -d'"' -f4)
    OTTO=$(api $ADMIN_TOKEN /accounts/3/token '{}' | cut -d'"' -f4)

    LOADS='{"lift": 0.5, "drag": 0.03, "moment": -0.1}'
    api $ADMIN_TOKEN /standards '{"starts_at": "2027-01-04T08:00:00Z", "expected": '"$LOADS"',
      "lift_limit": 0.01, "drag_limit": 0.001, "moment_limit": 0.005}'
    api $ANN /orders '{"title": "Wing B", "tolerance": {"speed": 0.5, "angle": 0.1}, "lines": [
      {"configuration": "flaps-20", "speed": 50, "sweep": {"first": 0, "last": 4, "step": 2}}]}'

    api $OTTO /references '{"ran_at": "2027-01-04T09:00:00Z", "loads": '"$LOADS"'}'
    api $OTTO /orders/1/runs '{"configuration": "flaps-20", "ran_at": "2027-01-04T09:30:00Z", "readings": [
      {"speed": 50.1, "angle": 0.02, "loads": {"lift": 0.81, "drag": 0.052, "moment": -0.2}},
      {"speed": 50.9, "angle": 2.01, "loads": {"lift": 0.99, "drag": 0.061, "moment": -0.21}}]}'
    api $OTTO /references '{"ran_at": "2027-01-04T10:00:00Z", "loads": '"$LOADS"'}'

    api $ANN /orders/1/results
    api $ANN /remaining
    api $ANN /orders/1/bill

The last three calls print the following, each on one line, and with your own time for `billed_at`.
The point at 0 degrees was accepted and billed. The reading at 2 degrees was too fast, so its point is
a free repeat, and the point at 4 degrees hasn't been tried.

```json
{"items":[{"point_id":1,"configuration":"flaps-20","speed":50.100,"angle":0.020,
  "loads":{"lift":0.810000,"drag":0.052000,"moment":-0.200000},"run_id":1}]}
{"configurations":[{"configuration":"flaps-20","points":[
  {"id":2,"order_id":1,"speed":50.000,"angle":2.000,"work":"free_repeat","status":"out_of_tolerance"},
  {"id":3,"order_id":1,"speed":50.000,"angle":4.000,"work":"first_attempt","status":"not_run"}]}]}
{"total":12.50,"quote":37.50,"free_repeats_owed":1,
  "charges":[{"point_id":1,"amount":12.50,"billed_at":"2027-01-09T09:00:00.123456Z"}],"credits":[]}
```

To use your own database, set `DATABASE_URL` and run tmp/main itself. `HOST` and `PORT` change the
address, and `HOSTS` lists the names it answers to. `ADMIN_TOKEN` is account 1's only token.

Several copies of one build can share a database. Writes by staff about standards, runs and references
take turns, and each holds a connection while it waits. If more than a dozen may arrive at once, raise
`SQL_POOL` from 16, or other requests will wait too.

## Routes

Operators and admins are staff, and see every order. An aerodynamicist sees only their own.

| Route | Who | What it does |
|-|-|-|
| `POST /accounts` | admin | Adds an `aerodynamicist`, an `operator` or an `admin` |
| `POST /accounts/:id/token` | admin | Gives out a token, and ends the account's last one |
| `POST /standards` | admin | Adds a standard, from `starts_at` or else from now |
| `POST /orders` | aerodynamicist | Places an order |
| `POST /orders/:id/runs` | staff | Uploads a run, and says which point each reading matched |
| `POST /references` | staff | Uploads a reference, and says which points it accepted or reopened |
| `POST /references/:id/rejection` | staff | Fails a reference that had passed, with a `reason` |
| `POST /orders/:id/runs/:run_id/withdrawal`, `/references/:id/withdrawal` | staff | Withdraws an upload, with a `reason` |
| `GET /accounts/:id` | any account | Gives the name and role of an operator or an admin |
| `GET /standards`, `/references` | any account | Lists them, newest first |
| `GET /orders`, `/orders/:id`, `/orders/:id/runs` | owner, staff | Shows orders and their runs |
| `GET /orders/:id/points` | owner, staff | Gives each point's status |
| `GET /orders/:id/results` | owner, staff | Gives the accepted readings |
| `GET /orders/:id/bill` | owner, staff | Gives the charges, the credits and their total |
| `GET /remaining` | owner, staff | Lists what's left by configuration, for all orders or one `?order_id=` |

A list takes `limit`, and `after` with the last page's `next`. A point's status is `not_run`,
`awaiting_reference` or `accepted`, or else it's owed as a free repeat because it's `out_of_tolerance`,
has `drifted` or has `no_reference_before` it.

Upload measurements with all the digits that the tunnel writes. NOTES.md says how they're rounded,
and gives the limits on numbers and sizes.

## Correcting a mistake

Staff can withdraw a run or a reference. It then counts for nothing and its time is free again, but it
stays listed, with who withdrew it, why and when. Points that lose their acceptance by this are
credited. These examples go on from the one above.

**To correct a run,** withdraw it and upload it again, to any order.

    api $OTTO /orders/1/runs/1/withdrawal '{"reason": "This was the sweep at 4 degrees."}'
    api $OTTO /orders/1/runs '{"configuration": "flaps-20", "ran_at": "2027-01-04T09:30:00Z", "readings": [
      {"speed": 50.1, "angle": 4.02, "loads": {"lift": 0.81, "drag": 0.052, "moment": -0.2}}]}'

**To correct a reference,** withdraw it with a `replacement`. The two are one step, so nothing is
credited or charged in between. Only an admin may withdraw one that has failed or been rejected. To
keep a rejection, give the replacement its reason, as `rejected_because`.

    api $OTTO /references/2/withdrawal '{"reason": "The lift was mistyped.", "replacement":
      {"ran_at": "2027-01-04T10:00:00Z", "loads": {"lift": 0.505, "drag": 0.03, "moment": -0.1}}}'

**To correct a standard,** add a new one in its place. First choose its start:

- Usually that's the mistyped one's. If a standard that was added after it starts earlier, use the
  earliest such start.
- The first standard also judges references from before its start, and so does one whose `starts_at`
  is null. Such a reference may yet arrive, so **start before the tunnel's first run**, as with
  `2000-01-01T00:00:00Z`. The earliest reference that's stored isn't early enough.

Then keep to this order, since another can give out drifted points and bill for them.

1. Have staff hold their other uploads, rejections and withdrawals until you've finished. A pass that
   arrived while a failure was withdrawn would accept the points that it had spoiled.
2. As an admin, withdraw every reference that counts from that start on, **newest first**, with no
   replacement.
3. Add the right standard. The last-added wins, so then add again any that were added after the
   mistyped one, in the same order and with the same starts.
4. Upload those references again under new keys, **oldest first**, and see that each gets 201 before
   you send the next. Take them from their files, since the list rounds them. Send each one that had
   been rejected with its reason, as `rejected_because`, so that it never counts as passing.

## Warnings

**Staff's times are taken on trust.** Nothing checks a `ran_at` against the tunnel's own clock. An
operator can't withdraw a failure, but can upload a pass that's dated just before it, which accepts and
bills the points in front of it. An honest late upload looks the same, so that's allowed. Its
`uploaded_by` and `uploaded_at` show who sent it, and that it came after the failure.

**An admin can take the token of any account but 1,** with `POST /accounts/:id/token`, and then act in
that account's name. The holder's own token stops working, but no route shows who took it.

**Uploading anything again takes a new key.** A write may have an `idempotency-key` header, which
makes a retry safe, since a repeat gets the first reply. But the repeat of an upload that has been
withdrawn gets 409 `already_withdrawn`, and nothing is stored. Each account's keys are remembered for
24 hours, and after that a repeat is taken as a new request.

**An upgrade can't be undone.** A newer build changes the database as it starts, and an older one may
then refuse to start, or fail on what's stored. So stop the older copies and back the database up
before you start a newer build.

## What's proved, and what isn't

`stet prove --thorough` checks the proofs, and `stet test --thorough --scripts` runs the tests, which
need Python 3 and `psql`.

**These are proved** of the functions that decide:

- A reference meets a standard exactly when all three coefficients are within its limits.
- An order has each point of its lines once, and no other.
- A reading counts for the point that NOTES.md says, and no speed or angle overflows the matching. It
  hits that point exactly when it's within tolerance and on the balance's scale.
- A point is accepted exactly when it has a hit between two passing references, with no failed one
  between those. Its result is the earliest such hit.
- A failed reference reopens a point exactly when it spoils all of the hits that had it accepted or
  waiting. Uploading a pass reopens none.
- A point has work left unless it's accepted or awaits a reference. That work is free exactly when the
  point has been tried.
- A point is charged or credited exactly when NOTES.md says. After credits, an accepted point costs one
  charge, one that's `not_run` or was never accepted costs none, and no point costs two.

The proofs assume that no run has a reference's time, and that only a withdrawal returns a point to
`not_run`. They don't cover reading the input, choosing what to give those functions, the amount of
a charge, or saving and showing their answers.

**The database checks these** at each commit, whichever program writes. It refuses bad data, but
doesn't see to it that good data is accepted. src/database/rules.stet has every rule.

- An accepted point's reading is within tolerance, on the scale and between two passes, leaving out
  whatever is withdrawn.
- A point has at most one charge that hasn't been credited, at its order's price. It has one if it's
  accepted, and none if it's `not_run`. A credit needs a withdrawal.
- A new reference has the standard of its time and the right verdict, and names who uploaded it.
- A failure stays failed, a withdrawal is final, and only an admin withdraws a failure.
- What was ordered or measured can't be edited, and no point, reading, reference or charge can be deleted.

Rows that are older than a rule aren't checked until they change, and `update point set status = status`
checks every stored result. The server also checks on every call that the results it shows are on the
scale, and gives 500 if one isn't.

**Everything else is only tested,** partly against a plain model, and with races and crashes:

- Each upload, rejection and withdrawal brings every point that it affects up to date, even when
  several arrive at once. So it's only tested that the running server accepts a good point.
- The steps for correcting a standard are safe. The server doesn't make staff keep to them.
- Measurements are read and rounded correctly, repeats get the right reply, and bills add up.
- Each caller can do and see only what they should.
