# Wind Tunnel Test Orders

An HTTP service, on Postgres, that matches wind tunnel runs to the test points that were ordered.
Aerodynamicists order lines, each a configuration, a speed and a sweep of angles. Operators upload
runs, and repeats of a standard reference run. A point is accepted when it was measured within
tolerance between two passing references, and is billed once. What remains is listed by
configuration, with the free repeats marked. Staff can withdraw a run or a reference that was filed
by mistake. NOTES.md has the finer rules and the open questions.

## Running it

`stet build` writes the server to tmp/main. It needs Postgres 14 or later, and creates its own tables.

    export ADMIN_TOKEN=$(openssl rand -hex 16) POINT_PRICE=12.50
    kit/bin/with-database tmp/main &

That serves http://127.0.0.1:8080 on a development database. To use your own, set `DATABASE_URL` and
run tmp/main itself. `HOST` and `PORT` change the address, and `HOSTS` lists the names it answers to.
`ADMIN_TOKEN` is account 1's only token, so change the setting to replace it.

Several copies of one build can share a database. Standards, runs, references, rejections and
withdrawals take turns across them all. Each holds a connection while it waits, so if staff send more
than a dozen at once, raise `SQL_POOL` from 16, or other requests will wait too.

**An upgrade can't be undone.** A newer build changes the database as it starts, and an older one may
then refuse to start, or fail on what's stored. So stop the older copies and back the database up
before you start a newer build.

Once it's listening, this takes an order from start to finish:

    api() { curl -s "127.0.0.1:8080$2" -H "Authorization: Bearer $1" ${3:+--json "$3"}; echo; }
    api $ADMIN_TOKEN /accounts '{"name": "Ann", "role": "aerodynamicist"}'
    api $ADMIN_TOKEN /accounts '{"name": "Otto", "role": "operator"}'
    ANN=$(api $ADMIN_TOKEN /accounts/2/token '{}' | cut -d'"' -f4)
    OTTO=$(api $ADMIN_TOKEN /accounts/3/token '{}' | cut -d'"' -f4)

    LOADS='{"lift": 0.5, "drag": 0.03, "moment": -0.1}'
    api $ADMIN_TOKEN /standards '{"starts_at": "2027-01-04T08:00:00Z", "expected": '"$LOADS"',
      "lift_limit": 0.01, "drag_limit": 0.001, "moment_limit": 0.005}'
    api $ANN /orders '{"title": "Wing B", "tolerance": {"speed": 0.5, "angle": 0.1}, "lines": [
      {"configuration": "flaps-20", "speed": 50, "sweep": {"first": 0, "last": 4, "step": 2}}]}'

    api $OTTO /references '{"ran_at": "2027-01-04T09:00:00Z", "loads": '"$LOADS"'}'
    api $OTTO /orders/1/runs '{"configuration": "flaps-20", "ran_at": "2027-01-04T09:30:00Z", "readings": [
      {"speed": 50.1, "angle": 0.02, "loads": {"lift": 0.81, "drag": 0.052, "moment": -0.2}},
      {"speed": 50.9, "angle": 2.01, "loads": {"lift": 0.99, "drag": 0.061, "moment": -0.21}}]}'
    api $OTTO /references '{"ran_at": "2027-01-04T10:00:00Z", "loads": '"$LOADS"'}'

    api $ANN /orders/1/results  # 0 degrees was accepted
    api $ANN /remaining         # 2 degrees is a free repeat, and 4 hasn't been tried
    api $ANN /orders/1/bill     # 12.50 so far, of 37.50

## Correcting a mistake

What's withdrawn counts for nothing, and its time is free again. It stays listed, with who withdrew
it, why and when. A charged point is credited if that takes it out of `accepted` or back to
`not_run`, and is charged again when it's next accepted. These go on from the example above.

**Uploading anything again takes a new `idempotency-key`,** if you send one. Under the key of an
upload that has been withdrawn, it gets 409 `already_withdrawn`, and nothing is stored.

**A run.** Withdraw it, and upload it again, to any order.

    api $OTTO /orders/1/runs/1/withdrawal '{"reason": "This was the sweep at 4 degrees."}'
    api $OTTO /orders/1/runs '{"configuration": "flaps-20", "ran_at": "2027-01-04T09:30:00Z", "readings": [
      {"speed": 50.1, "angle": 4.02, "loads": {"lift": 0.81, "drag": 0.052, "moment": -0.2}}]}'
    api $ANN /orders/1/bill     # 0 degrees was credited, and 4 is charged

**A reference.** Withdraw it with a `replacement`. The two are one step, so nothing is credited or
charged in between. Only an admin may withdraw one that has failed or been rejected. To keep a
rejection, give the replacement its reason, as `rejected_because`.

    api $OTTO /references/2/withdrawal '{"reason": "The lift was mistyped.", "replacement":
      {"ran_at": "2027-01-04T10:00:00Z", "loads": {"lift": 0.505, "drag": 0.03, "moment": -0.1}}}'

**A standard** can't be changed, but a new one takes its place. First choose its start:

- Usually that's the mistyped one's. If a standard that was added after it starts earlier, use the
  earliest such start.
- The first standard also judges references from before its start, and so does one whose `starts_at`
  is null. Such a reference may yet arrive, so **start before the tunnel's first run**, as with
  `2000-01-01T00:00:00Z`. The earliest reference that's stored isn't early enough.

Then keep to this order, since another can give out drifted points and bill for them.

1. Have staff hold their other uploads, rejections and withdrawals until you've finished. A pass that
   arrived while a failure was withdrawn would accept the points that it had spoiled.
2. As an admin, withdraw every reference that counts from that start on, **newest first**, with no
   replacement.
3. Add the right standard. The last-added wins, so then add again any that were added after the
   mistyped one, in the same order and with the same starts.
4. Upload those references again under new keys, **oldest first**, and see that each gets 201 before
   you send the next. Take them from their files, since the list rounds them. Send each one that had
   been rejected with its reason, as `rejected_because`. It's then stored as rejected by you, and
   never counts as passing.

For example:

    LIMITS='"lift_limit": 0.01, "drag_limit": 0.001, "moment_limit": 0.005'
    standard() { api $ADMIN_TOKEN /standards '{"starts_at": "2027-01-04T11:00:00Z",
      "expected": {"lift": '$1', "drag": 0.03, "moment": -0.1}, '"$LIMITS"'}'; }
    NOON='{"ran_at": "2027-01-04T12:00:00Z", "loads": {"lift": 0.52, "drag": 0.03, "moment": -0.1}}'
    standard 5.2                   # mistyped
    api $OTTO /references "$NOON"  # so this fails

    api $ADMIN_TOKEN /references/4/withdrawal '{"reason": "Its standard was mistyped."}'
    standard 0.52
    api $OTTO /references "$NOON"  # this passes

## Who did what

A reference shows who uploaded it and when, as `uploaded_by` and `uploaded_at`, unless it was stored
before those were kept. It also has any `rejected_by` and `withdrawn_by`. Each is an account's id,
and `GET /accounts/:id` gives its name.

**Staff's times are taken on trust.** Nothing checks a `ran_at` against the tunnel's own clock. An
operator can't withdraw a failure, but can upload a pass that's dated just before it, which accepts and
bills the points in front of it. An honest late upload looks the same, so that's allowed. Its
`uploaded_at` shows that it came after the failure.

**An admin can take any other stored account's token,** with `POST /accounts/:id/token`, and then act
in that account's name. That's every account but 1, whose token is a setting. The holder's own token
stops working, but no route shows who took it.

## Routes

Operators and admins are staff, and see every order. An aerodynamicist sees only their own.

| Route | Who | What it does |
|-|-|-|
| `POST /accounts` | admin | Adds an `aerodynamicist`, an `operator` or an `admin` |
| `POST /accounts/:id/token` | admin | Gives out a token, and ends the account's last one. Account 1 gets 409 |
| `POST /standards` | admin | Sets what a reference should measure, and its limits, from `starts_at` or else from now |
| `POST /orders` | aerodynamicist | Places an order |
| `POST /orders/:id/runs` | staff | Uploads a run, and says which point each reading matched |
| `POST /orders/:id/runs/:run_id/withdrawal` | staff | Withdraws a run, with a `reason`, and says which points it accepted, reopened or credited |
| `POST /references` | staff | Judges a reference by the standard in force at its `ran_at`, and says which points it accepted or reopened. With `rejected_because`, it fails whatever it measured |
| `POST /references/:id/rejection` | staff | Fails a reference that had passed, with a `reason` |
| `POST /references/:id/withdrawal` | staff, or admin if it failed | Withdraws a reference in the same way, and stores its `replacement` if there is one |
| `GET /accounts/:id` | any account | Gives the `id`, `name` and `role` of an operator or an admin. Any other id gets 404 |
| `GET /standards`, `/references` | any account | Lists them, newest first |
| `GET /orders`, `/orders/:id`, `/orders/:id/runs` | owner, staff | Shows orders and their runs |
| `GET /orders/:id/points` | owner, staff | Gives each point's status |
| `GET /orders/:id/results` | owner, staff | Gives the accepted readings |
| `GET /orders/:id/bill` | owner, staff | Gives the charges, the credits, their total, and the number of free repeats owed |
| `GET /remaining` | owner, staff | Lists what's left by configuration, for all orders or one `?order_id=` |

A point is `not_run`, `awaiting_reference` or `accepted`, or is owed as a free repeat because it's
`out_of_tolerance`, `drifted` or has `no_reference_before` it.

A list takes `limit`, and `after` with the last page's `next`. An order may have 200 lines, whose
sweeps add up to 5,000 points, and any number of runs. A run may have 1,000 readings, in up to 3 MB.

Send an `idempotency-key` header with a write to make a retry safe. A repeat gets the first reply,
unless it's of an upload that has since been withdrawn. Each account's keys are remembered for 24
hours, and after that a repeat is taken as a new request.

An order's speeds are 0 to 10,000 m/s and its angles are within ±360 degrees. A standard's
coefficients are within ±1,000. What a run or a reference measured may be anything within
±1,000,000,000, and a value beyond that gets 400. A reading with a coefficient beyond ±1,000 is off
the scale, so it's stored but is never a result.

## Decimal places

Upload runs, references and replacements with all the digits that the tunnel writes, such as
`50.12345678901234` or `1e-05`. A value may need up to 350 decimal places when it's written out in
full. One that needs more gets 400, which names the field, and nothing is stored.

Speeds and angles are rounded to three places, and coefficients to six. Each is rounded once, from
the digits that were sent, to the nearest, and a half goes away from zero. So -0.0125 degrees is
-0.013, and -0.0004 is 0.000. Replies, lists and results show the rounded values.

Rounding never brings a value within a tolerance, a standard's limit, the scale or ±1,000,000,000.
At 50 ± 0.5 m/s, 50.4996 is a hit and 50.5004 is a miss, though both round to 50.500. In the same way
a reference can fail and be shown exactly at its limit. The database keeps every digit.

Orders and standards aren't rounded. Their speeds and angles may have three places and their
coefficients six, and more gets 400.

## What's proved, and what isn't

**Proved,** of the functions that decide, for whatever they are given:

- A reference meets a standard exactly when all three coefficients are within its limits.
- An order has each point of its lines once, and no other.
- A reading that's within tolerance of any point counts for the nearest of those. Any other is a
  miss of the nearest point within five tolerances, or counts for nothing if there is none. A tie
  goes to the first point that the function is given.
- A reading is a hit exactly when it's within its point's tolerance and on the scale. One that's off
  the scale is a miss of the point that it would otherwise have counted for.
- No speed or angle that can be uploaded makes the matching overflow.
- A point is accepted exactly when it has a good reading: a hit between two passing references, with
  no failed one between those. Its result is the earliest good reading.
- A failed reference spoils the runs on each side of it, as far as the next reference, and no others.
  It reopens an accepted point exactly when it spoils all of its good readings, and a waiting point
  when it spoils all of the hits that were waiting.
- Uploading a passing reference reopens nothing. A withdrawal may, even if its replacement passes.
- A point has work left unless it's accepted or awaits its closing reference. That work is a free
  repeat exactly when the point has been tried, and its status gives the reason as NOTES.md says.
- A point is charged exactly when it's accepted and has no charge standing. The charge is credited
  exactly when a withdrawal takes the point out of `accepted` or back to `not_run`.
- So after credits, a point costs one charge if it's accepted, none if it's `not_run` or was never
  accepted, and never more than one. A point stays charged, with no result, when it loses its
  acceptance because a failed reference is uploaded or a passing one is rejected.

Every digit counts toward whether a value is within a tolerance, a limit or the scale. The rounded
value says which point is nearest, and what's within five tolerances.

The proofs don't cover the code around those functions:

- Reading a measurement's digits, and rounding them.
- Failing a reference that's rejected, whatever it measured.
- Giving the functions the right standard, tolerance, points, readings, references and charges, with
  whatever is withdrawn left out, and the points in the order in which they were asked for.
- Telling them whether a request is an upload or a withdrawal, and the amount of a charge.
- Saving and showing their answers.

They also take it as given that no run has the same time as a reference, which uploading refuses, and
that only a withdrawal returns a point to `not_run`.

**Checked by the database** at each commit, whichever route or program writes, on every stored digit:

- An accepted point's reading is from a run of its order and configuration that isn't withdrawn, is
  within the order's tolerance and on the scale, and has a passing reference as its nearest on each
  side, leaving out the withdrawn ones. A failure or a withdrawal can't leave a result that breaks that.
- A point has at most one charge that hasn't been credited. It has one if it's accepted, and none if
  it's `not_run`. A charge is made while its point is accepted, and is at its order's price.
- A charge changes only by being credited, in full and once. A credit has the time of some
  withdrawal, and is for a point that isn't accepted.
- A new reference has the standard that was in force when it ran. It passes exactly when it meets that
  and didn't arrive rejected. A failed one stays failed. A new standard starts after every reference
  that isn't withdrawn.
- A new reference says which of the staff uploaded it and when, and that never changes.
- A withdrawal says who, why and when, and never changes. For a failed reference, it names an admin.
- A point that has been tried goes back to `not_run` only if all of its runs have been withdrawn.
- Standards, orders and readings can't be edited, nor can a run except to withdraw it, a point's
  target, or a reference's time and loads. No point, reading, reference or charge can be deleted.

These check what a write changes, so rows that were stored before a rule was added aren't checked
until then. `update point set status = status` checks every stored result. The rules refuse bad
data, but don't see to it that good data is accepted.

**Checked on every call:** a result's coefficients are on the scale, by every stored digit. If one
that isn't were ever stored, its page of results would get 500, and wouldn't show it.

**Only tested:**

- That each upload and withdrawal brings every point it affects up to date. So in the running server,
  it's only tested that a good point gets accepted, on its earliest reading, that no other point is
  reopened, and that none is left waiting or unlisted.
- That points stand as if what's withdrawn had never been uploaded, that its time is freed, and that
  a withdrawal and its replacement are one step.
- That uploads and withdrawals which arrive together act as if they came one at a time, and that a
  large one gets its turn. The compiler does check that a route asks for a turn before it writes a
  standard, a run or a reference.
- That the steps above for correcting a standard give and bill no point that's accepted neither before
  nor after, and leave the mistyped one judging nothing. The server doesn't make staff keep to them.
- That an upload's 201 names a run or a reference that isn't withdrawn, even when it's a repeat.
- That the account and the time on a reference are those of its request, that whoever it names can be
  looked up, and that a blank reason or name is refused.
- How measurements are read and rounded, and which are refused. That's compared with exact division
  of whole numbers, and with Python's decimals on the largest runs, with 350 places in every value.
- That a standard starts when it was asked to, and that each number is stored and shown in its place.
- The replies, the bill's totals and the grouping of what remains.
- Who may do and see what. One test calls each route as each kind of caller, and two look for any
  reply to an aerodynamicist that depends on another's order, apart from the ids of their own.

The tests compare the server with a plain model on random uploads and withdrawals in any order, over
two orders, configurations and speeds, and several standards. They draw readings and references from
their whole ranges. They also race uploads, withdrawals and standards, crash the server, send the
database writes that it has to refuse, and run the largest order through the built program. The
scripts in test/ need Python 3 and `psql`.
