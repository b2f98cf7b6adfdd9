#!/usr/bin/env python3
"""Takes the largest order, with over 100,000 readings, through each route."""
from support.tunnel import ADMIN, call, ok, open_tunnel, order, reference, run, server, time_of, timed

# The path of the run or reference that was last uploaded for each time. So what follows can name
# one by its minute, and needn't know its id.
paths = {}


def upload(route, body, send=timed):
    reply = send(otto, route, body)
    paths[body["ran_at"]] = f"{route}/{reply['id']}"
    return reply


def reject(minute):
    return timed(otto, f"{paths[time_of(minute)]}/rejection", {"reason": "Loose balance"})


def withdraw(token, minute, **more):
    """Returns how many points were accepted, reopened and credited."""
    reply = timed(token, f"{paths[time_of(minute)]}/withdrawal", {"reason": "\U0001f4a8" * 1000} | more)
    if "replacement" in more:
        paths[more["replacement"]["ran_at"]] = f"/references/{reply['replacement']['id']}"
    return [len(reply["points"][change]) for change in ("accepted", "reopened", "credited")]


with server():
    otto, ann = open_tunnel()
    assert call(ann, "/orders", order([1, 2, 3, 4, 5] * 4 + [6], 250))[0] == 400
    path = f"/orders/{timed(ann, '/orders', order(range(200), 25))['id']}"
    assert len(timed(otto, "/remaining")["configurations"][0]["points"]) == 5000

    # Twenty attempts at each of the 5,000 points, in runs of 1,000 readings.
    upload("/references", reference(0), ok)
    for at in range(100):
        speeds = range(at % 5 * 40, at % 5 * 40 + 40)
        upload(f"{path}/runs", run(1 + at, speeds, 25), timed if at in (0, 99) else ok)

    closing = upload("/references", reference(200))
    assert len(closing["points"]["accepted"]) == 5000
    assert ok(otto, "/remaining")["configurations"] == []
    assert len(timed(ann, f"{path}/points")["items"]) == 1000
    assert len(timed(ann, f"{path}/results")["items"]) == 1000
    assert len(timed(ann, f"{path}/runs")["items"]) == 100
    assert len(timed(ann, path)["lines"]) == 200

    assert len(reject(200)["points"]["reopened"]) == 5000
    assert timed(ann, f"{path}/bill")["free_repeats_owed"] == 5000

    assert len(upload("/references", reference(150))["points"]["accepted"]) == 5000
    bill = ok(ann, f"{path}/bill")
    assert bill["total"] == bill["quote"] == 62500 and len(bill["charges"]) == 5000

    # The tunnel comes to owe every point again, and delivers them.
    reject(0)
    ok(otto, "/references", reference(300))
    for at in range(5):
        upload(f"{path}/runs", run(301 + at, range(at * 40, at * 40 + 40), 25), ok)
    assert len(upload("/references", reference(400))["points"]["accepted"]) == 5000
    assert ok(ann, f"{path}/bill") == bill

    # The largest run again, with every value at its limit, and then off the scale at real points.
    far = 1_000_000_000
    broken = {"lift": far, "drag": -far, "moment": far}
    strays = [{"speed": -far, "angle": far, "loads": broken}] * 1000
    reply = timed(otto, f"{path}/runs", run(310, [], 0) | {"readings": strays})
    assert [each["fit"] for each in reply["readings"]] == [None] * 1000
    misses = [each | {"loads": broken} for each in run(0, range(40), 25)["readings"]]
    reply = timed(otto, f"{path}/runs", run(311, [], 0) | {"readings": misses})
    assert [each["fit"] for each in reply["readings"]] == ["out_of_tolerance"] * 1000
    failed = upload("/references", reference(350) | {"loads": broken})
    assert len(failed["points"]["reopened"]) == 5000

    # Every point is rescued, credited and charged again, and then 1,000 lose their run.
    assert withdraw(ADMIN, 350) == [5000, 0, 0]
    assert withdraw(otto, 400, replacement=reference(400)) == [0, 0, 0]
    assert withdraw(otto, 400, replacement=reference(400, passes=False)) == [0, 5000, 5000]
    assert withdraw(ADMIN, 0, replacement=reference(0)) == [5000, 0, 0]
    assert withdraw(otto, 1) == [0, 0, 0]
    assert withdraw(otto, 150) == [0, 5000, 5000]
    assert withdraw(ADMIN, 400, replacement=reference(400)) == [5000, 0, 0]
    assert withdraw(otto, 301) == [0, 1000, 1000]
    bill = timed(ann, f"{path}/bill")
    assert (bill["total"], len(bill["charges"]), len(bill["credits"])) == (50000, 15000, 11000)

    # A replacement that arrives rejected spoils the other 4,000, with both reasons at their longest.
    rejection = {"rejected_because": "\U0001f4a8" * 1000}
    assert withdraw(otto, 400, replacement=reference(400) | rejection) == [0, 4000, 4000]
    assert withdraw(ADMIN, 400, replacement=reference(400)) == [4000, 0, 0]

    # The largest replies are repeated under their keys, until their uploads are withdrawn.
    for route, minute, body, change, count in [
        (f"{path}/runs", 301, run(301, range(40), 25), "accepted", 1000),
        ("/references", 350, reference(350) | rejection, "reopened", 5000),
    ]:
        status, first = call(otto, route, body, key=route)
        assert status == 201 and len(first["points"][change]) == count
        assert call(otto, route, body, key=route) == (201, first)
        paths[time_of(minute)] = f"{route}/{first['id']}"
        withdraw(ADMIN, minute)
        status, refusal = call(otto, route, body, key=route)
        assert (status, refusal["code"]) == (409, "already_withdrawn")
        if change == "accepted":
            ok(otto, route, body)
