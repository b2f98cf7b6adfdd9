#!/usr/bin/env python3
"""Takes the largest order, with over 100,000 readings, through each route."""
from support.tunnel import ADMIN, call, ok, open_tunnel, order, reference, run, server, timed

with server():
    otto, ann = open_tunnel()
    assert call(ann, "/orders", order([1, 2, 3, 4, 5] * 4 + [6], 250))[0] == 400
    path = f"/orders/{timed(ann, '/orders', order(range(200), 25))['id']}"
    assert len(timed(otto, "/remaining")["configurations"][0]["points"]) == 5000

    # Twenty attempts at each of the 5,000 points, in runs of 1,000 readings.
    ok(otto, "/references", reference(0))
    for at in range(100):
        speeds = range(at % 5 * 40, at % 5 * 40 + 40)
        (timed if at in (0, 99) else ok)(otto, f"{path}/runs", run(1 + at, speeds, 25))

    closing = timed(otto, "/references", reference(200))
    assert len(closing["points"]["accepted"]) == 5000
    assert ok(otto, "/remaining")["configurations"] == []
    assert len(timed(ann, f"{path}/points")["items"]) == 1000
    assert len(timed(ann, f"{path}/results")["items"]) == 1000
    assert len(timed(ann, f"{path}/runs")["items"]) == 100
    assert len(timed(ann, path)["lines"]) == 200

    rejected = timed(otto, f"/references/{closing['id']}/rejection", {"reason": "Loose balance"})
    assert len(rejected["points"]["reopened"]) == 5000
    assert timed(ann, f"{path}/bill")["free_repeats_owed"] == 5000

    assert len(timed(otto, "/references", reference(150))["points"]["accepted"]) == 5000
    bill = ok(ann, f"{path}/bill")
    assert bill["total"] == bill["quote"] == 62500 and len(bill["charges"]) == 5000

    # The tunnel comes to owe every point again, and delivers them.
    ok(otto, "/references/1/rejection", {"reason": "Loose balance"})
    ok(otto, "/references", reference(300))
    for at in range(5):
        ok(otto, f"{path}/runs", run(301 + at, range(at * 40, at * 40 + 40), 25))
    assert len(timed(otto, "/references", reference(400))["points"]["accepted"]) == 5000
    assert ok(ann, f"{path}/bill") == bill

    # The largest run again, with every value at its limit, and then off the scale at real points.
    far = 1_000_000_000
    broken = {"lift": far, "drag": -far, "moment": far}
    strays = [{"speed": -far, "angle": far, "loads": broken}] * 1000
    reply = timed(otto, f"{path}/runs", run(310, [], 0) | {"readings": strays})
    assert [each["fit"] for each in reply["readings"]] == [None] * 1000
    misses = [each | {"loads": broken} for each in run(0, range(40), 25)["readings"]]
    reply = timed(otto, f"{path}/runs", run(311, [], 0) | {"readings": misses})
    assert [each["fit"] for each in reply["readings"]] == ["out_of_tolerance"] * 1000
    failed = timed(otto, "/references", reference(350) | {"loads": broken})
    assert len(failed["points"]["reopened"]) == 5000

    def withdraw(token, upload, **more):
        """Returns how many points were accepted, reopened and credited."""
        points = timed(token, f"{upload}/withdrawal", {"reason": "\U0001f4a8" * 1000} | more)["points"]
        return [len(points[change]) for change in ("accepted", "reopened", "credited")]

    # Every point is rescued, credited and charged again, and then 1,000 lose their run.
    assert withdraw(ADMIN, f"/references/{failed['id']}") == [5000, 0, 0]
    last = failed["id"] - 1
    assert withdraw(otto, f"/references/{last}", replacement=reference(400)) == [0, 0, 0]
    assert withdraw(otto, f"/references/{last + 2}", replacement=reference(400, passes=False)) == [0, 5000, 5000]
    assert withdraw(ADMIN, "/references/1", replacement=reference(0)) == [5000, 0, 0]
    assert withdraw(otto, f"{path}/runs/1") == [0, 0, 0]
    assert withdraw(otto, "/references/3") == [0, 5000, 5000]
    assert withdraw(ADMIN, f"/references/{last + 3}", replacement=reference(400)) == [5000, 0, 0]
    assert withdraw(otto, f"{path}/runs/101") == [0, 1000, 1000]
    bill = timed(ann, f"{path}/bill")
    assert (bill["total"], len(bill["charges"]), len(bill["credits"])) == (50000, 15000, 11000)

    # A replacement that arrives rejected spoils the other 4,000, with both reasons at their longest.
    rejection = {"rejected_because": "\U0001f4a8" * 1000}
    assert withdraw(otto, f"/references/{last + 5}", replacement=reference(400) | rejection) == [0, 4000, 4000]
    assert withdraw(ADMIN, f"/references/{last + 6}", replacement=reference(400)) == [4000, 0, 0]

    # The largest replies are repeated under their keys, until their uploads are withdrawn.
    for upload, body, change, count in [
        (f"{path}/runs", run(301, range(40), 25), "accepted", 1000),
        ("/references", reference(350) | rejection, "reopened", 5000),
    ]:
        status, first = call(otto, upload, body, key=upload)
        assert status == 201 and len(first["points"][change]) == count
        assert call(otto, upload, body, key=upload) == (201, first)
        withdraw(ADMIN, f"{upload}/{first['id']}")
        status, refusal = call(otto, upload, body, key=upload)
        assert (status, refusal["code"]) == (409, "already_withdrawn")
        if change == "accepted":
            ok(otto, upload, body)
