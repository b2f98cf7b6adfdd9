#!/usr/bin/env python3
"""Uploads the largest runs with 350 places in every value, and checks them with Python's decimals."""
import decimal
import json
import random
import re
from decimal import Decimal

from support.tunnel import ok, open_tunnel, order, reference, run, server, sql, timed

decimal.getcontext().prec = 400
rng = random.Random(1)
LOADS = ("lift", "drag", "moment")


def near(value, spread):
    """Returns a number within `spread` of this one, which needs all 350 places."""
    limit = int(Decimal(spread).scaleb(349))
    return value + Decimal(rng.randrange(-limit, limit) * 10 + 1).scaleb(-350)


def rounded(value, places):
    return float(value.quantize(Decimal(1).scaleb(-places), decimal.ROUND_HALF_UP))


def as_json(body):
    """Writes each Decimal as a number in full, and indents as widely as a file is likely to."""
    quoted = json.dumps(body, indent=8, default=lambda value: f"<{value:f}>")
    return re.sub(r'"<|>"', "", quoted)


def shown_loads(loads):
    return {name: rounded(loads[name], 6) for name in LOADS}


with server():
    otto, ann = open_tunnel()
    path = f"/orders/{ok(ann, '/orders', order(range(200), 25))['id']}"
    ok(otto, "/references", reference(0))

    # Each speed is within rounding of its tolerance's edge, and about half are past it.
    sent, results = [], []
    for at in range(5):
        body = run(1 + at, range(at * 40, at * 40 + 40), 25)
        fits = []
        for reading in body["readings"]:
            speed = near(reading["speed"] + rng.choice([-1, 1]) * Decimal("0.25"), "0.0006")
            is_hit = abs(speed - reading["speed"]) <= Decimal("0.25")
            angle = near(reading["angle"], "0.09")
            loads = {name: near(0, 999) for name in LOADS}
            reading |= {"speed": speed, "angle": angle, "loads": loads}
            sent.append([speed, angle, *loads.values()])
            fits.append("within_tolerance" if is_hit else "out_of_tolerance")
            if is_hit:
                results.append((rounded(speed, 3), rounded(angle, 3), shown_loads(loads)))

        assert [each["fit"] for each in timed(otto, f"{path}/runs", as_json(body))["readings"]] == fits

    loads = {name: near(Decimal(str(value)), "0.001") for name, value in reference(0)["loads"].items()}
    closing = timed(otto, "/references", as_json(reference(10) | {"loads": loads}))
    assert closing["loads"] == shown_loads(loads)
    assert 2000 < len(closing["points"]["accepted"]) == len(results) < 3000

    page = timed(ann, f"{path}/results")
    items = page["items"]
    while page.get("next"):
        page = ok(ann, f"{path}/results?after={page['next']}")
        items += page["items"]
    assert [(item["speed"], item["angle"], item["loads"]) for item in items] == results

    stored = sql("select speed, angle, lift, drag, moment from reading order by id")
    assert [[Decimal(value) for value in row.split("|")] for row in stored.splitlines()] == sent

    # These are the longest values that there are.
    far = near(-999_999_999, "0.5")
    longest = dict.fromkeys(LOADS, far)
    strays = [{"speed": far, "angle": far, "loads": longest}] * 1000
    reply = timed(otto, f"{path}/runs", as_json(run(20, [], 0) | {"readings": strays}))
    assert [each["fit"] for each in reply["readings"]] == [None] * 1000

    withdrawal = {"reason": "\U0001f4a8" * 1000, "replacement": reference(10) | {"loads": longest}}
    reply = timed(otto, f"/references/{closing['id']}/withdrawal", as_json(withdrawal))
    assert reply["replacement"]["loads"] == shown_loads(longest)
    assert len(reply["points"]["credited"]) == len(results)
