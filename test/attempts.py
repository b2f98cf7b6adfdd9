#!/usr/bin/env python3
"""Delivers a point and bills it once, after a great many readings of each kind that don't count."""
from support.tunnel import LOADS, ok, open_tunnel, order, reference, run, server

# Readings with the wind off, misses, and hits that a failed reference will spoil.
WASTED = [{"speed": speed, "angle": 0, "loads": LOADS} for speed in (0, 50.5, 50)] * 333

with server():
    otto, ann = open_tunnel()
    path = f"/orders/{ok(ann, '/orders', order([50], 2))['id']}"
    ok(otto, "/references", reference(0))
    for minute in range(1, 151):
        ok(otto, f"{path}/runs", run(minute, [], 0) | {"readings": WASTED})
    assert ok(otto, "/references", reference(200, passes=False))["points"]["reopened"] == [1]

    # One point is a free repeat, and the other hasn't been tried.
    ok(otto, "/references", reference(201))
    last = ok(otto, f"{path}/runs", run(202, [50], 2))["id"]
    assert ok(otto, "/references", reference(203))["points"]["accepted"] == [1, 2]
    assert [result["run_id"] for result in ok(ann, f"{path}/results")["items"]] == [last, last]
    assert ok(ann, f"{path}/bill")["total"] == 25
