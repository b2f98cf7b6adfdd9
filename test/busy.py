#!/usr/bin/env python3
"""Settles many points in each way, while each kind of small write keeps arriving at two servers."""
import itertools
import time
from concurrent.futures import ThreadPoolExecutor

from support.tunnel import PORT, ok, open_tunnel, order, reference, run, server

later_minutes = itertools.count(1000)
ports = itertools.cycle([PORT, PORT + 1])


def amid_small_writes(path, body):
    """Returns how many points the request accepted, and how many it reopened."""
    large = pool.submit(ok, otto, path, body)
    while not large.done():
        port = next(ports)
        small = ok(ann, "/orders", order([1], 1), port)["id"]
        for order_id in (small, 1):
            ok(otto, f"/orders/{order_id}/runs", run(next(later_minutes), [1], 1), port)
        ok(otto, "/references", reference(next(later_minutes), passes=False), port)
        time.sleep(0.2)
    points = large.result()["points"]
    return len(points["accepted"]), len(points["reopened"])


with server(), server(PORT + 1), ThreadPoolExecutor() as pool:
    otto, ann = open_tunnel()
    ok(otto, "/references", reference(0))
    ok(otto, "/references", reference(999, passes=False))
    for at in range(3):
        path = f"/orders/{ok(ann, '/orders', order(range(200), 25))['id']}"
        for part in range(5):
            ok(otto, f"{path}/runs", run(1 + at * 5 + part, range(part * 40, part * 40 + 40), 25))

    assert amid_small_writes("/references", reference(100)) == (15000, 0)
    assert amid_small_writes("/references", reference(90, passes=False)) == (0, 15000)
    assert amid_small_writes("/references", reference(80)) == (15000, 0)
    assert amid_small_writes("/references/1/rejection", {"reason": "Loose balance"}) == (0, 15000)
    for order_id in (1, 2, 3):
        bill = ok(ann, f"/orders/{order_id}/bill")
        assert bill["total"] == 62500 and bill["free_repeats_owed"] == 5000
