#!/usr/bin/env python3
"""Settles many points with one reference, while small writes keep arriving."""
import itertools
import time
from concurrent.futures import ThreadPoolExecutor

from support.tunnel import ok, open_tunnel, order, reference, run, server

minutes = itertools.count()

with server(), ThreadPoolExecutor() as pool:
    otto, ann = open_tunnel()
    ok(otto, "/references", reference(next(minutes)))
    for _ in range(3):
        path = f"/orders/{ok(ann, '/orders', order(range(200), 25))['id']}"
        for first in range(0, 200, 40):
            ok(otto, f"{path}/runs", run(next(minutes), range(first, first + 40), 25))

    closing = pool.submit(ok, otto, "/references", reference(next(minutes)))
    while not closing.done():
        small = ok(ann, "/orders", order([1], 1))
        ok(otto, f"/orders/{small['id']}/runs", run(next(minutes), [1], 1))
        time.sleep(0.2)
    assert len(closing.result()["points"]["accepted"]) == 15000
