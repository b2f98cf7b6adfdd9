#!/usr/bin/env python3
"""Checks that the database's work is in proportion to an order's size."""
import time

from support.tunnel import ok, open_tunnel, order, reference, run, server, sql

POINTS = 2000

with server():
    otto, ann = open_tunnel()
    ok(otto, "/references", reference(0))
    path = f"/orders/{ok(ann, '/orders', order(range(80), 25))['id']}"
    ok(otto, f"{path}/runs", run(101, range(40), 25))
    ok(otto, f"{path}/runs", run(102, range(40, 80), 25))
    sql("analyze point")
    assert len(ok(otto, "/references", reference(103))["points"]["accepted"]) == POINTS

# A session reports its counts by the time that it ends.
while sql("select numbackends from pg_stat_database where datname = current_database()") != "1":
    time.sleep(0.1)
read = int(sql("select seq_tup_read + idx_tup_fetch from pg_stat_user_tables where relname = 'point'"))
assert POINTS < read < 300 * POINTS, read
