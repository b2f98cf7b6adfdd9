#!/usr/bin/env python3
"""Checks that settling a point doesn't read the tunnel's whole history, when Postgres has no
statistics to say how much of that is withdrawn. Like plans.py, this counts rows."""
from support.tunnel import ok, open_tunnel, order, reference, rows_read, run, server, sql

HISTORY = 200
POINTS = 1000

with server():
    for table in ("run", "reference", "reading", "point", "charge"):
        sql(f"alter table {table} set (autovacuum_enabled = false)")

    otto, ann = open_tunnel()
    ok(ann, "/orders", order([1], 1))
    ok(ann, "/orders", order(range(40), 25))
    for at in range(HISTORY):
        ok(otto, "/orders/1/runs", run(2 * at, [1000], 1))
        ok(otto, "/references", reference(2 * at + 1))

    large = ok(otto, "/orders/2/runs", run(2 * HISTORY, range(40), 25))["id"]
    assert len(ok(otto, "/references", reference(2 * HISTORY + 1))["points"]["accepted"]) == POINTS
    withdrawn = ok(otto, f"/orders/2/runs/{large}/withdrawal", {"reason": "Misfiled"})
    assert len(withdrawn["points"]["credited"]) == POINTS

per_point = rows_read(["run", "reference"]) // POINTS
print(f"{per_point} runs and references a point")
assert 1 <= per_point <= 50
