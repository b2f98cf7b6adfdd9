#!/usr/bin/env python3
"""Checks that the database's work is in proportion to an order's size, whatever its statistics say.

Postgres gathers those when it likes, and plans by them. This counts rows, since times vary.
"""
import os

from support.tunnel import ADMIN, ok, open_tunnel, order, reference, rows_read, run, server, sql

POINTS = 2000


def stages(has_history):
    """Takes an order through its life, and stops at each stage."""
    otto, ann = open_tunnel()
    ok(otto, "/references", reference(0))
    for at in range(8 if has_history else 0):
        ok(otto, f"/orders/{ok(ann, '/orders', order([1], 10))['id']}/runs", run(2 * at + 1, [1], 10))
        ok(otto, "/references", reference(2 * at + 2))
    yield "idle"

    path = f"/orders/{ok(ann, '/orders', order(range(80), 25))['id']}"
    yield "ordered"

    first = ok(otto, f"{path}/runs", run(101, range(40), 25))
    ok(otto, f"{path}/runs", run(102, range(40, 80), 25))
    yield "run"

    closing = ok(otto, "/references", reference(103))
    assert len(closing["points"]["accepted"]) == POINTS
    yield "accepted"

    for page in ("points", "results", "bill"):
        ok(ann, f"{path}/{page}")
    ok(otto, f"/references/{closing['id']}/rejection", {"reason": "Loose balance"})
    for caller in (ann, otto):
        assert len(ok(caller, "/remaining")["configurations"][0]["points"]) == POINTS

    mistake = {"reason": "Misfiled"}
    fixed = ok(ADMIN, f"/references/{closing['id']}/withdrawal", mistake | {"replacement": reference(103)})
    assert len(ok(otto, f"{path}/runs/{first['id']}/withdrawal", mistake)["points"]["credited"]) == POINTS / 2
    rest = ok(otto, f"/references/{fixed['replacement']['id']}/withdrawal", mistake)
    assert len(rest["points"]["credited"]) == POINTS / 2


def rows_read_in_all_stages(has_history, analyzed_at):
    """Counts the points, readings and charges that a new installation reads in all the stages."""
    schema = f"{analyzed_at}_{int(has_history)}"
    sql(f"create schema {schema}")
    url = os.environ["DATABASE_URL"]
    with server(DATABASE_URL=f"{url}{'&' if '?' in url else '?'}schema={schema}"):
        for stage in stages(has_history):
            if stage == analyzed_at:
                sql(f"set search_path = {schema}; analyze test_order, point, run, reading, charge, reference")

    return rows_read(["point", "reading", "charge"], schema)


for has_history in (False, True):
    for analyzed_at in ("idle", "ordered", "run", "accepted"):
        per_point = rows_read_in_all_stages(has_history, analyzed_at) // POINTS
        print(f"{per_point} rows a point, with {has_history=} and {analyzed_at=}", flush=True)
        assert 1 <= per_point <= 300
