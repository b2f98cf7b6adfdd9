#!/usr/bin/env python3
"""Adds standards while references arrive at two servers, and behind a turn that takes a long time."""
from concurrent.futures import ThreadPoolExecutor

from support.tunnel import ADMIN, PORT, STANDARD, call, hold_turn, ok, open_tunnel, reference, server, sql, time_of

# Saves a reference that has only just run.
SAVE_REFERENCE = """
    with logged as (insert into tunnel_log values (clock_timestamp()) returning *)
    insert into reference (ran_at, standard_id, lift, drag, moment, has_passed, uploaded_by, uploaded_at)
    select ran_at, (select max(id) from standard), 0.5, 0.03, -0.1, true, 2, ran_at from logged"""

with server(), server(PORT + 1), ThreadPoolExecutor() as pool:
    otto, _ = open_tunnel()
    in_force = 1
    for minute in range(100):
        adding = pool.submit(call, ADMIN, "/standards", STANDARD | {"starts_at": time_of(minute)}, PORT + 1)
        judged = ok(otto, "/references", reference(minute))
        status, added = adding.result()

        # If the reference came first, it's too late for the standard.
        assert status in (201, 409), added
        in_force = added["id"] if status == 201 else in_force
        assert judged["standard_id"] == in_force, (judged, added)

    # This outlasts a request's usual time limit.
    turn = hold_turn(pool, 33, SAVE_REFERENCE)
    assert not turn.done(), turn.result()
    added = ok(ADMIN, "/standards", STANDARD)
    turn.result()
    assert sql(f"select '{added['starts_at']}' > max(ran_at) from reference") == "t"
