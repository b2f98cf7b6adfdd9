#!/usr/bin/env python3
"""Checks that what a request records is dated after its wait for a turn, so the record is in order."""
from concurrent.futures import ThreadPoolExecutor

from support.tunnel import hold_turn, ok, open_tunnel, order, reference, run, server, sql


def behind_a_turn(path, body):
    """Returns the reply, and the time at which the turn that was ahead of it ended."""
    turn = hold_turn(pool, 2, "select clock_timestamp()")
    return ok(otto, path, body), turn.result()


def is_after(later, earlier):
    return sql(f"select '{later}'::timestamptz > '{earlier}'") == "t"


with server(), ThreadPoolExecutor() as pool:
    otto, ann = open_tunnel()
    path = f"/orders/{ok(ann, '/orders', order([50], 1))['id']}"
    for minute in (0, 10):
        ok(otto, "/references", reference(minute))

    _, turn_ended = behind_a_turn(f"{path}/runs", run(5, [50], 1))
    [charge] = ok(ann, f"{path}/bill")["charges"]
    assert is_after(charge["billed_at"], turn_ended)

    withdrawn, turn_ended = behind_a_turn(f"{path}/runs/1/withdrawal", {"reason": "Misfiled"})
    [credit] = ok(ann, f"{path}/bill")["credits"]
    assert is_after(withdrawn["withdrawn_at"], turn_ended) and is_after(credit["credited_at"], turn_ended)

    uploaded, turn_ended = behind_a_turn("/references", reference(20))
    assert is_after(uploaded["uploaded_at"], turn_ended)
