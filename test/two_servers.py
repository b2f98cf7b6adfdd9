#!/usr/bin/env python3
"""Uploads a day's runs and references in a random order, and corrects some, through two servers at once."""
import random
from collections import Counter
from concurrent.futures import ThreadPoolExecutor

from support.tunnel import ADMIN, LOADS, PORT, ok, open_tunnel, order, reference, run, server

with server(), server(PORT + 1):
    otto, ann = open_tunnel()
    path = f"/orders/{ok(ann, '/orders', order(range(20), 5))['id']}"

    # Speed n is run twice between references n and n + 1. References 5 and 12 fail.
    uploads = [("/references", reference(n * 10, passes=n not in (5, 12))) for n in range(21)]
    uploads += [(f"{path}/runs", run(n * 10 + at, [n], 5)) for n in range(20) for at in (1, 2)]
    random.Random(1).shuffle(uploads)
    with ThreadPoolExecutor(8) as pool:
        replies = list(pool.map(lambda at: ok(otto, *uploads[at], PORT + at % 2), range(len(uploads))))

    points = ok(ann, f"{path}/points")["items"]
    assert len(points) == 100
    for point in points:
        is_spoiled = point["target"]["speed"] in (4, 5, 11, 12)
        assert point["status"] == ("drifted" if is_spoiled else "accepted"), point

    ever_accepted = {point for reply in replies for point in reply["points"]["accepted"]}
    bill = ok(ann, f"{path}/bill")
    assert [charge["point_id"] for charge in bill["charges"]] == sorted(ever_accepted)
    assert bill["total"] == 12.5 * len(ever_accepted) and bill["free_repeats_owed"] == 20

    # Both failures were mistyped, and are replaced. Speeds 0 to 4 lose both runs, and the rest one.
    mistake = {"reason": "Misfiled"}
    corrections = []
    for (upload, body), reply in zip(uploads, replies):
        withdrawal = f"{upload}/{reply['id']}/withdrawal"
        if reply.get("has_passed") is False:
            corrections.append((withdrawal, mistake | {"replacement": body | {"loads": LOADS}}))
        elif "readings" in body and (body["readings"][0]["speed"] < 5 or body["ran_at"].endswith("1:00+00:00")):
            corrections.append((withdrawal, mistake))
    with ThreadPoolExecutor(8) as pool:
        list(pool.map(lambda at: ok(ADMIN, *corrections[at], PORT + at % 2), range(len(corrections))))

    bill = ok(ann, f"{path}/bill")
    payments = Counter(charge["point_id"] for charge in bill["charges"])
    payments.subtract(credit["point_id"] for credit in bill["credits"])
    for point in ok(ann, f"{path}/points")["items"]:
        expected = ("not_run", 0) if point["target"]["speed"] < 5 else ("accepted", 1)
        assert (point["status"], payments[point["id"]]) == expected, point
    assert bill["total"] == 12.5 * 75
