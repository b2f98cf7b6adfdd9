"""Starts the built server and calls it, for the scripts in test/."""
import contextlib
import datetime
import json
import os
import subprocess
import time
import urllib.error
import urllib.request

ADMIN = "the-admin-token-for-scripts"
PORT = int(os.environ["PORT"])
LOADS = {"lift": 0.5, "drag": 0.03, "moment": -0.1}
STANDARD = {"expected": LOADS, "lift_limit": 0.01, "drag_limit": 0.001, "moment_limit": 0.005}


def call(token, path, body=None, port=PORT, key=None):
    """Sends a GET, or a POST if there's a body, which may be JSON text. Returns the status and the reply's JSON."""
    if body is not None and not isinstance(body, str):
        body = json.dumps(body)
    request = urllib.request.Request(
        f"http://127.0.0.1:{port}{path}",
        data=None if body is None else body.encode(),
        headers={"authorization": f"Bearer {token}", "content-type": "application/json"},
    )
    if key is not None:
        request.add_header("idempotency-key", key)
    try:
        with urllib.request.urlopen(request, timeout=320) as reply:
            return reply.status, json.load(reply)
    except urllib.error.HTTPError as refusal:
        return refusal.code, json.load(refusal)


def ok(token, path, body=None, port=PORT):
    status, reply = call(token, path, body, port)
    assert status in (200, 201), (path, status, reply)
    return reply


def timed(token, path, body=None):
    started = time.monotonic()
    reply = ok(token, path, body)
    print(f"{time.monotonic() - started:6.2f} s {path}", flush=True)
    return reply


def sql(statement):
    """Sends a statement straight to the script's database, and returns what it prints."""
    command = ["psql", os.environ["DATABASE_URL"], "-XAtc", statement]
    return subprocess.run(command, check=True, stdout=subprocess.PIPE, text=True).stdout.strip()


def rows_read(tables, schema="public"):
    """Counts the rows that have been read from these tables. Stop the server first."""
    # A session reports its counts by the time that it ends.
    while sql("select numbackends from pg_stat_database where datname = current_database()") != "1":
        time.sleep(0.1)
    names = ", ".join(f"'{table}'" for table in tables)
    return int(sql(f"""
        select sum(seq_tup_read + idx_tup_fetch) from pg_stat_user_tables
        where schemaname = '{schema}' and relname in ({names})"""))


def hold_turn(pool, seconds, last_statement):
    """Takes a turn as access.take_turn does, waits, and ends it with this statement.

    Returns once the turn has begun, with a future for what the statement prints.
    """
    turn = pool.submit(sql, f"""
        select pg_advisory_xact_lock(hashtext(current_schema() || '.tunnel'));
        select pg_sleep({seconds});
        {last_statement}""")
    sleepers = "select count(*) from pg_stat_activity where datname = current_database() and wait_event = 'PgSleep'"
    while not turn.done() and sql(sleepers) == "0":
        time.sleep(0.05)
    return turn


@contextlib.contextmanager
def server(port=PORT, **settings):
    settings |= {"PORT": str(port), "ADMIN_TOKEN": ADMIN, "POINT_PRICE": "12.50"}
    process = subprocess.Popen([os.environ["PROGRAM"]], env=os.environ | settings)
    try:
        for _ in range(600):
            assert process.poll() is None, "the server stopped"
            with contextlib.suppress(OSError):
                urllib.request.urlopen(f"http://127.0.0.1:{port}/healthz", timeout=5).close()
                break
            time.sleep(0.1)
        yield
    finally:
        process.terminate()
        process.wait()


def add_account(role):
    account = ok(ADMIN, "/accounts", {"name": role, "role": role})
    return ok(ADMIN, f"/accounts/{account['id']}/token", {})["token"]


def open_tunnel():
    """Sets the standard. Returns the tokens of an operator and an aerodynamicist."""
    ok(ADMIN, "/standards", STANDARD)
    return add_account("operator"), add_account("aerodynamicist")


def time_of(minute):
    start = datetime.datetime(2020, 1, 1, tzinfo=datetime.timezone.utc)
    return (start + datetime.timedelta(minutes=minute)).isoformat()


def reference(minute, passes=True):
    return {"ran_at": time_of(minute), "loads": LOADS if passes else LOADS | {"lift": 0.6}}


def order(speeds, angle_count):
    sweep = {"first": 0, "last": angle_count - 1, "step": 1}
    lines = [{"configuration": "clean", "speed": speed, "sweep": sweep} for speed in speeds]
    return {"title": "Wing", "tolerance": {"speed": 0.25, "angle": 0.1}, "lines": lines}


def run(minute, speeds, angle_count):
    readings = [
        {"speed": speed, "angle": angle, "loads": LOADS}
        for speed in speeds
        for angle in range(angle_count)
    ]
    return {"configuration": "clean", "ran_at": time_of(minute), "readings": readings}
