#!/usr/bin/env python3
"""Each idempotency key is stored for a day, so one coach may only use so many.

The largest club has to fit, with a key on every change, and a coach who goes on has to be stopped.
"""
import uuid
from collections import Counter
from concurrent.futures import ThreadPoolExecutor

from harness import running

ATHLETES, EVENTS, PER_EVENT = 10_000, 40, 200
ALLOWED, EXTRA = 20_000, 100


def new_key():
    return {"idempotency-key": str(uuid.uuid4())}


def use_up_keys(server, pool):
    secretary = server.sign_in("secretary")
    ann, bo = server.add_coach(secretary, "ann"), server.add_coach(secretary, "bo")
    events = [server.add_event(secretary) for _ in range(EVENTS)]

    def add_athlete(coach):
        return server.call("POST", "/athletes", coach, {"name": "Sam"}, 201, new_key())["id"]

    def enter_team(event):
        for athlete in athletes[:PER_EVENT]:
            server.call("PUT", f"{event}/entries/{athlete}", ann, {"mark": "NT"}, 204, new_key())

    def rename(athlete):
        return server.send("PUT", f"/athletes/{athlete}", ann, {"name": "Kim"}, new_key())[0]

    athletes = list(pool.map(add_athlete, [ann] * ATHLETES))
    list(pool.map(enter_team, events))
    left = ALLOWED - ATHLETES - EVENTS * PER_EVENT
    statuses = Counter(pool.map(rename, athletes[: left + EXTRA]))
    assert statuses == {200: left, 429: EXTRA}, statuses

    entry = f"{events[0]}/entries/{athletes[0]}"
    for method, path, body in [
        ("POST", "/athletes", {"name": "Sam"}),
        ("PUT", entry, {"mark": "11.00"}),
        ("DELETE", f"{events[1]}/entries/{athletes[0]}", None),
    ]:
        server.call(method, path, ann, body, 429, new_key())

    # Nobody else is held up, and Ann can still scratch without a key.
    add_athlete(bo)
    server.call("DELETE", entry, ann, status=204)


with running() as server, ThreadPoolExecutor(8) as threads:
    use_up_keys(server, threads)
