#!/usr/bin/env python3
"""Races changes to one event through two copies of the built server, which share a database."""
import time
from concurrent.futures import ThreadPoolExecutor

from harness import check_heats, running

ROUNDS, ATHLETES, SCRATCHES = 20, 24, 6


def race_one_event(copies, pool, secretary, coach, athletes):
    call = copies[0].call
    path = copies[0].add_event(secretary)
    marks = {athlete: 1100 + at for at, athlete in enumerate(athletes)}

    def enter(athlete):
        mark = {"mark": f"{marks[athlete] / 100:.2f}"}
        return copies[athlete % 2].send("PUT", f"{path}/entries/{athlete}", coach, mark)[0]

    def scratch(athlete, copy):
        return copy.send("DELETE", f"{path}/entries/{athlete}", coach)[0]

    early, late = athletes[: ATHLETES // 2], athletes[ATHLETES // 2 :]
    assert set(map(enter, early)) == {204}

    # Each copy is asked to seed, while the late entries are arriving.
    entries = pool.map(enter, late)
    time.sleep(0.002)
    seedings = pool.map(lambda copy: copy.send("POST", f"{path}/seed", secretary)[0], copies)
    assert sorted(seedings) == [200, 409]
    for athlete, status in zip(late, entries):
        assert status in (204, 409), status
        if status == 409:
            del marks[athlete]
    check_heats(call("GET", f"{path}/heats", secretary)["heats"], marks)
    call("POST", f"{path}/publish", secretary)

    # Each scratch is sent to both copies at once.
    scratches = {a: [pool.submit(scratch, a, copy) for copy in copies] for a in early[:SCRATCHES]}
    for athlete, replies in scratches.items():
        assert sorted(reply.result() for reply in replies) == [204, 404]
        del marks[athlete]
    shown = call("GET", f"{path}/heats", secretary)
    check_heats(shown["heats"], marks)
    assert shown["event"]["revision"] == 1 + SCRATCHES
    assert call("GET", f"{path}/sheet") == copies[1].call("GET", f"{path}/sheet")


def race(first, second, pool):
    secretary = first.sign_in("secretary")
    coach = second.add_coach(secretary, "ann")
    athletes = [
        first.call("POST", "/athletes", coach, {"name": f"Athlete {at}"}, 201)["id"]
        for at in range(ATHLETES)
    ]
    for _ in range(ROUNDS):
        race_one_event([first, second], pool, secretary, coach, athletes)


with running(0) as first, running(1) as second, ThreadPoolExecutor(ATHLETES) as threads:
    race(first, second, threads)
