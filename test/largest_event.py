#!/usr/bin/env python3
"""Runs the built server through the largest event, with ten coaches working at once.

The heats are checked against the spec's rules as they're written out here, apart from the server's
own code.
"""
import random
import time
from concurrent.futures import ThreadPoolExecutor

from harness import check_heats, check_lanes_kept, running

CLUBS, PER_CLUB = 10, 100


def timed(label, work):
    began = time.monotonic()
    result = work()
    print(f"{label}: {time.monotonic() - began:.2f} s")
    return result


def run_meet(server, pool):
    call, secretary = server.call, server.sign_in("secretary")
    path = server.add_event(secretary)
    marks = {}

    def enter_club(number):
        coach = server.add_coach(secretary, f"coach{number}")
        rng, entries = random.Random(number), []
        for at in range(PER_CLUB):
            name = f"Athlete {number}-{at} ".ljust(100, "é")
            athlete = call("POST", "/athletes", coach, {"name": name}, 201)["id"]
            marks[athlete] = rng.randrange(1100, 1400, 10)  # Tenths, so that everyone is tied.
            mark = {"mark": f"{marks[athlete] / 100:.2f}"}
            call("PUT", f"{path}/entries/{athlete}", coach, mark, 204)
            entries.append(athlete)
        return coach, entries

    def scratch_two(club):
        coach, entries = club
        for athlete in entries[:2]:
            call("DELETE", f"{path}/entries/{athlete}", coach, status=204)
            del marks[athlete]

    clubs = timed("entering", lambda: list(pool.map(enter_club, range(CLUBS))))
    assert len(call("GET", f"{path}/entries", secretary)["entries"]) == CLUBS * PER_CLUB

    timed("seeding", lambda: call("POST", f"{path}/seed", secretary))
    check_heats(call("GET", f"{path}/heats", secretary)["heats"], marks)
    call("POST", f"{path}/publish", secretary)

    timed("scratching", lambda: list(pool.map(scratch_two, clubs)))
    check_heats(call("GET", f"{path}/heats", secretary)["heats"], marks)
    sheet = timed("showing the sheet", lambda: call("GET", f"{path}/sheet"))
    assert sheet.count("<td>Athlete ") == len(marks) and "Revision 21" in sheet

    before = call("GET", f"{path}/heats", secretary)["heats"]
    entry = f"{path}/entries/{sorted(marks, key=marks.get)[len(marks) // 2]}"
    call("POST", f"{path}/start", secretary)
    assert call("DELETE", entry, secretary, status=409)["code"] == "started"
    assert call("GET", f"{path}/sheet") == sheet
    name = entry.replace("entries", "names")
    timed("putting a name right", lambda: call("PUT", name, secretary, {"name": "Zoe"}))
    assert "<td>Zoe</td>" in call("GET", f"{path}/sheet")
    call("DELETE", f"{path}/start", secretary)
    timed("one scratch", lambda: call("DELETE", entry, secretary, status=204))
    check_lanes_kept(before, call("GET", f"{path}/heats", secretary)["heats"])

    call("POST", f"{path}/reopen", secretary)
    assert call("GET", f"{path}/heats", secretary)["heats"] == []


with running() as server, ThreadPoolExecutor(CLUBS) as threads:
    run_meet(server, threads)
