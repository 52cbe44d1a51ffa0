#!/usr/bin/env python3
"""Runs the built server through the largest event, with ten coaches working at once.

The heats are checked against the spec's rules as they're written out here, apart from the server's
own code.
"""
import json
import os
import random
import subprocess
import time
import urllib.error
import urllib.request
from collections import Counter
from concurrent.futures import ThreadPoolExecutor

CLUBS, PER_CLUB = 10, 100
PASSWORD = "a password for this script"
LANES_BY_RANK = [{3, 4, 5, 6}] * 4 + [{2, 7}] * 2 + [{1, 8}] * 2


def call(method, path, token=None, body=None, status=200):
    headers = {"content-type": "application/json"}
    if token:
        headers["authorization"] = f"Bearer {token}"
    data = None if body is None else json.dumps(body).encode()
    request = urllib.request.Request(os.environ["URL"] + path, data, headers, method=method)
    try:
        reply = urllib.request.urlopen(request, timeout=60)
    except urllib.error.HTTPError as refusal:
        reply = refusal
    text = reply.read().decode()
    assert reply.status == status, (method, path, reply.status, text)
    return json.loads(text) if "json" in reply.headers.get("content-type", "") else text


def wait_for_server():
    for _ in range(300):
        try:
            return call("GET", "/healthz")
        except OSError:
            time.sleep(0.1)
    raise SystemExit("the server didn't start")


def sign_in(name):
    return call("POST", "/session", body={"name": name, "password": PASSWORD}, status=201)["token"]


def check_heats(heats, marks):
    """`marks` has each entered athlete's time, in hundredths."""
    starters = sorted(
        (lane["seed"], heat["heat"], lane["lane"], lane["athlete_id"])
        for heat in heats
        for lane in heat["lanes"]
    )
    assert sorted(athlete for *_, athlete in starters) == sorted(marks)
    assert [seed for seed, *_ in starters] == list(range(1, len(marks) + 1))
    assert [marks[athlete] for *_, athlete in starters] == sorted(marks.values())
    assert len({(heat, lane) for _, heat, lane, _ in starters}) == len(marks)
    assert len(heats) == -(-len(marks) // 8)

    outward = list(range(1, len(heats) + 1))
    serpentine = (outward + outward[::-1]) * 4
    sizes = Counter()
    for seed, heat, lane, _ in starters:
        assert heat == serpentine[seed - 1]
        assert lane in LANES_BY_RANK[sizes[heat]]
        sizes[heat] += 1
    assert max(sizes.values()) - min(sizes.values()) <= 1


def timed(label, work):
    began = time.monotonic()
    result = work()
    print(f"{label}: {time.monotonic() - began:.2f} s")
    return result


def run_meet(pool):
    secretary = sign_in("secretary")
    meet = call("POST", "/meets", secretary, {"name": "Open", "day": "2027-03-06"}, 201)
    event = call("POST", f"/meets/{meet['id']}/events", secretary, {"name": "100 m"}, 201)
    path = f"/events/{event['id']}"
    marks = {}

    def enter_club(number):
        club = call("POST", "/clubs", secretary, {"name": f"Club {number}"}, 201)
        account = {"name": f"coach{number}", "password": PASSWORD, "club_id": club["id"]}
        call("POST", "/coaches", secretary, account, 201)
        coach, rng, entries = sign_in(account["name"]), random.Random(number), []
        for at in range(PER_CLUB):
            name = f"Athlete {number}-{at} ".ljust(100, "é")
            athlete = call("POST", "/athletes", coach, {"name": name}, 201)["id"]
            marks[athlete] = rng.randrange(1100, 1400, 10)  # Tenths, so that everyone is tied.
            mark = {"mark": f"{marks[athlete] / 100:.2f}"}
            call("PUT", f"{path}/entries/{athlete}", coach, mark, 204)
            entries.append(athlete)
        return coach, entries

    def scratch_two(club):
        coach, entries = club
        for athlete in entries[:2]:
            call("DELETE", f"{path}/entries/{athlete}", coach, status=204)
            del marks[athlete]

    clubs = timed("entering", lambda: list(pool.map(enter_club, range(CLUBS))))
    assert len(call("GET", f"{path}/entries", secretary)["entries"]) == CLUBS * PER_CLUB

    timed("seeding", lambda: call("POST", f"{path}/seed", secretary))
    check_heats(call("GET", f"{path}/heats", secretary)["heats"], marks)
    call("POST", f"{path}/publish", secretary)

    timed("scratching", lambda: list(pool.map(scratch_two, clubs)))
    check_heats(call("GET", f"{path}/heats", secretary)["heats"], marks)
    sheet = timed("showing the sheet", lambda: call("GET", f"{path}/sheet"))
    assert sheet.count("<td>Athlete ") == len(marks) and "Revision 21" in sheet

    call("POST", f"{path}/reopen", secretary)
    assert call("GET", f"{path}/heats", secretary)["heats"] == []


server = subprocess.Popen([os.environ["PROGRAM"]], env={**os.environ, "SECRETARY_PASSWORD": PASSWORD})
try:
    wait_for_server()
    with ThreadPoolExecutor(CLUBS) as threads:
        run_meet(threads)
finally:
    server.terminate()
    server.wait()
