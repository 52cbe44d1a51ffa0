#!/usr/bin/env python3
"""Runs the built server through the largest event, with ten coaches working at once, and then
through its results, a next round of the same size and its reserves. Last, every entry is doubtful.

The heats are checked against the spec's rules as they're written out here, apart from the server's
own code.
"""
import random
import time
from concurrent.futures import ThreadPoolExecutor

from harness import check_heats, check_lanes_kept, running

CLUBS, PER_CLUB = 10, 100


def timed(label, work):
    began = time.monotonic()
    result = work()
    print(f"{label}: {time.monotonic() - began:.2f} s")
    return result


def run_meet(server, pool):
    call, secretary = server.call, server.sign_in("secretary")
    path = server.add_event(secretary)
    marks = {}

    def enter_club(number):
        coach = server.add_coach(secretary, f"coach{number}")
        rng, entries = random.Random(number), []
        for at in range(PER_CLUB):
            name = f"Athlete {number}-{at} ".ljust(100, "é")
            athlete = call("POST", "/athletes", coach, {"name": name}, 201)["id"]
            marks[athlete] = rng.randrange(1100, 1400, 10)  # Tenths, so that everyone is tied.
            mark = {"mark": f"{marks[athlete] / 100:.2f}"}
            call("PUT", f"{path}/entries/{athlete}", coach, mark, 204)
            entries.append(athlete)
        return coach, entries

    def scratch_two(club):
        coach, entries = club
        for athlete in entries[:2]:
            call("DELETE", f"{path}/entries/{athlete}", coach, status=204)
            del marks[athlete]

    clubs = timed("entering", lambda: list(pool.map(enter_club, range(CLUBS))))
    assert len(call("GET", f"{path}/entries", secretary)["entries"]) == CLUBS * PER_CLUB

    timed("seeding", lambda: call("POST", f"{path}/seed", secretary))
    check_heats(call("GET", f"{path}/heats", secretary)["heats"], marks)
    call("POST", f"{path}/publish", secretary)

    timed("scratching", lambda: list(pool.map(scratch_two, clubs)))
    check_heats(call("GET", f"{path}/heats", secretary)["heats"], marks)
    sheet = timed("showing the sheet", lambda: call("GET", f"{path}/sheet"))
    assert sheet.count("<td>Athlete ") == len(marks) and "Revision 21" in sheet

    before = call("GET", f"{path}/heats", secretary)["heats"]
    middling = sorted(marks, key=marks.get)[len(marks) // 2]
    entry = f"{path}/entries/{middling}"
    call("POST", f"{path}/start", secretary)
    assert call("DELETE", entry, secretary, status=409)["code"] == "started"
    assert call("GET", f"{path}/sheet") == sheet
    name = entry.replace("entries", "names")
    timed("putting a name right", lambda: call("PUT", name, secretary, {"name": "Zoe"}))
    assert "<td>Zoe</td>" in call("GET", f"{path}/sheet")
    call("DELETE", f"{path}/start", secretary)
    timed("one scratch", lambda: call("DELETE", entry, secretary, status=204))
    del marks[middling]
    check_lanes_kept(before, call("GET", f"{path}/heats", secretary)["heats"])

    call("POST", f"{path}/reopen", secretary)
    assert call("GET", f"{path}/heats", secretary)["heats"] == []

    for coach, entries in clubs:
        for athlete in entries:
            if athlete not in marks:
                call("PUT", f"{path}/entries/{athlete}", coach, {"mark": "NT"}, 204)
    run_rounds(server, pool, secretary, path)
    ask_about_everyone(server, pool, secretary, clubs)


def ask_about_everyone(server, pool, secretary, clubs):
    """Everyone has the longest name, and all but the middle two of their marks are odd."""
    path = server.add_event(secretary)
    athletes = [(coach, athlete) for coach, entries in clubs for athlete in entries]
    times = [100] * 500 + [1200] * 2 + [5000] * 498
    marks = {athlete: time for (_, athlete), time in zip(athletes, times)}

    def enter(entrant):
        coach, athlete = entrant
        server.call("PUT", f"/athletes/{athlete}", coach, {"name": "𠮷" * 100})
        mark = {"mark": f"{marks[athlete] / 100:.2f}"}
        server.call("PUT", f"{path}/entries/{athlete}", coach, mark, 204)

    list(pool.map(enter, athletes))
    listed = server.call("GET", f"{path}/entries", secretary)["entries"]
    seed = f"{path}/seed"
    refusal = timed("asking about them", lambda: server.call("POST", seed, secretary, status=409))
    assert refusal["same_names"] == listed and len(listed) == CLUBS * PER_CLUB
    assert refusal["odd_marks"] == [entry for entry in listed if entry["mark"] != "12.00"]

    timed("seeding them anyway", lambda: server.call("POST", f"{seed}?confirm=true", secretary))
    check_heats(server.call("GET", f"{path}/heats", secretary)["heats"], marks)


def run_rounds(server, pool, secretary, path):
    def send(method, route, body=None, status=200):
        return server.call(method, route, secretary, body, status)

    def advance(by_place, by_time, prefer=(), status=201):
        body = {"name": "Final", "by_place": by_place, "by_time": by_time, "prefer": prefer}
        return send("POST", f"{path}/advance", body, status)

    for step in ["seed", "publish", "start"]:
        send("POST", f"{path}/{step}")
    heats = send("GET", f"{path}/heats")["heats"]
    orders = [[lane["athlete_id"] for lane in heat["lanes"]] for heat in heats]
    everyone = [athlete for order in orders for athlete in order]
    assert len(everyone) == CLUBS * PER_CLUB

    def record(at):
        results = [{"athlete_id": athlete, "result": "11.00"} for athlete in orders[at]]
        send("PUT", f"{path}/results/{at + 1}", {"results": results})

    timed("recording every heat", lambda: list(pool.map(record, range(len(heats)))))
    timed("recording one again", lambda: record(0))

    # Everyone ran the same time, so the judges have to name all but one of them.
    tie = timed("naming a tie", lambda: advance(0, 999, status=409))
    assert sorted(tied["athlete_id"] for tied in tie["tied"]) == sorted(everyone)
    assert advance(0, 999, everyone[1:], status=409)["code"] == "tie"
    for rule, through in [((0, 999, everyone[:-1]), everyone[:-1]), ((1000, 1000), everyone)]:
        final = f"/events/{timed('advancing', lambda: advance(*rule))['id']}"
        marks = {athlete: 1100 for athlete in through}
        check_heats(send("GET", f"{final}/heats")["heats"], marks)
        page = timed("showing the results", lambda: send("GET", f"{path}/results"))
        assert page.count("<td>Q</td>") + page.count("<td>q</td>") == len(through)

        send("POST", f"{final}/reopen")
        timed("seeding the next round again", lambda: send("POST", f"{final}/seed"))
        check_heats(send("GET", f"{final}/heats")["heats"], marks)
        timed("removing it", lambda: send("DELETE", f"{path}/advance"))
        send("GET", f"{final}/heats", status=404)

    # The smallest round leaves the most reserves tied, and the largest has the most to seed again.
    for through in [everyone[:1], everyone[:-1]]:
        final = f"/events/{advance(0, len(through), through)['id']}"
        send("POST", f"{final}/publish")
        send("DELETE", f"{final}/entries/{through[0]}", status=204)
        before = send("GET", f"{final}/heats")["heats"]
        if len(through) == 1:
            tie = timed("naming their tie", lambda: send("POST", f"{final}/reserve", {}, 409))
            assert sorted(tied["athlete_id"] for tied in tie["tied"]) == sorted(everyone[1:])

        reserve = everyone[len(through)]
        timed("calling one up", lambda: send("POST", f"{final}/reserve", {"prefer": [reserve]}))
        after = send("GET", f"{final}/heats")["heats"]
        check_heats(after, {athlete: 1100 for athlete in through[1:] + [reserve]})
        check_lanes_kept(before, after)
        assert send("POST", f"{final}/reserve", {}, 409)["code"] == "no_vacancy"
        refusal = timed("asking to remove it", lambda: send("DELETE", f"{path}/advance", status=409))
        assert [one["athlete_id"] for one in refusal["scratched"]] == through[:1]
        send("DELETE", f"{path}/advance?confirm=true")

    # Those two rounds had three sheets each. Everyone scratches from the next.
    final = advance(1000, 1000)
    assert final["revision"] == 6
    send("POST", f"/events/{final['id']}/reopen")
    entries = [f"/events/{final['id']}/entries/{athlete}" for athlete in everyone]
    list(pool.map(lambda entry: send("DELETE", entry, status=204), entries))
    refusal = timed("naming who scratched", lambda: send("DELETE", f"{path}/advance", status=409))
    assert sorted(one["athlete_id"] for one in refusal["scratched"]) == sorted(everyone)
    send("DELETE", f"{path}/advance?confirm=true")

    timed("clearing a heat", lambda: send("DELETE", f"{path}/results/1"))
    assert advance(1, 0, status=409)["code"] == "results_missing"


with running() as server, ThreadPoolExecutor(CLUBS) as threads:
    run_meet(server, threads)
