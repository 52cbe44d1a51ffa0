#!/usr/bin/env python3
"""Runs the built server through the largest event, with ten coaches working at once.

Each scene is a function, and `run` has their order. The heats are checked against the spec's rules
as they're written out in harness.py, apart from the server's own code.
"""
import random
import time
from concurrent.futures import ThreadPoolExecutor

from harness import check_heats, check_lanes_kept, running

CLUBS, PER_CLUB = 10, 100
SIZE = CLUBS * PER_CLUB
RESULT = 1100  # Everyone runs this time, in hundredths.


def timed(label, work):
    began = time.monotonic()
    result = work()
    print(f"{label}: {time.monotonic() - began:.2f} s")
    return result


def written(hundredths):
    return f"{hundredths / 100:.2f}"


class Round:
    """One event, and the secretary's requests about it."""

    def __init__(self, server, secretary, path):
        self.server, self.secretary, self.path = server, secretary, path

    def call(self, method, route, body=None, status=200):
        return self.server.call(method, f"{self.path}/{route}", self.secretary, body, status)

    def heats(self):
        return self.call("GET", "heats")["heats"]

    def revision(self):
        return self.call("GET", "heats")["event"]["revision"]

    def sheet(self):
        return self.server.call("GET", f"{self.path}/sheet")

    def enter(self, coach, athlete, mark):
        self.server.call("PUT", f"{self.path}/entries/{athlete}", coach, {"mark": mark}, 204)

    def scratch(self, athlete, status=204):
        return self.call("DELETE", f"entries/{athlete}", status=status)

    def advance(self, name, by_place, by_time, prefer=(), status=201):
        body = {"name": name, "by_place": by_place, "by_time": by_time, "prefer": prefer}
        return self.call("POST", "advance", body, status)

    def next(self, *rule):
        return Round(self.server, self.secretary, f"/events/{self.advance(*rule)['id']}")


def ids_in(listed):
    return sorted(one["athlete_id"] for one in listed)


# The first round. `clubs` has each coach and their athletes, and `marks` each entered athlete's.


def enter_everyone(first, pool):
    server, marks = first.server, {}

    def enter_club(number):
        coach = server.add_coach(first.secretary, f"coach{number}")
        rng, athletes = random.Random(number), []
        for at in range(PER_CLUB):
            name = f"Athlete {number}-{at} ".ljust(100, "é")
            athlete = server.call("POST", "/athletes", coach, {"name": name}, 201)["id"]
            marks[athlete] = rng.randrange(1100, 1400, 10)  # Tenths, so that everyone is tied.
            first.enter(coach, athlete, written(marks[athlete]))
            athletes.append(athlete)
        return coach, athletes

    clubs = timed("entering", lambda: list(pool.map(enter_club, range(CLUBS))))
    assert len(first.call("GET", "entries")["entries"]) == SIZE
    return clubs, marks


def seed_and_publish(first, marks):
    timed("seeding", lambda: first.call("POST", "seed"))
    check_heats(first.heats(), marks)
    assert first.call("POST", "publish")["revision"] == 1


def scratch_two_from_each_club(first, pool, clubs, marks):
    def scratch_two(club):
        coach, athletes = club
        for athlete in athletes[:2]:
            first.server.call("DELETE", f"{first.path}/entries/{athlete}", coach, status=204)
            del marks[athlete]

    revision = first.revision()
    timed("scratching", lambda: list(pool.map(scratch_two, clubs)))
    check_heats(first.heats(), marks)
    sheet = timed("showing the sheet", first.sheet)
    assert sheet.count("<td>Athlete ") == len(marks)
    assert f"Revision {revision + 2 * CLUBS}<" in sheet


def scratch_once_the_start_is_undone(first, marks):
    heats, sheet = first.heats(), first.sheet()
    middling = sorted(marks, key=marks.get)[len(marks) // 2]
    first.call("POST", "start")
    assert first.scratch(middling, status=409)["code"] == "started"
    assert first.sheet() == sheet
    timed("putting a name right", lambda: first.call("PUT", f"names/{middling}", {"name": "Zoe"}))
    assert "<td>Zoe</td>" in first.sheet()

    first.call("DELETE", "start")
    timed("one scratch", lambda: first.scratch(middling))
    del marks[middling]
    check_lanes_kept(heats, first.heats())


def reopen_and_enter_again(first, clubs, marks):
    first.call("POST", "reopen")
    assert first.heats() == []
    for coach, athletes in clubs:
        for athlete in athletes:
            if athlete not in marks:
                first.enter(coach, athlete, "NT")


def record_results(first, pool):
    """Returns everyone, heat by heat in finishing order."""
    for step in ["seed", "publish", "start"]:
        first.call("POST", step)
    orders = [[lane["athlete_id"] for lane in heat["lanes"]] for heat in first.heats()]

    def record(at):
        results = [{"athlete_id": athlete, "result": written(RESULT)} for athlete in orders[at]]
        first.call("PUT", f"results/{at + 1}", {"results": results})

    timed("recording every heat", lambda: list(pool.map(record, range(len(orders)))))
    timed("recording one again", lambda: record(0))
    everyone = [athlete for order in orders for athlete in order]
    assert len(everyone) == SIZE
    return everyone


# Later rounds. Each scene has a name of its own for them, and removes the ones that it makes.


def ask_the_judges(first, everyone):
    """Everyone ran the same time, so the judges have to name all but one of them."""
    tie = timed("naming a tie", lambda: first.advance("Tied", 0, SIZE - 1, status=409))
    assert ids_in(tie["tied"]) == sorted(everyone)
    assert first.advance("Tied", 0, SIZE - 1, everyone[1:], status=409)["code"] == "tie"


def advance_and_seed_again(first, rule, through):
    final = timed("advancing", lambda: first.next("Advanced", *rule))
    marks = dict.fromkeys(through, RESULT)
    check_heats(final.heats(), marks)
    page = timed("showing the results", lambda: first.call("GET", "results"))
    assert page.count("<td>Q</td>") + page.count("<td>q</td>") == len(through)

    final.call("POST", "reopen")
    timed("seeding the next round again", lambda: final.call("POST", "seed"))
    check_heats(final.heats(), marks)
    timed("removing it", lambda: first.call("DELETE", "advance"))
    final.call("GET", "heats", status=404)
    check_carries_on(first, "Advanced", 0)


def call_up_a_reserve(first, everyone, size):
    through, reserve = everyone[:size], everyone[size]
    final = first.next("Reserves", 0, size, through)
    revision = final.revision()
    final.call("POST", "publish")
    final.scratch(through[0])
    before = final.heats()
    if size == 1:
        tie = timed("naming their tie", lambda: final.call("POST", "reserve", {}, 409))
        assert ids_in(tie["tied"]) == sorted(everyone[1:])

    timed("calling one up", lambda: final.call("POST", "reserve", {"prefer": [reserve]}))
    after = final.heats()
    check_heats(after, dict.fromkeys(through[1:] + [reserve], RESULT))
    check_lanes_kept(before, after)
    assert final.call("POST", "reserve", {}, 409)["code"] == "no_vacancy"

    remove_once_asked(first, scratched=through[:1])
    check_carries_on(first, "Reserves", revision + 3)  # Publishing, the scratch and the call.


def remove_an_emptied_round(first, pool, everyone):
    final = first.next("Emptied", SIZE, SIZE)
    final.call("POST", "reopen")
    list(pool.map(final.scratch, everyone))
    remove_once_asked(first, scratched=everyone)


def remove_once_asked(first, scratched):
    label = f"naming the {len(scratched)} who scratched"
    refusal = timed(label, lambda: first.call("DELETE", "advance", status=409))
    assert ids_in(refusal["scratched"]) == sorted(scratched)
    first.call("DELETE", "advance?confirm=true")


def check_carries_on(first, name, last_revision):
    assert first.advance(name, SIZE, SIZE)["revision"] == last_revision
    first.call("DELETE", "advance")


def clear_a_heat(first):
    timed("clearing a heat", lambda: first.call("DELETE", "results/1"))
    assert first.advance("Too Early", 1, 0, status=409)["code"] == "results_missing"


# Another event, of the same athletes.


def ask_about_everyone(event, pool, clubs):
    """Everyone has the longest name, and all but the middle two of their marks are odd."""
    entrants = [(coach, athlete) for coach, athletes in clubs for athlete in athletes]
    times = [100] * 500 + [1200] * 2 + [5000] * 498
    marks = {athlete: time for (_, athlete), time in zip(entrants, times)}

    def enter(entrant):
        coach, athlete = entrant
        event.server.call("PUT", f"/athletes/{athlete}", coach, {"name": "𠮷" * 100})
        event.enter(coach, athlete, written(marks[athlete]))

    list(pool.map(enter, entrants))
    listed = event.call("GET", "entries")["entries"]
    refusal = timed("asking about them", lambda: event.call("POST", "seed", status=409))
    assert refusal["same_names"] == listed and len(listed) == SIZE
    assert refusal["odd_marks"] == [entry for entry in listed if entry["mark"] != "12.00"]

    timed("seeding them anyway", lambda: event.call("POST", "seed?confirm=true"))
    check_heats(event.heats(), marks)


def run(server, pool):
    secretary = server.sign_in("secretary")
    first = Round(server, secretary, server.add_event(secretary))
    clubs, marks = enter_everyone(first, pool)
    seed_and_publish(first, marks)
    scratch_two_from_each_club(first, pool, clubs, marks)
    scratch_once_the_start_is_undone(first, marks)
    reopen_and_enter_again(first, clubs, marks)

    everyone = record_results(first, pool)
    ask_the_judges(first, everyone)
    advance_and_seed_again(first, (0, SIZE - 1, everyone[:-1]), through=everyone[:-1])
    advance_and_seed_again(first, (SIZE, SIZE), through=everyone)

    # The smallest round leaves the most reserves tied, and the largest has the most to seed again.
    call_up_a_reserve(first, everyone, size=1)
    call_up_a_reserve(first, everyone, size=SIZE - 1)
    remove_an_emptied_round(first, pool, everyone)
    clear_a_heat(first)

    ask_about_everyone(Round(server, secretary, server.add_event(secretary)), pool, clubs)


with running() as server, ThreadPoolExecutor(CLUBS) as threads:
    run(server, threads)
