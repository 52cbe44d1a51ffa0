// Seeding an event, on the real server.
import keys { FakeKeys }
import sql
import server/scenarios { TestClient, kill, start }
import ./scenes {
  ShownHeat, add_coach, add_event, enter, enter_field, heats_of, is_conflict, line_up, mark, named,
  new_coach, signed_in, take_steps, with_rows, with_server,
}

with scenarios
with Keys, KeyChecks = FakeKeys.with_keys([("DATABASE_URL", "".bytes)])

test "seeding deals the field into heats, with the fastest in the centre" {
  with_server(() => {
    secretary = signed_in("secretary")
    (ann, event) = (add_coach(secretary, "ann"), add_event(secretary, 4))
    expect is_conflict(secretary.post("{event}/seed", ""), "no_entries")
    _ = enter_field(ann, event, 10)
    expect ann.post("{event}/seed", "").status() == 403 and heats_of(secretary, event).is_empty()

    expect secretary.post("{event}/seed", "").text_at("status") == "seeded"
    expect line_up(secretary, event) == "A F G | B E H | C D I J"
    for heat in heats_of(secretary, event) {
      for lane in heat.lanes { expect (lane.lane is 2 | 3) == (lane.seed <= 6) }
    }

    expect ann.get("{event}/heats").status() == 403
    expect secretary.post("/events/99/seed", "").status() == 404
  })
}

test "seeding closes the entries, and isn't drawn again by a second request" {
  with_server(() => {
    secretary = signed_in("secretary")
    (ann, event) = (add_coach(secretary, "ann"), add_event(secretary))
    entries = enter_field(ann, event, 3)
    late = ann.post("/athletes", named("Late")).int_at("id")
    take_steps(secretary, event, ["seed"])
    before = secretary.get("{event}/heats").body

    expect is_conflict(ann.put("{event}/entries/{late}", mark("50.00")), "seeded")
    expect is_conflict(ann.put(entries[2], mark("50.00")), "seeded")
    expect is_conflict(secretary.post("{event}/seed", ""), "seeded")
    expect secretary.get("{event}/heats").body == before
  })
}

test "clubmates with identical marks are put in different heats" {
  with_server(() => {
    secretary = signed_in("secretary")
    (ann, bo, event) =
      (add_coach(secretary, "ann"), add_coach(secretary, "bo"), add_event(secretary, 2))
    _ = (enter(ann, event, "A", "11.00"), enter(bo, event, "B", "11.10"))
    _ = (enter(bo, event, "C", "11.2"), enter(ann, event, "D", "11.20"))
    take_steps(secretary, event, ["seed"])
    expect line_up(secretary, event) == "A C | B D"
  })
}

fn names_in_each_heat(secretary: TestClient, event: Str) -> List<Int> {
  heats_of(secretary, event).map(heat => Set.of(heat.lanes.map(lane => lane.athlete)).size)
}

// Clubmates share a name here. By lot alone, five clubs of six would fill six heats without a pair
// twice in a million tries.
test "a field with no times has no clubmates in a heat, even after a scratch" {
  with_server(() => {
    secretary = signed_in("secretary")
    event = add_event(secretary, 5)
    var entries = List<Text>()
    for name in ["ann", "bo", "cy", "di", "ed"] {
      coach = add_coach(secretary, name)
      for _ in 0..6 { entries.push(enter(coach, event, "{name}'s athlete", "NT")) }
    }

    expect secretary.post("{event}/seed?confirm=true", "").status() == 200
    expect names_in_each_heat(secretary, event) == [5, 5, 5, 5, 5, 5]
    expect secretary.delete(entries[0]).status() == 204
    expect names_in_each_heat(secretary, event) == [5, 5, 5, 5, 5, 4]
  })
}

// Forty athletes with different marks, on twenty lanes, can be drawn in 37 million ways.
const forty_entries: [Sql] = [
  "insert into meet (name, day) values ('County Open', '2027-03-06')",
  "insert into event (meet_id, name, lanes) values (1, '100 m', 20)",
  "insert into club (name) values ('Harriers')",
  "insert into athlete (club_id, name) select 1, n from generate_series(1, 40) n",
  "insert into entry (event_id, athlete_id, club_id, mark) select 1, id, 1, (id + 40) || '.00' from athlete",
]

test "the same field is drawn afresh at each seeding, and after a restart" {
  with_rows(forty_entries, () => {
    secretary = signed_in("secretary")
    expect secretary.post("/coaches", new_coach("ann", 1)).status() == 201
    ann = signed_in("ann")

    var draws = List<List<ShownHeat>>()
    for round in 0..4 {
      if round == 2 {
        kill()
        start([])
      }

      take_steps(secretary, "/events/1", ["seed"])
      draws.push(heats_of(secretary, "/events/1"))
      expect ann.delete("/events/1/entries/40").status() == 204
      draws.push(heats_of(secretary, "/events/1"))

      take_steps(secretary, "/events/1", ["reopen"])
      expect ann.put("/events/1/entries/40", mark("80.00")).status() == 204
    }

    for at, draw in draws { expect not draws[..at].has(draw) }
  })
}
