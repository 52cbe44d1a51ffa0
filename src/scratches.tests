// Reseeding after a scratch, and who moves in it, on the real server.
import keys { FakeKeys }
import sql
import server/scenarios { anonymous, kill, start }
import ./scenes {
  ShownHeat, add_coach, add_event, enter, enter_field, expect_sheet_to_match, heats_of, line_up,
  signed_in, take_steps, with_rows, with_server,
}

with scenarios
with Keys, KeyChecks = FakeKeys.with_keys([("DATABASE_URL", "".bytes)])

test "a late scratch reseeds the event, down to its last athlete" {
  is_published = each(false, true)
  with_server(() => {
    secretary = signed_in("secretary")
    (ann, event) = (add_coach(secretary, "ann"), add_event(secretary, 2))
    entries = enter_field(ann, event, 5)
    take_steps(secretary, event, ["seed"])
    if is_published { take_steps(secretary, event, ["publish"]) }
    expect line_up(secretary, event) == "A | B E | C D"

    for (at, left) in [(1, "A E | C D"), (0, "C | D E"), (4, "C D"), (2, "D"), (3, "")] {
      expect ann.delete(entries[at]).status() == 204
      expect line_up(secretary, event) == left
    }

    expect secretary.get("{event}/heats").int_at("event.revision")
      == if is_published { 6 } else { 0 }
  })
}

data Spot { seed: Int, heat: Int, lane: Int }

fn Spot.has_lane_of(self, other: Spot) -> Bool { @heat == other.heat and @lane == other.lane }

// Publishes one club's field on eight lanes, and scratches a seed. `check` is given each athlete's
// spot before that and after it, both by the seed that they had before.
fn with_scratch(
  size: Int,
  scratched: Int,
  check: fn(Map<Int, Spot>, Map<Int, Spot>),
  has_times: Bool = true,
) {
  with_server(() => {
    secretary = signed_in("secretary")
    (ann, event) = (add_coach(secretary, "ann"), add_event(secretary))
    if has_times {
      _ = enter_field(ann, event, size)
    } else {
      for at in 0..size { _ = enter(ann, event, "Athlete {at}", "NT") }
    }

    take_steps(secretary, event, ["seed", "publish"])

    var seeds = Map<Int, Int>(), before = Map<Int, Spot>(), after = Map<Int, Spot>()
    for heat in heats_of(secretary, event) {
      for lane in heat.lanes {
        seeds[lane.athlete_id] = lane.seed
        before[lane.seed] = Spot { seed: lane.seed, heat: heat.heat, lane: lane.lane }
        if lane.seed == scratched {
          expect ann.delete("{event}/entries/{lane.athlete_id}").status() == 204
        }
      }
    }

    for heat in heats_of(secretary, event) {
      for lane in heat.lanes {
        after[seeds[lane.athlete_id]] = Spot { seed: lane.seed, heat: heat.heat, lane: lane.lane }
      }
    }

    expect after.size == size - 1 and anonymous().get("{event}/sheet").contains("Revision 2")
    expect_sheet_to_match(secretary, event)
    check(before, after)
  })
}

test "scratching the slowest moves nobody" {
  size = each(12, 30)
  with_scratch(size, size, (before, after) => {
    for seed in 1..size { expect after[seed] == before[seed] }
  })
}

test "an athlete who changes heat takes the lane that's free" {
  with_scratch(12, 10, (before, after) => {
    expect before[12].heat == 1 and after[12].heat == 2 and after[12].has_lane_of(before[10])
    for seed in [1, 2, 3, 4, 5, 6, 7, 8, 9, 11] { expect after[seed].has_lane_of(before[seed]) }
  })
}

test "only an athlete who moves up a rank group changes lane" {
  with_scratch(7, 1, (before, after) => {
    expect after[5].has_lane_of(before[1]) and after[7].has_lane_of(before[5])
    for seed in [2, 3, 4, 6] { expect after[seed].has_lane_of(before[seed]) }
  })
}

test "identical marks keep their order, if no exchange would part clubmates" {
  with_scratch(16, 16, (before, after) => {
    for seed in 1..16 { expect after[seed] == before[seed] }
  }, has_times: false)
}

// Six events have the same draw, with 40 athletes in 5 heats on eight lanes. Scratching the fastest
// sends most of them to another heat.
const same_draws: [Sql] = [
  "insert into meet (name, day) values ('County Open', '2027-03-06')",
  "insert into event (meet_id, name, lanes, status) select 1, n, 8, 'seeded' from generate_series(1, 6) n",
  "insert into club (name) values ('Harriers')",
  "insert into athlete (club_id, name) select 1, n from generate_series(1, 40) n",
  "insert into entry select event.id, athlete.id, 1, athlete.id || '.00' from event, athlete",
  """
    insert into place
    select event.id, n, n, least((n - 1) % 10 + 1, 10 - (n - 1) % 10),
      (array[4, 5, 3, 6, 2, 7, 1, 8])[(n - 1) / 5 + 1], n
    from event, generate_series(1, 40) n
    """,
]

test "the same scratch gets a draw of its own each time, and after a restart" {
  with_rows(same_draws, () => {
    secretary = signed_in("secretary")
    var draws = List<List<ShownHeat>>()
    for id in 1..=6 {
      if id == 4 {
        kill()
        start([])
      }

      expect secretary.delete("/events/{id}/entries/1").status() == 204
      draws.push(heats_of(secretary, "/events/{id}"))
    }

    for at, draw in draws { expect not draws[..at].has(draw) }
  })
}

test "a scratch that's retried after a lost reply or a crash reseeds once" {
  set_time_limit(5m)
  with_server(() => {
    secretary = signed_in("secretary")
    (ann, event) = (add_coach(secretary, "ann"), add_event(secretary, 2))
    entries = enter_field(ann, event, 4)
    take_steps(secretary, event, ["seed", "publish"])

    retrying = ann.with_header("idempotency-key", "k")
    _ = simulate(() => retrying.delete(entries[0]))
    expect retrying.delete(entries[0]).status() == 204
    expect line_up(secretary, event) == "B | C D"
    expect secretary.get("{event}/heats").int_at("event.revision") == 2
  })
}
