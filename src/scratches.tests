// Who moves after a scratch, as the real server shows it.
import keys { FakeKeys }
import server/scenarios { anonymous }
import ./scenes {
  add_coach, add_event, enter, enter_field, expect_sheet_to_match, heats_of, signed_in, take_steps,
  with_server,
}

with scenarios
with Keys, KeyChecks = FakeKeys.with_keys([("DATABASE_URL", "".bytes)])

data Spot { seed: Int, heat: Int, lane: Int }

fn Spot.has_lane_of(self, other: Spot) -> Bool { @heat == other.heat and @lane == other.lane }

// Publishes one club's field on eight lanes, and scratches a seed. `check` is given each athlete's
// spot before that and after it, both by the seed that they had before.
fn with_scratch(
  size: Int,
  scratched: Int,
  check: fn(Map<Int, Spot>, Map<Int, Spot>),
  has_times: Bool = true,
) {
  with_server(() => {
    secretary = signed_in("secretary")
    (ann, event) = (add_coach(secretary, "ann"), add_event(secretary))
    if has_times {
      _ = enter_field(ann, event, size)
    } else {
      for at in 0..size { _ = enter(ann, event, "Athlete {at}", "NT") }
    }

    take_steps(secretary, event, ["seed", "publish"])

    var seeds = Map<Int, Int>(), before = Map<Int, Spot>(), after = Map<Int, Spot>()
    for heat in heats_of(secretary, event) {
      for lane in heat.lanes {
        seeds[lane.athlete_id] = lane.seed
        before[lane.seed] = Spot { seed: lane.seed, heat: heat.heat, lane: lane.lane }
        if lane.seed == scratched {
          expect ann.delete("{event}/entries/{lane.athlete_id}").status() == 204
        }
      }
    }

    for heat in heats_of(secretary, event) {
      for lane in heat.lanes {
        after[seeds[lane.athlete_id]] = Spot { seed: lane.seed, heat: heat.heat, lane: lane.lane }
      }
    }

    expect after.size == size - 1 and anonymous().get("{event}/sheet").contains("Revision 2")
    expect_sheet_to_match(secretary, event)
    check(before, after)
  })
}

test "scratching the slowest moves nobody" {
  size = each(12, 30)
  with_scratch(size, size, (before, after) => {
    for seed in 1..size { expect after[seed] == before[seed] }
  })
}

test "an athlete who changes heat takes the lane that's free" {
  with_scratch(12, 10, (before, after) => {
    expect before[12].heat == 1 and after[12].heat == 2 and after[12].has_lane_of(before[10])
    for seed in [1, 2, 3, 4, 5, 6, 7, 8, 9, 11] { expect after[seed].has_lane_of(before[seed]) }
  })
}

test "only an athlete who moves up a rank group changes lane" {
  with_scratch(7, 1, (before, after) => {
    expect after[5].has_lane_of(before[1]) and after[7].has_lane_of(before[5])
    for seed in [2, 3, 4, 6] { expect after[seed].has_lane_of(before[seed]) }
  })
}

test "identical marks keep their order, if no exchange would part clubmates" {
  with_scratch(16, 16, (before, after) => {
    for seed in 1..16 { expect after[seed] == before[seed] }
  }, has_times: false)
}
