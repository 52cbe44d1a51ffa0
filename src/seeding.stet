// Seeds one event: ranks its athletes, deals them into heats and draws their lanes.
import random { Rng }
import sql { Row }
import ./clubmates
import ./heats
import ./lanes { LaneCount }
import ./marks { Mark }

pub data Entrant { athlete_id: Int, club_id: Int, mark: Mark }
pub data Seeded { entrant: Entrant, heat: Int, lane: Int }

// The numbers count from 1. `name` is the one on the heat sheet, which a coach's rename leaves
// alone.
pub data Place is Row { seed: Int, heat: Int, lane: Int, name: Text }

// Returns the athletes in seed order. `luck` decides the ties and the lane draws. After a scratch
// or a call-up, `earlier` has the places from before it, and for a fresh draw it's empty.
pub fn seed(
  entrants: [Entrant],
  lane_count: LaneCount,
  luck: u64,
  earlier: Map<Int, Place> = Map(),
) -> List<Seeded> {
  spec heat_count = heats.count_for(entrants.size, lane_count)

  // Everyone who entered is there once, and nobody else is.
  claim is_permutation(result.map(seeded => seeded.entrant), entrants)

  // Nobody is seeded behind a slower athlete.
  claim is_in_seed_order(result.map(seeded => seeded.entrant))

  // Each has the heat that serpentine order gives to their seed position.
  claim every at, seeded in result { seeded.heat == heats.serpentine(at, heat_count) }

  // Each has a lane of the rank group that they're in, by how many are ahead of them in their heat.
  claim every at, seeded in result {
    1 <= seeded.lane <= lane_count
      and lanes.group_of_lane(seeded.lane, lane_count)
        == lanes.group_of_rank(heats.dealt_to(seeded.heat, at, heat_count), lane_count)
  }

  // No lane is used twice in a heat.
  claim every at, seeded in result {
    every ahead in result[..at] { ahead.heat != seeded.heat or ahead.lane != seeded.lane }
  }

  // Whoever stays in their heat keeps their lane, if it belongs to their new rank group.
  claim if entrants.all_distinct(entrant => entrant.athlete_id) and shares_no_lane(earlier) {
    every at, seeded in result {
      if lane_to_keep(earlier, seeded.entrant.athlete_id, at, heat_count, lane_count)
          is some(lane) {
        seeded.lane == lane
      }
    }
  }

  // Heat sizes differ by at most one.
  claim every a in 1..=heat_count {
    every b in 1..=heat_count { heat_size(result, a) <= heat_size(result, b) + 1 }
  }

  // Clubmates are separated for the real heats, and the search's order is the one that's seeded.
  claim before clubmates.arrange(_, _, searched_heats, order, _) {
    searched_heats == heat_count and (order == :by_lot) == earlier.is_empty()
  }

  claim any clubmates.arrange returned proposed {
    every at, seeded in result { proposed.get(at) == seeded.entrant.club_id }
  }

  var rng = random.new(luck)
  tie_order: clubmates.Order = if earlier.is_empty() { :by_lot } else { :earlier }
  ranked = separate_clubmates(rank(entrants, earlier, edit rng), lane_count, tie_order, edit rng)
  sheet = place(ranked, lane_count, earlier, edit rng)
  proof heat_sizes_are_even(sheet, heat_count)
  sheet
}

pub spec fn is_in_seed_order(ranked: [Entrant]) -> Bool {
  every at in 0..ranked.size {
    every ahead in 0..at { ranked[ahead].mark.sort_key() <= ranked[at].mark.sort_key() }
  }
}

pub spec fn shares_no_lane(places: Map<Int, Place>) -> Bool {
  every a, first in places {
    every b, second in places {
      a == b or first.heat != second.heat or first.lane != second.lane
    }
  }
}

// The lane that an athlete had, if it's in the heat and the rank group of their new seed position.
pub spec fn lane_to_keep(
  earlier: Map<Int, Place>,
  athlete_id: Int,
  at: Int,
  heat_count: Int,
  lane_count: LaneCount,
) -> Int? {
  before = try earlier.get(athlete_id)
  rank = heats.dealt_to(before.heat, at, heat_count)
  if before.heat == heats.serpentine(at, heat_count)
      and lanes.is_for_rank(before.lane, rank, lane_count) {
    before.lane
  } else {
    none
  }
}

spec fn heat_size(sheet: [Seeded], heat: Int) -> Int { sheet.count(seeded => seeded.heat == heat) }

// The shuffle orders identical marks by lot, so that entering early is no advantage. After a
// scratch or a call-up, their earlier seeds order them instead, and a reserve comes last.
fn rank(entrants: [Entrant], earlier: Map<Int, Place>, edit rng: Rng) -> List<Entrant> {
  claim is_permutation(result, entrants)
  claim is_in_seed_order(result)
  claim every at, behind in result {
    every ahead in result[..at] {
      if ahead.mark == behind.mark
          and earlier.get(ahead.athlete_id) is some(first)
          and earlier.get(behind.athlete_id) is some(second) {
        first.seed <= second.seed
      }
    }
  }

  var ranked = copy entrants
  rng.shuffle(edit ranked)
  ranked.sort_by(entrant => {
    (entrant.mark.sort_key(), earlier.get(entrant.athlete_id)?.seed else Int.max_value())
  })

  ranked
}

fn separate_clubmates(
  ranked: [Entrant],
  lane_count: LaneCount,
  tie_order: clubmates.Order,
  edit rng: Rng,
) -> List<Entrant> {
  claim is_permutation(result, ranked)

  // Each seed position keeps its mark, whatever the search proposes.
  claim result.size == ranked.size
    and every at, entrant in result { entrant.mark == ranked[at].mark }

  // Nobody leaves a position unless the search wants another club there.
  claim every at, entrant in result {
    entrant == ranked[at] or entrant.club_id != ranked[at].club_id
  }

  // The search is given the real clubs, marks and heats, and its answer is the order that's used.
  claim before clubmates.arrange(club_ids, marks, heat_count, _, _) {
    club_ids == ranked.map(entrant => entrant.club_id)
      and marks == ranked.map(entrant => entrant.mark.sort_key())
      and heat_count == heats.count_for(ranked.size, lane_count)
  }

  claim any clubmates.arrange returned proposed {
    every at, entrant in result { proposed.get(at) == entrant.club_id }
  }

  wanted = clubmates.arrange(
    ranked.map(entrant => entrant.club_id),
    ranked.map(entrant => entrant.mark.sort_key()),
    heats.count_for(ranked.size, lane_count),
    tie_order,
    edit rng,
  )

  var order = copy ranked
  for at in 0..order.size {
    invariant every done in 0..at { order[done].club_id == wanted[done] }
    invariant every other, entrant in order {
      entrant == ranked[other] or wanted[other] != ranked[other].club_id
    }

    if order[at].club_id != wanted[at] { order.swap(at, find_exchange(order, wanted, at)) }
  }

  order
}

// Finds a later athlete with this position's mark, whose club is wanted here and not where they
// are.
fn find_exchange(order: [Entrant], wanted: [Int], at: Int) -> Int {
  for other in at + 1..order.size {
    if order[other].mark == order[at].mark
        and order[other].club_id == wanted[at]
        and wanted[other] != wanted[at] {
      return other
    }
  }

  panic("the search only exchanges identical marks")
}

fn place(
  ranked: [Entrant],
  lane_count: LaneCount,
  earlier: Map<Int, Place>,
  edit rng: Rng,
) -> List<Seeded> {
  claim result.map(seeded => seeded.entrant) == ranked

  heat_count = heats.count_for(ranked.size, lane_count)
  draws = draw_lanes(ranked, heat_count, lane_count, earlier, edit rng)
  List.filled_by(ranked.size, at => {
    heat = heats.heat_of(at, heat_count)
    Seeded { entrant: ranked[at], heat, lane: draws[heat - 1][heats.rank_in_heat(at, heat_count)] }
  })
}

// Returns each heat's lanes, by rank.
fn draw_lanes(
  ranked: [Entrant],
  heat_count: Size,
  lane_count: LaneCount,
  earlier: Map<Int, Place>,
  edit rng: Rng,
) -> List<List<Int>> {
  proved require ranked.size <= heat_count * lane_count
  spec has_no_clash = ranked.all_distinct(entrant => entrant.athlete_id) and shares_no_lane(earlier)
  claim result.size == heat_count and every drawn in result { lanes.is_draw(drawn, lane_count) }
  claim if has_no_clash { draws_keep_lanes(result, ranked, lane_count, earlier) }

  var draws = List<List<Int>>()
  for _ in 0..heat_count { draws.push(lanes.draw(lane_count, edit rng)) }

  for at, entrant in ranked {
    invariant draws.size == heat_count and every drawn in draws { lanes.is_draw(drawn, lane_count) }
    invariant if has_no_clash { draws_keep_lanes(draws, ranked[..at], lane_count, earlier) }

    heat = heats.heat_of(at, heat_count)
    if earlier.get(entrant.athlete_id) is some(before) and before.heat == heat {
      lanes.keep(edit draws[heat - 1], heats.rank_in_heat(at, heat_count), before.lane, lane_count)
    }
  }

  draws
}

spec fn draws_keep_lanes(
  draws: [List<Int>],
  ranked: [Entrant],
  lane_count: LaneCount,
  earlier: Map<Int, Place>,
) -> Bool {
  every at, entrant in ranked {
    if lane_to_keep(earlier, entrant.athlete_id, at, draws.size, lane_count) is some(lane) {
      heat = heats.serpentine(at, draws.size)
      draws.get(heat - 1)?.get(heats.dealt_to(heat, at, draws.size)) == lane
    }
  }
}

proof fn heat_sizes_are_even(sheet: [Seeded], heat_count: Int) {
  require every at, seeded in sheet { seeded.heat == heats.serpentine(at, heat_count) }
  claim every a in 1..=heat_count {
    every b in 1..=heat_count { heat_size(sheet, a) <= heat_size(sheet, b) + 1 }
  }

  prove every a in 1..=heat_count {
    every b in 1..=heat_count {
      heats.dealt_to(a, sheet.size, heat_count) <= heats.dealt_to(b, sheet.size, heat_count) + 1
    }
  } by {
    heats.sizes_differ_by_at_most_one(a, b, sheet.size, heat_count)
  }
}
