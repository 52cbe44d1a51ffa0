// The lane draw. A heat's athletes are split by rank into groups, and each group draws among lanes
// of its own. Group 0 is the fastest, and has the centre of the track. Each later group is two
// athletes, who have the next lane out on either side. Ranks count from 0, and lanes from 1.
import random { Rng }

pub type LaneCount = Int where 1 <= it <= 20

// The size of the fastest group, as NOTES.md gives it. The claims go by this table and the draw
// goes by `centre_size`. Keep them apart, or one slip would change both.
table middle_lanes(lanes: LaneCount) -> Int {
  1 or 3 or 5                           => 1
  2 or 4 or 6                           => 2
  7 or 9 or 11 or 13 or 15 or 17 or 19  => 3
  8 or 10 or 12 or 14 or 16 or 18 or 20 => 4
}

pub fn group_of_rank(rank: Int, lanes: LaneCount) -> Int {
  if rank < middle_lanes(lanes) { 0 } else { (rank - middle_lanes(lanes)) / 2 + 1 }
}

// The rank group that a lane is set aside for.
pub fn group_of_lane(lane: Int, lanes: LaneCount) -> Int {
  require 1 <= lane <= lanes

  side = (lanes - middle_lanes(lanes)) / 2
  if lane <= side { side + 1 - lane } else { max(lane - (lanes - side), 0) }
}

pub spec fn is_for_rank(lane: Int, rank: Int, lanes: LaneCount) -> Bool {
  1 <= lane <= lanes and group_of_lane(lane, lanes) == group_of_rank(rank, lanes)
}

// Twice a lane's distance from the middle of the track, which makes it a whole number.
spec fn off_centre(lane: Int, lanes: Int) -> Int { max(2 * lane - lanes - 1, lanes + 1 - 2 * lane) }

// Whatever is drawn, a faster athlete is only further from the centre than a slower one if they're
// in the same rank group.
pub proof fn faster_groups_are_more_central(
  lanes: LaneCount,
  fast: Int,
  slow: Int,
  fast_lane: Int,
  slow_lane: Int,
) {
  require 0 <= fast < slow < lanes, 1 <= fast_lane <= lanes, 1 <= slow_lane <= lanes
  require group_of_lane(fast_lane, lanes) == group_of_rank(fast, lanes)
  require group_of_lane(slow_lane, lanes) == group_of_rank(slow, lanes)
  claim group_of_rank(fast, lanes) == group_of_rank(slow, lanes)
    or off_centre(fast_lane, lanes) < off_centre(slow_lane, lanes)
}

// Whether this gives each rank a different lane, from those of its own group.
pub spec fn is_draw(drawn: [Int], lanes: LaneCount) -> Bool {
  drawn.size == lanes
    and every rank, lane in drawn {
      1 <= lane <= lanes and group_of_lane(lane, lanes) == group_of_rank(rank, lanes)
    }
    and every rank in 0..lanes {
      every earlier in 0..rank { drawn[earlier] != drawn[rank] }
    }
}

// Returns a lane for each rank of a full heat. A smaller heat leaves the last ones empty.
pub fn draw(lanes: LaneCount, edit rng: Rng) -> List<Int> {
  claim is_draw(result, lanes)

  var drawn = List.filled_by(lanes, rank => from_centre(rank, lanes))

  // This is a Fisher-Yates shuffle of each group.
  for rank in 0..lanes {
    // A swap within a group keeps the lanes distinct, and each in its group.
    invariant is_draw(drawn, lanes)

    first = first_in_group(rank, lanes)
    drawn.swap(rank, first + rng.below(rank - first + 1))
  }

  drawn
}

// Gives this rank the lane that it had before, if that's one of its group's. Whoever drew the lane
// gets this rank's instead, so the rest of a fair draw is still a fair draw of the other lanes.
pub fn keep(edit drawn: List<Int>, rank: Int, lane: Int, lanes: LaneCount) {
  proved require is_draw(drawn, lanes) and 0 <= rank < lanes
  claim is_draw(drawn, lanes)
  claim if is_for_rank(lane, rank, lanes) { drawn[rank] == lane }
  claim every other, held in old drawn { other == rank or held == lane or drawn[other] == held }

  holder = drawn.find(lane) else panic("a draw has every lane")
  if first_in_group(holder, lanes) == first_in_group(rank, lanes) { drawn.swap(rank, holder) }
}

// Counts the lanes outward from the middle, as in 4, 5, 3, 6, 2, 7, 1, 8.
fn from_centre(rank: Int, lanes: LaneCount) -> Int {
  middle = (lanes + 1) / 2
  if rank % 2 == 0 { middle - rank / 2 } else { middle + (rank + 1) / 2 }
}

// An odd number of lanes needs an odd number in the centre, to leave as many on either side.
fn centre_size(lanes: LaneCount) -> Int {
  (if lanes >= 7 { 4 } else { 2 }) - lanes % 2
}

fn first_in_group(rank: Int, lanes: LaneCount) -> Int {
  // The shuffle takes in the whole group, and not just a part of it.
  claim every earlier in 0..rank {
    (earlier >= result) == (group_of_rank(earlier, lanes) == group_of_rank(rank, lanes))
  }

  if rank < centre_size(lanes) { 0 } else { rank - (rank - centre_size(lanes)) % 2 }
}
