// What it means for an event to be correctly seeded, in the terms that the claims use.
part of field

// An open event has no heats, and any other has heats that keep every rule of seeding.
pub spec fn Field.keeps_rules(self) -> Bool {
  if @event.status == :open {
    @places.is_empty()
  } else {
    is_seeded(@entries, @places, @event.lanes)
  }
}

spec fn is_seeded(
  entries: Map<Int, Entry>,
  places: Map<Int, Place>,
  lane_count: LaneCount,
) -> Bool {
  places.size == entries.size
    and every id, _ in entries { places.has(id) }
    and every id, place in places {
      entries.has(id) and fits_its_seed(place, entries.size, lane_count)
    }
    and every a, first in places {
      every b, second in places {
        a == b
          or (first.seed != second.seed
            and (first.heat != second.heat or first.lane != second.lane))
      }
    }
    and every a, first in places {
      every b, second in places {
        if first.seed < second.seed
            and entries.get(a) is some(ahead)
            and entries.get(b) is some(behind) {
          ahead.mark.sort_key() <= behind.mark.sort_key()
        }
      }
    }
}

// The heat is the one that serpentine order gives, and the lane is one of its rank group's.
spec fn fits_its_seed(place: Place, athletes: Size, lane_count: LaneCount) -> Bool {
  heat_count = heats.count_for(athletes, lane_count)
  1 <= place.seed <= athletes
    and place.heat == heats.serpentine(place.seed - 1, heat_count)
    and 1 <= place.lane <= lane_count
    and lanes.group_of_lane(place.lane, lane_count)
      == lanes.group_of_rank(heats.dealt_to(place.heat, place.seed - 1, heat_count), lane_count)
}

// Whoever is in the same heat has the same lane, unless that isn't one of their new rank group's.
pub spec fn keeps_lanes(
  before: Map<Int, Place>,
  after: Map<Int, Place>,
  lane_count: LaneCount,
) -> Bool {
  heat_count = heats.count_for(after.size, lane_count)
  every id, place in after {
    if before.get(id) is some(earlier) and earlier.heat == place.heat {
      rank = heats.dealt_to(place.heat, place.seed - 1, heat_count)
      place.lane == earlier.lane or not lanes.is_for_rank(earlier.lane, rank, lane_count)
    }
  }
}

// The part of `keeps_rules` that's also checked on the stored rows, at each change.
pub fn Field.has_place_for_each_entry(self) -> Bool {
  if @event.status == :open { return @places.is_empty() }
  @places.size == @entries.size and @entries.all((id, _) => @places.has(id))
}
