// The bridge to seeding.stet, which turns an event's entries into its places.
part of field

pub fn names_in(places: Map<Int, Place>) -> Map<Int, Text> {
  claim every id: Int { result.get(id) == places.get(id)?.name }

  var names = Map<Int, Text>()
  for id, place in places { names[id] = place.name }
  names
}

fn places_for(
  entries: Map<Int, Entry>,
  names: Map<Int, Text>,
  lane_count: LaneCount,
  luck: u64,
  earlier: Map<Int, Place>,
) -> Map<Int, Place> {
  claim is_seeded(entries, result, lane_count)
  claim every id, place in result { names.get(id) == some(place.name) }
  claim if seeding.shares_no_lane(earlier) { keeps_lanes(earlier, result, lane_count) }

  // Seeding is given each athlete's real club and mark, and the caller's luck and places.
  claim before seeding.seed(given, _, given_luck, given_earlier) {
    given_luck == luck
      and given_earlier == earlier
      and every entrant in given { is_entered(entrant, entries) }
  }

  // Its order of ties and its lane draws are the ones that are kept.
  claim any seeding.seed returned drawn { records(result, drawn) }

  entrants = entrants_of(entries)
  sheet = seeding.seed(entrants, lane_count, luck, earlier)
  spec ranked = sheet.map(seeded => seeded.entrant)
  prove every at, seeded in sheet {
    seeded.entrant == ranked[at] and is_entered(ranked[at], entries)
  }

  by_athlete(sheet, names)
}

spec fn is_entered(entrant: Entrant, entries: Map<Int, Entry>) -> Bool {
  entries.get(entrant.athlete_id) == some(Entry { club_id: entrant.club_id, mark: entrant.mark })
}

fn entrants_of(entries: Map<Int, Entry>) -> List<Entrant> {
  claim result.size == entries.size and result.all_distinct(entrant => entrant.athlete_id)
  claim every entrant in result { is_entered(entrant, entries) }
  claim every id, _ in entries {
    any entrant in result { entrant.athlete_id == id }
  }

  entries.map((athlete_id, entry) => Entrant {
    athlete_id,
    club_id: entry.club_id,
    mark: entry.mark,
  })
}

fn by_athlete(sheet: [Seeded], names: Map<Int, Text>) -> Map<Int, Place> {
  proved require sheet.all_distinct(seeded => seeded.entrant.athlete_id)
  claim records(result, sheet)
  claim every id, place in result { names.get(id) == some(place.name) }

  var places = Map<Int, Place>()
  for at, seeded in sheet {
    id = seeded.entrant.athlete_id
    name = names.get(id) else panic("everyone who's entered has a name")
    places[id] = Place { seed: at + 1, heat: seeded.heat, lane: seeded.lane, name }
  }

  places
}

// Whether the places are the sheet's, each under its athlete's id.
spec fn records(places: Map<Int, Place>, sheet: [Seeded]) -> Bool {
  places.size == sheet.size
    and every seeded in sheet { places.has(seeded.entrant.athlete_id) }
    and every id, place in places {
      1 <= place.seed <= sheet.size
        and sheet[place.seed - 1].entrant.athlete_id == id
        and sheet[place.seed - 1].heat == place.heat
        and sheet[place.seed - 1].lane == place.lane
    }
}
