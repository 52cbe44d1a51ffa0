// An event's field, which is everyone who's entered in it, and each way that it can change. This is
// plain code on plain values. locked_field.stet loads and saves it.
import error
import sql { Row }
import ./lanes { LaneCount }
import ./marks { Mark }

const max_entries = 1000
const max_per_club = 200

pub data Event is Row { name: Text, lanes: LaneCount }
pub data Entry is Row { club_id: Int, mark: Mark }

pub data Field {
  event: Event,
  entries: Map<Int, Entry> = Map(),  // by athlete
}

// A coach acts for one club, and the secretary for the whole meet.
pub type Actor = coach(club_id: Int) | secretary

// Enters an athlete for the coach's club, or corrects their mark.
pub fn Field.enter(edit self, actor: Actor, athlete_id: Int, mark: Mark) {
  claim if succeeds {
    actor is :coach(club_id) and @entries.get(athlete_id) == some(Entry { club_id, mark })
  }

  claim every other: Int {
    other == athlete_id or @entries.get(other) == (old @entries).get(other)
  }

  :coach(club_id) = actor else fail error.forbidden()
  if @entries.get(athlete_id) is some(entry) {
    if entry.club_id != club_id { fail error.not_found() }
  } else if @entries.size >= max_entries {
    fail error.conflict("An event can have {max_entries} entries.", code: "event_full")
  } else if @entries.count((_, entry) => entry.club_id == club_id) >= max_per_club {
    fail error.conflict("A club can have {max_per_club} entries in an event.", code: "club_full")
  }

  @entries[athlete_id] = Entry { club_id, mark }
}

// Takes an athlete out of the event. Another club's athlete gets 404, as if they weren't entered.
pub fn Field.scratch(edit self, actor: Actor, athlete_id: Int) {
  claim if succeeds { not @entries.has(athlete_id) }
  claim every other: Int {
    other == athlete_id or @entries.get(other) == (old @entries).get(other)
  }

  entry = @entries.get(athlete_id) else fail error.not_found()
  if actor is :coach(club_id) and entry.club_id != club_id { fail error.not_found() }
  @entries.swap_remove(athlete_id)
}
