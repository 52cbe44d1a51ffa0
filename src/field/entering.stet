// Who is in an event: entries, scratches and reserves.
part of field

const max_entries_per_club = 200

pub spec fn Field.entries_for(self, club_id: Int) -> Int {
  @entries.values().count(entry => entry.club_id == club_id)
}

// Enters an athlete for the coach's club, or corrects their mark.
pub fn Field.enter(edit self, actor: Actor, athlete_id: Int, mark: Mark) {
  // An open first round takes any correction from the entry's club, and up to 200 entries from
  // each.
  claim succeeds
    == (old @event.status == :open
      and (old @event.previous_id) is none
      and actor is :coach(club_id)
      and match (old @entries).get(athlete_id) {
        some(entry) => entry.club_id == club_id
        none => (old self).entries_for(club_id) < 200
      })

  claim @event == old @event
  claim if succeeds {
    actor is :coach(club_id) and @entries.get(athlete_id) == some(Entry { club_id, mark })
  }

  claim every other: Int {
    other == athlete_id or @entries.get(other) == (old @entries).get(other)
  }

  :coach(club_id) = actor else fail error.forbidden()
  if @event.previous_id is not none {
    fail error.conflict("This round is only for those who qualified.", code: "qualifiers_only")
  }

  @check_open()
  if @entries.get(athlete_id) is some(entry) {
    if entry.club_id != club_id { fail error.not_found() }
  } else if @entries.count((_, entry) => entry.club_id == club_id) >= max_entries_per_club {
    fail error.conflict(
      "A club can have {max_entries_per_club} entries in an event.",
      code: "club_full",
    )
  }

  @entries[athlete_id] = Entry { club_id, mark }
}

// Takes an athlete out of the event, and seeds it again if it had been seeded. Another club's
// athlete gets 404, as if they weren't entered.
pub fn Field.scratch(edit self, actor: Actor, athlete_id: Int, luck: u64) {
  // The entry's club and the secretary can scratch it until the start, and nobody else can.
  claim succeeds
    == (old @event.status != :started
      and (old @entries).get(athlete_id) is some(entry)
      and (actor is :secretary(_) or actor == :coach(entry.club_id)))

  claim if succeeds { not @entries.has(athlete_id) }
  claim @event == EventState { ..old @event, revision: @event.revision }

  claim every other: Int {
    other == athlete_id or @entries.get(other) == (old @entries).get(other)
  }

  entry = @entries.get(athlete_id) else fail error.not_found()
  if actor is :coach(club_id) and entry.club_id != club_id { fail error.not_found() }
  @check_not_started()
  @entries.swap_remove(athlete_id)
  if @event.status != :open {
    @places = places_for(@entries, names_in(@places), @event.lanes, luck, @places)
  }

  if @event.status == :published { @event.revision += 1 }
}

// Enters a reserve in a later round, and seeds it again as a scratch would. A reserve shows that
// someone has scratched, which is private until the sheet is published.
pub fn Field.add_reserve(edit self, athlete_id: Int, entry: Entry, name: Str, luck: u64) {
  claim succeeds == (old @event.status == :published)
  claim if succeeds {
    @event == EventState { ..old @event, revision: old @event.revision + 1 }
  }

  claim if succeeds {
    @entries.get(athlete_id) == some(entry) and @places.get(athlete_id)?.name == name
  }

  claim every other: Int {
    other == athlete_id or @entries.get(other) == (old @entries).get(other)
  }

  claim every id, place in @places {
    id == athlete_id or (old @places).get(id)?.name == place.name
  }

  claim if succeeds and (old self).keeps_rules() { keeps_lanes(old @places, @places, @event.lanes) }

  @check_not_started()
  @check_public()
  var names = names_in(@places)
  names[athlete_id] = name
  @entries[athlete_id] = entry
  @places = places_for(@entries, names, @event.lanes, luck, @places)
  @event.revision += 1
}
