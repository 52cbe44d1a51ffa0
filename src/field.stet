// An event's field, which is everyone who's entered in it, and each way that it can change. This is
// plain code on plain values. locked_field.stet loads and saves it.
import error
import json { Json }
import sql { Row }
import ./finishes { Finish, Line }
import ./heats
import ./lanes { LaneCount }
import ./marks { Mark }
import ./qualifying { Qualified }
import ./seeding { Entrant, Place, Seeded }

const max_per_club = 200

// Only seeding tests this. If an entry were refused, its coach would learn how many the others had.
const max_seeded = 1000

// Entries are taken while an event is open. After that, its field only changes by scratches and
// reserves, and not at all once it's started.
pub type Status = open | seeded | published | started
pub Status is Json
pub Status is Row

fn Status.is_public(self) -> Bool { self is :published | :started }

// `revision` counts the sheets that have been published, so that officials can tell an old sheet.
// Every coach sees it, so counting the others would give away another club's scratches. A later
// round's count carries on from any earlier holder of its name, as revisions.stet describes.
pub data Event is Row {
  name: Text,
  lanes: LaneCount,
  status: Status = :open,
  revision: Int = 0,
  previous_id: Int? = none,  // the earlier round, if this is a later one
}

pub data Entry is Row { club_id: Int, mark: Mark }

// A reserve was called up after the next round began.
pub data Qualifier is Row { qualified: Qualified, is_reserve: Bool = false }

// Each Map is by athlete. An event has qualifiers exactly while it has a next round.
pub data Field {
  event: Event,
  entries: Map<Int, Entry> = Map(),
  places: Map<Int, Place> = Map(),
  finishes: Map<Int, Finish> = Map(),
  qualifiers: Map<Int, Qualifier> = Map(),
}

// An open event has no heats, and any other has heats that keep every rule of seeding.
pub spec fn Field.keeps_rules(self) -> Bool {
  if @event.status == :open {
    @places.is_empty()
  } else {
    is_seeded(@entries, @places, @event.lanes)
  }
}

// Only a started event has results, and a heat's are for exactly its athletes.
pub spec fn Field.has_sound_results(self) -> Bool {
  (@finishes.is_empty() or @event.status == :started)
    and every id, finish in @finishes { @places.has(id) and finish.is_placed_if_timed() }
    and every a, first in @places {
      every b, second in @places {
        if first.heat == second.heat { @finishes.has(a) == @finishes.has(b) }
      }
    }
}

spec fn is_seeded(
  entries: Map<Int, Entry>,
  places: Map<Int, Place>,
  lane_count: LaneCount,
) -> Bool {
  places.size == entries.size
    and every id, _ in entries { places.has(id) }
    and every id, place in places {
      entries.has(id) and fits_its_seed(place, entries.size, lane_count)
    }
    and every a, first in places {
      every b, second in places {
        a == b
          or (first.seed != second.seed
            and (first.heat != second.heat or first.lane != second.lane))
      }
    }
    and every a, first in places {
      every b, second in places {
        if first.seed < second.seed
            and entries.get(a) is some(ahead)
            and entries.get(b) is some(behind) {
          ahead.mark.sort_key() <= behind.mark.sort_key()
        }
      }
    }
}

// The heat is the one that serpentine order gives, and the lane is one of its rank group's.
spec fn fits_its_seed(place: Place, athletes: Size, lane_count: LaneCount) -> Bool {
  heat_count = heats.count_for(athletes, lane_count)
  1 <= place.seed <= athletes
    and place.heat == heats.serpentine(place.seed - 1, heat_count)
    and 1 <= place.lane <= lane_count
    and lanes.group_of_lane(place.lane, lane_count)
      == lanes.group_of_rank(heats.dealt_to(place.heat, place.seed - 1, heat_count), lane_count)
}

// Whoever is in the same heat has the same lane, unless that isn't one of their new rank group's.
pub spec fn keeps_lanes(
  before: Map<Int, Place>,
  after: Map<Int, Place>,
  lane_count: LaneCount,
) -> Bool {
  heat_count = heats.count_for(after.size, lane_count)
  every id, place in after {
    if before.get(id) is some(earlier) and earlier.heat == place.heat {
      rank = heats.dealt_to(place.heat, place.seed - 1, heat_count)
      place.lane == earlier.lane or not lanes.is_for_rank(earlier.lane, rank, lane_count)
    }
  }
}

// The part of `keeps_rules` that's also checked on the stored rows, at each change.
pub fn Field.has_place_for_each_entry(self) -> Bool {
  if @event.status == :open { return @places.is_empty() }
  @places.size == @entries.size and @entries.all((id, _) => @places.has(id))
}

// A coach acts for one club, and the secretary for the whole meet. A change that may be a slip
// takes a secretary who has confirmed it.
pub type Actor = coach(club_id: Int) | secretary(has_confirmed: Bool)

pub fn Actor.check_secretary(self) {
  if self is not :secretary(_) { fail error.forbidden() }
}

pub fn Actor.has_confirmed(self) -> Bool { self is :secretary(true) }

pub spec fn Field.entries_for(self, club_id: Int) -> Int {
  @entries.values().count(entry => entry.club_id == club_id)
}

// Enters an athlete for the coach's club, or corrects their mark.
pub fn Field.enter(edit self, actor: Actor, athlete_id: Int, mark: Mark) {
  // An open first round takes any correction from the entry's club, and up to 200 entries from
  // each.
  claim succeeds
    == (old @event.status == :open
      and (old @event.previous_id) is none
      and actor is :coach(club_id)
      and match (old @entries).get(athlete_id) {
        some(entry) => entry.club_id == club_id
        none => (old self).entries_for(club_id) < 200
      })

  claim @event == old @event
  claim if succeeds {
    actor is :coach(club_id) and @entries.get(athlete_id) == some(Entry { club_id, mark })
  }

  claim every other: Int {
    other == athlete_id or @entries.get(other) == (old @entries).get(other)
  }

  :coach(club_id) = actor else fail error.forbidden()
  if @event.previous_id is not none {
    fail error.conflict("This round is only for those who qualified.", code: "qualifiers_only")
  }

  @check_open()
  if @entries.get(athlete_id) is some(entry) {
    if entry.club_id != club_id { fail error.not_found() }
  } else if @entries.count((_, entry) => entry.club_id == club_id) >= max_per_club {
    fail error.conflict("A club can have {max_per_club} entries in an event.", code: "club_full")
  }

  @entries[athlete_id] = Entry { club_id, mark }
}

// Takes an athlete out of the event, and seeds it again if it had been seeded. Another club's
// athlete gets 404, as if they weren't entered.
pub fn Field.scratch(edit self, actor: Actor, athlete_id: Int, luck: u64) {
  // The entry's club and the secretary can scratch it until the start, and nobody else can.
  claim succeeds
    == (old @event.status != :started
      and (old @entries).get(athlete_id) is some(entry)
      and (actor is :secretary(_) or actor == :coach(entry.club_id)))

  claim if succeeds { not @entries.has(athlete_id) }
  claim @event == Event { ..old @event, revision: @event.revision }

  claim every other: Int {
    other == athlete_id or @entries.get(other) == (old @entries).get(other)
  }

  entry = @entries.get(athlete_id) else fail error.not_found()
  if actor is :coach(club_id) and entry.club_id != club_id { fail error.not_found() }
  @check_not_started()
  @entries.swap_remove(athlete_id)
  if @event.status != :open {
    @places = places_for(@entries, names_in(@places), @event.lanes, luck, @places)
  }

  if @event.status == :published { @event.revision += 1 }
}

// Enters a reserve in a later round, and seeds it again as a scratch would. A reserve shows that
// someone has scratched, which is private until the sheet is published.
pub fn Field.add_reserve(edit self, athlete_id: Int, entry: Entry, name: Str, luck: u64) {
  claim succeeds == (old @event.status == :published)
  claim if succeeds {
    @event == Event { ..old @event, revision: old @event.revision + 1 }
  }

  claim if succeeds {
    @entries.get(athlete_id) == some(entry) and @places.get(athlete_id)?.name == name
  }

  claim every other: Int {
    other == athlete_id or @entries.get(other) == (old @entries).get(other)
  }

  claim every id, place in @places {
    id == athlete_id or (old @places).get(id)?.name == place.name
  }

  claim if succeeds and (old self).keeps_rules() { keeps_lanes(old @places, @places, @event.lanes) }

  @check_not_started()
  @check_public()
  var names = names_in(@places)
  names[athlete_id] = name
  @entries[athlete_id] = entry
  @places = places_for(@entries, names, @event.lanes, luck, @places)
  @event.revision += 1
}

// Closes the entries, and gives each a heat and a lane. `names` has everyone who's entered.
pub fn Field.seed(edit self, actor: Actor, names: Map<Int, Text>, luck: u64) {
  claim succeeds
    == (actor is :secretary(_) and old @event.status == :open and 1 <= (old @entries).size <= 1000)
  claim if succeeds { @event == Event { ..old @event, status: :seeded } }
  claim @entries == old @entries
  claim if succeeds {
    every id, place in @places { names.get(id) == some(place.name) }
  }

  @check_seedable(actor)
  @event.status = :seeded
  @places = places_for(@entries, names, @event.lanes, luck, earlier: Map())
}

pub fn Field.check_seedable(self, actor: Actor) {
  actor.check_secretary()
  @check_open()
  if @entries.is_empty() {
    fail error.conflict("Nobody is entered.", code: "no_entries")
  }

  if @entries.size > max_seeded {
    fail error.conflict("An event can be seeded with {max_seeded} entries.", code: "event_full")
  }
}

// Makes the heat sheet public, along with each later reseed.
pub fn Field.publish(edit self, actor: Actor) {
  claim succeeds == (actor is :secretary(_) and old @event.status != :open)
  claim if succeeds {
    @event
      == if old @event.status == :seeded {
        Event { ..old @event, status: :published, revision: @event.revision }
      } else {
        old @event
      }
  }

  // Publishing doesn't draw again.
  claim @entries == old @entries and @places == old @places

  actor.check_secretary()
  @check_seeded()
  if @event.status == :seeded {
    @event.status = :published
    @event.revision += 1
  }
}

// Freezes the heats and lanes, as the first heat goes off.
pub fn Field.start(edit self, actor: Actor) {
  claim succeeds == (actor is :secretary(_) and (old @event.status) is :published | :started)
  claim if succeeds { @event == Event { ..old @event, status: :started } }
  claim @entries == old @entries and @places == old @places

  actor.check_secretary()
  @check_public()
  @event.status = :started
}

pub fn Field.undo_start(edit self, actor: Actor) {
  claim succeeds == (actor is :secretary(_) and (old @finishes).is_empty())
  claim if succeeds {
    @event
      == if old @event.status == :started {
        Event { ..old @event, status: :published }
      } else {
        old @event
      }
  }

  claim @entries == old @entries and @places == old @places

  actor.check_secretary()
  if not @finishes.is_empty() {
    fail error.conflict("The event has results.", code: "has_results")
  }

  if @event.status == :started { @event.status = :published }
}

// Replaces one heat's results. `lines` are in finishing order.
pub fn Field.record_results(edit self, actor: Actor, heat: Int, lines: [Line]) {
  claim succeeds
    == ((old self).takes_results(actor, heat)
      and finishes.is_finishing_order(lines, (old self).athletes_in(heat)))
  claim if succeeds { finishes.are_placed_as_listed(@finishes, lines) }
  claim changes_one_heat(old self, self, heat)

  @check_results_editable(actor, heat)
  placed = finishes.place_heat(@athletes_in(heat), lines)
  for id, finish in placed { @finishes[id] = finish }
  prove every id, finish in placed { @finishes.get(id) == some(finish) }
}

pub fn Field.clear_results(edit self, actor: Actor, heat: Int) {
  claim succeeds == (old self).takes_results(actor, heat)
  claim if succeeds {
    every id, place in @places { place.heat != heat or not @finishes.has(id) }
  }

  claim changes_one_heat(old self, self, heat)

  @check_results_editable(actor, heat)
  for id in @athletes_in(heat) { @finishes.swap_remove(id) }
}

spec fn Field.takes_results(self, actor: Actor, heat: Int) -> Bool {
  actor is :secretary(_)
    and @event.status == :started
    and @qualifiers.is_empty()
    and any _, place in @places { place.heat == heat }
}

// Nothing differs but this heat's results.
spec fn changes_one_heat(before: Field, after: Field, heat: Int) -> Bool {
  identical(after, Field { ..before, finishes: after.finishes }) and every id: Int {
    before.places.get(id)?.heat == heat or after.finishes.get(id) == before.finishes.get(id)
  }
}

fn Field.check_results_editable(self, actor: Actor, heat: Int) {
  actor.check_secretary()
  if @event.status != :started {
    fail error.conflict("The event hasn't started.", code: "not_started")
  }

  if @athletes_in(heat).is_empty() { fail error.not_found() }
  @check_not_advanced()
}

pub fn Field.check_advanceable(self, actor: Actor) {
  actor.check_secretary()
  @check_not_advanced()
  if @event.status != :started or not @places.all((id, _) => @finishes.has(id)) {
    fail error.conflict("Every heat's results have to be in first.", code: "results_missing")
  }
}

fn Field.athletes_in(self, heat: Int) -> List<Int> {
  claim every id: Int { result.has(id) == (@places.get(id)?.heat == heat) }

  @places.keys().filter(id => @places[id].heat == heat)
}

// Puts a spelling right in this event's heats and sheet.
pub fn Field.correct_name(edit self, actor: Actor, athlete_id: Int, name: Str) {
  claim succeeds
    == (actor is :secretary(_) and old @event.status != :open and (old @places).has(athlete_id))
  claim if succeeds {
    @places.get(athlete_id) is some(place) and place.name == name
  }

  claim @event == Event { ..old @event, revision: @event.revision }
  claim @entries == old @entries

  claim every other: Int {
    other == athlete_id or @places.get(other) == (old @places).get(other)
  }

  actor.check_secretary()
  @check_seeded()
  edit place = @places.get(athlete_id) else fail error.not_found()
  if place.name == name { return }
  place.name = name
  if @event.status.is_public() { @event.revision += 1 }
}

// Takes entries again, and withdraws the heats and their sheet.
pub fn Field.reopen(edit self, actor: Actor) {
  claim succeeds == (actor is :secretary(_) and old @event.status != :started)
  claim if succeeds {
    @event == Event { ..old @event, status: :open } and @places.is_empty()
  }

  claim @entries == old @entries

  actor.check_secretary()
  @check_not_started()
  @event.status = :open
  @places = Map()
}

pub fn Field.set_details(edit self, actor: Actor, name: Str, lane_count: LaneCount) {
  claim succeeds == (actor is :secretary(_) and old @event.status == :open)
  claim if succeeds {
    @event.name == name and @event == Event { ..old @event, name: @event.name, lanes: lane_count }
  }

  claim @entries == old @entries

  actor.check_secretary()
  @check_open()
  @event.name = name
  @event.lanes = lane_count
}

// Has a later round's next sheet come after the last one that was published under its name. A first
// round keeps its own count.
pub fn Field.carry_on(edit self, actor: Actor, last_revision: Int) {
  claim succeeds == (actor is :secretary(_) and old @event.status == :open)
  claim if succeeds and @event.previous_id is not none {
    @event.revision == max(old @event.revision, last_revision)
  }

  actor.check_secretary()
  @check_open()
  if @event.previous_id is not none { @event.revision = max(@event.revision, last_revision) }
}

fn Field.check_open(self) {
  if @event.status != :open {
    fail error.conflict("The event has been seeded.", code: "seeded")
  }
}

fn Field.check_seeded(self) {
  if @event.status == :open {
    fail error.conflict("The event hasn't been seeded.", code: "not_seeded")
  }
}

fn Field.check_public(self) {
  if not @event.status.is_public() {
    fail error.conflict("The event hasn't been published.", code: "not_published")
  }
}

fn Field.check_not_advanced(self) {
  if not @qualifiers.is_empty() {
    fail error.conflict("The event has a next round.", code: "advanced")
  }
}

pub fn Field.check_not_started(self) {
  if @event.status == :started {
    fail error.conflict("The event has started.", code: "started")
  }
}

pub fn names_in(places: Map<Int, Place>) -> Map<Int, Text> {
  claim every id: Int { result.get(id) == places.get(id)?.name }

  var names = Map<Int, Text>()
  for id, place in places { names[id] = place.name }
  names
}

fn places_for(
  entries: Map<Int, Entry>,
  names: Map<Int, Text>,
  lane_count: LaneCount,
  luck: u64,
  earlier: Map<Int, Place>,
) -> Map<Int, Place> {
  claim is_seeded(entries, result, lane_count)
  claim every id, place in result { names.get(id) == some(place.name) }
  claim if seeding.shares_no_lane(earlier) { keeps_lanes(earlier, result, lane_count) }

  // Seeding is given each athlete's real club and mark, and the caller's luck and places.
  claim before seeding.seed(given, _, given_luck, given_earlier) {
    given_luck == luck
      and given_earlier == earlier
      and every entrant in given { is_entered(entrant, entries) }
  }

  // Its order of ties and its lane draws are the ones that are kept.
  claim any seeding.seed returned drawn { records(result, drawn) }

  entrants = entrants_of(entries)
  sheet = seeding.seed(entrants, lane_count, luck, earlier)
  spec ranked = sheet.map(seeded => seeded.entrant)
  prove every at, seeded in sheet {
    seeded.entrant == ranked[at] and is_entered(ranked[at], entries)
  }

  places = by_athlete(sheet, names)
  places
}

spec fn is_entered(entrant: Entrant, entries: Map<Int, Entry>) -> Bool {
  entries.get(entrant.athlete_id) == some(Entry { club_id: entrant.club_id, mark: entrant.mark })
}

fn entrants_of(entries: Map<Int, Entry>) -> List<Entrant> {
  claim result.size == entries.size and result.all_distinct(entrant => entrant.athlete_id)
  claim every entrant in result { is_entered(entrant, entries) }
  claim every id, _ in entries {
    any entrant in result { entrant.athlete_id == id }
  }

  entries.map((athlete_id, entry) => Entrant {
    athlete_id,
    club_id: entry.club_id,
    mark: entry.mark,
  })
}

fn by_athlete(sheet: [Seeded], names: Map<Int, Text>) -> Map<Int, Place> {
  proved require sheet.all_distinct(seeded => seeded.entrant.athlete_id)
  claim records(result, sheet)
  claim every id, place in result { names.get(id) == some(place.name) }

  var places = Map<Int, Place>()
  for at, seeded in sheet {
    id = seeded.entrant.athlete_id
    name = names.get(id) else panic("everyone who's entered has a name")
    places[id] = Place { seed: at + 1, heat: seeded.heat, lane: seeded.lane, name }
  }

  places
}

// Whether the places are the sheet's, each under its athlete's id.
spec fn records(places: Map<Int, Place>, sheet: [Seeded]) -> Bool {
  places.size == sheet.size
    and every seeded in sheet { places.has(seeded.entrant.athlete_id) }
    and every id, place in places {
      1 <= place.seed <= sheet.size
        and sheet[place.seed - 1].entrant.athlete_id == id
        and sheet[place.seed - 1].heat == place.heat
        and sheet[place.seed - 1].lane == place.lane
    }
}
