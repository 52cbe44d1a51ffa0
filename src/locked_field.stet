// The one way to change an event or its entries. Each change locks the event's whole field, so
// those to one event take turns. The claims here are proved for every change that the program
// makes.
import error
import server/db { Tx }
import server/db_group
import ./access { User }
import ./actors { Actor }
import ./doubts
import ./field { Entry, EventState, Field, keeps_lanes }
import ./rounds { Rounds }
import ./seeding { Place }

fn tables(edit field: Field, edit tables: db_group.Tables) {
  tables.required_row("event (id)", edit field.event)
  tables.rows("entry (event_id, athlete_id)", edit field.entries)
  tables.rows("place (event_id, athlete_id)", edit field.places)
  tables.rows("finish (event_id, athlete_id)", edit field.finishes)
  tables.rows("qualifier (event_id, athlete_id)", edit field.qualifiers)
}

fn unloaded() -> Field { Field { event: EventState { name: "", lanes: 1 } } }

// Fails with 404 if there's no such event.
pub fn update<E>(
  edit tx: Tx,
  event_id: Int,
  user: User,
  change: pure fn(edit Field, Actor) fails error.Error | E,
) {
  _ = db_group.update(
    edit tx,
    db_group.key(["{event_id}"]),
    unloaded(),
    tables,
    Field.has_place_for_each_entry,
    field => { keep_rules(edit field, user.actor, change) },
  )
}

// Takes the event's lock until the transaction ends, and changes nothing.
pub fn lock(edit tx: Tx, event_id: Int, user: User) {
  update(edit tx, event_id, user, (_, _) => {})
}

// Like `update`, for an event and its next round together.
pub fn update_rounds<E>(
  edit tx: Tx,
  earlier_id: Int,
  later_id: Int,
  user: User,
  change: pure fn(edit Rounds, Actor) fails error.Error | E,
) {
  (earlier, later) = (db_group.key(["{earlier_id}"]), db_group.key(["{later_id}"]))
  _ = db_group.update_several(
    edit tx,
    Rounds { earlier: unloaded(), later: unloaded() },
    (rounds, groups) => {
      groups.add(earlier, edit rounds.earlier, tables, Field.has_place_for_each_entry)
      groups.add(later, edit rounds.later, tables, Field.has_place_for_each_entry)
    },
    rounds => keep_round_rules(edit rounds, user.actor, change),
  )
}

fn keep_rules<E>(
  edit field: Field,
  actor: Actor,
  change: pure fn(edit Field, Actor) fails error.Error | E,
) {
  claim if succeeds and (old field).keeps_rules() { field.keeps_rules() }

  // A coach neither changes nor removes another club's entry, and adds none in its name.
  claim every id: Int {
    if succeeds
        and actor is :coach(club_id)
        and field.entries.get(id) != (old field).entries.get(id) {
      is_own_or_absent((old field).entries.get(id), club_id)
        and is_own_or_absent(field.entries.get(id), club_id)
    }
  }

  // A coach doesn't seed, publish, start or reopen an event, or change its name or its lanes.
  claim if succeeds and actor is :coach(_) {
    field.event == EventState { ..(old field).event, revision: field.event.revision }
  }

  // The secretary may scratch an entry, but adds none and changes no mark.
  claim if succeeds and actor is :secretary(_) { only_scratches(old field, field) }

  // Unless the secretary confirms, no first round is seeded with an odd mark.
  claim if succeeds
      and seeds_first_round(old field, field)
      and actor is not :secretary(has_confirmed: true) {
    every _, entry in field.entries { not doubts.has_odd_mark(entry, field.entries) }
  }

  // Nor do two clubmates then get lanes under one name.
  claim if succeeds
      and seeds_first_round(old field, field)
      and actor is not :secretary(has_confirmed: true) {
    every a, first in field.places {
      every b, second in field.places {
        if first.name == second.name
            and field.entries.get(a)?.club_id == field.entries.get(b)?.club_id {
          a == b
        }
      }
    }
  }

  // Once an event is seeded, its name and lanes are fixed, and entries can only be scratched.
  claim if succeeds and (old field).event.status != :open {
    field.event.name == (old field).event.name
      and field.event.lanes == (old field).event.lanes
      and only_scratches(old field, field)
  }

  // It takes a scratch, or reopening the event, to change anyone's heat or lane.
  claim if succeeds and (old field).event.status != :open and field.event.status != :open {
    moves_nobody(old field, field) or field.entries.size < (old field).entries.size
  }

  // Even a scratch leaves an athlete their lane, if it's still in their heat and their rank group.
  claim if succeeds and (old field).keeps_rules() {
    keeps_lanes((old field).places, field.places, field.event.lanes)
  }

  // A started event keeps its entries, its heats and lanes, and its public sheet.
  claim if succeeds and (old field).event.status == :started {
    field.entries == (old field).entries and moves_nobody(old field, field) and has_sheet(field)
  }

  // Only the secretary changes a name that was seeded, and never along with a scratch.
  claim if succeeds and (old field).event.status != :open {
    keeps_names(old field, field)
      or (actor is :secretary(_) and field.entries == (old field).entries)
  }

  // The revision rises by one when a new sheet is published, so no two of those share one.
  // Otherwise it only moves when the secretary has a later round skip those that were used under
  // its name.
  claim if succeeds {
    field.event.revision == (old field).event.revision + Int(has_new_sheet(old field, field))
      or (actor is :secretary(_) and only_skips_revisions(old field, field))
  }

  claim if succeeds and (old field).has_sound_results() { field.has_sound_results() }

  // Only the secretary changes results, and not once anyone has qualified by them.
  claim if succeeds and (actor is not :secretary(_) or not (old field).qualifiers.is_empty()) {
    field.finishes == (old field).finishes
  }

  // It takes a change to both rounds to alter who qualified, and none alters which round is which.
  claim if succeeds {
    field.qualifiers == (old field).qualifiers
      and field.event.previous_id == (old field).event.previous_id
  }

  // Even while it's open, a later round's entries can only be scratched.
  claim if succeeds and (old field).event.previous_id is not none {
    only_scratches(old field, field)
  }

  change(edit field, actor)
}

fn keep_round_rules<E>(
  edit rounds: Rounds,
  actor: Actor,
  change: pure fn(edit Rounds, Actor) fails error.Error | E,
) {
  claim if succeeds {
    actor is :secretary(_) and (old rounds).later.event.status != :started
  }

  // Nothing of the earlier round changes, apart from who qualified.
  claim if succeeds {
    rounds.earlier == Field { ..(old rounds).earlier, qualifiers: rounds.earlier.qualifiers }
  }

  // The later round has exactly those who qualified and haven't scratched, with the times that they
  // ran. So a scratch is never undone.
  claim if succeeds and (old rounds).has_only_qualifiers() {
    rounds.has_only_qualifiers() and every id, _ in rounds.earlier.qualifiers {
      rounds.later.entries.has(id) == not (old rounds).has_scratched(id)
    }
  }

  // No scratch is forgotten, unless the secretary has confirmed.
  claim if succeeds and actor is not :secretary(has_confirmed: true) {
    every id, _ in (old rounds).earlier.qualifiers {
      if (old rounds).has_scratched(id) { rounds.has_scratched(id) }
    }
  }

  // It never has more athletes than it began with.
  claim if succeeds and (old rounds).has_only_qualifiers() {
    rounds.later.entries.size <= rounds.first_size()
  }

  // Nobody qualifies until every heat is in.
  claim if succeeds and not has_next_round(old rounds) and has_next_round(rounds) {
    every id, _ in rounds.earlier.places { rounds.earlier.finishes.has(id) }
  }

  // While there's a next round, the only change is that one reserve joins it.
  claim if succeeds and has_next_round(old rounds) and has_next_round(rounds) {
    adds_one_reserve(old rounds, rounds)
  }

  // That would give away a scratch, so it takes a published sheet, which gets a new revision. Any
  // other change leaves no sheet.
  claim if succeeds {
    if has_next_round(old rounds) and has_next_round(rounds) {
      before = (old rounds).later.event
      before.status == :published
        and rounds.later.event == EventState { ..before, revision: rounds.later.event.revision }
        and rounds.later.event.revision == before.revision + 1
    } else {
      not has_sheet(rounds.later)
    }
  }

  claim if succeeds { rounds.later.keeps_rules() }

  // An athlete keeps their lane, if it's still in their heat and their rank group.
  claim if succeeds and (old rounds).later.keeps_rules() {
    keeps_lanes((old rounds).later.places, rounds.later.places, rounds.later.event.lanes)
  }

  claim if succeeds and (old rounds).later.has_sound_results() { rounds.later.finishes.is_empty() }

  change(edit rounds, actor)
}

spec fn has_next_round(rounds: Rounds) -> Bool { not rounds.earlier.qualifiers.is_empty() }

// Everyone keeps their letter, and the number that the later round began with stays as it was.
spec fn adds_one_reserve(before: Rounds, after: Rounds) -> Bool {
  after.earlier.qualifiers.size == before.earlier.qualifiers.size + 1
    and after.first_size() == before.first_size()
    and every id, qualifier in before.earlier.qualifiers {
      after.earlier.qualifiers.get(id) == some(qualifier)
    }
}

spec fn seeds_first_round(before: Field, after: Field) -> Bool {
  before.event.previous_id is none and before.event.status == :open and after.event.status != :open
}

spec fn only_scratches(before: Field, after: Field) -> Bool {
  every id, entry in after.entries { before.entries.get(id) == some(entry) }
}

// Everyone has the same seed, heat and lane, though perhaps not the same name.
spec fn moves_nobody(before: Field, after: Field) -> Bool {
  after.places.size == before.places.size and every id, place in after.places {
    before.places.get(id) is some(earlier) and Place { ..earlier, name: place.name } == place
  }
}

spec fn keeps_names(before: Field, after: Field) -> Bool {
  every id, place in after.places { before.places.get(id)?.name == place.name }
}

spec fn has_sheet(field: Field) -> Bool { field.event.status is :published | :started }

spec fn has_new_sheet(before: Field, after: Field) -> Bool {
  has_sheet(after)
    and (not has_sheet(before) or after.entries != before.entries or after.places != before.places)
}

spec fn only_skips_revisions(before: Field, after: Field) -> Bool {
  before.event.status == :open
    and before.event.previous_id is not none
    and after.event.revision > before.event.revision
    and after
      == Field { ..before, event: EventState { ..before.event, revision: after.event.revision } }
}

spec fn is_own_or_absent(entry: Entry?, club_id: Int) -> Bool {
  entry is none or entry?.club_id == club_id
}
