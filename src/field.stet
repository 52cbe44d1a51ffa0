// An event's field, which is everyone who's entered in it. The parts in field/ have its rules, and
// each way that it can change. This is plain code on plain values. locked_field.stet loads and
// saves it.
part field/rules, field/entering, field/statuses, field/corrections, field/recording, field/places

import error
import json { Json }
import sql { Row }
import ./actors { Actor }
import ./finishes { Finish, Line }
import ./heats
import ./lanes { LaneCount }
import ./marks { Mark }
import ./qualifying { Qualified }
import ./seeding { Entrant, Place, Seeded }

// Entries are taken while an event is open. After that, its field only changes by scratches and
// reserves, and not at all once it's started.
pub type Status = open | seeded | published | started
pub Status is Json
pub Status is Row

fn Status.is_public(self) -> Bool { self is :published | :started }

// `revision` counts the sheets that have been published, so that officials can tell an old sheet.
// Every coach sees it, so counting the others would give away another club's scratches. A later
// round's count carries on from any earlier holder of its name, as revisions.stet describes.
pub data EventState is Row {
  name: Text,
  lanes: LaneCount,
  status: Status = :open,
  revision: Int = 0,
  previous_id: Int? = none,  // the earlier round, if this is a later one
}

pub data Entry is Row { club_id: Int, mark: Mark }

// A reserve was called up after the next round began.
pub data Qualifier is Row { qualified: Qualified, is_reserve: Bool = false }

// Each Map is by athlete. An event has qualifiers exactly while it has a next round.
pub data Field {
  event: EventState,
  entries: Map<Int, Entry> = Map(),
  places: Map<Int, Place> = Map(),
  finishes: Map<Int, Finish> = Map(),
  qualifiers: Map<Int, Qualifier> = Map(),
}
