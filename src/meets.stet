// The meets and their events, which the secretary adds. A meet can be corrected at any time.
import error
import json { Json }
import sql { Row }
import time { Date }
import server/db { Page, Tx }
import server/http { Created, SignedIn }
import server/owned
import server/row
import server/row_ids { Id }
import server/verbs { Verbs }
import ./access { Events, Meets, Secretary }
import ./field { Status }
import ./lanes { LaneCount }
import ./names { Name }

pub fn add_routes(edit router: http.Router<Text>) {
  router.read("GET /meets", list_meets)
  router.change("POST /meets", add_meet)
  router.change("PUT /meets/:id", correct_meet)
  router.query("GET /meets/:id/events", list_events)
  router.change("POST /meets/:id/events", add_event)
}

pub data Meet is Json, Row { id: Id<Meets>, name: Text, day: Date }
data MeetDetails is Json { name: Name, day: Date }

fn list_meets(_: SignedIn<Text>, paging: owned.Wanted<500>) -> Page<Meet> {
  db.page<Meet>(access.meets(), "day desc, id desc", paging.page())
}

fn add_meet(secretary: Secretary, edit tx: Tx, details: MeetDetails) -> Created<Meet> {
  Created(row.required(tx.execute_one<Meet>("""
    insert into {access.editable_meets(secretary)} (name, day) values ({details.name}, {details.day})
    returning *
    """)))
}

fn correct_meet(secretary: Secretary, edit tx: Tx, id: Int, details: MeetDetails) -> Meet {
  error.found(tx.execute_one<Meet>("""
    update {access.editable_meets(secretary)} set name = {details.name}, day = {details.day}
    where id = {id} returning *
    """))
}

pub data Event is Row {
  id: Id<Events>,
  meet_id: Int,
  name: Text,
  lanes: Int,
  status: Status,
  revision: Int,
  previous_id: Int?,
}

pub Event is Json { writes_null = true }

pub fn find_event(edit tx: Tx, id: Int) -> Event {
  error.found(tx.find<Event>(access.events(), id))
}

data NewEvent is Json { name: Name, lanes: LaneCount = 8 }

fn list_events(_: SignedIn<Text>, edit tx: Tx, id: Int, paging: owned.Wanted<500>) -> Page<Event> {
  _ = error.found(tx.find<Meet>(access.meets(), id))
  tx.page<Event>(access.events().where("meet_id = {id}"), "id", paging.page())
}

fn add_event(secretary: Secretary, edit tx: Tx, id: Int, new: NewEvent) -> Created<Event> {
  _ = error.found(tx.find<Meet>(access.meets(), id))
  Created(insert_event(secretary, edit tx, id, new.name, new.lanes, previous_id: none))
}

// Adds an open event with no entries.
pub fn insert_event(
  secretary: Secretary,
  edit tx: Tx,
  meet_id: Int,
  name: Str,
  lanes: Int,
  previous_id: Int?,
) -> Event {
  added = tx.execute_one<Event>("""
    insert into {access.editable_events(secretary)} (meet_id, name, lanes, previous_id)
    values ({meet_id}, {name}, {lanes}, {previous_id})
    on conflict (meet_id, name) do nothing returning *
    """)
  added else fail event_name_taken()
}

pub fn event_name_taken() -> error.Error {
  error.conflict("The meet has an event of that name.", code: "name_taken")
}
