// A sheet is known by its round's name and revision. So a meet keeps the last revision under each
// name that a later round has given up, and the next one to take that name carries on from there.
// Each way for a later round to take a name, or to give one up, is in this file.
import error
import server/db { Tx }
import ./access { Secretary, User }
import ./lanes { LaneCount }
import ./locked_field
import ./meets

// Adds an event's next round, open and empty, and returns its id.
pub fn insert_round(secretary: Secretary, edit tx: Tx, earlier_id: Int, name: Str) -> Int {
  earlier = meets.find_event(edit tx, earlier_id)
  added = meets.insert_event(secretary, edit tx, earlier.meet_id, name, earlier.lanes, earlier_id)
  carry_on(secretary, edit tx, added.id.value)
  added.id.value
}

// Gives any open event this name and number of lanes.
pub fn set_details(secretary: Secretary, edit tx: Tx, event_id: Int, name: Str, lanes: LaneCount) {
  remember(secretary, edit tx, event_id)

  // The event's lock doesn't cover the meet's other events, so only the unique key can tell that
  // one of them has the name. Without the savepoint, the key's own refusal would be the reply.
  tx.savepoint(nested => {
    locked_field.update(edit nested, event_id, User.of_secretary(secretary), (field, actor) => {
      field.set_details(actor, name, lanes)
    })
  }) catch error.Error { cause: :duplicate("event_meet_id_name_key"), .. } {
    fail meets.event_name_taken()
  }

  carry_on(secretary, edit tx, event_id)
}

// Deletes a later round that has been emptied.
pub fn delete_round(secretary: Secretary, edit tx: Tx, event_id: Int) {
  remember(secretary, edit tx, event_id)
  tx.must_change("delete from {access.editable_events(secretary)} where id = {event_id}")
}

fn remember(secretary: Secretary, edit tx: Tx, event_id: Int) {
  if meets.find_event(edit tx, event_id).previous_id is none { return }

  // Without the lock, another sheet could be published once the revision had been read.
  locked_field.lock(edit tx, event_id, User.of_secretary(secretary))
  round = meets.find_event(edit tx, event_id)
  tx.execute("""
    insert into {access.last_revisions(secretary)} (meet_id, name, revision)
    values ({round.meet_id}, {round.name}, {round.revision})
    on conflict (meet_id, name) do update set revision = excluded.revision
    """)
}

// This comes after the event has taken its name. Taking it waits for any request that's giving it
// up, so only a later statement is sure to see what that one remembered.
fn carry_on(secretary: Secretary, edit tx: Tx, event_id: Int) {
  round = meets.find_event(edit tx, event_id)
  last_revision = tx.one<Int>("""
    select revision from {access.last_revisions(secretary)}
    where meet_id = {round.meet_id} and name = {round.name}
    """)
    else return

  locked_field.update(edit tx, event_id, User.of_secretary(secretary), (field, actor) => {
    field.carry_on(actor, last_revision)
  })
}
