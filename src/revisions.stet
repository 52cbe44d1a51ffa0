// A sheet is known by its round's name and revision. So a meet keeps the last revision under each
// name that a later round has given up, and the next one to take that name carries on from there.
import server/db { Tx }
import ./access { Secretary, User }
import ./locked_field
import ./meets

// Call this before an event is renamed or deleted.
pub fn remember(secretary: Secretary, edit tx: Tx, event_id: Int) {
  if meets.find_event(edit tx, event_id).previous_id is none { return }

  // Without the lock, another sheet could be published once the revision had been read.
  locked_field.lock(edit tx, event_id, User.of_secretary(secretary))
  round = meets.find_event(edit tx, event_id)
  tx.execute("""
    insert into {access.last_revisions(secretary)} (meet_id, name, revision)
    values ({round.meet_id}, {round.name}, {round.revision})
    on conflict (meet_id, name) do update set revision = excluded.revision
    """)
}

// Call this after an event has taken a name, and not before. Taking it waits for any request that's
// giving it up, so only a later statement is sure to see what that one remembered.
pub fn carry_on(secretary: Secretary, edit tx: Tx, event_id: Int) {
  round = meets.find_event(edit tx, event_id)
  last_revision = tx.one<Int>("""
    select revision from {access.last_revisions(secretary)}
    where meet_id = {round.meet_id} and name = {round.name}
    """)
    else return

  locked_field.update(edit tx, event_id, User.of_secretary(secretary), (field, actor) => {
    field.carry_on(actor, last_revision)
  })
}
