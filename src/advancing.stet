// The secretary advances an event's qualifiers to a next round, and can remove that after a
// protest.
import json { Json }
import server/db { Tx }
import server/http { Created }
import server/verbs { Verbs }
import ./access { Secretary, User }
import ./events
import ./locked_field
import ./meets { Event }
import ./names { Name }
import ./qualifying { Quota, Rule }
import ./seeding

pub fn add_routes(edit router: http.Router<Text>) {
  router.with(events.seeding_options, group => group.change("POST /events/:id/advance", advance))
  router.change("DELETE /events/:id/advance", withdraw)
}

data NextRound is Json { name: Name, by_place: Quota, by_time: Quota, prefer: List<Int> = [] }

fn advance(secretary: Secretary, edit tx: Tx, id: Int, new: NextRound) -> Created<Event> {
  luck = seeding.fresh_luck()
  user = User.of_secretary(secretary)
  rule = Rule { by_place: new.by_place, by_time: new.by_time, prefer: new.prefer }

  // This takes the event's lock, so that no other request can add a next round before this one.
  locked_field.update(edit tx, id, user, (field, actor) => field.check_advanceable(actor))
  earlier = meets.find_event(edit tx, id)
  later_id =
    meets.insert_event(secretary, edit tx, earlier.meet_id, new.name, earlier.lanes, id).id.value
  locked_field.update_rounds(edit tx, id, later_id, user, (rounds, actor) => {
    rounds.advance(actor, rule, luck)
  })

  Created(meets.find_event(edit tx, later_id))
}

fn withdraw(secretary: Secretary, edit tx: Tx, id: Int) -> Event {
  user = User.of_secretary(secretary)

  // Without the lock, another request could replace the next round once its id had been read.
  locked_field.lock(edit tx, id, user)
  if tx.one<Int>("select id from {access.events()} where previous_id = {id}") is some(later_id) {
    locked_field.update_rounds(
      edit tx,
      id,
      later_id,
      user,
      (rounds, actor) => rounds.withdraw(actor),
    )
    tx.must_change("delete from {access.editable_events(secretary)} where id = {later_id}")
  }

  meets.find_event(edit tx, id)
}
