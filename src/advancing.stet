// The secretary advances an event's qualifiers to a next round, calls up reserves for it, and can
// remove it after a protest.
import error
import json { Json }
import server/db { Tx }
import server/http { Created }
import server/verbs { Verbs }
import ./access { Secretary, User }
import ./draws
import ./locked_field
import ./meets { Event }
import ./names { Name }
import ./qualifying { Quota, Rule, Tie }
import ./refusals { Confirmation }
import ./revisions
import ./rounds { Scratches }
import ./starters

pub fn add_routes(edit router: http.Router<Text>) {
  router.with_errors(refusals.explain, routes => {
    routes.with(draws.route_options, group => {
      group.change("POST /events/:id/advance", advance)
      group.change("POST /events/:id/reserve", call_up)
    })

    routes.change("DELETE /events/:id/advance", remove_round)
  })
}

data NextRound is Json { name: Name, by_place: Quota, by_time: Quota, prefer: List<Int> = [] }

fn advance(secretary: Secretary, edit tx: Tx, id: Int, new: NextRound) -> Created<Event> {
  luck = draws.fresh_luck()
  user = User.of_secretary(secretary)
  rule = Rule { by_place: new.by_place, by_time: new.by_time, prefer: new.prefer }

  // This takes the event's lock, so that no other request can add a next round before this one.
  locked_field.update(edit tx, id, user, (field, actor) => field.check_advanceable(actor))
  later_id = revisions.insert_round(secretary, edit tx, id, new.name)
  locked_field.update_rounds(edit tx, id, later_id, user, (rounds, actor) => {
    rounds.advance(actor, rule, luck)
  }) catch Tie(tie) {
    fail refusals.tie(tie, starters.names_on_sheet(edit tx, secretary, id))
  }

  Created(meets.find_event(edit tx, later_id))
}

data CallUp is Json { prefer: List<Int> = [] }

fn call_up(secretary: Secretary, edit tx: Tx, id: Int, call: CallUp) -> Event {
  luck = draws.fresh_luck()
  user = User.of_secretary(secretary)

  // An event's earlier round never changes, so this needs no lock.
  earlier_id = meets.find_event(edit tx, id).previous_id
    else fail error.conflict("Only a later round has reserves.", code: "first_round")

  locked_field.lock(edit tx, earlier_id, user)
  locked_field.update_rounds(edit tx, earlier_id, id, user, (rounds, actor) => {
    rounds.call_up(actor, call.prefer, luck)
  }) catch Tie(tie) {
    fail refusals.tie(tie, starters.names_on_sheet(edit tx, secretary, earlier_id))
  }

  meets.find_event(edit tx, id)
}

fn remove_round(secretary: Secretary, edit tx: Tx, id: Int, query: Confirmation) -> Event {
  user = User.of_secretary(secretary, query.confirm)

  // Without the lock, another request could replace the next round once its id had been read.
  locked_field.lock(edit tx, id, user)
  if tx.one<Int>("select id from {access.events()} where previous_id = {id}") is some(later_id) {
    locked_field.update_rounds(edit tx, id, later_id, user, (rounds, actor) => {
      rounds.remove_later(actor)
    }) catch Scratches(scratches) {
      fail refusals.has_scratches(scratches, starters.names_on_sheet(edit tx, secretary, id))
    }

    revisions.delete_round(secretary, edit tx, later_id)
  }

  meets.find_event(edit tx, id)
}
