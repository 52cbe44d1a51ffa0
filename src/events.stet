// The secretary seeds an event, and publishes its heats or reopens it. A published event is then
// started, which freezes them.
import error
import json { Json }
import server/db { Tx }
import server/http
import server/verbs { Verbs }
import ./access { Secretary, User }
import ./actors { Actor }
import ./doubts { Doubts }
import ./draws
import ./entries
import ./field { Field }
import ./lanes { LaneCount }
import ./locked_field
import ./meets { Event }
import ./names { Name }
import ./refusals { Confirmation }
import ./revisions
import ./starters

pub fn add_routes(edit router: http.Router<Text>) {
  router.with(draws.route_options, group => {
    group.with_errors(refusals.explain, routes => routes.change("POST /events/:id/seed", seed))
  })

  router.change("POST /events/:id/publish", publish)
  router.change("POST /events/:id/start", start)
  router.change("DELETE /events/:id/start", undo_start)
  router.change("POST /events/:id/reopen", reopen)
  router.change("PUT /events/:id", set_details)
  router.change("PUT /events/:id/names/:athlete_id", correct_name)
}

// Makes one of the secretary's changes, and returns the event as that leaves it.
pub fn update(
  secretary: Secretary,
  edit tx: Tx,
  id: Int,
  change: pure fn(edit Field, Actor) fails error.Error,
) -> Event {
  locked_field.update(edit tx, id, User.of_secretary(secretary), change)
  meets.find_event(edit tx, id)
}

fn seed(secretary: Secretary, edit tx: Tx, id: Int, query: Confirmation) -> Event {
  luck = draws.fresh_luck()
  user = User.of_secretary(secretary, query.confirm)

  // This takes the event's lock, so that nobody can be entered once the entries have been read.
  locked_field.update(edit tx, id, user, (field, actor) => field.check_seedable(actor))
  listed = entries.read_entries(edit tx, user, id)
  names = match meets.find_event(edit tx, id).previous_id {
    some(earlier_id) => starters.names_on_sheet(edit tx, secretary, earlier_id)
    none => Map.of(listed, entry => (entry.athlete_id, copy entry.athlete))
  }

  locked_field.update(edit tx, id, user, (field, actor) => {
    doubts.check(field, actor, names)
    field.seed(actor, names, luck)
  }) catch Doubts(found) {
    fail refusals.doubtful(found, listed)
  }

  meets.find_event(edit tx, id)
}

fn publish(secretary: Secretary, edit tx: Tx, id: Int) -> Event {
  update(secretary, edit tx, id, (field, actor) => field.publish(actor))
}

fn start(secretary: Secretary, edit tx: Tx, id: Int) -> Event {
  update(secretary, edit tx, id, (field, actor) => field.start(actor))
}

fn undo_start(secretary: Secretary, edit tx: Tx, id: Int) -> Event {
  update(secretary, edit tx, id, (field, actor) => field.undo_start(actor))
}

fn reopen(secretary: Secretary, edit tx: Tx, id: Int) -> Event {
  update(secretary, edit tx, id, (field, actor) => field.reopen(actor))
}

data EventDetails is Json { name: Name, lanes: LaneCount }

fn set_details(secretary: Secretary, edit tx: Tx, id: Int, details: EventDetails) -> Event {
  revisions.set_details(secretary, edit tx, id, details.name, details.lanes)
  meets.find_event(edit tx, id)
}

data Correction is Json { name: Name }

fn correct_name(
  secretary: Secretary,
  edit tx: Tx,
  id: Int,
  athlete_id: Int,
  new: Correction,
) -> Event {
  update(secretary, edit tx, id, (field, actor) => field.correct_name(actor, athlete_id, new.name))
}
