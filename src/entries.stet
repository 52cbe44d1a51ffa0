// Coaches enter their athletes in events, and scratch them.
import error
import json { Json }
import sql { Row }
import server/db { Tx }
import server/http
import server/verbs { Verbs }
import ./access { Coach, User }
import ./draws
import ./locked_field
import ./marks { Mark }
import ./meets

pub fn add_routes(edit router: http.Router<Text>) {
  router.query("GET /events/:id/entries", list_entries)
  router.change("PUT /events/:id/entries/:athlete_id", enter)
  router.with(draws.route_options, group => {
    group.change("DELETE /events/:id/entries/:athlete_id", scratch)
  })
}

pub data ListedEntry is Json, Row { athlete_id: Int, athlete: Text, club: Text, mark: Mark }
data EntryList is Json { event: meets.Event, entries: List<ListedEntry> }

fn list_entries(user: User, edit tx: Tx, id: Int) -> EntryList {
  event = meets.find_event(edit tx, id)
  EntryList { event, entries: read_entries(edit tx, user, id) }
}

pub fn read_entries(edit tx: Tx, user: User, event_id: Int) -> List<ListedEntry> {
  tx.all<ListedEntry>("""
    select athlete_id, athlete.name as athlete, club.name as club, mark
    from {access.visible_entries(user)}
      join {access.visible_athletes(user)} on athlete.id = entry.athlete_id
      join {access.clubs()} on club.id = entry.club_id
    where event_id = {event_id}
    order by club.name, athlete.name, athlete_id
    """)
}

data NewEntry is Json { mark: Mark }

fn enter(coach: Coach, edit tx: Tx, id: Int, athlete_id: Int, new: NewEntry) {
  _ = error.found(
    tx.one<Int>("select id from {access.own_athletes(coach)} where id = {athlete_id}")
  )
  locked_field.update(edit tx, id, User.of_coach(coach), (field, actor) => {
    field.enter(actor, athlete_id, new.mark)
  })
}

fn scratch(user: User, edit tx: Tx, id: Int, athlete_id: Int) {
  luck = draws.fresh_luck()
  locked_field.update(edit tx, id, user, (field, actor) => field.scratch(actor, athlete_id, luck))
}
