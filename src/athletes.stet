// Each club's athletes, whom its coaches list once and then enter in any meet.
import error
import json { Json }
import sql { Row }
import server/db { Page, Tx }
import server/http { Created }
import server/owned
import server/row
import server/row_ids { Id }
import server/verbs { Verbs }
import ./access { Athletes, Coach }
import ./names { Name }

const max_athletes_per_club = 10_000

pub fn add_routes(edit router: http.Router<Text>) {
  router.query("GET /athletes", list_athletes)
  router.change("POST /athletes", add_athlete)
  router.change("PUT /athletes/:id", rename_athlete)
}

data Athlete is Json, Row { id: Id<Athletes>, name: Text }
data AthleteDetails is Json { name: Name }

fn list_athletes(coach: Coach, edit tx: Tx, paging: owned.Wanted<500>) -> Page<Athlete> {
  tx.page<Athlete>(access.own_athletes(coach), "name, id", paging.page())
}

fn add_athlete(coach: Coach, edit tx: Tx, details: AthleteDetails) -> Created<Athlete> {
  access.lock_club(edit tx, coach)
  athletes = access.own_athletes(coach)
  if row.required(tx.one<Int>("select count(*) from {athletes}")) >= max_athletes_per_club {
    fail error.conflict("A club can list {max_athletes_per_club} athletes.", code: "club_full")
  }

  Created(row.required(tx.execute_one<Athlete>("""
    insert into {athletes} (club_id, name) values ({coach.club_id}, {details.name}) returning *
    """)))
}

fn rename_athlete(coach: Coach, edit tx: Tx, id: Int, details: AthleteDetails) -> Athlete {
  error.found(tx.execute_one<Athlete>("""
    update {access.own_athletes(coach)} set name = {details.name} where id = {id} returning *
    """))
}
