// The clubs, which the secretary adds.
import error
import json { Json }
import sql { Row }
import server/db { Page, Tx }
import server/http { Created, SignedIn }
import server/owned
import server/row_ids { Id }
import server/verbs { Verbs }
import ./access { Clubs, Secretary }
import ./names { Name }

pub fn add_routes(edit router: http.Router<Text>) {
  router.read("GET /clubs", list_clubs)
  router.change("POST /clubs", add_club)
}

data Club is Json, Row { id: Id<Clubs>, name: Text }
data NewClub is Json { name: Name }

fn list_clubs(_: SignedIn<Text>, paging: owned.Wanted<500>) -> Page<Club> {
  db.page<Club>(access.clubs(), "name", paging.page())
}

fn add_club(secretary: Secretary, edit tx: Tx, new: NewClub) -> Created<Club> {
  added = tx.execute_one<Club>("""
    insert into {access.editable_clubs(secretary)} (name) values ({new.name})
    on conflict (name) do nothing returning *
    """)
  Created(added else fail error.conflict("A club has that name.", code: "name_taken"))
}
