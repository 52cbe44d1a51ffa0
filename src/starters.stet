// Reads who's in each of an event's heats, for the secretary and for the public pages.
import json { Json }
import sql { Row }
import server/db { Tx }
import server/http
import server/verbs { Verbs }
import ./access { Secretary }
import ./finishes { Outcome }
import ./marks { Mark }
import ./meets { Event }
import ./qualifying { Qualified }

pub fn add_routes(edit router: http.Router<Text>) {
  router.query("GET /events/:id/heats", show_heats)
}

pub data Lane is Row {
  lane: Int,
  seed: Int,
  athlete_id: Int,
  athlete: Text,
  club: Text,
  mark: Mark,
  result: Outcome?,
  place: Int?,
  qualified: Qualified?,
}

pub Lane is Json { writes_null = true }

pub data Heat is Json { heat: Int, lanes: List<Lane> }
data HeatList is Json { event: Event, heats: List<Heat> }

fn show_heats(secretary: Secretary, edit tx: Tx, id: Int) -> HeatList {
  event = meets.find_event(edit tx, id)
  HeatList { event, heats: read_heats(edit tx, access.all_starters(secretary), id) }
}

data Starter is Row { heat: Int, lane: Lane }

pub fn read_heats(edit tx: Tx, visible: sql.Rows<access.Starter>, event_id: Int) -> List<Heat> {
  rows = tx.all<Starter>("""
    select heat, lane, seed, athlete_id, athlete, club, mark, result, place, qualified from {visible}
    where event_id = {event_id} order by heat, lane
    """)
  rows
    .chunks_by(row => row.heat)
    .map(run => Heat { heat: run[0].heat, lanes: run.map(row => row.lane) })
}

pub fn names_on_sheet(edit tx: Tx, secretary: Secretary, event_id: Int) -> Map<Int, Text> {
  lanes = read_heats(edit tx, access.all_starters(secretary), event_id).flat_map(heat => heat.lanes)
  Map.of(lanes, lane => (lane.athlete_id, copy lane.athlete))
}
