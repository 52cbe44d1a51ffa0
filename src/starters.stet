// Reads who's in each of an event's heats, for the secretary and for the public pages.
import json { Json }
import sql
import server/db { Tx }
import server/http
import server/verbs { Verbs }
import ./access { Lane, Secretary, Starter }
import ./meets { Event }

pub fn add_routes(edit router: http.Router<Text>) {
  router.query("GET /events/:id/heats", show_heats)
}

pub data Heat is Json { heat: Int, lanes: List<Lane> }
data HeatList is Json { event: Event, heats: List<Heat> }

fn show_heats(secretary: Secretary, edit tx: Tx, id: Int) -> HeatList {
  event = meets.find_event(edit tx, id)
  HeatList { event, heats: read_heats(edit tx, access.all_starters(secretary), id) }
}

pub fn read_heats(edit tx: Tx, visible: sql.Rows<Starter>, event_id: Int) -> List<Heat> {
  rows = tx.all<Starter>("select * from {visible} where event_id = {event_id} order by heat, lane")
  rows
    .chunks_by(row => row.heat)
    .map(run => Heat { heat: run[0].heat, lanes: run.map(row => row.lane) })
}

pub fn names_on_sheet(edit tx: Tx, secretary: Secretary, event_id: Int) -> Map<Int, Text> {
  lanes = read_heats(edit tx, access.all_starters(secretary), event_id).flat_map(heat => heat.lanes)
  Map.of(lanes, lane => (lane.athlete_id, copy lane.athlete))
}
