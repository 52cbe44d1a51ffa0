// The secretary records each heat's results, once its event is started.
import json { Json }
import server/db { Tx }
import server/http
import server/verbs { Verbs }
import ./access { Secretary }
import ./events
import ./finishes { Line }
import ./meets { Event }

pub fn add_routes(edit router: http.Router<Text>) {
  router.change("PUT /events/:id/results/:heat", record)
  router.change("DELETE /events/:id/results/:heat", clear)
}

data HeatResults is Json { results: List<Line> }

fn record(secretary: Secretary, edit tx: Tx, id: Int, heat: Int, new: HeatResults) -> Event {
  events.update(secretary, edit tx, id, (field, actor) => {
    field.record_results(actor, heat, new.results)
  })
}

fn clear(secretary: Secretary, edit tx: Tx, id: Int, heat: Int) -> Event {
  events.update(secretary, edit tx, id, (field, actor) => field.clear_results(actor, heat))
}
