// The secretary records each heat's results, once its event is started.
import json { Json }
import server/db { Tx }
import server/http
import server/verbs { Verbs }
import ./access { Secretary, User }
import ./finishes { Line }
import ./locked_field
import ./meets { Event }

pub fn add_routes(edit router: http.Router<Text>) {
  router.change("PUT /events/:id/results/:heat", record)
  router.change("DELETE /events/:id/results/:heat", clear)
}

data HeatResults is Json { results: List<Line> }

fn record(secretary: Secretary, edit tx: Tx, id: Int, heat: Int, new: HeatResults) -> Event {
  user = User.of_secretary(secretary)
  locked_field.update(edit tx, id, user, (field, actor) => {
    field.record_results(actor, heat, new.results)
  })

  meets.find_event(edit tx, id)
}

fn clear(secretary: Secretary, edit tx: Tx, id: Int, heat: Int) -> Event {
  user = User.of_secretary(secretary)
  locked_field.update(edit tx, id, user, (field, actor) => field.clear_results(actor, heat))
  meets.find_event(edit tx, id)
}
