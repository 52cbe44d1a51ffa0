// The public pages: the meets, each one's published events, and each event's heat sheet and
// results.
import error
import markup
import server/db { Tx }
import server/http { Anyone, Response }
import server/page
import server/verbs { Verbs }
import ./access
import ./meets { Event, Meet }
import ./starters { Heat }

const style: Html = embed "style.html"

pub fn add_routes(edit router: http.Router<Text>) {
  router.with_errors(explain_missing_sheet, pages => {
    pages.query("GET /", show_meets)
    pages.query("GET /meets/:id/sheets", show_meet)
    pages.query("GET /events/:id/sheet", show_sheet)
  })

  router.with_errors(explain_missing_results, pages => {
    pages.query("GET /events/:id/results", show_results)
  })
}

fn explain_missing_sheet(_: http.Request, failure: error.Error) -> Response {
  explain_missing(failure, "No heat sheet is published here at the moment.")
}

fn explain_missing_results(_: http.Request, failure: error.Error) -> Response {
  explain_missing(failure, "No results are in here at the moment.")
}

// A spectator may follow a link to a page that has since been taken down.
fn explain_missing(failure: error.Error, explanation: Str) -> Response {
  if failure.status != 404 { fail failure }
  respond(
    "Not published",
    """
      <p><a href="/">All meets</a></p>
      <h1>Not published</h1>
      <p>{explanation}</p>
      """,
    status: 404,
  )
}

fn show_meets(_: Anyone, edit tx: Tx) -> Response {
  shown = tx.all<Meet>("select * from {access.published_meets()} order by day desc, id desc")
  var items = List<Html>()
  for meet in shown {
    items.push("""
      <li><a href="/meets/{meet.id}/sheets">{meet.name}</a> <span class="quiet">{meet.day}</span></li>
      """)
  }

  list: Html = if shown.is_empty() {
    "<p>None has been published yet.</p>"
  } else {
    "<ul>{items}</ul>"
  }

  respond("Heat sheets", "<h1>Heat sheets</h1>{list}")
}

fn show_meet(_: Anyone, edit tx: Tx, id: Int) -> Response {
  meet = error.found(tx.find<Meet>(access.published_meets(), id))
  with_results =
    Set.of(tx.all<Int>("select id from {access.events_with_results()} where meet_id = {id}"))
  var items = List<Html>()
  for event in tx.all<Event>(
    "select * from {access.published_events()} where meet_id = {id} order by id"
  ) {
    results: Html = if with_results.has(event.id.value) {
      " · <a href=\"/events/{event.id}/results\">Results</a>"
    } else {
      ""
    }

    items.push("""
      <li><a href="/events/{event.id}/sheet">{event.name}</a> <span class="quiet">Revision {event.revision}</span>{results}</li>
      """)
  }

  respond(meet.name, """
    <p><a href="/">All meets</a></p>
    <h1>{meet.name}</h1>
    <p>{meet.day}</p>
    <ul>{items}</ul>
    """)
}

fn show_sheet(_: Anyone, edit tx: Tx, id: Int) -> Response {
  event = error.found(tx.find<Event>(access.published_events(), id))
  meet = error.found(tx.find<Meet>(access.published_meets(), event.meet_id))
  heats = starters.read_heats(edit tx, access.published_starters(), id)
  athletes = heats.sum(heat => heat.lanes.size)
  tables = heats.map(heat => heat_table(heat, heats.size, event.lanes))
  respond(
    "{event.name}, {meet.name}",
    """
      <p><a href="/meets/{meet.id}/sheets">{meet.name}</a> · {meet.day}</p>
      <h1>{event.name}</h1>
      <p>{athletes.with_noun("athlete", "athletes")} in {heats.size.with_noun("heat", "heats")} · Revision {event.revision}</p>
      {tables}
      """,
  )
}

// Empty lanes are listed too, so that a starter can check the sheet against the track.
fn heat_table(heat: Heat, heat_count: Int, lane_count: Int) -> Html {
  var rows = List<Html>()
  for lane in 1..=lane_count {
    cells: Html = match heat.lanes.first_where(taken => taken.lane == lane) {
      some(taken) => """
        <td>{taken.athlete}</td><td>{taken.club}</td><td class="mark">{taken.mark}</td><td class="seed">{taken.seed}</td>
        """
      none => `<td colspan="4" class="quiet">—</td>`
    }

    rows.push("""
      <tr><th scope="row">{lane}</th>{cells}</tr>
      """)
  }

  """
    <table>
    <caption>Heat {heat.heat} of {heat_count}</caption>
    <thead><tr><th class="lane">Lane</th><th>Athlete</th><th>Club</th><th class="mark">Mark</th><th class="seed">Seed</th></tr></thead>
    <tbody>{rows}</tbody>
    </table>
    """
}

fn show_results(_: Anyone, edit tx: Tx, id: Int) -> Response {
  event = error.found(tx.find<Event>(access.events_with_results(), id))
  meet = error.found(tx.find<Meet>(access.published_meets(), event.meet_id))
  heats = starters.read_heats(edit tx, access.published_starters(), id)
  tables = heats
    .filter(heat => heat.lanes.any(lane => lane.result is not none))
    .map(heat => results_table(heat, heats.size))
  respond(
    "{event.name} results, {meet.name}",
    """
      <p><a href="/meets/{meet.id}/sheets">{meet.name}</a> · {meet.day}</p>
      <h1>{event.name}</h1>
      <p>Results</p>
      {tables}
      """,
  )
}

// Those who have no place come last, and stay in lane order.
fn results_table(heat: Heat, heat_count: Int) -> Html {
  var rows = List<Html>()
  for lane in heat.lanes.sorted_by(lane => lane.place else Int.max_value()) {
    place = lane.place.map(number => "{number}") else ""
    result = lane.result else panic("a heat's results are for all of its athletes")
    letter = lane.qualified?.letter else ""
    rows.push("""
      <tr><th scope="row">{place}</th><td>{lane.athlete}</td><td>{lane.club}</td><td class="mark">{result}</td><td>{letter}</td></tr>
      """)
  }

  """
    <table>
    <caption>Heat {heat.heat} of {heat_count}</caption>
    <thead><tr><th class="place">Place</th><th>Athlete</th><th>Club</th><th class="mark">Result</th><th class="qualified" aria-label="Qualified"></th></tr></thead>
    <tbody>{rows}</tbody>
    </table>
    """
}

// A scratch can change a sheet at any moment, so no cache may show one without asking again.
fn respond(title: Str, content: Html, status: u16 = 200) -> Response {
  document: Html = """
    <!doctype html>
    <html lang="en">
    <head>
    <meta charset="utf-8">
    <meta name="viewport" content="width=device-width, initial-scale=1">
    <title>{title}</title>
    {style}
    </head>
    <body>{content}</body>
    </html>
    """
  page.html(status, document).header("cache-control", "no-cache")
}
