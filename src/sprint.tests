// The event that the tests of results and later rounds begin with. It's started, at revision 1,
// with athletes A1 to A6 in heat 1 and B1 to B6 in heat 2. Ann coaches the odd numbers, and Bo the
// even ones.
import json
import server/scenarios { Reply, TestClient, anonymous }
import ./scenes {
  add_coach, add_event, confirming, enter, heats_of, mark, results_of, signed_in, take_steps,
}

pub const heat_1 = "A1 11.00, A2 11.10, A3 11.20, A4 11.30, A5 11.40, A6 11.50"
pub const heat_2 = "B1 11.45, B2 11.60, B3 11.70, B4 11.80, B5 DNF, B6 DQ"

// The order of their season marks, which isn't the order that they finish in.
const seed_order: [Str] = ["A6", "B6", "B5", "A5", "A4", "B4", "B3", "A3", "A2", "B2", "B1", "A1"]

pub fn id_of(name: Str) -> Int { (seed_order.find(name) else panic("that's an athlete")) + 1 }

pub data Sprint { secretary: TestClient, ann: TestClient, bo: TestClient, event: Text }

pub fn Sprint.new() -> Sprint {
  secretary = signed_in("secretary")
  (ann, bo) = (add_coach(secretary, "ann"), add_coach(secretary, "bo"))
  event = add_event(secretary)
  for at, name in seed_order {
    coach = if name[1] % 2 == 1 { ann } else { bo }
    _ = enter(coach, event, name, "12.{at.zero_pad(2)}")
  }

  take_steps(secretary, event, ["seed", "publish", "start"])

  Sprint { secretary, ann, bo, event }
}

// Has both heats' results in.
pub fn Sprint.finished() -> Sprint {
  sprint = Sprint()
  expect sprint.send_heat(1, heat_1).status() == 200 and sprint.send_heat(2, heat_2).status() == 200
  sprint
}

// Makes a request's body from lines such as `heat_1`.
pub fn results_body(lines: Str) -> Text {
  results_of(lines.split_text(", ").map(line => (id_of(line[..2]), line[3..])))
}

pub fn Sprint.send_heat(self, heat: Int, lines: Str) -> Reply {
  @secretary.put("{@event}/results/{heat}", results_body(lines))
}

// Takes another event as far as its results, with only A1 in it.
pub fn Sprint.run_alone(self, event: Str) -> Sprint {
  expect @ann.put("{event}/entries/{id_of("A1")}", mark("11.00")).status() == 204
  take_steps(@secretary, event, ["seed", "publish", "start"])

  other = Sprint { ..copy self, event }
  expect other.send_heat(1, "A1 11.00").status() == 200
  other
}

pub fn Sprint.clear_heat(self, heat: Int) -> Reply { @secretary.delete("{@event}/results/{heat}") }

// The results in the secretary's heats, in order of name, as in "A1 1 11.00, B5 - DNF".
pub fn Sprint.recorded(self) -> Text {
  heats_of(@secretary, @event)
    .flat_map(heat => heat.lanes)
    .filter_map(lane => "{lane.athlete} {lane.place.map(n => "{n}") else "-"} {try lane.result}")
    .sorted()
    .join(", ")
}

pub fn next_round(name: Str, by_place: Int, by_time: Int, prefer: [Str] = []) -> Text {
  body = json.object().put("name", name).put("by_place", by_place).put("by_time", by_time)
  if prefer.is_empty() { body.finish() } else { body.put("prefer", prefer.map(id_of)).finish() }
}

pub fn Sprint.advance(self, name: Str, by_place: Int, by_time: Int, prefer: [Str] = []) -> Reply {
  @secretary.post("{@event}/advance", next_round(name, by_place, by_time, prefer))
}

pub fn Sprint.remove_next(self, is_confirmed: Bool = false) -> Reply {
  @secretary.delete("{@event}/advance{confirming(is_confirmed)}")
}

// Advances the event, and returns its next round, which is published at its next revision.
pub fn Sprint.published_final(self, by_place: Int = 2, by_time: Int = 3) -> Sprint {
  added = @advance("Final", by_place, by_time)
  event = "/events/{added.int_at("id")}"
  expect @secretary.post("{event}/publish", "").int_at("revision") == added.int_at("revision") + 1
  Sprint { ..copy self, event }
}

// The athlete's own coach scratches them.
pub fn Sprint.scratch(self, name: Str) -> Reply {
  (if name[1] % 2 == 1 { @ann } else { @bo }).delete("{@event}/entries/{id_of(name)}")
}

pub fn Sprint.call_up(self, prefer: [Str] = []) -> Reply {
  body = if prefer.is_empty() {
    json.object()
  } else {
    json.object().put("prefer", prefer.map(id_of))
  }

  @secretary.post("{@event}/reserve", body.finish())
}

pub fn Sprint.revision(self) -> Int { @secretary.get("{@event}/heats").int_at("event.revision") }

// The qualifiers in the secretary's heats, as in "A1 Q, A3 q". The public page has to agree.
pub fn Sprint.qualified(self) -> Text {
  marked = heats_of(@secretary, @event)
    .flat_map(heat => heat.lanes)
    .filter_map(lane => "{lane.athlete} {try lane.qualified}")
  shown = results_page(@event).flat_map(table => table).filter_map(row => {
    cells = row.split_text(" | ").list()
    "{try cells.get(1)} {try cells.get(4)}"
  })

  expect shown.sorted() == marked.sorted()
  marked.sorted().join(", ")
}

pub fn Sprint.event_names(self) -> List<Text> {
  listed = @ann.get("/meets/1/events")
  List.filled_by(listed.int_at("items.size"), at => listed.text_at("items.{at}.name"))
}

// Each table of an event's public results page, as its caption and then each row's cells.
pub fn results_page(event: Str) -> List<List<Text>> {
  page = anonymous().get("{event}/results")
  expect page.status() == 200
  page.body.split_text("<caption>").list()[1..].map(table => {
    (caption, _) = table.cut_text("</caption>")
    (_, rows) = table.cut_text("<tbody>")
    [copy caption] + (rows else "").split_text("<tr>").list()[1..].map(cells_of)
  })
}

fn cells_of(row: Str) -> Text {
  row.split('<')
    .filter_map(part => part.cut('>').1)
    .filter(text => not text.is_blank())
    .join(" | ")
    .replace("&#39;", "'")
}
