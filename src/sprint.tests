// The sprint that the tests of results and later rounds begin with, and what they can do to any of
// its rounds. Its first round has athletes A1 to A6 in heat 1 and B1 to B6 in heat 2. Ann coaches
// the odd numbers, and Bo the even ones.
import json
import server/scenarios { Reply, TestClient, anonymous }
import ./scenes {
  add_coach, add_event, confirming, details, enter, heats_of, mark, path_of, results_of, signed_in,
  take_steps,
}

pub const heat_1 = "A1 11.00, A2 11.10, A3 11.20, A4 11.30, A5 11.40, A6 11.50"
pub const heat_2 = "B1 11.45, B2 11.60, B3 11.70, B4 11.80, B5 DNF, B6 DQ"

// Who goes through from those heats, with two by place and three by time.
pub const first_qualifiers = "A1 Q, A2 Q, A3 q, A4 q, A5 q, B1 Q, B2 Q"

// The order of their season marks, which isn't the order that they finish in.
const seed_order: [Str] = ["A6", "B6", "B5", "A5", "A4", "B4", "B3", "A3", "A2", "B2", "B1", "A1"]

pub fn id_of(name: Str) -> Int { (seed_order.find(name) else panic("that's an athlete")) + 1 }

// One round, and the people who have a part in it.
pub data Round { secretary: TestClient, ann: TestClient, bo: TestClient, event: Text }

// Returns a first round that nobody has entered yet.
pub fn open_round(lanes: Int = 8) -> Round {
  secretary = signed_in("secretary")
  (ann, bo) = (add_coach(secretary, "ann"), add_coach(secretary, "bo"))
  event = add_event(secretary, lanes)
  Round { secretary, ann, bo, event }
}

// Returns the sprint's first round, which is started at revision 1.
pub fn started_sprint() -> Round {
  first = open_round()
  for at, name in seed_order {
    _ = enter(first.coach_of(name), first.event, name, "12.{at.zero_pad(2)}")
  }

  first.take_steps(["seed", "publish", "start"])
  first
}

fn Round.coach_of(self, name: Str) -> TestClient {
  if name[1] % 2 == 1 { @ann } else { @bo }
}

// Returns the sprint's first round, with both heats' results in.
pub fn finished_sprint() -> Round {
  first = started_sprint()
  expect first.send_heat(1, heat_1).status() == 200 and first.send_heat(2, heat_2).status() == 200
  first
}

// The same people, in another event.
pub fn Round.in_event(self, event: Str) -> Round { Round { ..copy self, event } }

// The same round, where each of the secretary's requests has one idempotency key.
pub fn Round.with_key(self) -> Round {
  Round { ..copy self, secretary: @secretary.with_header("idempotency-key", "k") }
}

pub fn Round.take_steps(self, steps: [Text]) { take_steps(@secretary, @event, steps) }

// Returns the revision, which the sheet has to show too.
pub fn Round.publish(self) -> Int {
  revision = @secretary.post("{@event}/publish", "").int_at("revision")
  expect anonymous().get("{@event}/sheet").contains("Revision {revision}<")
  revision
}

// Reopens the round, gives it this name and seeds it again.
pub fn Round.rename(self, name: Str) {
  @take_steps(["reopen"])
  expect @secretary.put(@event, details(name)).status() == 200
  @take_steps(["seed"])
}

// Makes a request's body from lines such as `heat_1`.
pub fn results_body(lines: Str) -> Text {
  results_of(lines.split_text(", ").map(line => (id_of(line[..2]), line[3..])))
}

pub fn Round.send_heat(self, heat: Int, lines: Str) -> Reply {
  @secretary.put("{@event}/results/{heat}", results_body(lines))
}

// Takes another event as far as its results, with only A1 in it.
pub fn Round.run_alone(self, event: Str) -> Round {
  expect @ann.put("{event}/entries/{id_of("A1")}", mark("11.00")).status() == 204
  other = @in_event(event)
  other.take_steps(["seed", "publish", "start"])
  expect other.send_heat(1, "A1 11.00").status() == 200
  other
}

pub fn Round.clear_heat(self, heat: Int) -> Reply { @secretary.delete("{@event}/results/{heat}") }

// The results in the secretary's heats, in order of name, as in "A1 1 11.00, B5 - DNF".
pub fn Round.recorded(self) -> Text {
  heats_of(@secretary, @event)
    .flat_map(heat => heat.lanes)
    .filter_map(lane => "{lane.athlete} {lane.place.map(n => "{n}") else "-"} {try lane.result}")
    .sorted()
    .join(", ")
}

pub fn next_round(name: Str, by_place: Int, by_time: Int, prefer: [Str] = []) -> Text {
  body = json.object().put("name", name).put("by_place", by_place).put("by_time", by_time)
  if prefer.is_empty() { body.finish() } else { body.put("prefer", prefer.map(id_of)).finish() }
}

pub fn Round.advance(self, name: Str, by_place: Int, by_time: Int, prefer: [Str] = []) -> Reply {
  @secretary.post("{@event}/advance", next_round(name, by_place, by_time, prefer))
}

pub fn Round.remove_next(self, is_confirmed: Bool = false) -> Reply {
  @secretary.delete("{@event}/advance{confirming(is_confirmed)}")
}

// Advances the round, and returns the next one, which is only seeded.
pub fn Round.next(self, name: Str, by_place: Int = 2, by_time: Int = 3) -> Round {
  @in_event(path_of(@advance(name, by_place, by_time)))
}

// Advances the round, and returns the next one, which is published at its next revision.
pub fn Round.published_final(self, by_place: Int = 2, by_time: Int = 3) -> Round {
  added = @advance("Final", by_place, by_time)
  event = path_of(added)
  expect @secretary.post("{event}/publish", "").int_at("revision") == added.int_at("revision") + 1
  @in_event(event)
}

// The athlete's own coach scratches them.
pub fn Round.scratch(self, name: Str) -> Reply {
  @coach_of(name).delete("{@event}/entries/{id_of(name)}")
}

pub fn Round.call_up(self, prefer: [Str] = []) -> Reply {
  body = if prefer.is_empty() {
    json.object()
  } else {
    json.object().put("prefer", prefer.map(id_of))
  }

  @secretary.post("{@event}/reserve", body.finish())
}

pub fn Round.revision(self) -> Int { @secretary.get("{@event}/heats").int_at("event.revision") }

// The qualifiers in the secretary's heats, as in "A1 Q, A3 q". The public page has to agree.
pub fn Round.qualified(self) -> Text {
  marked = heats_of(@secretary, @event)
    .flat_map(heat => heat.lanes)
    .filter_map(lane => "{lane.athlete} {try lane.qualified}")
  shown = results_page(@event).flat_map(table => table).filter_map(row => {
    cells = row.split_text(" | ").list()
    "{try cells.get(1)} {try cells.get(4)}"
  })

  expect shown.sorted() == marked.sorted()
  marked.sorted().join(", ")
}

pub fn Round.event_names(self) -> List<Text> {
  listed = @ann.get("/meets/1/events")
  List.filled_by(listed.int_at("items.size"), at => listed.text_at("items.{at}.name"))
}

// Each table of an event's public results page, as its caption and then each row's cells.
pub fn results_page(event: Str) -> List<List<Text>> {
  page = anonymous().get("{event}/results")
  expect page.status() == 200
  page.body.split_text("<caption>").list()[1..].map(table => {
    (caption, _) = table.cut_text("</caption>")
    (_, rows) = table.cut_text("<tbody>")
    [copy caption] + (rows else "").split_text("<tr>").list()[1..].map(cells_of)
  })
}

fn cells_of(row: Str) -> Text {
  row.split('<')
    .filter_map(part => part.cut('>').1)
    .filter(text => not text.is_blank())
    .join(" | ")
    .replace("&#39;", "'")
}
