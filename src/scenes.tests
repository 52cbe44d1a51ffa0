// The steps that the tests of the whole server share. Each test file that uses them also gives the
// server an empty database password, since the test database accepts any client.
import json { Json }
import markup
import sql
import server/db { Schema }
import server/scenarios { Reply, TestClient, anonymous, as_user }
import server/test_db
import ./database
import ./main

pub fn password_of(name: Str) -> Text { "the password of {name}" }

pub const test_settings: [Str] = ["SECRETARY_PASSWORD=the password of secretary"]

// Runs the real server, on a simulated network and clock, beside a database that starts with just
// the rows that `inserts` add.
pub fn with_rows(inserts: [Sql], scene: fn()) {
  test_db.run(
    main.main,
    database.Migrations.steps,
    settings: test_settings,
    inserts: inserts,
    scene,
  )
}

pub fn with_server(scene: fn()) { with_rows([], scene) }

pub fn log_in(name: Str, password: Str) -> Reply {
  anonymous().post("/session", json.object().put("name", name).put("password", password).finish())
}

pub fn signed_in(name: Str) -> TestClient {
  as_user(name).with_login(log_in(name, password_of(name)), token_at: "token")
}

pub fn named(name: Str) -> Text { json.object().put("name", name).finish() }

pub fn new_coach(name: Str, club_id: Int) -> Text {
  json.object()
    .put("name", name)
    .put("password", password_of(name))
    .put("club_id", club_id)
    .finish()
}

// Adds a club and its coach, and signs the coach in.
pub fn add_coach(secretary: TestClient, name: Str) -> TestClient {
  club_id = secretary.post("/clubs", named("{name}'s club")).int_at("id")
  expect secretary.post("/coaches", new_coach(name, club_id)).status() == 201
  signed_in(name)
}

pub fn meet_body(name: Str, day: Str) -> Text {
  json.object().put("name", name).put("day", day).finish()
}

pub fn details(name: Str, lanes: Int = 8) -> Text {
  json.object().put("name", name).put("lanes", lanes).finish()
}

// Adds a meet with one event, and returns the event's path.
pub fn add_event(secretary: TestClient, lanes: Int = 8) -> Text {
  meet = secretary.post("/meets", meet_body("County Open", "2027-03-06")).int_at("id")
  path_of(secretary.post("/meets/{meet}/events", details("100 m", lanes)))
}

// Adds another event to a meet, and returns its path.
pub fn add_to_meet(secretary: TestClient, name: Str, meet: Int = 1) -> Text {
  path_of(secretary.post("/meets/{meet}/events", named(name)))
}

// The path of the event that a request has just made.
pub fn path_of(added: Reply) -> Text {
  expect added.status() == 201
  "/events/{added.int_at("id")}"
}

// Takes an event through steps such as "seed" and "publish", each of which has to be accepted.
pub fn take_steps(secretary: TestClient, event: Str, steps: [Text]) {
  for step in steps {
    expect outcome_of(secretary.post("{event}/{step}", "")) == "200"
  }
}

// A conflict has to say which it is, so it's known by its code, and any other reply by its status.
pub fn outcome_of(reply: Reply) -> Text {
  if reply.status() == 409 { reply.text_at("code") } else { "{reply.status()}" }
}

pub fn is_conflict(reply: Reply, code: Str) -> Bool { outcome_of(reply) == code }

pub fn confirming(is_confirmed: Bool) -> Text {
  if is_confirmed { "?confirm=true" } else { "" }
}

pub fn mark(text: Str) -> Text { json.object().put("mark", text).finish() }

// Adds an athlete and enters them. Returns their entry's path.
pub fn enter(coach: TestClient, event: Str, name: Str, time: Str) -> Text {
  entry = "{event}/entries/{coach.post("/athletes", named(name)).int_at("id")}"
  expect coach.put(entry, mark(time)).status() == 204
  entry
}

data SentLine is Json { athlete_id: Int, result: Text }

// Makes a request's body from each athlete's id and result, in finishing order.
pub fn results_of(lines: [(Int, Str)]) -> Text {
  sent = lines.map(((athlete_id, result)) => SentLine { athlete_id, result })
  json.object().put("results", sent).finish()
}

pub data ShownLane is Json {
  lane: Int,
  seed: Int,
  athlete_id: Int,
  athlete: Text,
  club: Text,
  mark: Text,
  result: Text?,
  place: Int?,
  qualified: Text?,
}

pub data ShownHeat is Json { heat: Int, lanes: List<ShownLane> }
pub data ShownHeats is Json { heats: List<ShownHeat> }

pub fn heats_of(secretary: TestClient, event: Str) -> List<ShownHeat> {
  json.decode<ShownHeats>(secretary.get("{event}/heats").body).heats
}

// Each heat's athletes in seed order, as in "A D E | B C".
pub fn line_up(secretary: TestClient, event: Str) -> Text {
  heats_of(secretary, event)
    .map(heat => heat.lanes.sorted_by(lane => lane.seed).map(lane => lane.athlete).join(" "))
    .join(" | ")
}

// Enters athletes named A, B, C and so on, slowest first, where A is the fastest. Returns their
// entries' paths in the order of their names.
pub fn enter_field(coach: TestClient, event: Str, size: Int) -> List<Text> {
  List
    .filled_by(size, at => size - 1 - at)
    .map(rank => enter(coach, event, "{Char(u8(65 + rank))}", "{58 + rank}.50"))
    .reversed()
}

// Fails unless the public sheet has each athlete's whole line, in the heat and the lane drawn.
pub fn expect_sheet_to_match(secretary: TestClient, event: Str) {
  tables = anonymous().get("{event}/sheet").body.split_text("<table>").map(part => copy part)
  heats = heats_of(secretary, event)
  expect tables.size == heats.size + 1
  for heat in heats {
    shown = tables[heat.heat]
    expect shown.contains("Heat {heat.heat} of {heats.size}")
    expect shown.count(`<td class="mark">`) == heat.lanes.size
    for lane in heat.lanes {
      row: Html = """
        <tr><th scope="row">{lane.lane}</th><td>{lane.athlete}</td><td>{lane.club}</td><td class="mark">{lane.mark}</td><td class="seed">{lane.seed}</td></tr>
        """
      expect shown.contains(row.text())
    }
  }
}
