// The entries that the secretary is asked about before a first round is seeded, on the real server.
import keys { FakeKeys }
import sql
import server/scenarios { Reply, TestClient }
import ./scenes {
  add_coach, add_event, confirming, enter, heats_of, is_conflict, line_up, mark, named, path_of,
  results_of, signed_in, take_steps, with_rows, with_server,
}
import ./sprint { finished_sprint, heat_1, next_round }

with scenarios
with Keys, KeyChecks = FakeKeys.with_keys([("DATABASE_URL", "".bytes)])

fn try_seeding(caller: TestClient, event: Str, is_confirmed: Bool = false) -> Reply {
  caller.post("{event}/seed{confirming(is_confirmed)}", "")
}

// Enters athletes named A, B, C and so on with these marks, and returns their entries' paths.
fn enter_marks(coach: TestClient, event: Str, marks: Str) -> List<Text> {
  times = marks.words().list()
  List.filled_by(times.size, at => enter(coach, event, "{Char(u8(65 + at))}", times[at]))
}

// One field of each entry in one of a refusal's lists.
fn listed(refusal: Reply, list: Str, part: Str) -> Text {
  expect is_conflict(refusal, "doubtful")
  List
    .filled_by(refusal.int_at("{list}.size"), at => refusal.text_at("{list}.{at}.{part}"))
    .join(" ")
}

// ## Odd marks

test "a mistyped mark is found at seeding, while its coach can still put it right" {
  with_server(() => {
    secretary = signed_in("secretary")
    (ann, event) = (add_coach(secretary, "ann"), add_event(secretary))
    entries = enter_marks(ann, event, "2:20.00 2:30.00 2:40.00 2.45 NT")
    before = secretary.get("{event}/entries")

    refusal = try_seeding(secretary, event)
    expect listed(refusal, "odd_marks", "mark") == "2.45"
    expect refusal.json_at("odd_marks.0") == before.json_at("entries.3")
    expect refusal.json_at("same_names") == "[]"
    for is_confirmed in [false, true] {
      expect try_seeding(ann, event, is_confirmed).status() == 403
    }

    expect secretary.get("{event}/entries").body == before.body
    expect heats_of(secretary, event).is_empty()

    expect ann.put(entries[3], mark("2:45")).status() == 204
    expect try_seeding(secretary, event).status() == 200
      and line_up(secretary, event) == "A B C D E"
  })
}

test "a mark is odd only once it's under half, or over twice, the slower middle time" {
  (marks, odd): (Text, Text) = each(
    ("6.00 12.00 24.00", ""),
    ("NT NT NT", ""),
    ("12.00", ""),
    ("12.00 NT NT NT", ""),
    ("5.99 12.00 24.01", "5.99 24.01"),
    ("10.00 20.01", "10.00"),
    ("6.00 12.01 12.01", "6.00"),
    ("0.01 999:59.99", "0.01"),
  )
  with_server(() => {
    secretary = signed_in("secretary")
    (ann, event) = (add_coach(secretary, "ann"), add_event(secretary))
    _ = enter_marks(ann, event, marks)
    if odd != "" {
      expect listed(try_seeding(secretary, event), "odd_marks", "mark") == odd
    }

    expect try_seeding(secretary, event, is_confirmed: odd != "").status() == 200
    drawn = heats_of(secretary, event)[0].lanes.sorted_by(lane => lane.seed)
    expect drawn.map(lane => lane.mark).join(" ") == marks
  })
}

test "a confirmed mark doesn't hold up a scratch, but is asked about again after a reopening" {
  with_server(() => {
    secretary = signed_in("secretary")
    (ann, event) = (add_coach(secretary, "ann"), add_event(secretary))
    entries = enter_marks(ann, event, "2.45 2:20.00 2:30.00 2:40.00")
    expect try_seeding(secretary, event, is_confirmed: true).status() == 200
    expect is_conflict(try_seeding(secretary, event), "seeded")
    expect ann.delete(entries[3]).status() == 204 and line_up(secretary, event) == "A B C"

    take_steps(secretary, event, ["reopen"])
    expect listed(try_seeding(secretary, event), "odd_marks", "mark") == "2.45"
  })
}

test "a later round isn't checked for odd marks" {
  with_server(() => {
    first = finished_sprint()
    expect first.send_heat(1, heat_1.replace("11.00", "1.10")).status() == 200
    final = first.published_final()
    final.take_steps(["reopen"])
    expect try_seeding(final.secretary, final.event).status() == 200
  })
}

// ## Same names

test "a club's athlete who's listed twice is found at seeding, and the spare is scratched" {
  with_server(() => {
    secretary = signed_in("secretary")
    (ann, bo, event) =
      (add_coach(secretary, "ann"), add_coach(secretary, "bo"), add_event(secretary))
    (_, spare) = (enter(ann, event, "Zoe Budd", "58.42"), enter(ann, event, "Zoe Budd", "58.42"))
    _ = enter(bo, event, "Zoe Budd", "59.00")

    refusal = try_seeding(secretary, event)
    expect is_conflict(refusal, "doubtful") and refusal.json_at("odd_marks") == "[]"
    expect refusal.json_at("same_names")
      == `[{"athlete_id":1,"athlete":"Zoe Budd","club":"ann's club","mark":"58.42"},`
        + `{"athlete_id":2,"athlete":"Zoe Budd","club":"ann's club","mark":"58.42"}]`
    expect ann.delete(spare).status() == 204 and try_seeding(secretary, event).status() == 200
  })
}

test "clubmates who really share a name are confirmed once, and go on to a final" {
  with_server(() => {
    secretary = signed_in("secretary")
    (ann, bo, event) =
      (add_coach(secretary, "ann"), add_coach(secretary, "bo"), add_event(secretary))
    for _ in 0..2 { _ = enter(ann, event, "Zoe Budd", "58.42") }
    rival = enter(bo, event, "Zoe Budd", "59.00")
    expect try_seeding(secretary, event, is_confirmed: true).status() == 200
    expect line_up(secretary, event) == "Zoe Budd Zoe Budd Zoe Budd"
    expect bo.delete(rival).status() == 204

    take_steps(secretary, event, ["publish", "start"])
    results = results_of([(1, "58.00"), (2, "58.10")])
    expect secretary.put("{event}/results/1", results).status() == 200
    final = path_of(secretary.post("{event}/advance", next_round("Final", 2, 3)))
    take_steps(secretary, final, ["reopen", "seed"])
    expect line_up(secretary, final) == "Zoe Budd Zoe Budd"
  })
}

test "names are compared exactly, as they are now, and one entry can be in both lists" {
  with_server(() => {
    secretary = signed_in("secretary")
    (ann, event) = (add_coach(secretary, "ann"), add_event(secretary))
    for (name, time) in [
      ("Zoe", "5.84"),
      ("Zoe", "NT"),
      ("zoe", "58.00"),
      ("Zoë", "59.00"),
      ("Mia", "60.00"),
    ] {
      _ = enter(ann, event, name, time)
    }

    // An athlete who isn't entered doesn't count.
    expect ann.post("/athletes", named("Mia")).status() == 201
    refusal = try_seeding(secretary, event)
    expect listed(refusal, "same_names", "mark") == "5.84 NT"
    expect listed(refusal, "odd_marks", "mark") == "5.84"

    expect ann.put("/athletes/3", named("Zoe")).status() == 200
    expect listed(try_seeding(secretary, event), "same_names", "mark") == "5.84 NT 58.00"
  })
}

// Every entry has the same name, and the first has an odd mark.
const overfull: [Sql] = [
  "insert into meet (name, day) values ('County Open', '2027-03-06')",
  "insert into event (meet_id, name, lanes) values (1, '100 m', 8)",
  "insert into club (name) select 'Club ' || n from generate_series(1, 7) n",
  "insert into athlete (club_id, name) select n % 7 + 1, 'Zoe' from generate_series(1, 1001) n",
  "insert into entry select 1, id, club_id, case when id = 1 then '1.20' else '12.00' end from athlete",
]

test "an overfull event is refused as that, whatever its entries are" {
  with_rows(overfull, () => {
    secretary = signed_in("secretary")
    for is_confirmed in [false, true] {
      expect is_conflict(try_seeding(secretary, "/events/1", is_confirmed), "event_full")
    }

    expect secretary.delete("/events/1/entries/1001").status() == 204
    refusal = try_seeding(secretary, "/events/1")
    expect refusal.int_at("odd_marks.size") == 1 and refusal.int_at("same_names.size") == 1000
  })
}
