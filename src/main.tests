// These tests run the real server beside an empty database, on a simulated network and clock.
import keys { FakeKeys }
import sql
import tasks
import server/access_test { Customer }
import server/scenarios { TestClient, anonymous, as_user, kill, start }
import ./scenes {
  ShownHeat, add_coach, add_event, add_to_meet, details, enter, enter_field, expect_sheet_to_match,
  heats_of, is_conflict, line_up, log_in, mark, named, new_coach, password_of, signed_in,
  take_steps, with_rows, with_server,
}

with scenarios

// The test database accepts any client, so its password is empty.
with Keys, KeyChecks = FakeKeys.with_keys([("DATABASE_URL", "".bytes)])

// ## Signing in

test "the secretary signs in with the password in the settings" {
  with_server(() => {
    expect log_in("secretary", password_of("secretary")).status() == 201
    expect log_in("Secretary", password_of("secretary")).status() == 201
    expect log_in("secretary", "a wrong guess").status() == 401
    expect log_in("nobody", password_of("secretary")).status() == 401
  })
}

test "a restart with another password replaces the secretary's" {
  with_server(() => {
    kill()
    start(["SECRETARY_PASSWORD=a different password"])
    expect log_in("secretary", password_of("secretary")).status() == 401
    expect log_in("secretary", "a different password").status() == 201
  })
}

test "a session outlasts a restart, and ends when its owner signs out" {
  with_server(() => {
    secretary = signed_in("secretary")
    kill()
    start([])
    expect secretary.get("/clubs").status() == 200 and anonymous().get("/clubs").status() == 401
    expect secretary.delete("/session").status() == 204
    expect secretary.get("/clubs").status() == 401
  })
}

test "a coach's new password ends their other sessions" {
  with_server(() => {
    secretary = signed_in("secretary")
    (ann, spare) = (add_coach(secretary, "ann"), signed_in("ann"))
    change = `{"old_password":"the password of ann","new_password":"known only to ann"}`
    expect ann.put("/password", change.replace("of ann", "of bo")).status() == 403
    expect secretary.put("/password", change.replace("of ann", "of secretary")).status() == 403

    renewed = as_user("ann").with_login(ann.put("/password", change), token_at: "token")
    expect renewed.get("/clubs").status() == 200 and spare.get("/clubs").status() == 401
    expect log_in("ann", password_of("ann")).status() == 401
    expect log_in("ann", "known only to ann").status() == 201
  })
}

// ## Clubs and coaches

test "only the secretary manages clubs and coaches" {
  with_server(() => {
    secretary = signed_in("secretary")
    ann = add_coach(secretary, "ann")
    expect ann.post("/clubs", named("Harriers")).status() == 403
    expect ann.post("/coaches", new_coach("bo", 1)).status() == 403
    expect ann.get("/coaches").status() == 403 and ann.delete("/coaches/ann").status() == 403
    expect secretary.get("/coaches").json_at("items") == `[{"name":"ann","club_id":1}]`
  })
}

test "a club or a coach needs a name of their own" {
  with_server(() => {
    secretary = signed_in("secretary")
    _ = add_coach(secretary, "ann")
    expect is_conflict(secretary.post("/clubs", named("ann's club")), "name_taken")
    for name in ["", " Harriers", "a\nb"] {
      expect secretary.post("/clubs", named(name)).status() == 400
    }

    for name in ["ann", "secretary"] {
      expect is_conflict(secretary.post("/coaches", new_coach(name, 1)), "name_taken")
    }

    for name in ["", "Bo", "..", "key:1"] {
      expect secretary.post("/coaches", new_coach(name, 1)).status() == 400
    }

    expect secretary.post("/coaches", new_coach("bo", 99)).status() == 404
  })
}

test "a removed coach stays signed out, even if their name is used again" {
  with_server(() => {
    secretary = signed_in("secretary")
    (ann, spare) = (add_coach(secretary, "ann"), signed_in("ann"))
    expect secretary.delete("/coaches/secretary").status() == 404
    expect secretary.delete("/coaches/ann").status() == 204
    expect ann.get("/clubs").status() == 401
    expect secretary.post("/coaches", new_coach("ann", 1)).status() == 201
    expect spare.get("/clubs").status() == 401
  })
}

// ## Athletes

test "a coach sees and renames only their own club's athletes" {
  with_server(() => {
    secretary = signed_in("secretary")
    (ann, bo) = (add_coach(secretary, "ann"), add_coach(secretary, "bo"))
    id = ann.post("/athletes", named("Zoe Bud")).int_at("id")
    expect ann.put("/athletes/{id}", named("Zoë Budd")).status() == 200
    expect bo.put("/athletes/{id}", named("Someone Else")).status() == 404
    expect bo.get("/athletes").int_at("items.size") == 0
    expect secretary.post("/athletes", named("No Club")).status() == 403

    // A club's coaches share its athletes.
    expect secretary.post("/coaches", new_coach("cy", 1)).status() == 201
    expect signed_in("cy").get("/athletes").text_at("items.0.name") == "Zoë Budd"
  })
}

// ## Meets and events

test "the secretary adds meets and events, and coaches see them" {
  with_server(() => {
    secretary = signed_in("secretary")
    ann = add_coach(secretary, "ann")
    _ = add_event(secretary, 6)
    expect secretary.post("/meets/1/events", named("200 m")).int_at("lanes") == 8
    expect ann.get("/meets").text_at("items.0.day") == "2027-03-06"
    expect ann.get("/meets/1/events").int_at("items.0.lanes") == 6
    expect ann.get("/meets/2/events").status() == 404

    expect ann.post("/meets", `{"name":"Ann's Open","day":"2027-03-06"}`).status() == 403
    expect ann.post("/meets/1/events", named("400 m")).status() == 403
    expect is_conflict(secretary.post("/meets/1/events", named("100 m")), "name_taken")
    expect secretary.post("/meets/2/events", named("100 m")).status() == 404
    expect secretary.post("/meets/1/events", details("400 m", 0)).status() == 400
    expect secretary.post("/meets/1/events", details("400 m", 21)).status() == 400
  })
}

// ## Entries

test "a coach enters a mark, corrects it and scratches it" {
  with_server(() => {
    secretary = signed_in("secretary")
    (ann, event) = (add_coach(secretary, "ann"), add_event(secretary))
    entry = enter(ann, event, "Zoe", "12.4")
    expect ann.get("{event}/entries").text_at("entries.0.mark") == "12.40"

    expect ann.put(entry, mark("12.31")).status() == 204
    for bad in [mark("fast"), mark("12.345"), "\{}"] { expect ann.put(entry, bad).status() == 400 }
    expect ann.get("{event}/entries").int_at("entries.size") == 1
    expect ann.get("{event}/entries").text_at("entries.0.mark") == "12.31"

    expect ann.put("/events/99/entries/1", mark("12.31")).status() == 404
    expect ann.put("{event}/entries/99", mark("12.31")).status() == 404
    expect ann.delete(entry).status() == 204 and ann.delete(entry).status() == 404
    expect ann.get("{event}/entries").int_at("entries.size") == 0
  })
}

test "a coach sees and changes only their own club's entries" {
  with_server(() => {
    secretary = signed_in("secretary")
    (ann, bo, event) =
      (add_coach(secretary, "ann"), add_coach(secretary, "bo"), add_event(secretary))
    (zoe, _) = (enter(ann, event, "Zoe", "12.40"), enter(bo, event, "Yan", "NT"))
    expect bo.get("{event}/entries").int_at("entries.size") == 1
    expect not bo.get("{event}/entries").contains("Zoe")
    expect bo.put(zoe, mark("19.99")).status() == 404 and bo.delete(zoe).status() == 404

    // The secretary sees them all and can scratch any, but enters no marks.
    expect secretary.get("{event}/entries").int_at("entries.size") == 2
    expect secretary.put(zoe, mark("19.99")).status() == 403
    expect secretary.delete(zoe).status() == 204
    expect bo.put(zoe, mark("19.99")).status() == 404
  })
}

// ## Seeding

test "seeding deals the field into heats, with the fastest in the centre" {
  with_server(() => {
    secretary = signed_in("secretary")
    (ann, event) = (add_coach(secretary, "ann"), add_event(secretary, 4))
    expect is_conflict(secretary.post("{event}/seed", ""), "no_entries")
    _ = enter_field(ann, event, 10)
    expect ann.post("{event}/seed", "").status() == 403 and heats_of(secretary, event).is_empty()

    expect secretary.post("{event}/seed", "").text_at("status") == "seeded"
    expect line_up(secretary, event) == "A F G | B E H | C D I J"
    for heat in heats_of(secretary, event) {
      for lane in heat.lanes { expect (lane.lane is 2 | 3) == (lane.seed <= 6) }
    }

    expect ann.get("{event}/heats").status() == 403
    expect secretary.post("/events/99/seed", "").status() == 404
  })
}

test "seeding closes the entries, and isn't drawn again by a second request" {
  with_server(() => {
    secretary = signed_in("secretary")
    (ann, event) = (add_coach(secretary, "ann"), add_event(secretary))
    entries = enter_field(ann, event, 3)
    late = ann.post("/athletes", named("Late")).int_at("id")
    take_steps(secretary, event, ["seed"])
    before = secretary.get("{event}/heats").body

    expect is_conflict(ann.put("{event}/entries/{late}", mark("50.00")), "seeded")
    expect is_conflict(ann.put(entries[2], mark("50.00")), "seeded")
    expect is_conflict(secretary.post("{event}/seed", ""), "seeded")
    expect secretary.get("{event}/heats").body == before
  })
}

test "clubmates with identical marks are put in different heats" {
  with_server(() => {
    secretary = signed_in("secretary")
    (ann, bo, event) =
      (add_coach(secretary, "ann"), add_coach(secretary, "bo"), add_event(secretary, 2))
    _ = (enter(ann, event, "A", "11.00"), enter(bo, event, "B", "11.10"))
    _ = (enter(bo, event, "C", "11.2"), enter(ann, event, "D", "11.20"))
    take_steps(secretary, event, ["seed"])
    expect line_up(secretary, event) == "A C | B D"
  })
}

fn names_in_each_heat(secretary: TestClient, event: Str) -> List<Int> {
  heats_of(secretary, event).map(heat => Set.of(heat.lanes.map(lane => lane.athlete)).size)
}

// Clubmates share a name here. By lot alone, five clubs of six would fill six heats without a pair
// twice in a million tries.
test "a field with no times has no clubmates in a heat, even after a scratch" {
  with_server(() => {
    secretary = signed_in("secretary")
    event = add_event(secretary, 5)
    var entries = List<Text>()
    for name in ["ann", "bo", "cy", "di", "ed"] {
      coach = add_coach(secretary, name)
      for _ in 0..6 { entries.push(enter(coach, event, "{name}'s athlete", "NT")) }
    }

    expect secretary.post("{event}/seed?confirm=true", "").status() == 200
    expect names_in_each_heat(secretary, event) == [5, 5, 5, 5, 5, 5]
    expect secretary.delete(entries[0]).status() == 204
    expect names_in_each_heat(secretary, event) == [5, 5, 5, 5, 5, 4]
  })
}

test "a late scratch reseeds the event, down to its last athlete" {
  is_published = each(false, true)
  with_server(() => {
    secretary = signed_in("secretary")
    (ann, event) = (add_coach(secretary, "ann"), add_event(secretary, 2))
    entries = enter_field(ann, event, 5)
    take_steps(secretary, event, ["seed"])
    if is_published { take_steps(secretary, event, ["publish"]) }
    expect line_up(secretary, event) == "A | B E | C D"

    for (at, left) in [(1, "A E | C D"), (0, "C | D E"), (4, "C D"), (2, "D"), (3, "")] {
      expect ann.delete(entries[at]).status() == 204
      expect line_up(secretary, event) == left
    }

    expect secretary.get("{event}/heats").int_at("event.revision")
      == if is_published { 6 } else { 0 }
  })
}

// Forty athletes with different marks, on twenty lanes, can be drawn in 37 million ways.
const forty_entries: [Sql] = [
  "insert into meet (name, day) values ('County Open', '2027-03-06')",
  "insert into event (meet_id, name, lanes) values (1, '100 m', 20)",
  "insert into club (name) values ('Harriers')",
  "insert into athlete (club_id, name) select 1, n from generate_series(1, 40) n",
  "insert into entry (event_id, athlete_id, club_id, mark) select 1, id, 1, (id + 40) || '.00' from athlete",
]

test "the same field is drawn afresh at each seeding, and after a restart" {
  with_rows(forty_entries, () => {
    secretary = signed_in("secretary")
    expect secretary.post("/coaches", new_coach("ann", 1)).status() == 201
    ann = signed_in("ann")

    var draws = List<List<ShownHeat>>()
    for round in 0..4 {
      if round == 2 {
        kill()
        start([])
      }

      take_steps(secretary, "/events/1", ["seed"])
      draws.push(heats_of(secretary, "/events/1"))
      expect ann.delete("/events/1/entries/40").status() == 204
      draws.push(heats_of(secretary, "/events/1"))

      take_steps(secretary, "/events/1", ["reopen"])
      expect ann.put("/events/1/entries/40", mark("80.00")).status() == 204
    }

    for at, draw in draws { expect not draws[..at].has(draw) }
  })
}

// Six events have the same draw, with 40 athletes in 5 heats on eight lanes. Scratching the fastest
// sends most of them to another heat.
const same_draws: [Sql] = [
  "insert into meet (name, day) values ('County Open', '2027-03-06')",
  "insert into event (meet_id, name, lanes, status) select 1, n, 8, 'seeded' from generate_series(1, 6) n",
  "insert into club (name) values ('Harriers')",
  "insert into athlete (club_id, name) select 1, n from generate_series(1, 40) n",
  "insert into entry select event.id, athlete.id, 1, athlete.id || '.00' from event, athlete",
  """
    insert into place
    select event.id, n, n, least((n - 1) % 10 + 1, 10 - (n - 1) % 10),
      (array[4, 5, 3, 6, 2, 7, 1, 8])[(n - 1) / 5 + 1], n
    from event, generate_series(1, 40) n
    """,
]

test "the same scratch gets a draw of its own each time, and after a restart" {
  with_rows(same_draws, () => {
    secretary = signed_in("secretary")
    var draws = List<List<ShownHeat>>()
    for id in 1..=6 {
      if id == 4 {
        kill()
        start([])
      }

      expect secretary.delete("/events/{id}/entries/1").status() == 204
      draws.push(heats_of(secretary, "/events/{id}"))
    }

    for at, draw in draws { expect not draws[..at].has(draw) }
  })
}

// ## Heat sheets

test "nothing is public until the secretary publishes it" {
  with_server(() => {
    secretary = signed_in("secretary")
    (ann, event) = (add_coach(secretary, "ann"), add_event(secretary))
    _ = add_to_meet(secretary, "Long Hurdles")
    _ = enter(ann, event, "Zoe", "12.40")
    expect is_conflict(secretary.post("{event}/publish", ""), "not_seeded")
    take_steps(secretary, event, ["seed"])
    expect ann.post("{event}/publish", "").status() == 403

    for visitor in [anonymous(), ann] {
      expect not visitor.get("/").contains("County Open")
      expect visitor.get("/meets/1/sheets").status() == 404
      expect visitor.get("{event}/sheet").status() == 404
    }

    expect secretary.post("{event}/publish", "").text_at("status") == "published"
    expect anonymous().get("/").body.contains(`<a href="/meets/1/sheets">County Open</a>`)
    listing = anonymous().get("/meets/1/sheets")
    expect listing.contains("{event}/sheet") and not listing.contains("Long Hurdles")
    expect anonymous().get("{event}/sheet").contains("Zoe")
  })
}

test "a published sheet follows a late scratch" {
  with_server(() => {
    secretary = signed_in("secretary")
    (ann, event) = (add_coach(secretary, "ann"), add_event(secretary))
    entries = enter_field(ann, event, 9)
    take_steps(secretary, event, ["seed", "publish"])
    expect anonymous().get("{event}/sheet").contains("9 athletes in 2 heats · Revision 1")
    expect_sheet_to_match(secretary, event)

    expect ann.delete(entries[0]).status() == 204
    sheet = anonymous().get("{event}/sheet")
    expect sheet.contains("8 athletes in 1 heat · Revision 2") and not sheet.contains("<td>A</td>")
    expect_sheet_to_match(secretary, event)
  })
}

test "a name can't put markup on a sheet" {
  with_server(() => {
    secretary = signed_in("secretary")
    (ann, event) = (add_coach(secretary, "ann"), add_event(secretary))
    _ = enter(ann, event, "<script>alert(1)</script>", "NT")
    take_steps(secretary, event, ["seed", "publish"])
    sheet = anonymous().get("{event}/sheet").body
    expect sheet.contains("&lt;script&gt;") and not sheet.contains("<script>")
  })
}

// ## Running the race

test "a started event keeps its sheet, until the start is undone" {
  with_server(() => {
    secretary = signed_in("secretary")
    (ann, bo, event) =
      (add_coach(secretary, "ann"), add_coach(secretary, "bo"), add_event(secretary))
    entry = enter_field(ann, event, 3)[0]
    take_steps(secretary, event, ["seed", "publish"])
    pages: List<Text> = ["/", "/meets/1/sheets", "{event}/sheet"]
    printed = pages.map(path => anonymous().get(path).body)

    expect ann.post("{event}/start", "").status() == 403
    for step in ["start", "start", "publish"] {
      reply = secretary.post("{event}/{step}", "")
      expect reply.status() == 200 and reply.text_at("status") == "started"
    }

    for refusal in [
      ann.delete(entry),
      secretary.delete(entry),
      secretary.post("{event}/reopen", ""),
    ] {
      expect is_conflict(refusal, "started")
    }

    expect bo.delete(entry).status() == 404 and ann.delete("{event}/start").status() == 403
    expect pages.map(path => anonymous().get(path).body) == printed

    expect secretary.delete("{event}/start").text_at("status") == "published"
    expect pages.map(path => anonymous().get(path).body) == printed
    expect ann.delete(entry).status() == 204
    expect anonymous().get("{event}/sheet").contains("Revision 2")

    for (step, status) in [("reopen", "open"), ("seed", "seeded")] {
      take_steps(secretary, event, [step])
      refusal = secretary.post("{event}/start", "")
      expect is_conflict(refusal, "not_published")
      expect secretary.delete("{event}/start").text_at("status") == status
    }
  })
}

test "a started event's names can be put right, and other changes are refused as before" {
  with_server(() => {
    secretary = signed_in("secretary")
    (ann, event) = (add_coach(secretary, "ann"), add_event(secretary))
    entry = enter(ann, event, "Zoe Bud", "58.00")
    take_steps(secretary, event, ["seed", "publish", "start"])

    expect is_conflict(ann.put(entry, mark("50.00")), "seeded")
    expect is_conflict(secretary.post("{event}/seed", ""), "seeded")
    expect is_conflict(secretary.put(event, details("400 m", 8)), "seeded")
    expect secretary.delete("{event}/entries/99").status() == 404

    corrected = secretary.put("{event}/names/1", named("Zoe Budd"))
    expect corrected.text_at("status") == "started" and corrected.int_at("revision") == 2
    expect anonymous().get("{event}/sheet").contains("Zoe Budd")
  })
}

// ## Starting again

test "reopening takes the sheet down, and lets a missed entry in" {
  with_server(() => {
    secretary = signed_in("secretary")
    (ann, event) = (add_coach(secretary, "ann"), add_event(secretary))
    _ = enter_field(ann, event, 3)
    take_steps(secretary, event, ["seed", "publish"])
    expect ann.post("{event}/reopen", "").status() == 403
    expect secretary.post("{event}/reopen", "").text_at("status") == "open"
    expect anonymous().get("{event}/sheet").status() == 404
      and heats_of(secretary, event).is_empty()

    expect anonymous().get("{event}/sheet").contains("<h1>Not published</h1>")

    _ = enter(ann, event, "Late", "59.00")
    expect secretary.post("{event}/seed", "").int_at("revision") == 1
    expect line_up(secretary, event) == "A Late B C"
    expect anonymous().get("{event}/sheet").status() == 404

    // The new sheet has the next number, however often it's published.
    for _ in 0..2 {
      expect secretary.post("{event}/publish", "").int_at("revision") == 2
    }
  })
}

test "an event's name and lanes can be changed until it's seeded" {
  with_server(() => {
    secretary = signed_in("secretary")
    (ann, event) = (add_coach(secretary, "ann"), add_event(secretary))
    _ = add_to_meet(secretary, "200 m")
    _ = enter_field(ann, event, 3)
    expect ann.put(event, details("400 m", 2)).status() == 403
    expect secretary.put(event, details("200 m", 2)).status() == 409
    expect secretary.put(event, details("400 m", 2)).text_at("name") == "400 m"

    take_steps(secretary, event, ["seed"])
    expect line_up(secretary, event) == "A | B C"
    expect is_conflict(secretary.put(event, details("400 m", 8)), "seeded")
  })
}

test "an event can keep its own name, but can't take another's" {
  with_server(() => {
    secretary = signed_in("secretary")
    _ = add_event(secretary)
    second = add_to_meet(secretary, "200 m")
    expect is_conflict(secretary.put(second, details("100 m", 8)), "name_taken")

    kept = secretary.put(second, details("200 m", 6))
    expect kept.status() == 200 and kept.int_at("lanes") == 6
  })
}

// ## Several callers at once, and failures

test "an entry that races with seeding is either seeded or refused" {
  with_server(() => {
    secretary = signed_in("secretary")
    (ann, event) = (add_coach(secretary, "ann"), add_event(secretary, 2))
    _ = enter(ann, event, "Early", "10.00")
    ids = List.filled_by(3, at => ann.post("/athletes", named("Late {at}")).int_at("id"))

    // With no faults, this only tries other orders of the requests.
    statuses = simulate(only: [], () => tasks.map_index(4, at => {
      if at == 3 { return secretary.post("{event}/seed", "").status() }
      ann.put("{event}/entries/{ids[at]}", mark("11.00")).status()
    }))

    expect statuses[3] == 200 and statuses.count(status => status is 204 | 409) == 3
    entered = 1 + statuses.count(status => status == 204)
    expect ann.get("{event}/entries").int_at("entries.size") == entered
    expect heats_of(secretary, event).sum(heat => heat.lanes.size) == entered
  })
}

test "scratches at the same moment are all reseeded" {
  with_server(() => {
    secretary = signed_in("secretary")
    (ann, event) = (add_coach(secretary, "ann"), add_event(secretary, 2))
    entries = enter_field(ann, event, 7)
    take_steps(secretary, event, ["seed", "publish"])

    scratches = [(ann, 0), (secretary, 0), (ann, 2), (secretary, 5)]
    statuses = tasks.map(scratches, ((caller, at)) => caller.delete(entries[at]).status())
    expect statuses.sorted() == [204, 204, 204, 404]
    expect line_up(secretary, event) == "B G | D E"
    expect secretary.get("{event}/heats").int_at("event.revision") == 4
    expect_sheet_to_match(secretary, event)
  })
}

test "a club's last free place goes to one athlete" {
  nearly_full: [Sql] = [
    "insert into club (name) values ('Harriers')",
    "insert into athlete (club_id, name) select 1, n from generate_series(1, 9999) n",
  ]
  with_rows(nearly_full, () => {
    expect signed_in("secretary").post("/coaches", new_coach("ann", 1)).status() == 201
    ann = signed_in("ann")
    statuses = tasks.map_index(3, at => ann.post("/athletes", named("Late {at}")).status())
    expect statuses.sorted() == [201, 409, 409]
  })
}

test "a scratch that's retried after a lost reply or a crash reseeds once" {
  set_time_limit(5m)
  with_server(() => {
    secretary = signed_in("secretary")
    (ann, event) = (add_coach(secretary, "ann"), add_event(secretary, 2))
    entries = enter_field(ann, event, 4)
    take_steps(secretary, event, ["seed", "publish"])

    retrying = ann.with_header("idempotency-key", "k")
    _ = simulate(() => retrying.delete(entries[0]))
    expect retrying.delete(entries[0]).status() == 204
    expect line_up(secretary, event) == "B | C D"
    expect secretary.get("{event}/heats").int_at("event.revision") == 2
  })
}

// ## Every route

// Both clubs enter event 1, which is left open, and event 2, which is seeded but not published.
fn set_up_club(name: Str) -> Customer {
  secretary = signed_in("secretary")
  coach = add_coach(secretary, name)
  for athlete in ["{name} one", "{name} two"] { _ = enter(coach, "/events/1", athlete, "12.40") }
  take_steps(secretary, "/events/2", ["reopen"])
  for athlete in ["{name} three", "{name} four"] { _ = enter(coach, "/events/2", athlete, "25.10") }
  take_steps(secretary, "/events/2", ["seed"])
  _ = coach.get("/athletes?after={coach.get("/athletes?limit=1").text_at("next")}")
  Customer {
    people: [coach],
    staff: [secretary],
    staff_only: [
      "/coaches/*", "PUT /events/:id", "/events/:id/heats", "/events/:id/reopen",
      "/events/:id/seed", "/events/:id/publish", "/events/:id/start",
      "/events/:id/names/:athlete_id", "/events/:id/results/:heat", "/events/:id/advance",
      "/events/:id/reserve",
    ],
  }
}

fn with_events(scene: fn()) {
  with_server(() => {
    secretary = signed_in("secretary")
    _ = (add_event(secretary), add_event(secretary))
    scene()
  })
}

// This finds each route by itself, and fails if one club can see or change another's data.
test "each route keeps clubs apart" {
  set_time_limit(5m)
  access_test.run(with_events, set_up_club, [
    :shared("/clubs"),
    :shared("/meets/*"),
    :shared("GET /"),

    // A published sheet and its results are for everyone. privacy.tests covers the others.
    :untested("GET /events/:id/sheet"),
    :untested("GET /events/:id/results"),
  ])
}
