// What the public pages show, as the real server sends them.
import keys { FakeKeys }
import server/scenarios { anonymous }
import ./scenes {
  add_coach, add_event, add_to_meet, enter, enter_field, expect_sheet_to_match, heats_of,
  is_conflict, mark, meet_body, named, new_coach, results_of, signed_in, take_steps, with_server,
}

with scenarios
with Keys, KeyChecks = FakeKeys.with_keys([("DATABASE_URL", "".bytes)])

test "nothing is public until the secretary publishes it" {
  with_server(() => {
    secretary = signed_in("secretary")
    (ann, event) = (add_coach(secretary, "ann"), add_event(secretary))
    _ = add_to_meet(secretary, "Long Hurdles")
    _ = enter(ann, event, "Zoe", "12.40")
    expect is_conflict(secretary.post("{event}/publish", ""), "not_seeded")
    take_steps(secretary, event, ["seed"])
    expect ann.post("{event}/publish", "").status() == 403

    for visitor in [anonymous(), ann] {
      expect not visitor.get("/").contains("County Open")
      expect visitor.get("/meets/1/sheets").status() == 404
      expect visitor.get("{event}/sheet").status() == 404
    }

    expect secretary.post("{event}/publish", "").text_at("status") == "published"
    expect anonymous().get("/").body.contains(`<a href="/meets/1/sheets">County Open</a>`)
    listing = anonymous().get("/meets/1/sheets")
    expect listing.contains("{event}/sheet") and not listing.contains("Long Hurdles")
    expect anonymous().get("{event}/sheet").contains("Zoe")
  })
}

test "a published sheet follows a late scratch" {
  with_server(() => {
    secretary = signed_in("secretary")
    (ann, event) = (add_coach(secretary, "ann"), add_event(secretary))
    entries = enter_field(ann, event, 9)
    take_steps(secretary, event, ["seed", "publish"])
    expect anonymous().get("{event}/sheet").contains("9 athletes in 2 heats · Revision 1")
    expect_sheet_to_match(secretary, event)

    expect ann.delete(entries[0]).status() == 204
    sheet = anonymous().get("{event}/sheet")
    expect sheet.contains("8 athletes in 1 heat · Revision 2") and not sheet.contains("<td>A</td>")
    expect_sheet_to_match(secretary, event)
  })
}

test "a sheet shows each athlete with their own club, and their mark in that event" {
  with_server(() => {
    secretary = signed_in("secretary")
    (ann, bo) = (add_coach(secretary, "ann"), add_coach(secretary, "bo"))
    (short, long) = (add_event(secretary, 2), add_event(secretary, 4))

    // Each club has a Sam, and no athlete has the same id as their club.
    _ = (enter(bo, short, "Sam", "11.30"), enter(ann, short, "Sam", "11.10"))
    _ = enter(bo, short, "Yan", "NT")
    expect bo.put("{long}/entries/1", mark("1:58.40")).status() == 204
    expect ann.put("{long}/entries/2", mark("2:03.05")).status() == 204
    for event in [short, long] { take_steps(secretary, event, ["seed", "publish"]) }

    expect bo.put("/athletes/3", named("Yann")).status() == 200
    for (event, expected) in [
      (short, "Sam, ann's club, 11.10; Sam, bo's club, 11.30; Yan, bo's club, NT"),
      (long, "Sam, bo's club, 1:58.40; Sam, ann's club, 2:03.05"),
    ] {
      lines = heats_of(secretary, event)
        .flat_map(heat => heat.lanes)
        .sorted_by(lane => lane.seed)
        .map(lane => "{lane.athlete}, {lane.club}, {lane.mark}")
      expect lines.join("; ") == expected
      expect_sheet_to_match(secretary, event)
    }

    // The two empty lanes are listed too.
    expect anonymous().get("{long}/sheet").body.count(`<th scope="row">`) == 4
    expect not anonymous().get("/meets/1/sheets").contains("{long}/sheet")
  })
}

// This would end a title, a cell or an attribute that it was put in, and then run a script.
fn hostile(label: Str) -> Text { "\"'></title></td><script>{label}</script>&amp;" }

test "no name can put markup on any page" {
  with_server(() => {
    secretary = signed_in("secretary")
    _ = secretary.post("/meets", meet_body(hostile("meet"), "2027-03-06"))
    _ = secretary.post("/meets/1/events", named(hostile("event")))
    _ = secretary.post("/clubs", named(hostile("club")))
    _ = secretary.post("/coaches", new_coach("ann", 1))
    _ = enter(signed_in("ann"), "/events/1", hostile("athlete"), "NT")
    take_steps(secretary, "/events/1", ["seed", "publish", "start"])
    expect secretary.put("/events/1/results/1", results_of([(1, "DNS")])).status() == 200

    pages: List<(Text, List<Text>)> = [
      ("/", ["meet"]),
      ("/meets/1/sheets", ["meet", "event"]),
      ("/events/1/sheet", ["meet", "event", "club", "athlete"]),
      ("/events/1/results", ["meet", "event", "club", "athlete"]),
    ]
    for (path, labels) in pages {
      body = anonymous().get(path).body
      expect not body.contains("<script") and not body.contains("\"'")
      expect body.count("</title>") == 1
      for label in labels {
        expect body.contains("&lt;script&gt;{label}&lt;/script&gt;&amp;amp;")
      }
    }
  })
}

test "an emptied sheet keeps its meet on the front page, until the event is reopened" {
  with_server(() => {
    secretary = signed_in("secretary")
    (ann, event) = (add_coach(secretary, "ann"), add_event(secretary))
    entry = enter(ann, event, "Zoe", "12.40")
    take_steps(secretary, event, ["seed", "publish"])
    expect ann.delete(entry).status() == 204
    expect anonymous().get("{event}/sheet").contains("0 athletes in 0 heats · Revision 2<")
    expect anonymous().get("/").contains("County Open")

    take_steps(secretary, event, ["reopen"])
    front = anonymous().get("/")
    expect front.status() == 200 and not front.contains("County Open")
    expect anonymous().get("/meets/1/sheets").status() == 404
    expect ann.get("/meets").text_at("items.0.name") == "County Open"
  })
}
