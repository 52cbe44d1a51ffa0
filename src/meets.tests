// Adding, listing and correcting meets, on the real server.
import keys { FakeKeys }
import server/scenarios { TestClient, anonymous }
import ./scenes {
  add_coach, add_to_meet, details, enter, is_conflict, meet_body, named, signed_in, take_steps,
  with_server,
}
import ./sprint { finished_sprint, started_sprint }

with scenarios
with Keys, KeyChecks = FakeKeys.with_keys([("DATABASE_URL", "".bytes)])

test "the secretary adds meets and events, and coaches see them" {
  with_server(() => {
    secretary = signed_in("secretary")
    ann = add_coach(secretary, "ann")
    _ = scenes.add_event(secretary, 6)
    expect secretary.post("/meets/1/events", named("200 m")).int_at("lanes") == 8
    expect ann.get("/meets").text_at("items.0.day") == "2027-03-06"
    expect ann.get("/meets/1/events").int_at("items.0.lanes") == 6
    expect ann.get("/meets/2/events").status() == 404

    expect ann.post("/meets", `{"name":"Ann's Open","day":"2027-03-06"}`).status() == 403
    expect ann.post("/meets/1/events", named("400 m")).status() == 403
    expect is_conflict(secretary.post("/meets/1/events", named("100 m")), "name_taken")
    expect secretary.post("/meets/2/events", named("100 m")).status() == 404
    expect secretary.post("/meets/1/events", details("400 m", 0)).status() == 400
    expect secretary.post("/meets/1/events", details("400 m", 21)).status() == 400
  })
}

test "a postponed meet shows its new name and day everywhere" {
  with_server(() => {
    first = finished_sprint()
    (secretary, event) = (first.secretary, first.event)
    other = secretary.post("/meets", meet_body("Club Night", "2027-02-01")).body
    heats = secretary.get("{event}/heats").body

    reply = secretary.put("/meets/1", meet_body("County Championships", "2027-03-13"))
    expect reply.status() == 200
    expect reply.body == `{"id":1,"name":"County Championships","day":"2027-03-13"}`
    expect first.ann.get("/meets").json_at("items") == "[{reply.body},{other}]"
    pages: List<Text> = ["/", "/meets/1/sheets", "{event}/sheet", "{event}/results"]
    for path in pages {
      page = anonymous().get(path)
      expect page.contains("County Championships") and page.contains("2027-03-13")
      expect not page.contains("County Open") and not page.contains("2027-03-06")
    }

    expect secretary.get("{event}/heats").body == heats and first.revision() == 1
  })
}

test "only the secretary corrects a meet, and it's checked as a new one is" {
  with_server(() => {
    first = started_sprint()
    secretary = first.secretary
    before = secretary.get("/meets").body
    body = meet_body("County Championships", "2027-03-13")
    expect first.ann.put("/meets/1", body).status() == 403
    expect anonymous().put("/meets/1", body).status() == 401
    expect secretary.put("/meets/2", body).status() == 404
    for bad in [
      meet_body("", "2027-03-13"),
      meet_body("County Championships", "2027-02-30"),
      `{"name":"County Championships"}`,
      `{"day":"2027-03-13"}`,
    ] {
      expect secretary.put("/meets/1", bad).status() == 400
    }

    expect secretary.get("/meets").body == before
  })
}

// Every list and page of both meets, as the secretary is sent it.
fn everything(secretary: TestClient) -> Text {
  var paths: List<Text> = ["/", "/meets"]
  for meet in 1..=2 {
    for part in ["events", "sheets"] { paths.push("/meets/{meet}/{part}") }
  }

  for event in 1..=3 {
    for part in ["entries", "heats", "sheet", "results"] { paths.push("/events/{event}/{part}") }
  }

  paths.map(path => secretary.get(path).body).join("\n")
}

// The first meet has a started event, and a final that has had a scratch and then these steps.
test "at any stage, correcting a meet changes nothing but its name and day" {
  steps: List<Text> = each([], ["start"], ["reopen"], ["reopen", "seed"])
  (name, day): (Text, Text) = each(
    ("County Open", "2027-03-13"),
    ("County Championships", "2027-03-06"),
    ("Club Night", "2028-02-29"),
  )
  with_server(() => {
    first = finished_sprint()
    (final, secretary) = (first.published_final(), first.secretary)
    expect final.scratch("B2").status() == 204
    final.take_steps(steps)

    expect secretary.post("/meets", meet_body("Club Night", "2027-02-01")).int_at("id") == 2
    _ = first.run_alone(add_to_meet(secretary, "Mile", meet: 2))

    before = everything(secretary)
    expect secretary.put("/meets/1", meet_body(name, day)).status() == 200
    expect everything(secretary) == before.replace("County Open", name).replace("2027-03-06", day)

    // The meet still remembers its rounds' revisions.
    _ = secretary.delete("{final.event}/start")
    expect first.remove_next(is_confirmed: true).status() == 200
    expect secretary.put("/meets/1", meet_body("Spring Open", "2027-04-03")).status() == 200
    expect first.advance("Final", 2, 3).int_at("revision") == 2
  })
}

// The meets in the signed-in list, as in "X Y". The front page has to have the same order.
fn meet_order(caller: TestClient) -> Text {
  listed = caller.get("/meets")
  in_list = List.filled_by(listed.int_at("items.size"), at => listed.text_at("items.{at}.name"))
  links = anonymous().get("/").body.split_text(`/sheets">`).map(part => copy part.cut('<').0)
  expect links[1..] == in_list
  in_list.join(" ")
}

test "meets are listed by their latest day, and then by which was added last" {
  with_server(() => {
    secretary = signed_in("secretary")
    ann = add_coach(secretary, "ann")
    for (name, day) in [("X", "2027-03-06"), ("Y", "2027-03-13"), ("Z", "2027-03-06")] {
      meet = secretary.post("/meets", meet_body(name, day)).int_at("id")
      event = add_to_meet(secretary, "100 m", meet)
      _ = enter(ann, event, "Zoe", "12.40")
      take_steps(secretary, event, ["seed", "publish"])
    }

    expect meet_order(ann) == "Y Z X"
    expect secretary.put("/meets/1", meet_body("X", "2027-03-20")).status() == 200
    expect meet_order(ann) == "X Y Z"
  })
}
