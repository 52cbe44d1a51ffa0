// A club's list of athletes, on the real server.
import keys { FakeKeys }
import server/scenarios
import ./scenes { add_coach, named, new_coach, signed_in, with_server }

with scenarios
with Keys, KeyChecks = FakeKeys.with_keys([("DATABASE_URL", "".bytes)])

test "a coach sees and renames only their own club's athletes" {
  with_server(() => {
    secretary = signed_in("secretary")
    (ann, bo) = (add_coach(secretary, "ann"), add_coach(secretary, "bo"))
    id = ann.post("/athletes", named("Zoe Bud")).int_at("id")
    expect ann.put("/athletes/{id}", named("Zoë Budd")).status() == 200
    expect bo.put("/athletes/{id}", named("Someone Else")).status() == 404
    expect bo.get("/athletes").int_at("items.size") == 0
    expect secretary.post("/athletes", named("No Club")).status() == 403

    // A club's coaches share its athletes.
    expect secretary.post("/coaches", new_coach("cy", 1)).status() == 201
    expect signed_in("cy").get("/athletes").text_at("items.0.name") == "Zoë Budd"
  })
}

test "a page of athletes can end between two who share a name" {
  with_server(() => {
    ann = add_coach(signed_in("secretary"), "ann")
    for name in ["Zoe", "Mia", "Zoe"] { expect ann.post("/athletes", named(name)).status() == 201 }

    first = ann.get("/athletes?limit=2")
    expect first.json_at("items") == `[{"id":2,"name":"Mia"},{"id":1,"name":"Zoe"}]`
    second = ann.get("/athletes?limit=2&after={first.text_at("next")}")
    expect second.body == `{"items":[{"id":3,"name":"Zoe"}]}`
  })
}

test "a name's limit counts letters and not bytes, and a no-break space is refused" {
  with_server(() => {
    ann = add_coach(signed_in("secretary"), "ann")
    expect ann.post("/athletes", named("\u{E9}".repeat(100))).status() == 201
    expect ann.post("/athletes", named("\u{E9}".repeat(101))).status() == 400
    expect ann.post("/athletes", named("Zoe\u{A0}Budd")).status() == 400
  })
}
