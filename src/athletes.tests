// A club's list of athletes, on the real server.
import keys { FakeKeys }
import server/scenarios
import ./scenes { add_coach, named, signed_in, with_server }

with scenarios
with Keys, KeyChecks = FakeKeys.with_keys([("DATABASE_URL", "".bytes)])

test "a page of athletes can end between two who share a name" {
  with_server(() => {
    ann = add_coach(signed_in("secretary"), "ann")
    for name in ["Zoe", "Mia", "Zoe"] { expect ann.post("/athletes", named(name)).status() == 201 }

    first = ann.get("/athletes?limit=2")
    expect first.json_at("items") == `[{"id":2,"name":"Mia"},{"id":1,"name":"Zoe"}]`
    second = ann.get("/athletes?limit=2&after={first.text_at("next")}")
    expect second.body == `{"items":[{"id":3,"name":"Zoe"}]}`
  })
}

test "a name's limit counts letters and not bytes, and a no-break space is refused" {
  with_server(() => {
    ann = add_coach(signed_in("secretary"), "ann")
    expect ann.post("/athletes", named("\u{E9}".repeat(100))).status() == 201
    expect ann.post("/athletes", named("\u{E9}".repeat(101))).status() == 400
    expect ann.post("/athletes", named("Zoe\u{A0}Budd")).status() == 400
  })
}
