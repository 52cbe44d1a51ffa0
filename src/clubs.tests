// Adding clubs and their coaches, on the real server.
import keys { FakeKeys }
import server/scenarios
import ./scenes { add_coach, is_conflict, named, new_coach, signed_in, with_server }

with scenarios
with Keys, KeyChecks = FakeKeys.with_keys([("DATABASE_URL", "".bytes)])

test "only the secretary manages clubs and coaches" {
  with_server(() => {
    secretary = signed_in("secretary")
    ann = add_coach(secretary, "ann")
    expect ann.post("/clubs", named("Harriers")).status() == 403
    expect ann.post("/coaches", new_coach("bo", 1)).status() == 403
    expect ann.get("/coaches").status() == 403 and ann.delete("/coaches/ann").status() == 403
    expect secretary.get("/coaches").json_at("items") == `[{"name":"ann","club_id":1}]`
  })
}

test "a club or a coach needs a name of their own" {
  with_server(() => {
    secretary = signed_in("secretary")
    _ = add_coach(secretary, "ann")
    expect is_conflict(secretary.post("/clubs", named("ann's club")), "name_taken")
    for name in ["", " Harriers", "a\nb"] {
      expect secretary.post("/clubs", named(name)).status() == 400
    }

    for name in ["ann", "secretary"] {
      expect is_conflict(secretary.post("/coaches", new_coach(name, 1)), "name_taken")
    }

    for name in ["", "Bo", "..", "key:1"] {
      expect secretary.post("/coaches", new_coach(name, 1)).status() == 400
    }

    expect secretary.post("/coaches", new_coach("bo", 99)).status() == 404
  })
}
