// That no route lets one club reach another's data.
import keys { FakeKeys }
import server/access_test { Customer }
import server/scenarios
import ./scenes { add_coach, add_event, enter, signed_in, take_steps, with_server }

with scenarios
with Keys, KeyChecks = FakeKeys.with_keys([("DATABASE_URL", "".bytes)])

// Both clubs enter event 1, which is left open, and event 2, which is seeded but not published.
fn set_up_club(name: Str) -> Customer {
  secretary = signed_in("secretary")
  coach = add_coach(secretary, name)
  for athlete in ["{name} one", "{name} two"] { _ = enter(coach, "/events/1", athlete, "12.40") }
  take_steps(secretary, "/events/2", ["reopen"])
  for athlete in ["{name} three", "{name} four"] { _ = enter(coach, "/events/2", athlete, "25.10") }
  take_steps(secretary, "/events/2", ["seed"])
  _ = coach.get("/athletes?after={coach.get("/athletes?limit=1").text_at("next")}")
  Customer {
    people: [coach],
    staff: [secretary],
    staff_only: [
      "/coaches/*", "PUT /events/:id", "/events/:id/heats", "/events/:id/reopen",
      "/events/:id/seed", "/events/:id/publish", "/events/:id/start",
      "/events/:id/names/:athlete_id", "/events/:id/results/:heat", "/events/:id/advance",
      "/events/:id/reserve",
    ],
  }
}

fn with_events(scene: fn()) {
  with_server(() => {
    secretary = signed_in("secretary")
    _ = (add_event(secretary), add_event(secretary))
    scene()
  })
}

// This finds each route by itself, and fails if one club can see or change another's data.
test "each route keeps clubs apart" {
  set_time_limit(5m)
  access_test.run(with_events, set_up_club, [
    :shared("/clubs"),
    :shared("/meets/*"),
    :shared("GET /"),

    // A published sheet and its results are for everyone. privacy.tests covers the others.
    :untested("GET /events/:id/sheet"),
    :untested("GET /events/:id/results"),
  ])
}
