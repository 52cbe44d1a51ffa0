// Which name an athlete has on a heat sheet, as the real server shows it.
import keys { FakeKeys }
import server/scenarios { TestClient, anonymous }
import ./scenes {
  add_coach, add_event, enter, expect_sheet_to_match, is_conflict, line_up, mark, named, signed_in,
  take_steps, with_server,
}

with scenarios
with Keys, KeyChecks = FakeKeys.with_keys([("DATABASE_URL", "".bytes)])

// `names` are in seed order.
fn expect_published(secretary: TestClient, event: Str, names: Str, revision: Int) {
  expect line_up(secretary, event) == names
  expect_sheet_to_match(secretary, event)
  expect anonymous().get("{event}/sheet").contains("Revision {revision}<")
}

test "a sheet keeps the name that was seeded, until the event is seeded again" {
  with_server(() => {
    secretary = signed_in("secretary")
    (ann, event) = (add_coach(secretary, "ann"), add_event(secretary))
    _ = (enter(ann, event, "Zoe Budd", "58.00"), enter(ann, event, "Mia", "59.00"))
    yan = enter(ann, event, "Yan", "NT")
    take_steps(secretary, event, ["seed", "publish"])

    expect ann.put("/athletes/1", named("Ivy Stone")).status() == 200
    expect_published(secretary, event, "Zoe Budd Mia Yan", 1)
    for caller in [ann, secretary] {
      expect caller.get("{event}/entries").text_at("entries.0.athlete") == "Ivy Stone"
    }

    expect ann.delete(yan).status() == 204
    expect_published(secretary, event, "Zoe Budd Mia", 2)

    take_steps(secretary, event, ["reopen", "seed", "publish"])
    expect_published(secretary, event, "Ivy Stone Mia", 3)
  })
}

test "the secretary puts a name right in one event, and moves nobody" {
  with_server(() => {
    secretary = signed_in("secretary")
    (ann, first, second) = (add_coach(secretary, "ann"), add_event(secretary), add_event(secretary))
    _ = (enter(ann, first, "Zoe Bud", "58.00"), enter(ann, first, "Mia", "59.00"))
    expect ann.put("{second}/entries/1", mark("25.00")).status() == 204
    for event in [first, second] { take_steps(secretary, event, ["seed", "publish"]) }

    drawn = secretary.get("{first}/heats").json_at("heats")
    for _ in 0..2 {
      reply = secretary.put("{first}/names/1", named("Zoe Budd"))
      expect reply.status() == 200 and reply.int_at("revision") == 2
      expect secretary.get("{first}/heats").json_at("heats") == drawn.replace("Zoe Bud", "Zoe Budd")
    }

    expect_published(secretary, second, "Zoe Bud", 1)
    expect ann.get("/athletes").text_at("items.1.name") == "Zoe Bud"
    expect ann.put("{first}/names/1", named("Ivy Stone")).status() == 403
    for bad in ["", " Zoe", "a\nb", "z".repeat(101)] {
      expect secretary.put("{first}/names/1", named(bad)).status() == 400
    }

    expect_published(secretary, first, "Zoe Budd Mia", 2)

    // The correction outlasts a scratch, but not a reopening.
    expect ann.delete("{first}/entries/2").status() == 204
    expect_published(secretary, first, "Zoe Budd", 3)
    take_steps(secretary, first, ["reopen", "seed", "publish"])
    expect_published(secretary, first, "Zoe Bud", 4)
  })
}

test "only a seeded name can be put right, and that takes no revision until it's public" {
  with_server(() => {
    secretary = signed_in("secretary")
    (ann, event) = (add_coach(secretary, "ann"), add_event(secretary))
    _ = (enter(ann, event, "Zoe Bud", "58.00"), ann.post("/athletes", named("Not Entered")))
    for id in [1, 2] {
      refusal = secretary.put("{event}/names/{id}", named("Zoe Budd"))
      expect is_conflict(refusal, "not_seeded")
    }

    take_steps(secretary, event, ["seed"])
    for path in ["{event}/names/2", "{event}/names/99", "/events/99/names/1"] {
      expect secretary.put(path, named("Zoe Budd")).status() == 404
    }

    expect secretary.put("{event}/names/1", named("Zoe Budd")).int_at("revision") == 0
    take_steps(secretary, event, ["publish"])
    expect_published(secretary, event, "Zoe Budd", 1)
  })
}
