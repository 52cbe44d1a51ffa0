// Which name an athlete has on a heat sheet, as the real server shows it.
import keys { FakeKeys }
import server/scenarios { TestClient, anonymous }
import ./scenes {
  add_coach, add_event, enter, expect_sheet_to_match, line_up, named, signed_in, with_server,
}

with scenarios
with Keys, KeyChecks = FakeKeys.with_keys([("DATABASE_URL", "".bytes)])

// `names` are in seed order.
fn expect_published(secretary: TestClient, event: Str, names: Str, revision: Int) {
  expect line_up(secretary, event) == names
  expect_sheet_to_match(secretary, event)
  expect anonymous().get("{event}/sheet").contains("Revision {revision}<")
}

test "a sheet keeps the name that was seeded, until the event is seeded again" {
  with_server(() => {
    secretary = signed_in("secretary")
    (ann, event) = (add_coach(secretary, "ann"), add_event(secretary))
    _ = (enter(ann, event, "Zoe Budd", "58.00"), enter(ann, event, "Mia", "59.00"))
    yan = enter(ann, event, "Yan", "NT")
    _ = (secretary.post("{event}/seed", ""), secretary.post("{event}/publish", ""))

    expect ann.put("/athletes/1", named("Ivy Stone")).status() == 200
    expect_published(secretary, event, "Zoe Budd Mia Yan", 1)
    for caller in [ann, secretary] {
      expect caller.get("{event}/entries").text_at("entries.0.athlete") == "Ivy Stone"
    }

    expect ann.delete(yan).status() == 204
    expect_published(secretary, event, "Zoe Budd Mia", 2)

    for step in ["reopen", "seed", "publish"] { _ = secretary.post("{event}/{step}", "") }
    expect_published(secretary, event, "Ivy Stone Mia", 3)
  })
}
