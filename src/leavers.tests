// What's left of a coach's access once it has been taken away.
import keys { FakeKeys }
import tasks
import server/scenarios { Reply, TestClient, wait }
import ./scenes { add_coach, named, new_coach, signed_in, with_server }

with scenarios
with Keys, KeyChecks = FakeKeys.with_keys([("DATABASE_URL", "".bytes)])

// A request is signed in once its headers have come, so `meanwhile` runs between that and its work.
fn held_back(
  client: TestClient,
  send: concurrent fn(TestClient) -> Reply,
  meanwhile: concurrent fn(),
) -> Reply {
  (reply, _) = tasks.all(
    () => send(client.with_slow_body(500ms)),
    () => {
      wait(50ms)
      meanwhile()
    },
  )
  reply
}

fn replace_ann(secretary: TestClient, name: Str, club_id: Int) {
  expect secretary.delete("/coaches/ann").status() == 204
  expect secretary.post("/coaches", new_coach(name, club_id)).status() == 201
}

test "a removed coach's slow request doesn't act for another club's coach of the same name" {
  with_server(() => {
    secretary = signed_in("secretary")
    (ann, bo) = (add_coach(secretary, "ann"), add_coach(secretary, "bo"))
    yan = bo.post("/athletes", named("Yan")).int_at("id")

    reply = held_back(
      ann,
      slow => slow.put("/athletes/{yan}", named("Nobody")),
      () => replace_ann(secretary, "ann", 2),
    )
    expect bo.get("/athletes").text_at("items.0.name") == "Yan"
    expect reply.status() == 401
  })
}

test "a new coach isn't sent the replies that were kept for a removed one of the same name" {
  with_server(() => {
    secretary = signed_in("secretary")
    (ann, bo) = (add_coach(secretary, "ann"), add_coach(secretary, "bo"))
    first = ann.with_header("idempotency-key", "1").post("/athletes", named("Sam"))
    replace_ann(secretary, "ann", 2)

    second = signed_in("ann").with_header("idempotency-key", "1").post("/athletes", named("Sam"))
    expect second.int_at("id") != first.int_at("id")
    expect bo.get("/athletes").int_at("items.size") == 1
  })
}
