// What's left of a coach's access once it has been taken away.
import keys { FakeKeys }
import tasks
import server/scenarios { Reply, TestClient, wait }
import server/test_db
import ./scenes { add_coach, add_event, enter, mark, named, new_coach, signed_in, with_server }

with scenarios
with Keys, KeyChecks = FakeKeys.with_keys([("DATABASE_URL", "".bytes)])

// A request is signed in once its headers have come, so `meanwhile` runs between that and its work.
fn held_back(
  client: TestClient,
  send: concurrent fn(TestClient) -> Reply,
  meanwhile: concurrent fn(),
) -> Reply {
  (reply, _) = tasks.all(
    () => send(client.with_slow_body(500ms)),
    () => {
      wait(50ms)
      meanwhile()
    },
  )
  reply
}

fn replace_ann(secretary: TestClient, name: Str, club_id: Int) {
  expect secretary.delete("/coaches/ann").status() == 204
  expect secretary.post("/coaches", new_coach(name, club_id)).status() == 201
}

test "a removed coach stays signed out, even if their name is used again" {
  with_server(() => {
    secretary = signed_in("secretary")
    (ann, spare) = (add_coach(secretary, "ann"), signed_in("ann"))
    expect secretary.delete("/coaches/secretary").status() == 404
    expect secretary.delete("/coaches/ann").status() == 204
    expect ann.get("/clubs").status() == 401
    expect secretary.post("/coaches", new_coach("ann", 1)).status() == 201
    expect spare.get("/clubs").status() == 401
  })
}

test "a removed coach's slow request doesn't act for another club's coach of the same name" {
  with_server(() => {
    secretary = signed_in("secretary")
    (ann, bo) = (add_coach(secretary, "ann"), add_coach(secretary, "bo"))
    yan = bo.post("/athletes", named("Yan")).int_at("id")

    reply = held_back(
      ann,
      slow => slow.put("/athletes/{yan}", named("Nobody")),
      () => replace_ann(secretary, "ann", 2),
    )
    expect bo.get("/athletes").text_at("items.0.name") == "Yan"
    expect reply.status() == 401
  })
}

test "a new coach isn't sent the replies that were kept for a removed one of the same name" {
  with_server(() => {
    secretary = signed_in("secretary")
    (ann, bo) = (add_coach(secretary, "ann"), add_coach(secretary, "bo"))
    first = ann.with_header("idempotency-key", "1").post("/athletes", named("Sam"))
    replace_ann(secretary, "ann", 2)

    second = signed_in("ann").with_header("idempotency-key", "1").post("/athletes", named("Sam"))
    expect second.int_at("id") != first.int_at("id")
    expect bo.get("/athletes").int_at("items.size") == 1
  })
}

// Each kind of request that reaches a club's rows. Athlete 1 is Ann's, and 2 is Bo's.
fn requests_about(athlete: Int) -> List<(Text, Text, Text)> {
  [
    ("GET", "/athletes", named("Ignored")),
    ("POST", "/athletes", named("Sam")),
    ("PUT", "/athletes/{athlete}", named("Sam")),
    ("GET", "/events/1/entries", named("Ignored")),
    ("PUT", "/events/1/entries/{athlete}", mark("19.99")),
    ("DELETE", "/events/1/entries/{athlete}", named("Ignored")),
  ]
}

data Clubs { secretary: TestClient, ann: TestClient }

fn Clubs.new() -> Clubs {
  secretary = signed_in("secretary")
  (ann, bo, event) = (add_coach(secretary, "ann"), add_coach(secretary, "bo"), add_event(secretary))
  _ = (enter(ann, event, "Zoe", "12.40"), enter(bo, event, "Yan", "12.90"))
  Clubs { secretary, ann }
}

fn stored_rows() -> List<List<Text?>> {
  test_db.rows("select * from athlete left join entry on athlete_id = id order by id")
}

test "whoever replaces a removed coach, a request that the coach had begun is refused" {
  (name, club_id) = (each("ann", "cy"), each(1, 2))
  (method, path, body) = requests_about(club_id)[each(0..6)]
  with_server(() => {
    clubs = Clubs()
    before = stored_rows()
    reply = held_back(
      clubs.ann,
      slow => slow.call(method, path, body),
      () => replace_ann(clubs.secretary, name, club_id),
    )
    expect reply.status() == 401 and stored_rows() == before
  })
}

test "whoever replaces a removed coach, their first use of a key is carried out" {
  (name, club_id, athlete) = (each("ann", "cy"), each(1, 2), each("Sam", "Kim"))
  with_server(() => {
    clubs = Clubs()
    _ = clubs.ann.with_header("idempotency-key", "1").post("/athletes", named("Sam"))
    replace_ann(clubs.secretary, name, club_id)

    successor = signed_in(name).with_header("idempotency-key", "1")
    for _ in 0..2 {
      reply = successor.post("/athletes", named(athlete))
      expect reply.status() == 201 and reply.int_at("id") == 4
    }
  })
}

test "once a session has ended, a change that it had begun isn't saved" {
  is_new_password = each(false, true)
  (method, path, body) = requests_about(1).filter(request => request.0 != "GET")[each(0..4)]
  with_server(() => {
    (clubs, elsewhere) = (Clubs(), signed_in("ann"))
    change = `{"old_password":"the password of ann","new_password":"known only to ann"}`
    before = stored_rows()
    reply = held_back(
      clubs.ann,
      slow => slow.call(method, path, body),
      () => {
        if is_new_password {
          expect elsewhere.put("/password", change).status() == 200
        } else {
          expect clubs.ann.delete("/session").status() == 204
        }
      },
    )
    expect reply.status() == 401 and stored_rows() == before
  })
}
