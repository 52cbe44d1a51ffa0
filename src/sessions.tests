// Signing in and out, on the real server.
import keys { FakeKeys }
import server/scenarios { anonymous, as_user, kill, start }
import ./scenes { add_coach, log_in, password_of, signed_in, with_server }

with scenarios
with Keys, KeyChecks = FakeKeys.with_keys([("DATABASE_URL", "".bytes)])

test "the secretary signs in with the password in the settings" {
  with_server(() => {
    expect log_in("secretary", password_of("secretary")).status() == 201
    expect log_in("Secretary", password_of("secretary")).status() == 201
    expect log_in("secretary", "a wrong guess").status() == 401
    expect log_in("nobody", password_of("secretary")).status() == 401
  })
}

test "a restart with another password replaces the secretary's" {
  with_server(() => {
    kill()
    start(["SECRETARY_PASSWORD=a different password"])
    expect log_in("secretary", password_of("secretary")).status() == 401
    expect log_in("secretary", "a different password").status() == 201
  })
}

test "a session outlasts a restart, and ends when its owner signs out" {
  with_server(() => {
    secretary = signed_in("secretary")
    kill()
    start([])
    expect secretary.get("/clubs").status() == 200 and anonymous().get("/clubs").status() == 401
    expect secretary.delete("/session").status() == 204
    expect secretary.get("/clubs").status() == 401
  })
}

test "a coach's new password ends their other sessions" {
  with_server(() => {
    secretary = signed_in("secretary")
    (ann, spare) = (add_coach(secretary, "ann"), signed_in("ann"))
    change = `{"old_password":"the password of ann","new_password":"known only to ann"}`
    expect ann.put("/password", change.replace("of ann", "of bo")).status() == 403
    expect secretary.put("/password", change.replace("of ann", "of secretary")).status() == 403

    renewed = as_user("ann").with_login(ann.put("/password", change), token_at: "token")
    expect renewed.get("/clubs").status() == 200 and spare.get("/clubs").status() == 401
    expect log_in("ann", password_of("ann")).status() == 401
    expect log_in("ann", "known only to ann").status() == 201
  })
}
