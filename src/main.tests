// These tests run the real server beside an empty database, on a simulated network and clock.
import json
import keys { FakeKeys }
import server/db { Schema }
import server/scenarios { Reply, TestClient, anonymous, as_user, kill, start }
import server/test_db

with scenarios

// The test database accepts any client, so its password is empty.
with Keys, KeyChecks = FakeKeys.with_keys([("DATABASE_URL", "".bytes)])

fn password_of(name: Str) -> Text { "the password of {name}" }

fn with_server(scene: fn()) {
  settings = ["SECRETARY_PASSWORD={password_of("secretary")}"]
  test_db.run(main, database.Migrations.steps, settings: settings, scene)
}

fn log_in(name: Str, password: Str) -> Reply {
  anonymous().post("/session", json.object().put("name", name).put("password", password).finish())
}

// ## Signing in

test "the secretary signs in with the password in the settings" {
  with_server(() => {
    expect log_in("secretary", password_of("secretary")).status() == 201
    expect log_in("Secretary", password_of("secretary")).status() == 201
    expect log_in("secretary", "a wrong guess").status() == 401
    expect log_in("nobody", password_of("secretary")).status() == 401
  })
}

test "a restart with another password replaces the secretary's" {
  with_server(() => {
    kill()
    start(["SECRETARY_PASSWORD=a different password"])
    expect log_in("secretary", password_of("secretary")).status() == 401
    expect log_in("secretary", "a different password").status() == 201
  })
}
