// No route should be able to send these writes, so they go straight to the database.
import keys { FakeKeys }
import sql
import server/scenarios
import server/test_db
import ./scenes { with_rows }

with scenarios
with Keys, KeyChecks = FakeKeys.with_keys([("DATABASE_URL", "".bytes)])

// Athletes 1 and 2 of club 1 are entered, and 1 has lane 4 of heat 1. Athlete 3 is club 2's.
const started: [Sql] = [
  "insert into meet (name, day) values ('County Open', '2027-03-06')",
  "insert into event (meet_id, name, lanes) values (1, '100 m', 8)",
  "insert into club (name) values ('Harriers'), ('Striders')",
  "insert into athlete (club_id, name) values (1, 'Zoe'), (1, 'Mia'), (2, 'Yan')",
  "insert into entry values (1, 1, 1, 'NT'), (1, 2, 1, 'NT')",
  "insert into place values (1, 1, 1, 1, 4)",
]

fn is_accepted(write: sql.Statement) -> Bool {
  with db.Pool = db.new_pool(), db.Db = test_db.of_scene() {
    db.transaction(tx => tx.execute(write)) catch _ { return false }
  }

  true
}

test "the database refuses a lane that's used twice in a heat" {
  with_rows(started, () => {
    expect not is_accepted("insert into place values (1, 2, 2, 1, 4)")
    expect is_accepted("insert into place values (1, 2, 2, 2, 4)")
  })
}

test "the database refuses an entry of another club's athlete" {
  with_rows(started, () => {
    expect not is_accepted("insert into entry values (1, 3, 1, 'NT')")
    expect is_accepted("insert into entry values (1, 3, 2, 'NT')")
  })
}
