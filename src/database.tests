// The database's own rules, and its migrations.
import keys { FakeKeys }
import sql
import server/db { Schema }
import server/scenarios
import server/test_db
import ./database
import ./main
import ./scenes {
  expect_sheet_to_match, is_conflict, line_up, named, new_coach, signed_in, test_settings,
  with_rows,
}
import ./sprint { next_round }

with scenarios
with Keys, KeyChecks = FakeKeys.with_keys([("DATABASE_URL", "".bytes)])

// ## Constraints

// Athletes 1 and 2 of club 1 are entered in an open event, and 1 has a row for lane 4 of heat 1.
// Athlete 3 is club 2's.
const two_entries: [Sql] = [
  "insert into meet (name, day) values ('County Open', '2027-03-06')",
  "insert into event (meet_id, name, lanes) values (1, '100 m', 8)",
  "insert into club (name) values ('Harriers'), ('Striders')",
  "insert into athlete (club_id, name) values (1, 'Zoe'), (1, 'Mia'), (2, 'Yan')",
  "insert into entry values (1, 1, 1, 'NT'), (1, 2, 1, 'NT')",
  "insert into place values (1, 1, 1, 1, 4, 'Zoe')",
]

// No route should be able to send these writes, so they go straight to the database.
fn is_accepted(write: sql.Statement) -> Bool {
  with db.Pool = db.new_pool(), db.Db = test_db.of_scene() {
    db.transaction(tx => tx.execute(write)) catch _ { return false }
  }

  true
}

test "the database refuses a lane that's used twice in a heat" {
  with_rows(two_entries, () => {
    expect not is_accepted("insert into place values (1, 2, 2, 1, 4, 'Mia')")
    expect is_accepted("insert into place values (1, 2, 2, 2, 4, 'Mia')")
  })
}

test "the database refuses an entry of another club's athlete" {
  with_rows(two_entries, () => {
    expect not is_accepted("insert into entry values (1, 3, 1, 'NT')")
    expect is_accepted("insert into entry values (1, 3, 2, 'NT')")
  })
}

test "the database refuses a result for an athlete with no lane, and a second next round" {
  with_rows(two_entries, () => {
    expect not is_accepted("insert into finish values (1, 2, 'DNS', null)")
    expect is_accepted("insert into finish values (1, 1, 'DNS', null)")
    expect is_accepted(
      "insert into event (meet_id, name, lanes, previous_id) values (1, 'A', 8, 1)"
    )
    expect not is_accepted(
      "insert into event (meet_id, name, lanes, previous_id) values (1, 'B', 8, 1)"
    )
  })
}

// ## Upgrades

// Earlier releases, each with how many of the migrations it had, and the first one that it lacked.
table Release           | step_count: Int {
  before_place_names    | 11  // add_place_name
  before_reserves       | 15  // add_qualifier_is_reserve
  before_last_revisions | 16  // create_last_revision
}

// Starts today's server on a database in which that release left these rows.
fn with_upgrade(release: Release, inserts: [Sql], scene: fn()) {
  steps = database.Migrations.steps[..release.step_count]
  test_db.run(main.main, steps, settings: test_settings, inserts: inserts, scene)
}

// Zoe and Mia are on the published sheet of event 1, and Zoe is in event 2, which is only seeded.
const seeded_without_names: [Sql] = [
  "insert into meet (name, day) values ('County Open', '2027-03-06')",
  "insert into event values (1, 1, '100 m', 8, 'published', 3), (2, 1, '200 m', 8, 'seeded', 0)",
  "insert into club (name) values ('Harriers')",
  "insert into athlete (club_id, name) values (1, 'Mia'), (1, 'Zoe')",
  "insert into entry values (1, 1, 1, 'NT'), (1, 2, 1, '12.40'), (2, 2, 1, 'NT')",
  "insert into place values (1, 1, 2, 1, 4), (1, 2, 1, 1, 6), (2, 2, 1, 1, 3)",
]

test "events that were seeded before places had names keep the names that they showed" {
  with_upgrade(:before_place_names, seeded_without_names, () => {
    secretary = signed_in("secretary")
    expect secretary.post("/coaches", new_coach("ann", 1)).status() == 201
    expect signed_in("ann").put("/athletes/2", named("Ivy")).status() == 200
    expect line_up(secretary, "/events/1") == "Zoe Mia" and line_up(secretary, "/events/2") == "Zoe"
    expect secretary.get("/events/1/heats").int_at("event.revision") == 3
    expect_sheet_to_match(secretary, "/events/1")

    expect secretary.delete("/events/1/entries/1").status() == 204
    expect line_up(secretary, "/events/1") == "Zoe"
  })
}

// Zoe and Mia qualified for event 2, and Mia has scratched from it. Yan and Xi finished behind
// them.
const advanced_before_reserves: [Sql] = [
  "insert into meet (name, day) values ('County Open', '2027-03-06')",
  "insert into event values (1, 1, '100 m', 8, 'started', 1, null), (2, 1, 'Final', 8, 'published', 2, 1)",
  "select setval('event_id_seq', 2)",
  "insert into club (name) values ('Harriers')",
  "insert into athlete (club_id, name) values (1, 'Zoe'), (1, 'Mia'), (1, 'Yan'), (1, 'Xi')",
  "insert into entry select 1, id, 1, 'NT' from athlete union select 2, 1, 1, '11.10'",
  "insert into place select 1, id, id, 1, id + 2, name from athlete union select 2, 1, 1, 1, 4, 'Zoe'",
  "insert into finish select 1, id, '11.' || id || '0', id from athlete",
  "insert into qualifier values (1, 1, 'by_place'), (1, 2, 'by_time')",
]

test "a round from before there were reserves has a place for each of its scratches" {
  with_upgrade(:before_reserves, advanced_before_reserves, () => {
    secretary = signed_in("secretary")
    expect secretary.post("/events/2/reserve", "\{}").int_at("revision") == 3
    expect is_conflict(secretary.post("/events/2/reserve", "\{}"), "no_vacancy")
    expect line_up(secretary, "/events/2") == "Zoe Yan"
  })
}

test "a round from before revisions were remembered leaves its last one when it's removed" {
  with_upgrade(:before_last_revisions, advanced_before_reserves, () => {
    secretary = signed_in("secretary")
    expect secretary.delete("/events/1/advance").text_at("scratched.0.athlete") == "Mia"
    expect secretary.delete("/events/1/advance?confirm=true").status() == 200
    expect secretary.post("/events/1/advance", next_round("Final", 1, 1)).int_at("revision") == 2
  })
}
