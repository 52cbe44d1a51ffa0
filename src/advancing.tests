// Advancing to a next round, on the real server.
import keys { FakeKeys }
import server/scenarios { anonymous }
import ./scenes { expect_sheet_to_match, heats_of, line_up, with_server }
import ./sprint { Sprint, heat_1, heat_2, is_conflict, next_round, results_page }

with scenarios
with Keys, KeyChecks = FakeKeys.with_keys([("DATABASE_URL", "".bytes)])

test "the final is seeded from the times of those who qualify by place and by time" {
  with_server(() => {
    sprint = Sprint.finished()
    secretary = sprint.secretary
    reply = sprint.advance("Final", 2, 3)
    expect reply.status() == 201
    expect reply.body
      == `{"id":2,"meet_id":1,"name":"Final","lanes":8,"status":"seeded","revision":0,"previous_id":1}`
    expect sprint.ann.get("/meets/1/events").json_at("items.0.previous_id") == "null"

    expect sprint.qualified() == "A1 Q, A2 Q, A3 q, A4 q, A5 q, B1 Q, B2 Q"
    expect results_page(sprint.event)[0][2..] == [
      "2 | A2 | bo's club | 11.10 | Q",
      "3 | A3 | ann's club | 11.20 | q",
      "4 | A4 | bo's club | 11.30 | q",
      "5 | A5 | ann's club | 11.40 | q",
      "6 | A6 | bo's club | 11.50",
    ]

    expect line_up(secretary, "/events/2") == "A1 A2 A3 A4 A5 B1 B2"
    drawn = heats_of(secretary, "/events/2")[0].lanes.sorted_by(lane => lane.seed)
    expect drawn.map(lane => lane.mark).join(" ") == "11.00 11.10 11.20 11.30 11.40 11.45 11.60"
    expect drawn[..4].map(lane => lane.lane).sorted() == [3, 4, 5, 6]
    expect drawn[4..6].map(lane => lane.lane).sorted() == [2, 7] and drawn[6].lane is 1 | 8
    expect drawn.all(lane => lane.result is none and lane.qualified is none)

    expect anonymous().get("/events/2/sheet").status() == 404
    expect secretary.post("/events/2/publish", "").int_at("revision") == 1
    expect_sheet_to_match(secretary, "/events/2")

    for name in ["Final B", "Final"] { expect is_conflict(sprint.advance(name, 2, 3), "advanced") }
    expect is_conflict(sprint.send_heat(1, heat_1), "advanced")
    expect is_conflict(sprint.clear_heat(1), "advanced") and sprint.clear_heat(3).status() == 404
    expect is_conflict(secretary.delete("{sprint.event}/start"), "has_results")
  })
}

test "a refused advance leaves no event and no qualifiers" {
  with_server(() => {
    sprint = Sprint()
    secretary = sprint.secretary
    for (heat, lines) in [(2, heat_2), (1, heat_1)] {
      expect is_conflict(sprint.advance("Final", 2, 3), "results_missing")
      expect sprint.send_heat(heat, lines).status() == 200
    }

    expect is_conflict(sprint.advance("Final", 0, 0), "no_qualifiers")
    expect is_conflict(sprint.advance("100 m", 2, 3), "name_taken")
    for (by_place, by_time) in [(-1, 3), (2, -1), (1001, 3), (2, 1001)] {
      expect sprint.advance("Final", by_place, by_time).status() == 400
    }

    expect sprint.advance("", 2, 3).status() == 400
    expect secretary.post("{sprint.event}/advance", `{"name":"Final","by_place":2}`).status() == 400
    expect sprint.ann.post("{sprint.event}/advance", next_round("Final", 2, 3)).status() == 403
    expect secretary.post("/events/99/advance", next_round("Final", 2, 3)).status() == 404
    expect sprint.event_names() == ["100 m"] and sprint.qualified() == ""

    // Heat 2 has only four finishers, and A6 doesn't get its fifth place.
    semis = "/events/{sprint.advance("Final", 5, 0).int_at("id")}"
    expect line_up(secretary, semis) == "A1 A4 A5 B3 B4 | A2 A3 B1 B2"
    expect sprint.qualified() == "A1 Q, A2 Q, A3 Q, A4 Q, A5 Q, B1 Q, B2 Q, B3 Q, B4 Q"

    // An event that isn't started has no results, even if it has no heats to wait for.
    for step in ["publish", "reopen"] {
      _ = secretary.post("{semis}/{step}", "")
      expect is_conflict(
        secretary.post("{semis}/advance", next_round("F", 2, 3)),
        "results_missing",
      )
    }
  })
}
