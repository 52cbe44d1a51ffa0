// Advancing to a next round, on the real server.
import keys { FakeKeys }
import server/scenarios { anonymous }
import ./scenes {
  expect_sheet_to_match, heats_of, is_conflict, line_up, mark, named, path_of, take_steps,
  with_server,
}
import ./sprint {
  finished_sprint, first_qualifiers, heat_1, heat_2, id_of, next_round, results_page,
  started_sprint,
}

with scenarios
with Keys, KeyChecks = FakeKeys.with_keys([("DATABASE_URL", "".bytes)])

test "the final is seeded from the times of those who qualify by place and by time" {
  with_server(() => {
    first = finished_sprint()
    secretary = first.secretary
    reply = first.advance("Final", 2, 3)
    expect reply.status() == 201
    expect reply.body
      == `{"id":2,"meet_id":1,"name":"Final","lanes":8,"status":"seeded","revision":0,"previous_id":1}`
    expect first.ann.get("/meets/1/events").json_at("items.0.previous_id") == "null"

    expect first.qualified() == first_qualifiers
    expect results_page(first.event)[0][2..] == [
      "2 | A2 | bo's club | 11.10 | Q",
      "3 | A3 | ann's club | 11.20 | q",
      "4 | A4 | bo's club | 11.30 | q",
      "5 | A5 | ann's club | 11.40 | q",
      "6 | A6 | bo's club | 11.50",
    ]

    expect line_up(secretary, "/events/2") == "A1 A2 A3 A4 A5 B1 B2"
    drawn = heats_of(secretary, "/events/2")[0].lanes.sorted_by(lane => lane.seed)
    expect drawn.map(lane => lane.mark).join(" ") == "11.00 11.10 11.20 11.30 11.40 11.45 11.60"
    expect drawn[..4].map(lane => lane.lane).sorted() == [3, 4, 5, 6]
    expect drawn[4..6].map(lane => lane.lane).sorted() == [2, 7] and drawn[6].lane is 1 | 8
    expect drawn.all(lane => lane.result is none and lane.qualified is none)

    expect anonymous().get("/events/2/sheet").status() == 404
    expect secretary.post("/events/2/publish", "").int_at("revision") == 1
    expect_sheet_to_match(secretary, "/events/2")

    for name in ["Final B", "Final"] { expect is_conflict(first.advance(name, 2, 3), "advanced") }
    expect is_conflict(first.send_heat(1, heat_1), "advanced")
    expect is_conflict(first.clear_heat(1), "advanced") and first.clear_heat(3).status() == 404
    expect is_conflict(secretary.delete("{first.event}/start"), "has_results")
  })
}

test "a refused advance leaves no event and no qualifiers" {
  with_server(() => {
    first = started_sprint()
    secretary = first.secretary
    for (heat, lines) in [(2, heat_2), (1, heat_1)] {
      expect is_conflict(first.advance("Final", 2, 3), "results_missing")
      expect first.send_heat(heat, lines).status() == 200
    }

    expect is_conflict(first.advance("Final", 0, 0), "no_qualifiers")
    expect is_conflict(first.advance("100 m", 2, 3), "name_taken")
    for (by_place, by_time) in [(-1, 3), (2, -1), (1001, 3), (2, 1001)] {
      expect first.advance("Final", by_place, by_time).status() == 400
    }

    expect first.advance("", 2, 3).status() == 400
    expect secretary.post("{first.event}/advance", `{"name":"Final","by_place":2}`).status() == 400
    expect first.ann.post("{first.event}/advance", next_round("Final", 2, 3)).status() == 403
    expect secretary.post("/events/99/advance", next_round("Final", 2, 3)).status() == 404
    expect first.event_names() == ["100 m"] and first.qualified() == ""

    // Heat 2 has only four finishers, and A6 doesn't get its fifth place.
    semis = first.next("Final", 5, 0).event
    expect line_up(secretary, semis) == "A1 A4 A5 B3 B4 | A2 A3 B1 B2"
    expect first.qualified() == "A1 Q, A2 Q, A3 Q, A4 Q, A5 Q, B1 Q, B2 Q, B3 Q, B4 Q"

    // An event that isn't started has no results, even if it has no heats to wait for.
    for step in ["publish", "reopen"] {
      take_steps(secretary, semis, [step])
      expect is_conflict(
        secretary.post("{semis}/advance", next_round("F", 2, 3)),
        "results_missing",
      )
    }
  })
}

test "the judges decide a tie between heats, and finishing order one within a heat" {
  with_server(() => {
    first = finished_sprint()
    _ = first.send_heat(2, "B1 11.05, B2 11.15, B3 11.20, B4 11.20, B5 DNS, B6 DNS")
    unsettling: List<List<Str>> = [[], ["B4"], ["A3", "B3"]]
    for prefer in unsettling {
      refusal = first.advance("Final", 2, 1, prefer)
      expect is_conflict(refusal, "tie") and refusal.int_at("places") == 1
      expect refusal.text_at("error").starts_with("A3, B3, B4 are tied for 1 place.")
      expect refusal.json_at("tied")
        == `[{"athlete_id":8,"athlete":"A3","heat":1,"place":3},`
          + `{"athlete_id":7,"athlete":"B3","heat":2,"place":3},`
          + `{"athlete_id":6,"athlete":"B4","heat":2,"place":4}]`
      expect first.event_names() == ["100 m"] and first.qualified() == ""
    }

    expect first.advance("Final", 2, 1, ["B3"]).status() == 201
    expect first.qualified() == "A1 Q, A2 Q, B1 Q, B2 Q, B3 q"

    expect first.remove_next().status() == 200 and first.advance("Final", 2, 3).status() == 201
    expect first.qualified() == "A1 Q, A2 Q, A3 q, B1 Q, B2 Q, B3 q, B4 q"

    expect first.remove_next().status() == 200
    expect first.send_heat(1, heat_1.replace("11.20", "11.25")).status() == 200
    expect first.advance("Final", 2, 1).status() == 201
    expect first.qualified() == "A1 Q, A2 Q, B1 Q, B2 Q, B3 q"
  })
}

test "a later round has only its qualifiers, under the names on the earlier sheet" {
  with_server(() => {
    first = finished_sprint()
    (secretary, ann, bo) = (first.secretary, first.ann, first.bo)
    _ = secretary.put("{first.event}/names/{id_of("A1")}", named("Zoe Budd"))
    expect ann.put("/athletes/{id_of("A1")}", named("Ivy Stone")).status() == 200
    expect first.advance("Final", 2, 3).status() == 201
    expect results_page(first.event)[0][1] == "1 | Zoe Budd | ann's club | 11.00 | Q"
    expect line_up(secretary, "/events/2") == "Zoe Budd A2 A3 A4 A5 B1 B2"

    listed = bo.get("/events/2/entries")
    expect listed.int_at("entries.size") == 3 and not listed.contains("ann's club")
    expect ann.delete("/events/2/entries/{id_of("B2")}").status() == 404
    expect bo.delete("/events/2/entries/{id_of("B2")}").status() == 204
    expect line_up(secretary, "/events/2") == "Zoe Budd A2 A3 A4 A5 B1"
    expect first.qualified() == "A2 Q, A3 q, A4 q, A5 q, B1 Q, B2 Q, Zoe Budd Q"

    for step in ["publish", "reopen", "seed"] {
      take_steps(secretary, "/events/2", [step])
      for (coach, name) in [(bo, "A6"), (bo, "B2"), (ann, "A1")] {
        expect is_conflict(
          coach.put("/events/2/entries/{id_of(name)}", mark("9.00")),
          "qualifiers_only",
        )
      }
    }

    expect line_up(secretary, "/events/2") == "Zoe Budd A2 A3 A4 A5 B1"

    // A later correction of the earlier sheet waits for the next seeding.
    _ = secretary.put("{first.event}/names/{id_of("A2")}", named("Mia"))
    _ = secretary.put("/events/2/names/{id_of("A3")}", named("Yan"))
    expect ann.delete("/events/2/entries/{id_of("B1")}").status() == 204
    expect line_up(secretary, "/events/2") == "Zoe Budd A2 Yan A4 A5"
    take_steps(secretary, "/events/2", ["reopen", "seed"])
    expect line_up(secretary, "/events/2") == "Zoe Budd Mia A3 A4 A5"
  })
}

test "a later round is advanced by its own results" {
  with_server(() => {
    first = finished_sprint()
    semis = first.next("Semi-finals", 5, 0)

    semis.take_steps(["publish", "start"])
    expect semis.send_heat(1, "B4 10.70, A1 10.90, A4 10.95, A5 11.05, B3 11.15").status() == 200
    expect semis.send_heat(2, "A3 10.80, B2 11.25, A2 11.35, B1 11.55").status() == 200

    expect semis.advance("Final", 2, 0).int_at("previous_id") == 2
    drawn = heats_of(semis.secretary, "/events/3").flat_map(heat => heat.lanes)
    expect drawn.map(lane => "{lane.athlete} {lane.mark}").sorted()
      == ["A1 10.90", "A3 10.80", "B2 11.25", "B4 10.70"]
    expect semis.qualified() == "A1 Q, A3 Q, B2 Q, B4 Q"
  })
}

test "an advance that's retried after a lost reply or a crash makes one whole final" {
  set_time_limit(5m)
  with_server(() => {
    first = finished_sprint()
    retrying = first.with_key()
    _ = simulate(() => retrying.advance("Final", 1, 1))
    reply = retrying.advance("Final", 1, 1)
    expect reply.status() == 201 and first.event_names() == ["100 m", "Final"]
    expect line_up(first.secretary, path_of(reply)) == "A1 A2 B1"
    expect first.qualified() == "A1 Q, A2 q, B1 Q"
  })
}
