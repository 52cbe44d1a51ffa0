// Removing a round, on the real server.
import keys { FakeKeys }
import server/scenarios { anonymous }
import ./scenes {
  add_coach, add_event, enter, is_conflict, line_up, named, path_of, results_of, signed_in,
  take_steps, with_server,
}
import ./sprint { finished_sprint, first_qualifiers, heat_1, id_of, next_round }

with scenarios
with Keys, KeyChecks = FakeKeys.with_keys([("DATABASE_URL", "".bytes)])

test "after a protest, the final is removed, and the corrected results give another" {
  with_server(() => {
    first = finished_sprint()
    secretary = first.secretary
    corrected = heat_1.replace("11.10", "DQ")
    expect first.advance("Final", 2, 3).status() == 201
    expect first.ann.delete("/events/2/entries/{id_of("A1")}").status() == 204
    take_steps(secretary, "/events/2", ["publish", "start"])
    expect is_conflict(first.send_heat(1, corrected), "advanced")
    expect is_conflict(first.remove_next(), "started")
    expect first.qualified() == first_qualifiers

    expect secretary.delete("/events/2/start").status() == 200
    expect first.ann.delete("{first.event}/advance").status() == 403
    for _ in 0..2 {
      reply = first.remove_next(is_confirmed: true)
      expect reply.status() == 200 and reply.text_at("name") == "100 m"
      expect reply.text_at("status") == "started" and reply.int_at("revision") == 1
    }

    for part in ["sheet", "heats", "entries", "results"] {
      expect secretary.get("/events/2/{part}").status() == 404
    }

    expect secretary.delete("/events/2/advance").status() == 404
    expect first.event_names() == ["100 m"] and first.qualified() == ""
    expect not anonymous().get("/meets/1/sheets").contains("Final")

    // A1's scratch went with the round that it was from.
    expect first.send_heat(1, corrected).status() == 200
    final = first.next("Final").event
    expect first.qualified() == "A1 Q, A3 Q, A4 q, A5 q, A6 q, B1 Q, B2 Q"
    expect final != "/events/2" and line_up(secretary, final) == "A1 A3 A4 A5 B1 A6 B2"
  })
}

test "a round that everyone has scratched from still counts, until it's removed" {
  with_server(() => {
    first = finished_sprint()
    final = first.next("Final", 0, 1)
    expect final.scratch("A1").status() == 204
    final.take_steps(["publish", "start"])
    expect is_conflict(final.advance("Run-off", 1, 1), "no_qualifiers")

    expect final.secretary.delete("{final.event}/start").status() == 200
    final.take_steps(["reopen"])
    expect is_conflict(first.advance("Final B", 0, 1), "advanced") and first.qualified() == "A1 q"
    expect first.remove_next(is_confirmed: true).status() == 200
      and first.event_names() == ["100 m"]
  })
}

test "removing a third round leaves the rounds before it as they were" {
  with_server(() => {
    first = finished_sprint()
    semis = first.next("Semi-finals", 5, 0)
    semis.take_steps(["publish", "start"])
    expect semis.send_heat(1, "B4 10.70, A1 10.90, A4 10.95, A5 11.05, B3 11.15").status() == 200
    expect semis.send_heat(2, "A3 10.80, B2 11.25, A2 11.35, B1 11.55").status() == 200
    expect semis.advance("Final", 2, 0).status() == 201
    expect is_conflict(first.remove_next(), "started")

    expect semis.remove_next().int_at("previous_id") == 1 and semis.qualified() == ""
    expect first.event_names() == ["100 m", "Semi-finals"] and first.qualified().count("Q") == 9
  })
}

test "removing a round removes its reserves" {
  with_server(() => {
    first = finished_sprint()
    removed = first.published_final()
    expect removed.scratch("B2").status() == 204 and removed.call_up().status() == 200
    expect first.remove_next(is_confirmed: true).status() == 200 and first.qualified() == ""
    expect removed.call_up().status() == 404

    final = first.published_final()
    expect line_up(final.secretary, final.event) == "A1 A2 A3 A4 A5 B1 B2"
    expect first.qualified() == first_qualifiers and is_conflict(final.call_up(), "no_vacancy")
  })
}

// ## Being asked about scratches

test "the secretary is asked before a removal forgets who scratched" {
  with_server(() => {
    first = finished_sprint()
    final = first.published_final()
    expect final.scratch("B2").status() == 204 and final.call_up().status() == 200
    expect final.scratch("A6").status() == 204
    sheet = anonymous().get("{final.event}/sheet").body

    refusal = first.remove_next()
    expect is_conflict(refusal, "has_scratches")
    expect refusal.json_at("scratched")
      == `[{"athlete_id":1,"athlete":"A6"},{"athlete_id":10,"athlete":"B2"}]`
    expect anonymous().get("{final.event}/sheet").body == sheet and sheet.contains("Revision 4<")
    expect first.qualified() == "A1 Q, A2 Q, A3 q, A4 q, A5 q, A6 q, B1 Q, B2 Q"

    expect first.bo.delete("{first.event}/advance?confirm=true").status() == 403
    expect first.remove_next(is_confirmed: true).status() == 200
    again = first.next("Final")
    expect line_up(first.secretary, again.event) == "A1 A2 A3 A4 A5 B1 B2"
    expect again.revision() == 4 and anonymous().get("{again.event}/sheet").status() == 404
    expect again.publish() == 5
  })
}

test "a started round can't be removed by confirming, and a reopened one still has its scratches" {
  with_server(() => {
    first = finished_sprint()
    (final, secretary) = (first.published_final(), first.secretary)
    expect final.scratch("B2").status() == 204
    final.take_steps(["start"])
    for is_confirmed in [false, true] {
      expect is_conflict(first.remove_next(is_confirmed), "started")
    }

    expect secretary.delete("{final.event}/start").status() == 200
    final.take_steps(["reopen"])
    refusal = first.remove_next()
    expect is_conflict(refusal, "has_scratches")
    expect refusal.json_at("scratched") == `[{"athlete_id":10,"athlete":"B2"}]`
  })
}

test "whoever scratched is listed under their name on the earlier sheet" {
  with_server(() => {
    first = finished_sprint()
    (final, secretary) = (first.published_final(), first.secretary)
    for (event, name) in [(first.event, "Zoe Budd"), (final.event, "Mia")] {
      expect secretary.put("{event}/names/{id_of("B2")}", named(name)).status() == 200
    }

    expect first.bo.put("/athletes/{id_of("B2")}", named("Ivy Stone")).status() == 200
    expect final.scratch("B2").status() == 204
    refusal = first.remove_next()
    expect is_conflict(refusal, "has_scratches")
    expect refusal.json_at("scratched") == `[{"athlete_id":10,"athlete":"Zoe Budd"}]`
  })
}

test "only `confirm=true` confirms, and a refusal doesn't use up an idempotency key" {
  with_server(() => {
    first = finished_sprint()
    expect first.published_final().scratch("B2").status() == 204
    (secretary, path) = (first.with_key().secretary, "{first.event}/advance")
    for query in ["", "?confirm=false", "?confirmed=true"] {
      expect is_conflict(secretary.delete("{path}{query}"), "has_scratches")
    }

    expect secretary.delete("{path}?confirm=no%20thanks").status() == 400
    expect first.event_names() == ["100 m", "Final"]
    expect secretary.delete("{path}?confirm=true").status() == 200
    expect first.event_names() == ["100 m"]
  })
}

test "an emptied final can only be removed, and lists two of one name in order of id" {
  with_server(() => {
    secretary = signed_in("secretary")
    (ann, event) = (add_coach(secretary, "ann"), add_event(secretary))
    _ = (enter(ann, event, "Zoe", "12.40"), enter(ann, event, "Mia", "12.50"))
    take_steps(secretary, event, ["seed", "publish"])
    expect secretary.post("{event}/start", "").int_at("revision") == 1
    results = results_of([(2, "12.10"), (1, "12.20")])
    expect secretary.put("{event}/results/1", results).status() == 200
    final = path_of(secretary.post("{event}/advance", next_round("Final", 2, 0)))
    for (id, revision) in [(1, 2), (2, 3)] {
      expect secretary.put("{event}/names/{id}", named("Zoe Budd")).int_at("revision") == revision
    }

    take_steps(secretary, final, ["reopen"])
    for id in [2, 1] { expect ann.delete("{final}/entries/{id}").status() == 204 }
    expect is_conflict(secretary.post("{final}/seed", ""), "no_entries")
    expect is_conflict(secretary.post("{final}/publish", ""), "not_seeded")
    expect is_conflict(secretary.post("{final}/reserve", "\{}"), "no_reserve")

    refusal = secretary.delete("{event}/advance")
    expect is_conflict(refusal, "has_scratches")
    expect refusal.json_at("scratched")
      == `[{"athlete_id":1,"athlete":"Zoe Budd"},{"athlete_id":2,"athlete":"Zoe Budd"}]`
    expect secretary.delete("{event}/advance?confirm=true").status() == 200
  })
}
