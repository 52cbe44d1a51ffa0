// What removing a round has to remember, on the real server.
import keys { FakeKeys }
import server/scenarios { anonymous }
import ./scenes { line_up, named, with_server }
import ./sprint { Sprint, id_of, is_conflict }

with scenarios
with Keys, KeyChecks = FakeKeys.with_keys([("DATABASE_URL", "".bytes)])

// ## Scratches

test "the secretary is asked before a removal forgets who scratched" {
  with_server(() => {
    first = Sprint.finished()
    final = first.published_final()
    expect final.scratch("B2").status() == 204 and final.call_up().status() == 200
    expect final.scratch("A6").status() == 204
    sheet = anonymous().get("{final.event}/sheet").body

    refusal = first.withdraw()
    expect is_conflict(refusal, "has_scratches")
    expect refusal.json_at("scratched")
      == `[{"athlete_id":1,"athlete":"A6"},{"athlete_id":10,"athlete":"B2"}]`
    expect anonymous().get("{final.event}/sheet").body == sheet and sheet.contains("Revision 4<")
    expect first.qualified() == "A1 Q, A2 Q, A3 q, A4 q, A5 q, A6 q, B1 Q, B2 Q"

    expect first.bo.delete("{first.event}/advance?confirm=true").status() == 403
    expect first.withdraw(is_confirmed: true).status() == 200
    again = "/events/{first.advance("Final", 2, 3).int_at("id")}"
    expect line_up(first.secretary, again) == "A1 A2 A3 A4 A5 B1 B2"
  })
}

test "a started round can't be removed by confirming, and a reopened one still has its scratches" {
  with_server(() => {
    first = Sprint.finished()
    (final, secretary) = (first.published_final(), first.secretary)
    expect final.scratch("B2").status() == 204
    expect secretary.post("{final.event}/start", "").status() == 200
    for is_confirmed in [false, true] {
      expect is_conflict(first.withdraw(is_confirmed), "started")
    }

    expect secretary.delete("{final.event}/start").status() == 200
    expect secretary.post("{final.event}/reopen", "").status() == 200
    refusal = first.withdraw()
    expect is_conflict(refusal, "has_scratches")
    expect refusal.json_at("scratched") == `[{"athlete_id":10,"athlete":"B2"}]`
  })
}

test "whoever scratched is listed under their name on the earlier sheet" {
  with_server(() => {
    first = Sprint.finished()
    (final, secretary) = (first.published_final(), first.secretary)
    for (event, name) in [(first.event, "Zoe Budd"), (final.event, "Mia")] {
      expect secretary.put("{event}/names/{id_of("B2")}", named(name)).status() == 200
    }

    expect first.bo.put("/athletes/{id_of("B2")}", named("Ivy Stone")).status() == 200
    expect final.scratch("B2").status() == 204
    refusal = first.withdraw()
    expect is_conflict(refusal, "has_scratches")
    expect refusal.json_at("scratched") == `[{"athlete_id":10,"athlete":"Zoe Budd"}]`
  })
}

test "only `confirm=true` confirms, and a refusal doesn't use up an idempotency key" {
  with_server(() => {
    first = Sprint.finished()
    expect first.published_final().scratch("B2").status() == 204
    (secretary, path) =
      (first.secretary.with_header("idempotency-key", "k"), "{first.event}/advance")
    for query in ["", "?confirm=false", "?confirmed=true"] {
      expect is_conflict(secretary.delete("{path}{query}"), "has_scratches")
    }

    expect secretary.delete("{path}?confirm=no%20thanks").status() == 400
    expect first.event_names() == ["100 m", "Final"]
    expect secretary.delete("{path}?confirm=true").status() == 200
    expect first.event_names() == ["100 m"]
  })
}
