// Calling up reserves, on the real server.
import keys { FakeKeys }
import server/scenarios
import ./scenes {
  ShownLane, expect_sheet_to_match, heats_of, is_conflict, line_up, named, with_server,
}
import ./sprint { Round, finished_sprint, first_qualifiers, id_of }

with scenarios
with Keys, KeyChecks = FakeKeys.with_keys([("DATABASE_URL", "".bytes)])

// The lanes of a round that has one heat, in seed order.
fn seeds_of(round: Round) -> List<ShownLane> {
  heats_of(round.secretary, round.event)[0].lanes.sorted_by(lane => lane.seed)
}

test "the next fastest fills the place that a scratch has left, and no other" {
  with_server(() => {
    first = finished_sprint()
    final = first.published_final()
    expect is_conflict(final.call_up(), "no_vacancy")
    expect is_conflict(first.call_up(), "first_round")
    expect final.secretary.post("/events/99/reserve", "\{}").status() == 404

    expect final.scratch("B2").status() == 204
    before = seeds_of(final)
    expect final.bo.post("{final.event}/reserve", "\{}").status() == 403
    expect before.size == 6 and first.qualified() == first_qualifiers

    reply = final.call_up()
    expect reply.status() == 200
    expect reply.body
      == `{"id":2,"meet_id":1,"name":"Final","lanes":8,"status":"published","revision":3,"previous_id":1}`
    after = seeds_of(final)
    expect after.size == 7 and after[..6] == before
    expect after[6].athlete == "A6" and after[6].seed == 7 and after[6].mark == "11.50"
    expect after[6].lane is 1 | 8
    expect_sheet_to_match(final.secretary, final.event)
    expect first.qualified() == "A1 Q, A2 Q, A3 q, A4 q, A5 q, A6 q, B1 Q, B2 Q"

    expect final.bo.get("{final.event}/entries").json_at("entries.2")
      == `{"athlete_id":1,"athlete":"A6","club":"bo's club","mark":"11.50"}`
    expect not final.ann.get("{final.event}/entries").contains("A6")
    expect final.ann.delete("{final.event}/entries/{id_of("A6")}").status() == 404
    expect is_conflict(final.call_up(), "no_vacancy")
    expect final.revision() == 3 and first.revision() == 1
  })
}

test "a reserve who is faster than a finalist takes their seed, and the others keep their lanes" {
  with_server(() => {
    final = finished_sprint().published_final()
    expect final.scratch("A1").status() == 204
    before = seeds_of(final)
    expect before[4..].map(lane => lane.lane).sorted() == [2, 7]

    expect final.call_up().status() == 200
    expect line_up(final.secretary, final.event) == "A2 A3 A4 A5 B1 A6 B2"
    after = seeds_of(final)
    expect after[..5] == before[..5] and after[5].lane == before[5].lane and after[6].lane is 1 | 8
  })
}

test "a reserve who scratches leaves the place for the next, until no finisher is left" {
  with_server(() => {
    first = finished_sprint()
    final = first.published_final()
    expect final.scratch("B2").status() == 204
    for reserve in ["A6", "B3", "B4"] {
      expect final.call_up().status() == 200
      expect line_up(final.secretary, final.event) == "A1 A2 A3 A4 A5 B1 {reserve}"
      expect final.scratch(reserve).status() == 204
    }

    expect is_conflict(final.call_up(), "no_reserve")
    expect line_up(final.secretary, final.event) == "A1 A2 A3 A4 A5 B1" and final.revision() == 8
    expect first.qualified() == "A1 Q, A2 Q, A3 q, A4 q, A5 q, A6 q, B1 Q, B2 Q, B3 q, B4 q"
  })
}

test "the judges decide between equal reserves from two heats, and finishing order within one" {
  with_server(() => {
    first = finished_sprint()
    _ = first.send_heat(2, "B1 11.45, B2 11.48, B3 11.50, B4 11.50, B5 DNF, B6 DQ")
    final = first.published_final()
    expect is_conflict(final.call_up(), "no_vacancy") and final.scratch("B2").status() == 204
    unsettling: List<List<Str>> = [[], ["B4"], ["B2"], ["A6", "B3"], ["A6", "A6"]]
    for prefer in unsettling {
      refusal = final.call_up(prefer)
      expect is_conflict(refusal, "tie") and refusal.int_at("places") == 1
      expect refusal.text_at("error").starts_with("A6, B3, B4 are tied for 1 place.")
      expect refusal.json_at("tied")
        == `[{"athlete_id":1,"athlete":"A6","heat":1,"place":6},`
          + `{"athlete_id":7,"athlete":"B3","heat":2,"place":3},`
          + `{"athlete_id":6,"athlete":"B4","heat":2,"place":4}]`
      expect final.revision() == 2 and first.qualified() == first_qualifiers
    }

    expect final.call_up(["A6"]).status() == 200 and final.scratch("A5").status() == 204
    before = seeds_of(final)
    expect final.call_up().status() == 200
    expect line_up(final.secretary, final.event) == "A1 A2 A3 A4 B1 A6 B3"
    expect seeds_of(final)[..6] == before
  })
}

test "a reserve has their name on the earlier sheet, and is needed in the round's results" {
  with_server(() => {
    first = finished_sprint()
    (final, secretary) = (first.published_final(), first.secretary)
    _ = secretary.put("{first.event}/names/{id_of("A6")}", named("Zoe Budd"))
    expect first.bo.put("/athletes/{id_of("A6")}", named("Ivy Stone")).status() == 200

    // Nobody else's name is read again.
    _ = secretary.put("{first.event}/names/{id_of("A2")}", named("Mia"))
    _ = secretary.put("{final.event}/names/{id_of("A3")}", named("Yan"))

    start = "{final.event}/start"
    expect final.scratch("B2").status() == 204 and secretary.post(start, "").status() == 200
    expect is_conflict(final.call_up(), "started")
    expect secretary.delete(start).status() == 200 and final.call_up().status() == 200
    expect line_up(secretary, final.event) == "A1 A2 Yan A4 A5 B1 Zoe Budd"
    expect_sheet_to_match(secretary, final.event)

    expect secretary.post(start, "").status() == 200 and is_conflict(final.call_up(), "started")
    others = "A1 11.00, A2 11.10, A3 11.20, A4 11.30, A5 11.40, B1 11.45"
    expect final.send_heat(1, others).status() == 400
    expect final.send_heat(1, "A6 10.90, {others}").status() == 200
  })
}

test "a reserve can bring back a second heat" {
  with_server(() => {
    semis = finished_sprint().published_final(5, 0)
    expect is_conflict(semis.call_up(), "no_vacancy") and semis.scratch("B4").status() == 204
    expect line_up(semis.secretary, semis.event) == "A1 A2 A3 A4 A5 B1 B2 B3"
    expect semis.call_up().status() == 200
    expect line_up(semis.secretary, semis.event) == "A1 A4 A5 B2 B3 | A2 A3 B1 A6"
    expect_sheet_to_match(semis.secretary, semis.event)

    // No finisher is left either, but that's checked later.
    expect is_conflict(semis.call_up(), "no_vacancy")
  })
}

test "a round that everyone has scratched from is filled one call at a time, and then seeded again" {
  with_server(() => {
    final = finished_sprint().published_final(1, 0)
    expect final.scratch("A1").status() == 204 and final.scratch("B1").status() == 204
    for filled in ["A2", "A2 A3"] {
      expect final.call_up().status() == 200 and line_up(final.secretary, final.event) == filled
    }

    for step in ["reopen", "seed", "publish"] {
      final.take_steps([step])
      expect is_conflict(final.call_up(), "no_vacancy")
    }

    expect line_up(final.secretary, final.event) == "A2 A3"
  })
}

test "a round takes no reserve until it's published, which is the last thing that's checked" {
  steps: List<Text> = each([], ["publish", "reopen"], ["publish", "reopen", "seed"])
  with_server(() => {
    first = finished_sprint()
    final = first.next("Final")
    final.take_steps(steps)

    expect is_conflict(final.call_up(), "no_vacancy")
    expect final.scratch("B2").status() == 204
    expect is_conflict(final.call_up(), "not_published") and first.qualified() == first_qualifiers

    if steps.last() == "reopen" { final.take_steps(["seed"]) }
    final.take_steps(["publish"])
    expect final.call_up().status() == 200
    expect line_up(final.secretary, final.event) == "A1 A2 A3 A4 A5 B1 A6"
  })
}

test "a call that's retried after a lost reply or a crash fills one of two places" {
  set_time_limit(5m)
  with_server(() => {
    first = finished_sprint()
    final = first.published_final(1, 0)
    expect final.scratch("A1").status() == 204 and final.scratch("B1").status() == 204
    retrying = final.with_key()
    _ = simulate(() => retrying.call_up())
    expect retrying.call_up().int_at("revision") == 4 and final.revision() == 4
    expect line_up(final.secretary, final.event) == "A2" and first.qualified() == "A1 Q, A2 q, B1 Q"
  })
}
