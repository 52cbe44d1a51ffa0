// Calling up reserves, on the real server.
import keys { FakeKeys }
import server/scenarios
import ./scenes { ShownLane, expect_sheet_to_match, heats_of, line_up, with_server }
import ./sprint { Sprint, id_of, is_conflict }

with scenarios
with Keys, KeyChecks = FakeKeys.with_keys([("DATABASE_URL", "".bytes)])

const first_qualifiers = "A1 Q, A2 Q, A3 q, A4 q, A5 q, B1 Q, B2 Q"

// The lanes of a round that has one heat, in seed order.
fn seeds_of(round: Sprint) -> List<ShownLane> {
  heats_of(round.secretary, round.event)[0].lanes.sorted_by(lane => lane.seed)
}

test "the next fastest fills the place that a scratch has left, and no other" {
  with_server(() => {
    first = Sprint.finished()
    final = first.published_final()
    expect is_conflict(final.call_up(), "no_vacancy")
    expect is_conflict(first.call_up(), "first_round")
    expect final.secretary.post("/events/99/reserve", "\{}").status() == 404

    expect final.scratch("B2").status() == 204
    before = seeds_of(final)
    expect final.bo.post("{final.event}/reserve", "\{}").status() == 403
    expect before.size == 6 and first.qualified() == first_qualifiers

    reply = final.call_up()
    expect reply.status() == 200
    expect reply.body
      == `{"id":2,"meet_id":1,"name":"Final","lanes":8,"status":"published","revision":3,"previous_id":1}`
    after = seeds_of(final)
    expect after.size == 7 and after[..6] == before
    expect after[6].athlete == "A6" and after[6].seed == 7 and after[6].mark == "11.50"
    expect after[6].lane is 1 | 8
    expect_sheet_to_match(final.secretary, final.event)
    expect first.qualified() == "A1 Q, A2 Q, A3 q, A4 q, A5 q, A6 q, B1 Q, B2 Q"

    expect final.bo.get("{final.event}/entries").json_at("entries.2")
      == `{"athlete_id":1,"athlete":"A6","club":"bo's club","mark":"11.50"}`
    expect not final.ann.get("{final.event}/entries").contains("A6")
    expect final.ann.delete("{final.event}/entries/{id_of("A6")}").status() == 404
    expect is_conflict(final.call_up(), "no_vacancy")
    expect final.revision() == 3 and first.revision() == 1
  })
}

test "a round takes no reserve until it's published, which is the last thing that's checked" {
  steps: List<Text> = each([], ["publish", "reopen"], ["publish", "reopen", "seed"])
  with_server(() => {
    first = Sprint.finished()
    final = Sprint { ..copy first, event: "/events/{first.advance("Final", 2, 3).int_at("id")}" }
    for step in steps {
      expect final.secretary.post("{final.event}/{step}", "").status() == 200
    }

    expect is_conflict(final.call_up(), "no_vacancy")
    expect final.scratch("B2").status() == 204
    expect is_conflict(final.call_up(), "not_published") and first.qualified() == first_qualifiers

    for step in ["seed", "publish"] { _ = final.secretary.post("{final.event}/{step}", "") }
    expect final.call_up().status() == 200
    expect line_up(final.secretary, final.event) == "A1 A2 A3 A4 A5 B1 A6"
  })
}
