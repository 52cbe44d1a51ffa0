// Starting, reopening and correcting an event, on the real server.
import keys { FakeKeys }
import server/scenarios { anonymous }
import ./scenes {
  add_coach, add_event, add_to_meet, details, enter, enter_field, heats_of, is_conflict, line_up,
  mark, named, signed_in, take_steps, with_server,
}

with scenarios
with Keys, KeyChecks = FakeKeys.with_keys([("DATABASE_URL", "".bytes)])

// ## Starting

test "a started event keeps its sheet, until the start is undone" {
  with_server(() => {
    secretary = signed_in("secretary")
    (ann, bo, event) =
      (add_coach(secretary, "ann"), add_coach(secretary, "bo"), add_event(secretary))
    entry = enter_field(ann, event, 3)[0]
    take_steps(secretary, event, ["seed", "publish"])
    pages: List<Text> = ["/", "/meets/1/sheets", "{event}/sheet"]
    printed = pages.map(path => anonymous().get(path).body)

    expect ann.post("{event}/start", "").status() == 403
    for step in ["start", "start", "publish"] {
      reply = secretary.post("{event}/{step}", "")
      expect reply.status() == 200 and reply.text_at("status") == "started"
    }

    for refusal in [
      ann.delete(entry),
      secretary.delete(entry),
      secretary.post("{event}/reopen", ""),
    ] {
      expect is_conflict(refusal, "started")
    }

    expect bo.delete(entry).status() == 404 and ann.delete("{event}/start").status() == 403
    expect pages.map(path => anonymous().get(path).body) == printed

    expect secretary.delete("{event}/start").text_at("status") == "published"
    expect pages.map(path => anonymous().get(path).body) == printed
    expect ann.delete(entry).status() == 204
    expect anonymous().get("{event}/sheet").contains("Revision 2")

    for (step, status) in [("reopen", "open"), ("seed", "seeded")] {
      take_steps(secretary, event, [step])
      refusal = secretary.post("{event}/start", "")
      expect is_conflict(refusal, "not_published")
      expect secretary.delete("{event}/start").text_at("status") == status
    }
  })
}

test "a started event's names can be put right, and other changes are refused as before" {
  with_server(() => {
    secretary = signed_in("secretary")
    (ann, event) = (add_coach(secretary, "ann"), add_event(secretary))
    entry = enter(ann, event, "Zoe Bud", "58.00")
    take_steps(secretary, event, ["seed", "publish", "start"])

    expect is_conflict(ann.put(entry, mark("50.00")), "seeded")
    expect is_conflict(secretary.post("{event}/seed", ""), "seeded")
    expect is_conflict(secretary.put(event, details("400 m", 8)), "seeded")
    expect secretary.delete("{event}/entries/99").status() == 404

    corrected = secretary.put("{event}/names/1", named("Zoe Budd"))
    expect corrected.text_at("status") == "started" and corrected.int_at("revision") == 2
    expect anonymous().get("{event}/sheet").contains("Zoe Budd")
  })
}

// ## Reopening and correcting

test "reopening takes the sheet down, and lets a missed entry in" {
  with_server(() => {
    secretary = signed_in("secretary")
    (ann, event) = (add_coach(secretary, "ann"), add_event(secretary))
    _ = enter_field(ann, event, 3)
    take_steps(secretary, event, ["seed", "publish"])
    expect ann.post("{event}/reopen", "").status() == 403
    expect secretary.post("{event}/reopen", "").text_at("status") == "open"
    expect anonymous().get("{event}/sheet").status() == 404
      and heats_of(secretary, event).is_empty()

    expect anonymous().get("{event}/sheet").contains("<h1>Not published</h1>")

    _ = enter(ann, event, "Late", "59.00")
    expect secretary.post("{event}/seed", "").int_at("revision") == 1
    expect line_up(secretary, event) == "A Late B C"
    expect anonymous().get("{event}/sheet").status() == 404

    // The new sheet has the next number, however often it's published.
    for _ in 0..2 {
      expect secretary.post("{event}/publish", "").int_at("revision") == 2
    }
  })
}

test "an event's name and lanes can be changed until it's seeded" {
  with_server(() => {
    secretary = signed_in("secretary")
    (ann, event) = (add_coach(secretary, "ann"), add_event(secretary))
    _ = add_to_meet(secretary, "200 m")
    _ = enter_field(ann, event, 3)
    expect ann.put(event, details("400 m", 2)).status() == 403
    expect secretary.put(event, details("200 m", 2)).status() == 409
    expect secretary.put(event, details("400 m", 2)).text_at("name") == "400 m"

    take_steps(secretary, event, ["seed"])
    expect line_up(secretary, event) == "A | B C"
    expect is_conflict(secretary.put(event, details("400 m", 8)), "seeded")
  })
}

test "an event can keep its own name, but can't take another's" {
  with_server(() => {
    secretary = signed_in("secretary")
    _ = add_event(secretary)
    second = add_to_meet(secretary, "200 m")
    expect is_conflict(secretary.put(second, details("100 m", 8)), "name_taken")

    kept = secretary.put(second, details("200 m", 6))
    expect kept.status() == 200 and kept.int_at("lanes") == 6
  })
}
