// Entering athletes in an open event, on the real server.
import keys { FakeKeys }
import server/scenarios
import ./scenes { add_coach, add_event, mark, signed_in, with_server }

with scenarios
with Keys, KeyChecks = FakeKeys.with_keys([("DATABASE_URL", "".bytes)])

test "a coach enters a mark, corrects it and scratches it" {
  with_server(() => {
    secretary = signed_in("secretary")
    (ann, event) = (add_coach(secretary, "ann"), add_event(secretary))
    entry = scenes.enter(ann, event, "Zoe", "12.4")
    expect ann.get("{event}/entries").text_at("entries.0.mark") == "12.40"

    expect ann.put(entry, mark("12.31")).status() == 204
    for bad in [mark("fast"), mark("12.345"), "\{}"] { expect ann.put(entry, bad).status() == 400 }
    expect ann.get("{event}/entries").int_at("entries.size") == 1
    expect ann.get("{event}/entries").text_at("entries.0.mark") == "12.31"

    expect ann.put("/events/99/entries/1", mark("12.31")).status() == 404
    expect ann.put("{event}/entries/99", mark("12.31")).status() == 404
    expect ann.delete(entry).status() == 204 and ann.delete(entry).status() == 404
    expect ann.get("{event}/entries").int_at("entries.size") == 0
  })
}

test "a coach sees and changes only their own club's entries" {
  with_server(() => {
    secretary = signed_in("secretary")
    (ann, bo, event) =
      (add_coach(secretary, "ann"), add_coach(secretary, "bo"), add_event(secretary))
    (zoe, _) = (scenes.enter(ann, event, "Zoe", "12.40"), scenes.enter(bo, event, "Yan", "NT"))
    expect bo.get("{event}/entries").int_at("entries.size") == 1
    expect not bo.get("{event}/entries").contains("Zoe")
    expect bo.put(zoe, mark("19.99")).status() == 404 and bo.delete(zoe).status() == 404

    // The secretary sees them all and can scratch any, but enters no marks.
    expect secretary.get("{event}/entries").int_at("entries.size") == 2
    expect secretary.put(zoe, mark("19.99")).status() == 403
    expect secretary.delete(zoe).status() == 204
    expect bo.put(zoe, mark("19.99")).status() == 404
  })
}
