// How a later round's revisions carry on from the last one under its name, on the real server.
import keys { FakeKeys }
import random
import server/scenarios { anonymous, kill, start }
import ./scenes {
  add_event, add_to_meet, details, is_conflict, line_up, mark, path_of, with_server,
}
import ./sprint { finished_sprint, id_of }

with scenarios
with Keys, KeyChecks = FakeKeys.with_keys([("DATABASE_URL", "".bytes)])

test "a round that's made again carries on from the last revision of its name, in its own meet" {
  with_server(() => {
    first = finished_sprint()
    _ = first.published_final()
    expect first.remove_next().status() == 200
    expect first.advance("Final", 2, 3).int_at("revision") == 1
      and first.remove_next().status() == 200
    kill()
    start([])

    expect first.next("Final").publish() == 2 and first.remove_next().status() == 200
    expect first.next("A Final").publish() == 1
    expect first.run_alone(add_event(first.secretary)).next("Final").publish() == 1
  })
}

test "a round carries on from its last revision, even if the round before it was made again" {
  with_server(() => {
    first = finished_sprint()
    for revision in 1..=3 {
      semi = first.next("Semi")
      expect semi.publish() == revision
      semi.take_steps(["start"])
      results = "A1 11.00, A2 11.10, A3 11.20, A4 11.30, A5 11.40, B1 11.45, B2 11.60"
      expect semi.send_heat(1, results).status() == 200
      expect semi.next("Final").publish() == revision

      expect semi.remove_next().status() == 200 and semi.clear_heat(1).status() == 200
      expect semi.secretary.delete("{semi.event}/start").status() == 200
      expect first.remove_next().status() == 200
    }
  })
}

test "a round that's made again under a mistyped name carries on once that's put right" {
  with_server(() => {
    first = finished_sprint()
    expect first.next("Final").publish() == 1 and first.remove_next().status() == 200
    again = first.next("Fnial")
    again.rename("Final")
    expect again.publish() == 2
  })
}

test "a round that's renamed before it's removed leaves a last revision under each name" {
  with_server(() => {
    first = finished_sprint()
    final = first.published_final()
    final.rename("Old Final")
    expect final.publish() == 2 and first.remove_next().status() == 200
    expect first.next("Final").publish() == 2 and first.remove_next().status() == 200
    expect first.next("Old Final").publish() == 3
  })
}

test "a first round neither carries on from a name's revisions, nor leaves any" {
  with_server(() => {
    first = finished_sprint()
    expect first.next("Final").publish() == 1 and first.remove_next().status() == 200
    added = first.in_event(add_to_meet(first.secretary, "Final"))
    expect added.revision() == 0
    expect added.ann.put("{added.event}/entries/{id_of("A1")}", mark("11.00")).status() == 204
    added.take_steps(["seed"])
    expect added.publish() == 1

    for (name, revision) in [("Open Race", 2), ("Fun Run", 3)] {
      added.rename(name)
      expect added.publish() == revision
    }

    expect first.next("Open Race").publish() == 1
  })
}

test "a refused rename leaves no revision behind, and a change of lanes goes with its round" {
  with_server(() => {
    first = finished_sprint()
    (final, secretary) = (first.next("Final"), first.secretary)
    expect final.publish() == 1
    expect is_conflict(secretary.put(final.event, details("A Final")), "seeded")
    final.take_steps(["reopen"])
    expect is_conflict(secretary.put(final.event, details("100 m")), "name_taken")

    narrowed = secretary.put(final.event, details("Final", 4))
    expect narrowed.status() == 200 and narrowed.int_at("revision") == 1
    final.take_steps(["seed"])
    expect final.publish() == 2 and line_up(secretary, final.event) == "A1 A4 A5 | A2 A3 B1 B2"

    expect first.remove_next().status() == 200
    again = first.advance("A Final", 2, 3)
    expect again.int_at("lanes") == 8 and again.int_at("revision") == 0
  })
}

const round_names: [Str] = ["Final", "A Final", "B Final"]

// A printed sheet shows its round's name and revision, and not its id. So however a meet's later
// rounds are made, renamed and removed, those two have to tell any two of their sheets apart.
test "no two sheets of a meet's later rounds have the same name and revision" {
  set_time_limit(5m)
  var rng = random.new(each(0..3))
  with_server(() => {
    first = finished_sprint()
    secretary = first.secretary
    firsts = [first.run_alone(add_to_meet(secretary, "200 m")), first]
    var finals: List<Text?> = [none, none]
    var printed = Map<(Text, Int), (Text, Text)>()  // each sheet's event and page
    for _ in 0..200 {
      (at, name) = (rng.below(2), round_names[rng.below(round_names.size)])
      final = finals[at] else {
        reply = firsts[at].advance(name, 2, 3)
        if reply.status() == 201 { finals[at] = path_of(reply) }
        continue
      }

      match rng.below(6) {
        0 | 1 => for step in ["seed", "publish"] { _ = secretary.post("{final}/{step}", "") }
        2 => _ = secretary.delete("{final}/entries/{id_of("A{rng.between(2, 5)}")}")
        3 | 4 => _ = (secretary.post("{final}/reopen", ""), secretary.put(final, details(name)))
        else => {
          expect firsts[at].remove_next(is_confirmed: true).status() == 200
          finals[at] = none
          continue
        }
      }

      page = anonymous().get("{final}/sheet")
      if page.status() == 404 { continue }
      shown = secretary.get("{final}/heats")
      heading = (shown.text_at("event.name"), shown.int_at("event.revision"))
      expect page.contains("<h1>{heading.0}</h1>") and page.contains("Revision {heading.1}<")
      sheet = (copy final, copy page.body)
      expect printed.get_or_insert(heading, sheet) == sheet
    }

    // Several rounds had sheets under each name.
    for name in round_names {
      expect Set.of(
        printed.entry_list().filter(one => one.key.0 == name).map(one => one.value.0)
      ).size > 1
    }
  })
}
