// A printed sheet shows its round's name and revision, and not its id. So however a meet's later
// rounds are made, renamed and removed, those two have to tell any two of their sheets apart.
import keys { FakeKeys }
import random
import server/scenarios { anonymous }
import ./scenes { add_to_meet, details, path_of, with_server }
import ./sprint { finished_sprint, id_of }

with scenarios
with Keys, KeyChecks = FakeKeys.with_keys([("DATABASE_URL", "".bytes)])

const round_names: [Str] = ["Final", "A Final", "B Final"]

test "no two sheets of a meet's later rounds have the same name and revision" {
  set_time_limit(5m)
  var rng = random.new(each(0..3))
  with_server(() => {
    first = finished_sprint()
    secretary = first.secretary
    firsts = [first.run_alone(add_to_meet(secretary, "200 m")), first]
    var finals: List<Text?> = [none, none]
    var printed = Map<(Text, Int), (Text, Text)>()  // each sheet's event and page
    for _ in 0..200 {
      (at, name) = (rng.below(2), round_names[rng.below(round_names.size)])
      final = finals[at] else {
        reply = firsts[at].advance(name, 2, 3)
        if reply.status() == 201 { finals[at] = path_of(reply) }
        continue
      }

      match rng.below(6) {
        0 | 1 => for step in ["seed", "publish"] { _ = secretary.post("{final}/{step}", "") }
        2 => _ = secretary.delete("{final}/entries/{id_of("A{rng.between(2, 5)}")}")
        3 | 4 => _ = (secretary.post("{final}/reopen", ""), secretary.put(final, details(name)))
        else => {
          expect firsts[at].remove_next(is_confirmed: true).status() == 200
          finals[at] = none
          continue
        }
      }

      page = anonymous().get("{final}/sheet")
      if page.status() == 404 { continue }
      shown = secretary.get("{final}/heats")
      heading = (shown.text_at("event.name"), shown.int_at("event.revision"))
      expect page.contains("<h1>{heading.0}</h1>") and page.contains("Revision {heading.1}<")
      sheet = (copy final, copy page.body)
      expect printed.get_or_insert(heading, sheet) == sheet
    }

    // Several rounds had sheets under each name.
    for name in round_names {
      expect Set.of(
        printed.entry_list().filter(one => one.key.0 == name).map(one => one.value.0)
      ).size > 1
    }
  })
}
