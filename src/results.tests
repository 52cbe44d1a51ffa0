// Recording results, on the real server.
import keys { FakeKeys }
import server/scenarios { anonymous }
import ./scenes {
  add_coach, add_event, enter, enter_field, heats_of, is_conflict, named, results_of, signed_in,
  take_steps, with_server,
}
import ./sprint { heat_1, heat_2, id_of, results_body, results_page, started_sprint }

with scenarios
with Keys, KeyChecks = FakeKeys.with_keys([("DATABASE_URL", "".bytes)])

const placed_1 = "A1 1 11.00, A2 2 11.10, A3 3 11.20, A4 4 11.30, A5 5 11.40, A6 6 11.50"
const placed_2 = "B1 1 11.45, B2 2 11.60, B3 3 11.70, B4 4 11.80, B5 - DNF, B6 - DQ"

test "a wrong list of results is refused with the reason, and changes nothing" {
  with_server(() => {
    first = started_sprint()
    wrong: List<(Text, Text)> = [
      (heat_1.replace(", A6 11.50", ""), "Athlete {id_of("A6")} is missing"),
      ("{heat_1}, A1 DQ", "Athlete {id_of("A1")} is listed twice"),
      (heat_1.replace("A6", "A1"), "Athlete {id_of("A1")} is listed twice"),
      ("{heat_1}, B1 11.60", "Athlete {id_of("B1")} isn't in this heat"),
      (heat_1.replace("11.10", "10.90"), "Athlete {id_of("A2")}'s time is faster"),
      (heat_1.replace("11.50", "NT"), "or DNS, DNF or DQ"),
    ]
    for recorded in ["", placed_1] {
      for (lines, reason) in wrong {
        refusal = first.send_heat(1, lines)
        expect refusal.status() == 400 and refusal.text_at("error").contains(reason)
      }

      expect first.secretary.put("{first.event}/results/1", `{"results":[]}`).status() == 400
      expect first.ann.put("{first.event}/results/1", results_body(heat_1)).status() == 403
      expect first.ann.delete("{first.event}/results/1").status() == 403
      for heat in [0, 3] {
        expect first.send_heat(heat, heat_1).status() == 404
        expect first.clear_heat(heat).status() == 404
      }

      expect first.recorded() == recorded
      expect first.send_heat(1, heat_1).status() == 200
    }
  })
}

test "a heat's results are replaced and cleared by themselves, and leave the sheet as it is" {
  with_server(() => {
    first = started_sprint()
    sheet = anonymous().get("{first.event}/sheet").body
    expect first.secretary.get("{first.event}/heats").body
        .count(`"result":null,"place":null,"qualified":null`)
      == 12

    reply = first.send_heat(2, "B6 DQ, B1 11.45, B2 11.60, B5 DNF, B3 11.70, B4 11.8")
    expect reply.text_at("status") == "started" and reply.int_at("revision") == 1
    expect first.recorded() == placed_2

    expect first.send_heat(1, "A2 11.00, A1 11.00, A3 DNS, A4 DNS, A5 DQ, A6 12.00").status() == 200
    expect first.recorded()
      == "A1 2 11.00, A2 1 11.00, A3 - DNS, A4 - DNS, A5 - DQ, A6 3 12.00, {placed_2}"
    expect first.send_heat(1, heat_1).status() == 200
    expect first.recorded() == "{placed_1}, {placed_2}"

    for _ in 0..2 {
      expect first.clear_heat(2).int_at("revision") == 1 and first.recorded() == placed_1
    }

    expect anonymous().get("{first.event}/sheet").body == sheet
  })
}

test "only a started event has results, and it stays started while it has any" {
  with_server(() => {
    first = started_sprint()
    expect first.send_heat(2, heat_2).status() == 200
    expect is_conflict(first.secretary.delete("{first.event}/start"), "has_results")
    expect first.clear_heat(2).text_at("status") == "started"
    expect first.secretary.delete("{first.event}/start").text_at("status") == "published"

    for step in ["publish", "reopen", "seed"] {
      first.take_steps([step])
      for heat in [2, 3] {
        expect is_conflict(first.send_heat(heat, heat_2), "not_started")
        expect is_conflict(first.clear_heat(heat), "not_started")
      }
    }

    expect first.secretary.put("/events/99/results/2", results_body(heat_2)).status() == 404
  })
}

test "the results page shows the heats that are in, with finishers first" {
  with_server(() => {
    first = started_sprint()
    path = "{first.event}/results"
    link = "<a href=\"{path}\">Results</a>"
    expect anonymous().get(path).status() == 404 and anonymous().get(path).contains("No results")
    expect not anonymous().get("/meets/1/sheets").body.contains(link)

    _ = first.send_heat(2, "B6 DQ, B1 11.45, B2 11.60, B3 11.70, B4 11.80, B5 DNF")
    expect anonymous().get("/meets/1/sheets").body.contains(link)
    [shown] = results_page(first.event) else panic("one heat is in")
    expect shown[..5] == [
      "Heat 2 of 2",
      "1 | B1 | ann's club | 11.45",
      "2 | B2 | bo's club | 11.60",
      "3 | B3 | ann's club | 11.70",
      "4 | B4 | bo's club | 11.80",
    ]
    expect shown[5..].sorted() == ["B5 | ann's club | DNF", "B6 | bo's club | DQ"]

    // It has the sheet's names, and not the coach's.
    _ = first.send_heat(1, heat_1)
    _ = first.secretary.put("{first.event}/names/{id_of("A1")}", named("Zoe Budd"))
    expect first.ann.put("/athletes/{id_of("A1")}", named("Ivy Stone")).status() == 200
    tables = results_page(first.event)
    expect tables[0][..2] == ["Heat 1 of 2", "1 | Zoe Budd | ann's club | 11.00"]
    expect tables.size == 2 and tables[1] == shown

    _ = (first.clear_heat(1), first.clear_heat(2))
    expect anonymous().get(path).status() == 404
    expect not anonymous().get("/meets/1/sheets").body.contains(link)
  })
}

test "those with no time are shown in lane order, and no page is cached" {
  with_server(() => {
    secretary = signed_in("secretary")
    (ann, event) = (add_coach(secretary, "ann"), add_event(secretary))
    _ = enter_field(ann, event, 4)
    take_steps(secretary, event, ["seed", "publish", "start"])

    ids = heats_of(secretary, event)[0].lanes
      .sorted_by(lane => -lane.lane)
      .map(lane => lane.athlete_id)
    outcomes = ["11.00", "DQ", "DNS", "DNF"]
    results = results_of(List.filled_by(4, at => (ids[at], outcomes[at])))
    expect secretary.put("{event}/results/1", results).status() == 200
    shown = results_page(event)[0][1..].map(row => copy row.cut_last(' ').1 else "")
    expect shown == ["11.00", "DNF", "DNS", "DQ"]

    pages: List<Text> = ["{event}/results", "{event}/sheet", "/meets/1/sheets", "/"]
    for path in pages {
      page = anonymous().get(path)
      expect page.status() == 200 and page.header("cache-control") == "no-cache"
    }
  })
}

test "a result is read first, then the event's start is checked, and then the heat" {
  with_server(() => {
    secretary = signed_in("secretary")
    (ann, event) = (add_coach(secretary, "ann"), add_event(secretary))
    _ = enter(ann, event, "Zoe", "12.40")
    take_steps(secretary, event, ["seed", "publish"])

    (heat, timed) = ("{event}/results/9", results_of([(1, "11.00")]))
    expect secretary.put(heat, results_of([(1, "NT")])).status() == 400
    expect is_conflict(secretary.put(heat, timed), "not_started")
    take_steps(secretary, event, ["start"])
    expect secretary.put(heat, timed).status() == 404
  })
}
