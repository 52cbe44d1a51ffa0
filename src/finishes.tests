expect Outcome.read("1:58.4") == :time(11_840)
expect Outcome.read("DNS") == :did_not_start
expect Outcome.read("DNF") == :did_not_finish
expect Outcome.read("DQ") == :disqualified

test "a result is never NT, or anything else that isn't a time" {
  expect Outcome.read(each("NT", "", "dq", "DSQ", "0.00", "10.855")) is none
}

test "a result reads back as it's written" (outcome: Outcome) {
  expect Outcome.read("{outcome}") == outcome
}

// The athletes are numbered from 0, in the order that they're listed.
fn places_of(results: [Str]) -> List<Int?> {
  athletes = List.filled_by(results.size, id => id)
  lines = athletes.map(id => Line {
    athlete_id: id,
    result: Outcome.read(results[id]) else panic("it's a result"),
  })

  finishes = place_heat(athletes, lines)
  athletes.map(id => finishes[id].place)
}

expect places_of(["11.20", "11.2", "11.20"]) == [1, 2, 3]
expect places_of(["DQ", "59.99", "DNS", "1:00.00", "DNF"]) == [none, 1, none, 2, none]
expect places_of(["DNS", "DNS"]) == [none, none]
expect places_of(["11.00", "DNF", "10.99"]) fails error.Error { status: 400, .. }
