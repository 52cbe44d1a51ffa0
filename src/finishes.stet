// How each athlete's race ended, and the places that a heat's finishing order gives.
import error
import json { Json }
import sql { Row }
import ./marks { Hundredths, Mark }

pub type Outcome = time(Hundredths) | did_not_start | did_not_finish | disqualified

pub Outcome is Shown {
  fn text(self) -> Text {
    match self {
      :time(hundredths) => "{Mark.time(hundredths)}"
      :did_not_start => "DNS"
      :did_not_finish => "DNF"
      :disqualified => "DQ"
    }
  }
}

pub Outcome is FromText {
  misfit = "must be a time to the hundredth, such as 10.85 or 1:58.40, or DNS, DNF or DQ"

  fn read(text: Str) -> Outcome? {
    match text {
      "DNS" => :did_not_start
      "DNF" => :did_not_finish
      "DQ" => :disqualified
      else => if Mark.read(text) is some(:time(hundredths)) { :time(hundredths) } else { none }
    }
  }
}

pub Outcome is Row

// One line of a heat's results, as the secretary sends it.
pub data Line is Json { athlete_id: Int, result: Outcome }

// `place` counts from 1 in the athlete's heat, and is none for an athlete who has no time.
pub data Finish is Row { result: Outcome, place: Int? }

pub spec fn Finish.is_placed_if_timed(self) -> Bool {
  (@place is not none) == (@result is :time(_))
}

// Whether the lines have each of these athletes once and nobody else, with no time faster than an
// earlier one.
pub spec fn is_finishing_order(lines: [Line], athletes: [Int]) -> Bool {
  every line in lines { athletes.has(line.athlete_id) }
    and every id in athletes {
      any line in lines { line.athlete_id == id }
    }
    and is_in_order(lines)
}

spec fn is_in_order(lines: [Line]) -> Bool {
  every at, behind in lines {
    every ahead in lines[..at] {
      ahead.athlete_id != behind.athlete_id
        and if ahead.result is :time(first) and behind.result is :time(second) { first <= second }
    }
  }
}

// Each line's athlete has its result, and those with times are placed 1, 2, 3 and so on.
pub spec fn are_placed_as_listed(finishes: Map<Int, Finish>, lines: [Line]) -> Bool {
  every at, line in lines {
    finishes.get(line.athlete_id) is some(finish)
      and finish.result == line.result
      and match finish.place {
        some(place) => line.result is :time(_) and place == count_times(lines[..at]) + 1
        none => line.result is not :time(_)
      }
  }
}

spec fn count_times(lines: [Line]) -> Int { lines.count(line => line.result is :time(_)) }

// Returns each athlete's finish. Fails with 400 unless the lines are for exactly these athletes,
// and their times are in order.
pub fn place_heat(athletes: [Int], lines: [Line]) -> Map<Int, Finish> {
  claim succeeds == is_finishing_order(lines, athletes)
  claim if succeeds {
    every id: Int { result.has(id) == athletes.has(id) }
  }

  claim if succeeds { are_placed_as_listed(result, lines) }
  claim if succeeds {
    every _, finish in result { finish.is_placed_if_timed() }
  }

  var finishes = Map<Int, Finish>(), placed = 0, slowest = 0
  for at, line in lines {
    invariant placed == count_times(lines[..at]) and are_placed_as_listed(finishes, lines[..at])
    invariant every id, finish in finishes {
      athletes.has(id)
        and finish.is_placed_if_timed()
        and any done in lines[..at] { done.athlete_id == id }
    }

    invariant every done in lines[..at] {
      if done.result is :time(earlier) { earlier <= slowest }
    }

    invariant slowest == 0
      or any done in lines[..at] { done.result is :time(earlier) and earlier == slowest }
    invariant is_in_order(lines[..at])

    id = line.athlete_id
    if not athletes.has(id) { fail error.bad_request("Athlete {id} isn't in this heat.") }
    if finishes.has(id) { fail error.bad_request("Athlete {id} is listed twice.") }

    if line.result is :time(time) {
      if time < slowest {
        fail error.bad_request("Athlete {id}'s time is faster than one that's listed before it.")
      }

      slowest = time
      placed += 1
      finishes[id] = Finish { result: line.result, place: placed }
    } else {
      finishes[id] = Finish { result: line.result, place: none }
    }
  }

  for id in athletes {
    if not finishes.has(id) { fail error.bad_request("Athlete {id} is missing.") }
  }

  finishes
}
