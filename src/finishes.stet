// How each athlete's race ended, and the places that a heat's finishing order gives.
import error
import json { Json }
import sql { Row }
import ./marks { Hundredths, Mark }

pub type Outcome = time(Hundredths) | did_not_start | did_not_finish | disqualified

pub Outcome is Shown {
  fn text(self) -> Text {
    match self {
      :time(hundredths) => "{Mark.time(hundredths)}"
      :did_not_start => "DNS"
      :did_not_finish => "DNF"
      :disqualified => "DQ"
    }
  }
}

pub Outcome is FromText {
  misfit = "must be a time to the hundredth, such as 10.85 or 1:58.40, or DNS, DNF or DQ"

  fn read(text: Str) -> Outcome? {
    match text {
      "DNS" => :did_not_start
      "DNF" => :did_not_finish
      "DQ" => :disqualified
      else => if Mark.read(text) is some(:time(hundredths)) { :time(hundredths) } else { none }
    }
  }
}

pub Outcome is Row

// One line of a heat's results, as the secretary sends it.
pub data Line is Json { athlete_id: Int, result: Outcome }

// `place` counts from 1 in the athlete's heat, and is none for an athlete who has no time.
pub data Finish is Row { result: Outcome, place: Int? }

// Returns each athlete's finish. Fails with 400 unless the lines are for exactly these athletes,
// and their times are in order.
pub fn place_heat(athletes: [Int], lines: [Line]) -> Map<Int, Finish> {
  var finishes = Map<Int, Finish>(), placed = 0, slowest = 0
  for line in lines {
    id = line.athlete_id
    if not athletes.has(id) { fail error.bad_request("Athlete {id} isn't in this heat.") }
    if finishes.has(id) { fail error.bad_request("Athlete {id} is listed twice.") }

    if line.result is :time(time) {
      if time < slowest {
        fail error.bad_request("Athlete {id}'s time is faster than one that's listed before it.")
      }

      slowest = time
      placed += 1
      finishes[id] = Finish { result: line.result, place: placed }
    } else {
      finishes[id] = Finish { result: line.result, place: none }
    }
  }

  for id in athletes {
    if not finishes.has(id) { fail error.bad_request("Athlete {id} is missing.") }
  }

  finishes
}
