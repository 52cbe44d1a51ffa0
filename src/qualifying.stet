// Who goes through to the next round, by their place in a heat or by their time.
import json { Json }
import sql { Row }
import ./marks { Hundredths }

pub table Qualified | letter: Str {
  by_place          | "Q"
  by_time           | "q"
}

pub Qualified is Json {
  by_place as "Q"
  by_time as "q"
}

pub Qualified is Row

// An athlete who has a time.
pub data Finisher { athlete_id: Int, heat: Int, place: Int, time: Hundredths }

pub type Quota = Int where 0 <= it <= 1000

// `prefer` is the judges' decision on a tie, as the ids of those who go through.
pub data Rule { by_place: Quota, by_time: Quota, prefer: List<Int> = [] }

// The judges have to say which of these athletes get the last `places` by time.
pub data Tie { tied: List<Finisher>, places: Int }

// Returns how each qualifier got through, by their id. Fails with a Tie that `prefer` doesn't
// settle.
pub fn choose(finishers: [Finisher], rule: Rule) -> Map<Int, Qualified> {
  var qualifiers = Map<Int, Qualified>()
  for finisher in finishers {
    if finisher.place <= rule.by_place { qualifiers[finisher.athlete_id] = :by_place }
  }

  others = finishers.filter(finisher => finisher.place > rule.by_place)
  for finisher in fastest(others, rule.by_time, rule.prefer) {
    qualifiers[finisher.athlete_id] = :by_time
  }

  qualifiers
}

fn fastest(finishers: [Finisher], wanted: Quota, prefer: [Int]) -> List<Finisher> {
  ranked = finishers.sorted_by(finisher => (finisher.time, finisher.heat, finisher.place))
  first_out = ranked.get(wanted) else return ranked
  faster = ranked.filter(finisher => finisher.time < first_out.time)
  tied = ranked.filter(finisher => finisher.time == first_out.time)
  places = wanted - faster.size
  if places == 0 or tied.all(finisher => finisher.heat == first_out.heat) {
    return ranked[..wanted]
  }

  faster + settle(Tie { tied, places }, prefer)
}

// Returns those whom the judges prefer, or fails with the tie.
fn settle(tie: Tie, prefer: [Int]) -> List<Finisher> {
  chosen = tie.tied.filter(finisher => prefer.has(finisher.athlete_id))
  left_out = tie.tied.filter(finisher => not prefer.has(finisher.athlete_id))
  passes_over = left_out.any(ahead => {
    chosen.any(behind => ahead.heat == behind.heat and ahead.place < behind.place)
  })

  if prefer.size != tie.places or chosen.size != tie.places or passes_over { fail tie }
  chosen
}
