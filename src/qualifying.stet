// Who goes through to the next round, by their place in a heat or by their time.
import json { Json }
import sql { Row }
import ./marks { Hundredths }

pub table Qualified | letter: Str {
  by_place          | "Q"
  by_time           | "q"
}

pub Qualified is Json {
  by_place as "Q"
  by_time as "q"
}

pub Qualified is Row

// An athlete who has a time.
pub data Finisher { athlete_id: Int, heat: Int, place: Int, time: Hundredths }

pub type Quota = Int where 0 <= it <= 1000

// `prefer` is the judges' decision on a tie, as the ids of those who go through.
pub data Rule { by_place: Quota, by_time: Quota, prefer: List<Int> = [] }

// The judges have to say which of these athletes get the last `places` by time.
pub data Tie { tied: List<Finisher>, places: Int }

// Returns how each qualifier got through, by their id. Fails with a Tie that `prefer` doesn't
// settle.
pub fn choose(finishers: [Finisher], rule: Rule) -> Map<Int, Qualified> {
  proved require finishers.all_distinct(finisher => finisher.athlete_id)

  // Only finishers qualify, and each heat's first few do so by place.
  claim if succeeds {
    every id, _ in result {
      any finisher in finishers { finisher.athlete_id == id }
    }
  }

  claim if succeeds {
    every finisher in finishers {
      (result.get(finisher.athlete_id) == :by_place) == (finisher.place <= rule.by_place)
    }
  }

  // The places by time are all filled, if there are enough other finishers.
  claim if succeeds {
    result.values().count(how => how == :by_time)
      == min(rule.by_time, finishers.count(finisher => finisher.place > rule.by_place))
  }

  // Nobody qualifies by time at the expense of someone who beat them.
  claim if succeeds {
    every through in finishers {
      every other in finishers {
        if result.get(through.athlete_id) == :by_time and beat(other, through) {
          result.has(other.athlete_id)
        }
      }
    }
  }

  // It takes equal times in different heats to need the judges.
  claim if fails {
    any a in finishers {
      any b in finishers {
        a.time == b.time
          and a.heat != b.heat
          and a.place > rule.by_place
          and b.place > rule.by_place
      }
    }
  }

  var qualifiers = Map<Int, Qualified>()
  for finisher in finishers {
    invariant every id, how in qualifiers {
      how == :by_place
        and any placed in finishers { placed.athlete_id == id and placed.place <= rule.by_place }
    }

    if finisher.place <= rule.by_place { qualifiers[finisher.athlete_id] = :by_place }
  }

  prove every finisher in finishers {
    qualifiers.has(finisher.athlete_id) == (finisher.place <= rule.by_place)
  }

  others = finishers.filter(finisher => finisher.place > rule.by_place)
  by_time = fastest(others, rule.by_time, rule.prefer)
  spec by_place = qualifiers
  prove every through in by_time {
    finishers.has(through) and not by_place.has(through.athlete_id)
  }

  for at, finisher in by_time {
    invariant qualifiers.values().count(how => how == :by_time) == at
    invariant every id: Int {
      qualifiers.get(id)
        == if by_time[..at].any(done => done.athlete_id == id) {
          some(Qualified.by_time)
        } else {
          by_place.get(id)
        }
    }

    qualifiers[finisher.athlete_id] = :by_time
  }

  qualifiers
}

// Whether `ahead` was faster, or finished ahead in the same heat on an equal time.
pub spec fn beat(ahead: Finisher, behind: Finisher) -> Bool {
  ahead.time < behind.time
    or (ahead.time == behind.time and ahead.heat == behind.heat and ahead.place < behind.place)
}

// Fills some places by time. Fails with a Tie that `prefer` doesn't settle.
pub fn fastest(finishers: [Finisher], wanted: Quota, prefer: [Int]) -> List<Finisher> {
  proved require finishers.all_distinct(finisher => finisher.athlete_id)
  claim if succeeds { result.size == min(wanted, finishers.size) }
  claim if succeeds { result.all_distinct(finisher => finisher.athlete_id) }
  claim if succeeds {
    every through in result { finishers.has(through) }
  }

  claim if succeeds {
    every through in result {
      every other in finishers {
        if beat(other, through) { result.has(other) }
      }
    }
  }

  claim if fails {
    any a in finishers {
      any b in finishers { a.time == b.time and a.heat != b.heat }
    }
  }

  ranked = finishers.sorted_by(finisher => (finisher.time, finisher.heat, finisher.place))
  prove ranked.all_distinct(finisher => finisher.athlete_id)
  first_out = ranked.get(wanted) else return ranked
  faster = ranked.filter(finisher => finisher.time < first_out.time)
  tied = ranked.filter(finisher => finisher.time == first_out.time)
  places = wanted - faster.size
  if places == 0 or tied.all(finisher => finisher.heat == first_out.heat) {
    return ranked[..wanted]
  }

  prove faster.all_distinct(finisher => finisher.athlete_id)
  chosen = settle(Tie { tied, places }, prefer)
  prove every through in chosen { ranked.has(through) and through.time == first_out.time }
  prove every through in faster { ranked.has(through) and through.time < first_out.time }

  faster + chosen
}

// Returns those whom the judges prefer, or fails with the tie.
fn settle(tie: Tie, prefer: [Int]) -> List<Finisher> {
  proved require tie.tied.all_distinct(finisher => finisher.athlete_id)
  claim if succeeds {
    result.size == tie.places and result.all_distinct(finisher => finisher.athlete_id)
  }

  claim if succeeds {
    every through in result { tie.tied.has(through) and prefer.has(through.athlete_id) }
  }

  claim if succeeds {
    every through in result {
      every other in tie.tied {
        if other.heat == through.heat and other.place < through.place { result.has(other) }
      }
    }
  }

  chosen = tie.tied.filter(finisher => prefer.has(finisher.athlete_id))
  left_out = tie.tied.filter(finisher => not prefer.has(finisher.athlete_id))
  passes_over = left_out.any(ahead => {
    chosen.any(behind => ahead.heat == behind.heat and ahead.place < behind.place)
  })

  if prefer.size != tie.places or chosen.size != tie.places or passes_over { fail tie }
  chosen
}
