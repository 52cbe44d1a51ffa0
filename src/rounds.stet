// An event and its next round, and the changes that need both. Like field.stet, this is plain code
// on plain values.
import error
import ./actors { Actor }
import ./field { Entry, EventState, Field, Qualifier, keeps_lanes, names_in }
import ./finishes { Finish }
import ./qualifying { Finisher, Rule }

// `later` is open and empty until `earlier` is advanced.
pub data Rounds { earlier: Field, later: Field }

// Everyone in the later round qualified for it, and has their club and the time that they ran.
pub spec fn Rounds.has_only_qualifiers(self) -> Bool {
  every id, entry in @later.entries {
    @earlier.qualifiers.has(id)
      and @earlier.entries.get(id)?.club_id == entry.club_id
      and @earlier.finishes.get(id) is some(finish)
      and finish.result is :time(time)
      and entry.mark == :time(time)
  }
}

pub spec fn Rounds.has_scratched(self, athlete_id: Int) -> Bool {
  @earlier.qualifiers.has(athlete_id) and not @later.entries.has(athlete_id)
}

// How many athletes the later round began with.
pub spec fn Rounds.first_size(self) -> Int {
  @earlier.qualifiers.values().count(qualifier => not qualifier.is_reserve)
}

// Marks the qualifiers, enters them in the later round with the times that they ran, and seeds it.
pub fn Rounds.advance(edit self, actor: Actor, rule: Rule, luck: u64) {
  // The later round has every qualifier, and is seeded under the names on the earlier sheet.
  claim if succeeds {
    every id, _ in @earlier.qualifiers { @later.entries.has(id) }
  }

  claim if succeeds {
    @later.event == EventState { ..(old @later).event, status: :seeded }
  }

  claim if succeeds {
    every id, place in @later.places { @earlier.places.get(id)?.name == place.name }
  }

  claim if succeeds and (old self).has_only_qualifiers() { @has_only_qualifiers() }
  claim if succeeds and (old @later).entries.is_empty() { @later.entries.size == @first_size() }

  // The qualifiers are the ones that the secretary's rule gives, from the recorded results.
  claim before qualifying.choose(given, given_rule) {
    given_rule == rule and are_finishers_of(given, old @earlier)
  }

  claim if succeeds {
    any qualifying.choose returned chosen {
      every id: Int { @earlier.qualifiers.get(id)?.qualified == chosen.get(id) }
    }
  }

  // Nobody qualifies by time while a faster finisher fails to qualify.
  claim if succeeds and (old @earlier).has_sound_results() {
    every through, qualifier in @earlier.qualifiers {
      every other, finish in @earlier.finishes {
        if qualifier.qualified == :by_time
            and @earlier.finishes.get(through)?.result is some(:time(slower))
            and finish.result is :time(faster)
            and faster < slower {
          @earlier.qualifiers.has(other)
        }
      }
    }
  }

  @earlier.check_advanceable(actor)
  finishers = finishers_of(@earlier)
  chosen = qualifying.choose(finishers, rule)
  if chosen.is_empty() {
    fail error.conflict("Nobody would qualify.", code: "no_qualifiers")
  }

  for at, finisher in finishers {
    invariant every id, qualifier in @earlier.qualifiers { chosen.get(id) == qualifier.qualified }
    invariant every id, _ in @earlier.qualifiers {
      any done in finishers[..at] { done.athlete_id == id }
    }

    invariant if (old self).has_only_qualifiers() { @has_only_qualifiers() }
    invariant @first_size() == @earlier.qualifiers.size
    invariant if (old @later).entries.is_empty() {
      @later.entries.size == @earlier.qualifiers.size
        and every id, _ in @later.entries { @earlier.qualifiers.has(id) }
    }

    invariant every done in finishers[..at] {
      if chosen.has(done.athlete_id) { @earlier.qualifiers.has(done.athlete_id) }
    }

    id = finisher.athlete_id
    qualified = chosen.get(id) else continue
    @earlier.qualifiers[id] = Qualifier { qualified }
    @later.entries[id] = Entry { club_id: @earlier.entries[id].club_id, mark: :time(finisher.time) }
  }

  prove every id: Int { @earlier.qualifiers.get(id)?.qualified == chosen.get(id) }
  @later.seed(actor, names_in(@earlier.places), luck)
}

// Fills one place that a scratch has left, with the fastest finisher who hasn't qualified.
pub fn Rounds.call_up(edit self, actor: Actor, prefer: [Int], luck: u64) {
  claim if succeeds and (old self).has_only_qualifiers() { @has_only_qualifiers() }
  claim if succeeds and (old @later).keeps_rules() {
    keeps_lanes((old @later).places, @later.places, @later.event.lanes)
  }

  // A published round's free place is filled, if someone is waiting and there can't be a tie.
  claim if actor is :secretary(_)
      and (old @later).event.status == :published
      and (old @later).entries.size < (old self).first_size()
      and has_clear_reserve(old @earlier) {
    succeeds
  }

  // The reserve is the only one who gains a letter, and is seeded under their earlier name.
  claim if succeeds {
    @earlier.qualifiers.size == (old @earlier).qualifiers.size + 1
  }

  claim if succeeds {
    every id, qualifier in @earlier.qualifiers {
      if not (old @earlier).qualifiers.has(id) {
        qualifier == Qualifier { qualified: :by_time, is_reserve: true }
          and @later.places.get(id) is some(place)
          and @earlier.places.get(id)?.name == place.name
      }
    }
  }

  // Everyone else keeps the name that they have in the later round.
  claim if succeeds {
    every id, place in @later.places {
      if (old @earlier).qualifiers.has(id) { (old @later).places.get(id)?.name == place.name }
    }
  }

  // One place by time is filled, with the judges' decision if it's needed.
  claim before qualifying.fastest(_, wanted, given_prefer) {
    wanted == 1 and given_prefer == prefer
  }

  // Nobody is called up while a faster finisher has no letter.
  claim if succeeds and (old @earlier).has_sound_results() {
    every reserve, _ in @earlier.qualifiers {
      every other, finish in @earlier.finishes {
        if not (old @earlier).qualifiers.has(reserve)
            and @earlier.finishes.get(reserve)?.result is some(:time(slower))
            and finish.result is :time(faster)
            and faster < slower {
          (old @earlier).qualifiers.has(other)
        }
      }
    }
  }

  actor.check_secretary()
  @later.check_not_started()
  began_with = @earlier.qualifiers.count((_, qualifier) => not qualifier.is_reserve)
  if @later.entries.size >= began_with {
    fail error.conflict("The round has as many athletes as it began with.", code: "no_vacancy")
  }

  waiting =
    finishers_of(@earlier).filter(finisher => not @earlier.qualifiers.has(finisher.athlete_id))
  [reserve] = qualifying.fastest(waiting, 1, prefer)
    else fail error.conflict("No finisher is left to call up.", code: "no_reserve")

  id = reserve.athlete_id
  entry = Entry { club_id: @earlier.entries[id].club_id, mark: :time(reserve.time) }
  @later.add_reserve(id, entry, @earlier.places[id].name, luck)
  @earlier.qualifiers[id] = Qualifier { qualified: :by_time, is_reserve: true }
}

// Those who have scratched from a round, which its removal would forget.
pub data Scratches { athlete_ids: List<Int> }

// Undoes `advance`, which leaves the later round empty, so that its row can be deleted.
pub fn Rounds.remove_later(edit self, actor: Actor) {
  claim succeeds
    == (actor is :secretary(has_confirmed)
      and (old @later).event.status != :started
      and (has_confirmed or every id: Int { not (old self).has_scratched(id) }))
  claim if succeeds {
    @earlier.qualifiers.is_empty() and @later.entries.is_empty() and @later.places.is_empty()
  }

  actor.check_secretary()
  if @later.event.status == :started {
    fail error.conflict("The next round has started.", code: "started")
  }

  scratched = @earlier.qualifiers.keys().filter(id => not @later.entries.has(id))
  if not scratched.is_empty() and not actor.has_confirmed() {
    fail Scratches { athlete_ids: scratched }
  }

  @later.reopen(actor)
  @later.entries = Map()
  @earlier.qualifiers = Map()
}

// Whether some finishers have no letter, and any of them with equal times are from one heat.
spec fn has_clear_reserve(field: Field) -> Bool {
  (any id, finish in field.finishes {
    finish.result is :time(_) and finish.place is not none and not field.qualifiers.has(id)
  })
    and every a, first in field.finishes {
      every b, second in field.finishes {
        if first.result is :time(_)
            and first.result == second.result
            and not field.qualifiers.has(a)
            and not field.qualifiers.has(b) {
          field.places.get(a)?.heat == field.places.get(b)?.heat
        }
      }
    }
}

// Whether these are the athletes who have a time and a place, as they're recorded.
spec fn are_finishers_of(finishers: [Finisher], field: Field) -> Bool {
  every finisher in finishers { is_recorded(finisher, field) }
    and every id, finish in field.finishes {
      if finish.result is :time(_) and finish.place is not none {
        any finisher in finishers { finisher.athlete_id == id }
      }
    }
}

spec fn is_recorded(finisher: Finisher, field: Field) -> Bool {
  field.places.get(finisher.athlete_id)?.heat == finisher.heat
    and field.finishes.get(finisher.athlete_id)
      == some(Finish { result: :time(finisher.time), place: finisher.place })
}

fn finishers_of(field: Field) -> List<Finisher> {
  claim are_finishers_of(result, field) and result.all_distinct(finisher => finisher.athlete_id)

  var finishers = List<Finisher>()
  for athlete_id, finish in field.finishes {
    if finish.result is :time(time) and finish.place is some(place) {
      finishers.push(Finisher { athlete_id, heat: field.places[athlete_id].heat, place, time })
    }
  }

  finishers
}
