// An event and its next round, and the changes that need both. Like field.stet, this is plain code
// on plain values.
import error
import ./field { Actor, Entry, Field, Qualifier, names_in }
import ./qualifying { Finisher, Rule }

// `later` is open and empty until `earlier` is advanced.
pub data Rounds { earlier: Field, later: Field }

// Marks the qualifiers, enters them in the later round with the times that they ran, and seeds it.
pub fn Rounds.advance(edit self, actor: Actor, rule: Rule, luck: u64) {
  @earlier.check_advanceable(actor)
  finishers = finishers_of(@earlier)
  chosen = qualifying.choose(finishers, rule)
  if chosen.is_empty() {
    fail error.conflict("Nobody would qualify.", code: "no_qualifiers")
  }

  for finisher in finishers {
    id = finisher.athlete_id
    qualified = chosen.get(id) else continue
    @earlier.qualifiers[id] = Qualifier { qualified }
    @later.entries[id] = Entry { club_id: @earlier.entries[id].club_id, mark: :time(finisher.time) }
  }

  @later.seed(actor, names_in(@earlier.places), luck)
}

// Undoes `advance`, which leaves the later round empty, so that its row can be deleted.
pub fn Rounds.withdraw(edit self, actor: Actor) {
  actor.check_secretary()
  if @later.event.status == :started {
    fail error.conflict("The next round has started.", code: "started")
  }

  @later.reopen(actor)
  @later.entries = Map()
  @earlier.qualifiers = Map()
}

fn finishers_of(field: Field) -> List<Finisher> {
  var finishers = List<Finisher>()
  for athlete_id, finish in field.finishes {
    if finish.result is :time(time) and finish.place is some(place) {
      finishers.push(Finisher { athlete_id, heat: field.places[athlete_id].heat, place, time })
    }
  }

  finishers
}
