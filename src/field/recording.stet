// Each heat's results, and whether they're ready to be advanced.
part of field

// Only a started event has results, and a heat's are for exactly its athletes.
pub spec fn Field.has_sound_results(self) -> Bool {
  (@finishes.is_empty() or @event.status == :started)
    and every id, finish in @finishes { @places.has(id) and finish.is_placed_if_timed() }
    and every a, first in @places {
      every b, second in @places {
        if first.heat == second.heat { @finishes.has(a) == @finishes.has(b) }
      }
    }
}

// Replaces one heat's results. `lines` are in finishing order.
pub fn Field.record_results(edit self, actor: Actor, heat: Int, lines: [Line]) {
  claim succeeds
    == ((old self).takes_results(actor, heat)
      and finishes.is_finishing_order(lines, (old self).athletes_in(heat)))
  claim if succeeds { finishes.are_placed_as_listed(@finishes, lines) }
  claim changes_one_heat(old self, self, heat)

  @check_results_editable(actor, heat)
  placed = finishes.place_heat(@athletes_in(heat), lines)
  for id, finish in placed { @finishes[id] = finish }
  prove every id, finish in placed { @finishes.get(id) == some(finish) }
}

pub fn Field.clear_results(edit self, actor: Actor, heat: Int) {
  claim succeeds == (old self).takes_results(actor, heat)
  claim if succeeds {
    every id, place in @places { place.heat != heat or not @finishes.has(id) }
  }

  claim changes_one_heat(old self, self, heat)

  @check_results_editable(actor, heat)
  for id in @athletes_in(heat) { @finishes.swap_remove(id) }
}

spec fn Field.takes_results(self, actor: Actor, heat: Int) -> Bool {
  actor is :secretary(_)
    and @event.status == :started
    and @qualifiers.is_empty()
    and any _, place in @places { place.heat == heat }
}

// Nothing differs but this heat's results.
spec fn changes_one_heat(before: Field, after: Field, heat: Int) -> Bool {
  identical(after, Field { ..before, finishes: after.finishes }) and every id: Int {
    before.places.get(id)?.heat == heat or after.finishes.get(id) == before.finishes.get(id)
  }
}

fn Field.check_results_editable(self, actor: Actor, heat: Int) {
  actor.check_secretary()
  if @event.status != :started {
    fail error.conflict("The event hasn't started.", code: "not_started")
  }

  if @athletes_in(heat).is_empty() { fail error.not_found() }
  @check_not_advanced()
}

pub fn Field.check_advanceable(self, actor: Actor) {
  actor.check_secretary()
  @check_not_advanced()
  if @event.status != :started or not @places.all((id, _) => @finishes.has(id)) {
    fail error.conflict("Every heat's results have to be in first.", code: "results_missing")
  }
}

fn Field.athletes_in(self, heat: Int) -> List<Int> {
  claim every id: Int { result.has(id) == (@places.get(id)?.heat == heat) }

  @places.keys().filter(id => @places[id].heat == heat)
}

fn Field.check_not_advanced(self) {
  if not @qualifiers.is_empty() {
    fail error.conflict("The event has a next round.", code: "advanced")
  }
}
