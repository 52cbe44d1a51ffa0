// Takes an event from open to seeded, published and started, and back again.
part of field

// Only seeding tests this. If an entry were refused, its coach would learn how many the others had.
const max_seeded = 1000

// Closes the entries, and gives each a heat and a lane. `names` has everyone who's entered.
pub fn Field.seed(edit self, actor: Actor, names: Map<Int, Text>, luck: u64) {
  claim succeeds
    == (actor is :secretary(_) and old @event.status == :open and 1 <= (old @entries).size <= 1000)
  claim if succeeds { @event == EventState { ..old @event, status: :seeded } }
  claim @entries == old @entries
  claim if succeeds {
    every id, place in @places { names.get(id) == some(place.name) }
  }

  @check_seedable(actor)
  @event.status = :seeded
  @places = places_for(@entries, names, @event.lanes, luck, earlier: Map())
}

pub fn Field.check_seedable(self, actor: Actor) {
  actor.check_secretary()
  @check_open()
  if @entries.is_empty() {
    fail error.conflict("Nobody is entered.", code: "no_entries")
  }

  if @entries.size > max_seeded {
    fail error.conflict("An event can be seeded with {max_seeded} entries.", code: "event_full")
  }
}

// Makes the heat sheet public, along with each later reseed.
pub fn Field.publish(edit self, actor: Actor) {
  claim succeeds == (actor is :secretary(_) and old @event.status != :open)
  claim if succeeds {
    @event
      == if old @event.status == :seeded {
        EventState { ..old @event, status: :published, revision: @event.revision }
      } else {
        old @event
      }
  }

  // Publishing doesn't draw again.
  claim @entries == old @entries and @places == old @places

  actor.check_secretary()
  @check_seeded()
  if @event.status == :seeded {
    @event.status = :published
    @event.revision += 1
  }
}

// Freezes the heats and lanes, as the first heat goes off.
pub fn Field.start(edit self, actor: Actor) {
  claim succeeds == (actor is :secretary(_) and (old @event.status) is :published | :started)
  claim if succeeds { @event == EventState { ..old @event, status: :started } }
  claim @entries == old @entries and @places == old @places

  actor.check_secretary()
  @check_public()
  @event.status = :started
}

pub fn Field.undo_start(edit self, actor: Actor) {
  claim succeeds == (actor is :secretary(_) and (old @finishes).is_empty())
  claim if succeeds {
    @event
      == if old @event.status == :started {
        EventState { ..old @event, status: :published }
      } else {
        old @event
      }
  }

  claim @entries == old @entries and @places == old @places

  actor.check_secretary()
  if not @finishes.is_empty() {
    fail error.conflict("The event has results.", code: "has_results")
  }

  if @event.status == :started { @event.status = :published }
}

// Takes entries again, and discards the heats and their sheet.
pub fn Field.reopen(edit self, actor: Actor) {
  claim succeeds == (actor is :secretary(_) and old @event.status != :started)
  claim if succeeds {
    @event == EventState { ..old @event, status: :open } and @places.is_empty()
  }

  claim @entries == old @entries

  actor.check_secretary()
  @check_not_started()
  @event.status = :open
  @places = Map()
}

fn Field.check_open(self) {
  if @event.status != :open {
    fail error.conflict("The event has been seeded.", code: "seeded")
  }
}

fn Field.check_seeded(self) {
  if @event.status == :open {
    fail error.conflict("The event hasn't been seeded.", code: "not_seeded")
  }
}

fn Field.check_public(self) {
  if not @event.status.is_public() {
    fail error.conflict("The event hasn't been published.", code: "not_published")
  }
}

pub fn Field.check_not_started(self) {
  if @event.status == :started {
    fail error.conflict("The event has started.", code: "started")
  }
}
