// The secretary's corrections to what a sheet says, none of which moves anyone.
part of field

// Puts a spelling right in this event's heats and sheet.
pub fn Field.correct_name(edit self, actor: Actor, athlete_id: Int, name: Str) {
  claim succeeds
    == (actor is :secretary(_) and old @event.status != :open and (old @places).has(athlete_id))
  claim if succeeds {
    @places.get(athlete_id) is some(place) and place.name == name
  }

  claim @event == EventState { ..old @event, revision: @event.revision }
  claim @entries == old @entries

  claim every other: Int {
    other == athlete_id or @places.get(other) == (old @places).get(other)
  }

  actor.check_secretary()
  @check_seeded()
  edit place = @places.get(athlete_id) else fail error.not_found()
  if place.name == name { return }
  place.name = name
  if @event.status.is_public() { @event.revision += 1 }
}

pub fn Field.set_details(edit self, actor: Actor, name: Str, lane_count: LaneCount) {
  claim succeeds == (actor is :secretary(_) and old @event.status == :open)
  claim if succeeds {
    @event.name == name
      and @event == EventState { ..old @event, name: @event.name, lanes: lane_count }
  }

  claim @entries == old @entries

  actor.check_secretary()
  @check_open()
  @event.name = name
  @event.lanes = lane_count
}

// Has a later round's next sheet come after the last one that was published under its name. A first
// round keeps its own count.
pub fn Field.carry_on(edit self, actor: Actor, last_revision: Int) {
  claim succeeds == (actor is :secretary(_) and old @event.status == :open)
  claim if succeeds and @event.previous_id is not none {
    @event.revision == max(old @event.revision, last_revision)
  }

  actor.check_secretary()
  @check_open()
  if @event.previous_id is not none { @event.revision = max(@event.revision, last_revision) }
}
