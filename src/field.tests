const secretary = Actor.secretary(has_confirmed: false)

fn field_of(size: Int, per_club: Int) -> Field {
  var field = Field { event: EventState { name: "100 m", lanes: 8 } }
  for id in 0..size { field.enter(:coach(id / per_club), id, :time(1000 + id)) }
  field
}

fn names_for(field: Field) -> Map<Int, Text> {
  Map.of(field.entries.keys(), id => (id, "Athlete {id}"))
}

test "an overfull event isn't seeded until someone is scratched" {
  var field = field_of(1001, 100)
  names = names_for(field)
  expect field.seed(secretary, names, 0) fails error.Error { status: 409, code: "event_full", .. }
  field.scratch(secretary, 1000, 0)
  field.seed(secretary, names, 0)
  expect field.places.size == 1000
}

test "a club with 200 entries can add no more, but can correct one" {
  var field = field_of(200, 200)
  expect field.enter(:coach(0), 200, :no_time) fails error.Error { status: 409, .. }
  field.enter(:coach(0), 0, :no_time)
  field.enter(:coach(1), 200, :no_time)
}
