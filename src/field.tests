fn field_of(size: Int, per_club: Int) -> Field {
  var field = Field { event: Event { name: "100 m", lanes: 8 } }
  for id in 0..size { field.enter(:coach(id / per_club), id, :time(1000 + id)) }
  field
}

test "a full event refuses a new entry, but still takes a correction" {
  var field = field_of(1000, 100)
  expect field.enter(:coach(99), 1000, :no_time) fails error.Error { status: 409, .. }
  field.enter(:coach(0), 0, :no_time)
}

test "one club can't fill an event" {
  var field = field_of(200, 200)
  expect field.enter(:coach(0), 200, :no_time) fails error.Error { status: 409, .. }
  field.enter(:coach(1), 200, :no_time)
}
