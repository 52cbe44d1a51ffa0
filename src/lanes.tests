fn groups_across(lanes: LaneCount) -> List<Int> {
  List.filled_by(lanes, at => group_of_lane(at + 1, lanes))
}

expect groups_across(1) == [0]
expect groups_across(4) == [1, 0, 0, 1]
expect groups_across(5) == [2, 1, 0, 1, 2]
expect groups_across(6) == [2, 1, 0, 0, 1, 2]
expect groups_across(8) == [2, 1, 0, 0, 0, 0, 1, 2]
expect groups_across(9) == [3, 2, 1, 0, 0, 0, 1, 2, 3]
expect List.filled_by(8, rank => group_of_rank(rank, 8)) == [0, 0, 0, 0, 1, 1, 2, 2]

// Eight lanes can be drawn in 4! * 2 * 2 = 96 ways.
test "every draw is about as likely as any other" {
  var rng = random.new(1), counts = Map<List<Int>, Int>()
  for _ in 0..96_000 { counts.increment(draw(8, edit rng)) }
  expect counts.size == 96
  expect counts.all((_, count) => 850 <= count <= 1150)
}
