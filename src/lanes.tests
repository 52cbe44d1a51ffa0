fn groups_across(lanes: LaneCount) -> List<Int> {
  List.filled_by(lanes, at => group_of_lane(at + 1, lanes))
}

expect groups_across(1) == [0]
expect groups_across(4) == [1, 0, 0, 1]
expect groups_across(5) == [2, 1, 0, 1, 2]
expect groups_across(6) == [2, 1, 0, 0, 1, 2]
expect groups_across(8) == [2, 1, 0, 0, 0, 0, 1, 2]
expect groups_across(9) == [3, 2, 1, 0, 0, 0, 1, 2, 3]
expect List.filled_by(8, rank => group_of_rank(rank, 8)) == [0, 0, 0, 0, 1, 1, 2, 2]

// Eight lanes can be drawn in 4! * 2 * 2 = 96 ways.
test "every draw is about as likely as any other" {
  var rng = random.new(1), counts = Map<List<Int>, Int>()
  for _ in 0..96_000 { counts.increment(draw(8, edit rng)) }
  expect counts.size == 96
  expect counts.all((_, count) => 850 <= count <= 1150)
}

// Every width of track, with the rank group that each lane is set aside for.
const tracks: [Str] = [
  "0",
  "00",
  "101",
  "1001",
  "21012",
  "210012",
  "2100012",
  "21000012",
  "321000123",
  "3210000123",
  "43210001234",
  "432100001234",
  "5432100012345",
  "54321000012345",
  "654321000123456",
  "6543210000123456",
  "76543210001234567",
  "765432100001234567",
  "8765432100012345678",
  "87654321000012345678",
]

test "on every track, each rank draws all of its group's lanes and no others" {
  track = tracks[each(0..20)]
  groups = track.bytes.map(digit => Int(digit - '0'))
  expect groups_across(track.size) == groups

  var rng = random.new(1)
  draws = List.filled_by(200, _ => draw(track.size, edit rng))

  // Each group has as many athletes as lanes, so this is the group of each rank.
  for rank, group in groups.sorted() {
    expect group_of_rank(rank, track.size) == group
    for at, lane_group in groups {
      expect draws.any(drawn => drawn[rank] == at + 1) == (lane_group == group)
    }
  }
}

// That leaves three of the centre lanes to be drawn in 6 ways, and lanes 1 and 8 in 2.
test "when some keep their lanes, every draw of the rest is about as likely as any other" {
  var rng = random.new(1), counts = Map<List<Int>, Int>()
  for _ in 0..12_000 {
    var drawn = draw(8, edit rng)
    for (rank, lane) in [(1, 6), (3, 2), (4, 7), (6, 4)] { keep(edit drawn, rank, lane, 8) }
    expect drawn[1] == 6 and drawn[4] == 7
    counts.increment(drawn)
  }

  expect counts.size == 12 and counts.all((_, count) => 850 <= count <= 1150)
}
