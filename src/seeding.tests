// Athlete 1 is the fastest, and each is from a club of their own.
fn field_of(size: Size) -> List<Entrant> {
  List
    .filled_by(size, at => Entrant { athlete_id: at + 1, club_id: at, mark: :time(1000 + at) })
    .reversed()
}

fn athletes_in(sheet: [Seeded], heat: Int) -> List<Int> {
  sheet.filter(seeded => seeded.heat == heat).map(seeded => seeded.entrant.athlete_id)
}

fn lanes_in(sheet: [Seeded], heat: Int) -> List<Int> {
  sheet.filter(seeded => seeded.heat == heat).map(seeded => seeded.lane)
}

expect seed([], 8, 0).is_empty()

test "twenty athletes make three heats on eight lanes" (luck: u64) {
  sheet = seed(field_of(20), 8, luck)
  expect athletes_in(sheet, 1) == [1, 6, 7, 12, 13, 18, 19]
  expect athletes_in(sheet, 2) == [2, 5, 8, 11, 14, 17, 20]
  expect athletes_in(sheet, 3) == [3, 4, 9, 10, 15, 16]

  expect sheet[..12].all(seeded => 3 <= seeded.lane <= 6)
  expect sheet[12..18].all(seeded => seeded.lane is 2 | 7)
  expect sheet[18..].all(seeded => seeded.lane is 1 | 8)
}

test "an athlete with no time is seeded last" (luck: u64) {
  newcomer = Entrant { athlete_id: 99, club_id: 99, mark: :no_time }
  expect seed([newcomer] + field_of(4), 8, luck)[4].entrant == newcomer
}

test "identical marks are ordered by lot" {
  tied = field_of(3).map(entrant => Entrant { ..entrant, mark: :time(1100) })
  var firsts = Map<Int, Int>()
  for luck in 0..3000 {
    firsts.increment(seed(tied, 8, u64(luck))[0].entrant.athlete_id)
  }

  expect firsts.size == 3 and firsts.all((_, count) => 900 <= count <= 1100)
}

// Serpentine order would put the first and the fourth in heat 1.
test "clubmates are separated if a mark is identical, and not if it's a hundredth apart" (
  luck: u64,
) {
  var field = [(1, 1, 1080), (2, 2, 1090), (3, 3, 1100), (4, 1, 1100)].map(
    ((athlete_id, club_id, time)) => Entrant { athlete_id, club_id, mark: :time(time) }
  )
  expect athletes_in(seed(field, 2, luck), 1) == [1, 3]

  field[3].mark = :time(1101)
  expect athletes_in(seed(field, 2, luck), 1) == [1, 4]
}

test "any field gets a lane for each athlete" (
  entrants: List<Entrant>,
  lane_count: LaneCount,
  luck: u64,
) {
  sheet = seed(entrants, lane_count, luck)
  expect Set.of(sheet.map(seeded => (seeded.heat, seeded.lane))).size == entrants.size
}

// Each of three full heats can be drawn in 96 ways, so any two should agree once in 96 seedings.
test "each heat has a lane draw of its own" {
  (a, b) = each((1, 2), (1, 3), (2, 3))
  var agreed = 0, draws = Set<List<Int>>()
  for luck in 0..9600 {
    sheet = seed(field_of(24), 8, u64(luck))
    agreed += Int(lanes_in(sheet, a) == lanes_in(sheet, b))
    draws.add(lanes_in(sheet, b))
  }

  expect 60 <= agreed <= 140 and draws.size == 96
}

// ## After a scratch

fn places_of(sheet: [Seeded]) -> Map<Int, Place> {
  var places = Map<Int, Place>()
  for at, seeded in sheet {
    places[seeded.entrant.athlete_id] = Place {
      seed: at + 1,
      heat: seeded.heat,
      lane: seeded.lane,
      name: "",
    }
  }

  places
}

// Scratches the athlete at this position.
fn reseed(sheet: [Seeded], scratched: Int, lane_count: LaneCount, luck: u64) -> List<Seeded> {
  var left = sheet.map(seeded => seeded.entrant)
  _ = left.remove(scratched)
  seed(left.reversed(), lane_count, luck, places_of(sheet))
}

// Without the fastest of 16, seeds 3, 5, 7 and 9 are the centre group of heat 2. Seeds 3 and 7 were
// there already, so 5 and 9 draw for the other two lanes. Without the fastest of 9 there's one
// heat, where seeds 4 and 5 stay, and seeds 2 and 3 draw for the centre's other two.
test "those who don't keep a lane draw fairly from the free ones" {
  (size, heat, ways) = each((16, 2, 2), (9, 1, 2))
  sheet = seed(field_of(size), 8, 1)
  var counts = Map<List<Int>, Int>()
  for luck in 0..2000 {
    counts.increment(lanes_in(reseed(sheet, 0, 8, u64(luck)), heat)[..4])
  }

  expect counts.size == ways and counts.all((_, count) => 900 <= count <= 1100)
}

// There are two heats, of positions 1, 4 and 5, and 2, 3, 6 and 7. Without athlete 2, athletes 1
// and 5 of club 1 would share the first.
test "a scratch exchanges the tie that parts clubmates, and leaves the others in order" (
  luck: u64,
) {
  field = [(1, 1000), (2, 1010), (3, 1020), (4, 1030), (1, 1030), (5, 1040), (6, 1040), (7, 1040)]
  sheet = List.filled_by(8, at => Seeded {
    entrant: Entrant { athlete_id: at + 1, club_id: field[at].0, mark: :time(field[at].1) },
    heat: [1, 2, 2, 1][at % 4],
    lane: [2, 3, 1, 4][at / 2],
  })

  order = reseed(sheet, 1, 4, luck).map(seeded => seeded.entrant.athlete_id)
  expect order == [1, 3, 5, 4, 6, 7, 8]
}

// ## After a call-up

test "a reserve goes behind identical marks, and so moves nobody" (luck: u64) {
  size = each(4, 6, 12)
  tied = field_of(size + 1).map(entrant => Entrant { ..entrant, mark: :time(1100) })
  sheet = seed(tied[1..], 8, 1)
  after = seed(tied, 8, luck, places_of(sheet))
  expect after[..size] == sheet and after[size].entrant == tied[0]
}
