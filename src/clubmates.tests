// Counts the pairs of clubmates who share a heat, by dealing the heats out one athlete at a time.
fn pairs_in(clubs: [Int], heat_count: Int) -> Int {
  var order = List.filled_by(heat_count, heat => heat), dealt = List<(Int, Int)>(), pairs = 0
  for round in clubs.chunks(heat_count) {
    for at, club in round {
      pairs += dealt.count(earlier => earlier == (order[at], club))
      dealt.push((order[at], club))
    }

    order.reverse()
  }

  pairs
}

// Tries every order of the tied athletes from this position on.
fn fewest_pairs(edit clubs: List<Int>, marks: [Int], heat_count: Int, at: Int = 0) -> Int {
  if at == clubs.size { return pairs_in(clubs, heat_count) }
  var fewest = Int.max_value()
  for other in at..clubs.size {
    if marks[other] != marks[at] or clubs[at..other].has(clubs[other]) { continue }
    clubs.swap(at, other)
    fewest = min(fewest, fewest_pairs(edit clubs, marks, heat_count, at + 1))
    clubs.swap(at, other)
  }

  fewest
}

fn arranged(clubs: [Int], marks: [Int], heat_count: Size, luck: u64) -> List<Int> {
  var rng = random.new(luck)
  arrange(clubs, marks, heat_count, edit rng)
}

// With two heats, the positions go to heats 1, 2, 2 and 1.
test "clubmates are parted by a tie, and only by a tie" (luck: u64) {
  expect arranged([7, 8, 8, 7], [1, 2, 3, 3], 2, luck) == [7, 8, 7, 8]
  expect arranged([7, 8, 8, 7], [1, 2, 3, 4], 2, luck) == [7, 8, 8, 7]
}

// Heat 1 has clubs 1, 1 and 3. The first tie can part club 1, but that brings club 3 together,
// until the second tie is exchanged too.
test "it finds exchanges that only help together" (luck: u64) {
  (clubs, marks) = ([1, 2, 3, 1, 3, 4], [1, 2, 3, 3, 4, 4])
  expect pairs_in(clubs, 2) == 1
  expect pairs_in(arranged(clubs, marks, 2, luck), 2) == 0
}

test "a small field gets the fewest pairs that any order has" {
  var rng = random.new(1)
  for luck in 0..1000 {
    (size, heat_count) = (rng.between(2, 12), rng.between(2, 4))
    var clubs = List.filled_by(size, _ => rng.below(4))
    marks = List.filled_by(size, _ => rng.below(4)).sorted()
    found = arranged(clubs, marks, heat_count, u64(luck))
    expect pairs_in(found, heat_count) == fewest_pairs(edit clubs, marks, heat_count)
  }
}

test "twenty clubs of ten with no times fill ten heats without a pair" {
  clubs = List.filled_by(200, at => at / 10)
  expect pairs_in(arranged(clubs, List.filled(200, 0), 10, u64(each(0..5))), 10) == 0
}

test "in a large field, no exchange is left that would help" {
  var rng = random.new(u64(each(0..5)))
  clubs = List.filled_by(120, _ => rng.below(8))
  marks = List.filled_by(120, _ => rng.below(25)).sorted()
  var found = arranged(clubs, marks, 15, rng.next())
  pairs = pairs_in(found, 15)
  expect pairs < pairs_in(clubs, 15)

  for a in 0..120 {
    for b in 0..a {
      if marks[a] != marks[b] { continue }
      found.swap(a, b)
      expect pairs_in(found, 15) >= pairs
      found.swap(a, b)
    }
  }
}
