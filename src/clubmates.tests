// Counts the pairs of clubmates who share a heat, by dealing the heats out one athlete at a time.
fn pairs_in(clubs: [Int], heat_count: Int) -> Int {
  var order = List.filled_by(heat_count, heat => heat), dealt = List<(Int, Int)>(), pairs = 0
  for round in clubs.chunks(heat_count) {
    for at, club in round {
      pairs += dealt.count(earlier => earlier == (order[at], club))
      dealt.push((order[at], club))
    }

    order.reverse()
  }

  pairs
}

fn moved_from(given: [Int], clubs: [Int]) -> Int {
  List.filled_by(given.size, at => Int(clubs[at] != given[at])).sum()
}

// Tries every order of the tied athletes from this position on. Returns the fewest pairs that any
// has, and the fewest athletes who have to move for that.
fn best_possible(
  given: [Int],
  edit clubs: List<Int>,
  marks: [Int],
  heat_count: Int,
  at: Int = 0,
) -> (Int, Int) {
  if at == clubs.size {
    return (pairs_in(clubs, heat_count), moved_from(given, clubs))
  }

  var fewest = (Int.max_value(), 0)
  for other in at..clubs.size {
    if marks[other] != marks[at] or clubs[at..other].has(clubs[other]) { continue }
    clubs.swap(at, other)
    best = best_possible(given, edit clubs, marks, heat_count, at + 1)
    if best < fewest { fewest = best }
    clubs.swap(at, other)
  }

  fewest
}

fn arranged(
  clubs: [Int],
  marks: [Int],
  heat_count: Size,
  luck: u64,
  order: Order = :by_lot,
) -> List<Int> {
  var rng = random.new(luck)
  arrange(clubs, marks, heat_count, order, edit rng)
}

// With two heats, the positions go to heats 1, 2, 2 and 1.
test "clubmates are parted by a tie, and only by a tie" (luck: u64) {
  expect arranged([7, 8, 8, 7], [1, 2, 3, 3], 2, luck) == [7, 8, 7, 8]
  expect arranged([7, 8, 8, 7], [1, 2, 3, 4], 2, luck) == [7, 8, 8, 7]
}

// Heat 1 has clubs 1, 1 and 3. The first tie can part club 1, but that brings club 3 together,
// until the second tie is exchanged too.
test "it finds exchanges that only help together" (luck: u64) {
  (clubs, marks) = ([1, 2, 3, 1, 3, 4], [1, 2, 3, 3, 4, 4])
  expect pairs_in(clubs, 2) == 1
  expect pairs_in(arranged(clubs, marks, 2, luck), 2) == 0
}

test "a small field gets the fewest pairs, and after a scratch the fewest moves to reach that" {
  var rng = random.new(1)
  for luck in 0..1000 {
    (size, heat_count) = (rng.between(2, 12), rng.between(2, 4))
    var clubs = List.filled_by(size, _ => rng.below(4))
    marks = List.filled_by(size, _ => rng.below(4)).sorted()
    (pairs, moved) = best_possible(copy clubs, edit clubs, marks, heat_count)
    expect pairs_in(arranged(clubs, marks, heat_count, u64(luck)), heat_count) == pairs

    found = arranged(clubs, marks, heat_count, u64(luck), :earlier)
    expect pairs_in(found, heat_count) == pairs and moved_from(clubs, found) == moved
  }
}

test "twenty clubs of ten with no times fill ten heats without a pair" {
  clubs = List.filled_by(200, at => at / 10)
  found = arranged(clubs, List.filled(200, 0), 10, u64(each(0..5)), each(Order.all))
  expect pairs_in(found, 10) == 0
}

test "in a large field, no exchange is left that would help" {
  var rng = random.new(u64(each(0..5)))
  clubs = List.filled_by(120, _ => rng.below(8))
  marks = List.filled_by(120, _ => rng.below(25)).sorted()
  var found = arranged(clubs, marks, 15, rng.next(), each(Order.all))
  pairs = pairs_in(found, 15)
  expect pairs < pairs_in(clubs, 15)

  for a in 0..120 {
    for b in 0..a {
      if marks[a] != marks[b] { continue }
      found.swap(a, b)
      expect pairs_in(found, 15) >= pairs
      found.swap(a, b)
    }
  }
}

test "after a scratch from a large field, no exchange and no whole tie can be put back for free" {
  var rng = random.new(u64(each(0..20)))
  (size, club_count, mark_count) = each((48, 8, 12), (120, 8, 25), (120, 30, 4))
  heat_count = size / 8
  var marks = List.filled_by(size, _ => rng.below(mark_count)).sorted()
  var given = arranged(List.filled_by(size, _ => rng.below(club_count)), marks, heat_count, 0)
  scratched = rng.below(size)
  _ = (given.remove(scratched), marks.remove(scratched))

  found = arranged(given, marks, heat_count, rng.next(), :earlier)
  pairs = pairs_in(found, heat_count)
  for a, mark in marks {
    if found[a] == given[a] { continue }
    undone = List.filled_by(size - 1, at => if marks[at] == mark { given[at] } else { found[at] })
    expect pairs_in(undone, heat_count) > pairs

    for b in 0..marks.size {
      if marks[b] != mark or found[b] != given[a] or found[b] == given[b] { continue }
      var exchanged = copy found
      exchanged.swap(a, b)
      expect pairs_in(exchanged, heat_count) > pairs
    }
  }

  expect found == given or pairs < pairs_in(given, heat_count)
}
