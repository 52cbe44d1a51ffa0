// Looks for the order of athletes with identical marks that leaves the fewest pairs of clubmates in
// the same heat. That's a timetabling problem, with no quick exact method, so this is a search by
// simulated annealing. It only proposes an order, and seeding.stet makes the exchanges.
import random { Rng }
import ./heats

const steps_per_tied_athlete = 1000
const least_steps = 20_000

// The chance, at the start of the search, of accepting an exchange that adds a pair.
const first_tolerance = 0.4

// In a reseed, a chain of exchanges has this many steps in which to help, and this chance of going
// on through one that adds a pair.
const steps_per_chain = 200
const chain_tolerance = 0.25

// An order that was drawn by lot can be changed freely. A reseed, after a scratch or a call-up,
// starts from the earlier order, and only changes it where that leaves fewer pairs.
pub type Order = by_lot | earlier

// Takes the club and the mark at each seed position, with identical marks next to each other.
// Returns the club that each position should have. No further exchange would improve on that.
pub fn arrange(
  club_ids: [Int],
  marks: [Int],
  heat_count: Size,
  order: Order,
  edit rng: Rng,
) -> List<Int> {
  require club_ids.size == marks.size

  if heat_count <= 1 { return copy club_ids }
  ids = Set.of(club_ids).keys()
  clubs = club_ids.map(id => ids.find(id) else panic("every club is listed"))
  tied = find_tied_seeds(marks)

  var best = Layout(clubs, clubs, ids.size, heat_count)
  match order {
    :by_lot => {
      found = anneal(best, tied, edit rng)
      best = Layout(found, found, ids.size, heat_count)
      best.settle(tied)
    }
    :earlier => {
      best.repair(tied, edit rng)

      // Annealing shuffles every tie, so it comes last, and whoever can go back then does.
      found = anneal(best, tied, edit rng)
      if found != best.clubs {
        best = Layout(found, clubs, ids.size, heat_count)
        best.repair(tied, edit rng)
      }
    }
  }

  best.clubs.map(club => ids[club])
}

// A seed position, and the run of positions that have its mark.
type TiedSeed { at: Int, start: Int, end: Int }

// Lists each position whose mark is shared with another.
fn find_tied_seeds(marks: [Int]) -> List<TiedSeed> {
  var tied = List<TiedSeed>(), start = 0
  for run in marks.chunks_by(mark => mark) {
    end = start + run.size
    if run.size > 1 {
      for at in start..end { tied.push(TiedSeed { at, start, end }) }
    }

    start = end
  }

  tied
}

// Clubs and heats are numbered from 0 here.
type Layout {
  clubs: List<Int>,          // at each seed position
  given: List<Int>,          // the clubs to stay close to
  heats: List<Int>,          // of each seed position
  members: List<List<Int>>,  // how many each club has in each heat
  pairs: Int = 0,            // of clubmates who share a heat
  moved: Int = 0,            // positions that don't have the club that they were given
}

fn Layout.new(clubs: [Int], given: [Int], club_count: Size, heat_count: Size) -> Layout {
  var layout = Layout {
    clubs,
    given,
    heats: List.filled_by(clubs.size, at => heats.heat_of(at, heat_count) - 1),
    members: List.filled(club_count, List.filled(heat_count, 0)),
  }

  for at in 0..clubs.size { layout.join(at) }
  layout
}

fn Layout.join(edit self, at: Int) {
  edit members = @members[@clubs[at]][@heats[at]]
  @pairs += members
  members += 1
  @moved += Int(@is_moved(at))
}

fn Layout.leave(edit self, at: Int) {
  edit members = @members[@clubs[at]][@heats[at]]
  members -= 1
  @pairs -= members
  @moved -= Int(@is_moved(at))
}

fn Layout.is_moved(self, at: Int) -> Bool { @clubs[at] != @given[at] }

fn Layout.has_clubmate(self, at: Int) -> Bool { @members[@clubs[at]][@heats[at]] > 1 }

// Fewer pairs are better, and then fewer athletes out of their given order.
fn Layout.cost(self) -> (Int, Int) { (@pairs, @moved) }

// Returns how many pairs the exchange added. To undo it, make it again.
fn Layout.exchange(edit self, a: Int, b: Int) -> Int {
  if a == b { return 0 }
  before = @pairs
  @leave(a)
  @leave(b)
  @clubs.swap(a, b)
  @join(a)
  @join(b)
  @pairs - before
}

fn steps_for(tied: [TiedSeed]) -> Int { max(least_steps, steps_per_tied_athlete * tied.size) }

// Makes random exchanges, and returns the first order that had the fewest pairs. It keeps some that
// make things worse, since it can take several exchanges together to part two clubmates.
fn anneal(take layout: Layout, tied: [TiedSeed], edit rng: Rng) -> List<Int> {
  var best_clubs = copy layout.clubs, fewest = layout.pairs
  steps = steps_for(tied)
  for step in 0..steps {
    if fewest == 0 { break }
    seed = rng.choice(tied) else break
    other = rng.between(seed.start, seed.end - 1)
    added = layout.exchange(seed.at, other)

    tolerance = first_tolerance * (F64(steps - step) / F64(steps)).powi(3)
    if added > 0 and not rng.chance(tolerance.powi(added)) {
      _ = layout.exchange(seed.at, other)
    } else if layout.pairs < fewest {
      best_clubs = copy layout.clubs
      fewest = layout.pairs
    }
  }

  best_clubs
}

// Makes the exchanges that help, by themselves or in short chains.
fn Layout.repair(edit self, tied: [TiedSeed], edit rng: Rng) {
  @settle(tied)
  tied_by_heat = tied.group_by(seed => @heats[seed.at])
  for _ in 0..steps_for(tied) / steps_per_chain {
    first = rng.choice(tied) else break
    @try_chain(first, tied_by_heat, edit rng)
  }

  @settle(tied)
}

// Makes random exchanges until they've lowered the cost, or else undoes them all.
fn Layout.try_chain(
  edit self,
  first: TiedSeed,
  tied_by_heat: Map<Int, List<TiedSeed>>,
  edit rng: Rng,
) {
  before = @cost()
  var made = List<[Int; 2]>(), seed = first
  for _ in 0..steps_per_chain {
    if @has_clubmate(seed.at) or @is_moved(seed.at) {
      other = rng.between(seed.start, seed.end - 1)
      added = @exchange(seed.at, other)
      if @cost() < before { return }
      if added > 0 and not rng.chance(chain_tolerance.powi(added)) {
        _ = @exchange(seed.at, other)
      } else {
        made.push([seed.at, other])
      }
    }

    // The chain goes on in a heat that it has changed.
    changed = rng.choice(made) else continue
    seed = rng.choice(tied_by_heat[@heats[changed[rng.below(2)]]]) else panic("its heat has a tie")
  }

  for [a, b] in reverse made { _ = @exchange(a, b) }
}

// Makes every exchange that helps by itself, until there's none left.
fn Layout.settle(edit self, tied: [TiedSeed]) {
  while @cost() > (0, 0) {
    before = @cost()
    for seed in tied {
      for other in seed.at + 1..seed.end {
        cost = @cost()
        _ = @exchange(seed.at, other)
        if @cost() >= cost { _ = @exchange(seed.at, other) }
      }
    }

    if @cost() == before { break }
  }
}
