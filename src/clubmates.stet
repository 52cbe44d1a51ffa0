// Looks for the order of athletes with identical marks that leaves the fewest pairs of clubmates in
// the same heat. That's a timetabling problem, with no quick exact method, so this is a search by
// simulated annealing. It only proposes an order, and seeding.stet makes the exchanges.
import random { Rng }
import ./heats

const steps_per_tied_athlete = 1000
const least_steps = 20_000

// The chance, at the start of the search, of accepting an exchange that adds a pair.
const first_tolerance = 0.4

// Takes the club and the mark at each seed position, with identical marks next to each other.
// Returns the club that each position should have. No further exchange would improve on that.
pub fn arrange(club_ids: [Int], marks: [Int], heat_count: Size, edit rng: Rng) -> List<Int> {
  require club_ids.size == marks.size

  if heat_count <= 1 { return copy club_ids }
  ids = Set.of(club_ids).keys()
  clubs = club_ids.map(id => ids.find(id) else panic("every club is listed"))
  ties = find_ties(marks)

  var best = anneal(Layout(clubs, ids.size, heat_count), ties, edit rng)
  best.settle(ties)
  best.clubs.map(club => ids[club])
}

// A seed position, and the run of positions that have its mark.
type Tie { at: Int, start: Int, end: Int }

// Lists each position whose mark is shared with another.
fn find_ties(marks: [Int]) -> List<Tie> {
  var ties = List<Tie>(), start = 0
  for run in marks.chunks_by(mark => mark) {
    end = start + run.size
    if run.size > 1 {
      for at in start..end { ties.push(Tie { at, start, end }) }
    }

    start = end
  }

  ties
}

// Clubs and heats are numbered from 0 here.
type Layout {
  clubs: List<Int>,          // at each seed position
  heats: List<Int>,          // of each seed position
  members: List<List<Int>>,  // how many each club has in each heat
  pairs: Int = 0,            // of clubmates who share a heat
}

fn Layout.new(clubs: [Int], club_count: Size, heat_count: Size) -> Layout {
  var layout = Layout {
    clubs,
    heats: List.filled_by(clubs.size, at => heats.heat_of(at, heat_count) - 1),
    members: List.filled(club_count, List.filled(heat_count, 0)),
  }

  for at in 0..clubs.size { layout.join(at) }
  layout
}

fn Layout.join(edit self, at: Int) {
  edit members = @members[@clubs[at]][@heats[at]]
  @pairs += members
  members += 1
}

fn Layout.leave(edit self, at: Int) {
  edit members = @members[@clubs[at]][@heats[at]]
  members -= 1
  @pairs -= members
}

// Returns how many pairs the exchange added. To undo it, make it again.
fn Layout.exchange(edit self, a: Int, b: Int) -> Int {
  if a == b { return 0 }
  before = @pairs
  @leave(a)
  @leave(b)
  @clubs.swap(a, b)
  @join(a)
  @join(b)
  @pairs - before
}

// Makes random exchanges, and returns the best layout that it passed through. It keeps some that
// make things worse, since it can take several exchanges together to part two clubmates.
fn anneal(take layout: Layout, ties: [Tie], edit rng: Rng) -> Layout {
  var best_clubs = copy layout.clubs, fewest = layout.pairs
  steps = max(least_steps, steps_per_tied_athlete * ties.size)
  for step in 0..steps {
    if fewest == 0 { break }
    tie = rng.choice(ties) else break
    other = rng.between(tie.start, tie.end - 1)
    added = layout.exchange(tie.at, other)

    tolerance = first_tolerance * (F64(steps - step) / F64(steps)).powi(3)
    if added > 0 and not rng.chance(tolerance.powi(added)) {
      _ = layout.exchange(tie.at, other)
    } else if layout.pairs < fewest {
      best_clubs = copy layout.clubs
      fewest = layout.pairs
    }
  }

  Layout(best_clubs, layout.members.size, layout.members[0].size)
}

// Makes every exchange that helps by itself, until there's none left.
fn Layout.settle(edit self, ties: [Tie]) {
  while @pairs > 0 {
    before = @pairs
    for tie in ties {
      for other in tie.at + 1..tie.end {
        if @exchange(tie.at, other) >= 0 { _ = @exchange(tie.at, other) }
      }
    }

    if @pairs == before { break }
  }
}
