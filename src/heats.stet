// Serpentine order. Athletes are dealt to the heats in rounds, one to each heat, and each round
// runs the opposite way to the last. Seed positions count from 0 here, and heats from 1.

// The fewest heats that give every athlete a lane.
pub fn count_for(athletes: Size, lanes: Int) -> Size {
  require lanes >= 1
  claim (result - 1) * lanes < athletes <= result * lanes

  athletes.ceil_div(lanes)
}

// The order in the rule book's words: out from the first heat to the last, back from the last to
// the first, and then the same again.
pub spec fn serpentine(position: Int, heats: Int) -> Int {
  if heats < 1 or position < heats { return position + 1 }
  if position < 2 * heats { return 2 * heats - position }
  serpentine(position - 2 * heats, heats)
}

pub fn heat_of(position: Size, heats: Size) -> Int {
  require heats >= 1
  claim result == serpentine(position, heats)
  claim 1 <= result <= heats

  proof serpentine_by_rounds(position / heats, position % heats, heats)
  (round, step) = (position / heats, position % heats)
  if round % 2 == 0 { step + 1 } else { heats - step }
}

// How many athletes are seeded ahead of this one in their own heat, which is one from each earlier
// round.
pub fn rank_in_heat(position: Size, heats: Size) -> Size {
  require heats >= 1
  claim result == dealt_to(serpentine(position, heats), position, heats)

  proof serpentine_by_rounds(position / heats, position % heats, heats)
  proof dealt_by_rounds(serpentine(position, heats), position / heats, position % heats, heats)
  position / heats
}

// How many of the first `athletes` go to this heat.
pub spec fn dealt_to(heat: Int, athletes: Int, heats: Int) -> Int {
  claim 0 <= result <= max(athletes, 0)

  if athletes <= 0 { return 0 }
  dealt_to(heat, athletes - 1, heats) + Int(serpentine(athletes - 1, heats) == heat)
}

pub proof fn sizes_differ_by_at_most_one(a: Int, b: Int, athletes: Int, heats: Int) {
  require athletes >= 0, 1 <= a <= heats, 1 <= b <= heats
  claim dealt_to(a, athletes, heats) <= dealt_to(b, athletes, heats) + 1

  dealt_by_rounds(a, athletes / heats, athletes % heats, heats)
  dealt_by_rounds(b, athletes / heats, athletes % heats, heats)
}

proof fn serpentine_by_rounds(round: Int, step: Int, heats: Int) {
  require round >= 0, 0 <= step < heats
  claim serpentine(round * heats + step, heats)
    == if round % 2 == 0 { step + 1 } else { heats - step }

  if round >= 2 { serpentine_by_rounds(round - 2, step, heats) }
}

// After some whole rounds and a few steps of the next, a heat has one athlete from each whole
// round, and one more if those steps reached it.
proof fn dealt_by_rounds(heat: Int, rounds: Int, steps: Int, heats: Int) {
  require rounds >= 0, 0 <= steps <= heats, 1 <= heat <= heats
  claim dealt_to(heat, rounds * heats + steps, heats)
    == rounds + Int(if rounds % 2 == 0 { heat <= steps } else { heat > heats - steps })
  decreases rounds * (heats + 1) + steps

  if steps > 0 {
    dealt_by_rounds(heat, rounds, steps - 1, heats)
    serpentine_by_rounds(rounds, steps - 1, heats)
  } else if rounds > 0 {
    dealt_by_rounds(heat, rounds - 1, heats, heats)
  }
}
