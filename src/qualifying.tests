import random { Rng }

// Takes each heat's times in finishing order. The winner of heat 2 has the id 21.
fn finishers_of(heats: [List<Int>]) -> List<Finisher> {
  var finishers = List<Finisher>()
  for before, times in heats {
    for ahead, time in times {
      (heat, place) = (before + 1, ahead + 1)
      finishers.push(Finisher { athlete_id: heat * 10 + place, heat, place, time })
    }
  }

  finishers
}

// As in "11Q 12q", or "1 of 13 23" for a tie.
fn outcome(finishers: [Finisher], rule: Rule) -> Text {
  chosen = choose(finishers, rule) catch tie { return shown_tie(tie.places, tie.tied) }
  chosen.map((id, how) => "{id}{how.letter}").sorted().join(" ")
}

fn shown_tie(places: Int, tied: [Finisher]) -> Text {
  "{places} of {tied.map(finisher => "{finisher.athlete_id}").sorted().join(" ")}"
}

fn through(heats: [List<Int>], by_place: Quota, by_time: Quota, prefer: [Int] = []) -> Text {
  outcome(finishers_of(heats), Rule { by_place, by_time, prefer })
}

test "a heat's unfilled places aren't passed on" {
  expect through([[10, 11, 12, 13], [20], []], 2, 1) == "11Q 12Q 13q 21Q"
  expect through([[10, 11], [20]], 0, 1000) == "11q 12q 21q"
  expect through([], 1000, 1000) == "" and through([[10]], 0, 0) == ""
}

test "an equal time that qualified by place is no part of a tie" {
  expect through([[10, 12, 12], [12]], 1, 1) == "11Q 12q 21Q"
}

test "the judges name exactly enough of those tied, in finishing order" {
  heats: List<List<Int>> = [[10, 12, 13], [12, 12, 12]]
  refused: List<Int> =
    each([], [21], [12, 21, 22], [21, 21], [12, 21, 21], [12, 11], [12, 21, 13], [12, 22], [21, 23])
  expect through(heats, 0, 3, refused) == "2 of 12 21 22 23"
  expect through(heats, 0, 3, [21, 12]) == "11q 12q 21q"
  expect through(heats, 0, 3, [21, 22]) == "11q 21q 22q"
}

test "a preference is ignored when it isn't needed" {
  expect through([[10, 12, 12], [13]], 0, 2, [13]) == "11q 12q"
  expect through([[10, 12], [12]], 0, 1, [21, 99]) == "11q"
  expect through([[10, 12], [12]], 0, 3, [21]) == "11q 12q 21q"
}

// Decides each athlete's case by itself, in the rule's own words, with no sorting.
fn plain_outcome(finishers: [Finisher], rule: Rule) -> Text {
  others = finishers.filter(other => other.place > rule.by_place)
  var marked = List<Text>()
  for athlete in finishers {
    if athlete.place <= rule.by_place {
      marked.push("{athlete.athlete_id}Q")
      continue
    }

    left = rule.by_time - others.count(other => other.time < athlete.time)
    tied = others.filter(other => other.time == athlete.time)
    is_through = if left <= 0 or left >= tied.size {
      left > 0
    } else if tied.all(other => other.heat == athlete.heat) {
      tied.count(other => other.place <= athlete.place) <= left
    } else {
      if not is_decision(rule.prefer, tied, left) { return shown_tie(left, tied) }
      rule.prefer.has(athlete.athlete_id)
    }

    if is_through { marked.push("{athlete.athlete_id}q") }
  }

  marked.sorted().join(" ")
}

// In one heat, a lower id finished ahead.
fn is_decision(prefer: [Int], tied: [Finisher], places: Int) -> Bool {
  ids = tied.map(athlete => athlete.athlete_id)
  prefer.size == places
    and Set.of(prefer).size == places
    and prefer.all(id => ids.has(id) and (prefer.has(id - 1) or not ids.has(id - 1)))
}

test "qualifying agrees with a plain model, on heats that are full of ties" {
  var rng = random.new(0), unsettled = 0, settled = 0
  for _ in 0..20_000 {
    heats = List.filled_by(rng.between(1, 3), _ => {
      List.filled_by(rng.below(5), _ => rng.between(10, 12)).sorted()
    })

    var finishers = finishers_of(heats)
    rng.shuffle(edit finishers)
    prefer = List.filled_by(rng.below(4), _ => rng.between(1, 3) * 10 + rng.between(1, 3))
    rule = Rule { by_place: rng.below(3), by_time: rng.below(6), prefer }
    shown = outcome(finishers, rule)
    expect shown == plain_outcome(finishers, rule)

    if shown.contains("of") {
      unsettled += 1
    } else if outcome(finishers, Rule { ..rule, prefer: [] }).contains("of") {
      settled += 1
    }
  }

  expect unsettled > 1000 and settled > 50
}
