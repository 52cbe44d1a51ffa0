// Runs long series of requests on the real server and on a plain model of its rules, which shares
// no code with it. This covers loading and saving an event, where the proofs stop.
import json { Json }
import keys { FakeKeys }
import random { Rng }
import server/scenarios { Reply, TestClient, anonymous }
import ./scenes {
  ShownHeat, add_coach, add_event, confirming, details, enter, expect_sheet_to_match, heats_of,
  mark, named, outcome_of, path_of, results_of, signed_in, with_server,
}
import ./sprint { next_round }

with scenarios
with Keys, KeyChecks = FakeKeys.with_keys([("DATABASE_URL", "".bytes)])

// Callers 0 and 1 are coaches, whose athletes have the even ids and the odd ones.
const secretary = 2
const athletes = 10
const times: [Str] = ["9.90", "10.00", "1:00.00", "NT"]  // fastest first
const event_names: [Str] = ["100 m", "200 m", "400 m"]

type Action =
  | enter(athlete: Int, time: Int)
  | scratch(athlete: Int)
  | rename(athlete: Int, spelling: Int)
  | correct_name(athlete: Int, spelling: Int)
  | set_details(name: Int, lanes: Int)
  | seed(is_confirmed: Bool)
  | publish
  | start
  | undo_start
  | reopen

// Returns a caller and an action, which is usually one that they may take. An open event mostly
// gets entries, so that there's a field to seed.
fn choose(stage: Stage, edit rng: Rng) -> (Int, Action) {
  athlete = rng.between(1, athletes)
  kind = if stage == :open and rng.chance(0.5) { 0 } else { rng.below(19) }
  (usual, action): (Int, Action) = match kind {
    0 => (athlete % 2, :enter(athlete, rng.below(times.size)))
    1..=3 => (athlete % 2, :scratch(athlete))
    4 => (athlete % 2, :rename(athlete, rng.below(6)))
    5 => (secretary, :set_details(rng.below(event_names.size), rng.between(1, 4)))
    6..=8 => (secretary, :seed(rng.chance(0.5)))
    9..=11 => (secretary, :publish)
    12 | 13 => (secretary, :correct_name(athlete, rng.below(3)))
    14 | 15 => (secretary, :start)
    16 | 17 => (secretary, :undo_start)
    else => (secretary, :reopen)
  }

  (if rng.chance(0.25) { rng.below(3) } else { usual }, action)
}

fn send(client: TestClient, event: Str, action: Action) -> Reply {
  match action {
    :enter(athlete, time) => client.put("{event}/entries/{athlete}", mark(times[time]))
    :scratch(athlete) => client.delete("{event}/entries/{athlete}")
    :rename(athlete, spelling) =>
      client.put("/athletes/{athlete}", named(spelled(athlete, spelling)))
    :correct_name(athlete, spelling) =>
      client.put("{event}/names/{athlete}", named(spelled(athlete, spelling)))
    :set_details(name, lanes) => client.put(event, details(event_names[name], lanes))
    :seed(is_confirmed) => client.post("{event}/seed{confirming(is_confirmed)}", "")
    :publish => client.post("{event}/publish", "")
    :start => client.post("{event}/start", "")
    :undo_start => client.delete("{event}/start")
    :reopen => client.post("{event}/reopen", "")
  }
}

// Each athlete has three spellings of their own, and the others are one name that anyone can have.
fn spelled(athlete: Int, spelling: Int) -> Text {
  if spelling < 3 { "{athlete} {spelling}" } else { "Zoe Budd" }
}

type Stage = open | seeded | published | started

data Model {
  name: Int,  // its position in `event_names`
  lanes: Int = 2,
  stage: Stage = :open,
  revision: Int = 0,
  entries: Map<Int, Int> = Map(),  // each athlete's position in `times`
  scratched: List<Int> = [],
  seeded_names: Map<Int, Text> = Map(),
  is_later_round: Bool = false,
  began_with: Int = 0,                   // how many athletes a later round had at first
  results: Map<Int, List<Run>> = Map(),  // each heat's, in finishing order
  qualified: Map<Int, Text> = Map(),     // each qualifier's letter
}

// Returns the outcome that the server's reply should have. The meet's other event has `taken_name`,
// and `names` are the athletes' own, which both events share.
fn Model.apply(
  edit self,
  caller: Int,
  action: Action,
  taken_name: Int,
  edit names: Map<Int, Text>,
) -> Text {
  match action {
    :enter(_, _) | :rename(_, _) if caller == secretary => return "403"
    :enter(athlete, _) | :rename(athlete, _) if athlete % 2 != caller => return "404"
    :enter(athlete, time) => {
      if @is_later_round { return "qualifiers_only" }
      if @stage != :open { return "seeded" }
      @entries[athlete] = time
      return "204"
    }
    :scratch(athlete) => {
      if not may_see(caller, athlete) or not @entries.has(athlete) { return "404" }
      if @stage == :started { return "started" }
      @entries.swap_remove(athlete)
      @scratched.push(athlete)
      if @stage == :published { @revision += 1 }
      return "204"
    }
    :rename(athlete, spelling) => names[athlete] = spelled(athlete, spelling)
    _ if caller != secretary => return "403"
    :correct_name(athlete, spelling) => {
      if @stage == :open { return "not_seeded" }
      if not @entries.has(athlete) { return "404" }
      name = spelled(athlete, spelling)
      if @is_public() and name != @seeded_names[athlete] { @revision += 1 }
      @seeded_names[athlete] = name
    }
    :set_details(name, lanes) => {
      if @stage != :open { return "seeded" }
      if name == taken_name { return "name_taken" }
      @name = name
      @lanes = lanes
    }
    :seed(is_confirmed) => {
      if @stage != :open { return "seeded" }
      if @entries.is_empty() { return "no_entries" }
      is_doubtful = not @odd_marks().is_empty() or not @same_names(names).is_empty()
      if is_doubtful and not @is_later_round and not is_confirmed { return "doubtful" }
      @stage = :seeded
      @seeded_names = names
    }
    :publish => {
      if @stage == :open { return "not_seeded" }
      if @stage == :seeded { @revision += 1 }
      if @stage != :started { @stage = :published }
    }
    :start => {
      if not @is_public() { return "not_published" }
      @stage = :started
    }
    :undo_start => {
      if not @results.is_empty() { return "has_results" }
      if @stage == :started { @stage = :published }
    }
    :reopen => {
      if @stage == :started { return "started" }
      @stage = :open
    }
  }

  "200"
}

fn Model.is_public(self) -> Bool { @stage is :published | :started }

// Of `times`, only a minute is over twice another.
fn Model.odd_marks(self) -> List<Int> {
  (sprints, minutes) =
    (@entries.filter((_, time) => time < 2), @entries.filter((_, time) => time == 2))
  (if sprints.size > minutes.size { minutes } else { sprints }).keys()
}

fn Model.same_names(self, names: Map<Int, Text>) -> List<Int> {
  var by_name = Map<(Int, Text), List<Int>>()
  for athlete, _ in @entries {
    by_name.get_or_insert((athlete % 2, copy names[athlete]), []).push(athlete)
  }

  by_name.values().filter(sharing => sharing.size > 1).flat_map(sharing => sharing)
}

data Doubted is Json { athlete_id: Int }

fn listed_ids(refusal: Reply, list: Str) -> List<Int> {
  json.decode<List<Doubted>>(refusal.json_at(list)).map(entry => entry.athlete_id).sorted()
}

fn may_see(caller: Int, athlete: Int) -> Bool { caller == secretary or athlete % 2 == caller }

data ListedEntry is Json { athlete: Text, mark: Text }
data EntryList is Json { entries: List<ListedEntry> }

fn Model.listed_for(self, caller: Int, names: Map<Int, Text>) -> List<(Text, Text)> {
  @entries.entry_list()
    .filter(entry => may_see(caller, entry.key))
    .map(entry => (copy names[entry.key], copy times[entry.value]))
    .sorted()
}

fn Model.expect_entries(self, clients: [TestClient], event: Str, names: Map<Int, Text>) {
  for caller, client in clients {
    reply = client.get("{event}/entries")
    listed = json.decode<EntryList>(reply.body).entries.map(entry => (entry.athlete, entry.mark))
    expect listed.sorted() == @listed_for(caller, names)
    expect reply.text_at("event.status") == @stage.name and reply.int_at("event.lanes") == @lanes
    expect reply.int_at("event.revision") == @revision
    expect reply.text_at("event.name") == event_names[@name]
  }
}

// Deals the marks out by hand, since luck only decides which of two tied athletes has a seed.
fn Model.expect_heats(self, client: TestClient, event: Str) {
  heats = heats_of(client, event)
  if @stage == :open {
    expect heats.is_empty()
    return
  }

  starters = heats.flat_map(heat => heat.lanes.map(lane => (lane.athlete, lane.mark)))
  expect starters.sorted() == @listed_for(secretary, @seeded_names)
  expect heats.size == @entries.size.ceil_div(@lanes)

  var dealt = List.filled(heats.size, List<(Int, Text)>()), heat = 0, step = 1
  for at, time in @entries.values().sorted() {
    dealt[heat].push((at + 1, times[time]))
    if 0 <= heat + step < heats.size { heat += step } else { step = -step }
  }

  for at, drawn in heats {
    expect drawn.lanes.map(lane => (lane.seed, lane.mark)).sorted() == dealt[at]
    expect drawn.lanes.all(lane => 1 <= lane.lane <= @lanes)
  }
}

// The lanes that each rank in a heat draws from, on tracks of one to four lanes.
const lanes_by_rank: List<List<List<Int>>> = [
  [[1]],
  [[1, 2], [1, 2]],
  [[2], [1, 3], [1, 3]],
  [[2, 3], [2, 3], [1, 4], [1, 4]],
]

// Compares the heats from before a request with those after it.
fn Model.expect_lanes_kept(self, before: [ShownHeat], after: [ShownHeat]) {
  for at, heat in after {
    earlier = before.get(at) else continue
    for rank, now in heat.lanes.sorted_by(lane => lane.seed) {
      was = earlier.lanes.first_where(lane => lane.athlete_id == now.athlete_id) else continue
      expect (now.lane == was.lane) == lanes_by_rank[@lanes - 1][rank].has(was.lane)
    }
  }
}

fn seed_order(heats: [ShownHeat]) -> List<Int> {
  heats.flat_map(heat => heat.lanes).sorted_by(lane => lane.seed).map(lane => lane.athlete_id)
}

// Those who are left keep their order, unless that would have more pairs of clubmates in a heat.
fn expect_order_kept(before: [ShownHeat], after: [ShownHeat]) {
  order = seed_order(after)
  kept = seed_order(before).filter(athlete => order.has(athlete))
  expect order == kept or count_pairs(order, after) < count_pairs(kept, after)
}

// Counts the pairs of clubmates that these heats would have, with the athletes seeded in this
// order.
fn count_pairs(order: [Int], heats: [ShownHeat]) -> Int {
  heats.sum(heat => heat.lanes.sum(first => heat.lanes.count(second => {
    first.seed < second.seed and order[first.seed - 1] % 2 == order[second.seed - 1] % 2
  })))
}

test "the server agrees with a plain model of two events" {
  set_time_limit(5m)
  var rng = random.new(each(0..3))
  with_server(() => {
    official = signed_in("secretary")
    clients = [add_coach(official, "ann"), add_coach(official, "bo"), official]
    events = [add_event(official, 2), "/events/2"]
    expect official.post("/meets/1/events", details(event_names[1], 2)).int_at("id") == 2
    var names = Map<Int, Text>()
    for id in 1..=athletes {
      names[id] = spelled(id, if id <= 5 { 3 } else { 0 })
      expect clients[id % 2].post("/athletes", named(names[id])).int_at("id") == id
    }

    var models = [Model { name: 0 }, Model { name: 1 }]
    var published_reseeds = 0
    var refused_as_started = 0
    var doubted = Set<Text>()              // the lists that a refusal to seed has had anyone in
    var printed = Map<(Int, Int), Text>()  // each event's sheet, by its revision
    for _ in 0..300 {
      at = rng.below(2)
      (caller, action) = choose(models[at].stage, edit rng)
      taken_name = models[1 - at].name
      outcome = models[at].apply(caller, action, taken_name, edit names)
      before = heats_of(official, events[at])
      reply = send(clients[caller], events[at], action)
      expect outcome_of(reply) == outcome
      if outcome == "doubtful" {
        expect listed_ids(reply, "odd_marks") == models[at].odd_marks().sorted()
        expect listed_ids(reply, "same_names") == models[at].same_names(names).sorted()
        doubted.extend(
          ["odd_marks", "same_names"]
            .filter(list => reply.json_at(list) != "[]")
            .map(list => copy list)
        )
      }

      after = heats_of(official, events[at])
      models[at].expect_lanes_kept(before, after)
      if not before.is_empty() { expect_order_kept(before, after) }
      if outcome == "204" and models[at].stage == :published { published_reseeds += 1 }
      if outcome == "started" { refused_as_started += 1 }

      for which, model in models {
        sheet = anonymous().get("{events[which]}/sheet")
        if model.is_public() {
          // Whatever has been asked for since, a printed sheet is right until its revision changes.
          expect sheet.body == printed.get_or_insert((which, model.revision), sheet.body)
          expect_sheet_to_match(official, events[which])
        } else {
          expect sheet.status() == 404
        }

        model.expect_entries(clients, events[which], names)
        model.expect_heats(official, events[which])
      }
    }

    // The series got as far as the deepest states.
    expect published_reseeds > 0 and refused_as_started > 0 and doubted.size == 2
  })
}

// ## Results and later rounds

const outcomes: [Str] = ["9.90", "10.00", "1:00.00", "DQ"]  // The times are those of `times`.
const disqualified = 3

data Run { athlete: Int, outcome: Int }  // a position in `outcomes`

type Step =
  | record(heat: Int, runs: List<Run>)
  | clear(heat: Int)
  | advance(by_place: Int, by_time: Int)
  | remove_next(is_confirmed: Bool)
  | call_up(prefer: List<Int>)
  | other(caller: Int, action: Action)

// Half of the steps suit the round as it stands, so that the series reaches a third round and comes
// back from it.
fn choose_step(round: Model, heats: [ShownHeat], edit rng: Rng) -> Step {
  if rng.chance(0.5) {
    waiting = heats.first_where(heat => not round.results.has(heat.heat))
    match round.stage {
      :open => return :other(secretary, :seed(rng.chance(0.5)))
      :seeded | :published if round.is_later_round and rng.chance(0.6) => {
        setback: Action = if rng.chance(0.4) { :reopen } else { :scratch(rng.between(1, athletes)) }
        return :other(secretary, setback)
      }
      :seeded => return :other(secretary, :publish)
      :published => return :other(secretary, :start)
      :started if not round.qualified.is_empty() => return :remove_next(rng.chance(0.5))
      :started if round.is_later_round and rng.chance(0.3) => {
        heat = round.results.keys().first() else return :other(secretary, :undo_start)
        return :clear(heat)
      }
      :started if waiting is some(heat) => return run_heat(heat.heat, heats, edit rng)
      :started => return :advance(rng.below(3), rng.below(5))
    }
  }

  match rng.below(12) {
    0 | 1 => return run_heat(rng.between(1, 3), heats, edit rng)
    2 => return :clear(rng.between(1, 3))
    3 => return :advance(rng.below(3), rng.below(5))
    4 | 5 => return :remove_next(rng.chance(0.5))
    else => {}
  }

  match choose(round.stage, edit rng) {
    (caller, :set_details(_, lanes)) => :other(caller, :set_details(round.name, lanes))
    (caller, action) => :other(caller, action)
  }
}

// Like `choose_step`, but mostly scratches from a later round and calls up reserves for it.
fn choose_reserve_step(round: Model, heats: [ShownHeat], edit rng: Rng) -> Step {
  call = Step.call_up(List.filled_by(rng.between(0, 1), _ => rng.between(1, athletes)))
  if rng.chance(0.1) { return call }
  if not round.is_later_round or round.stage == :started or rng.chance(0.2) {
    // Few go through, so that some are left to call up.
    step = choose_step(round, heats, edit rng)
    return if step is :advance(_, _) { :advance(rng.below(2), rng.below(2)) } else { step }
  }

  if round.stage == :seeded and rng.chance(0.5) { return :other(secretary, :publish) }
  if round.entries.size < round.began_with and rng.chance(0.8) { return call }
  :other(secretary, :scratch(rng.choice(round.entries.keys()) else return call))
}

// Now and then the list is wrong.
fn run_heat(heat: Int, heats: [ShownHeat], edit rng: Rng) -> Step {
  var runs = athletes_in(heats, heat).map(athlete => Run { athlete, outcome: rng.below(4) })
  rng.shuffle(edit runs)
  if rng.chance(0.9) { runs.sort_by(run => run.outcome % disqualified) }
  if rng.chance(0.1) { runs.pop() }
  if rng.chance(0.1) {
    runs.push(Run { athlete: rng.between(1, athletes), outcome: disqualified })
  }

  :record(heat, runs)
}

fn athletes_in(heats: [ShownHeat], heat: Int) -> List<Int> {
  heats.filter(one => one.heat == heat).flat_map(one => one.lanes.map(lane => lane.athlete_id))
}

// A round is named by its number, so a fourth would have the first one's name.
fn send_step(clients: [TestClient], event: Str, number: Int, step: Step) -> Reply {
  official = clients[secretary]
  match step {
    :record(heat, runs) => {
      sent = results_of(runs.map(run => (run.athlete, outcomes[run.outcome])))
      official.put("{event}/results/{heat}", sent)
    }
    :clear(heat) => official.delete("{event}/results/{heat}")
    :advance(by_place, by_time) =>
      official.post("{event}/advance", next_round(event_names[(number + 1) % 3], by_place, by_time))
    :remove_next(is_confirmed) => official.delete("{event}/advance{confirming(is_confirmed)}")
    :call_up(prefer) =>
      official.post("{event}/reserve", json.object().put("prefer", prefer).finish())
    :other(caller, action) => send(clients[caller], event, action)
  }
}

// Like `Model.apply`, for one of an event's rounds. Luck had a part in its `heats`, so they're the
// server's.
fn apply_step(
  edit rounds: List<Model>,
  at: Int,
  step: Step,
  heats: [ShownHeat],
  edit names: Map<Int, Text>,
  edit last_revisions: Map<Int, Int>,  // of the rounds that have been removed, by name
) -> Text {
  has_next = at + 1 < rounds.size
  match step {
    :record(_, _) | :clear(_) if rounds[at].stage != :started => return "not_started"
    :record(heat, _) | :clear(heat) if heat > heats.size => return "404"
    :record(_, _) | :clear(_) | :advance(_, _) if has_next => return "advanced"
    :record(heat, runs) => {
      if runs.map(run => run.athlete).sorted() != athletes_in(heats, heat).sorted() { return "400" }
      if not finishers(runs).map(run => run.outcome).is_sorted() { return "400" }
      rounds[at].results[heat] = runs
    }
    :clear(heat) => _ = rounds[at].results.swap_remove(heat)
    :advance(by_place, by_time) => {
      if rounds[at].stage != :started or rounds[at].results.size < heats.size {
        return "results_missing"
      }

      if at == 2 { return "name_taken" }
      qualified = rounds[at].qualifiers(by_place, by_time) else return "tie"
      if qualified.is_empty() { return "no_qualifiers" }
      rounds[at].qualified = qualified
      next = rounds[at].next()
      rounds.push(Model { ..next, revision: last_revisions.get(next.name) else 0 })
      return "201"
    }
    :remove_next(is_confirmed) => {
      if rounds.get(at + 1)?.stage == :started { return "started" }
      if has_next and not rounds[at + 1].scratched.is_empty() and not is_confirmed {
        return "has_scratches"
      }

      for removed in rounds[at + 1..] { last_revisions[removed.name] = removed.revision }
      rounds.truncate(at + 1)
      rounds[at].qualified = Map()
    }
    :call_up(prefer) => {
      if at == 0 { return "first_round" }
      if rounds[at].stage == :started { return "started" }
      if rounds[at].entries.size == rounds[at].began_with { return "no_vacancy" }
      next = rounds[at - 1].next_in_line()
      if next.is_empty() { return "no_reserve" }
      reserve = next.first_where(run => next.size == 1 or prefer == [run.athlete]) else return "tie"
      if rounds[at].stage != :published { return "not_published" }
      rounds[at - 1].qualified[reserve.athlete] = "q"
      rounds[at].entries[reserve.athlete] = reserve.outcome
      rounds[at].seeded_names[reserve.athlete] = rounds[at - 1].seeded_names[reserve.athlete]
      rounds[at].revision += 1
    }
    :other(caller, action) => {
      outcome = rounds[at].apply(caller, action, taken_name: -1, edit names)
      if action is :seed(_) and outcome == "200" and at > 0 {
        rounds[at].seeded_names = rounds[at - 1].seeded_names
      }

      return outcome
    }
  }

  "200"
}

fn finishers(runs: [Run]) -> List<Run> { runs.filter(run => run.outcome != disqualified) }

// Takes each time in turn, fastest first. Returns none for a tie that needs the judges.
fn Model.qualifiers(self, by_place: Int, by_time: Int) -> Map<Int, Text>? {
  var letters = Map<Int, Text>(), left = by_time
  for outcome in 0..disqualified {
    var equal = List<Int>(), from_heats = Set<Int>()
    for heat, runs in @results {
      for ahead, run in finishers(runs) {
        if ahead < by_place {
          letters[run.athlete] = "Q"
        } else if run.outcome == outcome {
          equal.push(run.athlete)
          from_heats.add(heat)
        }
      }
    }

    if 0 < left < equal.size and from_heats.size > 1 { return none }
    for athlete in equal.first_items(left) { letters[athlete] = "q" }
    left = max(left - equal.size, 0)
  }

  letters
}

// Takes each heat's first finisher who has no letter, and returns those of them who were fastest.
fn Model.next_in_line(self) -> List<Run> {
  firsts = @results.values().flat_map(runs => {
    copy finishers(runs).filter(run => not @qualified.has(run.athlete)).first_items(1)
  })

  firsts.filter(run => firsts.all(other => run.outcome <= other.outcome))
}

fn Model.next(self) -> Model {
  through = @results.values().flat_map(runs => runs).filter(run => @qualified.has(run.athlete))
  Model {
    name: @name + 1,
    lanes: @lanes,
    stage: :seeded,
    entries: Map.of(through, run => (run.athlete, run.outcome)),
    seeded_names: @seeded_names,
    is_later_round: true,
    began_with: through.size,
  }
}

fn Model.expect_results(self, client: TestClient, event: Str) {
  for heat in heats_of(client, event) {
    runs = @results.get(heat.heat) else []
    for lane in heat.lanes {
      own = runs.first_where(run => run.athlete == lane.athlete_id)
      ahead = finishers(runs).find_where(run => run.athlete == lane.athlete_id)
      expect lane.result == own.map(run => copy outcomes[run.outcome])
      expect lane.place == ahead.map(count => count + 1)
      expect lane.qualified == @qualified.get(lane.athlete_id)
    }
  }

  expect anonymous().get("{event}/results").body.count("<table>") == @results.size
}

data Scratched is Json { athlete_id: Int, athlete: Text }

fn expect_scratched(refusal: Reply, earlier: Model, later: Model) {
  listed = json.decode<List<Scratched>>(refusal.json_at("scratched"))
  expect listed.map(one => (one.athlete, one.athlete_id))
    == later.scratched.map(id => (copy earlier.seeded_names[id], id)).sorted()
}

// How far a series got.
data Reach {
  most_rounds: Int = 1,
  removed: Int = 0,
  later_scratches: Int = 0,
  asked_to_confirm: Int = 0,
  calls: Set<Text> = Set(),  // the outcomes of its calls for reserves
}

fn play_rounds(luck: u64, choose_next: fn(Model, [ShownHeat], edit Rng) -> Step) -> Reach {
  var rng = random.new(luck)
  official = signed_in("secretary")
  clients = [add_coach(official, "ann"), add_coach(official, "bo"), official]
  var events: List<Text> = [add_event(official, 4)]
  var rounds: List<Model> = [Model { name: 0, lanes: 4 }]
  var names = Map<Int, Text>()
  for id in 1..=athletes {
    names[id] = spelled(id, 0)
    rounds[0].entries[id] = rng.below(times.size)
    _ = enter(clients[id % 2], events[0], names[id], times[rounds[0].entries[id]])
  }

  var reach = Reach {}, last_revisions = Map<Int, Int>()
  for _ in 0..250 {
    at = if rng.chance(0.6) { rounds.size - 1 } else { rng.below(rounds.size) }
    heats = heats_of(official, events[at])
    step = choose_next(rounds[at], heats, edit rng)
    outcome = apply_step(edit rounds, at, step, heats, edit names, edit last_revisions)
    reply = send_step(clients, events[at], at, step)
    expect outcome_of(reply) == outcome
    reach.most_rounds = max(reach.most_rounds, rounds.size)
    if rounds.size < events.size { reach.removed += 1 }
    if at > 0 and outcome == "204" { reach.later_scratches += 1 }
    if outcome == "has_scratches" {
      reach.asked_to_confirm += 1
      expect_scratched(reply, rounds[at], rounds[at + 1])
    }

    if step is :call_up(_) {
      reach.calls.add(outcome)
      rounds[at].expect_lanes_kept(heats, heats_of(official, events[at]))
    }

    if outcome == "201" { events.push(path_of(reply)) }
    events.truncate(rounds.size)

    expect official.get("/meets/1/events").int_at("items.size") == rounds.size
    for number, round in rounds {
      round.expect_entries(clients, events[number], names)
      round.expect_heats(official, events[number])
      round.expect_results(official, events[number])
    }
  }

  reach
}

test "the server agrees with a plain model of an event's rounds" {
  set_time_limit(5m)
  luck = u64(each(0..3))
  with_server(() => {
    reach = play_rounds(luck, choose_step)
    expect reach.most_rounds == 3 and reach.removed > 0 and reach.later_scratches > 0
    expect reach.asked_to_confirm > 0
  })
}

test "the server agrees with a plain model of reserves" {
  set_time_limit(5m)
  var calls = Set<Text>()
  for luck in 0..3 {
    with_server(() => calls.add_all(play_rounds(u64(luck), choose_reserve_step).calls))
  }

  expect calls
    == Set.of(["200", "first_round", "started", "no_vacancy", "no_reserve", "tie", "not_published"])
}
