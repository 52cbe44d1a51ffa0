// Rules of thumb for the entries of a first round that are probably slips.
import ./actors { Actor }
import ./field { Entry, Field }
import ./marks { Hundredths, Mark }

// The athletes whose entries the secretary should look at.
pub data Doubts { odd_marks: List<Int>, same_names: List<Int> }

// Fails with the Doubts about an event that's about to be seeded, unless they've been confirmed.
// `names` has everyone who's entered.
pub fn check(field: Field, actor: Actor, names: Map<Int, Text>) {
  claim succeeds
    == (field.event.previous_id is not none
      or actor is :secretary(has_confirmed: true)
      or every id, entry in field.entries {
        not has_odd_mark(entry, field.entries) and not has_namesake(id, field.entries, names)
      })

  if field.event.previous_id is not none or actor.has_confirmed() { return }
  doubts = Doubts {
    odd_marks: odd_marks(field.entries),
    same_names: same_names(field.entries, names),
  }

  if not doubts.odd_marks.is_empty() or not doubts.same_names.is_empty() { fail doubts }
}

fn same_names(entries: Map<Int, Entry>, names: Map<Int, Text>) -> List<Int> {
  claim every id: Int { result.has(id) == has_namesake(id, entries, names) }

  entries.keys().filter(id => {
    (club_id, name) = (entries[id].club_id, names[id])
    entries.any((other, entry) => entry.club_id == club_id and other != id and names[other] == name)
  })
}

spec fn has_namesake(id: Int, entries: Map<Int, Entry>, names: Map<Int, Text>) -> Bool {
  any other, entry in entries {
    other != id and entries.get(id)?.club_id == entry.club_id and names.get(id) == names.get(other)
  }
}

fn odd_marks(entries: Map<Int, Entry>) -> List<Int> {
  claim every id: Int {
    result.has(id) == (entries.get(id) is some(entry) and has_odd_mark(entry, entries))
  }

  times = times_of(entries.values()).sorted()
  middle = times.get(times.size / 2) else return []
  prove every _, entry in entries {
    has_odd_mark(entry, entries) == is_far_from(entry.mark, middle)
  } by {
    if entry.mark is :time(own) { middle_by_counting(times, own) }
  }

  entries.keys().filter(id => is_far_from(entries[id].mark, middle))
}

fn is_far_from(mark: Mark, middle: Hundredths) -> Bool {
  mark is :time(time) and (2 * time < middle or time > 2 * middle)
}

fn times_of(entries: [Entry]) -> List<Hundredths> {
  // The counts in `has_odd_mark` are the same over these as over the entries.
  claim result.size == entries.count(entry => entry.mark is :time(_))
  claim every own: Int {
    result.count(time => time > 2 * own)
      == entries.count(entry => entry.mark is :time(time) and time > 2 * own)
  }

  claim every own: Int {
    result.count(time => 2 * time < own)
      == entries.count(entry => entry.mark is :time(time) and 2 * time < own)
  }

  entries.filter_map(entry => if entry.mark is :time(time) { time } else { none })
}

// Whether the entry's time is under half, or over twice, the middle one of the event's times. This
// says so by counting. Of two middle times the slower is taken, so half of the times are enough to
// make one odd for being fast, but it takes more than half to make one odd for being slow.
pub spec fn has_odd_mark(entry: Entry, entries: Map<Int, Entry>) -> Bool {
  :time(own) = entry.mark else return false
  timed = entries.values().count(other => other.mark is :time(_))
  far_slower = entries.values().count(other => other.mark is :time(time) and time > 2 * own)
  far_faster = entries.values().count(other => other.mark is :time(time) and 2 * time < own)
  2 * far_slower >= timed or 2 * far_faster > timed
}

// The middle time passes a limit exactly when all of those on its far side do too.
proof fn middle_by_counting(times: [Hundredths], own: Int) {
  require times.is_sorted(), not times.is_empty()
  claim (times[times.size / 2] > 2 * own) == (2 * times.count(time => time > 2 * own) >= times.size)
  claim (2 * times[times.size / 2] < own) == (2 * times.count(time => 2 * time < own) > times.size)

  half = times.size / 2
  prove times == times[..half] + times[half..]
  prove times == times[..half + 1] + times[half + 1..]
  count_join(times[..half], times[half..], time => time > 2 * own)
  count_join(times[..half + 1], times[half + 1..], time => time > 2 * own)
  count_join(times[..half], times[half..], time => 2 * time < own)
  count_join(times[..half + 1], times[half + 1..], time => 2 * time < own)
}
