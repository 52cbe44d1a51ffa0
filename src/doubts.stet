// Rules of thumb for the entries of a first round that are probably slips.
import ./field { Entry }

// Whether the entry's time is under half, or over twice, the middle one of the event's times. This
// says so by counting. Of two middle times the slower is taken, so half of the times are enough to
// make one odd for being fast, but it takes more than half to make one odd for being slow.
pub spec fn has_odd_mark(entry: Entry, entries: Map<Int, Entry>) -> Bool {
  :time(own) = entry.mark else return false
  timed = entries.values().count(other => other.mark is :time(_))
  far_slower = entries.values().count(other => other.mark is :time(time) and time > 2 * own)
  far_faster = entries.values().count(other => other.mark is :time(time) and 2 * time < own)
  2 * far_slower >= timed or 2 * far_faster > timed
}
