// Doubts clock readings for their dates. A power cut may last any time, so a receiver can be years
// out and contradict nothing. All numbers are in milliseconds.
import ./entries { Entry }
import ./placement { Window }

// Readings that are further apart than this get a warning.
pub const max_days_apart = 366

// Whether the entry is a clock reading that has no moment in common with the trusted days.
pub spec fn lies_outside(entry: Entry, trusted: Window) -> Bool {
  entry.event is :clock(reading)
    and every moment: Int { not (reading.allows(moment) and trusted.allows(moment)) }
}

pub fn is_distrusted(entry: Entry, trusted: Window) -> Bool {
  claim result == lies_outside(entry, trusted)

  :clock(reading) = entry.event else return false
  first = max(reading.earliest, trusted.earliest else reading.earliest)
  last = min(reading.latest, trusted.latest else reading.latest)
  prove if first <= last { reading.allows(first) and trusted.allows(first) }
  first > last
}

// Whether these positions hold readings over 366 days apart, with no reading between them.
spec fn is_leap(known: [Window], first: Int, second: Int) -> Bool {
  0 <= first < second < known.size
    and known[first].latest is some(from)
    and known[second].earliest is some(to)
    and to - from > 366 * 86_400_000
    and every i in first + 1..second { known[i].latest is none }
}

// Returns the positions of each two neighboring readings that are too far apart.
pub fn leaps(known: [Window]) -> List<(Int, Int)> {
  claim every first: Int, second: Int {
    result.has((first, second)) == is_leap(known, first, second)
  }

  var pairs = List<(Int, Int)>(), previous: Int? = none
  for position, window in known {
    invariant if previous is some(at) { 0 <= at < position and known[at].latest is not none }
    invariant every i in (previous else -1) + 1..position { known[i].latest is none }

    if previous is some(first)
        and known[first].latest is some(from)
        and window.earliest is some(to)
        and to - from > max_days_apart * 24h.ms() {
      pairs.push((first, position))
    }

    if window.latest is not none { previous = position }
  }

  pairs
}
