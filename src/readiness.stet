// Says whether the driver has had a long rest by the end of the log. All numbers are in
// milliseconds.
import ./shifts
import ./timeline { Timeline }

// `until` is none if the log's last entry has no latest time.
pub type Readiness = ready(rested: Int) | not_yet(rested: Int, to_go: Int, until: Int?) | no_rest

pub fn judge(placed: Timeline, long_rest: Duration) -> Readiness {
  if placed.last_given is not some(:rest) { return :no_rest }

  // Unknown time isn't rest, and may hold driving, so no rest from before it counts either.
  last = placed.stretches.last()
  rested = if last is some(rest) and rest.status is :rest { rest.length.shortest } else { 0 }
  if shifts.is_at_least(rested, long_rest) { return :ready(rested) }

  to_go = long_rest.micros().ceil_div(1000) - rested
  :not_yet(rested, to_go, last?.end.latest.map(now => now + to_go))
}
