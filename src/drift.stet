// How much time really passed while the computer counted some. All of the drift arithmetic is here.
import ./entries { Elapsed, Entry }
import ./history { Leg }
import ./placement { Length }
import ./truth { World }

// How far the elapsed time may be off, in parts per million.
pub type Drift = Int where 0 <= it <= max_drift

// This allows for chrony, which changes the clock's speed by up to a twelfth to correct it.
pub const max_drift = 100_000

// The kernel measures sleep by reading a clock with whole seconds before it and after it.
const sleep_error_ms = 2000

pub const ns_per_ms = 1_000_000

// A length in nanoseconds. These can be added up without widening the sum by a rounding for each.
pub data FineLength { shortest_ns: u64, longest_ns: u64? }

// Returns how far the count may be off. A part in a million of a millisecond is a nanosecond.
fn drift_ns(counted: Elapsed, drift: Drift) -> Int { counted * drift }

// Returns how much time really passed while the computer counted this many milliseconds, with the
// drift rounded outward.
pub fn real_length(counted: Elapsed, drift: Drift, may_have_slept: Bool) -> Length {
  claim every real: Int {
    if truth.could_pass(real, counted, drift, may_have_slept) { result.allows(real) }
  }

  // Neither side is more than a millisecond wider than it has to be.
  claim result.longest is some(longest)
    and result.shortest <= counted <= longest
    and every real in result.shortest + 1..longest {
      truth.could_pass(real, counted, drift, may_have_slept)
    }

  error = drift_ns(counted, drift).ceil_div(ns_per_ms)
    + if may_have_slept { sleep_error_ms } else { 0 }
  Length { shortest: max(counted - error, 0), longest: counted + error }
}

// Returns how long the leg really lasted, if it began at `start`.
pub fn length_of(start: Entry, leg: Leg, drift: Drift) -> Length {
  claim every world: World {
    if world.drift == drift and leg.is_true(start, world) {
      result.allows(world.time_of(leg.end) - world.time_of(start))
    }
  }

  match leg.boot {
    :same => real_length(leg.end.elapsed - start.elapsed, drift, leg.status.is_interruption)
    // The computer booted after the earlier entry, and has been counting since, asleep or not.
    :new => Length { shortest: real_length(leg.end.elapsed, drift, true).shortest, longest: none }
    :unsure => Length { shortest: 0, longest: none }
  }
}

fn in_ns(ms: Int) -> u64 { u64(ms) * ns_per_ms }

// The same as `length_of`, but the drift is only rounded for an interruption.
pub fn fine_length_of(start: Entry, leg: Leg, drift: Drift) -> FineLength {
  if leg.status.is_interruption {
    Length { shortest, longest } = length_of(start, leg, drift)
    return FineLength { shortest_ns: in_ns(shortest), longest_ns: longest.map(in_ns) }
  }

  counted = leg.end.elapsed - start.elapsed
  error = u64(drift_ns(counted, drift))
  FineLength { shortest_ns: in_ns(counted) - error, longest_ns: in_ns(counted) + error }
}
