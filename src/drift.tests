import ./entries { Event }
import ./history { history_of }

// The later entry comes next, after a lost one, or after a restart.
fn expect_lengths_agree(earlier: (Elapsed, Event), later: (Elapsed, Event), drift: Drift) {
  first = Entry { startup: 1, number: 1, elapsed: earlier.0, event: earlier.1 }
  for (startup, number) in [(1, 2), (1, 3), (2, 1)] {
    log = history_of([first, Entry { startup, number, elapsed: later.0, event: later.1 }])
    fine = fine_length_of(first, log.legs[0], drift)
    expect length_of(first, log.legs[0], drift) == Length {
      shortest: Int(fine.shortest_ns / 1_000_000),
      longest: fine.longest_ns.map(ns => Int(ns.ceil_div(1_000_000))),
    }
  }
}

test "a leg's fine length rounds outward to its length" (
  earlier: (Elapsed, Event),
  later: (Elapsed, Event),
  drift: Drift,
) {
  expect_lengths_agree(earlier, later, drift)
}

test "the longest count with the most drift still fits in a fine length" {
  expect_lengths_agree((0, :alive), (Int.max_value() / 1_000_000, :alive), max_drift)
}
