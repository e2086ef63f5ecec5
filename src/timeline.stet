// Puts a history on the real timeline, using its elapsed times and its clock readings.
import ./disputes
import ./drift { Drift, length_of }
import ./entries { Duty, Entry }
import ./history { History }
import ./placement { Window }
import ./stretches { Stretch, is_narrow, join, marks_are_placed, run_between, spent_in_stretches }
import ./trust
import ./truth { Period, World }

pub data Timeline {
  stretches: List<Stretch>,
  set_aside: List<Entry>,       // the clock readings that others contradict
  leaps: List<(Entry, Entry)>,  // neighbors among the readings in use that are over a year apart
  last_given: Duty?,            // the last duty given, which may have no stretch
}

fn window_of(entry: Entry) -> Window {
  :clock(reading) = entry.event else return Window {}
  Window { earliest: reading.earliest, latest: reading.latest }
}

// Whether the log is true of this world, and so are the readings that weren't set aside.
pub spec fn Timeline.is_about(self, world: World, log: History) -> Bool {
  world.explains(log.entries) and world.bears_out(log.entries, @set_aside)
}

pub fn Timeline.new(log: History, drift: Drift) -> Timeline {
  // Every stretch really began, ended and lasted as shown, unless a wrong reading is believed.
  claim every world: World {
    if world.drift == drift and result.is_about(world, log) {
      every stretch in result.stretches { stretch.is_true(world) }
    }
  }

  // No number of readings makes a stretch less sure, if the recorder was on throughout.
  claim every stretch in result.stretches {
    stretch.status.counts_as_interruption()
      or is_narrow(stretch.length, stretch.from, stretch.to, drift)
  }

  // The stretches cover the whole log in its order, whatever any clock said.
  claim run_between(result.stretches, log.first, log.last())
  claim result.stretches.last()?.status == log.legs.last()?.status
  claim result.last_given == truth.last_given(log.entries)

  // Any moment is shown as driving or rest just if the recorder was on, had been told so, and the
  // duty hadn't lapsed.
  claim every world: World, duty: Duty, period: Period {
    spent_in_stretches(world, result.stretches, duty, period)
      == world.recorded(log.entries, log.lapse, duty, period)
  }

  marks = log.marks()
  gaps = List.filled_by(log.legs.size, i => length_of(marks[i], log.legs[i], drift))
  var known = marks.map(window_of)
  outvoted = disputes.outvoted(known, disputes.gaps_of(log.legs, marks, drift))
  for position in outvoted { known[position] = Window {} }
  set_aside = outvoted.map(position => marks[position])

  prove every mark in marks { log.entries.has(mark) }
  prove every i, mark in marks {
    known[i] == if outvoted.has(i) { Window {} } else { window_of(mark) }
  }

  // No entry comes twice, so one that's set aside isn't still in use at another position.
  spec are_distinct = every i in 0..marks.size {
    every k in 0..i { marks[k] != marks[i] }
  }

  prove every world: World {
    if world.explains(log.entries) { are_distinct }
  }

  prove if are_distinct {
    every i, mark in marks {
      if set_aside.has(mark) { outvoted.has(i) }
    }
  }

  prove every world: World {
    if world.drift == drift
        and world.explains(log.entries)
        and world.bears_out(log.entries, set_aside) {
      marks_are_placed(world, marks, known, gaps)
    }
  }

  windows = placement.place(known, gaps)
  if windows.any(window => window.is_empty()) { panic("the readings that stand all agree") }

  leaps = trust.leaps(known).map(((first, second)) => (marks[first], marks[second]))
  Timeline {
    stretches: join(log.legs, marks, windows, gaps, drift),
    set_aside,
    leaps,
    last_given: log.last_given,
  }
}

// Whether the duty wasn't given in the period, nor for this long before it, drift included.
spec fn is_silent(world: World, log: [Entry], duty: Duty, period: Period, wait: Duration) -> Bool {
  every entry in log {
    if entry.event == :duty(duty) and world.time_of(entry) < period.end {
      (period.start - world.time_of(entry)) * 1_000_000 >= wait.ms() * (1_000_000 + world.drift)
    }
  }
}

// Returns the entry that gave the duty. Real time since then is within the drift of elapsed time.
spec fn giver(world: World, log: [Entry], duty: Duty) -> Entry {
  require world.explains(log) and truth.duty_at_end(log) == duty
  claim log.has(result) and result.event == :duty(duty) and result.elapsed == truth.given_at(log)
  claim log.last() is some(last)
    and 0
      <= (world.time_of(last) - world.time_of(result)) * 1_000_000
      <= (last.elapsed - result.elapsed) * (1_000_000 + world.drift)

  last = log[log.size - 1]
  if last.event is :duty(_) { last } else { giver(world, log[..log.size - 1], duty) }
}

proof fn silence_is_unrecorded(
  world: World,
  log: [Entry],
  duty: Duty,
  period: Period,
  lapse: Duration,
) {
  require world.explains(log) and is_silent(world, log, duty, period, lapse)
  claim world.recorded(log, lapse, duty, period) == 0

  if log.size > 1 {
    earlier = log[..log.size - 1]
    silence_is_unrecorded(world, earlier, duty, period, lapse)
    if truth.duty_at_end(earlier) == duty { prove earlier.has(giver(world, earlier, duty)) }
  }
}

// Once a dashboard has been dead for as long as the lapse, no more real time is credited, whatever
// the heartbeats and the clock readings say.
pub proof fn silence_is_never_credited(
  world: World,
  log: History,
  drift: Drift,
  duty: Duty,
  period: Period,
) {
  require world.explains(log.entries)
  require log.lapse is some(lapse) and is_silent(world, log.entries, duty, period, lapse)
  claim if Timeline(log, drift) returns placed {
    spent_in_stretches(world, placed.stretches, duty, period) == 0
  }

  if log.lapse is some(lapse) {
    silence_is_unrecorded(world, log.entries, duty, period, lapse)
  }
}
