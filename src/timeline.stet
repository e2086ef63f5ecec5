// Puts a history on the real timeline, using its elapsed times and its clock readings.
part proofs/lapses, proofs/timeline

import ./disputes
import ./drift { Drift, length_of }
import ./entries { Duty, Entry }
import ./history { History }
import ./placement { Window }
import ./stretches { Stretch, is_narrow, join, run_between, spent_in_stretches }
import ./trust
import ./truth { Period, World }

pub data Timeline {
  stretches: List<Stretch>,
  set_aside: List<Entry>,       // the clock readings that others contradict
  leaps: List<(Entry, Entry)>,  // neighbors among the readings in use that are over a year apart
  last_given: Duty?,            // the last duty given, which may have no stretch
}

// Returns when the entry was made, by its own word. Only a clock reading says.
fn window_of(entry: Entry) -> Window {
  :clock(reading) = entry.event else return Window {}
  Window { earliest: reading.earliest, latest: reading.latest }
}

// Whether the log is true of this world, and so are the readings that weren't set aside.
pub spec fn Timeline.is_about(self, world: World, log: History) -> Bool {
  world.explains(log.entries) and world.bears_out(log.entries, @set_aside)
}

pub fn Timeline.new(log: History, drift: Drift) -> Timeline {
  // Every stretch really began, ended and lasted as shown, unless a wrong reading is believed.
  claim every world: World {
    if world.drift == drift and result.is_about(world, log) {
      every stretch in result.stretches { stretch.is_true(world) }
    }
  }

  // No number of readings makes a stretch less sure, if the recorder was on throughout.
  claim every stretch in result.stretches {
    stretch.status.counts_as_interruption()
      or is_narrow(stretch.length, stretch.from, stretch.to, drift)
  }

  // The stretches cover the whole log in its order, whatever any clock said.
  claim run_between(result.stretches, log.first, log.last())
  claim result.stretches.last()?.status == log.legs.last()?.status
  claim result.last_given == truth.last_given(log.entries)

  // Any moment is shown as driving or rest just if the recorder was on, had been told so, and the
  // duty hadn't lapsed.
  claim every world: World, duty: Duty, period: Period {
    spent_in_stretches(world, result.stretches, duty, period)
      == world.recorded(log.entries, log.lapse, duty, period)
  }

  marks = log.marks()
  gaps = List.filled_by(log.legs.size, i => length_of(marks[i], log.legs[i], drift))

  var known = marks.map(window_of)
  outvoted = disputes.outvoted(known, disputes.gaps_of(log.legs, marks, drift))
  for position in outvoted { known[position] = Window {} }
  set_aside = outvoted.map(position => marks[position])
  proof readings_in_use_are_true(log, marks, known, outvoted, set_aside)

  windows = placement.place(known, gaps)
  if windows.any(window => window.is_empty()) { panic("the readings that stand all agree") }

  leaps = trust.leaps(known).map(((first, second)) => (marks[first], marks[second]))
  Timeline {
    stretches: join(log.legs, marks, windows, gaps, drift),
    set_aside,
    leaps,
    last_given: log.last_given,
  }
}
