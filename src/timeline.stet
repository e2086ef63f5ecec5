// Puts a history on the real timeline, using its elapsed times and its clock readings.
import ./disputes
import ./drift { Drift, length_of, real_length }
import ./entries { Duty, Entry }
import ./history { History, Leg, Status }
import ./placement { Length, Window }
import ./trust
import ./truth { Period, World }

// A time with one status, from one entry to a later one.
pub data Stretch {
  status: Status,
  from: Entry,
  to: Entry,
  start: Window,
  end: Window,
  length: Length,
}

pub spec fn Stretch.allows(self, start: Int, end: Int) -> Bool {
  @start.allows(start) and @end.allows(end) and @length.allows(end - start)
}

pub spec fn Stretch.is_true(self, world: World) -> Bool {
  @allows(world.time_of(@from), world.time_of(@to))
}

pub spec fn Stretch.lasted(self, world: World) -> Int { world.time_of(@to) - world.time_of(@from) }

// Whether it really lasted its elapsed time, give or take the drift, if the recorder was on.
spec fn Stretch.keeps_time(self, world: World) -> Bool {
  @status.counts_as_interruption()
    or truth.could_pass(@lasted(world), @to.elapsed - @from.elapsed, world.drift, false)
}

// Whether the length lies within the whole elapsed time, give or take the drift, rounded outward.
spec fn is_narrow(length: Length, from: Entry, to: Entry, drift: Int) -> Bool {
  counted = to.elapsed - from.elapsed
  length.longest is some(longest)
    and (longest - counted - 1) * 1_000_000 < counted * drift
    and (counted - length.shortest - 1) * 1_000_000 < counted * drift
}

// How much of the period these stretches spend in a duty.
pub spec fn spent_in_stretches(
  world: World,
  stretches: [Stretch],
  duty: Duty,
  period: Period,
) -> Int {
  stretches.sum(stretch => {
    if stretch.status.counts_as(duty) { world.overlap(stretch.from, stretch.to, period) } else { 0 }
  })
}

// Whether the stretches run from one entry to another, and each ends as the next begins.
spec fn run_between(stretches: [Stretch], first: Entry, last: Entry) -> Bool {
  (stretches.first()?.from else last) == first
    and (stretches.last()?.to else first) == last
    and every i in 1..stretches.size {
      stretches[i - 1].to == stretches[i].from and stretches[i - 1].end == stretches[i].start
    }
}

pub data Timeline {
  stretches: List<Stretch>,
  set_aside: List<Entry>,       // the clock readings that others contradict
  leaps: List<(Entry, Entry)>,  // neighbors among the readings in use that are over a year apart
  last_given: Duty?,            // the last duty given, which may have no stretch
}

fn window_of(entry: Entry) -> Window {
  :clock(reading) = entry.event else return Window {}
  Window { earliest: reading.earliest, latest: reading.latest }
}

// Makes this stretch cover the one that comes straight after it too.
fn Stretch.extend(edit self, next: Stretch, drift: Drift) {
  claim every world: World {
    if world.drift == drift
        and old @to == next.from
        and old @status == next.status
        and (old self).is_true(world)
        and (old self).keeps_time(world)
        and next.is_true(world)
        and next.keeps_time(world) {
      @is_true(world) and @keeps_time(world)
    }
  }

  (@to, @end) = (next.to, next.end)
  @length = if @status.is_interruption {
    @length.followed_by(next.length)
  } else {
    // Adding up the parts would round the drift outward once for each.
    real_length(@to.elapsed - @from.elapsed, drift, may_have_slept: false)
  }
}

// Whether each mark really lies in its window, and is as far from the next as their gap says.
spec fn marks_are_placed(world: World, marks: [Entry], windows: [Window], gaps: [Length]) -> Bool {
  placement.could_be_true(marks.map(mark => Int(world.time_of(mark))), windows, gaps)
}

// Joins the legs that have one status. Leg i runs from mark i to the next, and lasts gaps[i].
fn join(
  legs: [Leg],
  marks: [Entry],
  windows: [Window],
  gaps: [Length],
  drift: Drift,
) -> List<Stretch> {
  require marks.size == windows.size == legs.size + 1 and gaps.size == legs.size
  proved require every i, leg in legs { leg.end == marks[i + 1] }
  proved require every i, leg in legs {
    leg.status.counts_as_interruption()
      or (leg.boot is :same and is_narrow(gaps[i], marks[i], leg.end, drift))
  }

  claim run_between(result, marks[0], marks[legs.size])
  claim result.last()?.status == legs.last()?.status
  claim every stretch in result {
    stretch.status.counts_as_interruption()
      or is_narrow(stretch.length, stretch.from, stretch.to, drift)
  }

  claim every world: World, duty: Duty, period: Period {
    spent_in_stretches(world, result, duty, period)
      == history.spent_in_legs(world, marks[0], legs, duty, period)
  }

  claim every world: World {
    if world.drift == drift
        and (every i, leg in legs { leg.is_true(marks[i], world) })
        and marks_are_placed(world, marks, windows, gaps) {
      every stretch in result { stretch.is_true(world) }
    }
  }

  var stretches = List<Stretch>()
  for i, leg in legs {
    invariant run_between(stretches, marks[0], marks[i])
    invariant if stretches.last() is some(last) { last.end == windows[i] }
    invariant every world: World, duty: Duty, period: Period {
      spent_in_stretches(world, stretches, duty, period)
        == history.spent_in_legs(world, marks[0], legs[..i], duty, period)
    }

    stretch = Stretch {
      status: leg.status,
      from: marks[i],
      to: marks[i + 1],
      start: windows[i],
      end: windows[i + 1],
      length: gaps[i],
    }

    if edit stretches.last() is some(last) and last.status == stretch.status {
      last.extend(stretch, drift)
    } else {
      stretches.push(stretch)
    }
  }

  for edit stretch in stretches {
    stretch.length = stretch.length.between(stretch.start, stretch.end)
  }

  stretches
}

// Whether the log is true of this world, and so are the readings that weren't set aside.
pub spec fn Timeline.is_about(self, world: World, log: History) -> Bool {
  world.explains(log.entries) and world.bears_out(log.entries, @set_aside)
}

pub fn Timeline.new(log: History, drift: Drift) -> Timeline {
  // Every stretch really began, ended and lasted as shown, unless a wrong reading is believed.
  claim every world: World {
    if world.drift == drift and result.is_about(world, log) {
      every stretch in result.stretches { stretch.is_true(world) }
    }
  }

  // No number of readings makes a stretch less sure, if the recorder was on throughout.
  claim every stretch in result.stretches {
    stretch.status.counts_as_interruption()
      or is_narrow(stretch.length, stretch.from, stretch.to, drift)
  }

  // The stretches cover the whole log in its order, whatever any clock said.
  claim run_between(result.stretches, log.first, log.last())
  claim result.stretches.last()?.status == log.legs.last()?.status
  claim result.last_given == truth.last_given(log.entries)

  // Any moment is shown as driving or rest just if the recorder was on, had been told so, and the
  // duty hadn't lapsed.
  claim every world: World, duty: Duty, period: Period {
    spent_in_stretches(world, result.stretches, duty, period)
      == world.recorded(log.entries, log.lapse, duty, period)
  }

  marks = log.marks()
  gaps = List.filled_by(log.legs.size, i => length_of(marks[i], log.legs[i], drift))
  var known = marks.map(window_of)
  outvoted = disputes.outvoted(known, disputes.gaps_of(log.legs, marks, drift))
  for position in outvoted { known[position] = Window {} }
  set_aside = outvoted.map(position => marks[position])

  prove every mark in marks { log.entries.has(mark) }
  prove every i, mark in marks {
    known[i] == if outvoted.has(i) { Window {} } else { window_of(mark) }
  }

  // No entry comes twice, so one that's set aside isn't still in use at another position.
  spec are_distinct = every i in 0..marks.size {
    every k in 0..i { marks[k] != marks[i] }
  }

  prove every world: World {
    if world.explains(log.entries) { are_distinct }
  }

  prove if are_distinct {
    every i, mark in marks {
      if set_aside.has(mark) { outvoted.has(i) }
    }
  }

  prove every world: World {
    if world.drift == drift
        and world.explains(log.entries)
        and world.bears_out(log.entries, set_aside) {
      marks_are_placed(world, marks, known, gaps)
    }
  }

  windows = placement.place(known, gaps)
  if windows.any(window => window.is_empty()) { panic("the readings that stand all agree") }

  leaps = trust.leaps(known).map(((first, second)) => (marks[first], marks[second]))
  Timeline {
    stretches: join(log.legs, marks, windows, gaps, drift),
    set_aside,
    leaps,
    last_given: log.last_given,
  }
}

// Whether the duty wasn't given in the period, nor for this long before it, drift included.
spec fn is_silent(world: World, log: [Entry], duty: Duty, period: Period, wait: Duration) -> Bool {
  every entry in log {
    if entry.event == :duty(duty) and world.time_of(entry) < period.end {
      (period.start - world.time_of(entry)) * 1_000_000 >= wait.ms() * (1_000_000 + world.drift)
    }
  }
}

// Returns the entry that gave the duty. Real time since then is within the drift of elapsed time.
spec fn giver(world: World, log: [Entry], duty: Duty) -> Entry {
  require world.explains(log) and truth.duty_at_end(log) == duty
  claim log.has(result) and result.event == :duty(duty) and result.elapsed == truth.given_at(log)
  claim log.last() is some(last)
    and 0
      <= (world.time_of(last) - world.time_of(result)) * 1_000_000
      <= (last.elapsed - result.elapsed) * (1_000_000 + world.drift)

  last = log[log.size - 1]
  if last.event is :duty(_) { last } else { giver(world, log[..log.size - 1], duty) }
}

proof fn silence_is_unrecorded(
  world: World,
  log: [Entry],
  duty: Duty,
  period: Period,
  lapse: Duration,
) {
  require world.explains(log) and is_silent(world, log, duty, period, lapse)
  claim world.recorded(log, lapse, duty, period) == 0

  if log.size > 1 {
    earlier = log[..log.size - 1]
    silence_is_unrecorded(world, earlier, duty, period, lapse)
    if truth.duty_at_end(earlier) == duty { prove earlier.has(giver(world, earlier, duty)) }
  }
}

// Once a dashboard has been dead for as long as the lapse, no more real time is credited, whatever
// the heartbeats and the clock readings say.
pub proof fn silence_is_never_credited(
  world: World,
  log: History,
  drift: Drift,
  duty: Duty,
  period: Period,
) {
  require world.explains(log.entries)
  require log.lapse is some(lapse) and is_silent(world, log.entries, duty, period, lapse)
  claim if Timeline(log, drift) returns placed {
    spent_in_stretches(world, placed.stretches, duty, period) == 0
  }

  if log.lapse is some(lapse) {
    silence_is_unrecorded(world, log.entries, duty, period, lapse)
  }
}
