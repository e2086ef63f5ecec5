// Adds up a day's driving, rest and unknown time. All numbers are in milliseconds.
import ./entries { Duty, Entry }
import ./history { History }
import ./timeline { Drift, Stretch, Timeline }
import ./truth { Period, World }

// A day runs up to its end, and doesn't include it.
pub data Day { start: Int, end: Int } where start <= end

pub data Amount { least: Int, most: Int }

pub data Totals { driving: Amount, rest: Amount, unknown: Amount }

spec fn Amount.allows(self, amount: Int) -> Bool { @least <= amount <= @most }

spec fn Day.overlap(self, start: Int, end: Int) -> Int {
  max(min(end, @end) - max(start, @start), 0)
}

spec fn Day.period(self) -> Period { Period { start: @start, end: @end } }

fn Day.length(self) -> Int { @end - @start }

// Returns how much of the stretch falls in this day.
fn Day.share_of(self, stretch: Stretch) -> Amount {
  claim every start: Int, end: Int {
    if stretch.allows(start, end) { result.allows(@overlap(start, end)) }
  }

  var least = 0, most = @length()
  if stretch.start.latest is some(start) and stretch.end.earliest is some(end) {
    least = min(min(stretch.length.shortest, @length()), min(end - @start, @end - start))
  }

  if stretch.length.longest is some(longest) { most = min(most, longest) }
  if stretch.start.earliest is some(start) { most = min(most, @end - start) }
  if stretch.end.latest is some(end) { most = min(most, end - @start) }
  Amount { least: max(least, 0), most: max(most, 0) }
}

fn Day.spent(self, stretches: [Stretch], duty: Duty) -> Amount {
  claim every world: World {
    if every stretch in stretches { stretch.is_true(world) } {
      result.allows(timeline.spent(world, stretches, duty, @period()))
    }
  }

  status = history.status_of(duty)
  var total = Amount { least: 0, most: 0 }
  for stretch in stretches {
    if stretch.status != status { continue }
    share = @share_of(stretch)
    total = Amount { least: total.least + share.least, most: total.most + share.most }
  }

  total
}

// All of the day that isn't recorded driving or rest is unknown, even before or after the log.
pub fn Day.totals(self, stretches: [Stretch]) -> Totals {
  claim every world: World {
    driven = timeline.spent(world, stretches, :driving, @period())
    rested = timeline.spent(world, stretches, :rest, @period())

    // Real stretches don't overlap, so they can't add up to more than the day.
    if (every stretch in stretches { stretch.is_true(world) })
        and driven + rested <= @end - @start {
      result.driving.allows(driven)
        and result.rest.allows(rested)
        and result.unknown.allows(@end - @start - driven - rested)
    }
  }

  // Nothing but recorded rest is ever credited as rest, even as a possibility.
  claim if stretches.all(stretch => stretch.status is not :rest) {
    result.rest.least == 0 and result.rest.most <= 0
  }

  driving = @spent(stretches, :driving)
  rest = @spent(stretches, :rest)
  Totals {
    driving: Amount { ..driving, most: min(driving.most, @length() - rest.least) },
    rest: Amount { ..rest, most: min(rest.most, @length() - driving.least) },
    unknown: Amount {
      least: max(@length() - driving.most - rest.most, 0),
      most: @length() - driving.least - rest.least,
    },
  }
}

// Real time only runs forward, so no moment is counted twice.
proof fn nothing_counts_twice(world: World, log: [Entry], lapse: Duration?, period: Period) {
  require world.explains(log) and log.size > 0
  claim world.recorded(log, lapse, :driving, period) + world.recorded(log, lapse, :rest, period)
    <= world.overlap(log[0], log[log.size - 1], period)

  if log.size > 1 {
    nothing_counts_twice(world, log[..log.size - 1], lapse, period)
  }
}

// From a log's entries to a day's totals: what was really recorded lies within what's worked out.
pub proof fn totals_are_true(world: World, log: History, drift: Drift, day: Day) {
  require world.drift == drift
  claim if Timeline(log, drift) returns placed and placed.is_about(world, log) {
    shown = day.totals(placed.stretches)
    driven = world.recorded(log.entries, log.lapse, :driving, day.period())
    rested = world.recorded(log.entries, log.lapse, :rest, day.period())
    shown.driving.allows(driven)
      and shown.rest.allows(rested)
      and shown.unknown.allows(day.end - day.start - driven - rested)
  }

  if world.explains(log.entries) {
    nothing_counts_twice(world, log.entries, log.lapse, day.period())
  }
}
