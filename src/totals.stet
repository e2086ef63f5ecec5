// Adds up a day's driving, rest and unknown time. All numbers are in milliseconds.
part proofs/totals

import ./drift { Drift }
import ./entries { Duty, Entry }
import ./history { History }
import ./stretches { Stretch, happened_as_shown, spent_in_stretches }
import ./timeline { Timeline }
import ./truth { Period, World }

// A day runs up to its end, and doesn't include it.
pub data Day { start: Int, end: Int } where start <= end

pub data Amount { least: Int, most: Int }

pub data Totals { driving: Amount, rest: Amount, unknown: Amount }

// A timeline's stretches, with running totals, so that a day needn't look at all of them.
pub type Ledger { pub readonly stretches: [Stretch], driving: List<Int>, rest: List<Int> }
  claim are_running_totals(@driving, @stretches, :driving)
  claim are_running_totals(@rest, @stretches, :rest)

// Whether each stretch of the duty adds its longest length to the total, and no other adds any.
spec fn are_running_totals(running: [Int], stretches: [Stretch], duty: Duty) -> Bool {
  running.size == stretches.size + 1 and every i, stretch in stretches {
    if stretch.status.counts_as(duty) {
      stretch.length.longest is some(longest) and running[i + 1] == running[i] + longest
    } else {
      running[i + 1] == running[i]
    }
  }
}

fn running_totals(stretches: [Stretch], duty: Duty) -> List<Int> {
  claim are_running_totals(result, stretches, duty)

  var running: List<Int> = [0]
  for i, stretch in stretches {
    longest = if stretch.status == history.status_of(duty) { stretch.length.longest } else { 0 }
    running.push(running[i] + (longest else panic("the recorder times all driving and rest")))
  }

  running
}

pub fn Ledger.new(stretches: [Stretch]) -> Ledger {
  claim result.stretches == stretches

  Ledger {
    stretches,
    driving: running_totals(stretches, :driving),
    rest: running_totals(stretches, :rest),
  }
}

fn Ledger.running(self, duty: Duty) -> [Int] {
  match duty {
    :driving => @driving
    :rest => @rest
  }
}

spec fn Amount.allows(self, amount: Int) -> Bool { @least <= amount <= @most }

spec fn Day.overlap(self, start: Int, end: Int) -> Int {
  max(min(end, @end) - max(start, @start), 0)
}

spec fn Day.period(self) -> Period { Period { start: @start, end: @end } }

fn Day.length(self) -> Int { @end - @start }

// Returns how much of the stretch falls in this day.
fn Day.share_of(self, stretch: Stretch) -> Amount {
  claim every start: Int, end: Int {
    if stretch.allows(start, end) { result.allows(@overlap(start, end)) }
  }

  var least = 0, most = @length()
  if stretch.start.latest is some(start) and stretch.end.earliest is some(end) {
    least = min(min(stretch.length.shortest, @length()), min(end - @start, @end - start))
  }

  if stretch.length.longest is some(longest) { most = min(most, longest) }
  if stretch.start.earliest is some(start) { most = min(most, @end - start) }
  if stretch.end.latest is some(end) { most = min(most, end - @start) }
  Amount { least: max(least, 0), most: max(most, 0) }
}

fn Day.add_shares(self, stretches: [Stretch], duty: Duty) -> Amount {
  claim every world: World {
    if every stretch in stretches { stretch.is_true(world) } {
      result.allows(spent_in_stretches(world, stretches, duty, @period()))
    }
  }

  claim if stretches.all(stretch => not stretch.status.counts_as(duty)) {
    result.least == 0 and result.most == 0
  }

  status = history.status_of(duty)
  var total = Amount { least: 0, most: 0 }
  for stretch in stretches {
    if stretch.status != status { continue }
    share = @share_of(stretch)
    total = Amount { least: total.least + share.least, most: total.most + share.most }
  }

  total
}

fn surely_ends_by(stretch: Stretch, ms: Int) -> Bool {
  stretch.end.latest is some(latest) and latest <= ms
}

fn may_end_by(stretch: Stretch, ms: Int) -> Bool { (stretch.end.earliest else return true) <= ms }

fn surely_begins_before(stretch: Stretch, ms: Int) -> Bool {
  stretch.start.latest is some(latest) and latest < ms
}

fn may_begin_before(stretch: Stretch, ms: Int) -> Bool {
  (stretch.start.earliest else return true) < ms
}

// The positions of some stretches that lie together, from `first` up to but not including `past`.
data Positions { first: Int, past: Int }

// Finds the stretches that may reach the day. Earliest times never go back from one stretch to the
// next, and nor do latest ones, so these lie together, and so do the vague ones among them.
fn Day.find_near(self, stretches: [Stretch]) -> Positions {
  first = stretches.partition_point(stretch => surely_ends_by(stretch, @start))
  count = stretches[first..].partition_point(stretch => may_begin_before(stretch, @end))
  Positions { first, past: first + count }
}

// Finds those of the near stretches that could lie wholly before the day, and wholly after it too.
fn Day.find_vague(self, stretches: [Stretch], near: Positions) -> Positions {
  candidates = stretches[near.first..near.past]
  first = near.first + candidates.partition_point(stretch => surely_begins_before(stretch, @end))
  count = stretches[first..near.past].partition_point(stretch => may_end_by(stretch, @start))
  Positions { first, past: first + count }
}

// Returns the least and the most of the day that was spent in the duty. A vague stretch adds
// nothing to the least, and its longest length to the most, so only the others are visited. Each of
// those would touch the day if all came at their earliest, or at their latest, so a report's visits
// grow with its days plus its stretches.
fn Day.bounds_on(self, duty: Duty, ledger: Ledger) -> Amount {
  claim every world: World {
    if happened_as_shown(world, ledger.stretches) {
      result.allows(spent_in_stretches(world, ledger.stretches, duty, @period()))
    }
  }

  claim if ledger.stretches.all(stretch => not stretch.status.counts_as(duty)) {
    result.least == 0 and result.most == 0
  }

  stretches = ledger.stretches
  running = ledger.running(duty)
  near = @find_near(stretches)
  vague = @find_vague(stretches, near)

  before = @add_shares(stretches[near.first..vague.first], duty)
  after = @add_shares(stretches[vague.past..near.past], duty)
  vague_most = running[vague.past] - running[vague.first]
  bounds = Amount { least: before.least + after.least, most: before.most + vague_most + after.most }

  prove every world: World {
    if happened_as_shown(world, stretches) {
      bounds.allows(spent_in_stretches(world, stretches, duty, @period()))
    }
  } by {
    earlier_ones_miss(world, stretches, duty, @period(), near.first)
    later_ones_miss(world, stretches, duty, @period(), near.past)
    totals_cover(world, running, stretches, duty, @period(), vague.first, vague.past)
    prove before.allows(
      spent_in_stretches(world, stretches[near.first..vague.first], duty, @period())
    )
  }

  bounds
}

// All of the day that isn't recorded driving or rest is unknown, even before or after the log.
pub fn Day.totals(self, ledger: Ledger) -> Totals {
  claim every world: World {
    driven = spent_in_stretches(world, ledger.stretches, :driving, @period())
    rested = spent_in_stretches(world, ledger.stretches, :rest, @period())

    // Real stretches don't overlap, so they can't add up to more than the day.
    if happened_as_shown(world, ledger.stretches) and driven + rested <= @end - @start {
      result.driving.allows(driven)
        and result.rest.allows(rested)
        and result.unknown.allows(@end - @start - driven - rested)
    }
  }

  // Nothing but recorded rest is ever credited as rest, even as a possibility.
  claim if ledger.stretches.all(stretch => stretch.status is not :rest) {
    result.rest.least == 0 and result.rest.most <= 0
  }

  driving = @bounds_on(:driving, ledger)
  rest = @bounds_on(:rest, ledger)
  Totals {
    driving: Amount { ..driving, most: min(driving.most, @length() - rest.least) },
    rest: Amount { ..rest, most: min(rest.most, @length() - driving.least) },
    unknown: Amount {
      least: max(@length() - driving.most - rest.most, 0),
      most: @length() - driving.least - rest.least,
    },
  }
}

// From a log's entries to a day's totals: what was really recorded lies within what's worked out.
pub proof fn totals_are_true(world: World, log: History, drift: Drift, day: Day) {
  require world.drift == drift
  claim if Timeline(log, drift) returns placed
      and placed.is_about(world, log)
      and Ledger(placed.stretches) returns ledger {
    shown = day.totals(ledger)
    driven = world.recorded(log.entries, log.lapse, :driving, day.period())
    rested = world.recorded(log.entries, log.lapse, :rest, day.period())
    shown.driving.allows(driven)
      and shown.rest.allows(rested)
      and shown.unknown.allows(day.end - day.start - driven - rested)
  }

  if world.explains(log.entries) {
    nothing_counts_twice(world, log.entries, log.lapse, day.period())
  }
}
