// Adds up a day's driving, rest and unknown time. All numbers are in milliseconds.
part proofs/totals

import ./drift { Drift }
import ./entries { Duty, Entry }
import ./history { History }
import ./stretches { Stretch, happened_as_shown, spent_in_stretches }
import ./timeline { Timeline }
import ./truth { Period, World }

// A day runs up to its end, and doesn't include it.
pub data Day { start: Int, end: Int } where start <= end

pub data Amount { least: Int, most: Int }

pub data Totals { driving: Amount, rest: Amount, unknown: Amount }

// A timeline's stretches, with running totals, so that a day needn't look at all of them.
pub type Ledger { pub readonly stretches: [Stretch], driving: List<Int>, rest: List<Int> }
  claim are_running_totals(@driving, @stretches, :driving)
  claim are_running_totals(@rest, @stretches, :rest)

// Whether each stretch of the duty adds its longest length to the total, and no other adds any.
spec fn are_running_totals(running: [Int], stretches: [Stretch], duty: Duty) -> Bool {
  running.size == stretches.size + 1 and every i, stretch in stretches {
    if stretch.status.counts_as(duty) {
      stretch.length.longest is some(longest) and running[i + 1] == running[i] + longest
    } else {
      running[i + 1] == running[i]
    }
  }
}

fn running_totals(stretches: [Stretch], duty: Duty) -> List<Int> {
  claim are_running_totals(result, stretches, duty)

  var running: List<Int> = [0]
  for i, stretch in stretches {
    longest = if stretch.status == history.status_of(duty) { stretch.length.longest } else { 0 }
    running.push(running[i] + (longest else panic("the recorder times all driving and rest")))
  }

  running
}

pub fn Ledger.new(stretches: [Stretch]) -> Ledger {
  claim result.stretches == stretches

  Ledger {
    stretches,
    driving: running_totals(stretches, :driving),
    rest: running_totals(stretches, :rest),
  }
}

spec fn Amount.allows(self, amount: Int) -> Bool { @least <= amount <= @most }

spec fn Day.overlap(self, start: Int, end: Int) -> Int {
  max(min(end, @end) - max(start, @start), 0)
}

spec fn Day.period(self) -> Period { Period { start: @start, end: @end } }

fn Day.length(self) -> Int { @end - @start }

// Returns how much of the stretch falls in this day.
fn Day.share_of(self, stretch: Stretch) -> Amount {
  claim every start: Int, end: Int {
    if stretch.allows(start, end) { result.allows(@overlap(start, end)) }
  }

  var least = 0, most = @length()
  if stretch.start.latest is some(start) and stretch.end.earliest is some(end) {
    least = min(min(stretch.length.shortest, @length()), min(end - @start, @end - start))
  }

  if stretch.length.longest is some(longest) { most = min(most, longest) }
  if stretch.start.earliest is some(start) { most = min(most, @end - start) }
  if stretch.end.latest is some(end) { most = min(most, end - @start) }
  Amount { least: max(least, 0), most: max(most, 0) }
}

fn Day.add_shares(self, stretches: [Stretch], duty: Duty) -> Amount {
  claim every world: World {
    if every stretch in stretches { stretch.is_true(world) } {
      result.allows(spent_in_stretches(world, stretches, duty, @period()))
    }
  }

  status = history.status_of(duty)
  var total = Amount { least: 0, most: 0 }
  for stretch in stretches {
    if stretch.status != status { continue }
    share = @share_of(stretch)
    total = Amount { least: total.least + share.least, most: total.most + share.most }
  }

  total
}

// Earliest times never go back from one stretch to the next, and nor do latest ones. So those that
// may reach the day lie together, and so do the vague ones among them, which could also lie wholly
// before it or wholly after it. Only the others are visited. Each would touch the day if all came
// at their earliest, or at their latest, so the visits grow with the days plus the stretches.
fn Day.spent(self, stretches: [Stretch], running: [Int], duty: Duty) -> Amount {
  proved require are_running_totals(running, stretches, duty)
  claim every world: World {
    if happened_as_shown(world, stretches) {
      result.allows(spent_in_stretches(world, stretches, duty, @period()))
    }
  }

  claim if stretches.all(stretch => not stretch.status.counts_as(duty)) {
    result.least == 0 and result.most == 0
  }

  first = stretches.partition_point(stretch => stretch.end.latest is some(ms) and ms <= @start)
  end = first + stretches[first..].partition_point(
    stretch => not (stretch.start.earliest is some(ms) and ms >= @end)
  )
  first_vague = first + stretches[first..end].partition_point(
    stretch => stretch.start.latest is some(ms) and ms < @end
  )
  end_vague = first_vague + stretches[first_vague..end].partition_point(
    stretch => not (stretch.end.earliest is some(ms) and ms > @start)
  )

  before = @add_shares(stretches[first..first_vague], duty)
  after = @add_shares(stretches[end_vague..end], duty)
  vague = running[end_vague] - running[first_vague]

  prove every world: World {
    if happened_as_shown(world, stretches) {
      before.least + after.least
        <= spent_in_stretches(world, stretches, duty, @period())
        <= before.most + vague + after.most
    }
  } by {
    earlier_ones_miss(world, stretches, duty, @period(), first)
    later_ones_miss(world, stretches, duty, @period(), end)
    totals_cover(world, running, stretches, duty, @period(), first_vague, end_vague)
    prove before.allows(spent_in_stretches(world, stretches[first..first_vague], duty, @period()))
  }

  Amount { least: before.least + after.least, most: before.most + vague + after.most }
}

// All of the day that isn't recorded driving or rest is unknown, even before or after the log.
pub fn Day.totals(self, ledger: Ledger) -> Totals {
  claim every world: World {
    driven = spent_in_stretches(world, ledger.stretches, :driving, @period())
    rested = spent_in_stretches(world, ledger.stretches, :rest, @period())

    // Real stretches don't overlap, so they can't add up to more than the day.
    if happened_as_shown(world, ledger.stretches) and driven + rested <= @end - @start {
      result.driving.allows(driven)
        and result.rest.allows(rested)
        and result.unknown.allows(@end - @start - driven - rested)
    }
  }

  // Nothing but recorded rest is ever credited as rest, even as a possibility.
  claim if ledger.stretches.all(stretch => stretch.status is not :rest) {
    result.rest.least == 0 and result.rest.most <= 0
  }

  driving = @spent(ledger.stretches, ledger.driving, :driving)
  rest = @spent(ledger.stretches, ledger.rest, :rest)
  Totals {
    driving: Amount { ..driving, most: min(driving.most, @length() - rest.least) },
    rest: Amount { ..rest, most: min(rest.most, @length() - driving.least) },
    unknown: Amount {
      least: max(@length() - driving.most - rest.most, 0),
      most: @length() - driving.least - rest.least,
    },
  }
}

// From a log's entries to a day's totals: what was really recorded lies within what's worked out.
pub proof fn totals_are_true(world: World, log: History, drift: Drift, day: Day) {
  require world.drift == drift
  claim if Timeline(log, drift) returns placed
      and placed.is_about(world, log)
      and Ledger(placed.stretches) returns ledger {
    shown = day.totals(ledger)
    driven = world.recorded(log.entries, log.lapse, :driving, day.period())
    rested = world.recorded(log.entries, log.lapse, :rest, day.period())
    shown.driving.allows(driven)
      and shown.rest.allows(rested)
      and shown.unknown.allows(day.end - day.start - driven - rested)
  }

  if world.explains(log.entries) {
    nothing_counts_twice(world, log.entries, log.lapse, day.period())
  }
}
