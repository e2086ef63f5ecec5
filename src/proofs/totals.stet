// Why a day's totals can skip most of the stretches, and why they fit in the day.
part of totals

// If a stretch ended before the period, so did all those before it.
proof fn earlier_ones_miss(
  world: World,
  stretches: [Stretch],
  duty: Duty,
  period: Period,
  past: Int,
) {
  require happened_as_shown(world, stretches) and 0 <= past <= stretches.size
  require past == 0 or world.time_of(stretches[past - 1].to) <= period.start
  claim spent_in_stretches(world, stretches[..past], duty, period) == 0

  if past > 0 { earlier_ones_miss(world, stretches, duty, period, past - 1) }
}

// If a stretch began after the period, so did all those after it.
proof fn later_ones_miss(
  world: World,
  stretches: [Stretch],
  duty: Duty,
  period: Period,
  first: Int,
) {
  require happened_as_shown(world, stretches) and 0 <= first <= stretches.size
  require first == stretches.size or world.time_of(stretches[first].from) >= period.end
  claim spent_in_stretches(world, stretches[first..], duty, period) == 0

  if first < stretches.size { later_ones_miss(world, stretches, duty, period, first + 1) }
}

// A run of stretches can't spend more of a period in a duty than it adds to the running total.
proof fn totals_cover(
  world: World,
  running: [Int],
  stretches: [Stretch],
  duty: Duty,
  period: Period,
  first: Int,
  past: Int,
) {
  require happened_as_shown(world, stretches) and are_running_totals(running, stretches, duty)
  require 0 <= first <= past <= stretches.size
  claim 0
    <= spent_in_stretches(world, stretches[first..past], duty, period)
    <= running[past] - running[first]

  if first < past {
    totals_cover(world, running, stretches, duty, period, first, past - 1)
  }
}

// Real time only runs forward, so no moment is counted twice.
proof fn nothing_counts_twice(world: World, log: [Entry], lapse: Duration?, period: Period) {
  require world.explains(log) and log.size > 0
  claim world.recorded(log, lapse, :driving, period) + world.recorded(log, lapse, :rest, period)
    <= world.overlap(log[0], log[log.size - 1], period)

  if log.size > 1 {
    nothing_counts_twice(world, log[..log.size - 1], lapse, period)
  }
}
