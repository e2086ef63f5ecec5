// Why, with --lapse, a timeline credits no time long after the dashboard has gone silent.
part of timeline

// Whether the duty wasn't given in the period, nor for this long before it, drift included.
spec fn is_silent(world: World, log: [Entry], duty: Duty, period: Period, wait: Duration) -> Bool {
  every entry in log {
    if entry.event == :duty(duty) and world.time_of(entry) < period.end {
      (period.start - world.time_of(entry)) * 1_000_000 >= wait.ms() * (1_000_000 + world.drift)
    }
  }
}

// Returns the entry that gave the duty. Real time since then is within the drift of elapsed time.
spec fn giver(world: World, log: [Entry], duty: Duty) -> Entry {
  require world.explains(log) and truth.duty_at_end(log) == duty
  claim log.has(result) and result.event == :duty(duty) and result.elapsed == truth.given_at(log)
  claim log.last() is some(last)
    and 0
      <= (world.time_of(last) - world.time_of(result)) * 1_000_000
      <= (last.elapsed - result.elapsed) * (1_000_000 + world.drift)

  last = log[log.size - 1]
  if last.event is :duty(_) { last } else { giver(world, log[..log.size - 1], duty) }
}

proof fn silence_is_unrecorded(
  world: World,
  log: [Entry],
  duty: Duty,
  period: Period,
  lapse: Duration,
) {
  require world.explains(log) and is_silent(world, log, duty, period, lapse)
  claim world.recorded(log, lapse, duty, period) == 0

  if log.size > 1 {
    earlier = log[..log.size - 1]
    silence_is_unrecorded(world, earlier, duty, period, lapse)
    if truth.duty_at_end(earlier) == duty { prove earlier.has(giver(world, earlier, duty)) }
  }
}

// Once a dashboard has been dead for as long as the lapse, no more real time is credited, whatever
// the heartbeats and the clock readings say.
pub proof fn silence_is_never_credited(
  world: World,
  log: History,
  drift: Drift,
  duty: Duty,
  period: Period,
) {
  require world.explains(log.entries)
  require log.lapse is some(lapse) and is_silent(world, log.entries, duty, period, lapse)
  claim if Timeline(log, drift) returns placed {
    spent_in_stretches(world, placed.stretches, duty, period) == 0
  }

  if log.lapse is some(lapse) {
    silence_is_unrecorded(world, log.entries, duty, period, lapse)
  }
}
