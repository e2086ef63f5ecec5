// Says whether the driver has had a long rest by the end of the log. All numbers are in
// milliseconds.
import ./drift { Drift }
import ./history { History }
import ./shifts
import ./stretches { Stretch, happened_as_shown, spent_in_stretches }
import ./timeline { Timeline }
import ./truth { Period, World }

pub type Readiness =
  | ready(rested: Int)
  | not_yet(rested: Int, to_go: Int, until: Int?)  // none if the last entry has no latest time
  | no_rest
  | rest_interrupted
  | unreadable_end

pub fn judge(placed: Timeline, is_end_readable: Bool, long_rest: Duration) -> Readiness {
  require long_rest > 0s

  // Whatever can't be read may have been a `drive`.
  claim (result is :unreadable_end) != is_end_readable
  claim (result is :no_rest) == (is_end_readable and placed.last_given is not some(:rest))

  // The driver is ready just if they're still resting, in what the shifts take for a long rest.
  claim (result is :ready(_))
    == (is_end_readable
      and placed.last_given is some(:rest)
      and placed.stretches.last() is some(stretch)
      and shifts.is_rest_of(stretch, long_rest))

  // Rest has to be given again just if the log ends in unknown time, and not with a `rest`.
  claim (result is :rest_interrupted)
    == (is_end_readable
      and placed.last_given is some(:rest)
      and placed.stretches.last() is some(stretch)
      and stretch.status is not :driving | :rest
      and stretch.to.event is not :duty(:rest))

  // What's to go is the rest of the long rest, counted from the last entry's latest time.
  claim if result is :not_yet(done, left, until) {
    0 <= (done + left) * 1000 - long_rest.micros() < 1000
      and if placed.stretches.last()?.end.latest is some(now) {
        until is some(then) and then == now + left
      } else {
        until is none
      }
  }

  if not is_end_readable { return :unreadable_end }
  if placed.last_given is not some(:rest) { return :no_rest }

  // Unknown time isn't rest, and may hold driving, so no rest from before it counts either.
  last = placed.stretches.last()
  if last is some(gap) and gap.status is not :driving | :rest and gap.to.event is not :duty(:rest) {
    return :rest_interrupted
  }

  rested = if last is some(rest) and rest.status is :rest { rest.length.shortest } else { 0 }
  if shifts.is_at_least(rested, long_rest) { return :ready(rested) }

  to_go = long_rest.micros().ceil_div(1000) - rested
  :not_yet(rested, to_go, last?.end.latest.map(now => now + to_go))
}

// Whether all of this much time, up to the log's last entry, was recorded as rest.
spec fn ends_in_rest(world: World, log: History, ms: Int) -> Bool {
  end = world.time_of(log.last())
  ms >= 0 and every period: Period {
    if period.start == end - ms and period.end == end {
      world.recorded(log.entries, log.lapse, :rest, period) == ms
    }
  }
}

// A period inside the last stretch holds no time from an earlier one.
proof fn only_the_last_counts(world: World, stretches: [Stretch], period: Period) {
  require happened_as_shown(world, stretches)
  require if stretches.last() is some(last) { world.time_of(last.from) <= period.start }
  claim spent_in_stretches(world, stretches, :rest, period)
    == if stretches.last() is some(last) and last.status is :rest {
      world.overlap(last.from, last.to, period)
    } else {
      0
    }

  if stretches.size > 0 {
    only_the_last_counts(world, stretches[..stretches.size - 1], period)
  }
}

// From a log's entries to the answer: a driver who was last said to be driving is never ready.
pub proof fn driving_is_never_ready(
  log: History,
  is_end_readable: Bool,
  drift: Drift,
  long_rest: Duration,
) {
  require long_rest > 0s and truth.last_given(log.entries) is some(:driving)
  claim if Timeline(log, drift) returns placed
      and judge(placed, is_end_readable, long_rest) returns state {
    if is_end_readable { state is :no_rest } else { state is :unreadable_end }
  }
}

// No unknown time is ever called rested, and nobody is sent off on less than a long rest.
pub proof fn rest_really_happened(
  world: World,
  log: History,
  is_end_readable: Bool,
  drift: Drift,
  long_rest: Duration,
) {
  require long_rest > 0s and world.drift == drift
  claim if Timeline(log, drift) returns placed
      and placed.is_about(world, log)
      and judge(placed, is_end_readable, long_rest) returns state {
    match state {
      :ready(rested) => ends_in_rest(world, log, rested) and rested * 1000 >= long_rest.micros()
      :not_yet(rested, _, until) => ends_in_rest(world, log, rested)
        and if until is some(then) {
          (then - (world.time_of(log.last()) - rested)) * 1000 >= long_rest.micros()
        }
      :no_rest | :rest_interrupted | :unreadable_end => true
    }
  }

  if Timeline(log, drift) returns placed and placed.is_about(world, log) {
    prove every period: Period {
      if period.end == world.time_of(log.last())
          and (placed.stretches.last()?.length.shortest else 0) >= period.end - period.start {
        world.recorded(log.entries, log.lapse, :rest, period)
          == if placed.stretches.last()?.status is some(:rest) {
            period.end - period.start
          } else {
            0
          }
      }
    } by {
      only_the_last_counts(world, placed.stretches, period)
    }
  }
}

// There's only time to go while the rest is being counted: it was given, and neither an
// interruption nor the lapse has ended it since.
pub proof fn time_to_go_is_running(
  log: History,
  is_end_readable: Bool,
  drift: Drift,
  long_rest: Duration,
) {
  require long_rest > 0s and (log.lapse else 0s) >= 0s
  claim if Timeline(log, drift) returns placed
      and judge(placed, is_end_readable, long_rest) returns state
      and state is :not_yet(_, _, _) {
    truth.duty_at_end(log.entries) is some(:rest)
      and truth.lasts_until(truth.given_at(log.entries), log.last(), log.lapse)
  }
}
