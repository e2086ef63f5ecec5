// What the proofs take for granted about the real world, and what they count as recorded. None of
// this runs, and it shares no number with the code that it judges. All times are in milliseconds.
import ./entries { Duty, Entry }

// This is millions of years each way, and the time between any two still fits in an Int.
pub type Time = Int where -(1 << 60) <= it <= 1 << 60

// What really happened. A claim about every World that explains a log holds for the real one.
pub data World {
  times: Map<Entry, Time>,   // when each entry was made
  boot_ids: Map<Int, Text>,  // the boot that each startup ran in
  drift: Size,               // how far elapsed time may be off, in parts per million
}

pub spec fn World.time_of(self, entry: Entry) -> Time { @times.get(entry) else 0 }

pub spec fn World.boot_of(self, entry: Entry) -> Text? { @boot_ids.get(entry.startup) }

// Whether the recorder was running for the whole time between two entries, and saved no others.
pub spec fn was_on(last: Entry, next: Entry) -> Bool {
  next.startup == last.startup
    and next.number == last.number + 1
    and next.elapsed >= last.elapsed
    and last.event is not :stop
    and next.event is :duty(_) | :clock(_) | :alive | :stop
}

// Whether `real` time could have passed while the computer counted `counted`. The count may be off
// by `drift` parts per million, and by two more seconds if it includes sleep.
pub spec fn could_pass(real: Int, counted: Int, drift: Int, may_have_slept: Bool) -> Bool {
  sleep_error = if may_have_slept { 2000 } else { 0 }
  real >= 0 and ((real - counted).abs() - sleep_error) * 1_000_000 <= counted * drift
}

// Whether `real` time is long enough for the computer to boot and count `counted`, asleep or not.
pub spec fn could_boot(real: Int, counted: Int, drift: Int) -> Bool {
  real >= counted or could_pass(real, counted, drift, true)
}

// Whether one entry was recorded before another. No clock has a say in that.
pub spec fn precedes(first: Entry, next: Entry) -> Bool {
  first.startup < next.startup or (first.startup == next.startup and first.number < next.number)
}

// Whether one entry could come after another. Any number of entries may be lost between them.
pub spec fn World.could_follow(self, last: Entry, next: Entry) -> Bool {
  if not precedes(last, next) { return false }

  real = @time_of(next) - @time_of(last)
  if @boot_of(next) != @boot_of(last) { return could_boot(real, next.elapsed, @drift) }
  if next.elapsed < last.elapsed { return real >= 0 }  // A virtual machine was restored.
  could_pass(real, next.elapsed - last.elapsed, @drift, not was_on(last, next))
}

// Whether each clock reading is as accurate as it says, apart from those that were set aside.
pub spec fn World.bears_out(self, log: [Entry], set_aside: [Entry]) -> Bool {
  every entry in log {
    if entry.event is :clock(reading) and not set_aside.has(entry) {
      reading.allows(@time_of(entry))
    }
  }
}

// Whether these entries could be what's left of a log that was written in this world.
pub spec fn World.explains(self, log: [Entry]) -> Bool {
  (every entry in log {
    if entry.event is :start(id) { @boot_of(entry) == id }
  }) and every i in 1..log.size { @could_follow(log[i - 1], log[i]) }
}

// Any span of real time, such as a day.
pub data Period { start: Int, end: Int } where start <= end

// How much of the time from one entry to a later one lies in the period.
pub spec fn World.overlap(self, from: Entry, to: Entry, period: Period) -> Int {
  @time_of(to).clamp(period.start, period.end) - @time_of(from).clamp(period.start, period.end)
}

// The duty that was last given, unless the recorder has been off or lost an entry since then.
pub spec fn duty_at_end(log: [Entry]) -> Duty? {
  last = log.last() else return none
  if last.event is :duty(given) { return given }
  earlier = log[..log.size - 1]
  if earlier.last() is some(before) and was_on(before, last) { duty_at_end(earlier) } else { none }
}

// The duty that was last given, whatever has happened since.
pub spec fn last_given(log: [Entry]) -> Duty? {
  last = log.last() else return none
  if last.event is :duty(given) { given } else { last_given(log[..log.size - 1]) }
}

// The elapsed time of the entry that last gave a duty, or 0 if none did.
pub spec fn given_at(log: [Entry]) -> Int {
  last = log.last() else return 0
  if last.event is :duty(_) { last.elapsed } else { given_at(log[..log.size - 1]) }
}

// Whether a duty that was given at this elapsed time still counts up to the entry.
pub spec fn lasts_until(given: Int, entry: Entry, lapse: Duration?) -> Bool {
  if lapse is some(limit) { (entry.elapsed - given) * 1000 <= limit.micros() } else { true }
}

// How much of the period the recorder was on for, and had been told this duty recently enough.
pub spec fn World.recorded(
  self,
  log: [Entry],
  lapse: Duration?,
  duty: Duty,
  period: Period,
) -> Int {
  if log.size < 2 { return 0 }
  (earlier, before, last) = (log[..log.size - 1], log[log.size - 2], log[log.size - 1])
  counts = was_on(before, last)
    and duty_at_end(earlier) == duty
    and lasts_until(given_at(earlier), last, lapse)
  @recorded(earlier, lapse, duty, period) + if counts { @overlap(before, last, period) } else { 0 }
}
