// A simulated truck for the tests. It knows what really happened, and writes what a recorder would.
import ./entries { Duty, Entry, Event, Reading }
import ./history { History, history_of }

pub const drift = 100

// A GPS receiver can be 1,024 weeks out.
const rollover_ms = 1024 * 7 * 24 * 3_600_000

type Minutes = Int where 0 <= it <= 900
type ClockError = Int where -drift <= it <= drift
type Misreading = Int where -rollover_ms <= it <= rollover_ms
type Back = Int where 1 <= it <= 4

// How far the kernel's count of all the sleep since it booted is off, in milliseconds.
type SleepError = Int where -1000 <= it <= 1000

pub type Loss = removed | damaged

pub type Step =
  | go_on(Minutes)
  | change(Duty)
  | read_clock(early_ms: u16, late_ms: u16)
  | misread_clock(Misreading)
  | sleep(Minutes, SleepError)
  | restart(Minutes)
  | lose_power(Minutes, ClockError)
  | stop                         // The recorder stays off until there's something to tell it.
  | reboot(Minutes, ClockError)  // The same, after a power cut.
  | lose_entry(Back, Loss)       // It's this many before the newest, which always survives.
  | lose_startup                 // The one before the newest.

// The truth about an entry. `duty` is the recorded one that led up to it.
pub data Fact { entry: Entry, at: Int, boot_id: Text, duty: Duty?, loss: Loss? = none }

pub fn Fact.is_wrong_reading(self) -> Bool {
  @entry.event is :clock(reading) and not (reading.earliest <= @at <= reading.latest)
}

pub type Trip {
  pub facts: List<Fact> = [],
  pub readonly lapse: Duration?,  // what the office gives as --lapse
  now: Int = 1_800_000_000_000,
  boot: Int = 1,
  clock_error: Int = drift,
  sleep_error: Int = 0,
  startup: Int = 0,
  number: Int = 0,
  elapsed: Int = 20_000,
  is_on: Bool = false,
  duty: Duty? = none,
}

fn Trip.pass(edit self, counted_ms: Int) {
  @elapsed += counted_ms
  @now += counted_ms + counted_ms * @clock_error / 1_000_000
}

fn Trip.save(edit self, event: Event) {
  @number += 1
  entry = Entry { startup: @startup, number: @number, elapsed: @elapsed, event }
  @facts.push(Fact { entry, at: @now, boot_id: "boot {@boot}", duty: @duty })
}

fn Trip.start(edit self) {
  (@startup, @number, @is_on, @duty) = (@startup + 1, 0, true, none)
  @save(:start("boot {@boot}"))
}

fn Trip.tell(edit self, event: Event) {
  if not @is_on { @start() }
  @save(event)
}

fn Trip.reboot(edit self, minutes: Minutes, error: ClockError) {
  @now += minutes * 60_000
  (@boot, @elapsed, @clock_error, @sleep_error, @is_on) = (@boot + 1, 0, error, 0, false)
  @pass(20_000)
}

fn Trip.sleep(edit self, minutes: Minutes, error: SleepError) {
  @pass(minutes * 60_000)
  if minutes > 0 {
    @now += error - @sleep_error
    @sleep_error = error
  }

  @duty = none
  if @is_on { @save(:resume) }
}

fn Trip.apply(edit self, step: Step) {
  match step {
    :go_on(minutes) => {
      @pass(minutes * 60_000)
      if @is_on { @save(:alive) }
    }
    :change(duty) => {
      @tell(:duty(duty))
      @duty = duty
    }
    :read_clock(early, late) =>
      @tell(:clock(Reading { earliest: @now - early, latest: @now + late }))
    :misread_clock(error) => @tell(:clock(Reading { earliest: @now + error, latest: @now + error }))
    :sleep(minutes, error) => @sleep(minutes, error)
    :restart(minutes) => {
      @pass(minutes * 60_000)
      @start()
    }
    :lose_power(minutes, error) => {
      @reboot(minutes, error)
      @start()
    }
    :stop => {
      if @is_on { @save(:stop) }
      @is_on = false
    }
    :reboot(minutes, error) => @reboot(minutes, error)
    :lose_entry(back, loss) => if back < @facts.size { @facts[@facts.size - 1 - back].loss = loss }
    :lose_startup => for edit fact in @facts {
      if fact.entry.startup == @startup - 1 { fact.loss = :removed }
    }
  }
}

pub fn Trip.new(steps: [Step], lapse: Duration? = none) -> Trip {
  var trip = Trip { lapse }
  trip.start()
  for step in steps { trip.apply(step) }
  trip
}

pub fn Trip.survivors(self) -> List<Fact> { @facts.filter(fact => fact.loss is none) }

pub fn Trip.history(self) -> History { history_of(@survivors().map(fact => fact.entry), @lapse) }

pub fn Trip.time_of(self, label: Str) -> Int {
  @facts.first_where(fact => fact.entry.label() == label)?.at else panic("no such entry")
}

// Whether a wrong reading is believed, given the labels of those set aside. No time is then sure.
pub fn Trip.misleads(self, set_aside: [Text]) -> Bool {
  @survivors().any(fact => fact.is_wrong_reading() and not set_aside.has(fact.entry.label()))
}

// Returns how much of the time between two moments the surviving entries show to be this duty.
pub fn Trip.recorded(self, duty: Duty, from: Int, to: Int) -> Int {
  var total = 0, is_known = false, given_at = 0
  for i, fact in @facts {
    if fact.loss is not none {
      is_known = false
      continue
    }

    silence = Duration.from_ms(fact.entry.elapsed - given_at)
    if is_known and fact.duty == duty and silence <= (@lapse else silence) {
      total += fact.at.clamp(from, to) - @facts[i - 1].at.clamp(from, to)
    }

    if fact.entry.event is :duty(_) { (is_known, given_at) = (true, fact.entry.elapsed) }
  }

  total
}
