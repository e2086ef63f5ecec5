// A simulated truck for the tests. It knows what really happened, and writes what a recorder would.
import ./entries { Duty, Entry, Event, Reading }
import ./history { History }

pub const drift = 100

type Minutes = Int where 0 <= it <= 900
type ClockError = Int where -drift <= it <= drift

pub type Step =
  | go_on(Minutes)
  | change(Duty)
  | read_clock(early_ms: u16, late_ms: u16)
  | lose_power(Minutes, ClockError)
  | restart(Minutes)
  | sleep(Minutes)

// The truth about an entry. `duty` is the recorded one that led up to it.
pub data Fact { entry: Entry, at: Int, duty: Duty? }

pub type Trip {
  pub facts: List<Fact> = [],
  now: Int = 1_800_000_000_000,
  boot: Int = 1,
  clock_error: Int = drift,
  startup: Int = 0,
  number: Int = 0,
  elapsed: Int = 20_000,
  duty: Duty? = none,
}

fn Trip.pass(edit self, counted_ms: Int) {
  @elapsed += counted_ms
  @now += counted_ms + counted_ms * @clock_error / 1_000_000
}

fn Trip.save(edit self, event: Event) {
  @number += 1
  entry = Entry { startup: @startup, number: @number, elapsed: @elapsed, event }
  @facts.push(Fact { entry, at: @now, duty: @duty })
}

fn Trip.start(edit self) {
  (@startup, @number, @duty) = (@startup + 1, 0, none)
  @save(:start("boot {@boot}"))
}

pub fn Trip.new(steps: [Step]) -> Trip {
  var trip = Trip {}
  trip.start()
  for step in steps {
    match step {
      :go_on(minutes) => {
        trip.pass(minutes * 60_000)
        trip.save(:alive)
      }
      :change(duty) => {
        trip.save(:duty(duty))
        trip.duty = duty
      }
      :read_clock(early, late) =>
        trip.save(:clock(Reading { earliest: trip.now - early, latest: trip.now + late }))
      :lose_power(minutes, error) => {
        trip.now += minutes * 60_000
        (trip.boot, trip.elapsed, trip.clock_error) = (trip.boot + 1, 0, error)
        trip.pass(20_000)
        trip.start()
      }
      :restart(minutes) => {
        trip.pass(minutes * 60_000)
        trip.start()
      }
      :sleep(minutes) => {
        trip.pass(minutes * 60_000)
        trip.duty = none
        trip.save(:resume)
      }
    }
  }

  trip
}

pub fn Trip.history(self) -> History {
  var log = History(@facts[0].entry)
  for fact in @facts[1..] { log.add(fact.entry) }
  log
}

pub fn Trip.time_of(self, label: Str) -> Int {
  @facts.first_where(fact => fact.entry.label() == label)?.at else panic("no such entry")
}
