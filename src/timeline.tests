import ./drift { max_drift }
import ./entries { Event, Reading }
import ./history { history_of }
import ./placement { Length }
import ./trips { Step, Trip }

fn has(window: Window, moment: Int) -> Bool {
  (window.earliest else moment) <= moment <= (window.latest else moment)
}

fn stretches_of(steps: [Step]) -> List<Stretch> {
  Timeline(Trip(steps).history(), trips.drift).stretches
}

fn set_aside_in(trip: Trip) -> List<Text> {
  Timeline(trip.history(), trips.drift).set_aside.map(entry => entry.label())
}

fn expect_true_times(trip: Trip) {
  for stretch in Timeline(trip.history(), trips.drift).stretches {
    (start, end) = (trip.time_of(stretch.from.label()), trip.time_of(stretch.to.label()))
    expect has(stretch.start, start) and has(stretch.end, end)
    expect stretch.length.shortest <= end - start <= (stretch.length.longest else (end - start))
  }
}

test "every stretch really began, ended and lasted as shown" (steps: List<Step>) {
  trip = Trip(steps)
  if not trip.misleads(set_aside_in(trip)) { expect_true_times(trip) }
}

test "a reading is only set aside if one of them is wrong" (steps: List<Step>) {
  expect set_aside_in(Trip(steps.filter(step => step is not :misread_clock(_)))).is_empty()
}

type Days = Int where 1 <= it <= 7000
type Minutes = Int where 0 <= it <= 900

// A reading, and the wait before it.
data Fix { wait: Minutes, is_wrong: Bool }

test "if most of each startup's readings are right, just the wrong ones are set aside" (
  startups: List<(Bool, List<Fix>)>,
  days_out: Days,
  is_late: Bool,
) {
  right = Step.read_clock(500, 500)
  wrong = Step.misread_clock(24h.ms() * if is_late { days_out } else { -days_out })
  var steps = List<Step>()
  for (is_new_boot, fixes) in startups {
    steps.push(if is_new_boot { :lose_power(600, 0) } else { :restart(1) })
    for fix in fixes {
      steps.append([:go_on(fix.wait), if fix.is_wrong { wrong } else { right }])
    }

    // Add right readings until they're the majority.
    for _ in fixes.size..=2 * fixes.count(fix => fix.is_wrong) { steps.push(right) }
  }

  trip = Trip(steps)
  expect set_aside_in(trip)
    == trip.facts.filter(fact => fact.is_wrong_reading()).map(fact => fact.entry.label())
}

// Generated trips seldom combine just the right few steps, so this tries all of the shortest ones.
test "no four steps between two exact readings make a time untrue" {
  choices: List<Step> = [
    :go_on(1),
    :read_clock(0, 0),
    :sleep(1, 1000),
    :sleep(1, -1000),
    :stop,
    :restart(0),
    :reboot(0, 0),
    :lose_power(5, -trips.drift),
    :lose_entry(1, :removed),
    :lose_startup,
  ]
  exact = Step.read_clock(0, 0)
  (a, b) = (each(choices), each(choices))
  for c in choices {
    for d in choices {
      trip = Trip([exact, a, b, c, d, exact])
      expect set_aside_in(trip).is_empty()
      expect_true_times(trip)
    }
  }
}

test "the stretches cover the whole log in its order" (steps: List<Step>) {
  var reached = Trip(steps).survivors()[0].entry
  for stretch in stretches_of(steps) {
    expect stretch.from == reached
    reached = stretch.to
  }

  expect Trip(steps).facts.last()?.entry == reached
}

test "an hour before a reading is uncertain by the reading's error and the drift" {
  driving = stretches_of([:change(:driving), :go_on(60), :read_clock(500, 500)])[1]
  read_at = 1_800_003_600_360
  expect driving.start
    == Window { earliest: read_at - 3_600_000 - 860, latest: read_at - 3_600_000 + 860 }
  expect driving.length == Length { shortest: 3_599_640, longest: 3_600_360 }
}

test "readings on both sides of a power cut say how long it was" {
  off = stretches_of([:read_clock(0, 0), :lose_power(10, 0), :read_clock(0, 0)])[1]
  expect off.status is :off and off.length == Length { shortest: 620_000, longest: 620_000 }
}

test "with no readings, a power cut lasted at least as long as the boot took" {
  expect stretches_of([:lose_power(10, 0)])[0].length == Length { shortest: 17_998, longest: none }
}

test "sleep is measured less exactly than waking time" {
  expect stretches_of([:sleep(1, 0)])[0].length == Length { shortest: 57_994, longest: 62_006 }
}

test "the error in measuring sleep is allowed for between a boot and the recorder's start" {
  exact = Step.read_clock(0, 0)
  trip = Trip([exact, :reboot(0, 0), :sleep(1, -1000), exact])
  expect set_aside_in(trip).is_empty()
  expect_true_times(trip)
}

test "lost entries may have told of sleep" {
  lost = stretches_of([:sleep(1, 0), :go_on(0), :lose_entry(1, :damaged)])[0]
  expect lost.status is :lost and lost.length == Length { shortest: 57_994, longest: 62_006 }
}

test "a power cut next to a lost start entry may have lasted any time" {
  cut = stretches_of([:lose_power(10, 0), :go_on(1), :lose_entry(1, :damaged)])[0]
  expect cut.status is :lost and cut.length == Length { shortest: 0, longest: none }
}

test "a reading from years ago is set aside, and moves nothing" {
  good = Step.read_clock(500, 500)
  var trip = Trip([good, :change(:driving), :go_on(60), :go_on(60), :change(:rest), good])
  expected = Timeline(trip.history(), trips.drift).stretches

  trip.facts[3].entry.event = :clock(Reading { earliest: 1000, latest: 2000 })
  expect Timeline(trip.history(), trips.drift) == Timeline {
    stretches: expected,
    set_aside: [trip.facts[3].entry],
    leaps: [],
    last_given: :rest,
  }
}

// An entry that comes so soon after the last that its drift is seldom a whole millisecond.
type Wait = Int where 0 <= it <= 3000
type Margin = Int where 0 <= it <= 3
type News = duty(Duty) | clock(margin_ms: Margin) | alive
data Tick { wait_ms: Wait, news: News }

// How much faster real time runs than elapsed time, in parts per million.
type Gain = Int where -max_drift <= it <= max_drift

fn real_ns(elapsed: Int, gain: Gain) -> Int { 1_000_000_000 + elapsed * (1_000_000 + gain) }

fn history_of_ticks(ticks: [Tick], gain: Gain) -> History {
  var log: List<Entry> = [Entry { startup: 1, number: 1, elapsed: 0, event: :start("a") }]
  for i, tick in ticks {
    elapsed = log[i].elapsed + tick.wait_ms
    now = real_ns(elapsed, gain)
    event: Event = match tick.news {
      :duty(duty) => :duty(duty)
      :clock(margin) => :clock(Reading {
        earliest: now.floor_div(1_000_000) - margin,
        latest: now.ceil_div(1_000_000) + margin,
      })
      :alive => :alive
    }

    log.push(Entry { startup: 1, number: i + 2, elapsed, event })
  }

  history_of(log, lapse: 10s)
}

test "no stretch is wider than with no readings, even if they outrun the drift" (
  ticks: List<Tick>,
  drift: Drift,
  gain: Gain,
) {
  unread =
    ticks.map(tick => if tick.news is :clock(_) { Tick { ..tick, news: :alive } } else { tick })
  widest = Timeline(history_of_ticks(unread, gain), drift).stretches
  stretches = Timeline(history_of_ticks(ticks, gain), drift).stretches
  expect stretches.size == widest.size
  for i, stretch in stretches {
    expect stretch.length.shortest >= widest[i].length.shortest
    expect (stretch.length.longest, widest[i].length.longest) is (some(own), some(most))
      and own <= most
  }
}

test "the full drift is allowed for, however close together the readings are" (
  ticks: List<Tick>,
  drift: Drift,
) {
  for gain in [Gain(-drift), Gain(drift)] {
    placed = Timeline(history_of_ticks(ticks, gain), drift)
    expect placed.set_aside.is_empty()
    for Stretch { from, to, start, end, length, .. } in placed.stretches {
      (began, ended) = (real_ns(from.elapsed, gain), real_ns(to.elapsed, gain))
      lasted = Window { earliest: length.shortest, latest: length.longest }
      for (bounds, ns) in [(start, began), (end, ended), (lasted, ended - began)] {
        expect has(bounds, ns.floor_div(1_000_000)) and has(bounds, ns.ceil_div(1_000_000))
      }
    }
  }
}

test "readings can't outrun the drift by a millisecond of rounding for each" {
  ticks = [(0, 2), (1566, 0), (2077, 2)].map(((wait_ms, margin)) => Tick {
    wait_ms,
    news: :clock(margin),
  })

  expect Timeline(history_of_ticks(ticks, 1647), 1).set_aside.map(entry => entry.label())
    == ["1.2", "1.4"]
}

test "any two readings may be a whole millisecond out, if the drift allows a fraction of one" {
  gain = each(-100, 100)
  var log: List<Entry> = [Entry { startup: 1, number: 1, elapsed: 0, event: :duty(:driving) }]
  for second in 0..=30 {
    now = real_ns(second * 1000, gain) / 1_000_000
    event = Event.clock(Reading { earliest: now, latest: now })
    log.push(Entry { startup: 1, number: second + 2, elapsed: second * 1000, event })
  }

  placed = Timeline(history_of(log), 100)
  lasted = if gain > 0 { 30_003 } else { 29_997 }
  expect placed.set_aside.is_empty()
  expect placed.stretches[0].length == Length { shortest: lasted, longest: lasted }
}
