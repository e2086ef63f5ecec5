import ./entries { Entry }
import ./history { Status }
import ./placement { Length, Window }
import ./timeline { Timeline }
import ./trips { Step, Trip }

const short_day = Day { start: 100, end: 200 }
const any_entry = Entry { startup: 1, number: 1, elapsed: 0, event: :alive }

// Makes a stretch of an exact length, which starts in this window.
fn sliding(status: Status, earliest: Int?, latest: Int?, length: Int) -> Stretch {
  Stretch {
    status,
    from: any_entry,
    to: any_entry,
    start: Window { earliest, latest },
    end: Window {
      earliest: earliest.map(at => at + length),
      latest: latest.map(at => at + length),
    },
    length: Length { shortest: length, longest: length },
  }
}

fn driven(earliest: Int?, latest: Int?, length: Int) -> (Int, Int) {
  driving = short_day.totals(Ledger([sliding(:driving, earliest, latest, length)])).driving
  (driving.least, driving.most)
}

test "a stretch that's surely inside the day counts in full, however vague its start" {
  expect driven(100, 190, 10) == (10, 10)
}

test "a stretch near midnight counts for as little and as much as it may" {
  expect driven(85, 95, 20) == (5, 15)
  expect driven(190, 210, 20) == (0, 10)
  expect driven(0, 50, 500) == (100, 100)
  expect driven(80, 80, 20) == (0, 0) and driven(200, 200, 20) == (0, 0)
}

test "a stretch with no date may be in any day that isn't ruled out" {
  expect driven(none, none, 20) == (0, 20)
  expect driven(none, 90, 20) == (0, 10)
  expect driven(200, none, 20) == (0, 0)
}

test "time off is unknown, and so is time outside the log" {
  stretches = [sliding(:rest, 110, 110, 10), sliding(:off, 120, 120, 50)]
  expect short_day.totals(Ledger(stretches)) == Totals {
    driving: Amount { least: 0, most: 0 },
    rest: Amount { least: 10, most: 10 },
    unknown: Amount { least: 90, most: 90 },
  }
}

test "each day of a simulated trip has its true totals within those shown" (steps: List<Step>) {
  trip = Trip(steps)
  Timeline { stretches, set_aside, .. } = Timeline(trip.history(), trips.drift)
  if trip.misleads(set_aside.map(entry => entry.label())) { return }

  length = 24h.ms()
  for start in 1_799_900_000_000..=trip.facts[trip.facts.size - 1].at by length {
    day = Day { start, end: start + length }
    shown = day.totals(Ledger(stretches))
    driving = trip.recorded(:driving, day.start, day.end)
    rest = trip.recorded(:rest, day.start, day.end)
    expect 0 <= shown.driving.least <= driving <= shown.driving.most <= length
    expect 0 <= shown.rest.least <= rest <= shown.rest.most <= length
    expect 0 <= shown.unknown.least <= length - driving - rest <= shown.unknown.most <= length
  }
}

// A slow model, which looks at every stretch.
fn Day.plain_totals(self, stretches: [Stretch]) -> Totals {
  (driving, rest) = (@add_shares(stretches, :driving), @add_shares(stretches, :rest))
  length = @end - @start
  Totals {
    driving: Amount { least: driving.least, most: min(driving.most, length - rest.least) },
    rest: Amount { least: rest.least, most: min(rest.most, length - driving.least) },
    unknown: Amount {
      least: max(length - driving.most - rest.most, 0),
      most: length - driving.least - rest.least,
    },
  }
}

type Minutes = Int where 0 <= it <= 900

test "a day's totals are those of every stretch, wherever midnight falls" (
  turns: List<(Duty, Minutes, Step)>,
) {
  var steps = List<Step>()
  for (duty, minutes, mishap) in turns { steps.append([:change(duty), :go_on(minutes), mishap]) }
  stretches = Timeline(Trip(steps).history(), trips.drift).stretches
  ledger = Ledger(stretches)

  var edges: List<Int> = [0]
  for Stretch { end, .. } in stretches {
    edges.append([end.earliest, end.latest].filter_map(ms => ms))
  }

  for edge in edges {
    for length in [0, 1h.ms(), 24h.ms()] {
      for start in [edge - length, edge - length + 1, edge - length / 2, edge - 1, edge] {
        day = Day { start, end: start + length }
        expect day.totals(ledger) == day.plain_totals(stretches)
      }
    }
  }
}
