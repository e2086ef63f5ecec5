// Turns the office's dates into times, in its time zone. All times are in milliseconds.
import time { Date }
import zone { Zone }
import ./placement { Window }
import ./stretches { Stretch }
import ./totals { Day }

// The days from one date through another. Either end may be left open.
pub data DateRange { from: Date?, to: Date? }

// A day isn't 24 hours long when the clocks change.
pub fn day_of(date: Date, home: Zone) -> Day {
  start = home.start_of_day(date)
  end = if date.plus_days(1) is some(next) { home.start_of_day(next) } else { start + 24h }
  Day { start: start.ms(), end: end.ms() }
}

// Returns the calendar's first or last date for a time outside it.
fn date_at(ms: Int, home: Zone) -> Date {
  home.to_local(Moment.from_ms(ms.clamp(time.min_millis, time.max_millis))).date
}

// Returns the first and the last millisecond of these days.
pub fn DateRange.window(self, home: Zone) -> Window {
  Window {
    earliest: @from.map(date => day_of(date, home).start),
    latest: @to.map(date => day_of(date, home).end - 1),
  }
}

// Whether the window lies wholly before the first day, or wholly after the last.
pub fn DateRange.misses(self, window: Window, home: Zone) -> Bool {
  (@from is some(first) and window.latest is some(end) and end < day_of(first, home).start)
    or (@to is some(last) and window.earliest is some(start) and start >= day_of(last, home).end)
}

// Lists the dates in the range. An open end is as far as the log's known times reach.
pub fn DateRange.dates_to_list(self, stretches: [Stretch], home: Zone) -> List<Date> {
  var times = List<Int>()
  for Stretch { start, end, .. } in stretches {
    times.append([start.earliest, start.latest, end.earliest, end.latest].filter_map(ms => ms))
  }

  reach = [times.min(), times.max()].filter_map(ms => date_at(try ms, home))
  dates = reach + [@from, @to].filter_map(date => date)
  first = @from else dates.min_by(date => date.day_number()) else return []
  last = @to else dates.max_by(date => date.day_number()) else return []
  first.through(last)
}
