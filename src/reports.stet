// Works out the answers of `report` and `shifts`, which views.stet puts into words.
import time { Date }
import zone { Zone }
import ./calendar { DateRange }
import ./entries { Entry }
import ./placement { Length, Window }
import ./shifts { Shift }
import ./stretches { Stretch }
import ./totals { Ledger, Totals }
import ./truth { World }
import ./verdicts { Rule, Verdict }

// There may be millions of days, so each one's totals are only worked out when they're asked for.
pub type DailyReport {
  pub readonly undated_driving: Length,
  ledger: Ledger,
  range: DateRange,
  home: read Zone,
}

pub fn DailyReport.new(stretches: [Stretch], range: DateRange, home: Zone) -> DailyReport {
  DailyReport {
    undated_driving: undated_driving(stretches),
    ledger: Ledger(stretches),
    range,
    home,
  }
}

pub fn DailyReport.dates(self) -> List<Date> { @range.dates_to_list(@ledger.stretches, @home) }

pub fn DailyReport.totals_on(self, date: Date) -> Totals {
  calendar.day_of(date, @home).totals(@ledger)
}

// Adds up the driving that has no earliest or no latest time.
fn undated_driving(stretches: [Stretch]) -> Length {
  claim every world: World {
    if every stretch in stretches { stretch.is_true(world) } {
      result.allows(stretches.sum(stretch => {
        is_dated = stretch.start.earliest is not none and stretch.end.latest is not none
        if stretch.status is not :driving or is_dated {
          0
        } else {
          world.time_of(stretch.to) - world.time_of(stretch.from)
        }
      }))
    }
  }

  var total = placement.no_time
  for stretch in stretches {
    if stretch.status is :driving
        and (stretch.start.earliest is none or stretch.end.latest is none) {
      total = total.followed_by(stretch.length)
    }
  }

  total
}

pub data JudgedShift {
  from: Entry,
  reach: Window,
  driving: Length,
  unknown: Length,
  verdicts: List<Verdict>,  // one for each of the report's rules
}

// A shift is only judged when it's asked for, so that the verdicts needn't all be kept at once.
pub type ShiftReport {
  pub readonly rules: List<Rule>,
  pub readonly shifts: List<Shift>,
  stretches: [Stretch],
}

// Chooses the shifts that may reach the days asked for, in their recorded order.
pub fn ShiftReport.new(
  stretches: [Stretch],
  range: DateRange,
  home: Zone,
  long_rest: Duration,
  take rules: List<Rule>,
) -> ShiftReport {
  chosen = shifts.split(stretches, long_rest)
    .filter(shift => not range.misses(reach_of(shift, stretches), home))
  ShiftReport { rules, shifts: chosen, stretches }
}

// Returns the time from the shift's earliest start to its latest end.
fn reach_of(shift: Shift, stretches: [Stretch]) -> Window {
  Window {
    earliest: stretches[shift.start].start.earliest,
    latest: stretches[shift.end - 1].end.latest,
  }
}

pub fn ShiftReport.judged(self, shift: Shift) -> JudgedShift {
  (driving, unknown) = shifts.totals(@stretches[shift.start..shift.end])
  JudgedShift {
    from: @stretches[shift.start].from,
    reach: reach_of(shift, @stretches),
    driving,
    unknown,
    verdicts: @rules.map(rule => rule.judge(@stretches, shift)),
  }
}
