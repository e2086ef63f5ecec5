// What the safety office reads. A range is rounded outward to whole seconds, so it stays true.
import time
import unicode
import zone { Zone }
import ./calendar { DateRange }
import ./placement { Length, Window }
import ./readiness { Readiness }
import ./shifts
import ./stretches { Stretch }
import ./totals { Amount, Ledger }
import ./truth { World }
import ./verdicts { Piece, Rule, Verdict }

const unknown_note = "\nUnknown time isn't rest, and may hold more driving.\n"

spec fn rounds_down_to(ms: Int, seconds: Int) -> Bool { 0 <= ms - seconds * 1000 < 1000 }
spec fn rounds_up_to(ms: Int, seconds: Int) -> Bool { 0 <= seconds * 1000 - ms < 1000 }

fn hours_text(seconds: Int) -> Text {
  claim every h: Size, m: u8, s: u8 {
    if m < 60 and s < 60 and h * 3600 + m * 60 + s == seconds {
      result == "{h}:{Int(m).zero_pad(2)}:{Int(s).zero_pad(2)}"
    }
  }

  "{seconds / 3600}:{(seconds / 60 % 60).zero_pad(2)}:{(seconds % 60).zero_pad(2)}"
}

fn amount_text(least_ms: Int, most_ms: Int?) -> Text {
  claim every down: Int, up: Int {
    if rounds_down_to(least_ms, down) and most_ms is some(ms) and rounds_up_to(ms, up) {
      (low, high) = (hours_text(down), hours_text(up))
      result == if low == high { low } else { "{low} to {high}" }
    }
  }

  claim every down: Int {
    if rounds_down_to(least_ms, down) and most_ms is none { result == "{hours_text(down)} or more" }
  }

  least = hours_text(least_ms.floor_div(1000))
  most = hours_text((most_ms else return "{least} or more").ceil_div(1000))
  if least == most { least } else { "{least} to {most}" }
}

fn length_text(length: Length) -> Text { amount_text(length.shortest, length.longest) }

fn time_text(seconds: Int?, home: Zone) -> Text {
  ms = (seconds else return "unknown") * 1000
  if not (time.min_millis <= ms <= time.max_millis) { return "outside the calendar" }
  home.format("%Y-%m-%d %H:%M:%S %Z", Moment.from_ms(ms))
}

fn window_cells(window: Window, home: Zone) -> (Text, Text) {
  claim every down: Int {
    if window.earliest is some(ms) and rounds_down_to(ms, down) {
      result.0 == time_text(down, home)
    }
  }

  claim every up: Int {
    if window.latest is some(ms) and rounds_up_to(ms, up) { result.1 == time_text(up, home) }
  }

  claim (if window.earliest is none { result.0 == "unknown" })
    and (if window.latest is none { result.1 == "unknown" })

  (
    time_text(window.earliest.map(ms => ms.floor_div(1000)), home),
    time_text(window.latest.map(ms => ms.ceil_div(1000)), home),
  )
}

// Lists the stretches in their recorded order. Each ends as the next begins.
pub fn timeline_table(stretches: [Stretch], home: Zone) -> Text {
  var rows: List<List<Text>> = [
    ["entry", "began at the earliest", "at the latest", "status", "lasted"],
  ]
  for stretch in stretches {
    (earliest, latest) = window_cells(stretch.start, home)
    rows.push([
      stretch.from.label(),
      earliest,
      latest,
      stretch.status.title,
      length_text(stretch.length),
    ])
  }

  if stretches.last() is some(last) {
    (earliest, latest) = window_cells(last.end, home)
    rows.push([last.to.label(), earliest, latest, "unknown (end of the log)"])
  }

  unicode.format_table(rows, [])
}

fn total_text(amount: Amount) -> Text { amount_text(amount.least, amount.most) }

// Adds up the driving that has no earliest or no latest time.
fn undated_driving(stretches: [Stretch]) -> Length {
  claim every world: World {
    if every stretch in stretches { stretch.is_true(world) } {
      result.allows(stretches.sum(stretch => {
        is_dated = stretch.start.earliest is not none and stretch.end.latest is not none
        if stretch.status is not :driving or is_dated {
          0
        } else {
          world.time_of(stretch.to) - world.time_of(stretch.from)
        }
      }))
    }
  }

  var total = placement.no_time
  for stretch in stretches {
    if stretch.status is :driving
        and (stretch.start.earliest is none or stretch.end.latest is none) {
      total = total.followed_by(stretch.length)
    }
  }

  total
}

// Tells of the driving that no listed day is sure to account for, so that it can't go unnoticed.
fn undated_note(stretches: [Stretch]) -> Text {
  total = undated_driving(stretches)
  if total.longest == 0 { return "" }
  "Driving that no clock reading can date, and that may fall on other days: {length_text(total)}\n"
}

pub fn daily_table(stretches: [Stretch], home: Zone, range: DateRange) -> Text {
  var rows: List<List<Text>> = [["day", "driving", "rest", "unknown"]]
  ledger = Ledger(stretches)
  for date in range.dates_to_list(stretches, home) {
    day = calendar.day_of(date, home).totals(ledger)
    rows.push(["{date}", total_text(day.driving), total_text(day.rest), total_text(day.unknown)])
  }

  unicode.format_table(rows, []) + unknown_note + undated_note(stretches)
}

table verdict_text(verdict: Verdict) -> Str {
  :over(_)       => "over"
  :within        => "within"
  :within_so_far => "within so far"
  :unsure        => "unsure"
}

fn excess_line(rule: Rule, piece: Piece) -> Text {
  amount = amount_text(piece.least, none)
  "Over on {rule.name} from {piece.from.label()} to {piece.to.label()}: {amount}\n"
}

// Lists the shifts that may reach the days asked for, in their recorded order, with a column for
// each rule. Then it says where they were over.
pub fn shift_table(
  stretches: [Stretch],
  home: Zone,
  range: DateRange,
  long_rest: Duration,
  rules: [Rule],
) -> Text {
  heading: List<Text> = [
    "entry",
    "began at the earliest",
    "ended at the latest",
    "driving",
    "unknown",
  ]
  var rows: List<List<Text>> = [heading + rules.map(rule => rule.name)], excesses = ""
  for shift in shifts.split(stretches, long_rest) {
    (first, last) = (stretches[shift.start], stretches[shift.end - 1])
    reach = Window { earliest: first.start.earliest, latest: last.end.latest }
    if range.misses(reach, home) { continue }

    (began, ended) = window_cells(reach, home)
    (driving, unknown) = shifts.totals(stretches[shift.start..shift.end])
    var row: List<Text> = [
      first.from.label(),
      began,
      ended,
      length_text(driving),
      length_text(unknown),
    ]
    for rule in rules {
      verdict = rule.judge(stretches, shift)
      row.push(verdict_text(verdict))
      if verdict is :over(pieces) {
        for piece in pieces { excesses.add(excess_line(rule, piece)) }
      }
    }

    rows.push(row)
  }

  unicode.format_table(rows, []) + unknown_note + excesses
}

// Rounds so that the driver never seems readier than they are.
pub fn ready_line(state: Readiness, home: Zone) -> Text {
  match state {
    :ready(rested) => "Ready: rested {hours_text(rested.floor_div(1000))}.\n"
    :not_yet(rested, to_go, until) => {
      (done, left) = (hours_text(rested.floor_div(1000)), hours_text(to_go.ceil_div(1000)))
      ending = if until is some(ms) { ", until {time_text(ms.ceil_div(1000), home)}" } else { "" }
      "Not ready: rested {done}, with {left} to go{ending}.\n"
    }
    :no_rest => "Not ready: no rest has begun.\n"
    :rest_interrupted => "Not ready: rest has to be given again.\n"
    :unreadable_end => "Not ready: the end of the log can't be read.\n"
  }
}
