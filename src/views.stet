// What the safety office reads. A range is rounded outward to whole seconds, so it stays true.
import time
import unicode
import zone { Zone }
import ./placement { Length, Window }
import ./readiness { Readiness }
import ./reports { DailyReport, JudgedShift, ShiftReport }
import ./stretches { Stretch }
import ./totals { Amount }
import ./verdicts { Piece, Rule, Verdict }

const unknown_note = "\nUnknown time isn't rest, and may hold more driving.\n"

spec fn rounds_down_to(ms: Int, seconds: Int) -> Bool { 0 <= ms - seconds * 1000 < 1000 }
spec fn rounds_up_to(ms: Int, seconds: Int) -> Bool { 0 <= seconds * 1000 - ms < 1000 }

fn hours_text(seconds: Int) -> Text {
  claim every h: Size, m: u8, s: u8 {
    if m < 60 and s < 60 and h * 3600 + m * 60 + s == seconds {
      result == "{h}:{Int(m).zero_pad(2)}:{Int(s).zero_pad(2)}"
    }
  }

  "{seconds / 3600}:{(seconds / 60 % 60).zero_pad(2)}:{(seconds % 60).zero_pad(2)}"
}

fn amount_text(least_ms: Int, most_ms: Int?) -> Text {
  claim every down: Int, up: Int {
    if rounds_down_to(least_ms, down) and most_ms is some(ms) and rounds_up_to(ms, up) {
      (low, high) = (hours_text(down), hours_text(up))
      result == if low == high { low } else { "{low} to {high}" }
    }
  }

  claim every down: Int {
    if rounds_down_to(least_ms, down) and most_ms is none { result == "{hours_text(down)} or more" }
  }

  least = hours_text(least_ms.floor_div(1000))
  most = hours_text((most_ms else return "{least} or more").ceil_div(1000))
  if least == most { least } else { "{least} to {most}" }
}

fn length_text(length: Length) -> Text { amount_text(length.shortest, length.longest) }

fn time_text(seconds: Int?, home: Zone) -> Text {
  ms = (seconds else return "unknown") * 1000
  if not (time.min_millis <= ms <= time.max_millis) { return "outside the calendar" }
  home.format("%Y-%m-%d %H:%M:%S %Z", Moment.from_ms(ms))
}

fn window_cells(window: Window, home: Zone) -> (Text, Text) {
  claim every down: Int {
    if window.earliest is some(ms) and rounds_down_to(ms, down) {
      result.0 == time_text(down, home)
    }
  }

  claim every up: Int {
    if window.latest is some(ms) and rounds_up_to(ms, up) { result.1 == time_text(up, home) }
  }

  claim (if window.earliest is none { result.0 == "unknown" })
    and (if window.latest is none { result.1 == "unknown" })

  (
    time_text(window.earliest.map(ms => ms.floor_div(1000)), home),
    time_text(window.latest.map(ms => ms.ceil_div(1000)), home),
  )
}

// Lists the stretches in their recorded order. Each ends as the next begins.
pub fn timeline_table(stretches: [Stretch], home: Zone) -> Text {
  var rows: List<List<Text>> = [
    ["entry", "began at the earliest", "at the latest", "status", "lasted"],
  ]
  for stretch in stretches {
    (earliest, latest) = window_cells(stretch.start, home)
    rows.push([
      stretch.from.label(),
      earliest,
      latest,
      stretch.status.title,
      length_text(stretch.length),
    ])
  }

  if stretches.last() is some(last) {
    (earliest, latest) = window_cells(last.end, home)
    rows.push([last.to.label(), earliest, latest, "unknown (end of the log)"])
  }

  unicode.format_table(rows, [])
}

fn total_text(amount: Amount) -> Text { amount_text(amount.least, amount.most) }

// Tells of the driving that no listed day is sure to account for, so that it can't go unnoticed.
fn undated_note(total: Length) -> Text {
  if total.longest == 0 { return "" }
  "Driving that no clock reading can date, and that may fall on other days: {length_text(total)}\n"
}

pub fn daily_table(report: DailyReport) -> Text {
  var rows: List<List<Text>> = [["day", "driving", "rest", "unknown"]]
  for date in report.dates() {
    day = report.totals_on(date)
    rows.push(["{date}", total_text(day.driving), total_text(day.rest), total_text(day.unknown)])
  }

  unicode.format_table(rows, []) + unknown_note + undated_note(report.undated_driving)
}

table verdict_text(verdict: Verdict) -> Str {
  :over(_)       => "over"
  :within        => "within"
  :within_so_far => "within so far"
  :unsure        => "unsure"
}

fn excess_line(rule: Rule, piece: Piece) -> Text {
  amount = amount_text(piece.least, none)
  "Over on {rule.name} from {piece.from.label()} to {piece.to.label()}: {amount}\n"
}

fn excess_lines(shift: JudgedShift, rules: [Rule]) -> Text {
  var lines = ""
  for i, verdict in shift.verdicts {
    :over(pieces) = verdict else continue
    for piece in pieces { lines.add(excess_line(rules[i], piece)) }
  }

  lines
}

fn shift_row(shift: JudgedShift, home: Zone) -> List<Text> {
  (began, ended) = window_cells(shift.reach, home)
  var row: List<Text> = [
    shift.from.label(),
    began,
    ended,
    length_text(shift.driving),
    length_text(shift.unknown),
  ]
  for verdict in shift.verdicts { row.push(verdict_text(verdict)) }
  row
}

// Lists the shifts, with a column for each rule. Then it says where they were over.
pub fn shift_table(report: ShiftReport, home: Zone) -> Text {
  heading: List<Text> = [
    "entry",
    "began at the earliest",
    "ended at the latest",
    "driving",
    "unknown",
  ]
  var rows: List<List<Text>> = [heading + report.rules.map(rule => rule.name)], excesses = ""
  for shift in report.shifts {
    judged = report.judged(shift)
    rows.push(shift_row(judged, home))
    excesses.add(excess_lines(judged, report.rules))
  }

  unicode.format_table(rows, []) + unknown_note + excesses
}

// Rounds so that the driver never seems readier than they are.
pub fn ready_line(state: Readiness, home: Zone) -> Text {
  match state {
    :ready(rested) => "Ready: rested {hours_text(rested.floor_div(1000))}.\n"
    :not_yet(rested, to_go, until) => {
      (done, left) = (hours_text(rested.floor_div(1000)), hours_text(to_go.ceil_div(1000)))
      ending = if until is some(ms) { ", until {time_text(ms.ceil_div(1000), home)}" } else { "" }
      "Not ready: rested {done}, with {left} to go{ending}.\n"
    }
    :no_rest => "Not ready: no rest has begun.\n"
    :rest_interrupted => "Not ready: rest has to be given again.\n"
    :unreadable_end => "Not ready: the end of the log can't be read.\n"
  }
}
