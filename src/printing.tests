// These tests put a simulated trip on a disk, run the office's commands on it, and read what they
// print back into numbers. They cover the steps on either side of the proofs.
import time
import server/scenarios { CommandResult, read_file_bytes, run_command, write_file }
import ./entries { Duty }
import ./logs
import ./office/helpers { rows_of, with_office }
import ./trips { Step, Trip }
import ./zones

with scenarios

const day_ms = 24h.ms()

// The office keeps Indian time, so that the zone can't be ignored.
const offset = "+05:30"

// Saves what's left of the trip's log. A damaged line has one byte too many.
fn save(trip: Trip) {
  for startup, facts in trip.facts.group_by(fact => fact.entry.startup) {
    lines = facts
      .map(fact => match fact.loss {
        none => "{fact.entry.line()}\n"
        some(:damaged) => "{fact.entry.line()} \n"
        some(:removed) => ""
      })
      .join("")
    if not lines.is_empty() { write_file("log/{logs.file_name(startup)}", lines) }
  }
}

fn with_log(trip: Trip, scene: fn()) {
  with_office(() => {
    write_file("/usr/share/zoneinfo/Asia/Kolkata", zones.fixed("IST", 330m))
    save(trip)
    scene()
  })
}

fn run_in_office(command: Str, lapse: Duration? = none) -> CommandResult {
  option = if lapse is some(limit) { " --lapse {limit}" } else { "" }
  run_command("{command} log --zone Asia/Kolkata{option}")
}

// The steps of a trip take whole minutes too, so some of them end just as the duty lapses.
type LapseMinutes = Int where 1 <= it <= 900

// Generated steps seldom give a duty and then let time pass, so this drives through half the waits.
fn with_duties(steps: [Step]) -> List<Step> {
  steps.flat_map(step => {
    if step is :go_on(minutes) and minutes % 2 == 0 {
      [:change(:driving), step, step]
    } else {
      [step]
    }
  })
}

fn set_aside(shown: CommandResult) -> List<Text> {
  shown.stderr.lines().filter_map(line => {
    (try line.strip_prefix("dutylog: clock reading ")).cut(' ').0
  })
}

// Returns the entry and the status of each row that neither has a duty nor has lost one to a lapse.
fn rows_with_no_duty(shown: CommandResult) -> List<(Text, Text)> {
  rows_of(shown)
    .filter(row => row[3] is not "driving" | "rest" | "unknown (duty not repeated)")
    .map(row => (row[0], row[3]))
}

// Reads a time such as "2027-03-01 20:59:59 IST".
fn time_in(cell: Str) -> Int? {
  if cell == "unknown" { return none }
  [date, clock, "IST"] = cell.words().list() else panic("not a time: {cell}")
  (time.parse("{date}T{clock}{offset}") else panic("not a time: {cell}")).ms()
}

fn hours_in(text: Str) -> Int {
  [h, m, s] = text.split(':').filter_map(part => part.to_int()) else panic("not hours: {text}")
  ((h * 60 + m) * 60 + s) * 1000
}

// Whether a cell such as "1:00:00 to 1:00:01" allows for this many milliseconds.
fn allows(cell: Str, ms: Int) -> Bool {
  match cell.words().list() {
    [exact] => hours_in(exact) == ms
    [least, "to", most] => hours_in(least) <= ms <= hours_in(most)
    [least, "or", "more"] => hours_in(least) <= ms
    else => panic("not an amount: {cell}")
  }
}

fn expect_true_timeline(trip: Trip, shown: CommandResult) {
  rows = rows_of(shown)
  labels = trip.survivors().map(fact => fact.entry.label())
  listed = rows.map(row => row[0])
  expect listed == labels.filter(label => listed.has(label))
  if labels.size > 1 {
    expect listed.first() == labels.first() and listed.last() == labels.last()
  }

  for i, row in rows {
    start = trip.time_of(row[0])
    end = trip.time_of((rows.get(i + 1) else row)[0])
    expect trip.recorded(:driving, start, end) == if row[3] == "driving" { end - start } else { 0 }
    expect trip.recorded(:rest, start, end) == if row[3] == "rest" { end - start } else { 0 }
    expect row[3] is "driving" | "rest" or row[3].starts_with("unknown (")
    if trip.misleads(set_aside(shown)) { continue }

    expect (time_in(row[1]) else start) <= start <= (time_in(row[2]) else start)
    if i + 1 < rows.size { expect allows(row[4], end - start) }
  }
}

test "each row of a printed timeline is true" (steps: List<Step>) {
  trip = Trip(steps)
  with_log(trip, () => expect_true_timeline(trip, run_in_office("timeline")))
}

test "with --lapse, a printed timeline is true, and keeps its warnings and other unknown time" (
  steps: List<Step>,
  minutes: LapseMinutes,
) {
  trip = Trip(with_duties(steps), 1m * minutes)
  with_log(trip, () => {
    (shown, usual) = (run_in_office("timeline", trip.lapse), run_in_office("timeline"))
    expect_true_timeline(trip, shown)
    expect shown.stderr == usual.stderr and shown.exit_code == usual.exit_code
    expect rows_with_no_duty(shown) == rows_with_no_duty(usual)
  })
}

// Checks a row of the report, and returns the driving that was really recorded on its day.
fn expect_true_day(trip: Trip, row: [Text]) -> Int {
  start = time_in("{row[0]} 00:00:00 IST") else panic("not a day")
  driving = trip.recorded(:driving, start, start + day_ms)
  rest = trip.recorded(:rest, start, start + day_ms)
  expect allows(row[1], driving) and allows(row[2], rest)
  expect allows(row[3], day_ms - driving - rest)
  driving
}

fn expect_true_report(trip: Trip) {
  with_log(trip, () => {
    shown = run_in_office("report", trip.lapse)
    if trip.misleads(set_aside(shown)) { return }

    var unlisted = trip.recorded(:driving, 0, Int.max_value())
    for row in rows_of(shown) { unlisted -= expect_true_day(trip, row) }

    note = shown.stdout.cut_text("may fall on other days: ").1 else "0:00:00"
    expect 0 <= unlisted <= hours_in(note.words().last() else "")
  })
}

test "each day of a printed report is true, and no driving goes unmentioned" (steps: List<Step>) {
  expect_true_report(Trip(steps))
}

test "with --lapse, each day of a printed report is true" (
  steps: List<Step>,
  minutes: LapseMinutes,
) {
  expect_true_report(Trip(with_duties(steps), 1m * minutes))
}

type Years = Int where 2 <= it <= 19
type Receiver = right | behind(Years) | ahead(Years)

fn Receiver.reading(self) -> Step {
  match self {
    :right => :read_clock(500, 500)
    :behind(years) => :misread_clock(-years * 365 * day_ms)
    :ahead(years) => :misread_clock(years * 365 * day_ms)
  }
}

// Boots and drives, and then takes these steps, with this receiver giving all of the readings.
fn Receiver.shift(self, steps: [Step]) -> List<Step> {
  opening: List<Step> = [:lose_power(5, 0), @reading(), :change(:driving), :go_on(30)]
  opening + steps.map(step => {
    if step is :read_clock(_, _) | :misread_clock(_) { @reading() } else { step }
  })
}

fn date_in_office(ms: Int) -> time.Date { time.date(Moment.from_ms(ms) + 330m) }

test "if a receiver is years out and was ever right, each day is true or the office is warned" (
  shifts: [(Receiver, List<Step>); 3],
) {
  trip = Trip(shifts.flat_map(((receiver, steps)) => receiver.shift(steps)))
  readings = trip.survivors().filter(fact => fact.entry.event is :clock(_))
  if readings.all(fact => fact.is_wrong_reading()) { return }  // Nothing in the log can show it.

  with_log(trip, () => {
    (first, last) = (trip.facts[0].at, trip.facts[trip.facts.size - 1].at)
    shown = run_in_office("report --from {date_in_office(first)} --to {date_in_office(last)}")
    if shown.stderr.contains("clock reading") {
      expect shown.exit_code == 3
    } else {
      for row in rows_of(shown) { _ = expect_true_day(trip, row) }
    }
  })
}

// A day, counted from the one on which the trips begin.
type NearbyDay = Int where -1 <= it <= 3

test "a reading outside the trusted days has no more say than a heartbeat" (
  steps: List<Step>,
  from: NearbyDay?,
  to: NearbyDay?,
) {
  if from is some(first) and to is some(last) and first > last { return }  // That's refused.

  midnight = time_in("2027-01-15 00:00:00 IST") else panic("not a day")
  start = from.map(day => midnight + day * day_ms)
  end = to.map(day => midnight + (day + 1) * day_ms)
  var options = ""
  if start is some(ms) { options.add(" --trust-from {date_in_office(ms)}") }
  if end is some(ms) { options.add(" --trust-to {date_in_office(ms - 1)}") }

  trip = Trip(steps)
  var without = copy trip, outside = List<Text>()
  for edit fact in without.facts {
    if fact.loss is not none { continue }  // A damaged line's size can decide a warning.
    :clock(reading) = fact.entry.event else continue
    if reading.latest < (start else 0) or reading.earliest >= (end else Int.max_value()) {
      fact.entry.event = :alive
      outside.push(fact.entry.label())
    }
  }

  with_log(trip, () => {
    shown = run_in_office("timeline{options}")
    expect_true_timeline(without, shown)

    save(without)
    expected = run_in_office("timeline")
    expect shown.stdout == expected.stdout
    expect shown.exit_code == if outside.is_empty() { expected.exit_code } else { 3 }
    expect shown.stderr.lines().filter(line => not line.contains("trusted days"))
      == expected.stderr.lines()

    warnings = shown.stderr.lines().filter(line => line.contains("trusted days"))
    expect warnings.size == min(outside.size, 1)
    for warning in warnings {
      expect warning.starts_with("dutylog: {outside.size} clock reading")
      expect warning.contains(": {outside[0]}") and warning.ends_with(outside[outside.size - 1])
    }
  })
}

test "the office is warned of an entry that's lost before another, and never of a sound log" (
  steps: List<Step>,
) {
  trip = Trip(steps)
  with_log(trip, () => {
    shown = run_in_office("timeline")
    expect shown.exit_code == if shown.stderr.is_empty() { 0 } else { 3 }
    if trip.facts.all(fact => fact.loss is none and not fact.is_wrong_reading()) {
      expect shown.stderr == ""
    }

    for i in 1..trip.facts.size {
      entry = trip.facts[i].entry
      if trip.facts[i].loss is none and entry.number > 1 and trip.facts[i - 1].loss is not none {
        expect shown.stderr.contains("{logs.file_name(entry.startup)} has damaged or missing")
      }
    }
  })
}

test "the office is warned of a lost startup, whether its file is missing or empty" (
  steps: List<Step>,
  are_files_left: Bool,
) {
  trip = Trip(steps)
  with_log(trip, () => {
    by_startup = trip.facts.group_by(fact => fact.entry.startup)
    lost = by_startup.keys().filter(n => by_startup[n].all(fact => fact.loss is some(:removed)))
    if are_files_left {
      for startup in lost { write_file("log/{logs.file_name(startup)}", "") }
    }

    warnings = run_in_office("report").stderr
    first_kept = by_startup.keys().first_where(n => not lost.has(n)) else panic("one survives")
    for startup in lost {
      // The oldest files may have been archived.
      expect warns_of(warnings, startup) == (are_files_left or startup > first_kept)
    }
  })
}

fn warns_of(warnings: Str, startup: Int) -> Bool {
  warnings.lines().any(line => match line.words().list() {
    [_, "startup", only, ..] => only.to_int() == startup
    [_, "startups", first, "to", last, ..] =>
      (first.to_int() else 0) <= startup <= (last.to_int() else 0)
    else => line == "dutylog: {logs.file_name(startup)} has damaged or missing entries"
  })
}

type Activity = driving | resting | working

// What the driver really did for some of the stretch in this row of the timeline.
data Spell { row: Int, activity: Activity, ms: Int }

// Spends each third of an unknown stretch on the next of the activities, and the hours before the
// log on the first.
fn spells_of(trip: Trip, timeline: [List<Text>], unrecorded: [Activity]) -> List<Spell> {
  var spells: List<Spell> = [Spell { row: -1, activity: unrecorded[0], ms: 2h.ms() }]
  for row in 0..timeline.size - 1 {
    ms = trip.time_of(timeline[row + 1][0]) - trip.time_of(timeline[row][0])
    match timeline[row][3] {
      "driving" => spells.push(Spell { row, activity: :driving, ms })
      "rest" => spells.push(Spell { row, activity: :resting, ms })
      else => for third in 0..3 {
        activity = unrecorded[spells.size % unrecorded.size]
        spells.push(Spell { row, activity, ms: (ms + third) / 3 })
      }
    }
  }

  spells
}

// Returns the rows in which the driver really drove past the limit.
fn rows_over(spells: [Spell], is_span: Bool, limit: Duration, pause: Duration) -> List<Int> {
  var rows = List<Int>(), measured: Int? = none, rested = 0
  for Spell { row, activity, ms } in spells {
    rested = if activity is :resting { rested + ms } else { 0 }
    if activity is :driving {
      total = (measured else 0) + ms
      if total > limit.ms() { rows.push(row) }
      measured = total
    } else if rested >= pause.ms() {
      measured = none
    } else if is_span {
      measured = measured.map(total => total + ms)
    }
  }

  rows
}

// A duty that's kept for some half hours, and whatever happens next.
type HalfHours = Int where 0 <= it <= 6
data Turn { duty: Duty, half_hours: HalfHours, mishap: Step? }

fn Turn.steps(self) -> List<Step> {
  steps: List<Step> = [:change(@duty), :go_on(@half_hours * 30)]
  if @mishap is some(step) { steps + [step] } else { steps }
}

test "each printed shift is true, however the unknown time was really spent" (
  turns: List<Turn>,
  unrecorded: [Activity; 5],
  minutes: LapseMinutes?,
) {
  trip = Trip(turns.flat_map(turn => turn.steps()), minutes.map(count => 1m * count))
  options = "--max-driving 3h --long-rest 100m --break-after 2h --break 45m --max-span 4h"
  rules = [(false, 3h, 100m), (false, 2h, 45m), (true, 4h, 100m)]
  with_log(trip, () => {
    shown = run_in_office("shifts {options}", trip.lapse)
    usual = run_in_office("timeline", trip.lapse)
    expect shown.stderr == usual.stderr and shown.exit_code == usual.exit_code
    if trip.misleads(set_aside(shown)) { return }

    (shifts, timeline) = (rows_of(shown), rows_of(usual))
    spells = spells_of(trip, timeline, unrecorded)
    starts =
      shifts.map(shift => timeline.find_where(row => row[0] == shift[0]) else panic("no such row"))
    on_duty = spells.filter(spell => spell.row >= 0 and timeline[spell.row][3] != "rest")
    expect on_duty.all(spell => starts.any(start => start <= spell.row))

    for i, shift in shifts {
      (start, next) = (starts[i], starts.get(i + 1) else timeline.size)
      own = on_duty.filter(spell => start <= spell.row < next)
      driven = own.sum(spell => if timeline[spell.row][3] == "driving" { spell.ms } else { 0 })
      expect shift[1] == timeline[start][1]
      expect allows(shift[3], driven) and allows(shift[4], own.sum(spell => spell.ms) - driven)

      for column, (is_span, limit, pause) in rules {
        was_over = rows_over(spells, is_span, limit, pause).any(row => start <= row < next)
        match shift[5 + column] {
          "over" => { expect was_over }
          "within" => { expect not was_over }
          "within so far" => { expect not was_over and i == shifts.size - 1 }
          else => { expect shift[5 + column] == "unsure" }
        }
      }
    }
  })
}

test "--ready only adds its line, which is the same whichever days are listed" (
  turns: List<Turn>,
  minutes: LapseMinutes?,
) {
  trip = Trip(turns.flat_map(turn => turn.steps()), minutes.map(count => 1m * count))
  with_log(trip, () => {
    line = run_in_office("shifts --ready", trip.lapse).stdout.lines().last() else ""
    for days in ["", " --to 2027-01-14", " --from 2027-01-16"] {
      usual = run_in_office("shifts{days}", trip.lapse)
      expect run_in_office("shifts --ready{days}", trip.lapse)
        == CommandResult { ..usual, stdout: "{usual.stdout}{line}\n" }
    }
  })
}

test "the ready line shows the rest that ends the timeline, and that rest really happened" (
  turns: List<Turn>,
  minutes: LapseMinutes?,
) {
  trip = Trip(turns.flat_map(turn => turn.steps()), minutes.map(count => 1m * count))
  with_log(trip, () => {
    shown = run_in_office("shifts --ready --long-rest 100m", trip.lapse)
    line = shown.stdout.lines().last() else ""
    last_duty = trip.survivors().last_where(fact => fact.entry.event is :duty(_))
    if last_duty?.entry.event != :duty(:rest) {
      expect line == "Not ready: no rest has begun."
      return
    }

    timeline = rows_of(run_in_office("timeline", trip.lapse))
    if timeline.last_items(2) is [row, _]
        and row[3].starts_with("unknown")
        and trip.facts.last()?.entry.event != :duty(:rest) {
      expect line == "Not ready: rest has to be given again."
      return
    }

    length = if timeline.last_items(2) is [row, _] and row[3] == "rest" {
      row[4]
    } else {
      "0:00:00"
    }

    least = length.cut(' ').0
    rested = hours_in(least)
    end = trip.facts[trip.facts.size - 1].at
    is_misled = trip.misleads(set_aside(shown))
    expect is_misled or trip.recorded(:rest, end - rested, end) == rested
    if rested >= 100m.ms() {
      expect line == "Ready: rested {least}."
      return
    }

    amount = line.strip_prefix("Not ready: rested {least}, with ") else panic("wrong line: {line}")
    to_go = hours_in(amount.cut(' ').0)
    expect to_go == 100m.ms() - rested

    // The timeline's latest time and the time to go are each rounded up, and `until` only once.
    until = line.cut_text(" to go, until ").1.map(text => text.trim_suffix("."))
    if timeline.last() is some(last) and time_in(last[2]) is some(now) {
      expect time_in(until else "unknown") is some(ms) and now + to_go - 1000 <= ms <= now + to_go
    } else {
      expect line.ends_with(" to go.")
    }
  })
}

// A count of bytes from the end of a file, which reaches over its last few lines.
type Back = Int where 1 <= it <= 300

// What may befall the end of a log.
type Harm =
  | change_byte(Back, u8)
  | cut(Back)
  | add_bytes(List<u8>)
  | add_blank_line
  | repeat_line
  | add_file(List<u8>)

// Harms the saved log, and returns whether it still ends in a line as the recorder saved it.
fn Harm.befall(self, trip: Trip) -> Bool {
  newest = trip.facts[trip.facts.size - 1].entry
  name = "log/{logs.file_name(newest.startup)}"
  var bytes = read_file_bytes(name) else panic("the newest entry survives")
  match self {
    :change_byte(back, byte) => bytes[max(bytes.size - back, 0)] = byte
    :cut(back) => bytes.truncate(max(bytes.size - back, 0))
    :add_bytes(more) => bytes.extend(more)
    :add_blank_line => bytes.push('\n')
    :repeat_line => bytes.extend("{newest.line()}\n")
    :add_file(contents) => write_file("log/{logs.file_name(newest.startup + 1)}", contents)
  }

  write_file(name, bytes)
  if self is :repeat_line | :add_file(_) { return false }
  trip.facts.any(fact => {
    ["", "\n", "\r\n"].any(end => concat(["\n", bytes]).ends_with("\n{fact.entry.line()}{end}"))
  })
}

test "whatever harms the end of the log, the ready line says so just if it can't be read" (
  turns: List<Turn>,
  harm: Harm,
) {
  opening: List<Step> = [:restart(0), :change(:rest), :go_on(330), :go_on(330), :go_on(0)]
  trip = Trip(opening + turns.flat_map(turn => turn.steps()))
  with_log(trip, () => {
    is_readable = harm.befall(trip)
    (shown, usual) = (run_in_office("shifts --ready"), run_in_office("shifts"))
    line = shown.stdout.lines().last() else ""
    expect (line == "Not ready: the end of the log can't be read.") != is_readable
    expect shown == CommandResult { ..usual, stdout: "{usual.stdout}{line}\n" }
  })
}
