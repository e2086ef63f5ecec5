// dutylog records a driver's duty through power cuts, and works out the true times afterward.
import cli
import error
import io
import system
import time
import unix
import zone { Zone }
import ./calendar { DateRange }
import ./drift { Drift }
import ./entries
import ./logs
import ./readiness
import ./recorder
import ./reports { DailyReport, ShiftReport }
import ./requests { News }
import ./timeline { Timeline }
import ./verdicts { Rule }
import ./views
import ./warnings

// The computer's own date is never read, so a wrong one can't matter.
claim never uses Clock.now
claim before unix.Process.read_clock(which) { which is :since_boot }

// Saved entries are never rewritten, since all that the program can do to a file is add to it.
claim before io.open_appender(_, _, _, append_only) { append_only }

claim never uses files except [
  files.read,
  io.make_folders,
  io.lock,
  io.open_appender,
  io.Appender.add,
  io.Appender.sync,
]

// A quartz crystal usually keeps within this many parts per million.
const usual_drift = 100

// The output is complete, but some of the log couldn't be used for it, or is in doubt.
const exit_with_warnings: u8 = 3

// Records a driver's duty, and works out when each stretch of it really happened.
type Command =
  | record(log: cli.File)  // run the recorder, which keeps its log in the folder LOG
  | drive(log: cli.File)  // tell the recorder that the driver is driving
  | rest(log: cli.File)  // tell it that the driver is resting
  | clock(log: cli.File, time: time.Timestamp, ClockOptions)  // tell it the true time
  // list each stretch with its times
  | timeline(log: cli.File, OfficeOptions)
  | report(log: cli.File, ReportOptions, OfficeOptions)  // add up each day's driving
  // judge each shift against the driving limits
  | shifts(log: cli.File, ShiftOptions, ReportOptions, OfficeOptions)

data ClockOptions {
  accuracy: Accuracy = 1s,  // how far off TIME may be, either way
}

data OfficeOptions {
  zone: Text = "UTC",          // the time zone of the times and days, such as Europe/Berlin
  drift: Drift = usual_drift,  // how far elapsed time may be off, in parts per million
  trust_from: time.Date?,      // the first day on which a clock reading is believable
  trust_to: time.Date?,        // the last day on which a clock reading is believable
  lapse: Limit?,               // how long a duty counts unless it's repeated
} where is_valid_range(trust_from, trust_to), "--trust-from is after --trust-to"

data ReportOptions {
  from: time.Date?,  // the first day to list
  to: time.Date?,    // the last day to list
} where is_valid_range(from, to), "--from is after --to"

data ShiftOptions {
  max_driving: Limit = 11h,  // the most driving in a shift
  long_rest: Limit = 10h,    // the rest that ends a shift
  break_after: Limit = 8h,   // the most driving without a break
  short_rest: Limit = 30m,   // the rest that counts as a break
  max_span: Limit = 14h,     // the most time from a shift's first driving through its last
  ready: Bool,               // also say when the driver may set off again
} where short_rest <= long_rest, "--break is longer than --long-rest"

type Accuracy = Duration where it >= 0s, "can't be negative"
type Limit = Duration where it > 0s, "has to be more than zero"

Command is cli.Cli
ClockOptions is cli.Cli { accuracy as "--accuracy DURATION" }

OfficeOptions is cli.Cli {
  zone as "--zone NAME", drift as "--drift PPM", lapse as "--lapse DURATION"
}

ReportOptions is cli.Cli

ShiftOptions is cli.Cli {
  max_driving as "--max-driving DURATION",
  long_rest as "--long-rest DURATION",
  break_after as "--break-after DURATION",
  short_rest as "--break DURATION",
  max_span as "--max-span DURATION"
}

fn is_valid_range(from: time.Date?, to: time.Date?) -> Bool {
  not (from is some(first) and to is some(last) and first.is_after(last))
}

fn tell(log: cli.File, news: News) { Console.print("saved {requests.tell(log.path(), news)}") }

// Rounds outward to whole milliseconds.
fn reading_around(now: Moment, accuracy: Accuracy) -> entries.Reading? {
  spec first = now.micros() - accuracy.micros()
  spec last = now.micros() + accuracy.micros()
  claim if result is some(reading) {
    first - 1000 < reading.earliest * 1000 <= first and last <= reading.latest * 1000 < last + 1000
  }

  claim (result is not none) == (0 <= first and last <= time.max_millis * 1000)

  entries.reading_between(
    (now.micros() - accuracy.micros()).floor_div(1000),
    (now.micros() + accuracy.micros()).ceil_div(1000),
  )
}

fn zone_named(name: Str) -> Zone {
  zone.parse_tzif(system.time_zone_named(name))
    else fail cli.invalid("dutylog", "there's no time zone named {name}")
}

fn OfficeOptions.trusted_days(self) -> DateRange { DateRange { from: @trust_from, to: @trust_to } }

fn ReportOptions.range(self) -> DateRange { DateRange { from: @from, to: @to } }

fn ShiftOptions.rules(self) -> List<Rule> {
  [
    Rule { name: "hours", measure: :driving, limit: @max_driving, pause: @long_rest },
    Rule { name: "break", measure: :driving, limit: @break_after, pause: @short_rest },
    Rule { name: "span", measure: :span, limit: @max_span, pause: @long_rest },
  ]
}

fn shifts_text(
  placed: Timeline,
  is_end_readable: Bool,
  range: DateRange,
  home: Zone,
  options: ShiftOptions,
) -> Text {
  report = ShiftReport(placed.stretches, range, home, options.long_rest, options.rules())
  var text = views.shift_table(report, home)
  if options.ready {
    text.add(views.ready_line(readiness.judge(placed, is_end_readable, options.long_rest), home))
  }

  text
}

// What the office has asked to see.
type View = timeline | report(DateRange) | shifts(DateRange, ShiftOptions)

// Prints a view of the log, and warns of whatever is left out or in doubt. Returns the exit code.
fn show(log: cli.File, options: OfficeOptions, view: View) -> u8 {
  home = zone_named(options.zone)
  contents = logs.read(log.path(), options.trusted_days().window(home), options.lapse)
  history = contents.history else fail error.other("there are no entries in {log}")
  placed = Timeline(history, options.drift)

  doubts = warnings.about(contents, placed)
  for warning in doubts { Log.line(warning) }

  text = match view {
    :timeline => views.timeline_table(placed.stretches, home)
    :report(range) => views.daily_table(DailyReport(placed.stretches, range, home))
    :shifts(range, limits) => shifts_text(placed, contents.is_end_readable, range, home, limits)
  }

  io.with_stdout(add => add(text))
  if doubts.is_empty() { 0 } else { exit_with_warnings }
}

fn run(command: Command) -> u8 {
  match command {
    :record(log) => recorder.run(log.path())
    :drive(log) => tell(log, :duty(:driving))
    :rest(log) => tell(log, :duty(:rest))
    :clock(log, now, options) => {
      reading = reading_around(now.moment(), options.accuracy)
        else fail cli.invalid("dutylog", requests.Refusal.out_of_range.message)
      tell(log, :clock(reading))
    }
    :timeline(log, options) => return show(log, options, :timeline)
    :report(log, days, options) => return show(log, options, :report(days.range()))
    :shifts(log, limits, days, options) => return show(log, options, :shifts(days.range(), limits))
  }

  0
}

pub fn main() -> u8 {
  run(cli.read<Command>("dutylog")) catch e {
    match e {
      cli.Error(usage) => cli.report(usage)
      else => io.report(1, "dutylog: {e}")
    }
  }
}
