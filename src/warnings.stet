// Tells the office what was left out of its answer, or is in doubt.
import ./entries { Entry }
import ./logs { Contents, Distrusted, Flaw }
import ./timeline { Timeline }
import ./trust

// Returns every warning, in the order in which they're printed.
pub fn about(contents: Contents, placed: Timeline) -> List<LogLine> {
  var lines = contents.flaws.map(flaw_line)
  if contents.distrusted is some(readings) { lines.push(distrusted_line(readings)) }
  for entry in placed.set_aside { lines.push(outvoted_line(entry)) }
  for (first, second) in placed.leaps { lines.push(leap_line(first, second)) }
  lines
}

fn flaw_line(flaw: Flaw) -> LogLine {
  match flaw {
    :damaged(startup) => "dutylog: {logs.file_name(startup)} has damaged or missing entries"
    :missing(first, last) if first == last => "dutylog: startup {first} is missing"
    :missing(first, last) => "dutylog: startups {first} to {last} are missing"
  }
}

fn distrusted_line(readings: Distrusted) -> LogLine {
  (count, first, last) = (readings.count, readings.first.label(), readings.last.label())
  if count == 1 {
    "dutylog: 1 clock reading outside the trusted days is set aside: {first}"
  } else {
    "dutylog: {count} clock readings outside the trusted days are set aside: {first} to {last}"
  }
}

fn outvoted_line(reading: Entry) -> LogLine {
  "dutylog: clock reading {reading.label()} is set aside, since another contradicts it"
}

fn leap_line(first: Entry, second: Entry) -> LogLine {
  (a, b, days) = (first.label(), second.label(), trust.max_days_apart)
  "dutylog: clock readings {a} and {b} are over {days} days apart, so one may be wrong"
}
