// These tests run the office's commands on logs whose answers were worked out by hand.
import time
import server/scenarios { CommandResult, remove_file, run_command, write_file }
import ./entries { Event }
import ./office/helpers {
  clock, damage_startup, install_chicago_zone, rows_of, with_night, with_office, write_startup,
}

with scenarios

test "the timeline places the boot that had no reading between its neighbors" {
  with_night(() => {
    expect run_command("timeline log --drift 0") == CommandResult {
      stdout: """
        entry  began at the earliest    at the latest            status                    lasted
        1.1    2027-03-01 17:59:59 UTC  2027-03-01 18:00:01 UTC  unknown (no duty given)   0:01:00
        1.2    2027-03-01 18:00:59 UTC  2027-03-01 18:01:01 UTC  driving                   2:59:00
        1.4    2027-03-01 20:59:59 UTC  2027-03-01 21:00:01 UTC  rest                      1:00:00
        1.5    2027-03-01 21:59:59 UTC  2027-03-01 22:00:01 UTC  unknown (recorder off)    0:00:00 to 1:29:02
        2.1    2027-03-01 21:59:59 UTC  2027-03-01 23:29:01 UTC  unknown (no duty given)   0:01:00
        2.2    2027-03-01 22:00:59 UTC  2027-03-01 23:30:01 UTC  driving                   1:30:00
        2.3    2027-03-01 23:30:59 UTC  2027-03-02 01:00:01 UTC  unknown (recorder off)    0:00:00 to 1:29:02
        3.1    2027-03-02 00:59:59 UTC  2027-03-02 01:00:01 UTC  unknown (no duty given)   0:01:00
        3.2    2027-03-02 01:00:59 UTC  2027-03-02 01:01:01 UTC  rest                      1:59:00
        3.3    2027-03-02 02:59:59 UTC  2027-03-02 03:00:01 UTC  unknown (end of the log)

        """,
    }
  })
}

test "drift is allowed for by default, and rounded outward" {
  with_night(() => {
    row = run_command("timeline log").stdout.lines()[2].words().list().join(" ")
    expect row == "1.2 2027-03-01 18:00:58 UTC 2027-03-01 18:01:02 UTC driving 2:58:58 to 2:59:02"
  })
}

test "damage, a missing startup and contradicted readings are each reported" {
  with_night(() => {
    damage_startup(1, saved => saved.replace("driving", "rest"))
    remove_file("log/000002.log")
    write_startup(4, [(0s, :start("d")), (1m, clock("2007-07-17T03:00:00Z"))])
    shown = run_command("timeline log")
    expect shown.exit_code == 3 and shown.stdout.count("entries lost") == 2
    expect shown.stderr.lines() == [
      "dutylog: 000001.log has damaged or missing entries",
      "dutylog: startup 2 is missing",
      "dutylog: clock reading 4.2 is set aside, since another contradicts it",
    ]
  })
}

test "a wrong folder or zone is an error" {
  with_night(() => {
    write_file("other/notes.txt", "")
    expect run_command("timeline other")
      == CommandResult { exit_code: 1, stderr: "dutylog: there are no entries in other\n" }
    expect run_command("timeline missing").exit_code == 1
    expect run_command("timeline log --zone Mars/Olympus").exit_code == 2
  })
}

test "driving that may have crossed midnight is a range on both days" {
  with_night(() => {
    expect run_command("report log --drift 0") == CommandResult {
      stdout: """
        day         driving             rest     unknown
        2027-03-01  3:28:59 to 4:29:00  1:00:00  18:31:00 to 19:31:01
        2027-03-02  0:00:00 to 1:00:01  1:59:00  21:00:59 to 22:01:00

        Unknown time isn't rest, and may hold more driving.

        """,
    }
  })
}

fn report(options: Str = "") -> CommandResult { run_command("report log --drift 0 {options}") }

// Returns the amount in the note below the report, if it has that note.
fn undated_driving(shown: CommandResult) -> Text? {
  note = "Driving that no clock reading can date, and that may fall on other days: "
  "{try (try shown.stdout.lines().last()).strip_prefix(note)}"
}

fn expect_report(options: Str, rows: [List<Text>], undated: Text? = none) {
  shown = report(options)
  expect rows_of(shown) == rows and undated_driving(shown) == undated
}

test "the office can choose the days, even outside the log" {
  with_night(() => {
    both = rows_of(report())
    expect_report("--from 2027-03-02", both[1..])
    expect_report("--to 2027-03-01", both[..1])
    expect_report("--to 2020-01-01", [["2020-01-01", "0:00:00", "0:00:00", "24:00:00"]])
    expect_report("--from 9999-12-31", [["9999-12-31", "0:00:00", "0:00:00", "24:00:00"]])
    expect run_command("report log --from 2027-03-02 --to 2027-03-01").exit_code == 2
  })
}

test "driving with no date is reported, and gets its date when a reading arrives" {
  with_office(() => {
    morning: List<(Duration, Event)> = [
      (0s, :start("a")),
      (0s, :duty(:driving)),
      (2h, :duty(:rest)),
    ]
    write_startup(1, morning)
    expect_report("", [], undated: "2:00:00")

    write_startup(1, morning + [(3h, clock("2027-03-01T12:00:00Z"))])
    expect_report("", [["2027-03-01", "2:00:00", "1:00:00", "21:00:00"]])
  })
}

test "driving in a last boot with no reading may be on any later day, and is in the note" {
  with_night(() => {
    write_startup(4, [(0s, :start("d")), (0s, :duty(:driving)), (2h, :alive)])
    expect undated_driving(report()) == "2:00:00"
    expect_report(
      "--from 2030-01-01",
      [["2030-01-01", "0:00:00 to 2:00:00", "0:00:00", "22:00:00 to 24:00:00"]],
      undated: "2:00:00",
    )
  })
}

test "so may driving in a first boot with no reading, on any earlier day" {
  with_office(() => {
    write_startup(1, [(0s, :start("a")), (0s, :duty(:driving)), (2h, :alive)])
    write_startup(2, [(0s, :start("b")), (0s, clock("2027-03-01T12:00:00Z"))])
    expect_report(
      "",
      [["2027-03-01", "0:00:00 to 2:00:00", "0:00:00", "22:00:00 to 24:00:00"]],
      undated: "2:00:00",
    )
  })
}

test "the report lists every day that a stretch could reach" {
  with_office(() => {
    write_startup(1, [
      (0s, :start("a")),
      (0s, :duty(:driving)),
      (24h, clock("2027-03-02T00:00:00Z")),
    ])
    expect rows_of(report()).map(row => row[0]) == ["2027-02-28", "2027-03-01", "2027-03-02"]
    expect undated_driving(report()) is none

    write_startup(1, [
      (0s, :start("a")),
      (0s, :duty(:driving)),
      (1h, clock("2027-03-01T23:59:59.5Z")),
    ])
    expect rows_of(report()).map(row => row[0]) == ["2027-03-01", "2027-03-02"]
    expect undated_driving(report()) is none
  })
}

test "both commands allow for all the drift that the office gives" {
  with_office(() => {
    write_startup(1, [(0s, :start("a")), (0s, :duty(:driving)), (10h, :stop)])
    command = each("timeline", "report")
    expect run_command("{command} log --drift 100000").stdout.contains("9:00:00 to 11:00:00")
    expect run_command("{command} log --drift 100001").exit_code == 2
  })
}

test "a run of missing startups is one warning" {
  with_night(() => {
    write_startup(7, [(0s, :start("g"))])
    shown = run_command("report log")
    expect shown.exit_code == 3 and shown.stderr == "dutylog: startups 4 to 6 are missing\n"
  })
}

test "a file that has lost all of its bytes is reported" {
  with_night(() => {
    write_file("log/000002.log", "")
    shown = run_command("report log")
    expect shown.exit_code == 3
    expect shown.stderr == "dutylog: 000002.log has damaged or missing entries\n"
  })
}

// The receiver is 1,024 weeks behind for the first boot of 2027-03-01, and right for the second.
fn with_rollover(scene: fn()) {
  with_office(() => {
    write_startup(1, [
      (20s, :start("b1")),
      (1m, clock("2007-07-16T06:00:00Z", 0s)),
      (1m, :duty(:driving)),
      (541m, :duty(:rest)),
    ])
    write_startup(2, [
      (20s, :start("b2")),
      (1m, clock("2027-03-01T18:00:00Z", 0s)),
      (1m, :duty(:rest)),
      (61m, :stop),
    ])
    scene()
  })
}

test "the office is warned when a boot's driving is dated years before the next boot" {
  with_rollover(() => {
    expect run_command("report log --from 2027-03-01 --to 2027-03-01 --drift 0") == CommandResult {
      exit_code: 3,
      stdout: """
        day         driving  rest     unknown
        2027-03-01  0:00:00  1:00:00  23:00:00

        Unknown time isn't rest, and may hold more driving.

        """,
      stderr: "dutylog: clock readings 1.2 and 2.2 are over 366 days apart, so one may be wrong\n",
    }
  })
}

test "readings are too far apart by a millisecond over 366 days, between their nearest times" {
  with_office(() => {
    (second, exit_code) = each(("2028-03-01T06:00:02Z", 0), ("2028-03-01T06:00:02.001Z", 3))
    write_startup(1, [(0s, :start("a")), (1m, clock("2027-03-01T06:00:00Z"))])
    write_startup(2, [(0s, :start("b")), (1m, clock(second))])
    expect run_command("{each("timeline", "report")} log").exit_code == exit_code
  })
}

test "each leap between readings in use is warned of, and an outvoted one doesn't bridge it" {
  with_office(() => {
    write_startup(1, [
      (0s, :start("a")),
      (1h, clock("2027-03-01T06:00:00Z")),
      (2h, clock("2027-03-01T07:00:00Z")),
      (3h, clock("2027-12-01T00:00:00Z")),
    ])
    write_startup(2, [(0s, :start("b")), (1m, clock("2028-09-01T00:00:00Z"))])
    write_startup(3, [(0s, :start("c")), (1m, clock("2029-06-01T00:00:00Z"))])
    write_startup(4, [(0s, :start("d")), (1m, clock("2049-01-01T00:00:00Z"))])
    expect run_command("timeline log").stderr.lines() == [
      "dutylog: clock reading 1.4 is set aside, since another contradicts it",
      "dutylog: clock readings 1.3 and 2.2 are over 366 days apart, so one may be wrong",
      "dutylog: clock readings 3.2 and 4.2 are over 366 days apart, so one may be wrong",
    ]
  })
}

test "the office can then rule out the wrong years, and the driving comes back" {
  with_rollover(() => {
    command = "report log --from 2027-03-01 --to 2027-03-01 --drift 0 --trust-from 2027-01-01"
    expect run_command(command) == CommandResult {
      exit_code: 3,
      stdout: """
        day         driving             rest     unknown
        2027-03-01  0:00:00 to 9:00:00  1:00:00  14:00:00 to 23:00:00

        Unknown time isn't rest, and may hold more driving.
        Driving that no clock reading can date, and that may fall on other days: 9:00:00

        """,
      stderr: "dutylog: 1 clock reading outside the trusted days is set aside: 1.2\n",
    }
  })
}

test "readings outside the trusted days can't outvote one inside them" {
  with_office(() => {
    write_startup(1, [
      (20s, :start("b1")),
      (1m, clock("2027-03-01T06:00:00Z")),
      (1m, :duty(:driving)),
      (61m, clock("2046-10-15T07:00:00Z")),
      (121m, clock("2046-10-15T08:00:00Z")),
      (181m, clock("2046-10-15T09:00:00Z")),
      (241m, :duty(:rest)),
      (301m, :stop),
    ])
    expect run_command("timeline log --drift 0 --trust-to 2027-12-31") == CommandResult {
      exit_code: 3,
      stdout: """
        entry  began at the earliest    at the latest            status                    lasted
        1.1    2027-03-01 05:59:19 UTC  2027-03-01 05:59:21 UTC  unknown (no duty given)   0:00:40
        1.3    2027-03-01 05:59:59 UTC  2027-03-01 06:00:01 UTC  driving                   4:00:00
        1.7    2027-03-01 09:59:59 UTC  2027-03-01 10:00:01 UTC  rest                      1:00:00
        1.8    2027-03-01 10:59:59 UTC  2027-03-01 11:00:01 UTC  unknown (end of the log)

        """,
      stderr: "dutylog: 3 clock readings outside the trusted days are set aside: 1.4 to 1.6\n",
    }
  })
}

test "a reading that touches the trusted days is kept whole, and 366 days get no warning" {
  with_office(() => {
    install_chicago_zone()
    write_startup(1, [
      (20s, :start("b1")),
      (1m, clock("2027-03-01T05:59:00Z", 1m)),
      (1m, :duty(:driving)),
      (61m, :stop),
    ])
    write_startup(2, [
      (20s, :start("b2")),
      (1m, clock("2028-03-01T06:01:00Z", 1m)),
      (1m, :duty(:rest)),
      (61m, :stop),
    ])
    days = "--zone America/Chicago --trust-from 2027-03-01 --trust-to 2028-03-01"
    expect run_command("timeline log --drift 0 {days}") == CommandResult {
      stdout: """
        entry  began at the earliest    at the latest            status                    lasted
        1.1    2027-02-28 23:57:20 CST  2027-02-28 23:59:20 CST  unknown (no duty given)   0:00:40
        1.3    2027-02-28 23:58:00 CST  2027-03-01 00:00:00 CST  driving                   1:00:00
        1.4    2027-03-01 00:58:00 CST  2027-03-01 01:00:00 CST  unknown (recorder off)    8782:59:20 to 8783:03:20
        2.1    2028-02-29 23:59:20 CST  2028-03-01 00:01:20 CST  unknown (no duty given)   0:00:40
        2.3    2028-03-01 00:00:00 CST  2028-03-01 00:02:00 CST  rest                      1:00:00
        2.4    2028-03-01 01:00:00 CST  2028-03-01 01:02:00 CST  unknown (end of the log)

        """,
    }
  })
}

test "the trusted days begin and end at midnight in the office's zone, to the millisecond" {
  with_office(() => {
    install_chicago_zone()
    (now, exit_code) = each(
      ("2027-02-28T23:59:58.999-06:00", 3),
      ("2027-02-28T23:59:59-06:00", 0),
      ("2027-03-02T00:00:00.999-06:00", 0),
      ("2027-03-02T00:00:01-06:00", 3),
    )
    write_startup(1, [(0s, :start("a")), (1m, clock(now))])
    days = "--zone America/Chicago --trust-from 2027-03-01 --trust-to 2027-03-01"
    expect run_command("{each("timeline", "report")} log {days}").exit_code == exit_code
  })
}

test "the whole calendar can be trusted" {
  with_night(() => {
    expect run_command("report log --trust-from 0001-01-01 --trust-to 9999-12-31")
      == run_command("report log")
  })
}

test "a wrong command line names the options at fault" {
  with_night(() => {
    (options, complaint) = each(
      ("--trust-from 2027-03-02 --trust-to 2027-03-01", "--trust-from is after --trust-to"),
      ("--trust-from 2027-02-29", "--trust-from"),
      ("--trust-to soon", "--trust-to"),
      ("--lapse 0s", "--lapse"),
      ("--lapse -5m", "--lapse"),
      ("--lapse 5", "--lapse"),
    )
    shown = run_command("{each("timeline", "report", "shifts")} log {options}")
    expect shown.exit_code == 2 and shown.stdout == ""
    expect shown.stderr.lines()[0].contains(complaint)
  })
}

// The dashboard goes quiet once in a rest, and again while driving.
fn with_quiet_dashboard(scene: fn()) {
  with_office(() => {
    write_startup(1, [
      (20s, :start("b1")),
      (1m, clock("2027-03-01T06:00:00Z", 0s)),
      (1m, :duty(:rest)),
      (5m, :duty(:rest)),
      (10m, :alive),
      (10m + 10s, :alive),
      (66m + 40s, clock("2027-03-01T07:05:40Z", 0s)),
      (490m, :alive),
      (490m, :duty(:driving)),
      (494m + 50s, :alive),
      (495m + 1s, :alive),
      (500m, :alive),
      (560m, :resume),
      (570m, :duty(:rest)),
      (571m, :stop),
    ])
    scene()
  })
}

test "a duty that isn't repeated lapses, and counts again once it is" {
  with_quiet_dashboard(() => {
    expect run_command("timeline log --drift 0 --lapse 5m") == CommandResult {
      stdout: """
        entry  began at the earliest    at the latest            status                       lasted
        1.1    2027-03-01 05:59:20 UTC  2027-03-01 05:59:20 UTC  unknown (no duty given)      0:00:40
        1.3    2027-03-01 06:00:00 UTC  2027-03-01 06:00:00 UTC  rest                         0:09:00
        1.5    2027-03-01 06:09:00 UTC  2027-03-01 06:09:00 UTC  unknown (duty not repeated)  8:00:00
        1.9    2027-03-01 14:09:00 UTC  2027-03-01 14:09:00 UTC  driving                      0:04:50
        1.10   2027-03-01 14:13:50 UTC  2027-03-01 14:13:50 UTC  unknown (duty not repeated)  0:05:10
        1.12   2027-03-01 14:19:00 UTC  2027-03-01 14:19:00 UTC  unknown (recorder off)       0:59:58 to 1:00:02
        1.13   2027-03-01 15:18:58 UTC  2027-03-01 15:19:02 UTC  unknown (no duty given)      0:10:00
        1.14   2027-03-01 15:28:58 UTC  2027-03-01 15:29:02 UTC  rest                         0:01:00
        1.15   2027-03-01 15:29:58 UTC  2027-03-01 15:30:02 UTC  unknown (end of the log)

        """,
    }
  })
}

test "lapsed time is unknown in the report" {
  with_quiet_dashboard(() => {
    expect run_command("report log --drift 0 --lapse 5m") == CommandResult {
      stdout: """
        day         driving  rest     unknown
        2027-03-01  0:04:50  0:10:00  23:45:10

        Unknown time isn't rest, and may hold more driving.

        """,
    }
  })
}

test "a lapse is exact, whatever the drift, and a late repeat doesn't count backward" {
  with_office(() => {
    write_startup(1, [(1m, :duty(:rest)), (6m, each(Event.alive, Event.duty(:rest)))])
    (lapse, has_lapsed) = each(("5m", false), ("299999ms", true), ("299999999us", true))
    shown = run_command("timeline log --drift {each(0, 100_000)} --lapse {lapse}").stdout
    expect shown.contains("duty not repeated") == has_lapsed
    expect shown.contains("rest") != has_lapsed
  })
}

test "wrong limits are named, and a break may be as long as the long rest" {
  with_night(() => {
    (options, complaint) = each(
      ("--break 11h", "--break is longer than --long-rest"),
      ("--long-rest 29m", "--break is longer than --long-rest"),
      ("--max-driving 0s", "--max-driving: has to be more than zero"),
      ("--long-rest 0s", "--long-rest: has to be more than zero"),
      ("--break-after 0s", "--break-after: has to be more than zero"),
      ("--break 0s", "--break: has to be more than zero"),
      ("--max-span 0s", "--max-span: has to be more than zero"),
      ("--max-span -1s", "--max-span has to be a length of time"),
      ("--max-span 14", "--max-span has to be a length of time"),
      ("--from 2027-03-02 --to 2027-03-01", "--from is after --to"),
    )
    shown = run_command("shifts log {options}")
    expect shown.exit_code == 2 and shown.stdout == ""
    expect shown.stderr.lines()[0].contains(complaint)
    expect run_command("shifts log --break 10h").exit_code == 0
  })
}

test "no other command takes --ready" {
  with_night(() => {
    command = each("report", "timeline", "record", "drive", "rest")
    shown = run_command("{command} log --ready")
    expect shown.exit_code == 2 and shown.stdout == "" and shown.stderr.contains("--ready")
  })
}

const one_am = "2027-03-01T01:00:00Z"

fn outvoted_warning(label: Str) -> Text {
  "dutylog: clock reading {label} is set aside, since another contradicts it\n"
}

test "the wrong first readings of many startups can't join up to outvote the right ones" {
  with_office(() => {
    (days, right_readings) = each((5, 2), (60, 10))
    error = each(24h * 100, -24h * 7 * 1024)
    var rows = "day         driving  rest     unknown\n", warnings = ""
    for day in 0..days {
      var events: List<(Duration, Event)> = [
        (0s, :start("b{day}")),
        (0s, clock(one_am, 0s, after: 24h * day + error)),
        (0s, :duty(:driving)),
        (9h, :duty(:rest)),
        (10h, :alive),
      ]
      for n in 1..=right_readings {
        events.push((1h * n, clock(one_am, 0s, after: 24h * day + 1h * n)))
      }

      write_startup(day + 1, events.sorted_by(event => event.0))
      date = time.date((time.parse(one_am) else panic("not a time")) + 24h * day)
      rows.add("{date}  9:00:00  1:00:00  14:00:00\n")
      warnings.add(outvoted_warning("{day + 1}.2"))
    }

    expect run_command("report log --drift 0") == CommandResult {
      exit_code: 3,
      stdout: "{rows}\nUnknown time isn't rest, and may hold more driving.\n",
      stderr: warnings,
    }
  })
}

test "a reading that loses within its own startup can still stand" {
  with_office(() => {
    write_startup(1, [
      (0s, :start("b1")),
      (0s, clock(one_am, 0s)),
      (0s, :duty(:driving)),
      (1h, clock(one_am, 0s, after: 1h)),
      (2h, clock(one_am, 0s, after: 2h)),
      (9h, :duty(:rest)),
      (10h, :alive),
    ])
    write_startup(2, [
      (0s, :start("b2")),
      (0s, clock("2027-01-31T01:00:00Z", 0s)),
      (0s, :duty(:driving)),
      (1h, clock("2027-01-31T02:00:00Z", 0s)),
      (2h, clock(one_am, 0s, after: 26h)),
      (8h, :duty(:rest)),
      (10h, :alive),
    ])
    expect run_command("report log --drift 0") == CommandResult {
      exit_code: 3,
      stdout: """
        day         driving  rest     unknown
        2027-03-01  9:00:00  1:00:00  14:00:00
        2027-03-02  8:00:00  2:00:00  14:00:00

        Unknown time isn't rest, and may hold more driving.

        """,
      stderr: outvoted_warning("2.2") + outvoted_warning("2.4"),
    }
  })
}

// Writes one startup from 08:00, with a true reading at each interval up to its last event.
fn write_with_readings(events: [(Duration, Event)], interval: Duration) {
  var all: List<(Duration, Event)> = [(0s, :start("b1"))]
  all.extend(events)
  for ms in 0..=events[events.size - 1].0.ms() by interval.ms() {
    all.push((1ms * ms, clock("2027-03-01T08:00:00.5Z", after: 1ms * ms)))
  }

  write_startup(1, all.sorted_by(event => event.0))
}

test "a reading each second hides no excess, and cuts no rest short" {
  with_office(() => {
    write_with_readings([(0s, :duty(:driving)), (20_010ms, :duty(:rest)), (40_020ms, :alive)], 1s)
    limits = "--max-driving 20s --long-rest 20s --break 10s"
    expect run_command("shifts log --ready {limits}") == CommandResult {
      stdout: """
        entry  began at the earliest    ended at the latest      driving             unknown  hours  break   span
        1.1    2027-03-01 07:59:59 UTC  2027-03-01 08:00:22 UTC  0:00:20 to 0:00:21  0:00:00  over   unsure  unsure

        Unknown time isn't rest, and may hold more driving.
        Over on hours from 1.2 to 1.24: 0:00:20 or more
        Ready: rested 0:00:20.

        """,
    }
  })
}

test "thirty drives of 22:01 are over, whether readings come each minute or each second" {
  with_office(() => {
    var events = List<(Duration, Event)>()
    for n in 0..30 {
      events.append([(1621s * n, :duty(:driving)), (1621s * n + 1321s, :duty(:rest))])
    }

    write_with_readings(events, each(1m, 1s))
    expect run_command("shifts log").stdout.contains("  11:00:26 to 11:00:34  0:00:00  over  ")
  })
}
