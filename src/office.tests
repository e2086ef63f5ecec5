// These tests run the office's commands on logs whose answers were worked out by hand.
import server/scenarios { CommandResult, remove_file, run_command, write_file }
import ./entries { Event }
import ./office/helpers { clock, damage_startup, rows_of, with_night, with_office, write_startup }

with scenarios

test "the timeline places the boot that had no reading between its neighbors" {
  with_night(() => {
    expect run_command("timeline log --drift 0") == CommandResult {
      stdout: """
        entry  began at the earliest    at the latest            status                    lasted
        1.1    2027-03-01 17:59:59 UTC  2027-03-01 18:00:01 UTC  unknown (no duty given)   0:01:00
        1.2    2027-03-01 18:00:59 UTC  2027-03-01 18:01:01 UTC  driving                   2:59:00
        1.4    2027-03-01 20:59:59 UTC  2027-03-01 21:00:01 UTC  rest                      1:00:00
        1.5    2027-03-01 21:59:59 UTC  2027-03-01 22:00:01 UTC  unknown (recorder off)    0:00:00 to 1:29:02
        2.1    2027-03-01 21:59:59 UTC  2027-03-01 23:29:01 UTC  unknown (no duty given)   0:01:00
        2.2    2027-03-01 22:00:59 UTC  2027-03-01 23:30:01 UTC  driving                   1:30:00
        2.3    2027-03-01 23:30:59 UTC  2027-03-02 01:00:01 UTC  unknown (recorder off)    0:00:00 to 1:29:02
        3.1    2027-03-02 00:59:59 UTC  2027-03-02 01:00:01 UTC  unknown (no duty given)   0:01:00
        3.2    2027-03-02 01:00:59 UTC  2027-03-02 01:01:01 UTC  rest                      1:59:00
        3.3    2027-03-02 02:59:59 UTC  2027-03-02 03:00:01 UTC  unknown (end of the log)

        """,
    }
  })
}

test "damage, a missing startup and contradicted readings are each reported" {
  with_night(() => {
    damage_startup(1, saved => saved.replace("driving", "rest"))
    remove_file("log/000002.log")
    write_startup(4, [(0s, :start("d")), (1m, clock("2007-07-17T03:00:00Z"))])
    shown = run_command("timeline log")
    expect shown.exit_code == 3 and shown.stdout.count("entries lost") == 2
    expect shown.stderr.lines() == [
      "dutylog: 000001.log has damaged or missing entries",
      "dutylog: startup 2 is missing",
      "dutylog: clock reading 4.2 is set aside, since another contradicts it",
    ]
  })
}

test "a wrong folder or zone is an error" {
  with_night(() => {
    write_file("other/notes.txt", "")
    expect run_command("timeline other")
      == CommandResult { exit_code: 1, stderr: "dutylog: there are no entries in other\n" }
    expect run_command("timeline missing").exit_code == 1
    expect run_command("timeline log --zone Mars/Olympus").exit_code == 2
  })
}

test "driving that may have crossed midnight is a range on both days" {
  with_night(() => {
    expect run_command("report log --drift 0") == CommandResult {
      stdout: """
        day         driving             rest     unknown
        2027-03-01  3:28:59 to 4:29:00  1:00:00  18:31:00 to 19:31:01
        2027-03-02  0:00:00 to 1:00:01  1:59:00  21:00:59 to 22:01:00

        Unknown time isn't rest, and may hold more driving.

        """,
    }
  })
}

fn report(options: Str = "") -> CommandResult { run_command("report log --drift 0 {options}") }

// Returns the amount in the note below the report, if it has that note.
fn undated_driving(shown: CommandResult) -> Text? {
  note = "Driving that no clock reading can date, and that may fall on other days: "
  "{try (try shown.stdout.lines().last()).strip_prefix(note)}"
}

fn expect_report(options: Str, rows: [List<Text>], undated: Text? = none) {
  shown = report(options)
  expect rows_of(shown) == rows and undated_driving(shown) == undated
}

test "the office can choose the days, even outside the log" {
  with_night(() => {
    both = rows_of(report())
    expect_report("--from 2027-03-02", both[1..])
    expect_report("--to 2027-03-01", both[..1])
    expect_report("--to 2020-01-01", [["2020-01-01", "0:00:00", "0:00:00", "24:00:00"]])
    expect_report("--from 9999-12-31", [["9999-12-31", "0:00:00", "0:00:00", "24:00:00"]])
    expect run_command("report log --from 2027-03-02 --to 2027-03-01").exit_code == 2
  })
}

test "driving with no date is reported, and gets its date when a reading arrives" {
  with_office(() => {
    morning: List<(Duration, Event)> = [
      (0s, :start("a")),
      (0s, :duty(:driving)),
      (2h, :duty(:rest)),
    ]
    write_startup(1, morning)
    expect_report("", [], undated: "2:00:00")

    write_startup(1, morning + [(3h, clock("2027-03-01T12:00:00Z"))])
    expect_report("", [["2027-03-01", "2:00:00", "1:00:00", "21:00:00"]])
  })
}

test "driving in a last boot with no reading may be on any later day, and is in the note" {
  with_night(() => {
    write_startup(4, [(0s, :start("d")), (0s, :duty(:driving)), (2h, :alive)])
    expect undated_driving(report()) == "2:00:00"
    expect_report(
      "--from 2030-01-01",
      [["2030-01-01", "0:00:00 to 2:00:00", "0:00:00", "22:00:00 to 24:00:00"]],
      undated: "2:00:00",
    )
  })
}

test "so may driving in a first boot with no reading, on any earlier day" {
  with_office(() => {
    write_startup(1, [(0s, :start("a")), (0s, :duty(:driving)), (2h, :alive)])
    write_startup(2, [(0s, :start("b")), (0s, clock("2027-03-01T12:00:00Z"))])
    expect_report(
      "",
      [["2027-03-01", "0:00:00 to 2:00:00", "0:00:00", "22:00:00 to 24:00:00"]],
      undated: "2:00:00",
    )
  })
}

test "the report lists every day that a stretch could reach" {
  with_office(() => {
    write_startup(1, [
      (0s, :start("a")),
      (0s, :duty(:driving)),
      (24h, clock("2027-03-02T00:00:00Z")),
    ])
    expect rows_of(report()).map(row => row[0]) == ["2027-02-28", "2027-03-01", "2027-03-02"]
    expect undated_driving(report()) is none

    write_startup(1, [
      (0s, :start("a")),
      (0s, :duty(:driving)),
      (1h, clock("2027-03-01T23:59:59.5Z")),
    ])
    expect rows_of(report()).map(row => row[0]) == ["2027-03-01", "2027-03-02"]
    expect undated_driving(report()) is none
  })
}

test "a run of missing startups is one warning" {
  with_night(() => {
    write_startup(7, [(0s, :start("g"))])
    shown = run_command("report log")
    expect shown.exit_code == 3 and shown.stderr == "dutylog: startups 4 to 6 are missing\n"
  })
}

test "a file that has lost all of its bytes is reported" {
  with_night(() => {
    write_file("log/000002.log", "")
    shown = run_command("report log")
    expect shown.exit_code == 3
    expect shown.stderr == "dutylog: 000002.log has damaged or missing entries\n"
  })
}

test "a wrong command line names the options at fault" {
  with_night(() => {
    (options, complaint) = each(
      ("--trust-from 2027-03-02 --trust-to 2027-03-01", "--trust-from is after --trust-to"),
      ("--trust-from 2027-02-29", "--trust-from"),
      ("--trust-to soon", "--trust-to"),
      ("--lapse 0s", "--lapse"),
      ("--lapse -5m", "--lapse"),
      ("--lapse 5", "--lapse"),
    )
    shown = run_command("{each("timeline", "report", "shifts")} log {options}")
    expect shown.exit_code == 2 and shown.stdout == ""
    expect shown.stderr.lines()[0].contains(complaint)
  })
}

// The dashboard goes quiet once in a rest, and again while driving.
fn with_quiet_dashboard(scene: fn()) {
  with_office(() => {
    write_startup(1, [
      (20s, :start("b1")),
      (1m, clock("2027-03-01T06:00:00Z", 0s)),
      (1m, :duty(:rest)),
      (5m, :duty(:rest)),
      (10m, :alive),
      (10m + 10s, :alive),
      (66m + 40s, clock("2027-03-01T07:05:40Z", 0s)),
      (490m, :alive),
      (490m, :duty(:driving)),
      (494m + 50s, :alive),
      (495m + 1s, :alive),
      (500m, :alive),
      (560m, :resume),
      (570m, :duty(:rest)),
      (571m, :stop),
    ])
    scene()
  })
}

test "a duty that isn't repeated lapses, and counts again once it is" {
  with_quiet_dashboard(() => {
    expect run_command("timeline log --drift 0 --lapse 5m") == CommandResult {
      stdout: """
        entry  began at the earliest    at the latest            status                       lasted
        1.1    2027-03-01 05:59:20 UTC  2027-03-01 05:59:20 UTC  unknown (no duty given)      0:00:40
        1.3    2027-03-01 06:00:00 UTC  2027-03-01 06:00:00 UTC  rest                         0:09:00
        1.5    2027-03-01 06:09:00 UTC  2027-03-01 06:09:00 UTC  unknown (duty not repeated)  8:00:00
        1.9    2027-03-01 14:09:00 UTC  2027-03-01 14:09:00 UTC  driving                      0:04:50
        1.10   2027-03-01 14:13:50 UTC  2027-03-01 14:13:50 UTC  unknown (duty not repeated)  0:05:10
        1.12   2027-03-01 14:19:00 UTC  2027-03-01 14:19:00 UTC  unknown (recorder off)       0:59:58 to 1:00:02
        1.13   2027-03-01 15:18:58 UTC  2027-03-01 15:19:02 UTC  unknown (no duty given)      0:10:00
        1.14   2027-03-01 15:28:58 UTC  2027-03-01 15:29:02 UTC  rest                         0:01:00
        1.15   2027-03-01 15:29:58 UTC  2027-03-01 15:30:02 UTC  unknown (end of the log)

        """,
    }
  })
}

test "lapsed time is unknown in the report" {
  with_quiet_dashboard(() => {
    expect run_command("report log --drift 0 --lapse 5m") == CommandResult {
      stdout: """
        day         driving  rest     unknown
        2027-03-01  0:04:50  0:10:00  23:45:10

        Unknown time isn't rest, and may hold more driving.

        """,
    }
  })
}

test "a lapse is exact, whatever the drift, and a late repeat doesn't count backward" {
  with_office(() => {
    write_startup(1, [(1m, :duty(:rest)), (6m, each(Event.alive, Event.duty(:rest)))])
    (lapse, has_lapsed) = each(("5m", false), ("299999ms", true), ("299999999us", true))
    shown = run_command("timeline log --drift {each(0, 100_000)} --lapse {lapse}").stdout
    expect shown.contains("duty not repeated") == has_lapsed
    expect shown.contains("rest") != has_lapsed
  })
}

test "wrong limits are named, and a break may be as long as the long rest" {
  with_night(() => {
    (options, complaint) = each(
      ("--break 11h", "--break is longer than --long-rest"),
      ("--long-rest 29m", "--break is longer than --long-rest"),
      ("--max-driving 0s", "--max-driving: has to be more than zero"),
      ("--long-rest 0s", "--long-rest: has to be more than zero"),
      ("--break-after 0s", "--break-after: has to be more than zero"),
      ("--break 0s", "--break: has to be more than zero"),
      ("--max-span 0s", "--max-span: has to be more than zero"),
      ("--max-span -1s", "--max-span has to be a length of time"),
      ("--max-span 14", "--max-span has to be a length of time"),
      ("--from 2027-03-02 --to 2027-03-01", "--from is after --to"),
    )
    shown = run_command("shifts log {options}")
    expect shown.exit_code == 2 and shown.stdout == ""
    expect shown.stderr.lines()[0].contains(complaint)
    expect run_command("shifts log --break 10h").exit_code == 0
  })
}

test "no other command takes --ready" {
  with_night(() => {
    command = each("report", "timeline", "record", "drive", "rest")
    shown = run_command("{command} log --ready")
    expect shown.exit_code == 2 and shown.stdout == "" and shown.stderr.contains("--ready")
  })
}
