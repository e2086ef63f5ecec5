// What `report` adds up, and which days it lists.
import server/scenarios { CommandResult, run_command, write_file }
import ../entries { Event }
import ../zones
import ./helpers { clock, rows_of, with_night, with_office, write_startup }

with scenarios

test "a boot with no reading is shared between the days that its neighbors allow" {
  with_office(() => {
    write_startup(1, [
      (0s, :start("b1")),
      (0s, clock("2027-03-01T20:00:00Z", 0s)),
      (0s, :duty(:rest)),
      (1h, :alive),
    ])
    write_startup(2, [(0s, :start("b2")), (0s, :duty(:driving)), (4h, :alive)])
    write_startup(3, [
      (0s, :start("b3")),
      (0s, clock("2027-03-02T02:00:00Z", 0s)),
      (0s, :duty(:rest)),
      (1h, :alive),
    ])
    expect run_command("report log --drift 0") == CommandResult {
      stdout: """
        day         driving             rest     unknown
        2027-03-01  2:00:00 to 3:00:00  1:00:00  20:00:00 to 21:00:00
        2027-03-02  1:00:00 to 2:00:00  1:00:00  21:00:00 to 22:00:00

        Unknown time isn't rest, and may hold more driving.

        """,
    }
  })
}

test "the report's day is 23 hours long when the clocks go forward" {
  with_office(() => {
    write_file("/usr/share/zoneinfo/Europe/Berlin", zones.berlin())
    write_startup(1, [
      (0s, :start("b1")),
      (0s, clock("2027-03-27T19:00:00Z", 0s)),
      (0s, :duty(:driving)),
      (3h, :duty(:rest)),
      (14h, :duty(:driving)),
      (20h, :stop),
    ])
    expect run_command("report log --drift 0 --zone Europe/Berlin") == CommandResult {
      stdout: """
        day         driving  rest      unknown
        2027-03-27  3:00:00  1:00:00   20:00:00
        2027-03-28  6:00:00  10:00:00  7:00:00

        Unknown time isn't rest, and may hold more driving.

        """,
    }
  })
}

fn report(options: Str = "") -> CommandResult { run_command("report log --drift 0 {options}") }

// Returns the amount in the note below the report, if it has that note.
fn undated_driving(shown: CommandResult) -> Text? {
  note = "Driving that no clock reading can date, and that may fall on other days: "
  "{try (try shown.stdout.lines().last()).strip_prefix(note)}"
}

fn expect_report(options: Str, rows: [List<Text>], undated: Text? = none) {
  shown = report(options)
  expect rows_of(shown) == rows and undated_driving(shown) == undated
}

test "driving that may have crossed midnight is a range on both days" {
  with_night(() => {
    expect run_command("report log --drift 0") == CommandResult {
      stdout: """
        day         driving             rest     unknown
        2027-03-01  3:28:59 to 4:29:00  1:00:00  18:31:00 to 19:31:01
        2027-03-02  0:00:00 to 1:00:01  1:59:00  21:00:59 to 22:01:00

        Unknown time isn't rest, and may hold more driving.

        """,
    }
  })
}

test "the office can choose the days, even outside the log" {
  with_night(() => {
    both = rows_of(report())
    expect_report("--from 2027-03-02", both[1..])
    expect_report("--to 2027-03-01", both[..1])
    expect_report("--to 2020-01-01", [["2020-01-01", "0:00:00", "0:00:00", "24:00:00"]])
    expect_report("--from 9999-12-31", [["9999-12-31", "0:00:00", "0:00:00", "24:00:00"]])
    expect run_command("report log --from 2027-03-02 --to 2027-03-01").exit_code == 2
  })
}

test "the report lists every day that a stretch could reach" {
  with_office(() => {
    write_startup(1, [
      (0s, :start("a")),
      (0s, :duty(:driving)),
      (24h, clock("2027-03-02T00:00:00Z")),
    ])
    expect rows_of(report()).map(row => row[0]) == ["2027-02-28", "2027-03-01", "2027-03-02"]
    expect undated_driving(report()) is none

    write_startup(1, [
      (0s, :start("a")),
      (0s, :duty(:driving)),
      (1h, clock("2027-03-01T23:59:59.5Z")),
    ])
    expect rows_of(report()).map(row => row[0]) == ["2027-03-01", "2027-03-02"]
    expect undated_driving(report()) is none
  })
}

test "driving with no date is reported, and gets its date when a reading arrives" {
  with_office(() => {
    morning: List<(Duration, Event)> = [
      (0s, :start("a")),
      (0s, :duty(:driving)),
      (2h, :duty(:rest)),
    ]
    write_startup(1, morning)
    expect_report("", [], undated: "2:00:00")

    write_startup(1, morning + [(3h, clock("2027-03-01T12:00:00Z"))])
    expect_report("", [["2027-03-01", "2:00:00", "1:00:00", "21:00:00"]])
  })
}

test "driving in a last boot with no reading may be on any later day, and is in the note" {
  with_night(() => {
    write_startup(4, [(0s, :start("d")), (0s, :duty(:driving)), (2h, :alive)])
    expect undated_driving(report()) == "2:00:00"
    expect_report(
      "--from 2030-01-01",
      [["2030-01-01", "0:00:00 to 2:00:00", "0:00:00", "22:00:00 to 24:00:00"]],
      undated: "2:00:00",
    )
  })
}

test "driving in a first boot with no reading may be on any earlier day, and is in the note" {
  with_office(() => {
    write_startup(1, [(0s, :start("a")), (0s, :duty(:driving)), (2h, :alive)])
    write_startup(2, [(0s, :start("b")), (0s, clock("2027-03-01T12:00:00Z"))])
    expect_report(
      "",
      [["2027-03-01", "0:00:00 to 2:00:00", "0:00:00", "22:00:00 to 24:00:00"]],
      undated: "2:00:00",
    )
  })
}
