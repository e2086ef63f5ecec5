// What `report` adds up, and which days it lists.
import server/scenarios { CommandResult, run_command }
import ../entries { Event }
import ./helpers { clock, rows_of, with_night, with_office, write_startup }

with scenarios

fn report(options: Str = "") -> CommandResult { run_command("report log --drift 0 {options}") }

// Returns the amount in the note below the report, if it has that note.
fn undated_driving(shown: CommandResult) -> Text? {
  note = "Driving that no clock reading can date, and that may fall on other days: "
  "{try (try shown.stdout.lines().last()).strip_prefix(note)}"
}

fn expect_report(options: Str, rows: [List<Text>], undated: Text? = none) {
  shown = report(options)
  expect rows_of(shown) == rows and undated_driving(shown) == undated
}

test "driving that may have crossed midnight is a range on both days" {
  with_night(() => {
    expect run_command("report log --drift 0") == CommandResult {
      stdout: """
        day         driving             rest     unknown
        2027-03-01  3:28:59 to 4:29:00  1:00:00  18:31:00 to 19:31:01
        2027-03-02  0:00:00 to 1:00:01  1:59:00  21:00:59 to 22:01:00

        Unknown time isn't rest, and may hold more driving.

        """,
    }
  })
}

test "the office can choose the days, even outside the log" {
  with_night(() => {
    both = rows_of(report())
    expect_report("--from 2027-03-02", both[1..])
    expect_report("--to 2027-03-01", both[..1])
    expect_report("--to 2020-01-01", [["2020-01-01", "0:00:00", "0:00:00", "24:00:00"]])
    expect_report("--from 9999-12-31", [["9999-12-31", "0:00:00", "0:00:00", "24:00:00"]])
    expect run_command("report log --from 2027-03-02 --to 2027-03-01").exit_code == 2
  })
}

test "the report lists every day that a stretch could reach" {
  with_office(() => {
    write_startup(1, [
      (0s, :start("a")),
      (0s, :duty(:driving)),
      (24h, clock("2027-03-02T00:00:00Z")),
    ])
    expect rows_of(report()).map(row => row[0]) == ["2027-02-28", "2027-03-01", "2027-03-02"]
    expect undated_driving(report()) is none

    write_startup(1, [
      (0s, :start("a")),
      (0s, :duty(:driving)),
      (1h, clock("2027-03-01T23:59:59.5Z")),
    ])
    expect rows_of(report()).map(row => row[0]) == ["2027-03-01", "2027-03-02"]
    expect undated_driving(report()) is none
  })
}

test "driving with no date is reported, and gets its date when a reading arrives" {
  with_office(() => {
    morning: List<(Duration, Event)> = [
      (0s, :start("a")),
      (0s, :duty(:driving)),
      (2h, :duty(:rest)),
    ]
    write_startup(1, morning)
    expect_report("", [], undated: "2:00:00")

    write_startup(1, morning + [(3h, clock("2027-03-01T12:00:00Z"))])
    expect_report("", [["2027-03-01", "2:00:00", "1:00:00", "21:00:00"]])
  })
}

test "driving in a last boot with no reading may be on any later day, and is in the note" {
  with_night(() => {
    write_startup(4, [(0s, :start("d")), (0s, :duty(:driving)), (2h, :alive)])
    expect undated_driving(report()) == "2:00:00"
    expect_report(
      "--from 2030-01-01",
      [["2030-01-01", "0:00:00 to 2:00:00", "0:00:00", "22:00:00 to 24:00:00"]],
      undated: "2:00:00",
    )
  })
}

test "driving in a first boot with no reading may be on any earlier day, and is in the note" {
  with_office(() => {
    write_startup(1, [(0s, :start("a")), (0s, :duty(:driving)), (2h, :alive)])
    write_startup(2, [(0s, :start("b")), (0s, clock("2027-03-01T12:00:00Z"))])
    expect_report(
      "",
      [["2027-03-01", "0:00:00 to 2:00:00", "0:00:00", "22:00:00 to 24:00:00"]],
      undated: "2:00:00",
    )
  })
}
