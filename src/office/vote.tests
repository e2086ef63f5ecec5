// The vote among clock readings that contradict each other.
import time
import server/scenarios { CommandResult, run_command }
import ../entries { Event }
import ./helpers { clock, with_office, write_startup }

with scenarios

const one_am = "2027-03-01T01:00:00Z"

fn outvoted_warning(label: Str) -> Text {
  "dutylog: clock reading {label} is set aside, since another contradicts it\n"
}

test "the wrong first readings of many startups can't join up to outvote the right ones" {
  with_office(() => {
    (days, right_readings) = each((5, 2), (60, 10))
    error = each(24h * 100, -24h * 7 * 1024)
    var rows = "day         driving  rest     unknown\n", warnings = ""
    for day in 0..days {
      var events: List<(Duration, Event)> = [
        (0s, :start("b{day}")),
        (0s, clock(one_am, 0s, after: 24h * day + error)),
        (0s, :duty(:driving)),
        (9h, :duty(:rest)),
        (10h, :alive),
      ]
      for n in 1..=right_readings {
        events.push((1h * n, clock(one_am, 0s, after: 24h * day + 1h * n)))
      }

      write_startup(day + 1, events.sorted_by(event => event.0))
      date = time.date((time.parse(one_am) else panic("not a time")) + 24h * day)
      rows.add("{date}  9:00:00  1:00:00  14:00:00\n")
      warnings.add(outvoted_warning("{day + 1}.2"))
    }

    expect run_command("report log --drift 0") == CommandResult {
      exit_code: 3,
      stdout: "{rows}\nUnknown time isn't rest, and may hold more driving.\n",
      stderr: warnings,
    }
  })
}

test "a reading that loses within its own startup can still stand" {
  with_office(() => {
    write_startup(1, [
      (0s, :start("b1")),
      (0s, clock(one_am, 0s)),
      (0s, :duty(:driving)),
      (1h, clock(one_am, 0s, after: 1h)),
      (2h, clock(one_am, 0s, after: 2h)),
      (9h, :duty(:rest)),
      (10h, :alive),
    ])
    write_startup(2, [
      (0s, :start("b2")),
      (0s, clock("2027-01-31T01:00:00Z", 0s)),
      (0s, :duty(:driving)),
      (1h, clock("2027-01-31T02:00:00Z", 0s)),
      (2h, clock(one_am, 0s, after: 26h)),
      (8h, :duty(:rest)),
      (10h, :alive),
    ])
    expect run_command("report log --drift 0") == CommandResult {
      exit_code: 3,
      stdout: """
        day         driving  rest     unknown
        2027-03-01  9:00:00  1:00:00  14:00:00
        2027-03-02  8:00:00  2:00:00  14:00:00

        Unknown time isn't rest, and may hold more driving.

        """,
      stderr: outvoted_warning("2.2") + outvoted_warning("2.4"),
    }
  })
}

test "a tied vote sets both readings aside, and leaves the driving undated" {
  with_office(() => {
    write_startup(1, [
      (0s, :start("b1")),
      (0s, clock("2027-03-01T06:00:00Z")),
      (0s, :duty(:driving)),
      (2h, :duty(:rest)),
      (3h, clock("2027-03-01T10:00:00Z")),
    ])
    expect run_command("report log --drift 0") == CommandResult {
      exit_code: 3,
      stdout: """
        day  driving  rest  unknown

        Unknown time isn't rest, and may hold more driving.
        Driving that no clock reading can date, and that may fall on other days: 2:00:00

        """,
      stderr: outvoted_warning("1.2") + outvoted_warning("1.5"),
    }
  })
}

test "readings that outrun the drift are outvoted, however close together they are" {
  with_office(() => {
    write_startup(1, [
      (0s, :start("b1")),
      (0s, :duty(:driving)),
      (0s, clock("2027-03-01T08:00:00Z", 0s)),
      (1s, clock("2027-03-01T08:00:01.001Z", 0s)),
      (2s, clock("2027-03-01T08:00:02.002Z", 0s)),
    ])
    expect run_command("timeline log") == CommandResult {
      exit_code: 3,
      stdout: """
        entry  began at the earliest    at the latest            status                    lasted
        1.1    2027-03-01 08:00:00 UTC  2027-03-01 08:00:01 UTC  unknown (no duty given)   0:00:00
        1.2    2027-03-01 08:00:00 UTC  2027-03-01 08:00:01 UTC  driving                   0:00:01 to 0:00:03
        1.5    2027-03-01 08:00:02 UTC  2027-03-01 08:00:03 UTC  unknown (end of the log)

        """,
      stderr: outvoted_warning("1.3") + outvoted_warning("1.5"),
    }
  })
}
