// Which shifts `shifts` lists, and its verdicts on them.
import server/scenarios { CommandResult, run_command }
import ./helpers { clock, install_chicago_zone, rows_of, with_night, with_office, write_startup }

with scenarios

// The second shift has twelve hours of driving over midnight, and the third is at every limit.
fn with_three_days(scene: fn()) {
  with_office(() => {
    write_startup(1, [
      (20s, :start("b1")),
      (20s, clock("2027-03-01T08:00:00Z", 0s)),
      (20s, :duty(:rest)),
      (20s + 10h, :duty(:driving)),
      (20s + 16h, :duty(:rest)),
      (20s + 16.5h, :duty(:driving)),
      (20s + 22.5h, :duty(:rest)),
      (20s + 32.5h, :duty(:driving)),
      (20s + 40.5h, :duty(:rest)),
      (20s + 43.5h, :duty(:driving)),
      (20s + 46.5h, :duty(:rest)),
      (20s + 56.5h, :duty(:driving)),
      (20s + 58.5h, :alive),
    ])
    scene()
  })
}

// Returns the first entry of each shift that's listed.
fn listed_shifts(options: Str) -> Text {
  rows_of(run_command("shifts log {options}")).map(row => row[0]).join(" ")
}

test "a rest ends a shift only if it surely lasted as long as --long-rest" {
  with_three_days(() => {
    expect listed_shifts("--drift 0") == "1.1 1.4 1.8 1.12"
    expect listed_shifts("--drift 1") == "1.1"
    expect listed_shifts("--drift 0 --long-rest 10h1us") == "1.1"
    expect listed_shifts("--drift 0 --long-rest 3h") == "1.1 1.4 1.8 1.10 1.12"
  })
}

test "a rest that has lapsed doesn't end a shift" {
  with_office(() => {
    write_startup(1, [
      (20s, :start("b1")),
      (20s, clock("2007-07-16T00:00:00Z", 0s)),
      (20s, clock("2027-03-01T00:00:00Z", 0s)),
      (20s, :duty(:rest)),
      (20s + 5h, :duty(:rest)),
      (20s + 10h, :duty(:driving)),
      (20s + 14h, :duty(:rest)),
      (20s + 19h, :alive),
      (20s + 25h, :duty(:driving)),
      (20s + 28h, :duty(:rest)),
      (20s + 33h, :duty(:rest)),
      (20s + 38h, :alive),
    ])
    expect run_command("shifts log --drift 0 --lapse 5h --trust-from 2027-01-01") == CommandResult {
      exit_code: 3,
      stdout: """
        entry  began at the earliest    ended at the latest      driving  unknown  hours   break   span
        1.1    2027-03-01 00:00:00 UTC  2027-03-01 00:00:00 UTC  0:00:00  0:00:00  unsure  unsure  unsure
        1.6    2027-03-01 10:00:00 UTC  2027-03-02 04:00:00 UTC  7:00:00  6:00:00  unsure  unsure  unsure

        Unknown time isn't rest, and may hold more driving.

        """,
      stderr: "dutylog: 1 clock reading outside the trusted days is set aside: 1.2\n",
    }
  })
}

test "a shift is listed if it may reach the days asked for, to the millisecond" {
  with_office(() => {
    install_chicago_zone()
    (began, days, listed) = each(
      ("2027-03-01T22:59:58.999-06:00", "--from 2027-03-02", ""),
      ("2027-03-01T22:59:59-06:00", "--from 2027-03-02", "1.1"),
      ("2027-03-02T00:00:00.999-06:00", "--to 2027-03-01", "1.1"),
      ("2027-03-02T00:00:01-06:00", "--to 2027-03-01", ""),
    )
    write_startup(1, [(0s, :start("a")), (0s, clock(began)), (1h, :alive)])
    expect listed_shifts("--drift 0 --zone America/Chicago {days}") == listed
  })
}

test "a shift that lacks one bound is only left out of the days by its other bound" {
  with_office(() => {
    write_startup(1, [(0s, :start("a"))])
    write_startup(2, [(0s, :start("b")), (0s, :duty(:rest)), (11h, clock("2027-03-01T12:00:00Z"))])
    write_startup(3, [(0s, :start("c"))])
    expect listed_shifts("--to 2020-01-01") == "1.1"
    expect listed_shifts("--from 2030-01-01") == "2.3"
  })
}

test "with no shift to list, there's still a heading and the note" {
  with_three_days(() => {
    expect run_command("shifts log --drift 0 --from 2027-03-04") == CommandResult {
      stdout: """
        entry  began at the earliest  ended at the latest  driving  unknown  hours  break  span

        Unknown time isn't rest, and may hold more driving.

        """,
    }
  })
}

test "a shift's totals add up each stretch's own range" {
  with_night(() => {
    expect run_command("shifts log --drift 0").stdout
      .lines()[1]
      .starts_with(
        "1.1    2027-03-01 17:59:59 UTC  2027-03-02 03:00:01 UTC  4:29:00  0:03:00 to 3:01:04"
      )
  })
}

test "twelve hours over midnight are over, and exactly the limit is within" {
  with_three_days(() => {
    expect run_command("shifts log --drift 0") == CommandResult {
      stdout: """
        entry  began at the earliest    ended at the latest      driving   unknown  hours          break          span
        1.1    2027-03-01 08:00:00 UTC  2027-03-01 08:00:00 UTC  0:00:00   0:00:00  unsure         unsure         unsure
        1.4    2027-03-01 18:00:00 UTC  2027-03-02 06:30:00 UTC  12:00:00  0:00:00  over           within         within
        1.8    2027-03-02 16:30:00 UTC  2027-03-03 06:30:00 UTC  11:00:00  0:00:00  within         within         within
        1.12   2027-03-03 16:30:00 UTC  2027-03-03 18:30:00 UTC  2:00:00   0:00:00  within so far  within so far  within so far

        Unknown time isn't rest, and may hold more driving.
        Over on hours from 1.4 to 1.7: 12:00:00 or more

        """,
    }
  })
}

test "the office can set each limit, and a listed shift is judged whole" {
  with_three_days(() => {
    install_chicago_zone()
    days = "--zone America/Chicago --from 2027-03-03 --to 2027-03-03"
    limits = "--max-driving 9h --long-rest 9h --break-after 4h30m --break 45m --max-span 13h"
    expect run_command("shifts log --drift 0 {days} {limits}") == CommandResult {
      stdout: """
        entry  began at the earliest    ended at the latest      driving   unknown  hours          break          span
        1.8    2027-03-02 10:30:00 CST  2027-03-03 00:30:00 CST  11:00:00  0:00:00  over           over           over
        1.12   2027-03-03 10:30:00 CST  2027-03-03 12:30:00 CST  2:00:00   0:00:00  within so far  within so far  within so far

        Unknown time isn't rest, and may hold more driving.
        Over on hours from 1.8 to 1.11: 11:00:00 or more
        Over on break from 1.8 to 1.9: 8:00:00 or more
        Over on span from 1.8 to 1.11: 14:00:00 or more

        """,
    }
  })
}

test "each column has its own limit and pause, and the defaults are exact" {
  with_office(() => {
    (first, rest, second, options, verdicts) = each(
      (8h, 3h, 3h + 1ms, "", "over within over"),
      (8h, 3h + 1ms, 3h, "", "within within over"),
      (8h + 1ms, 30m, 1h, "", "within over within"),
      (8h, 30m - 1ms, 1h, "", "within over within"),
      (8h, 44m, 1h, "--break 45m", "within over within"),
      (8h, 15m, 1h, "--break 15m", "within within within"),
      (6h, 11h, 6h, "--long-rest 12h", "over within over"),
    )
    write_startup(1, [
      (0s, :duty(:rest)),
      (12h, :duty(:driving)),
      (12h + first, :duty(:rest)),
      (12h + first + rest, :duty(:driving)),
      (12h + first + rest + second, :duty(:rest)),
      (48h, :stop),
    ])
    row = run_command("shifts log --drift 0 {options}").stdout.lines()[1].words().list()
    expect row.last_items(3).join(" ") == verdicts
  })
}

test "a night with the recorder off may have been a pause, but doesn't end a shift" {
  with_office(() => {
    write_startup(1, [
      (20s, :start("b1")),
      (20s, clock("2027-03-01T06:00:00Z", 0s)),
      (20s, :duty(:driving)),
      (20s + 2h, :duty(:rest)),
      (20s + 12h, :duty(:driving)),
      (20s + 19h, :alive),
    ])
    write_startup(2, [
      (20s, :start("b2")),
      (20s, clock("2027-03-02T13:00:00Z", 0s)),
      (20s, :duty(:driving)),
      (20s + 7h, :duty(:rest)),
      (20s + 17h, :duty(:driving)),
      (20s + 26h, :alive),
    ])
    write_startup(3, [
      (20s, :start("b3")),
      (20s, clock("2027-03-04T03:00:00Z", 0s)),
      (20s, :duty(:driving)),
      (20s + 8h + 1m, :duty(:rest)),
      (20s + 12h + 1m, :duty(:driving)),
      (20s + 15h + 1m, :duty(:rest)),
      (20s + 25h + 1m, :alive),
    ])
    expect run_command("shifts log --drift 0") == CommandResult {
      stdout: """
        entry  began at the earliest    ended at the latest      driving   unknown   hours   break   span
        1.1    2027-03-01 06:00:00 UTC  2027-03-01 08:00:00 UTC  2:00:00   0:00:00   unsure  unsure  unsure
        1.5    2027-03-01 18:00:00 UTC  2027-03-02 20:00:00 UTC  14:00:00  12:00:00  unsure  unsure  unsure
        2.5    2027-03-03 06:00:00 UTC  2027-03-04 18:01:00 UTC  20:01:00  12:00:00  over    over    over

        Unknown time isn't rest, and may hold more driving.
        Over on hours from 3.3 to 3.6: 11:01:00 or more
        Over on break from 2.5 to 2.6: 9:00:00 or more
        Over on break from 3.3 to 3.4: 8:01:00 or more
        Over on span from 3.3 to 3.6: 15:01:00 or more

        """,
    }
  })
}

test "a short power cut may have been driving, or the rest of a break" {
  with_office(() => {
    write_startup(1, [
      (20s, :start("b1")),
      (20s, clock("2027-03-01T00:00:00Z", 0s)),
      (20s, :duty(:rest)),
      (20s + 10h, :duty(:driving)),
      (20s + 15h, :alive),
    ])
    write_startup(2, [
      (20s, :start("b2")),
      (20s, clock("2027-03-01T15:10:00Z", 0s)),
      (20s, :duty(:driving)),
      (20s + 5h + 55m, :duty(:rest)),
      (20s + 15h + 55m, :duty(:driving)),
      (20s + 20h + 55m, :duty(:rest)),
      (20s + 21h + 15m, :alive),
    ])
    write_startup(3, [
      (20s, :start("b3")),
      (20s, clock("2027-03-02T12:35:00Z", 0s)),
      (20s, :duty(:driving)),
      (20s + 4h, :duty(:rest)),
      (20s + 14h, :alive),
    ])
    expect run_command("shifts log --drift 0") == CommandResult {
      stdout: """
        entry  began at the earliest    ended at the latest      driving   unknown  hours   break   span
        1.1    2027-03-01 00:00:00 UTC  2027-03-01 00:00:00 UTC  0:00:00   0:00:00  unsure  unsure  unsure
        1.4    2027-03-01 10:00:00 UTC  2027-03-01 21:05:00 UTC  10:55:00  0:10:00  unsure  over    within
        2.5    2027-03-02 07:05:00 UTC  2027-03-02 16:35:00 UTC  9:00:00   0:10:00  within  unsure  within

        Unknown time isn't rest, and may hold more driving.
        Over on break from 1.4 to 2.4: 10:55:00 or more

        """,
    }
  })
}

test "a log with no readings is judged too, and drift leaves a close call unsure" {
  with_office(() => {
    write_startup(1, [
      (20s, :start("b1")),
      (20s, :duty(:rest)),
      (20s + 11h, :duty(:driving)),
      (20s + 17h, :duty(:rest)),
      (20s + 27h, :duty(:driving)),
      (20s + 33h, :duty(:rest)),
      (20s + 44h, :duty(:driving)),
      (20s + 52h, :duty(:rest)),
      (20s + 63h, :duty(:driving)),
      (20s + 72h, :alive),
    ])
    write_startup(2, [(20s, :start("b2")), (20s, :duty(:driving)), (20s + 1h, :alive)])
    expect run_command("shifts log") == CommandResult {
      stdout: """
        entry  began at the earliest  ended at the latest  driving               unknown          hours   break   span
        1.1    unknown                unknown              0:00:00               0:00:00          unsure  unsure  unsure
        1.3    unknown                unknown              11:59:55 to 12:00:05  0:00:00          unsure  within  unsure
        1.7    unknown                unknown              7:59:57 to 8:00:03    0:00:00          within  unsure  within
        1.9    unknown                unknown              9:59:56 to 10:00:04   0:00:17 or more  unsure  over    unsure

        Unknown time isn't rest, and may hold more driving.
        Over on break from 1.9 to 1.10: 8:59:56 or more

        """,
    }
  })
}
