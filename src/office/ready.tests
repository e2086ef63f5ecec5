// The line that `shifts --ready` adds.
import server/scenarios { CommandResult, run_command, write_file }
import ../entries { Event }
import ./helpers { clock, damage_startup, install_chicago_zone, with_office, write_startup }

with scenarios

fn ready_line(options: Str = "") -> Text {
  shown = run_command("shifts log --ready --drift 0 {options}")
  "{shown.stdout.lines().last() else panic("nothing was printed")}"
}

const rest_from_midnight: List<(Duration, Event)> = [
  (0s, :start("a")),
  (0s, clock("2027-03-01T00:00:00Z", 0s)),
  (0s, :duty(:rest)),
]

test "a short break doesn't count toward the rest after the last driving" {
  with_office(() => {
    write_startup(1, [
      (20s, :start("b1")),
      (20s, clock("2027-03-01T08:00:00Z", 0s)),
      (20s, :duty(:driving)),
      (20s + 4h, :duty(:rest)),
      (20s + 4.5h, :duty(:driving)),
      (20s + 8h, :duty(:rest)),
      (20s + 14h, :alive),
    ])
    expect run_command("shifts log --ready --drift 0") == CommandResult {
      stdout: """
        entry  began at the earliest    ended at the latest      driving  unknown  hours   break   span
        1.1    2027-03-01 08:00:00 UTC  2027-03-01 22:00:00 UTC  7:30:00  0:00:00  unsure  unsure  unsure

        Unknown time isn't rest, and may hold more driving.
        Not ready: rested 6:00:00, with 4:00:00 to go, until 2027-03-02 02:00:00 UTC.

        """,
    }
  })
}

test "exactly the long rest is enough to be ready, and repeating the duty doesn't interrupt it" {
  with_office(() => {
    write_startup(1, [
      (20s, :start("b1")),
      (20s, clock("2027-03-01T08:00:00Z", 0s)),
      (20s, :duty(:driving)),
      (20s + 8h, :duty(:rest)),
      (20s + 12h, :duty(:rest)),
      (20s + 18h, :alive),
    ])
    expect run_command("shifts log --ready --drift 0") == CommandResult {
      stdout: """
        entry  began at the earliest    ended at the latest      driving  unknown  hours   break   span
        1.1    2027-03-01 08:00:00 UTC  2027-03-01 16:00:00 UTC  8:00:00  0:00:00  unsure  unsure  unsure

        Unknown time isn't rest, and may hold more driving.
        Ready: rested 10:00:00.

        """,
    }
  })
}

test "drift can leave a driver a few seconds short of ready" {
  with_office(() => {
    write_startup(1, [
      (20s, :start("b1")),
      (20s, clock("2027-03-01T08:00:00Z")),
      (20s, :duty(:driving)),
      (20s + 5h, :duty(:rest)),
      (20s + 15h, :alive),
    ])
    expect run_command("shifts log --ready") == CommandResult {
      stdout: """
        entry  began at the earliest    ended at the latest      driving             unknown  hours   break   span
        1.1    2027-03-01 07:59:59 UTC  2027-03-01 23:00:07 UTC  4:59:58 to 5:00:02  0:00:00  unsure  unsure  unsure

        Unknown time isn't rest, and may hold more driving.
        Not ready: rested 9:59:56, with 0:00:04 to go, until 2027-03-01 23:00:10 UTC.

        """,
    }
  })
}

test "the ready line is decided before it's rounded, and never in the driver's favor" {
  with_office(() => {
    (rested, long_rest, amounts, until) = each(
      (10h - 1ms, "10h", "9:59:59, with 0:00:01", "10:00:00"),
      (10h, "10h1us", "10:00:00, with 0:00:01", "10:00:01"),
      (1h + 500ms, "10h500ms", "1:00:00, with 9:00:00", "10:00:01"),
      (10h + 499ms, "10h500ms", "10:00:00, with 0:00:01", "10:00:01"),
    )
    write_startup(1, rest_from_midnight + [(rested, :alive)])
    expect ready_line("--long-rest {long_rest}")
      == "Not ready: rested {amounts} to go, until 2027-03-01 {until} UTC."

    write_startup(1, rest_from_midnight + [(10h + 500ms, :alive)])
    expect ready_line("--long-rest {long_rest}") == "Ready: rested 10:00:00."
  })
}

test "with no latest time, there's no telling when the rest will be complete" {
  with_office(() => {
    write_startup(1, [
      (20s, :start("b1")),
      (20s, :duty(:rest)),
      (20s + 11h, :duty(:driving)),
      (20s + 14h, :duty(:rest)),
    ])
    expect run_command("shifts log --ready --drift 0") == CommandResult {
      stdout: """
        entry  began at the earliest  ended at the latest  driving  unknown  hours          break          span
        1.1    unknown                unknown              0:00:00  0:00:00  unsure         unsure         unsure
        1.3    unknown                unknown              3:00:00  0:00:00  within so far  within so far  within so far

        Unknown time isn't rest, and may hold more driving.
        Not ready: rested 0:00:00, with 10:00:00 to go.

        """,
    }
  })
}

test "a driver who has only just set off isn't ready, however long the rest before" {
  with_office(() => {
    write_startup(1, [
      (20s, :start("b1")),
      (20s, clock("2027-03-01T08:00:00Z", 0s)),
      (20s, :duty(:driving)),
      (20s + 5h, :duty(:rest)),
      (20s + 16h, :duty(:driving)),
    ])
    expect run_command("shifts log --ready --drift 0") == CommandResult {
      stdout: """
        entry  began at the earliest    ended at the latest      driving  unknown  hours   break   span
        1.1    2027-03-01 08:00:00 UTC  2027-03-01 13:00:00 UTC  5:00:00  0:00:00  unsure  unsure  unsure

        Unknown time isn't rest, and may hold more driving.
        Not ready: no rest has begun.

        """,
    }
  })
}

test "no rest has begun if driving was given last, even before a power cut, or no duty ever was" {
  with_office(() => {
    has_duties = each(true, false)
    duties = rest_from_midnight + [(11h, :duty(:driving))]
    write_startup(1, if has_duties { duties } else { [(0s, :start("a")), (11h, :alive)] })
    expect ready_line() == "Not ready: no rest has begun."

    write_startup(2, [(0s, :start("b")), (11h, :alive)])
    expect ready_line() == "Not ready: no rest has begun."
  })
}

test "a rest has begun as soon as it's given, and driving of no length starts it afresh" {
  with_office(() => {
    write_startup(1, [(1h, :duty(:rest))])
    expect ready_line() == "Not ready: rested 0:00:00, with 10:00:00 to go."

    write_startup(1, rest_from_midnight + [(11h, :duty(:driving)), (11h, :duty(:rest))])
    expect ready_line()
      == "Not ready: rested 0:00:00, with 10:00:00 to go, until 2027-03-01 21:00:00 UTC."
  })
}

test "a night with the recorder off doesn't make the driver ready" {
  with_office(() => {
    write_startup(1, rest_from_midnight + [(each(1h, 9h, 11h), :stop)])
    morning: List<(Duration, Event)> = [
      (20s, :start("b")),
      (20s, clock("2027-03-01T12:00:00Z", 0s)),
    ]
    write_startup(2, morning)
    expect ready_line() == "Not ready: rest has to be given again."

    write_startup(2, morning + [(20s, :duty(:rest))])
    expect ready_line()
      == "Not ready: rested 0:00:00, with 10:00:00 to go, until 2027-03-01 22:00:00 UTC."

    write_startup(2, morning + [(1m + 20s, :duty(:rest)), (2h + 1m + 20s, :alive)])
    expect ready_line()
      == "Not ready: rested 2:00:00, with 8:00:00 to go, until 2027-03-01 22:01:00 UTC."
  })
}

test "rest is counted afresh after a sleep, a lapse, a lost entry or time with no duty given" {
  with_office(() => {
    // A sleep is only timed to two seconds, and lost entries may hide one.
    (gap, options, until) = each(
      ("sleep", "", "19:00:02"),
      ("loss", "", "19:00:02"),
      ("lapse", "--lapse 8h", "19:00:00"),
      ("no duty", "", "19:00:00"),
    )
    var events =
      rest_from_midnight + [(8h, :alive), (9h, :alive), (9h, :duty(:rest)), (12h, :alive)]
    if gap == "sleep" { events[4].1 = :resume }
    if gap == "no duty" { events[2].1 = :alive }
    write_startup(1, events)
    if gap == "loss" { damage_startup(1, saved => saved.replace(":5,", ":0,")) }

    expect ready_line(options)
      == "Not ready: rested 3:00:00, with 7:00:00 to go, until 2027-03-01 {until} UTC."
  })
}

test "a log that ends in unknown time has no rest to count, however long that time is" {
  with_office(() => {
    write_startup(1, rest_from_midnight + [(1h, :alive), (12h, :alive)])
    expect ready_line("--lapse 1h") == "Not ready: rest has to be given again."

    write_startup(2, [(11h, :start("b"))])
    expect ready_line() == "Not ready: rest has to be given again."

    write_startup(4, [(11h, :start("d"))])
    expect ready_line() == "Not ready: rest has to be given again."
  })
}

test "after a power cut, waiting won't make the driver ready until rest is given again" {
  with_office(() => {
    write_startup(1, [
      (0s, :start("b1")),
      (0s, clock("2027-03-01T00:00:00Z", 0s)),
      (0s, :duty(:driving)),
      (5h, :duty(:rest)),
      (6h, :alive),
    ])
    write_startup(2, [(0s, :start("b2")), (0s, clock("2027-03-01T06:01:00Z", 0s)), (11h, :alive)])
    expect run_command("shifts log --ready --drift 0") == CommandResult {
      stdout: """
        entry  began at the earliest    ended at the latest      driving  unknown   hours   break   span
        1.1    2027-03-01 00:00:00 UTC  2027-03-01 17:01:00 UTC  5:00:00  11:01:00  unsure  unsure  unsure

        Unknown time isn't rest, and may hold more driving.
        Not ready: rest has to be given again.

        """,
    }
  })
}

test "after a lapse, waiting won't make the driver ready until rest is given again" {
  with_office(() => {
    write_startup(1, [
      (0s, :start("b1")),
      (0s, clock("2027-03-01T00:00:00Z", 0s)),
      (0s, :duty(:driving)),
      (4m, :duty(:rest)),
      (8m, :alive),
      (2h, :alive),
    ])
    expect run_command("shifts log --ready --drift 0 --lapse 5m") == CommandResult {
      stdout: """
        entry  began at the earliest    ended at the latest      driving  unknown  hours   break   span
        1.1    2027-03-01 00:00:00 UTC  2027-03-01 02:00:00 UTC  0:04:00  1:52:00  unsure  unsure  unsure

        Unknown time isn't rest, and may hold more driving.
        Not ready: rest has to be given again.

        """,
    }
  })
}

test "a damaged last line or an empty newest file may hide a drive, so the driver isn't ready" {
  with_office(() => {
    rested = rest_from_midnight + [(11h, :alive)]
    if each(true, false) {
      write_startup(1, rested + [(11h, :duty(:driving))])
      damage_startup(1, saved => saved.replace("driving", "drivinG"))
    } else {
      write_startup(1, rested)
      write_file("log/000002.log", "")
    }

    expect run_command("shifts log --ready --drift 0") == CommandResult {
      stdout: """
        entry  began at the earliest    ended at the latest      driving  unknown  hours   break   span
        1.1    2027-03-01 00:00:00 UTC  2027-03-01 00:00:00 UTC  0:00:00  0:00:00  unsure  unsure  unsure

        Unknown time isn't rest, and may hold more driving.
        Not ready: the end of the log can't be read.

        """,
    }
  })
}

test "a torn line in an older file isn't the end of the log" {
  with_office(() => {
    write_startup(1, [
      (0s, :start("b1")),
      (0s, clock("2027-03-01T00:00:00Z", 0s)),
      (0s, :duty(:driving)),
      (5h, :alive),
    ])
    damage_startup(1, saved => saved + `1c2d3e4f {"startup":1,"numb`)
    write_startup(2, [
      (0s, :start("b2")),
      (0s, clock("2027-03-01T06:00:00Z", 0s)),
      (1m, :duty(:rest)),
    ])
    expect run_command("shifts log --ready --drift 0") == CommandResult {
      stdout: """
        entry  began at the earliest    ended at the latest      driving  unknown  hours   break   span
        1.1    2027-03-01 00:00:00 UTC  2027-03-01 06:01:00 UTC  5:00:00  1:01:00  unsure  unsure  unsure

        Unknown time isn't rest, and may hold more driving.
        Not ready: rested 0:00:00, with 10:00:00 to go, until 2027-03-01 16:01:00 UTC.

        """,
    }
  })
}

test "the ready line speaks of the last entry, even a clean stop that lacks its line break" {
  with_office(() => {
    write_startup(1, [
      (0s, :start("b1")),
      (0s, clock("2027-03-01T08:00:00Z", 0s)),
      (0s, :duty(:driving)),
      (5h, :duty(:rest)),
      (6h, :stop),
    ])
    damage_startup(1, saved => saved.trim_end())
    expect run_command("shifts log --ready --drift 0") == CommandResult {
      stdout: """
        entry  began at the earliest    ended at the latest      driving  unknown  hours   break   span
        1.1    2027-03-01 08:00:00 UTC  2027-03-01 14:00:00 UTC  5:00:00  0:00:00  unsure  unsure  unsure

        Unknown time isn't rest, and may hold more driving.
        Not ready: rested 1:00:00, with 9:00:00 to go, until 2027-03-01 23:00:00 UTC.

        """,
    }
  })
}

test "a log with no entries fails, even with --ready" {
  with_office(() => {
    write_file("log/000001.log", each("", "junk\n"))
    expect run_command("shifts log --ready")
      == CommandResult { exit_code: 1, stderr: "dutylog: there are no entries in log\n" }
  })
}

test "the ready line comes last, and follows the zone, the long rest and the trusted days" {
  with_office(() => {
    install_chicago_zone()
    write_startup(1, [
      (20s, :start("b1")),
      (20s, clock("2027-03-01T08:00:00Z", 0s)),
      (20s, :duty(:driving)),
      (20s + 12h, :duty(:rest)),
      (20s + 13h, :alive),
    ])
    write_startup(2, [
      (20s, :start("b2")),
      (20s, clock("2027-03-02T07:00:20Z", 0s)),
      (20s, :duty(:driving)),
      (20s + 2h, :duty(:rest)),
      (20s + 3h, clock("2007-07-17T10:00:20Z", 0s)),
      (20s + 5h, :alive),
    ])
    options = "--zone America/Chicago --long-rest 9h --trust-from 2027-01-01"
    expect run_command("shifts log --ready --drift 0 {options}") == CommandResult {
      exit_code: 3,
      stdout: """
        entry  began at the earliest    ended at the latest      driving   unknown   hours  break  span
        1.1    2027-03-01 02:00:00 CST  2027-03-02 06:00:20 CST  14:00:00  10:00:20  over   over   unsure

        Unknown time isn't rest, and may hold more driving.
        Over on hours from 1.3 to 1.4: 12:00:00 or more
        Over on break from 1.3 to 1.4: 12:00:00 or more
        Not ready: rested 3:00:00, with 6:00:00 to go, until 2027-03-02 12:00:20 CST.

        """,
      stderr: "dutylog: 1 clock reading outside the trusted days is set aside: 2.5\n",
    }
  })
}

test "the ready line speaks of the end of the log, whichever days are listed" {
  with_office(() => {
    write_startup(1, [
      (20s, :start("b1")),
      (20s, clock("2027-03-01T08:00:00Z", 0s)),
      (20s, :duty(:driving)),
      (20s + 6h, :duty(:rest)),
      (20s + 26h, :duty(:driving)),
      (20s + 33h, :duty(:rest)),
      (20s + 43.5h, :alive),
    ])
    expect run_command("shifts log --ready --drift 0 --to 2027-03-01") == CommandResult {
      stdout: """
        entry  began at the earliest    ended at the latest      driving  unknown  hours   break   span
        1.1    2027-03-01 08:00:00 UTC  2027-03-01 14:00:00 UTC  6:00:00  0:00:00  unsure  unsure  unsure

        Unknown time isn't rest, and may hold more driving.
        Ready: rested 10:30:00.

        """,
    }
  })
}
