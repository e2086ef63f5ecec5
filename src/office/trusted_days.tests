// Readings that are years out: the warning of them, and the trusted days that rule them out.
import server/scenarios { CommandResult, run_command }
import ./helpers { clock, install_chicago_zone, with_night, with_office, write_startup }

with scenarios

// The receiver is 1,024 weeks behind for the first boot of 2027-03-01, and right for the second.
fn with_rollover(scene: fn()) {
  with_office(() => {
    write_startup(1, [
      (20s, :start("b1")),
      (1m, clock("2007-07-16T06:00:00Z", 0s)),
      (1m, :duty(:driving)),
      (541m, :duty(:rest)),
    ])
    write_startup(2, [
      (20s, :start("b2")),
      (1m, clock("2027-03-01T18:00:00Z", 0s)),
      (1m, :duty(:rest)),
      (61m, :stop),
    ])
    scene()
  })
}

test "the office is warned when a boot's driving is dated years before the next boot" {
  with_rollover(() => {
    expect run_command("report log --from 2027-03-01 --to 2027-03-01 --drift 0") == CommandResult {
      exit_code: 3,
      stdout: """
        day         driving  rest     unknown
        2027-03-01  0:00:00  1:00:00  23:00:00

        Unknown time isn't rest, and may hold more driving.

        """,
      stderr: "dutylog: clock readings 1.2 and 2.2 are over 366 days apart, so one may be wrong\n",
    }
  })
}

test "readings are too far apart by a millisecond over 366 days, between their nearest times" {
  with_office(() => {
    (second, exit_code) = each(("2028-03-01T06:00:02Z", 0), ("2028-03-01T06:00:02.001Z", 3))
    write_startup(1, [(0s, :start("a")), (1m, clock("2027-03-01T06:00:00Z"))])
    write_startup(2, [(0s, :start("b")), (1m, clock(second))])
    expect run_command("{each("timeline", "report")} log").exit_code == exit_code
  })
}

test "each leap between readings in use is warned of, and an outvoted one doesn't bridge it" {
  with_office(() => {
    write_startup(1, [
      (0s, :start("a")),
      (1h, clock("2027-03-01T06:00:00Z")),
      (2h, clock("2027-03-01T07:00:00Z")),
      (3h, clock("2027-12-01T00:00:00Z")),
    ])
    write_startup(2, [(0s, :start("b")), (1m, clock("2028-09-01T00:00:00Z"))])
    write_startup(3, [(0s, :start("c")), (1m, clock("2029-06-01T00:00:00Z"))])
    write_startup(4, [(0s, :start("d")), (1m, clock("2049-01-01T00:00:00Z"))])
    expect run_command("timeline log").stderr.lines() == [
      "dutylog: clock reading 1.4 is set aside, since another contradicts it",
      "dutylog: clock readings 1.3 and 2.2 are over 366 days apart, so one may be wrong",
      "dutylog: clock readings 3.2 and 4.2 are over 366 days apart, so one may be wrong",
    ]
  })
}

test "ruling out a receiver's wrong years brings back the driving that it misdated" {
  with_rollover(() => {
    command = "report log --from 2027-03-01 --to 2027-03-01 --drift 0 --trust-from 2027-01-01"
    expect run_command(command) == CommandResult {
      exit_code: 3,
      stdout: """
        day         driving             rest     unknown
        2027-03-01  0:00:00 to 9:00:00  1:00:00  14:00:00 to 23:00:00

        Unknown time isn't rest, and may hold more driving.
        Driving that no clock reading can date, and that may fall on other days: 9:00:00

        """,
      stderr: "dutylog: 1 clock reading outside the trusted days is set aside: 1.2\n",
    }
  })
}

test "readings outside the trusted days can't outvote one inside them" {
  with_office(() => {
    write_startup(1, [
      (20s, :start("b1")),
      (1m, clock("2027-03-01T06:00:00Z")),
      (1m, :duty(:driving)),
      (61m, clock("2046-10-15T07:00:00Z")),
      (121m, clock("2046-10-15T08:00:00Z")),
      (181m, clock("2046-10-15T09:00:00Z")),
      (241m, :duty(:rest)),
      (301m, :stop),
    ])
    expect run_command("timeline log --drift 0 --trust-to 2027-12-31") == CommandResult {
      exit_code: 3,
      stdout: """
        entry  began at the earliest    at the latest            status                    lasted
        1.1    2027-03-01 05:59:19 UTC  2027-03-01 05:59:21 UTC  unknown (no duty given)   0:00:40
        1.3    2027-03-01 05:59:59 UTC  2027-03-01 06:00:01 UTC  driving                   4:00:00
        1.7    2027-03-01 09:59:59 UTC  2027-03-01 10:00:01 UTC  rest                      1:00:00
        1.8    2027-03-01 10:59:59 UTC  2027-03-01 11:00:01 UTC  unknown (end of the log)

        """,
      stderr: "dutylog: 3 clock readings outside the trusted days are set aside: 1.4 to 1.6\n",
    }
  })
}

test "a reading that touches the trusted days is kept whole, and 366 days get no warning" {
  with_office(() => {
    install_chicago_zone()
    write_startup(1, [
      (20s, :start("b1")),
      (1m, clock("2027-03-01T05:59:00Z", 1m)),
      (1m, :duty(:driving)),
      (61m, :stop),
    ])
    write_startup(2, [
      (20s, :start("b2")),
      (1m, clock("2028-03-01T06:01:00Z", 1m)),
      (1m, :duty(:rest)),
      (61m, :stop),
    ])
    days = "--zone America/Chicago --trust-from 2027-03-01 --trust-to 2028-03-01"
    expect run_command("timeline log --drift 0 {days}") == CommandResult {
      stdout: """
        entry  began at the earliest    at the latest            status                    lasted
        1.1    2027-02-28 23:57:20 CST  2027-02-28 23:59:20 CST  unknown (no duty given)   0:00:40
        1.3    2027-02-28 23:58:00 CST  2027-03-01 00:00:00 CST  driving                   1:00:00
        1.4    2027-03-01 00:58:00 CST  2027-03-01 01:00:00 CST  unknown (recorder off)    8782:59:20 to 8783:03:20
        2.1    2028-02-29 23:59:20 CST  2028-03-01 00:01:20 CST  unknown (no duty given)   0:00:40
        2.3    2028-03-01 00:00:00 CST  2028-03-01 00:02:00 CST  rest                      1:00:00
        2.4    2028-03-01 01:00:00 CST  2028-03-01 01:02:00 CST  unknown (end of the log)

        """,
    }
  })
}

test "the trusted days begin and end at midnight in the office's zone, to the millisecond" {
  with_office(() => {
    install_chicago_zone()
    (now, exit_code) = each(
      ("2027-02-28T23:59:58.999-06:00", 3),
      ("2027-02-28T23:59:59-06:00", 0),
      ("2027-03-02T00:00:00.999-06:00", 0),
      ("2027-03-02T00:00:01-06:00", 3),
    )
    write_startup(1, [(0s, :start("a")), (1m, clock(now))])
    days = "--zone America/Chicago --trust-from 2027-03-01 --trust-to 2027-03-01"
    expect run_command("{each("timeline", "report")} log {days}").exit_code == exit_code
  })
}

test "the whole calendar can be trusted" {
  with_night(() => {
    expect run_command("report log --trust-from 0001-01-01 --trust-to 9999-12-31")
      == run_command("report log")
  })
}
