// Logs that have lost entries or files.
import server/scenarios { CommandResult, remove_file, run_command, write_file }
import ./helpers { clock, damage_startup, with_night, with_office, write_startup }

with scenarios

test "damage, a missing startup and contradicted readings are each reported" {
  with_night(() => {
    damage_startup(1, saved => saved.replace("driving", "rest"))
    remove_file("log/000002.log")
    write_startup(4, [(0s, :start("d")), (1m, clock("2007-07-17T03:00:00Z"))])
    shown = run_command("timeline log")
    expect shown.exit_code == 3 and shown.stdout.count("entries lost") == 2
    expect shown.stderr.lines() == [
      "dutylog: 000001.log has damaged or missing entries",
      "dutylog: startup 2 is missing",
      "dutylog: clock reading 4.2 is set aside, since another contradicts it",
    ]
  })
}

test "a run of missing startups is one warning" {
  with_night(() => {
    write_startup(7, [(0s, :start("g"))])
    shown = run_command("report log")
    expect shown.exit_code == 3 and shown.stderr == "dutylog: startups 4 to 6 are missing\n"
  })
}

test "a file that has lost all of its bytes is reported" {
  with_night(() => {
    write_file("log/000002.log", "")
    shown = run_command("report log")
    expect shown.exit_code == 3
    expect shown.stderr == "dutylog: 000002.log has damaged or missing entries\n"
  })
}

test "the time around lost entries is unknown, up to the next duty" {
  with_office(() => {
    write_startup(1, [
      (0s, :start("b1")),
      (0s, clock("2027-03-01T06:00:00Z", 0s)),
      (1m, :duty(:rest)),
      (1h, :alive),
      (2h, :duty(:driving)),
      (3h, :alive),
      (4h, :duty(:rest)),
      (5h, :alive),
    ])
    damage_startup(1, saved => saved.replace("driving", "drivinG"))
    write_startup(3, [
      (0s, :start("b3")),
      (0s, clock("2027-03-01T14:00:00Z", 0s)),
      (1m, :duty(:driving)),
      (1h, :stop),
    ])
    expect run_command("timeline log --drift 0") == CommandResult {
      exit_code: 3,
      stdout: """
        entry  began at the earliest    at the latest            status                    lasted
        1.1    2027-03-01 06:00:00 UTC  2027-03-01 06:00:00 UTC  unknown (no duty given)   0:01:00
        1.3    2027-03-01 06:01:00 UTC  2027-03-01 06:01:00 UTC  rest                      0:59:00
        1.4    2027-03-01 07:00:00 UTC  2027-03-01 07:00:00 UTC  unknown (entries lost)    1:59:58 to 2:00:02
        1.6    2027-03-01 08:59:58 UTC  2027-03-01 09:00:02 UTC  unknown (no duty given)   1:00:00
        1.7    2027-03-01 09:59:58 UTC  2027-03-01 10:00:02 UTC  rest                      1:00:00
        1.8    2027-03-01 10:59:58 UTC  2027-03-01 11:00:02 UTC  unknown (entries lost)    2:59:58 to 3:00:02
        3.1    2027-03-01 14:00:00 UTC  2027-03-01 14:00:00 UTC  unknown (no duty given)   0:01:00
        3.3    2027-03-01 14:01:00 UTC  2027-03-01 14:01:00 UTC  driving                   0:59:00
        3.4    2027-03-01 15:00:00 UTC  2027-03-01 15:00:00 UTC  unknown (end of the log)

        """,
      stderr: """
        dutylog: 000001.log has damaged or missing entries
        dutylog: startup 2 is missing

        """,
    }
  })
}

test "a log with no entries has no report" {
  with_office(() => {
    write_file("log/000001.log", "junk\n")
    expect run_command("report log")
      == CommandResult { exit_code: 1, stderr: "dutylog: there are no entries in log\n" }
  })
}
