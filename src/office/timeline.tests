// What `timeline` lists.
import server/scenarios { CommandResult, run_command }
import ./helpers { clock, with_night, with_office, write_startup }

with scenarios

test "the timeline places the boot that had no reading between its neighbors" {
  with_night(() => {
    expect run_command("timeline log --drift 0") == CommandResult {
      stdout: """
        entry  began at the earliest    at the latest            status                    lasted
        1.1    2027-03-01 17:59:59 UTC  2027-03-01 18:00:01 UTC  unknown (no duty given)   0:01:00
        1.2    2027-03-01 18:00:59 UTC  2027-03-01 18:01:01 UTC  driving                   2:59:00
        1.4    2027-03-01 20:59:59 UTC  2027-03-01 21:00:01 UTC  rest                      1:00:00
        1.5    2027-03-01 21:59:59 UTC  2027-03-01 22:00:01 UTC  unknown (recorder off)    0:00:00 to 1:29:02
        2.1    2027-03-01 21:59:59 UTC  2027-03-01 23:29:01 UTC  unknown (no duty given)   0:01:00
        2.2    2027-03-01 22:00:59 UTC  2027-03-01 23:30:01 UTC  driving                   1:30:00
        2.3    2027-03-01 23:30:59 UTC  2027-03-02 01:00:01 UTC  unknown (recorder off)    0:00:00 to 1:29:02
        3.1    2027-03-02 00:59:59 UTC  2027-03-02 01:00:01 UTC  unknown (no duty given)   0:01:00
        3.2    2027-03-02 01:00:59 UTC  2027-03-02 01:01:01 UTC  rest                      1:59:00
        3.3    2027-03-02 02:59:59 UTC  2027-03-02 03:00:01 UTC  unknown (end of the log)

        """,
    }
  })
}

test "a reading places an earlier startup of the same boot" {
  with_office(() => {
    write_startup(1, [(0s, :start("b1")), (1m, :duty(:driving)), (2h, :stop)])
    write_startup(2, [(125m, :start("b1")), (3h, clock("2027-03-01T12:00:00Z", 0s))])
    expect run_command("timeline log --drift 0") == CommandResult {
      stdout: """
        entry  began at the earliest    at the latest            status                    lasted
        1.1    2027-03-01 08:59:58 UTC  2027-03-01 09:00:02 UTC  unknown (no duty given)   0:01:00
        1.2    2027-03-01 09:00:58 UTC  2027-03-01 09:01:02 UTC  driving                   1:59:00
        1.3    2027-03-01 10:59:58 UTC  2027-03-01 11:00:02 UTC  unknown (recorder off)    0:04:58 to 0:05:02
        2.1    2027-03-01 11:05:00 UTC  2027-03-01 11:05:00 UTC  unknown (no duty given)   0:55:00
        2.2    2027-03-01 12:00:00 UTC  2027-03-01 12:00:00 UTC  unknown (end of the log)

        """,
    }
  })
}
