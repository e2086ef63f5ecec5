// What --lapse makes of a duty that isn't repeated.
import server/scenarios { CommandResult, run_command }
import ../entries { Event }
import ./helpers { clock, with_office, write_startup }

with scenarios

// The dashboard goes quiet once in a rest, and again while driving.
fn with_quiet_dashboard(scene: fn()) {
  with_office(() => {
    write_startup(1, [
      (20s, :start("b1")),
      (1m, clock("2027-03-01T06:00:00Z", 0s)),
      (1m, :duty(:rest)),
      (5m, :duty(:rest)),
      (10m, :alive),
      (10m + 10s, :alive),
      (66m + 40s, clock("2027-03-01T07:05:40Z", 0s)),
      (490m, :alive),
      (490m, :duty(:driving)),
      (494m + 50s, :alive),
      (495m + 1s, :alive),
      (500m, :alive),
      (560m, :resume),
      (570m, :duty(:rest)),
      (571m, :stop),
    ])
    scene()
  })
}

test "a duty that isn't repeated lapses, and counts again once it is" {
  with_quiet_dashboard(() => {
    expect run_command("timeline log --drift 0 --lapse 5m") == CommandResult {
      stdout: """
        entry  began at the earliest    at the latest            status                       lasted
        1.1    2027-03-01 05:59:20 UTC  2027-03-01 05:59:20 UTC  unknown (no duty given)      0:00:40
        1.3    2027-03-01 06:00:00 UTC  2027-03-01 06:00:00 UTC  rest                         0:09:00
        1.5    2027-03-01 06:09:00 UTC  2027-03-01 06:09:00 UTC  unknown (duty not repeated)  8:00:00
        1.9    2027-03-01 14:09:00 UTC  2027-03-01 14:09:00 UTC  driving                      0:04:50
        1.10   2027-03-01 14:13:50 UTC  2027-03-01 14:13:50 UTC  unknown (duty not repeated)  0:05:10
        1.12   2027-03-01 14:19:00 UTC  2027-03-01 14:19:00 UTC  unknown (recorder off)       0:59:58 to 1:00:02
        1.13   2027-03-01 15:18:58 UTC  2027-03-01 15:19:02 UTC  unknown (no duty given)      0:10:00
        1.14   2027-03-01 15:28:58 UTC  2027-03-01 15:29:02 UTC  rest                         0:01:00
        1.15   2027-03-01 15:29:58 UTC  2027-03-01 15:30:02 UTC  unknown (end of the log)

        """,
    }
  })
}

test "lapsed time is unknown in the report" {
  with_quiet_dashboard(() => {
    expect run_command("report log --drift 0 --lapse 5m") == CommandResult {
      stdout: """
        day         driving  rest     unknown
        2027-03-01  0:04:50  0:10:00  23:45:10

        Unknown time isn't rest, and may hold more driving.

        """,
    }
  })
}

test "a lapse is exact, whatever the drift, and a late repeat doesn't count backward" {
  with_office(() => {
    write_startup(1, [(1m, :duty(:rest)), (6m, each(Event.alive, Event.duty(:rest)))])
    (lapse, has_lapsed) = each(("5m", false), ("299999ms", true), ("299999999us", true))
    shown = run_command("timeline log --drift {each(0, 100_000)} --lapse {lapse}").stdout
    expect shown.contains("duty not repeated") == has_lapsed
    expect shown.contains("rest") != has_lapsed
  })
}
