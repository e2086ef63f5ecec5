// How --drift widens what's shown.
import server/scenarios { CommandResult, run_command }
import ../entries { Event }
import ./helpers { clock, with_night, with_office, write_startup }

with scenarios

test "drift is allowed for by default, and rounded outward" {
  with_night(() => {
    row = run_command("timeline log").stdout.lines()[2].words().list().join(" ")
    expect row == "1.2 2027-03-01 18:00:58 UTC 2027-03-01 18:01:02 UTC driving 2:58:58 to 2:59:02"
  })
}

test "the timeline and the report allow for all the drift that the office gives" {
  with_office(() => {
    write_startup(1, [(0s, :start("a")), (0s, :duty(:driving)), (10h, :stop)])
    command = each("timeline", "report")
    expect run_command("{command} log --drift 100000").stdout.contains("9:00:00 to 11:00:00")
    expect run_command("{command} log --drift 100001").exit_code == 2
  })
}

// Writes one startup from 08:00, with a true reading at each interval up to its last event.
fn write_with_readings(events: [(Duration, Event)], interval: Duration) {
  var all: List<(Duration, Event)> = [(0s, :start("b1"))]
  all.extend(events)
  for ms in 0..=events[events.size - 1].0.ms() by interval.ms() {
    all.push((1ms * ms, clock("2027-03-01T08:00:00.5Z", after: 1ms * ms)))
  }

  write_startup(1, all.sorted_by(event => event.0))
}

test "a reading each second hides no excess, and cuts no rest short" {
  with_office(() => {
    write_with_readings([(0s, :duty(:driving)), (20_010ms, :duty(:rest)), (40_020ms, :alive)], 1s)
    limits = "--max-driving 20s --long-rest 20s --break 10s"
    expect run_command("shifts log --ready {limits}") == CommandResult {
      stdout: """
        entry  began at the earliest    ended at the latest      driving             unknown  hours  break   span
        1.1    2027-03-01 07:59:59 UTC  2027-03-01 08:00:22 UTC  0:00:20 to 0:00:21  0:00:00  over   unsure  unsure

        Unknown time isn't rest, and may hold more driving.
        Over on hours from 1.2 to 1.24: 0:00:20 or more
        Ready: rested 0:00:20.

        """,
    }
  })
}

test "thirty drives of 22:01 are over, whether readings come each minute or each second" {
  with_office(() => {
    var events = List<(Duration, Event)>()
    for n in 0..30 {
      events.append([(1621s * n, :duty(:driving)), (1621s * n + 1321s, :duty(:rest))])
    }

    write_with_readings(events, each(1m, 1s))
    expect run_command("shifts log").stdout.contains("  11:00:26 to 11:00:34  0:00:00  over  ")
  })
}
