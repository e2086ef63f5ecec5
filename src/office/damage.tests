// Logs that have lost entries or files.
import server/scenarios { remove_file, run_command, write_file }
import ./helpers { clock, damage_startup, with_night, write_startup }

with scenarios

test "damage, a missing startup and contradicted readings are each reported" {
  with_night(() => {
    damage_startup(1, saved => saved.replace("driving", "rest"))
    remove_file("log/000002.log")
    write_startup(4, [(0s, :start("d")), (1m, clock("2007-07-17T03:00:00Z"))])
    shown = run_command("timeline log")
    expect shown.exit_code == 3 and shown.stdout.count("entries lost") == 2
    expect shown.stderr.lines() == [
      "dutylog: 000001.log has damaged or missing entries",
      "dutylog: startup 2 is missing",
      "dutylog: clock reading 4.2 is set aside, since another contradicts it",
    ]
  })
}

test "a run of missing startups is one warning" {
  with_night(() => {
    write_startup(7, [(0s, :start("g"))])
    shown = run_command("report log")
    expect shown.exit_code == 3 and shown.stderr == "dutylog: startups 4 to 6 are missing\n"
  })
}

test "a file that has lost all of its bytes is reported" {
  with_night(() => {
    write_file("log/000002.log", "")
    shown = run_command("report log")
    expect shown.exit_code == 3
    expect shown.stderr == "dutylog: 000002.log has damaged or missing entries\n"
  })
}
