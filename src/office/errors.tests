// Commands that are refused.
import server/scenarios { CommandResult, run_command, write_file }
import ./helpers { with_night }

with scenarios

test "a wrong folder or zone is an error" {
  with_night(() => {
    write_file("other/notes.txt", "")
    expect run_command("timeline other")
      == CommandResult { exit_code: 1, stderr: "dutylog: there are no entries in other\n" }
    expect run_command("timeline missing").exit_code == 1
    expect run_command("timeline log --zone Mars/Olympus").exit_code == 2
  })
}

test "a wrong command line names the options at fault" {
  with_night(() => {
    (options, complaint) = each(
      ("--trust-from 2027-03-02 --trust-to 2027-03-01", "--trust-from is after --trust-to"),
      ("--trust-from 2027-02-29", "--trust-from"),
      ("--trust-to soon", "--trust-to"),
      ("--lapse 0s", "--lapse"),
      ("--lapse -5m", "--lapse"),
      ("--lapse 5", "--lapse"),
    )
    shown = run_command("{each("timeline", "report", "shifts")} log {options}")
    expect shown.exit_code == 2 and shown.stdout == ""
    expect shown.stderr.lines()[0].contains(complaint)
  })
}

test "wrong limits are named, and a break may be as long as the long rest" {
  with_night(() => {
    (options, complaint) = each(
      ("--break 11h", "--break is longer than --long-rest"),
      ("--long-rest 29m", "--break is longer than --long-rest"),
      ("--max-driving 0s", "--max-driving: has to be more than zero"),
      ("--long-rest 0s", "--long-rest: has to be more than zero"),
      ("--break-after 0s", "--break-after: has to be more than zero"),
      ("--break 0s", "--break: has to be more than zero"),
      ("--max-span 0s", "--max-span: has to be more than zero"),
      ("--max-span -1s", "--max-span has to be a length of time"),
      ("--max-span 14", "--max-span has to be a length of time"),
      ("--from 2027-03-02 --to 2027-03-01", "--from is after --to"),
    )
    shown = run_command("shifts log {options}")
    expect shown.exit_code == 2 and shown.stdout == ""
    expect shown.stderr.lines()[0].contains(complaint)
    expect run_command("shifts log --break 10h").exit_code == 0
  })
}

test "no other command takes --ready" {
  with_night(() => {
    command = each("report", "timeline", "record", "drive", "rest")
    shown = run_command("{command} log --ready")
    expect shown.exit_code == 2 and shown.stdout == "" and shown.stderr.contains("--ready")
  })
}
