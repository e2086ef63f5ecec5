// These tests run the real recorder on a simulated machine.
import server/scenarios {
  CommandResult, HostProcess, main_host, move_clock, power_loss, read_file, read_file_bytes,
  run_command, set_disk_fault, start_command, wait, write_file,
}
import io
import json
import net
import sim
import tasks
import ./entries { Duty, Entry }
import ./history { history_of }
import ./kernel
import ./requests { Reply, Request }
import ./logs
import ./main
import ./timeline { Timeline }

with scenarios

fn with_truck(scene: fn()) {
  scenarios.run(
    main.main,
    autostart: false,
    files: [("/proc/sys/kernel/random/boot_id", "first\n")],
    scene,
  )
}

fn start_recorder() -> HostProcess {
  recorder = start_command("record log")
  wait(1s)
  recorder
}

fn saved(startup: Int) -> List<Entry> {
  bytes = read_file_bytes("log/{logs.file_name(startup)}") else return []
  bytes.split('\n').filter_map(entries.parse)
}

// Describes a startup's entries, with the time since it began to the nearest second.
fn story(startup: Int) -> Text {
  log = saved(startup)
  log.map(entry => "{(entry.elapsed - log[0].elapsed + 500) / 1000} {entry.event}").join(", ")
}

test "the recorder saves its start, its heartbeats and its stop" {
  with_truck(() => {
    recorder = start_recorder()
    wait(24s)
    recorder.signal(each(:term, :int, :hup))
    expect recorder.wait_for_exit(1s) == 0
    expect story(1) == `0 start("first"), 10 alive, 20 alive, 25 stop`
  })
}

test "a warning that the power is failing brings a heartbeat at once" {
  with_truck(() => {
    start_recorder().signal(:pwr)
    wait(100ms)
    power_loss()
    expect story(1) == `0 start("first"), 1 alive`
  })
}

test "a recorder that was frozen says so" {
  with_truck(() => {
    _ = start_recorder()
    main_host().pause(60s)
    wait(65s)
    expect story(1) == `0 start("first"), 61 resume, 61 alive`
  })
}

test "a second recorder is refused" {
  with_truck(() => {
    _ = start_recorder()
    expect run_command("record log")
      == CommandResult { exit_code: 1, stderr: "dutylog: another recorder is using log\n" }
    expect saved(2).is_empty()
  })
}

test "a recorder that can't save stops" {
  with_truck(() => {
    recorder = start_recorder()
    set_disk_fault(each(:full, :error))
    expect recorder.wait_for_exit(11s) == 1
  })
}

fn remove_socket() {
  main_host().run_function(() => io.remove(requests.socket_in("log")) catch e { panic("{e}") })
}

test "a recorder whose socket is removed exits, so that it can be started again" {
  with_truck(() => {
    recorder = start_recorder()
    _ = run_command("rest log")
    remove_socket()
    expect run_command("drive log").exit_code == 1
    expect recorder.wait_for_exit(11s) == 1
    expect story(1) == `0 start("first"), 1 duty(rest)`

    _ = start_recorder()
    expect run_command("drive log").stdout == "saved 2.2\n"
  })
}

test "changes and readings are saved in order, however the date jumps" {
  with_truck(() => {
    _ = start_recorder()
    expect run_command("drive log") == CommandResult { stdout: "saved 1.2\n" }
    move_clock(24h * -3000)
    wait(3s)
    expect run_command("rest log") == CommandResult { stdout: "saved 1.3\n" }
    expect story(1) == `0 start("first"), 1 duty(driving), 4 duty(rest)`

    before = read_file("log/000001.log") else ""
    expect run_command("clock log 1970-01-01T01:01:00+01:00 --accuracy 2s").stdout == "saved 1.4\n"
    expect saved(1)[3].event == :clock(entries.Reading { earliest: 58_000, latest: 62_000 })
    expect (read_file("log/000001.log") else "").starts_with(before)
  })
}

test "nothing is saved while the recorder is off" {
  with_truck(() => {
    start_recorder().signal(:kill)
    told = run_command("rest log")
    expect told.exit_code == 1 and told.stderr.contains("not saved: can't reach the recorder")
    expect saved(1).size == 1
  })
}

test "a bad reading is refused before it's sent" {
  with_truck(() => {
    reading = each(
      "noon",
      "2027-03-01T12:00:00",
      "1969-12-31T00:00:00Z",
      "2027-03-01T12:00:00Z --accuracy=-1s",
      "2027-03-01T12:00:00Z --accuracy 99y",
    )
    expect run_command("clock log {reading}").exit_code == 2
  })
}

test "a reading is rounded outward to whole milliseconds" {
  with_truck(() => {
    _ = start_recorder()
    expect run_command("clock log 1970-01-01T00:01:00.0005Z --accuracy 1200us").exit_code == 0
    expect run_command("clock log 1970-01-01T00:01:00Z").exit_code == 0
    expect saved(1)[1].event == :clock(entries.Reading { earliest: 59_999, latest: 60_002 })
    expect saved(1)[2].event == :clock(entries.Reading { earliest: 59_000, latest: 61_000 })
  })
}

test "a command that's refused doesn't say that it was saved" {
  with_truck(() => {
    _ = start_recorder()
    set_disk_fault(:slow(12s))
    _ = start_command("rest log")
    wait(1s)
    refused = start_command("drive log")
    wait(1s)
    set_disk_fault(:ok)
    expect refused.wait_for_exit(30s) == 1 and refused.stdout() == ""
    expect refused.stderr()
      == "dutylog: not saved: the request took too long to reach the recorder\n"
  })
}

test "a slow disk doesn't turn driving into rest" {
  with_truck(() => {
    _ = start_recorder()
    set_disk_fault(:slow(3s))
    _ = start_command("rest log")
    wait(1s)
    expect run_command("drive log").exit_code == 0
    expect story(1) == `0 start("first"), 1 duty(rest), 2 duty(driving)`
  })
}

test "a heartbeat that falls due while a change is waiting doesn't turn driving into rest" {
  with_truck(() => {
    _ = start_recorder()
    set_disk_fault(:slow(12s))
    _ = start_command("rest log")
    wait(3s)
    set_disk_fault(:ok)
    expect run_command("drive log").exit_code == 0
    expect story(1) == `0 start("first"), 1 duty(rest), 4 duty(driving)`
  })
}

// Leaves three clients waiting behind a save that takes until the ninth second.
fn hold_up_clients() {
  sim.set_max_delay(0ms)  // A signal that's delivered late would find every client answered.
  set_disk_fault(:slow(8s))
  _ = start_command("rest log")
  wait(1s)
  set_disk_fault(:ok)
  for command in ["rest log", "rest log", "drive log"] {
    _ = start_command(command)
    wait(1s)
  }
}

test "a warning that the power is failing brings its heartbeat after the clients that wait" {
  with_truck(() => {
    recorder = start_recorder()
    hold_up_clients()
    recorder.signal(:pwr)
    wait(5s)
    expect story(1).ends_with("3 duty(rest), 4 duty(driving), 9 alive")
  })
}

test "a stop doesn't vouch for time that a waiting client could have spoken for" {
  with_truck(() => {
    recorder = start_recorder()
    hold_up_clients()
    recorder.signal(:term)
    expect recorder.wait_for_exit(5s) == 0
    expect story(1) == `0 start("first"), 1 duty(rest), 2 duty(rest), 3 duty(rest)`
  })
}

// Sends the recorder a line that's made from the present elapsed time.
fn send_raw(line: fn(Int) -> Text) -> Reply? {
  main_host().run_function(() => {
    connection = net.connect_at(requests.socket_in("log")) catch e { panic("{e}") }
    connection.add(line(kernel.uptime().elapsed)) catch e { panic("{e}") }
    requests.receive<Reply>(connection, 5s)
  })
}

fn drive_at(sent_at: Int) -> Text {
  "{json.encode(Request { sent_at, news: :duty(:driving) })}\n"
}

test "silent and confused clients are refused, and the recorder carries on" {
  with_truck(() => {
    _ = start_recorder()
    junk = each("", "drive\n", "x".repeat(2000))
    expect send_raw(_ => junk) == :refused(:unreadable)
    expect send_raw(now => drive_at(now + 5000)) == :refused(:other_clock)
    expect run_command("rest log").stdout == "saved 1.2\n"
  })
}

test "a change that comes too late to place still ends the rest before it" {
  with_truck(() => {
    _ = start_recorder()
    _ = run_command("rest log")
    wait(12s)
    expect send_raw(now => drive_at(now - 11_000)) == :refused(:stale)
    expect story(1) == `0 start("first"), 1 duty(rest), 11 alive, 13 resume`
  })
}

test "clients that call at once each get an entry of their own" {
  with_truck(() => {
    _ = start_recorder()
    commands = ["drive log", "rest log", "clock log 2027-03-01T12:00:00Z"]
    told = simulate(only: [], () => tasks.map_index(3, i => run_command(commands[i]).stdout))
    expect told.sorted() == ["saved 1.2\n", "saved 1.3\n", "saved 1.4\n"]
    expect saved(1).map(entry => entry.elapsed).is_sorted()
  })
}

test "whatever fails, an entry that was said to be saved is kept, and no byte is rewritten" {
  with_truck(() => {
    told = simulate(() => {
      _ = start_recorder()
      [
        (run_command("drive log"), entries.Duty.driving),
        (run_command("rest log"), entries.Duty.rest),
      ]
    })

    power_loss()
    main_host().start()
    left = read_file_bytes("log/000001.log") else []
    _ = start_recorder()
    expect run_command("clock log 2027-03-01T12:00:00Z").exit_code == 0
    expect (read_file_bytes("log/000001.log") else []).starts_with(left)
    for (answer, duty) in told {
      if answer.exit_code != 0 { continue }
      expect saved(1).any(entry => {
        entry.event == :duty(duty) and answer.stdout == "saved {entry.label()}\n"
      })
    }
  })
}

type Seconds = Int where 1 <= it <= 19

type Happening =
  | tell(Duty)
  | read_clock
  | slow_disk(Seconds)  // The syncs that begin before the next step take this long.
  | warn_of_power
  | lose_socket(is_replaced: Bool)

data Step { happening: Happening, then_wait: Seconds }

// A duty that the driver began, and the command that said so.
data Change { at: Int, duty: Duty, command: HostProcess }

fn elapsed_now() -> Int { main_host().run_function(() => kernel.uptime().elapsed) }

// Plays the steps to a recorder, which is then stopped with any callers still waiting.
fn play(steps: [Step]) -> List<Change> {
  recorder = start_recorder()
  var changes = List<Change>()
  for step in steps {
    match step.happening {
      :tell(duty) => {
        at = elapsed_now()
        command = start_command(if duty is :driving { "drive log" } else { "rest log" })
        changes.push(Change { at, duty, command })
      }
      :read_clock => _ = start_command("clock log 2027-03-01T12:00:00Z")
      :slow_disk(seconds) => set_disk_fault(:slow(1s * seconds), optional: true)
      :warn_of_power => recorder.signal(:pwr)
      :lose_socket(is_replaced) => {
        remove_socket()
        if is_replaced { write_file("log/recorder.sock", "") }
      }
    }

    wait(1s * step.then_wait)
    if step.happening is not :slow_disk(_) { set_disk_fault(:ok) }
  }

  set_disk_fault(:ok)
  recorder.signal(:term)
  is_cut_off = steps.any(step => step.happening is :lose_socket(_))
  expect recorder.wait_for_exit(60s) == if is_cut_off { 1 } else { 0 }
  changes
}

test "no time is shown as one duty once the driver has called with the other" (steps: List<Step>) {
  with_truck(() => {
    changes = play(steps)
    log = saved(1)
    for stretch in Timeline(history_of(log), 0).stretches {
      if stretch.status is not (:driving | :rest) { continue }
      for i, change in changes {
        until = changes.get(i + 1)?.at else Int.max_value()
        if max(change.at, stretch.from.elapsed) < min(until, stretch.to.elapsed) {
          expect stretch.status == history.status_of(change.duty)
        }
      }
    }

    // A saved change has its true time, unless the time up to it is unknown.
    for change in changes {
      if change.command.wait_for_exit(60s) != 0 { continue }
      entry = log.first_where(entry => change.command.stdout() == "saved {entry.label()}\n")
        else panic("a saved entry is in the log")
      expect entry.event == :duty(change.duty)
      expect entry.elapsed == change.at
        or log.any(earlier => earlier.event is :resume and earlier.elapsed == entry.elapsed)
    }
  })
}
