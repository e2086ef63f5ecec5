// These tests run the real recorder on a simulated machine.
import server/scenarios {
  CommandResult, HostProcess, main_host, power_loss, read_file, read_file_bytes, run_command,
  set_disk_fault, start_command, wait,
}
import ./entries { Entry }
import ./logs
import ./main

with scenarios

fn with_truck(scene: fn()) {
  scenarios.run(
    main.main,
    autostart: false,
    files: [("/proc/sys/kernel/random/boot_id", "first\n")],
    scene,
  )
}

fn start_recorder() -> HostProcess {
  recorder = start_command("record log")
  wait(1s)
  recorder
}

fn saved(startup: Int) -> List<Entry> {
  bytes = read_file_bytes("log/{logs.file_name(startup)}") else return []
  bytes.split('\n').filter_map(entries.parse)
}

// Describes a startup's entries, with the time since it began to the nearest second.
fn story(startup: Int) -> Text {
  log = saved(startup)
  log.map(entry => "{(entry.elapsed - log[0].elapsed + 500) / 1000} {entry.event}").join(", ")
}

test "the recorder saves its start, its heartbeats and its stop" {
  with_truck(() => {
    recorder = start_recorder()
    wait(24s)
    recorder.signal(each(:term, :int, :hup))
    expect recorder.wait_for_exit(1s) == 0
    expect story(1) == `0 start("first"), 10 alive, 20 alive, 25 stop`
  })
}

test "a warning that the power is failing brings a heartbeat at once" {
  with_truck(() => {
    start_recorder().signal(:pwr)
    wait(100ms)
    power_loss()
    expect story(1) == `0 start("first"), 1 alive`
  })
}

test "a recorder that was frozen says so" {
  with_truck(() => {
    _ = start_recorder()
    main_host().pause(60s)
    wait(65s)
    expect story(1) == `0 start("first"), 61 resume, 61 alive`
  })
}

test "a second recorder is refused" {
  with_truck(() => {
    _ = start_recorder()
    expect run_command("record log")
      == CommandResult { exit_code: 1, stderr: "dutylog: another recorder is using log\n" }
    expect saved(2).is_empty()
  })
}

test "a recorder that can't save stops" {
  with_truck(() => {
    recorder = start_recorder()
    set_disk_fault(each(:full, :error))
    expect recorder.wait_for_exit(11s) == 1
  })
}
