// The daemon that writes the log.
import error
import io
import sockets
import tasks
import ./entries { Elapsed, Entry, Event }
import ./kernel { Uptime }
import ./logs

// A power cut turns at most this much of the time before it into unknown time.
const heartbeat_ms = 10_000

// A recorder that's held up for longer than this counts as having been off.
const max_delay_ms = 10_000

// The two counts of an Uptime aren't read at the same instant, so they may part a little.
const min_sleep_ms = 500

unique type Recorder {
  log: logs.Writer,
  checked: Uptime,  // when it last made sure that it had been running
}

// Whether the computer slept, or the recorder was held up, between two checks.
fn was_away(last: Uptime, now: Uptime) -> Bool {
  passed = now.elapsed - last.elapsed
  slept = passed - (now.awake - last.awake)
  slept >= min_sleep_ms or passed > heartbeat_ms + max_delay_ms
}

// An entry vouches for the time before it, so any absence has to be saved first.
fn Recorder.check_in(edit self) -> Elapsed {
  now = kernel.uptime()
  if was_away(@checked, now) { @resume(now.elapsed) }
  @checked = now
  now.elapsed
}

fn Recorder.resume(edit self, now: Elapsed) {
  _ = @log.save(now, :resume)
  Log.line("dutylog: the recorder was asleep or held up, and needs to be told the duty again")
}

fn Recorder.save_now(edit self, event: Event) {
  now = @check_in()
  _ = @log.save(now, event)
}

fn Recorder.serve(edit self, signals: sockets.SignalQueue) {
  while not tasks.is_canceled() {
    until_heartbeat = max(@checked.elapsed + heartbeat_ms - kernel.uptime().elapsed, 0)
    signal = signals.next(wait: Duration.from_ms(until_heartbeat))
    if signal is some(:term | :int | :hup) { return @save_now(:stop) }
    @save_now(:alive)
  }
}

// Records until a signal stops it. SIGPWR, which warns that the power is failing, brings the next
// heartbeat forward. A failed save ends the run, so that no later entry vouches for a lost one.
pub fn run(folder: Path) {
  sockets.receive_signals([:term, :int, :hup, :pwr], signals => {
    boot_id = kernel.boot_id()
    io.make_folders(folder)
    _lock = io.lock("{folder}/", 0s) catch io.Error { reason: :busy, .. } {
      fail error.other("another recorder is using {folder.display()}")
    }

    var recorder = Recorder { log: logs.Writer.begin(folder), checked: kernel.uptime() }
    started = recorder.log.save(recorder.checked.elapsed, :start(boot_id))
    Log.line("dutylog: recording startup {started.startup}")
    recorder.serve(signals)
  })
}

const booted = Uptime { elapsed: 7000, awake: 0 }

expect not was_away(booted, Uptime { elapsed: 27_000, awake: 19_990 })
expect was_away(booted, Uptime { elapsed: 27_001, awake: 20_001 })
expect was_away(booted, Uptime { elapsed: 9000, awake: 1000 })
