// The daemon that writes the log.
import error
import io
import json
import net
import sockets
import tasks
import ./drift
import ./entries { Elapsed, Entry, Event }
import ./kernel { Uptime }
import ./listening { Listener }
import ./logs
import ./requests { Reply, Request }
import ./truth

// A power cut turns at most this much of the time before it into unknown time.
const heartbeat_ms = 10_000

// A recorder that's held up for longer than this counts as having been off.
const max_delay_ms = 10_000

// The two counts of an Uptime aren't read at the same instant, so they may part a little.
const min_sleep_ms = 500

// Clients are served one at a time, in the order they came, so a silent one mustn't wait for long.
const request_timeout = 2s

unique type Recorder {
  log: logs.Writer,
  checked: Uptime,        // when it last made sure that it had been running
  saved_at: Elapsed = 0,  // the elapsed time of its last entry
  awake_since: Elapsed,   // when it started or last resumed
}

// Whether the computer slept, or the recorder was held up, between two checks.
fn was_away(last: Uptime, now: Uptime) -> Bool {
  passed = now.elapsed - last.elapsed
  slept = passed - (now.awake - last.awake)
  slept >= min_sleep_ms or passed > heartbeat_ms + max_delay_ms
}

// Returns the event for a request that's saved with the elapsed time `at`. A clock reading is moved
// on to that time, so this is none if that takes it out of range.
fn event_for(request: Request, at: Elapsed, may_have_slept: Bool) -> Event? {
  require request.sent_at <= at
  claim if request.news is :duty(duty) { result == :duty(duty) }

  // A reading that was true when it was sent is still true when it's saved, at any --drift.
  claim if request.news is :clock(sent) and result is some(event) {
    event is :clock(saved) and every then: Int, waited: Int {
      if sent.allows(then)
          and truth.could_pass(waited, at - request.sent_at, 100_000, may_have_slept) {
        saved.allows(then + waited)
      }
    }
  }

  match request.news {
    :duty(duty) => :duty(duty)
    :clock(reading) => {
      age = drift.real_length(at - request.sent_at, drift.max_drift, may_have_slept)
      longest = age.longest else panic("a counted time has a limit")
      :clock(try entries.reading_between(reading.earliest + age.shortest, reading.latest + longest))
    }
  }
}

fn Recorder.save(edit self, at: Elapsed, event: Event) -> Entry {
  // No entry vouches for time that hasn't been checked for an absence.
  proved require event is :resume or at <= max(@checked.elapsed, @saved_at)

  @saved_at = at
  @log.save(at, event)
}

fn Recorder.start(folder: Path, boot_id: Str) -> Recorder {
  log = logs.Writer.begin(folder)
  now = kernel.uptime()
  var recorder = Recorder { log, checked: now, awake_since: now.elapsed }
  started = recorder.save(now.elapsed, :start(boot_id))
  Log.line("dutylog: recording startup {started.startup}")
  recorder
}

fn Recorder.resume(edit self, now: Elapsed) {
  @awake_since = now
  _ = @save(now, :resume)
  Log.line("dutylog: the recorder was asleep or held up, and needs to be told the duty again")
}

// Returns the elapsed time. An entry vouches for the time before it, so this first saves any
// absence.
fn Recorder.check_in(edit self) -> Elapsed {
  claim if succeeds {
    last kernel.uptime returned uptime and @checked == uptime and result == uptime.elapsed
  }

  // Half a second of sleep, or over 20 seconds without a check, is saved as an absence.
  claim if succeeds {
    passed = @checked.elapsed - old @checked.elapsed
    awake = @checked.awake - old @checked.awake
    (passed - awake >= 500 or passed > 20_000)
      == any logs.Writer.save(_, at, event) returned _ { at == result and event is :resume }
  }

  now = kernel.uptime()
  if was_away(@checked, now) { @resume(now.elapsed) }
  @checked = now
  now.elapsed
}

fn Recorder.handle(edit self, request: Request) -> Reply {
  claim if succeeds and result is :saved(label) {
    any logs.Writer.save(_, at, event) returned entry {
      label == entry.label()
        and request.sent_at <= at
        and event_for(request, at, request.sent_at < @awake_since) == event
    }
  }

  now = @check_in()
  if request.sent_at > now { return :refused(:other_clock) }
  if now - request.sent_at > max_delay_ms {
    @resume(now)  // This may be a change of duty, so the last one no longer holds.
    return :refused(:stale)
  }

  at = max(request.sent_at, @saved_at)
  event = event_for(request, at, request.sent_at < @awake_since) else return :refused(:out_of_range)
  :saved(@save(at, event).label())
}

fn Recorder.answer(edit self, client: net.Conn) {
  request = requests.receive<Request>(client, request_timeout)
  reply: Reply = if request is some(whole) { @handle(whole) } else { :refused(:unreadable) }
  client.add("{json.encode(reply)}\n") catch _ {}  // A client needn't stay for its answer.
}

// Saves an entry which says that the duty has held until now. A client that's waiting may say that
// it hasn't, so that one is answered instead, and this returns false. It fails if no client could
// have got through to say so.
fn Recorder.vouch(edit self, event: Event, listener: Listener) -> Bool {
  now = @check_in()
  listener.check_reachable()
  if listener.waiting_client() is some(client) {
    @answer(client)
    return false
  }

  _ = @save(now, event)
  true
}

fn Recorder.until_heartbeat(self) -> Duration {
  Duration.from_ms(max(@saved_at + heartbeat_ms - kernel.uptime().elapsed, 0))
}

fn Recorder.serve(edit self, listener: Listener, signals: sockets.SignalQueue) {
  var is_power_failing = false  // SIGPWR has come, and its heartbeat isn't saved yet.
  while not tasks.is_canceled() {
    wait = if is_power_failing { 0s } else { @until_heartbeat() }
    (accepted, signal) = tasks.race(() => listener.accept(), () => signals.next(wait))
    if listening.client_in(accepted) is some(client) { @answer(client) }

    if signal is some(:term | :int | :hup) {
      _ = @vouch(:stop, listener)
      return
    }

    if signal is some(:pwr) { is_power_failing = true }
    if is_power_failing or @until_heartbeat() == 0s {
      if @vouch(:alive, listener) { is_power_failing = false }
    }
  }
}

// Records until a signal stops it. SIGPWR, which warns that the power is failing, brings the next
// heartbeat forward. A failed save ends the run, so that no later entry vouches for a lost one.
pub fn run(folder: Path) {
  claim never uses logs.Writer.save except [Recorder.save]

  sockets.receive_signals([:term, :int, :hup, :pwr], signals => {
    boot_id = kernel.boot_id()
    io.make_folders(folder)
    _lock = io.lock("{folder}/", 0s) catch io.Error { reason: :busy, .. } {
      fail error.other("another recorder is using {folder.display()}")
    }

    listener = Listener(requests.socket_in(folder))
    var recorder = Recorder.start(folder, boot_id)
    recorder.serve(listener, signals)
  })
}
