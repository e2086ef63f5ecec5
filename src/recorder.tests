import sim
import system { FakeDisk, FakeLog }
import time
import unix { FakeProcess }
import ./entries { Reading }
import ./timeline

with Fs, Disk, FileInfo, FileControl = FakeDisk.new(),
  Process = FakeProcess.new(),
  Log = FakeLog.new()

const booted = Uptime { elapsed: 7000, awake: 0 }

test "a heartbeat may be ten seconds late, and no more" {
  expect not was_away(booted, Uptime { elapsed: 27_000, awake: 19_990 })
  expect was_away(booted, Uptime { elapsed: 27_001, awake: 20_001 })
}

test "even a second of sleep is an absence" {
  expect was_away(booted, Uptime { elapsed: 9000, awake: 1000 })
}

test "a reading that had to wait is moved on, and made less sure" {
  request = Request { sent_at: 500, news: :clock(Reading { earliest: 70_000, latest: 72_000 }) }
  expect event_for(request, 500, false) == :clock(Reading { earliest: 70_000, latest: 72_000 })
  expect event_for(request, 1500, false) == :clock(Reading { earliest: 70_900, latest: 73_100 })

  last = Reading { earliest: 0, latest: time.max_millis }
  expect event_for(Request { sent_at: 0, news: :clock(last) }, 1, false) is none
}

fn start_recorder() -> Recorder {
  sim.set_max_delay(0ms)  // The disk takes no time, so that the times in these tests are exact.
  io.make_folders("log")
  Recorder.start("log", "a")
}

fn Recorder.tell(edit self, news: requests.News) -> Reply {
  @handle(Request { sent_at: kernel.uptime().elapsed, news })
}

// Does what `vouch` does when no client is waiting. recording.tests has the ones that wait.
fn Recorder.save_now(edit self, event: Event) {
  now = @check_in()
  _ = @save(now, event)
}

// Lists how many milliseconds each status lasted, as the office would read them from the disk.
fn statuses() -> Text {
  log = logs.read("log").history else panic("nothing was saved")
  timeline.Timeline(log, 0).stretches
    .map(stretch => {
      "{stretch.status.name} {stretch.length.longest else panic("there was no reboot")}"
    })
    .join(", ")
}

test "a short sleep isn't rest, whatever the recorder saves next" {
  var recorder = start_recorder()
  _ = recorder.tell(:duty(:rest))
  _ = tasks.sleep(3s)
  recorder.save_now(:alive)

  asleep = each(500ms, 5s, 19s, 8h)
  Process.time_asleep += asleep
  match each(0..4) {
    0 => recorder.save_now(:alive)
    1 => recorder.save_now(:stop)
    2 => _ = recorder.tell(:duty(:driving))
    else => _ = recorder.tell(:clock(Reading { earliest: 5, latest: 6 }))
  }

  expect statuses().starts_with("undeclared 0, rest 3000, off {asleep.ms() + 2000}")
}

test "a sleep is noticed once, even if the request that follows it is refused" {
  var recorder = start_recorder()
  _ = recorder.tell(:duty(:rest))
  Process.time_asleep += 5s
  early = Request { sent_at: kernel.uptime().elapsed + 1, news: :duty(:rest) }
  expect recorder.handle(early) == :refused(:other_clock)

  _ = tasks.sleep(1s)
  _ = recorder.tell(:duty(:driving))
  _ = tasks.sleep(9s)
  recorder.save_now(:alive)
  expect statuses() == "undeclared 0, off 7000, undeclared 1000, driving 9000"
}

test "a reading that waited through a sleep allows for the error in measuring it" {
  var recorder = start_recorder()
  _ = tasks.sleep(1s)
  reading = Reading { earliest: 70_000, latest: 70_000 }
  request = Request { sent_at: kernel.uptime().elapsed, news: :clock(reading) }
  Process.time_asleep += 4s
  expect recorder.handle(request) == :saved("1.3")
  expect last_event() == :clock(Reading { earliest: 71_600, latest: 76_400 })

  // The next reading didn't wait, and is saved as it is.
  _ = recorder.tell(:clock(reading))
  expect last_event() == :clock(reading)
}

test "a reading that was sent before the recorder started allows for the error in measuring sleep" {
  reading = Reading { earliest: 70_000, latest: 70_000 }
  request = Request { sent_at: kernel.uptime().elapsed, news: :clock(reading) }
  Process.time_asleep += 4s
  var recorder = start_recorder()
  expect recorder.handle(request) == :saved("1.2")
  expect last_event() == :clock(Reading { earliest: 71_600, latest: 76_400 })
}

test "a request may be ten seconds late, and no more" {
  var recorder = start_recorder()
  request = Request { sent_at: kernel.uptime().elapsed, news: :duty(:rest) }
  _ = tasks.sleep(10s)
  expect recorder.handle(request) == :saved("1.2")
  _ = tasks.sleep(1ms)
  expect recorder.handle(request) == :refused(:stale) and last_event() == :resume
}

fn last_event() -> Event? { logs.read("log").history?.last().event }

type Pause = Int where 0 <= it <= 25_000
type Nap = Int where 500 <= it <= 25_000

type Step =
  | pause(Pause)
  | sleep(Nap)
  | heartbeat
  | tell(entries.Duty, waited: Pause)
  | restart(Pause)

test "no time that the recorder was away for is driving or rest" (steps: List<Step>) {
  var recorder = start_recorder(), absences = List<(Int, Int)>()
  _ = recorder.tell(:duty(:rest))
  for step in steps + [:heartbeat] {
    before = kernel.uptime().elapsed
    match step {
      :pause(ms) => {
        _ = tasks.sleep(Duration.from_ms(ms))
        if ms > 20_000 { absences.push((before, before + ms)) }
      }
      :sleep(ms) => {
        Process.time_asleep += Duration.from_ms(ms)
        absences.push((before, before + ms))
      }
      :heartbeat => recorder.save_now(:alive)
      :tell(duty, waited) =>
        _ = recorder.handle(Request { sent_at: max(before - waited, 0), news: :duty(duty) })
      :restart(ms) => {
        _ = tasks.sleep(Duration.from_ms(ms))
        absences.push((before, before + ms))
        recorder = start_recorder()
      }
    }
  }

  log = logs.read("log").history else panic("nothing was saved")
  for stretch in timeline.Timeline(log, 0).stretches {
    (start, end) = (stretch.from.elapsed, stretch.to.elapsed)
    expect start <= end
    if stretch.status is :driving | :rest {
      expect absences.all(((from, to)) => min(end, to) <= max(start, from))
    }
  }
}
