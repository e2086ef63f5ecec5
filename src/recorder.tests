import time
import ./entries { Reading }

const booted = Uptime { elapsed: 7000, awake: 0 }

test "a heartbeat may be ten seconds late, and no more" {
  expect not was_away(booted, Uptime { elapsed: 27_000, awake: 19_990 })
  expect was_away(booted, Uptime { elapsed: 27_001, awake: 20_001 })
}

test "even a second of sleep is an absence" {
  expect was_away(booted, Uptime { elapsed: 9000, awake: 1000 })
}

test "a reading that had to wait is moved on, and made less sure" {
  request = Request { sent_at: 500, news: :clock(Reading { earliest: 70_000, latest: 72_000 }) }
  expect event_for(request, 500) == :clock(Reading { earliest: 70_000, latest: 72_000 })
  expect event_for(request, 1500) == :clock(Reading { earliest: 70_900, latest: 73_100 })

  last = Reading { earliest: 0, latest: time.max_millis }
  expect event_for(Request { sent_at: 0, news: :clock(last) }, 1) is none
}
