import ./entries { Event, Reading }

// Makes one startup's entries, a second apart.
fn startup(number: Int, events: [Event], from: Int = 0) -> List<Entry> {
  List.filled_by(events.size, i => {
    Entry { startup: number, number: i + 1, elapsed: from + 1000 * i, event: events[i] }
  })
}

pub fn history_of(log: [Entry], lapse: Duration? = none) -> History {
  var history = History(log[0], lapse)
  for entry in log[1..] { history.add(entry) }
  history
}

fn legs_of(log: [Entry]) -> Text {
  history_of(log).legs.map(leg => "{leg.status.name} {leg.boot.name} {leg.end.label()}").join(", ")
}

const resting: List<Event> = [:start("a"), :duty(:rest), :alive, :alive]

test "heartbeats and a repeated duty are left out, and readings are kept" {
  reading = Reading { earliest: 5, latest: 6 }
  log = startup(1, resting + [:duty(:rest), :clock(reading), :duty(:driving), :alive, :stop])
  expect legs_of(log) == "undeclared same 1.2, rest same 1.6, rest same 1.7, driving same 1.9"
}

test "rest ends at the last entry before a power cut, and doesn't resume after it" {
  expect legs_of(startup(1, resting) + startup(2, [:start("b"), :alive]))
    == "undeclared same 1.2, rest same 1.4, off new 2.1, undeclared same 2.2"
}

test "a restart within a boot keeps the elapsed time, unless that went back" {
  expect legs_of(startup(1, resting) + startup(2, [:start("a")], 9000)).ends_with("off same 2.1")
  expect legs_of(startup(1, resting) + startup(2, [:start("a")], 10)).ends_with("off unsure 2.1")
}

test "sleep isn't rest" {
  expect legs_of(startup(1, resting + [:resume, :alive]))
    == "undeclared same 1.2, rest same 1.4, off same 1.5, undeclared same 1.6"
}

test "a lost entry may have been a change of duty" {
  var log = startup(1, resting + [:duty(:driving), :alive, :alive])
  _ = log.remove(4)
  expect legs_of(log) == "undeclared same 1.2, rest same 1.4, lost same 1.6, undeclared same 1.7"
}

test "without its first entry, a startup may belong to any boot" {
  headless = copy startup(2, resting, 9000)[3..]
  expect legs_of(startup(1, resting) + headless + startup(3, [:start("a")], 20_000))
    .ends_with("lost unsure 2.4, off unsure 3.1")
}

test "a missing startup is lost time" {
  expect legs_of(startup(1, resting) + startup(3, [:start("c")])).ends_with("lost new 3.1")
}

test "time that the recorder didn't count isn't rest, even within a startup" {
  var log = startup(1, resting + [:alive, :alive])
  log[4].elapsed = 2500
  expect legs_of(log) == "undeclared same 1.2, rest same 1.4, off unsure 1.5, undeclared same 1.6"
}

test "the last duty given is known, even if it has no leg yet or a power cut came after it" {
  setting_off = startup(1, resting + [:duty(:driving)])
  expect history_of(setting_off).last_given == :driving
  expect history_of(setting_off + startup(2, [:start("b"), :alive])).last_given == :driving
  expect history_of(startup(1, [:duty(:rest)])).last_given == :rest
  expect history_of(startup(1, [:start("a"), :alive])).last_given is none
}
