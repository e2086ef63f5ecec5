// Writes logs for the office's commands, and reads back what they print. The other files in this
// folder each test one subject, on logs whose answers were worked out by hand.
import time
import server/scenarios { CommandResult, read_file, write_file }
import ../entries { Entry, Event, Reading }
import ../logs
import ../main
import ../zones

with scenarios

// Runs the scene on a simulated computer that has dutylog, and no log yet.
pub fn with_office(scene: fn()) { scenarios.run(main.main, autostart: false, scene) }

pub fn install_chicago_zone() {
  write_file("/usr/share/zoneinfo/America/Chicago", zones.fixed("CST", -6h))
}

// Makes a reading of the time in `text`, or of one that comes some while after it.
pub fn clock(text: Str, accuracy: Duration = 1s, after: Duration = 0s) -> Event {
  ms = ((time.parse(text) else panic("not a time")) + after).ms()
  :clock(Reading { earliest: ms - accuracy.ms(), latest: ms + accuracy.ms() })
}

// Each event comes with its elapsed time.
pub fn write_startup(startup: Int, events: [(Duration, Event)]) {
  var lines = ""
  for i, (elapsed, event) in events {
    lines.add("{Entry { startup, number: i + 1, elapsed: elapsed.ms(), event }.line()}\n")
  }

  write_file("log/{logs.file_name(startup)}", lines)
}

pub fn damage_startup(startup: Int, damaged: fn(Str) -> Text) {
  name = "log/{logs.file_name(startup)}"
  write_file(name, damaged(read_file(name) else panic("the startup hasn't been written")))
}

// A night with two power cuts, and no clock reading between them.
pub fn with_night(scene: fn()) {
  with_office(() => {
    write_startup(1, [
      (0s, :start("a")),
      (1m, :duty(:driving)),
      (1h, clock("2027-03-01T19:00:00Z")),
      (3h, :duty(:rest)),
      (4h, :alive),
    ])
    write_startup(2, [(0s, :start("b")), (1m, :duty(:driving)), (91m, :alive)])
    write_startup(3, [(0s, :start("c")), (1m, :duty(:rest)), (2h, clock("2027-03-02T03:00:00Z"))])
    scene()
  })
}

// Returns the cells of each row below the heading.
pub fn rows_of(shown: CommandResult) -> List<List<Text>> {
  printed = shown.stdout.cut_text("\n\n").0
  printed.lines()[1..].map(line => {
    line.split_text("  ").filter(cell => not cell.is_blank()).map(cell => "{cell.trim()}")
  })
}
