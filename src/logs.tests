import system { FakeDisk }

with Fs, Disk, FileInfo, FileControl = FakeDisk.new()

const first_file = "log/000001.log"

// Saves a startup that rests and then drives, and adds the label of each entry once it's saved.
fn save_startup(edit saved: List<Text>) {
  io.make_folders("log")
  var writer = Writer.begin("log")
  events: List<Event> = [:start("a"), :duty(:rest), :duty(:driving), :stop]
  for i, event in events { saved.push(writer.save(1000 * i, event).label()) }
}

fn save_startups(count: Int) {
  var saved = List<Text>()
  for _ in 0..count { save_startup(edit saved) }
}

fn labels() -> List<Text> {
  log = read("log").history else return []
  [log.first.label()] + log.legs.map(leg => leg.end.label())
}

test "each startup gets the next number and its own file" {
  save_startups(2)
  Fs.files["log/2.log"] = copy "not one of ours".bytes
  expect labels().join(" ") == "1.1 1.2 1.3 1.4 2.1 2.2 2.3 2.4"
  expect read("log").flaws.is_empty()
}

test "whenever the power fails, what was saved stays, and the next startup changes none of it" {
  var saved = List<Text>()
  Disk.power_loss_after = each(0..16)
  save_startup(edit saved) catch _ {}
  Disk.restart(each(0..10))
  left = copy (Fs.files.get(first_file) else [])

  save_startup(edit saved)
  expect Fs.files[first_file].starts_with(left)
  expect labels().filter(label => saved.has(label)) == saved
  expect read("log").flaws.is_empty()
}

test "a full disk doesn't use up startup numbers" {
  save_startups(1)
  room = replace(edit Fs.free_bytes, 0)
  for _ in 0..3 { expect save_startups(1) fails io.Error { reason: :full, .. } }
  Fs.free_bytes = room
  save_startups(1)
  expect labels().last() == "2.4"
}

test "a line that's damaged, removed or moved is reported, and the rest are read" {
  save_startups(1)
  var lines = io.read_text(first_file).lines().map(line => "{line}\n")
  match each(0..3) {
    0 => lines[1] = lines[1].replace("rest", "test")
    1 => lines[1] = ""
    else => lines.swap(1, 2)
  }

  Fs.files[first_file] = lines.join("").into_bytes()
  expect labels().join(" ") == "1.1 1.3 1.4" and read("log").flaws == [:damaged(1)]
}

test "a line that's repeated or added is reported, and isn't read as an entry" {
  save_startups(1)
  var lines = io.read_text(first_file).lines().map(line => "{line}\n")
  lines.insert(2, each(lines[0], lines[1], "junk\n"))
  Fs.files[first_file] = lines.join("").into_bytes()
  expect labels().join(" ") == "1.1 1.2 1.3 1.4" and read("log").flaws == [:damaged(1)]
}

test "startups keep their order when their names grow a digit" {
  io.make_folders("log")
  Fs.files["log/999999.log"] = []
  save_startups(3)
  expect labels().filter(label => label.ends_with(".1")).join(" ") == "999999.1 1000000.1 1000001.1"
}

test "an end that's too long to be one torn line is damage" {
  save_startups(1)
  Fs.files[first_file].grow_by(512, 0)
  expect labels().size == 4 and read("log").flaws == [:damaged(1)]
}

test "a missing startup is reported, unless it's older than all the others" {
  save_startups(4)
  io.remove(first_file)
  io.remove("log/000003.log")
  expect read("log").flaws == [:missing(3, 3)]
}

test "the newest file may be empty, since the power may fail before its first entry" {
  save_startups(1)
  Fs.files["log/000002.log"] = []
  expect read("log").flaws.is_empty()
}

test "an older file may hold just the torn start of its first entry" {
  save_startups(2)
  Fs.files[first_file].truncate(20)
  expect labels().first() == "2.1" and read("log").flaws.is_empty()
}

test "another startup's entries aren't believed" {
  save_startups(1)
  io.copy_file(first_file, "log/000002.log")
  expect labels().size == 4 and read("log").flaws == [:damaged(2)]
}

test "the longest line could be torn without counting as damage" {
  reading = entries.Reading { earliest: 253_402_300_799_999, latest: 253_402_300_799_999 }
  event = each(Event.clock(reading), Event.start("0".repeat(36)))
  most = Int.max_value()
  expect Entry { startup: most, number: most, elapsed: most / 1_000_000, event }.line().size
    < max_torn_bytes
}
