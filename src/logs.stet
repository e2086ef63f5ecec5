// The log on disk: a folder with one file for each startup. No startup writes after another's
// bytes, so a line that was torn by a power cut needs no repair, and can't harm a later one.
import io
import ./entries { Elapsed, Entry, Event, Serial }
import ./history { History }
import ./placement { Window }
import ./trust

// Only one entry is ever unsynced, and no line that the recorder writes is longer than this.
const max_torn_bytes = 192

pub fn file_name(startup: Int) -> Text { "{startup.zero_pad(6)}.log" }

fn startup_named(name: Str) -> Serial? {
  startup = try Serial.of(try name.trim_suffix(".log").to_int())
  if name == file_name(startup) { startup } else { none }
}

fn startups_in(folder: Path) -> List<Serial> {
  io.list_names(folder).filter_map(name => startup_named(name)).sorted()
}

// Adds the entries of one startup.
pub unique type Writer { file: io.Appender, startup: Serial, next_number: Serial = 1 }

// Begins the next startup. The caller has to keep other recorders out of the folder.
pub fn Writer.begin(folder: Path) -> Writer {
  var startup = startups_in(folder).last() else 1

  // An empty file is used again, so that restarting on a full disk doesn't pile them up.
  if io.stat("{folder}/{file_name(startup)}") is some(last) and last.size > 0 {
    startup = startup.checked_add(1) else fail io.error(folder, :too_large)
  }

  file = io.open_appender("{folder}/{file_name(startup)}", wait: 0s, append_only: true)
  Writer { file, startup }
}

// Returns the entry once it would survive a power cut. Don't use the Writer again after a failure.
pub fn Writer.save(edit self, elapsed: Elapsed, event: Event) -> Entry {
  claim if succeeds {
    result == Entry { startup: old @startup, number: old @next_number, elapsed, event }
      and @next_number == old @next_number + 1
      and @file.added == old @file.added + result.line().bytes + ['\n']
      and @file.synced_size == @file.size
  }

  entry = Entry { startup: @startup, number: @next_number, elapsed, event }
  @file.add(entry.line().into_bytes() + ['\n'])
  @file.sync()
  @next_number += 1
  entry
}

pub type Flaw = damaged(startup: Int) | missing(first: Int, last: Int)

// The clock readings that lay wholly outside the trusted days.
pub data Distrusted { count: Int, first: Entry, last: Entry }

pub type Contents {
  pub readonly trusted: Window,
  pub readonly lapse: Duration?,
  pub readonly history: History? = none,  // none if there are no entries
  pub readonly flaws: List<Flaw> = [],
  pub readonly distrusted: Distrusted? = none,
  pub readonly is_end_readable: Bool = false,  // whether the newest file ends in a good entry
}
  // A reading outside the trusted days never gets as far as the vote or the timeline.
  claim if @history is some(log) {
    every entry in log.entries { not trust.lies_outside(entry, @trusted) }
  }

  claim if @history is some(log) { log.lapse == @lapse }

// A distrusted reading still shows that the recorder was on, so it's added as a heartbeat.
fn Contents.add(edit self, entry: Entry) {
  claim @history is some(log)
    and log.last()
      == if trust.lies_outside(entry, @trusted) { Entry { ..entry, event: :alive } } else { entry }

  var kept = entry
  if trust.is_distrusted(entry, @trusted) {
    kept.event = :alive
    so_far = @distrusted else Distrusted { count: 0, first: entry, last: entry }
    @distrusted = Distrusted { ..so_far, count: so_far.count + 1, last: entry }
  }

  if edit @history is some(log) { log.add(kept) } else { @history = History(kept, @lapse) }
}

fn Contents.read_startup(edit self, folder: Path, startup: Serial, is_newest: Bool) {
  var last_number = 0, skipped_bytes = 0, is_damaged = false, ends_in_entry = false
  io.open("{folder}/{file_name(startup)}").into_reader().each_line(line => {
    if entries.parse(line) is some(entry)
        and entry.startup == startup
        and entry.number > last_number {
      if skipped_bytes > 0 or entry.number - 1 != last_number { is_damaged = true }
      last_number = entry.number
      ends_in_entry = true
      @add(entry)
    } else {
      skipped_bytes += line.size + 1
      ends_in_entry = false
    }
  })

  // An empty file is used again, so one that has a later one after it has lost what it held.
  is_emptied = last_number == 0 and skipped_bytes == 0 and not is_newest
  if is_damaged or is_emptied or skipped_bytes > max_torn_bytes { @flaws.push(:damaged(startup)) }
  if is_newest { @is_end_readable = ends_in_entry }
}

// Reads every entry that's whole. This takes no lock, so that it never holds the recorder up.
pub fn read(folder: Path, trusted: Window = Window {}, lapse: Duration? = none) -> Contents
    uses files.read, Stdin {
  claim if succeeds { result.trusted == trusted and result.lapse == lapse }

  var contents = Contents { trusted, lapse }
  startups = startups_in(folder)
  for i, startup in startups {
    if i > 0 and startups[i - 1] != startup - 1 {
      contents.flaws.push(:missing(startups[i - 1] + 1, startup - 1))
    }

    contents.read_startup(folder, startup, is_newest: i == startups.size - 1)
  }

  contents
}
