// What the recorder saves, and how one entry is written as a line of the log.
import crc
import json { Json }
import time

// Startups are numbered from 1, and so are the entries of each startup.
pub type Serial = Int where 1 <= it

// Milliseconds since the computer booted. The kernel counts nanoseconds in 63 bits.
pub type Elapsed = Int where 0 <= it <= Int.max_value() / 1_000_000

// Milliseconds since 1970 in UTC.
pub type UnixTime = Int where 0 <= it <= time.max_millis

// What a trusted clock says the time was when its entry was made.
pub data Reading { earliest: UnixTime, latest: UnixTime } where earliest <= latest

pub type Duty = driving | rest

pub type Event =
  | start(boot_id: Text)  // Startups with the same boot ID count elapsed time from the same boot.
  | duty(Duty)
  | clock(Reading)
  | alive   // Nothing has happened, and the recorder is still on.
  | resume  // The recorder was asleep or held up for some of the time since its last entry.
  | stop

pub data Entry { startup: Serial, number: Serial, elapsed: Elapsed, event: Event }

pub Entry is Json { is_saved = true }

pub spec fn Reading.allows(self, moment: Int) -> Bool { @earliest <= moment <= @latest }

// Returns none if the times are out of range.
pub fn reading_between(earliest: Int, latest: Int) -> Reading? {
  require earliest <= latest

  Reading { earliest: try UnixTime.of(earliest), latest: try UnixTime.of(latest) }
}

// Names the entry for people, as in "3.17" for the 17th entry of the third startup.
pub fn Entry.label(self) -> Text { "{@startup}.{@number}" }

fn checksum(body: [u8]) -> Text { Int(crc.crc32(0, body)).hex(8) }

// Returns the entry's line, without its line break.
pub fn Entry.line(self) -> Text {
  body = json.encode(self)
  "{checksum(body)} {body}"
}

// Returns none if the line is torn or damaged.
pub fn parse(line: [u8]) -> Entry? {
  (sum, some(body)) = line.cut(' ') else return none
  if sum != checksum(body).bytes { return none }
  json.try_decode<Entry>(try body.utf8())
}
