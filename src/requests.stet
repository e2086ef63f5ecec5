// How other programs tell the recorder what has happened: one line of JSON each way, on a Unix
// socket in the log's folder.
import error
import json { Json }
import net
import streams
import tasks
import ./entries { Duty, Elapsed, Reading }
import ./kernel

const max_line_bytes = 1024
const reply_timeout = 30s

pub type News = duty(Duty) | clock(Reading)

// The sender notes the elapsed time, so that waiting for a busy recorder doesn't move the news.
pub data Request { sent_at: Elapsed, news: News }

pub type Reply = saved(label: Text) | refused(Refusal)

pub table Refusal | message: LogLine {
  unreadable      | "the recorder couldn't read the request"
  stale           | "the request took too long to reach the recorder"
  other_clock     | "the recorder doesn't count elapsed time as this program does"
  out_of_range    | "a clock reading has to lie in the years 1970 to 9999"
}

pub Request is Json
pub Reply is Json

pub fn socket_in(folder: Path) -> Path { "{folder}/recorder.sock" }

// Returns none if no whole message arrives in time, whatever the cause.
pub fn receive<T: Json + Owned>(connection: net.Conn, timeout: Duration) -> T? {
  var lines = streams.LineReader.new_fail_fast(max_line_bytes)
  has_line = tasks.limit_waits(timeout, () => connection.next_line(edit lines)) catch _ { false }
  if has_line { json.try_decode<T>(try lines.line().utf8()) } else { none }
}

// Returns the label of the new entry, once the recorder has saved it.
pub fn tell(folder: Path, news: News) -> Text {
  request = Request { sent_at: kernel.uptime().elapsed, news }
  connection = net.connect_at(socket_in(folder)) catch e {
    fail error.other("not saved: can't reach the recorder: {e}")
  }

  connection.add("{json.encode(request)}\n")
  match receive<Reply>(connection, reply_timeout) {
    some(:saved(label)) => label
    some(:refused(refusal)) => fail error.other("not saved: {refusal.message}")
    none => fail error.other("the recorder didn't answer, so this may not be saved")
  }
}
