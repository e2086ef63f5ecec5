// dutylog records a driver's duty through power cuts, and works out the true times afterward.
import cli
import io
import time
import ./entries
import ./recorder
import ./requests { News }

// Records a driver's duty, and works out when each stretch of it really happened.
type Command =
  | record(log: cli.File)  // run the recorder, which keeps its log in the folder LOG
  | drive(log: cli.File)  // tell the recorder that the driver is driving
  | rest(log: cli.File)  // tell it that the driver is resting
  | clock(log: cli.File, time: time.Timestamp, ClockOptions)  // tell it the true time

data ClockOptions {
  accuracy: Accuracy = 1s,  // how far off TIME may be, either way
}

type Accuracy = Duration where it >= 0s, "can't be negative"

Command is cli.Cli
ClockOptions is cli.Cli { accuracy as "--accuracy DURATION" }

fn tell(log: cli.File, news: News) { Console.print("saved {requests.tell(log.path(), news)}") }

// Rounds outward to whole milliseconds.
fn reading_of(now: Moment, accuracy: Accuracy) -> entries.Reading? {
  entries.reading_between(
    (now.micros() - accuracy.micros()).floor_div(1000),
    (now.micros() + accuracy.micros()).ceil_div(1000),
  )
}

fn run(command: Command) -> u8 {
  match command {
    :record(log) => recorder.run(log.path())
    :drive(log) => tell(log, :duty(:driving))
    :rest(log) => tell(log, :duty(:rest))
    :clock(log, now, options) => {
      reading = reading_of(now.moment(), options.accuracy)
        else return cli.report(cli.invalid("dutylog", requests.Refusal.out_of_range.message))

      tell(log, :clock(reading))
    }
  }

  0
}

pub fn main() -> u8 {
  command = cli.read<Command>("dutylog") catch e { return cli.report(e) }
  run(command) catch e { io.report(1, "dutylog: {e}") }
}
