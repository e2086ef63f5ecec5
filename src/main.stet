// dutylog records a driver's duty through power cuts, and works out the true times afterward.
import cli
import io
import ./recorder

// Records a driver's duty, and works out when each stretch of it really happened.
type Command =
  | record(log: cli.File)  // run the recorder, which keeps its log in the folder LOG

Command is cli.Cli

fn run(command: Command) -> u8 {
  match command {
    :record(log) => recorder.run(log.path())
  }

  0
}

pub fn main() -> u8 {
  command = cli.read<Command>("dutylog") catch e { return cli.report(e) }
  run(command) catch e { io.report(1, "dutylog: {e}") }
}
