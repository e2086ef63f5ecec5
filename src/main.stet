// dutylog records a driver's duty through power cuts, and works out the true times afterward.
import cli

// Records a driver's duty, and works out when each stretch of it really happened.
data Options is cli.Cli {}

fn main() -> u8 {
  _ = cli.read<Options>("dutylog") catch e { return cli.report(e) }
  0
}
