// What Linux knows about time even when its date is wrong.
import io
import unix
import ./entries { Elapsed }

// Two counts of milliseconds, which setting the date doesn't move. Only `elapsed` counts sleep.
pub data Uptime { elapsed: Elapsed, awake: Size }

pub fn uptime() -> Uptime {
  // Sleep shows as a difference between two clocks, so each count has to come from its own.
  claim any Process.read_clock(which) returned nanos {
    which is :since_boot and result.elapsed == nanos / 1_000_000
  }

  claim any Clock.monotonic_micros() returned micros { result.awake == micros / 1000 }

  Uptime {
    elapsed: Process.read_clock(:since_boot) / 1_000_000,
    awake: Clock.monotonic_micros() / 1000,
  }
}

// The kernel draws this at random at each boot.
pub fn boot_id() -> Text { io.read_text("/proc/sys/kernel/random/boot_id").trim() }
