// Divides a timeline into shifts, which lie between its long rests.
import ./placement { Length }
import ./timeline { Stretch }

// The positions of a run of stretches. It goes up to `end`, and doesn't include it.
pub data Shift { start: Size, end: Size } where start < end

pub fn is_at_least(ms: Int, pause: Duration) -> Bool { ms >= pause.micros().ceil_div(1000) }

// Whether the stretch is a rest that surely lasted this long.
pub fn is_pause(stretch: Stretch, pause: Duration) -> Bool {
  stretch.status is :rest and is_at_least(stretch.length.shortest, pause)
}

// Takes out the long rests, and returns each unbroken run that's left.
pub fn split(stretches: [Stretch], long_rest: Duration) -> List<Shift> {
  var found = List<Shift>(), start: Size = 0
  for position, stretch in stretches {
    if is_pause(stretch, long_rest) {
      if start < position { found.push(Shift { start, end: position }) }
      start = position + 1
    }
  }

  if start < stretches.size { found.push(Shift { start, end: stretches.size }) }
  found
}

// Adds up each stretch's own range. Returns the driving, and then the unknown time.
pub fn totals(stretches: [Stretch]) -> (Length, Length) {
  var driving = placement.no_time, unknown = placement.no_time
  for stretch in stretches {
    match stretch.status {
      :driving => driving = driving.followed_by(stretch.length)
      :undeclared | :lapsed | :off | :lost => unknown = unknown.followed_by(stretch.length)
      :rest => {}
    }
  }

  (driving, unknown)
}
