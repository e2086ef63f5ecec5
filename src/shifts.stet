// Divides a timeline into shifts, which lie between its long rests.
import ./placement { Length }
import ./stretches { Stretch }
import ./truth { World }

// The positions of a run of stretches. It goes up to `end`, and doesn't include it.
pub data Shift { start: Size, end: Size } where start < end

pub spec fn is_rest_of(stretch: Stretch, least: Duration) -> Bool {
  stretch.status is :rest and stretch.length.shortest * 1000 >= least.micros()
}

// Whether each side of the shift has a rest this long, or else an end of the log.
pub spec fn Shift.is_between_rests(self, stretches: [Stretch], least: Duration) -> Bool {
  @end <= stretches.size
    and (@start == 0 or is_rest_of(stretches[@start - 1], least))
    and (@end == stretches.size or is_rest_of(stretches[@end], least))
}

pub fn is_at_least(ms: Int, pause: Duration) -> Bool { ms >= pause.micros().ceil_div(1000) }

// Whether the stretch is a rest that surely lasted this long.
pub fn is_pause(stretch: Stretch, pause: Duration) -> Bool {
  stretch.status is :rest and is_at_least(stretch.length.shortest, pause)
}

// Takes out the long rests, and returns each unbroken run that's left.
pub fn split(stretches: [Stretch], long_rest: Duration) -> List<Shift> {
  // A long rest is in no shift, and any other stretch is in exactly one.
  claim every i, stretch in stretches {
    result.count(shift => shift.start <= i < shift.end)
      == if is_rest_of(stretch, long_rest) { 0 } else { 1 }
  }

  // Nothing else divides two shifts, and they keep their recorded order.
  claim every shift in result { shift.is_between_rests(stretches, long_rest) }
  claim every i in 1..result.size { result[i - 1].end < result[i].start }

  var found = List<Shift>(), start: Size = 0
  for position, stretch in stretches {
    invariant start <= position and (start == 0 or is_rest_of(stretches[start - 1], long_rest))
    invariant every shift in found { shift.end < start }
    invariant every i in start..position { not is_rest_of(stretches[i], long_rest) }
    invariant every i in 0..stretches.size {
      found.count(shift => shift.start <= i < shift.end)
        == if i >= start or is_rest_of(stretches[i], long_rest) { 0 } else { 1 }
    }

    if is_pause(stretch, long_rest) {
      if start < position { found.push(Shift { start, end: position }) }
      start = position + 1
    }
  }

  if start < stretches.size { found.push(Shift { start, end: stretches.size }) }
  found
}

// Adds up each stretch's own range. Returns the driving, and then the unknown time.
pub fn totals(stretches: [Stretch]) -> (Length, Length) {
  claim every world: World {
    if every stretch in stretches { stretch.is_true(world) } {
      result.0.allows(stretches.sum(stretch => if stretch.status is :driving {
        stretch.lasted(world)
      } else {
        0
      }))
        and result.1.allows(stretches.sum(stretch => if stretch.status is :driving | :rest {
          0
        } else {
          stretch.lasted(world)
        }))
    }
  }

  var driving = placement.no_time, unknown = placement.no_time
  for stretch in stretches {
    match stretch.status {
      :driving => driving = driving.followed_by(stretch.length)
      :undeclared | :lapsed | :off | :lost => unknown = unknown.followed_by(stretch.length)
      :rest => {}
    }
  }

  (driving, unknown)
}
