// Judges a shift against a driving limit. All numbers are in milliseconds.
part proofs/verdicts

import ./drift { Drift }
import ./entries { Entry }
import ./history { History }
import ./placement { Length }
import ./shifts { Shift }
import ./stretches { Stretch, lasted_as_shown, spent_in_stretches }
import ./timeline { Timeline }
import ./truth { Period, World }

// A span is all of the time from the first driving through the last.
pub type Measure = driving | span

// The measure may not exceed the limit, and a rest as long as the pause starts it afresh.
pub data Rule { name: Text, measure: Measure, limit: Duration, pause: Duration }
  where limit > 0s and pause > 0s

// Driving that surely had no pause, from where it first begins to where it last ends. `least` is
// its measure by the shortest lengths.
pub data Piece { from: Entry, to: Entry, least: Int }

pub type Verdict = over(List<Piece>) | within | within_so_far | unsure

// Whether the driver may have rested for the whole period, since no recorded driving interrupts it.
spec fn may_be_rest(world: World, stretches: [Stretch], period: Period) -> Bool {
  every stretch in stretches {
    if stretch.status is :driving {
      world.time_of(stretch.to) <= period.start or period.end <= world.time_of(stretch.from)
    }
  }
}

// Whether the piece begins and ends with recorded driving.
spec fn Piece.is_driven(self, stretches: [Stretch]) -> Bool {
  (any stretch in stretches { stretch.status is :driving and stretch.from == @from })
    and any stretch in stretches { stretch.status is :driving and stretch.to == @to }
}

// Whether the piece had no pause, even if all of its unknown time was rest.
spec fn Rule.had_no_pause(self, world: World, stretches: [Stretch], piece: Piece) -> Bool {
  every rest: Period {
    if world.time_of(piece.from) <= rest.start
        and rest.end <= world.time_of(piece.to)
        and may_be_rest(world, stretches, rest) {
      (rest.end - rest.start) * 1000 < @pause.micros()
    }
  }
}

// Whether the piece measured as much as it says, even if none of its unknown time was driving.
spec fn Rule.reached(self, world: World, stretches: [Stretch], piece: Piece) -> Bool {
  (start, end) = (world.time_of(piece.from), world.time_of(piece.to))
  if @measure is :span { return piece.least <= end - start }
  every period: Period {
    if period.start <= start and end <= period.end {
      piece.least <= spent_in_stretches(world, stretches, :driving, period)
    }
  }
}

// Whether the driver broke the rule in this piece, however the unknown time was spent.
spec fn Rule.was_broken(self, world: World, stretches: [Stretch], piece: Piece) -> Bool {
  piece.is_driven(stretches)
    and @had_no_pause(world, stretches, piece)
    and @reached(world, stretches, piece)
    and piece.least * 1000 > @limit.micros()
}

// Whether the driver may have gone through the period with no pause, since none was recorded in it.
spec fn Rule.may_lack_pause(self, world: World, stretches: [Stretch], period: Period) -> Bool {
  every stretch in stretches {
    if stretch.status is :rest {
      world.overlap(stretch.from, stretch.to, period) * 1000 < @pause.micros()
    }
  }
}

// Whether the moment lies in driving or in unknown time.
spec fn may_be_driving(world: World, stretches: [Stretch], moment: Int) -> Bool {
  any stretch in stretches {
    stretch.status is not :rest
      and world.time_of(stretch.from) <= moment <= world.time_of(stretch.to)
  }
}

// How much of the period is driving or unknown.
spec fn most_driving(world: World, stretches: [Stretch], period: Period) -> Int {
  stretches.sum(stretch => {
    if stretch.status is :rest { 0 } else { world.overlap(stretch.from, stretch.to, period) }
  })
}

// Whether the period keeps to the limit, even if all of its unknown time was driving.
spec fn Rule.allows(self, world: World, stretches: [Stretch], period: Period) -> Bool {
  match @measure {
    :driving => most_driving(world, stretches, period) * 1000 <= @limit.micros()
    :span => (period.end - period.start) * 1000 <= @limit.micros()
      or not may_be_driving(world, stretches, period.start)
      or not may_be_driving(world, stretches, period.end)
  }
}

// Whether the driver kept the rule in this shift, however the unknown time was spent. Any period
// that touches the shift and may lack a pause keeps to the limit. It begins inside the log, and
// unless the verdict is only `so_far`, it ends inside it too.
spec fn Rule.was_kept(
  self,
  world: World,
  stretches: [Stretch],
  shift: Shift,
  so_far: Bool,
) -> Bool {
  shift.end <= stretches.size and every period: Period {
    if world.time_of(stretches[shift.start].from) <= period.end
        and period.start <= world.time_of(stretches[shift.end - 1].to)
        and @may_lack_pause(world, stretches, period) {
      @allows(world, stretches, period)
        and world.time_of(stretches[0].from) < period.start
        and (so_far or period.end < world.time_of(stretches[stretches.size - 1].to))
    }
  }
}

// Whether the verdict is true of what really happened.
spec fn Rule.bears_out(
  self,
  world: World,
  stretches: [Stretch],
  shift: Shift,
  verdict: Verdict,
) -> Bool {
  shift.end <= stretches.size and match verdict {
    :over(pieces) => pieces.size > 0
      and every piece in pieces { @was_broken(world, stretches[shift.start..shift.end], piece) }
    :within => @was_kept(world, stretches, shift, false)
    :within_so_far => @was_kept(world, stretches, shift, true)
    :unsure => true
  }
}

fn Rule.is_exceeded_by(self, ms: Int) -> Bool { ms > @limit.ms() }

fn Rule.could_pause_in(self, length: Length) -> Bool {
  shifts.is_at_least(length.longest else return true, @pause)
}

// Cuts out each run of rest and unknown time that could have been a pause.
fn Rule.pieces(self, stretches: [Stretch]) -> List<Piece> {
  claim every piece in result { piece.is_driven(stretches) }
  claim every world: World {
    if lasted_as_shown(world, stretches) {
      every piece in result {
        @had_no_pause(world, stretches, piece) and @reached(world, stretches, piece)
      }
    }
  }

  var pieces = List<Piece>(), since_driving = placement.no_time
  for i, stretch in stretches {
    invariant every piece in pieces { piece.is_driven(stretches) }
    invariant every world: World {
      if lasted_as_shown(world, stretches) and pieces.last() is some(piece) {
        i > 0
          and world.time_of(piece.from) <= world.time_of(piece.to)
          and since_driving.allows(world.time_of(stretches[i - 1].to) - world.time_of(piece.to))
      }
    }

    invariant every world: World, period: Period {
      if lasted_as_shown(world, stretches) {
        spent_in_stretches(world, stretches[..i], :driving, period) >= 0
      }
    }

    invariant every world: World {
      if lasted_as_shown(world, stretches) {
        every piece in pieces { @had_no_pause(world, stretches, piece) }
      }
    }

    invariant every world: World {
      if lasted_as_shown(world, stretches) {
        every piece in pieces { @reached(world, stretches[..i], piece) }
      }
    }

    if stretch.status is not :driving {
      since_driving = since_driving.followed_by(stretch.length)
      continue
    }

    if not @could_pause_in(since_driving) and edit pieces.last() is some(piece) {
      between = if @measure is :span { since_driving.shortest } else { 0 }
      (piece.to, piece.least) = (stretch.to, piece.least + between + stretch.length.shortest)
    } else {
      pieces.push(Piece { from: stretch.from, to: stretch.to, least: stretch.length.shortest })
    }

    since_driving = placement.no_time
  }

  pieces
}

// Takes all unknown time for driving, and only a rest that's surely long enough for a pause.
fn Rule.could_be_broken(self, stretches: [Stretch]) -> Bool {
  claim every world: World, period: Period {
    if not result
        and lasted_as_shown(world, stretches)
        and @may_lack_pause(world, stretches, period) {
      @allows(world, stretches, period)
    }
  }

  var measured = placement.no_time, has_set_off = false
  for i, stretch in stretches {
    invariant every world: World {
      if lasted_as_shown(world, stretches) {
        every k in 0..i {
          world.time_of(stretches[k].to) <= world.time_of(stretches[i - 1].to)
        }
      }
    }

    // `measured` covers any period that has come this far with no pause.
    invariant every world: World, period: Period {
      if @measure is :driving
          and i > 0
          and lasted_as_shown(world, stretches)
          and @may_lack_pause(world, stretches, period)
          and world.time_of(stretches[i - 1].to) <= period.end
          and measured.longest is some(longest) {
        most_driving(world, stretches[..i], period) <= longest
      }
    }

    invariant every world: World, period: Period {
      if @measure is :span
          and i > 0
          and lasted_as_shown(world, stretches)
          and @may_lack_pause(world, stretches, period)
          and world.time_of(stretches[i - 1].to) <= period.end
          and may_be_driving(world, stretches[..i], period.start) {
        has_set_off
          and if measured.longest is some(longest) {
            world.time_of(stretches[i - 1].to) - period.start <= longest
          }
      }
    }

    invariant every world: World, period: Period {
      if lasted_as_shown(world, stretches) and @may_lack_pause(world, stretches, period) {
        @allows(world, stretches[..i], period)
      }
    }

    if shifts.is_pause(stretch, @pause) {
      (measured, has_set_off) = (placement.no_time, false)
    } else if stretch.status is not :rest {
      (measured, has_set_off) = (measured.followed_by(stretch.length), true)
      if @is_exceeded_by(measured.longest else return true) { return true }
    } else if @measure is :span and has_set_off {
      measured = measured.followed_by(stretch.length)  // It only counts if more driving follows.
    }
  }

  false
}

// `stretches` are those of the whole log.
pub fn Rule.judge(self, stretches: [Stretch], shift: Shift) -> Verdict {
  claim every world: World {
    if lasted_as_shown(world, stretches) and shift.is_between_rests(stretches, @pause) {
      @bears_out(world, stretches, shift, result)
    }
  }

  own = stretches[shift.start..shift.end]
  excesses = @pieces(own).filter(piece => @is_exceeded_by(piece.least))
  if not excesses.is_empty() { return :over(excesses) }

  // A shift that opens the log may have begun earlier.
  if shift.start == 0 or @could_be_broken(own) { return :unsure }

  prove every world: World {
    if lasted_as_shown(world, stretches) and shift.is_between_rests(stretches, @pause) {
      @was_kept(world, stretches, shift, shift.end == stretches.size)
    }
  } by {
    kept_inside_is_kept(world, stretches, shift, self)
  }

  if shift.end == stretches.size { :within_so_far } else { :within }
}

// From a log's entries to a shift's verdict: unless it's unsure, it's true.
pub proof fn verdicts_are_true(
  world: World,
  log: History,
  drift: Drift,
  long_rest: Duration,
  rule: Rule,
) {
  require world.drift == drift and rule.pause <= long_rest
  claim if Timeline(log, drift) returns placed and placed.is_about(world, log) {
    every shift in shifts.split(placed.stretches, long_rest) {
      if rule.judge(placed.stretches, shift) returns verdict {
        rule.bears_out(world, placed.stretches, shift, verdict)
      }
    }
  }
}
