// What a timeline is made of, and what the claims about it may say.
import ./drift { Drift, real_length }
import ./entries { Duty, Entry }
import ./history { Leg, Status }
import ./placement { Length, Window }
import ./truth { Period, World }

// A time with one status, from one entry to a later one.
pub data Stretch {
  status: Status,
  from: Entry,
  to: Entry,
  start: Window,
  end: Window,
  length: Length,
}

pub spec fn Stretch.allows(self, start: Int, end: Int) -> Bool {
  @start.allows(start) and @end.allows(end) and @length.allows(end - start)
}

pub spec fn Stretch.is_true(self, world: World) -> Bool {
  @allows(world.time_of(@from), world.time_of(@to))
}

pub spec fn Stretch.lasted(self, world: World) -> Int { world.time_of(@to) - world.time_of(@from) }

// Whether it really lasted its elapsed time, give or take the drift, if the recorder was on.
spec fn Stretch.keeps_time(self, world: World) -> Bool {
  @status.counts_as_interruption()
    or truth.could_pass(@lasted(world), @to.elapsed - @from.elapsed, world.drift, false)
}

// Whether the length lies within the whole elapsed time, give or take the drift, rounded outward.
pub spec fn is_narrow(length: Length, from: Entry, to: Entry, drift: Int) -> Bool {
  counted = to.elapsed - from.elapsed
  length.longest is some(longest)
    and (longest - counted - 1) * 1_000_000 < counted * drift
    and (counted - length.shortest - 1) * 1_000_000 < counted * drift
}

spec fn are_consecutive(stretches: [Stretch]) -> Bool {
  every i in 1..stretches.size { stretches[i - 1].to == stretches[i].from }
}

// Whether the stretches really began, ended and lasted as shown, one straight after another.
pub spec fn happened_as_shown(world: World, stretches: [Stretch]) -> Bool {
  (every stretch in stretches { stretch.is_true(world) }) and are_consecutive(stretches)
}

// The same of their lengths alone, however wrongly they're dated.
pub spec fn lasted_as_shown(world: World, stretches: [Stretch]) -> Bool {
  (every stretch in stretches { stretch.length.allows(stretch.lasted(world)) })
    and are_consecutive(stretches)
}

// How much of the period these stretches spend in a duty.
pub spec fn spent_in_stretches(
  world: World,
  stretches: [Stretch],
  duty: Duty,
  period: Period,
) -> Int {
  stretches.sum(stretch => {
    if stretch.status.counts_as(duty) { world.overlap(stretch.from, stretch.to, period) } else { 0 }
  })
}

// Whether the stretches run from one entry to another, and each ends as the next begins.
pub spec fn run_between(stretches: [Stretch], first: Entry, last: Entry) -> Bool {
  (stretches.first()?.from else last) == first
    and (stretches.last()?.to else first) == last
    and every i in 1..stretches.size {
      stretches[i - 1].to == stretches[i].from and stretches[i - 1].end == stretches[i].start
    }
}

// Makes this stretch cover the one that comes straight after it too.
fn Stretch.extend(edit self, next: Stretch, drift: Drift) {
  claim every world: World {
    if world.drift == drift
        and old @to == next.from
        and old @status == next.status
        and (old self).is_true(world)
        and (old self).keeps_time(world)
        and next.is_true(world)
        and next.keeps_time(world) {
      @is_true(world) and @keeps_time(world)
    }
  }

  (@to, @end) = (next.to, next.end)
  @length = if @status.is_interruption {
    @length.followed_by(next.length)
  } else {
    // Adding up the parts would round the drift outward once for each.
    real_length(@to.elapsed - @from.elapsed, drift, may_have_slept: false)
  }
}

// Whether each mark really lies in its window, and is as far from the next as their gap says.
pub spec fn marks_are_placed(
  world: World,
  marks: [Entry],
  windows: [Window],
  gaps: [Length],
) -> Bool {
  placement.could_be_true(marks.map(mark => Int(world.time_of(mark))), windows, gaps)
}

// Joins the legs that have one status. Leg i runs from mark i to the next, and lasts gaps[i].
pub fn join(
  legs: [Leg],
  marks: [Entry],
  windows: [Window],
  gaps: [Length],
  drift: Drift,
) -> List<Stretch> {
  require marks.size == windows.size == legs.size + 1 and gaps.size == legs.size
  proved require every i, leg in legs { leg.end == marks[i + 1] }
  proved require every i, leg in legs {
    leg.status.counts_as_interruption()
      or (leg.boot is :same and is_narrow(gaps[i], marks[i], leg.end, drift))
  }

  claim run_between(result, marks[0], marks[legs.size])
  claim result.last()?.status == legs.last()?.status
  claim every stretch in result {
    stretch.status.counts_as_interruption()
      or is_narrow(stretch.length, stretch.from, stretch.to, drift)
  }

  claim every world: World, duty: Duty, period: Period {
    spent_in_stretches(world, result, duty, period)
      == history.spent_in_legs(world, marks[0], legs, duty, period)
  }

  claim every world: World {
    if world.drift == drift
        and (every i, leg in legs { leg.is_true(marks[i], world) })
        and marks_are_placed(world, marks, windows, gaps) {
      every stretch in result { stretch.is_true(world) }
    }
  }

  var stretches = List<Stretch>()
  for i, leg in legs {
    invariant run_between(stretches, marks[0], marks[i])
    invariant if stretches.last() is some(last) { last.end == windows[i] }
    invariant every world: World, duty: Duty, period: Period {
      spent_in_stretches(world, stretches, duty, period)
        == history.spent_in_legs(world, marks[0], legs[..i], duty, period)
    }

    stretch = Stretch {
      status: leg.status,
      from: marks[i],
      to: marks[i + 1],
      start: windows[i],
      end: windows[i + 1],
      length: gaps[i],
    }

    if edit stretches.last() is some(last) and last.status == stretch.status {
      last.extend(stretch, drift)
    } else {
      stretches.push(stretch)
    }
  }

  for edit stretch in stretches {
    stretch.length = stretch.length.between(stretch.start, stretch.end)
  }

  stretches
}
