// Places a chain of moments on the real timeline. All numbers are in milliseconds.

// When something may have happened. A side is none if nothing limits it.
pub data Window { earliest: Int? = none, latest: Int? = none }

// How long something may have lasted. Nothing limits how long the power was off.
pub data Length { shortest: Int, longest: Int? }
  where 0 <= shortest and (longest else shortest) >= shortest

pub const no_time = Length { shortest: 0, longest: 0 }

pub spec fn Window.allows(self, moment: Int) -> Bool {
  (@earliest else moment) <= moment <= (@latest else moment)
}

pub spec fn Length.allows(self, duration: Int) -> Bool {
  @shortest <= duration <= (@longest else duration)
}

// Whether these could be the true times, given a window for each and the gaps between them.
pub spec fn could_be_true(times: [Int], windows: [Window], gaps: [Length]) -> Bool {
  times.size == windows.size == gaps.size + 1
    and (every i in 0..windows.size { windows[i].allows(times[i]) })
    and (every i in 0..gaps.size { gaps[i].allows(times[i + 1] - times[i]) })
}

spec fn is_within(inner: Window, outer: Window) -> Bool {
  (if outer.earliest is some(limit) { inner.earliest is some(own) and own >= limit })
    and (if outer.latest is some(limit) { inner.latest is some(own) and own <= limit })
}

// Whether both sides of `next` are at least `distance` after the same sides of `first`.
pub spec fn keeps_distance(first: Window, next: Window, distance: Int) -> Bool {
  (if first.earliest is some(from) { next.earliest is some(to) and to - from >= distance })
    and (if next.latest is some(to) { first.latest is some(from) and to - from >= distance })
}

// Whether the two earliest times are a distance apart that the gap allows, and the two latest too.
spec fn are_tight(first: Window, next: Window, gap: Length) -> Bool {
  keeps_distance(first, next, gap.shortest)
    and (if gap.longest is some(longest) { keeps_distance(next, first, -longest) })
}

// Whether `next` has nothing more to learn from `first`.
spec fn is_settled(first: Window, next: Window, gap: Length) -> Bool {
  (if first.earliest is some(from) { next.earliest is some(to) and to - from >= gap.shortest })
    and (if first.latest is some(from) and gap.longest is some(longest) {
      next.latest is some(to) and to - from <= longest
    })
}

pub fn Window.is_empty(self) -> Bool {
  @earliest is some(earliest) and @latest is some(latest) and earliest > latest
}

fn later(a: Int?, b: Int?) -> Int? {
  if a is some(x) and b is some(y) { max(x, y) } else { a else b }
}

fn sooner(a: Int?, b: Int?) -> Int? {
  if a is some(x) and b is some(y) { min(x, y) } else { a else b }
}

fn plus(a: Int?, b: Int?) -> Int? { (try a) + (try b) }
fn minus(a: Int?, b: Int?) -> Int? { (try a) - (try b) }

pub fn Length.followed_by(self, next: Length) -> Length {
  Length { shortest: @shortest + next.shortest, longest: plus(@longest, next.longest) }
}

// Narrows a length by when it started and ended, which mustn't contradict it.
pub fn Length.between(self, start: Window, end: Window) -> Length {
  claim every from: Int, to: Int {
    if start.allows(from) and end.allows(to) and @allows(to - from) { result.allows(to - from) }
  }

  Length {
    shortest: max(@shortest, minus(end.earliest, start.latest) else @shortest),
    longest: sooner(@longest, minus(end.latest, start.earliest)),
  }
}

fn Window.narrowed_by_previous(self, previous: Window, gap: Length) -> Window {
  Window {
    earliest: later(@earliest, plus(previous.earliest, gap.shortest)),
    latest: sooner(@latest, plus(previous.latest, gap.longest)),
  }
}

fn Window.narrowed_by_next(self, next: Window, gap: Length) -> Window {
  Window {
    earliest: later(@earliest, minus(next.earliest, gap.longest)),
    latest: sooner(@latest, minus(next.latest, gap.shortest)),
  }
}

// Narrows what's known of each moment by what's known of all the others. gaps[i] is the time from
// moment i to the next. If the facts contradict each other, some of the windows come out empty.
pub fn place(known: [Window], gaps: [Length]) -> List<Window> {
  require known.size == gaps.size + 1
  claim result.size == known.size

  // The truth is never ruled out.
  claim every times: [Int] {
    if could_be_true(times, known, gaps) { could_be_true(times, result, gaps) }
  }

  // The moments keep their order, whatever the clocks said.
  claim every i in 0..gaps.size { keeps_distance(result[i], result[i + 1], gaps[i].shortest) }

  // The other facts are used in full too, so no window could be narrower.
  claim every i in 0..known.size { is_within(result[i], known[i]) }
  claim every i in 0..gaps.size { are_tight(result[i], result[i + 1], gaps[i]) }

  var windows = copy known
  for i in 0..gaps.size {
    windows[i + 1] = windows[i + 1].narrowed_by_previous(windows[i], gaps[i])
  }

  for i in reverse 0..gaps.size {
    // Going backward undoes nothing of the first pass, so two passes are enough.
    invariant every k in 0..i { is_settled(windows[k], windows[k + 1], gaps[k]) }

    windows[i] = windows[i].narrowed_by_next(windows[i + 1], gaps[i])
  }

  windows
}
