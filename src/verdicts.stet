// Judges a shift against a driving limit. All numbers are in milliseconds.
import ./entries { Entry }
import ./placement { Length }
import ./shifts { Shift }
import ./timeline { Stretch }

// A span is all of the time from the first driving through the last.
pub type Measure = driving | span

// The measure may not exceed the limit, and a rest as long as the pause starts it afresh.
pub data Rule { name: Text, measure: Measure, limit: Duration, pause: Duration }
  where limit > 0s and pause > 0s

// Driving that surely had no pause, from where it first begins to where it last ends. `least` is
// its measure by the shortest lengths.
pub data Piece { from: Entry, to: Entry, least: Int }

pub type Verdict = over(List<Piece>) | within | within_so_far | unsure

fn Rule.is_exceeded_by(self, ms: Int) -> Bool { ms > @limit.ms() }

fn Rule.could_pause_in(self, length: Length) -> Bool {
  shifts.is_at_least(length.longest else return true, @pause)
}

// Cuts out each run of rest and unknown time that could have been a pause.
fn Rule.pieces(self, stretches: [Stretch]) -> List<Piece> {
  var pieces = List<Piece>(), since_driving = placement.no_time
  for stretch in stretches {
    if stretch.status is not :driving {
      since_driving = since_driving.followed_by(stretch.length)
      continue
    }

    if not @could_pause_in(since_driving) and edit pieces.last() is some(piece) {
      between = if @measure is :span { since_driving.shortest } else { 0 }
      (piece.to, piece.least) = (stretch.to, piece.least + between + stretch.length.shortest)
    } else {
      pieces.push(Piece { from: stretch.from, to: stretch.to, least: stretch.length.shortest })
    }

    since_driving = placement.no_time
  }

  pieces
}

// Takes all unknown time for driving, and only a rest that's surely long enough for a pause.
fn Rule.could_be_broken(self, stretches: [Stretch]) -> Bool {
  var measured = placement.no_time, has_set_off = false
  for stretch in stretches {
    if shifts.is_pause(stretch, @pause) {
      (measured, has_set_off) = (placement.no_time, false)
    } else if stretch.status is not :rest {
      (measured, has_set_off) = (measured.followed_by(stretch.length), true)
      if @is_exceeded_by(measured.longest else return true) { return true }
    } else if @measure is :span and has_set_off {
      measured = measured.followed_by(stretch.length)  // It only counts if more driving follows.
    }
  }

  false
}

// `stretches` are those of the whole log.
pub fn Rule.judge(self, stretches: [Stretch], shift: Shift) -> Verdict {
  own = stretches[shift.start..shift.end]
  excesses = @pieces(own).filter(piece => @is_exceeded_by(piece.least))
  if not excesses.is_empty() { return :over(excesses) }

  // A shift that opens the log may have begun earlier.
  if shift.start == 0 or @could_be_broken(own) { return :unsure }
  if shift.end == stretches.size { :within_so_far } else { :within }
}
