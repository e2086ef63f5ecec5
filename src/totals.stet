// Adds up a day's driving, rest and unknown time. All numbers are in milliseconds.
import ./history { Status }
import ./timeline { Stretch }

// A day runs up to its end, and doesn't include it.
pub data Day { start: Int, end: Int } where start <= end

pub data Amount { least: Int, most: Int }

pub data Totals { driving: Amount, rest: Amount, unknown: Amount }

// When a stretch really began and ended.
spec data Truth { start: Int, end: Int }

spec fn Amount.allows(self, amount: Int) -> Bool { @least <= amount <= @most }

spec fn Day.overlap(self, start: Int, end: Int) -> Int {
  max(min(end, @end) - max(start, @start), 0)
}

spec fn could_be_true(truths: [Truth], stretches: [Stretch]) -> Bool {
  truths.size == stretches.size
    and every i in 0..stretches.size { stretches[i].allows(truths[i].start, truths[i].end) }
}

// How much of the day the first `count` stretches really spent in this status.
spec fn really_spent(
  truths: [Truth],
  stretches: [Stretch],
  count: Int,
  status: Status,
  day: Day,
) -> Int {
  if not (0 < count <= stretches.size and count <= truths.size) { return 0 }
  last = truths[count - 1]
  really_spent(truths, stretches, count - 1, status, day)
    + if stretches[count - 1].status == status { day.overlap(last.start, last.end) } else { 0 }
}

fn Day.length(self) -> Int { @end - @start }

// Returns how much of the stretch falls in this day.
fn Day.share_of(self, stretch: Stretch) -> Amount {
  claim every start: Int, end: Int {
    if stretch.allows(start, end) { result.allows(@overlap(start, end)) }
  }

  var least = 0, most = @length()
  if stretch.start.latest is some(start) and stretch.end.earliest is some(end) {
    least = min(min(stretch.length.shortest, @length()), min(end - @start, @end - start))
  }

  if stretch.length.longest is some(longest) { most = min(most, longest) }
  if stretch.start.earliest is some(start) { most = min(most, @end - start) }
  if stretch.end.latest is some(end) { most = min(most, end - @start) }
  Amount { least: max(least, 0), most: max(most, 0) }
}

fn Day.spent(self, stretches: [Stretch], status: Status) -> Amount {
  claim every truths: [Truth] {
    if could_be_true(truths, stretches) {
      result.allows(really_spent(truths, stretches, stretches.size, status, self))
    }
  }

  var total = Amount { least: 0, most: 0 }
  for stretch in stretches {
    if stretch.status != status { continue }
    share = @share_of(stretch)
    total = Amount { least: total.least + share.least, most: total.most + share.most }
  }

  total
}

// All of the day that isn't recorded driving or rest is unknown, even before or after the log.
pub fn Day.totals(self, stretches: [Stretch]) -> Totals {
  claim every truths: [Truth] {
    driven = really_spent(truths, stretches, stretches.size, :driving, self)
    rested = really_spent(truths, stretches, stretches.size, :rest, self)

    // Real stretches don't overlap, so they can't add up to more than the day.
    if could_be_true(truths, stretches) and driven + rested <= @end - @start {
      result.driving.allows(driven)
        and result.rest.allows(rested)
        and result.unknown.allows(@end - @start - driven - rested)
    }
  }

  // Nothing but recorded rest is ever credited as rest, even as a possibility.
  claim if stretches.all(stretch => stretch.status is not :rest) {
    result.rest.least == 0 and result.rest.most <= 0
  }

  driving = @spent(stretches, :driving)
  rest = @spent(stretches, :rest)
  Totals {
    driving: Amount { ..driving, most: min(driving.most, @length() - rest.least) },
    rest: Amount { ..rest, most: min(rest.most, @length() - driving.least) },
    unknown: Amount {
      least: max(@length() - driving.most - rest.most, 0),
      most: @length() - driving.least - rest.least,
    },
  }
}
