import ./placement { Length }

fn at(moment: Int) -> Window { Window { earliest: moment, latest: moment } }

const power_cut = Gap {
  length: FineLength { shortest_ns: 1_000_000, longest_ns: none },
  is_restart: true,
}

test "a stray reading is outvoted, wherever it comes and whichever way it's wrong" {
  ten = Gap {
    length: FineLength { shortest_ns: 10_000_000, longest_ns: 10_000_000 },
    is_restart: each(false, true),
  }

  stray = each(0..3)
  var known = [at(1000), at(1010), at(1020)]
  known[stray] = at(each(5, 99_999))
  expect outvoted(known, [ten, ten]) == [stray]
}

test "in a tie, neither reading is believed" {
  expect outvoted([at(1000), at(5)], [power_cut]) == [0, 1]
}

test "a power cut may last any time" {
  expect outvoted([at(1000), at(99_999)], [power_cut]).is_empty()
}

type Small = Int where 0 <= it <= 4
type Hour = Int where 0 <= it <= 30
type Quarters = Int where 0 <= it <= 3

// The model counts whole milliseconds. Each side of the length was widened by `rounding_ns`.
data RoundedGap { length: Length, rounding_ns: Int, is_restart: Bool }

fn RoundedGap.unrounded(self) -> Gap {
  length = FineLength {
    shortest_ns: u64(@length.shortest * 1_000_000 + @rounding_ns),
    longest_ns: @length.longest.map(ms => u64(ms * 1_000_000 - @rounding_ns)),
  }

  Gap { length, is_restart: @is_restart }
}

data Sample {
  reading: (Hour, Small)?,
  shortest: Small,
  slack: Small?,
  rounding: Quarters,
  restarts: Bool,
}

test "the vote agrees with comparing every pair, and what stands can all be true" (
  samples: List<Sample>,
) {
  gaps = samples.map(sample => {
    RoundedGap {
      length: Length {
        shortest: sample.shortest,
        longest: sample.slack.map(slack => sample.shortest + slack),
      },
      // Each side has at most half of the slack.
      rounding_ns: min(Int(sample.rounding), 2 * (sample.slack else 0)) * 250_000,
      is_restart: sample.restarts,
    }
  })

  var known = samples.map(sample => {
    (low, width) = sample.reading else return Window {}
    Window { earliest: low, latest: low + width }
  })

  known.push(at(20))
  startups = List.filled_by(known.size, i => Int(samples[..i].count(sample => sample.restarts)))
  positions = List.filled_by(known.size, i => i)
  rivals = positions.map(i => positions.filter(j => clash(known, gaps, min(i, j), max(i, j))))
  at_home = positions.map(i => rivals[i].filter(j => startups[j] == startups[i]))
  voters = positions.filter(i => at_home[i].all(j => at_home[j].size > at_home[i].size))
  scores = positions.map(i => rivals[i].count(j => voters.has(j)))
  expected = positions.filter(i => rivals[i].any(j => scores[j] <= scores[i]))
  expect outvoted(known, gaps.map(gap => gap.unrounded())) == expected

  for position in expected { known[position] = Window {} }
  expect not placement.place(known, gaps.map(gap => gap.length)).any(window => window.is_empty())
}

// Tries every pair of times that the two readings allow.
fn clash(known: [Window], gaps: [RoundedGap], first: Int, second: Int) -> Bool {
  (some(a), some(b)) = (known[first].earliest, known[first].latest) else return false
  (some(c), some(d)) = (known[second].earliest, known[second].latest) else return false
  rounding = gaps[first..second].sum(gap => gap.rounding_ns) / 1_000_000
  shortest = gaps[first..second].sum(gap => gap.length.shortest) + rounding
  longest = gaps[first..second].sum(gap => gap.length.longest else 1000) - rounding
  for from in a..=b {
    for to in c..=d {
      if shortest <= to - from <= longest { return false }
    }
  }

  true
}
