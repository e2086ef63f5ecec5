// Decides which clock readings to set aside when they can't all be true.
//
// Two readings are rivals if the time between them is less, or more, than the log allows. If no two
// are rivals, they can all be true together. A receiver that has lost its date can make rivals of
// billions of pairs, so the pairs are never listed.
import ./drift { Drift, FineLength, fine_length_of, ns_per_ms }
import ./entries { Entry }
import ./history { Leg }
import ./placement { Window }

// What lies between one position and the next.
pub data Gap {
  length: FineLength,
  is_restart: Bool,  // whether the next position is in another startup
}

// Leg i runs from mark i to the next.
pub fn gaps_of(legs: [Leg], marks: [Entry], drift: Drift) -> List<Gap> {
  List.filled_by(legs.size, i => Gap {
    length: fine_length_of(marks[i], legs[i], drift),
    is_restart: legs[i].end.startup != marks[i].startup,
  })
}

// In nanoseconds.
data Interval { low: i128, high: i128 }

fn Interval.mirrored(self) -> Interval { Interval { low: -@high, high: -@low } }

// A reading, as two intervals. Readings are rivals if an interval of the later one lies wholly
// below the same interval of the earlier one.
data Witness {
  position: Int,
  by_shortest: Interval,  // the reading, less the least time that came before it
  by_longest: Interval,   // the reading, less the most time that came before it, and mirrored
  open_gaps: Int,         // by_longest can't be compared across a gap of unlimited length
  restarts: Int,          // the same for all of a startup's readings
}

// The time between two readings is rounded outward just once, however many gaps it's made of. So
// the gaps are added up in nanoseconds, and each reading gets the whole of its last millisecond.
fn witnesses_in(known: [Window], gaps: [Gap]) -> List<Witness> {
  var witnesses = List<Witness>()
  var shortest: i128 = 0
  var longest: i128 = 0
  var open_gaps = 0
  var restarts = 0
  for position, window in known {
    if window.earliest is some(earliest) and window.latest is some(latest) {
      (low, high) = (i128(earliest) * ns_per_ms, (i128(latest) + 1) * ns_per_ms - 1)
      witnesses.push(Witness {
        position,
        by_shortest: Interval { low: low - shortest, high: high - shortest },
        by_longest: Interval { low: low - longest, high: high - longest }.mirrored(),
        open_gaps,
        restarts,
      })
    }

    gap = gaps.get(position) else break
    if gap.is_restart { restarts += 1 }
    shortest += gap.length.shortest_ns
    if gap.length.longest_ns is some(most) { longest += most } else { open_gaps += 1 }
  }

  witnesses
}

// Sums up a group of readings, which may be just one.
data Group { voters: Int = 0, lowest_score: Int = Int.max_value() }

fn Group.add(edit self, other: Group) {
  @voters += other.voters
  @lowest_score = min(@lowest_score, other.lowest_score)
}

// For each interval, gathers the earlier ones that lie wholly above it. They're kept in a Fenwick
// tree, in falling order of their low ends.
fn earlier_above(intervals: [Interval], members: [Group]) -> List<Group> {
  lows = intervals.map(interval => interval.low).sorted().reversed()
  var tree = List.filled(lows.size, Group {}), groups = List<Group>()
  for i, interval in intervals {
    var group = Group {}, left = lows.partition_point(low => low > interval.high)
    while left > 0 {
      group.add(tree[left - 1])
      left &= left - 1
    }

    groups.push(group)

    var node = lows.partition_point(low => low > interval.low)
    while node < tree.size {
      tree[node].add(members[i])
      node |= node + 1
    }
  }

  groups
}

// Whether no interval lies wholly below an earlier one.
fn are_all_compatible(intervals: [Interval]) -> Bool {
  var highest_low = intervals.first()?.low else return true
  for interval in intervals {
    if interval.high < highest_low { return false }
    highest_low = max(highest_low, interval.low)
  }

  true
}

// For each interval, gathers the earlier ones above it and the later ones below it.
fn out_of_order(intervals: [Interval], members: [Group]) -> List<Group> {
  // Readings usually agree, and this is much quicker than the tree.
  if are_all_compatible(intervals) { return List.filled(intervals.size, Group {}) }

  var groups = earlier_above(intervals, members)
  backward = intervals.map(interval => interval.mirrored()).reversed()
  for i, below in earlier_above(backward, members.reversed()).reversed() { groups[i].add(below) }
  groups
}

// Gathers each reading's rivals. members[i] is what reading i adds to a group.
fn rivals_of(witnesses: [Witness], members: [Group]) -> List<Group> {
  var rivals = out_of_order(witnesses.map(witness => witness.by_shortest), members), first = 0
  for run in witnesses.chunks_by(witness => witness.open_gaps) {
    too_far = out_of_order(run.map(witness => witness.by_longest), members[first..first + run.size])
    for i, group in too_far { rivals[first + i].add(group) }
    first += run.size
  }

  rivals
}

// Says which readings stand. Each one's score is how many voters it contradicts, and it stands only
// if all of its rivals score higher. So one stray reading loses to many, and a tie has no winner.
fn vote(witnesses: [Witness], is_voter: [Bool]) -> List<Bool> {
  ballots = is_voter.map(votes => Group { voters: if votes { 1 } else { 0 } })
  scores = rivals_of(witnesses, ballots).map(group => group.voters)
  rivals = rivals_of(witnesses, scores.map(score => Group { lowest_score: score }))
  List.filled_by(witnesses.size, i => scores[i] < rivals[i].lowest_score)
}

// Returns the positions of the readings to set aside. Only the readings that stand within their own
// startup get a vote, so the strays of many startups can't join up.
pub fn outvoted(known: [Window], gaps: [Gap]) -> List<Int> {
  witnesses = witnesses_in(known, gaps)
  is_voter = witnesses
    .chunks_by(witness => witness.restarts)
    .flat_map(own => vote(own, List.filled(own.size, true)))

  var positions = List<Int>()
  for i, stands in vote(witnesses, is_voter) {
    if not stands { positions.push(witnesses[i].position) }
  }

  positions
}
