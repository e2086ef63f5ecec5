// Decides which clock readings to set aside when they can't all be true.
//
// Two readings are rivals if the time between them is less, or more, than the log allows. If no two
// are rivals, they can all be true together. A receiver that has lost its date can make rivals of
// billions of pairs, so the pairs are never listed.
import ./placement { Length, Window }

data Interval { low: Int, high: Int }

fn Interval.mirrored(self) -> Interval { Interval { low: -@high, high: -@low } }

// A reading, as two intervals. Readings are rivals if an interval of the later one lies wholly
// below the same interval of the earlier one.
data Witness {
  position: Int,
  by_shortest: Interval,  // the reading, less the least time that came before it
  by_longest: Interval,   // the reading, less the most time that came before it, and mirrored
  open_gaps: Int,         // by_longest can't be compared across a gap of unlimited length
}

fn witnesses_in(known: [Window], gaps: [Length]) -> List<Witness> {
  var witnesses = List<Witness>(), shortest = 0, longest = 0, open_gaps = 0
  for position, window in known {
    if window.earliest is some(low) and window.latest is some(high) {
      witnesses.push(Witness {
        position,
        by_shortest: Interval { low: low - shortest, high: high - shortest },
        by_longest: Interval { low: low - longest, high: high - longest }.mirrored(),
        open_gaps,
      })
    }

    gap = gaps.get(position) else break
    shortest += gap.shortest
    if gap.longest is some(most) { longest += most } else { open_gaps += 1 }
  }

  witnesses
}

// Sums up a group of readings, each of which has a score.
data Group { size: Int = 0, lowest_score: Int = Int.max_value() }

fn Group.add(edit self, other: Group) {
  @size += other.size
  @lowest_score = min(@lowest_score, other.lowest_score)
}

// For each interval, gathers the earlier ones that lie wholly above it. They're kept in a Fenwick
// tree, in falling order of their low ends.
fn earlier_above(intervals: [Interval], scores: [Int]) -> List<Group> {
  lows = intervals.map(interval => interval.low).sorted().reversed()
  var tree = List.filled(lows.size, Group {}), groups = List<Group>()
  for i, interval in intervals {
    var group = Group {}, left = lows.partition_point(low => low > interval.high)
    while left > 0 {
      group.add(tree[left - 1])
      left &= left - 1
    }

    groups.push(group)

    var node = lows.partition_point(low => low > interval.low)
    while node < tree.size {
      tree[node].add(Group { size: 1, lowest_score: scores[i] })
      node |= node + 1
    }
  }

  groups
}

// For each interval, gathers the earlier ones above it and the later ones below it.
fn out_of_order(intervals: [Interval], scores: [Int]) -> List<Group> {
  var groups = earlier_above(intervals, scores)
  backward = intervals.map(interval => interval.mirrored()).reversed()
  for i, below in earlier_above(backward, scores.reversed()).reversed() { groups[i].add(below) }
  groups
}

fn rivals_of(witnesses: [Witness], scores: [Int]) -> List<Group> {
  var rivals = out_of_order(witnesses.map(witness => witness.by_shortest), scores), first = 0
  for run in witnesses.chunks_by(witness => witness.open_gaps) {
    too_far = out_of_order(run.map(witness => witness.by_longest), scores[first..first + run.size])
    for i, group in too_far { rivals[first + i].add(group) }
    first += run.size
  }

  rivals
}

// Returns the positions of the readings to set aside. A reading stands only if it has fewer rivals
// than each of its rivals has, so one stray reading loses to many, and a tie has no winner.
pub fn outvoted(known: [Window], gaps: [Length]) -> List<Int> {
  witnesses = witnesses_in(known, gaps)
  counts = rivals_of(witnesses, List.filled(witnesses.size, 0)).map(rivals => rivals.size)

  var positions = List<Int>()
  for i, rivals in rivals_of(witnesses, counts) {
    if rivals.lowest_score <= counts[i] { positions.push(witnesses[i].position) }
  }

  positions
}
