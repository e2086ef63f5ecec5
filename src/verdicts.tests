// Compares the shifts and their verdicts with a slow model, which cuts up lists as README.md says.
import ./history { Status }
import ./placement { Window }

// Lengths are a few milliseconds, so that they often add up to just a limit or a pause.
type Few = Int where 0 <= it <= 3
type HalfMillis = Int where 1 <= it <= 12
data Sketch { status: Status, shortest: Few, slack: Few? }

fn entry_at(position: Int) -> Entry {
  Entry { startup: 1, number: position + 1, elapsed: 0, event: :alive }
}

fn stretches_of(sketches: [Sketch]) -> List<Stretch> {
  List.filled_by(sketches.size, i => {
    Sketch { status, shortest, slack } = sketches[i]
    length = Length { shortest, longest: slack.map(more => shortest + more) }
    Stretch {
      status,
      from: entry_at(i),
      to: entry_at(i + 1),
      start: Window {},
      end: Window {},
      length,
    }
  })
}

fn shortest(run: [Stretch]) -> Duration { 1ms * run.sum(stretch => stretch.length.shortest) }

// A second is longer than any limit or pause here.
fn longest(run: [Stretch]) -> Duration {
  1ms * run.sum(stretch => stretch.length.longest else 1000)
}

fn without_rests(run: [Stretch], pause: Duration) -> List<List<Stretch>> {
  run
    .split_where(stretch => stretch.status is :rest and shortest([stretch]) >= pause)
    .filter_map(piece => if piece.is_empty() { none } else { copy piece })
}

fn without_possible_pauses(shift: [Stretch], pause: Duration) -> List<List<Stretch>> {
  var left: List<List<Stretch>> = [[]]
  for run in shift.chunks_by(stretch => stretch.status is :driving) {
    if run[0].status is not :driving and longest(run) >= pause {
      left.push([])
    } else {
      left[left.size - 1].extend(run)
    }
  }

  left
}

fn measured(piece: [Stretch], measure: Measure, is_driving: fn(Stretch) -> Bool) -> List<Stretch> {
  first = piece.find_where(is_driving) else return []
  last = piece.find_last_where(is_driving) else return []
  if measure is :span { copy piece[first..=last] } else { piece.filter(is_driving) }
}

fn model_verdict(rule: Rule, log: [Stretch], shift: [Stretch]) -> Verdict {
  var excesses = List<Piece>()
  for piece in without_possible_pauses(shift, rule.pause) {
    run = measured(piece, rule.measure, stretch => stretch.status is :driving)
    if shortest(run) > rule.limit {
      excesses.push(Piece {
        from: run[0].from,
        to: run[run.size - 1].to,
        least: shortest(run).ms(),
      })
    }
  }

  if not excesses.is_empty() { return :over(excesses) }

  is_within = without_rests(shift, rule.pause).all(piece => {
    longest(measured(piece, rule.measure, stretch => stretch.status is not :rest)) <= rule.limit
  })

  if not is_within or shift.first() == log.first() { return :unsure }
  if shift.last() == log.last() { :within_so_far } else { :within }
}

fn expect_as_modeled(sketches: [Sketch], rule: Rule, long_rest: Duration) {
  log = stretches_of(sketches)
  (found, expected) = (shifts.split(log, long_rest), without_rests(log, long_rest))
  expect found.map(shift => copy log[shift.start..shift.end]) == expected
  expect found.map(shift => rule.judge(log, shift))
    == expected.map(shift => model_verdict(rule, log, shift))
}

test "shifts and verdicts agree with the model" (
  sketches: List<Sketch>,
  measure: Measure,
  limit: HalfMillis,
  pauses: (HalfMillis, HalfMillis),
) {
  rule = Rule { name: "", measure, limit: 500us * limit, pause: 500us * min(pauses.0, pauses.1) }
  expect_as_modeled(sketches, rule, 500us * max(pauses.0, pauses.1))
}

// Generated logs are mostly unknown time, and so mostly unsure.
test "shifts and verdicts agree with the model on any four stretches after a long rest" {
  long_rest = Sketch { status: :rest, shortest: 3, slack: 0 }
  choices: List<Sketch> = [
    Sketch { status: :driving, shortest: 0, slack: 0 },
    Sketch { status: :driving, shortest: 1, slack: 1 },
    Sketch { status: :driving, shortest: 2, slack: 0 },
    Sketch { status: :rest, shortest: 1, slack: 0 },
    Sketch { status: :rest, shortest: 1, slack: 1 },
    Sketch { status: :rest, shortest: 2, slack: 0 },
    Sketch { status: :undeclared, shortest: 0, slack: 0 },
    Sketch { status: :lapsed, shortest: 1, slack: 0 },
    Sketch { status: :off, shortest: 0, slack: none },
    long_rest,
  ]
  (limit, pause) = each((2ms, 2ms), (3ms, 3ms), (2500us, 1500us))
  rule = Rule { name: "", measure: each(Measure.all), limit, pause }
  a = each(choices)
  for b in choices {
    for c in choices {
      for d in choices { expect_as_modeled([long_rest, a, b, c, d], rule, 3ms) }
    }
  }
}
