// Why a rule that's kept among a shift's own stretches is kept in the whole log around it.
part of verdicts

proof fn time_runs_forward(world: World, stretches: [Stretch]) {
  require lasted_as_shown(world, stretches)
  claim every i in 0..stretches.size {
    every k in 0..i {
      world.time_of(stretches[k].to) <= world.time_of(stretches[i].from)
    }
  }

  if stretches.size > 0 { time_runs_forward(world, stretches[..stretches.size - 1]) }
}

// A period with no pause can't get past the rest on either side of a shift.
proof fn rests_fence_in(
  world: World,
  stretches: [Stretch],
  shift: Shift,
  rule: Rule,
  period: Period,
) {
  require lasted_as_shown(world, stretches) and shift.is_between_rests(stretches, rule.pause)
  require world.time_of(stretches[shift.start].from) <= period.end
  require period.start <= world.time_of(stretches[shift.end - 1].to)
  require shift.start > 0 and rule.may_lack_pause(world, stretches, period)
  claim world.time_of(stretches[0].from) < period.start
  claim shift.end == stretches.size or period.end < world.time_of(stretches[stretches.size - 1].to)
  claim if rule.allows(world, stretches[shift.start..shift.end], period) {
    rule.allows(world, stretches, period)
  }

  time_runs_forward(world, stretches)
  (before, own, after) =
    (stretches[..shift.start], stretches[shift.start..shift.end], stretches[shift.end..])
  prove world.time_of(stretches[shift.start - 1].from) < period.start

  prove every stretch in after {
    stretch.status is :rest or period.end < world.time_of(stretch.from) <= world.time_of(stretch.to)
  }

  prove most_driving(world, before, period) == 0
  prove most_driving(world, after, period) == 0
}

proof fn kept_inside_is_kept(world: World, stretches: [Stretch], shift: Shift, rule: Rule) {
  require lasted_as_shown(world, stretches)
    and shift.is_between_rests(stretches, rule.pause)
    and shift.start > 0
  require every period: Period {
    own = stretches[shift.start..shift.end]
    if lasted_as_shown(world, own) and rule.may_lack_pause(world, own, period) {
      rule.allows(world, own, period)
    }
  }

  claim rule.was_kept(world, stretches, shift, shift.end == stretches.size)

  prove every period: Period {
    if world.time_of(stretches[shift.start].from) <= period.end
        and period.start <= world.time_of(stretches[shift.end - 1].to)
        and rule.may_lack_pause(world, stretches, period) {
      rule.allows(world, stretches, period)
        and world.time_of(stretches[0].from) < period.start
        and (shift.end == stretches.size
          or period.end < world.time_of(stretches[stretches.size - 1].to))
    }
  } by {
    rests_fence_in(world, stretches, shift, rule, period)
  }
}
