// Why the windows that are left after the vote are true, if the readings that stand are.
part of timeline

proof fn readings_in_use_are_true(
  log: History,
  marks: [Entry],
  known: [Window],
  outvoted: [Int],
  set_aside: [Entry],
) {
  require marks.size == known.size == log.legs.size + 1
  require every i, mark in marks { mark == log.mark(i) }
  require every i, mark in marks {
    known[i] == if outvoted.has(i) { Window {} } else { window_of(mark) }
  }

  require set_aside.size == outvoted.size
  require every k, position in outvoted { marks.get(position) == set_aside[k] }
  claim every world: World {
    if world.explains(log.entries) and world.bears_out(log.entries, set_aside) {
      every i, mark in marks { known[i].allows(world.time_of(mark)) }
    }
  }

  // No entry comes twice, so one that's set aside isn't still in use at another position.
  are_distinct = every i in 0..marks.size {
    every k in 0..i { marks[k] != marks[i] }
  }

  prove every world: World {
    if world.explains(log.entries) { are_distinct }
  }

  prove if are_distinct {
    every i, mark in marks {
      if set_aside.has(mark) { outvoted.has(i) }
    }
  }
}
