// Works out what the driver was doing between entries. Only their order matters here, and no clock.
import ./entries { Duty, Elapsed, Entry }
import ./truth { Period, World, could_boot, could_pass, lasts_until, precedes, was_on }

// An interruption is time that the recorder can't vouch for, since it was off or its entries are
// lost. The computer may have slept or booted in it.
pub table Status | title: Str                    | is_interruption: Bool {
  driving        | "driving"                     | false
  rest           | "rest"                        | false
  undeclared     | "unknown (no duty given)"     | false
  lapsed         | "unknown (duty not repeated)" | false
  off            | "unknown (recorder off)"      | true
  lost           | "unknown (entries lost)"      | true
}

// The claims use this, so that a slip in the table can't change what they say.
pub spec fn Status.counts_as_interruption(self) -> Bool { self is :off | :lost }

pub spec fn Status.counts_as(self, duty: Duty) -> Bool {
  match duty {
    :driving => self is :driving
    :rest => self is :rest
  }
}

// Whether an entry's elapsed time counts from the same boot as that of the entry before it.
pub type Boot = same | new | unsure

// The time up to an entry from an earlier one, all of which has one status.
pub data Leg { status: Status, boot: Boot, end: Entry }

// Whether what the leg says of its boot and of sleep is true, if it began at `start`.
pub spec fn Leg.is_true(self, start: Entry, world: World) -> Bool {
  real = world.time_of(@end) - world.time_of(start)
  match @boot {
    :same =>
      could_pass(real, @end.elapsed - start.elapsed, world.drift, @status.counts_as_interruption())
    :new => could_boot(real, @end.elapsed, world.drift)
    :unsure => real >= 0
  }
}

// How much of the period these legs spend in a duty, if they begin at `first`.
pub spec fn spent_in_legs(
  world: World,
  first: Entry,
  legs: [Leg],
  duty: Duty,
  period: Period,
) -> Int {
  last = legs.last() else return 0
  earlier = legs[..legs.size - 1]
  overlap = world.overlap(earlier.last()?.end else first, last.end, period)
  spent_in_legs(world, first, earlier, duty, period)
    + if last.status.counts_as(duty) { overlap } else { 0 }
}

// A log without the heartbeats that change nothing. Each leg begins where the one before it ends.
pub type History {
  pub readonly first: Entry,
  pub readonly legs: List<Leg> = [],
  pub readonly lapse: Duration?,                 // how long a duty counts unless it's repeated
  pub readonly last_given: Duty?,                // the last duty given, whatever happened since
  duty: Duty?,                                   // the same, but none after an interruption
  given_at: Elapsed,                             // when a duty was last given
  boot_id: Text?,                                // none if the last startup's first entry is lost
  pub readonly entries: ProofOnly<List<Entry>>,  // all that were added, heartbeats too
}
  claim @entries.first() == @first and @entries.last() == @mark(@legs.size)
  claim if @legs.is_empty() { @entries.size == 1 }
  claim every leg in @legs { @entries.has(leg.end) }
  claim @last_given == truth.last_given(@entries)

  // Unless a leg is an interruption, the recorder counted its time, in one startup.
  claim every i, leg in @legs {
    if not leg.status.counts_as_interruption() {
      leg.boot is :same and @mark(i).startup == leg.end.startup
    }
  }

  // The duty of the last leg is still in force, unless the last entry gave one.
  claim if @legs.last() is some(leg)
      and leg.status is :driving | :rest
      and leg.end.event is not :duty(_) {
        leg.status == status_of(@duty)
          and @duty == @last_given
          and lasts_until(@given_at, leg.end, @lapse)
      }

  // No clock reading is left out.
  claim every entry in @entries {
    if entry.event is :clock(_) {
      entry == @first or any leg in @legs { leg.end == entry }
    }
  }

  // Whatever entries were lost, no leg is mistaken about the boot that it's in.
  claim every world: World {
    if world.explains(@entries) {
      (if @boot_id is some(id) { world.boot_of(@mark(@legs.size)) == id })
        and every i, leg in @legs { leg.is_true(@mark(i), world) }
    }
  }

  // The legs keep the order of the entries.
  claim every world: World {
    if world.explains(@entries) {
      every i in 0..=@legs.size {
        every k in 0..i { precedes(@mark(k), @mark(i)) }
      }
    }
  }

  // Leaving heartbeats out moves no driving or rest, and adds none.
  claim @duty == truth.duty_at_end(@entries) and @given_at == truth.given_at(@entries)
  claim every world: World, duty: Duty, period: Period {
    spent_in_legs(world, @first, @legs, duty, period)
      == world.recorded(@entries, @lapse, duty, period)
  }

// Returns the entry that's reached after this many legs.
pub spec fn History.mark(self, count: Int) -> Entry { @legs.get(count - 1)?.end else @first }

pub fn History.new(first: Entry, lapse: Duration? = none) -> History {
  // No duty is assumed until one is given.
  claim result.last() == first and (if result.duty is some(duty) { first.event == :duty(duty) })
  claim result.entries == [first] and result.lapse == lapse

  History {
    first,
    lapse,
    last_given: duty_after(first, none),
    duty: duty_after(first, none),
    given_at: if first.event is :duty(_) { first.elapsed } else { 0 },
    boot_id: boot_id_of(first),
    entries: proof_only([first]),
  }
}

pub fn History.last(self) -> read Entry { @legs.last()?.end else @first }

// Lists the entries that the legs begin and end at.
pub fn History.marks(self) -> List<Entry> {
  claim result.size == @legs.size + 1 and every i, entry in result { entry == @mark(i) }

  var marks: List<Entry> = [@first]
  for leg in @legs { marks.push(leg.end) }
  marks
}

fn boot_id_of(entry: Entry) -> Text? {
  if entry.event is :start(id) { id } else { none }
}

fn duty_after(entry: Entry, before: Duty?) -> Duty? {
  if entry.event is :duty(given) { given } else { before }
}

// Says why the recorder can't vouch for the time between two entries, or returns none if it can.
fn interruption(last: Entry, next: Entry) -> Status? {
  if next.startup != last.startup {
    if next.startup - 1 == last.startup and next.number == 1 { :off } else { :lost }
  } else if next.number - 1 != last.number {
    :lost
  } else if last.event is :stop or next.event is :resume | :start(_) {
    :off
  } else if next.elapsed < last.elapsed {
    :off  // The count went back, so there's no telling how long the recorder was away.
  } else {
    none
  }
}

pub fn status_of(duty: Duty?) -> Status {
  match duty {
    some(:driving) => :driving
    some(:rest) => :rest
    none => :undeclared
  }
}

// Returns the status of the time up to the next entry, if the recorder was on for all of it.
fn History.status_until(self, next: Entry) -> Status {
  has_lapsed = @lapse is some(limit) and next.elapsed - @given_at > limit.ms()
  if @duty is not none and has_lapsed { :lapsed } else { status_of(@duty) }
}

fn History.boot_before(self, next: Entry) -> Boot {
  if next.startup != @last().startup {
    (some(last_id), some(next_id)) = (@boot_id, boot_id_of(next)) else return :unsure
    if last_id != next_id { return :new }
  }

  // Elapsed time can go back within a boot if a virtual machine is restored.
  if next.elapsed >= @last().elapsed { :same } else { :unsure }
}

// Adds the next entry of the log.
pub fn History.add(edit self, entry: Entry) {
  claim @legs.last() is some(leg) and leg.end == entry and @last() == entry
  claim @entries == old @entries + [entry] and @lapse == old @lapse

  // Time counts as driving or rest only if the recorder was on and had been told that duty, and
  // recently enough. Only time that would otherwise have counted is shown as lapsed.
  spec stayed_on = was_on(old @last(), entry)
  spec is_recent = lasts_until(old @given_at, entry, old @lapse)
  claim @legs.last() is some(leg)
    and (leg.status is :rest) == (stayed_on and is_recent and old @duty is some(:rest))
    and (leg.status is :driving) == (stayed_on and is_recent and old @duty is some(:driving))
    and (leg.status is :lapsed) == (stayed_on and not is_recent and old @duty is not none)

  // A duty lasts until another is given, but doesn't outlast an interruption.
  claim if entry.event is :duty(given) {
    @duty == given
  } else if was_on(old @last(), entry) {
    @duty == old @duty
  } else {
    @duty is none
  }

  // Earlier time keeps its status and its place.
  claim old @legs.size <= @legs.size <= old @legs.size + 1
  claim every i in 0..@legs.size - 1 { @legs[i] == (old @legs)[i] }
  claim every i in 0..old @legs.size { @legs[i].status == (old @legs)[i].status }

  interrupted = interruption(@last(), entry)
  status = interrupted else @status_until(entry)
  leg = Leg { status, boot: @boot_before(entry), end: entry }
  if entry.startup != @last().startup { @boot_id = boot_id_of(entry) }
  @duty = duty_after(entry, if interrupted is none { @duty } else { none })
  if entry.event is :duty(given) { (@last_given, @given_at) = (given, entry.elapsed) }

  if interrupted is none and @legs.last() is some(last) and last.runs_into(leg) { _ = @legs.pop() }
  @legs.push(leg)
  @entries = proof_only(@entries + [entry])
}

// Whether the entry between two legs can be left out. A clock reading never can.
fn Leg.runs_into(self, next: Leg) -> Bool {
  @status == next.status and @boot is :same and next.boot is :same and @end.event is not :clock(_)
}
