import ./entries { Reading }
import ./trips { Step, Trip }

fn has(window: Window, moment: Int) -> Bool {
  (window.earliest else moment) <= moment <= (window.latest else moment)
}

fn stretches_of(steps: [Step]) -> List<Stretch> {
  Timeline(Trip(steps).history(), trips.drift).stretches
}

test "every stretch really began, ended and lasted as shown" (steps: List<Step>) {
  trip = Trip(steps)
  for stretch in stretches_of(steps) {
    (start, end) = (trip.time_of(stretch.from), trip.time_of(stretch.to))
    expect has(stretch.start, start) and has(stretch.end, end)
    expect stretch.length.shortest <= end - start <= (stretch.length.longest else (end - start))
  }
}

test "the stretches cover the whole log in its order" (steps: List<Step>) {
  var reached = "1.1"
  for stretch in stretches_of(steps) {
    expect stretch.from == reached
    reached = stretch.to
  }

  expect Trip(steps).facts.last()?.entry.label() == reached
}

test "an hour before a reading is uncertain by the reading's error and the drift" {
  driving = stretches_of([:change(:driving), :go_on(60), :read_clock(500, 500)])[1]
  read_at = 1_800_003_600_360
  expect driving.start
    == Window { earliest: read_at - 3_600_000 - 860, latest: read_at - 3_600_000 + 860 }
  expect driving.length == Length { shortest: 3_599_640, longest: 3_600_360 }
}

test "readings on both sides of a power cut say how long it was" {
  off = stretches_of([:read_clock(0, 0), :lose_power(10, 0), :read_clock(0, 0)])[1]
  expect off.status is :off and off.length == Length { shortest: 620_000, longest: 620_000 }
}

test "without them, it lasted at least as long as the boot took" {
  expect stretches_of([:lose_power(10, 0)])[0].length == Length { shortest: 19_998, longest: none }
}

test "sleep is measured less exactly" {
  expect stretches_of([:sleep(1)])[0].length == Length { shortest: 57_994, longest: 62_006 }
}

test "a reading from years ago is set aside, and moves nothing" {
  good = Step.read_clock(500, 500)
  var trip = Trip([good, :change(:driving), :go_on(60), :go_on(60), :change(:rest), good])
  expected = Timeline(trip.history(), trips.drift).stretches

  trip.facts[3].entry.event = :clock(Reading { earliest: 1000, latest: 2000 })
  expect Timeline(trip.history(), trips.drift)
    == Timeline { stretches: expected, set_aside: [trip.facts[3].entry] }
}
