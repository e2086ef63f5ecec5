// The proofs would say nothing if no real trip met their assumptions.
import ./trips { Step, Trip }

fn world_of(trip: Trip) -> World {
  World {
    times: Map.of(trip.facts, fact => (fact.entry, fact.at)),
    boot_ids: Map.of(trip.facts, fact => (fact.entry.startup, fact.boot_id)),
    drift: trips.drift,
  }
}

// Only a claim can ask a spec function.
fn expect_explained(world: World, log: [Entry]) {
  tested claim world.explains(log)
}

test "what's taken for granted is true of every simulated trip" (steps: List<Step>) {
  trip = Trip(steps)
  expect_explained(world_of(trip), trip.survivors().map(fact => fact.entry))
}
