// What the proofs take for granted about the real world. None of this is built, and it shares no
// number with the code that it judges. All times are in milliseconds.

// Whether `real` time could have passed while the computer counted `counted`. The count may be off
// by `drift` parts per million, and by two more seconds if it includes sleep.
pub spec fn could_pass(real: Int, counted: Int, drift: Int, may_have_slept: Bool) -> Bool {
  sleep_error = if may_have_slept { 2000 } else { 0 }
  real >= 0 and ((real - counted).abs() - sleep_error) * 1_000_000 <= counted * drift
}
