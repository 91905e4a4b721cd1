// How well a run is timed, and how long that keeps the attacker in the air.

// Each step after the first, and then the jump, is due this long after the step before it.
pub const beat = 500ms

const perfect_margin = 70ms
const good_margin = 160ms
const shortest_hang = 900ms

// A stutter is marked as one whenever it comes, so `judge` never returns that.
pub table Timing | lift: Duration {
  early          | 0ms
  good           | 250ms
  perfect        | 450ms
  late           | 0ms
  stutter        | 0ms
}

pub fn judge(since_last_step: Duration) -> Timing {
  miss = max(since_last_step - beat, beat - since_last_step)
  if miss <= perfect_margin { return :perfect }
  if miss <= good_margin { return :good }
  if since_last_step < beat { :early } else { :late }
}

pub fn hang_time(timings: [Timing]) -> Duration {
  claim if timings.size <= 3 { 900ms <= result <= 2250ms }
  claim if timings.size <= 3 { result == 900ms + earned_lift(timings) }
  claim if timings.size <= 3 and timings.has(:stutter) { result <= 1800ms }

  var total = shortest_hang
  for timing in timings { total += timing.lift }
  total
}

// Only a mark of good or perfect earns anything. This judges the table, so keep the two apart.
pub spec fn earned_lift(timings: [Timing]) -> Duration {
  250ms * timings.count(timing => timing is :good)
    + 450ms * timings.count(timing => timing is :perfect)
}

test "the margins are the same on both sides of the beat" {
  expect [0ms, 339ms, 340ms, 429ms, 430ms].map(judge) == [:early, :early, :good, :good, :perfect]
  expect [570ms, 571ms, 660ms, 661ms, 1h].map(judge) == [:perfect, :good, :good, :late, :late]
}

expect hang_time([:early, :late, :early]) == 900ms
expect hang_time([:perfect, :perfect, :perfect]) == 2250ms
