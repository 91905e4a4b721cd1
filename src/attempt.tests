// Returns the attempt after that many straight steps, of which the first is at 0s.
fn after_steps(count: Int, gap: Duration = 500ms) -> Attempt {
  var attempt = Attempt.new()
  for step in 0..count { expect attempt.play(:step(:middle), gap * step) is none }
  attempt
}

// Takes off at 1500ms, and lands at 3750ms.
fn after_perfect_jump() -> Attempt {
  var attempt = after_steps(3)
  expect attempt.play(:jump, 1500ms) is none
  attempt
}

test "a fourth step cancels the attempt, whenever it comes" {
  var attempt = after_steps(3)
  expect attempt.play(:step(each(Side.all)), each(1s, 1500ms, 1h)) == :cancelled(:fourth_step)
}

test "a run on the beat hangs longer than a hurried one" {
  expect after_perfect_jump().jump == Jump { takes_off: 1500ms, lands: 3750ms }

  var hurried = after_steps(3, gap: 100ms)
  _ = hurried.play(:jump, 300ms)
  expect hurried.jump == Jump { takes_off: 300ms, lands: 1200ms }
}

test "a jump needs one step, and gets less lift without three" {
  var attempt = Attempt.new()
  expect attempt.play(:jump, 0s) is none and attempt.jump is none

  _ = attempt.play(:step(:left), 1s)
  _ = attempt.play(:jump, 1500ms)
  expect attempt.jump == Jump { takes_off: 1500ms, lands: 2850ms }
}

test "a shot counts until the moment of landing" {
  var attempt = after_perfect_jump()
  expect attempt.play(:shoot, 3749ms) == :thrown
}

test "any move from the moment of landing finds the attempt cancelled" (move: Move) {
  var attempt = after_perfect_jump()
  expect attempt.play(move, each(3750ms, 1h)) == :cancelled(:landed)
}

test "nobody fakes, aims or shoots on the ground" {
  var attempt = after_steps(2)
  expect attempt.play(each(Move.fake(:left), :adjust(:lower), :shoot, :wait), 1s) is none
  expect attempt == after_steps(2)
}

test "a jump has one fake, which can't be taken back" {
  var attempt = after_perfect_jump()
  _ = attempt.play(:fake(:left), 2s)
  _ = attempt.play(:fake(:right), 2s)
  expect attempt.approach.fake == :left
}

test "whatever follows a spin, only a fake shows the keeper anything" {
  var attempt = after_perfect_jump()
  _ = attempt.play(:adjust(:spin(each(Direction.all))), 2s)
  _ = attempt.play(each(Move.wait, :jump, :step(:left), :adjust(:raise), :shoot), 3s)
  expect attempt.approach == after_perfect_jump().approach
}

test "a run is ragged from the jump if any step or the jump is early or late" {
  gaps = [each(339ms, 340ms, 660ms, 661ms), each(339ms, 500ms, 661ms), each(339ms, 660ms, 661ms)]
  var attempt = after_steps(1), now = 0s
  for at, gap in gaps {
    expect not attempt.is_ragged()
    now += gap
    _ = attempt.play(if at == 2 { :jump } else { :step(:middle) }, now)
  }

  expect attempt.is_ragged() == gaps.any(gap => gap == 339ms or gap == 661ms)
}

test "a run of one or two steps is ragged, even on the beat" {
  count = each(1, 2)
  var attempt = after_steps(count)
  _ = attempt.play(:jump, 500ms * count)
  expect attempt.is_ragged()
}

test "a stutter is never early or late, earns nothing, and starts the beat again" {
  at = each(0ms, 339ms, 400ms, 500ms, 661ms, 1h)
  var attempt = after_steps(1)
  _ = attempt.play(:stutter, at)
  _ = attempt.play(:step(:middle), at + 500ms)
  _ = attempt.play(:jump, at + 1s)
  expect attempt.timings == [:stutter, :perfect, :perfect] and not attempt.is_ragged()
  expect attempt.jump?.lands == at + 1s + 1800ms
}

test "nobody stutters before the first step, twice or in the air" {
  var stuttered = after_steps(each(1, 2))
  _ = stuttered.play(:stutter, 1s)
  for before in [Attempt.new(), stuttered, after_perfect_jump()] {
    var attempt = copy before
    expect attempt.play(:stutter, 2s) is none and attempt == before
  }
}
