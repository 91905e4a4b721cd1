test "the aim is marked where the rules say that the ball ends up" (aim: Aim) {
  match aim.ending() {
    some(ending) => expect target(aim) == court.spot(ending)
    none => expect (target(aim).x - court.center).abs() > 18.0
  }
}

test "the attacker is off the ground until the moment of landing" {
  var current = Attempt.new()
  _ = current.play(:step(:left), 0s)
  _ = current.play(:jump, 500ms)
  expect attacker_pose(current, 1849ms).feet[0].y < ground_below(current, 1849ms).y
  expect attacker_pose(current, 1850ms).feet[0].y == ground_below(current, 1850ms).y
}
