test "the aim is marked where the rules say that the ball ends up" (aim: Aim) {
  match aim.ending() {
    some(ending) => expect target(aim) == court.spot(ending)
    none => expect (target(aim).x - court.center).abs() > 18.0
  }
}

test "the attacker is off the ground until the moment of landing" {
  var current = Attempt.new()
  _ = current.play(:step(:left), 0s)
  _ = current.play(:jump, 500ms)
  expect attacker_pose(current, 1849ms).feet[0].y < ground_below(current, 1849ms).y
  expect attacker_pose(current, 1850ms).feet[0].y == ground_below(current, 1850ms).y
}

test "the keeper is drawn touching the ball exactly when he saves it" (shot: Shot) {
  keeper = diving_keeper(shot)
  ball = ball_in_flight(point(30.0, 20.0), shot.aim, 1.0)
  is_touching = (keeper.hands[..] + keeper.feet).any(limb => limb.distance(ball) < 1.0)
  expect is_touching == (shot.verdict() is :saved)
}
