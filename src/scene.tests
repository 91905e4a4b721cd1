import ./goal

test "the aim is marked where the rules say that the ball ends up" (aim: Aim) {
  match aim.ending() {
    some(ending) => expect target(aim) == court.spot(ending)
    none => expect (target(aim).x - court.center).abs() > 18.0
  }
}

test "the attacker is off the ground until the moment of landing" {
  var current = Attempt.new()
  _ = current.play(:step(:left), 0s)
  _ = current.play(:jump, 500ms)
  expect attacker_pose(current, 1849ms).feet[0].y < ground_below(current, 1849ms).y
  expect attacker_pose(current, 1850ms).feet[0].y == ground_below(current, 1850ms).y
}

test "the keeper is drawn touching the ball exactly when he saves it" (shot: Shot) {
  keeper = diving_keeper(shot)
  ball = ball_in_flight(point(30.0, 20.0), shot.aim, 1.0)
  is_touching = (keeper.hands[..] + keeper.feet).any(limb => limb.distance(ball) < 1.0)
  expect is_touching == (shot.verdict() is :saved)
}

test "until the throw, the aim changes nothing in the picture but its own marks" (aim: Aim) {
  var plain = Attempt.new()
  _ = plain.play(:step(:left), 0s)
  _ = plain.play(:jump, 500ms)

  var aimed = copy plain
  if aim.side is :left { _ = aimed.play(:adjust(:shift(:left)), 600ms) }
  if aim.side is :right { _ = aimed.play(:adjust(:shift(:right)), 600ms) }
  if aim.flight is :bounce(_) { _ = aimed.play(:adjust(:lower), 600ms) }
  if aim.spin() is some(direction) { _ = aimed.play(:adjust(:spin(direction)), 600ms) }
  expect aimed.aim == aim

  var scenes = [live(plain, 700ms), live(aimed, 700ms)]
  for edit scene in scenes {
    draw_aim(edit scene, plain.aim)
    draw_aim(edit scene, aimed.aim)
  }

  expect scenes[0] == scenes[1]
}

test "a keeper who's beaten is drawn in the zone that he dived for" (shot: Shot) {
  if shot.verdict() is :saved { return }
  keeper = diving_keeper(shot)
  chest = keeper.head.toward(keeper.hip, 0.35)
  other = Zone { side: each(Side.all), height: each(goal.Height.all) }
  expect chest.distance(court.spot(shot.dive.zone)) <= chest.distance(court.spot(other))
}
