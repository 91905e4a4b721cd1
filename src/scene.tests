import extra/tui { Frame }
import ./attempt { Move }
import ./game { Game }
import ./goal
import ./picture { Backdrop }

test "the aim is marked where the rules say that the ball ends up" (aim: Aim) {
  match aim.ending() {
    some(ending) => expect target(aim) == court.spot(ending)
    none => expect (target(aim).x - court.center).abs() > 18.0
  }
}

test "the attacker is off the ground until the moment of landing" {
  var current = Attempt.new()
  _ = current.play(:step(:left), 0s)
  _ = current.play(:jump, 500ms)
  expect attacker_pose(current, 1849ms).feet[0].y < ground_below(current, 1849ms).y
  expect attacker_pose(current, 1850ms).feet[0].y == ground_below(current, 1850ms).y
}

test "a stutter lifts the other foot, and neither repeats a stride nor cuts one short" {
  var plain = Attempt.new()
  _ = plain.play(:step(each(Side.all)), 1s)
  expect ground_below(plain, 1s) == footing([])
  expect attacker_pose(plain, 1s).feet[1].y < attacker_pose(plain, 1s).feet[0].y

  at = each(1100ms, 2s)
  var stuttered = copy plain
  _ = stuttered.play(:stutter, at)
  expect attacker_pose(stuttered, at).feet[0].y < attacker_pose(stuttered, at).feet[1].y
  for now in [at, at + 50ms] {
    expect ground_below(stuttered, now) == ground_below(plain, now)
  }

  expect live(stuttered, :cat, at + stride_time) == live(plain, :cat, at + stride_time)
}

test "the keeper is drawn touching the ball exactly when he saves it" (shot: Shot) {
  keeper = diving_keeper(shot)
  ball = ball_in_flight(point(30.0, 20.0), shot.aim, 1.0)
  is_touching = (keeper.hands[..] + keeper.feet).any(limb => limb.distance(ball) < 1.0)
  expect is_touching == (shot.verdict() is :saved)
}

test "until the throw, the aim changes nothing in the picture but its own marks" (aim: Aim) {
  var plain = Attempt.new()
  _ = plain.play(:step(:left), 0s)
  _ = plain.play(:jump, 500ms)

  var aimed = copy plain
  if aim.side is :left { _ = aimed.play(:adjust(:shift(:left)), 600ms) }
  if aim.side is :right { _ = aimed.play(:adjust(:shift(:right)), 600ms) }
  if aim.flight is :bounce(_) { _ = aimed.play(:adjust(:lower), 600ms) }
  if aim.spin() is some(direction) { _ = aimed.play(:adjust(:spin(direction)), 600ms) }
  expect aimed.aim == aim

  var scenes = [live(plain, :rookie, 700ms), live(aimed, :rookie, 700ms)]
  for edit scene in scenes {
    draw_aim(edit scene, plain.aim)
    draw_aim(edit scene, aimed.aim)
  }

  expect scenes[0] == scenes[1]
}

test "a keeper who's beaten is drawn in the zone that he dived for" (shot: Shot) {
  if shot.verdict() is :saved { return }
  keeper = diving_keeper(shot)
  chest = keeper.head.toward(keeper.hip, 0.35)
  other = Zone { side: each(Side.all), height: each(goal.Height.all) }
  expect chest.distance(court.spot(shot.dive.zone)) <= chest.distance(court.spot(other))
}

// A run and a jump on the beat, which go the highest. The jump is at 0s.
fn after_jump(steps: [Side], fake: Move) -> Attempt {
  var current = Attempt.new()
  for at, side in steps { _ = current.play(:step(side), 500ms * (at - steps.size)) }
  _ = current.play(:jump, 0s)
  _ = current.play(fake, 0s)
  current
}

test "the attacker and the ball in his hand stay below the goal, in the air and after the throw" {
  steps = List.filled(each(1, 2, 3), Side.middle)
  current = after_jump(steps, each(Move.wait, :fake(:left), :fake(:right)))

  // Every moment is drawn over the ones before it.
  var scene = Picture(court.columns, court.rows, (_, _) => Backdrop { ground: 0 })
  for frame in 0..=90 {
    now = 25ms * frame
    pose = attacker_pose(current, now)
    draw_attacker(edit scene, pose, current, now)
    draw_ball(edit scene, pose.hands[1])
    for passed in [0ms, 100ms, 1s] {
      draw_attacker(edit scene, thrower_pose(current, now, passed), current, now)
    }
  }

  var frame = Frame.new((court.columns, court.rows))
  scene.draw(edit frame, 0, 0)
  drawn = frame.text()
  expect drawn.lines().find_where(line => not line.is_blank()) is some(top)
    and F64(2 * top) > court.goal_line
}

test "a low middle ball passes clear of the attacker's head" {
  current = after_jump([:middle, :middle, :middle], each(Move.wait, :fake(:left), :fake(:right)))
  thrown_at = each(0ms, 500ms, 1125ms, 2249ms)
  release = attacker_pose(current, thrown_at).hands[1]
  for frame in 0..=24 {
    ball = ball_in_flight(release, Aim { flight: :bounce(none) }, F64(frame) / 24.0)
    expect ball.distance(thrower_pose(current, thrown_at, 25ms * frame).head) >= 3.0
  }
}

test "each keeper wears a shirt of his own, in play and on a result" {
  against = each(Rival.all)
  var played = Game.new(against)
  _ = played.play(:step(:middle), 0s)
  _ = played.play(:jump, 0s)
  before = copy played
  attempt = played.play(:shoot, each(0s, 1m)) else panic("it's thrown, or he has landed")
  for scene in [
    live(before.current, against, 0s),
    replayed(Replay { before, attempt, started: 0s }, 1s),
  ] {
    var frame = Frame.new((court.columns, court.rows))
    scene.draw(edit frame, 0, 0)
    for other in Rival.all {
      shirt = figure.keeper_kit(other).shirt
      is_drawn = frame.runs().any(row => row.any(run => run.style.color == :numbered(shirt)))
      expect is_drawn == (other == against)
    }
  }
}
