// Places the two players and the ball on the court.
import ./aim { Aim }
import ./app { Replay }
import ./approach { Approach }
import ./attempt { Attempt, Jump }
import ./court
import ./figure { Pose }
import ./game { Shot }
import ./goal { Side, Zone }
import ./picture { Ink, Picture, Point, point }
import ./rival { Rival }

const stride_time = 180ms
const drop_time = 200ms
const dive_time = 400ms
const rebound_time = 350ms
const cheer_time = 2s
const ball_ink: Ink = 226
const aim_ink: Ink = 51
const trail_ink: Ink = 229
const shadow_ink: Ink = 17

// A keeper's pose has x = 0 in the middle of the goal.
const keeper_ready = Pose {
  head: point(0.0, 9.0),
  hip: point(0.0, 15.0),
  hands: [point(-5.0, 8.0), point(5.0, 8.0)],
  feet: [point(-3.0, 20.0), point(3.0, 20.0)],
}

const star_jump = Pose {
  head: point(0.0, 8.0),
  hip: point(0.0, 14.0),
  hands: [point(-3.0, 5.0), point(3.0, 5.0)],
  feet: [point(-6.0, 17.0), point(6.0, 17.0)],
}

const crouch = Pose {
  head: point(0.0, 12.0),
  hip: point(0.0, 18.0),
  hands: [point(-4.0, 17.0), point(4.0, 17.0)],
  feet: [point(-7.0, 20.0), point(7.0, 20.0)],
}

const high_right_dive = Pose {
  head: point(8.0, 8.0),
  hip: point(5.0, 14.0),
  hands: [point(3.0, 6.0), point(13.0, 7.0)],
  feet: [point(1.0, 19.0), point(11.0, 16.0)],
}

const low_right_dive = Pose {
  head: point(9.0, 14.0),
  hip: point(3.0, 18.0),
  hands: [point(12.0, 11.0), point(13.0, 18.0)],
  feet: [point(-4.0, 17.0), point(-3.0, 20.0)],
}

// An attacker's pose has (0, 0) between the feet. The ball is in the second hand. His height,
// his run and his jump together have to fit on the floor below the goal line.
const running = Pose {
  head: point(0.0, -8.0),
  hip: point(0.0, -3.0),
  hands: [point(-4.0, -4.0), point(4.0, -5.0)],
  feet: [point(-2.0, 0.0), point(2.0, 0.0)],
}

const leaping = Pose {
  ..running,
  hands: [point(-5.0, -6.0), point(4.0, -9.0)],
  feet: [point(-1.0, 0.0), point(4.0, -2.0)],
}

// An attempt that's under way.
pub fn live(current: Attempt, against: Rival, now: Duration) -> Picture {
  var scene = court.empty(cheer: 0)
  waiting_keeper(current.approach).draw(edit scene, figure.keeper_kit(against))
  attacker = attacker_pose(current, now)
  draw_attacker(edit scene, attacker, current, now)
  if current.jump is not none { draw_aim(edit scene, current.aim) }
  draw_ball(edit scene, attacker.hands[1])
  scene
}

// The end of an attempt. After a foul, everyone stops where they were.
pub fn replayed(replay: Replay, now: Duration) -> Picture {
  ended = replay.before.current
  against = replay.before.keeper.rival
  :thrown(shot) = replay.attempt.outcome else return live(ended, against, replay.started)

  passed = now - replay.started
  is_cheering = replay.attempt.is_goal() and replay.is_decided(now) and passed < cheer_time
  var scene = court.empty(cheer: if is_cheering { passed.ms() / 150 } else { 0 })

  waiting_keeper(ended.approach)
    .toward(diving_keeper(shot), progress(passed, dive_time))
    .draw(edit scene, figure.keeper_kit(against))

  release = attacker_pose(ended, replay.started).hands[1]
  flown = progress(passed, app.flight_time)
  for dot in 1..10 {
    share = F64(dot) / 10.0
    if share < flown {
      scene.dot(ball_in_flight(release, shot.aim, share), trail_ink)
    }
  }

  draw_attacker(edit scene, thrower_pose(ended, replay.started, passed), ended, now)

  rebound = progress(passed - app.flight_time, rebound_time)
  draw_ball(
    edit scene,
    ball_in_flight(release, shot.aim, flown).toward(resting_place(shot), rebound),
  )
  scene
}

// His pose at the end of the dive. In a save, the nearest hand or foot gets to the ball.
fn diving_keeper(shot: Shot) -> Pose {
  dive = dive_pose(shot.dive.zone)
  if shot.verdict() is :saved and shot.aim.ending() is some(ending) {
    return dive.toward(dive_pose(ending), 0.5).touching(court.spot(ending))
  }

  dive
}

fn dive_pose(zone: Zone) -> Pose {
  rightward = match (zone.side, zone.height) {
    (:middle, :high) => star_jump
    (:middle, :low) => crouch
    (_, :high) => high_right_dive
    (_, :low) => low_right_dive
  }

  pose = if zone.side is :left { rightward.mirrored() } else { rightward }
  pose.moved(court.center, 0.0)
}

// Where the ball is after this share of its way to the goal line.
fn ball_in_flight(release: Point, aim: Aim, share: F64) -> Point {
  bounce = bounce_spot(aim) else return release.toward(target(aim), share)
  if share < 0.5 { return release.toward(bounce, 2.0 * share) }
  bounce.toward(target(aim), 2.0 * share - 1.0)
}

fn resting_place(shot: Shot) -> Point {
  end = target(shot.aim)
  outward = (end.x - court.center) / court.side_width
  match shot.verdict() {
    :goal => point(end.x + 2.0 * outward, court.goal_line - 1.0)
    :saved => point(end.x + 9.0 * outward - 5.0, court.goal_line + 3.0)
    :wide => point(end.x + outward, court.goal_line)
  }
}

// He shuffles along with the run, and leans toward a fake.
fn waiting_keeper(seen: Approach) -> Pose {
  lean = F64(seen.fake?.side.offset else 0)
  var pose = keeper_ready.moved(court.center + drift(seen.steps) + lean, 0.0)
  pose.head = pose.head.moved(2.0 * lean, 0.0)
  for edit hand in pose.hands { hand = hand.moved(3.0 * lean, 0.0) }
  pose
}

fn draw_attacker(edit scene: Picture, pose: Pose, current: Attempt, now: Duration) {
  shadow = ground_below(current, now).moved(0.0, 1.0)
  scene.line(shadow.moved(-3.0, 0.0), shadow.moved(3.0, 0.0), shadow_ink)
  pose.draw(edit scene, figure.attacker_kit)
}

fn attacker_pose(current: Attempt, now: Duration) -> Pose {
  ground = ground_below(current, now)
  jump = current.jump else {
    var pose = running.moved(ground.x, ground.y)
    if current.has_started() and now - current.last_step_at < stride_time {
      pose.feet[current.steps_taken() % 2].y -= 2.0
    }

    return pose
  }

  flown = share_flown(jump, now)
  peak = 0.75 + (jump.lands - jump.takes_off).float_seconds()
  height = peak * 4.0 * flown * (1.0 - flown)
  var pose = if flown < 1.0 { leaping } else { running }
  if current.approach.fake is some(direction) and flown < 1.0 {
    pose.hands[1] = point(7.0 * F64(direction.side.offset), -8.0)
  }

  pose.moved(ground.x, ground.y - height)
}

// The slow motion ends with the throw, so he's down and out of the way before the ball can bounce.
fn thrower_pose(ended: Attempt, thrown_at: Duration, passed: Duration) -> Pose {
  ground = ground_below(ended, thrown_at + passed)
  var pose = attacker_pose(ended, thrown_at)
    .toward(running.moved(ground.x, ground.y), progress(passed, drop_time))
  pose.hands[1] = pose.hip.moved(3.0, 0.0)
  pose
}

fn ground_below(current: Attempt, now: Duration) -> Point {
  steps = current.approach.steps
  stride = progress(now - current.last_stride_at, stride_time)
  footing(steps.first_items(max(steps.size - 1, 0))).toward(footing(steps), stride)
}

fn share_flown(jump: Jump, now: Duration) -> F64 {
  progress(now - jump.takes_off, jump.lands - jump.takes_off)
}

// Where the attacker stands after these steps.
fn footing(steps: [Side]) -> Point {
  point(court.center + 6.0 * drift(steps), 36.0 - F64(steps.size) / 3.0)
}

fn drift(steps: [Side]) -> F64 { F64(steps.sum(side => side.offset)) }

// The share of `whole` that has passed, from 0 to 1.
fn progress(passed: Duration, whole: Duration) -> F64 {
  (passed.float_seconds() / whole.float_seconds()).clamp(0.0, 1.0)
}

// Marks where the ball would end up, and for a bounce, how it would get there.
fn draw_aim(edit scene: Picture, aim: Aim) {
  end = target(aim)
  for (right, down) in [(-1.0, -1.0), (1.0, -1.0), (-1.0, 1.0), (1.0, 1.0)] {
    corner = end.moved(3.0 * right, 2.0 * down)
    scene.line(corner, corner.moved(-right, 0.0), aim_ink)
    scene.line(corner, corner.moved(0.0, -down), aim_ink)
  }

  if bounce_spot(aim) is some(bounce) {
    scene.line(bounce.moved(-1.0, 0.0), bounce.moved(1.0, 0.0), aim_ink)
    for share in [0.3, 0.6] { scene.dot(bounce.toward(end, share), aim_ink) }
  }
}

// Where the ball reaches the goal line, which is outside the post if it's wide.
fn target(aim: Aim) -> Point {
  bend = F64(aim.spin()?.side.offset else 0)
  court.spot(Zone { side: aim.side, height: aim.height() }).moved(court.side_width * bend, 0.0)
}

fn bounce_spot(aim: Aim) -> Point? {
  if aim.flight is :high { return none }
  point(court.center + court.side_width * F64(aim.side.offset), court.goal_line + 2.0)
}

fn draw_ball(edit scene: Picture, at: Point) {
  for down in [-1.0, 0.0] {
    scene.line(at.moved(0.0, down), at.moved(1.0, down), ball_ink)
  }
}
