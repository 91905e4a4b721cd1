// Plays whole attempts, for other tests.
import ./aim { Adjustment }
import ./game { Game }
import ./goal { Direction, Side }
import ./keeper { Notebook }
import ./rival { Rival }

pub type Finish = shoot | land | fourth_step

pub data Plan {
  steps: [Side; 3] = [:middle, :middle, :middle],
  is_on_beat: Bool = false,
  fake: Direction? = none,
  adjustments: List<Adjustment> = [],
  finish: Finish = :shoot,
}

pub const fake_left_shoot_right = Plan { fake: :left, adjustments: [:shift(:right)] }
pub const fake_left_bounce_right = Plan { fake: :left, adjustments: [:shift(:right), :lower] }

pub fn follow(edit played: Game, plan: Plan) {
  gap = if plan.is_on_beat { 500ms } else { 0s }
  for at, side in plan.steps { _ = played.play(:step(side), gap * at) }
  now = gap * 3
  if plan.finish is :fourth_step {
    _ = played.play(:step(:middle), now)
    return
  }

  _ = played.play(:jump, now)
  if plan.fake is some(direction) { _ = played.play(:fake(direction), now) }
  for adjustment in plan.adjustments {
    _ = played.play(:adjust(adjustment), now)
    _ = played.play(:wait, now)  // In the real game, frames go by between any two keys.
  }

  _ = if plan.finish is :shoot { played.play(:shoot, now) } else { played.play(:wait, 1m) }
}

pub fn game_after(plans: [Plan], rival: Rival = :rookie, last_notebook: Notebook = []) -> Game {
  var played = Game.new(rival, last_notebook)
  for plan in plans { follow(edit played, plan) }
  played
}
