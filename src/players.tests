// Plays whole attempts, for other tests.
import ./aim { Adjustment }
import ./game { Game }
import ./goal { Direction, Side }

pub type Finish = shoot | land | fourth_step

pub data Plan {
  steps: [Side; 3] = [:middle, :middle, :middle],
  fake: Direction? = none,
  adjustments: List<Adjustment> = [],
  finish: Finish = :shoot,
}

pub fn follow(edit played: Game, plan: Plan) {
  for side in plan.steps { _ = played.play(:step(side), 0s) }
  if plan.finish is :fourth_step {
    _ = played.play(:step(:middle), 0s)
    return
  }

  _ = played.play(:jump, 0s)
  if plan.fake is some(direction) { _ = played.play(:fake(direction), 0s) }
  for adjustment in plan.adjustments {
    _ = played.play(:adjust(adjustment), 0s)
    _ = played.play(:wait, 0s)  // In the real game, frames go by between any two keys.
  }

  _ = if plan.finish is :shoot { played.play(:shoot, 0s) } else { played.play(:wait, 1m) }
}

pub fn game_after(plans: [Plan]) -> Game {
  var played = Game.new()
  for plan in plans { follow(edit played, plan) }
  played
}
