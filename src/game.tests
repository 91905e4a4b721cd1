import ./aim { Adjustment }
import ./goal { Direction, Side }
import ./players { Plan, fake_left_shoot_right, game_after }

fn last_dive(played: Game) -> Dive? {
  if played.history.last()?.outcome is some(:thrown(shot)) { shot.dive } else { none }
}

test "the same trick works once" {
  played = game_after(List.filled(20, fake_left_shoot_right))
  expect played.is_over() and played.goals() == 1 and played.history[0].is_goal()
}

test "swapping corners every time is soon found out" {
  other = Plan { fake: :left, adjustments: [:shift(:left)] }
  played =
    game_after(List.filled_by(20, at => if at % 2 == 0 { fake_left_shoot_right } else { other }))
  expect played.history[5..].all(attempt => not attempt.is_goal())
}

test "teaching him a habit and then breaking it scores" {
  betrayal = Plan { fake: :left, adjustments: [:shift(:left)] }
  expect game_after(List.filled(3, fake_left_shoot_right) + [betrayal]).history[3].is_goal()
}

test "spin gets a bounce past a keeper who went high on that side" {
  plain = Plan { adjustments: [:shift(:right), :lower] }
  spun = Plan { adjustments: [:spin(:right)] }
  expect not game_after([fake_left_shoot_right, plain]).history[1].is_goal()
  expect game_after([fake_left_shoot_right, spun]).history[1].is_goal()
}

test "a foul or a wide ball costs one attempt, and teaches the keeper nothing" {
  played = game_after([
    each(
      Plan { finish: :fourth_step },
      Plan { ..fake_left_shoot_right, finish: :land },
      Plan { adjustments: [:shift(:left), :spin(:left)] },
    ),
  ])

  expect played.history.size == 1 and played.goals() == 0 and played.keeper == Keeper.new(:rookie)
}

test "there's no twenty-first attempt" (move: Move) {
  finished = game_after(List.filled(20, Plan { finish: :land }))
  var played = copy finished
  expect played.play(move, 1h) is none and played == finished
}

test "the dive is the same wherever the shot is aimed" (
  earlier: List<Plan>,
  plan: Plan,
  other_aim: List<Adjustment>,
  rival: Rival,
  scouted: Notebook,
) {
  history = earlier.first_items(19)
  dive = last_dive(game_after(history + [Plan { ..plan, finish: :shoot }], rival, scouted))
  other = last_dive(
    game_after(history + [Plan { ..plan, finish: :shoot, adjustments: other_aim }], rival, scouted)
  )
  expect dive is not none and dive == other
}

test "a foul or a wide ball neither pushes a shot out of his memory, nor counts as the previous one" {
  miss = each(
    Plan { finish: :fourth_step },
    Plan { finish: :land },
    Plan { adjustments: [:shift(:left), :spin(:left)] },
  )

  shots = List.filled(8, fake_left_shoot_right)
  expect game_after(shots + [miss, Plan {}]).keeper == game_after(shots + [Plan {}]).keeper
}

test "a ragged run changes the Cat's reach, but not where he dives or what he remembers" (
  plans: List<Plan>,
) {
  rookie = game_after(plans)
  cat = game_after(plans, :cat)
  expect cat.keeper.memory == rookie.keeper.memory
  expect last_dive(cat)?.zone == last_dive(rookie)?.zone
  expect last_dive(cat)?.evidence == last_dive(rookie)?.evidence

  clean = plans.map(plan => Plan { ..plan, is_on_beat: true })
  expect game_after(clean, :cat).history == game_after(clean).history
}

test "the Professor plays on from a notebook as if its game had gone on" (
  earlier: [Plan; 12],
  later: [Plan; 8],
  rival: Rival,
) {
  resumed = game_after(later, :professor, game_after(earlier, rival).keeper.memory)
  unbroken = game_after(earlier[..] + later, :professor)
  expect resumed.history == unbroken.history[12..] and resumed.keeper == unbroken.keeper
}

test "the Rookie and the Cat start empty" (last_notebook: Notebook) {
  expect Game.new(each(Rival.rookie, :cat), last_notebook).keeper.memory.is_empty()
}

test "a stutter changes neither where he dives, nor his read, nor what he remembers" (
  steps: [Side; 2],
  fake: Direction,
  adjustment: Adjustment,
  rival: Rival,
  scouted: Notebook,
) {
  plain: List<Move> = [
    :step(steps[0]),
    :step(steps[1]),
    :jump,
    :fake(fake),
    :adjust(adjustment),
    :shoot,
  ]
  without = after_moves(Game.new(rival, scouted), plain)
  expect last_dive(without) is not none
  for at in [1, 2] {
    var moves = copy plain
    moves.insert(at, :stutter)
    stuttered = after_moves(Game.new(rival, scouted), moves)
    expect last_dive(stuttered)?.zone == last_dive(without)?.zone
    expect last_dive(stuttered)?.evidence == last_dive(without)?.evidence
    expect stuttered.keeper == without.keeper
  }
}

// Makes each move on the beat.
fn after_moves(take played: Game, moves: [Move]) -> Game {
  for at, move in moves { _ = played.play(move, 500ms * at) }
  played
}
