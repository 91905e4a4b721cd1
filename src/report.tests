import ./goal { high_right }
import ./players { Plan, fake_left_bounce_right, fake_left_shoot_right, game_after }
import ./rival { Rival }

test "each kind of loss has its cause, and the costliest comes first" {
  played = game_after([
    Plan { fake: :right, adjustments: [:shift(:right)] },
    Plan { finish: :land },
    fake_left_shoot_right,
    Plan { finish: :fourth_step },
    fake_left_bounce_right,
    Plan { adjustments: [:shift(:left), :spin(:left)] },
    Plan {},
    Plan { fake: :left, adjustments: [:shift(:left)] },
  ])

  expect losses(played.history) == [
    Loss { cause: :habit(Habit { cue: :anything, ending: high_right }), attempts: [2, 4] },
    Loss { cause: :guess, attempts: [0] },
    Loss { cause: :foul(:landed), attempts: [1] },
    Loss { cause: :foul(:fourth_step), attempts: [3] },
    Loss { cause: :wide, attempts: [5] },
    Loss { cause: :stretch, attempts: [6] },
  ]
}

test "a stretch is put down to a ragged run only if there was a fake" {
  expect cause_of(game_after([Plan { fake: :left }], :cat).history[0]) == :ragged_run
  expect cause_of(game_after([Plan { steps: [:left; 3] }], :cat).history[0]) == :stretch
}

test "a stretch at a stale fake is put down to the run, if that was ragged too" {
  (is_on_beat, cause) = each((true, Cause.stale_fake), (false, Cause.ragged_run))
  played = game_after(
    List.filled(3, fake_left_shoot_right) + [Plan { fake: :left, is_on_beat }],
    :professor,
  )
  expect cause_of(played.history[3]) == cause
}

test "the report finds a habit that hangs on the fake" {
  mirror = Plan { fake: :right, adjustments: [:shift(:left)] }
  played =
    game_after(List.filled_by(20, at => if at % 5 < 3 { fake_left_shoot_right } else { mirror }))
  expect losses(played.history)[0].cause == :habit(Habit { cue: :fake(:left), ending: high_right })
}

test "every attempt is a goal or is listed once, under its own cause" (
  plans: List<Plan>,
  rival: Rival,
) {
  history = game_after(plans, rival).history
  found = losses(history)
  expect found.flat_map(loss => loss.attempts).sorted()
    == List.filled_by(history.size, at => at).filter(at => not history[at].is_goal())
  for loss in found {
    expect loss.attempts.all(at => cause_of(history[at]) == loss.cause)
    expect found.count(other => other.cause == loss.cause) == 1
  }
}
