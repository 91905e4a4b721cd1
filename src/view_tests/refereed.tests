// Compares the whole view with the plain model in referee.tests.
import random
import ../aim { Aim }
import ../approach { Approach }
import ../game { PastAttempt }
import ../referee { Call, Press, Referee, Try }
import ./player { Player, full_foot, key_for }

// A pause is a whole number of frames, so that the referee knows when a landing is noticed.
type Frames = Int where 1 <= it <= 40

// Steps and Space have cases of their own, so that many attempts get into the air and end there.
type Action = step(Arrow) | space | press(Press) | pause(Frames) | hidden(Press, Frames)
type Arrow = left | up | right | down

fn as_try(approach: Approach, aim: Aim) -> Try {
  Try {
    steps: approach.steps.map(side => side.offset),
    fake: approach.fake?.side.offset else 0,
    side: aim.side.offset,
    is_low: aim.flight is :bounce(_),
    spin: aim.spin()?.side.offset else 0,
  }
}

fn expect_called(attempt: PastAttempt, call: Call, made: Try) {
  match attempt.outcome {
    :thrown(shot) => expect call is :shot and as_try(attempt.approach, shot.aim) == made
    :cancelled(foul) => expect call.name == foul.name
  }
}

fn Player.act(edit self, edit model: Referee, action: Action) {
  match action {
    :step(arrow) => @act(edit model, :press(Press.from_name(arrow.name) else panic("it's a key")))
    :space => @act(edit model, :press(:space))
    :press(press) => {
      _ = @press(key_for(press))
      model.press(press)
    }
    :pause(frames) => {
      _ = @press("", wait: 25ms * frames)
      model.wait(25 * frames)
    }
    :hidden(press, frames) => {
      @session.resize((40, 10))
      _ = @screen()
      _ = @press(key_for(press), wait: 25ms * frames)
      @session.resize((80, 24))
      model.wait(25 * frames)
    }
  }
}

fn Player.expect_to_agree(edit self, model: Referee) {
  screen = @screen()
  played = @state.game
  expect played.history.size == model.calls.size
  for at, (call, made) in model.calls { expect_called(played.history[at], call, made) }
  expect as_try(played.current.approach, played.current.aim) == model.current
  expect played.current.timings.count(timing => timing is :stutter) == model.stutters

  match model.phase {
    :ground(_, _) => {
      has_steps_left = model.current.steps.size + model.stutters < 3
      expect @foot() == if has_steps_left { full_foot } else { "Space jump   Q quit" }
    }
    :air(lands) =>
      expect screen.contains("In the air!") and played.current.jump?.lands.ms() == lands
    :result(since) => expect screen.contains("Space go on") == (model.now - since >= 900)
    :over => expect screen.contains("FULL TIME")
  }
}

test "the keys, the clock and the window's size do what a plain referee says" (
  actions: List<Action>,
) {
  var player = Player.in_game(), model = Referee {}
  for action in actions.first_items(40) {
    player.act(edit model, action)
    player.expect_to_agree(model)
  }
}

// Generated lists are too short to reach full time.
test "the referee agrees over whole games" {
  var rng = random.new(each(1, 2, 3)), player = Player.in_game(), model = Referee {}
  while model.phase is not :over {
    action: Action = match rng.below(8) {
      0 | 1 => :step(Arrow.all[rng.below(4)])
      2 | 3 => :space
      4 | 5 => :press(Press.all[rng.below(9)])
      6 => :pause(1 + rng.below(40))
      else => :hidden(Press.all[rng.below(9)], 1 + rng.below(40))
    }

    player.act(edit model, action)
    player.expect_to_agree(model)
  }

  expect Call.all.all(call => model.calls.any(((made, _)) => made == call))
}

test "any keys at any pace leave a game that can be drawn" (presses: List<(Press, u8)>) {
  var player = Player.in_game()
  for (press, pause) in presses.first_items(40) {
    expect player.press(key_for(press), wait: 10ms * Int(pause)).contains("THE KEEPER REMEMBERS")
  }
}
