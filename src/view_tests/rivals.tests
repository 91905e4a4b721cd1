// How the Rookie, the Cat and the Professor differ.
import ../keeper { Keeper }
import ../rival { Rival }
import ../typing { four_steps, left, right, up, winning_game }
import ./player { Player, clean_run, late_jump, one_step, two_steps }

// A player on the ladder, after a game against the Rookie of high left and high right in turn.
fn Player.scouted() -> Player {
  var player = Player.against(:rookie)
  _ = player.play(List.filled_by(20, at => "{up} d{[left, right][at % 2]} "))
  _ = player.press("\r")
  player
}

test "the keeper's name shows in play, on a result and on the report" {
  opponent = each(Rival.all)
  var player = Player.against(opponent)
  for screen in [
    player.screen(),
    player.press(four_steps, wait: 1s),
    player.press(" "),
    player.give_up(),
  ] {
    for other in Rival.all { expect screen.contains(other.title) == (other == opponent) }
  }
}

test "a stretch with no fake is put down to that, however ragged the run" {
  var player = Player.against(each(Rival.all))
  _ = player.play(["{left}  "])
  expect player.give_up().contains("1 you didn't fake, so he could stretch across shot 1")
}

test "the Rookie never shows a warning" {
  var player = Player.in_game()
  for keys in winning_game {
    _ = player.press(keys, wait: 1s)
    expect player.sight() == "↑      ←   ?"
    _ = player.press(" ")
  }
}

test "the Cat ignores a fake after a ragged run, and says so" {
  opponent = each(Rival.rookie, Rival.cat)
  run = each(clean_run, two_steps, late_jump)
  is_punished = opponent is :cat and run != clean_run
  var player = Player.against(opponent)
  player.run(run)
  expect player.sight().contains("Ragged run") == is_punished
  expect player.play(["d "])[0].starts_with(
    if is_punished {
      "SAVED! You went high middle. He went high left, and stretched."
    } else {
      "GOAL! You went high middle. He went high left."
    }
  )

  expect player.give_up().contains("1 your run was ragged, so he ignored the fake shot 1")
    == is_punished
}

test "spin gets under the Cat only after a clean run" {
  run = each(clean_run, one_step)
  var player = Player.against(:cat)
  expect player.play(["{up} d{right} "])[0].starts_with("GOAL!")
  player.run(run)
  result = player.play(["dv "])[0]
  expect result.contains("You went low right. He went high right")
  expect result.starts_with(if run == clean_run { "GOAL!" } else { "SAVED!" })
  expect player.give_up().contains("given the choice, you go high right shot 2*")
    == (run == one_step)
}

test "what he saw stays on show after a foul too" {
  (keys, sight) = each(("{left} f", "←      →   ?, Ragged run"), (four_steps, "↑ ↑ ↑  -   ?"))
  var player = Player.against(:cat)
  expect player.press(keys, wait: 3s).contains("The shot is cancelled.")
  expect player.sight() == sight
}

test "the Professor starts with the last game's notebook, and the Cat with none" {
  var player = Player.scouted()
  is_cat = each(false, true)
  screen = player.press(if is_cat { "{up} " } else { " " })
  for at, line in screen.lines()[4..12] {
    expect line.ends_with(if is_cat { "·" } else { "↑      ←   high {["left", "right"][at % 2]}" })
  }
}

test "the Professor reads a first shot from his scouting, and ignores a stale fake" {
  (run, keys, warnings, cause) = each(
    (clean_run, "f", "", ""),
    (clean_run, "d", ", Stale fake", "he'd seen that fake too often"),
    (one_step, "d", ", Ragged run, Stale fake", "your run was ragged, so he ignored the fake"),
    (clean_run, "dc", ", Stale fake", ""),
  )

  var player = Player.scouted()
  _ = player.press(" ")
  player.run(run)
  expect not player.sight().contains("Stale fake")
  _ = player.press(keys)
  expect player.sight().ends_with("?{warnings}")

  result = player.play([" "])[0]
  expect result.starts_with(if cause == "" { "GOAL!" } else { "SAVED!" })
  expect result.ends_with("His read: after a shot high right, you go high left (4 of 4).")
  if cause != "" { expect player.give_up().contains("1 {cause} shot 1") }
}

test "a fake is stale from its fourth time, and what he saw stays on show through the result" {
  var player = Player.scouted()
  _ = player.press("{up}{up} ")
  _ = player.give_up()
  _ = player.press("\r ")
  expect player.state.game.keeper == Keeper.new(:professor)

  for at, (aim, result) in [(right, "GOAL!"), (right, "SAVED!"), (up, "GOAL!"), (up, "SAVED!")] {
    sight = if at == 3 { "↑ ↑ ↑  ←   ?, Stale fake" } else { "↑ ↑ ↑  ←   ?" }
    player.run(clean_run)
    for (keys, wait) in [("d{aim}", 0s), (" ", 300ms), ("", 1s)] {
      _ = player.press("{keys}", wait)
      expect player.sight() == sight
    }

    expect player.screen().contains(result)
    _ = player.press(" ")
    expect player.sight().trim() == "-   ?"
  }
}
