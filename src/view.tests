import ./game { Game }
import ./keeper { Keeper }
import ./progress { Bests }
import ./rival { Rival }
import ./screen_text { without_layout }
import ./typing { down, four_steps, left, right, shift_down, shift_up, up, winning_game }
import ./view_tests/player { Player, cat_open, clean_run, late_jump, one_step, two_steps }

test "a fake one way and a shot the other scores, and then he's ready for it" {
  var player = Player.in_game()
  player.run(clean_run)
  first = player.press("d{right} ", wait: 1s)
  expect first.contains("GOAL! You went high right. He went high left.")
  expect first.contains("Goals 1") and first.contains("19 to go")

  _ = player.press(" ")
  player.run(clean_run)
  second = player.press("d{right} ", wait: 1s)
  expect second.contains("SAVED! You went high right, and so did he.")
  expect second.contains("His read: given the choice, you go high right (1 of 1).")
}

// Whole attempts. The first ends high right, and the second low left.
const favourite = "{right}{right}{right} d{right} "
const telltale = "{left}{left}{left} f{left}{down} "

test "a telltale on every fourth shot scores twice, and is then saved and reported" {
  var player = Player.in_game()
  results = player.play(List.filled_by(20, at => if at % 4 == 3 { telltale } else { favourite }))
  for shot in [4, 8] { expect results[shot - 1].starts_with("GOAL!") }
  for shot in [12, 16, 20] {
    expect results[shot - 1]
      == "SAVED! You went low left, and so did he. "
        + "His read: after a fake right, you go low left (2 of 2)."
  }

  screen = player.screen()
  expect screen.contains("You scored 3 of 20.") and not screen.contains("*")
  expect screen.lines().any(line => {
    line.contains("3 after a fake right, you go low left") and line.ends_with("shots 12, 16, 20")
  })
}

test "breaking a telltale scores, and it's then no longer sure" {
  broken = "{left}{left}{left} f "
  var player = Player.in_game()
  results = player.play(List.filled(5, favourite) + [telltale, telltale, broken, telltale])
  expect results[7]
    == "GOAL! You went high middle. He went low left. "
      + "His read: after a fake right, you go low left (2 of 2)."
  expect results[8]
    == "GOAL! You went low left. He went high right. "
      + "His read: given the choice, you go high right (5 of 8)."
}

test "when the sure cues disagree, the one seen most often wins" {
  mixed = "{left}{left}{left} d{right} "
  var player = Player.in_game()
  expect player.play(List.filled(5, favourite) + [telltale, telltale, mixed])[7]
    == "SAVED! You went high right, and so did he. "
      + "His read: after a fake left, you go high right (5 of 5)."
}

test "a sure cue that agrees with the strongest isn't the one that he quotes" {
  high_left = "{right}{right}{right} d{left} "
  hurried = "{up} f{right} "
  var player = Player.in_game()
  results = player.play(List.filled(4, favourite) + [high_left, hurried, hurried, hurried])
  expect results[7].ends_with("His read: given the choice, you go high right (6 of 7).")
}

test "Enter doesn't skip the report while the last result is on show" {
  var player = Player.in_game()
  for _ in 0..20 { _ = player.press(" {four_steps}", wait: 1s) }
  expect player.press("\r").contains("TOO MANY STEPS!")
  expect player.press(" ").contains("FULL TIME")
}

test "after twenty attempts the report shows the goals and the habits, until Enter leaves it" {
  var player = Player.in_game()
  _ = player.press(four_steps, wait: 1s)
  for _ in 0..19 {
    _ = player.press(" ")
    _ = player.press("{up} d{right} ", wait: 1s)
  }

  screen = player.press("   ")
  expect screen.contains("You scored 1 of 20.")
  expect screen.contains("18 given the choice, you go high right")
    and screen.contains("shots 3, 4,")
  expect screen.contains("1 you took a fourth step")

  expect player.press("\r").contains("Best 1")
  expect player.press(" ").contains("20 to go") and player.state.game == Game.new(:rookie)
}

test "the longest reports can be read to the end in the smallest window" {
  var player = Player.at_long_report()
  expect player.screen().contains("FULL TIME") and not player.screen().contains("Other lost shots")
  expect player.press(down.repeat(10)).contains("he made a lucky first guess")
  expect player.press(up.repeat(10)).contains("The habits that gave you away")
}

test "a burst of arrows stops at each end of the report, and comes straight back" {
  var player = Player.at_long_report()
  (to_top, to_end) = each((up, down), (shift_up, shift_down))
  second_row = player.press(down)
  _ = player.press(down.repeat(30))
  next_to_last = player.press(up)
  expect player.press("{to_top.repeat(30)}{to_end}") == second_row
  expect player.press("{to_end.repeat(30)}{to_top}") == next_to_last
}

test "the notebook shows a run as it's seen, and its ending once the ball has arrived" {
  var player = Player.in_game()
  expect player.press("{left}{up}{right} f{down} ", wait: 300ms).contains("← ↑ →  →   ?")
  expect player.press("", wait: 300ms).contains("← ↑ →  →   low middle")
}

test "the notebook lists his last eight shots on target, oldest first" {
  var player = Player.in_game()
  _ = player.press("{left} {left} ", wait: 1s)
  expect player.screen().lines()[4].ends_with("←      -   high left")
  _ = player.press(" {right} f{right} ", wait: 1s)
  for _ in 0..7 { _ = player.press(" {up}{up} d{down} ", wait: 1s) }

  lines = player.screen().lines().map(line => "{line}")
  expect lines[4].ends_with("→      →   high right")
  expect lines[5..12].all(line => line.ends_with("↑ ↑    ←   low middle"))
}

// Each keeper's row, with a > before the one who's chosen.
fn Player.ladder(edit self) -> List<Text> {
  screen = @screen()
  [4, 8, 12].map(row => without_layout(screen.lines()[row]))
}

test "beating the Rookie opens the Cat, and the report says so just once" {
  var player = Player.at_ladder()
  expect player.ladder() == ["> The Rookie Not played", "The Cat Locked", "The Professor Locked"]
  _ = player.press("{down} ")
  _ = player.play(winning_game)
  expect player.screen().contains("You scored 16")
    and player.screen().contains("The Cat is now open.")

  _ = player.press("\r")
  expect player.ladder() == ["The Rookie Best 16", "> The Cat Not played", "The Professor Locked"]
  _ = player.press("{up} ")
  _ = player.play(winning_game)
  expect player.screen().contains("You scored 16") and not player.screen().contains("open")
}

test "13 goals leave the Cat locked, 14 open him, and a worse game leaves the best alone" {
  var player = Player.at_ladder()
  for (shots, rows) in [
    (0, "> The Rookie Best 0, The Cat Locked"),
    (17, "> The Rookie Best 13, The Cat Locked"),
    (18, "The Rookie Best 14, > The Cat Not played"),
    (0, "The Rookie Best 14, > The Cat Not played"),
  ] {
    _ = player.press("{up} ")
    _ = player.play(winning_game[..shots] + List.filled(20 - shots, four_steps))
    expect player.screen().contains("is now open") == (shots == 18)
    _ = player.press("\r")
    expect player.ladder()[..2].join(", ") == rows
  }
}

test "beating the Cat with clean runs opens the Professor" {
  var player = Player.in_game(cat_open)
  for keys in winning_game {
    player.run(clean_run)
    _ = player.play([keys.trim_prefix("{up} ")])
  }

  expect player.screen().contains("The Professor is now open.")
  _ = player.press("\r")
  expect player.ladder() == ["The Rookie Best 14", "The Cat Best 16", "> The Professor Not played"]
}

test "the arrows move among the open keepers without wrapping, and Space plays the chosen one" (
  bests: Bests,
  moves: List<Bool>,
) {
  var player = Player.at_ladder(bests)
  open = [0, 1, 2].filter(rung => ([20, bests.rookie else 0, bests.cat else 0][rung]) >= 14)
  var at = open.size - 1
  for is_up in moves.first_items(8) {
    _ = player.press(if is_up { up } else { down })
    at = if is_up { max(at - 1, 0) } else { min(at + 1, open.size - 1) }
  }

  for rung, row in player.ladder() {
    expect row.starts_with(">") == (rung == open[at])
    expect row.ends_with("Locked") == not open.has(rung)
  }

  _ = player.press(" ")
  expect player.state.game.keeper.rival == Rival.all[open[at]]
}

test "the Cat ignores a fake after a ragged run, and says so" {
  opponent = each(Rival.rookie, Rival.cat)
  run = each(clean_run, two_steps, late_jump)
  is_punished = opponent is :cat and run != clean_run
  var player = Player.against(opponent)
  player.run(run)
  expect player.sight().contains("Ragged run") == is_punished
  expect player.play(["d "])[0].starts_with(
    if is_punished {
      "SAVED! You went high middle. He went high left, and stretched."
    } else {
      "GOAL! You went high middle. He went high left."
    }
  )

  expect player.give_up().contains("1 your run was ragged, so he ignored the fake shot 1")
    == is_punished
}

test "a stretch with no fake is put down to that, however ragged the run" {
  var player = Player.against(each(Rival.all))
  _ = player.play(["{left}  "])
  expect player.give_up().contains("1 you didn't fake, so he could stretch across shot 1")
}

test "spin gets under the Cat only after a clean run" {
  run = each(clean_run, one_step)
  var player = Player.against(:cat)
  expect player.play(["{up} d{right} "])[0].starts_with("GOAL!")
  player.run(run)
  result = player.play(["dv "])[0]
  expect result.contains("You went low right. He went high right")
  expect result.starts_with(if run == clean_run { "GOAL!" } else { "SAVED!" })
  expect player.give_up().contains("given the choice, you go high right shot 2*")
    == (run == one_step)
}

// A player on the ladder, after a game against the Rookie of high left and high right in turn.
fn Player.scouted() -> Player {
  var player = Player.against(:rookie)
  _ = player.play(List.filled_by(20, at => "{up} d{[left, right][at % 2]} "))
  _ = player.press("\r")
  player
}

test "the Professor starts with the last game's notebook, and the Cat with none" {
  var player = Player.scouted()
  is_cat = each(false, true)
  screen = player.press(if is_cat { "{up} " } else { " " })
  for at, line in screen.lines()[4..12] {
    expect line.ends_with(if is_cat { "·" } else { "↑      ←   high {["left", "right"][at % 2]}" })
  }
}

test "the Professor reads a first shot from his scouting, and ignores a stale fake" {
  (run, keys, warnings, cause) = each(
    (clean_run, "f", "", ""),
    (clean_run, "d", ", Stale fake", "he'd seen that fake too often"),
    (one_step, "d", ", Ragged run, Stale fake", "your run was ragged, so he ignored the fake"),
    (clean_run, "dc", ", Stale fake", ""),
  )

  var player = Player.scouted()
  _ = player.press(" ")
  player.run(run)
  expect not player.sight().contains("Stale fake")
  _ = player.press(keys)
  expect player.sight().ends_with("?{warnings}")

  result = player.play([" "])[0]
  expect result.starts_with(if cause == "" { "GOAL!" } else { "SAVED!" })
  expect result.ends_with("His read: after a shot high right, you go high left (4 of 4).")
  if cause != "" { expect player.give_up().contains("1 {cause} shot 1") }
}

test "a fake is stale from its fourth time, and what he saw stays on show through the result" {
  var player = Player.scouted()
  _ = player.press("{up}{up} ")
  _ = player.give_up()
  _ = player.press("\r ")
  expect player.state.game.keeper == Keeper.new(:professor)

  for at, (aim, result) in [(right, "GOAL!"), (right, "SAVED!"), (up, "GOAL!"), (up, "SAVED!")] {
    sight = if at == 3 { "↑ ↑ ↑  ←   ?, Stale fake" } else { "↑ ↑ ↑  ←   ?" }
    player.run(clean_run)
    for (keys, wait) in [("d{aim}", 0s), (" ", 300ms), ("", 1s)] {
      _ = player.press("{keys}", wait)
      expect player.sight() == sight
    }

    expect player.screen().contains(result)
    _ = player.press(" ")
    expect player.sight().trim() == "-   ?"
  }
}

test "what he saw stays on show after a foul too" {
  (keys, sight) = each(("{left} f", "←      →   ?, Ragged run"), (four_steps, "↑ ↑ ↑  -   ?"))
  var player = Player.against(:cat)
  expect player.press(keys, wait: 3s).contains("The shot is cancelled.")
  expect player.sight() == sight
}

test "the Rookie never shows a warning" {
  var player = Player.in_game()
  for keys in winning_game {
    _ = player.press(keys, wait: 1s)
    expect player.sight() == "↑      ←   ?"
    _ = player.press(" ")
  }
}

test "the keeper's name shows in play, on a result and on the report" {
  opponent = each(Rival.all)
  var player = Player.against(opponent)
  for screen in [
    player.screen(),
    player.press(four_steps, wait: 1s),
    player.press(" "),
    player.give_up(),
  ] {
    for other in Rival.all { expect screen.contains(other.title) == (other == opponent) }
  }
}
