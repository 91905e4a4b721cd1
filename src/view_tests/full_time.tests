// Reaching the report, scrolling it and leaving it.
import ../game { Game }
import ../typing { down, four_steps, right, shift_down, shift_up, up, winning_game }
import ./player { Player }

test "Enter doesn't skip the report while the last result is on show" {
  var player = Player.in_game()
  for _ in 0..20 { _ = player.press(" {four_steps}", wait: 1s) }
  expect player.press("\r").contains("TOO MANY STEPS!")
  expect player.press(" ").contains("FULL TIME")
}

test "after twenty attempts the report shows the goals and the habits, until Enter leaves it" {
  var player = Player.in_game()
  _ = player.press(four_steps, wait: 1s)
  for _ in 0..19 {
    _ = player.press(" ")
    _ = player.press("{up} d{right} ", wait: 1s)
  }

  screen = player.press("   ")
  expect screen.contains("You scored 1 of 20.")
  expect screen.contains("18 given the choice, you go high right")
    and screen.contains("shots 3, 4,")
  expect screen.contains("1 you took a fourth step")

  expect player.press("\r").contains("Best 1")
  expect player.press(" ").contains("20 to go") and player.state.game == Game.new(:rookie)
}

test "Enter with Shift, Alt or Ctrl doesn't leave the report" {
  var player = Player.in_game()
  _ = player.give_up()
  for mods in [2, 3, 5] { expect player.press("\x1b[13;{mods}u").contains("FULL TIME") }
  expect player.press("\x1b[13u").contains("Choose a keeper")
}

test "the report rates the score" {
  (shots, goals, rating) = each(
    (5, 4, "He'll sleep well tonight."),
    (6, 5, "He had the better of you."),
    (12, 9, "He had the better of you."),
    (13, 10, "A fair duel."),
    (17, 13, "A fair duel."),
    (18, 14, "You kept him guessing."),
  )

  var player = Player.in_game()
  _ = player.play(winning_game[..shots])
  expect player.give_up().contains("FULL TIME. You scored {goals} of 20. {rating}")
}

test "the longest reports can be read to the end in the smallest window" {
  var player = Player.at_long_report()
  expect player.screen().contains("FULL TIME") and not player.screen().contains("Other lost shots")
  expect player.press(down.repeat(10)).contains("he made a lucky first guess")
  expect player.press(up.repeat(10)).contains("The habits that gave you away")
}

test "a burst of arrows stops at each end of the report, and comes straight back" {
  var player = Player.at_long_report()
  (to_top, to_end) = each((up, down), (shift_up, shift_down))
  second_row = player.press(down)
  _ = player.press(down.repeat(30))
  next_to_last = player.press(up)
  expect player.press("{to_top.repeat(30)}{to_end}") == second_row
  expect player.press("{to_end.repeat(30)}{to_top}") == next_to_last
}

test "End and Page Down go to the bottom of the report, Home and Page Up back, and Space nowhere" {
  (to_end, to_top) = each(("\x1b[F", "\x1b[H"), ("\x1b[6~", "\x1b[5~"))
  var player = Player.at_long_report()
  top = player.screen()
  bottom = player.press(down.repeat(30))
  expect bottom != top and player.press(" ") == bottom
  expect player.press(to_top) == top and player.press(" ") == top
  expect player.press(to_end) == bottom
}
