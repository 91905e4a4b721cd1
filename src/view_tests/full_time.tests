// Reaching the report, scrolling it and leaving it.
import ../game { Game }
import ../typing { down, four_steps, right, shift_down, shift_up, up }
import ./player { Player }

test "Enter doesn't skip the report while the last result is on show" {
  var player = Player.in_game()
  for _ in 0..20 { _ = player.press(" {four_steps}", wait: 1s) }
  expect player.press("\r").contains("TOO MANY STEPS!")
  expect player.press(" ").contains("FULL TIME")
}

test "after twenty attempts the report shows the goals and the habits, until Enter leaves it" {
  var player = Player.in_game()
  _ = player.press(four_steps, wait: 1s)
  for _ in 0..19 {
    _ = player.press(" ")
    _ = player.press("{up} d{right} ", wait: 1s)
  }

  screen = player.press("   ")
  expect screen.contains("You scored 1 of 20.")
  expect screen.contains("18 given the choice, you go high right")
    and screen.contains("shots 3, 4,")
  expect screen.contains("1 you took a fourth step")

  expect player.press("\r").contains("Best 1")
  expect player.press(" ").contains("20 to go") and player.state.game == Game.new(:rookie)
}

test "the longest reports can be read to the end in the smallest window" {
  var player = Player.at_long_report()
  expect player.screen().contains("FULL TIME") and not player.screen().contains("Other lost shots")
  expect player.press(down.repeat(10)).contains("he made a lucky first guess")
  expect player.press(up.repeat(10)).contains("The habits that gave you away")
}

test "a burst of arrows stops at each end of the report, and comes straight back" {
  var player = Player.at_long_report()
  (to_top, to_end) = each((up, down), (shift_up, shift_down))
  second_row = player.press(down)
  _ = player.press(down.repeat(30))
  next_to_last = player.press(up)
  expect player.press("{to_top.repeat(30)}{to_end}") == second_row
  expect player.press("{to_end.repeat(30)}{to_top}") == next_to_last
}
