// The stutter step.
import ../rival { Rival }
import ../typing { down, left, right, up }
import ./player { Player }

fn Player.hang_time(self) -> Duration? {
  @state.game.current.jump.map(jump => jump.lands - jump.takes_off)
}

test "the first screen says what a stutter is for and what it costs, in the smallest window" {
  var player = Player.at_intro()
  screen = player.screen()
  expect screen.contains("Stutter  ↓       Lost the beat? Step on the spot, once, to restart it.")
  expect screen.contains("It's one of your three steps, and earns no time in the air.")
  expect screen.contains("but never a stutter, aim or spin.")
  expect screen.lines()[20..].map(line => "{line.trim()}")
    == ["Teach him a habit, and then break it.", "", "", "Space start   Q quit"]
}

test "a stutter saves a run that a late step would have made ragged" {
  opponent = each(Rival.all)
  var player = Player.against(opponent)
  player.run([(up, 0s), (down, 900ms), (up, 500ms), (" ", 500ms)])
  expect player.marks() == "stutter perfect perfect" and player.hang_time() == 1800ms
  expect player.sight() == "↑ ↑    -   ?"
  expect player.play(["d "])[0].starts_with("GOAL! You went high middle. He went high left.")
}

test "a late step in place of the stutter is ragged, and the same shot is saved" {
  var player = Player.against(:cat)
  player.run([(up, 0s), (up, 900ms), (up, 500ms), (" ", 500ms)])
  expect player.marks() == "late perfect perfect" and player.sight() == "↑ ↑ ↑  -   ?, Ragged run"
  expect player.play(["d "])[0].starts_with("SAVED!")
}

test "a stutter can be the third step, and he follows the step before it" {
  var player = Player.against(:cat)
  player.run([(left, 0s), (right, 500ms), (down, 2s)])
  expect player.screen().contains("Now jump, on the green!") and player.screen().contains("Beat █")

  player.run([(" ", 620ms)])
  expect player.marks() == "perfect stutter good" and player.hang_time() == 1600ms
  expect player.sight() == "← →    -   ?"
  expect player.play(["{right} "])[0].starts_with("SAVED! You went high right, and so did he.")
  expect player.screen().lines()[4].ends_with("← →    -   high right")
}

test "a stutter doesn't mend a late step before it or after it" {
  (second, third, marks) = each(
    ((up, 900ms), (down, 500ms), "late stutter perfect"),
    ((down, 100ms), (up, 900ms), "stutter late perfect"),
  )

  var player = Player.against(:cat)
  player.run([(up, 0s), second, third, (" ", 500ms)])
  expect player.marks() == marks and player.hang_time() == 1350ms
  expect player.sight() == "↑ ↑    -   ?, Ragged run"
}

test "a second ↓ does nothing, and a step and a stutter are too short a run" {
  var player = Player.against(:cat)
  player.run([(up, 0s), (down, 500ms), (down, 300ms), (" ", 200ms)])
  expect player.marks() == "stutter perfect" and player.hang_time() == 1350ms
  expect player.sight() == "↑      -   ?, Ragged run"
}

test "a fourth step is a foul when any of the four is a stutter, and the next attempt has its own" {
  var keys = List.filled(4, up)
  keys[each(1, 2, 3)] = down
  var player = Player.in_game()
  screen = player.press(keys.join(""), wait: 1s)
  expect screen.contains("TOO MANY STEPS!") and screen.contains("19 to go")

  _ = player.press(" {up}{down}")
  expect player.marks() == "stutter"
}

test "he reads a run with a stutter as the run without it, and so does the report" {
  to_left = "{left}{right} {left} "
  to_right = "{up}{right} {right} "
  var player = Player.in_game()
  result = player.play([to_left, to_left, to_right, to_right, "{left}{down}{right} {left} "])[4]
  expect result.starts_with("SAVED!")
  expect result.ends_with("His read: after running ← →, you go high left (2 of 2).")
  expect player.give_up().contains("1 after running ← →, you go high left shot 5")
}
