// What the keeper remembers, and how he reads the next shot from it.
import ../typing { down, left, right, up }
import ./player { Player, clean_run }

// Whole attempts. The first ends high right, and the second low left.
const favourite = "{right}{right}{right} d{right} "
const telltale = "{left}{left}{left} f{left}{down} "

test "the notebook shows a run as it's seen, and its ending once the ball has arrived" {
  var player = Player.in_game()
  expect player.press("{left}{up}{right} f{down} ", wait: 300ms).contains("← ↑ →  →   ?")
  expect player.press("", wait: 300ms).contains("← ↑ →  →   low middle")
}

test "the notebook lists his last eight shots on target, oldest first" {
  var player = Player.in_game()
  _ = player.press("{left} {left} ", wait: 1s)
  expect player.screen().lines()[4].ends_with("←      -   high left")
  _ = player.press(" {right} f{right} ", wait: 1s)
  for _ in 0..7 { _ = player.press(" {up}{up} d{down} ", wait: 1s) }

  lines = player.screen().lines().map(line => "{line}")
  expect lines[4].ends_with("→      →   high right")
  expect lines[5..12].all(line => line.ends_with("↑ ↑    ←   low middle"))
}

test "a fake one way and a shot the other scores, and then he's ready for it" {
  var player = Player.in_game()
  player.run(clean_run)
  first = player.press("d{right} ", wait: 1s)
  expect first.contains("GOAL! You went high right. He went high left.")
  expect first.contains("Goals 1") and first.contains("19 to go")

  _ = player.press(" ")
  player.run(clean_run)
  second = player.press("d{right} ", wait: 1s)
  expect second.contains("SAVED! You went high right, and so did he.")
  expect second.contains("His read: given the choice, you go high right (1 of 1).")
}

test "a telltale on every fourth shot scores twice, and is then saved and reported" {
  var player = Player.in_game()
  results = player.play(List.filled_by(20, at => if at % 4 == 3 { telltale } else { favourite }))
  for shot in [4, 8] { expect results[shot - 1].starts_with("GOAL!") }
  for shot in [12, 16, 20] {
    expect results[shot - 1]
      == "SAVED! You went low left, and so did he. "
        + "His read: after a fake right, you go low left (2 of 2)."
  }

  screen = player.screen()
  expect screen.contains("You scored 3 of 20.") and not screen.contains("*")
  expect screen.lines().any(line => {
    line.contains("3 after a fake right, you go low left") and line.ends_with("shots 12, 16, 20")
  })
}

test "breaking a telltale scores, and it's then no longer sure" {
  broken = "{left}{left}{left} f "
  var player = Player.in_game()
  results = player.play(List.filled(5, favourite) + [telltale, telltale, broken, telltale])
  expect results[7]
    == "GOAL! You went high middle. He went low left. "
      + "His read: after a fake right, you go low left (2 of 2)."
  expect results[8]
    == "GOAL! You went low left. He went high right. "
      + "His read: given the choice, you go high right (5 of 8)."
}

test "when the sure cues disagree, the one seen most often wins" {
  mixed = "{left}{left}{left} d{right} "
  var player = Player.in_game()
  expect player.play(List.filled(5, favourite) + [telltale, telltale, mixed])[7]
    == "SAVED! You went high right, and so did he. "
      + "His read: after a fake left, you go high right (5 of 5)."
}

test "a sure cue that agrees with the strongest isn't the one that he quotes" {
  high_left = "{right}{right}{right} d{left} "
  hurried = "{up} f{right} "
  var player = Player.in_game()
  results = player.play(List.filled(4, favourite) + [high_left, hurried, hurried, hurried])
  expect results[7].ends_with("His read: given the choice, you go high right (6 of 7).")
}
