// One attempt: the run, the shot, the two fouls, and what the screen shows meanwhile.
import ../referee { Press }
import ../typing { down, four_steps, left, right, up }
import ./player { Player, clean_run, full_foot, key_for }

test "the first attempt in README.md goes as it says" {
  var player = Player.at_intro()
  expect player.press(" ").contains("Choose a keeper.") and player.screen().contains("> The Rookie")
  expect player.press(" ").contains("Take your first step when you're ready.")
  expect player.press(up).contains("Step again as the marker crosses the green.")
  player.run([(up, 500ms), (up, 500ms)])
  expect player.screen().contains("Now jump, on the green!")
  player.run([(" ", 500ms)])
  expect player.press("D").contains("In the air! Shoot before you land.")
  expect player.sight() == "↑ ↑ ↑  ←   ?"
  expect player.press("{right} ", wait: 1s)
    .contains("GOAL! You went high right. He went high left.")
}

test "the marker is in the middle of the track on the beat, and each press is graded" {
  var player = Player.in_game()
  expect player.press(up, wait: 500ms).contains("░▒▒▒▒█▒▒▒▒░")
  _ = player.press(up, wait: 200ms)
  _ = player.press(up, wait: 600ms)
  expect player.press(" ").contains("perfect early good")
}

test "the air bar runs down" {
  var player = Player.in_game()
  player.run(clean_run)
  expect player.screen().count("━") == 50
  expect player.press("", wait: 1800ms).count("━") == 10
}

test "each key in the air does what the screen says" {
  (keys, result) = each(
    ("f{left}{down} ", "GOAL! You went low left. He went high right."),
    ("{down}{up}{left} ", "SAVED! You went high left. He went high middle, and stretched."),
    ("C ", "GOAL! You went low left. He went high middle."),
    ("{right}v ", "WIDE! The spin took it outside the post."),
  )

  var player = Player.in_game()
  player.run(clean_run)
  expect player.press(keys, wait: 1s).contains(result)
}

test "q quits in the middle of a jump" {
  var player = Player.in_game()
  player.run(clean_run)
  _ = player.press(each("q", "Q"))
  expect player.session.has_quit()
}

test "a held arrow is one foul" {
  var player = Player.in_game()
  screen = player.press(left.repeat(30), wait: 1s)
  expect screen.contains("TOO MANY STEPS!") and screen.contains("19 to go")
}

test "any arrow that steps is a foul after any three" {
  var player = Player.in_game()
  _ = player.press(each(left, up, right).repeat(3))
  screen = player.press(each(left, up, right))
  expect screen.contains("TOO MANY STEPS!") and screen.contains("19 to go")
}

test "the attacker lands with no key pressed, and a late shot doesn't dismiss that" {
  var player = Player.in_game()
  player.run(clean_run)
  expect player.press("", wait: 2200ms).contains("In the air!")
  expect player.press("", wait: 100ms).contains("LANDED WITH THE BALL!")
  screen = player.press(" ")
  expect screen.contains("LANDED WITH THE BALL!") and screen.contains("19 to go")
}

test "Enter doesn't start again during an attempt or its result" {
  var player = Player.in_game()
  _ = player.press(four_steps, wait: 1s)
  _ = player.press(each("", " ", " {up}", " {up} "))
  before = copy player.state
  _ = player.press("\r")
  expect player.state == before
}

test "the line under each result says why it came about" {
  var player = Player.in_game()
  for (keys, headline, why) in [
    (four_steps, "TOO MANY STEPS!", "After three steps, jump with Space."),
    (
      "{up} ",
      "LANDED WITH THE BALL!",
      "Shoot before you come down. Steps on the beat keep you up longer.",
    ),
    ("{up} d{right} ", "GOAL!", "He had nothing to count yet, so he followed your body."),
  ] {
    screen = player.press(keys, wait: 1s)
    expect screen.lines()[21].trim().starts_with(headline) and screen.lines()[22].trim() == why
    _ = player.press("", wait: 1s)  // The landing has only just happened, so its result stays.
    _ = player.press(" ")
  }
}

test "the score doesn't give away a ball that's still on its way" {
  var player = Player.in_game()
  player.run(clean_run)
  expect player.press("d{right} ", wait: 300ms).contains("Goals 0")
}

test "the score marks each goal, each save and each other loss" {
  var player = Player.in_game()
  for keys in ["{up} d{right} ", "{up} d{right} ", "{up} {right}v ", four_steps] {
    _ = player.press(keys, wait: 1s)
    _ = player.press(" ")
  }

  expect player.screen().lines()[0].contains("●x--· ····· ····· ·····        Goals 1   16 to go")
}

test "the foot of the screen offers a step and the stutter until the third step" {
  var player = Player.in_game()
  _ = player.press(each("", "{up}", "{up}{up}", "{up}{down}"))
  expect player.foot() == full_foot
}

test "after the third step the foot offers only the jump, until the next attempt" {
  var player = Player.in_game()
  _ = player.press(each(up.repeat(3), "{up}{down}{up}", "{up}{up}{down}"))
  expect player.foot() == "Space jump   Q quit"
  expect player.press(up, wait: 1s).contains("TOO MANY STEPS!")
  _ = player.press(" ")
  expect player.foot() == full_foot
}

// ↓ does nothing before a step, so three arrows reach every run of up to three steps.
test "on the ground, the foot offers each key that would step or jump, and none that's a foul" {
  var player = Player.in_game()
  for _ in 0..3 { _ = player.press(each(left, up, right, down)) }

  press = each(Press.all)
  name = match press {
    :left => "←"
    :up => "↑"
    :right => "→"
    :down => "↓"
    :space => "Space"
    :d | :f | :c | :v => press.name.upper_ascii()
  }

  is_offered = player.foot().words().has(name)
  before = copy player.state
  is_foul = player.press(key_for(press)).contains("The shot is cancelled.")
  if player.state != before { expect is_offered == not is_foul }
}
