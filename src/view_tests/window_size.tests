// Windows that are too small, or larger than the game needs.
import ../typing { four_steps, right }
import ./player { Player, clean_run }

test "a window that's too small takes no steps, and a large one has the game in its middle" {
  var player = Player.in_game()
  player.session.resize(each((79, 24), (80, 23)))
  expect player.screen().contains("at least 80 by 24")
  _ = player.press(four_steps)

  player.session.resize((100, 30))
  screen = player.screen()
  expect screen.contains("20 to go") and screen.lines()[3].starts_with("{" ".repeat(11)}THE KEEPER")
}

test "a jump comes down while the window is too small" {
  var player = Player.in_game()
  player.run(clean_run)
  player.session.resize(each((79, 24), (80, 23)))
  expect player.screen().contains("at least 80 by 24")
  _ = player.press(each("", " "), wait: 3s)

  player.session.resize((80, 24))
  screen = player.screen()
  expect screen.contains("LANDED WITH THE BALL!") and screen.contains("19 to go")
}

test "a window that's briefly too small takes no shot, and doesn't move the landing" {
  var player = Player.in_game()
  player.run(clean_run)
  player.session.resize((79, 24))
  _ = player.screen()
  _ = player.press("d{right} ", wait: 1s)

  player.session.resize((80, 24))
  _ = player.screen()
  expect player.press("", wait: 1200ms).contains("In the air!")
  expect player.state.game.current.approach.fake is none
  expect player.press("", wait: 100ms).contains("LANDED WITH THE BALL!")
}
