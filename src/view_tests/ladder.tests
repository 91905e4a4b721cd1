// Choosing a keeper, and opening the next.
import ../progress { Bests }
import ../rival { Rival }
import ../screen_text { without_layout }
import ../typing { down, four_steps, up, winning_game }
import ./player { Player, cat_open, clean_run }

// Each keeper's row, with a > before the one who's chosen.
fn Player.ladder(edit self) -> List<Text> {
  screen = @screen()
  [4, 8, 12].map(row => without_layout(screen.lines()[row]))
}

test "beating the Rookie opens the Cat, and the report says so just once" {
  var player = Player.at_ladder()
  expect player.ladder() == ["> The Rookie Not played", "The Cat Locked", "The Professor Locked"]
  _ = player.press("{down} ")
  _ = player.play(winning_game)
  expect player.screen().contains("You scored 16")
    and player.screen().contains("The Cat is now open.")

  _ = player.press("\r")
  expect player.ladder() == ["The Rookie Best 16", "> The Cat Not played", "The Professor Locked"]
  _ = player.press("{up} ")
  _ = player.play(winning_game)
  expect player.screen().contains("You scored 16") and not player.screen().contains("open")
}

test "13 goals leave the Cat locked, 14 open him, and a worse game leaves the best alone" {
  var player = Player.at_ladder()
  for (shots, rows) in [
    (0, "> The Rookie Best 0, The Cat Locked"),
    (17, "> The Rookie Best 13, The Cat Locked"),
    (18, "The Rookie Best 14, > The Cat Not played"),
    (0, "The Rookie Best 14, > The Cat Not played"),
  ] {
    _ = player.press("{up} ")
    _ = player.play(winning_game[..shots] + List.filled(20 - shots, four_steps))
    expect player.screen().contains("is now open") == (shots == 18)
    _ = player.press("\r")
    expect player.ladder()[..2].join(", ") == rows
  }
}

test "beating the Cat with clean runs opens the Professor" {
  var player = Player.in_game(cat_open)
  for keys in winning_game {
    player.run(clean_run)
    _ = player.play([keys.trim_prefix("{up} ")])
  }

  expect player.screen().contains("The Professor is now open.")
  _ = player.press("\r")
  expect player.ladder() == ["The Rookie Best 14", "The Cat Best 16", "> The Professor Not played"]
}

test "the arrows move among the open keepers without wrapping, and Space plays the chosen one" (
  bests: Bests,
  moves: List<Bool>,
) {
  var player = Player.at_ladder(bests)
  open = [0, 1, 2].filter(rung => ([20, bests.rookie else 0, bests.cat else 0][rung]) >= 14)
  var at = open.size - 1
  for is_up in moves.first_items(8) {
    _ = player.press(if is_up { up } else { down })
    at = if is_up { max(at - 1, 0) } else { min(at + 1, open.size - 1) }
  }

  for rung, row in player.ladder() {
    expect row.starts_with(">") == (rung == open[at])
    expect row.ends_with("Locked") == not open.has(rung)
  }

  _ = player.press(" ")
  expect player.state.game.keeper.rival == Rival.all[open[at]]
}
