// Keys with Shift, Ctrl or Alt, and keys whose bytes arrive apart.
import ../typing {
  down, four_steps, left, right, shift_down, shift_left, shift_right, shift_up, up,
}
import ./player { Player, all_open, clean_run }

// Keys that a terminal sends as several bytes: the arrows in both forms, arrows with Shift or Ctrl
// as xterm and rxvt send them, End, F2 and Delete.
const long_keys: List<Text> = [
  left,
  right,
  up,
  down,
  "\x1bOD",
  "\x1bOC",
  shift_left,
  "\x1b[1;5D",
  "\x1b[d",
  "\x1bOd",
  "\x1b[F",
  "\x1bOQ",
  "\x1b[3~",
]

fn byte_by_byte(key: Str) -> List<Text> { List.filled_by(key.size, at => "{key[at..at + 1]}") }

// Returns three pieces, of which some may be empty.
fn cut_at(keys: Str, cuts: (Int, Int)) -> List<Text> {
  [keys[..cuts.0], keys[cuts.0..cuts.1], keys[cuts.1..]]
}

// Expects the pieces to leave the game as the keys `same_as` do, whether they come at once or `gap`
// apart. The last byte arrives at the same moment each way.
fn expect_same_move(start: Player, pieces: [Text], gap: Duration, same_as: Str) {
  var plain = copy start, whole = copy start, lagging = copy start
  _ = plain.press("", wait: gap * (pieces.size - 1))
  _ = plain.press(same_as)
  _ = whole.press("", wait: gap * (pieces.size - 1))
  _ = whole.press(pieces.join(""))
  _ = lagging.press_apart(pieces, gap)
  expect whole.state == plain.state and lagging.state == plain.state
  expect not lagging.session.has_quit()
}

test "a player who holds Shift can step, fake and aim, even if the keys come a byte at a time" {
  is_lagging = each(false, true)
  var player = Player.in_game()
  for key in [shift_left, " ", "D", shift_right] {
    _ = if is_lagging { player.press_apart(byte_by_byte(key)) } else { player.press(key) }
  }

  expect player.press(" ", wait: 1s).contains("GOAL! You went high right. He went high left.")
}

test "Shift+Space starts, jumps, shoots and goes on, as either kind of terminal reports it" {
  space = each("\x1b[32;2u", "\x1b[27;2;32~")
  var player = Player.at_intro()
  expect player.press(space).contains("Choose a keeper")
  expect player.press(space).contains("Take your first step")
  expect player.press("{up}{space}D{right}{space}", wait: 1s)
    .contains("GOAL! You went high right. He went high left.")
  expect player.press(space).contains("Take your first step")
  expect player.press("{up}{each("\x1b[32;5u", "\x1b[32;3u")}").contains("Step again")
}

test "a fourth step with Shift is a foul" {
  var player = Player.in_game()
  screen = player.press("{shift_left}{shift_up}{shift_right}{shift_left}")
  expect screen.contains("TOO MANY STEPS!") and screen.contains("19 to go")
}

test "↓ does nothing before a step, then stutters and then aims low, all with Shift held" {
  var player = Player.against(:cat)
  expect player.press(each(down, shift_down)).contains("Take your first step when you're ready.")
  player.run([(shift_up, 0s), (shift_down, 900ms), (shift_up, 500ms), (" ", 500ms)])
  expect player.marks() == "stutter perfect perfect"
  expect player.play(["D{shift_down} "])[0]
    .starts_with("GOAL! You went low middle. He went high left.")
}

// After the semicolon, 2 is Shift, 3 is Alt and 5 is Ctrl, and 4, 6, 7 and 8 are mixes of those.
test "an arrow with Shift is the plain arrow, and one with Ctrl or Alt does nothing" {
  arrow = each("A", "B", "C", "D")
  mods = each(2..9)
  var player = Player.in_game()
  _ = player.press(each("", up.repeat(3), "{up} ", "{up} c"))
  same_as = if mods == 2 { "\x1b[{arrow}" } else { "" }
  expect_same_move(player, byte_by_byte("\x1b[1;{mods}{arrow}"), 100ms, same_as)
}

// Some terminals send a key that has a modifier by its number, in one of these two forms.
test "Space or a letter with Shift is the plain key, and with Ctrl or Alt does nothing" {
  key = each(" ", "d", "f", "c", "v")
  mods = each(2, 3, 5, 6)
  sent = each("\x1b[{key[0]};{mods}u", "\x1b[27;{mods};{key[0]}~")

  // The first screen, the ladder, the ground, the air and a result.
  moment = each("", " ", "  {up}", "  {up} ", "  {four_steps}")
  var player = Player.at_intro()
  _ = player.press(moment, wait: if moment.ends_with(" ") { 0s } else { 1s })
  expect_same_move(player, byte_by_byte(sent), 60ms, same_as: if mods == 2 { key } else { "" })
}

test "an aim key that arrives in two pieces isn't a fake" {
  (start, rest) = each(("\x1b", "[D"), ("\x1b[", "D"))
  var player = Player.in_game()
  player.run(clean_run)
  expect player.press_apart([start, "{rest} "], wait: 1s)
    .contains("You went high left. He went high middle")
}

// The library waits a second for the rest of a key, except after its first and second bytes.
test "a key does the same however its bytes are held up, and so does the next" {
  key = long_keys[each(0..long_keys.size)]
  cuts = each((1, 1), (1, 2), (2, 2))

  // Before any step, after the third, in the air, and with a result on show.
  var player = Player.in_game()
  _ = player.press(each("", up.repeat(3), "{up} ", "{up}  "))
  expect_same_move(player, cut_at("{key}D", cuts), 100ms, same_as: "{key}D")
}

test "a slip of the finger onto Esc, [ or O doesn't change the next key" {
  slips: List<Text> = each(["\x1b"], ["["], ["O"], ["\x1b", "x", "["])
  key = each(left, " ", "d", "D", "C")

  var careful = Player.in_game(), clumsy = Player.in_game()
  _ = careful.press("{up} {key}")
  _ = clumsy.press("{up} ")
  for slip in slips { _ = clumsy.press(slip) }
  _ = clumsy.press(key)
  expect clumsy.state == careful.state
}

test "on the report an arrow scrolls one row, with Shift or in pieces, but not with Ctrl" {
  var player = Player.at_long_report()
  top = player.screen()
  lower = player.press(down)
  expect lower.lines()[4].starts_with(top.lines()[5].first_bytes(70)) and player.press(up) == top

  pieces: List<Text> =
    each(["\x1b", "[", "B"], ["\x1b", "[B"], ["\x1b[", "B"], [shift_down], ["\x1b", "[1;2B"])
  expect player.press_apart(pieces, wait: 100ms) == lower
  expect player.press_apart(pieces.map(piece => piece.replace("B", "A")), wait: 100ms) == top
  expect player.press("\x1b[1;5B") == top and player.press("\r").contains("Choose a keeper")
}

// This compares what's drawn, since not all that a key can change is in the game's state.
test "on every screen, an arrow in any form looks just like the plain one, or like no key" {
  scene = each("intro", "ladder", "ground", "air", "result", "report")
  start = match scene {
    "intro" => Player.at_intro()
    "ladder" => Player.at_ladder(all_open)
    "report" => Player.at_long_report()
    else => Player.in_game()
  }

  arrow = each("A", "B", "C", "D")
  plain_forms = ["[{arrow}", "O{arrow}", "[1;2{arrow}", "[{arrow.lower_ascii()}"]
  other_forms = List.filled_by(6, at => "[1;{at + 3}{arrow}") + ["O{arrow.lower_ascii()}"]
  for form in plain_forms + other_forms {
    for cuts in [(0, 0), (1, 1), (1, 2), (2, 2)] {
      var direct = copy start, other = copy start
      lead_in = match scene {
        "ladder" | "ground" => up
        "air" => "{up} "
        "result" => four_steps
        else => down
      }

      key = "\x1b{form}"
      _ = direct.press(lead_in, wait: 200ms)
      _ = other.press(lead_in)
      expect other.press_apart(cut_at(key, cuts), wait: 100ms)
        == direct.press(if plain_forms.has(form) { "\x1b[{arrow}" } else { "" }, wait: 100ms)
    }
  }
}
