import ./players { Plan, game_after }

fn screen(edit session: ui.Session, played: Game) -> Text {
  session.render((edit provider) => with ui.View = edit provider { show(played) }).text()
}

test "a report that doesn't fit scrolls to its end" {
  played = game_after(List.filled(19, Plan {}) + [Plan { finish: :land }])
  var session = ui.Session.new((80, 9))
  expect not screen(edit session, played).contains("you landed")
  session.send_keys("\x1b[B".repeat(10))
  expect screen(edit session, played).contains("you landed")
}

test "a game of fouls blames no habit, and lists every shot" {
  var session = ui.Session.new((80, 24))
  text = screen(edit session, game_after(List.filled(20, Plan { finish: :fourth_step })))
  expect text.contains("You scored 0 of 20.") and text.contains("No habit gave a shot away.")
  expect text.contains("20 you took a fourth step") and text.contains("19, 20")
}

test "only habits are listed as habits" (plans: [Plan; 20], rival: Rival) {
  played = game_after(plans, rival)
  var session = ui.Session.new((80, 40))
  (above, below) = screen(edit session, played).cut_text("Other lost shots")
  for loss in report.losses(played.records) {
    section = if loss.cause is :habit(_) { above } else { below else "" }
    expect section.contains(words.cause(loss.cause))
  }
}

test "the screen has each lost shot once, beside its cause and their number" (
  plans: [Plan; 20],
  rival: Rival,
) {
  played = game_after(plans, rival)
  var session = ui.Session.new((80, 40))
  text = screen(edit session, played)

  // A row is a count, a cause from column 5, and the shots from column 56, which may wrap.
  var rows = List<(Int, Text, List<Int>)>()
  for line in text.lines()[3..39] {
    chars = line.char_list()
    if line.first_bytes(4).trim().to_int() is some(count) {
      rows.push((count, text_of(chars[5..55]).trim(), []))
    }

    if chars.size <= 56 { continue }
    shots = text_of(chars[56..])
      .replace(",", " ")
      .replace("*", "")
      .words()
      .filter_map(word => word.to_int())
    rows[rows.size - 1].2.append(shots)
  }

  lost = List.filled_by(20, at => at + 1).filter(shot => not played.records[shot - 1].is_goal())
  expect rows.flat_map(row => row.2).sorted() == lost
  expect text.contains("You scored {20 - lost.size} of 20.")
  for (count, said, shots) in rows {
    expect count == shots.size
    for shot in shots {
      expect report.cause_of(played.records[shot - 1]).map(cause => words.cause(cause)) == said
    }
  }
}

const star_line = "* He had your side, and stretched to the other height."
const high_right = Plan { fake: :left, adjustments: [:shift(:right)] }
const low_right = Plan { fake: :left, adjustments: [:shift(:right), :lower] }

// The report's words, without the spaces and line breaks that lay them out.
fn report_words(plans: [Plan]) -> Text {
  var session = ui.Session.new((80, 40))
  screen(edit session, game_after(plans)).words().list().join(" ")
}

test "a low ball that he saves from a high dive stays on its habit's row, with a star" {
  text = report_words(List.filled_by(20, at => if at is 2 | 5 { low_right } else { high_right }))
  expect text.contains("You scored 1 of 20.")
  expect text.contains(
    "The habits that gave you away 19 given the choice, you go high right shots 2, 3*, 4, 5, 6*, "
      + "7, 8, 9, 10, 11, 12, 13, 14, 15, 16, 17, 18, 19, 20 {star_line} Enter"
  )
}

test "a high ball that he saves from a low dive has a star, explained above the other shots" {
  expect report_words([low_right, high_right, Plan { finish: :land }])
    .contains("you go low right shot 2* {star_line} Other lost shots")
}

test "a lucky guess or a sideways stretch has no star, and nor has a ball that spun to him" {
  guessed = Plan { ..low_right, fake: :right }
  spun = Plan { fake: :left, adjustments: [:spin(:right)] }
  text = report_words([guessed, spun, Plan { adjustments: [:lower] }])
  expect text.contains("you go low right shot 2 Other lost shots")
  expect text.contains("guess shot 1") and text.contains("stretch across shot 3")
  expect not text.contains("*")
}

test "a shot has a star exactly when it didn't end where its row says" (
  plans: [Plan; 20],
  rival: Rival,
) {
  played = game_after(plans, rival)
  var session = ui.Session.new((80, 40))
  text = screen(edit session, played)

  var said = Text(), stars = 0
  for line in text.lines()[3..39] {
    chars = line.char_list()
    if chars.size <= 56 { continue }
    if not text_of(chars[..56]).is_blank() { said = text_of(chars[5..55]).trim() }
    for word in text_of(chars[56..]).replace(",", " ").words() {
      number = word.trim_suffix("*").to_int() else continue
      is_elsewhere = said.cut_text("you go ").1 is some(zone)
        and played.records[number - 1].outcome is :thrown(shot)
        and shot.aim.ending().map(ending => words.zone(ending)) != zone
      expect word.ends_with("*") == is_elsewhere
      if is_elsewhere { stars += 1 }
    }
  }

  notes = if stars > 0 { 1 } else { 0 }
  expect text.count(star_line) == notes and text.count("*") == stars + notes
}

fn text_of(chars: [Char]) -> Text { chars.map(char => "{char}").join("") }
