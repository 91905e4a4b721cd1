import ./players { Plan, game_after }

fn screen(edit session: ui.Session, played: Game) -> Text {
  session.render((edit provider) => with ui.View = edit provider { show(played) }).text()
}

test "a report that doesn't fit scrolls to its end" {
  played = game_after(List.filled(19, Plan {}) + [Plan { finish: :land }])
  var session = ui.Session.new((80, 9))
  expect not screen(edit session, played).contains("you landed")
  session.send_keys("\x1b[B".repeat(10))
  expect screen(edit session, played).contains("you landed")
}

test "a game of fouls blames no habit, and lists every shot" {
  var session = ui.Session.new((80, 24))
  text = screen(edit session, game_after(List.filled(20, Plan { finish: :fourth_step })))
  expect text.contains("You scored 0 of 20.") and text.contains("No habit gave a shot away.")
  expect text.contains("20 you took a fourth step") and text.contains("19, 20")
}

test "only habits are listed as habits" (plans: [Plan; 20]) {
  played = game_after(plans)
  var session = ui.Session.new((80, 40))
  (above, below) = screen(edit session, played).cut_text("Other lost shots")
  for loss in report.losses(played.records) {
    section = if loss.cause is :habit(_) { above } else { below else "" }
    expect section.contains(words.cause(loss.cause))
  }
}

test "the screen has each lost shot once, beside its cause and their number" (plans: [Plan; 20]) {
  played = game_after(plans)
  var session = ui.Session.new((80, 40))
  text = screen(edit session, played)

  // A row is a count, a cause from column 5, and the shots from column 56, which may wrap.
  var rows = List<(Int, Text, List<Int>)>()
  for line in text.lines()[3..39] {
    chars = line.char_list()
    if line.first_bytes(4).trim().to_int() is some(count) {
      rows.push((count, text_of(chars[5..55]).trim(), []))
    }

    if chars.size <= 56 { continue }
    shots = text_of(chars[56..]).replace(",", " ").words().filter_map(word => word.to_int())
    rows[rows.size - 1].2.append(shots)
  }

  lost = List.filled_by(20, at => at + 1).filter(shot => not played.records[shot - 1].is_goal())
  expect rows.flat_map(row => row.2).sorted() == lost
  expect text.contains("You scored {20 - lost.size} of 20.")
  for (count, said, shots) in rows {
    expect count == shots.size
    for shot in shots {
      expect report.cause_of(played.records[shot - 1]).map(cause => words.cause(cause)) == said
    }
  }
}

fn text_of(chars: [Char]) -> Text { chars.map(char => "{char}").join("") }
