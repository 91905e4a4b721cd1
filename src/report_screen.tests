import ./players { Plan, fake_left_bounce_right, fake_left_shoot_right, game_after }
import ./screen_text { columns, without_layout }
import ./typing { down }

const star_line = "* He had your side, and stretched to the other height."

// A cause as the report lists it.
type Row { count: Int, cause: Text, shots: List<ListedShot> = [] }
type ListedShot { number: Int, has_star: Bool }

// Unless it's given fewer rows, the window is tall enough for any report.
fn screen(played: Game, height: Int = 40) -> Text {
  var session = ui.Session.new((80, height))
  session.render((edit provider) => with ui.View = edit provider { show(played) }).text()
}

fn report_words(plans: [Plan]) -> Text { without_layout(screen(game_after(plans))) }

// A row is a count, a cause from column 5, and the shots from column 56, which may wrap.
fn rows_of(text: Str) -> List<Row> {
  var rows = List<Row>()
  for line in text.lines()[3..39] {
    if columns(line, 0, 4).trim().to_int() is some(count) {
      rows.push(Row { count, cause: columns(line, 5, 55) })
    }

    for word in columns(line, 56, 80).replace(",", " ").words() {
      number = word.trim_suffix("*").to_int() else continue
      rows[rows.size - 1].shots.push(ListedShot { number, has_star: word.ends_with("*") })
    }
  }

  rows
}

// The view takes each ↓ before the scrolling widget can, and calls `scroll_by`. So this does too.
test "a report that doesn't fit scrolls to its end" {
  played = game_after(List.filled(19, Plan {}) + [Plan { finish: :land }])
  var session = ui.Session.new((80, 9))
  for (presses, is_at_end) in [(0, false), (10, true)] {
    session.send_keys(down.repeat(presses))
    frame = session.render((edit provider) => with ui.View = edit provider {
      ui.intercept_keys(_ => {
        scroll_by(1)
        true
      })

      show(played)
    })

    expect frame.text().contains("you landed") == is_at_end
  }
}

test "a game of fouls blames no habit, and lists every shot" {
  text = screen(game_after(List.filled(20, Plan { finish: :fourth_step })), height: 24)
  expect text.contains("You scored 0 of 20.") and text.contains("No habit gave a shot away.")
  expect text.contains("20 you took a fourth step") and text.contains("19, 20")
}

test "only habits are listed as habits" (plans: [Plan; 20], rival: Rival) {
  played = game_after(plans, rival)
  (above, below) = screen(played).cut_text("Other lost shots")
  for loss in report.losses(played.history) {
    section = if loss.cause is :habit(_) { above } else { below else "" }
    expect section.contains(words.cause(loss.cause))
  }
}

test "the screen has each lost shot once, beside its cause and their number" (
  plans: [Plan; 20],
  rival: Rival,
) {
  played = game_after(plans, rival)
  text = screen(played)
  rows = rows_of(text)

  lost = List.filled_by(20, at => at + 1).filter(shot => not played.history[shot - 1].is_goal())
  expect rows.flat_map(row => row.shots).map(shot => shot.number).sorted() == lost
  expect text.contains("You scored {20 - lost.size} of 20.")
  for row in rows {
    expect row.count == row.shots.size
    for shot in row.shots {
      cause = report.cause_of(played.history[shot.number - 1])
      expect cause.map(found => words.cause(found)) == row.cause
    }
  }
}

test "a low ball that he saves from a high dive stays on its habit's row, with a star" {
  text = report_words(List.filled_by(20, at => if at is 2 | 5 {
    fake_left_bounce_right
  } else {
    fake_left_shoot_right
  }))

  expect text.contains("You scored 1 of 20.")
  expect text.contains(
    "The habits that gave you away 19 given the choice, you go high right shots 2, 3*, 4, 5, 6*, "
      + "7, 8, 9, 10, 11, 12, 13, 14, 15, 16, 17, 18, 19, 20 {star_line} Enter"
  )
}

test "a high ball that he saves from a low dive has a star, explained above the other shots" {
  expect report_words([fake_left_bounce_right, fake_left_shoot_right, Plan { finish: :land }])
    .contains("you go low right shot 2* {star_line} Other lost shots")
}

test "a lucky guess or a sideways stretch has no star, and nor has a ball that spun to him" {
  guessed = Plan { ..fake_left_bounce_right, fake: :right }
  spun = Plan { fake: :left, adjustments: [:spin(:right)] }
  text = report_words([guessed, spun, Plan { adjustments: [:lower] }])
  expect text.contains("you go low right shot 2 Other lost shots")
  expect text.contains("guess shot 1") and text.contains("stretch across shot 3")
  expect not text.contains("*")
}

test "a shot has a star exactly when it didn't end where its row says" (
  plans: [Plan; 20],
  rival: Rival,
) {
  played = game_after(plans, rival)
  text = screen(played)

  var stars = 0
  for row in rows_of(text) {
    for listed in row.shots {
      is_elsewhere = row.cause.cut_text("you go ").1 is some(zone)
        and played.history[listed.number - 1].outcome is :thrown(shot)
        and shot.aim.ending().map(ending => words.zone(ending)) != zone
      expect listed.has_star == is_elsewhere
      if is_elsewhere { stars += 1 }
    }
  }

  notes = if stars > 0 { 1 } else { 0 }
  expect text.count(star_line) == notes and text.count("*") == stars + notes
}
