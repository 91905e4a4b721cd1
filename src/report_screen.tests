import ./players { Plan, game_after }

fn screen(edit session: ui.Session, played: Game) -> Text {
  session.render((edit provider) => with ui.View = edit provider { show(played) }).text()
}

test "a report that doesn't fit scrolls to its end" {
  played = game_after(List.filled(19, Plan {}) + [Plan { finish: :land }])
  var session = ui.Session.new((80, 9))
  expect not screen(edit session, played).contains("you landed")
  session.send_keys("\x1b[B".repeat(10))
  expect screen(edit session, played).contains("you landed")
}

test "a game of fouls blames no habit, and lists every shot" {
  var session = ui.Session.new((80, 24))
  text = screen(edit session, game_after(List.filled(20, Plan { finish: :fourth_step })))
  expect text.contains("You scored 0 of 20.") and text.contains("No habit gave a shot away.")
  expect text.contains("20 you took a fourth step") and text.contains("19, 20")
}
