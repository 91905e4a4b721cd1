// The first screen, which says how to play.
import extra/tui { Frame, Style }
import ./game { attempts_per_game }
import ./keeper { memory_size }
import ./layout
import ./styles

// A move, its keys and what it does. The blank row parts the ground from the air.
const moves: List<(Text, Text, Text)> = [
  ("Run", "← ↑ →", "Take three steps. The first sets off a beat."),
  ("Stutter", "↓", "Lost the beat? Step on the spot, once, to restart it."),
  ("", "", "It's one of your three steps, and earns no time in the air."),
  ("Jump", "Space", "Steps and a jump on the beat keep you up longer."),
  ("", "", ""),
  ("Fake", "D F", "Left or right. Off balance, he can't stretch sideways."),
  ("Aim", "Arrows", "Left, middle or right, and high or with a bounce."),
  ("Spin", "C V", "Bends a bounce left or right, and under a high dive."),
  ("Shoot", "Space", "Let go before you land."),
]

pub fn draw(edit frame: Frame) {
  layout.draw_title(edit frame)
  frame.put(1, 2, "You have {attempts_per_game} shots at a handball goal.", styles.strong)
  for at, (move, keys, effect) in moves {
    frame.put(3, 4 + at, move, styles.strong)
    frame.put(12, 4 + at, keys, styles.title)
    frame.put(20, 4 + at, effect, Style {})
  }

  frame.put(1, 14, "A fourth step, or landing with the ball, costs you the shot.", styles.warning)
  for at, line in [
    "The keeper sees your steps and your fake, but never a stutter, aim or spin.",
    "He counts how your last {memory_size} shots on target ended, and dives for the ending",
    "that usually follows what you're doing now.",
  ] {
    frame.put(1, 16 + at, line, Style {})
  }

  frame.put(1, 20, "Teach him a habit, and then break it.", styles.good)
  layout.draw_keys(edit frame, [("Space", "start")])
}
