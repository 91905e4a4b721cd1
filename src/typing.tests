// What a terminal sends for the game's keys, for other tests.

pub const left = "\x1b[D"
pub const right = "\x1b[C"
pub const up = "\x1b[A"
pub const down = "\x1b[B"
pub const shift_left = "\x1b[1;2D"
pub const shift_right = "\x1b[1;2C"
pub const shift_up = "\x1b[1;2A"
pub const shift_down = "\x1b[1;2B"

// A whole attempt, which is a foul.
pub const four_steps = up.repeat(4)

// Twenty attempts that score 16 against the Rookie. Each is a step, a jump, a fake to the left and
// a shot. Of every five shots two spin right, two spin left, and the last goes high right.
pub const winning_game: List<Text> =
  List.filled_by(20, at => "{up} d{["v", "v", "c", "c", right][at % 5]} ")
