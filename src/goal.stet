// The parts of the goal. Left and right are always the attacker's, as on the screen.

pub table Side | offset: Int {
  left         | -1
  middle       | 0
  right        | 1
}

pub type Height = high | low

// One of the six parts of the goal.
pub data Zone { side: Side, height: Height }

// The way that a fake or a spin goes.
pub table Direction | side: Side {
  left              | :left
  right             | :right
}

// Returns the next side in that direction, or none if that's outside the post.
pub table beside(side: Side, direction: Direction) -> Side? {
  :left   | :left  => none
  :left   | :right => :middle
  :middle | :left  => :left
  :middle | :right => :right
  :right  | :left  => :middle
  :right  | :right => none
}
