// Where the attacker means to throw. The keeper never sees an Aim.
import ./goal { Direction, Height, Side, Zone }

// Only a ball that bounces can be bent by spin.
pub type Flight = high | bounce(spin: Direction?)

pub data Aim { side: Side = :middle, flight: Flight = :high }

pub type Adjustment = shift(Direction) | raise | lower | spin(Direction)

pub fn Aim.adjust(edit self, adjustment: Adjustment) {
  match adjustment {
    :shift(direction) => if goal.beside(@side, direction) is some(next) { @side = next }
    :raise => @flight = :high
    :lower => @flight = :bounce(none)
    :spin(direction) => @flight = :bounce(direction)
  }
}

pub fn Aim.height(self) -> Height {
  if @flight is :high { :high } else { :low }
}

pub fn Aim.spin(self) -> Direction? {
  if @flight is :bounce(spin) { spin } else { none }
}

// Returns where the ball crosses the goal line, or none if its spin takes it wide.
pub fn Aim.ending(self) -> Zone? {
  // Spin moves the ball by exactly one side, and a ball without it goes where it's aimed.
  spec offset = @side.offset + if @flight is :bounce(some(spin)) { spin.side.offset } else { 0 }
  claim (result is none) == (offset < -1 or offset > 1)
  claim if result is some(zone) {
    zone.side.offset == offset and (zone.height is :high) == (@flight is :high)
  }

  side = if @spin() is some(direction) { try goal.beside(@side, direction) } else { @side }
  Zone { side, height: @height() }
}
