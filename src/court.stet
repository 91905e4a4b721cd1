// The hall, the goal and the floor, as the attacker sees them.
import ./goal { Zone }
import ./picture { Backdrop, Ink, Picture, Point, point }

pub const columns = 57
pub const rows = 19

// These are in pixels.
pub const center = 28.0
pub const side_width = 12.0
pub const goal_line = 20.0
const left_post = 10
const right_post = 46
const crossbar = 3

const white: Ink = 231
const red: Ink = 160
const crowd_inks: [Ink; 5] = [67, 131, 137, 102, 96]

// The middle of a zone.
pub fn spot(zone: Zone) -> Point {
  point(center + side_width * F64(zone.side.offset), if zone.height is :high { 7.0 } else { 17.0 })
}

// The crowd jumps whenever `cheer` changes.
pub fn empty(cheer: Int) -> Picture {
  var scene = Picture(columns, rows, (column, row) => backdrop(column, row, cheer))
  for x in left_post..=right_post { scene.dot(point(F64(x), F64(crossbar)), stripe(x + 1)) }
  for y in crossbar..20 {
    for x in [left_post, right_post] { scene.dot(point(F64(x), F64(y)), stripe(y)) }
  }

  scene
}

fn stripe(position: Int) -> Ink {
  if position / 3 % 2 == 0 { white } else { red }
}

fn backdrop(column: Int, row: Int, cheer: Int) -> Backdrop {
  y = F64(row * 2)
  if y >= goal_line {
    is_in_goal_area =
      ((F64(column) - center) / 29.0).powi(4) + ((y - goal_line) / 7.0).powi(2) < 1.0
    return Backdrop { ground: if is_in_goal_area { 130 } else { 25 } }
  }

  if left_post < column < right_post and row * 2 > crossbar {
    return Backdrop { ground: 233, texture: '┼', texture_ink: 236 }
  }

  if row >= 8 { return Backdrop { ground: 238 } }
  if (column + row + cheer) % 2 == 0 { return Backdrop { ground: 234 } }
  Backdrop { ground: 234, texture: 'o', texture_ink: crowd_inks[(column * column + row * 3) % 5] }
}
