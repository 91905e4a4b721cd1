// A small picture with two square pixels in each cell of the terminal. The backdrop is drawn by
// whole cells, so that on a terminal with no colors the pixels still stand out as silhouettes.
import extra/tui { Frame, Style }

// One of the terminal's 256 numbered colors.
pub type Ink = u8

// In pixels from the top left.
pub data Point { x: F64, y: F64 }

pub data Backdrop { ground: Ink, texture: Char = ' ', texture_ink: Ink = 0 }

type Cell { backdrop: Backdrop, top: Ink? = none, bottom: Ink? = none }

pub type Picture { rows: List<List<Cell>> }

pub fn point(x: F64, y: F64) -> Point { Point { x, y } }

pub fn Point.moved(self, right: F64, down: F64) -> Point { point(@x + right, @y + down) }

// Returns the point that's this share of the way to `end`.
pub fn Point.toward(self, end: Point, share: F64) -> Point {
  @moved((end.x - @x) * share, (end.y - @y) * share)
}

pub fn Point.distance(self, other: Point) -> F64 {
  ((other.x - @x).powi(2) + (other.y - @y).powi(2)).sqrt()
}

pub fn Picture.new(columns: Size, rows: Size, backdrop: fn(Int, Int) -> Backdrop) -> Picture {
  Picture {
    rows: List.filled_by(rows, row => {
      List.filled_by(columns, column => Cell { backdrop: backdrop(column, row) })
    }),
  }
}

// Whatever falls outside the picture is clipped.
pub fn Picture.dot(edit self, at: Point, ink: Ink) {
  (x, y) = (pixel(at.x), pixel(at.y))
  edit row = @rows.get(y.floor_div(2)) else return
  edit cell = row.get(x) else return
  if y % 2 == 0 { cell.top = ink } else { cell.bottom = ink }
}

pub fn Picture.line(edit self, from: Point, to: Point, ink: Ink) {
  dots = max(pixel(max((to.x - from.x).abs(), (to.y - from.y).abs()).ceil()), 1)
  for at in 0..=dots { @dot(from.toward(to, F64(at) / F64(dots)), ink) }
}

fn pixel(position: F64) -> Int { position.round().to_int_clamped(-1000, 1000) }

pub fn Picture.draw(self, edit frame: Frame, left: Int, top: Int) {
  for row, cells in @rows {
    for column, cell in cells {
      (glyph, ink, ground) = cell.appearance()
      style = Style { color: :numbered(ink), background: :numbered(ground) }
      frame.put(left + column, top + row, "{glyph}", style)
    }
  }
}

// Returns the cell's character, its color and the color behind it.
fn Cell.appearance(self) -> (Char, Ink, Ink) {
  match (@top, @bottom) {
    (none, none) => (@backdrop.texture, @backdrop.texture_ink, @backdrop.ground)
    (some(top), none) => ('▀', top, @backdrop.ground)
    (none, some(bottom)) => ('▄', bottom, @backdrop.ground)
    (some(top), some(bottom)) => (if top == bottom { '█' } else { '▀' }, top, bottom)
  }
}

test "a line is drawn in half cells, and clipped at the edges" {
  var picture = Picture.new(4, 2, (_, _) => Backdrop { ground: 0, texture: '.' })
  picture.line(point(-2.0, -2.0), point(9.0, 9.0), 1)
  picture.dot(point(0.0, 1.0), 1)

  var frame = Frame.new((4, 2))
  picture.draw(edit frame, 0, 0)
  expect frame.text().lines() == ["█▄..", "..▀▄"]
}
