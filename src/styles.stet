// The styles of text, which use the terminal's own colors, apart from a keeper's name.
import extra/tui { Style }
import ./figure
import ./rival { Rival }

pub const title = Style { color: :cyan, bold: true }
pub const strong = Style { bold: true }
pub const muted = Style { dim: true }
pub const good = Style { color: :green, bold: true }
pub const bad = Style { color: :red, bold: true }
pub const warning = Style { color: :yellow, bold: true }

// His name has the color of his shirt.
pub fn name_of(named: Rival) -> Style {
  Style { color: :numbered(figure.keeper_kit(named).shirt), bold: true }
}
