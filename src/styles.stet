// The styles of text, which use the terminal's own colors.
import extra/tui { Style }

pub const title = Style { color: :cyan, bold: true }
pub const strong = Style { bold: true }
pub const muted = Style { dim: true }
pub const good = Style { color: :green, bold: true }
pub const bad = Style { color: :red, bold: true }
pub const warning = Style { color: :yellow, bold: true }
