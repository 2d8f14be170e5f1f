// The colors. The paper brings its own background, and the rest read on a light or a dark one.
import extra/tui { Style }

pub const plain = Style {}
pub const faint = Style { dim: true }
pub const strong = Style { bold: true }
pub const good = Style { color: :numbered(34), bold: true }
pub const bad = Style { color: :numbered(167), bold: true }

pub const paper = Style { color: :numbered(236), background: :numbered(230) }
pub const margin = Style { color: :numbered(180), background: :numbered(230) }
pub const new_word = Style { ..paper, color: :numbered(124), bold: true }

pub const cloud = Style { color: :numbered(103) }
pub const rain = Style { color: :numbered(33) }
pub const river = Style { color: :numbered(231), background: :numbered(33) }
pub const soaked = Style { ..paper, background: :numbered(153) }

pub const stem = Style { color: :numbered(34) }
pub const wilted = Style { color: :numbered(137) }
pub const pot = Style { color: :numbered(173) }
pub const soil = Style { color: :numbered(94) }
pub const ink = Style { color: :numbered(231), background: :numbered(54) }
pub const spilled_ink = Style { color: :numbered(231), background: :numbered(160), bold: true }

pub const petals = [
  Style { color: :numbered(205), bold: true },
  Style { color: :numbered(214), bold: true },
  Style { color: :numbered(135), bold: true },
]
