// The colors. The paper brings its own background, and the rest read on a light or a dark one.
import extra/tui { Style }

pub const plain = Style {}
pub const faint = Style { dim: true }
pub const strong = Style { bold: true }
pub const good = Style { color: :numbered(34), bold: true }
pub const bad = Style { color: :numbered(167), bold: true }

pub const paper = Style { color: :numbered(236), background: :numbered(230) }
pub const margin = Style { color: :numbered(180), background: :numbered(230) }
pub const new_word = Style { ..paper, color: :numbered(124), bold: true }
