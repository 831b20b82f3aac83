import extra/tui { Style }

pub const plain = Style {}
pub const strong = Style { bold: true }
pub const muted = Style { dim: true }
pub const current = Style { color: :magenta, bold: true, underline: true }
pub const good = Style { color: :green }
pub const bad = Style { color: :red, bold: true }
pub const procession = Style { color: :magenta }
