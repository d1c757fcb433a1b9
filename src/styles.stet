// The styles that the main screen and the dialogs share.
import extra/tui { Style }

pub const muted = Style { dim: true }
pub const alarming = Style { color: :magenta, bold: true }

// For a key that can be pressed, or a heading.
pub const accented = Style { color: :cyan, bold: true }
