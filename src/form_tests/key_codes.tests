// The keys that the tests press, as a terminal sends them.
pub const up = "\x1b[A"
pub const down = "\x1b[B"
pub const right = "\x1b[C"
pub const left = "\x1b[D"
pub const end_key = "\x1b[F"
pub const page_down = "\x1b[6~"
pub const erase_line = "\x15"
pub const clear_field = "\x18"

// A bare Esc would be read as Alt with the next key, so this is how kitty sends it.
pub const escape = "\x1b[27u"

// Imports every report on the stick, and goes back to the main screen.
pub const import_all = "ia{escape}"

// The random tests choose among these.
pub const moves: List<Text> = [
  "d2",
  "d4",
  "d0",
  "a1",
  "a3",
  "a0",
  "u1",
  "l{erase_line}1.5 2.5\r",
  "l{erase_line}1.5001 2.5\r",
  "l{clear_field}",
  "t{erase_line}Elm\r",
  "t{clear_field}",
  "oGas\r",
  "c1",
  "xy",
  "j1",
  "j0",
  "nA-1\r",
  "nA1\r",
  "nB-2\r",
  "z",
]

// The moves that z can undo.
pub const slips: List<Text> = moves.filter(keys => "dault".has(keys[0]))
