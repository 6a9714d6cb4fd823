// What a terminal sends for the keys that the scripts press.
pub const escape = "\u{1b}"
pub const up = "\u{1b}[A"
pub const down = "\u{1b}[B"
pub const backspace = "\u{7f}"
pub const clear = "\u{15}"   // Ctrl-U
pub const save = "\u{1b}OQ"  // F2

// Ctrl-G, and the choices on its menu.
pub const coach_key = "\u{7}"
pub const ask = "{coach_key}h"
pub const next = "{coach_key}n"
pub const restart = "{coach_key}r"
