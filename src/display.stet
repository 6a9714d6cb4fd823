// The program's terminal: what it shows, and when that last changed.
import extra/tui
import ./keypad { Keypad }
import ./screen { Screen }

pub type Display {
  pub readonly pane: tui.Pane,
  pub readonly keypad: Keypad = Keypad.new(),
  pub readonly screen: Screen = Screen { rows: [] },  // The pane, as it was when it was last read.
  pub readonly is_stale: Bool = false,                // It hasn't changed since a key was sent.
  pub readonly stirred_at: MonotonicTime,             // The latest drawing, or key sent.
  pub readonly changed_at: MonotonicTime,             // The latest change to `screen`.
  pub readonly animated_at: MonotonicTime,            // The latest change that answered no key.
}

// `replies` is what a terminal would say to any queries in the program's output.
pub data Receipt { replies: Text, has_drawn: Bool }

pub fn Display.new(columns: tui.Dimension, rows: tui.Dimension, now: MonotonicTime) -> Display {
  pane = tui.Pane.new(columns, rows, 0)
  Display { pane, stirred_at: now, changed_at: now, animated_at: now }
}

pub fn Display.receive(edit self, output: [u8], now: MonotonicTime) -> Receipt {
  before = appearance(@pane)
  replies = @pane.push(output)
  @keypad.follow(output)

  // An event loop may write on every tick and change nothing. That isn't drawing.
  has_drawn = appearance(@pane) != before
  if has_drawn { @stirred_at = now }
  Receipt { replies, has_drawn }
}

fn appearance(pane: tui.Pane) -> (List<List<tui.Run>>, (Int, Int)?) {
  frame = pane.frame(0)
  (frame.runs(), frame.cursor)
}

// Brings `screen` up to date with the pane.
pub fn Display.read_screen(edit self, is_answer_due: Bool, now: MonotonicTime) {
  screen = Screen.of(@pane.frame(0))
  if screen == @screen { return }
  @screen = screen
  @changed_at = now
  if not is_answer_due { @animated_at = now }
  @is_stale = false
}

// The program has ended, so it no longer matters when its screen changed.
pub fn Display.read_last_screen(edit self) { @screen = Screen.of(@pane.frame(0)) }

pub fn Display.note_key_sent(edit self, now: MonotonicTime) {
  @stirred_at = now
  @is_stale = true
}
