import system
import tasks

with Stdout = system.FakeStdout.new()

// The keys that are found in bytes which arrive all at once.
fn keys_in(typed: Str) -> List<tui.Event> {
  var window = Window.new(), keys = List<tui.Event>()
  window.receive(typed)
  for _ in 0..2 {
    while window.next_event() is some(key) { keys.push(key) }
    _ = tasks.sleep(1s)
  }

  keys
}

test "Esc and an arrow are two keys, even if they arrive together" {
  expect keys_in("\u{1b}\u{1b}[B") == [:key(:escape, :plain), :key(:down, :plain)]
}

fn passed_on(typed: Str) -> Text? {
  pane = tui.Pane.new(80, 24, 0)
  keys_in(typed).flat_map(key => keypad.encode(pane, key)).into_text()
}

test "Shift-F1 and Shift-F4 reach the program as an xterm sends them" {
  expect passed_on("\u{1b}O2P\u{1b}O2Sa") == "\u{1b}[1;2P\u{1b}[1;2Sa"
}

// What an xterm sends for each kind of key.
table Stroke | bytes: Str {
  letter     | "a"
  accent     | "ñ"
  enter      | "\r"
  tab        | "\t"
  backspace  | "\u{7f}"
  clear      | "\u{15}"
  escape     | "\u{1b}"
  back_tab   | "\u{1b}[Z"
  down       | "\u{1b}[B"
  alt_down   | "\u{1b}[1;3B"
  delete     | "\u{1b}[3~"
  f2         | "\u{1b}OQ"
  f12        | "\u{1b}[24~"
  pad_enter  | "\u{1b}OM"
  pad_plus   | "\u{1b}Ok"
  pad_nine   | "\u{1b}Oy"
  pad_shift  | "\u{1b}O2M"
}

test "an xterm's keys reach the program byte for byte, however they run together" (
  strokes: List<Stroke>,
) {
  typed = strokes.map(stroke => stroke.bytes).join("")
  expect passed_on(typed) == typed
}

// A key that terminals spell in different ways. An xterm's way is the one that the program expects.
table Variant | bytes: Str   | as_xterm: Str {
  shift_f1    | "\u{1b}O2P"  | "\u{1b}[1;2P"
  shift_f2    | "\u{1b}O2Q"  | "\u{1b}[1;2Q"
  shift_f3    | "\u{1b}O2R"  | "\u{1b}[1;2R"
  shift_f4    | "\u{1b}O2S"  | "\u{1b}[1;2S"
  rxvt_f2     | "\u{1b}[12~" | "\u{1b}OQ"
  keypad_down | "\u{1b}OB"   | "\u{1b}[B"
  unknown     | "\u{1b}O2T"  | ""
}

test "other terminals' keys reach the program as an xterm's would, among any others" (
  pairs: List<(Stroke, Variant)>,
) {
  typed = pairs.map(((stroke, variant)) => "{stroke.bytes}{variant.bytes}").join("")
  expect passed_on(typed)
    == pairs.map(((stroke, variant)) => "{stroke.bytes}{variant.as_xterm}").join("")
}
