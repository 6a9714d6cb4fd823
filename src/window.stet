// The learner's own terminal.
import terminal
import extra/tui
import ./keypad

// A longer paste arrives in several pieces.
const paste_piece_size = 1 << 16

// However a window goes, the keypad is left as usual.
pub unique type Window {
  parser: tui.InputParser,
  display: tui.Display,
  typed_at: MonotonicTime,
  after_escape: tui.Event? = none,  // This key arrived along with the Esc that was just returned.
  has_keypad_codes: Bool? = none,   // This is what the terminal was last asked for, if it's known.
} cleanup write(keypad.request(has_codes: false))

pub fn Window.new() -> Window {
  Window {
    parser: tui.InputParser.new(paste_piece_size),
    display: tui.Display.new(tui.Modes { palette: terminal.palette(:output) }),
    typed_at: Clock.monotonic(),
  }
}

pub fn Window.receive(edit self, input: [u8]) {
  @parser.push(input)
  @typed_at = Clock.monotonic()
}

// Esc is only known to be a key, and not the start of a sequence, once this time has passed.
pub fn Window.time_to_next_event(self) -> Duration {
  timeout = @parser.next_timeout() else return forever
  @typed_at + timeout - Clock.monotonic()
}

pub fn Window.next_event(edit self) -> tui.Event? {
  if @after_escape.take() is some(key) { return key }
  if @time_to_next_event() <= 0s { @parser.flush() }
  event = try next_recognized(edit @parser)

  // The parser reads Esc before a sequence as Alt, which the program would get as another sequence.
  bytes = @parser.last_bytes()
  if not bytes.starts_with("\u{1b}\u{1b}") { return event }
  @after_escape = first_event(bytes[1..])
  tui.Event.key(:escape, :plain)
}

// The parser takes the keypad's Enter for the other one, and doesn't know how some terminals send
// Shift-F1 to Shift-F4.
fn next_recognized(edit parser: tui.InputParser) -> tui.Event? {
  event = try parser.next()
  if keypad.is_code(parser.last_bytes()) { return :unknown(parser.last_bytes()) }
  if event is :unknown(bytes)
      and bytes.strip_prefix("\u{1b}O2") is some([letter])
      and letter is 'P'..='S' {
    return :key(:function(letter - 'P' + 1), :shift)
  }

  event
}

// A terminal sends the same bytes for some keys as for others, such as Ctrl-I and Tab.
pub fn can_be_typed(stroke: tui.Keystroke) -> Bool {
  bytes = tui.Pane.new(1, 1, 0).encode_event(:key(stroke.key, stroke.mods), 0, 0)
  first_event(bytes) is some(event) and tui.Keystroke.from_event(event) == stroke
}

fn first_event(bytes: [u8]) -> tui.Event? {
  var parser = tui.InputParser.new(paste_piece_size)
  parser.push(bytes)
  parser.flush()
  next_recognized(edit parser)
}

pub fn Window.draw(edit self, take frame: tui.Frame) { write(@display.draw(frame)) }

pub fn Window.set_keypad(edit self, has_codes: Bool) {
  if @has_keypad_codes != has_codes { write(keypad.request(has_codes)) }
  @has_keypad_codes = has_codes
}

pub fn Window.invalidate(edit self) {
  @display.invalidate()
  @has_keypad_codes = none
}

pub fn Window.restore(edit self) { write(@display.restore()) }

// A terminal that has gone is noticed by the next read.
fn write(text: Str) {
  Stdout.write(text)
  _ = Stdout.flush()
}
