// The learner's own terminal.
import terminal
import extra/tui

// A longer paste arrives in several pieces.
const paste_piece_size = 1 << 16

pub type Window { parser: tui.InputParser, display: tui.Display, typed_at: MonotonicTime }

pub fn Window.new() -> Window {
  Window {
    parser: tui.InputParser.new(paste_piece_size),
    display: tui.Display.new(tui.Modes { palette: terminal.palette(:output) }),
    typed_at: Clock.monotonic(),
  }
}

pub fn Window.receive(edit self, input: [u8]) {
  @parser.push(input)
  @typed_at = Clock.monotonic()
}

// Esc is only known to be a key, and not the start of a sequence, once this time has passed.
pub fn Window.time_to_next_event(self) -> Duration {
  timeout = @parser.next_timeout() else return forever
  @typed_at + timeout - Clock.monotonic()
}

pub fn Window.next_event(edit self) -> tui.Event? {
  if @time_to_next_event() <= 0s { @parser.flush() }
  @parser.next()
}

pub fn Window.draw(edit self, take frame: tui.Frame) { write(@display.draw(frame)) }

pub fn Window.invalidate(edit self) { @display.invalidate() }

pub fn Window.restore(edit self) { write(@display.restore()) }

// A terminal that has gone is noticed by the next read.
fn write(text: Str) {
  Stdout.write(text)
  _ = Stdout.flush()
}
