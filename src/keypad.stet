// A terminal's keypad sends plain characters until a program asks for its own codes. tui knows
// nothing of that. So the coach asks the learner's terminal for what the program has asked, and
// passes the codes on as they come.
import extra/tui { Event }

// What to write to a terminal to turn the codes on or off.
pub fn request(has_codes: Bool) -> Str {
  if has_codes { "\u{1b}=" } else { "\u{1b}>" }
}

// The keypad's Tab, Space, Enter, `=`, other signs and digits. Shift or Ctrl adds a number.
pub fn is_code(bytes: [u8]) -> Bool {
  rest = bytes.strip_prefix("\u{1b}O") else return false
  rest.last() is some('I' | ' ' | 'M' | 'X' | 'j'..='y')
}

// tui has no such keys, so one is an `unknown` event that holds its code.
pub fn is_key(event: Event) -> Bool { event is :unknown(bytes) and is_code(bytes) }

// The bytes that the program gets for any key.
pub fn encode(pane: tui.Pane, key: Event) -> List<u8> {
  if key is :unknown(bytes) and is_code(bytes) { bytes } else { pane.encode_event(key, 0, 0) }
}

// How much of a sequence has been read: Esc, Esc [, Esc [ ! or Esc [ ? and some modes' numbers.
type Stage = text | escape | bracket | soft_reset | modes(number: Int, has_keypad: Bool)

const escape: u8 = 0x1b
const keypad_mode = 66

// Follows what a program's output asks of the keypad.
pub type Keypad { pub readonly has_codes: Bool = false, stage: Stage = :text }

pub fn Keypad.new() -> Keypad { Keypad {} }

// The output may be split anywhere.
pub fn Keypad.follow(edit self, output: [u8]) {
  if @stage == :text and not output.has(escape) { return }
  for byte in output {
    if asks_for_codes(@stage, byte) is some(has_codes) { @has_codes = has_codes }
    @stage = next_stage(@stage, byte)
  }
}

// Returns none unless this byte ends a request, or a reset of the terminal.
fn asks_for_codes(stage: Stage, byte: u8) -> Bool? {
  match (stage, byte) {
    (:escape, '=') => true
    (:escape, '>' | 'c') | (:soft_reset, 'p') => false
    (:modes(number, has_keypad), 'h' | 'l') if has_keypad or number == keypad_mode => byte == 'h'
    else => none
  }
}

fn next_stage(stage: Stage, byte: u8) -> Stage {
  match (stage, byte) {
    _ if byte == escape => :escape
    (:escape, '[') => :bracket
    (:bracket, '!') => :soft_reset
    (:bracket, '?') => :modes(0, false)
    (:modes(number, has_keypad), ';') => :modes(0, has_keypad or number == keypad_mode)

    // A number that has passed the keypad's is another mode's, whatever digits follow.
    (:modes(number, _), '0'..='9') if number > keypad_mode => stage
    (:modes(number, has_keypad), '0'..='9') => :modes(10 * number + (byte - '0'), has_keypad)
    else => :text
  }
}
