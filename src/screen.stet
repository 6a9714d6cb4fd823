// What a person can read on the program's screen.
import unicode
import extra/tui

pub data Screen {
  rows: List<Text>,
  highlights: List<Text> = [],  // Each is a stretch of one row in reverse video.
  cursor_row: Int? = none,      // None while the cursor is hidden.
}

pub fn Screen.of(frame: tui.Frame) -> Screen {
  var screen = Screen { rows: [], cursor_row: frame.cursor.map(((_, row)) => row) }
  for runs in frame.runs() {
    screen.rows.push(joined(runs))
    for stretch in runs.split_where(run => not run.style.reverse) {
      if not stretch.is_empty() { screen.highlights.push(joined(stretch)) }
    }
  }

  screen
}

fn joined(runs: [tui.Run]) -> Text { runs.map(run => run.text).join("") }

pub fn Screen.shows(self, phrase: Str) -> Bool { @rows.any(row => has_phrase(row, phrase)) }

pub fn Screen.has_highlighted(self, phrase: Str) -> Bool {
  @highlights.any(stretch => has_phrase(stretch, phrase))
}

pub fn Screen.has_cursor_beside(self, phrase: Str) -> Bool {
  @cursor_row is some(index) and @rows.get(index) is some(row) and has_phrase(row, phrase)
}

// Returns the value that follows the first such label, or none if the label isn't on the screen.
pub fn Screen.field(self, label: Str) -> Text? {
  for row in @rows {
    if find_words(row, label) is some(at) { return field_value(row[at + label.size..]) }
  }

  none
}

// A value is in square brackets, or else ends at a gap of two spaces or at a border. Forms pad
// their values with underscores, which aren't part of them.
fn field_value(after_label: Str) -> Text {
  rest = after_label.trim_start().trim_prefix(":").trim_start()
  value = if rest.strip_prefix("[") is some(inside) {
    inside.cut(']').0
  } else {
    rest.cut_text("  ").0.cut('|').0.cut_text("│").0.cut_text("║").0
  }

  single_spaced(value.trim().trim_chars("_"))
}

pub fn single_spaced(text: Str) -> Text { text.words().list().join(" ") }

// Matches whole words, so that household 104 isn't found in household 1042.
pub fn has_phrase(text: Str, phrase: Str) -> Bool {
  find_words(single_spaced(text), single_spaced(phrase)) is not none
}

fn find_words(text: Str, phrase: Str) -> Int? {
  var from = 0
  while from <= text.size {
    at = from + try text.bytes[from..].find_bytes(phrase)
    if not splits_word(text, at) and not splits_word(text, at + phrase.size) { return at }
    from = at + 1
  }

  none
}

fn splits_word(text: Str, at: Int) -> Bool {
  before = text[..at].last_bytes(4).char_list().last() else return false
  after = text[at..].first_bytes(4).char_list().first() else return false
  is_word_char(before) and is_word_char(after)
}

fn is_word_char(c: Char) -> Bool { c.is_digit() or unicode.is_letter(c) }
