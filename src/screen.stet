// What a person can read on the program's screen.
import unicode
import extra/tui

pub data Screen {
  rows: List<Text>,
  highlights: List<Text> = [],  // Each is a stretch of one row in reverse video.
  cursor_row: Int? = none,      // None while the cursor is hidden.
}

pub fn Screen.of(frame: tui.Frame) -> Screen {
  var screen = Screen { rows: [], cursor_row: frame.cursor.map(((_, row)) => row) }
  for runs in frame.runs() {
    screen.rows.push(joined(runs))
    for stretch in runs.split_where(run => not run.style.reverse) {
      if not stretch.is_empty() { screen.highlights.push(joined(stretch)) }
    }
  }

  screen
}

fn joined(runs: [tui.Run]) -> Text { runs.map(run => run.text).join("") }

pub fn Screen.shows(self, phrase: Str) -> Bool { @rows.any(row => has_phrase(row, phrase)) }

pub fn Screen.has_highlighted(self, phrase: Str) -> Bool {
  @highlights.any(stretch => has_phrase(stretch, phrase))
}

pub fn Screen.has_cursor_beside(self, phrase: Str) -> Bool {
  @cursor_row is some(index) and @rows.get(index) is some(row) and has_phrase(row, phrase)
}

// Returns the value that follows the first such label, or none if the label isn't on the screen.
pub fn Screen.field(self, label: Str) -> Text? {
  for row in @rows {
    if find_words(row, label) is some(at) { return field_value(row[at + label.size..]) }
  }

  none
}

// Underscores at a value's ends are its padding, unless that's seen to be spaces.
fn field_value(after_label: Str) -> Text {
  rest = after_label.trim_start().trim_prefix(":")
  inside = rest.trim_start().strip_prefix("[") else return without_underscores(bare_value(rest))
  value = bracketed_value(inside)
  is_padded_with_spaces = value.starts_with("  ") or (inside.has(']') and value.ends_with("  "))
  if is_padded_with_spaces { single_spaced(value) } else { without_underscores(value) }
}

fn without_underscores(value: Str) -> Text { single_spaced(value.trim().trim_chars("_")) }

// The learner may have typed a `]`. The value goes on to the next one, unless a gap or another
// field comes first.
fn bracketed_value(inside: Str) -> Str {
  var end = inside.find(']') else return inside
  while inside[end + 1..].cut(']') is (more, some(_)) {
    if more.trim_end().contains("  ") or more.has('[') or has_label(more) { break }
    end += 1 + more.size
  }

  inside[..end]
}

// The value ends at a gap of two spaces, a border or the end of its padding. If there's only a gap
// and then another label, the field is blank.
fn bare_value(rest: Str) -> Str {
  words = rest.trim_start().cut_text("  ").0.cut_text("_ ").0
  value = unicode.split_prefix_where(words, c => not is_border(c)).0
  if rest.starts_with("  ") and has_label(value) { "" } else { value }
}

fn has_label(text: Str) -> Bool {
  text.ends_with(":") or [": ", ":[", ":_"].any(ending => text.contains(ending))
}

// The range has Unicode's box drawing characters and blocks.
fn is_border(c: Char) -> Bool { c is '|' | '─'..='▟' }

pub fn single_spaced(text: Str) -> Text { text.words().list().join(" ") }

// Matches whole words, so that household 104 isn't found in household 1042.
pub fn has_phrase(text: Str, phrase: Str) -> Bool {
  find_words(single_spaced(text), single_spaced(phrase)) is not none
}

fn find_words(text: Str, phrase: Str) -> Int? {
  var from = 0
  while from <= text.size {
    at = from + try text.bytes[from..].find_bytes(phrase)
    if not splits_word(text, at) and not splits_word(text, at + phrase.size) { return at }
    from = at + 1
  }

  none
}

fn splits_word(text: Str, at: Int) -> Bool {
  before = text[..at].last_bytes(4).char_list().last() else return false
  after = text[at..].first_bytes(4).char_list().first() else return false
  is_word_char(before) and is_word_char(after)
}

fn is_word_char(c: Char) -> Bool {
  unicode.is_digit(c)
    or unicode.is_letter(c)
    or unicode.category(c) is :nonspacing_mark | :spacing_mark | :enclosing_mark
}
