// Reads a file as an outline, in which each line is a keyword and its text, and indenting a line
// puts it under the one above.
pub data Problem { line: Int, message: Text }

pub data Entry { line: Int, keyword: Text, text: Text, children: List<Entry> = [] }

type Line { number: Int, indent: Int, content: Str }

// An exercise holds goals, which hold mistakes, which hold hints.
const deepest = 3

// The result stands for the whole file.
pub fn parse(text: Str) -> Entry {
  var lines = List<Line>()
  for index, line in text.trim_prefix("\u{feff}").lines() {
    content = line.trim()
    if content.is_empty() or content.starts_with("#") { continue }
    indent = line.size - line.trim_start().size
    if line[..indent].has('\t') {
      fail Problem { line: index + 1, message: "indent with spaces, and not with tabs" }
    }

    lines.push(Line { number: index + 1, indent, content })
  }

  Entry { line: 1, keyword: "course", text: "", children: entries(lines, 0) }
}

fn entries(lines: [Line], depth: Int) -> List<Entry> {
  var found = List<Entry>(), rest = lines
  while rest.first() is some(head) {
    if depth > deepest or head.indent != lines[0].indent {
      fail Problem { line: head.number, message: "this line's indent matches no line above it" }
    }

    below = rest[1..]
    count = below.find_where(line => line.indent <= head.indent) else below.size
    keyword = head.content.words().first() else panic("blank lines were left out")
    text = head.content[keyword.size..].trim()
    children = entries(below[..count], depth + 1)
    found.push(Entry { line: head.number, keyword, text, children })
    rest = below[count..]
  }

  found
}

pub fn Entry.problem(self, message: Str) -> Problem { Problem { line: @line, message } }

// Refuses any other keyword under this entry, so that a misspelled line isn't passed over. Only
// `sections` may have lines under them in turn.
pub fn Entry.allow(self, lines: [Str], sections: [Str] = []) {
  for child in @children {
    if sections.has(child.keyword) { continue }
    if not lines.has(child.keyword) {
      fail child.problem("expected one of: {(lines + sections).join(", ")}")
    }

    if child.children.first() is some(nested) { fail nested.problem("this is indented too far") }
  }
}

pub fn Entry.all(self, keyword: Str) -> List<Entry> {
  @children.filter(child => child.keyword == keyword)
}

pub fn Entry.optional(self, keyword: Str) -> Entry? {
  found = @all(keyword)
  if found.get(1) is some(second) { fail second.problem("`{keyword}` is given twice") }
  found.first()
}

pub fn Entry.at_least_one(self, keyword: Str) -> List<Entry> {
  found = @all(keyword)
  if found.is_empty() { fail @missing(keyword) }
  found
}

pub fn Entry.one(self, keyword: Str) -> Entry { @optional(keyword) else fail @missing(keyword) }

fn Entry.missing(self, keyword: Str) -> Problem { @problem("this {@keyword} has no `{keyword}`") }

pub fn Entry.required_text(self) -> Text {
  if @text.is_empty() { fail @problem("`{@keyword}` needs something after it") }
  @text
}

test "indented lines go under the line above" {
  file = parse("# A comment\r\na one  two\r\n\r\n  b\r\n    c 3\r\n  b 4\r\nd")
  expect file.children.map(entry => (entry.line, entry.text)) == [(2, "one  two"), (7, "")]
  expect file.one("a").all("b").map(entry => entry.children.size) == [1, 0]
}

test "a bad indent is reported at its line" {
  text = each("a\n    b\n  c", "a\n b\n\tc", " a\n b\nc")
  expect parse(text) fails Problem { line: 3, .. }
  expect parse("a\n b\n  c\n   d\n    e") fails Problem { line: 5, .. }
}

test "unknown, repeated and missing lines are reported" {
  file = parse("a\nb\n  c\na")
  expect file.allow(["a"]) fails Problem { line: 2, message: "expected one of: a" }
  expect file.allow(["a", "b"]) fails Problem { line: 3, .. }
  expect file.one("a") fails Problem { line: 4, message: "`a` is given twice" }
  expect file.one("b").one("z") fails Problem { line: 2, message: "this b has no `z`" }
}
