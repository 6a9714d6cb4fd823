fn drawn(output: Str) -> Screen {
  var pane = tui.Pane.new(40, 3, 0)
  _ = pane.push(output)
  Screen.of(pane.frame(0))
}

test "a phrase matches whole words, whatever the spacing" {
  screen = drawn("Household   1042, Peña\r\n11042 104")
  expect screen.shows(each("Household 1042", "1042,", "Peña", "104", "Household  1042"))
  expect not screen.shows(each("Household 104", "household", "Pe", "042", "Peña 11042"))
}

test "an accent, a vowel sign or a digit of any script is part of its word" {
  expect not drawn("Jose\u{301}").shows("Jose")
  expect not drawn("रामा").shows("राम")
  expect not drawn("१०४२").shows("१०४")
}

test "text that was overwritten isn't on the screen" {
  expect not drawn("Saved\r\u{1b}[KReady").shows("Saved")
}

test "a field's value is read without its padding" {
  row = each(
    "Street: [42 Elm St      ] City: [Ayr]",
    "Street [42  Elm St____]",
    "Street: 42 Elm St____  City: Ayr",
    "│ Street:   42 Elm St │",
    "Streets: 9  Street: 42 Elm St",
  )

  expect drawn(row).field("Street") == "42 Elm St"
}

test "an underscore is part of a value that's padded with spaces" {
  expect drawn("Surname: [Nguyen_     ]").field("Surname") == "Nguyen_"
  expect drawn("City: [_Piqua__    ]").field("City") == "_Piqua__"
  expect Screen { rows: ["City: [Piqua___  "] }.field("City") == "Piqua"
}

test "a blank field differs from a missing one" {
  expect drawn(each("Unit: [    ]", "Unit: ____", "Unit:")).field("Unit") == ""
  expect drawn("Street: [1]").field("Unit") is none
}

test "a stray bracket is part of the value" {
  expect drawn("Street: [42 Elm St]oops  ] City: [Ayr]").field("Street") == "42 Elm St]oops"
  expect drawn("City: [Ayr]  Press ] to go on").field("City") == "Ayr"
}

test "a blank field doesn't take the next field for its value" {
  row = each("Unit:      City: Ayr", "Unit: ____ City: Ayr", "Unit:      City:[Ayr]")
  expect drawn(row).field("Unit") == ""
}

test "any border ends a value" { expect drawn("┃ City: Ayr ┃").field("City") == "Ayr" }

// How a form shows where a value goes.
type Slot = brackets | underscores | spaces

fn Slot.around(self, value: Str) -> Text {
  match self {
    :brackets => "[{value.pad_end(14)}]"
    :underscores => value.pad_end(14, '_')
    :spaces => value.pad_end(14)
  }
}

table Value | text: Str {
  blank     | ""
  word      | "Ayr"
  words     | "42 Elm St"
  time      | "10:30"
  accented  | "Peña"
  stray     | "Elm]"
  inner     | "Elm]oops"
  nested    | "Apt [2]"
}

table Border | text: Str {
  missing    | ""
  ascii      | "|"
  light      | "│"
  heavy      | "┃"
  double     | "║"
  dashed     | "┆"
  joint      | "┤"
  block      | "▐"
}

test "each field in a row reads as what was put in it" (
  fields: [(Slot, Value); 2],
  border: Border,
  is_aligned: Bool,
) {
  labels = ["Unit", "Home city"]
  gap = if is_aligned { "   " } else { " " }
  var row: Text = border.text
  for at, (slot, value) in fields { row.add(" {labels[at]}:{gap}{slot.around(value.text)}") }
  screen = Screen { rows: ["{row.trim_end()} {border.text}"] }
  for at, (_, value) in fields { expect screen.field(labels[at]) == value.text }
}

table Stroke | text: Str {
  letter     | "a"
  underscore | "_"
  space      | " "
  stop       | "."
  dash       | "-"
  bar        | "|"
}

type Margin = Int where 0 <= it <= 3

test "between brackets, all that was typed is read, and nothing that pads it" (
  strokes: List<Stroke>,
  before: Margin,
  after: Margin,
  fill: Margin,
) {
  typed = strokes.map(stroke => stroke.text).join("")
  (left, right) = (" ".repeat(before), " ".repeat(after))
  if before >= 2 or after >= 2 {
    screen = Screen { rows: ["Unit: [{left}{typed}{right}]  City: [Ayr]"] }
    expect screen.field("Unit") == single_spaced(typed)
  } else {
    // Only the underscores at the ends can be padding.
    (value, line) = ("a{typed}a", "_".repeat(fill))
    inside = each("{value}{line}", "{line}{value}")
    screen = Screen { rows: ["Unit: [{left}{inside}{right}]  City: [Ayr]"] }
    expect screen.field("Unit") == single_spaced(value)
  }
}

test "a highlight is found across changes of style" {
  screen = drawn("Add \u{1b}[7m\u{1b}[1mF\u{1b}[22mind one\u{1b}[m Quit")
  expect screen.has_highlighted("Find one")
  expect not screen.has_highlighted(each("Add", "Quit"))
}

test "the cursor is beside what's in its row, unless it's hidden" {
  expect drawn("Street\r\nCity").has_cursor_beside("City")
  expect not drawn("Street\r\nCity").has_cursor_beside("Street")
  expect not drawn("City\u{1b}[?25l").has_cursor_beside("City")
}

test "any text can be searched for any phrase" (text: Text, phrase: Text) {
  _ = Screen { rows: [text] }.field(phrase)
  expect has_phrase("{text} {phrase} {text}", phrase)
}
