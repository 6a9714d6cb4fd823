// Screens that the program pauses on before it has drawn all of them.
import random
import /src/examples { care_text, course_text }
import /src/screen { Screen }
import ./bench { Bench, drawing, enter }

test "a number that's cut short leaves no credit and no hint behind" {
  var bench = Bench.new()
  bench.write(each("", "a\r\nb\r\nc\r\nd\r\n"))  // After these, the screen scrolls.
  _ = bench.look(:reading_keys)
  bench.write(each("Household 7", "Household 8"))
  _ = bench.pass(:working, each(50ms, 20s))
  expect bench.desk.attempt.progress.counts(0) or bench.desk.attempt.hint is not none
  bench.write("1\r\n")
  if each(false, true) { bench.desk.look_last() } else { _ = bench.look(:reading_keys) }
  expect not bench.desk.attempt.progress.counts(0)
  expect bench.desk.attempt.hint is none and bench.desk.attempt.given.is_empty()
}

test "a key that's typed ahead waits for the rest of a number" {
  var bench = Bench.new()
  bench.show(each("Household 7", "Household 8"))
  bench.press(enter)
  expect bench.pass(:unsure, 200ms).is_empty()
  bench.write("1")
  expect bench.pass(:unsure, 50ms) == [enter]
  expect not bench.desk.attempt.progress.counts(0) and bench.desk.attempt.given.is_empty()
}

test "a screen stands once the program has waited on it, or has been sent a key" {
  var bench = Bench.new()
  has_waited = each(false, true)
  bench.show("Household 7")
  if not has_waited { bench.press(enter) }
  _ = bench.pass(if has_waited { :reading_keys } else { :unsure }, 1s)
  bench.write("1")
  _ = bench.look(:reading_keys)
  expect bench.desk.attempt.progress.counts(0)
}

test "a hint that was asked for, or came with time, is never taken back" {
  var bench = Bench.new(`ready shows "Menu"`)
  was_asked = each(false, true)
  bench.show("Menu")
  _ = bench.pass(:unsure, if was_asked { 50ms } else { 11s })
  if was_asked { bench.desk.ask_for_hint() }
  bench.write(" 9:00")
  _ = bench.pass(:unsure, 1s)
  expect bench.desk.attempt.hint_text() == "Find it."
}

// These screens have words that become a goal's, a mistake's or an `undone` text when they're cut.
table Heading | text: Str {
  right       | "Household 7"
  wrong       | "Household 8"
  like_right  | "Household 71"
  like_wrong  | "Household 80"
  other       | "Menú"
}

table Value | text: Str {
  blank     | ""
  elm       | "Elm St"
  like_elm  | "Elm St 2"
  ayr       | "Ayr"
  like_ayr  | "Ayrshire"
}

table Message    | text: Str {
  blank          | ""
  saved          | "Saved"
  discarded      | "Discarded"
  like_saved     | "Savedé"
  like_discarded | "Discarded0"
}

// Half of the pages are the right form, so that there's often credit to lose.
type Page = corrected(Message) | other(Heading, Value, Value, Message)

fn Page.rows(self) -> List<Text> {
  match self {
    :corrected(message) => Page.other(:right, :elm, :ayr, message).rows()
    :other(heading, street, city, message) => [
      heading.text,
      "Street: [{street.text}]",
      "City: [{city.text}]",
      message.text,
    ]
  }
}

// Curses doesn't clear the screen, but writes over it.
type Painter = clears | overwrites

fn Painter.output(self, rows: [Text]) -> Text {
  bold = rows.map(row => row.replace("Elm", "\u{1b}[1mE\u{1b}[mlm"))
  match self {
    :clears => drawing(bold.join("\n"))
    :overwrites => "\u{1b}[H{bold.join("\u{1b}[K\r\n")}\u{1b}[K"
  }
}

// These are on either side of each of the coach's waits, up to its patience. The coach looks as
// seldom as it can and still count the time, which keeps the tests quick.
table Pause | looks: Int | gap: Duration {
  blink     | 1          | 5ms
  brief     | 1          | 30ms
  long      | 1          | 400ms
  endless   | 14         | 900ms
}

// The learner presses a key, and the program answers with these rows, pausing at each cut.
fn answer_with(edit bench: Bench, rows: [Text], painter: Painter, cuts: [(Int, Pause)]) {
  bench.press(enter)
  _ = bench.look(:reading_keys, after: 30ms)
  (earlier, output) = (rows_on(bench), painter.output(rows))
  var drawn = 0
  for (at, pause) in cuts.sorted_by(cut => cut.0) {
    bench.write(output.bytes[drawn..at])
    drawn = at

    // New rows above old ones are a screen in their own right, as README.md says.
    shown = rows_on(bench)
    has_whole_rows = every row in 0..rows.size {
      shown[row] == rows[row] or shown[row] == earlier[row]
    }

    if painter == :overwrites and has_whole_rows { continue }
    for _ in 0..pause.looks { _ = bench.look(:working, after: pause.gap) }
  }

  bench.write(output.bytes[drawn..])
  _ = bench.look(:reading_keys, after: 300ms)
}

fn rows_on(bench: Bench) -> List<Text> { Screen.of(bench.desk.display.pane.frame(0)).rows }

// `cuts_in` is given a page's position and the size of its output.
fn expect_cuts_to_change_nothing(
  course: Str,
  is_inspected: Bool,
  painter: Painter,
  pages: [Page],
  cuts_in: fn(Int, Int) -> List<(Int, Pause)>,
) {
  var whole = Bench.new(course: course)
  whole.witness = if is_inspected { :kernel } else { :stillness }
  var cut = copy whole
  for at, page in pages {
    rows = page.rows()
    answer_with(edit whole, rows, painter, [])
    answer_with(edit cut, rows, painter, cuts_in(at, painter.output(rows).size))
    (got, wanted) = (cut.desk.attempt, whole.desk.attempt)
    expect got.progress.statuses == wanted.progress.statuses
    expect (got.hint, got.mistake, got.given) == (wanted.hint, wanted.mistake, wanted.given)
    expect got.watch == wanted.watch
  }
}

type Pauses = List<Pause> where it.size <= 4
type CutPages = List<(Page, Pauses)> where it.size <= 8

test "output that's cut anywhere, with pauses, earns the credit and hints of whole screens" (
  pages: CutPages,
  painter: Painter,
  is_inspected: Bool,
  seed: u64,
) {
  var rng = random.new(seed)
  expect_cuts_to_change_nothing(
    course_text,
    is_inspected,
    painter,
    pages.map(it => it.0),
    (at, size) => { pages[at].1.map(pause => (rng.below(size), pause)) },
  )
}

test "output that pauses after every byte earns the credit and hints of whole screens" (
  pages: [Page; 3],
  painter: Painter,
  is_inspected: Bool,
) {
  expect_cuts_to_change_nothing(course_text, is_inspected, painter, pages, (_, size) => {
    List.filled_by(size, at => (at, Pause.long))
  })
}

test "output that's cut anywhere does the damage of whole screens" (
  pages: CutPages,
  painter: Painter,
  is_inspected: Bool,
  seed: u64,
) {
  var rng = random.new(seed)
  expect_cuts_to_change_nothing(
    care_text,
    is_inspected,
    painter,
    pages.map(it => it.0),
    (at, size) => { pages[at].1.map(pause => (rng.below(size), pause)) },
  )
}
