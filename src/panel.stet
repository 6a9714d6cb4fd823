// Draws the window: the program's screen, and the coach's panel beneath it.
import unicode
import extra/tui { Frame, Run, Style }
import ./attempt { Attempt }
import ./damage
import ./desk { Desk }
import ./lesson { Exercise, Setup }
import ./progress { Progress }

const bar_style = Style { reverse: true }
const done_style = Style { color: :green, bold: true }
const hint_style = Style { color: :yellow, bold: true }

const done_message = "Well done! That's every goal."
const early_message = "A goal marked [!] was done too soon. Do it again now."
const menu = "H hint   N next exercise   R restart   Q quit   Esc back"
const waiting_message = "Still waiting. Choose again to go now."

// The rows that each part of the panel takes. They're fixed for an exercise, so nothing jumps about
// or is cut off when a hint comes.
pub type Layout { columns: Size, task: Size, goals: Size, message: Size, keys: Size }

pub fn Layout.of(setup: Setup, exercise: Exercise) -> Layout {
  columns = setup.columns
  hints = exercise.goals.flat_map(goal => goal.hints)
    + exercise.mistakes.flat_map(mistake => mistake.hints)
  messages = hints.map(hint => labeled(hint)) + [done_message, early_message]
  damage_rows = if exercise.forms.is_empty() {
    0
  } else {
    packed_height(labeled("").size + damage.widest_hint(columns), columns)
  }

  var key_lines: List<Text> = [
    menu,
    waiting_message,
    invitation(setup, false),
    invitation(setup, true),
  ]
  if exercise.pace is not none { key_lines.push(pace_hint(setup)) }

  Layout {
    columns,
    task: height([exercise.task], columns),
    goals: checklist(Progress.new(exercise), columns).size,
    message: max(height(messages, columns), damage_rows),
    keys: height(key_lines, columns),
  }
}

// The columns and rows that a window needs, with the program's screen and the bar beneath it.
pub fn Layout.window_size(self, setup: Setup) -> (Int, Int) {
  (@columns, setup.rows + 1 + @task + @goals + @message + @keys)
}

pub fn Layout.fits(self, setup: Setup, window: (Int, Int)) -> Bool {
  (columns, rows) = @window_size(setup)
  columns <= window.0 and rows <= window.1
}

// `ending` says how the program ended, if it has. `is_leaving` is true while a learner who has
// chosen to leave waits for it.
pub fn Layout.draw(
  self,
  desk: Desk,
  window: (Int, Int),
  is_menu_open: Bool,
  ending: Text?,
  is_leaving: Bool = false,
) -> Frame {
  var frame = Frame.new(window)
  progress = desk.attempt.progress
  keys = if is_menu_open {
    Run { text: menu, style: bar_style }
  } else if is_leaving {
    Run { text: waiting_message, style: hint_style }
  } else if desk.attempt.is_behind() and not desk.attempt.is_finished() {
    Run { text: pace_hint(desk.setup), style: hint_style }
  } else {
    Run { text: invitation(desk.setup, desk.attempt.is_finished()), style: Style { dim: true } }
  }

  if not @fits(desk.setup, window) {
    (columns, rows) = @window_size(desk.setup)
    notice = Run { text: "Please enlarge this window to {columns} columns and {rows} rows.\n" }
    put_rows(edit frame, 0, tui.wrap([notice, keys], frame.columns))
    return frame
  }

  screen = desk.display.pane.frame(0)
  frame.put_frame(0, 0, screen)
  frame.cursor = if is_menu_open or ending is not none { none } else { screen.cursor }

  var row: Int = desk.setup.rows
  news: Text? = if is_leaving { "Waiting for the program." } else { ending }
  frame.put(0, row, tui.truncate(bar(progress, news).pad_end(@columns), @columns), bar_style)
  row += 1
  put_rows(edit frame, row, tui.wrap([Run { text: progress.exercise.task }], @columns))
  row += @task
  put_rows(edit frame, row, checklist(progress, @columns))
  row += @goals
  put_rows(edit frame, row, fitted(message(desk.attempt), @columns, @message))
  put_rows(edit frame, row + @message, tui.wrap([keys], @columns))
  frame
}

fn put_rows(edit frame: Frame, top: Int, rows: [List<Run>]) {
  for at, runs in rows { frame.put_row(0, top + at, runs) }
}

fn height(texts: [Text], columns: Size) -> Size {
  texts.map(text => tui.wrap([Run { text }], columns).size).max() else 0
}

// A hint about damage quotes the screen. If its words are too long to wrap in the rows that it has,
// each row is filled to the edge instead.
fn fitted(message: Run, columns: Size, height: Size) -> List<List<Run>> {
  wrapped = tui.wrap([message], columns)
  if wrapped.size <= height { return wrapped }
  var rows = List<Text>(), row = ""
  for grapheme in unicode.graphemes(message.text) {
    if not row.is_empty() and tui.display_width(row + grapheme) > columns {
      rows.push(replace(edit row, ""))
    }

    row.add(grapheme)
  }

  rows.push(row)
  rows.map(text => [Run { text, style: message.style }])
}

// A row's last column stays empty if a wide character comes next.
fn packed_height(width: Size, columns: Size) -> Size { width.ceil_div(max(columns - 1, 1)) }

fn bar(progress: Progress, news: Text?) -> Text {
  reached = progress.statuses.count(status => status == :reached)
  title = " PRACTICE  {progress.exercise.name}  {reached}/{progress.statuses.size}"
  if news is some(words) { "{title}  {words}" } else { title }
}

fn invitation(setup: Setup, is_finished: Bool) -> Text {
  if is_finished { return "Press {setup.coach_key}, then N, to go on." }
  "Press {setup.coach_key} for a hint, or to skip, restart or quit."
}

fn pace_hint(setup: Setup) -> Text {
  labeled("You're behind the pace for this task. Press {setup.coach_key} for help.")
}

fn labeled(hint: Str) -> Text { "Hint: {hint}" }

fn message(attempt: Attempt) -> Run {
  progress = attempt.progress
  if attempt.is_finished() { return Run { text: done_message, style: done_style } }
  if attempt.hint_text() is some(hint) { return Run { text: labeled(hint), style: hint_style } }
  has_early = any goal in 0..progress.statuses.size { must_repeat(progress, goal) }
  Run { text: if has_early { early_message } else { "" }, style: hint_style }
}

fn must_repeat(progress: Progress, goal: Int) -> Bool {
  progress.statuses[goal] == :early and progress.is_permitted(goal)
}

// Goals go side by side, and one is only split if it's wider than the panel.
fn checklist(progress: Progress, columns: Size) -> List<List<Run>> {
  var runs = List<Run>(), width = 0
  for at in 0..progress.statuses.size {
    item = checklist_item(progress, at)
    item_width = tui.display_width(item.text)
    if at > 0 {
      has_room = width + 3 + item_width <= columns
      runs.push(Run { text: if has_room { "   " } else { "\n" } })
      width = if has_room { width + 3 } else { 0 }
    }

    width += item_width
    runs.push(item)
  }

  tui.wrap(runs, columns)
}

fn checklist_item(progress: Progress, goal: Int) -> Run {
  title = progress.exercise.goals[goal].title
  if progress.counts(goal) { return Run { text: "[x] {title}", style: done_style } }
  if must_repeat(progress, goal) { return Run { text: "[!] {title}", style: hint_style } }
  Run { text: "[ ] {title}", style: Style { dim: not progress.is_permitted(goal) } }
}
