// Runs the built coach on a pseudo-terminal, and plays the learner. The scripts share this.
import error
import exec
import io
import tasks
import unix
import extra/tui
import /src/lesson { Setup }
import /src/practice { Practice }
import /src/record { Ending, Visit }
import ./keys { coach_key }

// A course's folder also has its one learner's record, so cases in different folders can run side
// by side. This starts that record afresh.
pub fn write_course(folder: Str, course: [u8], entry: [u8]) {
  io.make_folders("./{folder}/practice")
  io.remove("./{folder}/record")
  io.save("./{folder}/course.txt", course)
  io.save("./{folder}/practice/entry.py", entry)
}

pub type Coach {
  folder: Text,
  process: Practice,
  pane: tui.Pane,
  output: List<u8> = [],
  has_ended: Bool = false,
}

pub fn Coach.teach(folder: Str, exercise: Str? = none) -> Coach {
  var arguments: List<Text> = ["{folder}/record"]
  if exercise is some(name) { arguments.append(["--exercise", "{name}"]) }
  Coach.start("teach", folder, arguments)
}

// Starts any of the coach's commands on the course in this folder.
pub fn Coach.start(command: Str, folder: Str, arguments: [Text] = []) -> Coach {
  program = Env.get("PROGRAM") else fail error.other("PROGRAM isn't set")
  var setup = Setup { command: ["{program}", command, folder] }
  for argument in arguments { setup.command.push(argument) }
  pane = tui.Pane.new(setup.columns, setup.rows, 0)
  Coach { folder, process: Practice.start(setup, "."), pane }
}

pub fn Coach.visits(self) -> List<Visit> { record.load("./{@folder}/record").visits }

pub fn Coach.text(self) -> Text { @pane.frame(0).text() }

pub fn Coach.press(edit self, keys: Str) { @process.send(keys) }

pub fn Coach.set_width(edit self, columns: tui.Dimension) {
  terminal = "/proc/{@process.pid()}/fd/0"
  _ = exec.output("stty -F {exec.any_argument(terminal)} cols {columns}", timeout: 10s)
  @pane.resize(columns, @pane.frame(0).rows)
}

pub fn Coach.signal(self, kind: unix.SignalKind) {
  @check(unix.ProcessControl.signal(@process.pid(), kind) == :done, "couldn't signal the coach")
}

// Whether the coach has last sent its terminal Esc =, and not Esc >.
pub fn Coach.has_keypad_codes(self) -> Bool {
  @output.split('\u{1b}').list().last_where(rest => rest.get(0) is some('=' | '>'))?.get(0) == '='
}

// Presses these keys on the keypad. Enter is a return.
pub fn Coach.press_on_keypad(edit self, keys: Str) {
  if not @has_keypad_codes() { return @press(keys) }
  for key in keys.bytes { @press("\u{1b}O{Char(key + 64)}") }
}

pub fn Coach.wait_for(edit self, expected: Str) {
  deadline = Clock.monotonic() + 30s
  while not @text().contains(expected) {
    @check(Clock.monotonic() < deadline and not @has_ended, "expected to see {expected}")
    @read()
  }
}

// Presses the keys, and waits for each text in turn. A hint never shows beside "Well done".
pub fn Coach.sees(edit self, keys: Str, expected: [Str], last_row: Str? = none) {
  @press(keys)
  for text in expected { @wait_for(text) }
  if expected.any(text => text.starts_with("Hint:")) {
    @check(not @text().contains("Well done!"), "expected no praise")
  }

  if last_row is some(row) {
    @wait_for(row)
    @check_last_row(row)
  }
}

// Presses nothing for this long.
pub fn Coach.idle(edit self, time: Duration) {
  end = Clock.monotonic() + time
  while Clock.monotonic() < end { @read() }
}

pub fn Coach.quit(edit self) {
  @press("{coach_key}q")
  @wait_for("finished;")
  @wait_for_end()
}

// `ending` is in the words that the coach has for its own program's end.
pub fn Coach.wait_for_end(edit self, ending: Str = "The program has ended.") {
  deadline = Clock.monotonic() + 30s
  while not @has_ended {
    @check(Clock.monotonic() < deadline, "expected the coach to end")
    @read()
  }

  @check(@process.ending() == ending, "expected the coach to end as in: {ending}")
}

// Quits, and expects this summary of the learner's record.
pub fn Coach.quit_with(edit self, summary: Str) {
  @quit()
  @wait_for(summary)
}

pub fn Coach.check_last_row(self, row: Str) {
  @check(@text().trim_end().ends_with(row), "expected the last row to be {row}")
}

// `help` has every skill that the visit notes, as in "finding 0, editing 2".
pub fn Coach.check_visit(self, at: Int, ending: Ending, help: Str) {
  visit = @visits()[at]
  noted = visit.skills.map(used => "{used.skill} {used.help}").join(", ")
  @check(
    visit.ending == ending and noted == help,
    "expected it to be {ending} with {help}, and not {visit.ending} with {noted}",
  )
}

pub fn Coach.check(self, holds: Bool, expectation: Str) {
  if holds { return }
  io.print_error(@text())
  fail error.other("{@folder}: {expectation}")
}

fn Coach.read(edit self) {
  @process.send("")
  match tasks.limit_waits(20ms, () => @process.wait_for_output()) {
    :bytes(bytes) => {
      _ = @pane.push(bytes)
      @output.extend(bytes)
    }
    :nothing => {}
    :closed => @has_ended = true
  }
}
