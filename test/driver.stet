// Runs the built coach on a pseudo-terminal, and plays the learner. The scripts share this.
import error
import io
import tasks
import extra/tui
import /src/lesson { Setup }
import /src/practice { Practice }

pub const coach_key = "\u{7}"

pub type Coach { process: Practice, pane: tui.Pane, has_ended: Bool = false }

// The learner's record is the file that `learner` names.
pub fn Coach.teach(course: Str, options: [Text] = [], learner: Str = "record") -> Coach {
  program = Env.get("PROGRAM") else fail error.other("PROGRAM isn't set")
  var setup = Setup { command: ["{program}", "teach", course, learner] }
  for option in options { setup.command.push(option) }
  Coach { process: Practice.start(setup, "."), pane: tui.Pane.new(setup.columns, setup.rows, 0) }
}

pub fn Coach.text(self) -> Text { @pane.frame(0).text() }

pub fn Coach.press(edit self, keys: Str) { @process.send(keys) }

pub fn Coach.wait_for(edit self, expected: Str) {
  deadline = Clock.monotonic() + 30s
  while not @text().contains(expected) {
    @check(Clock.monotonic() < deadline and not @has_ended, "expected to see {expected}")
    @read()
  }
}

// Presses nothing for this long.
pub fn Coach.idle(edit self, time: Duration) {
  end = Clock.monotonic() + time
  while Clock.monotonic() < end { @read() }
}

pub fn Coach.quit(edit self) {
  @press("{coach_key}q")
  @wait_for("finished;")
  while not @has_ended { @read() }
  @check(@process.ending() == "The program has ended.", "expected exit code 0")
}

pub fn Coach.check(self, holds: Bool, expectation: Str) {
  if holds { return }
  io.print_error(@text())
  fail error.other("{expectation}")
}

fn Coach.read(edit self) {
  @process.send("")
  match tasks.limit_waits(20ms, () => @process.wait_for_output()) {
    :bytes(bytes) => _ = @pane.push(bytes)
    :nothing => {}
    :closed => @has_ended = true
  }
}
