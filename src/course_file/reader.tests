const course = """
  program ./entry --title 'Practice copy'
  size 60x12
  patience 1m
  coach-key f12
  busy shows "Please wait"
  exercise move
    task Correct the street.
    task Then save.
    goal street
      title Street
      skill editing
      on shows "Household 7"
      when field "Street" is "Elm St"
      when field "Street" is "Elm Street"
      undone shows "Discarded"
      kept-after save
      hint Find the street.
      hint Type Elm St.
      mistake wrong household
        until save
        when shows "Household 8"
        hint That's number 8.
    goal save
      title Save
      skill saving
      after street
      when shows "Saved"
      hint Press F2.
  """

test "a course's settings are read" {
  setup = parse(course).setup
  expect setup.command == ["./entry", "--title", "Practice copy"]
  expect (setup.columns, setup.rows, setup.patience) == (60, 12, 60s)
  expect setup.coach_key == tui.Keystroke { key: :function(12) }
  expect setup.busy.is_given() and not setup.ready.is_given()
}

test "an exercise's goals and mistakes are read" {
  exercise = parse(course).exercises[0]
  expect exercise.task == "Correct the street. Then save."
  expect exercise.skills() == ["editing", "saving"]
  expect exercise.goals.map(goal => (goal.after, goal.kept_after)) == [([], 1), ([0], none)]
  expect exercise.goals[0].when.alternatives.size == 2
  expect exercise.goals[0].hints == ["Find the street.", "Type Elm St."]
  expect exercise.mistakes.map(mistake => (mistake.goal, mistake.until)) == [(0, 1)]
}

fn problem(right: Str, wrong: Str) -> Text {
  _ = parse(course.replace(right, wrong)) catch e { return "{e.line}: {e.message}" }
  "none"
}

test "an author's slip is reported at its line" {
  expect problem("program", "# program") == "1: this course has no `program`"
  expect problem("copy'", "copy") == "1: a quotation mark isn't closed"
  expect problem("60x12", each("60", "0x12", "60x70000")) == "2: expected a size such as 80x24"
  expect problem("1m", "0s") == "3: the time has to be more than 0s"
  expect problem("f12", "any key") == "4: expected a key such as ctrl+g or f12"
  expect problem("task Then save.", "extra")
    == "1: every exercise is extra, so none would ever be set"
  expect problem("task Then save.", "extra no") == "8: `extra` stands alone on its line"
  expect problem("on shows", "# on shows")
    == "9: this goal reads a field, so it needs `on` to say on which screen"
  expect problem("until save", "until never") == "20: no goal is called never"
  expect problem("goal save", "goal street") == "23: another goal has this name"
  expect problem("hint Press F2.", "") == "23: this goal has no `hint`"
  expect problem(`"Saved"`, `"Saved`) == "27: a quotation mark isn't closed"
}

test "a coach key is refused just if a terminal can't send it" {
  expect problem("f12", each("ctrl+i", "ctrl+m", "ctrl+[", "ctrl+1", "ctrl+shift+g", "ctrl+enter"))
    == "4: a terminal can't tell this key from another"
  expect problem(
    "f12",
    each("ctrl+G", "ctrl+h", "ctrl+]", "ctrl+space", "alt+h", "shift+f3", "f13"),
  ) == "none"
}

test "goals can't depend on each other in a circle" {
  expect problem("after street", "after save") == "26: no goal above this one is called save"
  expect problem("kept-after save", "after save") == "16: no goal above this one is called save"
}

test "a damaged course is read, or refused at one of its lines" (position: u16, byte: u8?) {
  var damaged = copy course.bytes
  at = Int(position) % damaged.size
  if byte is some(value) { damaged[at] = value } else { damaged.truncate(at) }
  _ = parse(damaged.utf8_lossy()) catch e {
    expect 1 <= e.line <= 29
    return
  }
}
