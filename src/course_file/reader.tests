const course = """
  program ./entry --title 'Practice copy'
  size 60x12
  patience 1m
  coach-key f12
  busy shows "Please wait"
  exercise move
    task Correct the street.
    task Then save.
    goal street
      title Street
      skill editing
      on shows "Household 7"
      when field "Street" is "Elm St"
      when field "Street" is "Elm Street"
      undone shows "Discarded"
      kept-after save
      hint Find the street.
      hint Type Elm St.
      mistake wrong household
        until save
        when shows "Household 8"
        hint That's number 8.
    goal save
      title Save
      skill saving
      after street
      when shows "Saved"
      hint Press F2.
  """

test "a course's settings are read" {
  setup = parse(course).setup
  expect setup.command == ["./entry", "--title", "Practice copy"]
  expect (setup.columns, setup.rows, setup.patience) == (60, 12, 60s)
  expect setup.coach_key == tui.Keystroke { key: :function(12) }
  expect setup.busy.is_given() and not setup.ready.is_given()
}

test "an exercise's goals and mistakes are read" {
  exercise = parse(course).exercises[0]
  expect exercise.task == "Correct the street. Then save."
  expect exercise.skills() == ["editing", "saving"]
  expect exercise.goals.map(goal => (goal.after, goal.kept_after)) == [([], 1), ([0], none)]
  expect exercise.goals[0].when.alternatives.size == 2
  expect exercise.goals[0].hints == ["Find the street.", "Type Elm St."]
  expect exercise.mistakes.map(mistake => (mistake.goal, mistake.until)) == [(0, 1)]
}

fn problem(right: Str, wrong: Str, text: Str = course) -> Text {
  _ = parse(text.replace(right, wrong)) catch e { return "{e.line}: {e.message}" }
  "none"
}

test "an author's slip is reported at its line" {
  expect problem("program", "# program") == "1: this course has no `program`"
  expect problem("copy'", "copy") == "1: a quotation mark isn't closed"
  expect problem("60x12", each("60", "0x12", "60x70000")) == "2: expected a size such as 80x24"
  expect problem("1m", "0s") == "3: the time has to be more than 0s"
  expect problem("f12", "any key") == "4: expected a key such as ctrl+g or f12"
  expect problem("task Then save.", "extra")
    == "1: every exercise is extra, so none would ever be set"
  expect problem("task Then save.", "extra no") == "8: `extra` stands alone on its line"
  expect problem("on shows", "# on shows")
    == "9: this goal reads a field, so it needs `on` to say on which screen"
  expect problem("until save", "until never") == "20: no goal is called never"
  expect problem("goal save", "goal street") == "23: another goal has this name"
  expect problem("hint Press F2.", "") == "23: this goal has no `hint`"
  expect problem(`"Saved"`, `"Saved`) == "27: a quotation mark isn't closed"
}

test "a coach key is refused just if a terminal can't send it" {
  expect problem("f12", each("ctrl+i", "ctrl+m", "ctrl+[", "ctrl+1", "ctrl+shift+g", "ctrl+enter"))
    == "4: a terminal can't tell this key from another"
  expect problem(
    "f12",
    each("ctrl+G", "ctrl+h", "ctrl+]", "ctrl+space", "alt+h", "shift+f3", "f13"),
  ) == "none"
}

test "goals can't depend on each other in a circle" {
  expect problem("after street", "after save") == "26: no goal above this one is called save"
  expect problem("kept-after save", "after save") == "16: no goal above this one is called save"
}

const with_forms = """
  program entry
  form household
    record "Household"
    fields "Street" 'City:'
    saved shows "Saved"
    saved shows "Stored"
    skill care
  form person
    record "Person"
    fields "Age"
    saved shows "Done"
    skill tact
  exercise move
    task Move them.
    changes person "Ann  Lee" "Age"
    changes household "7" "City:" "Street"
    goal save
      title Save
      skill saving
      when shows "Saved"
      hint Press F2.
  """

test "forms are read, and what an exercise changes in them" {
  exercise = parse(with_forms).exercises[0]
  expect exercise.forms.map(form => (form.record, form.fields, form.skill))
    == [("Household", ["Street", "City:"], "care"), ("Person", ["Age"], "tact")]
  expect exercise.forms[0].saved.alternatives.size == 2
  expect exercise.changes.map(change => (change.record.form, change.record.key, change.field))
    == [(1, "Ann Lee", 0), (0, "7", 1), (0, "7", 0)]
}

fn form_problem(right: Str, wrong: Str) -> Text { problem(right, wrong, with_forms) }

test "a bad form is refused at its line" {
  keyword = each("record", "fields", "saved", "skill")
  expect form_problem("  {keyword} ", "# ") == "2: this form has no `{keyword}`"
  expect form_problem(`"Household"`, each("", `"A" "B"`)) == "3: expected one label in quotes"
  expect form_problem(`"Household"`, "Household") == "3: expected text in quotes"
  expect form_problem("'City:'", "' Street'") == "4: the field Street is given twice"
  expect form_problem("form person", "form household") == "8: another form has this name"
  expect form_problem("changes person", "#") == "8: no `changes` line names this form"
  expect form_problem(`fields "Age"`, "fields") == "10: `fields` needs something after it"
}

test "a bad `changes` line is refused" {
  expect form_problem("changes person", "changes pet") == "15: no form is called pet"
  expect form_problem(`Lee" "Age"`, `Lee" "Street"`) == "15: person has no field Street"
  expect form_problem(`Lee" "Age"`, `Lee"`)
    == "15: expected a record and its fields, each in quotes"
  expect form_problem(`"7"`, `" "`) == "16: the text to look for is blank"
}

const with_pace = course.replace("task Then save.", "pace 1m30s")

test "an exercise with a pace practices speed, last unless a goal shares it" {
  expect parse(course).exercises[0].pace is none
  expect parse(with_pace).exercises[0].pace == 90s
  expect parse(with_pace).exercises[0].skills() == ["editing", "saving", "speed"]
  expect parse(with_pace.replace("editing", "speed")).exercises[0].skills() == ["speed", "saving"]
}

test "a pace that's bad, repeated or out of place is refused at its line" {
  expect problem("1m30s", each("0s", "-1s"), with_pace) == "8: the time has to be more than 0s"
  expect problem("1m30s", each("soon", "60", ""), with_pace) == "8: expected a time such as 30s"
  expect problem("1m30s", "1m\n  pace 1m", with_pace) == "9: `pace` is given twice"
  expect problem("pace", "  pace", with_pace) == "8: this is indented too far"
  expect problem("patience", "pace").starts_with("3: expected one of")
  expect problem("title Street", "pace 1m").starts_with("10: expected one of")
  expect problem("until save", "pace 1m").starts_with("20: expected one of")
  expect form_problem("skill care", "pace 1m").starts_with("7: expected one of")
}

test "a damaged course is read, or refused at one of its lines" (position: u16, byte: u8?) {
  text = each(course, with_forms, with_pace)
  var damaged = copy text.bytes
  at = Int(position) % damaged.size
  if byte is some(value) { damaged[at] = value } else { damaged.truncate(at) }
  _ = parse(damaged.utf8_lossy()) catch e {
    expect 1 <= e.line <= text.lines().size + 1
    return
  }
}
