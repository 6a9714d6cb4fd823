// Reads a course.txt. README.md describes the format.
import shlex
import time
import extra/tui
import /src/condition { Clause, Condition }
import /src/lesson {
  Command, Course, Exercise, FieldId, Form, Forms, Goal, Hints, Mistake, RecordId, Setup,
}
import /src/screen { single_spaced }
import /src/window
import ./conditions
import ./outline { Entry }

pub fn parse(text: Str) -> Course {
  file = outline.parse(text)
  file.allow(["program", "size", "patience", "coach-key", "busy", "ready"], ["form", "exercise"])
  setup = read_setup(file)
  form_entries = file.all("form")
  form_names = names(form_entries)
  var forms: Forms = []
  for entry in form_entries { forms.push(Frozen.of(read_form(entry))) }
  entries = file.at_least_one("exercise")
  _ = names(entries)
  var exercises = List<Exercise>()
  for entry in entries { exercises.push(read_exercise(entry, forms, form_names)) }
  if exercises.all(exercise => exercise.is_extra) {
    fail file.problem("every exercise is extra, so none would ever be set")
  }

  // No exercise would practice its skill, so a learner who needed help could never clear it.
  for at, entry in form_entries {
    if not exercises.any(exercise => exercise.changes.any(change => change.record.form == at)) {
      fail entry.problem("no `changes` line names this form")
    }
  }

  Course { setup, exercises }
}

fn read_setup(file: Entry) -> Setup {
  program = file.one("program")
  words = shlex.split(program.text) else fail program.problem("a quotation mark isn't closed")
  var setup = Setup {
    command: Command.of(words) else fail program.problem("expected a command"),
    busy: read_condition(file.all("busy")),
    ready: read_condition(file.all("ready")),
  }

  if file.optional("size") is some(size) {
    (columns, rows) = parse_size(size.text) else fail size.problem("expected a size such as 80x24")
    setup.columns = columns
    setup.rows = rows
  }

  if optional_time(file, "patience") is some(patience) { setup.patience = patience }
  if file.optional("coach-key") is some(key) {
    setup.coach_key =
      tui.Keystroke.read(key.text) else fail key.problem("expected a key such as ctrl+g or f12")
    if not window.can_be_typed(setup.coach_key) {
      fail key.problem("a terminal can't tell this key from another")
    }
  }

  setup
}

fn optional_time(parent: Entry, keyword: Str) -> Duration? {
  entry = try parent.optional(keyword)
  length = time.parse_duration(entry.text) else fail entry.problem("expected a time such as 30s")
  if length <= 0s { fail entry.problem("the time has to be more than 0s") }
  length
}

fn parse_size(text: Str) -> (tui.Dimension, tui.Dimension)? {
  (columns, rows) = text.cut('x')
  (try tui.Dimension.of(try columns.to_int()), try tui.Dimension.of(try (try rows).to_int()))
}

fn read_form(entry: Entry) -> Form {
  entry.allow(["record", "fields", "saved", "skill"])
  (record, fields) = (entry.one("record"), entry.one("fields"))
  [label] = phrases(record, record.text) else fail record.problem("expected one label in quotes")
  labels = phrases(fields, fields.required_text())
  for at, field in labels {
    if labels[..at].has(field) { fail fields.problem("the field {field} is given twice") }
  }

  Form {
    record: label,
    fields: labels,
    saved: read_condition(entry.at_least_one("saved")),
    skill: entry.one("skill").required_text(),
  }
}

fn read_changes(entry: Entry, forms: Forms, form_names: [Text]) -> List<FieldId> {
  text = entry.required_text()
  name = text.words().first() else panic("the text isn't blank")
  form = form_names.find_where(other => other == name)
    else fail entry.problem("no form is called {name}")
  quoted = phrases(entry, text[name.size..])
  if quoted.size < 2 {
    fail entry.problem("expected a record and its fields, each in quotes")
  }

  record = RecordId { form, key: single_spaced(quoted[0]) }
  var changes = List<FieldId>()
  for label in quoted[1..] {
    field = forms[form].fields.find(label) else fail entry.problem("{name} has no field {label}")
    changes.push(FieldId { record, field })
  }

  changes
}

fn phrases(entry: Entry, text: Str) -> List<Text> {
  conditions.parse_phrases(text) catch bad { fail entry.problem(bad.message) }
}

fn read_exercise(entry: Entry, forms: Forms, form_names: [Text]) -> Exercise {
  entry.allow(["task", "extra", "changes", "pace"], ["goal"])
  goal_entries = entry.at_least_one("goal")
  goal_names = names(goal_entries)
  var goals = List<Goal>(), mistakes = List<Mistake>()
  for at, goal in goal_entries {
    goals.push(read_goal(goal, goal_names, at))
    for mistake in goal.all("mistake") { mistakes.push(read_mistake(mistake, goal_names, at)) }
  }

  extra = entry.optional("extra")
  if extra is some(line) and not line.text.is_empty() {
    fail line.problem("`extra` stands alone on its line")
  }

  var changes = List<FieldId>()
  for line in entry.all("changes") { changes.append(read_changes(line, forms, form_names)) }
  Exercise {
    name: entry.text,
    task: texts(entry, "task").join(" "),
    goals,
    mistakes,
    is_extra: extra is not none,
    forms,
    changes,
    pace: optional_time(entry, "pace"),
  }
}

fn read_goal(entry: Entry, goal_names: [Text], at: Size) -> Goal {
  entry.allow(
    ["title", "skill", "after", "on", "when", "undone", "kept-after", "hint"],
    ["mistake"],
  )
  var goal = Goal {
    title: entry.one("title").required_text(),
    skill: entry.one("skill").required_text(),
    hints: texts(entry, "hint"),
    when: read_condition(entry.at_least_one("when")),
    on: read_condition(entry.all("on")),
    undone: read_condition(entry.all("undone")),
    kept_after: optional_goal(entry, "kept-after", goal_names),
  }

  // Without `on`, the same field of any other record would do.
  if goal.when.reads_a_field() and not goal.on.is_given() {
    fail entry.problem("this goal reads a field, so it needs `on` to say on which screen")
  }

  for after in entry.all("after") {
    names_given = after.required_text()
    for name in names_given.words() {
      earlier = goal_names[..at].find_where(other => other == name)
        else fail after.problem("no goal above this one is called {name}")
      goal.after.push(earlier)
    }
  }

  goal
}

fn read_mistake(entry: Entry, goal_names: [Text], goal: Size) -> Mistake {
  entry.allow(["when", "until", "hint"])
  Mistake {
    goal,
    until: optional_goal(entry, "until", goal_names) else goal,
    when: read_condition(entry.at_least_one("when")),
    hints: texts(entry, "hint"),
  }
}

fn optional_goal(parent: Entry, keyword: Str, goal_names: [Text]) -> Size? {
  entry = try parent.optional(keyword)
  goal_names.find(entry.required_text()) else fail entry.problem("no goal is called {entry.text}")
}

// Each line is an alternative.
fn read_condition(entries: [Entry]) -> Condition {
  var alternatives = List<List<Clause>>()
  for entry in entries {
    alternatives.push(conditions.parse(entry.text) catch bad { fail entry.problem(bad.message) })
  }

  Condition { alternatives }
}

fn texts(parent: Entry, keyword: Str) -> Hints {
  var found = List<Text>()
  for entry in parent.at_least_one(keyword) { found.push(entry.required_text()) }
  found
}

// Returns the sections' names, which have to be single words that differ.
fn names(entries: [Entry]) -> List<Text> {
  var found = Set<Text>()
  for entry in entries {
    if entry.text.words().count() != 1 { fail entry.problem("expected a name of one word") }
    if found.has(entry.text) { fail entry.problem("another {entry.keyword} has this name") }
    found.add(entry.text)
  }

  found.keys()
}
