// What a course teaches: its exercises, their goals, and the mistakes that are common on the way.
import extra/tui
import ./condition { Condition }

// These go from the most general to the most specific.
pub type Hints = List<Text> where it.size > 0

// Goals refer to each other by their positions in their exercise.
pub data Goal {
  title: Text,
  skill: Text,
  hints: Hints,
  when: Condition,
  after: List<Size> = [],
  on: Condition = Condition {},  // The screen where the goal can be seen to be right or wrong.
  undone: Condition = Condition {},
  kept_after: Size? = none,  // While this goal counts, `undone` doesn't apply.
}

// A mistake is watched for from when `goal` is permitted, for as long as `until` doesn't count.
pub data Mistake { goal: Size, until: Size, when: Condition, hints: Hints }

// One of the program's forms. `record` and `fields` are labels on its screen.
pub data Form { record: Text, fields: List<Text>, saved: Condition, skill: Text }

// Every exercise has these, so they're shared.
pub type Forms = List<Frozen<Form>>

// One record in the program's data. `form` is a position among the course's forms.
pub data RecordId { form: Size, key: Text }

// `field` is a position among the fields of that record's form.
pub data FieldId { record: RecordId, field: Size }

// The skill that an exercise's pace stands for. A goal or a form may use this name too.
pub const pace_skill = "speed"

// A goal can only come after earlier ones, so there's always an order in which to reach them all.
pub data Exercise {
  name: Text,
  task: Text,
  goals: List<Goal>,
  mistakes: List<Mistake> = [],
  is_extra: Bool = false,       // It's only set for learners who need one of its skills.
  forms: Forms = [],            // All of the course's, since any of them may be damaged.
  changes: List<FieldId> = [],  // What the task is meant to alter.
  pace: Duration? = none,       // How much of the learner's own time it should take.
}
  where every at in 0..goals.size {
    every earlier in goals[at].after { earlier < at }
  },
    every goal in goals {
      if goal.kept_after is some(keeper) { keeper < goals.size }
    },
    every mistake in mistakes { mistake.goal < goals.size and mistake.until < goals.size },
    every change in changes { change.record.form < forms.size }

// The skills that it practices: its goals', then those of the forms that it changes, then its
// pace's.
pub fn Exercise.skills(self) -> List<Text> {
  claim every goal in @goals { result.has(goal.skill) }
  claim every change in @changes { result.has(@forms[change.record.form].skill) }
  claim if @pace is not none { result.has("speed") }
  claim every skill in result {
    @has_goal_with(skill) or @changes_form_with(skill) or @has_pace_with(skill)
  }

  of_forms = @changes.map(change => @forms[change.record.form].skill)
  of_pace: List<Text> = if @pace is none { [] } else { [pace_skill] }
  Set.of(@goals.map(goal => goal.skill) + of_forms + of_pace).keys()
}

pub spec fn Exercise.has_goal_with(self, skill: Str) -> Bool {
  any goal in @goals { goal.skill == skill }
}

pub spec fn Exercise.changes_form_with(self, skill: Str) -> Bool {
  any change in @changes { @forms[change.record.form].skill == skill }
}

pub spec fn Exercise.has_pace_with(self, skill: Str) -> Bool {
  @pace is not none and skill == "speed"
}

pub type Command = List<Text> where it.size > 0

// How to run the entry program, and how to coach beside it.
pub data Setup {
  command: Command,
  columns: tui.Dimension = 80,
  rows: tui.Dimension = 24,
  patience: Duration = 30s,
  coach_key: tui.Keystroke = tui.Keystroke { key: :char('g'), mods: :ctrl },
  busy: Condition = Condition {},
  ready: Condition = Condition {},
}

pub data Course { setup: Setup, exercises: List<Exercise> }
