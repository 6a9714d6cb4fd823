import ./condition { Condition }
import ./examples { care_exercise }
import ./lesson { Goal }
import ./record { Ending, SkillResult, Visit }

fn practicing(name: Str, skill: Str, is_extra: Bool = false) -> Exercise {
  goal = Goal { title: name, skill, hints: ["Try."], when: Condition {} }
  Exercise { name, task: name, goals: [goal], is_extra }
}

fn course() -> List<Exercise> {
  [
    practicing("find", "finding"),
    practicing("edit", "editing"),
    practicing("find-more", "finding"),
    practicing("edit-drill", "editing", is_extra: true),
  ]
}

// Returns the exercises that are set for a learner, who does the nth as `outcomes[n]` says, and any
// after those unaided.
fn route(outcomes: [(Ending, u32)]) -> List<Text> {
  exercises = course()
  var record = Record { visits: [] }
  while next_exercise(exercises, record) is some(at) {
    expect record.visits.size < outcomes.size + exercises.size
    (ending, help) = outcomes.get(record.visits.size) else (:finished, 0)
    skills = [SkillResult { skill: exercises[at].goals[0].skill, help }]
    record.visits.push(Visit { exercise: exercises[at].name, ending, skills })
  }

  record.visits.map(visit => visit.exercise)
}

expect route([]) == ["find", "edit", "find-more"]

test "a skill that needed help is practiced next" {
  expect route([(:finished, 1)]) == ["find", "find-more", "edit"]
  expect route([(:finished, 0), (:finished, 2)]) == ["find", "edit", "edit-drill", "find-more"]
}

test "a hard skill doesn't hold up the course, and comes back until it's done unaided" {
  expect route([(:finished, 1), (:finished, 1)]) == ["find", "find-more", "edit", "find"]
}

test "an exercise that was skipped comes back later, and one that was left comes back at once" {
  expect route([(:skipped, 1)]) == ["find", "find-more", "edit", "find"]
  expect route([(:left, 0)]) == ["find", "find", "edit", "find-more"]
}

test "whatever went before, working unaided ends the course" (outcomes: List<(Ending, u32)>) {
  names = route(outcomes)
  expect names.has(each("find", "edit", "find-more"))
}

test "the summary names the weak skills" {
  skills = [SkillResult { skill: "editing", help: 1 }]
  record = Record { visits: [Visit { exercise: "edit", ending: :finished, skills }] }
  expect summary(course(), record)
    == "1 of 3 exercises finished; needs practice in editing; next is edit-drill"
}

test "a form's skill is practiced by an exercise that changes it, and by no other" {
  changing = Exercise { ..care_exercise(), name: "changing", is_extra: true }
  exercises = [Exercise { ..care_exercise(), changes: [] }, changing]
  skills = [SkillResult { skill: "care", help: 1 }]
  record = Record { visits: [Visit { exercise: "move", ending: :finished, skills }] }
  expect summary(exercises, record)
    == "1 of 1 exercise finished; needs practice in care; next is changing"
}

test "speed is practiced by an exercise with a pace, and by no other" {
  paced = Exercise { ..practicing("paced", "finding", is_extra: true), pace: 60s }
  skills = [SkillResult { skill: "speed", help: 1 }]
  record = Record { visits: [Visit { exercise: "find", ending: :finished, skills }] }
  expect summary([practicing("find", "finding"), paced], record)
    == "1 of 1 exercise finished; needs practice in speed; next is paced"
}
