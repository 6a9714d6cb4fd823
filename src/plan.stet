// Chooses a learner's next exercise.
import ./lesson { Exercise }
import ./record { Record, latest_help }

// How a learner stands with one exercise. `need` is the help that its skills last needed.
data Standing { is_owed: Bool, need: Int, tries: Int }

fn Standing.of(exercise: Exercise, record: Record) -> Standing {
  claim result.need == need_for(exercise, record) and result.tries == tries_at(exercise, record)
  claim is_worth_doing(result) == is_wanted(exercise, record)

  Standing {
    is_owed: not exercise.is_extra and not record.has_finished(exercise.name),
    need: exercise.skills().sum(skill => record.need(skill)),
    tries: record.tries(exercise.name),
  }
}

// Returns the exercise's position, or none when the course is complete.
pub fn next_exercise(exercises: [Exercise], record: Record) -> Size? {
  // The course doesn't end while a skill needs practice, and nothing is set without a reason.
  claim if result is none {
    every exercise in exercises { not is_wanted(exercise, record) }
  }

  claim if result is some(chosen) {
    chosen < exercises.size and is_wanted(exercises[chosen], record)
  }

  claim if result is some(chosen) {
    every other in exercises {
      if is_wanted(other, record) { not is_more_urgent(other, exercises[chosen], record) }
    }
  }

  choose(exercises.map(exercise => Standing.of(exercise, record)))
}

// Fewer tries come before greater need, so that one hard skill can't hold up the rest of a course.
fn choose(standings: [Standing]) -> Size? {
  claim (result is none) == every standing in standings { not is_worth_doing(standing) }
  claim if result is some(chosen) {
    chosen < standings.size and is_worth_doing(standings[chosen])
  }

  claim if result is some(chosen) {
    every other in standings {
      if is_worth_doing(other) {
        standings[chosen].tries <= other.tries
          and (standings[chosen].tries < other.tries or standings[chosen].need >= other.need)
      }
    }
  }

  var best: Size? = none
  for at, standing in standings {
    if not standing.is_owed and standing.need <= 0 { continue }
    if best is some(leader) and not comes_before(standing, standings[leader]) { continue }
    best = at
  }

  best
}

spec fn is_worth_doing(standing: Standing) -> Bool { standing.is_owed or standing.need > 0 }

fn comes_before(a: Standing, b: Standing) -> Bool {
  if a.tries == b.tries { a.need > b.need } else { a.tries < b.tries }
}

// One line for the learner or their supervisor.
pub fn summary(exercises: [Exercise], record: Record) -> Text {
  required = exercises.filter(exercise => not exercise.is_extra)
  finished = required.count(exercise => record.has_finished(exercise.name))
  skills = Set.of(exercises.flat_map(exercise => exercise.skills())).keys()
  weak = skills.filter(skill => record.need(skill) > 0)
  var line =
    "{finished.with_commas()} of {required.size.with_noun("exercise", "exercises")} finished"
  if not weak.is_empty() { line.add("; needs practice in {weak.join(", ")}") }
  line.add(match next_exercise(exercises, record) {
    some(at) => "; next is {exercises[at].name}"
    none => "; the course is complete"
  })

  line
}

// It's required and has never been finished, or one of its skills needed help when last used.
spec fn is_wanted(exercise: Exercise, record: Record) -> Bool {
  is_done = any visit in record.visits {
    visit.exercise == exercise.name and visit.ending == :finished
  }

  not (exercise.is_extra or is_done)
    or any goal in exercise.goals { latest_help(record.visits, goal.skill) > 0 }
    or any change in exercise.changes {
      latest_help(record.visits, exercise.forms[change.record.form].skill) > 0
    }
    or (exercise.pace is not none and latest_help(record.visits, "speed") > 0)
}

spec fn is_more_urgent(a: Exercise, b: Exercise, record: Record) -> Bool {
  tries_at(a, record) < tries_at(b, record)
    or (tries_at(a, record) == tries_at(b, record) and need_for(a, record) > need_for(b, record))
}

spec fn tries_at(exercise: Exercise, record: Record) -> Int {
  record.visits.count(
    visit => visit.exercise == exercise.name and visit.ending is :finished | :skipped
  )
}

spec fn need_for(exercise: Exercise, record: Record) -> Int {
  exercise.skills().sum(skill => latest_help(record.visits, skill))
}
