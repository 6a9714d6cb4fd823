// Chooses a learner's next exercise.
import ./lesson { Exercise }
import ./record { Record }

// How a learner stands with one exercise. `need` is the help that its skills last needed.
data Standing { is_owed: Bool, need: Int, tries: Int }

fn Standing.of(exercise: Exercise, record: Record) -> Standing {
  Standing {
    is_owed: not exercise.is_extra and not record.has_finished(exercise.name),
    need: exercise.skills().sum(skill => record.need(skill)),
    tries: record.tries(exercise.name),
  }
}

// Returns the exercise's position, or none when the course is complete.
pub fn next_exercise(exercises: [Exercise], record: Record) -> Size? {
  choose(exercises.map(exercise => Standing.of(exercise, record)))
}

// Fewer tries come before greater need, so that one hard skill can't hold up the rest of a course.
fn choose(standings: [Standing]) -> Size? {
  claim (result is none) == every standing in standings { not is_worth_doing(standing) }
  claim if result is some(chosen) {
    chosen < standings.size and is_worth_doing(standings[chosen])
  }

  claim if result is some(chosen) {
    every other in standings {
      if is_worth_doing(other) {
        standings[chosen].tries <= other.tries
          and (standings[chosen].tries < other.tries or standings[chosen].need >= other.need)
      }
    }
  }

  var best: Size? = none
  for at, standing in standings {
    if not standing.is_owed and standing.need <= 0 { continue }
    if best is some(leader) and not comes_before(standing, standings[leader]) { continue }
    best = at
  }

  best
}

spec fn is_worth_doing(standing: Standing) -> Bool { standing.is_owed or standing.need > 0 }

fn comes_before(a: Standing, b: Standing) -> Bool {
  if a.tries == b.tries { a.need > b.need } else { a.tries < b.tries }
}

// One line for the learner or their supervisor.
pub fn summary(exercises: [Exercise], record: Record) -> Text {
  required = exercises.filter(exercise => not exercise.is_extra)
  finished = required.count(exercise => record.has_finished(exercise.name))
  skills = Set.of(exercises.flat_map(exercise => exercise.skills())).keys()
  weak = skills.filter(skill => record.need(skill) > 0)
  var line =
    "{finished.with_commas()} of {required.size.with_noun("exercise", "exercises")} finished"
  if not weak.is_empty() { line.add("; needs practice in {weak.join(", ")}") }
  line.add(match next_exercise(exercises, record) {
    some(at) => "; next is {exercises[at].name}"
    none => "; the course is complete"
  })

  line
}
