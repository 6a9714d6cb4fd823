// Which of an exercise's goals count. This goes by the screens alone and never sees a key, so any
// route will do.
import ./condition { View }
import ./credit { Finding, Status, all_reached }
import ./lesson { Exercise }

pub type Progress { pub readonly exercise: Exercise, pub readonly statuses: List<Status> }
  claim @statuses.size == @exercise.goals.size

  // No goal counts unless all those that it depends on do.
  claim every at in 0..@statuses.size {
    if @statuses[at] == :reached { all_reached(@statuses, @exercise.goals[at].after) }
  }

pub fn Progress.new(take exercise: Exercise) -> Progress {
  claim result.exercise == exercise
  claim every status in result.statuses { status == :open }

  Progress { statuses: List.filled(exercise.goals.size, Status.open), exercise }
}

pub fn Progress.counts(self, goal: Int) -> Bool { @statuses[goal] == :reached }

pub fn Progress.is_permitted(self, goal: Int) -> Bool {
  @exercise.goals[goal].after.all(earlier => @counts(earlier))
}

// A goal is due if the learner could work on it now.
pub fn Progress.is_due(self, goal: Int) -> Bool { not @counts(goal) and @is_permitted(goal) }

pub fn Progress.is_complete(self) -> Bool { @statuses.all(status => status == :reached) }

pub fn Progress.observe(edit self, view: View) {
  findings = @exercise.goals.map(goal => Finding.of(goal, view))
  @statuses = credit.judged(@exercise, @statuses, findings, view.is_finished)
}
