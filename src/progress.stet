// Which of an exercise's goals count. This goes by the screens alone and never sees a key, so any
// route will do.
import ./condition { View }
import ./credit { Finding, Status, has_nothing_lost, is_in_order }
import ./lesson { Exercise }

// A program may draw a goal's `undone` text first and its keeper later. The goal is in doubt from
// then until the keeper comes or the program waits for a key, and goes on counting meanwhile.
pub type Progress {
  pub readonly exercise: Exercise,
  pub readonly statuses: List<Status>,
  pub readonly fallback: List<Status>,  // What the statuses become if no keeper comes.
  doubted: List<Size> = [],
  latest: List<Finding> = [],  // What the last look found.
}
  // No goal counts unless all those that it depends on do.
  claim is_in_order(@exercise, @statuses) and is_in_order(@exercise, @fallback)

pub fn Progress.new(take exercise: Exercise) -> Progress {
  claim result.exercise == exercise
  claim every status in result.statuses { status == :open }

  statuses = List.filled(exercise.goals.size, Status.open)
  Progress { statuses, fallback: statuses, exercise }
}

pub fn Progress.counts(self, goal: Int) -> Bool { @statuses[goal] == :reached }

pub fn Progress.is_permitted(self, goal: Int) -> Bool { credit.permits(@exercise, @statuses, goal) }

// A goal is due if the learner could work on it now.
pub fn Progress.is_due(self, goal: Int) -> Bool { not @counts(goal) and @is_permitted(goal) }

pub fn Progress.is_complete(self) -> Bool { @statuses.all(status => status == :reached) }

pub fn Progress.is_in_doubt(self) -> Bool { not @doubted.is_empty() }

pub fn Progress.is_keeper_due(self) -> Bool {
  any at in 0..@statuses.size {
    @counts(at) and @exercise.goals[at].kept_after is some(keeper) and @is_due(keeper)
  }
}

pub fn Progress.would_change(self, view: View) -> Bool {
  var trial = copy self
  trial.observe(view)
  trial.statuses != @statuses
}

// Stops waiting for keepers, so the `undone` text that was seen takes effect.
pub fn Progress.settle(edit self) {
  @statuses = @fallback
  @doubted.clear()
}

pub fn Progress.observe(edit self, view: View) {
  claim identical(@exercise, old @exercise)

  // Once the program waits for a key, nothing is in doubt, and nothing that's lost counts.
  claim if view.is_finished {
    not @is_in_doubt()
      and has_nothing_lost(
        @exercise,
        @exercise.goals.map(goal => Finding.of(goal, view)),
        @statuses,
      )
  }

  findings = @exercise.goals.map(goal => Finding.of(goal, view))

  // How often the coach looks depends on how fast the learner types, so a repeat is ignored.
  if findings != @latest { @take_in(findings) }
  if view.is_finished {
    @fallback = credit.judged(@exercise, @fallback, findings, is_finished: true)
  }

  if view.is_finished or not @is_in_doubt() { @settle() }
  @latest = findings
}

// Takes a screen into both outcomes. If a keeper has come, the fallback gets back what it kept.
fn Progress.take_in(edit self, findings: [Finding]) {
  // Text that put a goal in doubt is judged along with this screen, even if it's gone by now.
  var carried = copy findings
  for goal in @doubted { carried[goal].shows_undone = true }
  together = credit.judged(@exercise, @statuses, carried, is_finished: false)
  if @doubted.any(goal => @is_kept(goal, together)) { @fallback = together }
  @fallback = credit.judged(@exercise, @fallback, findings, is_finished: false)

  @statuses = credit.judged(@exercise, @statuses, carried, is_finished: false, awaits_keepers: true)
  @doubted.clear()
  for goal, finding in carried {
    if finding.shows_undone and @counts(goal) and not @is_kept(goal, together) {
      @doubted.push(goal)
    }
  }
}

fn Progress.is_kept(self, goal: Int, statuses: [Status]) -> Bool {
  keeper = @exercise.goals[goal].kept_after else return false
  statuses[goal] == :reached and statuses[keeper] == :reached
}
