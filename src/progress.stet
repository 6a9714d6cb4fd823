// Which of an exercise's goals count. This goes by the screens alone and never sees a key, so any
// route will do.
import ./condition { View }
import ./credit {
  Finding, Status, all_count, has_keeper, owes_nothing, has_left, has_nothing_lost,
  has_text_against, is_deserved, is_in_order, marks_early,
}
import ./lesson { Exercise }

// A program may draw a goal's `undone` text first and its keeper later. The goal is in doubt from
// then until the keeper comes or the program waits for a key, and goes on counting meanwhile.
pub type Progress {
  pub readonly exercise: Exercise,
  pub readonly statuses: List<Status>,
  pub readonly fallback: List<Status>,  // What the statuses become if no keeper comes.
  doubted: List<Size> = [],
  latest: List<Finding> = [],  // What the last look found.
}
  // No goal counts unless all those that it depends on do.
  claim is_in_order(@exercise, @statuses) and is_in_order(@exercise, @fallback)
  claim every goal in @doubted { goal < @statuses.size }
  claim if @doubted.is_empty() { @statuses == @fallback }

  // The latest screen has had its full effect, so it's safe to ignore a repeat of it.
  claim owes_nothing(@exercise, @latest, @fallback)
  claim @latest.is_empty() or has_nothing_lost(@exercise, @latest, @fallback)

pub fn Progress.new(take exercise: Exercise) -> Progress {
  claim result.exercise == exercise
  claim every status in result.statuses { status == :open }

  statuses = List.filled(exercise.goals.size, Status.open)
  Progress { statuses, fallback: statuses, exercise }
}

pub fn Progress.counts(self, goal: Int) -> Bool { @statuses[goal] == :reached }

pub fn Progress.is_permitted(self, goal: Int) -> Bool { credit.permits(@exercise, @statuses, goal) }

// A goal is due if the learner could work on it now.
pub fn Progress.is_due(self, goal: Int) -> Bool { not @counts(goal) and @is_permitted(goal) }

pub fn Progress.is_complete(self) -> Bool { @statuses.all(status => status == :reached) }

pub fn Progress.is_in_doubt(self) -> Bool { not @doubted.is_empty() }

pub fn Progress.is_keeper_due(self) -> Bool {
  any at in 0..@statuses.size {
    @counts(at) and @exercise.goals[at].kept_after is some(keeper) and @is_due(keeper)
  }
}

pub spec fn Progress.after(self, view: View) -> Progress {
  var next = copy self
  next.observe(view)
  next
}

// Stops waiting for keepers, so the `undone` text that was seen takes effect.
pub fn Progress.settle(edit self) {
  claim identical(@exercise, old @exercise)
  claim @statuses == old @fallback and @fallback == old @fallback and not @is_in_doubt()

  @statuses = @fallback
  @doubted.clear()
}

pub fn Progress.observe(edit self, view: View) {
  claim identical(@exercise, old @exercise)

  spec found = (old @exercise).goals.map(goal => Finding.of(goal, view))
  claim @latest == found

  // Goals that were reached in a permitted order count, whether that was now or earlier.
  claim (old self).is_paid_by(found, not view.is_finished, @statuses)

  // No goal counts without having been seen, and only a keeper can bring back what's in doubt.
  claim @gains_only_what_shows(old self, found)

  // A goal that shows too soon can't count until it has left the screen.
  claim if view.is_finished { marks_early(@exercise, found, @statuses) }
  claim every at in 0..found.size {
    if (old self).is_early(at) and not has_left(found[at], view.is_finished) { @is_early(at) }
  }

  // A half-drawn screen undoes nothing by what it lacks.
  claim if not view.is_finished and not (old self).is_in_doubt() {
    (any goal in @exercise.goals { has_text_against(goal, view) })
      or all_count(@statuses, (old @statuses).map(status => status == :reached))
  }

  // Once the program waits for a key, nothing is in doubt, and nothing that's lost counts.
  claim has_nothing_lost(@exercise, found, @fallback)
  claim if view.is_finished {
    not @is_in_doubt() and has_nothing_lost(@exercise, found, @statuses)
  }

  findings = @exercise.goals.map(goal => Finding.of(goal, view))

  // How often the coach looks depends on how fast the learner types, so a repeat is ignored.
  if findings != @latest { @take_in(findings) }
  if view.is_finished {
    @fallback = credit.judged(@exercise, @fallback, findings, is_finished: true)
    @statuses = @fallback
    @doubted.clear()
  }
}

// Takes a screen into both outcomes. If a keeper has come, the fallback gets back what it kept.
fn Progress.take_in(edit self, findings: [Finding]) {
  require findings.size == @statuses.size
  claim identical(@exercise, old @exercise) and @latest == findings
  claim (old self).is_paid_by(findings, true, @statuses)
  claim (old self).is_paid_by(findings, false, @fallback)
  claim @gains_only_what_shows(old self, findings)
  claim every at in 0..findings.size {
    if (old self).is_early(at) { @is_early(at) }
  }

  // Text that put a goal in doubt is judged along with this screen, even if it's gone by now.
  carried = with_undone_text(findings, @doubted)
  together = credit.judged(@exercise, @statuses, carried, is_finished: false)
  has_keeper_come = @doubted.any(goal => @is_kept(goal, together))
  certain = if has_keeper_come { together } else { @fallback }
  fallback = credit.judged(@exercise, certain, findings, is_finished: false)
  hopeful = credit.judged(@exercise, @statuses, carried, is_finished: false, awaits_keepers: true)

  @doubted = @doubts(carried, hopeful, together)
  @statuses = if @doubted.is_empty() { fallback } else { hopeful }
  @fallback = fallback
  @latest = findings
}

fn with_undone_text(findings: [Finding], goals: [Size]) -> List<Finding> {
  claim result.size == findings.size
  claim every at in 0..findings.size {
    result[at].sighting == findings[at].sighting
      and result[at].shows_undone == (findings[at].shows_undone or goals.has(at))
  }

  var marked = copy findings
  for goal in goals { marked[goal].shows_undone = true }
  marked
}

// The goals that only count beside their `undone` text because their keepers are awaited.
fn Progress.doubts(self, findings: [Finding], hopeful: [Status], together: [Status]) -> List<Size> {
  require findings.size == @statuses.size,
    hopeful.size == findings.size,
    together.size == findings.size
  claim every goal in result { goal < findings.size }
  claim every goal in 0..findings.size {
    result.has(goal)
      == (findings[goal].shows_undone
        and hopeful[goal] == :reached
        and not @is_kept(goal, together))
  }

  var doubted = List<Size>()
  for goal, finding in findings {
    if finding.shows_undone and hopeful[goal] == :reached and not @is_kept(goal, together) {
      doubted.push(goal)
    }
  }

  doubted
}

fn Progress.is_kept(self, goal: Int, statuses: [Status]) -> Bool {
  keeper = @exercise.goals[goal].kept_after else return false
  statuses[goal] == :reached and statuses[keeper] == :reached
}

spec fn Progress.is_early(self, goal: Int) -> Bool {
  @statuses[goal] == :early and @fallback[goal] == :early
}

// Whether the learner is owed all of these goals once this screen is drawn. Any that's in doubt
// needs its keeper. If only other goals are in doubt, these have to be deserved in both outcomes.
spec fn Progress.is_owed(self, found: [Finding], awaits_keepers: Bool, goals: [Bool]) -> Bool {
  is_new = found != @latest
  is_deserved(@exercise, @statuses, found, goals, awaits_keepers)
    and (@doubted.is_empty()
      or (is_new and any goal in @doubted { goals[goal] })
      or ((is_new or not awaits_keepers)
        and is_deserved(@exercise, @fallback, found, goals, false)))
    and every goal in @doubted {
      if goals[goal] {
        has_keeper(@exercise, @statuses, found, goals, awaits_keepers, goal)
      }
    }
}

spec fn Progress.is_paid_by(self, found: [Finding], awaits_keepers: Bool, now: [Status]) -> Bool {
  every goals: List<Bool> {
    if @is_owed(found, awaits_keepers, goals) { all_count(now, goals) }
  }
}

spec fn Progress.gains_only_what_shows(self, was: Progress, found: [Finding]) -> Bool {
  may_be_kept = any goal in was.doubted {
    was.exercise.goals[goal].kept_after is some(keeper)
      and (was.statuses[keeper] == :reached or found[keeper].sighting == :met)
  }

  every at in 0..found.size {
    if found[at].sighting != :met and was.fallback[at] != :reached {
      (@statuses[at] != :reached or was.statuses[at] == :reached)
        and (@fallback[at] != :reached or (was.statuses[at] == :reached and may_be_kept))
    }
  }
}
