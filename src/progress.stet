// Which of an exercise's goals count. This goes by the screens alone and never sees a key, so any
// route will do.
import ./condition { View }
import ./lesson { Exercise, Goal }

// A goal is `early` if it was seen before it was permitted. It has to leave the screen before it
// can count, or a "Saved" from before a correction would pass for saving the correction.
pub type Status = open | early | reached

// What one screen says about one goal.
pub type Sighting = met | undone | absent

pub type Progress { pub readonly exercise: Exercise, pub readonly statuses: List<Status> }
  claim @statuses.size == @exercise.goals.size

  // No goal counts unless all those that it depends on do.
  claim every at in 0..@statuses.size {
    if @statuses[at] == :reached { all_reached(@statuses, @exercise.goals[at].after) }
  }

spec fn all_reached(statuses: [Status], goals: [Size]) -> Bool {
  every goal in goals { goal < statuses.size and statuses[goal] == :reached }
}

pub fn Progress.new(take exercise: Exercise) -> Progress {
  claim result.exercise == exercise
  claim every status in result.statuses { status == :open }

  Progress { statuses: List.filled(exercise.goals.size, Status.open), exercise }
}

pub fn Progress.counts(self, goal: Int) -> Bool { @statuses[goal] == :reached }

pub fn Progress.is_permitted(self, goal: Int) -> Bool {
  @exercise.goals[goal].after.all(earlier => @counts(earlier))
}

// A goal is due if the learner could work on it now.
pub fn Progress.is_due(self, goal: Int) -> Bool { not @counts(goal) and @is_permitted(goal) }

pub fn Progress.is_complete(self) -> Bool { @statuses.all(status => status == :reached) }

pub fn Progress.observe(edit self, view: View) {
  sightings = @exercise.goals.map(goal => @sighting(goal, view))
  @advance(sightings, view.is_finished)
}

fn Progress.sighting(self, goal: Goal, view: View) -> Sighting {
  is_kept = goal.kept_after is some(keeper) and @counts(keeper)
  if not is_kept and goal.undone.holds(view) { return :undone }
  if goal.on.is_given() and not goal.on.holds(view) { return :absent }
  if goal.when.holds(view) { return :met }
  if goal.on.is_given() and goal.when.is_refuted(view) { :undone } else { :absent }
}

// Goals are taken in order, so one screen can complete a goal along with those that depend on it.
fn Progress.advance(edit self, sightings: [Sighting], is_finished: Bool) {
  require sightings.size == @statuses.size
  claim identical(@exercise, old @exercise)
  claim every at in 0..sightings.size {
    is_fair(
      was: (old @statuses)[at],
      now: @statuses[at],
      sighting: sightings[at],
      is_permitted: all_reached(@statuses, @exercise.goals[at].after),
      is_finished,
    )
  }

  var next = List<Status>()
  for at, goal in @exercise.goals {
    is_permitted = goal.after.all(earlier => next[earlier] == :reached)
    next.push(next_status(@statuses[at], is_permitted, sightings[at], is_finished))
  }

  @statuses = next
}

// What a learner is owed for one goal, and what they aren't.
spec fn is_fair(
  was: Status,
  now: Status,
  sighting: Sighting,
  is_permitted: Bool,
  is_finished: Bool,
) -> Bool {
  earns = was == :open and sighting == :met
  keeps = was == :reached and sighting != :undone
  is_too_soon = is_finished and sighting == :met and not is_permitted
  has_gone = is_finished and sighting != :met
  (now == :reached) == (is_permitted and (earns or keeps))
    and (not is_too_soon or now == :early)
    and (not has_gone or now != :early)
    and (was != :early or has_gone or now == :early)
    and (was != :open or is_too_soon or now != :early)
}

// An unfinished screen can't make an open goal early, since what permits it may be drawn next.
table next_status(
  status: Status,
  is_permitted: Bool,
  sighting: Sighting,
  is_finished: Bool,
) -> Status {
  :reached | true | :undone | _     => :open
  :reached | true | _       | _     => :reached
  :open    | true | :met    | _     => :reached
  :open    | _    | _       | false => :open
  _        | _    | _       | false => :early
  _        | _    | :met    | true  => :early
  _        | _    | _       | true  => :open
}
