// What one screen does to the credit for an exercise's goals.
import ./condition { View }
import ./lesson { Exercise, Goal }

// A goal is `early` if it was seen before it was permitted. It has to leave the screen before it
// can count, or a "Saved" from before a correction would pass for saving the correction.
pub type Status = open | early | reached

// What one screen says about one goal.
pub type Sighting = met | undone | absent

// `sighting` goes by the goal's `on` and `when`. Whether its `undone` text applies depends on its
// keeper, which is the goal that its `kept-after` names.
pub data Finding { sighting: Sighting, shows_undone: Bool }

pub fn Finding.of(goal: Goal, view: View) -> Finding {
  Finding { sighting: sighting_of(goal, view), shows_undone: goal.undone.holds(view) }
}

fn sighting_of(goal: Goal, view: View) -> Sighting {
  if goal.on.is_given() and not goal.on.holds(view) { return :absent }
  if goal.when.holds(view) { return :met }
  if goal.on.is_given() and goal.when.is_refuted(view) { :undone } else { :absent }
}

pub fn permits(exercise: Exercise, statuses: [Status], goal: Int) -> Bool {
  exercise.goals[goal].after.all(earlier => statuses[earlier] == :reached)
}

// A goal that a screen reaches can keep another that's on that screen too. So this goes on until
// nothing changes, and a second look at the same screen has nothing to add.
// With `awaits_keepers`, a goal that counts is also kept by a keeper that could still be drawn.
pub fn judged(
  exercise: Exercise,
  was: [Status],
  findings: [Finding],
  is_finished: Bool,
  awaits_keepers: Bool = false,
) -> List<Status> {
  require was.size == exercise.goals.size, findings.size == was.size
  claim is_in_order(exercise, result)
  claim awaits_keepers or has_nothing_lost(exercise, findings, result)
  claim every at in 0..was.size {
    if result[at] == :reached { was[at] == :reached or findings[at].sighting == :met }
  }

  claim every goals: List<Bool> {
    if is_deserved(exercise, was, findings, goals) { all_count(result, goals) }
  }

  var statuses = copy was
  loop {
    invariant every goals: List<Bool> {
      if is_deserved(exercise, was, findings, goals) {
        is_deserved(exercise, statuses, findings, goals)
      }
    }

    sightings = sightings_for(exercise, statuses, findings, awaits_keepers)

    // No goal is marked early until all that could permit it have been reached.
    var next = advanced(exercise, statuses, sightings, is_finished: false)
    if next == statuses { next = advanced(exercise, statuses, sightings, is_finished) }
    if next == statuses { return statuses }
    statuses = next
  }
}

// Decides whose `undone` text applies. A goal and its keeper can depend on each other, so this
// starts by keeping every goal, and gives up those whose keepers then don't count.
fn sightings_for(
  exercise: Exercise,
  was: [Status],
  findings: [Finding],
  awaits_keepers: Bool,
) -> List<Sighting> {
  require was.size == exercise.goals.size, findings.size == was.size
  claim result.size == was.size
  claim every at in 0..was.size { result[at] == findings[at].sighting or result[at] == :undone }
  claim every goals: List<Bool> {
    if is_deserved(exercise, was, findings, goals) { stands(exercise, was, result, goals) }
  }

  claim awaits_keepers
    or has_nothing_lost(exercise, findings, advanced(exercise, was, result, false))

  var sightings = findings.map(finding => finding.sighting)
  loop {
    next = advanced(exercise, was, sightings, is_finished: false)
    var revised = copy sightings
    for at, finding in findings {
      if not finding.shows_undone { continue }
      is_kept = exercise.goals[at].kept_after is some(keeper)
        and permits(exercise, was, keeper)
        and does_keep(
          was: was[keeper],
          now: next[keeper],
          sighting: findings[keeper].sighting,
          can_wait: awaits_keepers and was[at] == :reached and permits(exercise, next, keeper),
        )
      if not is_kept { revised[at] = :undone }
    }

    if revised == sightings { return sightings }
    sightings = revised
  }
}

// Whether a keeper that was permitted does its job. It isn't waited for if this screen has undone
// it, or shows it and still hasn't made it count.
table does_keep(was: Status, now: Status, sighting: Sighting, can_wait: Bool) -> Bool {
  _     | :reached | _                  | _    => true
  :open | _        | :absent or :undone | true => true
  _     | _        | _                  | _    => false
}

// Goals are taken in order, so one screen can complete a goal along with those that depend on it.
fn advanced(
  exercise: Exercise,
  was: [Status],
  sightings: [Sighting],
  is_finished: Bool,
) -> List<Status> {
  require was.size == exercise.goals.size, sightings.size == was.size
  claim result.size == was.size
  claim every at in 0..was.size {
    is_fair(
      was: was[at],
      now: result[at],
      sighting: sightings[at],
      is_permitted: all_reached(result, exercise.goals[at].after),
      is_finished,
    )
  }

  claim every goals: List<Bool> {
    if stands(exercise, was, sightings, goals) { all_count(result, goals) }
  }

  var next = List<Status>()
  for at in 0..was.size {
    invariant every goals: List<Bool> {
      if stands(exercise, was, sightings, goals) {
        every goal in 0..at {
          if goals[goal] { next[goal] == :reached }
        }
      }
    }

    next.push(next_status(was[at], permits(exercise, next, at), sightings[at], is_finished))
  }

  next
}

// An unfinished screen can't make an open goal early, since what permits it may be drawn next.
table next_status(
  status: Status,
  is_permitted: Bool,
  sighting: Sighting,
  is_finished: Bool,
) -> Status {
  :reached | true | :undone | _     => :open
  :reached | true | _       | _     => :reached
  :open    | true | :met    | _     => :reached
  :open    | _    | _       | false => :open
  _        | _    | _       | false => :early
  _        | _    | :met    | true  => :early
  _        | _    | _       | true  => :open
}

// What a learner is owed for one goal, and what they aren't.
spec fn is_fair(
  was: Status,
  now: Status,
  sighting: Sighting,
  is_permitted: Bool,
  is_finished: Bool,
) -> Bool {
  earns = was == :open and sighting == :met
  keeps = was == :reached and sighting != :undone
  is_too_soon = is_finished and sighting == :met and not is_permitted
  has_gone = is_finished and sighting != :met
  (now == :reached) == (is_permitted and (earns or keeps))
    and (not is_too_soon or now == :early)
    and (not has_gone or now != :early)
    and (was != :early or has_gone or now == :early)
    and (was != :open or is_too_soon or now != :early)
}

spec fn all_reached(statuses: [Status], goals: [Size]) -> Bool {
  every goal in goals { goal < statuses.size and statuses[goal] == :reached }
}

pub spec fn is_in_order(exercise: Exercise, statuses: [Status]) -> Bool {
  statuses.size == exercise.goals.size and every at in 0..statuses.size {
    if statuses[at] == :reached { all_reached(statuses, exercise.goals[at].after) }
  }
}

// Whether a learner deserves all of these goals together. Each was done and isn't seen to be wrong,
// those before it are among them, and so is a permitted keeper for any whose `undone` text shows.
spec fn is_deserved(exercise: Exercise, was: [Status], findings: [Finding], goals: [Bool]) -> Bool {
  goals.size == exercise.goals.size
    and was.size == goals.size
    and findings.size == goals.size
    and every at in 0..goals.size {
      if goals[at] {
        is_done(was[at], findings[at].sighting)
          and (every earlier in exercise.goals[at].after { goals[earlier] })
          and (not findings[at].shows_undone
            or (exercise.goals[at].kept_after is some(keeper)
              and goals[keeper]
              and all_reached(was, exercise.goals[keeper].after)))
      }
    }
}

// The same, once `undone` text has been turned into sightings.
spec fn stands(exercise: Exercise, was: [Status], sightings: [Sighting], goals: [Bool]) -> Bool {
  goals.size == exercise.goals.size
    and was.size == goals.size
    and sightings.size == goals.size
    and every at in 0..goals.size {
      if goals[at] {
        is_done(was[at], sightings[at])
          and every earlier in exercise.goals[at].after { goals[earlier] }
      }
    }
}

spec fn is_done(was: Status, sighting: Sighting) -> Bool {
  (was == :open and sighting == :met) or (was == :reached and sighting != :undone)
}

spec fn all_count(statuses: [Status], goals: [Bool]) -> Bool {
  goals.size == statuses.size and every at in 0..goals.size {
    if goals[at] { statuses[at] == :reached }
  }
}

// No goal counts while it's seen to be wrong, or beside its `undone` text without its keeper.
pub spec fn has_nothing_lost(exercise: Exercise, findings: [Finding], statuses: [Status]) -> Bool {
  statuses.size == exercise.goals.size
    and findings.size == statuses.size
    and every at in 0..statuses.size {
      if statuses[at] == :reached {
        findings[at].sighting != :undone
          and (not findings[at].shows_undone
            or (exercise.goals[at].kept_after is some(keeper) and statuses[keeper] == :reached))
      }
    }
}
