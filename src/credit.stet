// What one screen does to the credit for an exercise's goals.
import ./condition { View }
import ./lesson { Exercise, Goal }

// A goal is `early` if it was seen before it was permitted. It has to leave the screen before it
// can count, or a "Saved" from before a correction would pass for saving the correction.
pub type Status = open | early | reached

// What one screen says about one goal.
pub type Sighting = met | undone | absent

// `sighting` goes by the goal's `on` and `when`. Whether its `undone` text applies depends on its
// keeper, which is the goal that its `kept-after` names.
pub data Finding { sighting: Sighting, shows_undone: Bool }

pub fn Finding.of(goal: Goal, view: View) -> Finding {
  spec has_screen = goal.on.alternatives.size > 0

  // `when` is only tried on the goal's screen, and only being false there undoes the goal.
  claim (result.sighting == :met)
    == (goal.when.is_true(view) and (not has_screen or goal.on.is_true(view)))
  claim (result.sighting == :undone) == (goal.on.is_true(view) and goal.when.is_false(view))
  claim result.shows_undone == goal.undone.is_true(view)

  // What a half-drawn screen lacks is never held against a goal.
  claim if not view.is_finished and (result.sighting == :undone or result.shows_undone) {
    has_text_against(goal, view)
  }

  Finding { sighting: sighting_of(goal, view), shows_undone: goal.undone.holds(view) }
}

fn sighting_of(goal: Goal, view: View) -> Sighting {
  if goal.on.is_given() and not goal.on.holds(view) { return :absent }
  if goal.when.holds(view) { return :met }
  if goal.on.is_given() and goal.when.is_refuted(view) { :undone } else { :absent }
}

pub fn permits(exercise: Exercise, statuses: [Status], goal: Int) -> Bool {
  exercise.goals[goal].after.all(earlier => statuses[earlier] == :reached)
}

// A goal that a screen reaches can keep another that's on that screen too. So this goes on until
// nothing changes, and a second look at the same screen has nothing to add.
// With `awaits_keepers`, a goal that counts is also kept by a keeper that could still be drawn.
pub fn judged(
  exercise: Exercise,
  was: [Status],
  findings: [Finding],
  is_finished: Bool,
  awaits_keepers: Bool = false,
) -> List<Status> {
  require was.size == exercise.goals.size, findings.size == was.size
  claim is_in_order(exercise, result)
  claim awaits_keepers or has_nothing_lost(exercise, findings, result)
  claim every at in 0..was.size {
    if result[at] == :reached { was[at] == :reached or findings[at].sighting == :met }
  }

  claim every goals: List<Bool> {
    if is_deserved(exercise, was, findings, goals, awaits_keepers) { all_count(result, goals) }
  }

  claim owes_nothing(exercise, findings, result)
  claim remembers_early(was, findings, is_finished, result)
  claim if is_finished { marks_early(exercise, findings, result) }

  var statuses = copy was
  loop {
    invariant remembers_early(was, findings, is_finished, statuses)
    invariant every goals: List<Bool> {
      if is_deserved(exercise, was, findings, goals, awaits_keepers) {
        is_deserved(exercise, statuses, findings, goals, awaits_keepers)
      }
    }

    sightings = sightings_for(exercise, statuses, findings, awaits_keepers)

    // No goal is marked early until all that could permit it have been reached.
    var next = advanced(exercise, statuses, sightings, is_finished: false)
    if next == statuses { next = advanced(exercise, statuses, sightings, is_finished) }
    if next == statuses { return statuses }
    statuses = next
  }
}

// Decides whose `undone` text applies. A goal and its keeper can depend on each other, so this
// starts by keeping every goal, and gives up those whose keepers then don't count.
fn sightings_for(
  exercise: Exercise,
  was: [Status],
  findings: [Finding],
  awaits_keepers: Bool,
) -> List<Sighting> {
  require was.size == exercise.goals.size, findings.size == was.size
  claim result.size == was.size
  claim every at in 0..was.size {
    result[at] == findings[at].sighting or (result[at] == :undone and findings[at].shows_undone)
  }

  claim every goals: List<Bool> {
    if is_deserved(exercise, was, findings, goals, awaits_keepers) {
      stands(exercise, was, result, goals)
    }
  }

  claim awaits_keepers
    or has_nothing_lost(exercise, findings, advanced(exercise, was, result, false))

  var sightings = findings.map(finding => finding.sighting)
  loop {
    next = advanced(exercise, was, sightings, is_finished: false)
    var revised = copy sightings
    for at, finding in findings {
      if not finding.shows_undone { continue }
      is_kept = exercise.goals[at].kept_after is some(keeper)
        and permits(exercise, was, keeper)
        and does_keep(
          was: was[keeper],
          now: next[keeper],
          sighting: findings[keeper].sighting,
          can_wait: awaits_keepers and was[at] == :reached and permits(exercise, next, keeper),
        )
      if not is_kept { revised[at] = :undone }
    }

    if revised == sightings { return sightings }
    sightings = revised
  }
}

// Whether a keeper that was permitted does its job. It isn't waited for if this screen has undone
// it, or shows it and still hasn't made it count.
table does_keep(was: Status, now: Status, sighting: Sighting, can_wait: Bool) -> Bool {
  _     | :reached | _                  | _    => true
  :open | _        | :absent or :undone | true => true
  _     | _        | _                  | _    => false
}

// Goals are taken in order, so one screen can complete a goal along with those that depend on it.
fn advanced(
  exercise: Exercise,
  was: [Status],
  sightings: [Sighting],
  is_finished: Bool,
) -> List<Status> {
  require was.size == exercise.goals.size, sightings.size == was.size
  claim result.size == was.size
  claim every at in 0..was.size {
    is_fair(
      was: was[at],
      now: result[at],
      sighting: sightings[at],
      is_permitted: all_reached(result, exercise.goals[at].after),
      is_finished,
    )
  }

  claim every goals: List<Bool> {
    if stands(exercise, was, sightings, goals) { all_count(result, goals) }
  }

  var next = List<Status>()
  for at in 0..was.size {
    invariant every goals: List<Bool> {
      if stands(exercise, was, sightings, goals) {
        every goal in 0..at {
          if goals[goal] { next[goal] == :reached }
        }
      }
    }

    next.push(next_status(was[at], permits(exercise, next, at), sightings[at], is_finished))
  }

  next
}

// An unfinished screen can't make an open goal early, since what permits it may be drawn next.
table next_status(
  status: Status,
  is_permitted: Bool,
  sighting: Sighting,
  is_finished: Bool,
) -> Status {
  :reached | true | :undone | _     => :open
  :reached | true | _       | _     => :reached
  :open    | true | :met    | _     => :reached
  :open    | _    | _       | false => :open
  _        | _    | _       | false => :early
  _        | _    | :met    | true  => :early
  _        | _    | _       | true  => :open
}

// What a learner is owed for one goal, and what they aren't.
spec fn is_fair(
  was: Status,
  now: Status,
  sighting: Sighting,
  is_permitted: Bool,
  is_finished: Bool,
) -> Bool {
  earns = was == :open and sighting == :met
  keeps = was == :reached and sighting != :undone
  is_too_soon = is_finished and sighting == :met and not is_permitted
  has_gone = is_finished and sighting != :met
  (now == :reached) == (is_permitted and (earns or keeps))
    and (not is_too_soon or now == :early)
    and (not has_gone or now != :early)
    and (was != :early or has_gone or now == :early)
    and (was != :open or is_too_soon or now != :early)
}

pub spec fn all_reached(statuses: [Status], goals: [Size]) -> Bool {
  every goal in goals { goal < statuses.size and statuses[goal] == :reached }
}

pub spec fn is_in_order(exercise: Exercise, statuses: [Status]) -> Bool {
  statuses.size == exercise.goals.size and every at in 0..statuses.size {
    if statuses[at] == :reached { all_reached(statuses, exercise.goals[at].after) }
  }
}

// Whether a learner deserves all of these goals together. Each was done and isn't seen to be wrong,
// those before it are among them, and so is a permitted keeper for any whose `undone` text shows.
pub spec fn is_deserved(
  exercise: Exercise,
  was: [Status],
  findings: [Finding],
  goals: [Bool],
  awaits_keepers: Bool,
) -> Bool {
  goals.size == exercise.goals.size
    and was.size == goals.size
    and findings.size == goals.size
    and every at in 0..goals.size {
      if goals[at] {
        is_done(was[at], findings[at].sighting)
          and (every earlier in exercise.goals[at].after { goals[earlier] })
          and (not findings[at].shows_undone
            or has_keeper(exercise, was, findings, goals, awaits_keepers, at))
      }
    }
}

// The goal's keeper was permitted. It's among `goals`, or else is awaited and could still be drawn.
pub spec fn has_keeper(
  exercise: Exercise,
  was: [Status],
  findings: [Finding],
  goals: [Bool],
  awaits_keepers: Bool,
  goal: Int,
) -> Bool {
  keeper = exercise.goals[goal].kept_after else return false
  could_come = was[goal] == :reached
    and was[keeper] == :open
    and findings[keeper].sighting != :met
    and every earlier in exercise.goals[keeper].after { goals[earlier] }
  all_reached(was, exercise.goals[keeper].after)
    and (goals[keeper] or (awaits_keepers and could_come))
}

// The same, once `undone` text has been turned into sightings.
spec fn stands(exercise: Exercise, was: [Status], sightings: [Sighting], goals: [Bool]) -> Bool {
  goals.size == exercise.goals.size
    and was.size == goals.size
    and sightings.size == goals.size
    and every at in 0..goals.size {
      if goals[at] {
        is_done(was[at], sightings[at])
          and every earlier in exercise.goals[at].after { goals[earlier] }
      }
    }
}

spec fn is_done(was: Status, sighting: Sighting) -> Bool {
  (was == :open and sighting == :met) or (was == :reached and sighting != :undone)
}

pub spec fn all_count(statuses: [Status], goals: [Bool]) -> Bool {
  goals.size == statuses.size and every at in 0..goals.size {
    if goals[at] { statuses[at] == :reached }
  }
}

// Another look at the same screen would have no credit to add.
pub spec fn owes_nothing(exercise: Exercise, findings: [Finding], statuses: [Status]) -> Bool {
  every goals: List<Bool> {
    if is_deserved(exercise, statuses, findings, goals, false) { all_count(statuses, goals) }
  }
}

// A goal that shows before it's permitted is early, and one that doesn't show isn't.
pub spec fn marks_early(exercise: Exercise, findings: [Finding], now: [Status]) -> Bool {
  now.size == exercise.goals.size and findings.size == now.size and every at in 0..now.size {
    if findings[at].sighting == :met {
      findings[at].shows_undone or all_reached(now, exercise.goals[at].after) or now[at] == :early
    } else {
      now[at] != :early
    }
  }
}

// A goal stays early until a finished screen doesn't show it, or shows its `undone` text.
pub spec fn remembers_early(
  was: [Status],
  findings: [Finding],
  is_finished: Bool,
  now: [Status],
) -> Bool {
  now.size == was.size and findings.size == was.size and every at in 0..was.size {
    if was[at] == :early and not has_left(findings[at], is_finished) { now[at] == :early }
  }
}

pub spec fn has_left(finding: Finding, is_finished: Bool) -> Bool {
  is_finished and (finding.sighting != :met or finding.shows_undone)
}

// No goal counts while it's seen to be wrong, or beside its `undone` text without its keeper.
pub spec fn has_nothing_lost(exercise: Exercise, findings: [Finding], statuses: [Status]) -> Bool {
  statuses.size == exercise.goals.size
    and findings.size == statuses.size
    and every at in 0..statuses.size {
      if statuses[at] == :reached {
        findings[at].sighting != :undone
          and (not findings[at].shows_undone
            or (exercise.goals[at].kept_after is some(keeper) and statuses[keeper] == :reached))
      }
    }
}

// Something that's really on the screen speaks against the goal. No course has an empty `when`.
pub spec fn has_text_against(goal: Goal, view: View) -> Bool {
  goal.undone.is_all_on(view.screen)
    or goal.when.forbids_part_of(view.screen)
    or goal.when.alternatives.is_empty()
}
