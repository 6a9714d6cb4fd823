// A learner's record: the exercises that they've tried, and the help that each skill needed.
import io
import json { Json }
import ./attempt { Attempt, Topic }
import ./credit { all_reached, permits }

// An exercise is `left` if the learner quits or starts it again, and `skipped` if they give it up.
pub type Ending = finished | skipped | left

// `help` counts hints, and one more for each goal that the learner was facing when they gave up.
pub data SkillResult { skill: Text, help: u32 }

// `skills` leaves out those that the visit says nothing about. If the exercise was `left` after
// some hints, `hints` has the topic of each, for when the learner comes back. Older records lack
// it.
pub data Visit {
  exercise: Text,
  ending: Ending,
  skills: List<SkillResult>,
  hints: List<Topic>? = none,
}

pub data Record { visits: List<Visit> }
pub Record is Json { is_saved = true }

pub data Damaged { path: Text, cause: json.Error }

Damaged is Shown {
  fn text(self) -> LogLine { "{@path} isn't a learner's record: {@cause}" }
}

pub fn Visit.of(attempt: Attempt, gave_up: Bool) -> Visit {
  // Work that's in doubt doesn't count.
  claim result.exercise == attempt.progress.exercise.name
  claim (result.ending == :finished) == is_done(attempt)
  claim result.ending != if gave_up { :left } else { :skipped }
  claim if result.ending == :left {
    (result.hints else []) == attempt.given.map(hint => hint.topic)
  }

  // A skill is marked just if it needed help, and cleared just if it was shown without any.
  claim every used in result.skills { is_truthful(used, attempt, gave_up) }
  claim every skill: Text {
    if needed_help(attempt, gave_up, skill) or has_shown(attempt, skill) {
      mentions(result.skills, skill)
    }
  }

  // The harm: a learner who finished without the hint on pace is marked as slow. That name may
  // still take the help of a goal or a form that shares it.
  claim if is_done(attempt)
      and not attempt.given.any(hint => hint.topic == :pace)
      and not attempt.progress.exercise.has_goal_with("speed")
      and not attempt.was_careless_in("speed") {
    every used in result.skills { used.skill != "speed" or used.help == 0 }
  }

  ending: Ending = if ends_finished(attempt) {
    :finished
  } else if gave_up {
    :skipped
  } else {
    :left
  }

  skills = skill_results(attempt, gave_up)
  var visit = Visit { exercise: attempt.progress.exercise.name, ending, skills }
  if ending == :left and not attempt.given.is_empty() {
    visit.hints = attempt.given.map(hint => hint.topic)
  }

  visit
}

// Work whose save hasn't shown by now was left unsaved, so a visit goes by the fallback throughout.
fn ends_finished(attempt: Attempt) -> Bool {
  attempt.progress.fallback.all(status => status == :reached) and attempt.watch.is_clear()
}

// Notes each skill that took help, or that the learner showed.
fn skill_results(attempt: Attempt, gave_up: Bool) -> List<SkillResult> {
  // A form may take hints in an exercise that doesn't practice its skill.
  exercise = attempt.progress.exercise
  names = Set.of(exercise.skills() + exercise.forms.map(form => form.skill)).keys()
  names.filter_map(skill => {
    help = help_taken(attempt, gave_up, skill)
    if help > 0 or is_shown(attempt, skill) { SkillResult { skill, help: u32(help) } } else { none }
  })
}

fn help_taken(attempt: Attempt, gave_up: Bool, skill: Str) -> Int {
  claim result >= 0 and (result > 0) == needed_help(attempt, gave_up, skill)

  exercise = attempt.progress.exercise
  statuses = attempt.progress.fallback
  var help = attempt.hints_for(skill)
  if not gave_up { return help }
  for at, goal in exercise.goals {
    if goal.skill == skill and statuses[at] != :reached and permits(exercise, statuses, at) {
      help += 1
    }
  }

  help
}

// A skill that has goals is shown by reaching them all, and any other by finishing.
fn is_shown(attempt: Attempt, skill: Str) -> Bool {
  claim result == has_shown(attempt, skill)

  exercise = attempt.progress.exercise
  if not exercise.goals.any(goal => goal.skill == skill) {
    return ends_finished(attempt) and exercise.skills().has(skill)
  }

  every at, goal in exercise.goals {
    goal.skill != skill or attempt.progress.fallback[at] == :reached
  }
}

// Raises each skill's help to the most that the earlier visits noted. Their hints have usually been
// counted already, but not if an older coach wrote them, a second one did, or the course changed.
pub fn Visit.continuing(self, earlier: [Visit]) -> Visit {
  claim identical(result, Visit { ..self, skills: result.skills })
  claim if earlier.is_empty() { result == self }
  claim every visit in earlier {
    every used in visit.skills { result.help_with(used.skill) >= used.help }
  }

  claim every skill: Text { result.help_with(skill) >= @help_with(skill) }

  var raised = copy self
  for visit in earlier {
    for used in visit.skills { raised.raise(used) }
  }

  raised
}

fn Visit.raise(edit self, least: SkillResult) {
  claim identical(self, Visit { ..old self, skills: @skills })
  claim every skill: Text {
    @help_with(skill)
      == max((old self).help_with(skill), if skill == least.skill { least.help } else { 0 })
  }

  if @skills.find_where(used => used.skill == least.skill) is some(at) {
    @skills[at].help = max(@skills[at].help, least.help)
  } else if least.help > 0 {
    @skills.push(least)
  }
}

pub spec fn Visit.help_with(self, skill: Str) -> Int {
  @skills.first_where(used => used.skill == skill)?.help else 0
}

// The visits that the learner carries on from if they take up this exercise now. They left it each
// time, and have done nothing else since.
pub fn Record.unfinished_visits(self, exercise: Str) -> [Visit] {
  claim result.size <= @visits.size and result == @visits[@visits.size - result.size..]
  claim every visit in result { visit.exercise == exercise and visit.ending == :left }
  claim if @visits.get(@visits.size - result.size - 1) is some(before) {
    before.exercise != exercise or before.ending != :left
  }

  other = @visits.find_last_where(visit => visit.exercise != exercise or visit.ending != :left)
  @visits[if other is some(at) { at + 1 } else { 0 }..]
}

// The help that a skill needed when it was last used, so doing it unaided clears it.
pub fn Record.need(self, skill: Str) -> Int {
  claim result == latest_help(@visits, skill)

  for visit in reverse @visits {
    if visit.skills.first_where(used => used.skill == skill) is some(used) { return used.help }
  }

  0
}

pub fn Record.has_finished(self, exercise: Str) -> Bool {
  @visits.any(visit => visit.exercise == exercise and visit.ending == :finished)
}

// An exercise that was only left keeps its place, so the learner comes back to it.
pub fn Record.tries(self, exercise: Str) -> Int {
  @visits.count(visit => visit.exercise == exercise and visit.ending != :left)
}

pub fn load(path: Path) -> Record { decode(path, io.read(path)) }

// Adds to the record, which is created if it's missing, and returns all of it.
pub fn add(path: Path, visits: [Visit]) -> Record {
  claim never uses files except [io.update]
  claim io.update.calls.size == 1
  claim if succeeds { io.update returned _ }

  var record = Record { visits: [] }
  io.update(path, contents => {
    // What's saved reads back as every visit that the file had, and then the new ones.
    claim if succeeds {
      result.last() == '\n' and json.spells(result[..result.size - 1], record)
    }

    claim if succeeds {
      match contents {
        some(saved) =>
          json.decode_saved<Record>(saved) returns had and record.visits == had.visits + visits
        none => record.visits == visits
      }
    }

    record = if contents is some(saved) { decode(path, saved) } else { Record { visits: [] } }
    record.visits.extend(visits)
    concat([json.encode(record), "\n"])
  })

  record
}

fn decode(path: Path, saved: [u8]) -> Record {
  json.decode_saved<Record>(saved) catch cause { fail Damaged { path: "{path}", cause } }
}

// The help in the latest visit that says anything about the skill.
pub spec fn latest_help(visits: [Visit], skill: Str) -> Int {
  claim result >= 0

  latest = visits.last() else return 0
  if latest.skills.first_where(used => used.skill == skill) is some(used) { return used.help }
  latest_help(visits[..visits.size - 1], skill)
}

// Every goal counts, no damage stands, and no save is still to be judged.
spec fn is_done(attempt: Attempt) -> Bool {
  (every status in attempt.progress.fallback { status == :reached })
    and attempt.watch.damage.is_empty()
    and not attempt.watch.is_save_pending
}

spec fn is_truthful(used: SkillResult, attempt: Attempt, gave_up: Bool) -> Bool {
  if needed_help(attempt, gave_up, used.skill) {
    used.help > 0
  } else {
    used.help == 0 and has_shown(attempt, used.skill)
  }
}

spec fn needed_help(attempt: Attempt, gave_up: Bool, skill: Str) -> Bool {
  attempt.was_careless_in(skill)
    or attempt.was_slow_in(skill)
    or any at, goal in attempt.progress.exercise.goals {
      goal.skill == skill and was_hard(attempt, gave_up, at)
    }
}

// The goal took a hint, or was due when the learner gave up.
spec fn was_hard(attempt: Attempt, gave_up: Bool, goal: Int) -> Bool {
  statuses = attempt.progress.fallback
  is_due = statuses[goal] != :reached
    and all_reached(statuses, attempt.progress.exercise.goals[goal].after)
  attempt.was_hinted(goal) or (gave_up and is_due)
}

// It has goals and they were all reached, or the exercise was finished and practices it by a form
// or a pace.
spec fn has_shown(attempt: Attempt, skill: Str) -> Bool {
  exercise = attempt.progress.exercise
  are_all_reached = every at, goal in exercise.goals {
    goal.skill != skill or attempt.progress.fallback[at] == :reached
  }

  (exercise.has_goal_with(skill) and are_all_reached)
    or ((exercise.changes_form_with(skill) or exercise.has_pace_with(skill)) and is_done(attempt))
}

spec fn mentions(results: [SkillResult], skill: Str) -> Bool {
  any used in results { used.skill == skill }
}
