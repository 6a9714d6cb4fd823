// A learner's record: the exercises that they've tried, and the help that each skill needed.
import io
import json { Json }
import ./attempt { Attempt }

// An exercise is `left` if the learner quits or starts it again, and `skipped` if they give it up.
pub type Ending = finished | skipped | left

// `help` counts hints, and one more for each goal that the learner was facing when they gave up.
pub data SkillResult { skill: Text, help: u32 }

// `skills` leaves out those that the visit says nothing about.
pub data Visit { exercise: Text, ending: Ending, skills: List<SkillResult> }

pub data Record { visits: List<Visit> }
pub Record is Json { is_saved = true }

pub data Damaged { path: Text, cause: json.Error }

Damaged is Shown {
  fn text(self) -> LogLine { "{@path} isn't a learner's record: {@cause}" }
}

pub fn Visit.of(attempt: Attempt, gave_up: Bool) -> Visit {
  var progress = copy attempt.progress
  progress.settle()  // Work whose save hasn't shown by now was left unsaved.
  var skills = List<SkillResult>()
  for skill in progress.exercise.skills() {
    var help = 0, is_shown = true
    for at, goal in progress.exercise.goals {
      if goal.skill != skill { continue }
      help += attempt.hints_needed(at)
      if gave_up and progress.is_due(at) { help += 1 }
      is_shown = is_shown and progress.counts(at)
    }

    if help > 0 or is_shown { skills.push(SkillResult { skill, help: u32(help) }) }
  }

  ending: Ending = if progress.is_complete() {
    :finished
  } else if gave_up {
    :skipped
  } else {
    :left
  }

  Visit { exercise: progress.exercise.name, ending, skills }
}

// The help that a skill needed when it was last used, so doing it unaided clears it.
pub fn Record.need(self, skill: Str) -> Int {
  for _, visit in reverse @visits {
    if visit.skills.first_where(used => used.skill == skill) is some(used) { return used.help }
  }

  0
}

pub fn Record.has_finished(self, exercise: Str) -> Bool {
  @visits.any(visit => visit.exercise == exercise and visit.ending == :finished)
}

// An exercise that was only left keeps its place, so the learner comes back to it.
pub fn Record.tries(self, exercise: Str) -> Int {
  @visits.count(visit => visit.exercise == exercise and visit.ending != :left)
}

pub fn load(path: Path) -> Record { decode(path, io.read(path)) }

// Adds to the record, which is created if it's missing, and returns all of it.
pub fn add(path: Path, visits: [Visit]) -> Record {
  var record = Record { visits: [] }
  io.update(path, contents => {
    record = if contents is some(saved) { decode(path, saved) } else { Record { visits: [] } }
    record.visits.extend(visits)
    concat([json.encode(record), "\n"])
  })

  record
}

fn decode(path: Path, saved: [u8]) -> Record {
  json.decode_saved<Record>(saved) catch cause { fail Damaged { path: "{path}", cause } }
}
