import sim
import system { FakeDisk }
import tasks
import ./examples {
  care_exercise, careless, city_erased, exercise, form, menu, menu_saved, paced, town_exercise,
  town_form, view,
}
import ./lesson { Exercise }

with Fs, Disk, FileInfo, FileControl = FakeDisk.new()

fn results(visit: Visit) -> List<(Text, u32)> { visit.skills.map(used => (used.skill, used.help)) }

test "hints count against the skill of the goal that they were for" {
  var attempt = Attempt.new(exercise(), 10s)
  attempt.observe(view(form("", "Elm St")))
  attempt.observe(view(form("Elm St", "")))
  attempt.give_hint()
  attempt.observe(view(form("Elm St", "Ayr", "Saved")))
  visit = Visit.of(attempt, gave_up: each(false, true))
  expect visit.ending == :finished
  expect results(visit) == [("finding", 0), ("editing", 2), ("saving", 0)]
}

test "giving up counts against the goals that were due, and quitting doesn't" {
  var attempt = Attempt.new(exercise(), 10s)
  attempt.observe(view(form("Elm St", "")))
  (skipped, left) = (Visit.of(attempt, gave_up: true), Visit.of(attempt, gave_up: false))
  expect skipped.ending == :skipped and results(skipped) == [("finding", 0), ("editing", 1)]
  expect left.ending == :left and results(left) == [("finding", 0)]
}

test "a save that returns to the menu is recorded once it shows, and not before" {
  var attempt = Attempt.new(town_exercise(), 10s)
  attempt.observe(view(town_form()))
  attempt.observe(view(menu, is_finished: false))
  unsaved = Visit.of(attempt, gave_up: true)
  expect unsaved.ending == :skipped and results(unsaved) == [("editing", 2)]
  attempt.observe(view(menu_saved))
  saved = Visit.of(attempt, gave_up: true)
  expect saved.ending == :finished and results(saved) == [("editing", 0), ("saving", 0)]
}

test "an exercise isn't recorded as finished while damage stands" {
  expect Visit.of(careless(city_erased), gave_up: true).ending == :skipped
  left = Visit.of(careless(city_erased), gave_up: false)
  expect left.ending == :left and left.hints == [:form(0)]
}

const done_cleanly: List<Text> = [form("Oak St", "Ayr"), form("Elm St", "Ayr", "Saved")]
const mended: List<Text> = city_erased + done_cleanly

test "each of a form's hints counts once, and giving up adds nothing to them" {
  var attempt = careless(city_erased)
  for _ in 0..5 { attempt.give_hint() }
  expect results(Visit.of(attempt, gave_up: each(false, true)))
    == [("editing", 0), ("saving", 0), ("care", 3)]
}

test "only finishing an exercise that changes a form clears its skill" {
  expect results(Visit.of(careless(done_cleanly), gave_up: true))
    == [("editing", 0), ("saving", 0), ("care", 0), ("tact", 0)]
  expect results(Visit.of(careless([form("Elm St", "")]), gave_up: false)) == [("editing", 0)]

  var lesson = care_exercise()
  lesson.changes = []
  unaided = [form("Elm St", "Ayr", "Saved")]
  expect results(Visit.of(careless(unaided, lesson), gave_up: true))
    == [("editing", 0), ("saving", 0)]
  expect results(Visit.of(careless(mended, lesson), gave_up: true))
    == [("editing", 0), ("saving", 0), ("care", 1)]
}

test "a skill that a form shares with a goal has the help of both" {
  var lesson = care_exercise()
  lesson.forms[0].edit_value(shared_form => { shared_form.skill = "editing" })
  (screens, help) = each((done_cleanly, u32(1)), (mended, u32(2)))
  first: List<Text> = ["Household 8"]
  expect results(Visit.of(careless(first + screens, lesson), gave_up: true))
    == [("editing", help), ("saving", 0), ("tact", 0)]
}

fn timed(time: Duration, screens: [Text], take lesson: Exercise = exercise()) -> Attempt {
  var attempt = Attempt.new(paced(lesson), 10s)
  for _ in 0..time / 1s { attempt.spend_on_pace(1s) }
  for text in screens { attempt.observe(view(text)) }
  attempt
}

test "the hint on pace counts once, and finishing without it clears speed" {
  (time, help) = each((5s, u32(0)), (6s, u32(1)), (1m, u32(1)))
  visit = Visit.of(timed(time, done_cleanly), gave_up: true)
  expect visit.ending == :finished
  expect results(visit) == [("finding", 0), ("editing", 0), ("saving", 0), ("speed", help)]
}

test "skipping or leaving says nothing of speed, unless the hint on pace came" {
  expect results(Visit.of(timed(5s, []), gave_up: true)) == [("finding", 1)]
  expect results(Visit.of(timed(5s, []), gave_up: false)) == []
  expect results(Visit.of(timed(6s, []), gave_up: true)) == [("finding", 1), ("speed", 1)]
  left = Visit.of(timed(6s, []), gave_up: false)
  expect results(left) == [("speed", 1)] and left.hints == [:pace]
}

test "a pace shares speed with a goal or a form that has that skill" {
  var lesson = care_exercise()
  lesson.goals[0].skill = "speed"
  expect results(Visit.of(timed(5s, [form("Elm St", "")], lesson), gave_up: false))
    == [("speed", 0)]
  lesson.forms[0].edit_value(shared_form => { shared_form.skill = "speed" })
  (time, help) = each((5s, u32(2)), (6s, u32(3)))
  first: List<Text> = ["Household 8"]
  expect results(Visit.of(timed(time, first + mended, lesson), gave_up: true))
    == [("speed", help), ("saving", 0), ("tact", 0)]
}

fn used(skill: Str, help: u32) -> Visit {
  Visit { exercise: "move", ending: :finished, skills: [SkillResult { skill, help }] }
}

test "a skill's need is the help at its latest use" {
  record = Record { visits: [used("a", 3), used("b", 1), used("a", 0), used("b", 2), used("c", 1)] }
  expect (record.need("a"), record.need("b"), record.need("unused")) == (0, 2, 0)
}

test "sessions that save at the same time keep each other's visits" {
  simulate(only: [], () => {
    _ = tasks.map([1, 2, 3], help => add("record", [used("a", u32(help))]).visits.size)
  })

  expect load("record").visits.map(visit => visit.skills[0].help).sorted() == [1, 2, 3]
}

test "a damaged record is refused, and isn't overwritten" {
  text = each(
    "",
    `{"visits":[`,
    `{"name":"another program's"}`,
    `{"visits":[],"note":"a newer coach's"}`,
  )
  io.save("record", text)
  expect add("record", [used("a", 1)]) fails Damaged { .. }
  expect io.read_text("record") == text
}

test "a failing disk or a power cut loses no earlier visit" {
  _ = add("record", [used("a", 1)])
  simulate(() => sim.with_crashes(() => {
    _ = add("record", [used("b", 1)]) catch _ { return }
  }))

  Disk.restart(Sim.below(9))
  expect load("record").visits[0] == used("a", 1)
}

test "any visits that are added read back, in order" (batches: List<List<Visit>>) {
  var expected = List<Visit>()
  for visits in batches.first_items(3) {
    expected.extend(visits)
    expect add("record", visits).visits == expected
    expect load("record").visits == expected
  }
}

fn left_with(help: u32, exercise: Str = "move") -> Visit {
  Visit { ..used("a", help), exercise, ending: :left }
}

test "finishing, skipping or taking up another exercise ends what a visit carries on from" {
  ended = each(used("a", 1), Visit { ..used("a", 1), ending: :skipped }, left_with(0, "other"))
  record = Record { visits: [left_with(3), ended, left_with(2), left_with(0)] }
  expect record.unfinished_visits("move") == [left_with(2), left_with(0)]
  expect record.unfinished_visits("other").is_empty()
}

test "a record that doesn't say which hints were read still opens, and their help counts" {
  visit = `{"exercise":"move","ending":"left","skills":[{"skill":"a","help":3}]}`
  io.save("record", "\{\"visits\":[{visit}]}")
  record = add("record", [left_with(0)])
  expect io.read_text("record").contains(visit)
  (help, expected) = each((u32(0), u32(3)), (1, 3), (4, 4))
  expect used("a", help).continuing(record.unfinished_visits("move")) == used("a", expected)
  expect results(used("b", 0).continuing(record.visits)) == [("b", 0), ("a", 3)]
}
