// One try at one exercise: when to give a hint, and which.
import json { Json }
import ./condition { View }
import ./credit { all_reached }
import ./damage { Watch }
import ./lesson { Exercise, Mistake, pace_skill }
import ./progress { Progress }

// What a hint is about, by its position in the exercise.
pub type Topic = goal(Size) | mistake(Size) | form(Size) | pace
pub Topic is Json

// `level` is the hint's position among its topic's hints.
pub data Hint { topic: Topic, level: Size }

// This has a row of its own on the panel, so it's never an attempt's `hint`.
const pace_hint = Hint { topic: :pace, level: 0 }

// A learner who keeps pressing keys gets this many times the patience of one who has stopped.
const wandering_factor = 3

pub type Attempt {
  pub readonly progress: Progress,
  pub readonly watch: Watch,
  pub readonly hint: Hint? = none,      // This is the one on display.
  pub readonly mistake: Size? = none,   // This is the one on the program's screen.
  pub readonly given: List<Hint> = [],  // A hint that's repeated is only listed once.
  pub readonly elapsed: Duration = 0s,  // The learner's time toward the pace, since this try began.
  suspected: Size? = none,              // This is only a mistake if a goal in doubt is undone.
  answered: List<Size> = [],            // It would take a key to make these mistakes again.
  patience: Duration,
  idle: Duration = 0s,     // The learner's time since their last key, hint or goal.
  stalled: Duration = 0s,  // The learner's time since their last hint or goal.
}
  // The hint on display is on the record, and no earlier one on its topic was more specific.
  claim if @hint is some(shown) {
    @given.has(shown) and every earlier in @given {
      if earlier.topic == shown.topic { earlier.level <= shown.level }
    }
  }

  claim every hint in @given {
    hint.level < count_about(@given, hint.topic)
      and hint.level < list_size(@progress.exercise, hint.topic)
  }

  // The watch goes by the exercise's own forms and `changes` lines.
  claim identical(@watch.forms, @progress.exercise.forms)
  claim identical(@watch.allowed, @progress.exercise.changes)

  // While damage stands, the hint on display is about the newest. It goes when none stands.
  claim if @watch.damage.first() is some(newest) {
    @hint?.topic == :form(newest.record.form)
  } else {
    @hint?.topic is not some(:form(_))
  }

  // The hint on pace never takes another's place, and it's on the record whenever it shows.
  claim @hint?.topic != :pace and count_about(@given, :pace) <= 1
  claim if @elapsed > 0s and @is_behind() { @was_slow_in("speed") }

  // Only time moves the pace's clock or brings its hint, and nothing starts that clock again.
  claim every method except [spend_on_pace] {
    @elapsed == old @elapsed and @was_slow_in("speed") == (old self).was_slow_in("speed")
  }

  claim every method {
    identical(@progress.exercise, old @progress.exercise) and (old @given).is_prefix_of(@given)
  }

  // Only a screen changes the credit, or the end of a doubt.
  claim every method except [observe, settle] { identical(@progress, old @progress) }

  // Only a screen changes the damage, or a key that ends the wait to judge a save.
  claim every method except [observe, note_key_sent, hint_about_damage] {
    identical(@watch, old @watch)
  }

// `earlier` has the topic of each hint that the learner had before they left this exercise and came
// back. The course may have lost some of those since.
pub fn Attempt.new(take exercise: Exercise, patience: Duration, earlier: [Topic] = []) -> Attempt {
  claim every topic: Topic {
    count_about(result.given, topic)
      == min(earlier.count(other => other == topic), list_size(old exercise, topic))
  }

  claim result.elapsed == 0s

  var given = List<Hint>()
  for topic in earlier {
    level = given.count(hint => hint.topic == topic)
    if level < hint_count(exercise, topic) { given.push(Hint { topic, level }) }
  }

  watch = Watch.new(exercise.forms, exercise.changes)
  Attempt { progress: Progress.new(exercise), watch, given, patience }
}

pub fn Attempt.is_finished(self) -> Bool {
  claim result
    == ((every status in @progress.statuses { status == :reached })
      and @watch.damage.is_empty()
      and not @watch.is_save_pending)

  @progress.is_complete() and @watch.is_clear()
}

pub fn Attempt.observe(edit self, view: View) {
  claim identical(@progress, (old @progress).after(view))
  claim identical(@watch, (old @watch).after(view))
  claim @is_within_allowance_of(old self)

  // A screen only brings a hint about a mistake that it shows, or one that waited on a doubt, or
  // about a save that damages a further field.
  claim every hint in @given {
    (old @given).has(hint)
      or (hint.topic is :form(_) and @has_damage_untold_by(old self))
      or (hint.topic is :mistake(at)
        and (old @suspected == at or @progress.exercise.mistakes[at].when.is_true(view)))
  }

  // A save that damages a further field brings its form's next hint at once.
  claim if @has_damage_untold_by(old self) {
    @hint is some(hint) and hint.level == min(count_about(old @given, hint.topic), 2)
  }

  // While damage stands, goals and mistakes bring no hints.
  claim if not @watch.damage.is_empty() {
    every hint in @given { (old @given).has(hint) or hint.topic is :form(_) }
  }

  claim if @suspected is some(at) {
    old @suspected == at or @progress.exercise.mistakes[at].when.is_true(view)
  }

  // On a finished screen, the mistake that's noted is the first that's watched for and shows.
  claim if view.is_finished { @is_first_made(@mistake, view) }

  // A mistake that's newly made gets its hint at once, unless damage stands.
  claim if old @suspected is none { @has_answered_since(old self) }

  // This comes first, so that a save which does damage brings no hint about a mistake as well.
  var watch = copy @watch
  watch.observe(view)
  @hint_about_damage(watch)
  prove every hint in @given {
    (old @given).has(hint) or (hint.topic is :form(_) and @has_damage_untold_by(old self))
  }

  before = @progress.statuses
  @progress.observe(view)
  if any goal in 0..before.size { before[goal] != :reached and @progress.counts(goal) } {
    if @watch.damage.is_empty() { @hint = none }
    @restart_clocks()
  }

  @review_suspicion()
  @watch_for_mistakes(view)
}

// Whether this screen would change the credit, bring a new hint, show a mistake to be mended, or
// bear on what a save does.
pub fn Attempt.would_change(self, view: View) -> Bool {
  var next = copy self
  next.observe(view)
  next.progress.statuses != @progress.statuses
    or next.given != @given
    or next.mistake != @mistake
    or next.watch != @watch
}

// Whether the outcome may hang on a save's message.
pub fn Attempt.is_save_due(self) -> Bool { @progress.is_keeper_due() or @watch.is_save_due() }

pub fn Attempt.settle(edit self) {
  claim @progress.statuses == old @progress.fallback
  claim @is_within_allowance_of(old self)

  @progress.settle()
  @review_suspicion()
}

// Takes the watch's next state, and keeps the hint on the newest damage that stands.
fn Attempt.hint_about_damage(edit self, take watch: Watch) {
  proved require identical(watch.forms, @watch.forms) and identical(watch.allowed, @watch.allowed)
  claim identical(@watch, old watch) and @is_within_allowance_of(old self)
  claim @mistake == old @mistake and @suspected == old @suspected and @answered == old @answered

  // Further damage brings its form's next hint, and naming other damage after a mend is no hint.
  claim if @has_damage_untold_by(old self) {
    @hint is some(hint)
      and hint.level == min(count_about(old @given, hint.topic), 2)
      and @given == if (old @given).has(hint) { old @given } else { old @given + [hint] }
  } else {
    @given == old @given
  }

  newest = watch.damage.first() else {
    if not @watch.damage.is_empty() { @hint = none }
    @watch = watch
    return
  }

  // One screen may bring two saves, so a form can have damage and no hint so far.
  topic = Topic.form(newest.record.form)
  latest = @given.filter(hint => hint.topic == topic).max_by(hint => hint.level)
  if latest is some(hint) and @watch.damage.has(newest) {
    @hint = hint
    @watch = watch
    return
  }

  hint = @next_hint(topic)
  @given.push_unique(hint)
  @hint = hint
  @watch = watch
  @restart_clocks()
}

fn Attempt.watch_for_mistakes(edit self, view: View) {
  claim if not @watch.damage.is_empty() { @hint == old @hint and @given == old @given }
  claim every hint in @given {
    (old @given).has(hint)
      or (hint.topic is :mistake(at) and @progress.exercise.mistakes[at].when.is_true(view))
  }

  claim if @suspected is some(at) {
    old @suspected == at or @progress.exercise.mistakes[at].when.is_true(view)
  }

  claim if view.is_finished and not @progress.is_in_doubt() { @is_first_made(@mistake, view) }

  mistakes = @progress.exercise.mistakes
  seen = mistakes.find_where(mistake => @is_watched(mistake) and mistake.when.holds(view))

  // A mistake that vanishes while the program redraws hasn't been mended.
  if seen is none and not view.is_finished { return }
  if seen is some(at) and @progress.counts(mistakes[at].until) {
    @suspected = at
  } else {
    @note(seen)
  }
}

fn Attempt.review_suspicion(edit self) {
  claim if not @watch.damage.is_empty() { @hint == old @hint and @given == old @given }
  claim every hint in @given {
    (old @given).has(hint) or (hint.topic is :mistake(at) and old @suspected == at)
  }

  if @progress.is_in_doubt() { return }
  at = @suspected.take() else return
  if @is_watched(@progress.exercise.mistakes[at]) { @note(at) }
}

fn Attempt.note(edit self, seen: Size?) {
  claim @mistake == seen and @has_answered_since(old self)
  claim @is_within_allowance_of(old self)

  if seen == @mistake { return }
  @mistake = seen
  mistake = seen else return
  if @answered.has(mistake) { return }
  @answered.push(mistake)
  if @watch.damage.is_empty() { @give(:mistake(mistake)) }
}

// This goes by the fallback, since the screen that shows a mistake may be gone when a doubt ends.
fn Attempt.is_watched(self, mistake: Mistake) -> Bool {
  statuses = @progress.fallback
  credit.permits(@progress.exercise, statuses, mistake.goal) and statuses[mistake.until] != :reached
}

pub fn Attempt.note_key(edit self) { @idle = 0s }

// A key that goes to the program may make any mistake again, but the one that's still showing.
// What it types is no part of an earlier save.
pub fn Attempt.note_key_sent(edit self) {
  claim not @watch.is_save_pending
  claim if not old @watch.is_save_pending { identical(@watch, old @watch) }

  @answered = if @mistake is some(mistake) { [mistake] } else { [] }
  var watch = copy @watch
  watch.settle()
  @hint_about_damage(watch)
}

// Counts time in which it was the learner's turn. No other time may be passed here.
pub fn Attempt.spend(edit self, learner_time: Duration) {
  claim if learner_time <= 0s { identical(self, old self) }
  claim if old @idle + learner_time < @patience and old @stalled + learner_time < @patience * 3 {
    @hint == old @hint and @given == old @given
  }

  claim (@hint == old @hint and @given == old @given) or (old self).calls_for(@hint)

  if learner_time <= 0s { return }
  @idle += learner_time
  @stalled += learner_time
  if @idle >= @patience or @stalled >= @patience * wandering_factor { @give_hint() }
}

// Counts time toward the pace. As for `spend`, it has to have been the learner's turn.
pub fn Attempt.spend_on_pace(edit self, learner_time: Duration) {
  claim @elapsed
    == old @elapsed
      + if learner_time > 0s and not (old self).is_finished() { learner_time } else { 0s }

  // The hint is never given within the pace, or for an exercise that has none.
  claim @given == old @given
    or (@given == old @given + [Hint { topic: :pace, level: 0 }]
      and @progress.exercise.pace is some(pace)
      and @elapsed >= pace)

  // The harm: being slow costs a tick, a finish, the hint on display or the time toward the next.
  claim identical(self, Attempt { ..old self, elapsed: @elapsed, given: @given })
  claim if @elapsed == old @elapsed { identical(self, old self) }

  if learner_time <= 0s or @is_finished() { return }
  @elapsed += learner_time
  if @progress.exercise.pace is some(pace) and @elapsed >= pace { @given.push_unique(pace_hint) }
}

pub fn Attempt.is_behind(self) -> Bool {
  @progress.exercise.pace is some(pace) and @elapsed >= pace
}

// Gives the next hint for the newest damage, or else the mistake that's on the screen, or else the
// first goal that's due.
pub fn Attempt.give_hint(edit self) {
  claim (old self).calls_for(@hint)

  if @watch.damage.first() is some(newest) { return @give(:form(newest.record.form)) }
  if @mistake is some(mistake) { return @give(:mistake(mistake)) }
  for goal in 0..@progress.statuses.size {
    if @progress.is_due(goal) { return @give(:goal(goal)) }
  }
}

fn Attempt.give(edit self, topic: Topic) {
  proved require @may_hint_at(topic)

  // Each hint goes one step past those already given, until the last, which is repeated.
  claim @hint is some(hint)
    and hint.topic == topic
    and hint.level == min(count_about(old @given, topic), list_size(@progress.exercise, topic) - 1)
  claim @hint is some(hint)
    and @given == if (old @given).has(hint) { old @given } else { old @given + [hint] }

  hint = @next_hint(topic)
  @given.push_unique(hint)
  @hint = hint
  @restart_clocks()
}

fn Attempt.next_hint(self, topic: Topic) -> Hint {
  last = hint_count(@progress.exercise, topic) - 1
  Hint { topic, level: min(@given.count(other => other.topic == topic), last) }
}

fn Attempt.restart_clocks(edit self) {
  @idle = 0s
  @stalled = 0s
}

// A topic that the exercise doesn't have, as after an edit to the course, has no hints.
fn hint_count(exercise: Exercise, topic: Topic) -> Size {
  claim result == list_size(exercise, topic)

  match topic {
    :goal(at) => exercise.goals.get(at)?.hints.size else 0
    :mistake(at) => exercise.mistakes.get(at)?.hints.size else 0
    :form(at) => if at < exercise.forms.size { damage.hint_count } else { 0 }
    :pace => if exercise.pace is none { 0 } else { 1 }
  }
}

pub fn Attempt.hint_text(self) -> Text? {
  hint = try @hint
  match hint.topic {
    :goal(goal) => @progress.exercise.goals[goal].hints[hint.level]
    :mistake(mistake) => @progress.exercise.mistakes[mistake].hints[hint.level]
    :form(_) => (@watch.hints() else panic("this hint goes when its damage does"))[hint.level]
    :pace => panic("the hint on pace has a row of its own")
  }
}

// How many different hints count as help with this skill.
pub fn Attempt.hints_for(self, skill: Str) -> Int {
  spec exercise = @progress.exercise
  claim result >= 0
  claim (result > 0)
    == (@was_careless_in(skill)
      or @was_slow_in(skill)
      or any at, goal in exercise.goals { goal.skill == skill and @was_hinted(at) })

  // The hint on pace counts once, however often it has come.
  claim result
    == @given.count(hint => hint.topic != :pace and skill_of(exercise, hint.topic) == skill)
      + if @was_slow_in(skill) { 1 } else { 0 }

  @given.count(hint => skill_of(@progress.exercise, hint.topic) == skill)
}

// The skill that a topic's hints count against.
fn skill_of(exercise: Exercise, topic: Topic) -> Str {
  match topic {
    :goal(at) => exercise.goals[at].skill
    :mistake(at) => exercise.goals[exercise.mistakes[at].goal].skill
    :form(at) => exercise.forms[at].skill
    :pace => pace_skill
  }
}

pub spec fn Attempt.was_slow_in(self, skill: Str) -> Bool {
  skill == "speed" and @given.has(Hint { topic: :pace, level: 0 })
}

pub spec fn Attempt.was_careless_in(self, skill: Str) -> Bool {
  any hint in @given {
    hint.topic is :form(at) and @progress.exercise.forms[at].skill == skill
  }
}

pub spec fn Attempt.was_hinted(self, goal: Int) -> Bool {
  any hint in @given {
    (hint.topic is :goal(at) and at == goal)
      or (hint.topic is :mistake(at) and @progress.exercise.mistakes[at].goal == goal)
  }
}

// The most hints that there can have been on a topic if the learner only waits from now on: no
// more for a goal, and one more for a mistake that their last key could have made.
pub spec fn Attempt.allowance(self, topic: Topic) -> Int {
  claim 0 <= result - count_about(@given, topic) <= if topic is :mistake(_) { 1 } else { 0 }

  count_about(@given, topic) + if topic is :mistake(at) and not @answered.has(at) { 1 } else { 0 }
}

// A form's hints have no such allowance, since they come with the saves that the program shows.
pub spec fn Attempt.is_within_allowance_of(self, earlier: Attempt) -> Bool {
  every topic: Topic {
    topic is :form(_) or @allowance(topic) <= earlier.allowance(topic)
  }
}

spec fn Attempt.may_hint_at(self, topic: Topic) -> Bool {
  newest = @watch.damage.first() else return topic is :goal(_) | :mistake(_)
  topic == :form(newest.record.form)
}

// The newest damage is a further field, or its form had had no hint.
spec fn Attempt.has_damage_untold_by(self, was: Attempt) -> Bool {
  newest = @watch.damage.first() else return false
  not was.watch.damage.has(newest) or count_about(was.given, :form(newest.record.form)) == 0
}

spec fn count_about(hints: [Hint], topic: Topic) -> Int { hints.count(hint => hint.topic == topic) }

spec fn list_size(exercise: Exercise, topic: Topic) -> Int {
  match topic {
    :goal(at) if at < exercise.goals.size => exercise.goals[at].hints.size
    :mistake(at) if at < exercise.mistakes.size => exercise.mistakes[at].hints.size
    :form(at) if at < exercise.forms.size => 3
    :pace if exercise.pace is not none => 1
    else => 0
  }
}

// The hint is about the newest damage, or else the mistake that's noted, or else the first goal
// that's due, if there is one.
spec fn Attempt.calls_for(self, hint: Hint?) -> Bool {
  if @watch.damage.first() is some(newest) { return hint?.topic == :form(newest.record.form) }
  if @mistake is some(mistake) { return hint?.topic == :mistake(mistake) }
  if not any goal in 0..@progress.statuses.size { @progress.is_due(goal) } { return hint == @hint }
  hint?.topic is some(:goal(goal))
    and @progress.is_due(goal)
    and every earlier in 0..goal { not @progress.is_due(earlier) }
}

spec fn Attempt.has_answered_since(self, was: Attempt) -> Bool {
  at = @mistake else return true
  if not @watch.damage.is_empty() { return true }
  was.mistake == at or was.answered.has(at) or (@hint is some(hint) and hint.topic == :mistake(at))
}

spec fn Attempt.is_first_made(self, noted: Size?, view: View) -> Bool {
  mistakes = @progress.exercise.mistakes
  match noted {
    some(at) => at < mistakes.size
      and @is_being_made(mistakes[at], view)
      and every other in 0..at { not @is_being_made(mistakes[other], view) }
    none => every mistake in mistakes { not @is_being_made(mistake, view) }
  }
}

spec fn Attempt.is_being_made(self, mistake: Mistake, view: View) -> Bool {
  all_reached(@progress.statuses, @progress.exercise.goals[mistake.goal].after)
    and @progress.statuses[mistake.until] != :reached
    and mistake.when.is_true(view)
}
