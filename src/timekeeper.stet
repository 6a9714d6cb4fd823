// Measures the time that's the learner's own.
import ./look { Look }
import ./typeahead { Typeahead }

// After a longer gap between looks, as when the coach was suspended, nobody knows whose time it
// was.
const longest_gap = 1s

pub type Stopwatch { pub readonly running_since: MonotonicTime? = none }

// One that's already running goes on as it was.
fn Stopwatch.start(edit self, now: MonotonicTime) { @running_since = @running_since else now }

// Returns the time for which it ran, if it was running and that time can be believed.
fn Stopwatch.stop(edit self, now: MonotonicTime) -> Duration? {
  time = now - try @running_since.take()
  if time <= longest_gap { time } else { none }
}

// Returns the time since the last lap if it was the learner's at both ends, and otherwise none of
// it.
fn Stopwatch.lap(edit self, is_learners: Bool, now: MonotonicTime) -> Duration {
  claim (@running_since is not none) == is_learners
  claim if not is_learners or old @running_since is none { result == 0s }
  claim if old @running_since is some(start) and is_learners and now - start <= longest_gap {
    result == now - start
  }

  time = @stop(now)
  if not is_learners { return 0s }
  @start(now)
  time else 0s
}

pub spec fn Stopwatch.reads(self, time: Duration, now: MonotonicTime) -> Bool {
  @running_since is some(start) and time == now - start
}

// `since_look` runs while the screen is still. That leaves out the moment after each key's answer,
// which is all the time that a quick typist takes, so the pace also goes by `since_answer`.
pub type Timekeeper {
  pub readonly since_look: Stopwatch = Stopwatch {},

  // This runs while the program is listening and has drawn nothing more, until the pace counts it.
  pub readonly since_answer: Stopwatch = Stopwatch {},
}

// The time that one look adds. `toward_pace` is none while a key may still be answered.
pub data Lap { toward_hint: Duration, toward_pace: Duration? }

pub fn Timekeeper.new() -> Timekeeper { Timekeeper {} }

pub fn Timekeeper.lap(edit self, look: Look, typeahead: Typeahead) -> Lap {
  toward_hint = @since_look.lap(look.is_learners_time(), look.now)
  if not look.is_listening() { @forget_answer() }

  // Curses seems to be reading keys while it takes a second over Esc. No key starts the pace's time
  // again, so those seconds would add up.
  if typeahead.is_answer_due { return Lap { toward_hint, toward_pace: none } }

  // An answer may turn out to be a spinner's first frame. So the time after it is only the
  // learner's once the screen has stayed still, or their next key has come and nothing is moving.
  has_next_key = not typeahead.held.is_empty() and not look.is_animated
  after_answer = if look.is_learners_time() or has_next_key {
    @since_answer.stop(look.now)
  } else {
    none
  }

  Lap { toward_hint, toward_pace: after_answer else toward_hint }
}

pub fn Timekeeper.note_answer(edit self, look: Look) {
  if look.is_listening() { @since_answer.start(look.now) }
}

// Once the program draws more or stops listening, the time since its answer can't be counted.
pub fn Timekeeper.forget_answer(edit self) { @since_answer = Stopwatch {} }

// The time from here on is the program's, even if its work is over by the next look.
pub fn Timekeeper.note_key_sent(edit self) { self = Timekeeper.new() }

test "only time between two of the learner's looks is counted" {
  var watch = Stopwatch {}
  start = Clock.monotonic()
  expect watch.lap(true, start) == 0s
  expect watch.lap(true, start + 100ms) == 100ms
  expect watch.lap(false, start + 200ms) == 0s
  expect watch.lap(true, start + 300ms) == 0s
  expect watch.lap(true, start + 1h) == 0s
  expect watch.lap(true, start + 1h + 50ms) == 50ms
}
