// Whether the learner is waiting for the program or the program for the learner, and for how long.
import ./activity { Activity }

pub type Turn = learner | program | unknown

// What the course's `busy` and `ready` lines make of the screen. It's `stale` if it looks ready,
// but hasn't changed since the last key, and `silent` if the course has no `ready` line.
pub type Cue = busy | ready | stale | not_ready | silent

// The kernel's word comes first, and the screen settles what it can't. A program that has been seen
// to wait for keys plainly is taken to be at work when it waits in any other way. One that has
// never waited on its terminal may check for keys as it runs, so its `ready` screens are believed.
pub table whose_turn(activity: Activity, cue: Cue, has_waited: Bool, has_read_keys: Bool) -> Turn {
  _             | :busy      | _    | _     => :program
  :reading_keys | _          | _    | _     => :learner
  :working      | _          | true | _     => :program
  :working      | :silent    | _    | _     => :program
  _             | :ready     | _    | _     => :learner
  _             | :not_ready | _    | _     => :program
  _             | :stale     | _    | _     => :unknown
  _             | :silent    | _    | true  => :program
  _             | :silent    | _    | false => :unknown
}

// After a longer gap between looks, as when the coach was suspended, nobody knows whose time it
// was.
pub const longest_gap = 1s

// Measures the time that's the learner's own.
pub type Stopwatch { pub readonly running_since: MonotonicTime? = none }

pub fn Stopwatch.new() -> Stopwatch { Stopwatch {} }

// Returns the time since the last lap if it was the learner's at both ends, and otherwise none of
// it.
pub fn Stopwatch.lap(edit self, is_learners: Bool, now: MonotonicTime) -> Duration {
  claim (@running_since is not none) == is_learners
  claim if not is_learners or old @running_since is none { result == 0s }
  claim if old @running_since is some(start) and is_learners and now - start <= longest_gap {
    result == now - start
  }

  previous = @running_since
  @running_since = if is_learners { now } else { none }
  start = previous else return 0s
  if is_learners and now - start <= longest_gap { now - start } else { 0s }
}

test "only time between two of the learner's looks is counted" {
  var watch = Stopwatch.new()
  start = Clock.monotonic()
  expect watch.lap(true, start) == 0s
  expect watch.lap(true, start + 100ms) == 100ms
  expect watch.lap(false, start + 200ms) == 0s
  expect watch.lap(true, start + 300ms) == 0s
  expect watch.lap(true, start + 1h) == 0s
  expect watch.lap(true, start + 1h + 50ms) == 50ms
}
