// What the coach finds at one look at the program, and what follows from that.
import ./activity { Activity }
import ./turn { Turn }
import ./typeahead { settling_time }

// A screen that has changed within this time may be showing progress, as a spinner does.
pub const stillness = 300ms

pub data Look {
  now: MonotonicTime,
  activity: Activity,
  turn: Turn,
  is_paused: Bool,          // The coach itself is keeping the learner from working.
  quiet_for: Duration,      // Since the latest drawing, or key sent.
  unchanged_for: Duration,  // Since the latest change to what's on the screen.
  is_animated: Bool,        // A change that answered no key came within `stillness`.
}

// The kernel vouches that the program is waiting for a key.
pub fn Look.is_certain(self) -> Bool { @turn == :learner and @activity == :reading_keys }

// The screen is worth judging.
pub fn Look.is_settled(self) -> Bool { @quiet_for >= settling_time or @is_certain() }

pub fn Look.is_still(self) -> Bool { @quiet_for >= stillness }

// The program is taken to be waiting for a key on this screen.
pub fn Look.is_finished(self) -> Bool {
  @is_settled() and (@turn == :learner or (@turn == :unknown and @is_still()))
}

// The program would get a key at once, and the learner is free to press one.
pub fn Look.is_listening(self) -> Bool { @is_certain() and not @is_paused }

// Nobody can tell whether a program that's running on a `ready` screen is at work.
pub fn Look.is_learners_time(self) -> Bool {
  @turn == :learner and @activity != :working and not @is_paused and @unchanged_for >= stillness
}
