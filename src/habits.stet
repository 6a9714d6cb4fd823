// What the coach has learned of the way that a program waits for keys.
import ./activity { Activity }
import ./look { Look, stillness }
import ./turn { Cue, Turn, whose_turn }
import ./typeahead { longest_hold }

pub type Habits {
  pub readonly has_waited: Bool = false,  // It has waited on its terminal, alone or not.
  pub readonly is_in_step: Bool = false,  // It was surely waiting at the last key, or since.
  vouched_at: MonotonicTime? = none,      // When it last read keys plainly, if it still does.
  tried_at: MonotonicTime? = none,        // When the last key went in, if long after that.
}

pub fn Habits.new() -> Habits { Habits {} }

// A program may read keys plainly at a login, and from then on in a way that looks like work. It's
// found out when a key that could wait no longer is answered at once, and then this returns true.
pub fn Habits.review(
  edit self,
  activity: Activity,
  has_answered: Bool,
  now: MonotonicTime,
) -> Bool {
  if activity is :reading_keys | :unsure { @has_waited = true }
  if activity == :reading_keys {
    @vouched_at = now
    @tried_at = none
    return false
  }

  is_found_out = has_answered and @tried_at.take() is some(at) and now - at < stillness
  if is_found_out { @vouched_at = none }
  is_found_out
}

pub fn Habits.turn(self, activity: Activity, cue: Cue) -> Turn {
  whose_turn(activity, cue, @has_waited, has_read_keys: @vouched_at is not none)
}

pub fn Habits.note_look(edit self, look: Look) {
  if look.is_certain() { @is_in_step = true }
}

pub fn Habits.note_key_sent(edit self, look: Look) {
  @is_in_step = look.is_certain()
  is_overdue = @vouched_at is some(at) and look.now - at >= longest_hold
  @tried_at = if is_overdue and look.activity is :unsure | :asleep { look.now } else { none }
}
