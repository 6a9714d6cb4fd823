// Passes the learner's keys on one at a time. If a quick typist's keys went in together, the
// program would draw over a goal's screen before the coach had seen it.
import extra/tui { Event }
import ./activity { Activity }
import ./turn { Turn }

// Output that has paused for this long is worth looking at.
pub const settling_time = 20ms

const unanswered_wait = 25ms  // The wait after a key that draws nothing.
const drawing_wait = 100ms    // The longest wait for drawing to pause.

// Curses waits up to a second after Esc, to see whether it begins a sequence. A key that comes
// meanwhile is answered along with it, and the screen between them is gone at once.
const escape_wait = 1.1s

// A program that's at work for longer than this may be checking for keys as it goes.
pub const longest_hold = 5s

// What a key could take away before it has been judged: a screen that the credit depends on, or the
// message of a save that's under way. A save may take 30 s, and needs time to start and to draw.
pub table Stake | patience: Duration {
  nothing       | longest_hold
  screen        | longest_hold
  save          | 31s
}

// Without the kernel's word, a program may be slow to answer a key, or may have ignored it.
const unvouched_wait = 2s

pub type Typeahead {
  pub readonly held: List<Event> = [],
  pub readonly is_answer_due: Bool = false,  // The program may still be busy with the last key.
  sent_at: MonotonicTime,
  was_escape: Bool = false,         // The last key that was sent was Esc.
  was_escape_early: Bool = false,   // That Esc went in before the program had finished.
  drawn_at: MonotonicTime? = none,  // The latest drawing since a key was sent.
  listened_at: MonotonicTime,       // The latest look at which there was nothing to wait for.
}

pub fn Typeahead.new(now: MonotonicTime) -> Typeahead {
  claim result.held.is_empty()

  Typeahead { sent_at: now, listened_at: now }
}

pub fn Typeahead.hold(edit self, take key: Event) {
  claim @held == old @held + [key]

  @held.push(key)
}

pub fn Typeahead.note_drawing(edit self, now: MonotonicTime) {
  claim @held == old @held

  @drawn_at = now
}

// What was taken for work was a wait for a key, so the keys that follow can be held afresh.
pub fn Typeahead.note_listening(edit self, now: MonotonicTime) {
  claim @held == old @held

  @listened_at = now
}

// The program's screen is finished, which may be its answer to the last key. Without the kernel's
// word, it may be the answer to an earlier one, so it also has to be still.
pub fn Typeahead.note_finished(edit self, activity: Activity, is_still: Bool, now: MonotonicTime) {
  claim @held == old @held

  // Curses may still be waiting on that Esc, while what it drew answers an earlier key.
  if @was_escape_early and now - @sent_at < escape_wait { return }
  is_last = activity == :reading_keys
    or (is_still and @drawn_at is not none)
    or now - @sent_at >= unvouched_wait
  if is_last and @is_answered(false, activity, now) { @is_answer_due = false }
}

pub fn Typeahead.is_escape_unanswered(self) -> Bool { @was_escape and @is_answer_due }

// Returns the keys that the program should get now.
pub fn Typeahead.release(
  edit self,
  turn: Turn,
  activity: Activity,
  now: MonotonicTime,
  stake: Stake = :nothing,
) -> List<Event> {
  // No key is made up, lost or reordered, and none is held for ever.
  claim result + @held == old @held
  claim @is_answer_due == (old @is_answer_due or not result.is_empty())
  spec longest_wait = if old @was_escape { escape_wait } else { drawing_wait }
  spec longest_work = if stake == :save { 31s } else { 5s }
  claim if now - old @listened_at >= longest_work and now - old @sent_at >= longest_wait {
    result.is_empty() == (old @held).is_empty()
  }

  // Only an interrupt gets past a save of up to 30 s.
  claim if stake == :save and now - old @listened_at <= 30s and not (old @held).any(is_interrupt) {
    result.is_empty()
  }

  must_wait = turn == :program or stake != :nothing
  if not must_wait { @listened_at = now }
  count = @ready_count(must_wait, stake, activity, now)
  if count == 0 { return [] }
  @sent_at = now
  @was_escape = is_escape(@held[count - 1])
  @was_escape_early = @was_escape and (must_wait or @is_answer_due)
  @is_answer_due = true
  @drawn_at = none
  released = copy @held[..count]
  @held.remove_range(0, count)
  released
}

fn Typeahead.ready_count(
  self,
  must_wait: Bool,
  stake: Stake,
  activity: Activity,
  now: MonotonicTime,
) -> Size {
  next = @held.first() else return 0
  if @held.find_where(is_interrupt) is some(at) { return at + 1 }

  // A program may read keys while it saves, and only answer them afterward.
  is_listening = activity == :reading_keys and stake != :save
  is_at_work = must_wait and not is_listening and now - @listened_at < stake.patience

  // Esc may be meant to cancel that work.
  if is_at_work and (stake != :nothing or not is_escape(next)) { return 0 }
  if @is_answered(is_escape(next), activity, now) { 1 } else { 0 }
}

fn Typeahead.is_answered(
  self,
  is_next_escape: Bool,
  activity: Activity,
  now: MonotonicTime,
) -> Bool {
  drawn_at = @drawn_at else return now - @sent_at >= silent_wait(@was_escape, is_next_escape)
  activity == :reading_keys or now - drawn_at >= settling_time or now - @sent_at >= drawing_wait
}

// How long the next key waits for one that has drawn nothing. Some programs are left by pressing
// Esc twice in quick succession, so the second can't wait long.
table silent_wait(was_escape: Bool, is_next_escape: Bool) -> Duration {
  false | _     => unanswered_wait
  true  | true  => drawing_wait
  true  | false => escape_wait
}

fn is_escape(key: Event) -> Bool { key is :key(:escape, _) }

fn is_interrupt(key: Event) -> Bool { key is :key(:char('c' | '\\' | 'z'), :ctrl) }
