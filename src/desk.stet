// One exercise as it runs: takes the program's output, the learner's keys and the kernel's word on
// the program, and keeps the attempt up to date. It has no I/O of its own.
import extra/tui { Event }
import ./activity { Activity }
import ./attempt { Attempt, Topic }
import ./condition { View }
import ./display { Display }
import ./habits { Habits }
import ./lesson { Exercise, Setup }
import ./look { Look, stillness }
import ./rewind { Rewind }
import ./screen { Screen }
import ./timekeeper { Timekeeper }
import ./turn { Cue }
import ./typeahead { Stake, Typeahead }

pub type Desk {
  pub readonly setup: Setup,
  pub readonly display: Display,
  pub readonly attempt: Attempt,
  pub readonly typeahead: Typeahead,
  rewind: Rewind = Rewind.new(),
  habits: Habits = Habits.new(),
  timekeeper: Timekeeper = Timekeeper.new(),
  keys_in_doubt: Int = 0,  // Those that were sent blind while a goal was in doubt.
}
  claim if @rewind.checkpoint is some(earlier) { @attempt.is_within_allowance_of(earlier.attempt) }

  // Taking a screen back never changes the time toward the pace, which only a look can add to.
  claim if @rewind.checkpoint is some(earlier) { earlier.attempt.elapsed == @attempt.elapsed }
  claim every method except [look, count_time] { @attempt.elapsed == old @attempt.elapsed }
  claim every method except [look, note_answer] {
    @timekeeper.since_answer.running_since is none
      or @timekeeper.since_answer == old @timekeeper.since_answer
  }

  claim every method except [press, look, release_keys] { @typeahead.held == old @typeahead.held }
  claim every method except [look, note_answer, release_keys] {
    @typeahead.is_answer_due == old @typeahead.is_answer_due
  }

pub fn Desk.new(
  take setup: Setup,
  take exercise: Exercise,
  now: MonotonicTime,
  earlier_hints: [Topic] = [],
) -> Desk {
  claim result.typeahead.held.is_empty() and result.attempt.elapsed == 0s

  Desk {
    display: Display.new(setup.columns, setup.rows, now),
    attempt: Attempt.new(exercise, setup.patience, earlier_hints),
    typeahead: Typeahead.new(now),
    setup,
  }
}

// Takes the program's output, and returns what a terminal would reply to any queries in it.
pub fn Desk.receive(edit self, output: [u8], now: MonotonicTime) -> Text {
  claim last tui.Pane.push(_, pushed) returned replies and pushed == output and replies == result
  claim identical(@attempt, old @attempt) and @has_only_waited_since(old self)

  receipt = @display.receive(output, now)
  if receipt.has_drawn {
    @timekeeper.forget_answer()
    @typeahead.note_drawing(now)
  }

  receipt.replies
}

pub fn Desk.press(edit self, take key: Event) {
  claim @typeahead.held == old @typeahead.held + [key]
  claim @has_only_waited_since(old self)

  @attempt.note_key()
  @rewind.note_key()
  @typeahead.hold(key)
}

pub fn Desk.ask_for_hint(edit self) {
  @attempt.give_hint()
  @rewind.let_stand()
}

// Judges the screen, counts the learner's time, and returns the keys that the program should get
// now. All that the program wrote before `activity` was found has to have been received.
// `is_paused` is true while the coach itself keeps the learner from working.
pub fn Desk.look(
  edit self,
  activity: Activity,
  is_paused: Bool,
  now: MonotonicTime,
) -> List<Event> {
  spec clocks = old @timekeeper

  // Keys go in once each and in order. What one types is never taken for part of an earlier save.
  claim result + @typeahead.held == old @typeahead.held
  claim if not result.is_empty() {
    @typeahead.is_answer_due and not @attempt.watch.is_save_pending
  }

  // A screen isn't finished while the program works, unless it's `ready` and the program has never
  // waited on its terminal.
  claim @habits.has_waited == (old @habits.has_waited or activity is :reading_keys | :unsure)
  claim @display.screen == Screen.of(@display.pane.frame(0))
  claim every Attempt.observe(_, view) returned _ {
    view.screen == @display.screen and not (view.is_finished and @is_at_work(activity))
  }

  // A screen that the program waits on is judged, and only on such a screen is a key answered.
  claim if @must_judge(activity, now - old @display.stirred_at) { has_judged_as_finished() }
  claim if old @typeahead.is_answer_due and not @typeahead.is_answer_due {
    has_judged_as_finished()
  }

  // Just the time since the last look counts toward a hint, and only if both looks know the program
  // to be waiting for the learner.
  claim Attempt.spend.calls.size == 1
  claim before Attempt.spend(_, time) {
    time == 0s
      or (was_found_waiting(activity) and not is_paused and clocks.since_look.reads(time, now))
  }

  claim if @timekeeper.since_look.running_since is some(start) {
    start == now and result.is_empty() and not is_paused and @awaits_key(activity, now)
  }

  // Once the last key is answered, the pace goes by that same time. Or it goes by the time since
  // that answer, if each look since has found the program reading keys, and counted none of it.
  claim Attempt.spend_on_pace.calls.size == if old @typeahead.is_answer_due { 0 } else { 1 }
  claim before Attempt.spend_on_pace(_, time) {
    (last Attempt.spend(_, counted) returned _ and time == counted)
      or (was_found_reading(activity) and not is_paused and clocks.since_answer.reads(time, now))
  }

  claim if @timekeeper.since_answer.running_since is some(start) {
    activity == :reading_keys
      and not @looks_busy()
      and not is_paused
      and result.is_empty()
      and (start == now
        or (clocks.since_answer.running_since == start
          and @attempt.elapsed == old @attempt.elapsed))
  }

  // The harm: the pace's clock is set back or runs fast, or waiting for the program brings hints.
  claim @has_kept_real_time_since(old self, now)
  claim if result.is_empty() and @has_counted_no_time_since(old self) {
    @has_only_waited_since(old self)
  }

  look = @take_look(activity, is_paused, now)
  if look.is_settled() { @judge(look.is_finished(), look.is_certain()) }
  @count_time(look)
  stake = @stake(look)
  @note_answer(look, stake)
  @release_keys(look, stake)
}

// Reads the screen, and decides whose turn it is.
fn Desk.take_look(edit self, activity: Activity, is_paused: Bool, now: MonotonicTime) -> Look {
  @display.read_screen(@typeahead.is_answer_due, now)
  has_new_way = @habits.review(activity, has_answered: not @display.is_stale, now)
  if has_new_way { @typeahead.note_listening(now) }
  look = Look {
    now,
    activity,
    turn: @habits.turn(activity, @cue()),
    is_paused,
    quiet_for: now - @display.stirred_at,
    unchanged_for: now - @display.changed_at,
    is_animated: now - @display.animated_at < stillness,
  }

  @habits.note_look(look)
  look
}

fn Desk.judge(edit self, is_finished: Bool, is_certain: Bool) {
  claim @has_only_waited_since(old self)
  claim any Attempt.observe(_, view) returned _ { view.is_finished == is_finished }

  @rewind.prepare(edit @attempt, @display, is_certain)
  @attempt.observe(View { screen: @display.screen, is_finished })
}

fn Desk.count_time(edit self, look: Look) {
  // While neither stopwatch adds any time, no further hint is allowed.
  claim if @has_counted_no_time_since(old self) { @has_only_waited_since(old self) }

  // A screen stands once the program has waited on it, so no time that counts is ever taken back.
  if look.is_certain() or look.is_learners_time() { @rewind.let_stand() }
  lap = @timekeeper.lap(look, @typeahead)
  @attempt.spend(lap.toward_hint)
  if lap.toward_pace is some(time) { @attempt.spend_on_pace(time) }
}

// The program may be saving, or may have finished a screen that the coach can't be sure of yet.
// Keys only wait out a long save if the kernel can be relied on to say when it's over.
fn Desk.stake(self, look: Look) -> Stake {
  may_be_saving = look.turn != :learner and @attempt.is_save_due()
  if may_be_saving and @habits.is_in_step { return :save }
  if look.is_finished() { return :nothing }
  is_at_stake = if look.turn == :program {
    may_be_saving
  } else {
    @rewind.would_change(@attempt)
      or @attempt.would_change(View { screen: @display.screen, is_finished: true })
  }

  if is_at_stake { :screen } else { :nothing }
}

// Notices when the program has answered the last key.
fn Desk.note_answer(edit self, look: Look, stake: Stake) {
  was_answer_due = @typeahead.is_answer_due
  if look.is_finished() and stake == :nothing {
    @typeahead.note_finished(look.activity, look.is_still(), look.now)
  }

  // A key that draws nothing was answered when the program went back to reading, unless it's Esc.
  if was_answer_due and not @typeahead.is_escape_unanswered() { @timekeeper.note_answer(look) }
}

fn Desk.release_keys(edit self, look: Look, stake: Stake) -> List<Event> {
  keys = @typeahead.release(look.turn, look.activity, look.now, stake)
  if not keys.is_empty() {
    @display.note_key_sent(look.now)
    @habits.note_key_sent(look)
    @timekeeper.note_key_sent()
    @rewind.let_stand()  // What's drawn next may be the answer to this key.
    @attempt.note_key_sent()
  }

  @limit_doubt(if look.activity == :reading_keys { 0 } else { keys.size })
  keys
}

// Keys that go in while the program isn't reading them may be answered before the coach can look.
// Two could open the form again and save it, which would pass for saving the work that was lost.
fn Desk.limit_doubt(edit self, keys_sent: Size) {
  @keys_in_doubt = if @attempt.progress.is_in_doubt() { @keys_in_doubt + keys_sent } else { 0 }
  if @keys_in_doubt > 1 { @attempt.settle() }
}

// Judges the screen that the program left when it ended.
pub fn Desk.look_last(edit self) {
  claim @has_only_waited_since(old self)

  @display.read_last_screen()
  @judge(is_finished: true, is_certain: true)
}

// Every key that the learner pressed has gone in, and the program's answer has been judged.
pub fn Desk.is_caught_up(self) -> Bool {
  @typeahead.held.is_empty() and not @typeahead.is_answer_due
}

// The kernel can't say when a program starts to wait, so the coach looks often while things happen.
pub fn Desk.time_to_next_look(self, now: MonotonicTime) -> Duration {
  if now - @display.stirred_at < 100ms or not @typeahead.held.is_empty() { 5ms } else { 100ms }
}

fn Desk.cue(self) -> Cue {
  view = View { screen: @display.screen, is_finished: true }
  if @setup.busy.holds(view) { return :busy }
  if not @setup.ready.is_given() { return :silent }
  if not @setup.ready.holds(view) { return :not_ready }
  if @display.is_stale { :stale } else { :ready }
}

spec fn Desk.looks_busy(self) -> Bool {
  @setup.busy.is_true(View { screen: @display.screen, is_finished: true })
}

spec fn Desk.looks_ready(self) -> Bool {
  @setup.ready.is_true(View { screen: @display.screen, is_finished: true })
}

spec fn Desk.is_at_work(self, activity: Activity) -> Bool {
  @looks_busy() or (activity == :working and (@habits.has_waited or not @looks_ready()))
}

// The program is reading keys. Or else it has never waited on its terminal, and its screen has been
// `ready` and quiet for a moment.
spec fn Desk.must_judge(self, activity: Activity, quiet_for: Duration) -> Bool {
  is_believed = not @habits.has_waited and @looks_ready() and quiet_for >= 300ms
  not @looks_busy() and (activity == :reading_keys or is_believed)
}

spec fn has_judged_as_finished() -> Bool {
  any Desk.judge(_, is_finished, _) returned _ { is_finished }
}

spec fn was_found_reading(activity: Activity) -> Bool {
  activity == :reading_keys and Desk.cue returned :ready | :stale | :not_ready | :silent
}

spec fn was_found_waiting(activity: Activity) -> Bool {
  was_found_reading(activity) or (activity is :unsure | :asleep and Desk.cue returned :ready)
}

// The screen is still, and the kernel or a fresh `ready` screen says that it awaits a key.
spec fn Desk.awaits_key(self, activity: Activity, now: MonotonicTime) -> Bool {
  is_fresh = @looks_ready() and not @display.is_stale
  now - @display.changed_at >= 300ms
    and not @looks_busy()
    and (activity == :reading_keys or (activity is :unsure | :asleep and is_fresh))
}

// The pace's clock has stood still, or has gone forward by just what one stopwatch read.
spec fn Desk.has_kept_real_time_since(self, was: Desk, now: MonotonicTime) -> Bool {
  (before, clocks) = (was.attempt.elapsed, was.timekeeper)
  @attempt.elapsed >= before
    and (@attempt.elapsed == before
      or (clocks.since_look.running_since is some(start)
        and @attempt.elapsed == before + (now - start))
      or (clocks.since_answer.running_since is some(start)
        and @attempt.elapsed == before + (now - start)))
}

spec fn Desk.has_counted_no_time_since(self, was: Desk) -> Bool {
  (was.timekeeper.since_look.running_since is none or @timekeeper.since_look.running_since is none)
    and (was.timekeeper.since_answer.running_since is none
      or @attempt.elapsed == was.attempt.elapsed)
}

// No topic's allowance of hints has grown, even for an attempt that goes back to its checkpoint.
spec fn Desk.has_only_waited_since(self, was: Desk) -> Bool {
  @standing().is_within_allowance_of(was.standing())
}

spec fn Desk.standing(self) -> Attempt {
  if @rewind.checkpoint is some(earlier) { earlier.attempt } else { @attempt }
}
