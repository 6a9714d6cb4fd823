// One exercise as it runs: takes the program's output, the learner's keys and the kernel's word on
// the program, and keeps the attempt up to date. It has no I/O of its own.
import extra/tui { Event }
import ./activity { Activity }
import ./attempt { Attempt, Topic }
import ./condition { View }
import ./display { Display }
import ./habits { Habits }
import ./lesson { Exercise, Setup }
import ./look { Look, stillness }
import ./rewind { Rewind }
import ./screen { Screen }
import ./turn { Cue, Stopwatch, longest_gap }
import ./typeahead { Stake, Typeahead }

pub type Desk {
  pub readonly setup: Setup,
  pub readonly display: Display,
  pub readonly attempt: Attempt,
  pub readonly typeahead: Typeahead,
  rewind: Rewind = Rewind.new(),
  stopwatch: Stopwatch = Stopwatch.new(),
  habits: Habits = Habits.new(),
  keys_in_doubt: Int = 0,  // Those that were sent blind while a goal was in doubt.

  // It has been reading keys, and drawing nothing, since it answered one then. The pace has yet to
  // count that time.
  answered_at: MonotonicTime? = none,
}
  claim if @rewind.checkpoint is some(earlier) { @attempt.is_within_allowance_of(earlier.attempt) }

  // Taking a screen back never changes the time toward the pace, which only a look can add to.
  claim if @rewind.checkpoint is some(earlier) { earlier.attempt.elapsed == @attempt.elapsed }
  claim every method except [look] { @attempt.elapsed == old @attempt.elapsed }
  claim every method except [look] { @answered_at is none or @answered_at == old @answered_at }

  claim every method except [press, look] { @typeahead.held == old @typeahead.held }
  claim every method except [look] { @typeahead.is_answer_due == old @typeahead.is_answer_due }

pub fn Desk.new(
  take setup: Setup,
  take exercise: Exercise,
  now: MonotonicTime,
  earlier_hints: [Topic] = [],
) -> Desk {
  claim result.typeahead.held.is_empty() and result.attempt.elapsed == 0s

  Desk {
    display: Display.new(setup.columns, setup.rows, now),
    attempt: Attempt.new(exercise, setup.patience, earlier_hints),
    typeahead: Typeahead.new(now),
    setup,
  }
}

// Takes the program's output, and returns what a terminal would reply to any queries in it.
pub fn Desk.receive(edit self, output: [u8], now: MonotonicTime) -> Text {
  claim last tui.Pane.push(_, pushed) returned replies and pushed == output and replies == result
  claim identical(@attempt, old @attempt) and @has_only_waited_since(old self)

  receipt = @display.receive(output, now)
  if receipt.has_drawn {
    @answered_at = none
    @typeahead.note_drawing(now)
  }

  receipt.replies
}

pub fn Desk.press(edit self, take key: Event) {
  claim @typeahead.held == old @typeahead.held + [key]
  claim @has_only_waited_since(old self)

  @attempt.note_key()
  @rewind.note_key()
  @typeahead.hold(key)
}

pub fn Desk.ask_for_hint(edit self) {
  @attempt.give_hint()
  @rewind.let_stand()
}

// Judges the screen, counts the learner's time, and returns the keys that the program should get
// now. All that the program wrote before `activity` was found has to have been received.
// `is_paused` is true while the coach itself keeps the learner from working.
pub fn Desk.look(
  edit self,
  activity: Activity,
  is_paused: Bool,
  now: MonotonicTime,
) -> List<Event> {
  claim result + @typeahead.held == old @typeahead.held

  // Time only counts toward a hint if the program is known to be waiting for the learner.
  claim before Attempt.spend(_, time) {
    time == 0s
      or (activity == :reading_keys and Desk.cue returned :ready | :stale | :not_ready | :silent)
      or (activity is :unsure | :asleep and Desk.cue returned :ready)
  }

  // It's just the time since the last look, and the clock stops if either look finds a reason to.
  claim Attempt.spend.calls.size == 1
  claim before Attempt.spend(_, time) {
    time == 0s
      or (not is_paused and old @stopwatch.running_since is some(start) and time == now - start)
  }

  // The pace goes by that same time, or by the time since the answer to a key if the kernel vouches
  // for it. It counts neither while a key may still be answered.
  claim before Attempt.spend_on_pace(_, time) {
    (last Attempt.spend(_, counted) returned _ and time == counted)
      or (activity == :reading_keys
        and Desk.cue returned :ready | :stale | :not_ready | :silent
        and not is_paused
        and old @answered_at is some(start)
        and time == now - start)
  }

  // Each look since that answer has found the program reading keys, and counted none of the time.
  claim if @answered_at is some(start) {
    activity == :reading_keys
      and not @looks_busy()
      and not is_paused
      and result.is_empty()
      and (start == now or (old @answered_at == start and @attempt.elapsed == old @attempt.elapsed))
  }

  claim Attempt.spend_on_pace.calls.size == if old @typeahead.is_answer_due { 0 } else { 1 }

  // The harm: the pace's clock is set back, or runs faster than a real one.
  claim @attempt.elapsed >= old @attempt.elapsed
  claim @attempt.elapsed == old @attempt.elapsed
    or (old @stopwatch.running_since is some(start)
      and @attempt.elapsed == old @attempt.elapsed + (now - start))
    or (old @answered_at is some(start)
      and @attempt.elapsed == old @attempt.elapsed + (now - start))

  claim if @stopwatch.running_since is some(start) {
    start == now
      and result.is_empty()
      and not is_paused
      and now - @display.changed_at >= 300ms
      and @awaits_key(activity)
  }

  // While both clocks are stopped and no key goes in, each mistake gets one hint at most.
  claim if result.is_empty()
      and (old @stopwatch.running_since is none or @stopwatch.running_since is none)
      and (old @answered_at is none or @attempt.elapsed == old @attempt.elapsed) {
    @has_only_waited_since(old self)
  }

  // A key is only taken to be answered on a finished screen, which has been judged.
  claim if not result.is_empty() { @typeahead.is_answer_due }
  claim if old @typeahead.is_answer_due and not @typeahead.is_answer_due {
    any Desk.judge(_, is_finished, _) returned _ { is_finished }
  }

  // What a key types is never taken for part of an earlier save.
  claim if not result.is_empty() { not @attempt.watch.is_save_pending }

  // A screen isn't finished while the program works, unless it's `ready` and the program has never
  // waited on its terminal. One that it waits on is judged.
  claim @habits.has_waited == (old @habits.has_waited or activity is :reading_keys | :unsure)
  claim @display.screen == Screen.of(@display.pane.frame(0))
  claim every Attempt.observe(_, view) returned _ {
    view.screen == @display.screen and not (view.is_finished and @is_at_work(activity))
  }

  claim if activity == :reading_keys and not @looks_busy() {
    any Desk.judge(_, is_finished, _) returned _ { is_finished }
  }

  // So is any `ready` screen of one that has never waited, once it has been still for a moment.
  claim if not @habits.has_waited
      and @looks_ready()
      and not @looks_busy()
      and now - old @display.stirred_at >= 300ms {
    any Desk.judge(_, is_finished, _) returned _ { is_finished }
  }

  look = @take_look(activity, is_paused, now)
  if look.is_settled() { @judge(look.is_finished(), look.is_certain()) }
  if look.is_certain() or look.is_learners_time() { @rewind.let_stand() }
  prove @has_only_waited_since(old self)
  learner_time = @stopwatch.lap(look.is_learners_time(), now)
  @attempt.spend(learner_time)

  // Curses seems to be reading keys while it takes a second over Esc. No key starts the pace's time
  // again, so those seconds would add up.
  was_answer_due = @typeahead.is_answer_due
  if not look.is_listening() { @answered_at = none }
  if not was_answer_due {
    pace_time = @take_time_since_answer(look) else learner_time
    @attempt.spend_on_pace(pace_time)
  }

  stake = @stake(look)
  if look.is_finished() and stake == :nothing {
    @typeahead.note_finished(activity, look.is_still(), now)
  }

  // A key that draws nothing was answered when the program went back to reading, unless it's Esc.
  if was_answer_due and look.is_listening() and not @typeahead.is_escape_unanswered() {
    @answered_at = @answered_at else now
  }

  keys = @typeahead.release(look.turn, activity, now, stake)
  if not keys.is_empty() {
    @habits.note_key_sent(look)
    @display.note_key_sent(now)
    @rewind.let_stand()  // What's drawn next may be the answer to this key.
    @stopwatch = Stopwatch.new()
    @answered_at = none
    @attempt.note_key_sent()
  }

  @limit_doubt(if activity == :reading_keys { 0 } else { keys.size })
  keys
}

// An answer may turn out to be a spinner's first frame. So the time after it is only the learner's
// once the screen has stayed still, or their next key has come and nothing is moving by itself.
fn Desk.take_time_since_answer(edit self, look: Look) -> Duration? {
  claim identical(self, Desk { ..old self, answered_at: @answered_at })

  has_next_key = not @typeahead.held.is_empty() and look.now - @display.animated_at >= stillness
  if not look.is_learners_time() and not has_next_key { return none }
  time = look.now - try @answered_at.take()
  if time <= longest_gap { time } else { none }
}

// Reads the screen, and decides whose turn it is.
fn Desk.take_look(edit self, activity: Activity, is_paused: Bool, now: MonotonicTime) -> Look {
  @display.read_screen(@typeahead.is_answer_due, now)
  has_new_way = @habits.review(activity, has_answered: not @display.is_stale, now)
  if has_new_way { @typeahead.note_listening(now) }
  look = Look {
    now,
    activity,
    turn: @habits.turn(activity, @cue()),
    is_paused,
    quiet_for: now - @display.stirred_at,
    unchanged_for: now - @display.changed_at,
  }

  @habits.note_look(look)
  look
}

fn Desk.judge(edit self, is_finished: Bool, is_certain: Bool) {
  claim @has_only_waited_since(old self)
  claim any Attempt.observe(_, view) returned _ { view.is_finished == is_finished }

  @rewind.prepare(edit @attempt, @display, is_certain)
  @attempt.observe(View { screen: @display.screen, is_finished })
}

// The program may be saving, or may have finished a screen that the coach can't be sure of yet.
// Keys only wait out a long save if the kernel can be relied on to say when it's over.
fn Desk.stake(self, look: Look) -> Stake {
  may_be_saving = look.turn != :learner and @attempt.is_save_due()
  if may_be_saving and @habits.is_in_step { return :save }
  if look.is_finished() { return :nothing }
  is_at_stake = if look.turn == :program {
    may_be_saving
  } else {
    @rewind.would_change(@attempt)
      or @attempt.would_change(View { screen: @display.screen, is_finished: true })
  }

  if is_at_stake { :screen } else { :nothing }
}

// Keys that go in while the program isn't reading them may be answered before the coach can look.
// Two could open the form again and save it, which would pass for saving the work that was lost.
fn Desk.limit_doubt(edit self, keys_sent: Size) {
  @keys_in_doubt = if @attempt.progress.is_in_doubt() { @keys_in_doubt + keys_sent } else { 0 }
  if @keys_in_doubt > 1 { @attempt.settle() }
}

// Judges the screen that the program left when it ended.
pub fn Desk.look_last(edit self) {
  claim @has_only_waited_since(old self)

  @display.read_last_screen()
  @judge(is_finished: true, is_certain: true)
}

// Every key that the learner pressed has gone in, and the program's answer has been judged.
pub fn Desk.is_caught_up(self) -> Bool {
  @typeahead.held.is_empty() and not @typeahead.is_answer_due
}

// The kernel can't say when a program starts to wait, so the coach looks often while things happen.
pub fn Desk.time_to_next_look(self, now: MonotonicTime) -> Duration {
  if now - @display.stirred_at < 100ms or not @typeahead.held.is_empty() { 5ms } else { 100ms }
}

fn Desk.cue(self) -> Cue {
  view = View { screen: @display.screen, is_finished: true }
  if @setup.busy.holds(view) { return :busy }
  if not @setup.ready.is_given() { return :silent }
  if not @setup.ready.holds(view) { return :not_ready }
  if @display.is_stale { :stale } else { :ready }
}

spec fn Desk.looks_busy(self) -> Bool {
  @setup.busy.is_true(View { screen: @display.screen, is_finished: true })
}

spec fn Desk.looks_ready(self) -> Bool {
  @setup.ready.is_true(View { screen: @display.screen, is_finished: true })
}

spec fn Desk.is_at_work(self, activity: Activity) -> Bool {
  @looks_busy() or (activity == :working and (@habits.has_waited or not @looks_ready()))
}

spec fn Desk.awaits_key(self, activity: Activity) -> Bool {
  is_fresh = @looks_ready() and not @display.is_stale
  not @looks_busy() and (activity == :reading_keys or (activity is :unsure | :asleep and is_fresh))
}

// No topic's allowance of hints has grown, even for an attempt that goes back to its checkpoint.
spec fn Desk.has_only_waited_since(self, was: Desk) -> Bool {
  @standing().is_within_allowance_of(was.standing())
}

spec fn Desk.standing(self) -> Attempt {
  if @rewind.checkpoint is some(earlier) { earlier.attempt } else { @attempt }
}
