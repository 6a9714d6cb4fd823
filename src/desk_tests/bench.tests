// The one way that tests drive a desk. They either draw the screens and say what the program is
// doing, or `play` moves on a stand-in program, which does both.
import extra/tui { Event }
import /src/activity { Activity }
import /src/desk { Desk }
import /src/examples { course_text, parsed, town_text }
import /src/lesson { Exercise, Setup }
import ./entry { Entry, Move, SaveStyle }

pub const enter = Event.key(:enter, :plain)
pub const escape = Event.key(:escape, :plain)

// An event loop may write this on every tick. It changes nothing on the screen.
pub const idle_frame = "\u{1b}[0m"

// The output that clears the screen and draws this text.
pub fn drawing(text: Str) -> Text { "\u{1b}[H\u{1b}[2J{text.replace("\n", "\r\n")}" }

// What tells the coach that the program is waiting for a key. The kernel may only do so at a login.
pub type Witness =
  | kernel
  | ready_line
  | ready_line_while_running
  | stillness
  | stillness_after_login

fn Witness.is_ready_line(self) -> Bool { self is :ready_line | :ready_line_while_running }

// With only stillness to go by, a pause for work looks just like a wait for a key. So such a
// witness can only follow a save that's drawn all at once.
pub fn Witness.able_to_follow(self, style: SaveStyle) -> SaveStyle {
  if self == :kernel or @is_ready_line() { style } else { :menu_with_message }
}

// What the kernel says of a program that's really doing this.
table reported(witness: Witness, known: Activity) -> Activity {
  :kernel                   | _ => known
  :ready_line_while_running | _ => :working
  _                         | _ => :unsure
}

// A desk on a clock of its own.
pub data Bench { desk: Desk, now: MonotonicTime, witness: Witness = :kernel, entry: Entry }

pub fn Bench.of(setup: Setup, exercise: Exercise) -> Bench {
  now = Clock.monotonic()
  Bench { desk: Desk.new(setup, exercise, now), now, entry: Entry.new(:stays, now) }
}

// Sets the course's first exercise. `setting` is a further line for the top of that course.
pub fn Bench.new(setting: Str = "", course: Str = course_text) -> Bench {
  lesson = parsed("{setting}\n{course}")
  Bench.of(lesson.setup, lesson.exercises[0])
}

// For tests that `play`.
pub fn Bench.with_entry(
  style: SaveStyle,
  witness: Witness = :kernel,
  course: Str = town_text,
) -> Bench {
  var bench = Bench.new(if witness.is_ready_line() { `ready shows "OK"` } else { "" }, course)
  if witness == :stillness_after_login { _ = bench.look(:reading_keys) }
  bench.witness = witness
  bench.entry.style = style
  bench
}

pub fn Bench.write(edit self, output: [u8]) { _ = @desk.receive(output, @now) }

pub fn Bench.show(edit self, text: Str) { @write(drawing(text)) }

pub fn Bench.press(edit self, key: Event) { @desk.press(key) }

// Looks once at a program that's doing this, and returns the keys that were released.
pub fn Bench.look(
  edit self,
  activity: Activity,
  after: Duration = 0s,
  is_paused: Bool = false,
) -> List<Event> {
  @now += after
  @desk.look(reported(@witness, activity), is_paused, @now)
}

// Looks as often as the session does until the time is up, and returns the keys that were released.
pub fn Bench.pass(
  edit self,
  activity: Activity,
  time: Duration,
  is_paused: Bool = false,
) -> List<Event> {
  end = @now + time
  var keys = List<Event>()
  while @now < end {
    keys.append(@look(activity, is_paused: is_paused))
    @now += min(end - @now, @desk.time_to_next_look(@now))
  }

  keys
}

// Presses a key, which has to go in at once.
pub fn Bench.send(edit self, key: Event, activity: Activity = :reading_keys) {
  @press(key)
  expect @look(activity) == [key]
}

// Presses a key, and waits for however long it's held.
pub fn Bench.send_eventually(edit self, key: Event, activity: Activity) {
  @press(key)
  while @pass(activity, 5ms).is_empty() {}
}

// Presses these keys all at once, and goes on until the program has been idle for a while. A
// learner who `leaves` only stays until the coach has caught up.
pub fn Bench.play(edit self, moves: [Move], leaves: Bool = false) {
  for move in moves { @press(move.key()) }
  var busy_at = @now
  while @now - busy_at < if leaves { 3s } else { 500ms } {
    for screen in @entry.run(@now) { @show(screen) }
    if @entry.is_ticking { @write(idle_frame) }
    keys = @look(@entry.activity())
    @entry.feed(keys, @now)
    if not @entry.is_idle() or not @desk.typeahead.held.is_empty() { busy_at = @now }
    if leaves and @desk.is_caught_up() { return }
    @now += if @now - busy_at < 40ms { 20ms } else { 200ms }
  }

  expect not leaves
}

// Whether each goal counts.
pub fn Bench.credit(self) -> List<Bool> {
  @desk.attempt.progress.statuses.map(status => status == :reached)
}
