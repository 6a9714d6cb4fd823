import tasks
import ./course_file/reader
import ./examples {
  care_text, course_text, form, menu, menu_saved, paced, parsed, town_form, town_text,
}

fn desk_with(setting: Str = "") -> Desk {
  course = reader.parse("{setting}\n{course_text}") catch e { panic("{e.message}") }
  Desk.new(course.setup, course.exercises[0], Clock.monotonic())
}

fn drawing(text: Str) -> Text { "\u{1b}[H\u{1b}[2J{text.replace("\n", "\r\n")}" }

fn Desk.show(edit self, text: Str) { _ = @receive(drawing(text), Clock.monotonic()) }

// Keeps looking for this long, and returns the keys that were released.
fn Desk.watch(
  edit self,
  activity: Activity,
  time: Duration,
  is_paused: Bool = false,
) -> List<Event> {
  end = Clock.monotonic() + time
  var keys = List<Event>()
  while Clock.monotonic() < end {
    keys.append(@look(activity, is_paused, Clock.monotonic()))
    _ = tasks.sleep(@time_to_next_look(Clock.monotonic()))
  }

  keys
}

const enter = Event.key(:enter, :plain)

fn Desk.add(edit self, text: Str) { _ = @receive(text, Clock.monotonic()) }

test "a slow redraw undoes nothing, but a field that stays blank does" {
  var desk = desk_with()
  desk.show(form("Elm St", ""))
  _ = desk.watch(:reading_keys, 1s)
  desk.show(form("", ""))
  _ = desk.watch(each(Activity.working, :unsure, :asleep), 10s)
  expect desk.attempt.progress.counts(1)
  _ = desk.watch(:reading_keys, 1ms)
  expect not desk.attempt.progress.counts(1)
}

test "a program that can't be inspected still has its goals followed, with no timed hints" {
  var desk = desk_with()
  desk.show(form("Elm St", ""))
  _ = desk.watch(:unsure, 1s)
  expect desk.attempt.progress.counts(1)
  desk.show(form("", ""))
  _ = desk.watch(:unsure, 1m)
  expect not desk.attempt.progress.counts(1) and desk.attempt.hint is none
}

test "a program that never sleeps is followed on its ready screens, with no timed hints" {
  var desk = desk_with(`ready shows "Household 7"`)
  _ = desk.watch(each(Activity.working, :asleep), 1s)
  desk.show(form("Elm St", ""))
  desk.press(enter)
  expect desk.watch(:working, 100ms) == [enter]
  expect desk.attempt.progress.counts(1)
  desk.show(form("Elm Stx", ""))
  _ = desk.watch(:working, 1m)
  expect not desk.attempt.progress.counts(1) and desk.attempt.hint is none
}

test "a program that runs is still at work if it has waited on its terminal, or isn't ready" {
  (setting, earlier) = each(
    (`ready shows "Household 7"`, Activity.reading_keys),
    (`ready shows "Household 7"`, :unsure),
    (`ready shows "Menu"`, :working),
    ("", :working),
  )

  var desk = desk_with(setting)
  desk.show(form("Elm St", ""))
  _ = desk.watch(earlier, 1s)
  desk.show(form("", ""))
  desk.press(enter)
  expect desk.watch(:working, 3s).is_empty()
  expect desk.attempt.progress.counts(1)
}

test "a program that the kernel only vouched for at its login still has its goals undone" {
  var desk = desk_with()
  desk.show("Password:")
  _ = desk.watch(:reading_keys, 1s)
  for street in ["Elm St", ""] {
    desk.press(enter)
    while desk.watch(:unsure, 1ms).is_empty() {}
    desk.show(form(street, ""))
    _ = desk.watch(:unsure, 1m)
    expect desk.attempt.progress.counts(1) == (street == "Elm St")
  }

  expect desk.attempt.hint is none
}

test "long work isn't taken for a new way of waiting, unless it answers a key at once" {
  var desk = desk_with()
  desk.show(form("Elm St", ""))
  _ = desk.watch(:reading_keys, 1s)
  (activity, key, delay) = each(
    (Activity.unsure, enter, 1s),
    (Activity.working, enter, 10ms),
    (Activity.unsure, Event.key(:char('c'), :ctrl), 10ms),  // This doesn't wait for long work.
  )

  desk.press(key)
  while desk.watch(activity, 1ms).is_empty() {}
  _ = desk.watch(activity, delay)
  desk.show(form("", ""))
  _ = desk.watch(:unsure, 10s)
  expect desk.attempt.progress.counts(1)
}

// An event loop may write this on every tick. It changes nothing on the screen.
const idle_frame = "\u{1b}[0m"

test "a program that writes on every tick still has its goals followed" {
  var desk = desk_with(each("", `ready shows "Household 7"`))
  period = each(10ms, 250ms)
  for street in ["Elm St", ""] {
    desk.show(form(street, ""))
    for _ in 0..1s / period {
      desk.add(idle_frame)
      _ = desk.watch(:unsure, period)
    }

    expect desk.attempt.progress.counts(1) == (street == "Elm St")
  }
}

test "a screen is judged before the key that leaves it is released" {
  var desk = desk_with()
  desk.press(enter)
  expect desk.watch(:working, 2s).is_empty()
  desk.show(form("", ""))
  expect desk.look(:reading_keys, false, Clock.monotonic()) == [enter]
  expect desk.attempt.progress.counts(0)
}

test "the last screen counts when the program ends" {
  var desk = desk_with()
  desk.show(form("Elm St", "Ayr", "Saved"))
  desk.look_last()
  expect desk.attempt.progress.is_complete()
}

// The form is right, and the program has drawn this screen but is still at work.
fn desk_saving(screen: Str, setting: Str = "") -> Desk {
  course = parsed("{setting}\n{town_text}")
  var desk = Desk.new(course.setup, course.exercises[0], Clock.monotonic())
  desk.show(town_form())
  _ = desk.watch(:reading_keys, 1ms)
  desk.show(screen)
  _ = desk.watch(:working, 100ms)
  desk
}

test "a key waits for a slow save, and then goes in once" {
  var desk = desk_saving(menu)
  (down, is_saved) = (Event.key(:down, :plain), each(true, false))
  desk.press(down)
  expect desk.watch(each(Activity.working, :unsure), each(6s, 20s)).is_empty()
  if is_saved { desk.show(menu_saved) }
  expect desk.watch(:reading_keys, 1s) == [down]
  expect desk.attempt.progress.statuses.all(status => (status == :reached) == is_saved)
}

test "so it does if the save leaves a ready screen as it was, and so does leaving" {
  var desk = desk_saving(town_form(), `ready shows "HOUSEHOLD"`)
  desk.press(enter)
  expect desk.watch(:reading_keys, 1ms) == [enter]
  if each(false, true) { desk.press(enter) }
  expect desk.watch(:unsure, 29s).is_empty() and not desk.is_caught_up()
}

test "an interrupt doesn't wait for a save" {
  var desk = desk_saving(menu)
  interrupt = Event.key(:char(each('c', '\\', 'z')), :ctrl)
  for key in [enter, interrupt] { desk.press(key) }
  expect desk.watch(:working, 1ms) == [enter, interrupt]
}

test "a key only waits 5 s if no save is due, or the kernel can't say when one is over" {
  var desk = desk_saving(town_form(), `ready shows "HOUSEHOLD"`)
  (screen, activity) = each((town_form("Troy"), Activity.reading_keys), ("{town_form()}.", :unsure))
  desk.show(screen)
  desk.press(enter)
  expect desk.watch(activity, 50ms) == [enter]
  desk.show("Working")
  desk.press(enter)
  expect desk.watch(:unsure, 5.1s) == [enter]
}

test "a slow save outlasts one key that couldn't wait, but two may have made a new save" {
  var desk = desk_saving(menu)
  count = each(0, 1, 2)
  for _ in 0..count { desk.press(enter) }
  expect desk.watch(:working, 32s).size == count
  desk.show(menu_saved)
  _ = desk.watch(:reading_keys, 1ms)
  expect desk.attempt.progress.is_complete() == (count < 2)
}

test "a save that's drawn after a busy screen counts, whatever keys that screen took" {
  var desk = desk_saving(menu, `busy shows "Please wait"`)
  desk.show("{menu}\nPlease wait")
  for _ in 0..3 { desk.press(enter) }
  expect desk.watch(:reading_keys, 30s).is_empty()
  expect desk.watch(:reading_keys, 2s).size == 3
  desk.show(menu_saved)
  _ = desk.watch(:reading_keys, 1ms)
  expect desk.attempt.progress.is_complete()
}

test "an Esc that's typed ahead doesn't take a save's message away unseen" {
  var desk = desk_saving(each(menu, town_form()))
  escape = Event.key(:escape, :plain)
  desk.press(escape)
  expect desk.watch(:working, 1s).is_empty()
  desk.show(menu_saved)
  expect desk.watch(:reading_keys, 1ms) == [escape]
  expect desk.attempt.progress.is_complete()
}

test "the key after Esc waits while curses makes sure that it's only Esc" {
  var desk = desk_saving(town_form())
  escape = Event.key(:escape, :plain)
  for key in [escape, enter] { desk.press(key) }
  expect desk.watch(:reading_keys, 1s) == [escape]
  desk.show(menu)
  expect desk.watch(:reading_keys, 1ms) == [enter]
  expect not desk.attempt.progress.counts(0)
}

test "where the kernel can't tell, a screen is still judged before the key that leaves it" {
  var desk = desk_with(each("", `ready shows "Household 7"`))
  desk.show(form("Elm St", "Ayr", "Saved"))
  _ = desk.watch(:unsure, 1s)
  desk.show(form("Elm St", "Ayrx"))
  desk.press(enter)
  while desk.watch(:unsure, 1ms).is_empty() {}
  expect desk.attempt.progress.statuses == [:reached, :reached, :open, :open]
}

test "there's nothing to wait for if the program works with no key to answer" {
  var desk = desk_with()
  if each(false, true) { desk.press(enter) }
  _ = desk.watch(:reading_keys, 1s)
  _ = desk.watch(:working, 1s)
  expect desk.is_caught_up()
}

test "where the kernel can't tell, a key is answered by a still screen, or else after a while" {
  var desk = desk_with(`ready shows "Menu"`)
  desk.show("Menu")
  desk.press(enter)
  while desk.watch(:unsure, 1ms).is_empty() {}
  (frames, wait) = each((1, 300ms), (0, 2s), (30, 2s))
  for tick in 0..wait / 100ms + 2 {
    if tick < wait / 100ms { expect not desk.is_caught_up() }
    if tick < frames { desk.show("Menu {tick}") }
    for _ in 0..4 {
      _ = desk.look(:unsure, false, Clock.monotonic())
      _ = tasks.sleep(25ms)
    }
  }

  expect desk.is_caught_up()
}
