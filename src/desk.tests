import tasks
import ./course_file/reader
import ./examples { course_text, form }

fn desk_with(setting: Str = "") -> Desk {
  course = reader.parse("{setting}\n{course_text}") catch e { panic("{e.message}") }
  Desk.new(course.setup, course.exercises[0], Clock.monotonic())
}

fn Desk.show(edit self, text: Str) {
  _ = @receive("\u{1b}[H\u{1b}[2J{text.replace("\n", "\r\n")}", Clock.monotonic())
}

// Keeps looking for this long, and returns the keys that were released.
fn Desk.watch(
  edit self,
  activity: Activity,
  time: Duration,
  is_paused: Bool = false,
) -> List<Event> {
  end = Clock.monotonic() + time
  var keys = List<Event>()
  while Clock.monotonic() < end {
    keys.append(@look(activity, is_paused, Clock.monotonic()))
    _ = tasks.sleep(@time_to_next_look(Clock.monotonic()))
  }

  keys
}

const enter = Event.key(:enter, :plain)

test "the learner's time brings a hint, and the program's doesn't add to it" {
  var desk = desk_with()
  desk.show("Menu")
  _ = desk.watch(:reading_keys, 9s)
  _ = desk.watch(each(Activity.working, :unsure), 1m)
  _ = desk.watch(:reading_keys, 1s)
  expect desk.attempt.hint is none
  expect desk.watch(:reading_keys, 1s).is_empty()
  expect desk.attempt.hint_text() == "Find it."
}

test "no hint comes while the screen says busy, or the coach is in the way" {
  var desk = desk_with()
  is_paused = each(false, true)
  desk.show(if is_paused { "Menu" } else { "Please wait" })
  _ = desk.watch(:reading_keys, 1m, is_paused)
  expect desk.attempt.hint is none
}

test "a spinner is the program's time, but a clock doesn't stop hints" {
  var desk = desk_with()
  period = each(200ms, 1s)
  for tick in 0..20s / period {
    desk.show("Menu {tick}")
    _ = desk.watch(:reading_keys, period)
  }

  expect (desk.attempt.hint is none) == (period == 200ms)
}

test "where the kernel can't tell, only a fresh ready screen makes it the learner's turn" {
  var desk = desk_with(`ready shows "Menu"`)
  desk.show("Connecting")
  _ = desk.watch(:unsure, 1m)
  desk.show("Menu")
  desk.press(enter)
  expect desk.watch(:unsure, 1m) == [enter]
  expect desk.attempt.hint is none
  desk.show("Menu\nNothing was found")
  _ = desk.watch(:unsure, 11s)
  expect desk.attempt.hint_text() == "Find it."
}

test "a slow redraw undoes nothing, but a field that stays blank does" {
  var desk = desk_with()
  desk.show(form("Elm St", ""))
  _ = desk.watch(:reading_keys, 1s)
  desk.show(form("", ""))
  _ = desk.watch(each(Activity.working, :unsure), 10s)
  expect desk.attempt.progress.counts(1)
  _ = desk.watch(:reading_keys, 1ms)
  expect not desk.attempt.progress.counts(1)
}

test "a program that can't be inspected still has its goals followed, with no timed hints" {
  var desk = desk_with()
  desk.show(form("Elm St", ""))
  _ = desk.watch(:unsure, 1s)
  expect desk.attempt.progress.counts(1)
  desk.show(form("", ""))
  _ = desk.watch(:unsure, 1m)
  expect not desk.attempt.progress.counts(1) and desk.attempt.hint is none
}

test "a screen is judged before the key that leaves it is released" {
  var desk = desk_with()
  desk.press(enter)
  expect desk.watch(:working, 2s).is_empty()
  desk.show(form("", ""))
  expect desk.look(:reading_keys, false, Clock.monotonic()) == [enter]
  expect desk.attempt.progress.counts(0)
}

test "the last screen counts when the program ends" {
  var desk = desk_with()
  desk.show(form("Elm St", "Ayr", "Saved"))
  desk.look_last()
  expect desk.attempt.progress.is_complete()
}
