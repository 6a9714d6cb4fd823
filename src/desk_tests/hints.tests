// When a hint comes, and whose time counts toward it.
import /src/activity { Activity }
import /src/examples { form }
import ./bench { Bench, enter }

test "the learner's time brings a hint, and the program's doesn't add to it" {
  var bench = Bench.new()
  bench.show("Menu")
  _ = bench.pass(:reading_keys, 9s)
  _ = bench.pass(each(Activity.working, :unsure, :asleep), 1m)
  _ = bench.pass(:reading_keys, 1s)
  expect bench.desk.attempt.hint is none
  expect bench.pass(:reading_keys, 1s).is_empty()
  expect bench.desk.attempt.hint_text() == "Find it."
}

test "work on a key isn't the learner's time, even if it's over by the next look" {
  var bench = Bench.new()
  bench.show("Menu")
  for _ in 0..40 {
    bench.press(enter)
    expect bench.look(:reading_keys, after: 900ms) == [enter]
  }

  expect bench.desk.attempt.hint is none
}

test "no hint comes while the screen says busy, or the coach is in the way" {
  var bench = Bench.new()
  is_paused = each(false, true)
  bench.show(if is_paused { "Menu" } else { "Please wait" })
  _ = bench.pass(:reading_keys, 1m, is_paused)
  expect bench.desk.attempt.hint is none
}

test "a spinner is the program's time, but a clock doesn't stop hints" {
  var bench = Bench.new()
  period = each(200ms, 1s)
  for tick in 0..20s / period {
    bench.show("Menu {tick}")
    _ = bench.pass(:reading_keys, period)
  }

  expect (bench.desk.attempt.hint is none) == (period == 200ms)
}

test "where the kernel can't tell, only a fresh ready screen makes it the learner's turn" {
  var bench = Bench.new(`ready shows "Menu"`)
  activity = each(Activity.unsure, :asleep)
  bench.show("Connecting")
  _ = bench.pass(activity, 1m)
  bench.show("Menu")
  bench.press(enter)
  expect bench.pass(activity, 1m) == [enter]
  expect bench.desk.attempt.hint is none
  bench.show("Menu\nNothing was found")
  _ = bench.pass(activity, 11s)
  expect bench.desk.attempt.hint_text() == "Find it."
}

test "a mistake that blinks gets one hint, until a key makes it again" {
  var bench = Bench.new()
  for text in ["Household 8", "", "Household 8", ""] {
    bench.show(text)
    _ = bench.pass(:reading_keys, 500ms)
    expect bench.desk.attempt.hint_text() == "Wrong household."
  }

  bench.send(enter)
  bench.show("Household 8")
  _ = bench.look(:reading_keys)
  expect bench.desk.attempt.hint_text() == "That's 8, not 7."
}

test "a mistake isn't made again by a notice that covers it while the program works" {
  var bench = Bench.new()
  bench.show(form("", "Elm St", "Saved"))
  bench.send(enter)
  bench.show("Household 8\nSaved")
  bench.send(enter)
  for text in ["Please wait\nSaved", "Household 8\nSaved"] {
    bench.show(text)
    _ = bench.pass(:working, 1s)
  }

  expect bench.desk.attempt.hints_for("finding") == 1
}
