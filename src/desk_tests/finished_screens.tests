// Which screens the program is taken to be waiting on, so that what they lack can undo a goal.
import extra/tui { Event }
import /src/activity { Activity }
import /src/examples { form }
import ./bench { Bench, enter, idle_frame }

test "a slow redraw undoes nothing, but a field that stays blank does" {
  var bench = Bench.new()
  bench.show(form("Elm St", ""))
  _ = bench.pass(:reading_keys, 1s)
  bench.show(form("", ""))
  _ = bench.pass(each(Activity.working, :unsure, :asleep), 10s)
  expect bench.desk.attempt.progress.counts(1)
  _ = bench.look(:reading_keys)
  expect not bench.desk.attempt.progress.counts(1)
}

test "a program that can't be inspected still has its goals followed, with no timed hints" {
  var bench = Bench.new()
  bench.show(form("Elm St", ""))
  _ = bench.pass(:unsure, 1s)
  expect bench.desk.attempt.progress.counts(1)
  bench.show(form("", ""))
  _ = bench.pass(:unsure, 1m)
  expect not bench.desk.attempt.progress.counts(1) and bench.desk.attempt.hint is none
}

test "a program that never sleeps is followed on its ready screens, with no timed hints" {
  var bench = Bench.new(`ready shows "Household 7"`)
  _ = bench.pass(each(Activity.working, :asleep), 1s)
  bench.show(form("Elm St", ""))
  bench.press(enter)
  expect bench.pass(:working, 100ms) == [enter]
  expect bench.desk.attempt.progress.counts(1)
  bench.show(form("Elm Stx", ""))
  _ = bench.pass(:working, 1m)
  expect not bench.desk.attempt.progress.counts(1) and bench.desk.attempt.hint is none
}

test "a program that runs is still at work if it has waited on its terminal, or isn't ready" {
  (setting, earlier) = each(
    (`ready shows "Household 7"`, Activity.reading_keys),
    (`ready shows "Household 7"`, :unsure),
    (`ready shows "Menu"`, :working),
    ("", :working),
  )

  var bench = Bench.new(setting)
  bench.show(form("Elm St", ""))
  _ = bench.pass(earlier, 1s)
  bench.show(form("", ""))
  bench.press(enter)
  expect bench.pass(:working, 3s).is_empty()
  expect bench.desk.attempt.progress.counts(1)
}

test "a program that the kernel only vouched for at its login still has its goals undone" {
  var bench = Bench.new()
  bench.show("Password:")
  _ = bench.pass(:reading_keys, 1s)
  for street in ["Elm St", ""] {
    bench.send_eventually(enter, :unsure)
    bench.show(form(street, ""))
    _ = bench.pass(:unsure, 1m)
    expect bench.desk.attempt.progress.counts(1) == (street == "Elm St")
  }

  expect bench.desk.attempt.hint is none
}

test "long work isn't taken for a new way of waiting, unless it answers a key at once" {
  var bench = Bench.new()
  bench.show(form("Elm St", ""))
  _ = bench.pass(:reading_keys, 1s)
  (activity, key, delay) = each(
    (Activity.unsure, enter, 1s),
    (Activity.working, enter, 10ms),
    (Activity.unsure, Event.key(:char('c'), :ctrl), 10ms),  // This doesn't wait for long work.
  )

  bench.send_eventually(key, activity)
  _ = bench.pass(activity, delay)
  bench.show(form("", ""))
  _ = bench.pass(:unsure, 10s)
  expect bench.desk.attempt.progress.counts(1)
}

test "a program that writes on every tick still has its goals followed" {
  var bench = Bench.new(each("", `ready shows "Household 7"`))
  period = each(10ms, 250ms)
  for street in ["Elm St", ""] {
    bench.show(form(street, ""))
    for _ in 0..1s / period {
      bench.write(idle_frame)
      _ = bench.pass(:unsure, period)
    }

    expect bench.desk.attempt.progress.counts(1) == (street == "Elm St")
  }
}

test "the last screen counts when the program ends" {
  var bench = Bench.new()
  bench.show(form("Elm St", "Ayr", "Saved"))
  bench.desk.look_last()
  expect bench.desk.attempt.progress.is_complete()
}
