// How long a key is held, and when it's taken to be answered.
import extra/tui { Event }
import /src/activity { Activity }
import /src/examples { form, menu, menu_saved, town_form, town_text }
import ./bench { Bench, enter, escape }

test "a screen is judged before the key that leaves it is released" {
  var bench = Bench.new()
  bench.press(enter)
  expect bench.pass(:working, 2s).is_empty()
  bench.show(form("", ""))
  expect bench.look(:reading_keys) == [enter]
  expect bench.desk.attempt.progress.counts(0)
}

test "where the kernel can't tell, a screen is still judged before the key that leaves it" {
  var bench = Bench.new(each("", `ready shows "Household 7"`))
  bench.show(form("Elm St", "Ayr", "Saved"))
  _ = bench.pass(:unsure, 1s)
  bench.show(form("Elm St", "Ayrx"))
  bench.send_eventually(enter, :unsure)
  expect bench.desk.attempt.progress.statuses == [:reached, :reached, :open, :open]
}

// The form is right, and the program has drawn this screen but is still at work.
fn saving(screen: Str, setting: Str = "") -> Bench {
  var bench = Bench.new(setting, town_text)
  bench.show(town_form())
  _ = bench.look(:reading_keys)
  bench.show(screen)
  _ = bench.pass(:working, 100ms)
  bench
}

test "a key waits for a slow save, and then goes in once" {
  var bench = saving(menu)
  (down, is_saved) = (Event.key(:down, :plain), each(true, false))
  bench.press(down)
  expect bench.pass(each(Activity.working, :unsure), each(6s, 20s)).is_empty()
  if is_saved { bench.show(menu_saved) }
  expect bench.pass(:reading_keys, 1s) == [down]
  expect bench.desk.attempt.progress.statuses.all(status => (status == :reached) == is_saved)
}

test "keys and leaving wait for a slow save that leaves a ready screen as it was" {
  var bench = saving(town_form(), `ready shows "HOUSEHOLD"`)
  bench.send(enter)
  if each(false, true) { bench.press(enter) }
  expect bench.pass(:unsure, 29s).is_empty() and not bench.desk.is_caught_up()
}

test "an interrupt doesn't wait for a save" {
  var bench = saving(menu)
  interrupt = Event.key(:char(each('c', '\\', 'z')), :ctrl)
  for key in [enter, interrupt] { bench.press(key) }
  expect bench.look(:working) == [enter, interrupt]
}

test "a key only waits 5 s if no save is due, or the kernel can't say when one is over" {
  var bench = saving(town_form(), `ready shows "HOUSEHOLD"`)
  (screen, activity) = each((town_form("Troy"), Activity.reading_keys), ("{town_form()}.", :unsure))
  bench.show(screen)
  bench.press(enter)
  expect bench.pass(activity, 50ms) == [enter]
  bench.show("Working")
  bench.press(enter)
  expect bench.pass(:unsure, 5.1s) == [enter]
}

test "a slow save outlasts one key that couldn't wait, but two may have made a new save" {
  var bench = saving(menu)
  count = each(0, 1, 2)
  for _ in 0..count { bench.press(enter) }
  expect bench.pass(:working, 32s).size == count
  bench.show(menu_saved)
  _ = bench.look(:reading_keys)
  expect bench.desk.attempt.progress.is_complete() == (count < 2)
}

test "a save that's drawn after a busy screen counts, whatever keys that screen took" {
  var bench = saving(menu, `busy shows "Please wait"`)
  bench.show("{menu}\nPlease wait")
  for _ in 0..3 { bench.press(enter) }
  expect bench.pass(:reading_keys, 30s).is_empty()
  expect bench.pass(:reading_keys, 2s).size == 3
  bench.show(menu_saved)
  _ = bench.look(:reading_keys)
  expect bench.desk.attempt.progress.is_complete()
}

test "an Esc that's typed ahead doesn't take a save's message away unseen" {
  var bench = saving(each(menu, town_form()))
  bench.press(escape)
  expect bench.pass(:working, 1s).is_empty()
  bench.show(menu_saved)
  expect bench.look(:reading_keys) == [escape]
  expect bench.desk.attempt.progress.is_complete()
}

test "the key after Esc waits while curses makes sure that it's only Esc" {
  var bench = saving(town_form())
  for key in [escape, enter] { bench.press(key) }
  expect bench.pass(:reading_keys, 1s) == [escape]
  bench.show(menu)
  expect bench.look(:reading_keys) == [enter]
  expect not bench.desk.attempt.progress.counts(0)
}

test "there's nothing to wait for if the program works with no key to answer" {
  var bench = Bench.new()
  if each(false, true) { bench.press(enter) }
  _ = bench.pass(:reading_keys, 1s)
  _ = bench.pass(:working, 1s)
  expect bench.desk.is_caught_up()
}

test "where the kernel can't tell, a key is answered by a still screen, or else after a while" {
  var bench = Bench.new(`ready shows "Menu"`)
  bench.show("Menu")
  bench.send_eventually(enter, :unsure)
  (frames, wait) = each((1, 300ms), (0, 2s), (30, 2s))
  for tick in 0..wait / 100ms + 2 {
    if tick < wait / 100ms { expect not bench.desk.is_caught_up() }
    if tick < frames { bench.show("Menu {tick}") }
    for _ in 0..4 {
      _ = bench.look(:unsure)
      bench.now += 25ms
    }
  }

  expect bench.desk.is_caught_up()
}
