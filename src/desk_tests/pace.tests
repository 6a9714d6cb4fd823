// Which time counts toward the pace.
import /src/activity { Activity }
import /src/examples { course, paced, town_text }
import ./bench { Bench, enter, escape }

fn paced_bench() -> Bench { Bench.of(course().setup, paced()) }

test "only the learner's own time counts toward the pace" {
  var bench = paced_bench()
  bench.show("Menu")
  _ = bench.pass(:reading_keys, 5s)
  (screen, activity, is_paused) = each(
    ("Menu", Activity.working, false),
    ("Menu", Activity.unsure, false),
    ("Menu", Activity.reading_keys, true),
    ("Please wait", Activity.reading_keys, false),
  )

  bench.show(screen)
  _ = bench.pass(activity, 1m, is_paused)
  bench.show("Menu")
  _ = bench.pass(:reading_keys, 1s)
  expect not bench.desk.attempt.is_behind()
  _ = bench.pass(:reading_keys, 1s)
  expect bench.desk.attempt.is_behind()
}

test "a learner who presses a key each second falls behind, but not before the pace" {
  var bench = paced_bench()
  bench.show("Menu")
  _ = bench.pass(:reading_keys, 100ms)
  for second in 1..=11 {
    bench.send(enter)
    bench.show("Menu {second}")
    _ = bench.pass(:reading_keys, 900ms)
    if second <= 6 { expect not bench.desk.attempt.is_behind() }
  }

  expect bench.desk.attempt.is_behind()
}

// The menu has been up for a while, and none of that time has counted.
fn at_menu(setting: Str = "") -> Bench {
  var bench = Bench.new(setting)
  bench.show("Menu")
  _ = bench.pass(:working, 1s)
  bench
}

type Millis = Int where 35 <= it <= 700

// The program answers a key, perhaps after some work, and then the learner thinks.
data Exchange { work: Millis?, does_draw: Bool, thought: Millis }
type Exchanges = List<Exchange> where it.size <= 12

test "the pace counts the time from each answer to the next key, and none of the work" (
  exchanges: Exchanges,
) {
  var bench = at_menu(), learners_time = 0s
  bench.send(enter)
  for count, exchange in exchanges {
    _ = bench.pass(:working, Duration.from_ms(exchange.work else 0))
    if exchange.does_draw { bench.show("Menu {count}") }
    _ = bench.pass(:reading_keys, Duration.from_ms(exchange.thought))
    learners_time += Duration.from_ms(exchange.thought)
    bench.send(enter)
    expect bench.desk.attempt.elapsed == learners_time
  }
}

type Gaps = List<Millis> where it.size <= 12

test "a spinner is no part of the pace, whatever keys are pressed beside it" (gaps: Gaps) {
  (period, answer) = (each(100ms, 250ms), each("", "\r\nKey"))
  var bench = at_menu(), frames = 0, frame_at = bench.now
  for gap in gaps {
    key_at = bench.now + Duration.from_ms(gap)
    while bench.now < key_at {
      // A frame that comes before a key's answer can't be told from that answer.
      if bench.now >= frame_at and bench.desk.is_caught_up() {
        frames += 1
        bench.show("Working {frames}")
        frame_at = bench.now + period
      }

      _ = bench.pass(:reading_keys, 5ms)
    }

    bench.send(enter)
    bench.write(answer)
  }

  expect bench.desk.attempt.elapsed == 0s
}

test "quick keys bring no timed hint, and only count toward the pace if the kernel vouches" {
  var bench = at_menu(`ready shows "Menu"`)
  activity = each(Activity.reading_keys, :unsure, :asleep)
  for count in 0..160 {
    bench.send(enter, activity)
    bench.show("Menu {count}")
    _ = bench.pass(activity, 250ms)
  }

  expect bench.desk.attempt.given.is_empty()
  expect bench.desk.attempt.elapsed == if activity == :reading_keys { 250ms * 159 } else { 0s }
}

test "the time that curses takes over Esc doesn't count toward the pace" {
  var bench =
    Bench.with_entry(:stays, :kernel, town_text.replace("  goal city", "  pace 3s\n  goal city"))
  bench.entry.escape_delay = 1s
  for _ in 0..6 { bench.play([:leave, :open], leaves: true) }
  bench.play([:fix_city, :fix_zip, :save])
  expect bench.desk.attempt.is_finished() and bench.desk.attempt.given.is_empty()
}

test "the second after an Esc that draws nothing is no part of the pace" {
  var bench = at_menu()
  bench.press(escape)
  _ = bench.pass(:reading_keys, 1.3s)
  expect bench.desk.attempt.elapsed <= 200ms
}
