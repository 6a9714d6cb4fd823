const a = Event.key(:char('a'), :plain)
const b = Event.key(:char('b'), :plain)

fn holding(keys: [Event], start: MonotonicTime) -> Typeahead {
  var typeahead = Typeahead.new(start - 1s)
  _ = typeahead.release(:learner, :reading_keys, start)
  for key in keys { typeahead.hold(key) }
  typeahead
}

test "a key goes at once, and the next waits for the program to answer it" {
  start = Clock.monotonic()
  var keys = holding([a, b], start)
  expect keys.release(:learner, :reading_keys, start) == [a]
  expect keys.release(:learner, :reading_keys, start + 1ms) == []
  keys.note_drawing(start + 2ms)
  expect keys.release(:program, :working, start + 3ms) == []
  expect keys.release(:learner, :reading_keys, start + 4ms) == [b]
}

test "a key that draws nothing only holds the next briefly" {
  start = Clock.monotonic()
  var keys = holding([a, b], start)
  turn = each(Turn.learner, :unknown)
  expect keys.release(turn, :unsure, start) == [a]
  expect keys.release(turn, :unsure, start + 25ms) == [b]
}

test "an Esc that draws nothing holds the next key for longer, unless that's Esc too" {
  start = Clock.monotonic()
  escape = Event.key(:escape, :plain)
  (next, wait) = each((a, 1.1s), (escape, 100ms))
  var keys = holding([escape, next], start)
  expect keys.release(:learner, :reading_keys, start) == [escape]
  expect keys.release(:learner, :reading_keys, start + wait - 1ms) == []
  expect keys.release(:learner, :reading_keys, start + wait) == [next]
}

test "keys wait while the program works, but not for ever" {
  start = Clock.monotonic()
  var keys = holding([a, b], start)
  expect keys.release(:program, :working, start + 4s) == []
  expect keys.release(:program, :working, start + 5s) == [a]
  expect keys.release(:program, :working, start + 5.1s) == [b]
}

test "a program that looks busy but is reading keys gets them" {
  start = Clock.monotonic()
  var keys = holding([a], start)
  expect keys.release(:program, :reading_keys, start) == [a]
}

test "Ctrl-C and Esc reach a program that's at work, in their order" {
  start = Clock.monotonic()
  (interrupt, escape) = (Event.key(:char('c'), :ctrl), Event.key(:escape, :plain))
  var keys = holding([a, interrupt, b], start)
  expect keys.release(:program, :working, start) == [a, interrupt]
  keys = holding([escape, a], start)
  expect keys.release(:program, :working, start) == [escape]
}
