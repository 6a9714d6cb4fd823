// Credit and hints beside the stand-in program, whatever is typed and however soon.
import /src/activity { Activity }
import /src/examples { town_text }
import ./bench { Bench, Witness }
import ./entry { Move, Moves, SaveStyle, SaveTime, Work }

test "whatever screen a save ends on, just the work that's saved or in hand counts" (
  style: SaveStyle,
  moves: Moves,
) {
  var bench = Bench.with_entry(style)
  for move in [Move.fix_city, :fix_zip] + moves {
    bench.play([move])
    expect bench.credit() == bench.entry.deserved()
  }
}

test "keys that are typed ahead earn what they would one at a time" (
  style: SaveStyle,
  witness: Witness,
  moves: Moves,
) {
  var slow = Bench.with_entry(witness.able_to_follow(style), witness)
  var ahead = copy slow
  keys = [Move.fix_city, :fix_zip] + moves
  for move in keys { slow.play([move]) }
  ahead.play(keys)
  expect slow.credit() == slow.entry.deserved()
  expect ahead.credit() == slow.credit()
}

test "a save of up to 30 s keeps its credit whatever is typed meanwhile" (
  seconds: SaveTime,
  activity: Activity,
  moves: Moves,
) {
  style = each(SaveStyle.stays, :menu_then_message, :past_the_menu)
  var bench = Bench.with_entry(style, :kernel, "busy not shows \"OK\"\n{town_text}")
  bench.show("OK")
  bench.entry.next_work = Work { time: Duration.from_seconds(seconds), activity }
  bench.play([Move.fix_city, :fix_zip, :save] + moves)
  (credit, deserved) = (bench.credit(), bench.entry.deserved())

  // This program works on after its message. No save is due then, so keys that have waited 5 s go
  // in, and the coach may miss what they undo.
  if style == :past_the_menu and seconds >= 5 {
    expect every goal in 0..3 { credit[goal] or not deserved[goal] }
  } else {
    expect credit == deserved
  }
}

const left_unsaved = """
  hint Type Piqua.
      mistake
        when shows "MAIN MENU"
        hint You left without saving.
        hint Press F2, and not Esc.
  """

type EscapeDelay = Int where 0 <= it <= 1000  // In milliseconds, up to the default of curses.

test "however long a program takes over Esc, typing ahead earns the same credit and hints" (
  witness: Witness,
  delay: EscapeDelay,
  moves: Moves,
) {
  lesson = town_text.replace("hint Type Piqua.", left_unsaved)
  var slow = Bench.with_entry(:menu_with_message, witness, lesson)
  slow.entry.escape_delay = Duration.from_ms(delay)
  var ahead = copy slow
  keys = [Move.fix_city, :fix_zip] + moves
  for move in keys { slow.play([move]) }
  ahead.play(keys)
  expect ahead.credit() == ahead.entry.deserved()
  expect ahead.desk.attempt.given == slow.desk.attempt.given
}

test "by the time that the coach has caught up, the keys have earned all that they will" (
  style: SaveStyle,
  witness: Witness,
  delay: EscapeDelay,
  moves: Moves,
) {
  var bench = Bench.with_entry(witness.able_to_follow(style), witness)
  bench.entry.escape_delay = Duration.from_ms(delay)
  bench.play([Move.fix_city, :fix_zip] + moves, leaves: true)
  expect bench.entry.is_idle()
  expect bench.credit() == bench.entry.deserved()
}

test "the answer to an earlier key doesn't pass for the answer to Esc" {
  var bench = Bench.with_entry(:past_the_menu, each(Witness.kernel, :ready_line))
  bench.entry.escape_delay = 1s
  bench.play([:fix_city, :fix_zip, each(Move.leave, :save), :leave], leaves: true)
  expect bench.entry.unread.is_empty()
}

// This mistake can only be seen on a finished screen, since it goes by what's missing.
const wrong_zip = """
  hint Type 45356.
      mistake
        when field "City" is "Piqua" and not field "ZIP" is "45356"
        hint The ZIP is still wrong.
  """

test "output that changes nothing makes no difference to the credit or the hints" (
  witness: Witness,
  types_ahead: Bool,
  moves: Moves,
) {
  lesson = town_text.replace("hint Type 45356.", wrong_zip)
  var silent = Bench.with_entry(:menu_with_message, witness, lesson)
  var ticking = copy silent
  ticking.entry.is_ticking = true
  keys = [Move.fix_city, :fix_zip] + moves
  for move in keys { silent.play([move]) }
  for burst in keys.chunks(if types_ahead { keys.size } else { 1 }) { ticking.play(burst) }
  expect ticking.credit() == ticking.entry.deserved()
  expect ticking.desk.attempt.given == silent.desk.attempt.given
}
