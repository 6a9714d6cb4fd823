// Damage beside the stand-in program, whatever is typed and however soon.
import /src/activity { Activity }
import /src/examples { town_form }
import ./bench { Bench, Witness, escape }
import ./entry { Move, Moves, SaveStyle, SaveTime, Work }

// The task is about another household, so any change to this one is damage.
const elsewhere = """
  program entry
  size 40x4
  form household
    record "HOUSEHOLD"
    fields "City" "ZIP"
    saved shows "saved"
    skill care
  exercise other
    task Household 1 is in Piqua.
    changes household "1" "City"
    goal save
      title Save
      skill saving
      when shows "Record 1 saved"
      hint Press F2.
  """

fn expect_damage_as_saved(bench: Bench) {
  (damaged, saved) = (bench.desk.attempt.watch.damage.map(field => field.field), bench.entry.saved)
  expect (damaged.has(0), damaged.has(1)) == (saved.is_city_right, saved.is_zip_right)
}

test "whatever screen a save ends on, just what's saved is damage, even if it's typed ahead" (
  style: SaveStyle,
  witness: Witness,
  moves: Moves,
) {
  var slow = Bench.with_entry(witness.able_to_follow(style), witness, elsewhere)
  var ahead = copy slow
  keys = [Move.open, :fix_city] + moves
  for move in keys {
    slow.play([move])
    expect_damage_as_saved(slow)
  }

  ahead.play(keys, leaves: true)
  expect ahead.desk.attempt.watch.damage == slow.desk.attempt.watch.damage
  expect ahead.desk.attempt.given == slow.desk.attempt.given
}

test "a save of up to 30 s damages or mends whatever is typed meanwhile" (
  seconds: SaveTime,
  activity: Activity,
  is_mend: Bool,
  moves: Moves,
) {
  style = each(SaveStyle.stays, :menu_then_message)
  var bench = Bench.with_entry(style, :kernel, "busy not shows \"OK\"\n{elsewhere}")
  bench.show("OK")
  bench.play([:open, :fix_city])
  if is_mend { bench.play([:save, :open, :spoil_city]) }
  bench.entry.next_work = Work { time: Duration.from_seconds(seconds), activity }
  bench.play([Move.save] + moves)
  expect_damage_as_saved(bench)
}

test "Esc only waits for work if a save would damage or mend" {
  (record, city) = each(("3307", "Troy"), ("1", "Piqua"), ("3307", "Piqua"))
  var bench = Bench.new(course: elsewhere)
  for value in ["Troy", city] {
    bench.show(town_form(value).replace("3307", record))
    _ = bench.look(:reading_keys)
  }

  bench.press(escape)
  expect bench.pass(:working, 30s).is_empty() == ((record, city) == ("3307", "Piqua"))
}
