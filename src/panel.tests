import ./desk_tests/bench { Bench }
import ./examples { care_exercise, city_erased, course, exercise, form, paced }

fn shown(take bench: Bench, screens: [Text]) -> Desk {
  for text in screens {
    bench.show(text)
    _ = bench.look(:reading_keys)
  }

  bench.desk
}

fn desk_after(screens: [Text], lesson: Exercise = exercise()) -> Desk {
  shown(Bench.of(course().setup, lesson), screens)
}

fn drawn(desk: Desk, window: (Int, Int) = (40, 12), is_menu_open: Bool = false) -> Frame {
  Layout.of(desk.setup, desk.attempt.progress.exercise).draw(desk, window, is_menu_open, none)
}

test "the task, the goals and the hint are beneath the program" {
  frame = drawn(desk_after([form("", "Elm St")]))
  expect frame.cursor == (0, 3)
  expect frame.text().trim_end() == """
    Household 7
    Street: []
    City: [Elm St]

     PRACTICE  move  1/4
    Move household 7 to Elm St, Ayr.
    [x] Open it   [ ] Street   [ ] City
    [ ] Save
    Hint: Wrong field.

    Press ctrl+g for a hint, or to skip,
    restart or quit.
    """
}

test "a goal that was done too soon is pointed out once it's due" {
  expect not drawn(desk_after([form("", "", "Saved")])).text().contains("[!]")
  text = drawn(desk_after([form("", "", "Saved"), form("Elm St", "Ayr", "Saved")])).text()
  expect text.contains("[!] Save") and text.contains("done too soon")
}

test "a finished exercise says how to go on" {
  text = drawn(desk_after([form("Elm St", "Ayr", "Saved")])).text()
  expect text.contains("Well done!") and text.contains("then N")
}

test "with damage, every goal may be ticked and the exercise not be finished" {
  desk = desk_after(city_erased, care_exercise())
  text = drawn(desk, (40, 14)).text()
  expect text.contains("2/2") and text.contains("Hint: You saved a change")
  expect not text.contains("Well done!") and not text.contains("then N")
}

// The words of a value, each of which is a letter that's repeated.
type Words = List<(Letter, u8)> where it.size <= 6

table Letter | text: Str {
  narrow     | "x"
  wide       | "界"
  marked     | "e\u{301}"
}

fn value_of(words: Words, room: Size) -> Text {
  var value = "a"
  for (letter, count) in words {
    for part in [" "] + List.filled(Int(count) % 40 + 1, letter.text) {
      if tui.display_width(value + part) <= room { value.add(part) }
    }
  }

  value.trim()
}

test "a hint about damage is shown whole, however long the values on the screen are" (
  key_words: Words,
  city_words: Words,
) {
  (key, city) = (value_of(key_words, 30), value_of(city_words, 35))
  screens: List<Text> = ["Household {key}\nCity {city}", "Household {key}\nCity\nSaved"]
  var desk = desk_after(screens, care_exercise())
  for _ in 0..2 { desk.ask_for_hint() }
  text = drawn(desk, Layout.of(desk.setup, care_exercise()).window_size(desk.setup)).text()
  hint = "Hint: In Household {key}, put City back to \"{city}\", and save. Press ctrl+g"
  expect text.words().list().join("").contains(hint.replace(" ", ""))
}

test "a message is only broken inside a word if it wouldn't fit otherwise" {
  message = Run { text: "a bcdef ghijk" }
  expect fitted(message, 7, 2).map(row => row[0].text) == ["a bcdef ", "ghijk"]
  expect fitted(message, 6, 3).map(row => row[0].text) == ["a ", "bcdef ", "ghijk"]
  expect fitted(Run { text: "a bcdef gh" }, 5, 2).map(row => row[0].text) == ["a bcd", "ef gh"]
}

test "a window that's too small says what it needs, and still has the menu" {
  text = drawn(desk_after(["Menu"]), each((39, 12), (80, 11)), is_menu_open: true).text()
  expect text.replace("\n", " ").contains("40 columns and 12 rows") and text.contains("R restart")
}

test "any window can be drawn in" (columns: u8, rows: u8) {
  expect drawn(desk_after([]), (Int(columns) + 1, Int(rows) + 1)).rows == Int(rows) + 1
}

test "the panel says that it's waiting, in a window of any size and with the menu open" {
  desk = desk_after(["Menu"])
  (window, is_menu_open) = each(((40, 12), false), ((40, 12), true), ((39, 12), false))
  frame = Layout.of(desk.setup, exercise()).draw(desk, window, is_menu_open, none, is_leaving: true)
  expect frame.text().lower_ascii().contains("waiting")
}

test "the message about waiting needs no larger a window than the other lines of keys do" {
  columns = each(10..100)
  expect height([waiting_message], columns)
    <= height([menu, invitation(course().setup, false)], columns)
}

fn desk_behind(screens: [Text], setup: Setup = course().setup) -> Desk {
  var bench = Bench.of(setup, paced())
  for _ in 0..8 { _ = bench.look(:reading_keys, after: 1s) }
  shown(bench, screens)
}

fn words_of(frame: Frame) -> Text { frame.text().words().list().join(" ") }

const behind = "Hint: You're behind the pace for this task. Press ctrl+g for help."

test "the hint on pace takes the invitation's place, beside any other hint" {
  desk = desk_behind([form("", "Elm St")])
  expect words_of(drawn(desk)).ends_with("Hint: Wrong field. {behind}")
  expect words_of(drawn(desk, (39, 12))).ends_with("12 rows. {behind}")
}

test "the hint on pace gives way to the menu, to waiting, and to finishing" {
  desk = desk_behind(["Menu"])
  expect words_of(drawn(desk, is_menu_open: true)).ends_with("Esc back")
  leaving = Layout.of(desk.setup, paced()).draw(desk, (40, 12), false, none, is_leaving: true)
  expect words_of(leaving).ends_with(waiting_message)
  expect words_of(drawn(desk_behind([form("Elm St", "Ayr", "Saved")])))
    .ends_with("{done_message} Press ctrl+g, then N, to go on.")
}

test "the hint on pace names the course's key, and is shown whole at any width" {
  coach_key = tui.Keystroke { key: :function(12) }
  desk = desk_behind([], Setup { ..course().setup, columns: each(10..100), coach_key })
  frame = drawn(desk, Layout.of(desk.setup, paced()).window_size(desk.setup))
  expect words_of(frame).ends_with(behind.replace("ctrl+g", "f12"))
}

test "only an exercise with a pace keeps room for the hint on pace" {
  setup = Setup { ..course().setup, columns: 60 }
  expect (Layout.of(setup, exercise()).keys, Layout.of(setup, paced()).keys) == (1, 2)
}
