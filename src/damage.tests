import random
import ./examples { care_text, form, household, parsed, view }

fn after(screens: [Text], course: Str = care_text) -> Watch {
  exercise = parsed(course).exercises[0]
  var watch = Watch.new(exercise.forms, exercise.changes)
  for text in screens { watch.observe(view(text)) }
  watch
}

fn Watch.named(self) -> List<Text> { @damage.map(field => "{field.record.key} {@label(field)}") }

fn Watch.glimpse(edit self, text: Str) { @observe(view(text, is_finished: false)) }

const opened: Text = form("Oak St", "Ayr")

test "a save damages what differs, unless the task allows it in that record" {
  expect after([opened, form("Elm St", "Ayr", "Saved")]).is_clear()
  expect after([opened, form("Elm St", "", "Saved")]).named() == ["7 City"]
  other = [household(8, "Oak St", "Ayr"), household(8, "Elm St", "Oban", "Saved")]
  expect after(other).named() == ["8 Street", "8 City"]
}

test "only a save damages or mends" {
  expect after([opened, form("Oak St", "Oban"), "Menu", opened, "Saved"]).is_clear()
  put_back = [opened, form("Oak St", "Oban", "Saved"), opened, "Menu"]
  expect after(put_back).named() == ["7 City"]
  expect after(put_back + ["Saved"]).is_clear()
}

test "the newest damage is first, and saving a field again doesn't make it newer" {
  screens = [
    household(8, "Oak St", "Ayr"),
    household(8, "", "Ayr", "Saved"),
    opened,
    form("Oak St", "", "Saved"),
    household(8, "x", ""),
    "Saved",
  ]

  expect after(screens).named() == ["8 City", "7 City", "8 Street"]
}

test "a save belongs to the last record, and only if that's of its form" {
  spoiled = [opened, form("Oak St", "")]
  expect after(spoiled + [each("Menu", "Household []\nCity: [Ayr]"), "Saved"]).named() == ["7 City"]
  expect after(spoiled + ["Stored"]).is_clear()
  expect after(spoiled + [each("Household 8\nCity: []", "Person Bo\nAge: 3"), "Saved"]).is_clear()
  expect after(["Saved"]).is_clear()
}

test "a menu with the record's label in its title or its message is no record" {
  menu = each("Household menu\nSaved", "Menu\nHousehold 7 Saved")
  expect after([opened, form("Oak St", ""), menu]).named() == ["7 City"]
}

test "the first form that fits a screen wins" {
  expect after(["Person Bo\nAge: 3", "Person Bo\nAge: 4\nStored"]).named() == ["Bo Age"]
  aged = "Person Bo\nAge: 4\nHousehold 7\nStored"
  expect after(["Person Bo\nAge: 3", "{aged}\nCity: [Ayr]"]).is_clear()
  expect after(["Person Bo\nAge: 3", aged]).named() == ["Bo Age"]
}

test "a field that's out of sight is as it was last seen in its record" {
  pages: List<Text> = [
    "Household 7\nStreet: [a]",
    "Household 7\nCity: [Ayr]",
    "Household 7\nCity: [Oban]",
  ]
  saved = "{pages[0]}\nSaved"
  expect after(pages + [household(8, "a", "Ayr"), saved]).named() == ["7 City"]
  expect after(pages[..2] + [household(8, "a", "Oban"), saved]).is_clear()
}

test "an unfinished screen gives no original, and changes no field" {
  var watch = after([])
  half_drawn = each(form("", ""), form("Oak St", "Oban"), "Household 7\nCity: [A| Wait |")
  watch.glimpse(half_drawn)
  watch.observe(view(opened))
  watch.glimpse(each(half_drawn, "{half_drawn}\nSaved"))
  expect watch.damage.is_empty()
  watch.observe(view(each("Saved", form("Oak St", "Ayr", "Saved"))))
  expect watch.is_clear()
}

test "a save that's only shown while the program works is judged at once" {
  var watch = after([opened, form("Oak St", "")])
  watch.glimpse(each("Saved", form("Oak St", "", "Saved")))
  expect watch.named() == ["7 City"]
}

test "a key that both edits and saves is judged once its screen is finished" {
  var watch = after([opened])
  watch.glimpse(form("Oak St", "Oban", "Saved"))
  expect not watch.is_clear()
  watch.observe(view(form("Oak St", "Oban", each("Saved", ""))))
  expect watch.named() == ["7 City"]
}

test "a pending save stays with its record when another is drawn" {
  var watch = after([household(8, "a", "b"), household(8, "", "b")])
  watch.glimpse(household(8, "", "", "Saved"))
  watch.observe(view(opened))
  expect watch.named() == ["8 Street"]
}

test "a message that stays up is one save, even through a slow redraw" {
  var watch = after([form("Oak St", "Ayr", "Saved")])
  watch.glimpse("")
  watch.observe(view(form("Oak St", "Oban", "Saved")))
  expect watch.is_clear()
}

test "a `not` in `saved` can tell a second save from the first" {
  course = care_text.replace(`saved shows "Saved"`, `saved shows "Saved" and not shows "Saving"`)
  var watch = after([form("Oak St", "Ayr", "Saved"), form("Oak St", "Oban", "Saved")], course)
  watch.glimpse("Saving")
  watch.observe(view("Saved"))
  expect watch.named() == ["7 City"]
}

type Digit = Int where 0 <= it <= 1
type Move = open(Digit) | enter(field: Digit, value: Digit) | save | leave | read_help

// What a screen that isn't a form may say, in its title or its message.
table Wording  | text: Str {
  plain        | "Menu"
  own_label    | "Household menu"
  this_record  | "Household 7"
  other_record | "Household: [8]"
  other_form   | "Person Bo"
}

// The model is the program's own data, which the coach can't see.
test "the damage is just what the program has stored, that the task didn't ask for" (
  moves: List<Move>,
  does_save_leave: Bool,
  title: Wording,
  preamble: Wording,
  seed: u64,
) {
  var rng = random.new(seed), watch = after([])
  var stored = [[0, 0], [0, 0]], opened_at: Digit? = none, typed = [0, 0]
  for move in moves {
    is_saved = move == :save and opened_at is not none
    match move {
      :open(at) => {
        opened_at = at
        typed = stored[at]
      }
      :enter(field, value) => typed[field] = value
      :save => if opened_at is some(at) { stored[at] = typed }
      :leave | :read_help => {}
    }

    if move == :leave or (is_saved and does_save_leave) { opened_at = none }
    message = if is_saved { "Saved" } else { "" }
    screen = if opened_at is some(at) {
      household(7 + at, ["Oak St", ""][typed[0]], ["Ayr", "Ayrshire"][typed[1]], message)
    } else {
      "{title.text}\n{preamble.text} {message}"
    }

    if move == :read_help { watch.observe(view("Help for {title.text}")) }
    for _ in 0..rng.below(3) { watch.glimpse(screen[..rng.below(screen.size + 1)]) }
    watch.observe(view(screen))
    expected = [("7 City", stored[0][1]), ("8 City", stored[1][1]), ("8 Street", stored[1][0])]
    expect watch.named().sorted() == expected.filter(pair => pair.1 != 0).map(pair => "{pair.0}")
  }
}
