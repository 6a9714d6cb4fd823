fn answer(take test: Test, is_negated: Bool, is_finished: Bool) -> Answer {
  screen = Screen { rows: ["Street: [42 Elm St]", "Unit: [  ]"], cursor_row: 1 }
  Clause { test, is_negated }.answer(View { screen, is_finished })
}

test "what's on the screen is believed even while the program draws" {
  seen = each(Test.shows("Elm"), :field_is("Street", "42 Elm St"), :field_has("Street", "42"))
  expect answer(seen, false, each(true, false)) == :yes
  expect answer(seen, true, each(true, false)) == :no
}

test "what's missing counts only on a finished screen" {
  missing = each(Test.shows("Oak"), :field_is("Street", "42 Elm"), :highlights("Street"))
  expect answer(missing, false, true) == :no
  expect answer(missing, true, true) == :yes
  expect answer(missing, each(true, false), false) == :cannot_tell
}

test "a blank field and the cursor count only on a finished screen" {
  unsettled = each(Test.field_is("Unit", ""), :cursor_beside("Unit"))
  expect answer(unsettled, false, true) == :yes
  expect answer(unsettled, false, false) == :cannot_tell
}

test "a field that's out of sight is neither right nor wrong" {
  expect answer(:field_is("City", "Ayr"), each(true, false), true) == :cannot_tell
}

test "one alternative is enough, and needs all its clauses" {
  view = View { screen: Screen { rows: ["a b"] }, is_finished: true }
  (a, c) = (Clause { test: :shows("a") }, Clause { test: :shows("c") })
  hidden = Clause { test: :field_is("d", "1") }
  expect Condition { alternatives: [[a, c], [a]] }.holds(view)
  expect Condition { alternatives: [[a, c], [hidden, c]] }.is_refuted(view)
  open = Condition { alternatives: [[c], [a, hidden]] }
  expect not open.holds(view) and not open.is_refuted(view)
}
