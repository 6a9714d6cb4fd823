import ./examples {
  care_exercise, careless, city_erased, exercise, form, household, menu, menu_saved, paced, parsed,
  see, town_form, town_text, view,
}

fn after(screens: [Text]) -> Attempt {
  var attempt = Attempt.new(exercise(), 10s)
  see(edit attempt, screens)
  attempt
}

test "hints get more specific as the learner hesitates, and the last is repeated" {
  var attempt = after(["Menu"])
  attempt.spend(9s)
  expect attempt.hint_text() is none
  attempt.spend(1s)
  expect attempt.hint_text() == "Find it."
  attempt.spend(9s)
  expect attempt.hint_text() == "Find it."
  for _ in 0..3 {
    attempt.spend(10s)
    expect attempt.hint_text() == "Type 7."
  }

  expect attempt.hints_for("finding") == 2
}

test "keys put a hint off, but not for ever" {
  var attempt = after(["Menu"])
  for _ in 0..6 {
    expect attempt.hint_text() is none
    attempt.note_key()
    attempt.spend(5s)
  }

  expect attempt.hint_text() == "Find it."
}

test "reaching a goal clears the hint and starts the wait again" {
  var attempt = after(["Menu"])
  attempt.spend(10s)
  attempt.spend(9s)
  attempt.observe(view(form("", "")))
  attempt.spend(9s)
  expect attempt.hint_text() is none
  attempt.spend(1s)
  expect attempt.hint_text() == "Look at the street."
}

test "each mistake gets its own hint at once" {
  expect after(["Household 8"]).hint_text() == "Wrong household."
  expect after([form("", "Elm St")]).hint_text() == "Wrong field."
  expect after([form("", "", "Saved")]).hint_text() == "Saved too soon."
  expect after([form("", "", "Saved")]).hints_for("editing") == 1
}

test "a mistake's hint only moves on if it's made again, or the learner is still stuck" {
  var attempt = after(["Household 8", "Household 8\nStreet: []"])
  attempt.observe(view("", is_finished: false))
  attempt.observe(view("Household 8"))
  expect attempt.hint_text() == "Wrong household."
  attempt.spend(10s)
  expect attempt.hint_text() == "That's 8, not 7."
  expect after(["Household 8", "Menu", "Household 8"]).hint_text() == "That's 8, not 7."
}

test "once a mistake is mended, the hints are about the goal again" {
  var attempt = after(["Household 8", "Menu"])
  expect attempt.hint_text() == "Wrong household."
  attempt.give_hint()
  expect attempt.hint_text() == "Find it."
}

test "a mistake is only watched for while it matters" {
  expect after(["Saved"]).hint is none
  expect after([form("Elm St", ""), form("Elm St", "Elm St")]).hint is none
  expect after([form("", ""), "Household 8"]).hint_text() == "Wrong household."
}

test "a finished exercise gets no hints" {
  var attempt = after([form("Elm St", "Ayr"), form("Elm St", "Ayr", "Saved"), "Household 8"])
  attempt.spend(1h)
  attempt.give_hint()
  expect attempt.given.is_empty()
}

// The form is right, and the program has drawn the menu but is still at work.
fn in_doubt() -> Attempt {
  mistakes = """
    hint Type Piqua.
        mistake
          when shows "MAIN MENU"
          hint You left without saving.
        mistake
          until save
          when shows "E9"
          hint The record is locked.
    """

  var attempt =
    Attempt.new(parsed(town_text.replace("hint Type Piqua.", mistakes)).exercises[0], 10s)
  attempt.observe(view(town_form()))
  attempt.observe(view(menu, is_finished: false))
  attempt
}

test "a save that's drawn after the menu brings no hint about leaving" {
  var attempt = in_doubt()
  attempt.observe(view(menu_saved, is_finished: each(false, true)))
  attempt.observe(view(menu))
  expect attempt.progress.is_complete() and attempt.given.is_empty()
}

test "the hint about leaving comes once no save has, even if its screen is gone" {
  var attempt = in_doubt()
  expect attempt.hint is none
  if each(none, menu, "Other") is some(text) {
    attempt.observe(view(text))
  } else {
    attempt.settle()
  }

  expect attempt.hint_text() == "You left without saving." and attempt.given.size == 1
}

test "a mistake that no save would mend gets its hint at once" {
  var attempt = in_doubt()
  attempt.observe(view("E9", is_finished: false))
  expect attempt.hint_text() == "The record is locked."
}

type Step = ask | hesitate | menu | wrong_household | blank_form | wrong_field | right_form

test "no hint is vaguer than an earlier one on its topic, or skips a step" (steps: List<Step>) {
  var attempt = after([]), levels = Map<Topic, Int>()
  for step in steps {
    match step {
      :ask => attempt.give_hint()
      :hesitate => attempt.spend(7s)
      :menu => attempt.observe(view("Menu"))
      :wrong_household => attempt.observe(view("Household 8"))
      :blank_form => attempt.observe(view(form("", "")))
      :wrong_field => attempt.observe(view(form("", "Elm St")))
      :right_form => attempt.observe(view(form("Elm St", "Ayr")))
    }

    hint = attempt.hint else continue
    last = levels.get(hint.topic) else -1
    expect last <= hint.level <= last + 1
    levels[hint.topic] = hint.level
  }
}

test "hints go on from those before a restart, but for any that the course no longer has" {
  earlier: List<Topic> = [:goal(0), :mistake(0), :goal(2), :goal(2), :goal(9), :mistake(9)]
  var attempt = Attempt.new(exercise(), 10s, earlier)
  expect attempt.hint is none and attempt.given.map(hint => hint.topic) == earlier[..3]
  expect (attempt.hints_for("finding"), attempt.hints_for("editing")) == (2, 1)
  attempt.give_hint()
  expect attempt.hint_text() == "Type 7."
  attempt.observe(view("Household 8"))
  expect attempt.hint_text() == "That's 8, not 7." and attempt.hints_for("finding") == 4
}

const first_hint = "You saved a change that the task didn't ask for."

test "damage keeps an exercise from being finished, and its hint stays until it's mended" {
  var attempt = careless(city_erased)
  expect attempt.progress.is_complete() and not attempt.is_finished()
  expect attempt.hint_text() == first_hint
  attempt.give_hint()
  expect attempt.hint_text() == "Look at City in Household 7."
  for _ in 0..2 {
    attempt.spend(10s)
    expect attempt.hint_text() == `In Household 7, put City back to "Ayr", and save.`
  }

  see(edit attempt, [form("Elm", "Ayr"), form("Elm St", "Ayr")])
  expect attempt.hint?.level == 2
  see(edit attempt, [form("Elm St", "Ayr", "Saved")])
  expect attempt.is_finished() and attempt.hint is none and attempt.given.size == 3
}

test "only a save that damages a further field brings the next hint" {
  var attempt = careless(city_erased + [form("Elm St", "x"), form("Elm St", "x", "Saved")])
  expect attempt.hint_text() == first_hint
  see(edit attempt, [household(9, "a", "b"), household(9, "", "", "Saved")])
  expect attempt.hint_text() == "Look at Street in Household 9."
  see(edit attempt, [household(9, "a", ""), "Saved"])
  expect attempt.hint_text() == "Look at City in Household 9." and attempt.given.size == 2
}

test "each form has its own hints, and a mend goes back to the other's" {
  var attempt = careless(city_erased)
  attempt.give_hint()
  see(edit attempt, ["Person Bo\nAge: 3", "Person Bo\nAge: 4\nStored"])
  expect attempt.hint_text() == first_hint
  see(edit attempt, ["Person Bo\nAge: 3", "Stored"])
  expect attempt.hint_text() == "Look at City in Household 7." and attempt.given.size == 3
}

test "a mistake brings no hint while damage stands, or just because it's mended" {
  (wrong, spoiled) = (household(8, "a", "b"), household(8, "", "b", "Saved"))
  var attempt = careless([wrong, spoiled, "Menu", wrong])
  expect attempt.hint_text() == first_hint
  see(edit attempt, [household(8, "a", "b", "Saved")])
  expect attempt.hint is none and attempt.hints_for("editing") == 1
  attempt.give_hint()
  expect attempt.hint_text() == "That's 8, not 7."
}

test "what's typed after a save that's pending is no part of it" {
  var attempt = careless([form("Elm St", "Ayr")])
  attempt.observe(view(form("Elm St", "", "Saved"), is_finished: false))
  expect not attempt.is_finished()
  see(edit attempt, [form("Elm St", "Ayrx", "Saved")])
  expect attempt.is_finished() and attempt.given.is_empty()
}

test "hints about damage go on from those before a restart" {
  expect careless([], earlier: [:form(0)]).hint is none
  attempt = careless(city_erased, earlier: [:form(0), :form(1), :form(2)])
  expect attempt.hint_text() == "Look at City in Household 7." and attempt.given.size == 3
}

test "a form whose damage was never named gets its first hint after another's is mended" {
  var attempt = careless(["Person Bo\nAge: 3", "Person Bo\nAge: 4", household(9, "a", "b")])
  see(edit attempt, [household(9, "", "b")])
  attempt.observe(view(household(9, "", "", "Saved"), is_finished: false))
  attempt.observe(view("Person Bo\nStored"))
  see(edit attempt, ["Person Bo\nAge: 3", "Stored"])
  expect attempt.hint == Hint { topic: :form(0), level: 0 }
}

test "the pace's time isn't started again by a key, a goal or a hint" {
  var attempt = Attempt.new(paced(), 10s)
  attempt.spend_on_pace(5s)
  attempt.note_key()
  see(edit attempt, ["Household 8", form("", "")])
  attempt.give_hint()
  attempt.spend_on_pace(999ms)
  expect not attempt.is_behind()
  attempt.spend_on_pace(1ms)
  expect attempt.is_behind() and attempt.hint_text() == "Look at the street."
}

test "the pace's time stops while the exercise is finished, and goes on if that's undone" {
  var attempt = Attempt.new(paced(care_exercise()), 10s)
  attempt.spend_on_pace(5s)
  see(edit attempt, [form("Elm St", "Ayr", "Saved")])
  attempt.spend_on_pace(1h)
  see(edit attempt, each([form("Elm", "Ayr")], city_erased))
  expect not attempt.is_behind()
  attempt.spend_on_pace(1s)
  expect attempt.is_behind()
}

test "nobody is behind in an exercise that has no pace" {
  var attempt = after(["Menu"])
  attempt.spend_on_pace(1000h)
  expect not attempt.is_behind() and attempt.given.is_empty()
}

test "a restart starts the pace's time again, and its hint still counts once" {
  var attempt = Attempt.new(paced(), 10s, [:pace])
  attempt.spend_on_pace(5s)
  expect not attempt.is_behind() and attempt.hints_for("speed") == 1
  attempt.spend_on_pace(1s)
  expect attempt.is_behind() and attempt.given == [pace_hint]
  expect Attempt.new(exercise(), 10s, [:pace]).given.is_empty()
}

type Deed = ask | hesitate | stray | open | spoil | correct | save_spoiled | save_corrected

fn Attempt.act(edit self, deed: Deed) {
  match deed {
    :ask => @give_hint()
    :hesitate => {
      @spend(4s)
      @spend_on_pace(4s)
    }
    :stray => see(edit self, ["Household 8"])
    :open => see(edit self, [form("Oak St", "Ayr")])
    :spoil => see(edit self, [form("Elm St", "")])
    :correct => see(edit self, [form("Elm St", "Ayr")])
    :save_spoiled => see(edit self, [form("Elm St", "", "Saved")])
    :save_corrected => see(edit self, [form("Elm St", "Ayr", "Saved")])
  }
}

test "a pace changes no tick, no finish and no other hint" (deeds: List<Deed>) {
  var plain = careless([]), timed = Attempt.new(paced(care_exercise()), 10s), unfinished = 0s
  for deed in deeds {
    if deed == :hesitate and not plain.is_finished() { unfinished += 4s }
    plain.act(deed)
    timed.act(deed)
    expect timed.progress.statuses == plain.progress.statuses
    expect (timed.is_finished(), timed.hint_text()) == (plain.is_finished(), plain.hint_text())
    expect timed.given.filter(hint => hint.topic != :pace) == plain.given
    expect timed.given.size - plain.given.size == if unfinished >= 6s { 1 } else { 0 }
  }
}
