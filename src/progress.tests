import random
import ./condition { Clause, Condition }
import ./examples { exercise, form, menu, menu_saved, town_exercise, town_form, view }
import ./lesson { Goal }

fn after(screens: [Text]) -> Progress {
  var progress = Progress.new(exercise())
  for text in screens { progress.observe(view(text)) }
  progress
}

const all_done: List<Text> = [form("Elm St", "Ayr"), form("Elm St", "Ayr", "Saved")]

test "either field may come first, and detours cost nothing" {
  first = each(form("Elm St", ""), form("", "Ayr"))
  detour = each("Menu", "Household 8\nStreet: [Oak St]", "Household 7\nHelp")
  expect after(["Menu", form("", ""), first, detour] + all_done + [detour]).is_complete()
}

test "the right value in another household earns nothing" {
  screens = [form("", ""), "Household 77\nStreet: [Elm St]"]
  expect after(screens).statuses == [:reached, :open, :open, :open]
}

test "a save from before the correction doesn't count, even if its message stays" {
  stale = [form("", "", "Saved"), form("Elm St", "Ayr", "Saved")]
  expect after(stale).statuses == [:reached, :reached, :reached, :early]
  expect after(stale + all_done).is_complete()
}

test "undoing a goal takes the goals after it too, and they have to be done again" {
  spoiled = all_done + [form("Elm", "Ayr")]
  expect after(spoiled).statuses == [:reached, :open, :reached, :open]
  expect after(spoiled + [form("Elm St", "Ayr")]).statuses == [:reached, :reached, :reached, :open]
  expect after(spoiled + all_done).is_complete()
}

test "discarding undoes a change, unless it has been saved" {
  expect not after([form("Elm St", "Ayr"), "Discarded"]).counts(1)
  expect after(all_done + ["Discarded"]).is_complete()
}

test "a half-drawn screen undoes nothing" {
  var progress = after(all_done)
  progress.observe(view(each("", "Household 7", form("", ""), form("Elm", "")), is_finished: false))
  expect progress.is_complete()
}

test "a message that's only shown while the program works still counts" {
  var progress = after([form("Elm St", "Ayr")])
  progress.observe(view("Saved", is_finished: false))
  progress.observe(view("Menu"))
  expect progress.is_complete()
}

type Move = fix_street | spoil_street | fix_city | spoil_city | save | read_help

// The model knows what the learner did, where the coach only sees what the program drew.
test "the exercise is complete just when the right form was saved and left right" (
  moves: List<Move>,
) {
  var progress = after([form("", "")])
  var street = "", city = "", is_saved = false
  for move in moves {
    match move {
      :fix_street => street = "Elm St"
      :spoil_street => street = "Elm St 2"
      :fix_city => city = "Ayr"
      :spoil_city => city = ""
      :save | :read_help => {}
    }

    is_saved = street == "Elm St" and city == "Ayr" and (is_saved or move == :save)
    message = if move == :save { "Saved" } else { "" }
    progress.observe(view(if move == :read_help { "Help" } else { form(street, city, message) }))
    expect progress.is_complete() == is_saved
    expect (progress.counts(1), progress.counts(2)) == (street == "Elm St", city == "Ayr")
  }
}

fn in_town(screens: [Text]) -> Progress {
  var progress = Progress.new(town_exercise())
  for text in screens { progress.observe(view(text)) }
  progress
}

fn Progress.score(self) -> Int { @statuses.count(status => status == :reached) }

test "a save that returns to the menu counts, and goes on counting" {
  expect in_town([town_form()]).score() == 2
  expect in_town([town_form(), menu_saved]).score() == 3
  expect in_town([town_form(), menu_saved, menu]).score() == 3
  expect in_town([town_form(), menu_saved, town_form(), menu]).score() == 3
}

test "a save counts if its message comes after the menu, before the program waits" {
  var progress = in_town([town_form()])
  progress.observe(view(menu, is_finished: false))
  expect progress.score() == 2
  progress.observe(view(each(menu_saved, "Record 3307 saved"), is_finished: each(false, true)))
  expect progress.score() == 3
  progress.observe(view(menu))
  expect progress.score() == 3
}

test "leaving without a save undoes the work, even if the menu only shows in passing" {
  expect in_town([town_form(), menu]).score() == 0
  expect in_town([town_form(), menu, menu_saved]).score() == 0
  var progress = in_town([town_form()])
  progress.observe(view(menu, is_finished: false))
  progress.observe(view("Other"))
  expect progress.score() == 0
  progress.observe(view(menu_saved))
  expect progress.score() == 0
}

test "a save that's too soon keeps nothing, and can be done again" {
  too_soon = [town_form(zip: "45402"), menu_saved]
  expect in_town(too_soon).score() == 0
  expect in_town(too_soon + [town_form(zip: "45402")]).score() == 1
  expect in_town(too_soon + [town_form(zip: "45402"), town_form(), menu_saved]).score() == 3
  expect in_town(["Record 3307 saved", "{town_form()}\nRecord 3307 saved", menu_saved]).score() == 0
}

test "a field that's spoiled after the save is undone" {
  spoiled = [town_form(), menu_saved, town_form(), town_form("Piquax")]
  expect in_town(spoiled).score() == 1
  expect in_town(spoiled + [menu_saved]).score() == 0
}

fn shows(word: Str) -> Condition {
  Condition { alternatives: [[Clause { test: :shows("{word}") }]] }
}

fn goal_for(word: Str, undone: Str? = none, kept_after: Size? = none) -> Goal {
  Goal {
    title: word,
    skill: word,
    hints: ["Try."],
    when: shows(word),
    undone: if undone is some(text) { shows(text) } else { Condition {} },
    kept_after,
  }
}

fn progress_in(take goals: List<Goal>) -> Progress {
  Progress.new(Exercise { name: "drill", task: "Try.", goals })
}

// The coach looks at a screen once if the next key is typed ahead, and many times if it isn't.
test "a goal keeps nothing on a screen that undoes it" {
  var progress = progress_in([goal_for("A", "Lost", kept_after: 1), goal_for("A", "Lost")])
  looks = each(1, 2)
  for text in ["A", "Lost", "Other"] {
    for _ in 0..looks { progress.observe(view(text)) }
  }

  expect progress.statuses == [:open, :open]
}

test "each goal in doubt waits for its own keeper" {
  var progress = progress_in([
    goal_for("A", "Menu", kept_after: 2),
    goal_for("B", "Menu", kept_after: 3),
    goal_for("C"),
    goal_for("D"),
  ])

  progress.observe(view("A B"))
  for text in ["Menu", "C"] { progress.observe(view(text, is_finished: false)) }
  last = each("D", "Other")
  progress.observe(view(last))
  second: Status = if last == "D" { :reached } else { :open }
  expect progress.statuses == [:reached, second, :reached, second]
}

test "a keeper that wasn't permitted before the screen keeps nothing on it" {
  keeper = Goal { ..goal_for("C"), after: [1] }
  var progress = progress_in([goal_for("A", "Menu", kept_after: 2), goal_for("B"), keeper])
  for text in ["A", "Menu B C"] { progress.observe(view(text)) }
  expect progress.statuses == [:open, :reached, :reached]
}

test "a second look adds nothing where a goal that was early keeps itself" {
  var progress = progress_in([goal_for("A"), Goal { ..goal_for("B", "C", 1), after: [0] }])
  for text in ["B", "A B C"] { progress.observe(view(text)) }
  once = copy progress.statuses
  progress.observe(view("A B C"))
  expect progress.statuses == once
}

test "a keeper keeps nothing if the screen that shows it also undoes it" {
  var progress = progress_in([goal_for("A", "Menu", kept_after: 1), goal_for("B", "Menu")])
  progress.observe(view("A"))
  progress.observe(view("Menu B", is_finished: each(false, true)))
  expect progress.statuses == [:open, :open]
}

test "a keeper that's undone and done again doesn't bring back what it failed to keep" {
  var progress = progress_in([
    goal_for("A", "B", kept_after: 2),
    goal_for("B", "Menu", kept_after: 3),
    goal_for("C", "Menu", kept_after: 1),
    goal_for("Never"),
  ])

  progress.observe(view("A B C"))
  for text in ["Menu", "B"] { progress.observe(view(text, is_finished: false)) }
  progress.observe(view("B"))
  expect progress.statuses == [:open, :reached, :open, :open]
}

test "a whole chain of keepers that's done again doesn't bring back what it failed to keep" {
  var progress = progress_in([
    goal_for("A", "Menu", kept_after: 3),
    goal_for("B", "Menu", kept_after: 0),
    goal_for("Never"),
    goal_for("A", "Menu", kept_after: 2),
  ])

  progress.observe(view("A B"))
  for text in ["Menu", "A"] { progress.observe(view(text, is_finished: false)) }
  progress.observe(view("A"))
  expect progress.statuses == [:reached, :open, :open, :reached]
}

test "a second look adds nothing while goals are in doubt" {
  var progress = progress_in([
    goal_for("A", "Lost", kept_after: 3),
    goal_for("A", "Menu", kept_after: 2),
    goal_for("B", "B"),
    goal_for("Never"),
  ])

  progress.observe(view("A"))
  for text in ["Menu", "Lost A B"] { progress.observe(view(text, is_finished: false)) }
  once = copy progress.statuses
  progress.observe(view("Lost A B", is_finished: false))
  expect progress.statuses == once
}

const words: List<Text> = ["A", "B", "C", "D", "E"]

fn any_word(edit rng: random.Rng) -> Text { words[rng.below(words.size)] }

// Any goal may keep any other, or itself, and they share so few words that they often clash.
fn any_goals(edit rng: random.Rng) -> List<Goal> {
  count = rng.between(2, 4)
  var goals = List<Goal>()
  for at in 0..count {
    var goal = goal_for(any_word(edit rng))
    if rng.chance(0.2) { goal.on = shows(any_word(edit rng)) }
    if rng.chance(0.7) { goal.undone = shows(any_word(edit rng)) }
    if rng.chance(0.7) { goal.kept_after = rng.below(count) }
    for earlier in 0..at {
      if rng.chance(0.3) { goal.after.push(earlier) }
    }

    goals.push(goal)
  }

  goals
}

fn any_screen(edit rng: random.Rng) -> Text { rng.sample(words, rng.between(0, 3)).join(" ") }

test "the credit doesn't depend on how often the coach looks at a screen" (seed: u64) {
  var rng = random.new(seed)
  for _ in 0..20 {
    var ahead = progress_in(any_goals(edit rng))
    var slow = copy ahead
    for _ in 0..8 {
      (text, is_finished) = (any_screen(edit rng), rng.chance(0.6))
      ahead.observe(view(text, is_finished))

      // A look that can't yet tell that a field is wrong is a look at a different screen.
      (glance, look) = (view(text, is_finished: false), view(text, is_finished))
      if slow.exercise.goals.all(goal => Finding.of(goal, glance) == Finding.of(goal, look)) {
        for _ in 0..rng.between(0, 2) { slow.observe(glance) }
      }

      for _ in 0..rng.between(1, 2) { slow.observe(look) }
      expect slow.statuses == ahead.statuses
    }
  }
}

test "while no keeper comes, `kept-after` makes no difference to the outcome" (seed: u64) {
  var rng = random.new(seed)
  for _ in 0..20 {
    goals = any_goals(edit rng) + [Goal { ..goal_for("Never"), after: [0] }]
    var waiting = progress_in(goals.map(goal => Goal { ..goal, kept_after: goals.size - 1 }))
    var plain = progress_in(goals.map(goal => Goal { ..goal, kept_after: none }))
    for _ in 0..8 {
      screen = view(any_screen(edit rng), is_finished: rng.chance(0.3))
      waiting.observe(screen)
      plain.observe(screen)
      expect waiting.fallback == plain.statuses
      if screen.is_finished { expect waiting.statuses == plain.statuses }
    }
  }
}

test "a goal only counts beside its `undone` text while its keeper does" (seed: u64) {
  var rng = random.new(seed)
  for _ in 0..20 {
    var progress = progress_in(any_goals(edit rng))
    for _ in 0..8 {
      screen = view(any_screen(edit rng))
      progress.observe(screen)
      for at, goal in progress.exercise.goals {
        if progress.counts(at) and goal.undone.holds(screen) {
          expect goal.kept_after is some(keeper) and progress.counts(keeper)
        }
      }
    }
  }
}
