// Takes the sample course on its real curses program, with mistakes, detours and typing ahead.
import io
import /src/record { SkillResult, Visit }
import ./driver { Coach }
import ./keys { ask, backspace, clear, down, escape, next, restart, save, up }
import ./sample { Sample, come_back, correct_street, households, move_town }

fn main() {
  the_readme_example_runs_as_shown()
  take_the_course()
  leaving_keeps_what_was_typed_ahead()
  hints_outlast_leaving(by_quitting: false)
  hints_outlast_leaving(by_quitting: true)
}

// Searches are as slow as in the sample, so the keys that follow one are typed ahead.
fn new_learner() -> Coach {
  Sample { search: 1.5s }.write("sample")
  Coach.teach("sample")
}

fn take_the_course() {
  var coach = new_learner()
  stray_in_correct_street(edit coach)
  start_again(edit coach)
  mistype_in_move_town(edit coach)

  // Only editing still needs help, so its drill is set, and the one for finding isn't.
  coach.press(next)
  coach.wait_for("new-baby  0/2")
  coach.press("\r1024\r\t\t\t\t{backspace}3{save}")
  coach.wait_for("Well done!")
  coach.quit_with("2 of 2 exercises finished; the course is complete")
  coach.check(io.read("sample/practice/households.csv") == households, "the course was changed")
}

fn stray_in_correct_street(edit coach: Coach) {
  coach.wait_for("MAIN MENU")
  coach.press("\r1024\r")
  coach.wait_for("Hint: Compare the number")
  coach.press(ask)
  coach.wait_for("two digits are swapped")
  coach.press(escape)
  coach.wait_for("MAIN MENU")

  // This goes by a route that no hint mentions, and is all typed during a slow search.
  coach.press("{down}\ralv\r\r{save}")
  coach.wait_for("Hint: You saved the record")
  coach.press("\t{clear}42 Elm Street{save}")
  coach.wait_for("Well done!")

  coach.press(backspace)
  coach.wait_for("[x] Open 1042   [ ] Correct the street   [ ] Save")
  coach.press(backspace.repeat(3))
  coach.wait_for("[x] Correct the street   [ ] Save")
  coach.press(escape)
  coach.wait_for("Hint: Esc leaves a form without saving it")
  coach.wait_for("[ ] Correct the street")
}

// The street was saved above, and the new copy mustn't have it. Each goal's screen is then gone a
// key later, so credit depends on the coach's having seen every one.
fn start_again(edit coach: Coach) {
  coach.press(restart)
  coach.wait_for("correct-street  0/3")
  coach.press("\r1042\r")
  coach.wait_for("[24 Elm St ")
  coach.press("\t{clear}42 Elm St{save}\t{escape}")
  coach.wait_for("MAIN MENU")
  coach.wait_for("Well done!")
}

fn mistype_in_move_town(edit coach: Coach) {
  coach.press(next)
  coach.wait_for("move-town  0/4")
  coach.press("\r3307\r\t\t\t9{save}")
  coach.wait_for("Hint: A ZIP code is exactly five digits.")
  coach.press("{clear}45356{up}{clear}Piqua{save}")
  coach.wait_for("Well done!")
}

fn leaving_keeps_what_was_typed_ahead() {
  skills = ["finding", "editing", "saving", "care"].map(skill => SkillResult { skill, help: 0 })
  unaided = Visit { exercise: "correct-street", ending: :finished, skills }
  for goes_on in [true, false] {
    var coach = new_learner()
    coach.wait_for("MAIN MENU")
    coach.press("{correct_street}{save}")
    if goes_on {
      coach.press(next)
      coach.wait_for("move-town  0/4")
    }

    coach.quit()
    coach.check(coach.visits()[0] == unaided, "expected it to be finished unaided")
  }
}

fn hints_outlast_leaving(by_quitting: Bool) {
  var coach = new_learner()
  coach.press(ask.repeat(3))
  coach.wait_for("Hint: From the main menu")
  for _ in 0..2 {
    if by_quitting {
      coach.quit()
      coach = Coach.teach("sample")
    } else {
      coach.press(restart)
    }
  }

  coach.wait_for("MAIN MENU")
  coach.press("{correct_street}{save}")
  coach.wait_for("correct-street  3/3")
  coach.quit_with("1 of 2 exercises finished; needs practice in finding; next is move-town")

  coach = come_back()
  coach.press("{move_town}{save}")
  coach.quit_with("2 of 2 exercises finished; the course is complete")
}

// This follows "Trying an exercise" in README.md.
fn the_readme_example_runs_as_shown() {
  var coach = new_learner()
  coach.wait_for("MAIN MENU")
  coach.sees("{correct_street}{save}", ["Well done!"])
  panel = """
     PRACTICE  correct-street  3/3
    Household 1042 is listed at 24 Elm St, but lives at 42 Elm St. Correct the
    record.
    [x] Open 1042   [x] Correct the street   [x] Save
    Well done! That's every goal.


    Press ctrl+g, then N, to go on.
    """

  coach.wait_for(panel)
  coach.quit()
  coach = Coach.start("report", "sample", ["sample/record"])
  coach.wait_for("sample/record: 1 of 2 exercises finished; next is move-town")
  coach.wait_for_end()
}
