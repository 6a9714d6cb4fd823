// Takes the sample course on its real curses program, with mistakes, detours and typing ahead.
import io
import /src/record { SkillResult, Visit }
import ./driver { Coach, coach_key }

const course: [u8] = embed "../sample/course.txt"
const program: [u8] = embed "../sample/practice/entry.py"
const households: [u8] = embed "../sample/practice/households.csv"

const escape = "\u{1b}"
const down = "\u{1b}[B"
const save = "\u{1b}OQ"
const clear = "\u{15}"
const backspace = "\u{7f}"
const right_answer = "\r1042\r\t{clear}42 Elm St{save}"

fn main() {
  // The learner's only hints are then for mistakes, however slow this machine is.
  patient_course = course.replace("patience 15s", "patience 1h").replace("pace 60s", "pace 1h")
  io.make_folders("sample/practice")
  io.save("sample/course.txt", patient_course)
  io.save("sample/practice/entry.py", program)
  io.save("sample/practice/households.csv", households)

  take_the_course()
  leaving_keeps_what_was_typed_ahead()
  hints_outlast_leaving(by_quitting: false)
  hints_outlast_leaving(by_quitting: true)
}

fn new_learner() -> Coach {
  io.remove("record")
  Coach.teach("sample")
}

fn take_the_course() {
  var coach = new_learner()
  correct_street(edit coach)
  start_again(edit coach)
  move_town(edit coach)

  // Only editing still needs help, so its drill is set, and the one for finding isn't.
  coach.press("{coach_key}n")
  coach.wait_for("new-baby  0/2")
  coach.press("\r1024\r\t\t\t\t{backspace}3{save}")
  coach.wait_for("Well done!")
  coach.quit()
  coach.wait_for("2 of 2 exercises finished; the course is complete")
  coach.check(io.read("sample/practice/households.csv") == households, "the course was changed")
}

fn correct_street(edit coach: Coach) {
  coach.wait_for("MAIN MENU")
  coach.press("\r1024\r")
  coach.wait_for("Hint: Compare the number")
  coach.press("{coach_key}h")
  coach.wait_for("two digits are swapped")
  coach.press(escape)
  coach.wait_for("MAIN MENU")

  // This goes by a route that no hint mentions, and is all typed during a slow search.
  coach.press("{down}\ralv\r\r{save}")
  coach.wait_for("Hint: You saved the record")
  coach.press("\t{clear}42 Elm Street{save}")
  coach.wait_for("Well done!")

  coach.press(backspace)
  coach.wait_for("[x] Open 1042   [ ] Correct the street   [ ] Save")
  coach.press(backspace.repeat(3))
  coach.wait_for("[x] Correct the street   [ ] Save")
  coach.press(escape)
  coach.wait_for("Hint: Esc leaves a form without saving it")
  coach.wait_for("[ ] Correct the street")
}

// The street was saved above, and the new copy mustn't have it. Each goal's screen is then gone a
// key later, so credit depends on the coach's having seen every one.
fn start_again(edit coach: Coach) {
  coach.press("{coach_key}r")
  coach.wait_for("correct-street  0/3")
  coach.press("\r1042\r")
  coach.wait_for("[24 Elm St ")
  coach.press("\t{clear}42 Elm St{save}\t{escape}")
  coach.wait_for("MAIN MENU")
  coach.wait_for("Well done!")
}

fn move_town(edit coach: Coach) {
  coach.press("{coach_key}n")
  coach.wait_for("move-town  0/4")
  coach.press("\r3307\r\t\t\t9{save}")
  coach.wait_for("Hint: A ZIP code is exactly five digits.")
  coach.press("{clear}45356\u{1b}[A{clear}Piqua{save}")
  coach.wait_for("Well done!")
}

fn leaving_keeps_what_was_typed_ahead() {
  skills = ["finding", "editing", "saving", "care"].map(skill => SkillResult { skill, help: 0 })
  unaided = Visit { exercise: "correct-street", ending: :finished, skills }
  for goes_on in [true, false] {
    var coach = new_learner()
    coach.wait_for("MAIN MENU")
    coach.press(right_answer)
    if goes_on {
      coach.press("{coach_key}n")
      coach.wait_for("move-town  0/4")
    }

    coach.quit()
    coach.check(record.load("record").visits[0] == unaided, "expected it to be finished unaided")
  }
}

fn hints_outlast_leaving(by_quitting: Bool) {
  var coach = new_learner()
  coach.press("{coach_key}h".repeat(3))
  coach.wait_for("Hint: From the main menu")
  for _ in 0..2 {
    if by_quitting {
      coach.quit()
      coach = Coach.teach("sample")
    } else {
      coach.press("{coach_key}r")
    }
  }

  coach.wait_for("MAIN MENU")
  coach.press(right_answer)
  coach.wait_for("correct-street  3/3")
  coach.quit()
  coach.wait_for("1 of 2 exercises finished; needs practice in finding; next is move-town")

  coach = Coach.teach("sample")
  coach.wait_for("MAIN MENU")
  coach.press("\r3307\r\t\t{clear}Piqua\t{clear}45356{save}")
  coach.quit()
  coach.wait_for("2 of 2 exercises finished; the course is complete")
}
