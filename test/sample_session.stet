// Runs the sample course with unusual settings, windows and endings.
import tasks
import ./driver { Coach }
import ./keys { ask, clear, down, escape, restart, save, up }
import ./sample { Edit, Sample, come_back, correct_street }

type Case = coach_key | cursor | small_window | sign_off | killed | missing | signal | windows_text

// The cases run side by side, each in a folder of its own.
fn main() {
  _ = tasks.map(Case.all, case => match case {
    :coach_key => another_coach_key_frees_ctrl_g(case.name)
    :cursor => goals_can_go_by_highlights_and_the_cursor(case.name)
    :small_window => a_small_window_stops_keys_and_time(case.name)
    :sign_off => a_program_that_has_ended_can_be_restarted(case.name)
    :killed => a_program_that_is_killed_is_reported(case.name)
    :missing => a_missing_program_records_no_visit(case.name)
    :signal => a_signal_keeps_the_hints_that_were_read(case.name)
    :windows_text => a_course_can_be_saved_on_windows(case.name)
  })
}

// The program shows every byte that it gets.
const echo = """
  import os, tty
  tty.setraw(0)
  os.write(1, b"<")
  while True: os.write(1, os.read(0, 1).hex().encode())
  """

fn another_coach_key_frees_ctrl_g(folder: Str) {
  f12 = "\u{1b}[24~"
  course_edits: List<Edit> = [("size 80x16", "size 80x16\ncoach-key f12")]
  Sample { course_edits, entry: echo.bytes }.write(folder)
  var coach = Coach.teach(folder)
  coach.wait_for("<")
  coach.press("\u{7}{f12.repeat(3)}x{escape}")
  coach.idle(500ms)
  invitation = "Press f12 for a hint, or to skip, restart or quit."
  coach.sees("a", ["<071b5b32347e61\n"], last_row: invitation)
  coach.press("{f12}Q")
  coach.wait_for_end()
}

const zip_exercise = """
  exercise reach-zip
    task Find the Nguyens by name, and go to their ZIP.
    goal choose
      title Choose
      skill finding
      when highlights "Find by surname"
      hint Press Down.
    goal zip
      title ZIP
      skill editing
      after choose
      on shows "HOUSEHOLD 3307"
      when cursor beside "ZIP"
      hint Press Tab.
  """

fn goals_can_go_by_highlights_and_the_cursor(folder: Str) {
  course_edits: List<Edit> = [("exercise new-baby", "{zip_exercise}\nexercise new-baby")]
  var coach = Sample { course_edits }.start("reach-zip", folder)
  coach.wait_for("reach-zip  0/2")
  coach.sees(down, ["reach-zip  1/2"])
  coach.sees("\rngu\r\r", ["HOUSEHOLD 3307", "reach-zip  1/2"])
  coach.sees("\t\t\t", ["Well done!"])
  coach.sees("\t", ["reach-zip  1/2"])
  coach.quit()
}

fn a_small_window_stops_keys_and_time(folder: Str) {
  var coach = Sample { patience: 3s, pace: 3s }.start("move-town", folder)
  coach.set_width(79)
  coach.wait_for("Please enlarge this window to 80 columns and 24 rows.")
  coach.press("\r3307\r")
  coach.idle(6s)
  coach.set_width(80)
  coach.idle(500ms)
  coach.sees("", ["MAIN MENU", "move-town  0/4"])
  coach.check(not coach.text().contains("Hint:"), "expected no hint of either kind")
  coach.quit()
}

fn a_program_that_has_ended_can_be_restarted(folder: Str) {
  var coach = Sample {}.start("correct-street", folder)
  coach.sees("{up}\r", ["Signed off.", "0/3  The program has ended."])
  coach.sees("\r1042\r{restart}", ["MAIN MENU"])
  coach.check(not coach.text().contains("has ended"), "expected the bar to be plain again")
  coach.sees("{correct_street}{save}", ["Well done!"])
  coach.quit()
  coach.check_visit(0, :left, "")
  coach.check_visit(1, :finished, "finding 0, editing 0, saving 0, care 0")
}

fn a_program_that_is_killed_is_reported(folder: Str) {
  Sample { entry: "import os\nos.kill(os.getpid(), 9)".bytes }.write(folder)
  var coach = Coach.teach(folder)
  coach.wait_for("0/3  The program was killed by signal 9.")
  coach.quit()
}

// Returns what `check` prints, which has to pass.
fn checked(variant: Sample, folder: Str) -> Text {
  variant.write(folder)
  var coach = Coach.start("check", folder)
  coach.wait_for_end()
  coach.text()
}

fn a_missing_program_records_no_visit(folder: Str) {
  _ = checked(Sample { command: "nosuch entry.py" }, folder)
  var coach = Coach.teach(folder)
  coach.wait_for(`coach: "nosuch" didn't start: no such file or folder`)
  coach.wait_for_end("The program has ended with code 1.")
  coach.check(coach.visits().is_empty(), "expected no visit")
}

fn a_signal_keeps_the_hints_that_were_read(folder: Str) {
  var coach = Sample {}.start("correct-street", folder)
  coach.sees(ask, ["Hint: Start by finding the household."])
  coach.signal(:usr1)
  coach.wait_for_end("The program was killed by signal 10.")
  coach.check(coach.visits().size == 1, "expected one visit")
  coach.check_visit(0, :left, "finding 1")

  coach = come_back(folder: folder)
  coach.sees(ask, [`Hint: Choose "Find by number" on the main menu.`])
  coach.quit()
}

// It has a byte order mark and Windows line endings, and gives a goal's `after` in two lines.
fn a_course_can_be_saved_on_windows(folder: Str) {
  course_edits: List<Edit> = [
    ("# A short course", "\u{feff}# A short course"),
    ("after city zip", "after city\n    after zip"),
    ("\n", "\r\n"),
  ]

  variant = Sample { course_edits }
  is_listed_alike = checked(variant, folder) == checked(Sample {}, folder)
  var coach = variant.start("move-town", folder)
  coach.check(is_listed_alike, "expected check to print what it does for the sample")
  coach.sees("\r3307\r\t\t{clear}Piqua{save}", ["Record 3307 saved", "move-town  2/4"])
  coach.sees("\t{clear}45356{save}", ["Well done!"])
  coach.quit()
}
