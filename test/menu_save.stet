// Runs the coach beside a program whose save returns to the menu, with keys typed both ways.
import tasks
import ./driver { Coach, write_course }
import ./keys { down, escape, save }

const lesson = """
  program python3 entry.py
  size 80x10
  patience 1h
  exercise town
    task Household 3307 is in Piqua, 45356.
    goal city
      title City
      skill editing
      on shows "HOUSEHOLD 3307"
      when field "City" is "Piqua"
      undone shows "MAIN MENU"
      kept-after save
      hint Type Piqua.
    goal zip
      title ZIP
      skill editing
      on shows "HOUSEHOLD 3307"
      when field "ZIP" is "45356"
      undone shows "MAIN MENU"
      kept-after save
      hint Type 45356.
    goal save
      title Save
      skill saving
      after city zip
      when shows "Record 3307 saved"
      hint Press F2.
  """

// Each screen says how many keys have been read, so that the script can tell when it's up to date.
const program = """
  import curses, time
  def main(screen):
    curses.set_escdelay(1)
    saved, form, at, message, count = ["Piqu", "4535"], None, 0, "", 0
    def draw(text):
      screen.erase()
      screen.addstr(0, 0, text)
      screen.refresh()
    while True:
      page = "HOUSEHOLD 3307\\nCity: [%s]\\nZIP: [%s]" % tuple(form) if form else "MAIN MENU"
      draw("%s\\n%s\\n(%d keys)" % (page, message, count))
      key, message = screen.getkey(), ""
      count += 1
      if not form:
        if key == "\\n": form, at = list(saved), 0
      elif key == "\\t": at = 1 - at
      elif key == "\\x1b": form = None
      elif key == "KEY_F(2)":
        saved, form, message = form, None, "Record 3307 saved"
        if PAUSE:
          draw("MAIN MENU")
          time.sleep(PAUSE)
      else: form[at] += key
  curses.wrapper(main)
  """

const correct_both: List<Text> = ["\r", "a", "\t", "6"]

data Learner { coach: Coach, types_ahead: Bool, keys_pressed: Int = 0 }

fn Learner.start(pause: Int, types_ahead: Bool) -> Learner {
  write_course("town", lesson, "PAUSE = {pause}\n{program}")
  var coach = Coach.teach("town")
  coach.wait_for("MAIN MENU")
  Learner { coach, types_ahead }
}

fn Learner.earns(edit self, keys: [Text], score: Str) {
  for key in keys {
    @coach.press(key)
    @keys_pressed += 1
    if not @types_ahead { @coach.wait_for("({@keys_pressed} keys)") }
  }

  @coach.wait_for("({@keys_pressed} keys)")
  @coach.wait_for("town  {score}")
  @coach.check(not @coach.text().contains("Hint:"), "expected no hint")
}

fn main() {
  for types_ahead in [false, true] {
    for pause in [0, 1] {
      a_save_counts(Learner.start(pause, types_ahead))
      unsaved_work_does_not(Learner.start(pause, types_ahead))
    }
  }

  a_key_waits_for_a_slow_save(Learner.start(pause: 6, types_ahead: true))
}

fn a_key_waits_for_a_slow_save(take learner: Learner) {
  learner.earns(correct_both, "2/3")
  learner.coach.press(save)
  learner.keys_pressed += 1
  _ = tasks.sleep(1s)
  learner.earns([down], "3/3")
  learner.coach.quit()
}

fn a_save_counts(take learner: Learner) {
  learner.earns(correct_both + [save, down], "3/3")
  learner.earns(["\r", escape], "3/3")
  learner.coach.quit()
  learner.coach.check_visit(0, :finished, "editing 0, saving 0")
}

fn unsaved_work_does_not(take learner: Learner) {
  learner.earns(correct_both, "2/3")
  learner.earns([escape], "0/3")
  learner.earns(["\r", "a", save], "0/3")
  learner.earns(["\r"], "1/3")
  learner.earns(["\t", "6", save], "3/3")
  learner.earns(["\r", "x"], "1/3")
  learner.earns([save], "0/3")
  learner.coach.quit()
}
