// Runs the sample course beside copies of its real program that have a helper process.
import tasks
import ./driver { Coach }
import ./keys { next, save }
import ./sample { Edit, Sample, after_save, correct_town }

const city_hint = "Hint: Replace what's in the City field."
const pace_hint = "Hint: You're behind the pace"
const impatient = Sample { patience: 2s, pace: 3s }

type Case = slow_save | idle_helper | timed_read | through_tee | slow_helper

// The cases are mostly waiting, so they run side by side, each in a folder of its own.
fn main() {
  cat = helper("['cat']")
  timed_read: Edit = ("curses.set_escdelay(25)", "screen.timeout(600000)")
  tee = "sh -c 'python3 entry.py 0 | tee log'"
  _ = tasks.map(Case.all, case => match case {
    :slow_save => leaving_waits_for_a_save(case, cat)
    :idle_helper => hints_come(search(case, Sample { ..impatient, entry_edits: [cat] }))
    :timed_read => hints_come(search(case, Sample { ..impatient, entry_edits: [cat, timed_read] }))
    :through_tee => hints_come(search(case, Sample { ..impatient, command: tee }))
    :slow_helper => waiting_for_a_helper_brings_no_hint(case)
  })
}

// The program starts this as `db`, with a pipe to it and one from it.
fn helper(command: Str) -> Edit {
  lines: List<Text> = [
    "from subprocess import PIPE, Popen",
    "db = Popen({command}, stdin=PIPE, stdout=PIPE, bufsize=0)",
    "curses.wrapper(main)",
  ]

  ("curses.wrapper(main)", lines.join("\n"))
}

// Starts move-town, and searches for its household.
fn search(case: Case, variant: Sample) -> Coach {
  var coach = variant.start("move-town", case.name)
  coach.press("\r3307\r")
  coach
}

fn leaving_waits_for_a_save(case: Case, cat: Edit) {
  var coach = search(case, Sample { entry_edits: [cat, after_save(["time.sleep(3)"])] })
  coach.press(correct_town)
  coach.wait_for("3/4")
  coach.press(save)
  coach.idle(500ms)
  coach.press(next)
  coach.wait_for("correct-street  0/3")
  coach.check_visit(0, :finished, "finding 0, editing 0, saving 0, care 0, speed 0")
  coach.quit()
}

fn hints_come(take coach: Coach) {
  coach.wait_for("HOUSEHOLD 3307")
  shown_at = Clock.monotonic()
  for hint in [city_hint, pace_hint] { coach.wait_for(hint) }
  coach.check(Clock.monotonic() - shown_at <= 7s, "expected both hints within 7 s")
  coach.quit()
}

fn waiting_for_a_helper_brings_no_hint(case: Case) {
  entry_edits: List<Edit> = [
    helper("['sh', '-c', 'while read number; do sleep 10; echo; done']"),
    ("time.sleep(float(sys.argv[1]))", `db.stdin.write(b"3307\n"); db.stdout.readline()`),
  ]

  var coach = search(case, Sample { ..impatient, entry_edits })
  coach.wait_for("Searching...")
  coach.idle(9s)
  coach.check(not coach.text().contains("Hint:"), "a hint came while the helper was at work")
  hints_come(coach)
}
