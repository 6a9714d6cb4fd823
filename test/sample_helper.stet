// Runs the sample course beside copies of its real program that have a helper process.
import io
import tasks
import /src/record
import ./driver { Coach, coach_key }

const course: [u8] = embed "../sample/course.txt"
const program: [u8] = embed "../sample/practice/entry.py"
const households: [u8] = embed "../sample/practice/households.csv"

const save = "\u{1b}OQ"
const clear = "\u{15}"
const city_hint = "Hint: Replace what's in the City field."
const pace_hint = "Hint: You're behind the pace"

type Case = slow_save | idle_helper | timed_read | through_tee | slow_helper

// The cases are mostly waiting, so they run side by side, each with a course and a record.
fn main() {
  with_cat = with_helper("['cat']")
  _ = tasks.map(Case.all, case => match case {
    :slow_save => leaving_waits_for_a_save(case, with_cat)
    :idle_helper => hints_come(start(case, with_cat))
    :timed_read =>
      hints_come(start(case, with_cat.replace("curses.set_escdelay(25)", "screen.timeout(600000)")))
    :through_tee => hints_come(start(case, program, "sh -c 'python3 entry.py 0 | tee log'"))
    :slow_helper => waiting_for_a_helper_brings_no_hint(case)
  })
}

// The program starts this as `db`, with a pipe to it and one from it.
fn with_helper(command: Str) -> List<u8> {
  lines: List<Text> = [
    "from subprocess import PIPE, Popen",
    "db = Popen({command}, stdin=PIPE, stdout=PIPE, bufsize=0)",
    "curses.wrapper(main)",
  ]

  program.replace("curses.wrapper(main)", lines.join("\n"))
}

fn start(case: Case, entry: [u8], command: Str = "python3 entry.py 0") -> Coach {
  (patience, pace) = if case == :slow_save { ("1h", "60s") } else { ("2s", "3s") }
  lesson = course
    .replace("python3 entry.py 1.5", command)
    .replace("patience 15s", "patience {patience}")
    .replace("pace 60s", "pace {pace}")
  io.make_folders("./{case.name}/practice")
  io.save("./{case.name}/course.txt", lesson)
  io.save("./{case.name}/practice/entry.py", entry)
  io.save("./{case.name}/practice/households.csv", households)
  var coach = Coach.teach(case.name, ["--exercise", "move-town"], "{case.name}/record")
  coach.wait_for("MAIN MENU")
  coach.press("\r3307\r")
  coach
}

fn leaving_waits_for_a_save(case: Case, entry: [u8]) {
  var coach = start(case, entry.replace("save(form)", "save(form); time.sleep(3)"))
  coach.press("\t\t{clear}Piqua\t{clear}45356")
  coach.wait_for("3/4")
  coach.press(save)
  coach.idle(500ms)
  coach.press("{coach_key}n")
  coach.wait_for("correct-street  0/3")
  visit = record.load("./{case.name}/record").visits[0]
  is_unaided = visit.skills.any(used => used.skill == "saving" and used.help == 0)
  coach.check(visit.ending == :finished and is_unaided, "expected it to be finished, with no help")
  coach.quit()
}

fn hints_come(take coach: Coach) {
  coach.wait_for("HOUSEHOLD 3307")
  shown_at = Clock.monotonic()
  for hint in [city_hint, pace_hint] { coach.wait_for(hint) }
  coach.check(Clock.monotonic() - shown_at <= 7s, "expected both hints within 7 s")
  coach.quit()
}

fn waiting_for_a_helper_brings_no_hint(case: Case) {
  entry = with_helper("['sh', '-c', 'while read number; do sleep 10; echo; done']")
    .replace("time.sleep(float(sys.argv[1]))", `db.stdin.write(b"3307\n"); db.stdout.readline()`)
  var coach = start(case, entry)
  coach.wait_for("Searching...")
  coach.idle(9s)
  coach.check(not coach.text().contains("Hint:"), "a hint came while the helper was at work")
  hints_come(coach)
}
