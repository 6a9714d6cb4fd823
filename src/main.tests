import exec { Script }
import json
import tasks
import unix
import extra/tui
import server/scenarios {
  CommandResult, HostProcess, becomes_true, read_file, run_command, start_command, write_file,
}

const course = """
  program entry
  size 60x5
  busy shows "Working"
  exercise save
    task Save the form.
    goal save
      title Save
      skill saving
      when shows "Saved"
      hint Press s.
  """

// The simulated machine's kernel can't vouch for a program, so the coach goes by the screen. The
// scripts in test/ cover what depends on the kernel.
fn with_tool(scene: fn()) {
  files = [
    ("good/course.txt", course.bytes),
    ("good/practice/households", "7 Oak St".bytes),
    ("bad/course.txt", "program entry\nexercize save".bytes),
  ]

  scenarios.run(main, autostart: false, files: files, scene)
}

fn entry() -> Script {
  Script { steps: [:stdout("Form "), :read_until("s"), :stdout("Saved"), :read_to_end] }
}

fn press(coach: HostProcess, keys: Str, expected: Str) {
  coach.type_text(keys)
  expect becomes_true(10s, () => {
    var pane = tui.Pane.new(80, 24, 0)
    _ = pane.push(coach.terminal_output().bytes)
    pane.frame(0).text().contains(expected)
  })
}

fn start_teaching() -> HostProcess {
  coach = start_command("teach good ann", has_terminal: true)
  press(coach, "", "Form")
  coach
}

const coach_key = "\u{7}"

test "an exercise that needed a hint comes back, and doing it unaided ends the course"
    with scenarios {
  with_tool(() => {
    Exec.register("entry", entry())
    coach = start_teaching()
    press(coach, "{coach_key}h", "Hint: Press s.")
    press(coach, "as", "Well done!")
    press(coach, "{coach_key}n", "[ ] Save")
    press(coach, "s", "Well done!")
    coach.type_text("{coach_key}n")
    expect coach.wait_for_exit(10s) == 0
    expect (Exec.stdin_of(0), Exec.stdin_of(1)) == ("as", "s")
    expect run_command("teach good ann")
      == CommandResult { stdout: "1 of 1 exercise finished; the course is complete\n" }
  })
}

test "the help that was needed is saved when the coach is told to stop" with scenarios {
  with_tool(() => {
    Exec.register("entry", entry())
    coach = start_teaching()
    press(coach, "{coach_key}h", "Hint: Press s.")
    coach.signal(each(:term, :hup))
    expect coach.wait_for_exit(10s) != 0
    expect run_command("report good ann").stdout
      == "ann: 0 of 1 exercise finished; needs practice in saving; next is save\n"
  })
}

test "a hint still counts after a restart" with scenarios {
  with_tool(() => {
    Exec.register("entry", entry())
    coach = start_teaching()
    press(coach, "{coach_key}h", "Hint: Press s.")
    press(coach, "{coach_key}rs", "Well done!")
    coach.type_text("{coach_key}q")
    expect coach.wait_for_exit(10s) == 0
    expect run_command("report good ann").stdout
      == "ann: 1 of 1 exercise finished; needs practice in saving; next is save\n"
  })
}

// The save takes this long.
fn slow_entry(delay: Duration) -> Script {
  Script {
    steps: [
      :stdout("Form "),
      :read_until("s"),
      :stdout("Working"),
      :sleep(delay),
      :stdout("\r\u{1b}[KForm Saved"),
      :read_to_end,
    ],
  }
}

test "keys that were typed before leaving still earn their credit" with scenarios {
  with_tool(() => {
    Exec.register("entry", slow_entry(2s))
    coach = start_teaching()
    coach.type_text("as{coach_key}{each("n", "q")}")
    expect coach.wait_for_exit(31s) == 0
    expect run_command("report good ann").stdout
      == "ann: 1 of 1 exercise finished; the course is complete\n"
  })
}

const one_visit = `{"visits":[{"exercise":"earlier","ending":"finished","skills":[]}]}`

fn recorded_visits() -> List<record.Visit> {
  saved = json.decode<record.Record>(read_file("ann") else "") catch e { panic("{e}") }
  saved.visits
}

fn recorded_exercises() -> List<Text> { recorded_visits().map(visit => visit.exercise) }

test "two coaches with one record keep each other's visits" with scenarios {
  with_tool(() => {
    Exec.register("entry", entry())
    write_file("ann", one_visit)
    coaches = [start_teaching(), start_teaching()]
    simulate(only: [], () => {
      for coach in coaches { coach.type_text("{coach_key}q") }
      for coach in coaches { expect coach.wait_for_exit(10m) == 0 }
    })

    expect recorded_exercises() == ["earlier", "save", "save"]
  })
}

test "a kill, a power cut or a failing disk loses no visit that was saved" with scenarios {
  with_tool(() => {
    Exec.register("entry", entry())
    write_file("ann", one_visit)
    coach = start_teaching()
    exit_code = simulate(() => {
      coach.type_text("{coach_key}q")
      coach.wait_for_exit(10m)
    })

    names = recorded_exercises()
    expect names == ["earlier", "save"] or (exit_code != 0 and names == ["earlier"])
    expect read_file("good/practice/households") == "7 Oak St"
  })
}

table Stroke | bytes: Str {
  letter     | "a"
  hint       | "h"
  accent     | "ñ"
  enter      | "\r"
  up         | "\u{1b}[A"
  interrupt  | "\u{3}"
  coach      | "\u{7}"
}

// A long wait outlasts the time for which keys are held.
table Gap | time: Duration {
  instant | 0s
  short   | 30ms
  long    | 6s
}

type Typing = List<(Stroke, Gap)> where it.size <= 10

// What README.md says that the program gets.
fn passed_on(strokes: [Stroke]) -> Text {
  var passed = "", is_menu_open = false
  for stroke in strokes {
    if (stroke == :coach) == is_menu_open { passed.add(stroke.bytes) }
    is_menu_open = if is_menu_open { stroke is not :coach | :hint } else { stroke == :coach }
  }

  passed
}

test "the program gets the learner's keys and a terminal's reply, and nothing else" (typing: Typing)
    with scenarios {
  with_tool(() => {
    Exec.register("entry", Script { steps: [:stdout("Form\u{1b}[6n"), :read_to_end] })
    coach = start_teaching()

    // The last two shut the menu, and let go of any keys that are held.
    strokes = typing + [(:hint, :instant), (:interrupt, :short)]
    for (stroke, gap) in strokes {
      coach.type_text(stroke.bytes)
      _ = tasks.sleep(gap.time)
    }

    coach.type_text("{coach_key}q")
    expect coach.wait_for_exit(10s) == 0
    expect Exec.stdin_of(0) == "\u{1b}[1;5R{passed_on(strokes.map(typed => typed.0))}"
  })
}

// What a program may write, and whether an xterm's keypad sends its own codes after that.
table Request | bytes: Str                           | has_codes: Bool? {
  curses_on   | "\u{1b}[?1h\u{1b}="                  | true
  curses_off  | "\u{1b}[?1l\u{1b}>"                  | false
  mode_on     | "\u{1b}[?7;66;25h"                   | true
  mode_off    | "\u{1b}[?66l"                        | false
  reset       | "\u{1b}c"                            | false
  soft_reset  | "\u{1b}[!p"                          | false
  text        | "=>c"                                | none
  other_modes | "\u{1b}[66h\u{1b}[?166h\u{1b}[?660l" | none
  title       | "\u{1b}]0;a=b>c\u{7}"                | none
}

type Requests = List<Request> where it.size <= 4
type PadKey = Int where 0 <= it <= 17

// The learner's terminal only knows Esc = and Esc >.
fn has_keypad_codes(coach: HostProcess) -> Bool {
  coach.terminal_output()
      .split('\u{1b}')
      .list()
      .last_where(rest => rest.get(0) is some('=' | '>'))
      ?.get(0)
    == '='
}

// A keypad key's own code, or its plain character.
fn on_keypad(key: PadKey, has_codes: Bool) -> Text {
  plain = "0123456789*+,-./=\r"[key]
  if not has_codes { return "{Char(plain)}" }
  if plain == '=' { "\u{1b}OX" } else { "\u{1b}O{Char(plain + 64)}" }
}

test "whatever a program asks of the keypad, it gets what it would from an xterm" (
  requests: Requests,
  key: PadKey,
  is_cut: Bool,
) with scenarios {
  with_tool(() => {
    var steps: List<exec.ScriptStep> = [:stdout("Form"), :read_until("a")]
    for request in requests {
      for piece in request.bytes.bytes.chunks(if is_cut { 1 } else { 99 }) {
        steps.append([:stdout(piece.utf8_lossy()), :sleep(1ms)])
      }

      steps.append([:read_until("a")])
    }

    Exec.register("entry", Script { steps: steps + [:read_to_end] })
    coach = start_teaching()
    var has_codes = false, expected = ""
    for request in requests {
      coach.type_text("a")
      _ = tasks.sleep(1s)
      coach.type_text(on_keypad(key, has_keypad_codes(coach)))
      has_codes = request.has_codes else has_codes
      expected.add("a{on_keypad(key, has_codes)}")
    }

    _ = tasks.sleep(1s)
    expect Exec.stdin_of(0) == expected
  })
}

type End = quit | last_exercise | bad_record | signal(unix.SignalKind)

test "however the coach ends, the keypad is left as usual" with scenarios {
  end = each(
    End.quit,
    :last_exercise,
    :bad_record,
    :signal(:term),
    :signal(:int),
    :signal(:usr1),
    :signal(:alrm),
  )
  with_tool(() => {
    Exec.register("entry", Script { steps: [:stdout("\u{1b}=")] + entry().steps })
    coach = start_teaching()
    expect has_keypad_codes(coach)
    if end == :bad_record { write_file("ann", "[") }
    match end {
      :quit | :bad_record => coach.type_text("{coach_key}q")
      :last_exercise => coach.type_text("s{coach_key}n")
      :signal(kind) => coach.signal(kind)
    }

    expect coach.wait_for_exit(10s) is some(code) and (code == 0) == (end is :quit | :last_exercise)
    expect not has_keypad_codes(coach)
  })
}

test "a new try starts with a plain keypad, until its program asks" with scenarios {
  with_tool(() => {
    Exec.register("entry", Script {
      steps: [:stdout("Form"), :read_until("a"), :stdout("\u{1b}=Codes"), :read_to_end],
    })

    coach = start_teaching()
    press(coach, "a", "Codes")
    expect has_keypad_codes(coach)
    coach.type_text("{coach_key}r")
    expect becomes_true(5s, () => not has_keypad_codes(coach))
  })
}

table Choice | key: Str {
  next       | "n"
  restart    | "r"
  quit       | "q"
}

type Delay = Int where 0 <= it <= 29  // In seconds.
type Gaps = List<Gap> where it.size <= 3

test "however soon the learner leaves, the keys before that go in and count, and no later ones" (
  gaps: Gaps,
  last_gap: Gap,
  delay: Delay,
  does_program_end: Bool,
  choice: Choice,
) with scenarios {
  with_tool(() => {
    var script = slow_entry(Duration.from_seconds(delay))
    if does_program_end { _ = script.steps.pop() }
    Exec.register("entry", script)
    coach = start_teaching()
    for gap in gaps {
      coach.type_text("a")
      _ = tasks.sleep(gap.time)
    }

    coach.type_text("s")
    _ = tasks.sleep(last_gap.time)
    coach.type_text("{coach_key}{choice.key}z")
    expect becomes_true(31s, () => not recorded_visits().is_empty())
    skills = [record.SkillResult { skill: "saving", help: 0 }]
    expect recorded_visits() == [record.Visit { exercise: "save", ending: :finished, skills }]
    expect Exec.stdin_of(0) == "{"a".repeat(gaps.size)}s"
  })
}

const two_goals = """
  program entry
  size 60x5
  exercise save
    task Save the form.
    goal open
      title Open
      skill finding
      when shows "Opened"
      hint Look for it.
      hint Try a letter.
      hint Press o.
    goal save
      title Save
      skill saving
      after open
      when shows "Saved"
      hint It isn't kept yet.
      hint Press s.
  exercise other
    task Do anything.
    goal only
      title Anything
      skill resting
      when shows "Saved"
      hint Press o and s.
  """

type Break = restart | quit | hang_up

// A learner asks for some hints about finding, and perhaps opens the form and asks for more.
data Spell { before: Few, after: Few?, ends_by: Break }
type Few = Int where 0 <= it <= 2
type Spells = List<Spell> where it.size <= 4

test "however often the learner leaves and comes back, each hint counts once, as if they hadn't" (
  spells: Spells,
  finishes: Bool,
) with scenarios {
  with_tool(() => {
    write_file("good/course.txt", two_goals)
    steps: List<exec.ScriptStep> = [:stdout("Form "), :read_until("o"), :stdout("Opened ")]
    Exec.register("entry", Script { steps: steps + entry().steps[1..] })
    var coach = start_teaching(), finding = 0, saving = 0
    for done, spell in spells {
      coach.type_text("{coach_key}h".repeat(spell.before))
      finding += spell.before
      if spell.after is some(count) {
        press(coach, "o", "[x] Open")
        coach.type_text("{coach_key}h".repeat(count))
        saving += count
      }

      _ = tasks.sleep(1s)
      match spell.ends_by {
        :restart => coach.type_text("{coach_key}r")
        :quit => coach.type_text("{coach_key}q")
        :hang_up => coach.signal(:hup)
      }

      expect becomes_true(5s, () => recorded_visits().size == done + 1)
      if spell.ends_by != :restart { coach = start_teaching() }
    }

    coach.type_text(if finishes { "os{coach_key}q" } else { "{coach_key}n" })
    expect becomes_true(5s, () => recorded_visits().size == spells.size + 1)
    learner = record.Record { visits: recorded_visits() }
    expect learner.need("finding") == min(finding, 3) + if finishes { 0 } else { 1 }
    expect learner.need("saving") == min(saving, 2)
  })
}

test "the hint on pace is off the panel after a break, and still counts once" with scenarios {
  (ends_by, is_slow_again) = (each(Break.all), each(false, true))
  with_tool(() => {
    paced = course.replace("  goal save", "  pace 6s\n  goal save")
    write_file("good/course.txt", `ready shows "Form"` + "\n{paced}")
    Exec.register("entry", entry())
    var coach = start_teaching()
    press(coach, "", "behind the pace")
    match ends_by {
      :restart => coach.type_text("{coach_key}r")
      :quit => coach.type_text("{coach_key}q")
      :hang_up => coach.signal(:hup)
    }

    expect becomes_true(5s, () => recorded_visits().size == 1)
    if ends_by != :restart { coach = start_teaching() }
    _ = tasks.sleep(5s)
    press(coach, "", "for a hint, or to skip")
    if is_slow_again { press(coach, "", "behind the pace") }
    coach.type_text("s{coach_key}q")
    expect coach.wait_for_exit(10s) == 0
    expect recorded_visits()[1].skills.map(used => (used.skill, used.help))
      == [("saving", 0), ("speed", 1)]
  })
}

fn start_leaving(choice: Str) -> HostProcess {
  coach = start_teaching()
  press(coach, "s{coach_key}{choice}", "waiting")
  coach
}

fn recorded_endings() -> List<record.Ending> { recorded_visits().map(visit => visit.ending) }

test "a program that doesn't answer is left after 30 s" with scenarios {
  with_tool(() => {
    Exec.register("entry", slow_entry(100s))
    _ = start_leaving("n")
    _ = tasks.sleep(29s)
    expect recorded_endings() == []
    _ = tasks.sleep(1.5s)
    expect recorded_endings() == [:skipped]
  })
}

test "choosing again leaves at once, as that choice says" with scenarios {
  with_tool(() => {
    Exec.register("entry", slow_entry(100s))
    coach = start_leaving(each(Choice.all).key)
    choice = each(Choice.all)
    coach.type_text("{coach_key}{choice.key}")
    _ = tasks.sleep(1s)
    expect recorded_endings() == [if choice == :next { :skipped } else { :left }]
    expect (coach.wait_for_exit(1s) == 0) == (choice == :quit)
  })
}

test "a signal doesn't wait for the program" with scenarios {
  with_tool(() => {
    Exec.register("entry", slow_entry(100s))
    coach = start_leaving("n")
    coach.signal(each(:term, :hup))
    expect coach.wait_for_exit(1s) is some(code) and code != 0
    expect recorded_endings() == [:left]
  })
}

test "keys that are typed during the wait don't reach the next program either" with scenarios {
  with_tool(() => {
    Exec.register("entry", slow_entry(100s))
    coach = start_leaving("r")
    coach.type_text("a\u{3}{coach_key}{coach_key}")
    _ = tasks.sleep(40s)
    expect (Exec.stdin_of(0), Exec.stdin_of(1)) == ("s", "")
  })
}

test "teach says why it can't start" with scenarios {
  with_tool(() => {
    expect run_command("teach good ann --exercise fly")
      == CommandResult { exit_code: 1, stderr: "coach: the course has no exercise called fly\n" }
    expect run_command("teach good ann").stderr.contains("terminal")
    expect run_command("teach good good/course.txt").stderr.contains("isn't a learner's record")
    expect read_file("good/course.txt") == course
  })
}

test "check lists a course's exercises, or says what's wrong" with scenarios {
  with_tool(() => {
    expect run_command("check good") == CommandResult { stdout: "save: saving; needs 60x10\n" }
    bad = run_command("check bad")
    expect bad.exit_code == 1 and bad.stderr.starts_with("coach: course.txt:2: expected one of")
    expect run_command("check absent").exit_code == 1
  })
}

const sample: [u8] = embed "../sample/course.txt"

test "check lists the sample's skills, and each exercise fits in 80x24" with scenarios {
  with_tool(() => {
    write_file("good/course.txt", sample)
    expect run_command("check good").stdout.trim_end() == """
      correct-street: finding, editing, saving, care; needs 80x24
      move-town: finding, editing, saving, care, speed; needs 80x24
      find-by-name (extra): finding; needs 80x24
      new-baby (extra): editing, saving, care, speed; needs 80x23
      """
  })
}

test "check names the line of a bad form or `changes` line in the sample" with scenarios {
  (right, wrong, problem) = each(
    (`"1042" "Street"`, `"1042" "Stret"`, "14: household has no field Stret"),
    (`household "1042"`, `person "1042"`, "14: no form is called person"),
    (`saved shows "saved"`, "", "6: this form has no `saved`"),
    ("changes household", "#", "6: no `changes` line names this form"),
  )

  with_tool(() => {
    write_file("good/course.txt", sample.replace(right, wrong))
    expect run_command("check good")
      == CommandResult { exit_code: 1, stderr: "coach: course.txt:{problem}\n" }
  })
}

test "check names the line of a bad `pace` in the sample" with scenarios {
  (right, wrong, problem) = each(
    ("pace 60s", "pace 0s", "80: the time has to be more than 0s"),
    ("pace 60s", "pace soon", "80: expected a time such as 30s"),
    ("pace 60s", "pace 60s\n  pace 60s", "81: `pace` is given twice"),
    ("title Open 3307", "pace 60s", "83: expected one of: title,"),
    ("patience 15s", "pace 60s", "4: expected one of: program,"),
  )

  with_tool(() => {
    write_file("good/course.txt", sample.replace(right, wrong))
    checked = run_command("check good")
    expect checked.exit_code == 1 and checked.stderr.starts_with("coach: course.txt:{problem}")
  })
}

test "report covers every record that it can read" with scenarios {
  with_tool(() => {
    write_file("ann", `{"visits":[{"exercise":"save","ending":"finished","skills":[]}]}`)
    write_file("bo", "[")
    reported = run_command("report good bo ann")
    expect reported.stdout == "ann: 1 of 1 exercise finished; the course is complete\n"
    expect reported.stderr.starts_with(`coach: "bo" isn't a learner's record`)
    expect reported.exit_code == 1
  })
}

test "report names a record that's missing, and doesn't create it" with scenarios {
  with_tool(() => {
    write_file("ann", `{"visits":[]}`)
    reported = run_command("report good bo ann")
    expect reported.stdout == "ann: 0 of 1 exercise finished; next is save\n"
    expect reported.stderr.contains(`"bo"`) and reported.exit_code == 1
    expect read_file("bo") is none
  })
}

test "a bad command line is only explained on standard error, and exits with 2" with scenarios {
  with_tool(() => {
    refused = run_command(each("", "fly", "teach good", "report good"))
    expect refused.stdout.is_empty() and not refused.stderr.is_empty() and refused.exit_code == 2
  })
}
