import cli
import error
import exec
import io
import sockets
import system
import tasks
import terminal
import unix
import ./course_file/outline
import ./course_file/reader
import ./desk
import ./keypad
import ./lesson { Course }
import ./panel { Layout }
import ./plan
import ./practice
import ./record
import ./session
import ./window { Window }

// Teaches clerks inside a practice copy of their entry program.
data Options { command: Command }

type Command =
  // coach a learner, whose progress is kept in RECORD
  | teach(course: cli.File, record: cli.File, Teach)
  | check(course: cli.File)                     // read a course's folder, and list its exercises
  | report(course: cli.File, records: Records)  // say how far each learner has come

data Teach {
  exercise: Text?,  // start with this exercise
}

type Records = List<cli.File> where it.size > 0

Options is cli.Cli { command as "COMMAND" }
Teach is cli.Cli { exercise as "--exercise NAME" }

// Nothing is written to the program but the learner's keys and a terminal's replies.
claim never uses network except [practice.Practice.send, Net.read, Net.read_some]
claim never uses practice.Practice.send except [session.Session.send_keys, practice.Practice.reply]
claim never uses practice.Practice.reply except [session.Session.receive]
claim never uses session.Session.send_keys except [session.Session.look]
claim never uses desk.Desk.look except [session.Session.look]
claim never uses desk.Desk.press except [session.Session.handle_keys]

// The coach writes only to a record, by adding to it, and to an exercise's temporary folder.
claim never uses files except [
  files.read,
  record.add,
  io.with_temp_folder,
  practice.copy_files,
  exec.start,
]

claim never uses practice.copy_files except [session.run]

fn main() -> u8 {
  options = cli.read<Options>("coach") catch e { return cli.report(e) }
  run(options.command) catch e {
    match e {
      outline.Problem(problem) =>
        io.report(1, "coach: course.txt:{problem.line}: {system.unquoted_line(problem.message)}")
      else => io.report(1, "coach: {e}")
    }
  }
}

fn run(command: Command) -> u8 {
  match command {
    :teach(course, file, options) => teach(course.path(), file.path(), options.exercise)
    :check(course) => check(course.path())
    :report(course, records) => report(load_course(course.path()), records)
  }
}

fn load_course(folder: Path) -> Course { reader.parse(io.read_text("{folder}/course.txt")) }

fn teach(folder: Path, record_file: Path, first_name: Text?) -> u8 {
  course = load_course(folder)
  var first: Size? = none
  if first_name is some(name) {
    first = course.exercises.find_where(exercise => exercise.name == name)
      else fail error.other("the course has no exercise called {name}")
  }

  // A record that can't be saved is found out now, before the learner has done any work.
  learner = record.add(record_file, [])
  if (first else plan.next_exercise(course.exercises, learner)) is some(start) {
    (_, signal) = terminal.full_screen(5s, screen => {
      // A panic doesn't drop the window, and nor does a signal that runs out of grace.
      screen.set_exit_sequence(keypad.request(has_codes: false))
      until_other_signal(() => {
        teach_from(start, screen, course, "{folder}/practice", record_file, learner)
      })
    })

    if signal is some(kind) {
      Signals.exit_with_signal(kind)
      return 1
    }
  }

  Console.print(plan.summary(course.exercises, record.load(record_file)))
  0
}

// `full_screen` only catches the usual requests to stop. Any other signal that ends a program would
// leave the terminal as it stood, so here it cancels `work` too.
fn until_other_signal<E>(work: fn() fails E) {
  others = unix.SignalKind.all.filter(kind => {
    kind.can_be_received
      and kind is not :term | :int | :hup | :quit | :winch | :chld | :cont | :tstp
  })

  sockets.receive_signals(others, signals => tasks.cancel_when(work, () => {
    if signals.next() is some(kind) { Signals.exit_with_signal(kind) }
  }))
}

fn teach_from(
  start: Size,
  screen: terminal.Screen,
  course: Course,
  files: Path,
  record_file: Path,
  at_start: record.Record,
) {
  // Each exercise that's left goes on the record, once, before anything else is set.
  claim before record.add(_, visits) {
    last session.run returned outcome
      and visits == [outcome.1]
      and record.add.calls.size == session.run.calls.size - 1
  }

  claim after session.run returned _ { record.add called }
  claim if succeeds { record.add never failed }

  // The next exercise is the plan's, for the record as it was just saved.
  claim before plan.next_exercise(exercises, learner) {
    exercises == course.exercises and last record.add returned saved and saved == learner
  }

  // An exercise carries on from the record as it stands.
  claim before session.run(_, _, _, _, _, learner) {
    if record.add called {
      last record.add returned saved and saved == learner
    } else {
      learner == at_start
    }
  }

  claim before session.run(_, _, _, exercise, _, _) {
    not (last session.run returned (:next, _))
      or (last plan.next_exercise returned some(chosen) and exercise == course.exercises[chosen])
  }

  var window = Window.new(), at = start, learner = copy at_start
  loop {
    (exit, visit) =
      session.run(screen, edit window, course.setup, course.exercises[at], files, learner)
    learner = as_cleanup(() => record.add(record_file, [copy visit]))
    match exit {
      :next => at = plan.next_exercise(course.exercises, learner) else break
      :restart => {}
      :quit => break
    }
  }

  window.restore()
}

fn check(folder: Path) -> u8 {
  course = load_course(folder)
  _ = practice.files_in("{folder}/practice")
  for exercise in course.exercises {
    kind = if exercise.is_extra { " (extra)" } else { "" }
    (columns, rows) = Layout.of(course.setup, exercise).window_size(course.setup)
    Console.print("{exercise.name}{kind}: {exercise.skills().join(", ")}; needs {columns}x{rows}")
  }

  0
}

// One record that can't be read doesn't hide the others.
fn report(course: Course, files: [cli.File]) -> u8 {
  var exit_code: u8 = 0
  for file in files {
    learner = record.load(file.path()) catch e {
      exit_code = io.report(1, "coach: {e}")
      continue
    }

    Console.print("{file.path()}: {plan.summary(course.exercises, learner)}")
  }

  exit_code
}
