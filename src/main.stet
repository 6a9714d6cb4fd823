import cli
import io
import system
import ./course_file/outline
import ./course_file/reader
import ./lesson { Course }
import ./plan
import ./record

// Teaches clerks inside a practice copy of their entry program.
data Options { command: Command }

type Command =
  | check(course: cli.File)                     // read a course's folder, and list its exercises
  | report(course: cli.File, records: Records)  // say how far each learner has come

type Records = List<cli.File> where it.size > 0

Options is cli.Cli { command as "COMMAND" }

fn main() -> u8 {
  options = cli.read<Options>("coach") catch e { return cli.report(e) }
  run(options.command) catch e {
    match e {
      outline.Problem(problem) =>
        io.report(1, "coach: course.txt:{problem.line}: {system.unquoted_line(problem.message)}")
      io.Error(error) => io.report(1, "coach: {error}")
    }
  }
}

fn run(command: Command) -> u8 {
  match command {
    :check(course) => check(load_course(course.path()))
    :report(course, records) => report(load_course(course.path()), records)
  }
}

fn load_course(folder: Path) -> Course { reader.parse(io.read_text("{folder}/course.txt")) }

fn check(course: Course) -> u8 {
  for exercise in course.exercises {
    kind = if exercise.is_extra { " (extra)" } else { "" }
    Console.print("{exercise.name}{kind}: {exercise.skills().join(", ")}")
  }

  0
}

// One record that can't be read doesn't hide the others.
fn report(course: Course, files: [cli.File]) -> u8 {
  var exit_code: u8 = 0
  for file in files {
    learner = record.load(file.path()) catch e {
      exit_code = io.report(1, "coach: {e}")
      continue
    }

    Console.print("{file.path()}: {plan.summary(course.exercises, learner)}")
  }

  exit_code
}
