import cli
import io
import system
import ./course_file/outline
import ./course_file/reader
import ./lesson { Course }

// Teaches clerks inside a practice copy of their entry program.
data Options { command: Command }

type Command =
  | check(course: cli.File)  // read a course's folder, and list its exercises

Options is cli.Cli { command as "COMMAND" }

fn main() -> u8 {
  options = cli.read<Options>("coach") catch e { return cli.report(e) }
  run(options.command) catch e {
    return match e {
      outline.Problem(problem) =>
        io.report(1, "coach: course.txt:{problem.line}: {system.unquoted_line(problem.message)}")
      io.Error(error) => io.report(1, "coach: {error}")
    }
  }

  0
}

fn run(command: Command) {
  match command {
    :check(course) => check(course.path())
  }
}

fn load_course(folder: Path) -> Course { reader.parse(io.read_text("{folder}/course.txt")) }

fn check(folder: Path) {
  course = load_course(folder)
  for exercise in course.exercises {
    kind = if exercise.is_extra { " (extra)" } else { "" }
    Console.print("{exercise.name}{kind}: {exercise.skills().join(", ")}")
  }
}
