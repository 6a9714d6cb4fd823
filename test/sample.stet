// Copies of the sample course, with its real curses program, and the keys that do its tasks.
import io
import ./driver { Coach, write_course }
import ./keys { clear }

const sample_course: [u8] = embed "../sample/course.txt"
const sample_entry: [u8] = embed "../sample/practice/entry.py"
pub const households: [u8] = embed "../sample/practice/households.csv"

// These start at the main menu, and don't save.
pub const correct_street = "\r1042\r\t{clear}42 Elm St"
pub const move_town = "\r3307\r{correct_town}"

// This starts at the top of a household's form, and doesn't save either.
pub const correct_town = "\t\t{clear}Piqua\t{clear}45356"

// Some text in one of the sample's files, and what takes its place.
pub type Edit = (Text, Text)

// By default a search is quick, and no hint is timed however slow this machine is. So whatever a
// script sets is something that its case depends on.
pub data Sample {
  search: Duration = 50ms,
  patience: Duration = 1h,
  pace: Duration = 1h,
  command: Text? = none,  // This is run in place of entry.py with its search time.
  course_edits: List<Edit> = [],
  entry: List<u8> = sample_entry,
  entry_edits: List<Edit> = [],
}

// Writes the course to this folder, for a learner who has no record yet.
pub fn Sample.write(self, folder: Str) {
  command = @command else "python3 entry.py {@search.float_seconds()}"
  settings: List<Edit> = [
    ("python3 entry.py 1.5", command),
    ("patience 15s", "patience {@patience}"),
    ("pace 60s", "pace {@pace}"),
  ]

  course = edited(sample_course, settings + @course_edits)
  write_course(folder, course, edited(@entry, @entry_edits))
  io.save("./{folder}/practice/households.csv", households)
}

// Leaves a new learner at the program's main menu.
pub fn Sample.start(self, exercise: Str, folder: Str = "sample") -> Coach {
  @write(folder)
  come_back(exercise, folder)
}

// Leaves the same learner at the main menu. With no exercise, the coach chooses one.
pub fn come_back(exercise: Str? = none, folder: Str = "sample") -> Coach {
  var coach = Coach.teach(folder, exercise)
  coach.wait_for("Find by number")
  coach
}

// Has entry.py run these statements once it has saved a form.
pub fn after_save(statements: [Text]) -> Edit {
  ("save(form)", "save(form); {statements.join("; ")}")
}

// An edit that no longer fits would leave its case testing the plain sample.
fn edited(original: [u8], edits: [Edit]) -> List<u8> {
  var text = copy original
  for (before, after) in edits {
    if not text.contains(before) { panic("the sample has no {before}") }
    text = text.replace(before, after)
  }

  text
}
