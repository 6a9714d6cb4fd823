// A practice copy of the entry program, running on a pseudo-terminal among its own copy of the
// files.
import error
import exec
import file_details
import io
import net
import system
import tasks
import ./lesson { Setup }

// The terminal emulator asks to be fed a few KB at a time.
const chunk_size = 4096

// Copies a course's practice files. A link is refused, since it could lead to real data.
pub fn copy_files(from: Path, to: Path) {
  for entry in files_in(from) {
    target = to.inside(entry.name) else panic("a walk stays inside its folder")
    if entry.stat.kind == :folder {
      io.make_folders(target, durable: false)
    } else {
      io.copy_file(entry.path, target, durable: false)
      file_details.chmod(target, mode_of(target) | learners_rights(mode_of(entry.path)))
    }
  }
}

// The learner owns the copy, and may read and write it. They may run it if anyone could.
fn learners_rights(original_mode: Int) -> Int {
  if (original_mode & 0o111) == 0 { 0o600 } else { 0o700 }
}

fn mode_of(file: Path) -> Int {
  (file_details.metadata(file, follow: false) else fail io.error(file, :missing)).mode
}

pub fn files_in(folder: Path) -> List<io.WalkEntry> {
  entries = io.walk(folder, enter: _ => true)
  if entries.first_where(entry => entry.stat.kind is not :file | :folder) is some(odd) {
    fail error.other("practice/{odd.name} has to be a plain file or a folder")
  }

  entries
}

pub type Practice { child: exec.Child, terminal: net.ConnId, unsent: List<u8> = [] }

pub type Output = bytes(List<u8>) | nothing | closed

pub fn Practice.start(setup: Setup, folder: Path) -> Practice {
  claim if succeeds { result.unsent.is_empty() }

  options = exec.Start {
    input: :terminal,
    output: :terminal,
    error: :terminal,
    rows: setup.rows,
    columns: setup.columns,
    folder,
    group: :tree(0s),  // Nothing that the program starts outlives it.
    settings: [
      exec.EnvVar { name: "TERM", value: "xterm-256color" },
      exec.unset("LINES"),
      exec.unset("COLUMNS"),
    ],
  }

  program = setup.command[0]
  child = match exec.start(exec.any_program(program, setup.command[1..]), options) {
    :started(started) => started
    :not_runnable => fail error.other("{program} isn't a program that can be run")
    :failed(cause) => fail error.other("{program} didn't start: {cause}")
  }

  terminal = Exec.stream(child, :input) else panic("the child was given a terminal")
  Practice { child, terminal }
}

pub fn Practice.pid(self) -> Int { Exec.pid(@child) }

// This loses nothing if it's canceled.
pub fn Practice.wait_for_output(self) -> Output {
  var bytes = List<u8>()
  match Net.read(@terminal, edit bytes, chunk_size) {
    :ok(_) => :bytes(bytes)
    :timed_out | :canceled => :nothing
    :closed | :malformed => :closed
  }
}

pub fn Practice.pending_output(self) -> Output {
  var bytes = List<u8>()
  match Net.read_some(@terminal, edit bytes, chunk_size) {
    :ok(0) => :nothing
    :ok(_) => :bytes(bytes)
    :closed | :broken => :closed
  }
}

// Never waits, so a program that has stopped reading can't freeze the coach. What doesn't fit is
// kept for the next call.
pub fn Practice.send(edit self, input: [u8]) {
  // Each byte is written once and in order, and none is dropped until the terminal closes.
  claim Net.write_some.calls.size == if (old @unsent + input).is_empty() { 0 } else { 1 }
  claim never uses network except [Net.write_some]
  claim before Net.write_some(_, bytes) { bytes == old @unsent + input }
  claim every Net.write_some(_, bytes) returned outcome {
    if outcome is :sent(count) { @unsent == bytes[count..] } else { @unsent.is_empty() }
  }

  claim if (old @unsent + input).is_empty() { @unsent.is_empty() }

  @unsent.extend(input)
  if @unsent.is_empty() { return }
  match Net.write_some(@terminal, @unsent) {
    :sent(count) => @unsent.remove_range(0, count)
    :closed => @unsent.clear()
    :secured => panic("a terminal has no TLS")
  }
}

pub fn Practice.has_unsent_input(self) -> Bool { not @unsent.is_empty() }

// A terminal drops its replies to a program that asks without reading, and so does this.
pub fn Practice.reply(edit self, replies: Str) {
  claim before Practice.send(_, input) { input == replies.bytes and not Practice.send called }

  if @unsent.size < chunk_size { @send(replies) }
}

// Says how the program ended, once it has closed its terminal.
pub fn Practice.ending(self) -> Text {
  match tasks.limit_waits(1s, () => exec.wait_for_end(@child)) {
    :exited(0) => "The program has ended."
    :exited(code) => "The program has ended with code {code}."
    :killed(signal) => "The program was killed by signal {signal}."
    :gone | :timed_out => "The program has closed its terminal."
  }
}

pub fn Practice.stop(take self) { _ = exec.stop(@child, :hup, 1s) }
