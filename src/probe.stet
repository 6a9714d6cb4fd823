// Asks Linux's /proc what a running program and its descendants are doing.
import file_details
import io
import system
import unix
import ./activity { Activity, Source, ThreadStatus, Wait }

// These are devices' major and minor numbers.
const controlling_terminal = (5, 0)  // /dev/tty
const memory_devices = 1             // /dev/null, /dev/urandom and the like

pub fn activity_of(leader: Int) -> Activity {
  if Process.uname(:machine) != :ok("x86_64") { return :unsure }
  activity.of_threads(all_waits(leader)) catch e {
    // A file goes missing when a process ends or closes something, which takes work. Otherwise the
    // program can't be inspected, as when it's setuid.
    if e.reason is :missing { :working } else { :unsure }
  }
}

fn all_waits(leader: Int) -> List<Wait> {
  terminal = status_of(leader, leader).terminal
  var waits = List<Wait>(), pending: List<Int> = [leader]
  while pending.pop() is some(process) {
    for thread in numbered_entries("/proc/{process}/task") {
      waits.push(wait_of(process, thread, terminal))
      children = io.read_text("/proc/{process}/task/{thread}/children")
      pending.append(children.words().filter_map(word => word.to_int()))
    }
  }

  waits
}

fn status_of(process: Int, thread: Int) -> ThreadStatus {
  path: Path = "/proc/{process}/task/{thread}/stat"
  activity.parse_status(io.read(path).utf8_lossy()) else fail io.error(path, :invalid)
}

fn wait_of(process: Int, thread: Int, terminal: (Int, Int)) -> Wait {
  status = status_of(process, thread)
  if status.state is "Z" | "X" { return :kin }

  // A thread that's stopped, or waiting for the disk, can't take a key either.
  if status.state != "S" { return :running }
  call = activity.parse_call(io.read_text("/proc/{process}/task/{thread}/syscall"))
  candidates: List<Int> = match call {
    :known(wait) => return wait
    :read(descriptor) => [descriptor]
    :epoll(descriptor) =>
      activity.parse_watched(io.read_text("/proc/{process}/fdinfo/{descriptor}"))

    // These two keep their descriptors in the program's memory, so any that's open may be there.
    :select(below) => numbered_entries("/proc/{process}/fd").filter(number => number < below)
    :poll => numbered_entries("/proc/{process}/fd")
  }

  var sources = List<Source>()
  for descriptor in candidates {
    link: Path = "/proc/{process}/fd/{descriptor}"
    file = file_details.metadata(link.any_links(), follow: true) else fail io.error(link, :missing)
    sources.push(source_of(file, terminal, is_attached: status.terminal == terminal))
  }

  activity.wait_among(sources)
}

fn source_of(file: unix.Metadata, terminal: (Int, Int), is_attached: Bool) -> Source {
  device = (file.major, file.minor)
  match file.kind {
    :char_device if device == terminal => :terminal
    :char_device if device == controlling_terminal and is_attached => :terminal
    :char_device if file.major == memory_devices => :plain_file
    :file | :folder => :plain_file
    else => :channel
  }
}

fn numbered_entries(folder: Path) -> List<Int> {
  io.list_names(folder).filter_map(name => name.to_int())
}
