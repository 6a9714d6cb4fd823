// Asks Linux's /proc what a running program and its descendants are doing.
import file_details
import io
import system
import unix
import ./activity { Activity, Descriptor, Source, Thread, ThreadStatus }
import ./system_call { Blocked }

// These are devices' major and minor numbers.
const controlling_terminal = (5, 0)  // /dev/tty
const memory_devices = 1             // /dev/null, /dev/urandom and the like

// A process, and one of its threads.
type ThreadId = (Int, Int)

// A pipe's device and inode.
type PipeId = (Int, Int)

data PipeEnd { pipe: PipeId, process: Int, reads: Bool, writes: Bool }

data Program {
  terminal: (Int, Int),
  thread_ids: List<ThreadId>,
  inner_pipes: Set<PipeId>? = none,  // These are only looked for if a thread may be on a pipe.
}

pub fn activity_of(leader: Int) -> Activity {
  if Process.uname(:machine) != :ok("x86_64") { return :unsure }
  inspect(leader) catch e {
    // A file goes missing when a process ends or closes something, which takes work. If it was open
    // by then, the reason is `other`. Otherwise the program can't be inspected, as when it's
    // setuid.
    if e.reason is :missing | :other { :working } else { :unsure }
  }
}

fn inspect(leader: Int) -> Activity {
  var program = Program.of(leader)
  threads = program.read_threads()
  found = activity.of_program(threads)
  if found != :reading_keys or not threads.any(thread => thread.may_be_on(:inner_pipe)) {
    return found
  }

  // Threads are looked at one by one, and work that passes along a pipe can slip between two looks.
  // They were all waiting at once if they're found so again, and none has gone to sleep meanwhile.
  before = program.sleep_counts()
  program = Program.of(leader)
  found_again = activity.of_program(program.read_threads())
  if program.sleep_counts() == before { found_again } else { :working }
}

fn Program.of(leader: Int) -> Program {
  var thread_ids = List<ThreadId>(), pending: List<Int> = [leader]
  while pending.pop() is some(process) {
    for thread in numbered_entries("/proc/{process}/task") {
      thread_ids.push((process, thread))
      children = io.read_text("/proc/{process}/task/{thread}/children")
      pending.append(children.words().filter_map(word => word.to_int()))
    }
  }

  Program { terminal: status_of(leader, leader).terminal, thread_ids }
}

fn Program.read_threads(edit self) -> List<Thread> {
  var threads = List<Thread>()
  for (process, thread) in copy @thread_ids { threads.push(@read_thread(process, thread)) }
  threads
}

fn Program.sleep_counts(self) -> List<(Int, Int)> {
  @thread_ids.map(((process, thread)) => {
    path: Path = "/proc/{process}/task/{thread}/status"
    count =
      activity.parse_sleep_count(io.read(path).utf8_lossy()) else fail io.error(path, :invalid)
    (thread, count)
  })
}

fn status_of(process: Int, thread: Int) -> ThreadStatus {
  path: Path = "/proc/{process}/task/{thread}/stat"
  activity.parse_status(io.read(path).utf8_lossy()) else fail io.error(path, :invalid)
}

fn Program.read_thread(edit self, process: Int, thread: Int) -> Thread {
  status = status_of(process, thread)
  if status.state is "Z" | "X" { return Thread { process, call: :kin } }

  // A thread that's stopped, or waiting for the disk, can't take a key either.
  if status.state != "S" { return Thread { process, call: :running } }
  line = io.read_text("/proc/{process}/task/{thread}/syscall")
  Blocked { call, has_time_limit } = system_call.parse(line)
  numbers: List<Int> = match call {
    :running | :kin | :sleep | :opaque | :other => []
    :read(descriptor) => [descriptor]
    :epoll(descriptor) =>
      activity.parse_watched(io.read_text("/proc/{process}/fdinfo/{descriptor}"))

    // These two keep their descriptors in the program's memory, so any that's open may be there.
    :select(below) => numbered_entries("/proc/{process}/fd").filter(number => number < below)
    :poll => numbered_entries("/proc/{process}/fd")
  }

  is_attached = status.terminal == @terminal
  var candidates = List<Descriptor>()
  for number in numbers {
    source = @source_of(details(process, number, follow: true), is_attached)
    candidates.push(Descriptor { number, source })
  }

  Thread { process, call, has_time_limit, candidates }
}

fn Program.source_of(edit self, file: unix.Metadata, is_attached: Bool) -> Source {
  device = (file.major, file.minor)
  match file.kind {
    :char_device if device == @terminal => :terminal
    :char_device if device == controlling_terminal and is_attached => :terminal
    :char_device if file.major == memory_devices => :plain_file
    :file | :folder => :plain_file
    :pipe => if @is_inner((file.device, file.inode)) { :inner_pipe } else { :channel }
    else => :channel
  }
}

fn Program.is_inner(edit self, pipe: PipeId) -> Bool {
  if @inner_pipes is none {
    @inner_pipes = pipes_between(Set.of(@thread_ids.map(id => id.0)).keys())
  }

  @inner_pipes is some(pipes) and pipes.has(pipe)
}

// The pipes that one of these processes can write to, and another can read.
fn pipes_between(processes: [Int]) -> Set<PipeId> {
  if processes.size < 2 { return Set() }
  var ends = List<PipeEnd>()
  for process in processes {
    // A process can't be inspected once it has begun to end, and its pipes are going.
    ends.append(pipe_ends(process) catch io.Error { reason: :denied, .. } { [] })
  }

  var writers = Map<PipeId, List<Int>>()
  for end in ends {
    if end.writes { writers.get_or_insert(end.pipe, []).push(end.process) }
  }

  ends.retain(end => {
    end.reads and writers.get(end.pipe) is some(all) and all.any(writer => writer != end.process)
  })

  Set.of(ends.map(end => end.pipe))
}

fn pipe_ends(process: Int) -> List<PipeEnd> {
  var ends = List<PipeEnd>()
  for descriptor in numbered_entries("/proc/{process}/fd") {
    file = details(process, descriptor, follow: true)
    if file.kind != :pipe { continue }

    // The link's own mode says which end this is.
    mode = details(process, descriptor, follow: false).mode
    (reads, writes) = ((mode & 0o400) != 0, (mode & 0o200) != 0)
    ends.push(PipeEnd { pipe: (file.device, file.inode), process, reads, writes })
  }

  ends
}

fn details(process: Int, descriptor: Int, follow: Bool) -> unix.Metadata {
  link: Path = "/proc/{process}/fd/{descriptor}"
  file_details.metadata(link.any_links(), follow) else fail io.error(link, :missing)
}

fn numbered_entries(folder: Path) -> List<Int> {
  io.list_names(folder).filter_map(name => name.to_int())
}
