// Works out whether a program is waiting for a key, from what each of its threads is blocked on.

// `unsure` covers a program that may be listening for keys, but may be waiting for something else.
// One that's `asleep` isn't waiting on its terminal, but may check for a key each time it wakes.
pub type Activity = reading_keys | unsure | asleep | working

// What one thread is waiting for. `kin` is another of the program's threads or processes, so it's
// that one's wait that matters.
pub type Wait = running | keys | perhaps_keys | timer | kin | elsewhere

pub fn of_threads(waits: [Wait]) -> Activity {
  claim (result == :reading_keys)
    == (waits.has(:keys) and every wait in waits { wait is :keys | :kin })
  claim if waits.has(:running) { result == :working }

  if waits.has(:running) { return :working }
  if waits.has(:keys) and waits.all(wait => wait is :keys | :kin) { return :reading_keys }
  if waits.has(:keys) or waits.has(:perhaps_keys) { return :unsure }
  if waits.has(:timer) { :asleep } else { :working }
}

// What a file descriptor is open on. Nothing waits for long on a `plain_file`, while a `channel`
// is a socket, a pipe, a timer or the like.
pub type Source = terminal | plain_file | channel

// Judges a thread that's waiting on some of these, where it isn't known which.
pub fn wait_among(sources: [Source]) -> Wait {
  if not sources.has(:terminal) { return :elsewhere }
  if sources.has(:channel) { :perhaps_keys } else { :keys }
}

// The system call that a thread is blocked in, as far as it matters here.
pub type Call =
  | read(descriptor: Int)
  | select(below: Int)
  | poll
  | epoll(descriptor: Int)
  | known(Wait)

// Reads a line of /proc/PID/task/TID/syscall on x86-64: the call's number, six arguments, the stack
// pointer and the program counter.
pub fn parse_call(line: Str) -> Call {
  words = line.words().list()
  [number, first, second, _, _, _, _, stack, _] = words else return :known(:running)

  // A 32-bit program numbers its calls differently, and is known by its low stack.
  if stack.size <= "0xffffffff".size { return :known(:perhaps_keys) }
  (some(argument), some(count)) =
    (int_argument(first), int_argument(second)) else return :known(:perhaps_keys)
  has_read_set = second != "0x0"
  match number.to_int() else return :known(:perhaps_keys) {
    0 | 19 => :read(argument)  // read, readv
    23 | 270 if argument > 0 and has_read_set => :select(argument)  // select, pselect6
    7 | 271 if count > 0 => :poll  // poll, ppoll
    232 | 281 | 441 => :epoll(argument)  // epoll_wait, epoll_pwait, epoll_pwait2

    // wait4, waitid, futex, pause, rt_sigsuspend, rt_sigtimedwait
    61 | 247 | 202 | 34 | 130 | 128 => :known(:kin)

    // A select or a poll on nothing, nanosleep, clock_nanosleep and restart_syscall
    23 | 270 | 7 | 271 | 35 | 230 | 219 => :known(:timer)
    426 => :known(:perhaps_keys)  // io_uring_enter
    else => :known(:elsewhere)
  }
}

// The kernel reads an int from the low half of its register, and the high half may hold anything.
fn int_argument(hex: Str) -> Int? {
  Int(try (try hex.strip_prefix("0x")).last_bytes(8).parse_digits(16))
}

// `state` is ps's letter, and `terminal` is the controlling terminal's major and minor number.
pub data ThreadStatus { state: Text, terminal: (Int, Int) }

// Reads /proc/PID/task/TID/stat. The program's name comes first, and may have anything in it.
pub fn parse_status(line: Str) -> ThreadStatus? {
  fields = (try line.cut_last(')').1).words().list()
  [state, _, _, _, device, ..] = fields else return none
  number = try device.to_int()
  ThreadStatus {
    state,
    terminal: ((number >> 8) & 0xfff, (number & 0xff) | ((number >> 12) & 0xfff00)),
  }
}

// Reads the descriptors that an epoll watches from its /proc/PID/fdinfo file.
pub fn parse_watched(info: Str) -> List<Int> {
  info.lines().filter_map(line => (try (try line.strip_prefix("tfd:")).words().first()).to_int())
}
