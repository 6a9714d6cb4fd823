// Works out whether a program is waiting for a key, from what each of its threads is blocked on.

// `unsure` covers a program that may be listening for keys, but may be waiting for something else.
// One that's `asleep` isn't waiting on its terminal, but may check for a key each time it wakes.
pub type Activity = reading_keys | unsure | asleep | working

// What one thread is waiting for. `kin` is another of the program's threads or processes, so it's
// that one's wait that matters. `kin_or_keys` is surely for kin, and may be for keys as well.
pub type Wait = running | keys | perhaps_keys | timer | kin | kin_or_keys | elsewhere

pub fn of_threads(waits: [Wait]) -> Activity {
  claim (result == :reading_keys)
    == (waits.has(:keys) and every wait in waits { wait is :keys | :kin | :kin_or_keys })
  claim if waits.has(:running) { result == :working }

  if waits.has(:running) { return :working }
  if waits.has(:keys) and waits.all(wait => wait is :keys | :kin | :kin_or_keys) {
    return :reading_keys
  }

  if waits.any(wait => wait is :keys | :perhaps_keys | :kin_or_keys) { return :unsure }
  if waits.has(:timer) { :asleep } else { :working }
}

// `is_on_pipe` says that a pipe from another of the program's processes may end the wait.
pub data Thread { process: Int, wait: Wait, is_on_pipe: Bool = false, has_time_limit: Bool = false }

// A program may take keys while it waits for its helper's reply. If a wait in that helper is going
// to run out, the reply may come then, so that wait is taken for a sleep.
pub fn of_program(threads: [Thread]) -> Activity {
  readers = threads.filter(thread => thread.wait == :keys).map(thread => thread.process)
  may_await_reply = threads.any(thread => thread.is_on_pipe and readers.has(thread.process))
  of_threads(threads.map(thread => {
    may_reply = thread.wait is :kin | :kin_or_keys
      and thread.has_time_limit
      and not readers.has(thread.process)
    if may_await_reply and may_reply { Wait.timer } else { thread.wait }
  }))
}

// What a file descriptor is open on. Nothing waits for long on a `plain_file`. An `inner_pipe`
// joins two of the program's processes, while a `channel` is a socket, another pipe, a timer or the
// like.
pub type Source = terminal | plain_file | inner_pipe | channel

pub data Descriptor { number: Int, source: Source }

// Judges a thread that's blocked in this call, given the descriptors that it may be waiting on.
pub fn wait_in(call: Call, candidates: [Descriptor], has_time_limit: Bool) -> Wait {
  sources = candidates.map(candidate => candidate.source)
  if call is not :select(_) | :poll or not sources.has(:inner_pipe) { return wait_among(sources) }

  // A helper often keeps the terminal as its standard output or error, and reads no keys there.
  inputs = candidates.filter(it => it.source != :terminal or it.number is not 1 | 2)
  wait = wait_among(inputs.map(input => input.source))

  // A select is given its highest descriptor. With no time limit, only a key can end it while all
  // the helpers are idle. With one, the program may be waiting for a reply that never comes.
  is_for_reply = has_time_limit
    and call is :select(below)
    and inputs.has(Descriptor { number: below - 1, source: :inner_pipe })
  if wait == :keys and is_for_reply { :kin_or_keys } else { wait }
}

// Judges a thread that's waiting on some of these, where it isn't known which.
fn wait_among(sources: [Source]) -> Wait {
  if sources.has(:terminal) {
    return if sources.has(:channel) { :perhaps_keys } else { :keys }
  }

  if sources.has(:inner_pipe) and not sources.has(:channel) { :kin } else { :elsewhere }
}

// The system call that a thread is blocked in, as far as it matters here.
pub type Call =
  | read(descriptor: Int)
  | select(below: Int)
  | poll
  | epoll(descriptor: Int)
  | known(Wait)

// Reads a line of /proc/PID/task/TID/syscall on x86-64: the call's number, six arguments, the stack
// pointer and the program counter.
pub fn parse_call(line: Str) -> Call {
  words = line.words().list()
  [number, first, second, _, _, _, _, stack, _] = words else return :known(:running)

  // A 32-bit program numbers its calls differently, and is known by its low stack.
  if stack.size <= "0xffffffff".size { return :known(:perhaps_keys) }
  (some(argument), some(count)) =
    (int_argument(first), int_argument(second)) else return :known(:perhaps_keys)
  has_read_set = second != "0x0"
  match number.to_int() else return :known(:perhaps_keys) {
    0 | 19 => :read(argument)  // read, readv
    23 | 270 if argument > 0 and has_read_set => :select(argument)  // select, pselect6
    7 | 271 if count > 0 => :poll  // poll, ppoll
    232 | 281 | 441 => :epoll(argument)  // epoll_wait, epoll_pwait, epoll_pwait2

    // wait4, waitid, futex, pause, rt_sigsuspend, rt_sigtimedwait
    61 | 247 | 202 | 34 | 130 | 128 => :known(:kin)

    // A select or a poll on nothing, nanosleep, clock_nanosleep and restart_syscall
    23 | 270 | 7 | 271 | 35 | 230 | 219 => :known(:timer)
    426 => :known(:perhaps_keys)  // io_uring_enter
    else => :known(:elsewhere)
  }
}

// Whether the call on such a line may end by itself. Only those that wait for kin are covered.
pub fn has_time_limit(line: Str) -> Bool {
  [number, _, _, third, fourth, fifth, ..] = line.words().list() else return false
  match number {
    "7" => is_timeout(third)             // poll
    "232" | "281" => is_timeout(fourth)  // epoll_wait, epoll_pwait
    "271" | "128" => third != "0x0"      // ppoll, rt_sigtimedwait
    "202" | "441" => fourth != "0x0"     // futex, epoll_pwait2
    "23" | "270" => fifth != "0x0"       // select, pselect6
    "34" => true                         // pause, since an alarm may have been set
    else => false
  }
}

// A negative number of milliseconds means for ever.
fn is_timeout(hex: Str) -> Bool { int_argument(hex) is some(time) and time < 1 << 31 }

// The kernel reads an int from the low half of its register, and the high half may hold anything.
fn int_argument(hex: Str) -> Int? {
  Int(try (try hex.strip_prefix("0x")).last_bytes(8).parse_digits(16))
}

// `state` is ps's letter, and `terminal` is the controlling terminal's major and minor number.
pub data ThreadStatus { state: Text, terminal: (Int, Int) }

// Reads /proc/PID/task/TID/stat. The program's name comes first, and may have anything in it.
pub fn parse_status(line: Str) -> ThreadStatus? {
  fields = (try line.cut_last(')').1).words().list()
  [state, _, _, _, device, ..] = fields else return none
  number = try device.to_int()
  ThreadStatus {
    state,
    terminal: ((number >> 8) & 0xfff, (number & 0xff) | ((number >> 12) & 0xfff00)),
  }
}

// Reads the descriptors that an epoll watches from its /proc/PID/fdinfo file.
pub fn parse_watched(info: Str) -> List<Int> {
  info.lines().filter_map(line => (try (try line.strip_prefix("tfd:")).words().first()).to_int())
}

// Reads how often a thread has gone to sleep from its /proc/PID/task/TID/status file.
pub fn parse_sleep_count(status: Str) -> Int? {
  count = try status.cut_text("\nvoluntary_ctxt_switches:").1
  (try count.words().first()).to_int()
}
