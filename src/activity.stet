// Works out whether a program is waiting for a key, from what each of its threads is blocked on.
import ./system_call { Call }

// `unsure` covers a program that may be listening for keys, but may be waiting for something else.
// One that's `asleep` isn't waiting on its terminal, but may check for a key each time it wakes.
pub type Activity = reading_keys | unsure | asleep | working

// What one thread is waiting for. `kin` is another of the program's threads or processes, so it's
// that one's wait that matters. `kin_or_keys` is surely for kin, and may be for keys as well.
type Wait = running | keys | perhaps_keys | timer | kin | kin_or_keys | elsewhere

fn of_waits(waits: [Wait]) -> Activity {
  claim (result == :reading_keys)
    == (waits.has(:keys) and every wait in waits { wait is :keys | :kin | :kin_or_keys })
  claim if waits.has(:running) { result == :working }

  if waits.has(:running) { return :working }
  if waits.has(:keys) and waits.all(wait => wait is :keys | :kin | :kin_or_keys) {
    return :reading_keys
  }

  if waits.any(wait => wait is :keys | :perhaps_keys | :kin_or_keys) { return :unsure }
  if waits.has(:timer) { :asleep } else { :working }
}

// What a file descriptor is open on. Nothing waits for long on a `plain_file`. An `inner_pipe`
// joins two of the program's processes, while a `channel` is a socket, another pipe, a timer or the
// like.
pub type Source = terminal | plain_file | inner_pipe | channel

pub data Descriptor { number: Int, source: Source }

// What the kernel says of one thread. `candidates` are the descriptors that its call may be on.
pub data Thread {
  process: Int,
  call: Call,
  has_time_limit: Bool = false,
  candidates: List<Descriptor> = [],
}

// A helper is a process that reads no keys. The program may take keys while it waits for a helper's
// reply, and the only sign of that is that a process which reads keys may also be on an inner pipe.
pub fn of_program(threads: [Thread]) -> Activity {
  readers = threads.filter_map(thread => if thread.reads_keys() { thread.process } else { none })
  may_await_reply =
    threads.any(thread => thread.may_be_on(:inner_pipe) and readers.has(thread.process))
  of_waits(threads.map(thread => {
    thread.wait(may_owe_reply: may_await_reply and not readers.has(thread.process))
  }))
}

fn Thread.wait(self, may_owe_reply: Bool) -> Wait {
  match @call {
    :running => return :running
    :sleep => return :timer
    :opaque => return :perhaps_keys
    :other | :kin | :read(_) | :select(_) | :poll | :epoll(_) => {}
  }

  if @reads_keys() { return :keys }
  if @may_be_on(:channel) {
    return if @may_be_on_keys() { :perhaps_keys } else { :elsewhere }
  }

  if @call != :kin and not @may_be_on(:inner_pipe) { return :elsewhere }

  // It's waiting for kin. If that wait is going to run out, a helper's reply may come then.
  if may_owe_reply and @has_time_limit { return :timer }
  if @may_be_on_keys() { :kin_or_keys } else { :kin }
}

// Nothing but a key can end its wait while all the helpers are idle.
fn Thread.reads_keys(self) -> Bool {
  @may_be_on_keys() and not @may_be_on(:channel) and not @is_timed_select_for_reply()
}

// A select is given its highest descriptor, so it's surely on that one. If that's a helper's pipe
// and there's a time limit, the program may be waiting for a reply that never comes.
fn Thread.is_timed_select_for_reply(self) -> Bool {
  @has_time_limit
    and @call is :select(below)
    and @candidates.has(Descriptor { number: below - 1, source: :inner_pipe })
}

// A helper often keeps the terminal as its standard output or error, and reads no keys there. Those
// are among the candidates of any select or poll.
fn Thread.may_be_on_keys(self) -> Bool {
  ignores_outputs = @call is :select(_) | :poll and @may_be_on(:inner_pipe)
  @candidates.any(it => it.source == :terminal and not (ignores_outputs and it.number is 1 | 2))
}

pub fn Thread.may_be_on(self, source: Source) -> Bool { @candidates.any(it => it.source == source) }

// `state` is ps's letter, and `terminal` is the controlling terminal's major and minor number.
pub data ThreadStatus { state: Text, terminal: (Int, Int) }

// Reads /proc/PID/task/TID/stat. The program's name comes first, and may have anything in it.
pub fn parse_status(line: Str) -> ThreadStatus? {
  fields = (try line.cut_last(')').1).words().list()
  [state, _, _, _, device, ..] = fields else return none
  number = try device.to_int()
  ThreadStatus {
    state,
    terminal: ((number >> 8) & 0xfff, (number & 0xff) | ((number >> 12) & 0xfff00)),
  }
}

// Reads the descriptors that an epoll watches from its /proc/PID/fdinfo file.
pub fn parse_watched(info: Str) -> List<Int> {
  info.lines().filter_map(line => (try (try line.strip_prefix("tfd:")).words().first()).to_int())
}

// Reads how often a thread has gone to sleep from its /proc/PID/task/TID/status file.
pub fn parse_sleep_count(status: Str) -> Int? {
  count = try status.cut_text("\nvoluntary_ctxt_switches:").1
  (try count.words().first()).to_int()
}
