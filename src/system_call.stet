// Reads which system call a thread is blocked in.

// What a call waits on. One that's `opaque` may be waiting on anything, even the terminal.
pub type Call =
  | running  // The thread isn't in a call at all.
  | read(descriptor: Int)
  | select(below: Int)
  | poll
  | epoll(descriptor: Int)
  | kin  // A child, a lock or a signal.
  | sleep
  | opaque
  | other

// `has_time_limit` says that the call may end by itself.
pub data Blocked { call: Call, has_time_limit: Bool = false }

type Family = read | select | poll | epoll | kin | sleep | opaque

// Where a call has its time limit, counting its arguments from 0. A negative number of milliseconds
// means for ever, and so does a null pointer.
type Limit = absent | present | milliseconds(argument: Size) | pointer(argument: Size)

// These are the numbers on x86-64.
table Known       | number: Int | family: Family | limit: Limit {
  read            | 0           | :read          | :absent
  readv           | 19          | :read          | :absent
  select          | 23          | :select        | :pointer(4)
  pselect6        | 270         | :select        | :pointer(4)
  poll            | 7           | :poll          | :milliseconds(2)
  ppoll           | 271         | :poll          | :pointer(2)
  epoll_wait      | 232         | :epoll         | :milliseconds(3)
  epoll_pwait     | 281         | :epoll         | :milliseconds(3)
  epoll_pwait2    | 441         | :epoll         | :pointer(3)
  wait4           | 61          | :kin           | :absent
  waitid          | 247         | :kin           | :absent
  futex           | 202         | :kin           | :pointer(3)
  pause           | 34          | :kin           | :present  // An alarm may have been set.
  rt_sigsuspend   | 130         | :kin           | :absent
  rt_sigtimedwait | 128         | :kin           | :pointer(2)
  nanosleep       | 35          | :sleep         | :present
  clock_nanosleep | 230         | :sleep         | :present
  restart_syscall | 219         | :sleep         | :present
  io_uring_enter  | 426         | :opaque        | :absent
}

// Reads a line of /proc/PID/task/TID/syscall: the call's number, six arguments, the stack pointer
// and the program counter.
pub fn parse(line: Str) -> Blocked {
  words = line.words().list()
  [name, first, second, _, _, _, _, stack, _] = words else return Blocked { call: :running }

  // A 32-bit program numbers its calls differently, and is known by its low stack.
  if stack.size <= "0xffffffff".size { return Blocked { call: :opaque } }
  (some(number), some(argument), some(count)) = (
    name.to_int(),
    int_argument(first),
    int_argument(second),
  ) else return Blocked { call: :opaque }
  known = Known.all.first_where(it => it.number == number) else return Blocked { call: :other }
  has_read_set = second != "0x0"
  call: Call = match known.family {
    :read => :read(argument)
    :select if argument > 0 and has_read_set => :select(argument)
    :poll if count > 0 => :poll
    :select | :poll | :sleep => :sleep  // To wait on nothing is to sleep.
    :epoll => :epoll(argument)
    :kin => :kin
    :opaque => :opaque
  }

  Blocked { call, has_time_limit: known.limit.is_set_in(words[1..]) }
}

fn Limit.is_set_in(self, arguments: [Str]) -> Bool {
  match self {
    :absent => false
    :present => true
    :milliseconds(at) => int_argument(arguments[at]) is some(time) and time < 1 << 31
    :pointer(at) => arguments[at] != "0x0"
  }
}

// The kernel reads an int from the low half of its register, and the high half may hold anything.
fn int_argument(hex: Str) -> Int? {
  Int(try (try hex.strip_prefix("0x")).last_bytes(8).parse_digits(16))
}
