// Runs real programs that wait in different ways, and checks what the kernel says of each.
import error
import tasks
import /src/activity { Activity }
import /src/lesson { Setup }
import /src/practice { Practice }
import /src/probe

const prelude = """
  import ctypes, curses, os, select, signal, socket, subprocess, sys, threading, time
  libc, long_time = ctypes.CDLL(None), (ctypes.c_long * 2)(999, 0)
  def server(): return socket.socketpair()
  def beside(work): threading.Thread(target=work).start()
  def spin():
    while True: pass
  def poll(source): p = select.poll(); p.register(source, select.POLLIN); p.poll()
  def epoll(*sources):
    p = select.epoll()
    for source in sources: p.register(source, select.EPOLLIN)
    p.poll()
  def spawn(*command): return subprocess.Popen(command, stdin=-1, stdout=-1, bufsize=0)
  def helper(code): return spawn(sys.executable, '-c', sys.argv[1] + '\\n' + code)
  """

table Case           | code: Str                                     | expected: Activity {
  read               | "input()"                                     | :reading_keys
  dev_tty            | "open('/dev/tty').read()"                     | :reading_keys
  curses_timeout     | "w = curses.initscr(); w.timeout(99999); w.getch()" | :reading_keys
  poll_with_file     | "f = open('/etc/passwd'); poll(0)"            | :reading_keys
  select_keys        | "s = server(); select.select([0], [], [])"    | :reading_keys
  epoll_keys         | "s = server(); epoll(0)"                      | :reading_keys
  grandchild         | "subprocess.run(['sh', '-c', 'cat; true'])"   | :reading_keys
  thread_reads       | "beside(input)"                               | :reading_keys
  spins              | "spin()"                                      | :working
  thread_spins       | "threading.Timer(0.1, spin).start(); input()" | :working
  child_spins        | "subprocess.Popen(['sh', '-c', 'while :; do :; done']); input()" | :working
  stopped            | "os.system('(sleep 0.1; kill -STOP $PPID) &'); input()" | :working
  socket_read        | "s = server(); s[0].recv(1)"                  | :working
  pipe_read          | "os.read(os.pipe()[0], 1)"                    | :working
  other_terminal     | "os.read(os.openpty()[1], 1)"                 | :working
  epoll_socket       | "s = server(); epoll(s[0])"                   | :working
  sleeps             | "time.sleep(999)"                             | :asleep
  select_sleeps      | "libc.select(1, None, None, None, long_time)" | :asleep
  pselect_sleeps     | "libc.pselect(64, None, None, None, long_time, None)" | :asleep
  select_on_none     | "select.select([], [], [], 999)"              | :asleep
  poll_on_none       | "libc.poll(None, 0, 999000)"                  | :asleep
  select_on_errors   | "libc.select(1, None, None, (ctypes.c_long * 16)(1), long_time)" | :asleep
  poll_event         | "poll(os.eventfd(0))"                         | :unsure
  poll_socket        | "s = server(); poll(s[0])"                    | :unsure
  epoll_both         | "s = server(); epoll(0, s[0])"                | :unsure
  thread_on_server   | "s = server(); beside(lambda: s[0].recv(1)); input()" | :unsure
  thread_on_own_pipe | "beside(lambda: os.read(os.pipe()[0], 1)); input()" | :unsure
  socket_and_timeout | "s = server(); w = curses.initscr(); w.timeout(99999); w.getch()" | :unsure
}

// Each of these waits on a pipe from the program in another way. The last passes on its output.
const idle_helpers = """
  helpers = [helper('print(flush=True); ' + wait) for wait in ['poll(0)', 'epoll(0)']]
  for each in helpers: each.stdout.readline()
  helpers.append(spawn('sh', '-c', 'cat; true'))
  tee = subprocess.Popen(['tee', '/dev/null'], stdin=-1)
  os.dup2(tee.stdin.fileno(), 1)
  """

// These wait on their pipes too, but wake now and then.
const timed_helpers = """
  waits = ['select.select([0], [], [], 999)', 'beside(lambda: threading.Event().wait(999)); input()']
  helpers = [helper('print(flush=True); ' + wait) for wait in waits]
  for each in helpers: each.stdout.readline()
  """

// How a program waits for its helper's reply. It may listen for keys meanwhile.
table Request | code: Str                                | takes_keys: Bool {
  read        | "reply.read(1)"                          | false
  select      | "select.select([reply], [], [], 999)"    | false
  poll        | "poll(reply)"                            | false
  epoll       | "epoll(reply)"                           | false
  select_both | "select.select([0, reply], [], [])"      | true
  epoll_both  | "epoll(0, reply)"                        | true
  in_a_thread | "beside(lambda: reply.read(1)); input()" | true
}

// What keeps a helper from replying.
table Delay | code: Str {
  sleeps    | "time.sleep(999)"
  on_a_lock | "threading.Event().wait(999)"
  in_a_poll | "p = select.poll(); p.register(0, select.POLLIN); p.poll(999000)"
  on_alarm  | "signal.alarm(999); signal.pause()"
  on_server | "s = server(); s[0].recv(1)"
  on_child  | "os.system('sleep 999')"
  is_deaf   | "input()"
}

// Returns once the program has run `setup`.
fn start(setup: Str, code: Str) -> Practice {
  whole = "{prelude}\n{setup}\nos.write(1, b'started')\n{code}"
  program = Practice.start(Setup { command: ["python3", "-c", whole, prelude] }, ".")
  var output = List<u8>()
  while not output.contains("started") {
    :bytes(bytes) = program.wait_for_output() else fail error.other("this didn't start: {code}")
    output.extend(bytes)
  }

  program
}

// Any program is working at first, so the answer has to last.
fn settles_as(expected: Activity, program: Practice) -> Bool {
  var streak = 0
  for _ in 0..1000 {
    _ = tasks.sleep(20ms)
    streak = if probe.activity_of(program.pid()) == expected { streak + 1 } else { 0 }
    if streak == 20 { return program.pending_output() != :closed }
  }

  false
}

fn is_never(found: [Activity], program: Practice, looks: Int, pause: Duration) -> Bool {
  for _ in 0..looks {
    _ = tasks.sleep(pause)
    if found.has(probe.activity_of(program.pid())) { return false }
  }

  program.pending_output() != :closed
}

fn with_helper(code: Str) -> Text {
  "db = helper('''print(flush=True)\n{code}'''); reply = db.stdout; reply.readline()"
}

fn check(holds: Bool, problem: Str) -> Bool {
  if not holds { Log.line("{problem}") }
  holds
}

// The kernel doesn't say what a poll is for, so it could be for a timed helper's reply.
fn is_judged_alike_with_idle_helpers(case: Case) -> Bool {
  is_poll = case is :curses_timeout | :poll_with_file
  companies = [
    ("alone", "", case.expected),
    ("beside idle helpers", idle_helpers, case.expected),
    ("beside timed helpers", timed_helpers, if is_poll { Activity.unsure } else { case.expected }),
  ]

  not tasks
    .map(
      companies,
      ((company, setup, expected)) => check(
        settles_as(expected, start(setup, case.code)),
        "{case.name} didn't settle as {expected.name} {company}",
      ),
    )
    .has(false)
}

// A program that listens for keys beside a helper with nothing to do is waiting for the learner.
// One that only polls that helper has hung, but looks just the same, as README.md says.
fn waiting_for_a_helper_is_work(request: Request, delay: Delay) -> Bool {
  program = start(with_helper(delay.code), request.code)
  check(
    if delay == :is_deaf and (request.takes_keys or request == :poll) {
      settles_as(:reading_keys, program)
    } else {
      is_never([:reading_keys], program, looks: 10, pause: 20ms)
    },
    "{request.name} was misjudged beside a helper that's {delay.name}",
  )
}

// Each of the two is often found waiting for the other, though they never both are.
fn quick_requests_are_work() -> Bool {
  program = start(
    with_helper("while True: os.write(1, os.read(0, 1))"),
    "while True: db.stdin.write(b'x'); select.select([0, reply], [], []); reply.read(1)",
  )

  check(
    is_never([:reading_keys], program, looks: 2000, pause: 1ms),
    "quick requests passed for a wait",
  )
}

// A wrapper such as this mustn't seem to have waited on the terminal, whichever command is ending.
fn short_lived_helpers_are_work() -> Bool {
  program = start("", "os.system('while :; do x=$(echo | cat | cat); done')")
  check(
    is_never([:reading_keys, :unsure], program, looks: 2000, pause: 1ms),
    "a helper that was ending passed for a wait",
  )
}

fn main() -> u8 {
  var results = Case.all.map(case => is_judged_alike_with_idle_helpers(case))
  for request in Request.all {
    results.append(tasks.map(Delay.all, delay => waiting_for_a_helper_is_work(request, delay)))
  }

  results.append([quick_requests_are_work(), short_lived_helpers_are_work()])
  if results.has(false) { 1 } else { 0 }
}
