// Runs real programs that wait in different ways, and checks what the kernel says of each.
import tasks
import /src/activity { Activity }
import /src/lesson { Setup }
import /src/practice { Practice }
import /src/probe

const prelude = """
  import ctypes, curses, os, select, signal, socket, subprocess, threading, time
  libc, long_time = ctypes.CDLL(None), (ctypes.c_long * 2)(999, 0)
  def server(): return socket.socketpair()
  def beside(work): threading.Thread(target=work).start()
  def spin():
    while True: pass
  def poll(source): p = select.poll(); p.register(source, select.POLLIN); p.poll()
  def epoll(*sources):
    p = select.epoll()
    for source in sources: p.register(source, select.EPOLLIN)
    p.poll()
  """

table Case         | code: Str                                     | expected: Activity {
  read             | "input()"                                     | :reading_keys
  dev_tty          | "open('/dev/tty').read()"                     | :reading_keys
  curses_timeout   | "w = curses.initscr(); w.timeout(99999); w.getch()" | :reading_keys
  poll_with_file   | "f = open('/etc/passwd'); poll(0)"            | :reading_keys
  select_keys      | "s = server(); select.select([0], [], [])"    | :reading_keys
  epoll_keys       | "s = server(); epoll(0)"                      | :reading_keys
  grandchild       | "subprocess.run(['sh', '-c', 'cat; true'])"   | :reading_keys
  thread_reads     | "beside(input)"                               | :reading_keys
  spins            | "spin()"                                      | :working
  thread_spins     | "threading.Timer(0.1, spin).start(); input()" | :working
  child_spins      | "subprocess.Popen(['sh', '-c', 'while :; do :; done']); input()" | :working
  stopped          | "os.system('(sleep 0.1; kill -STOP $PPID) &'); input()" | :working
  socket_read      | "s = server(); s[0].recv(1)"                  | :working
  pipe_read        | "os.read(os.pipe()[0], 1)"                    | :working
  other_terminal   | "os.read(os.openpty()[1], 1)"                 | :working
  epoll_socket     | "s = server(); epoll(s[0])"                   | :working
  sleeps           | "time.sleep(999)"                             | :asleep
  select_sleeps    | "libc.select(1, None, None, None, long_time)" | :asleep
  pselect_sleeps   | "libc.pselect(64, None, None, None, long_time, None)" | :asleep
  select_on_none   | "select.select([], [], [], 999)"              | :asleep
  poll_on_none     | "libc.poll(None, 0, 999000)"                  | :asleep
  select_on_errors | "libc.select(1, None, None, (ctypes.c_long * 16)(1), long_time)" | :asleep
  poll_event       | "poll(os.eventfd(0))"                         | :unsure
  poll_socket      | "s = server(); poll(s[0])"                    | :unsure
  epoll_both       | "s = server(); epoll(0, s[0])"                | :unsure
  thread_on_server | "s = server(); beside(lambda: s[0].recv(1)); input()" | :unsure
}

fn settles_as_expected(case: Case) -> Bool {
  code = "{prelude}\nos.write(1, b'started')\n{case.code}"
  program = Practice.start(Setup { command: ["python3", "-c", code] }, ".")
  var output = List<u8>()
  while not output.contains("started") {
    :bytes(bytes) = program.wait_for_output() else return false
    output.extend(bytes)
  }

  // Any program is working at first, so the answer has to last.
  var streak = 0
  for _ in 0..1000 {
    _ = tasks.sleep(20ms)
    streak = if probe.activity_of(program.pid()) == case.expected { streak + 1 } else { 0 }
    if streak == 20 { return program.pending_output() != :closed }
  }

  false
}

fn main() -> u8 {
  var exit_code: u8 = 0
  for case in Case.all {
    if settles_as_expected(case) { continue }
    Log.line("{case.name} didn't settle as {case.expected.name}")
    exit_code = 1
  }

  exit_code
}
