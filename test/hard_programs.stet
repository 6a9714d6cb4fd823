// Runs the coach beside programs that are slow, noisy, deaf or short-lived.
import file_details
import io
import system
import tasks
import ./driver { Coach, write_course }
import ./keys { ask, coach_key, next }

const lesson = """
  program python3 entry.py
  size 80x10
  patience 300ms
  exercise only
    task Finish.
    goal finish
      title Finish
      skill finishing
      when shows "Finished"
      hint Think.
      hint Type go.
  """

fn teach(name: Str, code: Str, course: Str = lesson) -> Coach {
  write_course(name, course, "import os, socket, subprocess, sys, time, tty\n{code}")
  Coach.teach(name)
}

fn main() {
  waiting_brings_no_hint()
  only_the_learner_types()
  a_flood_can_be_interrupted()
  a_deaf_program_is_stopped()
  a_long_paste_goes_in_before_leaving()
  a_program_that_never_sleeps_is_followed()
  the_last_screen_counts()
  a_read_only_course_can_be_saved_in()
  a_link_to_real_data_is_refused()
}

// Each wait is several times the coach's patience.
fn waiting_brings_no_hint() {
  var coach = teach(
    "slow",
    """
      time.sleep(1.5)
      near, far = socket.socketpair()
      server = subprocess.Popen("sleep 1.5; echo", shell=True, stdout=far)
      near.recv(1)
      end = time.time() + 1.5
      while time.time() < end: pass
      input("Your turn")
      """,
  )

  coach.wait_for("Hint:")
  coach.check(coach.text().contains("Your turn"), "a hint came while the program was at work")
  coach.wait_for("Hint: Type go.")
  coach.quit()
}

// The program shows every byte that it gets.
fn only_the_learner_types() {
  var coach = teach(
    "keys",
    """
      tty.setraw(0)
      os.write(1, b"<")
      while True: os.write(1, os.read(0, 1).hex().encode())
      """,
  )

  coach.wait_for("<")
  coach.wait_for("Hint: Type go.")
  coach.press("{ask}añ\r\n\t\u{8}\u{7f}\u{3}\u{1a}\u{1b}[A\u{1b}[24~{coach_key}{coach_key}z")
  coach.wait_for("<61c3b10d0a09087f031a1b5b411b5b32347e077a\n")
  coach.quit()
}

fn a_flood_can_be_interrupted() {
  var coach = teach(
    "flood",
    """
      try:
        while True: print("flood", time.time())
      except KeyboardInterrupt:
        input("Stopped")
      """,
  )

  coach.wait_for("flood 1")
  coach.press("\u{3}")
  coach.wait_for("Stopped")
  coach.quit()
}

// The program reads nothing, ignores a hangup, and has a child in another session.
fn a_deaf_program_is_stopped() {
  var coach = teach(
    "deaf",
    """
      import signal
      signal.signal(signal.SIGHUP, signal.SIG_IGN)
      tty.setraw(0)
      child = subprocess.Popen(["sleep", "60"], start_new_session=True)
      print(f"/proc/\{os.getpid()} /proc/\{child.pid} \{os.getcwd()}\\r\\nDeaf")
      time.sleep(60)
      """,
  )

  coach.wait_for("Deaf")
  leftovers = coach.text().lines()[0].words().map(word => "{word}")
  coach.press("\u{1b}[200~{"x".repeat(1_000_000)}\u{1b}[201~{ask}")
  coach.wait_for("Hint: Think.")
  coach.press(next)
  coach.wait_for("waiting")
  coach.quit()
  for path in leftovers {
    coach.check(not io.exists(system.any_path(path)), "{path} was left")
  }
}

// The paste is more than the terminal holds, and the program draws nothing until it has all of it.
fn a_long_paste_goes_in_before_leaving() {
  var coach = teach(
    "paste",
    """
      tty.setraw(0)
      os.write(1, b"Ready ")
      while b"!" not in os.read(0, 4096): pass
      os.write(1, b"Finished")
      os.read(0, 1)
      """,
  )

  coach.wait_for("Ready")
  coach.press("\u{1b}[200~{"x".repeat(200_000)}!\u{1b}[201~")
  coach.quit_with("1 of 1 exercise finished")
}

const city_lesson = """
  program python3 entry.py
  size 80x10
  patience 300ms
  ready shows "FORM"
  exercise only
    task The city is Troy.
    goal city
      title City
      skill editing
      on shows "FORM"
      when field "City" is "Troy"
      hint Type Troy.
  """

// It sleeps as it starts, which isn't waiting on its terminal.
fn a_program_that_never_sleeps_is_followed() {
  var coach = teach(
    "restless",
    """
      import select
      time.sleep(0.3)
      tty.setraw(0)
      city = b""
      while True:
        os.write(1, b"\\x1b[HFORM\\r\\nCity: [%s]" % city)
        while not select.select([0], [], [], 0)[0]: pass
        city += os.read(0, 1)
      """,
    city_lesson,
  )

  coach.wait_for("FORM")
  pressed_at = Clock.monotonic()
  coach.press("T")
  coach.wait_for("[T]")
  coach.check(Clock.monotonic() - pressed_at < 1s, "the first key was held")
  coach.press("roy")
  coach.wait_for("only  1/1")
  coach.press("x")
  coach.wait_for("only  0/1")
  _ = tasks.sleep(2s)
  coach.quit_with("0 of 1 exercise finished; next is only")  // A hint would mark its skill.
}

fn the_last_screen_counts() {
  var coach = teach("brief", "input('Ready'); print('Finished'); sys.exit(3)")
  coach.wait_for("Ready")
  coach.press("go\r")
  coach.wait_for("The program has ended with code 3.")
  coach.wait_for("Well done!")
  coach.quit()
}

// This goes by the modes, since root could write to the copies whatever those are.
fn a_read_only_course_can_be_saved_in() {
  io.make_folders("locked/practice/folder")
  for name in ["data", "tool", "folder/data"] { io.save(in_locked_course(name), "") }
  modes = [("data", 0o444), ("tool", 0o555), ("folder/data", 0o444), ("folder", 0o555)]
  for (name, mode) in modes { file_details.chmod(in_locked_course(name), mode) }
  var coach = teach(
    "locked",
    """
      import stat
      names = ["data", "tool", "folder/data", "folder"]
      input(" ".join(stat.filemode(os.stat(name).st_mode)[:4] for name in names) + " Listed")
      """,
  )

  coach.wait_for("Listed")
  listing = coach.text()
  coach.quit()
  kept =
    modes.map(((name, _)) => file_details.metadata(in_locked_course(name), follow: false)?.mode)
  file_details.chmod(in_locked_course("folder"), 0o755)  // Or it couldn't be cleared away.
  coach.check(listing.contains("-rw- -rwx -rw- drwx"), "expected writable copies")
  coach.check(kept == modes.map(((_, mode)) => some(mode)), "the course's modes were changed")
}

fn in_locked_course(name: Str) -> Path {
  folder: Path = "locked/practice"
  folder.inside(name) else panic("a plain name")
}

fn a_link_to_real_data_is_refused() {
  io.make_folders("linked/practice")
  io.save("real", "")
  file_details.make_symlink("../../real", "linked/practice/data")
  var coach = teach("linked", "")
  coach.wait_for("has to be a plain file or a folder")
}
