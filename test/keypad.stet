// Presses the keypad's keys, in a terminal that sends their own codes when it's asked to.
import ./driver { Coach }
import ./sample { Sample, move_town }

// The program writes its argument, and then shows every byte that it gets.
const echo = """
  import os, sys, tty
  tty.setraw(0)
  os.write(1, sys.argv[1].replace("^", "\\x1b").encode() + b"<")
  while True: os.write(1, os.read(0, 1).hex().encode())
  """

fn main() {
  the_program_gets("1b4f4d1b4f6b1b4f71", after: "^=")
  the_program_gets("0d2b31", after: "Plain")
  the_keypads_enter_saves()
}

fn the_program_gets(expected: Str, after: Str) {
  Sample { command: "python3 entry.py {after}", entry: echo.bytes }.write("sample")
  var coach = Coach.teach("sample")
  coach.wait_for("<")
  coach.press_on_keypad("\r+1")
  coach.wait_for("<{expected}\n")
  coach.quit()
  coach.check(not coach.has_keypad_codes(), "expected the keypad to be left as usual")
}

fn the_keypads_enter_saves() {
  var coach = Sample { entry_edits: [("curses.KEY_F2", "curses.KEY_ENTER")] }.start("move-town")
  coach.press(move_town)
  coach.press_on_keypad("\r")
  coach.wait_for("Well done!")
  coach.quit()
}
