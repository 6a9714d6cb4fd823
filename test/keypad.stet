// Presses the keypad's keys, in a terminal that sends their own codes when it's asked to.
import io
import ./driver { Coach }

const course: [u8] = embed "../sample/course.txt"
const program: [u8] = embed "../sample/practice/entry.py"
const households: [u8] = embed "../sample/practice/households.csv"

const clear = "\u{15}"

// The program writes its argument, and then shows every byte that it gets.
const echo = """
  import os, sys, tty
  tty.setraw(0)
  os.write(1, sys.argv[1].replace("^", "\\x1b").encode() + b"<")
  while True: os.write(1, os.read(0, 1).hex().encode())
  """

fn teach(command: Str, entry: [u8]) -> Coach {
  io.remove("record")
  io.make_folders("sample/practice")
  io.save("sample/course.txt", course.replace("entry.py 1.5", command))
  io.save("sample/practice/entry.py", entry)
  io.save("sample/practice/households.csv", households)
  Coach.teach("sample", ["--exercise", "move-town"])
}

fn main() {
  the_program_gets("1b4f4d1b4f6b1b4f71", after: "^=")
  the_program_gets("0d2b31", after: "Plain")
  the_keypads_enter_saves()
}

fn the_program_gets(expected: Str, after: Str) {
  var coach = teach("entry.py {after}", echo)
  coach.wait_for("<")
  coach.press_on_keypad("\r+1")
  coach.wait_for("<{expected}\n")
  coach.quit()
  coach.check(not coach.has_keypad_codes(), "expected the keypad to be left as usual")
}

fn the_keypads_enter_saves() {
  var coach = teach("entry.py 0", program.replace("curses.KEY_F2", "curses.KEY_ENTER"))
  coach.wait_for("MAIN MENU")
  coach.press("\r3307\r\t\t{clear}Piqua\t{clear}45356")
  coach.press_on_keypad("\r")
  coach.wait_for("Well done!")
  coach.quit()
}
