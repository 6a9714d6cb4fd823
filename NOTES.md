# Notes

## Open questions about the spec
- **When has a key been answered, if the kernel can't vouch for the program?** A key that draws
  nothing may have been ignored, or may be a slow save. A learner who leaves waits until 2 s after
  it went in, and not the full 30 s, unless the screen is `busy` or isn't `ready`. If it drew
  something, they wait until the screen has been still for 0.3 s, or until those 2 s are over.
- **Does a program that sleeps between checks for keys get timed hints?** It's never found waiting
  on its terminal, so its `ready` screens are judged even while it runs. But the time that it sleeps
  on one still counts toward a hint, since `ready` is meant for such programs too.
- **Should hints start again after a restart?** They go on from the last one that was read, so that
  the count is what it would have been. So the first hint after a restart may be a specific one.

## Rules that must always hold
These hold within the limits that README.md gives.

1. If I reach the goals in a permitted order, by any route, I get the credit.
2. I get no credit for a goal before the goals that it depends on, or for one that I've undone.
3. The coach never types for me. The program gets my keys, in my order, and no others.
4. Time that I spend waiting for the program never brings a hint.
5. A hint is about the mistake that I made, and the next hint about it is never vaguer.
6. My later exercises practice the skills that I needed help with.
7. Practice never changes the course's own files, and nothing that's in my record is ever lost.
8. If I do an exercise right and save it, I get the credit, whichever screen the save leaves me on.
9. Work that I left without saving doesn't count.
10. The same keys earn the same credit, whether I type them slowly or ahead. Beside a program
    that the kernel vouches for, a save of up to 30 s keeps its credit whatever I type, except for
    Ctrl-C, Ctrl-\ and Ctrl-Z.
11. Keys that I typed before I chose to leave earn the same credit as if I had waited for each.
12. I can always leave, even if the program never answers.
13. Restarting or quitting never makes me look as if I needed less help.

## Other rules that a user would notice
- The coach sees only the screen, and leaving a screen undoes nothing. A goal stops counting when a
  screen shows it to be wrong, or shows what the lesson calls `undone`. The goals that came after it
  stop counting too, and have to be done again.
- Output that changes nothing on the screen, and leaves the cursor where it was, counts as a pause.
- A screen that the program pauses on is believed at once. If the program then only adds to it, or
  goes on from the middle of a row, it was half drawn: its ticks and hints are taken back, and the
  fuller screen is judged instead. It stands once a key has gone in, a hint has been asked for, or
  the program is known to have waited on it.
- Each exercise gets a fresh copy of the course's practice files. The program isn't sandboxed, so
  the course must not point it at real data.
- A program that asks where the cursor is gets the answer that a terminal would give. Answering its
  terminal queries isn't typing for the learner.
- A goal that appeared before it was permitted has to leave the screen, or be `undone`, and come
  back before it counts. The checklist marks it `[!]`. One screen may complete a goal and those that
  follow it.
- A `kept-after` goal keeps nothing if it was done too soon, or if that same screen undoes it.
- If a goal's `undone` text shows while the program works, and its `kept-after` goal is due, it
  stays ticked until that goal comes or the program waits for a key. A hint that depends on which of
  those happens waits too. The goal is undone if the learner leaves the exercise first, or if two
  keys go in while the program isn't reading, since they could have opened the form and saved it
  again.
- A mistake's hint comes as soon as the mistake is on the screen, even if the program then pauses,
  unless a save could still mend it, as above. Making it again brings its next hint. That takes a
  key after it has gone, so blinking or being redrawn doesn't count. Of several mistakes, the first
  in the course is chosen.
- Other hints come after `patience` without a key, or three times that without reaching a goal.
  They're about the mistake on the screen, or else the first goal that's due.
- A hint stays up until the next hint or the next goal reached.
- Time doesn't count while the menu is open, the window is too small, or the screen has changed in
  the last 0.3 s. So a program that animates faster than that gets no timed hints.
- Keys that are typed ahead wait in the coach while the program works, for up to 5 s. Ctrl-C, Ctrl-\
  and Ctrl-Z don't wait. Nor does Esc if it's next, unless a `kept-after` goal is due, since that
  work may be the save. A paste goes in whole.
- While a `kept-after` goal is due, they wait for up to 31 s, even on a `busy` screen that listens
  for keys. That's only if the kernel found the program waiting for the key before them.
- Beside a program that the kernel can't vouch for, a key also waits for a screen that would change
  the credit or the hints to be still: for 20 ms if it's `ready`, and otherwise for 0.3 s.
- With no `ready` line, a program that has read keys plainly is taken to be at work whenever it
  waits in another way. That ends if it answers a key within 0.3 s after 5 s of this, as when a
  login is followed by an event loop. So the first key after such a login may wait up to 5 s.
- While the window is too small, keys don't reach the program.
- The program sees an xterm-256color of the course's size. It gets no mouse, and its bell is silent.
- A skill needs practice if it took a hint when it was last used, or the learner skipped the
  exercise while one of its goals was due. Doing it unaided clears that.
- A skipped exercise comes back later. If it's `extra`, or was finished before, that's only while
  one of its skills needs practice. Quitting or restarting doesn't count as a try.
- If the learner restarts or quits an unfinished exercise, and the next that they take up is that
  same one, its hints count as if they hadn't left, each once. Finishing it, skipping it or taking
  up another ends this.
- An older record doesn't say which hints were read. They start again from the first, and a skill's
  help is the most that any of those visits took.
- While the coach waits to leave, a hint can still be asked for, and a mistake still brings one.
  Ctrl-C is dropped like any other key. A signal or a lost terminal then counts as quitting.
- An exercise is recorded when the learner leaves it, or the coach is told to stop or loses its
  terminal. It's finished if all its goals count then. A SIGKILL loses the one that was under way.
- A `coach-key` that a terminal can't tell from another key, such as Ctrl-I from Tab, is refused.
- A link or a special file in `practice/` is refused. A damaged record is refused and left as it is.
- The exit code is 1 for a bad course, record or program, and 2 for a bad command line.
