# Notes

## Rules that must always hold
These hold within the limits that README.md gives.

1. If I reach the goals in a permitted order, I get the credit, whichever route I take and whichever
   screen a save leaves me on.
2. I get no credit for a goal before the goals that it depends on, or for work that I've undone or
   left without saving.
3. The coach never types for me. The program gets the keys that I pressed, in my order, and no
   others.
4. Time that I spend waiting for the program, or for its helpers, never brings a hint or marks me
   as slow.
5. A hint is about the mistake that I made, and the next hint about it is never vaguer.
6. My later exercises practice the skills that I needed help with.
7. Practice never changes the course's own files, and nothing that's in my record is ever lost.
8. The same keys earn the same credit, whether I type them slowly or ahead, and even if I then
   choose to leave. Beside a program that the kernel vouches for, a save of up to 30 s keeps its
   credit whatever I type, except for Ctrl-C, Ctrl-\ and Ctrl-Z.
9. I can always leave, even if the program never answers.
10. Restarting or quitting never makes me look as if I needed less help than I was given.
11. An exercise is never finished while a change that I saved, and the task didn't ask for, still
    stands.
12. I'm never blamed for a change that I didn't save, or that the task asked for.
13. If I finish within the pace, I'm never marked as slow. A hint from before a restart or a quit
    still counts.
14. Being behind the pace never costs me a tick, a finished exercise or another hint.

## Other rules that a user would notice
These are the ones that neither SPEC.md nor README.md gives.

### Screens and credit
- Output that changes nothing on the screen, and leaves the cursor where it was, counts as a pause.
- A screen that the program pauses on is believed at once. If the program then only adds to it, or
  goes on from the middle of a row, it was half drawn: its ticks and hints are taken back, and the
  fuller screen is judged instead. It stands once a key has gone in, a hint has been asked for, or
  the program is known to have waited on it.
- One screen may complete a goal and those that follow it. When a goal is undone, those that came
  after it have to be done again.
- The checklist marks a goal `[!]` if it appeared before it was permitted, and has to be done again.
- A `kept-after` goal keeps nothing if it was done too soon, or if that same screen undoes it.
- If a goal's `undone` text shows while the program works, and its `kept-after` goal is due, it
  stays ticked until that goal comes or the program waits for a key. A hint that depends on which of
  those happens waits too. The goal is undone if the learner leaves the exercise first, or if two
  keys go in while the program isn't reading, since they could have opened the form and saved it
  again.

### Hints
- A mistake's hint comes as soon as the mistake is on the screen, even if the program then pauses,
  unless a save could still mend it, as above. Making it again brings its next hint. That takes a
  key after it has gone, so blinking or being redrawn doesn't count.
- A timed hint comes after `patience` without a key, or three times that without reaching a goal. A
  program that changes its screen more often than every 0.3 s gets none.
- A hint stays up until the next hint or the next goal reached, unless it's about damage or the
  pace.

### Damage
- A save is noticed on any screen. If the program is still drawing then, and a field seems to have
  changed since the last finished screen, the save is judged once that's no longer so, the screen is
  finished or a key goes in.
- A save's message has to go before it can be another save: a finished screen doesn't fit `saved`,
  or any screen shows what `saved` puts `not` before. So a slow redraw isn't a save.
- Damage dates from the save that began it, so a field that's damaged again doesn't become the
  newest. If a mend leaves another form's damage as the newest, that form's last hint comes back.
- A mistake that was made while damage stood gets no hint just because that's mended, since mending
  may mean opening the wrong record on purpose. It gets one by asking, by the usual timing, or by
  being made again.
- A hint about damage gives labels as the course writes them. If it's too long to be broken between
  words, it's broken at the window's edge.

### Pace
- If the learner finishes, and then undoes a goal or does damage, the time goes on from where
  "Well done" stopped it, and the hint on pace can still come.
- A restart just before the pace runs out avoids its hint. That doesn't break rule 10, which is
  about hints that were given.
- Beside a program that the kernel vouches for, the pace counts the 0.3 s after a key's answer,
  unless the program draws again before the next key. So it does for a key that draws nothing, but
  for the 1.1 s in which an Esc may still be answered. A change to the screen that answers no key
  stops the pace for 0.3 s.

### Keys
- Keys that are typed ahead wait in the coach, and a paste goes in whole. But for the interrupts
  that README.md gives, a key waits:
  - For up to 5 s while the program works.
  - For up to 31 s while a save is due, even on a `busy` screen that listens for keys, if the kernel
    found the program waiting for the key before. A save is due while a `kept-after` goal is, or
    while it would damage or mend, even if that field is damaged already.
  - Beside a program that the kernel can't vouch for, until a screen that would change the credit,
    the hints or what a save would do is still: for 20 ms if it's `ready`, and otherwise for 0.3 s.
- With no `ready` line, a program that has read keys plainly is taken to be at work whenever it
  waits in another way. That ends if it answers a key within 0.3 s after 5 s of this, as when a
  login is followed by an event loop.
- While the window is too small, keys don't reach the program.
- A keypad key that sends its own code is never the `coach-key`. A `coach-key` that a terminal can't
  tell from another key, such as Ctrl-I from Tab, is refused.
- The program sees an xterm-256color of the course's size, which answers if it's asked where the
  cursor is. It gets no mouse, and its bell is silent.

### Leaving
- Beside a program that the kernel can't vouch for, a learner who leaves waits until 2 s after their
  last key went in, unless the screen is `busy` or isn't `ready`. If the key drew something, 0.3 s
  of stillness is enough.
- While the coach waits to leave, a hint can be asked for, and a mistake brings one. Ctrl-C is
  dropped like any other key. A signal or a lost terminal then counts as quitting.
- An exercise is recorded when the learner leaves it, or the coach is told to stop or loses its
  terminal. It's finished if all its goals count then and no damage stands. A SIGKILL, or a signal
  that stands for a crash, loses the one that was under way. Any other that would end the coach
  tells it to stop.

### Skills and the next exercise
- Skipping adds no help with a form's skill beyond its hints.
- If a form or a pace shares its skill with a goal, reaching all that skill's goals clears it, even
  if the exercise isn't finished, so long as none of them brought a hint. `check` lists a shared
  skill once, where it first comes.
- A skipped exercise comes back later. If it's `extra`, or was finished before, that's only while
  one of its skills needs practice. Quitting or restarting doesn't count as a try.
- If the learner restarts or quits an unfinished exercise, and the next that they take up is that
  same one, its hints go on from the last that was read, and each counts once. Finishing it,
  skipping it or taking up another ends this.
- An older record doesn't say which hints were read. They start again from the first, and a skill's
  help is the most that any of those visits took.

### Errors
- A link or a special file in `practice/` is refused. A damaged record is refused and left as it is.
- The exit code is 1 for a bad course, record or program, and 2 for a bad command line.
