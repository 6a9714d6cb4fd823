# Reviews

## 2027-01-07, at 1f11b5f
I drove the built coach in a real terminal, beside the sample, variants of it, vim and shell
scripts. Eighty random routes through the sample, each typed slowly and ahead, earned the same both
ways. None was finished wrongly or misjudged for damage, going by the saved CSV. These were right
too: the pace with restarts, the menu, a small window and a lost terminal; bad and huge times; two
coaches on one record; linked, cut and empty records; odd file names; a paste of 1 MB; and a million
lines of output.

### Bugs, worst first
1. **A save is missed if a quick counter runs beside its message.** In the sample's entry.py,
   replace the line after `save(form)` with:

   ```python
   for i in range(200):
       screen.addstr(12, 2, f"Record {form['Number']} saved. Indexing {i}")
       screen.refresh()
       time.sleep(0.01)
   return ""
   ```

   Do move-town right, and press F2. "Record 3307 saved." shows for 2 s, and the CSV is right. That
   should be 4/4 (rule 8), since the kernel vouches for this program, and README.md only limits
   animation in those that it can't. It stays at 3/4, and is recorded as unfinished. Saving an x in
   2210's Surname then brings no hint about damage. With a step of 0.05 s, both are right.

2. **Beside a program that needs a `ready` line, one key can stop timed hints and the pace.** Take a
   form with `City: [ ]   ZIP: [ ]` in one row, whose program sleeps between checks for keys, or
   selects on the terminal and a socket. Give it a `ready` line that fits, `patience 3s` and
   `pace 5s`. Press Tab, which moves the cursor to ZIP, and wait 20 s. The program has answered and
   is `ready`, so both hints should come, as they do after a letter ("A program that sleeps between
   checks for keys gets timed hints on its `ready` screens", NOTES.md). Neither comes, and finishing
   records help 0 in speed.

   A key that the program ignores does the same. With the sample made to poll every 0.05 s,
   `ready shows "Esc"`, `patience 3s` and `pace 6s`, I opened 3307, pressed F1 and waited 60 s: no
   hint, and help 0 in every skill. Without F1, both hints were up within 10 s. That's the ticket's
   clerk who hunts for a key. Rule 4 may justify this second case, but "Limits" doesn't give it.

3. **Stray underscores are neither wrong nor damage.** In the sample's move-town, open 3307, type
   `_` in Surname, set City to `_Piqua__` and ZIP to 45356, and press F2. The screen shows
   `[Nguyen_   ]` and `[_Piqua__   ]`, padded with spaces, and the CSV has both values. City
   shouldn't be ticked, and Surname is damage (rule 14). It's "Well done", with help 0 in every
   skill. So it is with `]  x` added to Surname.

4. **A paste that opens a record and types in it hides the damage, and blames the repair.** In the
   sample's move-town, press Enter, and paste the two lines `3307` and `x` (a bracketed paste).
   Correct City and ZIP, and press F2. The CSV has `Nguyenx`, which is damage (rule 14), and
   "Limits" has nothing on pastes. It's "Well done". Rub the x out and save: now it's damage
   (against rule 15), and the third hint is
   `In HOUSEHOLD 3307, put Surname back to "Nguyenx", and save.`

### For the owner to decide
I saw each of these. They follow from what README.md or NOTES.md says, but could hurt a user.
- **A busy clerk is never slow.** With `pace 6s`, I pressed Tab four times a second for 40 s, and
  then did the task: no hint, and help 0 in speed. Restarting every 5 s avoids the hint too, as does
  reading the screen with the menu open.
- **A pace can do nothing, with no warning.** Beside an event loop with no `ready` line, 15 s idle
  on `pace 5s` cleared speed.
- **Unsaved work can complete the course.** With only editing to practice, new-baby is set. Type the
  3, and quit without saving: "the course is complete". Rule 9 suggests otherwise.
- **After a quit, the coach may itself set another exercise,** which ends the carrying over of hints
  (rule 13). With help 2 in editing and 1 in finding, type new-baby's 3, take the hint on saving,
  and quit: the next is find-by-name.
- **A form that's also its own lookup blames correct work.** If the number is typed into a form
  whose fields are still blank, those blanks are the originals. A clean save then brings
  `put Surname back to "", and save.` "Limits" doesn't give this.
- **Ctrl-S can freeze the sample for 30 s.** Correct move-town's fields, press Ctrl-S as if to save,
  and then F2. Ctrl-Q, which thaws the terminal, is held for the whole wait for a save.
- **Three of the listed limits give a false "Well done".** Typing `HOUSEHOLD 2231` into the search
  box finishes find-by-name. A message that stays up hides a second save's damage. With a search of
  7 s, an x that's typed ahead into Surname is saved unnoticed.

## 2027-01-07, at 6462cfd
This looks where the review above didn't, whose four bugs I didn't try again. I drove the built
coach in tmux, beside variants of the sample and small scripts, and checked the saved CSV. These
were right: some 80 keys and pastes, but for the keypad; 175 pieces of output, against tmux's
own screen (it differed only in corners); 2,500 courses with odd characters or a missing line; shell
wrappers and thread pools; typing ahead into a line-by-line program; Ctrl-C, Ctrl-Z and resizing;
20,000 practice files, 150 goals and 50,000 visits; a record with unknown fields; and one that's
spoiled during an exercise.

### Bugs, worst first
Each is in the sample's move-town, with `program python3 entry.py 0` and `patience 1h` unless it
says otherwise.

1. **Damage is missed if the screen after a save has the record's label in ordinary words.** In
   entry.py, make the line after `save(form)` `return f"Record {form['Number']} saved."`, and rename
   "MAIN MENU" to "HOUSEHOLD MENU". Open 3307, type x in Surname, correct City and ZIP, and press
   F2. The CSV has `Nguyenx`, and no record is on the screen, so that's damage to 3307 (rule 14).
   It's "Well done", recorded as finished with help 0 in care. With "MAIN MENU", the hint comes.

   It's also missed if the menu keeps its name and the message is `HOUSEHOLD 3307 saved.`, with the
   goal's `when` changed to fit. "Limits" gives returning to a menu as the safe way.

2. **An idle helper process turns off timed hints and the pace, and can cost a finished exercise.**
   Put this before `curses.wrapper(main)`, as for a program that keeps its database in a child:

   ```python
   import subprocess
   db = subprocess.Popen(["cat"], stdin=subprocess.PIPE, stdout=subprocess.PIPE)
   ```

   With `patience 2s` and `pace 3s`, open 3307 and wait 15 s. One process waits on the terminal
   alone and the other only for it, which "Whose turn it is" calls the learner's turn, so both hints
   should come. Neither does. With `sqlite3` for `cat`, I went on to finish, and that cleared speed.
   The same happens under a wrapper that runs `python3 entry.py 0 | tee log`. So it does if the
   program holds a socket open that it never waits on, and reads keys with `screen.timeout(600000)`.
   None of these is among the programs that README.md says need a `ready` line.

   Add `time.sleep(3)` after `save(form)` too. Do the task right, press F2, and choose Next half a
   second later. It should be finished (rule 11), as it is without the helper. It's recorded as
   skipped, with help 1 in saving, though the CSV is right.

3. **Saved work loses its tick if the program asks where the cursor is while it draws.** In
   `edit_household`, put this before the loop that draws the fields, and import os:

   ```python
   for row, field in enumerate(FIELDS):
       screen.addstr(3 + row, 4, field + ":")
   screen.refresh()
   os.write(1, b"\x1b[6n")
   while os.read(0, 1) != b"R": pass
   ```

   Do the task right, so that "Well done" shows. Then press Tab 50 times, ten a second. Nothing was
   changed, so it should stay at 4/4 (rule 8, and "a slow redraw undoes no goal"). NOTES.md allows
   for such a question. In 9 of 12 runs it fell to 3/4, and a visit that ends so is recorded as
   unfinished. Without the last two lines, or with a sleep of 1 ms for them, all 12 stayed at 4/4.

4. **The keypad's keys reach the program as other keys.** In entry.py, change `curses.KEY_F2` to
   `curses.KEY_ENTER`, so that the keypad's Enter saves. Run by itself in tmux with
   `TERM=xterm-256color`, it does. Under the coach in the same terminal it should too (rule 3). It
   arrives as a plain Enter, moves to the next field and saves nothing, so the exercise can't be
   finished. A curses program that prints its keys gets `KEY_ENTER kpADD KEY_C1` for the keypad's
   Enter, + and 1, and `^J + 1` under the coach. "Limits" only has keys that are dropped.

### For the owner to decide
I saw each of these. They follow from what README.md or NOTES.md says, but could hurt a user.
- **Changing a record's number is never damage.** I gave the sample's form an editable `Number:`
  field, and named it in both `record` and `fields`. After move-town, I saved household 2210 as
  2219. "Well done" stayed, with help 0 in care. `check` accepts the course, and "Limits" is silent.
- **A page without the record's label isn't watched.** With Residents on a second page that's headed
  "PAGE 2", saving 59 for 5 from that page gave "Well done". "Limits" is silent on this too.
- **A stray key after "Well done" takes the finish away.** In the sample's correct-street, save,
  press N without Ctrl-G, and rub it out. The screen and the CSV are both right, but it's 2/3, and
  Next records it as skipped, with help 1 in saving.
- **Editing a course can charge old hints to another skill.** Take both hints on move-town's City,
  and quit. Add a goal above City with two hints and the skill `reading`. Finishing unaided then
  records help 2 in reading, which never had a hint.
- **`coach-key q` is accepted, and then Quit can't be chosen** (rule 12), since a second q goes to
  the program.
