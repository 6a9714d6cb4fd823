# Reviews

## 2027-01-07, at 1f11b5f
I drove the built coach in a real terminal, beside the sample, variants of it, vim and shell
scripts. Eighty random routes through the sample, each typed slowly and ahead, earned the same both
ways. None was finished wrongly or misjudged for damage, going by the saved CSV. These were right
too: the pace with restarts, the menu, a small window and a lost terminal; bad and huge times; two
coaches on one record; linked, cut and empty records; odd file names; a paste of 1 MB; and a million
lines of output.

### Bugs, worst first
1. **A save is missed if a quick counter runs beside its message.** In the sample's entry.py,
   replace the line after `save(form)` with:

   ```python
   for i in range(200):
       screen.addstr(12, 2, f"Record {form['Number']} saved. Indexing {i}")
       screen.refresh()
       time.sleep(0.01)
   return ""
   ```

   Do move-town right, and press F2. "Record 3307 saved." shows for 2 s, and the CSV is right. That
   should be 4/4 (rule 8), since the kernel vouches for this program, and README.md only limits
   animation in those that it can't. It stays at 3/4, and is recorded as unfinished. Saving an x in
   2210's Surname then brings no hint about damage. With a step of 0.05 s, both are right.

2. **Beside a program that needs a `ready` line, one key can stop timed hints and the pace.** Take a
   form with `City: [ ]   ZIP: [ ]` in one row, whose program sleeps between checks for keys, or
   selects on the terminal and a socket. Give it a `ready` line that fits, `patience 3s` and
   `pace 5s`. Press Tab, which moves the cursor to ZIP, and wait 20 s. The program has answered and
   is `ready`, so both hints should come, as they do after a letter ("A program that sleeps between
   checks for keys gets timed hints on its `ready` screens", NOTES.md). Neither comes, and finishing
   records help 0 in speed.

   A key that the program ignores does the same. With the sample made to poll every 0.05 s,
   `ready shows "Esc"`, `patience 3s` and `pace 6s`, I opened 3307, pressed F1 and waited 60 s: no
   hint, and help 0 in every skill. Without F1, both hints were up within 10 s. That's the ticket's
   clerk who hunts for a key. Rule 4 may justify this second case, but "Limits" doesn't give it.

3. **Stray underscores are neither wrong nor damage.** In the sample's move-town, open 3307, type
   `_` in Surname, set City to `_Piqua__` and ZIP to 45356, and press F2. The screen shows
   `[Nguyen_   ]` and `[_Piqua__   ]`, padded with spaces, and the CSV has both values. City
   shouldn't be ticked, and Surname is damage (rule 14). It's "Well done", with help 0 in every
   skill. So it is with `]  x` added to Surname.

4. **A paste that opens a record and types in it hides the damage, and blames the repair.** In the
   sample's move-town, press Enter, and paste the two lines `3307` and `x` (a bracketed paste).
   Correct City and ZIP, and press F2. The CSV has `Nguyenx`, which is damage (rule 14), and
   "Limits" has nothing on pastes. It's "Well done". Rub the x out and save: now it's damage
   (against rule 15), and the third hint is
   `In HOUSEHOLD 3307, put Surname back to "Nguyenx", and save.`

### For the owner to decide
I saw each of these. They follow from what README.md or NOTES.md says, but could hurt a user.
- **A busy clerk is never slow.** With `pace 6s`, I pressed Tab four times a second for 40 s, and
  then did the task: no hint, and help 0 in speed. Restarting every 5 s avoids the hint too, as does
  reading the screen with the menu open.
- **A pace can do nothing, with no warning.** Beside an event loop with no `ready` line, 15 s idle
  on `pace 5s` cleared speed.
- **Unsaved work can complete the course.** With only editing to practice, new-baby is set. Type the
  3, and quit without saving: "the course is complete". Rule 9 suggests otherwise.
- **After a quit, the coach may itself set another exercise,** which ends the carrying over of hints
  (rule 13). With help 2 in editing and 1 in finding, type new-baby's 3, take the hint on saving,
  and quit: the next is find-by-name.
- **A form that's also its own lookup blames correct work.** If the number is typed into a form
  whose fields are still blank, those blanks are the originals. A clean save then brings
  `put Surname back to "", and save.` "Limits" doesn't give this.
- **Ctrl-S can freeze the sample for 30 s.** Correct move-town's fields, press Ctrl-S as if to save,
  and then F2. Ctrl-Q, which thaws the terminal, is held for the whole wait for a save.
- **Three of the listed limits give a false "Well done".** Typing `HOUSEHOLD 2231` into the search
  box finishes find-by-name. A message that stays up hides a second save's damage. With a search of
  7 s, an x that's typed ahead into Surname is saved unnoticed.
