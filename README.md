# Coach

The coach teaches clerks inside a practice copy of their real, keyboard-driven entry program. It
shows a task beneath that program, ticks off the task's goals as they appear on the screen, and
gives hints for the mistake that was made. It also notices saved changes that the task didn't ask
for, tells a learner who is too slow, and picks the next exercise from the skills that needed help.
It runs on Linux.

Clerks and supervisors need only the next three sections. Those from "Writing a course" to "Limits"
are for a course's author, and the last says what's proved and what's only tested.

## Trying an exercise
The sample course needs python3, for its stand-in entry program, and a terminal of at least 80
columns and 24 rows. Build the coach, and start teaching a new learner called Ann:

```sh
stet build
tmp/main teach sample tmp/ann.json
```

The program's main menu appears. The coach's panel is beneath it, and says that household 1042 lives
at 42 Elm St. To correct the record:

1. Press Enter to choose "Find by number".
2. Type `1042`, and press Enter. The search takes a moment.
3. Press Tab to move to Street, and Ctrl-U to clear it.
4. Type `42 Elm St`, and press F2 to save.

The panel then says:

```text
 PRACTICE  correct-street  3/3
Household 1042 is listed at 24 Elm St, but lives at 42 Elm St. Correct the
record.
[x] Open 1042   [x] Correct the street   [x] Save
Well done! That's every goal.


Press ctrl+g, then N, to go on.
```

Press Ctrl-G and then Q to quit, and ask how far Ann has come:

```console
$ tmp/main report sample tmp/ann.json
tmp/ann.json: 1 of 2 exercises finished; next is move-town
```

If you stop for 15 seconds along the way, you get a hint, and the report also names the skill that
needs practice. Delete tmp/ann.json to start afresh.

## For a clerk
Work in the program as you usually would. Any route that reaches the goals will do, so long as you
do each after those that it depends on. A goal loses its tick if you undo it. The coach never types
for you, and time that you spend waiting for the program never brings a hint.

Every key goes to the program, except Ctrl-G, which opens the coach's menu. Pressing it twice sends
it to the program. A few rare keys are dropped, as "Limits" says. The keypad sends its own codes
while the program asks for them, and is left as usual when the coach ends.

| In the menu | What happens |
|-|-|
| H | You get a hint. Ask again for a more specific one, if there is one. |
| N | You go on to the next exercise. If this one isn't finished, you skip it. |
| R | This exercise starts again, with fresh practice data. |
| Q | The coach saves your record and quits. |
| Esc | The menu closes. |

N, R and Q first wait until your earlier keys have gone in and the program has answered them or
ended, for 30 s at most. Meanwhile the panel says so, no timed hint comes, and further keys go to no
program. Choosing any of the three again leaves at once, as that choice says.

A hint also comes by itself when you make a common mistake, or hesitate for a while. If you save a
change that the task didn't ask for, which is called *damage*, the exercise isn't finished until you
put that back and save again. Some exercises have a *pace*, which is how long they should take, and
the panel tells you if you fall behind it.

## For a supervisor
A course is a folder, such as `sample`. Each learner has a *record*, which is a file that `teach`
creates the first time. Give it the same file each time, and the learner carries on from there.
The record has a *visit* for each try at an exercise, which was finished, skipped or left.

| Command | What it does |
|-|-|
| `tmp/main teach COURSE RECORD` | It teaches the learner, beginning with their next exercise. |
| `tmp/main teach COURSE RECORD --exercise NAME` | It begins with that exercise instead. |
| `tmp/main report COURSE RECORD...` | It prints one line for each learner. |
| `tmp/main check COURSE` | It lists the exercises, or says which line of the course is wrong. |

Each exercise practices some skills, such as finding or saving. A skill needs practice if it took a
hint when it was last used, or if the learner skipped an exercise while facing one of its goals.
Doing it unaided clears that. The coach sets the required exercises, and any others that have a
skill which needs practice, and the course is complete when none is left. A report counts only the
required ones.

## Writing a course
A course is a folder with `course.txt` and `practice/`. Each exercise starts the program in a fresh
temporary copy of `practice/`. The learner can write to every copy, even if the course is read-only,
and can run whatever could be run. The program runs with the learner's rights and isn't sandboxed,
so trust a course as you would a script, and don't point it at real data.

```text
program python3 entry.py 1.5
size 80x16

form household
  record "HOUSEHOLD"
  fields "Surname" "Street" "City" "ZIP" "Residents"
  saved shows "saved"
  skill care

exercise correct-street
  task Household 1042 has moved to 42 Elm St.
  changes household "1042" "Street"
  goal street
    title Correct the street
    skill editing
    on shows "HOUSEHOLD 1042"
    when field "Street" is "42 Elm St"
    hint Open the household, and replace its street.
    hint Tab to Street, press Ctrl-U, and type 42 Elm St.
    mistake wrong field
      when field "City" has "Elm"
      hint That went into the City field.
  goal save
    title Save
    skill saving
    after street
    when shows "Record 1042 saved"
    hint Press F2.
```

A goal *counts* while it's ticked. It's *permitted* once all the goals in its `after` lines count,
and it's *due* while it's permitted but doesn't count yet.

| Under | Line | Meaning |
|-|-|-|
| the top | `program COMMAND` | This is what to run. Words are quoted as in a shell, but there is no shell. |
| | `size 80x24` | This is the program's screen. The panel needs some rows more, as `check` shows. |
| | `patience 30s` | A learner may hesitate for this long before a hint. |
| | `coach-key ctrl+g` | This key opens the menu. It could be `f12`, for example. |
| | `busy CONDITION`, `ready CONDITION` | See "Whose turn it is". |
| `form NAME` | `record "LABEL"` | It's read as a field is. Its value, unless blank, says which record is on the screen, so long as one of the form's `fields` shows too. If several forms fit, the first wins. |
| | `fields "LABEL"...` | These fields are watched for damage. |
| | `saved CONDITION` | Each time that this becomes true is a save, on any screen. |
| | `skill` | The form's hints count against this skill. |
| `exercise NAME` | `task TEXT` | This is what the learner is asked to do. Several lines are joined. |
| | `extra` | The exercise is only set if one of its skills needed help. |
| | `changes FORM "RECORD" "FIELD"...` | The task is meant to alter these fields. There can be any number of such lines, and every form has to be named by one. |
| | `pace 60s` | It should take this long. See "Pace". |
| `goal NAME` | `title`, `skill` | These are its words in the checklist, and the skill that it uses. |
| | `when CONDITION` | It's reached when this appears. It stays reached on other screens. |
| | `after NAME...` | These goals, which are above it, have to count first. |
| | `on CONDITION` | This is its screen. `when` is only tried there, and being false there undoes the goal. A goal that reads a field needs this. |
| | `undone CONDITION` | This undoes it too, such as a message that changes were discarded. |
| | `kept-after NAME` | `undone` doesn't apply while that goal counts, such as the save. |
| | `hint TEXT` | It needs one or more, from general to specific. |
| `mistake` | `when`, `hint` | These are as for a goal. Any words after `mistake` are a note for the author. |
| | `until NAME` | It's watched for until that goal counts. The default is its own goal. |

A save may end on the same screen as leaving does, such as the menu. Make that screen the goal's
`undone`, and the save its `kept-after`. The goal stays if the save was permitted just before, and
is reached on that screen, or on another that's drawn before the program next waits for a key.

A condition is one or more of these tests, joined by `and`, each with an optional `not` before it.
Repeating the line gives an alternative. Text is matched by whole words within one row, and capitals
matter. A line that starts with `#` is a comment.

| Test | True if |
|-|-|
| `shows "TEXT"` | the text is on the screen |
| `highlights "TEXT"` | it's there in reverse video |
| `cursor beside "TEXT"` | it's in the cursor's row |
| `field "LABEL" is "VALUE"`, `field "LABEL" has "TEXT"` | the value after the label's first appearance is that, or has that in it. A value is in `[ ]`, or ends at two spaces, a border or the end of its `_` padding. If two spaces stand just inside either bracket, every `_` is part of the value. A gap and then another `Label:` is a blank value. While the label is out of sight, the test is neither true nor false. |

## Whose turn it is
The coach runs the program on a pseudo-terminal, and asks the kernel, through /proc, what each
thread of the program and its children is blocked on. It's the learner's turn when one is waiting on
the terminal alone and the rest are only waiting for each other. A *helper*, which is a process such
as a database that the program starts, waits like that on a pipe from the program. The kernel
*vouches* for a program if this is enough to tell when it's the learner's turn.

The coach *judges* a screen when it checks it for goals, mistakes and saves. A screen is *finished*
if the coach takes the program to be waiting for a key on it. Only the learner's turn counts toward
a hint, and only on a finished screen does something missing mean anything, so a slow redraw undoes
no goal. Two cases need a line in the course:

- **`busy`** describes a screen on which the program is working although it still listens for keys,
  such as "Please wait. Esc cancels".
- **`ready`** describes the screens that await a key, for a program that the kernel can't vouch for:
  one that waits on a socket and the terminal together (ssh, or an event loop), sleeps between
  checks for keys, is setuid, or isn't x86-64. With this line, such a program gets timed hints on
  those screens. Without it, it gets none, and is taken to be waiting for a key whenever its screen
  has been *still*, or unchanged, for 0.3 s. If it starts with a plain prompt, such as for a
  password, that only holds once it has answered a later key.

A program may check for keys without ever sleeping, and so always seem to be at work. While it has
never been found waiting on its terminal, its `ready` screens are judged, and keys go in on them, as
for an event loop. It gets no timed hints, since nobody can tell when it's working.

While the program works, the coach *holds* the keys that are typed ahead, so that it can judge each
screen before the next key takes it away. It holds them for longer while a save is *due*, which is
while a `kept-after` goal is due, or a save would do damage or mend it.

## Damage
Every exercise is watched for saved changes that it didn't ask for. A field's original is its value
on the first finished screen that shows it in that record. Out of sight, it's as it was last seen.

A save belongs to the record that's on the screen, or else was last, if that's of the same form. It
damages each field that differs from its original, unless a `changes` line allows that, and mends
each that's back to its original. While any damage stands, goals are ticked as usual, but the
exercise isn't finished, Next skips it, and the only hints are these, about the newest damage:

1. `You saved a change that the task didn't ask for.`
2. `Look at Residents in HOUSEHOLD 1042.`
3. `In HOUSEHOLD 1042, put Residents back to "4", and save.`

The next comes by asking, by the usual timing, or with a save that damages a further field. Each
counts once as help with the form's skill. An exercise that has a `changes` line for the form
practices that skill, and finishing it without help clears it. A restart takes the damage away with
the copy, but the hints still count. The panel keeps room for the longest hint: 3 rows at 80
columns.

## Pace
Once the learner has spent an exercise's `pace` on it without finishing, the panel's last row says
`Hint: You're behind the pace for this task. Press ctrl+g for help.` where it would offer a hint.
The other hints come and go as usual. Only the learner's own time counts, as for `patience`, but no
key, goal or hint starts it again. Beside a program that the kernel vouches for, it also counts from
each key's answer until the next key, however soon that comes. It stops while "Well done" shows.

The hint counts once as help with the skill `speed`, which a goal or a form may share. An exercise
with a `pace` practices that skill, and finishing it without the hint clears it. Skipping adds no
help with it. A restart or a quit starts the time again and takes the hint away, but it still
counts.

## Limits
Each limit is followed by what a course's author can do about it.

### Keys and the terminal
- **Keys that are meant to interrupt go at once.** Those are Ctrl-C, Ctrl-\ and Ctrl-Z, with any
  keys before them, and Esc while no `kept-after` goal is due and no save would damage or mend. So
  does any key after 5 s of work, or 31 s of a save that the kernel can watch. A screen that they
  take away is missed, with any goal that it reached or undid, and any field or save that it showed.
  - Name the save as a `kept-after` goal. Keep the practice data small, so that other work takes
    under 5 s.
- **The key after Esc may wait 1.1 s** for Esc to draw something, or 0.1 s if it's Esc too. That
  splits a command that's typed as Esc and then a letter, if the program times it. Esc's screen is
  missed if a letter or Enter arrives within 50 ms, since they pass for an Alt key, or if Esc is
  pressed twice and the program takes over 0.1 s.
  - Shorten the program's own wait, as with `program env ESCDELAY=25 entry`. Teach such commands as
    Alt and the letter.
- **Ctrl-S can freeze the program for 30 s.** The Ctrl-Q that would thaw it is held like any key,
  and for longest while a save is due.
  - Turn flow control off, as with `program sh -c "stty -ixon; exec entry"`.
- **A `coach-key` that's one of the menu's letters hides that choice.** With `q`, Quit can't be
  chosen.
  - Use a function key, or one with Ctrl.
- **Keys that the coach doesn't know are dropped,** such as the keypad's middle key, and text that
  isn't UTF-8.
  - Teach a route that doesn't need them, and have learners use a UTF-8 terminal.
- **The signals that stand for a crash can't be caught,** such as SIGABRT and SIGSEGV. If one is
  sent to the coach, the terminal and its keypad stay as they stood, as after SIGKILL.
  - Stop the coach with any other signal, or have the learner run `reset`.

### How the program draws
- **A message is missed if it only shows beside a quick counter,** one that changes more often than
  every 20 ms while the program works. That holds even if the kernel vouches for the program, and
  loses a save's credit and its damage.
  - Leave the message up until the next key, or turn the counter off.
- **A program that asks where the cursor is while it draws** seems to be waiting for a key on a
  half-drawn screen. That can undo a goal, even a saved one.
  - Have the practice copy ask only once a screen is whole, or not at all.
- **A pause between two rows is believed.** A program that writes over its last screen may pause
  with new rows above old ones, such as one household's number over another's fields. That can bring
  a tick or a hint that the whole screen wouldn't.
  - Have the condition also test something low on the new screen, or a field that tells the two
    apart.

### Telling whose turn it is
- **Some waits look like the learner's turn,** and bring hints. One thread may read keys while
  another sleeps on a lock with a time limit, as Java's do. A program may poll a helper that has
  ignored its request. A clock may tick on a `ready` screen while a server answers a key. A spinner
  that moves on with each key passes for their answers, so quick keys beside it count toward the
  pace.
  - Describe what shows during that wait in a `busy` line.
- **The kernel can't vouch for a program beside some helpers.** Those are a helper that waits on a
  socket or in an event loop, and one that wakes on a timer, as Java's do, if the program may be
  listening to it. It may be if it reads keys with a time limit, or waits for keys and replies
  together. A `select` on both that has a time limit isn't vouched for either.
  - Give a `ready` line.
- **Nor can it vouch for one that holds a socket open and reads keys with a time limit,** even if it
  never waits on that socket.
  - Give a `ready` line.

### Programs that the kernel can't vouch for
- **Beside a program that the kernel can't vouch for, the coach goes by pauses.** With no `ready`
  line, one of 0.3 s passes for a wait for a key. A save's message that comes later than that after
  the menu is too late, unless it's only added to the menu and no key went in between. A key that
  draws nothing in 25 ms is followed by the next, and after 2 s it doesn't hold up leaving.
  - Give a `ready` line that only fits screens which await a key, and a `busy` line for what shows
    during a save.
- **Such a program mustn't animate quickly.** If its screen changes more often than every 0.3 s and
  it has no `ready` line, undone work goes on counting, and leaving may take the full wait. If it
  changes more often than every 20 ms, nothing is credited at all, even with that line.
  - Give a `ready` line, and turn clocks and spinners off in the practice copy.
- **Beside a `ready` line, a key may stop timed hints and the pace** until the screen's text,
  highlights or cursor row next change. A key that's ignored does, and so does a Tab within one row.
  That's only where the kernel can't vouch for the program.
  - Put each field in its own row, and have the practice copy show a message for a key that it
    ignores.

### The pace
- **Without the kernel's word, the pace measures hesitation more than typing.** Its clock then stops
  for 0.3 s whenever the screen changes, so steady typing takes none of it. Beside a program that
  gets no timed hints, nobody is ever behind, and finishing clears `speed` however long it took.
  `check` doesn't warn of that.
  - Set the pace by trying the exercise in the coach, and not by a watch. Give a `ready` line if the
    kernel can't vouch for the program.
- **A learner can keep ahead of the pace** by restarting just before it runs out, or by reading the
  screen with the menu open.
  - Look in the record for many visits that were left.

### Reading fields
- **A form's data isn't told from its own words.** In the sample, typing "Record 1042 saved" into a
  field earns the save. The street "1 City Rd" hides a `City` field below it. Either can bring a
  hint about damage that wasn't done.
  - Write the label with its colon, as `"City:"`. Keep such words out of the practice data, and tie
    a message to a screen that has no fields where you can.
- **A stray `_` at either end of a value is only seen if two spaces stand just inside a bracket.**
  So it's neither wrong nor damage in a field that's padded with `_`, has no brackets or is nearly
  full. Beside two such spaces, even a `_` that the program draws is part of the value.
  - Have the practice copy draw its fields in brackets, padded with spaces alone, and two wider than
    their longest values.
- **A `]` that's typed before two spaces ends the value,** so `Nguyen]  x` is read as `Nguyen`, and
  is neither wrong nor damage.
  - Have the practice copy refuse `]`.

### Telling which record is on the screen
- **A screen shows a record just if it has the record's label and one of the form's fields.** So
  "HOUSEHOLD MENU" still passes for a record if it offers "Find by Surname", and damage that's saved
  on the way to it is missed. A page with none of the fields shows no record, so a save there goes
  to the last record that showed.
  - Write the fields' labels with their colons, as `"Surname:"`. List a field from every page that a
    record can be saved on.
- **A page without the record's label isn't watched.**
  - Have the practice copy show the label and the number on every page.
- **A form that's also its own lookup blames correct work.** If its number is typed in while the
  fields are blank, those blanks are the originals.
  - For `record`, use a label that only shows once the record is loaded.
- **Changing a record's number is never damage,** even if it's among the `fields`, since the form
  then passes for another record's.
  - Make the number read-only in the practice copy.

### Saves and damage
- **A save goes to the record that's on the screen.** If the program shows the next record along
  with its message, damage to the saved one is missed. A box that covers part of a field while the
  program waits for a key is read as that field's value.
  - Have the practice copy stay on the record or return to a menu. Leave a field that gets covered
    out of `fields`.
- **A message that stays up hides a second save,** so what that save damages or mends is missed.
  - Give a `saved` condition that stops being true between saves, such as
    `shows "saved" and not shows "Saving"`, or have the practice copy clear its message at the next
    key.
- **A field that the program changes by itself passes for damage,** such as a total, a time stamp or
  a name that it puts in capitals.
  - Leave it out of `fields`, or name it in the `changes` line of each exercise that affects it.
- **A field that was abandoned out of sight is taken to be as it was last seen.** If the learner
  alters a form's second page, leaves without saving, and then saves that record from its first
  page, they're blamed. Looking at the field and saving again mends that. An unsaved correction can
  pass for a mend in the same way.
  - List only the fields that are in sight whenever the record is saved. Have `saved` fit this
    form's saves alone.
- **A paste that opens a record and types in it hides that damage.** What it typed passes for the
  original, so rubbing it out is blamed.
  - Teach learners to paste one field at a time.

### Finishing, and the learner's record
- **A stray key after "Well done" can take the finish away,** if it spoils a goal's field. Rubbing
  it out isn't enough: the save has to be made again, or Next skips the exercise.
  - Have the practice copy leave the form when it saves, or say in the save's hint to save again.
- **Unsaved work can clear a skill,** and so complete the course, if the learner reaches all that
  skill's goals and quits.
  - Give the save's goal the same skill as the work that it saves.
- **After a quit, the coach may set another exercise,** and then the hints that were read aren't
  carried over.
  - Have the learner come back with `--exercise`.
- **Editing an exercise can charge old hints to another skill,** since a visit that was left knows
  its goals and mistakes by their positions.
  - Add new ones at the end, or give the changed exercise a new name.

## What's proved, and what's only tested
What's *proved* has been shown by the compiler to hold for every input, and what's *tested* has only
been tried on examples. In short, the proofs are about what the coach does with the screens and keys
that it has read, and the reading itself is only tested.

The numbers are those of the rules in NOTES.md. The proofs are about one step at a time, and don't
rule out a panic. Indexes, sizes and the way that goals refer to each other are checked at run time.

For every rule, it's only tested that:
- Courses, keys, terminal output and /proc are read correctly, and so that the coach knows what a
  program is really waiting for.
- Words and fields are found on a screen. A field is read without extra spaces, or `_` that pads it.
- A screen is judged at all, but for the two cases under "Reading a screen". A message that only
  shows while the program works can be missed.
- Typing ahead, or output that pauses halfway, gives the same credit, damage and hints.
- The panel says what it should.

"Limits" has the known cases in which these go wrong.

**Reading a screen.** These are proved:
- `on`, `when`, `undone`, `and`, `not` and alternatives mean what the tables above say.
- What an unfinished screen lacks is never held against a goal.
- Until the program ends, a `busy` screen is never finished. Nor is one on which it's found to be
  working, unless that's `ready` and it has never been found waiting on its terminal.
- Unless it's `busy`, a screen is judged in two cases: the program is found reading keys, or it has
  never been found waiting on its terminal and the screen is still and `ready`.

**Credit (1, 2).** These are proved for each screen that's judged:
- No goal counts unless it was seen, and all the goals that it depends on count.
- A goal that a finished screen shows too soon is *early*. It stays so until a finished screen
  doesn't show it, or shows its `undone` text.
- A goal that appears while it's permitted, and isn't early, is credited. It counts until it or one
  before it is undone. While another goal waits for a save, this is only proved for goals that are
  earned whether or not that save comes.
- `undone` text doesn't undo a goal if its `kept-after` goal was permitted, and is reached there or
  could still be drawn. If that's drawn before the program waits, both count.
- On a finished screen, no goal counts that's seen to be wrong, or that's beside its `undone` text
  while its `kept-after` goal doesn't count. Work that waited for a save which never showed is lost.

So unsaved work only stops counting when a screen shows that it's gone. Quitting doesn't undo it.

**Damage (11, 12).** These are proved for each screen that's judged:
- The record is that of the first form that fits, or else the last record that showed. A screen with
  none of a form's fields never changes it to one of that form's.
- Fields are only read on a finished screen of their own record, and a field's original never
  changes.
- Only a save of its record damages or mends a field. After it, the damaged fields are just those
  that differed from their originals when they were last read, and that no `changes` line allows.
- A save is judged by the next finished screen or key. Until then, and while any damage stands, the
  exercise isn't finished, and isn't recorded as finished.

It's only tested that a field's original and its last reading are what the program had stored, and
that the right damage is taken for the newest.

**Keys (3, 8).** These are proved:
- The program is sent the keys that the learner meant for it while they could see it, once each and
  in order. A key that's still held when the exercise or the program ends is never sent.
- It's sent nothing else but the terminal's replies to its own output.
- While it's taken to be saving, no key goes in for 30 s unless an interrupt does.

Only tests cover the bytes that stand for a key or a reply, all that's done with the keypad's mode,
when the menu is open, when a save is taken to be under way, and how soon a key that's held is sent.

**Leaving (8, 9).** These are proved:
- Once the learner has chosen to leave, no further key is queued.
- The coach then goes just when they choose again, 30 s have passed, the program has ended, or all
  their keys have gone in and the last is taken to be answered.
- A key is only taken to be answered on a finished screen that was judged.

It's only tested that this screen is really the answer, that the right choice is taken, and that a
signal or a lost terminal doesn't wait.

**Waiting (4).** These are proved:
- Time only counts toward a hint between two checks of the program, with no key sent in between.
  Both must find it reading keys. If the kernel can't tell, both must find a `ready` screen whose
  text, highlights or cursor row have changed since the last key.
- At both, the screen is still and not `busy`, the menu is shut and the window is large enough.
- The pace alone may also count time on a screen that isn't yet still. Every check in that time must
  find the program reading keys, with all the rest as above.
- While no time counts and the learner does nothing, no hint comes for a goal or the pace, and one
  at most for each mistake.
- A screen only brings a form's hint with further damage, or if that form is damaged and has had
  none.

It's only tested that the learner's time counts at all, and so that a timed hint or the hint on pace
ever comes. After some keys it doesn't, as "Limits" says. It's also only tested that the pace's
extra time begins at a key's answer, and never at a spinner's frame.

**Hints (5).** These are proved for all but the hint on pace:
- While damage stands, the hint is one of its form's, and a screen brings none about a goal or a
  mistake. Further damage brings the next, and it goes when none stands.
- Otherwise a screen only brings a hint about a mistake that it shows, or that showed while a save
  was awaited. On a finished screen, that's the first mistake that shows and is watched for.
- A hint that's asked for or timed is about the damage, or else that mistake, or else the first goal
  that's due.
- Each is the next in its list, until the last. So none is vaguer than an earlier one, unless that
  was taken back with a half-drawn screen.

**Pace (13, 14).** These are proved:
- Its clock starts at nothing on each try, is never set back, and never runs faster than a real one.
- It only counts time that may count under "Waiting", and never moves while the exercise is finished
  or a key may still be answered. Its hint is given just when that time reaches the pace.
- Finishing without that hint notes no help with `speed`, unless a goal or a form shares the name,
  or help is carried over from before a restart or a quit.
- Counting that time changes no tick, no damage, no other hint and no wait for one, and this hint
  never takes another's place.

It's only tested that a whole exercise goes on to earn the same with a pace as without.

**The next exercise (6, 10).** These are proved:
- A fresh visit marks a skill for practice just if one of that skill's goals, forms or its pace took
  a hint, or one of its goals was due when the learner skipped.
- Otherwise it clears the skill just if all its goals there were reached, saved or not, or the
  exercise was finished and practices it by a form or a pace.
- If the learner restarts or quits, and the same exercise comes next, that visit notes at least as
  much help with each skill. Nothing promises that it does come next after a quit.
- The next exercise is one that's required and unfinished, or has a skill that's still marked. Of
  those, it has the fewest tries and then the greatest need. The plan only runs out if there's none.

Only tests cover a session's first exercise, `report`, and the exact amount of help that a visit
notes, and so that each hint counts once.

**Files (7).** These are proved:
- Each exercise that the learner leaves is added to the record once, or the coach stops with an
  error. What it saves reads back as all the visits that the file had, and then the new one.
- Only two parts of the coach's code write files: one adds to the record, and the other is given a
  temporary folder to make the practice copy in.

It's only tested that making the copy leaves the course's own files alone, that the program runs in
that copy, and that a save survives a kill, a power cut, a failing disk or a second coach. Nothing
limits what the program itself writes.

`stet prove` runs the proofs, and `stet test --scripts` runs the tests. The scripts in test/ run
real programs on real pseudo-terminals.
