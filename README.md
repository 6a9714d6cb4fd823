# Coach

Teaches clerks inside a practice copy of their real, keyboard-driven entry program. The coach runs
the program on a pseudo-terminal, shows a task beneath it, ticks off goals as they appear on the
screen, gives hints for the mistake that was made, and picks the next exercise from the skills that
needed help. It runs on Linux.

```text
  CENSUS ENTRY - HOUSEHOLD 1024
  ...
 PRACTICE  correct-street  0/3
Household 1042 is listed at 24 Elm St, but lives at 42 Elm St. Correct the
record.
[ ] Open 1042   [ ] Correct the street   [ ] Save
Hint: Compare the number at the top of the form with the one in the task.
```

## Running it
`stet build` writes tmp/main. The sample course needs python3, for its stand-in entry program.

    tmp/main check sample                # list the exercises, or say which line is wrong
    tmp/main teach sample tmp/ann.json   # teach Ann, and keep her record in that file
    tmp/main teach sample tmp/ann.json --exercise move-town
    tmp/main report sample tmp/*.json    # one line for each learner

Every key goes to the program, except Ctrl-G, which opens the coach's menu: **H**int, **N**ext
exercise, **R**estart or **Q**uit. Pressing it twice sends it to the program.

## Writing a course
A course is a folder with `course.txt` and `practice/`. Each exercise starts the program in a fresh
temporary copy of `practice/`. The program runs with the learner's rights and isn't sandboxed, so
trust a course as you would a script, and don't point it at real data.

```text
program python3 entry.py 1.5
size 80x16

exercise correct-street
  task Household 1042 has moved to 42 Elm St.
  goal street
    title Correct the street
    skill editing
    on shows "HOUSEHOLD 1042"
    when field "Street" is "42 Elm St"
    hint Open the household, and replace its street.
    hint Tab to Street, press Ctrl-U, and type 42 Elm St.
    mistake wrong field
      when field "City" has "Elm"
      hint That went into the City field.
  goal save
    title Save
    skill saving
    after street
    when shows "Record 1042 saved"
    hint Press F2.
```

| Under | Line | Meaning |
|-|-|-|
| the top | `program COMMAND` | What to run. Words are quoted as in a shell, but there is no shell. |
| | `size 80x24` | The program's screen. The panel needs some rows more, as `check` shows. |
| | `patience 30s` | How long a learner may hesitate before a hint. |
| | `coach-key ctrl+g` | The key for the menu, such as `f12`. |
| | `busy CONDITION`, `ready CONDITION` | See "Whose turn it is". |
| `exercise NAME` | `task TEXT` | What the learner is asked to do. Several lines are joined. |
| | `extra` | It's only set if one of its skills needed help. |
| `goal NAME` | `title`, `skill` | Its words in the checklist, and the skill that it uses. |
| | `when CONDITION` | It's reached when this appears. It stays reached on other screens. |
| | `after NAME...` | Goals above it that have to count first. |
| | `on CONDITION` | Its screen. `when` is only tried there, and being false there undoes the goal. A goal that reads a field needs this. |
| | `undone CONDITION` | This undoes it too, such as a message that changes were discarded. |
| | `kept-after NAME` | `undone` doesn't apply while that goal counts, such as the save. |
| | `hint TEXT` | One or more, from general to specific. |
| `mistake` | `when`, `hint` | As for a goal. Any words after `mistake` are a note for the author. |
| | `until NAME` | It's watched for until that goal counts. The default is its own goal. |

A save may end on the same screen as leaving does, such as the menu. Make that screen the goal's
`undone`, and the save its `kept-after`. The goal stays if the save was permitted just before, and
is reached on that screen, or on another that's drawn before the program next waits for a key.

A condition is one or more of these tests, joined by `and`, each with an optional `not` before it.
Repeating the line gives an alternative. Text is matched by whole words within one row, and capitals
matter. A line that starts with `#` is a comment.

| Test | True if |
|-|-|
| `shows "TEXT"` | the text is on the screen |
| `highlights "TEXT"` | it's there in reverse video |
| `cursor beside "TEXT"` | it's in the cursor's row |
| `field "LABEL" is "VALUE"`, `field "LABEL" has "TEXT"` | the value after the label's first appearance is that, or has that in it. A value is in `[ ]`, or ends at two spaces or a border. While the label is out of sight, the test is neither true nor false. |

## Whose turn it is
The coach asks the kernel, through /proc, what each thread of the program and its children is
blocked on. It's the learner's turn when one is waiting on the terminal alone and the rest are only
waiting for each other. Only that time counts toward a hint, and only then does something missing
from the screen mean anything, so a slow redraw undoes no goal. Two cases need a line in the course:

- **`busy`** describes a screen on which the program is working although it still listens for keys,
  such as "Please wait. Esc cancels".
- **`ready`** describes the screens that await a key, for a program that the kernel can't vouch for:
  one that waits on a socket and the terminal together (ssh, or an event loop), sleeps between
  checks for keys, is setuid, or isn't x86-64. Without it, such a program gets no timed hints, and
  is taken to be waiting for a key whenever its screen has been still for 0.3 s.

## What's proved, and what's only tested
Proved:
- No goal counts unless all the goals that it depends on do.
- Given what one screen was found to say about each goal, a goal that newly appears while permitted
  is credited, and counts until it or one before it is undone. Its `undone` text doesn't undo it if
  its `kept-after` goal was permitted before that screen, and counts after it.
- On a screen that's taken to be finished, no goal counts that was found to be wrong there, or whose
  `undone` text was found there while its `kept-after` goal doesn't count.
- The coach only counts time toward a hint when the program was found to be reading keys on a screen
  that isn't `busy`, or found to be in doubt on a `ready` one.
- The queue of keys gives out just the keys that were put in, in their order.
- A hint that's asked for while a mistake is noted is about that mistake. Each hint is the next in
  its list, until the last.
- Given each exercise's tries and need, the next is one that's unfinished or needed, with the fewest
  tries and then the greatest need. The course only ends when there's none.

Only tested: reading courses, screens and /proc, carrying credit from one screen to the next, as for
a save that's drawn after its `undone` text, that typing ahead earns the same credit, noticing
mistakes, working out tries and need, saving records, drawing, and the event loop, including that
nothing but those keys and a terminal's replies reaches the program. The scripts in test/ run real
programs on real pseudo-terminals.
