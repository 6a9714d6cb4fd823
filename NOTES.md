# Notes

## Open questions about the spec
- **What undoes a goal?** The coach sees only the screen, and leaving a screen undoes nothing. So a
  goal stops counting when a screen shows it to be wrong, or shows what the lesson calls `undone`.
  The goals that came after it stop counting too, and have to be done again.
- **How far does "practice copy" go?** Each exercise gets a fresh copy of the course's practice
  files. The program isn't sandboxed, so the course must not point it at real data.
- **Is answering the program's terminal queries "typing"?** Taken as no. A program that asks where
  the cursor is gets the answer that a terminal would give.

## Rules that must always hold
1. If I reach the goals in a permitted order, by any route, I get the credit.
2. I get no credit for a goal before the goals that it depends on, or for one that I've undone.
3. The coach never types for me. The program gets my keys, in my order, and no others.
4. Time that I spend waiting for the program never brings a hint.
5. A hint is about the mistake that I made, and the next hint about it is never vaguer.
6. My later exercises practice the skills that I needed help with.
7. Practice never changes the course's own files, and my record never loses an exercise.
