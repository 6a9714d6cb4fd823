// Tells a screen that was caught half drawn from one that the program meant to show. That can only
// be done afterward: "Household 7" looks whole until the next byte makes it "Household 71".
import ./screen { Screen }

// Whether `seen` was only a stage in drawing `next` over `earlier`. `scrolled` is the number of
// rows that went off the top between `seen` and `next`.
pub fn was_half_drawn(earlier: Screen, seen: Screen, next: Screen, scrolled: Int = 0) -> Bool {
  lost = seen.highlights.filter(part => not next.highlights.any(whole => whole.contains(part)))
  was_added_to = scrolled == 0
    and lost.is_empty()
    and every at in 0..seen.rows.size { is_part_of(seen.rows[at], row_of(next, at)) }
  was_added_to
    or (lost.all(part => earlier.highlights.has(part)) and was_cut(earlier, seen, next, scrolled))
}

// The drawing stopped inside a row, and hadn't come to those below it. A stop between two rows
// won't do, since it may be a message that's shown above the old screen on purpose.
fn was_cut(earlier: Screen, seen: Screen, next: Screen, scrolled: Int) -> Bool {
  var has_stopped = false
  for at, row in seen.rows {
    (was, becomes) = (row_of(earlier, at), row_of(next, at - scrolled))
    if at < scrolled {
      if not earlier.rows.has(row) { return false }
    } else if has_stopped {
      if row != was and not is_part_of(row, becomes) { return false }
    } else if row != becomes {
      if row == was or row.is_blank() { return false }
      if not is_part_of(row, becomes) and not is_spliced(row, becomes, was) { return false }
      has_stopped = true
    }
  }

  has_stopped
}

// There's nothing in a row that's off the screen.
fn row_of(screen: Screen, at: Int) -> Str { screen.rows.get(at) else "" }

// All that's written in `part` is in the same place in `whole`.
fn is_part_of(part: Str, whole: Str) -> Bool {
  if whole.starts_with(part) { return true }
  (cells, final) = (part.char_list(), whole.char_list())
  every at in 0..cells.size { cells[at] == ' ' or final.get(at) == cells[at] }
}

// The row begins as `start` does, and the rest is what `end` has in those places.
fn is_spliced(row: Str, start: Str, end: Str) -> Bool {
  (cells, first, last) = (row.char_list(), start.char_list(), end.char_list())
  var joint = 0
  while joint < cells.size and cells[joint] == (first.get(joint) else ' ') { joint += 1 }
  cells.size == last.size and cells[joint..] == last[joint..]
}
