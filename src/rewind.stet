// A screen is believed at once. If it turns out to have been half drawn, its credit and its hints
// are taken back, so that the fuller one can be judged in its place.
import ./attempt { Attempt }
import ./display { Display }
import ./drawing { was_half_drawn }
import ./screen { Screen }

// How things stood before the coach judged a screen that may turn out to have been half drawn.
pub data Checkpoint { attempt: Attempt, screen: Screen }

pub type Rewind {
  pub readonly checkpoint: Checkpoint? = none,
  judged: Screen = Screen { rows: [] },  // The latest screen that was judged.
  scrolled: Size = 0,                    // How far the pane had scrolled by then.
}

pub fn Rewind.new() -> Rewind { Rewind {} }

// Readies the attempt for the display's screen. It goes back to the checkpoint if that screen only
// completes the last one. `is_certain` says that this one can't be half drawn itself.
pub fn Rewind.prepare(edit self, edit attempt: Attempt, display: Display, is_certain: Bool) {
  screen = display.screen
  if screen != @judged {
    scrolled = display.pane.lines_scrolled - @scrolled
    if @checkpoint is some(earlier) and was_half_drawn(earlier.screen, @judged, screen, scrolled) {
      attempt = copy earlier.attempt
    } else {
      @checkpoint = if is_certain { none } else { Checkpoint { attempt, screen: @judged } }
    }

    @judged = screen
  }

  @scrolled = display.pane.lines_scrolled
}

// Nothing that has happened so far will be taken back.
pub fn Rewind.let_stand(edit self) { @checkpoint = none }

// A key puts off the next timed hint, even if the screen is then taken back.
pub fn Rewind.note_key(edit self) {
  if edit @checkpoint is some(checkpoint) { checkpoint.attempt.note_key() }
}

// Whether going back would change this attempt's credit, hints or damage.
pub fn Rewind.would_change(self, attempt: Attempt) -> Bool {
  earlier = @checkpoint else return false
  earlier.attempt.progress.fallback != attempt.progress.fallback
    or earlier.attempt.given != attempt.given
    or earlier.attempt.watch != attempt.watch
}
