// The things that a lesson can say about a screen.
import ./screen { Screen, has_phrase, single_spaced }

pub type Test =
  | shows(Text)
  | highlights(Text)
  | cursor_beside(Text)
  | field_is(label: Text, value: Text)
  | field_has(label: Text, phrase: Text)

pub data Clause { test: Test, is_negated: Bool = false }

// This holds if all the clauses of any one alternative do.
pub data Condition { alternatives: List<List<Clause>> = [] }

// `is_finished` is false while the program may still be drawing. What's there can then be believed,
// but what's missing means nothing.
pub data View { screen: Screen, is_finished: Bool }

pub type Answer = yes | no | cannot_tell

pub fn Condition.is_given(self) -> Bool { not @alternatives.is_empty() }

pub fn Condition.holds(self, view: View) -> Bool {
  claim result == @is_true(view)

  @alternatives.any(clauses => clauses.all(clause => clause.answer(view) == :yes))
}

// A condition may neither hold nor be refuted, as when the field that it's about is out of sight.
pub fn Condition.is_refuted(self, view: View) -> Bool {
  claim result == @is_false(view)

  @alternatives.all(clauses => clauses.any(clause => clause.answer(view) == :no))
}

pub fn Condition.reads_a_field(self) -> Bool {
  @alternatives.any(clauses => clauses.any(clause => clause.test is :field_is(..) | :field_has(..)))
}

fn Clause.answer(self, view: View) -> Answer {
  claim (result == :yes) == @is_true(view)
  claim (result == :no) == @is_false(view)

  is_seen = @test.is_seen(view.screen) else return :cannot_tell
  may_be_half_drawn = not is_seen or @test is :field_is(_, "") | :cursor_beside(_)
  if may_be_half_drawn and not view.is_finished { return :cannot_tell }
  if is_seen == @is_negated { :no } else { :yes }
}

// Returns none for a field whose label isn't on the screen.
fn Test.is_seen(self, screen: Screen) -> Bool? {
  match self {
    :shows(phrase) => screen.shows(phrase)
    :highlights(phrase) => screen.has_highlighted(phrase)
    :cursor_beside(phrase) => screen.has_cursor_beside(phrase)
    :field_is(label, value) => (try screen.field(label)) == single_spaced(value)
    :field_has(label, phrase) => has_phrase(try screen.field(label), phrase)
  }
}

// What README.md says that a condition means.
pub spec fn Condition.is_true(self, view: View) -> Bool {
  any clauses in @alternatives {
    every clause in clauses { clause.is_true(view) }
  }
}

pub spec fn Condition.is_false(self, view: View) -> Bool {
  every clauses in @alternatives {
    any clause in clauses { clause.is_false(view) }
  }
}

// Whether the screen has all that one alternative asks for, with no help from a `not`.
pub spec fn Condition.is_all_on(self, screen: Screen) -> Bool {
  any clauses in @alternatives {
    every clause in clauses { not clause.is_negated and clause.test.is_on(screen) }
  }
}

// Whether the screen has something that the condition puts `not` before.
pub spec fn Condition.forbids_part_of(self, screen: Screen) -> Bool {
  any clauses in @alternatives {
    any clause in clauses { clause.is_negated and clause.test.is_on(screen) }
  }
}

spec fn Clause.is_true(self, view: View) -> Bool {
  if @is_negated { @test.is_missing(view) } else { @test.is_present(view) }
}

spec fn Clause.is_false(self, view: View) -> Bool {
  if @is_negated { @test.is_present(view) } else { @test.is_missing(view) }
}

// Until the drawing is finished, a blank field may be filled, and the cursor may move.
spec fn Test.is_present(self, view: View) -> Bool {
  @is_on(view.screen) and (view.is_finished or self is not :field_is(_, "") | :cursor_beside(_))
}

spec fn Test.is_missing(self, view: View) -> Bool {
  view.is_finished and not @is_on(view.screen) and match self {
    :field_is(label, _) | :field_has(label, _) => view.screen.field(label) is not none
    else => true
  }
}

spec fn Test.is_on(self, screen: Screen) -> Bool {
  match self {
    :shows(phrase) => screen.shows(phrase)
    :highlights(phrase) => screen.has_highlighted(phrase)
    :cursor_beside(phrase) => screen.has_cursor_beside(phrase)
    :field_is(label, value) => screen.field(label) is some(text) and text == single_spaced(value)
    :field_has(label, phrase) => screen.field(label) is some(text) and has_phrase(text, phrase)
  }
}
