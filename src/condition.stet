// The things that a lesson can say about a screen.
import ./screen { Screen, has_phrase, single_spaced }

pub type Test =
  | shows(Text)
  | highlights(Text)
  | cursor_beside(Text)
  | field_is(label: Text, value: Text)
  | field_has(label: Text, phrase: Text)

pub data Clause { test: Test, is_negated: Bool = false }

// This holds if all the clauses of any one alternative do.
pub data Condition { alternatives: List<List<Clause>> = [] }

// `is_finished` is false while the program may still be drawing. What's there can then be believed,
// but what's missing means nothing.
pub data View { screen: Screen, is_finished: Bool }

pub type Answer = yes | no | cannot_tell

pub fn Condition.is_given(self) -> Bool { not @alternatives.is_empty() }

pub fn Condition.holds(self, view: View) -> Bool {
  @alternatives.any(clauses => clauses.all(clause => clause.answer(view) == :yes))
}

// A condition may neither hold nor be refuted, as when the field that it's about is out of sight.
pub fn Condition.is_refuted(self, view: View) -> Bool {
  @alternatives.all(clauses => clauses.any(clause => clause.answer(view) == :no))
}

pub fn Condition.reads_a_field(self) -> Bool {
  @alternatives.any(clauses => clauses.any(clause => clause.test is :field_is(..) | :field_has(..)))
}

fn Clause.answer(self, view: View) -> Answer {
  is_seen = @test.is_seen(view.screen) else return :cannot_tell
  may_be_half_drawn = not is_seen or @test is :field_is(_, "") | :cursor_beside(_)
  if may_be_half_drawn and not view.is_finished { return :cannot_tell }
  if is_seen == @is_negated { :no } else { :yes }
}

// Returns none for a field whose label isn't on the screen.
fn Test.is_seen(self, screen: Screen) -> Bool? {
  match self {
    :shows(phrase) => screen.shows(phrase)
    :highlights(phrase) => screen.has_highlighted(phrase)
    :cursor_beside(phrase) => screen.has_cursor_beside(phrase)
    :field_is(label, value) => (try screen.field(label)) == single_spaced(value)
    :field_has(label, phrase) => has_phrase(try screen.field(label), phrase)
  }
}
