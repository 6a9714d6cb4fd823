// Notices saved changes that the task didn't ask for. Like credit, this goes by the screens alone.
import ./condition { View }
import ./lesson { FieldId, Form, Forms, RecordId }
import ./screen { Screen }

pub const hint_count = 3  // For each form.

// Only whether a field differs matters, so typing on in one that already does changes nothing here.
pub data Reading { original: Text, is_changed: Bool = false }

pub type Watch {
  pub readonly forms: Forms,
  pub readonly allowed: List<FieldId>,
  pub readonly damage: List<FieldId> = [],     // The newest is first.
  pub readonly is_save_pending: Bool = false,  // `current` was saved, and that's yet to be judged.
  pub readonly current: RecordId? = none,      // The record that's on the screen, or else was last.
  readings: Map<FieldId, Reading> = Map(),
  shows_saved: List<Bool>,  // For each form, whether its last save's message may still be up.
}
  claim @shows_saved.size == @forms.size
  claim if @current is some(record) { record.form < @forms.size } else { not @is_save_pending }

  // What the task asked for is never damage, and nor is a field whose original wasn't seen.
  claim every field in @damage { @is_watched(field) and @readings.has(field) }
  claim every method {
    identical(@forms, old @forms) and identical(@allowed, old @allowed)
  }

pub fn Watch.new(take forms: Forms, take allowed: List<FieldId>) -> Watch {
  claim result.damage.is_empty() and not result.is_save_pending and result.current is none
  claim identical(result.forms, old forms) and identical(result.allowed, old allowed)

  Watch { shows_saved: List.filled(forms.size, false), forms, allowed }
}

pub fn Watch.observe(edit self, view: View) {
  claim @current == (record_on(@forms, view.screen) else old @current)
  claim every field: FieldId {
    if view.is_finished and record_on(@forms, view.screen) == field.record {
      @has_read(field, view.screen, old self)
    } else {
      @readings.get(field) == (old @readings).get(field)
    }
  }

  // A save leaves just the fields that differ as its record's damage. Nothing else damages or
  // mends.
  claim every field: FieldId {
    is_judged = @has_save(field.record, view, old self)
      and not (@is_save_pending and @current == field.record)
    @damage.has(field) == if is_judged { @differs(field) } else { (old @damage).has(field) }
  }

  // A save only waits to be judged on an unfinished screen.
  claim if @is_save_pending {
    not view.is_finished and @current is some(record) and @has_save(record, view, old self)
  }

  // Its message is only taken to have gone once that's certain.
  claim every at, form in @forms {
    @shows_saved[at]
      == (form.saved.is_true(view)
        or ((old @shows_saved)[at] and not view.is_finished and not form.saved.is_false(view)))
  }

  // The harm: a learner is let off although a save's own screen shows a field to be spoiled.
  claim every field: FieldId {
    if view.is_finished
        and record_on(@forms, view.screen) == field.record
        and @has_save(field.record, view, old self)
        and @is_watched(field)
        and (old @readings).get(field) is some(reading)
        and view.screen.field(@forms[field.record.form].fields[field.field]) is some(value)
        and value != reading.original {
      not @is_clear()
    }
  }

  // The harm: a screen that has no data on it takes a save away from the record that was edited.
  claim if @current != old @current {
    @current is some(record) and shows_a_field(view.screen, @forms[record.form])
  }

  shown = record_on(@forms, view.screen)
  if shown is some(record) {
    @turn_to(record)

    // An unfinished screen may have a value that's cut short, or covered by a notice.
    if view.is_finished { @read_fields(record, view.screen) }
  }

  @notice_save(view)
  @follow_messages(view)

  // A key may both edit and save. That can't be told from a half-drawn field until it's finished.
  is_unclear = shown is some(record) and @has_unread_change(record, view.screen)
  if view.is_finished or not is_unclear { @settle() }
}

// A save that's pending belongs to the last record, so it's judged before another takes its place.
fn Watch.turn_to(edit self, record: RecordId) {
  require record.form < @forms.size

  if @current != record { @settle() }
  @current = record
}

// The current record was saved if its form's message has just come up.
fn Watch.notice_save(edit self, view: View) {
  record = @current else return
  if not @shows_saved[record.form] and @forms[record.form].saved.holds(view) {
    @is_save_pending = true
  }
}

// A message that vanishes while the program redraws hasn't gone.
fn Watch.follow_messages(edit self, view: View) {
  for at, edit is_up in @shows_saved {
    saved = @forms[at].saved
    may_be_up = is_up and not view.is_finished and not saved.is_refuted(view)
    is_up = may_be_up or saved.holds(view)
  }
}

// Judges a pending save, by the fields as they were last read.
pub fn Watch.settle(edit self) {
  claim identical(self, Watch { ..old self, damage: @damage, is_save_pending: false })
  claim every field: FieldId {
    is_saved = old @is_save_pending and @current == field.record
    @damage.has(field) == if is_saved { @differs(field) } else { (old @damage).has(field) }
  }

  // Further damage comes before what stood.
  claim if any field in @damage { not (old @damage).has(field) } {
    not (old @damage).has(@damage[0])
  }

  if not @is_save_pending { return }
  @is_save_pending = false
  record = @current else panic("a save belongs to a record")
  further = @watched(record).filter(field => @is_changed(field) and not @damage.has(field))
  @damage = further + @damage.filter(field => field.record != record or @is_changed(field))
}

// Whether all that the learner has saved is known to be what the task asked for.
pub fn Watch.is_clear(self) -> Bool { @damage.is_empty() and not @is_save_pending }

// Whether a save would damage or mend, or one is still to be judged.
pub fn Watch.is_save_due(self) -> Bool {
  record = @current else return false
  @is_save_pending or @watched(record).any(field => @is_changed(field) or @damage.has(field))
}

// The hints about the newest damage, from the most general to the most specific.
pub fn Watch.hints(self) -> [Text; hint_count]? {
  field = try @damage.first()
  reading = @readings.get(field) else panic("only a field that was read can be damaged")
  record = "{@forms[field.record.form].record} {field.record.key}"
  hints_about(record, @label(field), reading.original)
}

// The most columns that a hint can take. It names a record and a field, and each of those shared a
// row of the screen with its label.
pub fn widest_hint(columns: Size) -> Size {
  [first, _, last] = hints_about(" ", "", "")
  max(first.size, last.size + 2 * columns)
}

fn hints_about(record: Str, label: Str, original: Str) -> [Text; hint_count] {
  [
    "You saved a change that the task didn't ask for.",
    "Look at {label} in {record}.",
    "In {record}, put {label} back to \"{original}\", and save.",
  ]
}

// A menu or a message may have the record's label in it too, but none of the form's fields.
fn record_on(forms: Forms, screen: Screen) -> RecordId? {
  claim every form in 0..(result?.form else forms.size) {
    (screen.field(forms[form].record) else "") == "" or not shows_a_field(screen, forms[form])
  }

  claim if result is some(record) {
    record.form < forms.size
      and record.key != ""
      and screen.field(forms[record.form].record) == record.key
      and shows_a_field(screen, forms[record.form])
  }

  for form, described in forms {
    if screen.field(described.record) is some(key)
        and not key.is_empty()
        and described.fields.any(label => screen.field(label) is not none) {
      return RecordId { form, key }
    }
  }

  none
}

fn Watch.read_fields(edit self, record: RecordId, screen: Screen) {
  require record.form < @forms.size
  claim @current == old @current and @is_save_pending == old @is_save_pending
  claim identical(@damage, old @damage) and identical(@shows_saved, old @shows_saved)
  claim every field: FieldId {
    if field.record == record {
      @has_read(field, screen, old self)
    } else {
      @readings.get(field) == (old @readings).get(field)
    }
  }

  spec was = self
  fields = @watched(record)
  for done, field in fields {
    invariant every other: FieldId {
      if fields[..done].has(other) {
        @has_read(other, screen, was)
      } else {
        @readings.get(other) == was.readings.get(other)
      }
    }

    value = screen.field(@label(field)) else continue
    edit reading = @readings.get_or_insert(field, Reading { original: value })
    reading.is_changed = value != reading.original
  }
}

fn Watch.has_unread_change(self, record: RecordId, screen: Screen) -> Bool {
  @watched(record).any(field => {
    @readings.get(field) is some(reading)
      and screen.field(@label(field)) is some(value)
      and (value != reading.original) != reading.is_changed
  })
}

// The record's fields that the task isn't meant to alter, in their form's order.
fn Watch.watched(self, record: RecordId) -> List<FieldId> {
  claim every field: FieldId {
    result.has(field) == (field.record == record and @is_watched(field))
  }

  fields = List.filled_by(@forms[record.form].fields.size, field => FieldId { record, field })
  prove every field: FieldId {
    if field.record == record and field.field < fields.size { fields[field.field] == field }
  }

  fields.filter(field => not @allowed.has(field))
}

fn Watch.label(self, field: FieldId) -> Str { @forms[field.record.form].fields[field.field] }

fn Watch.is_changed(self, field: FieldId) -> Bool { @readings.get(field)?.is_changed == true }

spec fn shows_a_field(screen: Screen, form: Form) -> Bool {
  any label in form.fields { screen.field(label) is not none }
}

// It's one of its form's fields, and no `changes` line allows it.
pub spec fn Watch.is_watched(self, field: FieldId) -> Bool {
  field.record.form < @forms.size
    and field.field < @forms[field.record.form].fields.size
    and not @allowed.has(field)
}

spec fn Watch.differs(self, field: FieldId) -> Bool {
  @is_watched(field) and @readings.get(field) is some(reading) and reading.is_changed
}

// A field's first value is its original, and one that's out of sight is as it was.
spec fn Watch.has_read(self, field: FieldId, screen: Screen, was: Watch) -> Bool {
  before = was.readings.get(field)
  if not @is_watched(field) { return @readings.get(field) == before }
  value = screen.field(@forms[field.record.form].fields[field.field])
    else return @readings.get(field) == before
  @readings.get(field) is some(reading)
    and reading.original == (before?.original else value)
    and reading.is_changed == (value != reading.original)
}

// The record had a save pending, or it's the latest one and its form's `saved` has become true.
spec fn Watch.has_save(self, record: RecordId, view: View, was: Watch) -> Bool {
  (was.is_save_pending and was.current == record)
    or (@current == record
      and record.form < min(@forms.size, was.shows_saved.size)
      and @forms[record.form].saved.is_true(view)
      and not was.shows_saved[record.form])
}

pub spec fn Watch.after(self, view: View) -> Watch {
  var next = copy self
  next.observe(view)
  next
}
