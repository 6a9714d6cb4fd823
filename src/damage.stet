// Notices saved changes that the task didn't ask for. Like credit, this goes by the screens alone.
import ./condition { View }
import ./lesson { FieldId, Form, RecordId }
import ./screen { Screen }

pub const hint_count = 3  // For each form.

// Only whether a field differs matters, so typing on in one that already does changes nothing here.
pub data Reading { original: Text, is_changed: Bool = false }

pub type Watch {
  pub readonly forms: List<Form>,
  pub readonly allowed: List<FieldId>,
  pub readonly damage: List<FieldId> = [],     // The newest is first.
  pub readonly is_save_pending: Bool = false,  // `current` was saved, and that's yet to be judged.
  current: RecordId? = none,                   // The record that's on the screen, or else was last.
  readings: Map<FieldId, Reading> = Map(),
  shows_saved: List<Bool>,  // For each form, whether its last save's message may still be up.
}

pub fn Watch.new(take forms: List<Form>, take allowed: List<FieldId>) -> Watch {
  Watch { shows_saved: List.filled(forms.size, false), forms, allowed }
}

pub fn Watch.observe(edit self, view: View) {
  shown = record_on(@forms, view.screen)
  if shown is some(record) {
    if @current != record { @settle() }
    @current = record

    // An unfinished screen may have a value that's cut short, or covered by a notice.
    if view.is_finished { @read_fields(record, view.screen) }
  }

  if @current is some(record)
      and not @shows_saved[record.form]
      and @forms[record.form].saved.holds(view) {
    @is_save_pending = true
  }

  // A message that vanishes while the program redraws hasn't gone.
  for at, form in @forms {
    may_be_up = @shows_saved[at] and not view.is_finished and not form.saved.is_refuted(view)
    @shows_saved[at] = may_be_up or form.saved.holds(view)
  }

  // A key may both edit and save. That can't be told from a half-drawn field until it's finished.
  is_unclear = shown is some(record) and @has_unread_change(record, view.screen)
  if view.is_finished or not is_unclear { @settle() }
}

// Judges a pending save, by the fields as they were last read.
pub fn Watch.settle(edit self) {
  if not @is_save_pending { return }
  @is_save_pending = false
  record = @current else panic("a save belongs to a record")
  further = @watched(record).filter(field => @is_changed(field) and not @damage.has(field))
  @damage = further + @damage.filter(field => field.record != record or @is_changed(field))
}

// Whether all that the learner has saved is known to be what the task asked for.
pub fn Watch.is_clear(self) -> Bool { @damage.is_empty() and not @is_save_pending }

// Whether a save would damage or mend, or one is still to be judged.
pub fn Watch.is_save_due(self) -> Bool {
  record = @current else return false
  @is_save_pending or @watched(record).any(field => @is_changed(field) or @damage.has(field))
}

// The hints about the newest damage, from the most general to the most specific.
pub fn Watch.hints(self) -> [Text; hint_count]? {
  field = try @damage.first()
  reading = @readings.get(field) else panic("only a field that was read can be damaged")
  record = "{@forms[field.record.form].record} {field.record.key}"
  hints_about(record, @label(field), reading.original)
}

// The most columns that a hint can take. It names a record and a field, and each of those shared a
// row of the screen with its label.
pub fn widest_hint(columns: Size) -> Size {
  [first, _, last] = hints_about(" ", "", "")
  max(first.size, last.size + 2 * columns)
}

fn hints_about(record: Str, label: Str, original: Str) -> [Text; hint_count] {
  [
    "You saved a change that the task didn't ask for.",
    "Look at {label} in {record}.",
    "In {record}, put {label} back to \"{original}\", and save.",
  ]
}

fn record_on(forms: [Form], screen: Screen) -> RecordId? {
  for form, described in forms {
    if screen.field(described.record) is some(key) and not key.is_empty() {
      return RecordId { form, key }
    }
  }

  none
}

fn Watch.read_fields(edit self, record: RecordId, screen: Screen) {
  for field in @watched(record) {
    value = screen.field(@label(field)) else continue
    edit reading = @readings.get_or_insert(field, Reading { original: value })
    reading.is_changed = value != reading.original
  }
}

fn Watch.has_unread_change(self, record: RecordId, screen: Screen) -> Bool {
  @watched(record).any(field => {
    @readings.get(field) is some(reading)
      and screen.field(@label(field)) is some(value)
      and (value != reading.original) != reading.is_changed
  })
}

// The record's fields that the task isn't meant to alter, in their form's order.
fn Watch.watched(self, record: RecordId) -> List<FieldId> {
  fields = List.filled_by(@forms[record.form].fields.size, field => FieldId { record, field })
  fields.filter(field => not @allowed.has(field))
}

fn Watch.label(self, field: FieldId) -> Str { @forms[field.record.form].fields[field.field] }

fn Watch.is_changed(self, field: FieldId) -> Bool { @readings.get(field)?.is_changed == true }
