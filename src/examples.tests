// A small exercise and its screens, which several modules' tests share.
import ./attempt { Attempt, Topic }
import ./condition { View }
import ./course_file/reader
import ./lesson { Course, Exercise }
import ./screen { Screen }

pub const course_text = """
  program entry
  size 40x4
  patience 10s
  busy shows "Please wait"
  exercise move
    task Move household 7 to Elm St, Ayr.
    goal open
      title Open it
      skill finding
      when shows "Household 7"
      hint Find it.
      hint Type 7.
      mistake
        until save
        when shows "Household 8"
        hint Wrong household.
        hint That's 8, not 7.
    goal street
      title Street
      skill editing
      after open
      on shows "Household 7"
      when field "Street" is "Elm St"
      undone shows "Discarded"
      kept-after save
      hint Look at the street.
      hint Type Elm St.
      mistake
        when field "City" is "Elm St"
        hint Wrong field.
      mistake
        when shows "Saved"
        hint Saved too soon.
    goal city
      title City
      skill editing
      after open
      on shows "Household 7"
      when field "City" is "Ayr"
      hint Type Ayr.
    goal save
      title Save
      skill saving
      after street city
      when shows "Saved"
      hint Press F2.
  """

pub fn parsed(text: Str) -> Course {
  reader.parse(text) catch e { panic("{e.line}: {e.message}") }
}

pub fn course() -> Course { parsed(course_text) }

pub fn exercise() -> Exercise { course().exercises[0] }

pub fn paced(take lesson: Exercise = exercise()) -> Exercise { Exercise { ..lesson, pace: 6s } }

pub fn form(street: Str, city: Str, message: Str = "") -> Text {
  "Household 7\nStreet: [{street}]\nCity: [{city}]\n{message}"
}

pub fn view(text: Str, is_finished: Bool = true) -> View {
  View { screen: Screen { rows: text.lines().map(row => "{row}") }, is_finished }
}

// This is for a program where F2 and Esc both return to the menu, and only F2 says "saved".
pub const town_text = """
  program entry
  size 40x4
  exercise town
    task Household 3307 is in Piqua, 45356.
    goal city
      title City
      skill editing
      on shows "HOUSEHOLD 3307"
      when field "City" is "Piqua"
      undone shows "MAIN MENU"
      kept-after save
      hint Type Piqua.
    goal zip
      title ZIP
      skill editing
      on shows "HOUSEHOLD 3307"
      when field "ZIP" is "45356"
      undone shows "MAIN MENU"
      kept-after save
      hint Type 45356.
    goal save
      title Save
      skill saving
      after city zip
      when shows "Record 3307 saved"
      hint Press F2.
  """

pub const menu = "MAIN MENU"
pub const menu_saved = "MAIN MENU\nRecord 3307 saved"

pub fn town_exercise() -> Exercise { parsed(town_text).exercises[0] }

pub fn town_form(city: Str = "Piqua", zip: Str = "45356") -> Text {
  "HOUSEHOLD 3307\nCity: [{city}]\nZIP: [{zip}]"
}

// This has two forms. The task allows a change to the street of household 7, and the age of Ann.
pub const care_text = """
  program entry
  size 40x4
  patience 10s
  form household
    record "Household"
    fields "Street" "City"
    saved shows "Saved"
    skill care
  form person
    record "Person"
    fields "Age"
    saved shows "Stored"
    skill tact
  exercise move
    task Move household 7 to Elm St.
    changes household "7" "Street"
    changes person "Ann" "Age"
    goal street
      title Street
      skill editing
      on shows "Household 7"
      when field "Street" is "Elm St"
      hint Type Elm St.
      mistake
        until save
        when shows "Household 8"
        hint Wrong household.
        hint That's 8, not 7.
    goal save
      title Save
      skill saving
      after street
      when shows "Saved"
      hint Press F2.
  """

pub fn care_exercise() -> Exercise { parsed(care_text).exercises[0] }

pub fn household(number: Int, street: Str, city: Str, message: Str = "") -> Text {
  form(street, city, message).replace("Household 7", "Household {number}")
}

// The street is corrected, but the city is rubbed out and saved along with it.
pub const city_erased: List<Text> = [form("Oak St", "Ayr"), form("Elm St", "", "Saved")]

// Each screen is the answer to a key.
pub fn see(edit attempt: Attempt, screens: [Text]) {
  for text in screens {
    attempt.note_key_sent()
    attempt.observe(view(text))
  }
}

// An attempt that has seen these screens, by default at the exercise that has forms.
pub fn careless(
  screens: [Text],
  take lesson: Exercise = care_exercise(),
  earlier: [Topic] = [],
) -> Attempt {
  var attempt = Attempt.new(lesson, 10s, earlier)
  see(edit attempt, screens)
  attempt
}
