# A short course on the stand-in entry program in practice/.
program python3 entry.py 1.5
size 80x16
patience 15s

form household
  record "HOUSEHOLD"
  fields "Surname" "Street" "City" "ZIP" "Residents"
  saved shows "saved"
  skill care

exercise correct-street
  task Household 1042 is listed at 24 Elm St, but lives at 42 Elm St. Correct the record.
  changes household "1042" "Street"

  goal open
    title Open 1042
    skill finding
    when shows "HOUSEHOLD 1042"
    hint Start by finding the household. You know its number.
    hint Choose "Find by number" on the main menu.
    hint From the main menu, press Enter, type 1042 and press Enter again.

    mistake swapped digits
      until save
      when shows "HOUSEHOLD 1024"
      hint Compare the number at the top of the form with the one in the task.
      hint This is 1024: two digits are swapped. Press Esc, and find 1042.

    mistake unknown number
      when shows "E02"
      hint No household has the number that you typed. Check it against the task.
      hint Choose "Find by number" again, and type just the four digits 1042.

  goal street
    title Correct the street
    skill editing
    after open
    on shows "HOUSEHOLD 1042"
    when field "Street" is "42 Elm St" and field "Surname" is "Alvarez" and field "City" is "Dayton"
    when field "Street" is "42 Elm Street" and field "Surname" is "Alvarez" and field "City" is "Dayton"
    undone shows "Changes to 1042 discarded"
    kept-after save
    hint Move to the field that's wrong, and replace what's in it.
    hint Press Tab until the cursor is in Street. Press Ctrl-U, and type 42 Elm St.

    mistake wrong field
      when shows "HOUSEHOLD 1042" and field "Surname" has "Elm"
      when shows "HOUSEHOLD 1042" and field "City" has "Elm"
      hint The street has gone into another field. Look at where the cursor is.
      hint Put it back with Ctrl-U: Surname is Alvarez and City is Dayton. Then Tab to Street.

    mistake added to the old street
      when field "Street" has "24 Elm St42"
      when field "Street" has "24 Elm St 42"
      hint Typing adds to a field. The old street is still there.
      hint Press Ctrl-U to clear the field, and then type 42 Elm St.

    mistake left without saving
      when shows "Changes to 1042 discarded"
      hint Esc leaves a form without saving it, so your change is gone.
      hint Open 1042 and correct the street again. This time, press F2 before Esc.

    mistake saved too soon
      when shows "Record 1042 saved"
      hint You saved the record, but it isn't right yet.

  goal save
    title Save
    skill saving
    after street
    when shows "Record 1042 saved"
    hint A change isn't kept until you save it.
    hint Press F2.

exercise move-town
  task Household 3307 has been listed in the wrong town. It's in Piqua, ZIP 45356.
  task Correct both fields, in either order.
  changes household "3307" "City" "ZIP"
  pace 60s

  goal open
    title Open 3307
    skill finding
    when shows "HOUSEHOLD 3307"
    hint Start by finding the household.
    hint From the main menu, press Enter, type 3307 and press Enter again.

  goal city
    title City
    skill editing
    after open
    on shows "HOUSEHOLD 3307"
    when field "City" is "Piqua"
    undone shows "Changes to 3307 discarded"
    kept-after save
    hint Replace what's in the City field.
    hint Tab to City, press Ctrl-U, and type Piqua.

    mistake capitals
      when field "City" is "piqua"
      when field "City" is "PIQUA"
      hint Write the name as the task does, with one capital letter.

  goal zip
    title ZIP
    skill editing
    after open
    on shows "HOUSEHOLD 3307"
    when field "ZIP" is "45356"
    undone shows "Changes to 3307 discarded"
    kept-after save
    hint A new town has a new ZIP code.
    hint Tab to ZIP, press Ctrl-U, and type 45356.

    mistake not five digits
      when shows "E17"
      hint A ZIP code is exactly five digits.
      hint Tab to ZIP, press Ctrl-U, and type 45356.

  goal save
    title Save
    skill saving
    after city zip
    when shows "Record 3307 saved"
    hint A change isn't kept until you save it.
    hint Press F2.

exercise find-by-name
  extra
  task A caller named Lindquist, of Mill St, has lost their household number. Open their record.

  goal open
    title Open the Lindquist household
    skill finding
    when shows "HOUSEHOLD 2231"
    hint There's more than one way to find a household.
    hint Choose "Find by surname", type Lind, and pick the one on Mill St.

    mistake similar name
      when shows "HOUSEHOLD 2210"
      hint Look closely at the spelling of this surname, and at the street.
      hint This is Lindqvist, with a v. Press Esc, and search again.

exercise new-baby
  extra
  task Household 1024 has a new baby, so it now has 3 residents. Update the record.
  changes household "1024" "Residents"
  pace 60s

  goal residents
    title Correct the residents
    skill editing
    on shows "HOUSEHOLD 1024"
    when field "Residents" is "3"
    undone shows "Changes to 1024 discarded"
    kept-after save
    hint Open household 1024, and replace the number of residents.
    hint In household 1024, Tab to Residents, press Ctrl-U, and type 3.

    mistake added to the old number
      when field "Residents" is "23"
      hint Typing adds to a field. Press Ctrl-U to clear it first.

  goal save
    title Save
    skill saving
    after residents
    when shows "Record 1024 saved"
    hint A change isn't kept until you save it.
    hint Press F2.
