// Does damage in the sample course, on its real curses program, and mends some of it.
import ./driver { Coach }
import ./keys { ask, backspace, clear, down, escape, next, restart, save, up }
import ./sample { Sample, after_save, come_back, correct_street, correct_town, move_town }

const first_hint = "Hint: You saved a change that the task didn't ask for."

fn main() {
  damage_is_hinted_at_until_it_is_mended()
  unsaved_changes_are_no_damage()
  damage_to_another_household_stands()
  next_skips_an_exercise_with_damage()
  for by_quitting in [false, true] {
    for damages_again in [false, true] { hints_outlast_leaving(by_quitting, damages_again) }
  }

  for key in [down, escape] { keys_wait_for_a_slow_save(key) }
  a_save_that_never_shows_is_no_damage()
  only_an_exercise_that_changes_the_form_clears_its_skill()
  a_menu_is_no_record(title: "HOUSEHOLD MENU", noun: "Record")
  a_menu_is_no_record(title: "MAIN MENU", noun: "HOUSEHOLD")
  a_stray_underscore_is_damage()
  a_stray_underscore_is_wrong()
  for slot in Slot.all { padding_is_no_part_of_a_value(slot) }
}

fn damage_is_hinted_at_until_it_is_mended() {
  var coach = Sample { patience: 6s }.start("correct-street")
  coach.sees("{correct_street}\t\t\t{clear}9{save}", ["3/3", first_hint])
  coach.sees(ask, ["Hint: Look at Residents in HOUSEHOLD 1042."])
  last_hint = `Hint: In HOUSEHOLD 1042, put Residents back to "4", and save.`
  coach.sees("", [last_hint])
  coach.sees("{clear}4", ["Residents: [4 ", last_hint])
  coach.sees(save, ["Well done!"])
  coach.sees(next, ["move-town  0/4"])
  coach.check_visit(0, :finished, "finding 0, editing 0, saving 0, care 3")
  coach.quit_with("1 of 2 exercises finished; needs practice in care; next is move-town")

  coach = come_back("move-town")
  coach.sees("{move_town}{save}", ["Well done!"])
  coach.quit_with("2 of 2 exercises finished; the course is complete")
}

fn unsaved_changes_are_no_damage() {
  var coach = Sample {}.start("move-town")
  coach.sees("\r2210\r\t\tx{escape}", ["Changes to 2210 discarded"])
  coach.sees("\r3307\rx{backspace}{correct_town}{save}", ["Well done!"])
  coach.quit()
  coach.check_visit(0, :finished, "finding 0, editing 0, saving 0, care 0, speed 0")
}

fn damage_to_another_household_stands() {
  var coach = Sample {}.start("move-town")
  coach.sees("\r2210\r{correct_town}{save}", [first_hint])
  coach.sees(escape, ["MAIN MENU"])
  coach.sees("{move_town}{save}", ["4/4", first_hint])
  coach.sees("{ask}{escape}", ["MAIN MENU", "Hint: Look at City in HOUSEHOLD 2210."])
  coach.sees("\r2210\r\t\t{clear}Xenia{save}", ["Hint: Look at ZIP in HOUSEHOLD 2210."])
  coach.sees("\t{clear}45385{save}", ["Well done!"])
  coach.quit()
  coach.check_visit(0, :finished, "finding 0, editing 0, saving 0, care 2, speed 0")
}

fn next_skips_an_exercise_with_damage() {
  var coach = Sample {}.start("correct-street")
  coach.sees("\r1024\r", ["Hint: Compare the number"])
  coach.sees("\tx{save}", [first_hint])
  coach.sees(escape, ["MAIN MENU"])
  coach.sees("\r1024\r\tyz", ["Birch Lnxyz", first_hint])
  coach.sees(next, ["move-town  0/4"])
  coach.quit_with("0 of 2 exercises finished; needs practice in finding, care; next is move-town")

  coach.check(coach.visits()[0].ending == :skipped, "expected it to be skipped")
}

fn hints_outlast_leaving(by_quitting: Bool, damages_again: Bool) {
  erase_surname = "{correct_street}{up}{clear}{save}"
  var coach = Sample {}.start("correct-street")
  coach.sees(erase_surname, [first_hint])
  if by_quitting {
    coach.quit()
    coach = Coach.teach("sample")
  } else {
    coach.press(restart)
  }

  coach.sees("", ["MAIN MENU", "correct-street  0/3"])
  if damages_again {
    coach.sees(erase_surname, ["Hint: Look at Surname in HOUSEHOLD 1042."])
    coach.quit()
  } else {
    coach.sees("{correct_street}{save}", ["Well done!"])
    coach.quit()
    coach.check_visit(1, :finished, "finding 0, editing 0, saving 0, care 1")
  }
}

// F2 shows the menu, works for 6 s, and then adds this message.
fn beside_a_slow_save(message: Str) -> Coach {
  slowly = after_save([
    `page(screen, "MAIN MENU", "", "")`,
    "screen.refresh()",
    "time.sleep(6)",
    "return '{message}'",
  ])

  Sample { entry_edits: [slowly] }.start("move-town")
}

fn keys_wait_for_a_slow_save(key: Str) {
  var coach = beside_a_slow_save("Record 2210 saved")
  coach.sees("\r2210\r{clear}{save}{key}", [first_hint])
  last_hint = `Hint: In HOUSEHOLD 2210, put Surname back to "Lindqvist", and save.`
  coach.sees("{ask}{ask}", [last_hint])
  coach.quit()
}

fn a_save_that_never_shows_is_no_damage() {
  var coach = beside_a_slow_save("")
  coach.press("\r2210\r{clear}{save}{down}")
  coach.quit_with("0 of 2 exercises finished; next is correct-street")
}

fn only_an_exercise_that_changes_the_form_clears_its_skill() {
  summary = "2 of 2 exercises finished; needs practice in care; next is new-baby"
  var coach = Sample {}.start("correct-street")
  coach.sees("{correct_street}{save}{next}", ["move-town  0/4"])
  coach.sees("{move_town}\tx{save}", [first_hint])
  coach.sees("{backspace}{save}", ["Well done!"])
  coach.quit_with(summary)

  coach = come_back("find-by-name")
  coach.sees("\r2231\r", ["Well done!"])
  coach.quit_with(summary)

  coach = Sample {}.start("find-by-name")
  coach.sees("\r2231\rx{save}", ["1/1", first_hint])
  coach.quit()
}

// F2 returns to a menu with this title, and a message that begins with this noun.
fn a_menu_is_no_record(title: Str, noun: Str) {
  returns_to_menu = after_save(["return '{noun} %s saved.' % form['Number']"])
  variant = Sample {
    entry_edits: [returns_to_menu, ("MAIN MENU", title)],
    course_edits: [("Record 3307 saved", "{noun} 3307 saved")],
  }

  var coach = variant.start("move-town")
  coach.sees("\r2210\rx{escape}", ["Changes to 2210 discarded"])
  coach.sees("{move_town}{save}", ["Well done!"])
  coach.sees("\r3307\rx{save}", [title, "4/4", first_hint])
  coach.sees(ask, ["Hint: Look at Surname in HOUSEHOLD 3307."])
  coach.sees("\r3307\r{backspace}{save}", ["Well done!"])
  coach.quit()
  coach.check_visit(0, :finished, "finding 0, editing 0, saving 0, care 2, speed 0")
}

fn a_stray_underscore_is_damage() {
  var coach = Sample {}.start("correct-street")
  coach.sees("{correct_street}\t\t\t_{save}", ["[4_  ", "3/3", first_hint])
  coach.sees("{backspace}{save}", ["Well done!"])
  coach.quit()
}

fn a_stray_underscore_is_wrong() {
  var coach = Sample {}.start("move-town")
  coach.press("\r3307\r\t\t")
  for city in ["_Piqua", "Piqua_"] {
    coach.sees("{clear}Piqua", ["[Piqua ", "[x] City"])
    coach.sees("{clear}{city}", ["[{city} ", "[ ] City"])
  }

  coach.quit()
}

// Other ways to draw a field, as Python's format strings.
table Slot | format: Str {
  padded   | `[{form[field]:_<{WIDTH}}]`
  margins  | `[ {form[field]:_<{WIDTH}} ]`
  at_right | `[{form[field]:_>{WIDTH}}]`
  bare     | `{form[field]:_<{WIDTH}}`
}

fn padding_is_no_part_of_a_value(slot: Slot) {
  var coach = Sample { entry_edits: [(`[{form[field]:{WIDTH}}]`, slot.format)] }.start("move-town")
  coach.sees("{move_town}{save}", ["_____", "Well done!"])
  coach.quit()
  coach.check_visit(0, :finished, "finding 0, editing 0, saving 0, care 0, speed 0")
}
