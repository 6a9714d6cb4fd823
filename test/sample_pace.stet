// Falls behind the pace in the sample course, on its real curses program, and keeps up with it.
import tasks
import /src/record { Ending }
import ./driver { Coach }
import ./keys { clear, coach_key, escape, next, restart, save, up }
import ./sample { Sample, come_back, correct_street, correct_town, move_town }

const paced = Sample { pace: 6s }
const invitation = "Press ctrl+g for a hint, or to skip, restart or quit."
const behind = "Hint: You're behind the pace for this task. Press ctrl+g for help."
const go_on = "Press ctrl+g, then N, to go on."

// The cases are mostly waiting, so they run side by side, each in a folder of its own.
fn main() {
  _ = tasks.map(Case.all, case => match case {
    :keeps_up => keeping_up_clears_speed(case.name)
    :skips => only_a_pace_clears_speed(case.name)
    :presses_keys => keys_do_not_put_the_hint_off(case.name, gap: 1s)
    :hunts => keys_do_not_put_the_hint_off(case.name, gap: 250ms)
    :hunts_quickly => keys_do_not_put_the_hint_off(case.name, gap: 100ms)
    :hunts_in_a_search => keys_do_not_make_a_search_count(case.name)
    :errs => other_hints_show_beside_it(case.name)
    :restarts | :restarts_slowly | :quits => the_hint_outlasts_leaving(case)
  })
}

type Case =
  | keeps_up
  | skips
  | presses_keys
  | hunts
  | hunts_quickly
  | hunts_in_a_search
  | errs
  | restarts
  | restarts_slowly
  | quits

fn sees(edit coach: Coach, keys: Str, expected: Str, last_row: Str) {
  coach.press(keys)
  coach.wait_for(expected)
  coach.wait_for(last_row)
  ends_in(coach, last_row)
}

fn ends_in(coach: Coach, last_row: Str) {
  coach.check(coach.text().trim_end().ends_with(last_row), "expected the last row to be {last_row}")
}

fn check_visit(coach: Coach, at: Int, ending: Ending, expected: Str) {
  visit = coach.visits()[at]
  help = visit.skills.map(used => "{used.skill} {used.help}").join(", ")
  coach.check(
    visit.ending == ending and help == expected,
    "expected it to be {ending} with {expected}, and not {visit.ending} with {help}",
  )
}

const only_slow = "finding 0, editing 0, saving 0, care 0, speed 1"

// Leaves the learner at the start of new-baby.
fn finish_late(folder: Str) -> Coach {
  var coach = paced.start("move-town", folder)
  coach.idle(4s)
  ends_in(coach, invitation)
  coach.idle(4s)
  ends_in(coach, behind)
  coach.check(coach.text().count("Hint:") == 1, "expected no other hint")
  sees(edit coach, "{move_town}{save}", "Well done!", go_on)
  sees(edit coach, next, "new-baby  0/2", invitation)
  check_visit(coach, 0, :finished, only_slow)
  coach.quit()
  coach.wait_for("1 of 2 exercises finished; needs practice in speed; next is new-baby")

  coach = come_back(folder: folder)
  sees(edit coach, "", "MAIN MENU", invitation)
  coach
}

fn keeping_up_clears_speed(folder: Str) {
  var coach = finish_late(folder)
  sees(edit coach, "\r1024\r{up}{clear}3{save}", "Well done!", go_on)
  coach.idle(10s)
  ends_in(coach, go_on)
  sees(edit coach, next, "correct-street  0/3", invitation)
  coach.quit()
  coach.wait_for("1 of 2 exercises finished; next is correct-street")
}

fn only_a_pace_clears_speed(folder: Str) {
  var coach = finish_late(folder)
  sees(edit coach, next, "correct-street  0/3", invitation)
  check_visit(coach, 2, :skipped, "editing 1")
  coach.idle(8s)
  coach.check(not coach.text().contains("Hint:"), "expected no hint")
  sees(edit coach, "{correct_street}{save}", "Well done!", go_on)
  coach.quit()
  coach.wait_for("2 of 2 exercises finished; needs practice in speed; next is move-town")
}

// The learner's time can't start before the coach does, and has started once the menu shows.
fn keys_do_not_put_the_hint_off(folder: Str, gap: Duration) {
  launched_at = Clock.monotonic()
  var coach = paced.start("move-town", folder), tabs = 0
  deadline = Clock.monotonic() + 9s
  sees(edit coach, "\r3307\r", "HOUSEHOLD 3307", invitation)
  while not coach.text().contains(behind) {
    coach.check(Clock.monotonic() < deadline, "expected the hint within 9 s, at a key every {gap}")
    coach.press("\t")
    tabs += 1
    coach.idle(gap)
  }

  coach.check(Clock.monotonic() - launched_at >= 6s, "the hint came within the pace")
  sees(edit coach, "{up.repeat(tabs % 5)}{correct_town}{save}", "Well done!", go_on)
  coach.quit()
  check_visit(coach, 0, :finished, only_slow)
}

fn keys_do_not_make_a_search_count(folder: Str) {
  var coach = Sample { ..paced, search: 12s }.start("move-town", folder)
  coach.press("\r3307\r")
  for _ in 0..50 {
    coach.press("\t")
    coach.idle(240ms)
  }

  sees(edit coach, "{correct_town}{save}", "Well done!", go_on)
  coach.quit()
  check_visit(coach, 0, :finished, "finding 0, editing 0, saving 0, care 0, speed 0")
}

fn other_hints_show_beside_it(folder: Str) {
  var coach = paced.start("move-town", folder)
  sees(edit coach, "\r3307\r\t\t{clear}piqua", "Hint: Write the name", invitation)
  sees(edit coach, "", "Hint: Write the name", behind)
  coach.check(coach.text().contains("Hint: Write the name"), "expected both hints")
  sees(edit coach, "{up}{up}x{save}", "Hint: You saved a change", behind)
  sees(edit coach, coach_key, "Hint: You saved a change", "Q quit   Esc back")
  sees(edit coach, escape, "Hint: You saved a change", behind)
  sees(edit coach, next, "new-baby  0/2", invitation)
  check_visit(coach, 0, :skipped, "finding 0, editing 3, care 1, speed 1")
  coach.quit()
}

fn the_hint_outlasts_leaving(case: Case) {
  var coach = paced.start("move-town", case.name)
  coach.wait_for(behind)
  if case == :quits {
    coach.quit()
    coach = come_back("move-town", case.name)
  } else {
    coach.press(restart)
  }

  sees(edit coach, "", "MAIN MENU", invitation)
  if case == :restarts_slowly { coach.wait_for(behind) }
  sees(edit coach, "{move_town}{save}", "Well done!", go_on)
  coach.quit()
  check_visit(coach, 1, :finished, only_slow)
}
