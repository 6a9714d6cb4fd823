// Falls behind the pace in the sample course, on its real curses program, and keeps up with it.
import tasks
import ./driver { Coach }
import ./keys { clear, coach_key, escape, next, restart, save, up }
import ./sample { Sample, come_back, correct_street, correct_town, move_town }

const paced = Sample { pace: 6s }
const invitation = "Press ctrl+g for a hint, or to skip, restart or quit."
const behind = "Hint: You're behind the pace for this task. Press ctrl+g for help."
const go_on = "Press ctrl+g, then N, to go on."

// The cases are mostly waiting, so they run side by side, each in a folder of its own.
fn main() {
  _ = tasks.map(Case.all, case => match case {
    :keeps_up => keeping_up_clears_speed(case.name)
    :skips => only_a_pace_clears_speed(case.name)
    :presses_keys => keys_do_not_put_the_hint_off(case.name, gap: 1s)
    :hunts => keys_do_not_put_the_hint_off(case.name, gap: 250ms)
    :hunts_quickly => keys_do_not_put_the_hint_off(case.name, gap: 100ms)
    :hunts_in_a_search => keys_do_not_make_a_search_count(case.name)
    :errs => other_hints_show_beside_it(case.name)
    :restarts | :restarts_slowly | :quits => the_hint_outlasts_leaving(case)
  })
}

type Case =
  | keeps_up
  | skips
  | presses_keys
  | hunts
  | hunts_quickly
  | hunts_in_a_search
  | errs
  | restarts
  | restarts_slowly
  | quits

const only_slow = "finding 0, editing 0, saving 0, care 0, speed 1"

// Leaves the learner at the start of new-baby.
fn finish_late(folder: Str) -> Coach {
  var coach = paced.start("move-town", folder)
  coach.idle(4s)
  coach.check_last_row(invitation)
  coach.idle(4s)
  coach.check_last_row(behind)
  coach.check(coach.text().count("Hint:") == 1, "expected no other hint")
  coach.sees("{move_town}{save}", ["Well done!"], last_row: go_on)
  coach.sees(next, ["new-baby  0/2"], last_row: invitation)
  coach.check_visit(0, :finished, only_slow)
  coach.quit_with("1 of 2 exercises finished; needs practice in speed; next is new-baby")

  coach = come_back(folder: folder)
  coach.sees("", ["MAIN MENU"], last_row: invitation)
  coach
}

fn keeping_up_clears_speed(folder: Str) {
  var coach = finish_late(folder)
  coach.sees("\r1024\r{up}{clear}3{save}", ["Well done!"], last_row: go_on)
  coach.idle(10s)
  coach.check_last_row(go_on)
  coach.sees(next, ["correct-street  0/3"], last_row: invitation)
  coach.quit_with("1 of 2 exercises finished; next is correct-street")
}

fn only_a_pace_clears_speed(folder: Str) {
  var coach = finish_late(folder)
  coach.sees(next, ["correct-street  0/3"], last_row: invitation)
  coach.check_visit(2, :skipped, "editing 1")
  coach.idle(8s)
  coach.check(not coach.text().contains("Hint:"), "expected no hint")
  coach.sees("{correct_street}{save}", ["Well done!"], last_row: go_on)
  coach.quit_with("2 of 2 exercises finished; needs practice in speed; next is move-town")
}

// The learner's time can't start before the coach does, and has started once the menu shows.
fn keys_do_not_put_the_hint_off(folder: Str, gap: Duration) {
  launched_at = Clock.monotonic()
  var coach = paced.start("move-town", folder), tabs = 0
  deadline = Clock.monotonic() + 9s
  coach.sees("\r3307\r", ["HOUSEHOLD 3307"], last_row: invitation)
  while not coach.text().contains(behind) {
    coach.check(Clock.monotonic() < deadline, "expected the hint within 9 s, at a key every {gap}")
    coach.press("\t")
    tabs += 1
    coach.idle(gap)
  }

  coach.check(Clock.monotonic() - launched_at >= 6s, "the hint came within the pace")
  coach.sees("{up.repeat(tabs % 5)}{correct_town}{save}", ["Well done!"], last_row: go_on)
  coach.quit()
  coach.check_visit(0, :finished, only_slow)
}

fn keys_do_not_make_a_search_count(folder: Str) {
  var coach = Sample { ..paced, search: 12s }.start("move-town", folder)
  coach.press("\r3307\r")
  for _ in 0..50 {
    coach.press("\t")
    coach.idle(240ms)
  }

  coach.sees("{correct_town}{save}", ["Well done!"], last_row: go_on)
  coach.quit()
  coach.check_visit(0, :finished, "finding 0, editing 0, saving 0, care 0, speed 0")
}

fn other_hints_show_beside_it(folder: Str) {
  var coach = paced.start("move-town", folder)
  coach.sees("\r3307\r\t\t{clear}piqua", ["Hint: Write the name"], last_row: invitation)
  coach.sees("", ["Hint: Write the name"], last_row: behind)
  coach.check(coach.text().contains("Hint: Write the name"), "expected both hints")
  coach.sees("{up}{up}x{save}", ["Hint: You saved a change"], last_row: behind)
  coach.sees(coach_key, ["Hint: You saved a change"], last_row: "Q quit   Esc back")
  coach.sees(escape, ["Hint: You saved a change"], last_row: behind)
  coach.sees(next, ["new-baby  0/2"], last_row: invitation)
  coach.check_visit(0, :skipped, "finding 0, editing 3, care 1, speed 1")
  coach.quit()
}

fn the_hint_outlasts_leaving(case: Case) {
  var coach = paced.start("move-town", case.name)
  coach.wait_for(behind)
  if case == :quits {
    coach.quit()
    coach = come_back("move-town", case.name)
  } else {
    coach.press(restart)
  }

  coach.sees("", ["MAIN MENU"], last_row: invitation)
  if case == :restarts_slowly { coach.wait_for(behind) }
  coach.sees("{move_town}{save}", ["Well done!"], last_row: go_on)
  coach.quit()
  coach.check_visit(1, :finished, only_slow)
}
