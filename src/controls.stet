// Shares the keyboard. An entry program may use any key, so the coach takes just one, for its menu.
import extra/tui { Event, Keystroke }
import ./keypad

pub type Action = send_to_program | open_menu | close_menu | hint | next | restart | quit | ignore

pub fn action_for(event: Event, coach_key: Keystroke, is_menu_open: Bool) -> Action {
  // With the menu shut, the program gets every key but the coach's. With it open, only that one.
  claim (result == :send_to_program)
    == if Keystroke.from_event(event) == coach_key {
      is_menu_open
    } else {
      not is_menu_open and (event is :key(..) | :paste(_) or keypad.is_key(event))
    }

  // Pressing the coach's key twice sends it to the program.
  if Keystroke.from_event(event) == coach_key {
    return if is_menu_open { :send_to_program } else { :open_menu }
  }

  if not is_menu_open {
    is_typed = event is :key(..) | :paste(_) or keypad.is_key(event)
    return if is_typed { :send_to_program } else { :ignore }
  }

  match event {
    :key(:char('h' | 'H'), :plain) => :hint
    :key(:char('n' | 'N'), :plain) => :next
    :key(:char('r' | 'R'), :plain) => :restart
    :key(:char('q' | 'Q'), :plain) => :quit
    :key(:escape, _) => :close_menu
    else => :ignore
  }
}

test "the program gets every key but the coach's, until the menu is open" {
  coach_key = Keystroke { key: :function(12) }
  (q, f12) = (Event.key(:char('q'), :plain), Event.key(:function(12), :plain))
  ordinary = each(
    q,
    :key(:char('c'), :ctrl),
    :key(:function(12), :shift),
    :paste("q"),
    :unknown("\u{1b}Oq".bytes),
  )
  expect action_for(ordinary, coach_key, false) == :send_to_program
  expect action_for(ordinary, coach_key, true) == if ordinary == q { :quit } else { :ignore }
  expect action_for(f12, coach_key, false) == :open_menu
  expect action_for(f12, coach_key, true) == :send_to_program
  expect action_for(:answer(1, 1), coach_key, false) == :ignore
}
