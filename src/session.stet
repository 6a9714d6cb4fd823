// The event loop of one exercise.
import io
import tasks
import terminal
import extra/tui { Event }
import ./activity { Activity }
import ./controls
import ./desk { Desk }
import ./keypad
import ./lesson { Exercise, Setup }
import ./panel { Layout }
import ./practice { Output, Practice }
import ./probe
import ./record { Record, Visit }
import ./window { Window }

// How the learner left an exercise. A signal or a closed terminal counts as `quit`.
pub type Exit = next | restart | quit

// A learner who chooses to leave waits this long at most for the program to answer their keys.
const longest_leaving = 30s

data Leaving { exit: Exit, since: MonotonicTime }

type Session {
  desk: Desk,
  program: Practice,
  layout: Layout,
  is_menu_open: Bool = false,
  ending: Text? = none,  // How the program ended, once it has.
  leaving: Leaving? = none,
}

pub fn run(
  screen: terminal.Screen,
  edit window: Window,
  setup: Setup,
  exercise: Exercise,
  practice_files: Path,
  learner: Record,
) -> (Exit, Visit) {
  io.with_temp_folder(folder => {
    // The program starts in the temporary folder, once the practice files have been copied there.
    claim before practice.copy_files(from, to) {
      identical(from, practice_files) and identical(to, folder)
    }

    claim before Practice.start(_, place) {
      identical(place, folder) and practice.copy_files returned _
    }

    // Only going on to the next exercise is giving up.
    claim if succeeds {
      last Visit.of(_, gave_up) returned visit
        and gave_up == (result.0 == :next)
        and result.1 == visit.continuing(learner.unfinished_visits(exercise.name))
    }

    practice.copy_files(practice_files, folder)
    earlier = learner.unfinished_visits(exercise.name)
    var session = Session {
      desk: Desk.new(setup, exercise, Clock.monotonic(), earlier.last()?.hints else []),
      program: Practice.start(setup, folder),
      layout: Layout.of(setup, exercise),
    }

    exit = session.run(screen, edit window)
    visit = Visit.of(session.desk.attempt, gave_up: exit == :next).continuing(earlier)
    (take session.program).stop()
    (exit, visit)
  })
}

fn Session.run(edit self, screen: terminal.Screen, edit window: Window) -> Exit {
  // The loop ends as soon as there's an exit to take. Otherwise it only ever quits.
  claim Session.update.calls.count(call => call.result is some(some(_))) <= 1
  claim if last Session.update returned some(exit) { result == exit } else { result == :quit }

  while not tasks.is_canceled() {
    if @update(edit window, screen.size(), Clock.monotonic()) is some(exit) { return exit }

    pause = min(@desk.time_to_next_look(Clock.monotonic()), window.time_to_next_event())
    (output, input, was_resized, _) = tasks.race(
      () => @wait_for_output(),
      () => Stdin.read(4096),
      () => screen.wait_for_resize(),
      () => tasks.sleep(pause),
    )

    @receive(output)
    if was_resized { window.invalidate() }
    match input {
      :ok(bytes) => window.receive(bytes)
      :timed_out | :canceled => {}
      :closed | :failed(_) | :malformed => break
    }
  }

  :quit
}

// Acts on what has happened since the last call, and returns an exit once it's time to take it.
fn Session.update(edit self, edit window: Window, size: (Int, Int), now: MonotonicTime) -> Exit? {
  // The coach is paused just while its menu is open, the window is too small or it's leaving.
  claim before Session.look(session, is_paused) {
    last Layout.fits returned fits
      and is_paused == (session.is_menu_open or not fits or session.leaving is not none)
  }

  claim before Session.handle_keys(_, _, is_visible) {
    last Layout.fits returned fits and is_visible == fits
  }

  // A learner who has chosen to leave goes just when the program has answered their keys, they
  // choose again, or 30 s have passed.
  claim (result is not none)
    == (choices_since(old self) >= 2
      or (choices_since(old self) == 1 and not @has_keys_outstanding())
      or (old @leaving is some(leaving) and now - leaving.since >= 30s))
  claim if old @leaving is some(leaving) {
    @leaving == leaving
  } else if result is none {
    @leaving?.since == if choices_since(old self) == 0 { none } else { now }
  }

  is_visible = @layout.fits(@desk.setup, size)
  while @handle_keys(edit window, is_visible) is some(exit) {
    invariant choices_since(old self) == if @leaving is none { 0 } else { 1 }
    invariant if old @leaving is none {
      (@leaving?.since else now) == now
    } else {
      @leaving == old @leaving
    }

    if @leaving is not none or @is_caught_up() { return exit }
    @leaving = Leaving { exit, since: now }
    @is_menu_open = false
  }

  is_leaving = @leaving is not none
  if @ending is none {
    @look(is_paused: @is_menu_open or not is_visible or is_leaving)
  }

  if @leaving is some(leaving) and (@is_caught_up() or now - leaving.since >= longest_leaving) {
    return leaving.exit
  }

  window.set_keypad(@desk.display.keypad.has_codes)
  window.draw(@layout.draw(@desk, size, @is_menu_open, @ending, is_leaving))
  none
}

// How often the learner has chosen to leave, counting a choice that was already being waited on.
spec fn choices_since(was: Session) -> Int {
  Session.handle_keys.calls.count(call => call.result is some(some(_)))
    + if was.leaving is none { 0 } else { 1 }
}

spec fn Session.has_keys_outstanding(self) -> Bool {
  @ending is none and (@desk.typeahead.held.size > 0 or @desk.typeahead.is_answer_due)
}

fn Session.is_caught_up(self) -> Bool { @ending is not none or @desk.is_caught_up() }

// The program gets no keys while the learner can't see it, or once they've chosen to leave.
fn Session.handle_keys(edit self, edit window: Window, is_visible: Bool) -> Exit? {
  claim before Desk.ask_for_hint(_) { last controls.action_for returned :hint }

  // Each of the learner's events is looked at once, and queued once if it's for the program.
  claim before controls.action_for(event, coach_key, _) {
    last Window.next_event returned some(typed)
      and typed == event
      and coach_key == old @desk.setup.coach_key
      and controls.action_for.calls.size == Window.next_event.calls.size - 1
  }

  claim before Desk.press(_, key) {
    last controls.action_for(event, _, _) returned :send_to_program
      and event == key
      and is_visible
      and old @leaving is none
      and Desk.press.calls.size == keys_for_program() - 1
  }

  claim if is_visible and old @ending is none and old @leaving is none {
    Desk.press.calls.size == keys_for_program()
  }

  claim if result is none {
    last Window.next_event returned none
      and controls.action_for.calls.size == Window.next_event.calls.size - 1
  }

  while window.next_event() is some(event) {
    action = controls.action_for(event, @desk.setup.coach_key, @is_menu_open)
    match action {
      :send_to_program => if is_visible and @ending is none and @leaving is none {
        @desk.press(event)
      }
      :hint => @desk.ask_for_hint()
      :open_menu | :close_menu => {}
      :ignore => continue
      :next => return :next
      :restart => return :restart
      :quit => return :quit
    }

    @is_menu_open = action == :open_menu
  }

  none
}

spec fn keys_for_program() -> Int {
  controls.action_for.calls.count(call => call.result == :send_to_program)
}

fn Session.look(edit self, is_paused: Bool) {
  // The program is taken to be at work, unless the kernel said otherwise and no output followed.
  claim before Desk.look(_, activity, is_held_up, _) {
    is_held_up == is_paused
      and (activity == :working
        or (last probe.activity_of returned found
          and found == activity
          and last Practice.pending_output returned :nothing))
  }

  claim before Practice.pending_output(_) { probe.activity_of returned _ }

  // The keys that the desk lets go are sent, once.
  claim before Session.send_keys(_, keys) {
    last Desk.look returned released and keys == released and not Session.send_keys called
  }

  claim Desk.look.calls.size <= 1
  claim after Desk.look(_, _, _, _) returned _ { Session.send_keys called }

  found = probe.activity_of(@program.pid())

  // The probe comes first. If the program was waiting then, and has no output unread now, the
  // screen is all that it drew before it began to wait. The rest of a long paste is still to come.
  output = @program.pending_output()
  @receive(output)
  if @ending is not none { return }
  is_idle = output == :nothing and not @program.has_unsent_input()
  activity: Activity = if is_idle { found } else { :working }
  keys = @desk.look(activity, is_paused, Clock.monotonic())
  @send_keys(keys)
}

fn Session.send_keys(edit self, keys: [Event]) {
  claim Practice.send.calls.size == 1
  claim before Practice.send(_, input) {
    input == keys.flat_map(key => keypad.encode(old @desk.display.pane, key))
  }

  @program.send(keys.flat_map(key => keypad.encode(@desk.display.pane, key)))
}

fn Session.wait_for_output(self) -> Output {
  if @ending is none { return @program.wait_for_output() }
  _ = tasks.sleep(forever)
  :nothing
}

fn Session.receive(edit self, output: Output) {
  // The only replies are the terminal's, to what the program wrote.
  claim before Practice.reply(_, replies) {
    output is :bytes(bytes)
      and last Desk.receive(_, received, _) returned answer
      and received == bytes
      and replies == answer
      and not Practice.reply called
  }

  match output {
    :bytes(bytes) => @program.reply(@desk.receive(bytes, Clock.monotonic()))
    :nothing => {}
    :closed => {
      @desk.look_last()
      @ending = @program.ending()
    }
  }
}
