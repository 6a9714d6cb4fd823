// A stand-in for an entry program. It knows what was really saved, which the coach can't see.
import extra/tui { Event }
import /src/activity { Activity }
import /src/examples { menu, menu_saved, town_form }

// Where a save leaves the learner, and the order in which the program draws that.
pub type SaveStyle =
  | stays
  | menu_with_message
  | menu_then_message
  | message_then_menu
  | past_the_menu

pub type Move = open | fix_city | spoil_city | fix_zip | spoil_zip | save | leave | down

pub type Moves = List<Move> where it.size <= 12

pub fn Move.key(self) -> Event {
  if self == :leave { return Event.key(:escape, :plain) }
  Event.key(:char("abcdefgh".char_list()[Int(self)]), :plain)
}

pub data Fields { is_city_right: Bool = false, is_zip_right: Bool = false }

// A spell of work, and what the kernel says of the program meanwhile.
pub data Work { time: Duration = 400ms, activity: Activity = :working }

pub type SaveTime = Int where 0 <= it <= 30  // In seconds.

pub data Entry {
  style: SaveStyle,
  escape_delay: Duration = 0s,  // It waits this long for another key before it answers Esc.
  is_ticking: Bool = false,     // It writes an idle frame before each look.
  next_work: Work? = none,      // This takes the place of its next brief spell of work.

  saved: Fields = Fields {},
  form: Fields? = Fields {},  // None at the menu.
  has_saved: Bool = false,    // The right form was saved, and hasn't been wrong since.

  unread: List<Event> = [],
  fed_at: MonotonicTime,
  undrawn: List<Text> = [],
  works_until: MonotonicTime,
  at_work: Activity = :working,
}

pub fn Entry.new(style: SaveStyle, now: MonotonicTime) -> Entry {
  Entry { style, fed_at: now, works_until: now }
}

pub fn Entry.feed(edit self, keys: [Event], now: MonotonicTime) {
  if not keys.is_empty() { @fed_at = now }
  @unread.extend(keys)
}

// Returns the screens that it draws now. Those on which it waits for a key end in "OK". Keys that
// came while it worked are answered at once, faster than the coach can look.
pub fn Entry.run(edit self, now: MonotonicTime) -> List<Text> {
  var drawn = List<Text>()
  while now >= @works_until {
    if @undrawn.is_empty() {
      if @unread.is_empty() { break }
      if @unread == [Move.leave.key()] and now - @fed_at < @escape_delay { break }
      key = @unread.remove(0)
      @undrawn = @answer(Move.all.first_where(move => move.key() == key) else panic("a move"))
    }

    screen = @undrawn.remove(0)
    drawn.push(if @undrawn.is_empty() { "{screen} OK" } else { screen })
    if @undrawn.is_empty() { continue }
    work = @next_work.take() else Work {}
    @works_until = now + work.time
    @at_work = work.activity
  }

  drawn
}

pub fn Entry.activity(self) -> Activity {
  if @undrawn.is_empty() { :reading_keys } else { @at_work }
}

// It has read every key, and drawn its answer.
pub fn Entry.is_idle(self) -> Bool { @unread.is_empty() and @undrawn.is_empty() }

// Returns the screens that it draws. It works for a while after each one but the last.
fn Entry.answer(edit self, move: Move) -> List<Text> {
  if move == :open and @form is none { @form = @saved }
  edit fields = @form else return [menu]
  match move {
    :fix_city | :spoil_city => fields.is_city_right = move == :fix_city
    :fix_zip | :spoil_zip => fields.is_zip_right = move == :fix_zip
    :save => @saved = fields
    :open | :leave | :down => {}
  }

  @has_saved = fields.is_city_right and fields.is_zip_right and (@has_saved or move == :save)
  shown = town_form(
    if fields.is_city_right { "Piqua" } else { "Troy" },
    if fields.is_zip_right { "45356" } else { "45373" },
  )

  if move is not :save | :leave { return [shown] }
  message = "Record 3307 saved"
  if move == :save and @style == :stays { return [shown, "{shown}\n{message}"] }
  @form = none
  match (move, @style) {
    (:leave, :past_the_menu) => [menu, "NEWS"]
    (:leave, _) => [menu]
    (_, :menu_then_message) => [menu, menu_saved]
    (_, :message_then_menu) => ["{shown}\n{message}", menu]
    (_, :past_the_menu) => [menu, "", message, "NEWS"]
    else => [menu_saved]
  }
}

// Whether each of the town exercise's goals ought to count.
pub fn Entry.deserved(self) -> List<Bool> {
  fields = @form else return [@has_saved, @has_saved, @has_saved]
  [fields.is_city_right, fields.is_zip_right, @has_saved]
}
