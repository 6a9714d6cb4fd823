import tasks

// The keys that are found in bytes which arrive all at once.
fn keys_in(typed: Str) -> List<tui.Event> {
  var window = Window.new(), keys = List<tui.Event>()
  window.receive(typed)
  for _ in 0..2 {
    while window.next_event() is some(key) { keys.push(key) }
    _ = tasks.sleep(1s)
  }

  keys
}

test "Esc and an arrow are two keys, even if they arrive together" {
  expect keys_in("\u{1b}\u{1b}[B") == [:key(:escape, :plain), :key(:down, :plain)]
}
