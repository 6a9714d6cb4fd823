stet 55 sha384:26ddffcae810c9e652173bd82c143449b901fbec22662ef3d37be99e9c436ea6b13803723d2f2c6d0cbd96cded67af8a

// A course names its own program. Seeing what that program is waiting on means following its links
// in /proc/PID/fd, which lead anywhere, so reading can't be limited to a list of places.
limits src/main.stet
  may run anything
  may read anything
  may edit $TMPDIR, /tmp, args
  only src/practice may use exec.any_program
  only src/practice may use network
  only src/session, test/driver may use src/practice.Practice.send
  only src/session may use src/practice.Practice.reply, src/desk.Desk.press, src/desk.Desk.ask_for_hint
  only src/desk may use src/typeahead.Typeahead.hold, src/attempt.Attempt.spend
  only src/desk may use src/attempt.Attempt.spend_on_pace
