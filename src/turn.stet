// Whether the learner is waiting for the program or the program for the learner.
import ./activity { Activity }

pub type Turn = learner | program | unknown

// What the course's `busy` and `ready` lines make of the screen. It's `stale` if it looks ready,
// but hasn't changed since the last key, and `silent` if the course has no `ready` line.
pub type Cue = busy | ready | stale | not_ready | silent

// The kernel's word comes first, and the screen settles what it can't. A program that has been seen
// to wait for keys plainly is taken to be at work when it waits in any other way. One that has
// never waited on its terminal may check for keys as it runs, so its `ready` screens are believed.
pub table whose_turn(activity: Activity, cue: Cue, has_waited: Bool, has_read_keys: Bool) -> Turn {
  _             | :busy      | _    | _     => :program
  :reading_keys | _          | _    | _     => :learner
  :working      | _          | true | _     => :program
  :working      | :silent    | _    | _     => :program
  _             | :ready     | _    | _     => :learner
  _             | :not_ready | _    | _     => :program
  _             | :stale     | _    | _     => :unknown
  _             | :silent    | _    | true  => :program
  _             | :silent    | _    | false => :unknown
}
