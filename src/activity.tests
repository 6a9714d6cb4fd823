test "a thread's status is read whatever its name is" {
  expect parse_status("26 (a) R (b) S 25 26 26 34818 26 4194304")
    == ThreadStatus { state: "S", terminal: (136, 2) }
  expect parse_status("26 (a) T 25 26 26 1083436 26")?.terminal == (136, 300)
  expect parse_status("26 (a") is none
}

expect parse_watched("pos:\t0\ntfd:        0 events: 19 data: 0\ntfd:  12 events: 19\n") == [0, 12]

// Its descriptors are numbered from 0.
fn thread_in(
  call: Call,
  sources: [Source] = [],
  has_time_limit: Bool = false,
  process: Int = 1,
) -> Thread {
  candidates =
    List.filled_by(sources.size, number => Descriptor { number, source: sources[number] })
  Thread { process, call, has_time_limit, candidates }
}

fn guess(call: Call, sources: [Source] = [], has_time_limit: Bool = false) -> Wait {
  thread_in(call, sources, has_time_limit).wait(may_owe_reply: false)
}

test "a call that's on no descriptor says by itself what its thread is waiting for" {
  expect [Call.running, :kin, :sleep, :opaque, :other].map(call => guess(call))
    == [:running, :kin, :timer, :perhaps_keys, :elsewhere]
}

test "a wait is only surely for keys if nothing else could end it" {
  expect guess(:epoll(9), [:terminal, :plain_file]) == :keys
  expect guess(:epoll(9), [:terminal, :channel]) == :perhaps_keys
  expect guess(:epoll(9), [:plain_file, :channel]) == :elsewhere
}

test "a wait on the program's own pipes is a wait for its other processes" {
  expect guess(:epoll(9), [:inner_pipe]) == :kin
  expect guess(:epoll(9), [:inner_pipe, :terminal]) == :keys
  expect guess(:epoll(9), [:inner_pipe, :channel]) == :elsewhere
}

test "a poll beside a helper's pipe is only for keys if the terminal is open as an input" {
  is_timed = each(false, true)
  expect guess(:poll, [:terminal, :inner_pipe, :terminal], is_timed) == :keys
  expect guess(:poll, [:inner_pipe, :terminal, :terminal, :terminal], is_timed) == :keys
  expect guess(:poll, [:inner_pipe, :terminal, :terminal], is_timed) == :kin
  expect guess(:poll, [:plain_file, :terminal, :terminal], is_timed) == :keys
}

test "a timed select on a helper's pipe is only for keys if another thread surely waits for them" {
  expect guess(:select(2), [:terminal, :inner_pipe], has_time_limit: false) == :keys
  expect guess(:select(2), [:terminal, :inner_pipe], has_time_limit: true) == :kin_or_keys
  expect of_waits([:kin_or_keys, :kin]) == :unsure
  expect of_waits([:kin_or_keys, :keys]) == :reading_keys
}

expect parse_sleep_count("Name:\ta\nvoluntary_ctxt_switches:\t12\nnonvoluntary_ctxt_switches:\t3\n")
  == 12

test "a helper's timed wait is only work if the program may be waiting for its reply" {
  reader = thread_in(:select(1), [:terminal], has_time_limit: each(false, true))
  listener = thread_in(:poll, [:inner_pipe], has_time_limit: each(false, true))
  idle = thread_in(:poll, [:inner_pipe], process: 2)
  timed = Thread { ..idle, has_time_limit: true }
  expect of_program([reader, each(idle, timed)]) == :reading_keys
  expect of_program([reader, listener, idle]) == :reading_keys
  expect of_program([reader, listener, timed]) == :unsure
  expect of_program([listener, each(idle, timed)]) == :working
}

test "a program is judged by all of its threads" {
  expect of_waits([:kin, :keys]) == :reading_keys
  expect of_waits([:keys, :running]) == :working
  expect of_waits([:kin, :elsewhere]) == :working
  expect of_waits([:keys, each(Wait.elsewhere, :perhaps_keys, :timer)]) == :unsure
  expect of_waits([:timer, each(Wait.elsewhere, :kin)]) == :asleep
  expect of_waits([]) == :working
}
