fn call(start: Str) -> Call {
  parse_call("{start} 0x1 0x0 0x1 0x0 0x7fffa1e6f1f8 0x7f375ad162ad\n")
}

test "a thread's system call is recognized" {
  expect call("0 0x3 0x7f375adf1b03") == :read(3)
  expect call("0 0xffffffff00000000 0x7f375adf1b03") == :read(0)
  expect call("270 0x1 0x7ffc925a4100") == :select(1)
  expect call("7 0x7ffc925a4100 0x2") == :poll
  expect call("232 0x4 0x7ffc925a4100") == :epoll(4)
  expect call("61 0xffffffff 0x7ffc925a4100") == :known(:kin)
  expect call("45 0x3 0x7ffc925a4100") == :known(:elsewhere)
  expect parse_call(each("running\n", "-1 0x7ffc925a40e8 0x7f2936708503\n")) == :known(:running)
}

test "a sleep isn't taken for a wait on the terminal" {
  expect call(each("230 0x0 0x0", "23 0x0 0x0", "7 0x0 0x0")) == :known(:timer)
}

test "a select with nothing to read is a sleep, however many descriptors it names" {
  expect call(each("23 0x1 0x0", "270 0x40 0x0")) == :known(:timer)
}

test "a 32-bit program's waitpid isn't taken for a poll" {
  expect parse_call("7 0x10 0x1 0x0 0x0 0x0 0x0 0xffd1c2a8 0xf7f1b549") == :known(:perhaps_keys)
}

test "a thread's status is read whatever its name is" {
  expect parse_status("26 (a) R (b) S 25 26 26 34818 26 4194304")
    == ThreadStatus { state: "S", terminal: (136, 2) }
  expect parse_status("26 (a) T 25 26 26 1083436 26")?.terminal == (136, 300)
  expect parse_status("26 (a") is none
}

expect parse_watched("pos:\t0\ntfd:        0 events: 19 data: 0\ntfd:  12 events: 19\n") == [0, 12]

test "a wait is only surely for keys if nothing else could end it" {
  expect wait_among([:terminal, :plain_file]) == :keys
  expect wait_among([:terminal, :channel]) == :perhaps_keys
  expect wait_among([:plain_file, :channel]) == :elsewhere
}

test "a wait on the program's own pipes is a wait for its other processes" {
  expect wait_among([:inner_pipe]) == :kin
  expect wait_among([:inner_pipe, :terminal]) == :keys
  expect wait_among([:inner_pipe, :channel]) == :elsewhere
}

fn guess(call: Call, sources: [Source], has_time_limit: Bool) -> Wait {
  descriptors =
    List.filled_by(sources.size, number => Descriptor { number, source: sources[number] })
  wait_in(call, descriptors, has_time_limit)
}

test "a poll beside a helper's pipe is only for keys if the terminal is open as an input" {
  is_timed = each(false, true)
  expect guess(:poll, [:terminal, :inner_pipe, :terminal], is_timed) == :keys
  expect guess(:poll, [:inner_pipe, :terminal, :terminal, :terminal], is_timed) == :keys
  expect guess(:poll, [:inner_pipe, :terminal, :terminal], is_timed) == :kin
  expect guess(:poll, [:plain_file, :terminal, :terminal], is_timed) == :keys
}

test "a timed select on a helper's pipe is only for keys if another thread surely waits for them" {
  expect guess(:select(2), [:terminal, :inner_pipe], has_time_limit: false) == :keys
  expect guess(:select(2), [:terminal, :inner_pipe], has_time_limit: true) == :kin_or_keys
  expect of_threads([:kin_or_keys, :kin]) == :unsure
  expect of_threads([:kin_or_keys, :keys]) == :reading_keys
}

test "a wait's time limit is found wherever its call has it" {
  (number, timed, endless) = each(
    (7, "0x0 0x0 0x0", "0xffffffff 0x1 0x1"),
    (232, "0xffffffff 0x64 0xffffffff", "0x1 0xffffffffffffffff 0x1"),
    (271, "0x7ffc925a4100 0x0 0x0", "0x0 0x1 0x1"),
    (202, "0x0 0x7ffc925a4100 0x0", "0x1 0x0 0x1"),
    (270, "0x0 0x0 0x7ffc925a4100", "0x1 0x1 0x0"),
  )

  for (arguments, expected) in [(timed, true), (endless, false)] {
    expect has_time_limit("{number} 0x1 0x1 {arguments} 0x0 0x7fffa1e6f1f8 0x7f375ad1") == expected
  }
}

expect parse_sleep_count("Name:\ta\nvoluntary_ctxt_switches:\t12\nnonvoluntary_ctxt_switches:\t3\n")
  == 12

test "a helper's timed wait is only work if the program may be waiting for its reply" {
  reader = Thread { process: 1, wait: :keys, has_time_limit: each(false, true) }
  listener = Thread { process: 1, wait: :kin, is_on_pipe: true, has_time_limit: each(false, true) }
  idle = Thread { process: 2, wait: :kin, is_on_pipe: true }
  timed = Thread { ..idle, has_time_limit: true }
  expect of_program([reader, each(idle, timed)]) == :reading_keys
  expect of_program([reader, listener, idle]) == :reading_keys
  expect of_program([reader, listener, timed]) == :unsure
  expect of_program([listener, each(idle, timed)]) == :working
}

test "a program is judged by all of its threads" {
  expect of_threads([:kin, :keys]) == :reading_keys
  expect of_threads([:keys, :running]) == :working
  expect of_threads([:kin, :elsewhere]) == :working
  expect of_threads([:keys, each(Wait.elsewhere, :perhaps_keys, :timer)]) == :unsure
  expect of_threads([:timer, each(Wait.elsewhere, :kin)]) == :asleep
  expect of_threads([]) == :working
}
