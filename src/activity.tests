fn call(start: Str) -> Call {
  parse_call("{start} 0x1 0x0 0x1 0x0 0x7fffa1e6f1f8 0x7f375ad162ad\n")
}

test "a thread's system call is recognized" {
  expect call("0 0x3 0x7f375adf1b03") == :read(3)
  expect call("0 0xffffffff00000000 0x7f375adf1b03") == :read(0)
  expect call("270 0x1 0x7ffc925a4100") == :select(1)
  expect call("7 0x7ffc925a4100 0x2") == :poll
  expect call("232 0x4 0x7ffc925a4100") == :epoll(4)
  expect call("61 0xffffffff 0x7ffc925a4100") == :known(:kin)
  expect call("45 0x3 0x7ffc925a4100") == :known(:elsewhere)
  expect parse_call(each("running\n", "-1 0x7ffc925a40e8 0x7f2936708503\n")) == :known(:running)
}

test "a sleep isn't taken for a wait on the terminal" {
  expect call(each("230 0x0 0x0", "23 0x0 0x0", "7 0x0 0x0")) == :known(:timer)
}

test "a select with nothing to read is a sleep, however many descriptors it names" {
  expect call(each("23 0x1 0x0", "270 0x40 0x0")) == :known(:timer)
}

test "a 32-bit program's waitpid isn't taken for a poll" {
  expect parse_call("7 0x10 0x1 0x0 0x0 0x0 0x0 0xffd1c2a8 0xf7f1b549") == :known(:perhaps_keys)
}

test "a thread's status is read whatever its name is" {
  expect parse_status("26 (a) R (b) S 25 26 26 34818 26 4194304")
    == ThreadStatus { state: "S", terminal: (136, 2) }
  expect parse_status("26 (a) T 25 26 26 1083436 26")?.terminal == (136, 300)
  expect parse_status("26 (a") is none
}

expect parse_watched("pos:\t0\ntfd:        0 events: 19 data: 0\ntfd:  12 events: 19\n") == [0, 12]

test "a wait is only surely for keys if nothing else could end it" {
  expect wait_among([:terminal, :plain_file]) == :keys
  expect wait_among([:terminal, :channel]) == :perhaps_keys
  expect wait_among([:plain_file, :channel]) == :elsewhere
}

test "a program is judged by all of its threads" {
  expect of_threads([:kin, :keys]) == :reading_keys
  expect of_threads([:keys, :running]) == :working
  expect of_threads([:kin, :elsewhere]) == :working
  expect of_threads([:keys, each(Wait.elsewhere, :perhaps_keys, :timer)]) == :unsure
  expect of_threads([:timer, each(Wait.elsewhere, :kin)]) == :asleep
  expect of_threads([]) == :working
}
