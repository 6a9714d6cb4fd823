fn call(start: Str) -> Call {
  parse("{start} 0x1 0x0 0x1 0x0 0x7fffa1e6f1f8 0x7f375ad162ad\n").call
}

test "a thread's system call is recognized" {
  expect call("0 0x3 0x7f375adf1b03") == :read(3)
  expect call("0 0xffffffff00000000 0x7f375adf1b03") == :read(0)
  expect call("270 0x1 0x7ffc925a4100") == :select(1)
  expect call("7 0x7ffc925a4100 0x2") == :poll
  expect call("232 0x4 0x7ffc925a4100") == :epoll(4)
  expect call("61 0xffffffff 0x7ffc925a4100") == :kin
  expect call("45 0x3 0x7ffc925a4100") == :other
  expect parse(each("running\n", "-1 0x7ffc925a40e8 0x7f2936708503\n")).call == :running
}

test "a sleep isn't taken for a wait on the terminal" {
  expect call(each("230 0x0 0x0", "23 0x0 0x0", "7 0x0 0x0")) == :sleep
}

test "a select with nothing to read is a sleep, however many descriptors it names" {
  expect call(each("23 0x1 0x0", "270 0x40 0x0")) == :sleep
}

test "a 32-bit program's waitpid isn't taken for a poll" {
  expect parse("7 0x10 0x1 0x0 0x0 0x0 0x0 0xffd1c2a8 0xf7f1b549").call == :opaque
}

test "a wait's time limit is found wherever its call has it" {
  (number, timed, endless) = each(
    (7, "0x0 0x0 0x0", "0xffffffff 0x1 0x1"),
    (232, "0xffffffff 0x64 0xffffffff", "0x1 0xffffffffffffffff 0x1"),
    (271, "0x7ffc925a4100 0x0 0x0", "0x0 0x1 0x1"),
    (202, "0x0 0x7ffc925a4100 0x0", "0x1 0x0 0x1"),
    (270, "0x0 0x0 0x7ffc925a4100", "0x1 0x1 0x0"),
  )

  for (arguments, expected) in [(timed, true), (endless, false)] {
    expect parse("{number} 0x1 0x1 {arguments} 0x0 0x7fffa1e6f1f8 0x7f375ad1").has_time_limit
      == expected
  }
}
