expect parse("tick 10") == :tick(10)
expect parse("pose 20  -3 4") == :pose(20, [-3, 4])
expect parse("flush") == :flush
expect parse("smooth a 0 0") == :smooth("a", Smoothing { radius_ms: 0, max_steps: 0 })

expect parse("smooth 首 250 1000000000")
  == :smooth("首", Smoothing { radius_ms: 250, max_steps: 1_000_000_000 })

expect parse("joint 右肘 -5 5 100 200")
  == :joint(Rating { name: "右肘", low: -5, high: 5, speed: 100, acceleration: 200 })

expect parse("limits 右肘 5 5 1 1000000000000")
  == :limits(Rating { name: "右肘", low: 5, high: 5, speed: 1, acceleration: 1_000_000_000_000 })

test "a command with the wrong arguments is refused" {
  line = each(
    "tick",
    "tick 0",
    "tick 1001",
    "tick 2.5",
    "tick 10 10",
    "flush now",
    "smooth",
    "smooth a 10",
    "smooth a 10 5 5",
    "smooth a -1 5",
    "smooth a 251 5",
    "smooth a 2.5 5",
    "smooth a 10 -1",
    "smooth a 10 1000000001",
    "pose",
    "pose -1 0",
    "pose 1000000001 0",
    "pose 0 1.5",
    "pose 0 -1000000001",
    "joint a 0 1 1",
    "joint a 1 0 1 1",
    "joint a 0 1000000001 1 1",
    "joint a 0 1 0 1",
    "joint a 0 1 1 -1",
    "joint a 0 1 1 99999999999999999999",
    "joint a\x1bb 0 1 1 1",
    "joint 右\u{3000}肘 0 1 1 1",
    "joint {"a".repeat(65)} 0 1 1 1",
    "limits",
    "limits a 0 1 1",
    "limits a 0 1 1 1 1",
    "limits a 1 0 1 1",
    "limits a -1000000001 0 1 1",
    "limits a 0 1000000001 1 1",
    "limits a 0 1.5 1 1",
    "limits a 0 1 0 1",
    "limits a 0 1 1 1000000000001",
  )
  expect parse(line) fails Refusal.bad_arguments
}

test "any other line is unknown" {
  expect parse(each("", "TICK 10", "Host: example.com")) fails Bye.unknown_command
}

expect parse([0xff]) fails Bye.not_utf8

test Bye.line {
  :unknown_command => "bye unknown_command\n"
  :not_utf8        => "bye not_utf8\n"
  :line_too_long   => "bye line_too_long\n"
  :idle            => "bye idle\n"
  :full            => "bye full\n"
  :shutting_down   => "bye shutting_down\n"
}

test "no line makes the parser panic" (is_pose: Bool, rest: List<u8>) {
  _ = parse(concat([if is_pose { "pose " } else { "joint " }, rest])) catch _ {}
}
