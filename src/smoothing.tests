expect delay_ms([]) == 0
expect delay_ms([Smoothing { radius_ms: 250, max_steps: 0 }]) == 0

test "the delay is the longest radius among the joints that are smoothed" {
  smoothings = [(20, 5), (250, 0), (40, 1), (0, 9), (30, 5)].map(
    ((radius_ms, max_steps)) => Smoothing { radius_ms, max_steps }
  )
  expect delay_ms(smoothings) == 40
}

test "an average is rounded, with a half going toward what was sent, and then capped" {
  (sent, hundredths, position, is_capped) = each(
    (30, 3749, 37, false),
    (30, 3750, 37, false),
    (30, 3751, 38, false),
    (45, 3750, 38, false),
    (45, 3749, 37, false),
    (37, 3700, 37, false),
    (27, 3750, 37, false),
    (27, 3751, 37, true),
    (48, 3750, 38, false),
    (120, 6000, 110, true),
  )
  sign = each(1, -1)
  average = Fraction { numerator: sign * hundredths, denominator: 100 }
  expect Smoothing { radius_ms: 1, max_steps: 10 }.apply(sign * sent, average)
    == Smoothed { position: sign * position, is_capped }
}
