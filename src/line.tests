type Small = Int where -12 <= it <= 12
type Short = Int where 1 <= it <= 20

test "a window keeps just the offsets at which the line rounds into reach" (
  start: Small,
  end: Small,
  length: Short,
  one: Small,
  other: Small,
) {
  reach = Reach { low: min(one, other), high: max(one, other) }
  fitting = List.filled_by(length + 1, offset => offset).filter(offset => {
    scaled = start * length + (end - start) * offset
    scaled.ceil_div(length) >= reach.low and scaled.floor_div(length) <= reach.high
  })

  window = Line { start, end, length }.narrow(Window { first: 0, last: length }, reach)
  expect window?.first == fitting.first() and window?.last == fitting.last()
}

test "the nearest position is rounded the other way if the joint can't reach it" {
  line = Line { start: 0, end: -10, length: 3 }
  expect line.nearest(2, Reach { low: -9, high: 0 }) == -7
  expect line.nearest(2, Reach { low: -6, high: 0 }) == -6
}

test "the longest and steepest line doesn't overflow" {
  line = Line { start: -1_000_000_000, end: 1_000_000_000, length: 1 << 62 }
  reach = Reach { low: 0, high: 0 }
  expect line.narrow(Window { first: 0, last: 1 << 62 }, reach)
    == Window { first: (1 << 61) - 2_305_843_009, last: (1 << 61) + 2_305_843_009 }
  expect line.nearest(1 << 61, Reach { low: -5, high: 5 }) == 0
}
