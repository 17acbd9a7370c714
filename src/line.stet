// One joint's straight line from a pose to the next, in exact arithmetic.
//
// A position is on the line if it's the line's exact value rounded up or down. That freedom is what
// lets a joint whose limit is only a step or two follow a line whose slope isn't a whole number.
import ./joint { Position, Reach }

pub type Offset = Int where 0 <= it <= 1 << 62

// The joint is at `start` at offset 0, and at `end` at offset `length`.
pub data Line { start: Position, end: Position, length: Offset } where length > 0

// The offsets from `first` to `last`, both included.
pub data Window { first: Offset, last: Offset } where first <= last

pub spec fn Window.has(self, offset: Int) -> Bool { @first <= offset <= @last }

// The line's value at an offset, multiplied by its length.
spec fn Line.scaled_value(self, offset: Int) -> Int { @start * @length + (@end - @start) * offset }

// Whether the line is less than one step from some position between `low` and `high`.
pub spec fn Line.touches(self, offset: Int, low: Int, high: Int) -> Bool {
  (low - 1) * @length < @scaled_value(offset) < (high + 1) * @length
}

// Returns the part of a window in which the joint can be both on the line and within its reach.
pub fn Line.narrow(self, window: Window, reach: Reach) -> Window? {
  claim if result is some(part) {
    window.first <= part.first
      and part.last <= window.last
      and @touches(part.first, reach.low, reach.high)
      and @touches(part.last, reach.low, reach.high)
  }

  claim every offset: Int {
    if window.has(offset) and @touches(offset, reach.low, reach.high) {
      result is some(part) and part.has(offset)
    }
  }

  // A falling line is mirrored, so that `rise * offset` has to lie strictly between the two bounds.
  (rise, near, far) = if @end >= @start {
    (@end - @start, reach.low - @start, reach.high - @start)
  } else {
    (@start - @end, @start - reach.high, @start - reach.low)
  }

  lower = i128(near - 1) * @length
  upper = i128(far + 1) * @length
  at_first = i128(rise) * window.first
  at_last = i128(rise) * window.last
  if at_last <= lower or at_first >= upper { return none }

  // Most joints don't narrow the window, and so need no division.
  first = if at_first > lower { window.first } else { Int(lower / rise + 1) }
  last = if at_last < upper { window.last } else { Int((upper - 1) / rise) }
  if first <= last { Window { first, last } } else { none }
}

// Returns the position within reach that's closest to the line.
pub fn Line.nearest(self, offset: Offset, reach: Reach) -> Position {
  require offset <= @length
  claim reach.low <= result <= reach.high
  claim if @touches(offset, reach.low, reach.high) { @touches(offset, result, result) }

  distance = Int((i128((@end - @start).abs()) * offset + @length / 2) / @length)
  rounded = if @end >= @start { @start + distance } else { @start - distance }
  rounded.clamp(reach.low, reach.high)
}

// The line's approximate value, which is only good for reports.
pub fn Line.estimate(self, offset: Offset) -> F64 {
  F64(@start) + F64(@end - @start) * (F64(offset) / F64(@length))
}
