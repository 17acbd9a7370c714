// A gesture's recent poses as they were sent, and the exact averages of their straight lines.
import ./joint { Joint, Position }
import ./protocol { TimeMs }
import ./rules

// How far an average reaches on each side of a pose.
pub type ReachMs = Int where 0 <= it <= 250

pub data Fraction { numerator: i128, denominator: i128 }

// `areas` has twice the area under each joint's lines since the gesture began, which is a whole
// number. With those, an average costs about the same however many poses it takes in.
pub data Sample { time: TimeMs, positions: List<Position>, areas: List<Int> }

pub type History { pub readonly joints: List<Joint>, pub readonly samples: List<Sample> }
  claim @samples.size > 0
  claim every sample in @samples {
    rules.is_in_range(@joints, sample.positions) and sample.areas.size == @joints.size
  }
  claim every i in 0..@samples.size {
    every later in i + 1..@samples.size { @samples[i].time < @samples[later].time }
  }

pub fn History.new(joints: [Joint], time: TimeMs, positions: [Position]) -> History {
  proved require rules.is_in_range(joints, positions)

  History { joints, samples: [Sample { time, positions, areas: List.filled(joints.size, 0) }] }
}

pub fn History.last(self) -> read Sample { @samples[@samples.size - 1] }

pub fn History.push(edit self, time: TimeMs, positions: [Position]) {
  proved require time > @last().time and rules.is_in_range(@joints, positions)

  last = @last()
  areas = List.filled_by(@joints.size, j => {
    last.areas[j] + (last.positions[j] + positions[j]) * (time - last.time)
  })

  @samples.push(Sample { time, positions, areas })
}

// Drops the poses that the lines from this time on don't need.
pub fn History.forget_before(edit self, time: Int) {
  passed = @samples.partition_point(sample => sample.time <= time)
  if passed > 1 { @samples.remove_range(0, passed - 1) }
}

// Joint `j`'s average over time, from `reach` before pose `at` to `reach` after it.
pub fn History.average(self, at: Size, j: Size, reach: ReachMs) -> Fraction {
  proved require at < @samples.size and j < @joints.size and reach > 0
  proved require @samples[0].time + reach <= @samples[at].time <= @last().time - reach

  center = @samples[at]
  first = @samples.partition_point(sample => sample.time <= center.time - reach)
  last = @samples.partition_point(sample => sample.time < center.time + reach) - 1
  before = end_area(@samples[first], @samples[first - 1], j, center.time - reach)
  after = end_area(@samples[last], @samples[last + 1], j, center.time + reach)
  between = @samples[last].areas[j] - @samples[first].areas[j]

  // The areas are doubled, and so is the reach, to give the time that they cover.
  common = before.denominator * after.denominator
  Fraction {
    numerator: before.numerator * after.denominator
      + after.numerator * before.denominator
      + between * common,
    denominator: 4 * reach * common,
  }
}

// Twice the area under a joint's line from one pose toward its neighbor, as far as some time.
fn end_area(inner: Sample, outer: Sample, j: Size, time: Int) -> Fraction {
  length = i128((outer.time - inner.time).abs())
  width = i128((time - inner.time).abs())
  Fraction {
    numerator: width * (inner.positions[j] * (2 * length - width) + outer.positions[j] * width),
    denominator: length,
  }
}
