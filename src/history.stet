// A gesture's recent poses as they were sent, and the exact averages of their straight lines.
import ./joint { Joint, Position, max_position }
import ./protocol { TimeMs, max_time_ms }
import ./rules

part proofs/history

const max_radius_ms = 250

// The time that an average takes in on each side of a pose, which the protocol calls MS.
pub type RadiusMs = Int where 0 <= it <= max_radius_ms

// An average divides a doubled area by twice its width, which is four radii. The area at each end
// is also a fraction, over the time between two poses. This bound keeps the arithmetic in an i128.
pub const max_denominator: i128 = 4 * i128(max_radius_ms) * max_time_ms * max_time_ms

pub data Fraction { numerator: i128, denominator: i128 }

pub spec fn Fraction.is_between(self, low: Int, high: Int) -> Bool {
  @denominator > 0 and low * @denominator <= @numerator <= high * @denominator
}

// `areas` has twice the area under each joint's lines since the gesture began, which is a whole
// number. With those, an average costs about the same however many poses it takes in.
pub data Sample { time: TimeMs, positions: List<Position>, areas: List<Int> }

pub type History { pub readonly joints: List<Joint>, pub readonly samples: List<Sample> }
  claim @samples.size > 0
  claim every sample in @samples {
    rules.is_in_range(@joints, sample.positions) and sample.areas.size == @joints.size
  }
  claim every i in 0..@samples.size {
    every later in i + 1..@samples.size { @samples[i].time < @samples[later].time }
  }
  claim every sample in @samples {
    every area in sample.areas { area.abs() <= 2 * max_position * sample.time }
  }
  claim every i in 0..@samples.size {
    every later in i..@samples.size { fits_ranges(@joints, @samples[i], @samples[later]) }
  }

// The area between two poses is one that a joint could cover without leaving its range.
spec fn fits_ranges(joints: [Joint], start: Sample, end: Sample) -> Bool {
  start.areas.size == joints.size and end.areas.size == joints.size and every j in 0..joints.size {
    fits_range(joints[j], end.areas[j] - start.areas[j], end.time - start.time)
  }
}

spec fn fits_range(joint: Joint, doubled_area: Int, width: Int) -> Bool {
  2 * joint.low * width <= doubled_area <= 2 * joint.high * width
}

pub fn History.new(joints: [Joint], time: TimeMs, positions: [Position]) -> History {
  proved require rules.is_in_range(joints, positions)

  History { joints, samples: [Sample { time, positions, areas: List.filled(joints.size, 0) }] }
}

pub fn History.last(self) -> read Sample { @samples[@samples.size - 1] }

pub fn History.push(edit self, time: TimeMs, positions: [Position]) {
  proved require time > @last().time and rules.is_in_range(@joints, positions)
  claim never panics
  claim @joints == old @joints and @samples[..@samples.size - 1] == old @samples
  claim @last().time == time and @last().positions == positions

  last = @last()
  areas = List.filled_by(@joints.size, j => {
    last.areas[j] + (last.positions[j] + positions[j]) * (time - last.time)
  })

  prove every sample in @samples {
    every j in 0..@joints.size {
      fits_range(@joints[j], areas[j] - sample.areas[j], time - sample.time)
    }
  }

  @samples.push(Sample { time, positions, areas })
}

// Drops the poses that the lines from this time on don't need.
pub fn History.forget_before(edit self, time: Int) {
  claim @joints == old @joints and @samples.size <= (old @samples).size
  claim @samples == (old @samples)[(old @samples).size - @samples.size..]
  claim @samples[0].time <= time or @samples == old @samples

  passed = @samples.partition_point(sample => sample.time <= time)
  if passed > 1 { @samples.remove_range(0, passed - 1) }
}

// Joint `j`'s average over time, from `radius` before pose `at` to `radius` after it.
pub fn History.average(self, at: Size, j: Size, radius: RadiusMs) -> Fraction {
  proved require at < @samples.size and j < @joints.size and radius > 0
  proved require @samples[0].time + radius <= @samples[at].time <= @last().time - radius
  claim never panics
  claim result.is_between(@joints[j].low, @joints[j].high)
  claim result.denominator <= max_denominator

  center = @samples[at]
  first = @samples.partition_point(sample => sample.time <= center.time - radius)
  last = @samples.partition_point(sample => sample.time < center.time + radius) - 1
  before = end_area(@samples[first], @samples[first - 1], j, center.time - radius)
  after = end_area(@samples[last], @samples[last + 1], j, center.time + radius)
  between = @samples[last].areas[j] - @samples[first].areas[j]

  spec width_before = @samples[first].time - (center.time - radius)
  spec width_after = center.time + radius - @samples[last].time
  proof ends_add(@joints[j], before, width_before, after, width_after, between, 2 * radius)

  // The areas are doubled, and so is the radius, to give the time that they cover.
  common = before.denominator * after.denominator
  Fraction {
    numerator: before.numerator * after.denominator
      + after.numerator * before.denominator
      + between * common,
    denominator: 4 * radius * common,
  }
}

// Twice the area under a joint's line from one pose toward its neighbor, as far as some time.
fn end_area(inner: Sample, outer: Sample, j: Size, time: Int) -> Fraction {
  proved require j < inner.positions.size and j < outer.positions.size
  proved require inner.time < time <= outer.time or outer.time <= time < inner.time
  proved require (time - inner.time).abs() <= max_radius_ms
  claim never panics
  claim 0 < result.denominator <= max_time_ms
  claim result.numerator.abs() <= 2 * max_radius_ms * max_position * result.denominator
  claim every joint: Joint {
    if joint.low <= min(inner.positions[j], outer.positions[j])
        and max(inner.positions[j], outer.positions[j]) <= joint.high {
      fits_range(joint, result.numerator, (time - inner.time).abs() * result.denominator)
    }
  }

  length = i128((outer.time - inner.time).abs())
  width = i128((time - inner.time).abs())
  height = inner.positions[j] * (2 * length - width) + outer.positions[j] * width
  prove 2 * min(inner.positions[j], outer.positions[j]) * length
    <= height
    <= 2 * max(inner.positions[j], outer.positions[j]) * length
  prove height.abs() <= 2 * max_position * length
  prove every joint: Joint {
    if joint.low <= min(inner.positions[j], outer.positions[j])
        and max(inner.positions[j], outer.positions[j]) <= joint.high {
      fits_range(joint, width * height, width * length)
    }
  } by {
    area_scales(joint, height, length, width)
  }

  Fraction { numerator: width * height, denominator: length }
}
