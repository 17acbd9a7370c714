// What smoothing does to one joint's position in one pose.
import ./history { Fraction, RadiusMs, max_denominator }
import ./joint { Position, max_position }

pub type Steps = Int where 0 <= it <= 1_000_000_000

// What a client has asked for one joint.
pub data Smoothing { radius_ms: RadiusMs = 0, max_steps: Steps = 0 }

pub fn Smoothing.is_on(self) -> Bool { @radius_ms > 0 and @max_steps > 0 }

// How long a pose is held back, so that all of its averages can be worked out.
pub fn delay_ms(smoothings: [Smoothing]) -> RadiusMs {
  claim every smoothing in smoothings { not smoothing.is_on() or smoothing.radius_ms <= result }
  claim result == 0
    or any smoothing in smoothings { smoothing.is_on() and smoothing.radius_ms == result }

  smoothings.filter(smoothing => smoothing.is_on()).map(smoothing => smoothing.radius_ms).max()
    else 0
}

spec fn is_average(fraction: Fraction) -> Bool {
  fraction.is_between(-max_position, max_position) and fraction.denominator <= max_denominator
}

pub data Smoothed { position: Position, is_capped: Bool }

// How far a gesture's poses were moved at most, and how many of them were capped.
pub data Tally { most_steps: Steps = 0, capped_count: Size = 0 }

// Moves a position toward the average around it, as far as the client allows.
pub fn Smoothing.apply(self, sent: Position, average: Fraction) -> Smoothed {
  proved require is_average(average)
  claim never panics
  claim (result.position - sent).abs() <= @max_steps

  // It stays in any range that has both the position and the average.
  claim every low: Position, high: Position {
    if low <= sent <= high and average.is_between(low, high) { low <= result.position <= high }
  }

  wanted = steps_to(average, sent)
  Smoothed {
    position: sent + wanted.clamp(-@max_steps, @max_steps),
    is_capped: wanted.abs() > @max_steps,
  }
}

// How far it is to the step that's nearest the average. A half goes toward the position.
fn steps_to(average: Fraction, position: Position) -> Int {
  proved require is_average(average)
  claim never panics
  claim 2 * ((position + result) * average.denominator - average.numerator).abs()
    <= average.denominator

  gap = average.numerator - position * average.denominator
  steps = Int((2 * gap.abs() + average.denominator - 1) / (2 * average.denominator))
  if gap < 0 { -steps } else { steps }
}
