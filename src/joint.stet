// A joint and its limits. Motion is planned in whole encoder steps and whole ticks.

pub const max_position = 1_000_000_000
pub const max_rate = 1_000_000_000_000

pub type Position = Int where -max_position <= it <= max_position
pub type Velocity = Int where -2 * max_position <= it <= 2 * max_position
pub type TickMs = Int where 1 <= it <= 1000

// A limit on speed or acceleration.
pub type Rate = Int where 1 <= it <= max_rate

// A joint as a client describes it, with its limits in steps and seconds.
pub data Rating { name: Text, low: Position, high: Position, speed: Rate, acceleration: Rate }
  where low <= high

// A joint with its limits in steps and ticks.
pub data Joint { name: Text, low: Position, high: Position, speed: Rate, acceleration: Rate }

// Returns none if a limit is less than a step a tick, since the joint could then never move.
pub fn Rating.per_tick(self, tick: TickMs) -> Joint? {
  claim (result is none) == (@speed * tick < 1000 or @acceleration * tick * tick < 1_000_000)

  // Each limit is the largest whole number that's within the rating.
  claim if result is some(joint) {
    joint.name == @name
      and joint.low == @low
      and joint.high == @high
      and joint.speed * 1000 <= @speed * tick < (joint.speed + 1) * 1000
      and joint.acceleration * 1_000_000 <= @acceleration * tick * tick
      and @acceleration * tick * tick < (joint.acceleration + 1) * 1_000_000
  }

  speed = try Rate.of(@speed * tick / 1000)
  acceleration = try Rate.of(@acceleration * tick * tick / 1_000_000)
  Joint { name: @name, low: @low, high: @high, speed, acceleration }
}

// Where a joint is at one tick, and how far it moved in that tick.
pub data Motion { position: Position, velocity: Velocity }

// The positions that a joint can choose from for its next tick.
pub data Reach { low: Position, high: Position } where low <= high

// The lowest and the highest position that the recording has taken a joint to within one tick.
pub data Span { low: Position, high: Position }

pub fn Span.at(position: Position) -> Span { Span { low: position, high: position } }

pub fn Span.including(self, position: Position) -> Span {
  Span { low: min(@low, position), high: max(@high, position) }
}

// The limits that one tick's move must never break.
pub spec fn Joint.allows(self, before: Motion, after: Motion) -> Bool {
  after.velocity == after.position - before.position
    and @low <= after.position <= @high
    and -@speed <= after.velocity <= @speed
    and -@acceleration <= after.velocity - before.velocity <= @acceleration
}

// Whether a move goes through a position, or misses it by too little to matter.
pub spec fn Joint.passes_by(self, position: Int, before: Int, after: Int) -> Bool {
  miss = max(position - max(before, after), min(before, after) - position)
  miss <= 1 or (miss * 1000 <= @high - @low and miss <= @speed and miss <= @acceleration)
}

// How far short of a pose the joint may turn back. Even a gentle gesture turns between two ticks,
// and with no tolerance each of those turns would slow it down.
pub fn Joint.tolerance(self) -> Rate { min(@range_tolerance(), min(@speed, @acceleration)) }

// The most that its tolerance can be, however strong its motor is.
pub fn Joint.range_tolerance(self) -> Rate { max((@high - @low) / 1000, 1) }

// Returns none if the joint is too fast to stay inside its range.
pub fn Joint.reach(self, motion: Motion) -> Reach? {
  claim every position: Position {
    (result is some(reach) and reach.low <= position <= reach.high)
      == @allows(motion, motion.moved_to(position))
  }

  claim if result is some(reach) {
    @allows(motion, motion.moved_to(reach.low)) and @allows(motion, motion.moved_to(reach.high))
  }

  low = max(@low, motion.position + max(motion.velocity - @acceleration, -@speed))
  high = min(@high, motion.position + min(motion.velocity + @acceleration, @speed))
  if low <= high { Reach { low, high } } else { none }
}

// Returns the part of a reach that a move can end in, if it has to take in a position after it has
// been all over a span. Returns none if there's no such part.
pub fn Joint.reach_by_way_of(self, position: Position, span: Span, reach: Reach) -> Reach? {
  proved require span.low <= span.high
  claim every end: Position {
    (result is some(part) and part.low <= end <= part.high)
      == (reach.low <= end <= reach.high
        and @passes_by(position, span.low, end)
        and @passes_by(position, span.high, end))
  }

  // Most poses are right on the way.
  if span.high <= position <= reach.low or reach.high <= position <= span.low { return reach }

  at_least = position - @tolerance()
  at_most = position + @tolerance()
  low = if span.low < at_least { max(reach.low, at_least) } else { reach.low }
  high = if span.high > at_most { min(reach.high, at_most) } else { reach.high }
  if low <= high { Reach { low, high } } else { none }
}

// Whether the joint is slow enough to stand still from the next tick on.
pub fn Joint.can_halt(self, motion: Motion) -> Bool { motion.velocity.abs() <= @acceleration }

// How many ticks of its hardest braking the joint needs, counting the first in which it stands
// still.
pub fn Joint.ticks_to_stop(self, motion: Motion) -> Int {
  motion.velocity.abs().ceil_div(@acceleration)
}

pub fn Motion.moved_to(self, position: Position) -> Motion {
  Motion { position, velocity: position - @position }
}
