// Names what slowed playback down. Nothing here affects the motion.
import ./joint { Joint, Motion, Rate, Span }
import ./path { Frame, Path, Time }

// The first four cases hold a joint's name.
pub type Slowdown =
  | speed(Text)
  | acceleration(Text)
  | turn(Text)
  | look_ahead(Text)
  | waiting_for_poses
  | stopping

// While a gesture plays, the blame goes to one of the robot's joints, or to a wait before the
// flush.
pub spec fn Slowdown.fits(self, joints: [Joint], is_flushed: Bool) -> Bool {
  match self {
    :speed(name) | :acceleration(name) | :turn(name) | :look_ahead(name) => any joint in joints {
      joint.name == name
    }
    :waiting_for_poses => not is_flushed
    :stopping => false
  }
}

// What kept playback from going faster.
pub type Obstacle =
  | move(Move)  // A faster frame, or the braking after it, needed a move that can't be made.
  | look_ahead  // A faster frame would still have been braking when the look-ahead ran out.

// One tick's move from `frame` to the recording at `time`. At the recorded speed, that tick would
// get as far as `tick_end`.
pub data Move { frame: Frame, time: Time, tick_end: Time }

pub spec fn Obstacle.is_on(self, path: Path) -> Bool {
  if self is :move(move) { move.is_on(path) } else { true }
}

spec fn Move.is_on(self, path: Path) -> Bool {
  path.covers(@frame.time)
    and @frame.time <= @time <= path.end()
    and @frame.time <= @tick_end <= path.end()
    and @frame.motions.size == path.joint_count
}

// The cause of a tick from `before` to `after` that this obstacle slowed.
pub fn Obstacle.cause(
  self,
  joints: [Joint],
  path: Path,
  before: Frame,
  after: Frame,
  is_flushed: Bool,
) -> Slowdown {
  proved require @is_on(path) and 0 < joints.size == path.joint_count
  proved require before.motions.size == joints.size and after.motions.size == joints.size
  claim result.fits(joints, is_flushed)

  match self {
    :move(move) => move.cause(joints, path, is_flushed)
    :look_ahead => look_ahead_cause(joints, before, after)
  }
}

// Blames the limit that the move would have broken by the largest factor. After a flush, the end of
// the path is the gesture's own, so the blame goes to the joint that needs room to stop.
fn Move.cause(self, joints: [Joint], path: Path, is_flushed: Bool) -> Slowdown {
  proved require @is_on(path) and 0 < joints.size == path.joint_count
  claim result.fits(joints, is_flushed)

  if @time == path.end() and not is_flushed { return :waiting_for_poses }

  strains = List.filled_by(joints.size, j => @strain(joints[j], j, path))
  worst = strains.find_max_by(strain => max(strain.turn, strain.of_motor()))
    else panic("a robot has at least one joint")
  name = joints[worst].name
  strain = strains[worst]

  // The turn wins a tie, since a stronger motor would then be no help.
  if strain.turn >= strain.of_motor() {
    if @overshoots(joints[worst], worst, path) { :acceleration(name) } else { :turn(name) }
  } else if strain.speed >= strain.acceleration {
    :speed(name)
  } else {
    :acceleration(name)
  }
}

// Blames the joint that needs the most ticks to stop.
fn look_ahead_cause(joints: [Joint], before: Frame, after: Frame) -> Slowdown {
  proved require 0 < joints.size == before.motions.size and after.motions.size == joints.size
  claim result.fits(joints, is_flushed: true)

  // The first of those that tie is found.
  ticks = List.filled_by(joints.size, j => joints[j].ticks_to_stop(after.motions[j]))
  slowest = ticks.find_max_by(count => count) else panic("a robot has at least one joint")
  joint = joints[slowest]

  // One that's already speeding up as hard as it may would be no faster with a longer look-ahead.
  gain = after.motions[slowest].velocity.abs() - before.motions[slowest].velocity.abs()
  if gain >= joint.acceleration { :acceleration(joint.name) } else { :look_ahead(joint.name) }
}

// How much of each limit a move would take, where 1 or more is too much.
data Strain { speed: F64, acceleration: F64, turn: F64 }

fn Strain.of_motor(self) -> F64 { max(@speed, @acceleration) }

fn Move.strain(self, joint: Joint, j: Size, path: Path) -> Strain {
  proved require @is_on(path) and j < path.joint_count

  target = path.estimate(@time, j)
  position = F64(@frame.motions[j].position)
  change = (target - position - F64(@frame.motions[j].velocity)).abs()

  // A turn between the two ticks may be too sharp to leave out. The joint's range, speed and
  // acceleration each bound the miss, so it counts against all three.
  var miss = 0.0, span = Span.at(@frame.motions[j].position)
  for pose in path.poses[path.segment_at(@frame.time)..path.segment_at(@time)] {
    passed = F64(pose.positions[j])
    miss = max(miss, max(passed - max(F64(span.low), target), min(F64(span.high), target) - passed))
    span = span.including(pose.positions[j])
  }

  Strain {
    speed: share_of(joint.speed, max((target - position).abs(), miss)),
    acceleration: share_of(joint.acceleration, max(change, miss)),
    turn: share_of(joint.range_tolerance(), miss),
  }
}

// Whether even its hardest braking would carry a joint past all that the recording does in the
// tick. Then it's too fast for the turn, whether or not a frame has to show that.
fn Move.overshoots(self, joint: Joint, j: Size, path: Path) -> Bool {
  proved require @is_on(path) and j < path.joint_count

  Motion { position, velocity } = @frame.motions[j]
  var furthest = (path.estimate(@tick_end, j) - F64(position)) * F64(velocity.sign())
  for pose in path.poses[path.segment_at(@frame.time)..path.segment_at(@tick_end)] {
    furthest = max(furthest, F64((pose.positions[j] - position) * velocity.sign()))
  }

  not joint.can_halt(@frame.motions[j])
    and furthest + 1.0 <= F64(velocity.abs() - joint.acceleration)
}

// Rounding lets a joint trail its line by almost a step. That comes off what's asked of it, since
// adding it to a limit of a step or two would make the joint look up to twice as strong as it is.
fn share_of(limit: Rate, steps: F64) -> F64 { (steps - 1.0) / F64(limit) }
