// Plays a path one tick at a time, as fast as the joints allow and no faster than it was recorded.
//
// The player always holds a plan: the frames that would brake the robot to rest on the poses that
// it has. It takes a faster frame only once it has found such a plan for that frame too.
import ./joint { Joint, Motion, Position, TickMs }
import ./path { Frame, Path, Pose, Time, units_per_ms }
import ./stepping

// How far the player looks ahead. It goes no faster than it can stop from within both limits.
const max_look_ahead_ms = 2000
const max_look_ahead_ticks = 250

// How many times the gap between a safe frame and an unsafe one is halved.
const search_rounds = 6

pub type Player {
  pub readonly joints: List<Joint>,
  pub readonly tick: TickMs,
  pub readonly path: Path,
  pub readonly frame: Frame,  // the frame that was released last
  plan: List<Frame>,          // Once these have been played, every joint can halt.
}

// A player whose robot stands at these positions.
pub fn Player.new(take joints: List<Joint>, tick: TickMs, positions: [Position]) -> Player {
  frame = Frame { time: 0, motions: positions.map(position => Motion { position, velocity: 0 }) }
  Player { joints, tick, path: Path.new(positions), frame, plan: [] }
}

pub fn Player.add_pose(edit self, take pose: Pose) {
  proved require pose.time > @path.end() and pose.positions.size == @joints.size

  @path.push(pose)
}

pub fn Player.is_at_rest(self) -> Bool { @frame.motions.all(motion => motion.velocity == 0) }

// Whether the robot is at rest on the last pose.
pub fn Player.has_arrived(self) -> Bool { @frame.time == @path.end() and @is_at_rest() }

// Moves on by one tick, as far along the path as is safe.
pub fn Player.advance(edit self) {
  if @faster_plan() is some(plan) { @plan = plan }
  @follow_plan()
}

// Moves on by one tick without looking for a faster plan, which brakes the robot.
pub fn Player.follow_plan(edit self) {
  @frame = if @plan.is_empty() { halted(@frame) } else { @plan.remove(0) }
  @path.forget_before(@frame.time)
}

fn halted(frame: Frame) -> Frame {
  Frame { time: frame.time, motions: frame.motions.map(motion => motion.moved_to(motion.position)) }
}

// Searches between the plan's next frame, which is safe, and the latest that the joints can reach.
fn Player.faster_plan(self) -> List<Frame>? {
  fastest = try stepping.next_frame(@joints, @path, @frame, @tick_after(@frame), :latest)
  if @plan_from(fastest) is some(plan) { return plan }

  var safe = @plan.first()?.time else @frame.time, unsafe = fastest.time, best: List<Frame>? = none
  for _ in 0..search_rounds {
    middle = safe + (unsafe - safe) / 2
    if stepping.next_frame(@joints, @path, @frame, middle, :latest) is some(first)
        and @plan_from(first) is some(plan) {
      best = plan
      safe = middle
    } else {
      unsafe = middle
    }
  }

  best
}

// Returns `first` and then the frames that brake as hard as they can, or none if those don't stop.
fn Player.plan_from(self, take first: Frame) -> List<Frame>? {
  look_ahead = min(max_look_ahead_ms / @tick, max_look_ahead_ticks)
  var plan = List<Frame>(), last = first
  while not @can_halt(last) {
    if plan.size >= look_ahead { return none }
    next = try stepping.next_frame(@joints, @path, last, @tick_after(last), :earliest)
    plan.push(replace(edit last, next))
  }

  plan.push(last)
  plan
}

fn Player.can_halt(self, frame: Frame) -> Bool {
  for j, joint in @joints {
    if not joint.can_halt(frame.motions[j]) { return false }
  }

  true
}

// The moment that would follow a frame at the recorded speed.
fn Player.tick_after(self, frame: Frame) -> Time {
  min(frame.time + @tick * units_per_ms, @path.end())
}
