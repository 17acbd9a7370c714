// What one client has set up, and the rules for its commands. Nothing here waits.
import ./joint { Joint, Position, Rating, TickMs }
import ./playback { Playback }
import ./protocol { Refusal, Summary, TimeMs }

const max_joints = 64

pub type Session {
  tick: TickMs? = none,
  joints: List<Joint> = [],
  pub playback: Playback? = none,  // from the first accepted pose on
}

pub fn Session.new() -> Session { Session {} }

pub fn Session.set_tick(edit self, tick: TickMs) {
  claim if fails { identical(self, old self) }

  if @tick is not none { fail Refusal.tick_already_set }
  @tick = tick
}

pub fn Session.add_joint(edit self, rating: Rating) {
  claim if fails { identical(self, old self) }

  tick = @tick else fail Refusal.tick_not_set
  if @playback is not none { fail Refusal.joints_are_fixed }
  if @joints.size >= max_joints { fail Refusal.too_many_joints }
  if @joints.any(joint => joint.name == rating.name) { fail Refusal.duplicate_joint }
  @joints.push(rating.per_tick(tick) else fail Refusal.limit_below_one_step)
}

// The session's first pose says where the robot stands.
pub fn Session.add_pose(edit self, time: TimeMs, positions: [Position], now: MonotonicTime) {
  claim if fails { identical(self, old self) }

  tick = @tick else fail Refusal.tick_not_set
  if @joints.is_empty() { fail Refusal.no_joints }
  if positions.size != @joints.size { fail Refusal.wrong_joint_count }
  for j, joint in @joints {
    if not (joint.low <= positions[j] <= joint.high) { fail Refusal.out_of_range(joint.name) }
  }

  if edit @playback is some(playback) { return playback.add_pose(time, positions, now) }
  @playback = Playback.new(@joints, tick, time, positions, now)
}

// Returns a summary at once if there's nothing to play. Otherwise it follows the last frame.
pub fn Session.flush(edit self) -> Summary? {
  if edit @playback is some(playback) and playback.flush() { return none }
  Summary { frame_count: 0, lag_ms: 0 }
}

pub fn Session.takes_commands(self) -> Bool { @playback?.takes_commands() else true }

pub fn Session.is_starved(self) -> Bool { @playback?.is_starved() else false }
