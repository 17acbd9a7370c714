// What one client has set up, and the rules for its commands. Nothing here waits.
import ./joint { Joint, Position, Rating, TickMs }
import ./path { Pose, standing_pose_count }
import ./playback { Playback }
import ./protocol { Refusal, Report, Summary, TimeMs, TimedPose }
import ./rules
import ./smoothing { Smoothing }

part proofs/session

const max_joints = 64

// All that a client has said about one joint.
data Setup { joint: Joint, smoothing: Smoothing }

pub type Session {
  tick: TickMs? = none,
  setups: List<Setup> = [],    // in the order that the joints were added
  playback: Playback? = none,  // from the first accepted pose on
}
  claim @tick is not none or @setups.is_empty()
  claim every j in 0..@setups.size {
    every earlier in 0..j { @setups[earlier].joint.name != @setups[j].joint.name }
  }
  claim if @playback is some(playback) {
    playback.player.joints == @joints() and @tick == playback.player.tick
  }
  claim if @playback?.gesture is some(gesture) { gesture.smoother.smoothings == @smoothings() }

spec fn Session.joints(self) -> [Joint] { @setups.map(setup => setup.joint) }

spec fn Session.smoothings(self) -> [Smoothing] { @setups.map(setup => setup.smoothing) }

// This gesture's accepted poses, as they were sent.
spec fn Session.sent(self) -> [TimedPose] {
  playback = @playback else return []
  playback.sent()
}

// A robot that had been placed hasn't moved, and has the same limits.
spec fn Session.is_unmoved_since(self, earlier: Session) -> Bool {
  before = earlier.playback else return true
  @playback is some(playback) and playback.is_unmoved_since(before)
}

spec fn Session.accepts_joint(self, rating: Rating) -> Bool {
  @tick is some(tick)
    and rating.per_tick(tick) is not none
    and @playback is none
    and @setups.size < 64
    and every joint in @joints() { joint.name != rating.name }
}

spec fn Session.accepts_limits(self, rating: Rating) -> Bool {
  @tick is some(tick)
    and rating.per_tick(tick) is not none
    and not @is_playing()
    and any j in 0..@setups.size {
      @setups[j].joint.name == rating.name
        and if @playback is some(playback) {
          rating.low <= playback.player.frame.motions[j].position <= rating.high
        } else {
          true
        }
    }
}

spec fn Session.accepts_pose(self, time: TimeMs, positions: [Position]) -> Bool {
  @tick is not none
    and @setups.size > 0
    and rules.is_in_range(@joints(), positions)
    and if @sent().last() is some(last) { last.time < time } else { true }
}

// This pose has begun a gesture or been added to it, and its other poses are as they were.
spec fn Session.has_recorded(self, time: TimeMs, positions: [Position], earlier: Session) -> Bool {
  playback = @playback else return false
  if @sent() != earlier.sent() + [TimedPose { time, positions }] { return false }
  match earlier.playback {
    some(before) if before.is_playing() => playback.extends(before)
    some(_) => playback.begins_with(time, positions)
    none => playback.begins_with(time, positions)
      and rules.is_at_rest_on(playback.player.frame, positions)
  }
}

spec fn Session.has_released(self, report: Report, earlier: Session) -> Bool {
  earlier.playback is some(before)
    and @playback is some(playback)
    and playback.has_released(report, before)
}

pub spec fn Session.is_playing(self) -> Bool {
  @playback is some(playback) and playback.is_playing()
}

pub spec fn Session.is_flushed(self) -> Bool {
  @playback is some(playback) and playback.is_flushed()
}

pub spec fn Session.is_at_rest(self) -> Bool {
  playback = @playback else return true
  every motion in playback.player.frame.motions { motion.velocity == 0 }
}

spec fn Session.is_on_last_pose(self) -> Bool {
  playback = @playback else return true
  playback.player.recording.last() is some(pose)
    and rules.is_at_rest_on(playback.player.frame, pose.positions)
}

// The recording has a pose for each of these, and the robot rests on the last, just as it was sent.
spec fn Session.has_played(self, sent: [TimedPose]) -> Bool {
  @playback is some(playback)
    and playback.player.recording.size == standing_pose_count + sent.size
    and sent.last() is some(last)
    and rules.is_at_rest_on(playback.player.frame, last.positions)
}

pub fn Session.new() -> Session { Session {} }

pub fn Session.set_tick(edit self, tick: TickMs) {
  claim succeeds == (old @tick is none)
  claim if succeeds { @tick == tick and @setups == old @setups }

  claim identical(@playback, old @playback)
  claim if fails { identical(self, old self) }

  if @tick is not none { fail Refusal.tick_already_set }
  @tick = tick
}

pub fn Session.add_joint(edit self, rating: Rating) {
  claim succeeds == (old self).accepts_joint(rating)
  claim @tick == old @tick
  claim if succeeds {
    @tick is some(ms)
      and rating.per_tick(ms) is some(joint)
      and @setups
        == old @setups + [Setup { joint, smoothing: Smoothing { radius_ms: 0, max_steps: 0 } }]
  }

  claim identical(@playback, old @playback)
  claim if fails { identical(self, old self) }

  tick = @tick else fail Refusal.tick_not_set
  if @playback is not none { fail Refusal.joints_are_fixed }
  if @setups.size >= max_joints { fail Refusal.too_many_joints }
  if @setups.any(setup => setup.joint.name == rating.name) { fail Refusal.duplicate_joint }
  joint = rating.per_tick(tick) else fail Refusal.limit_below_one_step
  @setups.push(Setup { joint, smoothing: Smoothing {} })
}

// Returns the named joint's place. Its setup may only change between gestures.
fn Session.find_to_change(self, name: Str) -> Size {
  at = @setups.find_where(setup => setup.joint.name == name) else fail Refusal.unknown_joint
  if @playback?.gesture is not none { fail Refusal.gesture_in_progress }
  at
}

pub fn Session.set_limits(edit self, rating: Rating) {
  claim succeeds == (old self).accepts_limits(rating)

  // The named joint has the new limits, in its old place, and the others are as they were.
  claim if succeeds {
    @tick is some(ms) and @setups.size == (old @setups).size and every j in 0..@setups.size {
      if (old @setups)[j].joint.name == rating.name {
        rating.per_tick(ms) == @setups[j].joint
      } else {
        @setups[j].joint == (old @setups)[j].joint
      }
    }
  }

  claim @tick == old @tick and @smoothings() == (old self).smoothings()
  claim @is_playing() == (old self).is_playing()
  claim if fails { identical(self, old self) }

  // The robot isn't moved or hurried, and is never left moving with limits that it didn't plan for.
  claim @playback?.player.frame.motions == old @playback?.player.frame.motions
  claim @playback?.next_tick == old @playback?.next_tick
  claim if succeeds { @is_at_rest() }

  at = @find_to_change(rating.name)
  tick = @tick else panic("a joint is only added after the tick")
  joint = rating.per_tick(tick) else fail Refusal.limit_below_one_step
  if edit @playback is some(playback) {
    // The next gesture starts from here, so its frames would have to leave the range or jump.
    position = playback.player.frame.motions[at].position
    if not (joint.low <= position <= joint.high) { fail Refusal.out_of_range(joint.name) }
    playback.replace_joint(at, joint)
  }

  @setups[at].joint = joint
}

pub fn Session.set_smoothing(edit self, name: Str, smoothing: Smoothing) {
  claim succeeds == (@joints().any(joint => joint.name == name) and not (old self).is_playing())
  claim if succeeds {
    any j in 0..@setups.size {
      @setups[j].joint.name == name
        and @setups[j].smoothing == smoothing
        and every other in 0..@setups.size {
          other == j or @setups[other].smoothing == (old @setups)[other].smoothing
        }
    }
  }

  claim @tick == old @tick
    and @joints() == (old self).joints()
    and identical(@playback, old @playback)
  claim if fails { identical(self, old self) }

  at = @find_to_change(name)
  @setups[at].smoothing = smoothing
}

// The session's first pose says where the robot stands.
pub fn Session.add_pose(edit self, time: TimeMs, positions: [Position], now: MonotonicTime) {
  proved require not @is_flushed()
  claim @is_unmoved_since(old self) and @setups == old @setups and @tick == old @tick
  claim @is_playing() == (succeeds or (old self).is_playing())
  claim succeeds == (old self).accepts_pose(time, positions)
  claim if succeeds { @has_recorded(time, positions, old self) }

  // With no smoothing, it's played as it was sent, and isn't held back.
  claim if succeeds and @smoothings().all(each => each.radius_ms == 0 or each.max_steps == 0) {
    @playback is some(playback) and playback.ends_with(time, positions)
  }

  claim if fails { identical(self, old self) }

  tick = @tick else fail Refusal.tick_not_set
  pose = TimedPose { time, positions }
  @check_pose(pose)

  var playback =
    @playback.take() else Playback.new(@setups.map(setup => setup.joint), tick, positions, now)
  if playback.gesture is none {
    playback.begin_gesture(pose, @setups.map(setup => setup.smoothing), now)
  } else {
    playback.extend_gesture(pose)
  }

  @playback = playback
}

// Fails with the first reason that there is to refuse the pose.
fn Session.check_pose(self, pose: TimedPose) {
  claim succeeds == @accepts_pose(pose.time, pose.positions)

  if @setups.is_empty() { fail Refusal.no_joints }
  if pose.positions.size != @setups.size { fail Refusal.wrong_joint_count }
  for j, Setup { joint, .. } in @setups {
    if not (joint.low <= pose.positions[j] <= joint.high) { fail Refusal.out_of_range(joint.name) }
  }

  if @last_pose_time() is some(last) and pose.time <= last { fail Refusal.time_not_increasing }
}

// Returns a summary at once if there's nothing to play. Otherwise it follows the last frame.
pub fn Session.flush(edit self) -> Summary? {
  claim if (old @playback) is some(before) {
    @playback is some(playback) and playback.player.extends(before.player)
  }

  claim @playback?.next_tick == old @playback?.next_tick
  claim @sent() == (old self).sent() and @setups == old @setups
  claim @is_playing() == (old self).is_playing() and (result is none) == @is_playing()
  claim if result is not none { @is_on_last_pose() and identical(self, old self) }

  if edit @playback is some(playback) and playback.flush() { return none }
  Summary { frame_count: 0, lag_ms: 0 }
}

pub fn Session.next_frame_due(self) -> MonotonicTime? {
  claim if @is_playing() { result == @playback?.next_tick } else { result is none }
  claim result is not none or @is_at_rest()

  @playback?.next_frame_due()
}

pub fn Session.next_frame(edit self) -> Report {
  proved require @is_playing()
  claim @has_released(result, old self)
  claim @playback is some(playback)
    and (old @playback) is some(before)
    and playback.has_explained(result, before)

  // So the smoothed poses don't depend on how many frames come between the commands.
  claim identical(@playback?.gesture?.smoother, old @playback?.gesture?.smoother)
  claim @setups == old @setups

  edit playback = @playback else panic("a frame is only due after a pose")
  playback.next_frame()
}

pub fn Session.next_braking_frame(edit self) -> Report? {
  claim if result is some(report) {
    @has_released(report, old self)
  } else {
    @is_at_rest() and identical(self, old self)
  }

  edit playback = @playback else return none
  playback.next_braking_frame()
}

pub fn Session.finish_gesture(edit self) -> Summary? {
  claim identical(@playback?.player, old @playback?.player)
  claim @playback?.next_tick == old @playback?.next_tick
  claim if result is some(summary) {
    @is_on_last_pose() and (old @playback) is some(playback) and playback.is_summed_up_by(summary)
  }

  claim if result is none { identical(self, old self) } else { @has_played((old self).sent()) }
  claim @setups == old @setups

  edit playback = @playback else return none
  playback.finish()
}

pub fn Session.takes_commands(self) -> Bool { @playback?.takes_commands() else true }

// Whether a further pose or a flush could change the next frame.
pub fn Session.is_short_of_poses(self) -> Bool { @playback?.player.sees_last_pose() else false }

pub fn Session.is_starved(self) -> Bool { @playback?.is_starved() else false }

// The TIME of this gesture's last accepted pose.
pub fn Session.last_pose_time(self) -> TimeMs? { @playback?.gesture?.smoother.last_time() }
