// Plays one gesture after another on the same robot, and keeps each one's clock and lag.
import ./joint { Joint, Position, TickMs }
import ./path { Pose, standing_pose_count, units_per_ms }
import ./player { Player }
import ./protocol { Report, Summary, TimeMs, TimedPose }
import ./rules
import ./slowdown { Slowdown }
import ./smoother { Smoother }
import ./smoothing { Smoothing }

// A gesture's first frame waits this long, so that a live stream has poses to look ahead at. It
// also waits for as long as smoothing holds those poses back.
const start_delay = 200ms

// Further poses wait in the socket. Even 1 ms apart, this many cover the player's look-ahead.
const max_queued_poses = 4096

// At the shortest tick, this many take over 100,000 years.
type FrameCount = Int where 0 <= it <= 1 << 52

pub fn too_many_frames() -> never { panic("a gesture has more frames than can be counted") }

// A gesture runs from its first pose to the end of its flush.
pub data Gesture {
  smoother: Smoother,  // Each pose goes through this on its way to the player.
  first_pose_ms: TimeMs,
  frame_count: FrameCount = 0,
  lag_ms: Int = 0,
  is_flushed: Bool = false,
}

pub type Playback {
  pub readonly player: Player,
  pub readonly gesture: Gesture?,
  pub readonly next_tick: MonotonicTime,  // Even a new gesture's first frame waits for this.
}
  // Between gestures, the robot is at rest on the last pose.
  claim @gesture is not none or @player.has_arrived()
  claim @has_true_lag()

  // What's played is the smoothed poses, and none is held back for longer than it has to be.
  claim if @gesture is some(gesture) {
    gesture.feeds(@player) and not gesture.smoother.can_release(gesture.is_flushed)
  }

// Where a time on the client's clock falls in the recording. Its first pose is one tick in.
spec fn Gesture.moment_of(self, time_ms: Int, tick: TickMs) -> Int {
  (time_ms - @first_pose_ms + tick) * units_per_ms
}

// The player has just the poses that the smoother has released, each at its time.
spec fn Gesture.feeds(self, player: Player) -> Bool {
  poses = @smoother.released
  player.joints == @smoother.history.joints
    and poses.size > 0
    and @first_pose_ms == poses[0].time
    and player.recording.size == standing_pose_count + poses.size
    and every i in 0..poses.size {
      recorded = player.recording[standing_pose_count + i]
      recorded.time == @moment_of(poses[i].time, player.tick)
        and recorded.positions == poses[i].positions
    }
}

// Only its poses may have changed since an earlier state.
spec fn Gesture.continues(self, earlier: Gesture) -> Bool {
  identical(self, Gesture { ..earlier, smoother: @smoother })
    and @smoother.is_set_up_like(earlier.smoother)
}

// The last frame shows the moment at which it was due, less the lag, which is rounded down to a
// millisecond. A flushed gesture stays on its last pose once that moment is past it.
pub spec fn Playback.has_true_lag(self) -> Bool {
  gesture = @gesture else return true
  shown_ms = gesture.first_pose_ms + (gesture.frame_count - 1) * @player.tick - gesture.lag_ms
  shown = gesture.moment_of(shown_ms, @player.tick)
  shown - units_per_ms < @player.frame.time <= shown
    or (@has_played_out() and @player.frame.time <= shown)
}

spec fn Playback.has_played_out(self) -> Bool {
  @is_flushed() and @player.recording.last()?.time == @player.frame.time
}

// The report has the next number and the true lag, which only grows in a tick that was slowed.
spec fn Playback.has_counted(self, report: Report, earlier: Playback) -> Bool {
  @gesture is some(gesture)
    and earlier.gesture is some(before)
    and identical(gesture.smoother, before.smoother)
    and gesture.first_pose_ms == before.first_pose_ms
    and gesture.is_flushed == before.is_flushed
    and report.number == before.frame_count == gesture.frame_count - 1
    and report.lag_ms == gesture.lag_ms >= before.lag_ms
    and @has_true_lag()
    and if report.slowdown is none or @has_played_out() {
      report.lag_ms == before.lag_ms
    } else {
      true
    }
}

pub spec fn Playback.is_summed_up_by(self, summary: Summary) -> Bool {
  @gesture is some(gesture)
    and summary.frame_count == gesture.frame_count
    and summary.lag_ms == gesture.lag_ms
}

pub spec fn Playback.is_playing(self) -> Bool { @gesture is not none }

pub spec fn Playback.is_flushed(self) -> Bool { @gesture is some(gesture) and gesture.is_flushed }

// This gesture's accepted poses, as they were sent.
pub spec fn Playback.sent(self) -> [TimedPose] {
  gesture = @gesture else return []
  gesture.smoother.sent
}

pub spec fn Playback.ends_with(self, time: TimeMs, positions: [Position]) -> Bool {
  @gesture is some(gesture)
    and @player.recording.last() is some(pose)
    and pose.time == gesture.moment_of(time, @player.tick)
    and pose.positions == positions
}

// A gesture has just begun. Its recording leads from where the robot stands to this pose.
pub spec fn Playback.begins_with(self, time: TimeMs, positions: [Position]) -> Bool {
  @gesture is some(Gesture { first_pose_ms, frame_count: 0, lag_ms: 0, is_flushed: false, .. })
    and first_pose_ms == time
    and @player.frame.time == 0
    and @player.recording.size == standing_pose_count + 1
    and @player.recording[standing_pose_count - 1].time == 0
    and rules.is_at_rest_on(@player.frame, @player.recording[standing_pose_count - 1].positions)
    and @ends_with(time, positions)
}

// All that has happened since an earlier state is that poses may have been added after the others.
pub spec fn Playback.extends(self, earlier: Playback) -> Bool {
  @gesture is some(gesture)
    and earlier.gesture is some(before)
    and gesture.continues(before)
    and @next_tick == earlier.next_tick
    and @player.extends(earlier.player)
}

// The robot hasn't moved since an earlier state, has the same limits, and won't move any sooner.
pub spec fn Playback.is_unmoved_since(self, earlier: Playback) -> Bool {
  @player.frame.motions == earlier.player.frame.motions
    and @player.joints == earlier.player.joints
    and @player.tick == earlier.player.tick
    and @next_tick >= earlier.next_tick
}

// The robot has moved by one tick since an earlier state, and the report gives its positions.
pub spec fn Playback.has_released(self, report: Report, earlier: Playback) -> Bool {
  @player.is_tick_after(earlier.player)
    and @next_tick == earlier.next_tick + Duration.from_ms(@player.tick)
    and @has_counted(report, earlier)
    and report.positions == @player.frame.motions.map(motion => motion.position)
}

// The report has a cause just when the tick was slowed.
pub spec fn Playback.has_explained(self, report: Report, earlier: Playback) -> Bool {
  is_on_time = @player.frame.time - earlier.player.frame.time == @player.tick * units_per_ms
    or @has_played_out()
  slowdown = report.slowdown else return is_on_time
  not is_on_time and slowdown.fits(@player.joints, @is_flushed())
}

// A robot that stands at these positions, and has yet to play a gesture.
pub fn Playback.new(
  joints: [Joint],
  tick: TickMs,
  positions: [Position],
  now: MonotonicTime,
) -> Playback {
  proved require joints.size > 0 and rules.is_in_range(joints, positions)
  claim result.player.joints == joints and result.player.tick == tick
  claim not result.is_playing() and rules.is_at_rest_on(result.player.frame, positions)

  Playback { player: Player.new(joints, tick, positions), gesture: none, next_tick: now }
}

// The first pose is due one tick after the robot's rest. If it's somewhere else, the player
// stretches that tick like any other, so the robot never jumps between gestures.
pub fn Playback.begin_gesture(
  edit self,
  first: TimedPose,
  smoothings: [Smoothing],
  now: MonotonicTime,
) {
  proved require not @is_playing() and rules.is_in_range(@player.joints, first.positions)
  proved require smoothings.size == @player.joints.size
  claim @is_unmoved_since(old self) and @begins_with(first.time, first.positions)
  claim @sent() == [first] and @gesture?.smoother.smoothings == smoothings

  smoother = Smoother.new(@player.joints, smoothings, first)
  @next_tick = max(@next_tick, now + start_delay + Duration.from_ms(smoother.delay_ms))
  @player.rewind()
  @player.add_pose(Pose { time: @player.tick * units_per_ms, positions: first.positions })
  @gesture = Gesture { smoother, first_pose_ms: first.time }
}

pub fn Playback.extend_gesture(edit self, pose: TimedPose) {
  proved require @is_playing() and not @is_flushed()
  proved require rules.is_in_range(@player.joints, pose.positions)
  proved require @sent().last() is some(last) and last.time < pose.time
  claim @extends(old self) and @sent() == (old self).sent() + [pose]

  edit gesture = @gesture else panic("a gesture has begun")
  gesture.smoother.hold(pose)
  gesture.release_poses(edit @player)
}

// Plays the poses that are ready, just as if the client had sent them.
fn Gesture.release_poses(edit self, edit player: Player) {
  proved require @feeds(player)
  claim @feeds(player) and not @smoother.can_release(@is_flushed)
  claim @continues(old self) and @smoother.sent == (old @smoother).sent
  claim player.extends(old player)
  claim (old @smoother).can_release(@is_flushed) or player == old player

  while @smoother.release(@is_flushed) is some(pose) {
    time = (pose.time - @first_pose_ms + player.tick) * units_per_ms
    player.add_pose(Pose { time, positions: pose.positions })
  }
}

pub fn Playback.replace_joint(edit self, at: Size, take joint: Joint) {
  proved require not @is_playing() and @player.stands_within(at, joint)

  @player.replace_joint(at, joint)
}

// Plays the poses that smoothing still holds back. Returns false if there's no gesture to flush.
pub fn Playback.flush(edit self) -> Bool {
  claim @player.extends(old @player) and @next_tick == old @next_tick
  claim result == @is_playing() and result == (old self).is_playing()
  claim @is_flushed() == result and @sent() == (old self).sent()
  claim if (old @gesture) is some(before) {
    @gesture is some(gesture) and gesture.continues(Gesture { ..before, is_flushed: true })
  }

  claim if not result { @player.has_arrived() and identical(self, old self) }

  edit gesture = @gesture else return false
  gesture.is_flushed = true
  gesture.release_poses(edit @player)
  true
}

// Whether the next command can be handled now. Those that follow a flush wait for it to end.
pub fn Playback.takes_commands(self) -> Bool {
  not (@gesture?.is_flushed else false) and @player.path.poses.size < max_queued_poses
}

// Whether the robot stands still because it has played every pose, and there has been no flush.
pub fn Playback.is_starved(self) -> Bool { @takes_commands() and @player.has_arrived() }

// Returns none between gestures.
pub fn Playback.next_frame_due(self) -> MonotonicTime? {
  claim if @is_playing() { result == @next_tick } else { result is none }

  if @gesture is none { none } else { @next_tick }
}

pub fn Playback.next_frame(edit self) -> Report {
  proved require @is_playing()
  claim @has_released(result, old self) and @has_explained(result, old self)
  claim @player.has_arrived() or 0 <= @player.work_left() < (old @player).work_left()

  edit gesture = @gesture else panic("a frame is only due during a gesture")
  slowdown = @player.advance(gesture.is_flushed)
  @next_tick += Duration.from_ms(@player.tick)
  gesture.report(@player, slowdown)
}

// The next frame of an early stop, or none once the robot is at rest.
pub fn Playback.next_braking_frame(edit self) -> Report? {
  claim if result is some(report) {
    @has_released(report, old self)
  } else {
    @player.is_at_rest() and identical(self, old self)
  }

  if @player.is_at_rest() { return none }
  edit gesture = @gesture else panic("the robot only moves during a gesture")
  @player.follow_plan()
  @next_tick += Duration.from_ms(@player.tick)
  gesture.report(@player, :stopping)
}

// Counts the frame that the player has just moved to.
fn Gesture.report(edit self, player: Player, take slowdown: Slowdown?) -> Report {
  @frame_count = FrameCount.of(@frame_count + 1) else too_many_frames()
  if not @is_flushed or player.frame.time < player.path.end() {
    @lag_ms = @frame_count * player.tick - player.frame.time.ceil_div(units_per_ms)
  }

  Report {
    number: @frame_count - 1,
    lag_ms: @lag_ms,
    slowdown,
    positions: player.frame.motions.map(motion => motion.position),
  }
}

// Ends the gesture if it has been flushed and played to the end.
pub fn Playback.finish(edit self) -> Summary? {
  claim @player == old @player and @next_tick == old @next_tick
  claim if result is some(summary) { (old self).is_summed_up_by(summary) }
  claim (result is not none) == ((old self).is_flushed() and @player.has_arrived())
  claim if result is none {
    identical(self, old self)
  } else {
    not @is_playing() and rules.is_at_rest_on(@player.frame, @player.path.last().positions)
  }

  gesture = try @gesture
  if not gesture.is_flushed or not @player.has_arrived() { return none }
  summary = Summary {
    frame_count: gesture.frame_count,
    lag_ms: gesture.lag_ms,
    smoothed: gesture.smoother.smoothed_joints(),
  }

  @gesture = none
  summary
}
