// Plays one gesture after another on the same robot, and keeps each one's clock and lag.
import ./joint { Joint, Position, TickMs }
import ./path { Pose, units_per_ms }
import ./player { Player }
import ./protocol { Refusal, Report, Summary, TimeMs }
import ./slowdown { Slowdown }

// A gesture's first frame waits this long, so that a live stream has poses to look ahead at.
const start_delay = 200ms

// Further poses wait in the socket. Even 1 ms apart, this many cover the player's look-ahead.
const max_queued_poses = 4096

// A gesture runs from its first pose to the end of its flush.
data Gesture {
  first_pose_ms: TimeMs,
  first_frame_due: MonotonicTime,
  frame_count: Int = 0,
  lag_ms: Int = 0,
  is_flushed: Bool = false,
}

pub type Playback { player: Player, gesture: Gesture? }

pub fn Playback.new(
  joints: [Joint],
  tick: TickMs,
  time: TimeMs,
  positions: [Position],
  now: MonotonicTime,
) -> Playback {
  var playback = Playback { player: Player.new(joints, tick, positions), gesture: none }
  playback.begin_gesture(time, positions, now)
  playback
}

pub fn Playback.add_pose(edit self, time: TimeMs, positions: [Position], now: MonotonicTime) {
  claim if fails { identical(self, old self) }

  gesture = @gesture else return @begin_gesture(time, positions, now)
  path_time = (time - gesture.first_pose_ms + @player.tick) * units_per_ms
  if path_time <= @player.path.end() { fail Refusal.time_not_increasing }
  @player.add_pose(Pose { time: path_time, positions })
}

// The first pose is due one tick after the robot's rest. If it's somewhere else, the player
// stretches that tick like any other, so the robot never jumps between gestures.
fn Playback.begin_gesture(edit self, time: TimeMs, positions: [Position], now: MonotonicTime) {
  @player.rewind()
  @player.add_pose(Pose { time: @player.tick * units_per_ms, positions })
  @gesture = Gesture { first_pose_ms: time, first_frame_due: now + start_delay }
}

// Returns false if there's no gesture to flush.
pub fn Playback.flush(edit self) -> Bool {
  edit gesture = @gesture else return false
  gesture.is_flushed = true
  true
}

fn Playback.is_flushed(self) -> Bool { @gesture?.is_flushed else false }

// Whether the next command can be handled now. Those that follow a flush wait for it to end.
pub fn Playback.takes_commands(self) -> Bool {
  not @is_flushed() and @player.path.poses.size < max_queued_poses
}

// Whether the robot stands still because it has played every pose, and there has been no flush.
pub fn Playback.is_starved(self) -> Bool { @takes_commands() and @player.has_arrived() }

// Returns none between gestures. Each frame's time comes from the first's, so delays don't add up.
pub fn Playback.next_frame_due(self) -> MonotonicTime? {
  gesture = try @gesture
  gesture.first_frame_due + Duration.from_ms(@player.tick) * gesture.frame_count
}

pub fn Playback.next_frame(edit self) -> Report {
  slowdown = @player.advance(@is_flushed())
  @report(slowdown)
}

// The next frame of an early stop, or none once the robot is at rest.
pub fn Playback.next_braking_frame(edit self) -> Report? {
  if @player.is_at_rest() { return none }
  @player.follow_plan()
  @report(:stopping)
}

// Counts the frame that the player has just moved to.
fn Playback.report(edit self, take slowdown: Slowdown?) -> Report {
  edit gesture = @gesture else panic("a frame is only due during a gesture")
  gesture.frame_count += 1
  if slowdown is not none {
    gesture.lag_ms = gesture.frame_count * @player.tick - @player.frame.time.ceil_div(units_per_ms)
  }

  Report {
    number: gesture.frame_count - 1,
    lag_ms: gesture.lag_ms,
    slowdown,
    positions: @player.frame.motions.map(motion => motion.position),
  }
}

// Ends the gesture if it has been flushed and played to the end.
pub fn Playback.finish(edit self) -> Summary? {
  gesture = try @gesture
  if not gesture.is_flushed or not @player.has_arrived() { return none }
  @gesture = none
  Summary { frame_count: gesture.frame_count, lag_ms: gesture.lag_ms }
}
