// Smooths one gesture. It holds each pose back until the poses that its averages need have come.
// It knows nothing of the clock or the robot, so streaming a gesture can't change the result.
import ./history { History, ReachMs }
import ./joint { Joint, Position }
import ./protocol { TimedPose, TimeMs }
import ./rules
import ./smoothing { Smoothing }

pub type Smoother {
  pub readonly smoothings: List<Smoothing>,
  pub readonly delay_ms: ReachMs,
  pub readonly history: History,
  pub readonly held_count: Size,  // how many of the history's last poses haven't been released
}
  claim @smoothings.size == @history.joints.size and @held_count < @history.samples.size

// A gesture's first pose is never moved, so it counts as released from the start.
pub fn Smoother.new(joints: [Joint], smoothings: [Smoothing], first: TimedPose) -> Smoother {
  proved require smoothings.size == joints.size and rules.is_in_range(joints, first.positions)

  Smoother {
    smoothings,
    delay_ms: smoothing.delay_ms(smoothings),
    history: History.new(joints, first.time, first.positions),
    held_count: 0,
  }
}

pub fn Smoother.last_time(self) -> TimeMs { @history.last().time }

pub fn Smoother.hold(edit self, pose: TimedPose) {
  proved require pose.time > @last_time() and rules.is_in_range(@history.joints, pose.positions)

  @history.push(pose.time, pose.positions)
  @held_count += 1
}

// Returns the next smoothed pose, or none if it has to wait for a later pose or the flush.
pub fn Smoother.release(edit self, is_flushed: Bool) -> TimedPose? {
  if @held_count == 0 { return none }
  at = @history.samples.size - @held_count
  time = @history.samples[at].time
  if not is_flushed and @last_time() - time < @delay_ms { return none }

  // If the history no longer has the gesture's first pose, it goes back further than any reach.
  room = min(time - @history.samples[0].time, @last_time() - time)
  var positions = copy @history.samples[at].positions
  for j, smoothing in @smoothings {
    if not smoothing.is_on() or room == 0 { continue }
    average = @history.average(at, j, min(smoothing.reach_ms, room))
    positions[j] = smoothing.apply(positions[j], average).position
  }

  @held_count -= 1
  @history.forget_before(time - @delay_ms)
  TimedPose { time, positions }
}
