// Smooths one gesture. It holds each pose back until the poses that its averages need have come.
// It knows nothing of the clock or the robot, so streaming a gesture can't change the result.
import ./history { History, RadiusMs, Sample }
import ./joint { Joint, Position }
import ./protocol { SmoothedJoint, TimeMs, TimedPose }
import ./rules
import ./smoothing { Smoothing, Tally }

pub type Smoother {
  pub readonly smoothings: List<Smoothing>,
  pub readonly delay_ms: RadiusMs,
  pub readonly history: History,
  pub readonly held_count: Size,  // how many of the history's last poses haven't been released
  tallies: List<Tally>,           // one for each joint

  // The whole gesture so far, before and after smoothing.
  pub readonly sent: ProofOnly<List<TimedPose>>,
  pub readonly released: ProofOnly<List<TimedPose>>,
}
  claim @smoothings.size == @history.joints.size and @held_count < @history.samples.size
  claim @tallies.size == @smoothings.size

  // Each pose has a millisecond of its own, so the counts can't overflow.
  claim every tally in @tallies {
    tally.capped_count <= @history.samples[@history.samples.size - @held_count - 1].time
  }
  claim @delay_ms == smoothing.delay_ms(@smoothings)
  claim is_end_of(@history.samples, @sent) and @sent.size == @released.size + @held_count
  claim every i in 0..@released.size { is_allowed(@smoothings, @sent[i], @released[i]) }
  claim every pose in @released { rules.is_in_range(@history.joints, pose.positions) }

  // The first pose isn't moved, and nor is the last.
  claim @released[0] == @sent[0]
  claim @held_count > 0 or @released.last() == @sent.last()

spec fn is_end_of(samples: [Sample], sent: [TimedPose]) -> Bool {
  forgotten = sent.size - samples.size
  forgotten >= 0 and every i in 0..samples.size {
    samples[i].time == sent[forgotten + i].time
      and samples[i].positions == sent[forgotten + i].positions
  }
}

// The pose has kept its TIME, and no joint has moved further than its client allows.
spec fn is_allowed(smoothings: [Smoothing], sent: TimedPose, smoothed: TimedPose) -> Bool {
  smoothed.time == sent.time
    and sent.positions.size == smoothings.size
    and smoothed.positions.size == smoothings.size
    and every j in 0..smoothings.size {
      (smoothed.positions[j] - sent.positions[j]).abs()
        <= if smoothings[j].radius_ms == 0 { 0 } else { smoothings[j].max_steps }
    }
}

// Whether the next pose has waited for a pose that's the delay later, or for the flush.
pub spec fn Smoother.can_release(self, is_flushed: Bool) -> Bool {
  @sent.get(@released.size) is some(next)
    and (is_flushed or next.time + @delay_ms <= @sent[@sent.size - 1].time)
}

pub spec fn Smoother.is_set_up_like(self, other: Smoother) -> Bool {
  @smoothings == other.smoothings and @history.joints == other.history.joints
}

// A gesture's first pose is never moved, so it counts as released from the start.
pub fn Smoother.new(joints: [Joint], smoothings: [Smoothing], first: TimedPose) -> Smoother {
  proved require smoothings.size == joints.size and rules.is_in_range(joints, first.positions)
  claim result.history.joints == joints and result.smoothings == smoothings
  claim result.sent == [first] and result.released == [first]

  Smoother {
    smoothings,
    delay_ms: smoothing.delay_ms(smoothings),
    history: History.new(joints, first.time, first.positions),
    held_count: 0,
    tallies: List.filled(joints.size, Tally {}),
    sent: proof_only([first]),
    released: proof_only([first]),
  }
}

pub fn Smoother.last_time(self) -> TimeMs { @history.last().time }

pub fn Smoother.hold(edit self, pose: TimedPose) {
  proved require pose.time > @last_time() and rules.is_in_range(@history.joints, pose.positions)
  claim @sent == old @sent + [pose] and @released == old @released and @is_set_up_like(old self)

  @history.push(pose.time, pose.positions)
  @sent = proof_only(@sent + [pose])
  @held_count += 1
}

// Returns the next smoothed pose, or none if it has to wait for a later pose or the flush.
pub fn Smoother.release(edit self, is_flushed: Bool) -> TimedPose? {
  claim never panics
  claim (result is not none) == (old self).can_release(is_flushed)
  claim @sent == old @sent and @is_set_up_like(old self)
  claim if result is some(pose) {
    @released == old @released + [pose] and pose.time > (old @released)[@released.size - 2].time
  } else {
    identical(self, old self)
  }

  if @held_count == 0 { return none }
  at = @history.samples.size - @held_count
  time = @history.samples[at].time
  if not is_flushed and @last_time() - time < @delay_ms { return none }

  // If the history no longer has the gesture's first pose, it goes back further than any radius.
  room = min(time - @history.samples[0].time, @last_time() - time)
  var positions = copy @history.samples[at].positions
  for j, smoothing in @smoothings {
    if not smoothing.is_on() or room == 0 { continue }
    average = @history.average(at, j, min(smoothing.radius_ms, room))
    smoothed = smoothing.apply(positions[j], average)
    edit tally = @tallies[j]
    tally.most_steps = max(tally.most_steps, (smoothed.position - positions[j]).abs())
    if smoothed.is_capped { tally.capped_count += 1 }
    positions[j] = smoothed.position
  }

  pose = TimedPose { time, positions }
  @released = proof_only(@released + [pose])
  @held_count -= 1
  @history.forget_before(time - @delay_ms)
  pose
}

pub fn Smoother.smoothed_joints(self) -> List<SmoothedJoint> {
  var smoothed = List<SmoothedJoint>()
  for j, joint in @history.joints {
    if @smoothings[j].is_on() {
      smoothed.push(SmoothedJoint { name: joint.name, tally: @tallies[j] })
    }
  }

  smoothed
}
