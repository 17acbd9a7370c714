// The rules that every frame is proved to keep. Only claims use these.
import ./joint { Joint, Position, TickMs }
import ./path { Frame, Pose, units_per_ms }

// Every joint is inside its range, and gets there within its speed and its acceleration.
pub spec fn obeys_limits(joints: [Joint], before: Frame, after: Frame) -> Bool {
  before.motions.size == joints.size
    and after.motions.size == joints.size
    and every j in 0..joints.size { joints[j].allows(before.motions[j], after.motions[j]) }
}

// The frame shows a moment within the poses, and every joint is where the recording had it then.
pub spec fn is_on_path(poses: [Pose], frame: Frame) -> Bool {
  poses.size > 0
    and poses[0].time < frame.time <= poses[poses.size - 1].time
    and every i in 1..poses.size {
      if poses[i - 1].time < frame.time <= poses[i].time {
        is_between(poses[i - 1], poses[i], frame)
      }
    }
}

// Every joint is less than one step from its straight line between two poses.
pub spec fn is_between(start: Pose, end: Pose, frame: Frame) -> Bool {
  start.positions.size == frame.motions.size
    and end.positions.size == frame.motions.size
    and every j in 0..frame.motions.size {
      is_rounded(
        frame.motions[j].position,
        start.positions[j] * (end.time - frame.time) + end.positions[j] * (frame.time - start.time),
        end.time - start.time,
      )
    }
}

// Whether a whole number is a fraction's value, rounded up or down.
pub spec fn is_rounded(number: Int, numerator: Int, denominator: Int) -> Bool {
  (number - 1) * denominator < numerator < (number + 1) * denominator
}

// Every pose that falls between two frames is on the way from one to the other. So that they come
// in order, it's also on the way from each earlier one of those poses.
pub spec fn skips_no_pose(joints: [Joint], poses: [Pose], before: Frame, after: Frame) -> Bool {
  every i in 0..poses.size {
    if before.time < poses[i].time < after.time {
      takes_in(joints, poses[i], before, after) and every earlier in 0..i {
        if before.time < poses[earlier].time { follows(joints, poses[i], poses[earlier], after) }
      }
    }
  }
}

spec fn takes_in(joints: [Joint], pose: Pose, before: Frame, after: Frame) -> Bool {
  pose.positions.size == joints.size
    and before.motions.size == joints.size
    and after.motions.size == joints.size
    and every j in 0..joints.size {
      joints[j].passes_by(pose.positions[j], before.motions[j].position, after.motions[j].position)
    }
}

spec fn follows(joints: [Joint], pose: Pose, earlier: Pose, after: Frame) -> Bool {
  pose.positions.size == joints.size
    and earlier.positions.size == joints.size
    and after.motions.size == joints.size
    and every j in 0..joints.size {
      joints[j].passes_by(pose.positions[j], earlier.positions[j], after.motions[j].position)
    }
}

// The frame keeps all of the rules above, and the recording doesn't run backward.
pub spec fn can_follow(joints: [Joint], poses: [Pose], before: Frame, after: Frame) -> Bool {
  before.time <= after.time
    and obeys_limits(joints, before, after)
    and is_on_path(poses, after)
    and skips_no_pose(joints, poses, before, after)
}

// It doesn't run faster than it was recorded, either.
pub spec fn is_next_tick(
  joints: [Joint],
  tick: TickMs,
  poses: [Pose],
  before: Frame,
  after: Frame,
) -> Bool {
  can_follow(joints, poses, before, after) and after.time - before.time <= tick * units_per_ms
}

// Every joint could stand still from the next tick on.
pub spec fn can_halt(joints: [Joint], frame: Frame) -> Bool {
  frame.motions.size == joints.size
    and every j in 0..joints.size { frame.motions[j].velocity.abs() <= joints[j].acceleration }
}

// Playing the plan after the frame keeps every rule, and brings the robot to a halt.
pub spec fn is_way_to_stop(
  joints: [Joint],
  tick: TickMs,
  poses: [Pose],
  frame: Frame,
  plan: [Frame],
) -> Bool {
  if plan.size == 0 { return can_halt(joints, frame) }
  is_next_tick(joints, tick, poses, frame, plan[0])
    and (every i in 1..plan.size { is_next_tick(joints, tick, poses, plan[i - 1], plan[i]) })
    and can_halt(joints, plan[plan.size - 1])
}

pub spec fn is_in_range(joints: [Joint], positions: [Position]) -> Bool {
  positions.size == joints.size
    and every j in 0..joints.size { joints[j].low <= positions[j] <= joints[j].high }
}

pub spec fn is_at_rest_on(frame: Frame, positions: [Position]) -> Bool {
  frame.motions.size == positions.size and every j in 0..positions.size {
    frame.motions[j].position == positions[j] and frame.motions[j].velocity == 0
  }
}

pub spec fn begins_with(poses: [Pose], earlier: [Pose]) -> Bool {
  earlier.size <= poses.size and poses[..earlier.size] == earlier
}
