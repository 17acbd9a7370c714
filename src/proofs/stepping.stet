// The terms and lemmas that the proof of `next_frame` uses.
part of stepping

// Every position within each joint's reach keeps to its limits.
spec fn are_allowed(joints: [Joint], frame: Frame, reaches: [Reach]) -> Bool {
  frame.motions.size == joints.size and reaches.size == joints.size and every j in 0..joints.size {
    joints[j].allows(frame.motions[j], frame.motions[j].moved_to(reaches[j].low))
      and joints[j].allows(frame.motions[j], frame.motions[j].moved_to(reaches[j].high))
  }
}

// A move to any position within each joint's reach takes in the pose.
spec fn all_pass_by(joints: [Joint], pose: Pose, frame: Frame, reaches: [Reach]) -> Bool {
  frame.motions.size == joints.size
    and reaches.size == joints.size
    and pose.positions.size == joints.size
    and every j in 0..joints.size {
      joints[j].passes_by(pose.positions[j], frame.motions[j].position, reaches[j].low)
        and joints[j].passes_by(pose.positions[j], frame.motions[j].position, reaches[j].high)
    }
}

// So does a move from an earlier pose.
spec fn all_follow(joints: [Joint], pose: Pose, earlier: Pose, reaches: [Reach]) -> Bool {
  earlier.positions.size == joints.size
    and reaches.size == joints.size
    and pose.positions.size == joints.size
    and every j in 0..joints.size {
      joints[j].passes_by(pose.positions[j], earlier.positions[j], reaches[j].low)
        and joints[j].passes_by(pose.positions[j], earlier.positions[j], reaches[j].high)
    }
}

spec fn all_include(spans: [Span], pose: Pose) -> Bool {
  pose.positions.size == spans.size
    and every j in 0..spans.size { spans[j].low <= pose.positions[j] <= spans[j].high }
}

// At this offset into the segment, each joint's line is less than a step from its reach.
spec fn all_touch(start: Pose, end: Pose, offset: Int, reaches: [Reach]) -> Bool {
  start.time < end.time
    and start.positions.size == reaches.size
    and end.positions.size == reaches.size
    and every j in 0..reaches.size {
      start.line_to(end, j).touches(offset, reaches[j].low, reaches[j].high)
    }
}

spec fn is_within(frame: Frame, reaches: [Reach]) -> Bool {
  frame.motions.size == reaches.size and every j in 0..reaches.size {
    reaches[j].low <= frame.motions[j].position <= reaches[j].high
  }
}

// Joint `j` has this position in the frame, or in a pose that's after it and before `segment`.
spec fn was_visited(poses: [Pose], segment: Int, frame: Frame, j: Int, position: Int) -> Bool {
  (0 <= j < frame.motions.size and frame.motions[j].position == position)
    or any i in 0..min(segment, poses.size) {
      frame.time < poses[i].time
        and 0 <= j < poses[i].positions.size
        and poses[i].positions[j] == position
    }
}

// Each span is just wide enough for the frame and the poses between it and `segment`.
spec fn are_spans_before(poses: [Pose], segment: Int, frame: Frame, spans: [Span]) -> Bool {
  segment <= poses.size
    and spans.size == frame.motions.size
    and (every i in 0..segment {
      if frame.time < poses[i].time { all_include(spans, poses[i]) }
    })
    and every j in 0..spans.size {
      spans[j].low <= frame.motions[j].position <= spans[j].high
        and was_visited(poses, segment, frame, j, spans[j].low)
        and was_visited(poses, segment, frame, j, spans[j].high)
    }
}

// A move to any position within reach takes in the poses between the frame and `segment`, in order.
spec fn skip_none_before(
  joints: [Joint],
  poses: [Pose],
  segment: Int,
  frame: Frame,
  reaches: [Reach],
) -> Bool {
  segment <= poses.size
    and (every i in 0..segment {
      if frame.time < poses[i].time { all_pass_by(joints, poses[i], frame, reaches) }
    })
    and every i in 0..segment {
      every earlier in 0..i {
        if frame.time < poses[earlier].time {
          all_follow(joints, poses[i], poses[earlier], reaches)
        }
      }
    }
}

// Each joint takes in the pose on its way to the frame, from either end of its span.
spec fn can_pass(joints: [Joint], pose: Pose, spans: [Span], frame: Frame) -> Bool {
  pose.positions.size == joints.size
    and spans.size == joints.size
    and frame.motions.size == joints.size
    and every j in 0..joints.size {
      joints[j].passes_by(pose.positions[j], spans[j].low, frame.motions[j].position)
        and joints[j].passes_by(pose.positions[j], spans[j].high, frame.motions[j].position)
    }
}

proof fn reachable_frame_touches(start: Pose, end: Pose, frame: Frame, reaches: [Reach]) {
  require start.time < end.time
    and rules.is_between(start, end, frame)
    and is_within(frame, reaches)
  claim all_touch(start, end, frame.time - start.time, reaches)
}

proof fn later_frame_passes(
  joints: [Joint],
  poses: [Pose],
  segment: Int,
  frame: Frame,
  spans: [Span],
  later: Frame,
) {
  require 0 <= segment < poses.size and frame.time < poses[segment].time < later.time
  require rules.skips_no_pose(joints, poses, frame, later) and spans.size == joints.size
  require are_spans_before(poses, segment, frame, spans)
  claim can_pass(joints, poses[segment], spans, later)
}
