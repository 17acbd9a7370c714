// Finds the frames that can come one tick after a given one.
import ./joint { Joint, Reach, Span }
import ./line { Offset, Window }
import ./path { Frame, Path, Pose, Time }
import ./rules

part proofs/stepping

// Of the moments that every joint can reach, braking takes the earliest and playing the latest.
pub type Choice = earliest | latest

// Returns a frame no later than `limit` that keeps every joint on the path and within its limits,
// or none if there isn't one.
pub fn next_frame(
  joints: [Joint],
  path: Path,
  frame: Frame,
  limit: Time,
  choice: Choice,
) -> Frame? {
  proved require path.joint_count == joints.size and frame.motions.size == joints.size
  proved require path.covers(frame.time) and frame.time <= limit
  claim never panics
  claim if result is some(next) {
    next.time <= limit and rules.can_follow(joints, path.poses, frame, next)
  }

  // No frame is overlooked.
  claim every other: Frame {
    if other.time <= limit and rules.can_follow(joints, path.poses, frame, other) {
      result is some(next) and (choice is :earliest or other.time <= next.time)
    }
  }

  var reaches = try reaches_from(joints, frame), found: Frame? = none
  var spans = frame.motions.map(motion => Span.at(motion.position))
  for segment in path.segment_at(frame.time)..path.poses.size {
    invariant are_allowed(joints, frame, reaches) and path.poses[segment - 1].time < limit
    invariant are_spans_before(path.poses, segment, frame, spans)
    invariant skip_none_before(joints, path.poses, segment, frame, reaches)
    invariant every other: Frame {
      if other.time <= limit and rules.can_follow(joints, path.poses, frame, other) {
        if other.time > path.poses[segment - 1].time {
          is_within(other, reaches)
        } else {
          found is some(best) and other.time <= best.time
        }
      }
    }

    start = path.poses[segment - 1]
    end = path.poses[segment]
    whole = Window {
      first: max(frame.time - start.time, 1),
      last: min(limit, end.time) - start.time,
    }

    prove every other: Frame {
      if start.time < other.time <= min(limit, end.time)
          and rules.can_follow(joints, path.poses, frame, other) {
        all_touch(start, end, other.time - start.time, reaches)
      }
    } by {
      reachable_frame_touches(start, end, other, reaches)
    }

    if shared_window(start, end, whole, reaches) is some(window) {
      offset = if choice is :earliest { window.first } else { window.last }
      next = frame_at(start, end, offset, reaches, frame)
      if choice is :earliest { return next }
      found = next
    }

    if end.time >= limit { break }
    if end.time == frame.time { continue }

    prove every other: Frame {
      if end.time < other.time <= limit and rules.can_follow(joints, path.poses, frame, other) {
        can_pass(joints, end, spans, other)
      }
    } by {
      later_frame_passes(joints, path.poses, segment, frame, spans, other)
    }

    if not pass_pose(joints, end, edit spans, edit reaches) { break }
  }

  found
}

fn reaches_from(joints: [Joint], frame: Frame) -> List<Reach>? {
  proved require frame.motions.size == joints.size
  claim if result is some(reaches) { are_allowed(joints, frame, reaches) }
  claim every other: Frame {
    if rules.obeys_limits(joints, frame, other) {
      result is some(reaches) and is_within(other, reaches)
    }
  }

  var reaches = List<Reach>()
  reaches.reserve(joints.size)
  for j, joint in joints { reaches.push(try joint.reach(frame.motions[j])) }

  reaches
}

// Returns the part of a segment's window in which all the joints can be on their lines.
fn shared_window(start: Pose, end: Pose, whole: Window, reaches: [Reach]) -> Window? {
  proved require start.time < end.time
  proved require start.positions.size == reaches.size and end.positions.size == reaches.size
  claim if result is some(part) {
    whole.first <= part.first
      and part.last <= whole.last
      and all_touch(start, end, part.first, reaches)
      and all_touch(start, end, part.last, reaches)
  }

  claim every offset: Int {
    if whole.has(offset) and all_touch(start, end, offset, reaches) {
      result is some(part) and part.has(offset)
    }
  }

  var window = whole
  for j, reach in reaches {
    invariant every done in 0..j {
      start.line_to(end, done).touches(window.first, reaches[done].low, reaches[done].high)
        and start.line_to(end, done).touches(window.last, reaches[done].low, reaches[done].high)
    }

    invariant every offset: Int {
      if whole.has(offset) and all_touch(start, end, offset, reaches) { window.has(offset) }
    }

    window = try start.line_to(end, j).narrow(window, reach)
  }

  window
}

fn frame_at(start: Pose, end: Pose, offset: Offset, reaches: [Reach], previous: Frame) -> Frame {
  proved require all_touch(start, end, offset, reaches) and previous.motions.size == reaches.size
  claim result.time == start.time + offset and rules.is_between(start, end, result)
  claim every j in 0..reaches.size {
    reaches[j].low <= result.motions[j].position <= reaches[j].high
      and result.motions[j] == previous.motions[j].moved_to(result.motions[j].position)
  }

  motions = List.filled_by(reaches.size, j => {
    previous.motions[j].moved_to(start.line_to(end, j).nearest(offset, reaches[j]))
  })

  Frame { time: start.time + offset, motions }
}

// Shrinks each reach to the positions whose move takes in a pose that falls between two ticks.
// Otherwise a joint could stand still halfway up a spike while time jumped to its far side. Returns
// false if some joint can't get there.
fn pass_pose(
  joints: [Joint],
  pose: Pose,
  edit spans: List<Span>,
  edit reaches: List<Reach>,
) -> Bool {
  proved require pose.positions.size == joints.size
  proved require spans.size == joints.size and reaches.size == joints.size
  proved require every span in spans { span.low <= span.high }
  claim spans.size == joints.size and reaches.size == joints.size
  claim if result {
    every j in 0..joints.size {
      joints[j].reach_by_way_of(pose.positions[j], (old spans)[j], (old reaches)[j]) == reaches[j]
        and spans[j] == (old spans)[j].including(pose.positions[j])
    }
  }

  claim every other: Frame {
    if is_within(other, old reaches) and can_pass(joints, pose, old spans, other) {
      result and is_within(other, reaches)
    }
  }

  for j, joint in joints {
    reaches[j] = joint.reach_by_way_of(pose.positions[j], spans[j], reaches[j]) else return false
    spans[j] = spans[j].including(pose.positions[j])
  }

  true
}
