// Finds the frames that can come one tick after a given one.
import ./joint { Joint, Reach }
import ./line { Offset, Window }
import ./path { Frame, Path, Pose, Time }

// Of the moments that every joint can reach, braking takes the earliest and playing the latest.
pub type Choice = earliest | latest

// Returns a frame no later than `limit` that keeps every joint on the path and within its limits,
// or none if there isn't one.
pub fn next_frame(
  joints: [Joint],
  path: Path,
  frame: Frame,
  limit: Time,
  choice: Choice,
) -> Frame? {
  var reaches = List<Reach>(), found: Frame? = none
  reaches.reserve(joints.size)
  for j, joint in joints { reaches.push(try joint.reach(frame.motions[j])) }

  for segment in path.segment_at(frame.time)..path.poses.size {
    start = path.poses[segment - 1]
    end = path.poses[segment]
    whole = Window {
      first: max(frame.time - start.time, 1),
      last: min(limit, end.time) - start.time,
    }

    if shared_window(start, end, whole, reaches) is some(window) {
      if choice is :earliest { return frame_at(start, end, window.first, reaches, frame) }
      found = frame_at(start, end, window.last, reaches, frame)
    }

    if end.time >= limit or not pass_pose(joints, frame, end, edit reaches) { break }
  }

  found
}

// Returns the part of a segment's window in which all the joints can be on their lines.
fn shared_window(start: Pose, end: Pose, whole: Window, reaches: [Reach]) -> Window? {
  var window = whole
  for j, reach in reaches { window = try start.line_to(end, j).narrow(window, reach) }

  window
}

fn frame_at(start: Pose, end: Pose, offset: Offset, reaches: [Reach], previous: Frame) -> Frame {
  motions = List.filled_by(reaches.size, j => {
    previous.motions[j].moved_to(start.line_to(end, j).nearest(offset, reaches[j]))
  })

  Frame { time: start.time + offset, motions }
}

// Shrinks each reach to the positions whose move takes in a pose that falls between two ticks.
// Otherwise a joint could stand still halfway up a spike while time jumped to its far side. Returns
// false if some joint can't get there.
fn pass_pose(joints: [Joint], frame: Frame, pose: Pose, edit reaches: List<Reach>) -> Bool {
  for j, joint in joints {
    position = frame.motions[j].position
    at_least = pose.positions[j] - joint.acceleration
    at_most = pose.positions[j] + joint.acceleration
    low = if position < at_least { max(reaches[j].low, at_least) } else { reaches[j].low }
    high = if position > at_most { min(reaches[j].high, at_most) } else { reaches[j].high }
    if low > high { return false }
    reaches[j] = Reach { low, high }
  }

  true
}
