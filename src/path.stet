// The poses that have been received and not yet played, joined by straight lines.
import ./joint { Motion, Position }
import ./line { Line }

// A moment of the recording. Its unit is so small that no joint's line moves a whole step in one,
// so playback can always be slowed enough.
pub type Time = Int where -1 <= it < 1 << 62
pub const units_per_ms = 1 << 31

pub data Pose { time: Time, positions: List<Position> }

// What the robot does in one tick. All of its joints show the same moment of the recording.
pub data Frame { time: Time, motions: List<Motion> }

// Segment `i` runs from just after pose `i - 1` up to pose `i`.
pub type Path { pub readonly joint_count: Size, pub readonly poses: List<Pose> }
  claim @poses.size >= 2
  claim every pose in @poses { pose.positions.size == @joint_count }
  claim every i in 0..@poses.size {
    every later in i + 1..@poses.size { @poses[i].time < @poses[later].time }
  }

// A new path has this many poses, which only show the robot standing. Time 0 has to be on a
// segment, and so needs a pose before it. A gesture's own poses come after them.
pub const standing_pose_count = 2

// A path that stands at these positions at time 0.
pub fn Path.new(positions: [Position]) -> Path {
  Path {
    joint_count: positions.size,
    poses: [Pose { time: -1, positions }, Pose { time: 0, positions }],
  }
}

pub fn Path.last(self) -> read Pose { @poses[@poses.size - 1] }

pub fn Path.end(self) -> Time { @last().time }

pub spec fn Path.covers(self, time: Int) -> Bool { @poses[0].time < time <= @end() }

pub fn Path.push(edit self, take pose: Pose) {
  proved require pose.time > @end() and pose.positions.size == @joint_count
  claim @poses == old @poses + [pose]

  @poses.push(pose)
}

// Drops the poses that playback no longer needs once it has reached this time.
pub fn Path.forget_before(edit self, time: Time) {
  proved require @covers(time)
  claim @poses[0].time < time <= @poses[1].time and @joint_count == old @joint_count
  claim @poses.size <= (old @poses).size
    and @poses == (old @poses)[(old @poses).size - @poses.size..]

  @poses.remove_range(0, @segment_at(time) - 1)
}

pub fn Path.segment_at(self, time: Time) -> Size {
  proved require @covers(time)
  claim 1 <= result < @poses.size and @poses[result - 1].time < time <= @poses[result].time

  @poses.partition_point(pose => pose.time < time)
}

// About where the recording has a joint at some time, which is only good for reports.
pub fn Path.estimate(self, time: Time, joint: Size) -> F64 {
  proved require @covers(time) and joint < @joint_count

  segment = @segment_at(time)
  start = @poses[segment - 1]
  start.line_to(@poses[segment], joint).estimate(time - start.time)
}

// One joint's line from a pose to a later one.
pub fn Pose.line_to(self, next: Pose, joint: Size) -> Line {
  Line { start: @positions[joint], end: next.positions[joint], length: next.time - @time }
}
