// The lemmas that the player's proofs use.
part of player

// The poses that were forgotten make no difference to the rules.
proof fn holds_for_recording(
  joints: [Joint],
  poses: [Pose],
  recording: [Pose],
  before: Frame,
  after: Frame,
) {
  require is_rest_of(poses, recording) and poses[0].time < before.time
  require rules.can_follow(joints, poses, before, after)
  claim rules.can_follow(joints, recording, before, after)
}

// A robot at rest can always move on, since no joint's line moves a whole step in one unit of time.
proof fn can_get_going(player: Player) {
  claim if player.is_at_rest() and player.frame.time < player.path.end() {
    any next: Frame {
      next.time == player.frame.time + 1
        and rules.can_follow(player.joints, player.path.poses, player.frame, next)
    }
  }

  if not player.is_at_rest() or player.frame.time >= player.path.end() { return }
  segment = player.path.segment_at(player.frame.time + 1)
  start = player.path.poses[segment - 1]
  end = player.path.poses[segment]
  prove rules.is_between(start, end, player.frame)
  creeping_is_allowed(player.joints, start, end, player.frame)
}

proof fn creeping_is_allowed(joints: [Joint], start: Pose, end: Pose, frame: Frame) {
  require start.time <= frame.time < end.time and end.time - start.time >= units_per_ms
  require rules.is_in_range(joints, start.positions) and rules.is_in_range(joints, end.positions)
  require rules.is_between(start, end, frame)
  require every motion in frame.motions { motion.velocity == 0 }
  claim rules.obeys_limits(joints, frame, creep(start, end, frame))
  claim rules.is_between(start, end, creep(start, end, frame))

  prove every j in 0..joints.size {
    is_good_step(
      start.positions[j],
      end.positions[j],
      frame.time - start.time,
      end.time - start.time,
      frame.motions[j].position,
    )
  }
}

// The frame one unit of time later, in which a joint only moves if it would otherwise leave its
// line.
spec fn creep(start: Pose, end: Pose, frame: Frame) -> Frame {
  require frame.time < end.time
  require start.positions.size == frame.motions.size == end.positions.size

  Frame {
    time: frame.time + 1,
    motions: range_list(0, frame.motions.size).map(j => {
      position = frame.motions[j].position
      velocity = step(
        start.positions[j],
        end.positions[j],
        frame.time - start.time,
        end.time - start.time,
        position,
      )
      Motion { position: position + velocity, velocity }
    }),
  }
}

spec fn step(from: Int, to: Int, offset: Int, length: Int, position: Int) -> Int {
  line = from * (length - offset - 1) + to * (offset + 1)
  if line >= (position + 1) * length and position < max(from, to) { return 1 }
  if line <= (position - 1) * length and position > min(from, to) { -1 } else { 0 }
}

spec fn is_good_step(from: Int, to: Int, offset: Int, length: Int, position: Int) -> Bool {
  next = position + step(from, to, offset, length, position)
  min(from, to) <= next <= max(from, to)
    and rules.is_rounded(next, from * (length - offset - 1) + to * (offset + 1), length)
}
