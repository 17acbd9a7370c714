// How the player moves. What it blames is tested in slowdown.tests.
import random
import ./bench {
  Bench, Gap, JointCount, Limit, Target, any_motor, any_size, finger, look_ahead_at, motor,
  shoulder, tick_ms, wave,
}
import ./joint { Rate, max_position, max_rate }

// Keeping to the limits and to the recording

test "a jump speeds up, cruises and slows down" {
  var bench = Bench.new([motor(30, 10)])
  bench.add(10, [150])
  _ = bench.finish(20)
  expect bench.track(0) == [10, 30, 60, 90, 120, 140, 150, 150]
}

test "joints with the weakest possible motors take little longer than one alone would" {
  var bench = Bench.new(List.filled(12, motor(20, 1)))
  bench.add(10, List.filled_by(12, j => Position(1000 - 7 * j)))
  _ = bench.finish(1000 / 20 + 20 + 4)
}

test "a move across the whole range in a millisecond is stretched" {
  var bench = Bench.new([motor(100_000_000, 10_000_000, 1_000_000_000), motor(1, 1)])
  bench.add(1, [-1_000_000_000, 0])
  bench.add(1, [1_000_000_000, 3])
  _ = bench.finish(55)
}

test "two taps within one tick aren't played as one" {
  var bench = Bench.new([shoulder, finger])
  for position in [1000, 0, 1000] { bench.add(3, [0, position]) }

  _ = bench.finish(4)
  expect bench.track(1) == [998, 2, 1000, 1000]
  expect bench.reasons() == [:turn("finger"), none]
}

test "a long, shaky recording is faster than stopping at each pose" {
  var rng = random.new(7)
  acceleration = each(1, 3, 40)
  var bench = Bench.new(List.filled(6, motor(30 * acceleration, acceleration)))
  for i in 1..=150 {
    bench.add(tick_ms - 2 + rng.below(5), List.filled_by(6, j => {
      Position(wave(F64(200 * acceleration), 90 + 11 * j, i) + rng.below(2 * acceleration))
    }))
  }

  _ = bench.finish(bench.ticks_if_stopping_at_each() / 2)
}

type Event = pose(Gap, [Target; 3]) | tick | ticks(Limit)

test "poses may arrive at any time, and the robot can always stop" (
  limits: [(Limit, Limit); 3],
  events: List<Event>,
) {
  var bench = Bench.new(limits.map(((speed, acceleration)) => motor(speed, acceleration, 60)))
  for event in events {
    match event {
      :pose(gap, targets) => bench.add(gap, targets.map(target => Position(target)))
      :tick => bench.advance()
      :ticks(count) => for _ in 0..count { bench.advance() }
    }

    // From the top speed of 12, the weakest joint needs 12 ticks.
    var stopping = copy bench
    for _ in 0..13 {
      stopping.player.follow_plan()
      stopping.check_new_frame()
    }

    expect stopping.player.is_at_rest()
  }

  _ = bench.finish(bench.ticks_if_stopping_at_each())
}

type LongGap = Int where 1 <= it <= 50_000_000

test "the rules hold for any sizes, and a robot at rest always moves on" (
  limits: [(Rate, Rate); 2],
  poses: [(LongGap, [Position; 2]); 4],
) {
  var bench =
    Bench.new(limits.map(((speed, acceleration)) => motor(speed, acceleration, max_position)))
  for (gap, positions) in poses { bench.add(gap, positions) }

  for _ in 0..30 {
    if bench.player.has_arrived() { break }
    (was_at_rest, time) = (bench.player.is_at_rest(), bench.player.frame.time)
    bench.advance()
    expect bench.player.frame.time > time or not was_at_rest
  }
}

test "any robot plays a stream to its end, at any tick and however coarse the search" (
  seed: Int,
  joint_count: JointCount,
  tick: TickMs,
) {
  var rng = random.new(seed)
  var bench = Bench.new(List.filled_by(joint_count, j => any_motor(edit rng, "j{j}")), tick)

  // A round of the search takes a step for each joint and each frame of the plan.
  little_effort = joint_count * any_size(edit rng, 6) / tick
  bench.effort = each(little_effort, full_effort)
  for _ in 0..16 {
    bench.add_any_pose(edit rng)
    for _ in 0..rng.below(4) { bench.advance() }
  }

  _ = bench.finish(bench.ticks_if_stopping_at_each())
}

// Playing a gentle gesture as it was sent

test "a gesture that's well within the limits is played exactly as it was recorded" {
  var bench = Bench.new([motor(500, 20), motor(500, 20)])
  poses = List.filled_by(200, i => [wave(2000.0, 100, i + 1), wave(-500.0, 50, i + 1)])
  for pose in poses { bench.add(tick_ms, pose) }

  expect bench.finish(201) == 201
  for j in 0..2 {
    expect bench.track(j)[..200] == poses.map(pose => Int(pose[j]))
  }
}

test "turns between ticks don't slow a gentle gesture, even with a fine encoder that jitters" {
  var rng = random.new(3)
  (gap, jitter) = each((17, 1), (17, 100), (2, 100))
  var bench = Bench.new(List.filled(8, motor(5000, 1000, 65_536)))
  for i in 1..=1700 / gap {
    bench.add(gap, List.filled_by(8, j => {
      Position(wave(13_000.0, 850 + 90 * j, i * gap) + rng.below(jitter))
    }))
  }

  for _ in 0..150 { bench.advance() }

  expect bench.reasons() == [none]
}

test "a live stream that's within the limits never falls behind" {
  var bench = Bench.new([motor(500, 20)])
  for i in 1..=300 {
    bench.add(tick_ms, [wave(2000.0, 100, i)])
    if i > 20 { bench.advance() }
  }

  expect bench.reasons() == [none]
}

// A robot, and a gesture with a pose on each tick that asks at most half of any limit.
data Gentle { joints: List<Joint>, poses: List<List<Position>> }

// Each joint swings at a pace of its own, and the first is always slow. With `ends_at_rest`, the
// limits also allow for halting on the last pose.
fn Gentle.new(edit rng: random.Rng, joint_count: Size, ticks: Size, ends_at_rest: Bool) -> Gentle {
  tracks = List.filled_by(joint_count, j => {
    period = if j == 0 { 2 * ticks / (1 + rng.below(2)) } else { 2 + 2 * any_size(edit rng, 6) }
    height = F64(100 * any_size(edit rng, 10))
    List.filled_by(ticks, i => wave(height, period, i + 1))
  })

  joints = List.filled_by(joint_count, j => {
    track = [Position(0), 0] + tracks[j] + if ends_at_rest { [tracks[j][ticks - 1]] } else { [] }
    var speed = 1, acceleration = 1
    for i in 2..track.size {
      speed = max(speed, (track[i] - track[i - 1]).abs())
      acceleration = max(acceleration, (track[i] - 2 * track[i - 1] + track[i - 2]).abs())
    }

    spare = 1 + any_size(edit rng, 3)
    high = track.max() else 0
    Joint { name: "j{j}", low: 0, high, speed: spare * speed, acceleration: spare * acceleration }
  })

  Gentle { joints, poses: List.filled_by(ticks, i => tracks.map(track => track[i])) }
}

// The frame that shows pose `i` as it was sent.
fn Gentle.frame(self, i: Size, tick: TickMs) -> Frame {
  motions = List.filled_by(@joints.size, j => {
    before = if i == 0 { 0 } else { @poses[i - 1][j] }
    Motion { position: @poses[i][j], velocity: @poses[i][j] - before }
  })

  Frame { time: (i + 1) * tick * units_per_ms, motions }
}

// How many ticks of the hardest braking lead from a frame to a halt, and how far along that is.
fn Bench.halt_after(self, take frame: Frame) -> (Int, Time)? {
  Player { joints, tick, path, .. } = @player
  var last = frame, ticks = 0
  while not @player.can_halt(last) {
    limit = min(last.time + tick * units_per_ms, path.end())
    last = try stepping.next_frame(joints, path, last, limit, :earliest)
    ticks += 1
  }

  (ticks, last.time)
}

type ShortTick = Int where 1 <= it <= 50

// Playing it as sent is a way to stop, so this doesn't depend on how the player brakes.
test "a gentle gesture that's over within the look-ahead comes back unchanged, whatever its paces" (
  seed: Int,
  tick: ShortTick,
  joint_count: JointCount,
) {
  var rng = random.new(seed)
  ticks = look_ahead_at(tick) - rng.below(20)
  gentle = Gentle.new(edit rng, joint_count, ticks, ends_at_rest: true)
  var bench = Bench.new(gentle.joints, tick)
  bench.effort = rng.below(full_effort)
  for pose in gentle.poses { bench.add(tick, pose) }

  _ = bench.finish(ticks + 1)
  expect bench.reasons() == [none]
  for i in 0..ticks { expect bench.frames[i + 2] == gentle.frame(i, tick) }
}

type FewJoints = Int where 2 <= it <= 4
type Lead = Int where 1 <= it <= 300

test "a gentle stream is played as sent for as long as there's room to stop" (
  seed: Int,
  tick: TickMs,
  joint_count: FewJoints,
  lead: Lead,
) {
  var rng = random.new(seed)
  look_ahead = look_ahead_at(tick)
  ticks = 20 + rng.below(280)
  gentle = Gentle.new(edit rng, joint_count, ticks, ends_at_rest: false)
  var whole = Bench.new(gentle.joints, tick), live = Bench.new(gentle.joints, tick)
  for pose in gentle.poses { whole.add(tick, pose) }

  halts = List.filled_by(ticks, i => whole.halt_after(gentle.frame(i, tick)))
  for i in 0..ticks {
    received = min(i + lead, ticks)
    for pose in gentle.poses[live.poses.size - 1..received] { live.add(tick, pose) }

    var has_room = false
    for played, halt in halts[i..received] {
      (braking, time) = halt else continue
      if played + braking <= look_ahead and time <= live.player.path.end() { has_room = true }
    }

    live.advance()
    expect (live.player.frame == gentle.frame(i, tick)) == has_room
    if not has_room { return }
  }
}

// How far the player looks ahead

test "a joint goes no faster than it can stop from within the look-ahead" {
  var bench = Bench.new([motor(1000, 1)])
  bench.add(10, [60_000])
  _ = bench.finish(510)
  expect bench.frames.map(frame => frame.motions[0].velocity).max() == 201
}

fn expect_same_until_last_pose_is_seen(take bench: Bench, take longer: Bench) {
  while not bench.player.sees_last_pose() {
    bench.advance()
    longer.advance(is_flushed: true)
    expect bench.player.frame == longer.player.frame
  }

  expect bench.slowdowns == longer.slowdowns
}

test "until the player sees the last pose, neither another pose nor a flush changes its frame" (
  seed: Int,
  tick: TickMs,
) {
  var rng = random.new(seed)
  var bench = Bench.new(List.filled_by(2, j => any_motor(edit rng, "j{j}")), tick)
  for _ in 0..8 { bench.add_any_pose(edit rng, gap_bits: 9) }

  var longer = copy bench
  longer.wander(edit rng, tick, 1000)
  expect_same_until_last_pose_is_seen(bench, longer)
}

type SplittableTick = Int where 2 <= it <= 1000

// A plan only gets to the very end of the look-ahead if the recording speeds up for just that long,
// and then brakes as hard as its joint can.
test "a plan that needs the whole look-ahead doesn't depend on a pose that the player can't see" (
  tick: SplittableTick,
  strength: Limit,
) {
  acceleration = strength * tick
  top = look_ahead_at(tick) + 1
  var bench = Bench.new([motor(max_rate, acceleration, max_position)], tick), position = 0
  for i in 1..2 * top - 1 {
    position += acceleration * min(i, 2 * top - i)
    bench.add(tick, [position])
  }

  // The last millisecond of the last move hasn't come yet.
  bench.add(tick - 1, [position + acceleration - strength])
  var longer = copy bench
  longer.add(1, [position + acceleration])
  expect_same_until_last_pose_is_seen(bench, longer)
}
