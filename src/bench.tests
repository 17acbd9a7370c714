// Drives a player for the tests in player.tests and slowdown.tests, and draws robots and poses for
// them.
import math { tau }
import random
import ./joint { Joint, Position, TickMs, max_position }
import ./path { Frame, Pose, Time, units_per_ms }
import ./player { Effort, Player, full_effort }
import ./slowdown { Slowdown }

pub const tick_ms = 10

// The look-ahead in ticks, from README.md and not from the player's code.
pub fn look_ahead_at(tick: TickMs) -> Int { min(2000 / tick, 250) }

pub fn motor(speed: Int, acceleration: Int, range: Int = 1_000_000) -> Joint {
  Joint { name: "joint", low: -range, high: range, speed, acceleration }
}

pub const shoulder: Joint = Joint { ..motor(100, 10), name: "shoulder" }
pub const wrist: Joint = Joint { ..motor(12, 3), name: "wrist" }
pub const finger: Joint = Joint { ..motor(5000, 5000, 1000), name: "finger" }

pub type Limit = Int where 1 <= it <= 12
pub type Target = Int where -60 <= it <= 60
pub type Gap = Int where 1 <= it <= 40
pub type JointCount = Int where 1 <= it <= 64

// Drives a player, and checks each frame against the spec's rules without using the player's code.
pub data Bench {
  player: Player,
  poses: List<Pose>,
  frames: List<Frame>,
  slowdowns: List<Slowdown?> = [],
  effort: Effort = full_effort,
}

pub fn Bench.new(joints: [Joint], tick: TickMs = tick_ms) -> Bench {
  require joints.all(joint => joint.low <= 0 <= joint.high)

  start = List.filled(joints.size, Position(0))
  player = Player.new(joints, tick, start)
  Bench {
    player,
    poses: [Pose { time: 0, positions: start }],
    frames: [player.frame, player.frame],
  }
}

pub fn Bench.add(edit self, after_ms: Int, positions: [Position]) {
  pose = Pose { time: @player.path.end() + after_ms * units_per_ms, positions }
  @poses.push(pose)
  @player.add_pose(pose)
}

pub fn Bench.advance(edit self, is_flushed: Bool = false) {
  before = @player.frame.time
  slowdown = @player.advance(is_flushed, @effort)
  @check_new_frame()
  is_over = is_flushed and @player.frame.time == @poses[@poses.size - 1].time
  expect (slowdown is none)
    == (@player.frame.time == before + @player.tick * units_per_ms or is_over)
  @slowdowns.push(slowdown)
}

pub fn Bench.check_new_frame(edit self) {
  @frames.push(@player.frame)
  [earlier, before, now] = @frames.last_items(3) else panic("there are two frames to begin with")
  expect 0 <= now.time - before.time <= @player.tick * units_per_ms

  passed = @poses.filter(pose => before.time < pose.time < now.time)
  for j, joint in @player.joints {
    (a, b, c) = (earlier.motions[j].position, before.motions[j].position, now.motions[j].position)
    expect joint.low <= c <= joint.high
    expect (c - b).abs() <= joint.speed
    expect (c - 2 * b + a).abs() <= joint.acceleration
    expect @roundings(now.time, j).has(c)
    for i, pose in passed {
      expect_on_the_way(joint, b, pose.positions[j], c)
      for first in passed[..i] {
        expect_on_the_way(joint, first.positions[j], pose.positions[j], c)
      }
    }
  }
}

fn expect_on_the_way(joint: Joint, from: Int, position: Int, to: Int) {
  miss = (position - position.clamp(min(from, to), max(from, to))).abs()
  expect miss <= joint.speed and miss <= joint.acceleration
  expect miss <= 1 or miss * 1000 <= joint.high - joint.low
}

// A joint's recorded position at some time, rounded down and up.
fn Bench.roundings(self, time: Time, j: Size) -> [Int; 2] {
  at = @poses.find_where(pose => pose.time >= time) else panic("a frame is past the last pose")
  if at == 0 { return [0, 0] }
  (start, end) = (@poses[at - 1], @poses[at])
  weighted =
    i128(start.positions[j]) * (end.time - time) + i128(end.positions[j]) * (time - start.time)
  length = end.time - start.time
  toward_zero = Int(weighted / length)
  [toward_zero, toward_zero + Int(weighted % length).sign()]
}

// Plays to the end, and returns how many ticks that took.
pub fn Bench.finish(edit self, max_ticks: Int) -> Int {
  var ticks = 0
  while not @player.has_arrived() {
    expect ticks < max_ticks
    @advance(is_flushed: true)
    ticks += 1
  }

  for frame in @frames.last_items(2) {
    expect frame.motions.map(motion => motion.position) == @poses[@poses.size - 1].positions
  }

  ticks
}

// An upper bound on the time that it takes to play each segment from rest to rest.
pub fn Bench.ticks_if_stopping_at_each(self) -> Int {
  look_ahead = look_ahead_at(@player.tick)
  var total = 1
  for i in 1..@poses.size {
    (start, end) = (@poses[i - 1], @poses[i])
    var cruise = (end.time - start.time).ceil_div(@player.tick * units_per_ms), ramp = 0
    for j, joint in @player.joints {
      distance = (end.positions[j] - start.positions[j]).abs()
      cruise = max(cruise, distance.ceil_div(min(joint.speed, joint.acceleration * look_ahead)))
      ramp = max(ramp, distance.ceil_div(joint.acceleration).isqrt() + 1)
    }

    total += cruise + 2 * ramp
  }

  total
}

pub fn Bench.track(self, j: Size) -> List<Int> {
  @frames[2..].map(frame => Int(frame.motions[j].position))
}

// The reasons that were given, without repeats.
pub fn Bench.reasons(self) -> List<Slowdown?> {
  var reasons = @slowdowns
  reasons.dedup()
  reasons
}

// A smooth swing from 0 to twice the height and back.
pub fn wave(height: F64, period: Int, at: Int) -> Position {
  angle = tau * F64(at) / F64(period)
  (height * (1.0 - angle.cos())).round().to_int(-1_000_000, 1_000_000) else panic("too high")
}

// A number from 1 to 2^bits, of which small ones are as likely as large ones.
pub fn any_size(edit rng: random.Rng, bits: Int) -> Int { 1 + rng.below(1 << rng.below(bits + 1)) }

pub fn any_motor(edit rng: random.Rng, name: Str) -> Joint {
  acceleration = any_size(edit rng, 20)
  speed = max(acceleration * any_size(edit rng, 10) / 16, 1)
  range = min(speed * 30, acceleration * 300) * any_size(edit rng, 2)
  Joint { ..motor(speed, acceleration, min(range, max_position)), name }
}

// Moves each joint by up to this many thousandths of its range.
pub fn Bench.wander(edit self, edit rng: random.Rng, after_ms: Int, stride: Int) {
  last = @poses[@poses.size - 1].positions
  @add(after_ms, List.filled_by(last.size, j => {
    joint = @player.joints[j]
    most = (joint.high * stride).ceil_div(1000)
    Position((last[j] + rng.below(2 * most + 1) - most).clamp(joint.low, joint.high))
  }))
}

// Wanders by any stride, after a gap of 1 to 2^gap_bits sixteenths of a tick.
pub fn Bench.add_any_pose(edit self, edit rng: random.Rng, gap_bits: Int = 7) {
  after_ms = (@player.tick * any_size(edit rng, gap_bits)).ceil_div(16)
  stride = any_size(edit rng, 10)
  @wander(edit rng, after_ms, stride)
}
