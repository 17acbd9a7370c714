import random
import ./joint { Rate, max_position, max_rate }

const tick_ms = 10

// The look-ahead in ticks, from README.md and not from the player's code.
fn look_ahead_at(tick: TickMs) -> Int { min(2000 / tick, 250) }

fn motor(speed: Int, acceleration: Int, range: Int = 1_000_000) -> Joint {
  Joint { name: "joint", low: -range, high: range, speed, acceleration }
}

// Drives a player, and checks each frame against the spec's rules without using the player's code.
type Bench {
  player: Player,
  poses: List<Pose>,
  frames: List<Frame>,
  slowdowns: List<Slowdown?> = [],
  effort: Effort = full_effort,
}

fn Bench.new(joints: [Joint], tick: TickMs = tick_ms) -> Bench {
  require joints.all(joint => joint.low <= 0 <= joint.high)

  start = List.filled(joints.size, Position(0))
  player = Player.new(joints, tick, start)
  Bench {
    player,
    poses: [Pose { time: 0, positions: start }],
    frames: [player.frame, player.frame],
  }
}

fn Bench.add(edit self, after_ms: Int, positions: [Position]) {
  pose = Pose { time: @player.path.end() + after_ms * units_per_ms, positions }
  @poses.push(pose)
  @player.add_pose(pose)
}

fn Bench.advance(edit self, is_flushed: Bool = false) {
  before = @player.frame.time
  slowdown = @player.advance(is_flushed, @effort)
  @check_new_frame()
  is_over = is_flushed and @player.frame.time == @poses[@poses.size - 1].time
  expect (slowdown is none)
    == (@player.frame.time == before + @player.tick * units_per_ms or is_over)
  @slowdowns.push(slowdown)
}

fn Bench.check_new_frame(edit self) {
  @frames.push(@player.frame)
  [earlier, before, now] = @frames.last_items(3) else panic("there are two frames to begin with")
  expect 0 <= now.time - before.time <= @player.tick * units_per_ms

  passed = @poses.filter(pose => before.time < pose.time < now.time)
  for j, joint in @player.joints {
    (a, b, c) = (earlier.motions[j].position, before.motions[j].position, now.motions[j].position)
    expect joint.low <= c <= joint.high
    expect (c - b).abs() <= joint.speed
    expect (c - 2 * b + a).abs() <= joint.acceleration
    expect @roundings(now.time, j).has(c)
    for i, pose in passed {
      expect_on_the_way(joint, b, pose.positions[j], c)
      for first in passed[..i] {
        expect_on_the_way(joint, first.positions[j], pose.positions[j], c)
      }
    }
  }
}

fn expect_on_the_way(joint: Joint, from: Int, position: Int, to: Int) {
  miss = (position - position.clamp(min(from, to), max(from, to))).abs()
  expect miss <= joint.speed and miss <= joint.acceleration
  expect miss <= 1 or miss * 1000 <= joint.high - joint.low
}

// A joint's recorded position at some time, rounded down and up.
fn Bench.roundings(self, time: Time, j: Size) -> [Int; 2] {
  at = @poses.find_where(pose => pose.time >= time) else panic("a frame is past the last pose")
  if at == 0 { return [0, 0] }
  (start, end) = (@poses[at - 1], @poses[at])
  weighted =
    i128(start.positions[j]) * (end.time - time) + i128(end.positions[j]) * (time - start.time)
  length = end.time - start.time
  toward_zero = Int(weighted / length)
  [toward_zero, toward_zero + Int(weighted % length).sign()]
}

// Plays to the end, and returns how many ticks that took.
fn Bench.finish(edit self, max_ticks: Int) -> Int {
  var ticks = 0
  while not @player.has_arrived() {
    expect ticks < max_ticks
    @advance(is_flushed: true)
    ticks += 1
  }

  for frame in @frames.last_items(2) {
    expect frame.motions.map(motion => motion.position) == @poses[@poses.size - 1].positions
  }

  ticks
}

fn Bench.track(self, j: Size) -> List<Int> {
  @frames[2..].map(frame => Int(frame.motions[j].position))
}

test "a jump speeds up, cruises and slows down" {
  var bench = Bench.new([motor(30, 10)])
  bench.add(10, [150])
  _ = bench.finish(20)
  expect bench.track(0) == [10, 30, 60, 90, 120, 140, 150, 150]
}

test "joints with the weakest possible motors take little longer than one alone would" {
  var bench = Bench.new(List.filled(12, motor(20, 1)))
  bench.add(10, List.filled_by(12, j => Position(1000 - 7 * j)))
  _ = bench.finish(1000 / 20 + 20 + 4)
}

test "a gesture that's well within the limits is played exactly as it was recorded" {
  var bench = Bench.new([motor(500, 20), motor(500, 20)])
  poses = List.filled_by(200, i => [wave(2000.0, 100, i + 1), wave(-500.0, 50, i + 1)])
  for pose in poses { bench.add(tick_ms, pose) }

  expect bench.finish(201) == 201
  for j in 0..2 {
    expect bench.track(j)[..200] == poses.map(pose => Int(pose[j]))
  }
}

test "turns between ticks don't slow a gentle gesture, even with a fine encoder that jitters" {
  var rng = random.new(3)
  (gap, jitter) = each((17, 1), (17, 100), (2, 100))
  var bench = Bench.new(List.filled(8, motor(5000, 1000, 65_536)))
  for i in 1..=1700 / gap {
    bench.add(gap, List.filled_by(8, j => {
      Position(wave(13_000.0, 850 + 90 * j, i * gap) + rng.below(jitter))
    }))
  }

  for _ in 0..150 { bench.advance() }

  expect bench.reasons() == [none]
}

fn wave(height: F64, period: Int, at: Int) -> Position {
  angle = 6.283185307179586 * F64(at) / F64(period)
  (height * (1.0 - angle.cos())).round().to_int(-1_000_000, 1_000_000) else panic("too high")
}

test "a move across the whole range in a millisecond is stretched" {
  var bench = Bench.new([motor(100_000_000, 10_000_000, 1_000_000_000), motor(1, 1)])
  bench.add(1, [-1_000_000_000, 0])
  bench.add(1, [1_000_000_000, 3])
  _ = bench.finish(55)
}

test "two taps within one tick aren't played as one" {
  var bench = Bench.new([shoulder, finger])
  for position in [1000, 0, 1000] { bench.add(3, [0, position]) }

  _ = bench.finish(4)
  expect bench.track(1) == [998, 2, 1000, 1000]
  expect bench.reasons() == [:turn("finger"), none]
}

test "a joint goes no faster than it can stop from within the look-ahead" {
  var bench = Bench.new([motor(1000, 1)])
  bench.add(10, [60_000])
  _ = bench.finish(510)
  expect bench.frames.map(frame => frame.motions[0].velocity).max() == 201
}

const shoulder: Joint = Joint { ..motor(100, 10), name: "shoulder" }
const wrist: Joint = Joint { ..motor(12, 3), name: "wrist" }
const finger: Joint = Joint { ..motor(5000, 5000, 1000), name: "finger" }

// The reasons that were given, without repeats.
fn Bench.reasons(self) -> List<Slowdown?> {
  var reasons = @slowdowns
  reasons.dedup()
  reasons
}

test "a jump is blamed on the joint with the least to spare, and not the one that moves most" {
  var bench = Bench.new([shoulder, wrist])
  bench.add(10, [600, 300])
  _ = bench.finish(40)
  expect bench.reasons() == [:acceleration("wrist"), :speed("wrist"), :acceleration("wrist"), none]
}

test "slowing down for a twitch is blamed on the joint that twitches, before it has moved" {
  var bench = Bench.new([shoulder, wrist])
  var position = 0
  for i in 1..=40 {
    position += min(5 * i, 80)
    bench.add(tick_ms, [position, if i == 40 { 200 } else { 0 }])
  }

  while bench.slowdowns.all(slowdown => slowdown is none) { bench.advance() }

  expect bench.reasons() == [none, :acceleration("wrist")]
  expect bench.player.frame.motions[1].position == 0
}

test "a spike between two ticks is blamed on its joint" {
  var bench = Bench.new([shoulder, wrist])
  for i in 1..=100 {
    bench.add(1, [i / 2, if i == 44 { 9 } else { 0 }])
  }

  while bench.slowdowns.all(slowdown => slowdown is none) { bench.advance() }

  expect bench.reasons() == [none, :acceleration("wrist")]
}

test "a spike that its joint could follow is blamed on its turn, and not on a harder worker" {
  var bench = Bench.new([shoulder, finger])
  for i in 1..=100 {
    bench.add(1, [i / 2, if i == 44 { 9 } else { 0 }])
  }

  _ = bench.finish(15)
  expect bench.reasons() == [none, :turn("finger"), none]
  expect bench.track(1).max() == 7
}

test "a dip on a joint's way up, within one tick, is blamed on its turn" {
  // No pose of the second is too far from where the joint starts. Only their order is at fault.
  positions = each([600, 400, 1000], [2, -2, 9])
  var bench = Bench.new([shoulder, finger])
  for i, position in positions { bench.add(3, [4 * (i + 1), position]) }

  _ = bench.finish(4)
  expect bench.reasons() == [:turn("finger"), none]
}

test "a turn and another joint's speed are each blamed while they have the least to spare" {
  var bench = Bench.new([Joint { ..motor(10, 5000), name: "slow" }, finger])
  for i in 1..=40 {
    bench.add(1, [2 * i, if i == 22 { 900 } else { 0 }])
  }

  _ = bench.finish(12)
  expect bench.reasons() == [:speed("slow"), :turn("finger"), :speed("slow"), none]
}

test "braking for a reversal is blamed on the acceleration, though the range allows no miss" {
  direction = each(1, -1)
  var bench = Bench.new([motor(10_000, each(1, 3, 10, 30), 999)])
  for position in [900 * direction, 0] { bench.add(60, [position]) }

  _ = bench.finish(130)
  expect bench.slowdowns.has(:acceleration("joint")) and not bench.slowdowns.has(:turn("joint"))
}

test "a joint that the look-ahead holds back is named, and not one that's near its top speed" {
  var bench = Bench.new([Joint { ..motor(101, 50), name: "near_its_top_speed" }, motor(1000, 1)])
  bench.add(10, [30_000, 60_000])
  _ = bench.finish(510)
  expect bench.reasons()
    == [:acceleration("joint"), :look_ahead("joint"), :acceleration("joint"), none]
}

test "a joint with a coarse encoder keeps the blame from a fine one that has a fifth to spare" {
  joints = [
    Joint { ..motor(10_000, 1), name: "coarse" },
    Joint { ..motor(1_000_000, 100, max_position), name: "fine" },
  ]
  var bench = Bench.new(joints)
  bench.add(10, [100_000, 8_012_345])
  _ = bench.finish(700)

  // Within a few steps of rest, the coarse joint's rounding can leave the fine one as the limit.
  for i in 5..690 { bench.expect_held_back_by(0, i) }
}

test "braking for the last pose is blamed on the wait for more, until there's a flush" {
  is_flushed = each(false, true)
  var bench = Bench.new([shoulder, wrist])
  for i in 1..=10 { bench.add(tick_ms, [5 * i * i, 0]) }

  for _ in 0..30 { bench.advance(is_flushed) }

  expect bench.player.has_arrived()
  if is_flushed {
    expect bench.reasons() == [none, :acceleration("shoulder"), none]
  } else {
    expect bench.reasons() == [none, :waiting_for_poses]
  }
}

type Limit = Int where 1 <= it <= 12
type Target = Int where -60 <= it <= 60
type Gap = Int where 1 <= it <= 40
type Event = pose(Gap, [Target; 3]) | tick | ticks(Limit)

test "poses may arrive at any time, and the robot can always stop" (
  limits: [(Limit, Limit); 3],
  events: List<Event>,
) {
  var bench = Bench.new(limits.map(((speed, acceleration)) => motor(speed, acceleration, 60)))
  for event in events {
    match event {
      :pose(gap, targets) => bench.add(gap, targets.map(target => Position(target)))
      :tick => bench.advance()
      :ticks(count) => for _ in 0..count { bench.advance() }
    }

    // From the top speed of 12, the weakest joint needs 12 ticks.
    var stopping = copy bench
    for _ in 0..13 {
      stopping.player.follow_plan()
      stopping.check_new_frame()
    }

    expect stopping.player.is_at_rest()
  }

  _ = bench.finish(bench.ticks_if_stopping_at_each())
}

// An upper bound on the time that it takes to play each segment from rest to rest.
fn Bench.ticks_if_stopping_at_each(self) -> Int {
  look_ahead = look_ahead_at(@player.tick)
  var total = 1
  for i in 1..@poses.size {
    (start, end) = (@poses[i - 1], @poses[i])
    var cruise = (end.time - start.time).ceil_div(@player.tick * units_per_ms), ramp = 0
    for j, joint in @player.joints {
      distance = (end.positions[j] - start.positions[j]).abs()
      cruise = max(cruise, distance.ceil_div(min(joint.speed, joint.acceleration * look_ahead)))
      ramp = max(ramp, distance.ceil_div(joint.acceleration).isqrt() + 1)
    }

    total += cruise + 2 * ramp
  }

  total
}

test "a long, shaky recording is faster than stopping at each pose" {
  var rng = random.new(7)
  acceleration = each(1, 3, 40)
  var bench = Bench.new(List.filled(6, motor(30 * acceleration, acceleration)))
  for i in 1..=150 {
    bench.add(tick_ms - 2 + rng.below(5), List.filled_by(6, j => {
      Position(wave(F64(200 * acceleration), 90 + 11 * j, i) + rng.below(2 * acceleration))
    }))
  }

  _ = bench.finish(bench.ticks_if_stopping_at_each() / 2)
}

test "a live stream that's within the limits never falls behind" {
  var bench = Bench.new([motor(500, 20)])
  for i in 1..=300 {
    bench.add(tick_ms, [wave(2000.0, 100, i)])
    if i > 20 { bench.advance() }
  }

  expect bench.reasons() == [none]
}

type LongGap = Int where 1 <= it <= 50_000_000

test "the rules hold for any sizes, and a robot at rest always moves on" (
  limits: [(Rate, Rate); 2],
  poses: [(LongGap, [Position; 2]); 4],
) {
  var bench =
    Bench.new(limits.map(((speed, acceleration)) => motor(speed, acceleration, max_position)))
  for (gap, positions) in poses { bench.add(gap, positions) }

  for _ in 0..30 {
    if bench.player.has_arrived() { break }
    (was_at_rest, time) = (bench.player.is_at_rest(), bench.player.frame.time)
    bench.advance()
    expect bench.player.frame.time > time or not was_at_rest
  }
}

type JointCount = Int where 1 <= it <= 64

// A number from 1 to 2^bits, of which small ones are as likely as large ones.
fn any_size(edit rng: random.Rng, bits: Int) -> Int { 1 + rng.below(1 << rng.below(bits + 1)) }

fn any_motor(edit rng: random.Rng, name: Str) -> Joint {
  acceleration = any_size(edit rng, 20)
  speed = max(acceleration * any_size(edit rng, 10) / 16, 1)
  range = min(speed * 30, acceleration * 300) * any_size(edit rng, 2)
  Joint { ..motor(speed, acceleration, min(range, max_position)), name }
}

// Moves each joint by up to this many thousandths of its range.
fn Bench.wander(edit self, edit rng: random.Rng, after_ms: Int, stride: Int) {
  last = @poses[@poses.size - 1].positions
  @add(after_ms, List.filled_by(last.size, j => {
    joint = @player.joints[j]
    most = (joint.high * stride).ceil_div(1000)
    Position((last[j] + rng.below(2 * most + 1) - most).clamp(joint.low, joint.high))
  }))
}

// Wanders by any stride, after a gap of 1 to 2^gap_bits sixteenths of a tick.
fn Bench.add_any_pose(edit self, edit rng: random.Rng, gap_bits: Int = 7) {
  after_ms = (@player.tick * any_size(edit rng, gap_bits)).ceil_div(16)
  stride = any_size(edit rng, 10)
  @wander(edit rng, after_ms, stride)
}

test "any robot plays a stream to its end, at any tick and however coarse the search" (
  seed: Int,
  joint_count: JointCount,
  tick: TickMs,
) {
  var rng = random.new(seed)
  var bench = Bench.new(List.filled_by(joint_count, j => any_motor(edit rng, "j{j}")), tick)

  // A round of the search takes a step for each joint and each frame of the plan.
  little_effort = joint_count * any_size(edit rng, 6) / tick
  bench.effort = each(little_effort, full_effort)
  for _ in 0..16 {
    bench.add_any_pose(edit rng)
    for _ in 0..rng.below(4) { bench.advance() }
  }

  _ = bench.finish(bench.ticks_if_stopping_at_each())
}

test "until the player sees the last pose, neither another pose nor a flush changes its frame" (
  seed: Int,
  tick: TickMs,
) {
  var rng = random.new(seed)
  var bench = Bench.new(List.filled_by(2, j => any_motor(edit rng, "j{j}")), tick)
  for _ in 0..8 { bench.add_any_pose(edit rng, gap_bits: 9) }

  var longer = copy bench
  longer.wander(edit rng, tick, 1000)
  expect_same_until_last_pose_is_seen(bench, longer)
}

type SplittableTick = Int where 2 <= it <= 1000

// A plan only gets to the very end of the look-ahead if the recording speeds up for just that long,
// and then brakes as hard as its joint can.
test "a plan that needs the whole look-ahead doesn't depend on a pose that the player can't see" (
  tick: SplittableTick,
  strength: Limit,
) {
  acceleration = strength * tick
  top = look_ahead_at(tick) + 1
  var bench = Bench.new([motor(max_rate, acceleration, max_position)], tick), position = 0
  for i in 1..2 * top - 1 {
    position += acceleration * min(i, 2 * top - i)
    bench.add(tick, [position])
  }

  // The last millisecond of the last move hasn't come yet.
  bench.add(tick - 1, [position + acceleration - strength])
  var longer = copy bench
  longer.add(1, [position + acceleration])
  expect_same_until_last_pose_is_seen(bench, longer)
}

fn expect_same_until_last_pose_is_seen(take bench: Bench, take longer: Bench) {
  while not bench.player.sees_last_pose() {
    bench.advance()
    longer.advance(is_flushed: true)
    expect bench.player.frame == longer.player.frame
  }

  expect bench.slowdowns == longer.slowdowns
}

type Place = Int where 0 <= it <= 3
type Stops = List<(Gap, [Target; 4])> where it.size <= 12

// Three joints that could follow anything, and so are never to blame, and one more.
fn bench_with_one(weak: Joint, place: Place, tick: TickMs = tick_ms) -> Bench {
  var joints = List.filled(3, Joint { ..motor(max_rate, max_rate, max_position), name: "strong" })
  joints.insert(place, Joint { ..weak, name: "weak" })
  Bench.new(joints, tick)
}

test "the only limit that could slow a gesture gets all the blame" (
  limit: Limit,
  place: Place,
  stops: Stops,
) {
  (weak, cause) = each(
    (motor(limit, max_rate), Slowdown.speed("weak")),
    (motor(max_rate, limit), Slowdown.acceleration("weak")),
  )
  var bench = bench_with_one(weak, place)
  for (gap, targets) in stops {
    bench.add(gap, List.filled_by(4, j => Position(targets[j] * if j == place { 1 } else { 1000 })))
  }

  _ = bench.finish(bench.ticks_if_stopping_at_each())
  for slowdown in bench.slowdowns { expect slowdown is none or slowdown == cause }
}

type Miss = Int where 2 <= it <= 5
type SpareSteps = Int where 0 <= it <= 999

test "a spike is blamed on its turn, unless a limit allows a smaller miss than the range does" (
  by_range: Miss,
  spare: SpareSteps,
  speed: Miss,
  acceleration: Miss,
) {
  var bench =
    Bench.new([Joint { name: "a", low: 0, high: 1000 * by_range + spare, speed, acceleration }])

  // The joint can get halfway up, which is just near enough.
  for position in [2 * min(by_range, min(speed, acceleration)), 0] { bench.add(3, [position]) }

  bench.advance(is_flushed: true)
  expect bench.slowdowns[0]
    == if speed >= by_range and acceleration >= by_range {
      Slowdown.turn("a")
    } else if speed <= acceleration {
      Slowdown.speed("a")
    } else {
      Slowdown.acceleration("a")
    }
}

type Percent = Int where 0 <= it <= 85
type Distance = Int where 100 <= it <= 60_000
type CoarseLimit = Int where 1 <= it <= 4
type FineLimit = Int where 10 <= it <= 1000

// On a straight move, the joints' speeds keep their ratio, so one has the least to spare
// throughout.
test "the joint with the least to spare gets the blame, however much finer another's steps are" (
  coarse: CoarseLimit,
  fine: FineLimit,
  share: Percent,
  distance: Distance,
  comes_back: Bool,
) {
  var bench = Bench.new([
    Joint { ..motor(max_rate, fine, max_position), name: "fine" },
    Joint { ..motor(max_rate, coarse, max_position), name: "coarse" },
  ])
  bench.add(10, [-fine * distance * share / 100, coarse * distance])
  if comes_back { bench.add(10, [0, 0]) }

  _ = bench.finish(bench.ticks_if_stopping_at_each())
  for i in 0..bench.slowdowns.size {
    // Near rest, the coarse joint's rounding can leave the fine one as the limit.
    if bench.frames[i + 2].motions[1].velocity.abs() > 5 * coarse {
      bench.expect_held_back_by(1, i)
    }
  }
}

test "a limit that's far beyond what the gesture asks is never blamed" (seed: Int, tick: TickMs) {
  var rng = random.new(seed)
  var joints = List.filled_by(4, j => any_motor(edit rng, "j{j}")), blameless = List<Slowdown>()
  for edit joint in joints {
    // No move is longer than the range, and no change of speed is more than two such moves.
    ample = 20 * (joint.high - joint.low)
    if rng.below(2) == 0 {
      joint.speed = ample
      blameless.push(:speed(joint.name))
    }

    if rng.below(2) == 0 {
      joint.acceleration = ample
      blameless.push(:acceleration(joint.name))
    }
  }

  var bench = Bench.new(joints, tick)
  for _ in 0..12 { bench.add_any_pose(edit rng) }

  _ = bench.finish(bench.ticks_if_stopping_at_each())
  for cause in blameless { expect not bench.slowdowns.has(cause) }
}

test "a limit is only blamed if the poses just ahead call on it" (
  seed: Int,
  tick: TickMs,
  is_flushed: Bool,
) {
  var rng = random.new(seed)
  var bench = Bench.new(List.filled_by(6, j => any_motor(edit rng, "{j}")), tick)
  for _ in 0..12 { bench.add_any_pose(edit rng) }

  while not bench.player.has_arrived() {
    before = bench.player.frame
    bench.advance(is_flushed)
    match bench.slowdowns[bench.slowdowns.size - 1] {
      none => {}
      some(:speed(name)) => {
        j = name.to_int() else panic("not a joint's name")
        expect bench.steepest_after(before.time, j) > bench.player.joints[j].speed
      }
      some(:acceleration(name)) => {
        j = name.to_int() else panic("not a joint's name")
        expect 2 * max(bench.steepest_after(before.time, j), before.motions[j].velocity.abs())
          >= bench.player.joints[j].acceleration
      }
      some(:turn(name)) => {
        j = name.to_int() else panic("not a joint's name")
        Joint { low, high, speed, acceleration, .. } = bench.player.joints[j]
        expect min(speed, acceleration) >= (high - low) / 1000 and bench.turns_after(before.time, j)
      }
      some(:look_ahead(name)) => bench.expect_slowest_to_stop(name)
      some(:waiting_for_poses) => expect not is_flushed and bench.is_near_the_end(before)
      some(:stopping) => panic("nothing has asked for a stop")
    }
  }
}

// The most steps a tick that the recording asks of a joint from this time on, rounded up.
fn Bench.steepest_after(self, time: Time, j: Size) -> Int {
  var steepest = 0
  for i in 1..@poses.size {
    (start, end) = (@poses[i - 1], @poses[i])
    distance = (end.positions[j] - start.positions[j]).abs()
    ms = (end.time - start.time) / units_per_ms
    if end.time > time {
      steepest = max(steepest, (distance * @player.tick).ceil_div(ms))
    }
  }

  steepest
}

// Whether the recording moves a joint both up and down from this time on.
fn Bench.turns_after(self, time: Time, j: Size) -> Bool {
  var directions = Set<Int>()
  for i in 1..@poses.size {
    if @poses[i].time > time {
      directions.add((@poses[i].positions[j] - @poses[i - 1].positions[j]).sign())
    }
  }

  directions.has(1) and directions.has(-1)
}

// Whether the poses could run out in the ticks that it takes to speed up once and then stop.
fn Bench.is_near_the_end(self, frame: Frame) -> Bool {
  var ticks = 0
  for j, joint in @player.joints {
    ticks = max(ticks, frame.motions[j].velocity.abs() / joint.acceleration + 3)
  }

  @player.path.end() - frame.time <= ticks * @player.tick * units_per_ms
}

type PoseCount = Int where 1 <= it <= 40

test "a gentle stream that runs dry only ever blames the wait" (
  limits: [(Limit, Limit); 3],
  count: PoseCount,
) {
  joints = limits.map(((speed, acceleration)) => motor(50 * speed, 4 * acceleration))
  var bench = Bench.new(joints)
  for i in 1..=count {
    bench.add(
      tick_ms,
      limits.map(((speed, acceleration)) => Position(min(speed, acceleration) * i * i / 2)),
    )
  }

  for _ in 0..60 { bench.advance() }

  expect bench.reasons().filter(reason => reason is not none) == [:waiting_for_poses]
}

// A robot, and a gesture with a pose on each tick that asks at most half of any limit.
data Gentle { joints: List<Joint>, poses: List<List<Position>> }

// Each joint swings at a pace of its own, and the first is always slow. With `ends_at_rest`, the
// limits also allow for halting on the last pose.
fn Gentle.new(edit rng: random.Rng, joint_count: Size, ticks: Size, ends_at_rest: Bool) -> Gentle {
  tracks = List.filled_by(joint_count, j => {
    period = if j == 0 { 2 * ticks / (1 + rng.below(2)) } else { 2 + 2 * any_size(edit rng, 6) }
    height = F64(100 * any_size(edit rng, 10))
    List.filled_by(ticks, i => wave(height, period, i + 1))
  })

  joints = List.filled_by(joint_count, j => {
    track = [Position(0), 0] + tracks[j] + if ends_at_rest { [tracks[j][ticks - 1]] } else { [] }
    var speed = 1, acceleration = 1
    for i in 2..track.size {
      speed = max(speed, (track[i] - track[i - 1]).abs())
      acceleration = max(acceleration, (track[i] - 2 * track[i - 1] + track[i - 2]).abs())
    }

    spare = 1 + any_size(edit rng, 3)
    high = track.max() else 0
    Joint { name: "j{j}", low: 0, high, speed: spare * speed, acceleration: spare * acceleration }
  })

  Gentle { joints, poses: List.filled_by(ticks, i => tracks.map(track => track[i])) }
}

// The frame that shows pose `i` as it was sent.
fn Gentle.frame(self, i: Size, tick: TickMs) -> Frame {
  motions = List.filled_by(@joints.size, j => {
    before = if i == 0 { 0 } else { @poses[i - 1][j] }
    Motion { position: @poses[i][j], velocity: @poses[i][j] - before }
  })

  Frame { time: (i + 1) * tick * units_per_ms, motions }
}

type ShortTick = Int where 1 <= it <= 50

// Playing it as sent is a way to stop, so this doesn't depend on how the player brakes.
test "a gentle gesture that's over within the look-ahead comes back unchanged, whatever its paces" (
  seed: Int,
  tick: ShortTick,
  joint_count: JointCount,
) {
  var rng = random.new(seed)
  ticks = look_ahead_at(tick) - rng.below(20)
  gentle = Gentle.new(edit rng, joint_count, ticks, ends_at_rest: true)
  var bench = Bench.new(gentle.joints, tick)
  bench.effort = rng.below(full_effort)
  for pose in gentle.poses { bench.add(tick, pose) }

  _ = bench.finish(ticks + 1)
  expect bench.reasons() == [none]
  for i in 0..ticks { expect bench.frames[i + 2] == gentle.frame(i, tick) }
}

// How many ticks of the hardest braking lead from a frame to a halt, and how far along that is.
fn Bench.halt_after(self, take frame: Frame) -> (Int, Time)? {
  Player { joints, tick, path, .. } = @player
  var last = frame, ticks = 0
  while not @player.can_halt(last) {
    limit = min(last.time + tick * units_per_ms, path.end())
    last = try stepping.next_frame(joints, path, last, limit, :earliest)
    ticks += 1
  }

  (ticks, last.time)
}

type FewJoints = Int where 2 <= it <= 4
type Lead = Int where 1 <= it <= 300

test "a gentle stream is played as sent for as long as there's room to stop" (
  seed: Int,
  tick: TickMs,
  joint_count: FewJoints,
  lead: Lead,
) {
  var rng = random.new(seed)
  look_ahead = look_ahead_at(tick)
  ticks = 20 + rng.below(280)
  gentle = Gentle.new(edit rng, joint_count, ticks, ends_at_rest: false)
  var whole = Bench.new(gentle.joints, tick), live = Bench.new(gentle.joints, tick)
  for pose in gentle.poses { whole.add(tick, pose) }

  halts = List.filled_by(ticks, i => whole.halt_after(gentle.frame(i, tick)))
  for i in 0..ticks {
    received = min(i + lead, ticks)
    for pose in gentle.poses[live.poses.size - 1..received] { live.add(tick, pose) }

    var has_room = false
    for played, halt in halts[i..received] {
      (braking, time) = halt else continue
      if played + braking <= look_ahead and time <= live.player.path.end() { has_room = true }
    }

    live.advance()
    expect (live.player.frame == gentle.frame(i, tick)) == has_room
    if not has_room { return }
  }
}

// In the last frame, no joint needs more ticks to stop than this one, and no earlier one as many.
// Nor is it speeding up as hard as it may.
fn Bench.expect_slowest_to_stop(self, name: Str) {
  [before, now] = @frames.last_items(2) else panic("there are two frames to begin with")
  ticks = List.filled_by(now.motions.size, j => {
    var speed = now.motions[j].velocity.abs(), count = 0
    while speed > 0 {
      speed -= min(speed, @player.joints[j].acceleration)
      count += 1
    }

    count
  })

  j = @player.joints.find_where(joint => joint.name == name) else panic("not a joint's name")
  expect ticks[..j].all(count => count < ticks[j]) and ticks.all(count => count <= ticks[j])
  expect now.motions[j].velocity.abs() - before.motions[j].velocity.abs()
    < @player.joints[j].acceleration
}

type Gentleness = Int where 4 <= it <= 10

test "a gesture that asks little of any limit is only ever slowed for the look-ahead, until it ends" (
  tick: TickMs,
  paces: [Limit; 3],
  gentleness: [Gentleness; 3],
) {
  look_ahead = look_ahead_at(tick)
  var bench = Bench.new(
    List.filled_by(3, j => {
      Joint { ..motor(max_rate, paces[j] * gentleness[j], max_position), name: "j{j}" }
    }),
    tick,
  )

  // Each joint speeds up steadily, until after one of them has outrun the look-ahead.
  ticks = (look_ahead + 8) * (gentleness.min() else 0)
  for i in 1..=ticks + look_ahead {
    bench.add(tick, paces.map(pace => Position(pace * i * (i + 1) / 2)))
  }

  for _ in 0..ticks {
    bench.advance()
    slowdown = bench.slowdowns[bench.slowdowns.size - 1] else continue
    :look_ahead(name) = slowdown else panic("blamed on something else")
    bench.expect_slowest_to_stop(name)
  }

  expect bench.slowdowns.last() is some(some(_))
}

test "a long move is blamed on the look-ahead while it cruises, and otherwise on the acceleration" (
  tick: TickMs,
  acceleration: FineLimit,
  place: Place,
  comes_back: Bool,
) {
  look_ahead = look_ahead_at(tick)
  var bench = bench_with_one(motor(max_rate, acceleration, max_position), place, tick)
  distance = acceleration * (look_ahead + 1) * (look_ahead + 30)
  bench.add(1, List.filled_by(4, j => Position(if j == place { distance } else { -distance })))
  if comes_back { bench.add(1, [0, 0, 0, 0]) }

  _ = bench.finish(bench.ticks_if_stopping_at_each())
  for i, slowdown in bench.slowdowns {
    if slowdown is not none { bench.expect_held_back_by(place, i) }
  }
}

// Tick `i` of a straight move is blamed on joint `j`. It's for the look-ahead while the joint
// cruises at the most that it can stop from, and for its acceleration while it speeds up or brakes.
fn Bench.expect_held_back_by(self, j: Size, i: Size) {
  Joint { name, acceleration, .. } = @player.joints[j]
  speeds = @frames[i + 1..=i + 3].map(frame => frame.motions[j].velocity.abs())
  (before, now, next) = (speeds[0], speeds[1], speeds[2])
  cruise = look_ahead_at(@player.tick) * acceleration
  if now <= cruise or now - before == acceleration {
    expect @slowdowns[i] == :acceleration(name)
  } else if next > cruise + acceleration * 9 / 10 {
    expect @slowdowns[i] == :look_ahead(name)
  } else {
    // As the braking begins, both are true.
    expect @slowdowns[i] == :acceleration(name) or @slowdowns[i] == :look_ahead(name)
  }
}

type LongTick = Int where 40 <= it <= 1000

test "whatever the path, the look-ahead names the joint that needs the most ticks to stop" (
  seed: Int,
  tick: LongTick,
  accelerations: [Limit; 3],
) {
  var rng = random.new(seed)
  distance = 2 * (look_ahead_at(tick) + 2).pow(2)
  var bench = Bench.new(
    List.filled_by(3, j => {
      Joint { ..motor(max_rate, accelerations[j], accelerations[j] * distance), name: "j{j}" }
    }),
    tick,
  )
  for _ in 0..3 { bench.wander(edit rng, 1, 1000) }

  while not bench.player.has_arrived() {
    bench.advance(is_flushed: true)
    if bench.slowdowns.last() is some(some(:look_ahead(name))) {
      bench.expect_slowest_to_stop(name)
    }
  }
}
