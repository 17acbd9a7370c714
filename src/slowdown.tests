// What a slowed tick is blamed on: a limit, a turn, the look-ahead or the wait for poses.
import random
import ./bench {
  Bench, Gap, Limit, Target, any_motor, finger, look_ahead_at, motor, shoulder, tick_ms, wrist,
}
import ./joint { Position, TickMs, max_position, max_rate }
import ./path { units_per_ms }

type Place = Int where 0 <= it <= 3
type Stops = List<(Gap, [Target; 4])> where it.size <= 12

// Three joints that could follow anything, and so are never to blame, and one more.
fn bench_with_one(weak: Joint, place: Place, tick: TickMs = tick_ms) -> Bench {
  var joints = List.filled(3, Joint { ..motor(max_rate, max_rate, max_position), name: "strong" })
  joints.insert(place, Joint { ..weak, name: "weak" })
  Bench.new(joints, tick)
}

type Percent = Int where 0 <= it <= 85
type Distance = Int where 100 <= it <= 60_000
type CoarseLimit = Int where 1 <= it <= 4
type FineLimit = Int where 10 <= it <= 1000

// Tick `i` of a straight move is blamed on joint `j`. It's for the look-ahead while the joint
// cruises at the most that it can stop from, and for its acceleration while it speeds up or brakes.
fn Bench.expect_held_back_by(self, j: Size, i: Size) {
  Joint { name, acceleration, .. } = @player.joints[j]
  speeds = @frames[i + 1..=i + 3].map(frame => frame.motions[j].velocity.abs())
  (before, now, next) = (speeds[0], speeds[1], speeds[2])
  cruise = look_ahead_at(@player.tick) * acceleration
  if now <= cruise or now - before == acceleration {
    expect @slowdowns[i] == :acceleration(name)
  } else if next > cruise + acceleration * 9 / 10 {
    expect @slowdowns[i] == :look_ahead(name)
  } else {
    // As the braking begins, both are true.
    expect @slowdowns[i] == :acceleration(name) or @slowdowns[i] == :look_ahead(name)
  }
}

// In the last frame, no joint needs more ticks to stop than this one, and no earlier one as many.
// Nor is it speeding up as hard as it may.
fn Bench.expect_slowest_to_stop(self, name: Str) {
  [before, now] = @frames.last_items(2) else panic("there are two frames to begin with")
  ticks = List.filled_by(now.motions.size, j => {
    var speed = now.motions[j].velocity.abs(), count = 0
    while speed > 0 {
      speed -= min(speed, @player.joints[j].acceleration)
      count += 1
    }

    count
  })

  j = @player.joints.find_where(joint => joint.name == name) else panic("not a joint's name")
  expect ticks[..j].all(count => count < ticks[j]) and ticks.all(count => count <= ticks[j])
  expect now.motions[j].velocity.abs() - before.motions[j].velocity.abs()
    < @player.joints[j].acceleration
}

// Speed and acceleration

test "a jump is blamed on the joint with the least to spare, and not the one that moves most" {
  var bench = Bench.new([shoulder, wrist])
  bench.add(10, [600, 300])
  _ = bench.finish(40)
  expect bench.reasons() == [:acceleration("wrist"), :speed("wrist"), :acceleration("wrist"), none]
}

test "slowing down for a twitch is blamed on the joint that twitches, before it has moved" {
  var bench = Bench.new([shoulder, wrist])
  var position = 0
  for i in 1..=40 {
    position += min(5 * i, 80)
    bench.add(tick_ms, [position, if i == 40 { 200 } else { 0 }])
  }

  while bench.slowdowns.all(slowdown => slowdown is none) { bench.advance() }

  expect bench.reasons() == [none, :acceleration("wrist")]
  expect bench.player.frame.motions[1].position == 0
}

test "a spike between two ticks is blamed on its joint" {
  var bench = Bench.new([shoulder, wrist])
  for i in 1..=100 {
    bench.add(1, [i / 2, if i == 44 { 9 } else { 0 }])
  }

  while bench.slowdowns.all(slowdown => slowdown is none) { bench.advance() }

  expect bench.reasons() == [none, :acceleration("wrist")]
}

test "braking for a reversal is blamed on the acceleration, though the range allows no miss" {
  direction = each(1, -1)
  var bench = Bench.new([motor(10_000, each(1, 3, 10, 30), 999)])
  for position in [900 * direction, 0] { bench.add(60, [position]) }

  _ = bench.finish(130)
  expect bench.slowdowns.has(:acceleration("joint")) and not bench.slowdowns.has(:turn("joint"))
}

test "a joint with a coarse encoder keeps the blame from a fine one that has a fifth to spare" {
  joints = [
    Joint { ..motor(10_000, 1), name: "coarse" },
    Joint { ..motor(1_000_000, 100, max_position), name: "fine" },
  ]
  var bench = Bench.new(joints)
  bench.add(10, [100_000, 8_012_345])
  _ = bench.finish(700)

  // Within a few steps of rest, the coarse joint's rounding can leave the fine one as the limit.
  for i in 5..690 { bench.expect_held_back_by(0, i) }
}

test "the only limit that could slow a gesture gets all the blame" (
  limit: Limit,
  place: Place,
  stops: Stops,
) {
  (weak, cause) = each(
    (motor(limit, max_rate), Slowdown.speed("weak")),
    (motor(max_rate, limit), Slowdown.acceleration("weak")),
  )
  var bench = bench_with_one(weak, place)
  for (gap, targets) in stops {
    bench.add(gap, List.filled_by(4, j => Position(targets[j] * if j == place { 1 } else { 1000 })))
  }

  _ = bench.finish(bench.ticks_if_stopping_at_each())
  for slowdown in bench.slowdowns { expect slowdown is none or slowdown == cause }
}

// On a straight move, the joints' speeds keep their ratio, so one has the least to spare
// throughout.
test "the joint with the least to spare gets the blame, however much finer another's steps are" (
  coarse: CoarseLimit,
  fine: FineLimit,
  share: Percent,
  distance: Distance,
  comes_back: Bool,
) {
  var bench = Bench.new([
    Joint { ..motor(max_rate, fine, max_position), name: "fine" },
    Joint { ..motor(max_rate, coarse, max_position), name: "coarse" },
  ])
  bench.add(10, [-fine * distance * share / 100, coarse * distance])
  if comes_back { bench.add(10, [0, 0]) }

  _ = bench.finish(bench.ticks_if_stopping_at_each())
  for i in 0..bench.slowdowns.size {
    // Near rest, the coarse joint's rounding can leave the fine one as the limit.
    if bench.frames[i + 2].motions[1].velocity.abs() > 5 * coarse {
      bench.expect_held_back_by(1, i)
    }
  }
}

test "a limit that's far beyond what the gesture asks is never blamed" (seed: Int, tick: TickMs) {
  var rng = random.new(seed)
  var joints = List.filled_by(4, j => any_motor(edit rng, "j{j}")), blameless = List<Slowdown>()
  for edit joint in joints {
    // No move is longer than the range, and no change of speed is more than two such moves.
    ample = 20 * (joint.high - joint.low)
    if rng.below(2) == 0 {
      joint.speed = ample
      blameless.push(:speed(joint.name))
    }

    if rng.below(2) == 0 {
      joint.acceleration = ample
      blameless.push(:acceleration(joint.name))
    }
  }

  var bench = Bench.new(joints, tick)
  for _ in 0..12 { bench.add_any_pose(edit rng) }

  _ = bench.finish(bench.ticks_if_stopping_at_each())
  for cause in blameless { expect not bench.slowdowns.has(cause) }
}

// The most steps a tick that the recording asks of a joint from this time on, rounded up.
fn Bench.steepest_after(self, time: Time, j: Size) -> Int {
  var steepest = 0
  for i in 1..@poses.size {
    (start, end) = (@poses[i - 1], @poses[i])
    distance = (end.positions[j] - start.positions[j]).abs()
    ms = (end.time - start.time) / units_per_ms
    if end.time > time {
      steepest = max(steepest, (distance * @player.tick).ceil_div(ms))
    }
  }

  steepest
}

// Whether the recording moves a joint both up and down from this time on.
fn Bench.turns_after(self, time: Time, j: Size) -> Bool {
  var directions = Set<Int>()
  for i in 1..@poses.size {
    if @poses[i].time > time {
      directions.add((@poses[i].positions[j] - @poses[i - 1].positions[j]).sign())
    }
  }

  directions.has(1) and directions.has(-1)
}

// Whether the poses could run out in the ticks that it takes to speed up once and then stop.
fn Bench.is_near_the_end(self, frame: Frame) -> Bool {
  var ticks = 0
  for j, joint in @player.joints {
    ticks = max(ticks, frame.motions[j].velocity.abs() / joint.acceleration + 3)
  }

  @player.path.end() - frame.time <= ticks * @player.tick * units_per_ms
}

test "a limit is only blamed if the poses just ahead call on it" (
  seed: Int,
  tick: TickMs,
  is_flushed: Bool,
) {
  var rng = random.new(seed)
  var bench = Bench.new(List.filled_by(6, j => any_motor(edit rng, "{j}")), tick)
  for _ in 0..12 { bench.add_any_pose(edit rng) }

  while not bench.player.has_arrived() {
    before = bench.player.frame
    bench.advance(is_flushed)
    match bench.slowdowns[bench.slowdowns.size - 1] {
      none => {}
      some(:speed(name)) => {
        j = name.to_int() else panic("not a joint's name")
        expect bench.steepest_after(before.time, j) > bench.player.joints[j].speed
      }
      some(:acceleration(name)) => {
        j = name.to_int() else panic("not a joint's name")
        expect 2 * max(bench.steepest_after(before.time, j), before.motions[j].velocity.abs())
          >= bench.player.joints[j].acceleration
      }
      some(:turn(name)) => {
        j = name.to_int() else panic("not a joint's name")
        Joint { low, high, speed, acceleration, .. } = bench.player.joints[j]
        expect min(speed, acceleration) >= (high - low) / 1000 and bench.turns_after(before.time, j)
      }
      some(:look_ahead(name)) => bench.expect_slowest_to_stop(name)
      some(:waiting_for_poses) => expect not is_flushed and bench.is_near_the_end(before)
      some(:stopping) => panic("nothing has asked for a stop")
    }
  }
}

// Turns

test "a spike that its joint could follow is blamed on its turn, and not on a harder worker" {
  var bench = Bench.new([shoulder, finger])
  for i in 1..=100 {
    bench.add(1, [i / 2, if i == 44 { 9 } else { 0 }])
  }

  _ = bench.finish(15)
  expect bench.reasons() == [none, :turn("finger"), none]
  expect bench.track(1).max() == 7
}

test "a dip on a joint's way up, within one tick, is blamed on its turn" {
  // No pose of the second is too far from where the joint starts. Only their order is at fault.
  positions = each([600, 400, 1000], [2, -2, 9])
  var bench = Bench.new([shoulder, finger])
  for i, position in positions { bench.add(3, [4 * (i + 1), position]) }

  _ = bench.finish(4)
  expect bench.reasons() == [:turn("finger"), none]
}

test "a turn and another joint's speed are each blamed while they have the least to spare" {
  var bench = Bench.new([Joint { ..motor(10, 5000), name: "slow" }, finger])
  for i in 1..=40 {
    bench.add(1, [2 * i, if i == 22 { 900 } else { 0 }])
  }

  _ = bench.finish(12)
  expect bench.reasons() == [:speed("slow"), :turn("finger"), :speed("slow"), none]
}

type Miss = Int where 2 <= it <= 5
type SpareSteps = Int where 0 <= it <= 999

test "a spike is blamed on its turn, unless a limit allows a smaller miss than the range does" (
  by_range: Miss,
  spare: SpareSteps,
  speed: Miss,
  acceleration: Miss,
) {
  var bench =
    Bench.new([Joint { name: "a", low: 0, high: 1000 * by_range + spare, speed, acceleration }])

  // The joint can get halfway up, which is just near enough.
  for position in [2 * min(by_range, min(speed, acceleration)), 0] { bench.add(3, [position]) }

  bench.advance(is_flushed: true)
  expect bench.slowdowns[0]
    == if speed >= by_range and acceleration >= by_range {
      Slowdown.turn("a")
    } else if speed <= acceleration {
      Slowdown.speed("a")
    } else {
      Slowdown.acceleration("a")
    }
}

// The look-ahead

test "a joint that the look-ahead holds back is named, and not one that's near its top speed" {
  var bench = Bench.new([Joint { ..motor(101, 50), name: "near_its_top_speed" }, motor(1000, 1)])
  bench.add(10, [30_000, 60_000])
  _ = bench.finish(510)
  expect bench.reasons()
    == [:acceleration("joint"), :look_ahead("joint"), :acceleration("joint"), none]
}

type Gentleness = Int where 4 <= it <= 10

test "a gesture that asks little of any limit is only ever slowed for the look-ahead, until it ends" (
  tick: TickMs,
  paces: [Limit; 3],
  gentleness: [Gentleness; 3],
) {
  look_ahead = look_ahead_at(tick)
  var bench = Bench.new(
    List.filled_by(3, j => {
      Joint { ..motor(max_rate, paces[j] * gentleness[j], max_position), name: "j{j}" }
    }),
    tick,
  )

  // Each joint speeds up steadily, until after one of them has outrun the look-ahead.
  ticks = (look_ahead + 8) * (gentleness.min() else 0)
  for i in 1..=ticks + look_ahead {
    bench.add(tick, paces.map(pace => Position(pace * i * (i + 1) / 2)))
  }

  for _ in 0..ticks {
    bench.advance()
    slowdown = bench.slowdowns[bench.slowdowns.size - 1] else continue
    :look_ahead(name) = slowdown else panic("blamed on something else")
    bench.expect_slowest_to_stop(name)
  }

  expect bench.slowdowns.last() is some(some(_))
}

test "a long move is blamed on the look-ahead while it cruises, and otherwise on the acceleration" (
  tick: TickMs,
  acceleration: FineLimit,
  place: Place,
  comes_back: Bool,
) {
  look_ahead = look_ahead_at(tick)
  var bench = bench_with_one(motor(max_rate, acceleration, max_position), place, tick)
  distance = acceleration * (look_ahead + 1) * (look_ahead + 30)
  bench.add(1, List.filled_by(4, j => Position(if j == place { distance } else { -distance })))
  if comes_back { bench.add(1, [0, 0, 0, 0]) }

  _ = bench.finish(bench.ticks_if_stopping_at_each())
  for i, slowdown in bench.slowdowns {
    if slowdown is not none { bench.expect_held_back_by(place, i) }
  }
}

type LongTick = Int where 40 <= it <= 1000

test "whatever the path, the look-ahead names the joint that needs the most ticks to stop" (
  seed: Int,
  tick: LongTick,
  accelerations: [Limit; 3],
) {
  var rng = random.new(seed)
  distance = 2 * (look_ahead_at(tick) + 2).pow(2)
  var bench = Bench.new(
    List.filled_by(3, j => {
      Joint { ..motor(max_rate, accelerations[j], accelerations[j] * distance), name: "j{j}" }
    }),
    tick,
  )
  for _ in 0..3 { bench.wander(edit rng, 1, 1000) }

  while not bench.player.has_arrived() {
    bench.advance(is_flushed: true)
    if bench.slowdowns.last() is some(some(:look_ahead(name))) {
      bench.expect_slowest_to_stop(name)
    }
  }
}

// Waiting for poses

test "braking for the last pose is blamed on the wait for more, until there's a flush" {
  is_flushed = each(false, true)
  var bench = Bench.new([shoulder, wrist])
  for i in 1..=10 { bench.add(tick_ms, [5 * i * i, 0]) }

  for _ in 0..30 { bench.advance(is_flushed) }

  expect bench.player.has_arrived()
  if is_flushed {
    expect bench.reasons() == [none, :acceleration("shoulder"), none]
  } else {
    expect bench.reasons() == [none, :waiting_for_poses]
  }
}

type PoseCount = Int where 1 <= it <= 40

test "a gentle stream that runs dry only ever blames the wait" (
  limits: [(Limit, Limit); 3],
  count: PoseCount,
) {
  joints = limits.map(((speed, acceleration)) => motor(50 * speed, 4 * acceleration))
  var bench = Bench.new(joints)
  for i in 1..=count {
    bench.add(
      tick_ms,
      limits.map(((speed, acceleration)) => Position(min(speed, acceleration) * i * i / 2)),
    )
  }

  for _ in 0..60 { bench.advance() }

  expect bench.reasons().filter(reason => reason is not none) == [:waiting_for_poses]
}
