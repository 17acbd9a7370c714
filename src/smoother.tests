import random
import ./model { Track }

fn track_of(poses: [TimedPose], j: Size) -> Track {
  poses.map(pose => (Int(pose.time), Int(pose.positions[j])))
}

// Smooths a gesture a pose at a time, and compares it with the model, which sees all of it at once.
fn expect_as_modeled(smoothings: [Smoothing], poses: [TimedPose]) {
  joint = Joint { name: "a", low: -1_000_000_000, high: 1_000_000_000, speed: 1, acceleration: 1 }
  var smoother = Smoother.new(List.filled(smoothings.size, joint), smoothings, poses[0])
  var released: List<TimedPose> = [poses[0]]
  delay = smoothings.map(each => if each.max_steps == 0 { 0 } else { each.radius_ms }).max() else 0
  for count in 2..=poses.size {
    latest = poses[count - 1]
    smoother.hold(latest)
    while smoother.release(false) is some(pose) { released.push(pose) }

    expect released.size == 1 + poses[1..count].count(pose => pose.time + delay <= latest.time)
    expect smoother.history.samples.size <= 2 * delay + 1
  }

  while smoother.release(true) is some(pose) { released.push(pose) }

  var tallies = List<Tally>()
  for j, smoothing in smoothings {
    sent = track_of(poses, j)
    (expected, capped_count) = model.smooth(sent, smoothing.radius_ms, smoothing.max_steps)
    expect track_of(released, j) == expected

    if smoothing.radius_ms == 0 or smoothing.max_steps == 0 { continue }
    moves = List.filled_by(sent.size, i => (expected[i].1 - sent[i].1).abs())
    tallies.push(Tally { most_steps: moves.max() else 0, capped_count })
  }

  expect smoother.smoothed_joints().map(smoothed => smoothed.tally) == tallies
}

type Gap = Int where 1 <= it <= 40
type Nudge = Int where -20 <= it <= 20
type Slight = Int where 0 <= it <= 30
type Moves = List<(Gap, [Nudge; 3])> where it.size <= 40

// With numbers this small, halves and poses that are exactly a radius apart are common.
test "a small gesture is smoothed as the model does it" (
  settings: [(Slight, Slight); 3],
  moves: Moves,
) {
  var poses: List<TimedPose> = [TimedPose { time: 7, positions: [0, 5, -5] }]
  for (gap, nudges) in moves {
    poses.push(TimedPose {
      time: poses[poses.size - 1].time + gap,
      positions: nudges.map(nudge => Position(nudge)),
    })
  }

  smoothings = settings.map(((radius_ms, max_steps)) => Smoothing { radius_ms, max_steps })
  expect_as_modeled(smoothings, poses)
}

test "a gesture with any settings, huge moves and long pauses is smoothed as the model does it" (
  smoothings: [Smoothing; 2],
  seed: Int,
) {
  var rng = random.new(seed), time = rng.below(1000)
  poses = List.filled_by(1 + rng.below(40), _ => {
    time += 1 + rng.below([1, 10, 300, 24_000_000][rng.below(4)])
    positions = List.filled_by(2, _ => {
      Position([-1, 1][rng.below(2)] * [1_000_000_000, rng.below(1_000_000_000)][rng.below(2)])
    })

    TimedPose { time, positions }
  })

  expect_as_modeled(smoothings, poses)
}

test "a pose at each millisecond, up to the last TIME, is smoothed as the model does it" {
  var rng = random.new(1)
  poses = List.filled_by(1200, i => TimedPose {
    time: 1_000_000_000 - 1199 + i,
    positions: [1_000_000_000 - rng.below(50), rng.below(50) + i],
  })

  expect_as_modeled(
    [Smoothing { radius_ms: 250, max_steps: 20 }, Smoothing { radius_ms: 3, max_steps: 1000 }],
    poses,
  )
}
