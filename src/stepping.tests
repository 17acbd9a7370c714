import ./joint { Motion, Position }

const arm: List<Joint> = [
  Joint { name: "shoulder", low: -1000, high: 1000, speed: 20, acceleration: 4 },
  Joint { name: "elbow", low: -1000, high: 1000, speed: 20, acceleration: 2 },
]

// A path from (0, 0) through these poses, which are 1000 units of time apart.
fn through(poses: [(Position, Position)]) -> Path {
  var path = Path.new([0, 0])
  for i, (shoulder, elbow) in poses {
    path.push(Pose { time: (i + 1) * 1000, positions: [shoulder, elbow] })
  }

  path
}

fn frame(time: Time, shoulder: (Position, Position), elbow: (Position, Position)) -> Frame {
  Frame {
    time,
    motions: [
      Motion { position: shoulder.0, velocity: shoulder.1 },
      Motion { position: elbow.0, velocity: elbow.1 },
    ],
  }
}

test "the weakest joint holds the others back" {
  next = next_frame(arm, through([(100, 100)]), frame(0, (0, 0), (0, 0)), 1000, :latest)
  expect next == frame(29, (3, 3), (2, 2))
}

test "braking slows the joints together" {
  next = next_frame(arm, through([(100, 50)]), frame(200, (20, 20), (10, 10)), 1000, :earliest)
  expect next == frame(351, (36, 16), (18, 8))
}

test "there's no next frame if a joint is too fast for a turn" {
  path = through([(100, 0), (0, 0)])
  expect next_frame(arm, path, frame(950, (95, 20), (0, 0)), 2000, each(Choice.all)) is none
}

test "time can't jump over a spike" {
  path = through([(100, 0), (0, 0)])
  next = next_frame(arm, path, frame(500, (50, 0), (0, 0)), 1500, :latest)
  expect next == frame(549, (54, 4), (0, 0))
}

test "one tick can pass several poses that are on its way" {
  path = through([(1, 0), (3, 1), (2, 1), (4, 2)])
  expect next_frame(arm, path, frame(0, (0, 0), (0, 0)), 4000, :latest)
    == frame(4000, (4, 4), (2, 2))
}
