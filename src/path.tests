fn zigzag() -> Path {
  var path = Path.new([0])
  path.push(Pose { time: 10, positions: [5] })
  path.push(Pose { time: 20, positions: [0] })
  path
}

test "a pose's own time belongs to the segment that leads to it" {
  expect [0, 1, 10, 11, 20].map(time => zigzag().segment_at(time)) == [1, 2, 2, 3, 3]
}

test "a path keeps the segment that is being played" {
  var path = zigzag()
  path.forget_before(10)
  expect path.poses.map(pose => pose.time) == [0, 10, 20]
  path.forget_before(11)
  expect path.poses.map(pose => pose.time) == [10, 20]
}
