fn rated(speed: Rate, acceleration: Rate) -> Rating {
  Rating { name: "elbow", low: 0, high: 4095, speed, acceleration }
}

test "limits are rounded down to whole steps a tick" {
  expect rated(2099, 39_999).per_tick(10) is some(Joint { speed: 20, acceleration: 3, .. })
}

test "a joint has to be able to move one step" {
  expect rated(100, 10_000).per_tick(10) is some(Joint { speed: 1, acceleration: 1, .. })
  expect rated(99, 10_000).per_tick(10) is none
  expect rated(100, 9999).per_tick(10) is none
}

test "the largest limits fit at the longest tick" {
  expect rated(max_rate, max_rate).per_tick(1000)?.acceleration == max_rate
}

const elbow: Joint = Joint { name: "elbow", low: 0, high: 100, speed: 10, acceleration: 3 }

test "a joint's reach is bounded by its acceleration, its speed and its range" {
  expect elbow.reach(Motion { position: 50, velocity: -2 }) == Reach { low: 45, high: 51 }
  expect elbow.reach(Motion { position: 50, velocity: 9 }) == Reach { low: 56, high: 60 }
  expect elbow.reach(Motion { position: 97, velocity: 5 }) == Reach { low: 99, high: 100 }
  expect elbow.reach(Motion { position: 99, velocity: 5 }) is none
}

test "a joint may miss a pose by a thousandth of its range, however strong it is" {
  strong = Joint { ..elbow, low: -2000, high: 2999, speed: max_rate, acceleration: max_rate }
  expect strong.tolerance() == 4
  expect Joint { ..strong, speed: 3 }.tolerance() == 3
  expect Joint { ..strong, acceleration: 2 }.tolerance() == 2
  expect elbow.tolerance() == 1
}
