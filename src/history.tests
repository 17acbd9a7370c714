import ./model { Track }

fn history_of(track: Track) -> History {
  joint = Joint { name: "a", low: -1_000_000_000, high: 1_000_000_000, speed: 1, acceleration: 1 }
  var history = History.new([joint], track[0].0, [track[0].1])
  for (time, position) in track[1..] { history.push(time, [position]) }

  history
}

// Multiplying out could overflow, so this compares them as continued fractions.
fn Fraction.equals(self, numerator: i128, denominator: i128) -> Bool {
  if @numerator / @denominator != numerator / denominator { return false }
  (mine, theirs) = (@numerator % @denominator, numerator % denominator)
  if mine == 0 or theirs == 0 { return mine == theirs }
  Fraction { numerator: @denominator, denominator: mine }.equals(denominator, theirs)
}

test "an average is over time, however the poses are spaced" {
  history = history_of([(0, 0), (10, 90), (40, 0), (50, 60), (70, 60)])
  expect history.average(1, 0, 10).equals(60, 1)
  expect history.average(2, 0, 20).equals(375, 10)
  expect history.average(3, 0, 20).equals(4125, 100)
}

test "the furthest poses and the largest positions are averaged exactly" {
  top = each(1_000_000_000, -1_000_000_000)
  track = [(0, top), (499_999_993, top), (500_000_000, -top), (1_000_000_000, top)]
  (at, radius) = (each(1, 2), each(1, 7, 250))
  (numerator, denominator) = model.average(track, at, radius)
  expect history_of(track).average(at, 0, radius).equals(numerator, denominator)
}

type Gap = Int where 1 <= it <= 300
type Moves = List<(Gap, Position)> where it.size <= 30

test "an average agrees with the model, even once earlier poses are forgotten" (
  moves: Moves,
  longest_radius: RadiusMs,
) {
  var track: Track = [(1000, 0)]
  for (gap, position) in moves { track.push((track[track.size - 1].0 + gap, position)) }

  var history = history_of(track)
  for i, (time, _) in track {
    history.forget_before(time - longest_radius)
    expect history.samples.count(sample => sample.time <= time - longest_radius) <= 1

    radius = min(longest_radius, min(time - 1000, history.last().time - time))
    if radius == 0 { continue }
    (numerator, denominator) = model.average(track, i, radius)
    at = i - (track.size - history.samples.size)
    expect history.average(at, 0, radius).equals(numerator, denominator)
  }
}
