// A slow model of smoothing, written from the rules. It shares nothing with the code that it
// checks.

// One joint's (TIME, POSITION) in each pose of a gesture.
pub type Track = List<(Int, Int)>

// Returns the exact average from `radius` before pose `at` to `radius` after it, as a numerator and
// a denominator. Within each millisecond the line is straight, so its average is its middle's
// value.
pub fn average(track: Track, at: Size, radius: Int) -> (i128, i128) {
  (from, to) = (track[at].0 - radius, track[at].0 + radius)
  var numerator = i128(0), denominator = i128(1)
  for i in 1..track.size {
    (start_time, start) = track[i - 1]
    (end_time, end) = track[i]
    var sum = i128(0)
    for ms in max(from, start_time)..min(to, end_time) {
      sum += i128(start) * (2 * (end_time - ms) - 1) + i128(end) * (2 * (ms - start_time) + 1)
    }

    // Only the two lines at the ends can leave a fraction of more than a half.
    length = i128(end_time - start_time)
    if sum % length == 0 {
      numerator += sum / length * denominator
    } else {
      numerator = numerator * length + sum * denominator
      denominator *= length
    }
  }

  (numerator, denominator * 2 * (to - from))
}

// Returns the smoothed track, and how many of its poses were capped.
pub fn smooth(track: Track, ms: Int, steps: Int) -> (Track, Int) {
  var smoothed = Track(), capped = 0
  for i, (time, sent) in track {
    radius = min(ms, min(time - track[0].0, track[track.size - 1].0 - time))
    if radius == 0 or steps == 0 {
      smoothed.push((time, sent))
      continue
    }

    (numerator, denominator) = average(track, i, radius)
    near = Int(numerator / denominator)
    rounded = [near - 1, near, near + 1].min_by(
      step => ((step * denominator - numerator).abs(), (step - sent).abs())
    ) else panic("there are three to choose from")
    if (rounded - sent).abs() > steps {
      capped += 1
      smoothed.push((time, sent + steps * (rounded - sent).sign()))
    } else {
      smoothed.push((time, rounded))
    }
  }

  (smoothed, capped)
}
