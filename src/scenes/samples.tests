// The robots, commands and replies that the scenes of several features share.
import ./clients { frames_in, send }

// At this tick, the shoulder may move 100 steps a tick and change that by 20. The wrist's limits
// are 30 and 10.
pub fn set_up(connection: Str) {
  expect send(
    connection,
    "tick 10\njoint shoulder -2000 2000 10000 200000\njoint wrist -500 500 3000 100000\n",
  ) == "ok\nok\nok\n"
}

pub const strong_joint = "tick 10\njoint a -1000 1000 1000000 1000000000\n"

pub const wrist_alone = "tick 10\njoint wrist -500 500 3000 100000\n"

// The commands for a robot whose joints all have the same limits.
pub fn robot_of(tick: Int, joint_count: Size, limits: Str) -> Text {
  "tick {tick}\n" + List.filled_by(joint_count, j => "joint j{j} {limits}\n").join("")
}

// A robot with long frames, which soon fill a socket.
pub fn large_robot(tick: Int, acceleration: Int = 10_000_000) -> Text {
  robot_of(tick, 32, "0 1000000000 100000 {acceleration}")
}

pub fn large_positions(i: Int) -> Text { List.filled(32, "{900_000_000 + i}").join(" ") }

pub fn large_pose(i: Int) -> Text { "pose {20 * i} {large_positions(i)}\n" }

// The commands for poses at these positions, evenly spaced in time.
pub fn poses_at<T: Shown>(track: [T], gap: Int = 10, start: Int = 0) -> Text {
  List.filled_by(track.size, i => "pose {start + gap * i} {track[i]}\n").join("")
}

pub const mark = "\u{feff}"

// `joint 首 0 10 1000 100000` in Shift JIS.
pub const shift_jis_line: List<u8> = concat(["joint ", [0x8e, 0xf1], " 0 10 1000 100000\n"])

// The replies to a gesture that's never slowed: a frame at each of these positions, one more at
// rest, the reports of any smoothing, and `done`.
pub fn unslowed<T: Shown>(track: [T], reports: [Text] = []) -> List<Text> {
  frames = List.filled_by(track.size + 1, i => "frame {i} 0 - {track[min(i, track.size - 1)]}")
  frames + reports + ["done {frames.size} 0"]
}

// A one-joint robot's frames keep to this acceleration, end at rest, and are followed by a `bye`.
pub fn expect_braked(lines: [Text], acceleration: Int, reason: Str) {
  expect lines.last() == "bye {reason}"
  track = [0, 0] + frames_in(lines).filter_map(frame => frame.words().last()?.to_int())
  for i in 2..track.size {
    expect (track[i] - 2 * track[i - 1] + track[i - 2]).abs() <= acceleration
  }

  expect track[track.size - 1] == track[track.size - 2]
}
