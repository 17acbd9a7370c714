// When a gesture is slowed, and what its frames blame.
import tasks
import server/scenarios
import /src/bench { wave }
import /src/main { with_server }
import ./clients { Client, frames_in, play, send, without_oks }
import ./samples { poses_at, unslowed }

with scenarios

test "a spike that its joint could follow is blamed on the turn, however strong the motor" {
  acceleration = each(1_000_000_000, 1_000_000_000_000)
  with_server(() => {
    expect send("a", "tick 20\njoint a 0 2000 1000000000 {acceleration}\n") == "ok\nok\n"
    expect without_oks(play("a", "pose 0 0\npose 5 0\npose 10 1000\npose 15 0\npose 40 0\nflush\n"))
      == ["frame 0 0 - 0", "frame 1 9 turn:a 998", "frame 2 9 - 0", "frame 3 9 - 0", "done 4 9"]
  })
}

test "a spike that its joint is too weak for is blamed on the limit" {
  with_server(() => {
    expect send("a", "tick 20\njoint a 0 1000000 1000000000 25000\n") == "ok\nok\n"
    lines = play("a", "pose 0 0\npose 5 0\npose 10 500\npose 15 0\npose 40 0\nflush\n")
    for frame in frames_in(lines)[1..=27] { expect frame.contains(" acceleration:a ") }

    expect lines.last() == "done 30 525"
  })
}

// An arm that sweeps in 160 ticks, and a hand that turns back after this many.
fn sweep_and_wave(last: Int, wave_ticks: Int) -> List<Text> {
  List.filled_by(last + 1, i => "{wave(30_000.0, 320, i)} {wave(500.0, 2 * wave_ticks, i)}")
}

fn arm_and_hand(arm_acceleration: Int) -> Text {
  "tick 10\njoint arm 0 60000 1000000 {arm_acceleration}\njoint hand 0 1000 1000000000 1000000000\n"
}

test "a hand that waves doesn't slow an arm's sweep" {
  poses = sweep_and_wave(each(160, 480), each(10, 5))
  commands = poses_at(poses)
  with_server(() => {
    expect without_oks(play("a", "{arm_and_hand(240_000)}{commands}flush\n")) == unslowed(poses)
  })
}

test "a hand that waves doesn't slow an arm's sweep in a live stream that has room to stop" {
  poses = sweep_and_wave(160, 10)
  with_server(() => {
    var client = Client.new(arm_and_hand(1_200_000))
    for i, pose in poses {
      if i > 0 { _ = tasks.sleep(10ms) }
      client.send("pose {10 * i} {pose}\n")
    }

    client.send("flush\n")
    expect client.read_until("done ") == unslowed(poses)
  })
}

test "a hand that waves slows an arm's sweep once the move to its first pose has lagged" {
  (stand, done) = each((100, "done 193 310"), (0, "done 162 0"))
  with_server(() => {
    expect play("a", "{arm_and_hand(240_000)}pose 0 {stand} 0\nflush\n").last() == "done 1 0"
    expect play("a", poses_at(sweep_and_wave(160, 10)) + "flush\n").last() == done
  })
}

// The CAUSE and the last joint's move in each of the frames from `first` to `last`.
fn moves_in(lines: [Text], first: Size, last: Size) -> List<(Text, Int)> {
  frames = frames_in(lines)[first - 1..=last].map(frame => {
    ("{frame.words().get(3) else ""}", frame.words().last()?.to_int() else panic("no position"))
  })

  List.filled_by(last + 1 - first, i => (frames[i + 1].0, frames[i + 1].1 - frames[i].1))
}

test "a joint that speeds up gently until the look-ahead holds it back is told so" {
  track = List.filled_by(6000, i => i * (i + 1) / 2)
  poses = poses_at(track, gap: 1)
  with_server(() => {
    lines = play("a", "tick 1\njoint a 0 1000000000 1000000000 20000000\n{poses}flush\n")
    frames = frames_in(lines)
    expect frames[..=5020] == unslowed(track)[..=5020]
    expect frames[5021] == "frame 5021 0 look_ahead:a 12607730"
    for move in moves_in(lines, 5021, 5900) { expect move == ("look_ahead:a", 5020) }

    expect lines.last() == "done 6222 220"
  })
}

test "a long jump is blamed on the look-ahead only between its speeding up and its braking" {
  with_server(() => {
    lines = play("a", "tick 1\njoint a 0 1000000 1000000 1000000\npose 0 0\npose 1 200000\nflush\n")
    for i, move in moves_in(lines, 1, 250) { expect move == ("acceleration:a", i + 1) }
    for move in moves_in(lines, 260, 790) { expect move == ("look_ahead:a", 251) }
    for (cause, _) in moves_in(lines, 800, 1040) { expect cause == "acceleration:a" }

    expect lines.last() == "done 1049 1045"
  })
}

test "of two joints that need as long to stop, the look-ahead names the one that was added first" {
  robot = "tick 1\njoint b 0 1000000 1000000 1000000\njoint a 0 1000000 1000000 1000000\n"
  with_server(() => {
    lines = play("a", "{robot}pose 0 0 0\npose 1 200000 200000\nflush\n")
    for (cause, _) in moves_in(lines, 252, 795) { expect cause == "look_ahead:b" }

    expect not lines.any(line => line.contains(":a "))
    expect lines.last() == "done 1049 1045"
  })
}
