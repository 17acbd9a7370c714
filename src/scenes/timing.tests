// The steady tick, and what a full queue or a stall of the machine does to it.
import random
import server/scenarios { checkpoint, main_host, wait }
import /src/main { with_server }
import ./clients { frames_in, play, send, without_oks }
import ./samples { large_pose, large_positions, large_robot, poses_at, robot_of, unslowed }

with scenarios

test "frames come at a steady tick, even while a line is only half sent" {
  with_server(() => {
    expect send("a", "tick 500\njoint neck 0 100 100 100\n") == "ok\nok\n"
    expect send("a", "pose 0 0\npose 5000 100\npose 60") == "ok\nok\n"
    start = checkpoint().at
    for i in 0..8 {
      expect send("a", "") == "frame {i} 0 - {10 * i}\n"

      // The scene's own reads vary by a millisecond.
      expect (checkpoint().at - start - (200 + 500 * i)).abs() <= 1
    }

    expect play("a", "00 80\nflush\n").last_items(2) == ["frame 13 0 - 80", "done 14 0"]
  })
}

test "the next gesture's first frame is a whole tick after the last one" {
  with_server(() => {
    expect send("a", "tick 1000\njoint neck 0 1000 100 100\n") == "ok\nok\n"
    expect play("a", "pose 0 0\nflush\npose 0 100\nflush\n")
      == ["ok", "frame 0 0 - 0", "done 1 0", "ok"]
    at_rest = checkpoint().at

    // At its top speed, the neck needs a second for this. The scene's own reads vary by 1 ms.
    expect send("a", "") == "frame 0 0 - 100\n"
    expect (checkpoint().at - at_rest - 1000).abs() <= 1
  })
}

test "a client that sends more than the queue holds is made to wait, and loses nothing" {
  with_server(() => {
    expect send("a", "tick 1000\njoint neck 0 5000 1000 1000\n") == "ok\nok\n"

    // The queue stays full for longer than any of the listener's timeouts.
    poses = poses_at(List.filled_by(4200, i => i), gap: 1, start: 100_000)
    lines = play("a", "pose 0 0\n{poses}flush\n")
    expect lines.count(line => line == "ok") == 4201
    expect lines.find("frame 0 0 - 0") == 4094
    expect lines.last_items(4)
      == ["frame 104 0 - 4000", "frame 105 0 - 4199", "frame 106 0 - 4199", "done 107 0"]
  })
}

test "poses that arrive while the machine stalls aren't reported as late" {
  with_server(() => {
    expect send("a", large_robot(1000) + large_pose(0)) == "ok\n".repeat(34)

    main_host().pause(5s)
    poses = List.filled_by(150, i => large_pose(i + 1)).join("")
    expect without_oks(play("a", "{poses}flush\n"))
      == unslowed([0, 50, 100, 150].map(large_positions))
  })
}

test "a late frame reads the poses that its plan's very last tick needs" {
  with_server(() => {
    expect send("a", "tick 1000\njoint a 0 1000 1000 100\n") == "ok\nok\n"
    poses = "pose 0 0\npose 1000 100\npose 2000 300\npose 3000 600\npose 4000 800\npose 4500 850\n"
    expect send("a", poses) == "ok\n".repeat(6)
    for frame in ["0 0 - 0", "1 0 - 100", "2 0 - 300"] { expect send("a", "") == "frame {frame}\n" }

    // The refused commands keep the last pose out of the first read after the stall.
    main_host().pause(2s)
    lines = play("a", "tick 1000\n".repeat(1000) + "pose 5000 900\nflush\n")
    expect lines.count(line => line == "error tick_already_set") == 1000
    expect without_oks(lines).filter(line => line != "error tick_already_set")
      == ["frame 3 0 - 600", "frame 4 0 - 800", "frame 5 0 - 900", "frame 6 0 - 900", "done 7 0"]
  })
}

type Tick = Int where 1 <= it <= 1000
type JointCount = Int where 1 <= it <= 64

// The commands for a gesture that speeds up until the robot needs its look-ahead to stop, and that
// fits in a socket. Some of its poses are refused.
fn hurried_gesture(edit rng: random.Rng, tick: Tick, joint_count: JointCount) -> List<Text> {
  count = min(4000 / joint_count, 200)
  gap = (tick * (1 + rng.below(40))).ceil_div(count)
  List.filled_by(count, i => {
    position = 900_000_000 + (i * gap).pow(2) * 500 / (tick * tick)
    is_refused = i > 0 and rng.below(10) == 0
    "pose {i * gap}{" {if is_refused { -1 } else { position }}".repeat(joint_count)}\n"
  }) + ["flush\n"]
}

test "a stall changes nothing but when the frames are sent" (
  seed: Int,
  tick: Tick,
  joint_count: JointCount,
) {
  var rng = random.new(seed)
  commands = hurried_gesture(edit rng, tick, joint_count)
  stall = Duration.from_ms(200 + rng.below(50 * tick))
  limits = "0 1000000000 1000000000000 {1_000_000_000 / (tick * tick)}"
  opening = robot_of(tick, joint_count, limits) + commands[0]
  rest = commands[1..].join("")
  with_server(() => {
    steady = frames_in(play("steady", opening + rest))

    // The stall begins between frames 0 and 1, or before both if they're too close to aim between.
    start = checkpoint().at
    expect send("stalled", opening) == "ok\n".repeat(joint_count + 2)
    if tick >= 10 {
      wait(Duration.from_ms(start + 200 + tick / 2 - checkpoint().at))
    }

    main_host().pause(stall)
    expect steady.size > 0 and frames_in(play("stalled", rest)) == steady
  })
}
