// The `smooth` command.
import tasks
import server/scenarios { checkpoint }
import /src/main { with_server }
import ./clients { Client, play, send, without_oks }
import ./samples { expect_braked, poses_at, strong_joint, unslowed }

with scenarios

test "smoothing is set for a joint that exists, and only between gestures" {
  with_server(() => {
    expect send("a", "smooth a 10 5\n{strong_joint}") == "error unknown_joint\nok\nok\n"
    expect send("a", "smooth a 251 5\nsmooth a 10 -1\nsmooth b 10\n")
      == "error bad_arguments\n".repeat(3)
    expect send("a", "smooth {"a".repeat(65)} 10 5\n") == "error unknown_joint\n"
    expect send("a", "smooth a 10 5\nflush\n") == "ok\ndone 0 0\n"
    expect play("a", "pose 0 0\nsmooth a 0 0\nsmooth b 0 0\nflush\nsmooth a 0 0\n") == [
      "ok",
      "error gesture_in_progress",
      "error unknown_joint",
      "frame 0 0 - 0",
      "smoothed a 0 0",
      "done 1 0",
      "ok",
    ]
  })
}

test "smoothing lasts for every later gesture, until it's turned off" {
  off = each("0 0", "0 100", "250 0")
  with_server(() => {
    expect send("a", "{strong_joint}smooth a 250 1\nsmooth a 10 100\n") == "ok\n".repeat(4)
    jitter = [0, 20, 0, 20, 0, 20, 0]
    for start in [0, 500] {
      expect without_oks(play("a", poses_at(jitter, start: start) + "flush\n"))
        == unslowed([0, 10, 10, 10, 10, 10, 0], ["smoothed a 10 0"])
    }

    expect without_oks(play("a", "smooth a {off}\n{poses_at(jitter)}flush\n")) == unslowed(jitter)
  })
}

test "a smoothed joint moves no further than its STEPS, and the others are played as sent" {
  with_server(() => {
    grip = "joint grip -1000 1000 1000000 1000000000\n"
    expect send("a", "{strong_joint}{grip}smooth a 10 30\n") == "ok\n".repeat(4)
    poses = poses_at(["0 0", "0 0", "0 0", "120 120", "0 0", "0 0", "0 0"])
    expect without_oks(play("a", "{poses}flush\n")) == [
      "frame 0 0 - 0 0",
      "frame 1 0 - 0 0",
      "frame 2 0 - 30 0",
      "frame 3 0 - 90 120",
      "frame 4 0 - 30 0",
      "frame 5 0 - 0 0",
      "frame 6 0 - 0 0",
      "smoothed a 30 1",
      "done 7 0",
    ]
  })
}

test "uneven poses are averaged over time, and a refused one has no part in it" {
  sign = each(1, -1)
  with_server(() => {
    expect send("a", "{strong_joint}smooth a 20 100\n") == "ok\nok\nok\n"
    poses = [(0, 0), (10, 90), (40, 0), (45, 5000), (50, 60), (70, 60)].map(
      ((time, position)) => "pose {time} {sign * position}\n"
    )
    track = [0, 60, 52, 45, 37, 41, 51, 60].map(position => sign * position)
    expect without_oks(play("a", "{poses.join("")}flush\n"))
      == ["error out_of_range a"] + unslowed(track, ["smoothed a 37 0"])
  })
}

test "the move to a gesture's first pose has no part in any average" {
  with_server(() => {
    expect without_oks(play("a", "{strong_joint}smooth a 20 100\npose 0 500\nflush\n"))
      == ["frame 0 0 - 500", "smoothed a 0 0", "done 1 0"]
    expect without_oks(play("a", poses_at([0, 20, 0, 20, 0]) + "flush\n"))
      == unslowed([0, 10, 10, 10, 0], ["smoothed a 10 0"])
  })
}

test "a pose has to come after one that's still held back" {
  with_server(() => {
    expect send("a", "{strong_joint}smooth a 100 100\npose 0 0\npose 20 20\n") == "ok\n".repeat(5)
    expect play("a", "pose 10 500\npose 20 500\nflush\n")
      == List.filled(2, Text("error time_not_increasing"))
        + unslowed([0, 10, 20], ["smoothed a 0 0"])
  })
}

test "a shaky hand is played with no lag, whether it's streamed live or sent all at once" {
  poses = List.filled_by(101, i => {
    "pose {20 * i} {if i % 100 == 0 { 0 } else if i % 2 == 1 { 20 } else { -20 }}\n"
  })

  robot = "tick 10\njoint a -2048 2047 6000 40000\n"
  with_server(() => {
    expect play("raw", "{robot}{poses.join("")}flush\n").last() == "done 622 4192"

    at_once = without_oks(play("at-once", "{robot}smooth a 40 30\n{poses.join("")}flush\n"))
    expect at_once.last_items(2) == ["smoothed a 22 0", "done 202 0"]

    var client = Client.new("{robot}smooth a 40 30\n")
    for pose in poses {
      client.send(pose)
      _ = tasks.sleep(20ms)
    }

    client.send("flush\n")
    expect client.read_until("done ") == at_once
  })
}

test "the first frame waits for the delay too, and the robot waits for poses that are held back" {
  poses = "pose 0 0\npose 100 100\npose 200 200\npose 250 250\n"
  with_server(() => {
    var client = Client.new("{strong_joint}smooth a 100 100\n")
    for _ in 0..2 {
      start = Clock.monotonic()
      client.send(poses)
      _ = client.read_until("frame 0 ")

      // The simulated network takes up to a millisecond each way.
      expect 300ms <= Clock.monotonic() - start <= 302ms
      expect client.read_until("frame 12 ").last_items(3)
        == ["frame 10 0 - 100", "frame 11 10 waiting 100", "frame 12 20 waiting 100"]

      client.send("flush\n")
      expect client.read_until("done ").last_items(4)
        == ["frame 27 20 - 250", "frame 28 20 - 250", "smoothed a 0 0", "done 29 20"]

      // This takes the robot back, so that a later gesture can be timed too.
      client.send("pose 0 0\nflush\n")
      _ = client.read_until("done ")
    }
  })
}

test "a smoothed gesture is braked before a bye, with no report" {
  poses = poses_at(List.filled_by(501, i => 100 * i))
  robot = "tick 10\njoint arm 0 100000 10000 20000\nsmooth arm 50 20\n"
  with_server(() => {
    var client = Client.new(robot + poses)
    early = client.read_until("frame 100 ")
    client.send("hello\n")
    late = client.read_until("bye ")
    expect late.size > 40 and late[..late.size - 1].all(line => line.contains(" stopping "))
    expect_braked(early + late, 2, "unknown_command")
  })
}

test "the report has each smoothed joint in the order they were added, and starts afresh" {
  with_server(() => {
    limits = "-1000 1000 1000000 1000000000"
    commands = "tick 10\njoint 首 {limits}\nsmooth 首 10 7\njoint b {limits}\njoint a {limits}\n"
    expect send("a", "{commands}smooth a 10 900\nsmooth b 250 0\n") == "ok\n".repeat(7)
    poses = "pose 0 0 0 0\npose 10 40 40 40\npose 20 0 0 0\npose 30 0 0 0\n"
    expect play("a", "{poses}flush\n").last_items(4)
      == ["frame 4 0 - 0 0 0", "smoothed 首 7 2", "smoothed a 20 0", "done 5 0"]
    expect play("a", "pose 0 0 0 0\nflush\n").last_items(3)
      == ["smoothed 首 0 0", "smoothed a 0 0", "done 1 0"]
    expect send("a", "flush\n") == "done 0 0\n"
  })
}

test "a full queue still drains while poses are held back" {
  with_server(() => {
    expect send("a", "tick 1000\njoint a 0 9000 1000 1000\nsmooth a 250 9\n") == "ok\nok\nok\n"
    poses = poses_at(List.filled_by(9001, i => i), gap: 1)
    expect without_oks(play("a", "{poses}flush\n"))
      == unslowed(List.filled_by(10, i => 1000 * i), ["smoothed a 0 0"])
  })
}

test "closing the sending side plays the poses that are held back" {
  with_server(() => {
    var client = Client.new("{strong_joint}smooth a 250 5\npose 0 0\npose 10 20\npose 20 0\n")
    Net.shutdown(client.socket)
    expect client.read_until("done ") == unslowed([0, 15, 0], ["smoothed a 5 1"])
  })
}

test "a client isn't idle while its poses are accepted, even if they're held back" {
  with_server(() => {
    expect send("a", "tick 1000\njoint a 0 100 100 100\nsmooth a 250 5\n") == "ok\nok\nok\n"
    for time in [0, 10, 20] {
      expect play("a", "pose {time} 0\n", 50s).last()?.ends_with(" waiting 0") == true
    }

    // A refused pose is no help, and the minute runs from the last one that was accepted.
    since = checkpoint()
    expect play("a", "pose 20 0\n").last() == "bye idle"
    expect 10_000 <= checkpoint().at - since.at <= 11_000
  })
}
