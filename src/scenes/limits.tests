// The `limits` command.
import server/scenarios
import /src/main { with_server }
import ./clients { Client, play, send, without_oks }
import ./samples { expect_braked, poses_at, set_up, unslowed, wrist_alone }

with scenarios

// What the wrist makes of `pose 0 0` and `pose 10 90`, with the limits that it was added with.
const jump_to_90: List<Text> = [
  "frame 0 0 - 0",
  "frame 1 8 acceleration:wrist 10",
  "frame 2 16 acceleration:wrist 30",
  "frame 3 23 acceleration:wrist 60",
  "frame 4 31 acceleration:wrist 80",
  "frame 5 31 - 90",
  "frame 6 31 - 90",
  "done 7 31",
]

test "limits can be tightened before the first pose" {
  with_server(() => {
    expect send("a", "{wrist_alone}limits wrist -100 100 1000 100000\n") == "ok\nok\nok\n"
    expect play("a", "pose 0 0\npose 10 150\npose 10 30\nflush\n") == [
      "ok",
      "error out_of_range wrist",
      "ok",
      "frame 0 0 - 0",
      "frame 1 6 speed:wrist 10",
      "frame 2 13 speed:wrist 20",
      "frame 3 13 - 30",
      "frame 4 13 - 30",
      "done 5 13",
    ]
  })
}

test "limits that follow a flush are answered after its done, and leave its gesture alone" {
  first = "pose 0 0\npose 10 90\nflush\n"
  second = "pose 0 90\npose 10 50\nflush\n"
  with_server(() => {
    expect send("a", wrist_alone) == "ok\nok\n"
    expect play("a", "{first}limits wrist -500 500 1000 100000\n{second}")
      == ["ok", "ok"] + jump_to_90 + ["ok", "ok", "ok"]
    expect play("a", "") == [
      "frame 0 0 - 90",
      "frame 1 7 speed:wrist 80",
      "frame 2 14 speed:wrist 70",
      "frame 3 22 speed:wrist 60",
      "frame 4 22 - 50",
      "frame 5 22 - 50",
      "done 6 22",
    ]
  })
}

test "limits can be loosened between gestures" {
  with_server(() => {
    expect play("a", "{wrist_alone}pose 0 0\nflush\n").last() == "done 1 0"
    expect send("a", "pose 0 600\n") == "error out_of_range wrist\n"
    expect send("a", "limits wrist -1000 1000 100000 10000000\n") == "ok\n"
    expect play("a", "pose 0 600\nflush\n") == ["ok"] + unslowed([600])
  })
}

test "the move to a gesture's first pose has the new limits" {
  with_server(() => {
    expect play("a", "{wrist_alone}pose 0 0\nflush\n").last() == "done 1 0"
    expect without_oks(play("a", "limits wrist -500 500 3000 20000\npose 0 12\nflush\n")) == [
      "frame 0 7 acceleration:wrist 2",
      "frame 1 14 acceleration:wrist 6",
      "frame 2 21 acceleration:wrist 10",
      "frame 3 21 - 12",
      "frame 4 21 - 12",
      "done 5 21",
    ]
  })
}

test "a joint with new limits keeps its place in the order" {
  with_server(() => {
    set_up("a")
    expect send("a", "limits shoulder -2000 2000 300 200000\n") == "ok\n"
    expect without_oks(play("a", "pose 0 0 0\npose 10 9 18\nflush\n")) == [
      "frame 0 0 - 0 0",
      "frame 1 5 speed:shoulder 3 8",
      "frame 2 12 speed:shoulder 6 14",
      "frame 3 12 - 9 18",
      "frame 4 12 - 9 18",
      "done 5 12",
    ]
  })
}

test "a joint with new limits keeps its smoothing" {
  with_server(() => {
    expect play("a", "{wrist_alone}smooth wrist 10 15\npose 0 0\nflush\n").last() == "done 1 0"
    expect send("a", "limits wrist -100 100 3000 100000\n") == "ok\n"
    expect without_oks(play("a", poses_at([0, 20, 0, 20, 0, 20, 0]) + "flush\n"))
      == unslowed([0, 10, 10, 10, 10, 10, 0], ["smoothed wrist 10 0"])
  })
}

test "a new range decides how far a pose between two ticks may be missed" {
  spike = "pose 0 0\npose 5 1000\npose 10 0\nflush\n"
  with_server(() => {
    expect send("a", "tick 10\njoint a -1000000000 1000000000 1000000 1000000000\n") == "ok\nok\n"
    expect without_oks(play("a", spike)) == unslowed([0])
    expect send("a", "limits a -1000 1000 1000000 1000000000\n") == "ok\n"
    expect without_oks(play("a", spike))
      == ["frame 0 0 - 0", "frame 1 4 turn:a 998", "frame 2 4 - 0", "frame 3 4 - 0", "done 4 4"]
  })
}

test "limits are refused for the first reason that applies, and then change nothing" {
  commands = """
    limits wrist -500 500 3000 100000
    tick 10
    limits wrist -500 500 3000 100000
    joint wrist -500 500 3000 100000
    limits wrist 5 -5 3000 100000
    limits wrist -500 500 0 100000
    limits elbow -500 500 3000
    limits {"a".repeat(65)} -500 500 3000 100000
    limits wrist -10 10 99 100000
    pose 0 0
    limits wrist -10 10 99 100000
    limits elbow -500 500 3000 100000
    pose 10 90
    flush

    """
  with_server(() => {
    expect without_oks(play("a", commands))
      == [
        "error unknown_joint",
        "error unknown_joint",
        "error bad_arguments",
        "error bad_arguments",
        "error bad_arguments",
        "error unknown_joint",
        "error limit_below_one_step",
        "error gesture_in_progress",
        "error unknown_joint",
      ] + jump_to_90
  })
}

test "a range that leaves out where the joint stands is refused, until it has been moved inside" {
  with_server(() => {
    expect send("a", "{wrist_alone}limits wrist 1 9 100 10000\n") == "ok\nok\nok\n"
    expect send("a", "limits wrist -500 500 3000 100000\n") == "ok\n"
    expect without_oks(play("a", "pose 0 0\npose 10 90\nflush\n")) == jump_to_90
    expect send("a", "limits wrist -89 89 99 10000\n") == "error limit_below_one_step\n"
    for range in ["-89 89", "91 500"] {
      expect send("a", "limits wrist {range} 100 10000\n") == "error out_of_range wrist\n"
    }

    // The old limits still hold, or this would be slowed.
    expect play("a", "pose 0 80\nflush\n") == ["ok"] + unslowed([80])
    for range in ["-89 89", "80 80"] {
      expect send("a", "limits wrist {range} 100 10000\n") == "ok\n"
    }

    expect play("a", "pose 0 79\npose 0 80\nflush\n")
      == ["error out_of_range wrist", "ok", "frame 0 0 - 80", "done 1 0"]
  })
}

test "limits send no frame, and don't bring the next gesture's first frame forward" {
  with_server(() => {
    var client = Client.new("tick 1000\njoint neck 0 1000 100 100\npose 0 0\n")
    client.send("flush\nlimits neck 0 1000 200 200\npose 0 200\n")
    expect client.read_until("done ") == ["frame 0 0 - 0", "done 1 0"]
    at_rest = Clock.monotonic()
    expect client.read_until("frame ") == ["frame 0 0 - 200"]

    // The simulated network takes up to a millisecond.
    expect 999ms <= Clock.monotonic() - at_rest <= 1001ms
  })
}

test "a robot is braked within its new limits before a bye" {
  robot = "tick 10\njoint arm 0 100000 10000 1000000\npose 0 0\n"
  poses = poses_at(List.filled_by(501, i => 100 * i))
  with_server(() => {
    var client = Client.new(robot)
    client.send("flush\nlimits arm 0 100000 10000 20000\n{poses}")
    _ = client.read_until("done ")
    early = client.read_until("frame 100 ")
    client.send("hello\n")
    expect_braked(early + client.read_until("bye "), 2, "unknown_command")
  })
}
