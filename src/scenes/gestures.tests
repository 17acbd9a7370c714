// Setting up a robot, and playing one gesture after another.
import tasks
import server/scenarios
import /src/main { with_server }
import ./clients { frames_in, play, send, without_oks }
import ./samples { robot_of, set_up, unslowed }

with scenarios

test "a client sets its tick and then describes its joints" {
  with_server(() => {
    expect send("a", "joint elbow 0 100 1000 20000\n") == "error tick_not_set\n"
    expect send("a", "tick ten\ntick 10\ntick 20\n")
      == "error bad_arguments\nok\nerror tick_already_set\n"
    expect send("a", "joint elbow 0 100 1000 9999\n") == "error limit_below_one_step\n"
    expect send("a", "joint elbow 0 100 1000 20000\r\n") == "ok\n"
    expect send("a", "joint elbow 0 100 1000 20000\n") == "error duplicate_joint\n"
  })
}

test "a robot has at most 64 joints" {
  with_server(() => {
    expect send("a", robot_of(10, 65, "0 100 1000 20000"))
      == "ok\n".repeat(65) + "error too_many_joints\n"
  })
}

test "a joint's name has at most 64 bytes, and is sent back whole" {
  longest = "首".repeat(21) + "a"
  with_server(() => {
    expect send("a", "tick 10\njoint {"首".repeat(22)} 0 10 1000 100000\n")
      == "ok\nerror bad_arguments\n"
    expect send("a", "joint {longest} 0 10 1000 100000\npose 0 11\n")
      == "ok\nerror out_of_range {longest}\n"
  })
}

test "a jump is stretched, with both joints in step" {
  with_server(() => {
    set_up("a")
    expect play("a", "pose 0 0 0\npose 10 75 150\nflush\n") == [
      "ok",
      "ok",
      "frame 0 0 - 0 0",
      "frame 1 9 acceleration:wrist 5 10",
      "frame 2 17 acceleration:wrist 15 30",
      "frame 3 25 acceleration:wrist 30 60",
      "frame 4 33 speed:wrist 45 90",
      "frame 5 41 speed:wrist 60 120",
      "frame 6 50 acceleration:wrist 70 140",
      "frame 7 50 - 75 150",
      "frame 8 50 - 75 150",
      "done 9 50",
    ]
  })
}

test "a gentle gesture is sampled at each tick, whatever its poses' times" {
  with_server(() => {
    set_up("a")
    expect without_oks(play("a", "pose 5000 7 0\npose 5025 32 -5\npose 5040 47 -5\nflush\n")) == [
      "frame 0 0 - 7 0",
      "frame 1 0 - 17 -2",
      "frame 2 0 - 27 -4",
      "frame 3 0 - 37 -5",
      "frame 4 0 - 47 -5",
      "frame 5 0 - 47 -5",
      "done 6 0",
    ]
  })
}

test "a strong motor goes to the top of a spike that falls between two ticks" {
  (tick, poses) = each(
    (20, "pose 0 0\npose 8 1000\npose 16 0\npose 100 0\n"),
    (10, "pose 0 0\npose 17 1000\npose 33 0\n"),
  )
  limits = each("2000 40000", "2000 3000000", "1000000000000 1000000000000")
  with_server(() => {
    expect send("a", "tick {tick}\njoint a 0 2000 {limits}\n") == "ok\nok\n"
    frames = frames_in(play("a", "{poses}flush\n"))
    top = frames.filter_map(frame => frame.words().last()?.to_int()).max() else 0

    // It may turn back a thousandth of its range early.
    expect 998 <= top <= 1000
    expect frames.any(frame => frame.contains(":a "))
  })
}

test "a corner between two joints is cut within a tick, with no cause" {
  robot = "tick 100\njoint lift 0 1000 10000 100000\njoint swing 0 1000 10000 100000\n"
  with_server(() => {
    expect without_oks(play("a", "{robot}pose 0 0 0\npose 50 400 0\npose 100 400 400\nflush\n"))
      == unslowed(["0 0", "400 400"])
  })
}

test "a flush ends on the last pose that was accepted" {
  with_server(() => {
    expect send("b", "pose 0 0\ntick 10\npose 0\nflush\n")
      == "error tick_not_set\nok\nerror no_joints\ndone 0 0\n"

    set_up("a")
    commands = """
      pose 0 0 501
      pose 50 0 0
      pose 60 3 4
      pose 60 9 9
      pose 40 9 9
      pose 70 9
      pose 70 -2001 9
      joint neck 0 9 1000 100000
      flush

      """
    expect play("a", commands) == [
      "error out_of_range wrist",
      "ok",
      "ok",
      "error time_not_increasing",
      "error time_not_increasing",
      "error wrong_joint_count",
      "error out_of_range shoulder",
      "error joints_are_fixed",
      "frame 0 0 - 0 0",
      "frame 1 0 - 3 4",
      "frame 2 0 - 3 4",
      "done 3 0",
    ]
    expect send("a", "flush\n") == "done 0 0\n"
  })
}

test "the next gesture starts from where the last one ended" {
  with_server(() => {
    set_up("a")
    expect play("a", "pose 900 0 0\nflush\npose 0 0 40\nflush\n")
      == ["ok", "frame 0 0 - 0 0", "done 1 0", "ok"]
    expect play("a", "") == [
      "frame 0 7 acceleration:wrist 0 10",
      "frame 1 12 acceleration:wrist 0 30",
      "frame 2 12 - 0 40",
      "frame 3 12 - 0 40",
      "done 4 12",
    ]
  })
}

test "when the poses stop coming, the robot waits at rest on the last one" {
  with_server(() => {
    expect send("a", "tick 500\njoint neck 0 100 100 100\n") == "ok\nok\n"
    expect send("a", "pose 0 0\npose 500 20\n") == "ok\nok\n"
    for frame in ["0 0 - 0", "1 0 - 20", "2 500 waiting 20", "3 1000 waiting 20"] {
      expect send("a", "") == "frame {frame}\n"
    }

    expect play("a", "pose 1000 25\nflush\n")
      == ["ok", "frame 4 1000 - 25", "frame 5 1000 - 25", "done 6 1000"]
  })
}

test "clients that play at once each get what they would alone" {
  with_server(() => {
    gestures = List.filled_by(3, i => "pose 0 0 {i}\npose 10 {100 * i} -90\nflush\n")
    var alone = List<List<Text>>()
    for i, gesture in gestures {
      set_up("alone-{i}")
      alone.push(play("alone-{i}", gesture))
      set_up("together-{i}")
    }

    together = simulate(only: [], () => tasks.map_index(3, i => play("together-{i}", gestures[i])))
    expect together == alone
  })
}
