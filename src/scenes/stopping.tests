// The braking before each `bye`, for a client that keeps up with its reading.
import random
import tasks
import unix
import server/scenarios { checkpoint, close, send_sigterm, wait }
import /src/main { with_process, with_server }
import ./clients { Client, play, send }
import ./samples { expect_braked, mark, shift_jis_line, unslowed, wrist_alone }

with scenarios

// Leaves the neck cruising at 40 steps a tick, from which it needs four ticks to stop.
fn start_cruising(connection: Str) {
  expect send(connection, "tick 500\njoint neck 0 9000 80 40\n") == "ok\nok\n"
  expect send(connection, "pose 0 0\npose 500 5000\n") == "ok\nok\n"
  for position in [0, 10, 30, 60, 100, 140] {
    expect send(connection, "").ends_with(" {position}\n")
  }
}

const braking: List<Text> = [
  "frame 6 2983 stopping 170",
  "frame 7 3481 stopping 190",
  "frame 8 3980 stopping 200",
  "frame 9 4480 stopping 200",
]

test "a bad line brings the robot to rest before the connection is closed" {
  (line, reason) = each(
    (concat(["dance\n"]), "unknown_command"),
    (concat(["pose".repeat(1000)]), "line_too_long"),
    (shift_jis_line, "not_utf8"),
  )
  with_server(() => {
    start_cruising("a")
    expect play("a", line) == braking + ["bye {reason}"]
  })
}

test "a line that's never finished brings the robot to rest before the connection is closed" {
  with_server(() => {
    start_cruising("a")
    expect play("a", "pose 900 9000\npose 1").last_items(5) == [
      "frame 126 62503 stopping 4970",
      "frame 127 63001 stopping 4990",
      "frame 128 63500 stopping 5000",
      "frame 129 64000 stopping 5000",
      "bye idle",
    ]
  })
}

test "a bad line waits for a flushed gesture's done, and doesn't brake it" {
  with_server(() => {
    var client = Client.new("{wrist_alone}pose 0 0\npose 1000 100\n")
    client.send("flush\n")
    _ = tasks.sleep(500ms)
    client.send("\n")
    expect client.read_until("bye ")
      == unslowed(List.filled_by(101, i => i)) + ["bye unknown_command"]
  })
}

test "a client may be silent while its gesture plays, but not for a minute after that" {
  with_server(() => {
    expect send("a", "tick 1000\njoint neck 0 5000 1000 1000\n") == "ok\nok\n"
    lines = play("a", "pose 0 0\npose 200000 200\n")
    expect lines.last_items(2) == ["frame 260 60000 waiting 200", "bye idle"]
    expect play("b", "tick 10\n") == ["ok", "bye idle"]
  })
}

test "a shutdown doesn't wait for an idle client" {
  (sent, reply) = each(("tick 10\n", "ok\n"), ("", ""), (mark, ""))
  with_server(() => {
    expect send("a", sent) == reply
    since = checkpoint()
    send_sigterm()
    expect since.exit_codes() == [0]
    expect checkpoint().at - since.at < 1000
    expect send("a", "") == "bye shutting_down\n"
  })
}

test "a shutdown brings the robot to rest first" {
  last_command = each("", "flush\n")
  with_server(() => {
    start_cruising("a")
    since = checkpoint()
    (_, lines) = tasks.all(
      () => {
        wait(10ms)
        send_sigterm()
      },
      () => play("a", last_command),
    )
    expect lines == braking + ["bye shutting_down"]
    expect since.exit_codes() == [0]
  })
}

test "a closed terminal brings the robot to rest first" {
  with_process(server => {
    start_cruising("a")
    server.close_output()
    server.signal(:hup)
    expect play("a", "") == braking + ["bye shutting_down"]
    expect server.wait_for_exit(5s) == 0
  })
}

test "braking on a flushed gesture's last pose adds no lag" {
  with_server(() => {
    expect send("a", "tick 500\njoint neck 0 100 100 100\n") == "ok\nok\n"
    expect send("a", "pose 0 0\npose 500 20\nflush\n") == "ok\nok\n"
    for frame in ["0 0 - 0", "1 0 - 20"] { expect send("a", "") == "frame {frame}\n" }

    (_, lines) = tasks.all(send_sigterm, () => play("a", ""))
    expect lines == ["frame 2 0 stopping 20", "bye shutting_down"]
  })
}

test "the longest braking keeps its tick, and fits in a shutdown" {
  signal = each(unix.SignalKind.term, :hup, :int)
  with_process(server => {
    // The neck speeds up until it needs the whole look-ahead to stop.
    expect send("a", "tick 1000\njoint neck 0 9000 1000 10\n") == "ok\nok\n"
    expect send("a", "pose 0 0\npose 1000 9000\n") == "ok\nok\n"
    for position in [0, 10, 30, 60, 90] { expect send("a", "").ends_with(" {position}\n") }

    since = checkpoint()
    server.signal(signal)

    // A read lingers for 100 ms after each frame, but not after the connection has closed.
    for (ending, after_ms) in [
      (" stopping 110\n", 1000),
      (" stopping 120\n", 2000),
      (" stopping 120\nbye shutting_down\n", 2900),
    ] {
      expect send("a", "").ends_with(ending)
      expect (checkpoint().at - since.at - after_ms).abs() <= 1
    }

    expect server.wait_for_exit(5s) == 0
  })
}

type RobotCount = Int where 1 <= it <= 3
type Repeats = List<Bool> where it.size <= 3

test "however and whenever the server is told to stop, every robot is brought to rest" (
  seed: Int,
  robot_count: RobotCount,
  repeats_are_hangups: Repeats,
) {
  signal = each(unix.SignalKind.term, :hup, :int)
  var rng = random.new(seed)
  robots = List.filled_by(robot_count, _ => {
    tick = [20, 100, 250, 1000][rng.below(4)]
    acceleration = 1 + rng.below(9)
    joint = "joint a 0 1000000 1000000 {acceleration * 1_000_000 / (tick * tick)}"
    ending = ["", "flush\n", "pose 20"][rng.below(3)]
    ("tick {tick}\n{joint}\npose 0 0\npose 10 1000000\n{ending}", acceleration)
  })

  delay = Duration.from_ms(100 + rng.below(4000))
  repeats = repeats_are_hangups.map(is_hangup => (is_hangup, Duration.from_ms(rng.below(1000))))
  with_process(server => {
    (_, replies) = tasks.all(
      () => {
        wait(delay)
        server.close_output()
        server.signal(signal)
        for (is_hangup, gap) in repeats {
          wait(gap)
          server.signal(if is_hangup { :hup } else { :term })
        }
      },
      () => tasks.map_index(robot_count, i => play("robot-{i}", robots[i].0, 20s)),
    )
    for i, lines in replies { expect_braked(lines, robots[i].1, "shutting_down") }

    expect server.wait_for_exit(5s) == 0
  })
}

test "a client that vanishes in the middle of a gesture leaves the server running" {
  with_server(() => {
    start_cruising("a")
    close("a")
    wait(5s)
    start_cruising("a")
  })
}
