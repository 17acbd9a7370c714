// These tests run the real main on a simulated network and clock.
import math { pi }
import net
import random
import tasks
import unix
import server/scenarios {
  HostProcess, checkpoint, close, main_host, send_sigterm, start_command, wait, write_bytes,
  write_bytes_until,
}

with scenarios

fn with_server(scenario: fn()) {
  scenarios.run(main, settings: ["--listen", "127.0.0.1:8090"], scenario)
}

// Sends text on the named connection, which stays open, and returns what arrives within a second.
fn send(connection: Str, text: [u8]) -> Text {
  write_bytes(connection, text, 1s).bytes().utf8_lossy()
}

// Sends text, and returns the lines that arrive until `done`, the connection's end or the limit.
fn play(connection: Str, text: [u8], limit: Duration = 10m) -> List<Text> {
  reply = write_bytes_until(connection, text, limit, so_far => so_far.bytes().contains("done "))
  reply.bytes().utf8_lossy().lines().map(line => "{line}")
}

// A client on a plain socket, which only reads when it's told to. `send` and `play` linger for
// 100 ms after a reply, so this is for finer timing, and for choosing just how far to fall behind.
data Client { socket: net.Conn, received: List<u8> = [] }

// Connects and sends these commands, which all have to be accepted.
fn Client.new(commands: Str = "") -> Client {
  var client = Client { socket: net.connect("127.0.0.1", 8090) }
  client.send(commands)
  for _ in commands.lines() { expect client.read_line() == "ok" }

  client
}

fn Client.send(self, bytes: [u8]) { expect Net.write(@socket, bytes) is :sent }

// For a client that hasn't read its `bye` yet, and so takes no notice of a failure.
fn Client.send_blindly(self, bytes: [u8]) { _ = Net.write(@socket, bytes) }

// Takes the first line out of `received`, once it has come.
fn Client.read_line(edit self) -> Text {
  loop {
    if @received.find('\n') is some(end) {
      line = @received[..end].utf8_lossy()
      @received.remove_range(0, end + 1)
      return line
    }

    expect tasks.limit_waits(30s, () => Net.read(@socket, edit @received, 4096)) is :ok(_)
  }
}

// Returns the lines up to and including the first that begins with this prefix, less any `ok`.
fn Client.read_until(edit self, prefix: Str) -> List<Text> {
  var lines = List<Text>()
  while not (lines.last()?.starts_with(prefix) else false) { lines.push(@read_line()) }

  without_oks(lines)
}

// Adds all that arrives to `received`, and returns sooner if the connection ends.
fn Client.read_for(edit self, time: Duration) {
  tasks.limit_waits(time, () => {
    while Net.read(@socket, edit @received, 65_536) is :ok(_) {}
  })
}

fn without_oks(lines: [Text]) -> List<Text> { lines.filter(line => line != "ok") }

fn frames_in(lines: [Text]) -> List<Text> { lines.filter(line => line.starts_with("frame ")) }

// The commands for a robot whose joints all have the same limits.
fn robot_of(tick: Int, joint_count: Size, limits: Str) -> Text {
  "tick {tick}\n" + List.filled_by(joint_count, j => "joint j{j} {limits}\n").join("")
}

// The commands for poses at these positions, evenly spaced in time.
fn poses_at<T: Shown>(track: [T], gap: Int = 10, start: Int = 0) -> Text {
  List.filled_by(track.size, i => "pose {start + gap * i} {track[i]}\n").join("")
}

// The replies to a gesture that's never slowed: a frame at each of these positions, one more at
// rest, the reports of any smoothing, and `done`.
fn unslowed<T: Shown>(track: [T], reports: [Text] = []) -> List<Text> {
  frames = List.filled_by(track.size + 1, i => "frame {i} 0 - {track[min(i, track.size - 1)]}")
  frames + reports + ["done {frames.size} 0"]
}

// At this tick, the shoulder may move 100 steps a tick and change that by 20. The wrist's limits
// are 30 and 10.
fn set_up(connection: Str) {
  expect send(
    connection,
    "tick 10\njoint shoulder -2000 2000 10000 200000\njoint wrist -500 500 3000 100000\n",
  ) == "ok\nok\nok\n"
}

test "a client sets its tick and then describes its joints" {
  with_server(() => {
    expect send("a", "joint elbow 0 100 1000 20000\n") == "error tick_not_set\n"
    expect send("a", "tick ten\ntick 10\ntick 20\n")
      == "error bad_arguments\nok\nerror tick_already_set\n"
    expect send("a", "joint elbow 0 100 1000 9999\n") == "error limit_below_one_step\n"
    expect send("a", "joint elbow 0 100 1000 20000\r\n") == "ok\n"
    expect send("a", "joint elbow 0 100 1000 20000\n") == "error duplicate_joint\n"
  })
}

test "a robot has at most 64 joints" {
  with_server(() => {
    expect send("a", robot_of(10, 65, "0 100 1000 20000"))
      == "ok\n".repeat(65) + "error too_many_joints\n"
  })
}

test "a line that isn't a command closes the connection" {
  with_server(() => {
    reply = write_bytes("a", "dance\ntick 10\n", 1s)
    expect reply.bytes() == "bye unknown_command\n"
    expect reply.is_closed()
    expect send("b", "tick {"0".repeat(3000)}1\n") == "bye line_too_long\n"
  })
}

const mark = "\u{feff}"

// `joint 首 0 10 1000 100000` in Shift JIS.
const shift_jis_line: List<u8> = concat(["joint ", [0x8e, 0xf1], " 0 10 1000 100000\n"])

test "a byte order mark is skipped at the start of a connection, and not after that" {
  bytes_sent_alone = each(0..=3)
  with_server(() => {
    for byte in mark.bytes[..bytes_sent_alone] { expect send("a", [byte]) == "" }

    expect send("a", concat([mark.bytes[bytes_sent_alone..], "tick 10\r\n"])) == "ok\n"
    expect send("a", "{mark}joint a 0 10 1000 100000\n") == "bye unknown_command\n"
  })
}

test "a line in Shift JIS is said not to be UTF-8" {
  with_server(() => {
    expect send("a", "tick 10\n") == "ok\n"
    expect send("a", shift_jis_line) == "bye not_utf8\n"
  })
}

type Piece = whole_mark | start_of_mark | command | longest_command | kanji | shift_jis | utf16_mark
type Pieces = List<Piece> where it.size <= 4
type WriteSize = Int where 1 <= it <= 5

fn Piece.bytes(self) -> List<u8> {
  match self {
    :whole_mark => concat([mark])
    :start_of_mark => [0xef, 0xbb]
    :command => concat(["tick 10 "])
    :longest_command => concat(["tick 10".pad_end(2048)])
    :kanji => concat(["首"])
    :shift_jis => [0x8e, 0xf1]
    :utf16_mark => [0xff, 0xfe]
  }
}

test "a first line is read as any other is, less one mark, and only bad text is called not UTF-8" (
  pieces: Pieces,
  write_size: WriteSize,
) {
  line = pieces.flat_map(piece => piece.bytes())
  text = line.strip_prefix(mark) else line[..]
  with_server(() => {
    expect send("later", "flush\n") == "done 0 0\n"
    reply = send("later", concat([text, "\n"]))
    expect (reply == "bye not_utf8\n") == (text.utf8() is none and text.size <= 2048)

    start = line.first_items(6)
    early = start.chunks(write_size).map(bytes => send("first", bytes)).join("")
    expect early + send("first", concat([line[start.size..], "\n"])) == reply
  })
}

test "a line may have 2,048 bytes and no more" {
  ending = each("\n", "\r\n")
  with_server(() => {
    expect send("a", "tick 1000\njoint neck 0 100 100 100\n") == "ok\nok\n"
    expect send("a", "pose 0 0".pad_end(2048) + ending) == "ok\n"
    expect play("a", "pose 1 0".pad_end(2049) + ending).last() == "bye line_too_long"
  })
}

test "a shutdown doesn't wait for an idle client" {
  (sent, reply) = each(("tick 10\n", "ok\n"), ("", ""), (mark, ""))
  with_server(() => {
    expect send("a", sent) == reply
    since = checkpoint()
    send_sigterm()
    expect since.exit_codes() == [0]
    expect checkpoint().at - since.at < 1000
    expect send("a", "") == "bye shutting_down\n"
  })
}

test "a jump is stretched, with both joints in step" {
  with_server(() => {
    set_up("a")
    expect play("a", "pose 0 0 0\npose 10 75 150\nflush\n") == [
      "ok",
      "ok",
      "frame 0 0 - 0 0",
      "frame 1 9 acceleration:wrist 5 10",
      "frame 2 17 acceleration:wrist 15 30",
      "frame 3 25 acceleration:wrist 30 60",
      "frame 4 33 speed:wrist 45 90",
      "frame 5 41 speed:wrist 60 120",
      "frame 6 50 acceleration:wrist 70 140",
      "frame 7 50 - 75 150",
      "frame 8 50 - 75 150",
      "done 9 50",
    ]
  })
}

test "a gentle gesture is sampled at each tick, whatever its poses' times" {
  with_server(() => {
    set_up("a")
    expect without_oks(play("a", "pose 5000 7 0\npose 5025 32 -5\npose 5040 47 -5\nflush\n")) == [
      "frame 0 0 - 7 0",
      "frame 1 0 - 17 -2",
      "frame 2 0 - 27 -4",
      "frame 3 0 - 37 -5",
      "frame 4 0 - 47 -5",
      "frame 5 0 - 47 -5",
      "done 6 0",
    ]
  })
}

test "a strong motor goes to the top of a spike that falls between two ticks" {
  (tick, poses) = each(
    (20, "pose 0 0\npose 8 1000\npose 16 0\npose 100 0\n"),
    (10, "pose 0 0\npose 17 1000\npose 33 0\n"),
  )
  limits = each("2000 40000", "2000 3000000", "1000000000000 1000000000000")
  with_server(() => {
    expect send("a", "tick {tick}\njoint a 0 2000 {limits}\n") == "ok\nok\n"
    frames = frames_in(play("a", "{poses}flush\n"))
    top = frames.filter_map(frame => frame.words().last()?.to_int()).max() else 0

    // It may turn back a thousandth of its range early.
    expect 998 <= top <= 1000
    expect frames.any(frame => frame.contains(":a "))
  })
}

test "a spike that its joint could follow is blamed on the turn, however strong the motor" {
  acceleration = each(1_000_000_000, 1_000_000_000_000)
  with_server(() => {
    expect send("a", "tick 20\njoint a 0 2000 1000000000 {acceleration}\n") == "ok\nok\n"
    expect without_oks(play("a", "pose 0 0\npose 5 0\npose 10 1000\npose 15 0\npose 40 0\nflush\n"))
      == ["frame 0 0 - 0", "frame 1 9 turn:a 998", "frame 2 9 - 0", "frame 3 9 - 0", "done 4 9"]
  })
}

test "a spike that its joint is too weak for is blamed on the limit" {
  with_server(() => {
    expect send("a", "tick 20\njoint a 0 1000000 1000000000 25000\n") == "ok\nok\n"
    lines = play("a", "pose 0 0\npose 5 0\npose 10 500\npose 15 0\npose 40 0\nflush\n")
    for frame in frames_in(lines)[1..=27] { expect frame.contains(" acceleration:a ") }

    expect lines.last() == "done 30 525"
  })
}

test "a flush ends on the last pose that was accepted" {
  with_server(() => {
    expect send("b", "pose 0 0\ntick 10\npose 0\nflush\n")
      == "error tick_not_set\nok\nerror no_joints\ndone 0 0\n"

    set_up("a")
    commands = """
      pose 0 0 501
      pose 50 0 0
      pose 60 3 4
      pose 60 9 9
      pose 40 9 9
      pose 70 9
      pose 70 -2001 9
      joint neck 0 9 1000 100000
      flush

      """
    expect play("a", commands) == [
      "error out_of_range wrist",
      "ok",
      "ok",
      "error time_not_increasing",
      "error time_not_increasing",
      "error wrong_joint_count",
      "error out_of_range shoulder",
      "error joints_are_fixed",
      "frame 0 0 - 0 0",
      "frame 1 0 - 3 4",
      "frame 2 0 - 3 4",
      "done 3 0",
    ]
    expect send("a", "flush\n") == "done 0 0\n"
  })
}

test "the next gesture starts from where the last one ended" {
  with_server(() => {
    set_up("a")
    expect play("a", "pose 900 0 0\nflush\npose 0 0 40\nflush\n")
      == ["ok", "frame 0 0 - 0 0", "done 1 0", "ok"]
    expect play("a", "") == [
      "frame 0 7 acceleration:wrist 0 10",
      "frame 1 12 acceleration:wrist 0 30",
      "frame 2 12 - 0 40",
      "frame 3 12 - 0 40",
      "done 4 12",
    ]
  })
}

test "the next gesture's first frame is a whole tick after the last one" {
  with_server(() => {
    expect send("a", "tick 1000\njoint neck 0 1000 100 100\n") == "ok\nok\n"
    expect play("a", "pose 0 0\nflush\npose 0 100\nflush\n")
      == ["ok", "frame 0 0 - 0", "done 1 0", "ok"]
    at_rest = checkpoint().at

    // At its top speed, the neck needs a second for this. The scene's own reads vary by 1 ms.
    expect send("a", "") == "frame 0 0 - 100\n"
    expect (checkpoint().at - at_rest - 1000).abs() <= 1
  })
}

test "frames come at a steady tick, even while a line is only half sent" {
  with_server(() => {
    expect send("a", "tick 500\njoint neck 0 100 100 100\n") == "ok\nok\n"
    expect send("a", "pose 0 0\npose 5000 100\npose 60") == "ok\nok\n"
    start = checkpoint().at
    for i in 0..8 {
      expect send("a", "") == "frame {i} 0 - {10 * i}\n"

      // The scene's own reads vary by a millisecond.
      expect (checkpoint().at - start - (200 + 500 * i)).abs() <= 1
    }

    expect play("a", "00 80\nflush\n").last_items(2) == ["frame 13 0 - 80", "done 14 0"]
  })
}

test "when the poses stop coming, the robot waits at rest on the last one" {
  with_server(() => {
    expect send("a", "tick 500\njoint neck 0 100 100 100\n") == "ok\nok\n"
    expect send("a", "pose 0 0\npose 500 20\n") == "ok\nok\n"
    for frame in ["0 0 - 0", "1 0 - 20", "2 500 waiting 20", "3 1000 waiting 20"] {
      expect send("a", "") == "frame {frame}\n"
    }

    expect play("a", "pose 1000 25\nflush\n")
      == ["ok", "frame 4 1000 - 25", "frame 5 1000 - 25", "done 6 1000"]
  })
}

test "clients that play at once each get what they would alone" {
  with_server(() => {
    gestures = List.filled_by(3, i => "pose 0 0 {i}\npose 10 {100 * i} -90\nflush\n")
    var alone = List<List<Text>>()
    for i, gesture in gestures {
      set_up("alone-{i}")
      alone.push(play("alone-{i}", gesture))
      set_up("together-{i}")
    }

    together = simulate(only: [], () => tasks.map_index(3, i => play("together-{i}", gestures[i])))
    expect together == alone
  })
}

test "a client that sends more than the queue holds is made to wait, and loses nothing" {
  with_server(() => {
    expect send("a", "tick 1000\njoint neck 0 5000 1000 1000\n") == "ok\nok\n"

    // The queue stays full for longer than any of the listener's timeouts.
    poses = poses_at(List.filled_by(4200, i => i), gap: 1, start: 100_000)
    lines = play("a", "pose 0 0\n{poses}flush\n")
    expect lines.count(line => line == "ok") == 4201
    expect lines.find("frame 0 0 - 0") == 4094
    expect lines.last_items(4)
      == ["frame 104 0 - 4000", "frame 105 0 - 4199", "frame 106 0 - 4199", "done 107 0"]
  })
}

// A robot with long frames, which soon fill a socket.
fn large_robot(tick: Int, acceleration: Int = 10_000_000) -> Text {
  robot_of(tick, 32, "0 1000000000 100000 {acceleration}")
}

// Starts a gentle gesture for the large robot, of whose frames a socket holds about 4 s.
fn start_large_robot(connection: Str, commands: Str) -> List<Text> {
  expect send(connection, large_robot(20)) == "ok\n".repeat(33)
  without_oks(play(connection, large_pose(0) + commands, 100ms))
}

fn large_positions(i: Int) -> Text { List.filled(32, "{900_000_000 + i}").join(" ") }

fn large_pose(i: Int) -> Text { "pose {20 * i} {large_positions(i)}\n" }

test "a client that stops reading gets every frame when it goes on, and the tick doesn't slip" {
  pause = each(10s, 55s)
  with_server(() => {
    early = start_large_robot("a", large_pose(3000) + "flush\n")
    start = checkpoint().at
    wait(pause)

    // Another client isn't held up meanwhile.
    set_up("b")
    expect play("b", "pose 0 0 0\npose 10 75 150\nflush\n", 500ms).last() == "done 9 50"

    expect early + play("a", "") == unslowed(List.filled_by(3001, large_positions))

    // The scene's own reads take up to 200 ms.
    expect 60_000 <= checkpoint().at - start <= 60_300
  })
}

test "poses that arrive while the machine stalls aren't reported as late" {
  with_server(() => {
    expect send("a", large_robot(1000) + large_pose(0)) == "ok\n".repeat(34)

    main_host().pause(5s)
    poses = List.filled_by(150, i => large_pose(i + 1)).join("")
    expect without_oks(play("a", "{poses}flush\n"))
      == unslowed([0, 50, 100, 150].map(large_positions))
  })
}

test "a late frame reads the poses that its plan's very last tick needs" {
  with_server(() => {
    expect send("a", "tick 1000\njoint a 0 1000 1000 100\n") == "ok\nok\n"
    poses = "pose 0 0\npose 1000 100\npose 2000 300\npose 3000 600\npose 4000 800\npose 4500 850\n"
    expect send("a", poses) == "ok\n".repeat(6)
    for frame in ["0 0 - 0", "1 0 - 100", "2 0 - 300"] { expect send("a", "") == "frame {frame}\n" }

    // The refused commands keep the last pose out of the first read after the stall.
    main_host().pause(2s)
    lines = play("a", "tick 1000\n".repeat(1000) + "pose 5000 900\nflush\n")
    expect lines.count(line => line == "error tick_already_set") == 1000
    expect without_oks(lines).filter(line => line != "error tick_already_set")
      == ["frame 3 0 - 600", "frame 4 0 - 800", "frame 5 0 - 900", "frame 6 0 - 900", "done 7 0"]
  })
}

type Tick = Int where 1 <= it <= 1000
type JointCount = Int where 1 <= it <= 64

// The commands for a gesture that speeds up until the robot needs its look-ahead to stop, and that
// fits in a socket. Some of its poses are refused.
fn hurried_gesture(edit rng: random.Rng, tick: Tick, joint_count: JointCount) -> List<Text> {
  count = min(4000 / joint_count, 200)
  gap = (tick * (1 + rng.below(40))).ceil_div(count)
  List.filled_by(count, i => {
    position = 900_000_000 + (i * gap).pow(2) * 500 / (tick * tick)
    is_refused = i > 0 and rng.below(10) == 0
    "pose {i * gap}{" {if is_refused { -1 } else { position }}".repeat(joint_count)}\n"
  }) + ["flush\n"]
}

test "a stall changes nothing but when the frames are sent" (
  seed: Int,
  tick: Tick,
  joint_count: JointCount,
) {
  var rng = random.new(seed)
  commands = hurried_gesture(edit rng, tick, joint_count)
  stall = Duration.from_ms(200 + rng.below(50 * tick))
  limits = "0 1000000000 1000000000000 {1_000_000_000 / (tick * tick)}"
  opening = robot_of(tick, joint_count, limits) + commands[0]
  rest = commands[1..].join("")
  with_server(() => {
    steady = frames_in(play("steady", opening + rest))

    // The stall begins between frames 0 and 1, or before both if they're too close to aim between.
    start = checkpoint().at
    expect send("stalled", opening) == "ok\n".repeat(joint_count + 2)
    if tick >= 10 {
      wait(Duration.from_ms(start + 200 + tick / 2 - checkpoint().at))
    }

    main_host().pause(stall)
    expect steady.size > 0 and frames_in(play("stalled", rest)) == steady
  })
}

test "a client that reads nothing for a minute is disconnected, and no frame is skipped before that" {
  with_server(() => {
    early = start_large_robot("a", large_pose(5000) + "flush\n")
    wait(70s)
    reply = write_bytes("a", "", 1s)
    expect reply.is_closed()
    whole = unslowed(List.filled_by(5001, large_positions))
    expect whole[early.size..].join("\n").bytes.starts_with(reply.bytes())
  })
}

test "a client may be silent while its gesture plays, but not for a minute after that" {
  with_server(() => {
    expect send("a", "tick 1000\njoint neck 0 5000 1000 1000\n") == "ok\nok\n"
    lines = play("a", "pose 0 0\npose 200000 200\n")
    expect lines.last_items(2) == ["frame 260 60000 waiting 200", "bye idle"]
    expect play("b", "tick 10\n") == ["ok", "bye idle"]
  })
}

// Leaves the neck cruising at 40 steps a tick, from which it needs four ticks to stop.
fn start_cruising(connection: Str) {
  expect send(connection, "tick 500\njoint neck 0 9000 80 40\n") == "ok\nok\n"
  expect send(connection, "pose 0 0\npose 500 5000\n") == "ok\nok\n"
  for position in [0, 10, 30, 60, 100, 140] {
    expect send(connection, "").ends_with(" {position}\n")
  }
}

const braking: List<Text> = [
  "frame 6 2983 stopping 170",
  "frame 7 3481 stopping 190",
  "frame 8 3980 stopping 200",
  "frame 9 4480 stopping 200",
]

test "a bad line brings the robot to rest before the connection is closed" {
  (line, reason) = each(
    (concat(["dance\n"]), "unknown_command"),
    (concat(["pose".repeat(1000)]), "line_too_long"),
    (shift_jis_line, "not_utf8"),
  )
  with_server(() => {
    start_cruising("a")
    expect play("a", line) == braking + ["bye {reason}"]
  })
}

test "a line that's never finished brings the robot to rest before the connection is closed" {
  with_server(() => {
    start_cruising("a")
    expect play("a", "pose 900 9000\npose 1").last_items(5) == [
      "frame 126 62503 stopping 4970",
      "frame 127 63001 stopping 4990",
      "frame 128 63500 stopping 5000",
      "frame 129 64000 stopping 5000",
      "bye idle",
    ]
  })
}

test "a shutdown brings the robot to rest first" {
  last_command = each("", "flush\n")
  with_server(() => {
    start_cruising("a")
    since = checkpoint()
    (_, lines) = tasks.all(
      () => {
        wait(10ms)
        send_sigterm()
      },
      () => play("a", last_command),
    )
    expect lines == braking + ["bye shutting_down"]
    expect since.exit_codes() == [0]
  })
}

// For a scenario that sends the server other signals than SIGTERM, or needs it to stay down.
fn with_process(scenario: fn(HostProcess)) {
  scenarios.run(main, autostart: false, () => {
    server = start_command("--listen 127.0.0.1:8090")
    wait(1s)
    scenario(server)
  })
}

test "a closed terminal brings the robot to rest first" {
  with_process(server => {
    start_cruising("a")
    server.close_output()
    server.signal(:hup)
    expect play("a", "") == braking + ["bye shutting_down"]
    expect server.wait_for_exit(5s) == 0
  })
}

// A one-joint robot's frames keep to this acceleration, end at rest, and are followed by a `bye`.
fn expect_braked(lines: [Text], acceleration: Int, reason: Str) {
  expect lines.last() == "bye {reason}"
  track = [0, 0] + frames_in(lines).filter_map(frame => frame.words().last()?.to_int())
  for i in 2..track.size {
    expect (track[i] - 2 * track[i - 1] + track[i - 2]).abs() <= acceleration
  }

  expect track[track.size - 1] == track[track.size - 2]
}

type RobotCount = Int where 1 <= it <= 3
type Repeats = List<Bool> where it.size <= 3

test "however and whenever the server is told to stop, every robot is brought to rest" (
  seed: Int,
  robot_count: RobotCount,
  repeats_are_hangups: Repeats,
) {
  signal = each(unix.SignalKind.term, :hup, :int)
  var rng = random.new(seed)
  robots = List.filled_by(robot_count, _ => {
    tick = [20, 100, 250, 1000][rng.below(4)]
    acceleration = 1 + rng.below(9)
    joint = "joint a 0 1000000 1000000 {acceleration * 1_000_000 / (tick * tick)}"
    ending = ["", "flush\n", "pose 20"][rng.below(3)]
    ("tick {tick}\n{joint}\npose 0 0\npose 10 1000000\n{ending}", acceleration)
  })

  delay = Duration.from_ms(100 + rng.below(4000))
  repeats = repeats_are_hangups.map(is_hangup => (is_hangup, Duration.from_ms(rng.below(1000))))
  with_process(server => {
    (_, replies) = tasks.all(
      () => {
        wait(delay)
        server.close_output()
        server.signal(signal)
        for (is_hangup, gap) in repeats {
          wait(gap)
          server.signal(if is_hangup { :hup } else { :term })
        }
      },
      () => tasks.map_index(robot_count, i => play("robot-{i}", robots[i].0, 20s)),
    )
    for i, lines in replies { expect_braked(lines, robots[i].1, "shutting_down") }

    expect server.wait_for_exit(5s) == 0
  })
}

test "the longest braking keeps its tick, and fits in a shutdown" {
  signal = each(unix.SignalKind.term, :hup, :int)
  with_process(server => {
    // The neck speeds up until it needs the whole look-ahead to stop.
    expect send("a", "tick 1000\njoint neck 0 9000 1000 10\n") == "ok\nok\n"
    expect send("a", "pose 0 0\npose 1000 9000\n") == "ok\nok\n"
    for position in [0, 10, 30, 60, 90] { expect send("a", "").ends_with(" {position}\n") }

    since = checkpoint()
    server.signal(signal)

    // A read lingers for 100 ms after each frame, but not after the connection has closed.
    for (ending, after_ms) in [
      (" stopping 110\n", 1000),
      (" stopping 120\n", 2000),
      (" stopping 120\nbye shutting_down\n", 2900),
    ] {
      expect send("a", "").ends_with(ending)
      expect (checkpoint().at - since.at - after_ms).abs() <= 1
    }

    expect server.wait_for_exit(5s) == 0
  })
}

// The ways in which a connection comes to a `bye` after its robot has moved.
table Ending            | reason: Str {
  unknown_command       | "unknown_command"
  not_utf8              | "not_utf8"
  line_too_long         | "line_too_long"
  unfinished_line       | "idle"
  shutdown              | "shutting_down"
  shutdown_at_rest      | "shutting_down"
  bad_line_and_shutdown | "unknown_command"
}

// The simulated socket holds 64 KB, and so is full once this many frames, or a few more, are
// unread.
const frames_in_a_socket = 190
const frames_at_the_client = 105  // Its own system holds half of that.

// Plays a gesture for 70 s and then ends it. The client has stopped reading this many frames
// before.
fn lagging_client(server: HostProcess, ending: Ending, frames_behind: Int) -> Client {
  var client = Client.new()
  client.send(large_robot(250, acceleration: 16) + large_pose(0))
  client.send(
    if ending is :shutdown_at_rest {
      "pose 68000 {large_positions(1000)}\nflush\n"
    } else {
      "pose 500000 {large_positions(10_000)}\n"
    }
  )

  client.read_for(10s)
  if ending is :unfinished_line { client.send("pose 1") }
  client.read_for(60s - 250ms * frames_behind)
  _ = tasks.sleep(250ms * frames_behind)
  match ending {
    :unknown_command | :bad_line_and_shutdown => client.send("oops\n")
    :not_utf8 => client.send(shift_jis_line)
    :line_too_long => client.send("pose".repeat(1000))
    :shutdown | :shutdown_at_rest => server.signal(:term)
    :unfinished_line => {}
  }

  _ = tasks.sleep(300ms)
  if ending is :bad_line_and_shutdown { server.signal(:term) }
  client
}

// Reads to the end, which has to be every frame, a robot at rest and then the `bye`.
fn Client.catch_up(edit self, reason: Str) {
  start = Clock.monotonic()
  @read_for(10s)
  expect Clock.monotonic() - start < 3s  // The braking may still be going on.

  lines = @received.utf8_lossy().lines().map(line => "{line}")
  expect lines.last() == "bye {reason}"
  frames = frames_in(lines)
  for i, frame in frames { expect frame.starts_with("frame {i} ") }

  expect frames.size > 100
  expect frames[frames.size - 1].words().last() == frames[frames.size - 2].words().last()
}

type FramesBehind = Int where 0 <= it <= frames_in_a_socket + 20
type Seconds = Int where 0 <= it <= 60

test "a client that catches up within a minute gets every frame, the braking and the bye" (
  frames_behind: FramesBehind,
  delay: Seconds,
  wants_to_write: Bool,
) {
  ending = each(Ending.all)

  // A full socket would keep the server from noticing that a line is late.
  behind = if ending is :unfinished_line {
    min(frames_behind, frames_in_a_socket)
  } else {
    frames_behind
  }

  // A shutdown doesn't wait for a client whose own system has received everything. The simulated
  // system, unlike Linux, then discards what's unread if the client writes.
  is_shutdown = ending is :shutdown | :shutdown_at_rest | :bad_line_and_shutdown
  is_writing = wants_to_write and (not is_shutdown or behind > frames_at_the_client)
  with_process(server => {
    var client = lagging_client(server, ending, behind)

    // The minute begins early if the socket is already full.
    for _ in 0..delay - max(behind - frames_in_a_socket, 0).ceil_div(4) {
      if is_writing { client.send_blindly(large_pose(0)) }
      _ = tasks.sleep(995ms)
    }

    client.catch_up(ending.reason)
  })
}

test "a client that's stuck in a write isn't kept from reading its braking" {
  ending = each(Ending.unknown_command, :shutdown)
  frames_behind = each(frames_in_a_socket..frames_in_a_socket + 4)
  with_process(server => {
    var client = lagging_client(server, ending, frames_behind)
    client.send(large_pose(0).repeat(1000))
    client.catch_up(ending.reason)
  })
}

test "a shutdown ends within 70 s, however little a client reads" {
  ending = each(Ending.shutdown, :shutdown_at_rest)
  frames_behind = each(frames_in_a_socket..frames_in_a_socket + 12)
  bytes_read = each(0, 1000)
  with_process(server => {
    var client = lagging_client(server, ending, frames_behind)
    client.stall(server, bytes_read)
  })
}

// Goes on writing, and reads just once, late enough to start the server's waits afresh.
fn Client.stall(edit self, server: HostProcess, bytes_read: Int) {
  for second in 0..69 {
    @send_blindly(large_pose(0))
    if second == 55 { _ = Net.read_some(@socket, edit @received, bytes_read) }
    _ = tasks.sleep(1s)
  }

  expect server.exit_code() == 0
}

test "a gesture that begins just as the server is stopped doesn't cost a client the one before" {
  lead = 250us * each(0..12)
  with_process(server => {
    var client = Client.new()
    client.send("{strong_joint}" + "flush\n".repeat(6000))
    _ = tasks.sleep(1s)
    _ = tasks.all(
      () => {
        _ = tasks.sleep(1ms)
        client.send_blindly("pose 0 0\npose 10 5\n")
      },
      () => {
        _ = tasks.sleep(lead)
        server.signal(:term)
      },
    )
    _ = tasks.sleep(10s)
    client.send_blindly("flush\n")
    client.read_for(1s)
    expect client.received.ends_with("bye shutting_down\n")
  })
}

test "between gestures, a shutdown waits just as long for a socket that has no room for the bye" {
  spare_replies = each(0..4)
  catches_up = each(true, false)
  with_process(server => {
    var client = Client.new()
    client.send("flush\n".repeat(65_536 / "done 0 0\n".size + 2 - spare_replies))
    _ = tasks.sleep(1s)
    server.signal(:term)
    if catches_up {
      _ = tasks.sleep(58s)
      client.send_blindly("flush\n")
      client.read_for(1s)
      expect client.received.ends_with("done 0 0\nbye shutting_down\n")
    } else {
      client.stall(server, 1000)
    }
  })
}

test "braking on a flushed gesture's last pose adds no lag" {
  with_server(() => {
    expect send("a", "tick 500\njoint neck 0 100 100 100\n") == "ok\nok\n"
    expect send("a", "pose 0 0\npose 500 20\nflush\n") == "ok\nok\n"
    for frame in ["0 0 - 0", "1 0 - 20"] { expect send("a", "") == "frame {frame}\n" }

    (_, lines) = tasks.all(send_sigterm, () => play("a", ""))
    expect lines == ["frame 2 0 stopping 20", "bye shutting_down"]
  })
}

test "a client that vanishes in the middle of a gesture leaves the server running" {
  with_server(() => {
    start_cruising("a")
    close("a")
    wait(5s)
    start_cruising("a")
  })
}

const strong_joint = "tick 10\njoint a -1000 1000 1000000 1000000000\n"

test "smoothing is set for a joint that exists, and only between gestures" {
  with_server(() => {
    expect send("a", "smooth a 10 5\n{strong_joint}") == "error unknown_joint\nok\nok\n"
    expect send("a", "smooth a 251 5\nsmooth a 10 -1\nsmooth b 10\n")
      == "error bad_arguments\n".repeat(3)
    expect send("a", "smooth {"a".repeat(65)} 10 5\n") == "error unknown_joint\n"
    expect send("a", "smooth a 10 5\nflush\n") == "ok\ndone 0 0\n"
    expect play("a", "pose 0 0\nsmooth a 0 0\nsmooth b 0 0\nflush\nsmooth a 0 0\n") == [
      "ok",
      "error gesture_in_progress",
      "error unknown_joint",
      "frame 0 0 - 0",
      "smoothed a 0 0",
      "done 1 0",
      "ok",
    ]
  })
}

test "smoothing lasts for every later gesture, until it's turned off" {
  off = each("0 0", "0 100", "250 0")
  with_server(() => {
    expect send("a", "{strong_joint}smooth a 250 1\nsmooth a 10 100\n") == "ok\n".repeat(4)
    jitter = [0, 20, 0, 20, 0, 20, 0]
    for start in [0, 500] {
      expect without_oks(play("a", poses_at(jitter, start: start) + "flush\n"))
        == unslowed([0, 10, 10, 10, 10, 10, 0], ["smoothed a 10 0"])
    }

    expect without_oks(play("a", "smooth a {off}\n{poses_at(jitter)}flush\n")) == unslowed(jitter)
  })
}

test "a smoothed joint moves no further than its STEPS, and the others are played as sent" {
  with_server(() => {
    grip = "joint grip -1000 1000 1000000 1000000000\n"
    expect send("a", "{strong_joint}{grip}smooth a 10 30\n") == "ok\n".repeat(4)
    poses = poses_at(["0 0", "0 0", "0 0", "120 120", "0 0", "0 0", "0 0"])
    expect without_oks(play("a", "{poses}flush\n")) == [
      "frame 0 0 - 0 0",
      "frame 1 0 - 0 0",
      "frame 2 0 - 30 0",
      "frame 3 0 - 90 120",
      "frame 4 0 - 30 0",
      "frame 5 0 - 0 0",
      "frame 6 0 - 0 0",
      "smoothed a 30 1",
      "done 7 0",
    ]
  })
}

test "uneven poses are averaged over time, and a refused one has no part in it" {
  sign = each(1, -1)
  with_server(() => {
    expect send("a", "{strong_joint}smooth a 20 100\n") == "ok\nok\nok\n"
    poses = [(0, 0), (10, 90), (40, 0), (45, 5000), (50, 60), (70, 60)].map(
      ((time, position)) => "pose {time} {sign * position}\n"
    )
    track = [0, 60, 52, 45, 37, 41, 51, 60].map(position => sign * position)
    expect without_oks(play("a", "{poses.join("")}flush\n"))
      == ["error out_of_range a"] + unslowed(track, ["smoothed a 37 0"])
  })
}

test "a pose has to come after one that's still held back" {
  with_server(() => {
    expect send("a", "{strong_joint}smooth a 100 100\npose 0 0\npose 20 20\n") == "ok\n".repeat(5)
    expect play("a", "pose 10 500\npose 20 500\nflush\n")
      == List.filled(2, Text("error time_not_increasing"))
        + unslowed([0, 10, 20], ["smoothed a 0 0"])
  })
}

test "a shaky hand is played with no lag, whether it's streamed live or sent all at once" {
  poses = List.filled_by(101, i => {
    "pose {20 * i} {if i % 100 == 0 { 0 } else if i % 2 == 1 { 20 } else { -20 }}\n"
  })

  robot = "tick 10\njoint a -2048 2047 6000 40000\n"
  with_server(() => {
    expect play("raw", "{robot}{poses.join("")}flush\n").last() == "done 622 4192"

    at_once = without_oks(play("at-once", "{robot}smooth a 40 30\n{poses.join("")}flush\n"))
    expect at_once.last_items(2) == ["smoothed a 22 0", "done 202 0"]

    var client = Client.new("{robot}smooth a 40 30\n")
    for pose in poses {
      client.send(pose)
      _ = tasks.sleep(20ms)
    }

    client.send("flush\n")
    expect client.read_until("done ") == at_once
  })
}

test "the first frame waits for the delay too, and the robot waits for poses that are held back" {
  poses = "pose 0 0\npose 100 100\npose 200 200\npose 250 250\n"
  with_server(() => {
    var client = Client.new("{strong_joint}smooth a 100 100\n")
    for _ in 0..2 {
      start = Clock.monotonic()
      client.send(poses)
      _ = client.read_until("frame 0 ")

      // The simulated network takes up to a millisecond each way.
      expect 300ms <= Clock.monotonic() - start <= 302ms
      expect client.read_until("frame 12 ").last_items(3)
        == ["frame 10 0 - 100", "frame 11 10 waiting 100", "frame 12 20 waiting 100"]

      client.send("flush\n")
      expect client.read_until("done ").last_items(4)
        == ["frame 27 20 - 250", "frame 28 20 - 250", "smoothed a 0 0", "done 29 20"]

      // This takes the robot back, so that a later gesture can be timed too.
      client.send("pose 0 0\nflush\n")
      _ = client.read_until("done ")
    }
  })
}

test "a smoothed gesture is braked before a bye, with no report" {
  poses = poses_at(List.filled_by(501, i => 100 * i))
  robot = "tick 10\njoint arm 0 100000 10000 20000\nsmooth arm 50 20\n"
  with_server(() => {
    var client = Client.new(robot + poses)
    early = client.read_until("frame 100 ")
    client.send("hello\n")
    late = client.read_until("bye ")
    expect late.size > 40 and late[..late.size - 1].all(line => line.contains(" stopping "))
    expect_braked(early + late, 2, "unknown_command")
  })
}

test "the report has each smoothed joint in the order they were added, and starts afresh" {
  with_server(() => {
    limits = "-1000 1000 1000000 1000000000"
    commands = "tick 10\njoint 首 {limits}\nsmooth 首 10 7\njoint b {limits}\njoint a {limits}\n"
    expect send("a", "{commands}smooth a 10 900\nsmooth b 250 0\n") == "ok\n".repeat(7)
    poses = "pose 0 0 0 0\npose 10 40 40 40\npose 20 0 0 0\npose 30 0 0 0\n"
    expect play("a", "{poses}flush\n").last_items(4)
      == ["frame 4 0 - 0 0 0", "smoothed 首 7 2", "smoothed a 20 0", "done 5 0"]
    expect play("a", "pose 0 0 0 0\nflush\n").last_items(3)
      == ["smoothed 首 0 0", "smoothed a 0 0", "done 1 0"]
    expect send("a", "flush\n") == "done 0 0\n"
  })
}

test "a full queue still drains while poses are held back" {
  with_server(() => {
    expect send("a", "tick 1000\njoint a 0 9000 1000 1000\nsmooth a 250 9\n") == "ok\nok\nok\n"
    poses = poses_at(List.filled_by(9001, i => i), gap: 1)
    expect without_oks(play("a", "{poses}flush\n"))
      == unslowed(List.filled_by(10, i => 1000 * i), ["smoothed a 0 0"])
  })
}

test "closing the sending side plays the poses that are held back" {
  with_server(() => {
    var client = Client.new("{strong_joint}smooth a 250 5\npose 0 0\npose 10 20\npose 20 0\n")
    Net.shutdown(client.socket)
    expect client.read_until("done ") == unslowed([0, 15, 0], ["smoothed a 5 1"])
  })
}

test "a client isn't idle while its poses are accepted, even if they're held back" {
  with_server(() => {
    expect send("a", "tick 1000\njoint a 0 100 100 100\nsmooth a 250 5\n") == "ok\nok\nok\n"
    for time in [0, 10, 20] {
      expect play("a", "pose {time} 0\n", 50s).last()?.ends_with(" waiting 0") == true
    }

    // A refused pose is no help, and the minute runs from the last one that was accepted.
    since = checkpoint()
    expect play("a", "pose 20 0\n").last() == "bye idle"
    expect 10_000 <= checkpoint().at - since.at <= 11_000
  })
}

const wrist_alone = "tick 10\njoint wrist -500 500 3000 100000\n"

// What the wrist makes of `pose 0 0` and `pose 10 90`, with the limits that it was added with.
const jump_to_90: List<Text> = [
  "frame 0 0 - 0",
  "frame 1 8 acceleration:wrist 10",
  "frame 2 16 acceleration:wrist 30",
  "frame 3 23 acceleration:wrist 60",
  "frame 4 31 acceleration:wrist 80",
  "frame 5 31 - 90",
  "frame 6 31 - 90",
  "done 7 31",
]

test "limits can be tightened before the first pose" {
  with_server(() => {
    expect send("a", "{wrist_alone}limits wrist -100 100 1000 100000\n") == "ok\nok\nok\n"
    expect play("a", "pose 0 0\npose 10 150\npose 10 30\nflush\n") == [
      "ok",
      "error out_of_range wrist",
      "ok",
      "frame 0 0 - 0",
      "frame 1 6 speed:wrist 10",
      "frame 2 13 speed:wrist 20",
      "frame 3 13 - 30",
      "frame 4 13 - 30",
      "done 5 13",
    ]
  })
}

test "limits that follow a flush are answered after its done, and leave its gesture alone" {
  first = "pose 0 0\npose 10 90\nflush\n"
  second = "pose 0 90\npose 10 50\nflush\n"
  with_server(() => {
    expect send("a", wrist_alone) == "ok\nok\n"
    expect play("a", "{first}limits wrist -500 500 1000 100000\n{second}")
      == ["ok", "ok"] + jump_to_90 + ["ok", "ok", "ok"]
    expect play("a", "") == [
      "frame 0 0 - 90",
      "frame 1 7 speed:wrist 80",
      "frame 2 14 speed:wrist 70",
      "frame 3 22 speed:wrist 60",
      "frame 4 22 - 50",
      "frame 5 22 - 50",
      "done 6 22",
    ]
  })
}

test "limits can be loosened between gestures" {
  with_server(() => {
    expect play("a", "{wrist_alone}pose 0 0\nflush\n").last() == "done 1 0"
    expect send("a", "pose 0 600\n") == "error out_of_range wrist\n"
    expect send("a", "limits wrist -1000 1000 100000 10000000\n") == "ok\n"
    expect play("a", "pose 0 600\nflush\n") == ["ok"] + unslowed([600])
  })
}

test "the move to a gesture's first pose has the new limits" {
  with_server(() => {
    expect play("a", "{wrist_alone}pose 0 0\nflush\n").last() == "done 1 0"
    expect without_oks(play("a", "limits wrist -500 500 3000 20000\npose 0 12\nflush\n")) == [
      "frame 0 7 acceleration:wrist 2",
      "frame 1 14 acceleration:wrist 6",
      "frame 2 21 acceleration:wrist 10",
      "frame 3 21 - 12",
      "frame 4 21 - 12",
      "done 5 21",
    ]
  })
}

test "a joint with new limits keeps its place in the order" {
  with_server(() => {
    set_up("a")
    expect send("a", "limits shoulder -2000 2000 300 200000\n") == "ok\n"
    expect without_oks(play("a", "pose 0 0 0\npose 10 9 18\nflush\n")) == [
      "frame 0 0 - 0 0",
      "frame 1 5 speed:shoulder 3 8",
      "frame 2 12 speed:shoulder 6 14",
      "frame 3 12 - 9 18",
      "frame 4 12 - 9 18",
      "done 5 12",
    ]
  })
}

test "a joint with new limits keeps its smoothing" {
  with_server(() => {
    expect play("a", "{wrist_alone}smooth wrist 10 15\npose 0 0\nflush\n").last() == "done 1 0"
    expect send("a", "limits wrist -100 100 3000 100000\n") == "ok\n"
    expect without_oks(play("a", poses_at([0, 20, 0, 20, 0, 20, 0]) + "flush\n"))
      == unslowed([0, 10, 10, 10, 10, 10, 0], ["smoothed wrist 10 0"])
  })
}

test "a new range decides how far a pose between two ticks may be missed" {
  spike = "pose 0 0\npose 5 1000\npose 10 0\nflush\n"
  with_server(() => {
    expect send("a", "tick 10\njoint a -1000000000 1000000000 1000000 1000000000\n") == "ok\nok\n"
    expect without_oks(play("a", spike)) == unslowed([0])
    expect send("a", "limits a -1000 1000 1000000 1000000000\n") == "ok\n"
    expect without_oks(play("a", spike))
      == ["frame 0 0 - 0", "frame 1 4 turn:a 998", "frame 2 4 - 0", "frame 3 4 - 0", "done 4 4"]
  })
}

test "limits are refused for the first reason that applies, and then change nothing" {
  commands = """
    limits wrist -500 500 3000 100000
    tick 10
    limits wrist -500 500 3000 100000
    joint wrist -500 500 3000 100000
    limits wrist 5 -5 3000 100000
    limits wrist -500 500 0 100000
    limits elbow -500 500 3000
    limits {"a".repeat(65)} -500 500 3000 100000
    limits wrist -10 10 99 100000
    pose 0 0
    limits wrist -10 10 99 100000
    limits elbow -500 500 3000 100000
    pose 10 90
    flush

    """
  with_server(() => {
    expect without_oks(play("a", commands))
      == [
        "error unknown_joint",
        "error unknown_joint",
        "error bad_arguments",
        "error bad_arguments",
        "error bad_arguments",
        "error unknown_joint",
        "error limit_below_one_step",
        "error gesture_in_progress",
        "error unknown_joint",
      ] + jump_to_90
  })
}

test "a range that leaves out where the joint stands is refused, until it has been moved inside" {
  with_server(() => {
    expect send("a", "{wrist_alone}limits wrist 1 9 100 10000\n") == "ok\nok\nok\n"
    expect send("a", "limits wrist -500 500 3000 100000\n") == "ok\n"
    expect without_oks(play("a", "pose 0 0\npose 10 90\nflush\n")) == jump_to_90
    expect send("a", "limits wrist -89 89 99 10000\n") == "error limit_below_one_step\n"
    for range in ["-89 89", "91 500"] {
      expect send("a", "limits wrist {range} 100 10000\n") == "error out_of_range wrist\n"
    }

    // The old limits still hold, or this would be slowed.
    expect play("a", "pose 0 80\nflush\n") == ["ok"] + unslowed([80])
    for range in ["-89 89", "80 80"] {
      expect send("a", "limits wrist {range} 100 10000\n") == "ok\n"
    }

    expect play("a", "pose 0 79\npose 0 80\nflush\n")
      == ["error out_of_range wrist", "ok", "frame 0 0 - 80", "done 1 0"]
  })
}

test "limits send no frame, and don't bring the next gesture's first frame forward" {
  with_server(() => {
    var client = Client.new("tick 1000\njoint neck 0 1000 100 100\npose 0 0\n")
    client.send("flush\nlimits neck 0 1000 200 200\npose 0 200\n")
    expect client.read_until("done ") == ["frame 0 0 - 0", "done 1 0"]
    at_rest = Clock.monotonic()
    expect client.read_until("frame ") == ["frame 0 0 - 200"]

    // The simulated network takes up to a millisecond.
    expect 999ms <= Clock.monotonic() - at_rest <= 1001ms
  })
}

test "a robot is braked within its new limits before a bye" {
  robot = "tick 10\njoint arm 0 100000 10000 1000000\npose 0 0\n"
  poses = poses_at(List.filled_by(501, i => 100 * i))
  with_server(() => {
    var client = Client.new(robot)
    client.send("flush\nlimits arm 0 100000 10000 20000\n{poses}")
    _ = client.read_until("done ")
    early = client.read_until("frame 100 ")
    client.send("hello\n")
    expect_braked(early + client.read_until("bye "), 2, "unknown_command")
  })
}

// An arm that sweeps in 160 ticks, and a hand that turns back after this many.
fn sweep_and_wave(last: Int, wave_ticks: Int) -> List<Text> {
  List.filled_by(last + 1, i => "{swing(30_000.0, 160, i)} {swing(500.0, wave_ticks, i)}")
}

fn swing(middle: F64, ticks: Int, at: Int) -> Int {
  (middle * (1.0 - (pi * F64(at) / F64(ticks)).cos())).round().to_int() else panic("not a number")
}

fn arm_and_hand(arm_acceleration: Int) -> Text {
  "tick 10\njoint arm 0 60000 1000000 {arm_acceleration}\njoint hand 0 1000 1000000000 1000000000\n"
}

test "a hand that waves doesn't slow an arm's sweep" {
  poses = sweep_and_wave(each(160, 480), each(10, 5))
  commands = poses_at(poses)
  with_server(() => {
    expect without_oks(play("a", "{arm_and_hand(240_000)}{commands}flush\n")) == unslowed(poses)
  })
}

test "a hand that waves doesn't slow an arm's sweep in a live stream that has room to stop" {
  poses = sweep_and_wave(160, 10)
  with_server(() => {
    var client = Client.new(arm_and_hand(1_200_000))
    for i, pose in poses {
      if i > 0 { _ = tasks.sleep(10ms) }
      client.send("pose {10 * i} {pose}\n")
    }

    client.send("flush\n")
    expect client.read_until("done ") == unslowed(poses)
  })
}

// The CAUSE and the move of each of a one-joint robot's frames from `first` to `last`.
fn moves_in(lines: [Text], first: Size, last: Size) -> List<(Text, Int)> {
  frames = frames_in(lines)[first - 1..=last].map(frame => {
    ("{frame.words().get(3) else ""}", frame.words().last()?.to_int() else panic("no position"))
  })

  List.filled_by(last + 1 - first, i => (frames[i + 1].0, frames[i + 1].1 - frames[i].1))
}

test "a joint that speeds up gently until the look-ahead holds it back is told so" {
  track = List.filled_by(6000, i => i * (i + 1) / 2)
  poses = poses_at(track, gap: 1)
  with_server(() => {
    lines = play("a", "tick 1\njoint a 0 1000000000 1000000000 20000000\n{poses}flush\n")
    frames = frames_in(lines)
    expect frames[..=5020] == unslowed(track)[..=5020]
    expect frames[5021] == "frame 5021 0 look_ahead:a 12607730"
    for move in moves_in(lines, 5021, 5900) { expect move == ("look_ahead:a", 5020) }

    expect lines.last() == "done 6222 220"
  })
}

test "a long jump is blamed on the look-ahead only between its speeding up and its braking" {
  with_server(() => {
    lines = play("a", "tick 1\njoint a 0 1000000 1000000 1000000\npose 0 0\npose 1 200000\nflush\n")
    for i, move in moves_in(lines, 1, 250) { expect move == ("acceleration:a", i + 1) }
    for move in moves_in(lines, 260, 790) { expect move == ("look_ahead:a", 251) }
    for (cause, _) in moves_in(lines, 800, 1040) { expect cause == "acceleration:a" }

    expect lines.last() == "done 1049 1045"
  })
}
