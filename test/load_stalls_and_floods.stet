// Checks that the built server keeps its tick under load, after a stall and in a flood of commands.
// That takes real time and real sizes, which a simulation lacks.
import exec
import math { pi }
import net
import tasks
import unix
import server/listener
import ./harness { Robot, check, start_server }

// Every joint gets the same limits, in steps and ticks, and follows a wave of its own.
data Load {
  tick_ms: Int,
  joints: Int,
  speed: Int,
  acceleration: Int,
  poses: Int,
  pose_gap_ms: Int,
  height: F64,
  radians_per_pose: F64,
  is_smoothed: Bool = false,     // every joint, with the longest MS
  has_new_limits: Bool = false,  // every joint gets its limits after a gesture with others
}

const everyday: Load = Load {
  tick_ms: 10,
  joints: 20,
  speed: 100,
  acceleration: 3,
  poses: 100,
  pose_gap_ms: 10,
  height: 1000.0,
  radians_per_pose: 0.1,
}

// The most joints at the shortest tick, with a full queue and braking as long as the look-ahead.
const largest: Load = Load {
  tick_ms: 1,
  joints: 64,
  speed: 10_000_000,
  acceleration: 2000,
  poses: 5000,
  pose_gap_ms: 1,
  height: 250_000_000.0,
  radians_per_pose: 0.0025,
}

fn main() {
  port = harness.free_port()
  server = start_server(port)

  // A busy machine may hold up either side for a while, but the tick mustn't drift.
  for drift in tasks.map_index(50, _ => play(port, everyday)) {
    check(drift.ms().abs() < 1000, "an everyday gesture drifted by {drift}")
  }

  // This takes over half of a core in an optimized build, so whether it's late depends on the build
  // and the machine.
  for is_smoothed in [false, true] {
    drift = play(port, Load { ..largest, is_smoothed })
    Log.line("the largest gesture drifted by {drift} (smoothed: {is_smoothed})")
    check(drift.ms() > -1000, "frames came early")
  }

  // With motors that need no search, smoothing is most of the work, and it has to keep the tick.
  smoothed_drift = play(port, Load { ..largest, acceleration: 1_000_000, is_smoothed: true })
  check(smoothed_drift.ms().abs() < 1000, "a smoothed gesture drifted by {smoothed_drift}")

  changed_drift = play(port, Load { ..largest, has_new_limits: true })
  check(changed_drift.ms() > -1000, "frames came early after new limits")

  check_waving_hand(port)
  if Process.system() is not :windows {
    check_stall(server, port)
    check_flood(server, port)
  }

  // On Windows, :term is a kill.
  stopped = exec.stop(server, :term, 10s)
  if stopped is not :exited(0) and Process.system() is not :windows {
    panic("the server didn't stop cleanly")
  }
}

fn Load.pose(self, i: Int) -> List<Int> {
  List.filled_by(@joints, j => {
    angle = @radians_per_pose * F64(i) * (1.0 - 0.5 * F64(j) / F64(@joints))
    (@height * (1.0 - angle.cos())).to_int() else panic("not a number")
  })
}

fn Load.commands(self) -> Text {
  speed = @speed * 1000 / @tick_ms
  acceleration = @acceleration * 1_000_000 / (@tick_ms * @tick_ms)
  limits = "0 1000000000 {speed} {acceleration}"

  // The gesture would be refused by this range, and would break its limits with this motor.
  first_limits = if @has_new_limits { "0 0 1000000000000 1000000000000" } else { limits }
  var text = "tick {@tick_ms}\n"
  for j in 0..@joints {
    text.add("joint j{j} {first_limits}\n")
    if @is_smoothed { text.add("smooth j{j} 250 1000000000\n") }
  }

  if @has_new_limits {
    text.add("pose 0{" 0".repeat(@joints)}\nflush\n")
    for j in 0..@joints { text.add("limits j{j} {limits}\n") }
  }

  for i in 0..@poses {
    text.add("pose {i * @pose_gap_ms} {@pose(i).map(position => "{position}").join(" ")}\n")
  }

  text
}

// Sends a gesture with no flush and closes the sending side, as `nc -N` would. Returns how much
// longer the frames took than their ticks add up to.
fn play(port: net.Port, load: Load) -> Duration {
  socket = net.connect("127.0.0.1", port)
  commands = load.commands()
  (_, drift) = tasks.all(
    () => {
      check(Net.write(socket, commands) is :sent, "the gesture wasn't sent")
      Net.shutdown(socket)
    },
    () => check_replies(listener.wrap_outgoing(socket.id(), 30s), load),
  )
  drift
}

fn check_replies(take connection: listener.Connection, load: Load) -> Duration {
  if load.has_new_limits {
    while connection.read_line(4096) != "done 1 0" {}
  }

  var robot = Robot.new(load.pose(0), load.speed, load.acceleration)
  var report_count = 0, first_at = Clock.monotonic()
  loop {
    line = connection.read_line(4096).utf8_lossy()
    if line == "ok" { continue }
    if line.starts_with("done ") { break }
    if line.starts_with("smoothed ") {
      words = line.words().list()
      check(
        words[1] == "j{report_count}" and words[2] != "0" and words[3] == "0",
        "bad report: {line}",
      )
      report_count += 1
      continue
    }

    if robot.frame_count == 0 { first_at = Clock.monotonic() }
    robot.follow(line)
  }

  robot.check_at_rest()
  check(robot.positions == load.pose(load.poses - 1), "not on the last pose")
  check(report_count == if load.is_smoothed { load.joints } else { 0 }, "a report is missing")
  Clock.monotonic() - first_at - Duration.from_ms((robot.frame_count - 1) * load.tick_ms)
}

// The most joints at the shortest tick, where the room to stop is often most of a sweep away.
fn check_waving_hand(port: net.Port) {
  poses = List.filled_by(4801, i => {
    " {swing(70_000.0, 240, i)}".repeat(63) + " {swing(500.0, 5, i)}"
  })

  arms = List.filled_by(63, j => "joint j{j} 0 140000 10000000 24000000\n").join("")
  robot = "tick 1\n{arms}joint hand 0 1000 1000000000 1000000000000\n"
  gesture = List.filled_by(poses.size, i => "pose {i}{poses[i]}\n").join("")
  socket = net.connect("127.0.0.1", port)
  var connection = listener.wrap_outgoing(socket.id(), 30s)
  _ = tasks.all(
    () => {
      var count = 0, first_at = Clock.monotonic()
      while count < poses.size {
        line = connection.read_line(4096).utf8_lossy()
        if line == "ok" { continue }
        check(line == "frame {count} 0 -{poses[count]}", "with a waving hand: {line}")
        if count == 0 { first_at = Clock.monotonic() }
        count += 1
      }

      drift = Clock.monotonic() - first_at - Duration.from_ms(count - 1)
      check(drift.ms().abs() < 1000, "a gesture with a waving hand drifted by {drift}")
    },
    () => check(Net.write(socket, "{robot}{gesture}flush\n") is :sent, "the gesture wasn't sent"),
  )
}

fn swing(middle: F64, ticks: Int, at: Int) -> Int {
  (middle * (1.0 - (pi * F64(at) / F64(ticks)).cos())).round().to_int() else panic("not a number")
}

// Stalls the server for longer than the poses that it holds, while more of them wait in its socket.
// It has to read those as it sends the late frames, or it would report a wait and a lag.
fn check_stall(server: exec.Child, port: net.Port) {
  socket = net.connect("127.0.0.1", port)
  var connection = listener.wrap_outgoing(socket.id(), 30s)
  connection.send("tick 10\njoint a 0 4000 10000 1000000\npose 0 0\npose 2000 2000\n")
  for _ in 0..4 {
    check(connection.read_line(4096) == "ok", "a command was refused")
  }

  check(Exec.signal(server, :stop, false) is :done, "the server wasn't stalled")
  _ = tasks.sleep(100ms)
  connection.send(List.filled_by(2000, i => "pose {2001 + i} {2001 + i}\n").join("") + "flush\n")
  connection.flush()
  _ = tasks.sleep(4s)
  check(Exec.signal(server, :cont, false) is :done, "the server wasn't resumed")

  var count = 0
  loop {
    line = connection.read_line(4096).utf8_lossy()
    if line == "ok" { continue }
    if line == "done 402 0" and count == 402 { return }
    check(line == "frame {count} 0 - {min(10 * count, 4000)}", "after a stall: {line}")
    count += 1
  }
}

// A late frame looks for its poses, but mustn't wait for a flood of refused commands to end.
fn check_flood(server: exec.Child, port: net.Port) {
  socket = net.connect("127.0.0.1", port)
  var connection = listener.wrap_outgoing(socket.id(), 30s)
  connection.send("tick 10\njoint a 0 4000 10000 1000000\npose 0 0\n")
  for _ in 0..3 {
    check(connection.read_line(4096) == "ok", "a command was refused")
  }

  check(Exec.signal(server, :stop, false) is :done, "the server wasn't stalled")
  flood = "pose\n".repeat(200_000) + "flush\n"
  _ = tasks.all(
    () => {
      _ = tasks.sleep(1s)
      check(Exec.signal(server, :cont, false) is :done, "the server wasn't resumed")
      var refusals = 0, in_a_row = 0
      loop {
        line = connection.read_line(4096).utf8_lossy()
        if line.starts_with("done ") { break }
        if line.starts_with("frame ") {
          in_a_row = 0
          continue
        }

        refusals += 1
        in_a_row += 1
        check(in_a_row <= 100_000, "a flood held up a frame")
      }

      check(refusals == 200_000, "a command in a flood wasn't answered")
    },
    () => check(Net.write(socket, flood) is :sent, "the flood wasn't sent"),
  )
}
