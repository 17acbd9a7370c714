// Checks the built server against a real terminal and real signals, which a simulation lacks.
import exec
import net
import tasks
import unix
import server/listener
import ./harness { Robot, check, start_server }

const gesture = "tick 10\njoint arm 0 100000 10000 20000\npose 0 0\npose 5000 50000\nflush\n"

fn main() {
  if Process.system() is :windows { return }
  port = harness.free_port()
  check_braking(port, 1, hang_up)
  check_braking(port, 2, close_terminal)
  check_nohup(port)
}

fn hang_up(server: exec.Child) {
  check(Exec.signal(server, :hup, false) is :done, "SIGHUP wasn't sent")
}

// The system sends the first SIGHUP, and a shell would send the second.
fn close_terminal(server: exec.Child) {
  Net.close(Exec.stream(server, :input) else panic("the server has no terminal"))
  _ = tasks.sleep(100ms)
  hang_up(server)
}

// Returns the replies to the gesture, without its `ok`s. The arm is at its top speed by frame 100.
fn play(port: net.Port, at_frame_100: fn()) -> List<Text> {
  socket = net.connect("127.0.0.1", port)
  var connection = listener.wrap_outgoing(socket.id(), 30s), lines = List<Text>()
  connection.send(gesture)
  loop {
    line = connection.read_line(4096).utf8_lossy()
    if line == "ok" { continue }
    lines.push(line)
    if not line.starts_with("frame ") { return lines }
    if line.starts_with("frame 100 ") { at_frame_100() }
  }
}

fn check_braking(port: net.Port, robot_count: Int, stop: concurrent fn(exec.Child)) {
  server = start_server(port, in_terminal: true)
  for lines in tasks.map_index(robot_count, i => play(port, () => if i == 0 { stop(server) })) {
    // From 100 steps a tick, the arm needs 50 ticks to stop.
    var arm = Robot.new([0], speed: 100, acceleration: 2)
    arm.check_braked(lines, stopping_count: 50, bye: "bye shutting_down")
  }

  check(exec.wait_for_end(server) is :exited(0), "the server didn't stop cleanly")
}

fn check_nohup(port: net.Port) {
  server = start_server(port, ["nohup"], in_terminal: true)
  check(play(port, () => close_terminal(server)).last() == "done 551 480", "nohup was ignored")
  lines = play(port, () => {
    check(exec.stop(server, :term, 10s) is :exited(0), "the server didn't stop cleanly")
  })

  check(lines.last() == "bye shutting_down", "the server didn't go on serving")
}
