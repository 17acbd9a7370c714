// Checks that the built server's braking reaches a client that's behind in its reading. That takes
// real sockets, whose systems hold some of the output on each side and discard it at a reset.
import exec
import net
import sockets { Sockets }
import tasks
import unix
import ./harness { Robot, check, start_server }

// What the client does 3 s into its stream.
type Ending = bad_line | shutdown

data Case { ending: Ending, reads_at: Duration, bye: Text }

const cases: List<Case> = [
  Case { ending: :bad_line, reads_at: 13s, bye: "bye unknown_command" },
  Case { ending: :shutdown, reads_at: 9s, bye: "bye shutting_down" },
]

const joint_count = 20

fn main() {
  if Process.system() is :windows { return }
  port = harness.free_port()
  _ = tasks.map_index(cases.size, i => {
    check_case(net.Port.of(port.number() + i) else panic("there's no next port"), cases[i])
  })

  check_client_that_is_up_to_date(port)
}

fn shut_down(server: exec.Child) {
  check(Exec.signal(server, :term, false) is :done, "SIGTERM wasn't sent")
}

fn connect_with_small_buffer(port: net.Port) -> net.Conn {
  :ok(socket) = Sockets.open(:ipv4) else panic("there's no socket")
  check(Sockets.set_option(socket, :receive_buffer, :number(8192)) is :done, "no small buffer")
  check(Sockets.connect(socket, "127.0.0.1", port) is :connected, "the server wasn't reached")
  socket
}

fn check_case(port: net.Port, case: Case) {
  server = start_server(port)
  socket = connect_with_small_buffer(port)
  lines = tasks.cancel_when(
    () => {
      _ = tasks.sleep(case.reads_at)
      read_to_the_end(socket)
    },
    () => stream(socket, () => match case.ending {
      :bad_line => _ = Net.write(socket, "oops\n")
      :shutdown => shut_down(server)
    }),
  )

  var robot = Robot.new(List.filled(joint_count, 1_000_000), speed: 200, acceleration: 2)
  robot.check_braked(lines, stopping_count: 5, bye: case.bye)
  if case.ending is :bad_line { shut_down(server) }
  check_prompt_exit(server, 3s)
}

// Sends a pose every 10 ms until it's canceled, whatever becomes of them.
fn stream(socket: net.Conn, at_3_seconds: fn()) {
  joints = List.filled_by(joint_count, j => "joint j{j} 0 10000000 20000 20000\n").join("")
  _ = Net.write(socket, "tick 10\n{joints}")
  start = Clock.monotonic()
  var i = 0
  while tasks.sleep(start + 10ms * i - Clock.monotonic()) is :woke {
    if i == 300 { at_3_seconds() }
    _ = Net.write(socket, "pose {10 * i}{" {1_000_000 + 15 * i}".repeat(joint_count)}\n")
    i += 1
  }
}

fn read_to_the_end(socket: net.Conn) -> List<Text> {
  var bytes = List<u8>()
  tasks.limit_waits(20s, () => {
    while Net.read(socket, edit bytes, 65_536) is :ok(_) {}
    check(not tasks.is_canceled(), "the connection didn't end")
  })

  bytes.utf8_lossy().lines().map(line => "{line}")
}

fn check_client_that_is_up_to_date(port: net.Port) {
  server = start_server(port)
  socket = net.connect("127.0.0.1", port)
  _ = Net.write(socket, "tick 10\njoint wrist -500 500 3000 100000\npose 0 0\npose 10 90\nflush\n")
  var bytes = List<u8>()
  while not bytes.ends_with("done 7 31\n") {
    check(Net.read(socket, edit bytes, 4096) is :ok(_), "the gesture didn't end")
  }

  shut_down(server)
  check_prompt_exit(server, 1s)
  check(read_to_the_end(socket) == ["bye shutting_down"], "there was no bye")
}

// The client hasn't closed its connection, but has received everything.
fn check_prompt_exit(server: exec.Child, limit: Duration) {
  since = Clock.monotonic()
  check(exec.wait_for_end(server) is :exited(0), "the server didn't stop cleanly")
  check(Clock.monotonic() - since < limit, "a client that had everything held up the shutdown")
}
