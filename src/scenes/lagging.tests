// A client that's behind in its reading, during a gesture and at a `bye`.
import tasks
import server/scenarios { HostProcess, checkpoint, wait, write_bytes }
import /src/main { with_process, with_server }
import ./clients { Client, frames_in, play, send, without_oks }
import ./samples {
  large_pose, large_positions, large_robot, set_up, shift_jis_line, strong_joint, unslowed,
}

with scenarios

// Starts a gentle gesture for the large robot, of whose frames a socket holds about 4 s.
fn start_large_robot(connection: Str, commands: Str) -> List<Text> {
  expect send(connection, large_robot(20)) == "ok\n".repeat(33)
  without_oks(play(connection, large_pose(0) + commands, 100ms))
}

test "a client that stops reading gets every frame when it goes on, and the tick doesn't slip" {
  pause = each(10s, 55s)
  with_server(() => {
    early = start_large_robot("a", large_pose(3000) + "flush\n")
    start = checkpoint().at
    wait(pause)

    // Another client isn't held up meanwhile.
    set_up("b")
    expect play("b", "pose 0 0 0\npose 10 75 150\nflush\n", 500ms).last() == "done 9 50"

    expect early + play("a", "") == unslowed(List.filled_by(3001, large_positions))

    // The scene's own reads take up to 200 ms.
    expect 60_000 <= checkpoint().at - start <= 60_300
  })
}

test "a client that reads nothing for a minute is disconnected, and no frame is skipped before that" {
  with_server(() => {
    early = start_large_robot("a", large_pose(5000) + "flush\n")
    wait(70s)
    reply = write_bytes("a", "", 1s)
    expect reply.is_closed()
    whole = unslowed(List.filled_by(5001, large_positions))
    expect whole[early.size..].join("\n").bytes.starts_with(reply.bytes())
  })
}

// The ways in which a connection comes to a `bye` after its robot has moved.
table Ending            | reason: Str {
  unknown_command       | "unknown_command"
  not_utf8              | "not_utf8"
  line_too_long         | "line_too_long"
  unfinished_line       | "idle"
  shutdown              | "shutting_down"
  shutdown_at_rest      | "shutting_down"
  bad_line_and_shutdown | "unknown_command"
}

// The simulated socket holds 64 KB, and so is full once this many frames, or a few more, are
// unread.
const frames_in_a_socket = 190
const frames_at_the_client = 105  // Its own system holds half of that.

// Plays a gesture for 70 s and then ends it. The client has stopped reading this many frames
// before.
fn lagging_client(server: HostProcess, ending: Ending, frames_behind: Int) -> Client {
  var client = Client.new()
  client.send(large_robot(250, acceleration: 16) + large_pose(0))
  client.send(
    if ending is :shutdown_at_rest {
      "pose 68000 {large_positions(1000)}\nflush\n"
    } else {
      "pose 500000 {large_positions(10_000)}\n"
    }
  )

  client.read_for(10s)
  if ending is :unfinished_line { client.send("pose 1") }
  client.read_for(60s - 250ms * frames_behind)
  _ = tasks.sleep(250ms * frames_behind)
  match ending {
    :unknown_command | :bad_line_and_shutdown => client.send("oops\n")
    :not_utf8 => client.send(shift_jis_line)
    :line_too_long => client.send("pose".repeat(1000))
    :shutdown | :shutdown_at_rest => server.signal(:term)
    :unfinished_line => {}
  }

  _ = tasks.sleep(300ms)
  if ending is :bad_line_and_shutdown { server.signal(:term) }
  client
}

// Reads to the end, which has to be every frame, a robot at rest and then the `bye`.
fn Client.catch_up(edit self, reason: Str) {
  start = Clock.monotonic()
  @read_for(10s)
  expect Clock.monotonic() - start < 3s  // The braking may still be going on.

  lines = @received.utf8_lossy().lines().map(line => "{line}")
  expect lines.last() == "bye {reason}"
  frames = frames_in(lines)
  for i, frame in frames { expect frame.starts_with("frame {i} ") }

  expect frames.size > 100
  expect frames[frames.size - 1].words().last() == frames[frames.size - 2].words().last()
}

// Goes on writing, and reads just once, late enough to start the server's waits afresh.
fn Client.stall(edit self, server: HostProcess, bytes_read: Int) {
  for second in 0..69 {
    @send_blindly(large_pose(0))
    if second == 55 { _ = Net.read_some(@socket, edit @received, bytes_read) }
    _ = tasks.sleep(1s)
  }

  expect server.exit_code() == 0
}

type FramesBehind = Int where 0 <= it <= frames_in_a_socket + 20
type Seconds = Int where 0 <= it <= 60

test "a client that catches up within a minute gets every frame, the braking and the bye" (
  frames_behind: FramesBehind,
  delay: Seconds,
  wants_to_write: Bool,
) {
  ending = each(Ending.all)

  // A full socket would keep the server from noticing that a line is late.
  behind = if ending is :unfinished_line {
    min(frames_behind, frames_in_a_socket)
  } else {
    frames_behind
  }

  // A shutdown doesn't wait for a client whose own system has received everything. The simulated
  // system, unlike Linux, then discards what's unread if the client writes.
  is_shutdown = ending is :shutdown | :shutdown_at_rest | :bad_line_and_shutdown
  is_writing = wants_to_write and (not is_shutdown or behind > frames_at_the_client)
  with_process(server => {
    var client = lagging_client(server, ending, behind)

    // The minute begins early if the socket is already full.
    for _ in 0..delay - max(behind - frames_in_a_socket, 0).ceil_div(4) {
      if is_writing { client.send_blindly(large_pose(0)) }
      _ = tasks.sleep(995ms)
    }

    client.catch_up(ending.reason)
  })
}

test "a client that's stuck in a write isn't kept from reading its braking" {
  ending = each(Ending.unknown_command, :shutdown)
  frames_behind = each(frames_in_a_socket..frames_in_a_socket + 4)
  with_process(server => {
    var client = lagging_client(server, ending, frames_behind)
    client.send(large_pose(0).repeat(1000))
    client.catch_up(ending.reason)
  })
}

test "a shutdown ends within 70 s, however little a client reads" {
  ending = each(Ending.shutdown, :shutdown_at_rest)
  frames_behind = each(frames_in_a_socket..frames_in_a_socket + 12)
  bytes_read = each(0, 1000)
  with_process(server => {
    var client = lagging_client(server, ending, frames_behind)
    client.stall(server, bytes_read)
  })
}

test "a gesture that begins just as the server is stopped doesn't cost a client the one before" {
  lead = 250us * each(0..12)
  with_process(server => {
    var client = Client.new()
    client.send("{strong_joint}" + "flush\n".repeat(6000))
    _ = tasks.sleep(1s)
    _ = tasks.all(
      () => {
        _ = tasks.sleep(1ms)
        client.send_blindly("pose 0 0\npose 10 5\n")
      },
      () => {
        _ = tasks.sleep(lead)
        server.signal(:term)
      },
    )
    _ = tasks.sleep(10s)
    client.send_blindly("flush\n")
    client.read_for(1s)
    expect client.received.ends_with("bye shutting_down\n")
  })
}

test "between gestures, a shutdown waits just as long for a socket that has no room for the bye" {
  spare_replies = each(0..4)
  catches_up = each(true, false)
  with_process(server => {
    var client = Client.new()
    client.send("flush\n".repeat(65_536 / "done 0 0\n".size + 2 - spare_replies))
    _ = tasks.sleep(1s)
    server.signal(:term)
    if catches_up {
      _ = tasks.sleep(58s)
      client.send_blindly("flush\n")
      client.read_for(1s)
      expect client.received.ends_with("done 0 0\nbye shutting_down\n")
    } else {
      client.stall(server, 1000)
    }
  })
}
