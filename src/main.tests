// These tests run the real main on a simulated network and clock.
import server/scenarios { checkpoint, send_sigterm, write_bytes }

with scenarios

fn with_server(scenario: fn()) {
  scenarios.run(main, settings: ["--listen", "127.0.0.1:8090"], scenario)
}

// Sends text on the named connection, which stays open, and returns what arrives within a second.
fn send(connection: Str, text: Str) -> Text {
  write_bytes(connection, text, 1s).bytes().utf8_lossy()
}

test "a client sets its tick and then describes its joints" {
  with_server(() => {
    expect send("a", "joint elbow 0 100 1000 20000\n") == "error tick_not_set\n"
    expect send("a", "tick ten\ntick 10\ntick 20\n")
      == "error bad_arguments\nok\nerror tick_already_set\n"
    expect send("a", "joint elbow 0 100 1000 9999\n") == "error limit_below_one_step\n"
    expect send("a", "joint elbow 0 100 1000 20000\r\n") == "ok\n"
    expect send("a", "joint elbow 0 100 1000 20000\n") == "error duplicate_joint\n"
  })
}

test "a robot has at most 64 joints" {
  with_server(() => {
    joints = List.filled_by(65, i => "joint j{i} 0 100 1000 20000\n").join("")
    expect send("a", "tick 10\n{joints}") == "ok\n".repeat(65) + "error too_many_joints\n"
  })
}

test "a line that isn't a command closes the connection" {
  with_server(() => {
    reply = write_bytes("a", "dance\ntick 10\n", 1s)
    expect reply.bytes() == "bye unknown_command\n"
    expect reply.is_closed()
    expect send("b", "tick {"0".repeat(3000)}1\n") == "bye line_too_long\n"
  })
}

test "a shutdown doesn't wait for an idle client" {
  with_server(() => {
    expect send("a", "tick 10\n") == "ok\n"
    since = checkpoint()
    send_sigterm()
    expect since.exit_codes() == [0]
    expect checkpoint().at - since.at < 1000
    expect send("a", "") == "bye shutting_down\n"
  })
}
