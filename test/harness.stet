// What the scripts in this folder share: starting the built server, and checking its frames.
import exec
import net
import settings
import tasks

// Ends the script with a failure, unless this holds.
pub fn check(holds: Bool, problem: Str) {
  if not holds {
    Log.line("{problem}")
    tasks.quit(1)
  }
}

// A port that's free for this script, as are the next few.
pub fn free_port() -> net.Port { settings.port("PORT") else panic("PORT isn't set") }

// Starts the server, by way of any wrapper such as nohup, and returns once it's listening.
pub fn start_server(port: net.Port, wrapper: [Text] = [], in_terminal: Bool = false) -> exec.Child {
  program = Env.get("PROGRAM") else panic("PROGRAM isn't set")
  command = exec.any_command(wrapper + ["{program}", "--listen", "127.0.0.1:{port}"])
  options = if in_terminal {
    exec.Start {
      input: :terminal,
      output: :terminal,
      error: :terminal,
      input_permit: exec.any_input(),
    }
  } else {
    exec.Start { output: :pipe, error: :inherit }
  }

  :started(server) = exec.start(command, options) else panic("the server didn't start")

  // The server prints a line once it's listening, but nohup keeps that from a terminal.
  is_listening = if in_terminal {
    accepts_soon(port)
  } else {
    Exec.stream(server, :output)?.next() is not none
  }

  check(is_listening, "the server didn't listen")
  server
}

fn accepts_soon(port: net.Port) -> Bool {
  for _ in 0..300 {
    _ = net.connect("127.0.0.1", port) catch _ {
      _ = tasks.sleep(100ms)
      continue
    }

    return true
  }

  false
}

// Follows one gesture's frames, as a robot would. Its joints share limits, in steps and ticks.
pub type Robot {
  speed: Int,
  acceleration: Int,
  pub readonly positions: List<Int>,
  previous: List<Int>,  // where it was a tick earlier
  pub readonly frame_count: Int = 0,
}

pub fn Robot.new(start: [Int], speed: Int, acceleration: Int) -> Robot {
  Robot { speed, acceleration, positions: start, previous: start }
}

// The line has to be the next frame, and keep to the limits.
pub fn Robot.follow(edit self, line: Str) {
  words = line.words().list()
  check(
    words.size == 4 + @positions.size and words[0] == "frame" and words[1] == "{@frame_count}",
    "expected frame {@frame_count}: {line}",
  )

  next = words[4..].map(word => word.to_int() else panic("not a position"))
  for j, position in next {
    check(position >= 0, "out of range")
    check((position - @positions[j]).abs() <= @speed, "too fast")
    check((position - 2 * @positions[j] + @previous[j]).abs() <= @acceleration, "too sudden")
  }

  @previous = replace(edit @positions, next)
  @frame_count += 1
}

pub fn Robot.check_at_rest(self) { check(@positions == @previous, "not at rest") }

// The replies have every frame, and end with at least this many that brake to rest, and the `bye`.
pub fn Robot.check_braked(edit self, replies: [Text], stopping_count: Size, bye: Str) {
  check(replies.last() == bye, "the last line was {replies.last() else "missing"}")
  frames = replies.filter(line => line.starts_with("frame "))
  for frame in frames { @follow(frame) }

  stopping = frames.last_items(stopping_count).count(frame => frame.words().get(3) == "stopping")
  check(stopping == stopping_count, "it didn't say stopping")
  @check_at_rest()
}
