// Handles one connection. Each has a session of its own, and they share nothing.
import net
import tasks
import server/listener { EndReason }
import ./playback
import ./protocol { Bye, Command, Refusal }
import ./session { Session }

const max_line_size = 2048
const byte_order_mark = "\u{feff}"

// How long a client may be silent while its robot has nothing to play, or in the middle of a line.
// It has nothing to do with `catch_up_time`, and either may change alone.
const idle_timeout = 60s

// How long a client that's behind in its reading has to catch up, whether its socket is full or it
// has a `bye` still to read. README.md's 70 s for a shutdown follows from this.
const catch_up_time = 60s

// A late frame looks for its poses among this many lines, so that a flood of refused commands can't
// put it off. It has to cover the poses that one frame can need, which is one for each millisecond
// of the look-ahead, a tick and smoothing's delay. It needn't match the size of the queue.
const max_lines_before_frame = 4096

pub const options: listener.Options = listener.Options {
  idle_timeout,
  write_timeout: catch_up_time,
  close_wait: catch_up_time + 2s,  // Closing sooner would reset a client that's still writing.
  shutdown_timeout: catch_up_time + 8s,  // with time for any robot to brake first
  files_per_connection: 0,
  memory_per_connection: 4 << 20,  // a full queue of poses for the largest robot
  limits: tasks.Limits { cpu: :per_slice(10s), memory: 16 << 20 },
}

// The listener's timed wait needs a key. Nothing wakes this one.
const never_woken = tasks.Notify.new()

pub fn handle_connection(edit connection: listener.Connection) {
  // A panic would close the connection without braking the robot.
  claim never panics except [playback.too_many_frames]

  skip_byte_order_mark(edit connection)
  var session = Session.new()
  converse(edit connection, edit session) catch failure {
    bye = match failure {
      Bye(bye) => bye
      EndReason(reason) => bye_for(reason) else fail reason
    }

    discard_input_during(connection.socket, () => {
      brake(edit connection, edit session)
      say_last(edit connection, bye.line())
    })
  }
}

// A client that's blocked in a write might never go on to read.
fn discard_input_during<E>(socket: net.ConnId, work: fn() fails E) {
  tasks.cancel_when(work, () => {
    var input = List<u8>()
    while Net.read(socket, edit input, 65_536) is :ok(_) { input.clear() }

    _ = tasks.sleep(forever)  // A client that has stopped sending may still be reading.
  })
}

// The listener only gives a client all of `close_wait` if its session returns, and is idle by then.
fn say_last(edit connection: listener.Connection, line: Str) {
  // A shutdown cancels a session that's between gestures, though its client may still be behind.
  // Any other is left to the shutdown's own deadline.
  if tasks.is_canceled() {
    tasks.uncanceled(catch_up_time, () => send_now(edit connection, line))
  } else {
    send_now(edit connection, line)
  }

  connection.mark_idle()
}

fn send_now(edit connection: listener.Connection, line: Str) {
  connection.send(line)
  connection.flush()
}

// Brings a moving robot to rest before its connection is closed.
fn brake(edit connection: listener.Connection, edit session: Session) {
  claim if succeeds { session.is_at_rest() }

  while session.next_frame_due() is some(due) and session.next_braking_frame() is some(report) {
    sleep_until(edit connection, due)
    connection.send(report.line())
  }
}

fn converse(edit connection: listener.Connection, edit session: Session) {
  proved require not session.is_playing()

  loop {
    connection.mark_idle()
    answer_line(edit connection, edit session)
    play_gesture(edit connection, edit session)
  }
}

// Windows tools may begin their text with one. This only waits while what has come could be a mark,
// so a shorter first line is still answered.
fn skip_byte_order_mark(edit connection: listener.Connection) {
  connection.mark_idle()
  for size in 1..=byte_order_mark.size {
    if not byte_order_mark.bytes.starts_with(connection.peek(size)) { return }
  }

  connection.skip(byte_order_mark.size)
}

// Returns when the current gesture is over, or at once if there isn't one.
fn play_gesture(edit connection: listener.Connection, edit session: Session) {
  claim if succeeds { not session.is_playing() }

  var last_busy = Clock.monotonic()
  while session.next_frame_due() is some(due) {
    last_pose_time = session.last_pose_time()

    // A client that has closed its sending side may still be listening, so that counts as a flush.
    answer_until(edit connection, edit session, due) catch EndReason(:closed) {
      _ = session.flush()
    }

    sleep_until(edit connection, due)
    if listener.is_draining() { fail EndReason.draining }

    // The listener can't tell that this client is idle, since it's still being sent frames. A new
    // pose shows that it isn't, even if smoothing holds that pose back from the robot.
    has_new_pose = session.last_pose_time() != last_pose_time
    if has_new_pose or not session.is_starved() { last_busy = Clock.monotonic() }
    if Clock.monotonic() - last_busy >= idle_timeout { fail EndReason.idle }
    send_frame(edit connection, edit session)
  }
}

// Answers commands until a frame is due. After a stall, the poses that it needs may be waiting in
// the socket, so those are read even though it's late.
fn answer_until(edit connection: listener.Connection, edit session: Session, due: MonotonicTime) {
  proved require session.is_playing()
  claim session.is_playing()

  var lines_left = max_lines_before_frame
  while session.takes_commands() {
    invariant session.is_playing()

    if not has_line(connection) {
      time_left = due - Clock.monotonic()
      waited = connection.wait_for_more_input_or(never_woken, time_left, () => false)

      // A wait that was stalled may time out without seeing what has arrived.
      if waited is :timed_out and time_left <= 0s { return }
    }

    while session.takes_commands() and has_line(connection) {
      answer_line(edit connection, edit session)
      if lines_left > 0 { lines_left -= 1 }
    }

    if Clock.monotonic() >= due and (lines_left == 0 or not session.is_short_of_poses()) { return }
  }
}

fn sleep_until(edit connection: listener.Connection, due: MonotonicTime) {
  connection.flush()
  if tasks.sleep(due - Clock.monotonic()) is not :woke { fail EndReason.aborted }
}

// Whether `read_line` would return or fail without waiting.
fn has_line(connection: listener.Connection) -> Bool {
  connection.buffered().has('\n') or connection.buffered_size() > max_line_size + 2
}

fn answer_line(edit connection: listener.Connection, edit session: Session) {
  proved require not session.is_flushed()
  claim if (old session).is_playing() { session.is_playing() }

  line = connection.read_line(max_line_size)
  reply = run(protocol.parse(line), edit session) catch Refusal(refusal) { refusal.line() }
  connection.send(reply)
}

// Returns the command's reply, which is empty for a flush that has frames to play first.
fn run(command: Command, edit session: Session) -> Text {
  proved require not session.is_flushed()
  claim if (old session).is_playing() { session.is_playing() }

  match command {
    :tick(ms) => session.set_tick(ms)
    :joint(rating) => session.add_joint(rating)
    :limits(rating) => session.set_limits(rating)
    :smooth(name, smoothing) => session.set_smoothing(name, smoothing)
    :pose(time, positions) => session.add_pose(time, positions, Clock.monotonic())
    :flush => return session.flush()?.lines() else ""
  }

  protocol.ok_line
}

fn send_frame(edit connection: listener.Connection, edit session: Session) {
  proved require session.is_playing()

  connection.send(session.next_frame().line())
  if session.finish_gesture() is some(summary) { connection.send(summary.lines()) }
  connection.flush()
}

// For a connection that ends before its first line, and so has no replies to catch up on.
pub fn send_goodbye(socket: net.Conn, reason: EndReason) {
  if bye_for(reason) is some(bye) { _ = Net.write(socket, bye.line()) }
}

// Returns none if the connection is in no state to carry a `bye`.
fn bye_for(reason: EndReason) -> Bye? {
  match reason {
    :full => :full
    :draining => :shutting_down
    :idle => :idle
    :too_long => :line_too_long
    :stopped(_) | :closed | :aborted => none
  }
}
