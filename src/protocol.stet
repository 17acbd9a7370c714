// The lines that a client sends, and those that it gets back.
import ./history { RadiusMs }
import ./joint { Position, Rate, Rating, TickMs }
import ./slowdown { Slowdown }
import ./smoothing { Smoothing, Steps, Tally }

const max_name_size = 64
pub const max_time_ms = 1_000_000_000

// A pose's time on the client's own clock.
pub type TimeMs = Int where 0 <= it <= max_time_ms

pub data TimedPose { time: TimeMs, positions: List<Position> }

pub type Command =
  | tick(TickMs)
  | joint(Rating)
  | limits(Rating)
  | smooth(Text, Smoothing)
  | pose(TimeMs, List<Position>)
  | flush

pub const ok_line = "ok\n"

// A command that's refused changes nothing, and the session goes on.
pub type Refusal =
  | bad_arguments
  | tick_not_set
  | tick_already_set
  | too_many_joints
  | duplicate_joint
  | limit_below_one_step
  | joints_are_fixed
  | no_joints
  | wrong_joint_count
  | out_of_range(joint: Text)
  | time_not_increasing
  | unknown_joint
  | gesture_in_progress

pub fn Refusal.line(self) -> Text {
  reason: Text = match self {
    :bad_arguments => "bad_arguments"
    :tick_not_set => "tick_not_set"
    :tick_already_set => "tick_already_set"
    :too_many_joints => "too_many_joints"
    :duplicate_joint => "duplicate_joint"
    :limit_below_one_step => "limit_below_one_step"
    :joints_are_fixed => "joints_are_fixed"
    :no_joints => "no_joints"
    :wrong_joint_count => "wrong_joint_count"
    :out_of_range(joint) => "out_of_range {joint}"
    :time_not_increasing => "time_not_increasing"
    :unknown_joint => "unknown_joint"
    :gesture_in_progress => "gesture_in_progress"
  }

  "error {reason}\n"
}

// What a client is told at each tick.
pub data Report { number: Int, lag_ms: Int, slowdown: Slowdown?, positions: List<Position> }

pub fn Report.line(self) -> Text {
  cause: Text = match @slowdown {
    none => "-"
    some(:speed(joint)) => "speed:{joint}"
    some(:acceleration(joint)) => "acceleration:{joint}"
    some(:turn(joint)) => "turn:{joint}"
    some(:look_ahead(joint)) => "look_ahead:{joint}"
    some(:waiting_for_poses) => "waiting"
    some(:stopping) => "stopping"
  }

  var line = "frame {@number} {@lag_ms} {cause}"
  for position in @positions { line.add(" {position}") }

  line + "\n"
}

pub data SmoothedJoint { name: Text, tally: Tally }

// The answer to a flush.
pub data Summary { frame_count: Int, lag_ms: Int, smoothed: List<SmoothedJoint> = [] }

pub fn Summary.lines(self) -> Text {
  var lines = ""
  for joint in @smoothed {
    lines.add("smoothed {joint.name} {joint.tally.most_steps} {joint.tally.capped_count}\n")
  }

  lines + "done {@frame_count} {@lag_ms}\n"
}

// Why the server is closing a connection.
pub type Bye =
  | unknown_command  // The client may be speaking some other protocol.
  | not_utf8         // The line is in some other encoding, such as Shift JIS.
  | line_too_long
  | idle
  | full
  | shutting_down

pub fn Bye.line(self) -> Text { "bye {@name}\n" }

pub fn parse(line: [u8]) -> Command {
  text = line.utf8() else fail Bye.not_utf8
  words = text.words().list()
  command = match words.first() else "" {
    "tick" => parse_tick(words[1..])
    "joint" => parse_joint(words[1..])
    "limits" => parse_limits(words[1..])
    "smooth" => parse_smooth(words[1..])
    "pose" => parse_pose(words[1..])
    "flush" => if words.size == 1 { Command.flush } else { none }
    else => fail Bye.unknown_command
  }

  command else fail Refusal.bad_arguments
}

fn parse_tick(arguments: [Str]) -> Command? {
  [ms] = arguments else return none
  :tick(try TickMs.of(try ms.to_int()))
}

fn parse_joint(arguments: [Str]) -> Command? {
  rating = try parse_rating(arguments)
  if not is_name(rating.name) { return none }
  :joint(rating)
}

fn parse_limits(arguments: [Str]) -> Command? { :limits(try parse_rating(arguments)) }

fn parse_rating(arguments: [Str]) -> Rating? {
  [name, low_word, high_word, speed, acceleration] = arguments else return none
  low = try parse_position(low_word)
  high = try parse_position(high_word)
  if low > high { return none }
  Rating {
    name,
    low,
    high,
    speed: try parse_rate(speed),
    acceleration: try parse_rate(acceleration),
  }
}

fn parse_smooth(arguments: [Str]) -> Command? {
  [name, ms, steps] = arguments else return none
  radius_ms = try RadiusMs.of(try ms.to_int())
  max_steps = try Steps.of(try steps.to_int())
  :smooth(name, Smoothing { radius_ms, max_steps })
}

fn parse_pose(arguments: [Str]) -> Command? {
  time = try TimeMs.of(try (try arguments.first()).to_int())
  var positions = List<Position>()
  for word in arguments[1..] { positions.push(try parse_position(word)) }

  :pose(time, positions)
}

// A name may be in any script. It's sent back in replies, so it can't hold a space of any kind.
fn is_name(name: Str) -> Bool {
  name.size <= max_name_size
    and not name.char_list().any(char => char.is_space() or char.is_unsafe_to_print())
}

fn parse_position(word: Str) -> Position? { Position.of(try word.to_int()) }

fn parse_rate(word: Str) -> Rate? { Rate.of(try word.to_int()) }
