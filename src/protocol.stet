// The lines that a client sends, and the reasons that one can be refused.
import ./joint { Position, Rate, Rating, TickMs }

const max_name_size = 64

pub type Command = tick(TickMs) | joint(Rating)

// The line isn't a command at all, so the client may be speaking some other protocol.
pub data UnknownCommand {}

// A command that's refused changes nothing, and the session goes on.
pub type Refusal =
  | bad_arguments
  | tick_not_set
  | tick_already_set
  | too_many_joints
  | duplicate_joint
  | limit_below_one_step

pub fn Refusal.line(self) -> Text { "error {@name}\n" }

pub fn parse(line: [u8]) -> Command {
  text = line.utf8() else fail UnknownCommand {}
  words = text.words().list()
  command = match words.first() else "" {
    "tick" => parse_tick(words[1..])
    "joint" => parse_joint(words[1..])
    else => fail UnknownCommand {}
  }

  command else fail Refusal.bad_arguments
}

fn parse_tick(arguments: [Str]) -> Command? {
  [ms] = arguments else return none
  :tick(try TickMs.of(try ms.to_int()))
}

fn parse_joint(arguments: [Str]) -> Command? {
  [name, low_word, high_word, speed, acceleration] = arguments else return none
  low = try parse_position(low_word)
  high = try parse_position(high_word)
  if not is_name(name) or low > high { return none }
  :joint(Rating {
    name,
    low,
    high,
    speed: try parse_rate(speed),
    acceleration: try parse_rate(acceleration),
  })
}

// A name may be in any script. It's sent back in replies, so it can't hold a space of any kind.
fn is_name(name: Str) -> Bool {
  name.size <= max_name_size
    and not name.char_list().any(char => char.is_space() or char.is_unsafe_to_print())
}

fn parse_position(word: Str) -> Position? { Position.of(try word.to_int()) }

fn parse_rate(word: Str) -> Rate? { Rate.of(try word.to_int()) }
