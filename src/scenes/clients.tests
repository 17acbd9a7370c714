// The two ways in which a scene talks to the server: by a named connection, or by a `Client`.
import net
import tasks
import server/scenarios { write_bytes, write_bytes_until }

// Sends text on the named connection, which stays open, and returns what arrives within a second.
pub fn send(connection: Str, text: [u8]) -> Text {
  write_bytes(connection, text, 1s).bytes().utf8_lossy()
}

// Sends text, and returns the lines that arrive until `done`, the connection's end or the limit.
pub fn play(connection: Str, text: [u8], limit: Duration = 10m) -> List<Text> {
  reply = write_bytes_until(connection, text, limit, so_far => so_far.bytes().contains("done "))
  reply.bytes().utf8_lossy().lines().map(line => "{line}")
}

// A client on a plain socket, which only reads when it's told to. `send` and `play` linger for
// 100 ms after a reply, so this is for finer timing, and for choosing just how far to fall behind.
pub data Client { socket: net.Conn, received: List<u8> = [] }

// Connects and sends these commands, which all have to be accepted.
pub fn Client.new(commands: Str = "") -> Client {
  var client = Client { socket: net.connect("127.0.0.1", 8090) }
  client.send(commands)
  for _ in commands.lines() { expect client.read_line() == "ok" }

  client
}

pub fn Client.send(self, bytes: [u8]) { expect Net.write(@socket, bytes) is :sent }

// For a client that hasn't read its `bye` yet, and so takes no notice of a failure.
pub fn Client.send_blindly(self, bytes: [u8]) { _ = Net.write(@socket, bytes) }

// Takes the first line out of `received`, once it has come.
fn Client.read_line(edit self) -> Text {
  loop {
    if @received.find('\n') is some(end) {
      line = @received[..end].utf8_lossy()
      @received.remove_range(0, end + 1)
      return line
    }

    expect tasks.limit_waits(30s, () => Net.read(@socket, edit @received, 4096)) is :ok(_)
  }
}

// Returns the lines up to and including the first that begins with this prefix, less any `ok`.
pub fn Client.read_until(edit self, prefix: Str) -> List<Text> {
  var lines = List<Text>()
  while not (lines.last()?.starts_with(prefix) else false) { lines.push(@read_line()) }

  without_oks(lines)
}

// Adds all that arrives to `received`, and returns sooner if the connection ends.
pub fn Client.read_for(edit self, time: Duration) {
  tasks.limit_waits(time, () => {
    while Net.read(@socket, edit @received, 65_536) is :ok(_) {}
  })
}

pub fn without_oks(lines: [Text]) -> List<Text> { lines.filter(line => line != "ok") }

pub fn frames_in(lines: [Text]) -> List<Text> { lines.filter(line => line.starts_with("frame ")) }
