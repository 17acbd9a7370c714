// How lines are read: their length, their encoding and their ends.
import server/scenarios { write_bytes }
import /src/main { with_server }
import ./clients { Client, play, send }
import ./samples { mark, shift_jis_line, unslowed, wrist_alone }

with scenarios

test "a line that isn't a command closes the connection" {
  with_server(() => {
    reply = write_bytes("a", "dance\ntick 10\n", 1s)
    expect reply.bytes() == "bye unknown_command\n"
    expect reply.is_closed()
    expect send("b", "tick {"0".repeat(3000)}1\n") == "bye line_too_long\n"
  })
}

test "a line may have 2,048 bytes and no more" {
  ending = each("\n", "\r\n")
  with_server(() => {
    expect send("a", "tick 1000\njoint neck 0 100 100 100\n") == "ok\nok\n"
    expect send("a", "pose 0 0".pad_end(2048) + ending) == "ok\n"
    expect play("a", "pose 1 0".pad_end(2049) + ending).last() == "bye line_too_long"
  })
}

test "closing the sending side drops a last line that has no newline" {
  with_server(() => {
    var client = Client.new("{wrist_alone}pose 0 0\npose 10 5\n")
    client.send("pose 20 9")
    Net.shutdown(client.socket)
    expect client.read_until("done ") == unslowed([0, 5])
  })
}

test "a byte order mark is skipped at the start of a connection, and not after that" {
  bytes_sent_alone = each(0..=3)
  with_server(() => {
    for byte in mark.bytes[..bytes_sent_alone] { expect send("a", [byte]) == "" }

    expect send("a", concat([mark.bytes[bytes_sent_alone..], "tick 10\r\n"])) == "ok\n"
    expect send("a", "{mark}joint a 0 10 1000 100000\n") == "bye unknown_command\n"
  })
}

test "a line in Shift JIS is said not to be UTF-8" {
  with_server(() => {
    expect send("a", "tick 10\n") == "ok\n"
    expect send("a", shift_jis_line) == "bye not_utf8\n"
  })
}

type Piece = whole_mark | start_of_mark | command | longest_command | kanji | shift_jis | utf16_mark
type Pieces = List<Piece> where it.size <= 4
type WriteSize = Int where 1 <= it <= 5

fn Piece.bytes(self) -> List<u8> {
  match self {
    :whole_mark => concat([mark])
    :start_of_mark => [0xef, 0xbb]
    :command => concat(["tick 10 "])
    :longest_command => concat(["tick 10".pad_end(2048)])
    :kanji => concat(["首"])
    :shift_jis => [0x8e, 0xf1]
    :utf16_mark => [0xff, 0xfe]
  }
}

test "a first line is read as any other is, less one mark, and only bad text is called not UTF-8" (
  pieces: Pieces,
  write_size: WriteSize,
) {
  line = pieces.flat_map(piece => piece.bytes())
  text = line.strip_prefix(mark) else line[..]
  with_server(() => {
    expect send("later", "flush\n") == "done 0 0\n"
    reply = send("later", concat([text, "\n"]))
    expect (reply == "bye not_utf8\n") == (text.utf8() is none and text.size <= 2048)

    start = line.first_items(6)
    early = start.chunks(write_size).map(bytes => send("first", bytes)).join("")
    expect early + send("first", concat([line[start.size..], "\n"])) == reply
  })
}
