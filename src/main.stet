// gentler --listen HOST:PORT
//
// Turns streamed poses into joint positions that a robot can follow. README.md has the protocol.

import cli
import cores
import net
import tasks
import server/listener
import ./hangup { Hangup, HangupState, TermOrHangup }
import ./talk

data Options is cli.Cli {
  listen: net.Address,  // where clients connect
}

// The exit code is 2 for a bad option, and 1 for any other failure.
fn main() {
  Options { listen: address } = cli.read<Options>("gentler")
  with Hangup = HangupState {}, Signal = TermOrHangup {} {
    hangup.watch_during(() => serve(address))
  }
}

fn serve(address: net.Address) {
  cores.each(cores.count(), _ => {
    has_listened = listener.serve(
      address.host,
      address.port,
      talk.options,
      port => Console.line("listening on {address.line_with_port(port)}"),
      connection => talk.handle_connection(edit connection),
      talk.send_goodbye,
    )
    if not has_listened { tasks.quit(1) }
  })
}
