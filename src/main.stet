// Serves Anywhere Will Do, a word race for hitchhikers, to plain line-by-line clients.

import cli
import net
import tasks
import server/listener
import ./hub { Shared }
import ./session

data Options is cli.Cli {
  listen: net.Address,  // where players connect
  seed: u64?,           // makes the maps and cars repeat from one run to the next
}

// The exit code is 2 for a bad option, and 1 for any other failure.
fn main() {
  Options { listen: address, seed } = cli.read<Options>("anywhere-will-do")
  with Shared = hub.new(seed else Random.bytes(8).load_le64(0)) {
    has_listened = listener.serve(
      address.host,
      address.port,
      session.options,
      port => Console.line("listening on {address.line_with_port(port)}"),
      connection => session.handle_connection(edit connection),
      session.send_goodbye,
      background: hub.keep_time,
    )
    if not has_listened { tasks.quit(1) }
  }
}
