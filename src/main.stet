// The server for Your Plates Now.

import cli
import net
import tasks
import server/listener
import ./talk
import ./theater { Theater }

// Hosts Your Plates Now, for players with a line-by-line client such as nc.
data Options is cli.Cli {
  listen: net.Address,  // where players connect
}

fn main() {
  Options { listen: address } = cli.read<Options>("plates")
  with Theater = theater.new() {
    has_listened = listener.serve(
      address.host,
      address.port,
      talk.options,
      port => Console.line("listening on {address.line_with_port(port)}"),
      connection => talk.handle_connection(edit connection),
      talk.send_goodbye,
      background: theater.keep_time,
    )
    if not has_listened { tasks.quit(1) }
  }
}
