// fleet-picker --listen HOST:PORT
//
// Picks test cars that cover every pair of options. README.md describes the protocol.

import cli
import cores
import net
import tasks
import server/listener
import ./talk
import ./updates { Updates }

// Holding and releasing its own update is all that a call does with what calls share.
claim never uses Updates except [updates.hold, updates.release]

data Options is cli.Cli {
  listen: net.Address,  // where callers connect
}

// The exit code is 2 for a bad option, and 1 for any other failure.
fn main() {
  Options { listen: address } = cli.read<Options>("fleet-picker")
  with Updates = updates.new() {
    cores.each(cores.count(), _ => {
      has_listened = listener.serve(
        address.host,
        address.port,
        talk.options,
        port => Console.line("listening on {address.line_with_port(port)}"),
        connection => talk.handle_connection(edit connection),
        talk.send_goodbye,
      )
      if not has_listened { tasks.quit(1) }
    })
  }
}
