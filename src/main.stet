// Last Whale Asleep: a party game that players reach with any line-by-line TCP client.
import cli
import net
import tasks
import server/listener
import ./sea { Shared }
import ./talk

// Serves Last Whale Asleep, a party game for any line-by-line TCP client.
data Options is cli.Cli {
  listen: net.Address,  // where players connect, as HOST:PORT
}

// The exit code is 2 for a bad option, and 1 for any other failure.
fn main() {
  Options { listen: address } = cli.read<Options>("last-whale-asleep")
  with Shared = sea.new() {
    has_listened = listener.serve(
      address.host,
      address.port,
      talk.options,
      port => Console.line("listening on {address.line_with_port(port)}"),
      connection => talk.handle_connection(edit connection),
      talk.send_goodbye,
    )
    if not has_listened { tasks.quit(1) }
  }
}
