// Last Whale Asleep: a party game that players reach with any line-by-line TCP client.
import cli
import net
import tasks
import server/listener
import ./ballot
import ./codes
import ./game
import ./metronome
import ./places
import ./pod
import ./sea { Shared }
import ./talk

// Nothing reads the secret choices but the end of a turn, and only the metronome brings that about.
claim never uses ballot.Ballot.open except [game.Game.end_turn]
claim never uses game.Game.end_turn except [pod.Pod.advance]
claim never uses pod.Pod.advance except [metronome.run]

// Whether a seat has chosen yet is secret too, and matters only to the clock.
claim never uses ballot.Ballot.has_chosen except [pod.Pod.due_at]

// A code is only ever put into words as its own player's reminder.
claim never uses codes.Code.expose except [places.Places.reminder]
claim never uses places.Places.reminder except [pod.remind]

// Once it's in, a connection changes its pod only through `act`, which ignores all but the newest.
claim never uses sea.Sea.change_pod except [sea.Sea.act, sea.Sea.join, metronome.run]

type TurnTime = Duration where it >= 1ms

// Serves Last Whale Asleep, a party game for any line-by-line TCP client.
data Options is cli.Cli {
  listen: net.Address,   // where players connect, as HOST:PORT
  seed: Int?,            // sets the starting depths, and is random if left out
  turn: TurnTime = 10s,  // how long players have to choose
}

// The exit code is 2 for a bad option, and 1 for any other failure.
fn main() {
  Options { listen: address, seed: given_seed, turn } = cli.read<Options>("last-whale-asleep")
  seed = given_seed else Random.below(1 << 62)
  Log.line("the seed is {seed}")
  with Shared = sea.new(seed, turn) {
    has_listened = listener.serve(
      address.host,
      address.port,
      talk.options,
      port => Console.line("listening on {address.line_with_port(port)}"),
      connection => talk.handle_connection(edit connection),
      talk.send_goodbye,
      background: metronome.run,
    )
    if not has_listened { tasks.quit(1) }
  }
}
