// Times the first turn of a night on the built server, while thousands of strangers play in pods of
// their own and some of them flood it.
import error
import exec
import net
import streams
import tasks
import ./harness { read_to }

const stranger_count = 6000
const flooder_count = 1000
const max_delay = 2s

// All that a player can keep the server busy with. The last isn't a command, and is too long.
const player_floods: List<Text> = [
  "look\n",
  "help\n",
  "start\n",
  "\n",
  "say hi\n",
  "tell s hi\n",
  "0\nl1\n",
  "tl\n",
  "bet Moby\n",
  "z".repeat(100),
]

// The same for someone who has no name yet. The last is as long as a line may be, and is slow to
// compare with a held name, since its marks are out of order.
const newcomer_floods: List<Text> = [
  "\n",
  "s@pod1 K7DM3XWA\n",
  "Moby@pod1\n",
  "ss{"\u{301}\u{323}".repeat(250)}K7DM3XWA@pod1 K7DM3XWA\n",
]

// The first phases of a night: how long each should take, and the line that follows it.
table Phase | time: Duration | next_line: Str {
  settling  | 3s             | "Nap 1, turn 1."
  choosing  | 10s            | "The bubbles rise"
  revealing | 3s             | "Nap 1, turn 2."
}

fn join(port: net.Port, typed: Str) -> net.Conn {
  client = net.connect("127.0.0.1", port)
  client.add(typed.bytes)
  var lines = streams.LineReader.new_fail_fast(4096)
  _ = read_to(client, edit lines, "Type start")
  client
}

// Starts a night, and checks that its first phases end on time. A line takes a varying time to
// arrive, so whether a phase ended early can only be told by counting from the start.
fn time_night(client: net.Conn) {
  var lines = streams.LineReader.new_fail_fast(4096)
  var began = Clock.monotonic()
  var earliest = began
  client.add("start\n".bytes)
  for phase in Phase.all {
    _ = tasks.limit_waits(
      phase.time + max_delay,
      () => read_to(client, edit lines, phase.next_line),
    ) catch _ {
      panic("{phase.name} hadn't ended after {Clock.monotonic() - began}")
    }

    began = Clock.monotonic()
    earliest += phase.time
    if began < earliest { panic("{phase.name} ended {earliest - began} early") }
  }
}

fn read_everything(client: net.Conn) {
  while client.next() is not none {}
  panic("a stranger was cut off")
}

// Sends this over and over, and reads the answers, until it's canceled.
fn flood(client: net.Conn, typed: Str) {
  burst = typed.repeat(1000)
  _ = tasks.all(
    () => read_everything(client),
    () => {
      while not tasks.is_canceled() { client.add(burst.bytes) }
    },
  )
}

fn join_own_pods(port: net.Port, count: Int, first_pod: Int, typed: Str) -> List<net.Conn> {
  tasks.map_index(count, max_tasks: 100, i => join(port, "s@pod{first_pod + i}\n{typed}"))
}

// Keeps these strangers reading, and sending what `floods` has for each, until it's canceled.
fn crowd(strangers: [net.Conn], floods: [Text]) {
  tasks.each_index(strangers.size, i => {
    if floods.get(i) is some(typed) {
      flood(strangers[i], typed)
    } else {
      read_everything(strangers[i])
    }
  }) catch e {
    if not tasks.is_canceled() { panic("a stranger was cut off: {e}") }
  }
}

fn time_reef_in_flood_of_looks(port: net.Port) {
  reef = ["ann", "bob"].map(name => join(port, "{name}@reef\n"))
  strangers = join_own_pods(port, stranger_count, 0, "start\n")
  floods = List<Text>.filled(flooder_count, "look\n")
  tasks.cancel_when(() => time_night(reef[0]), () => crowd(strangers, floods))
}

// The quiet pods all start at once, so each of them falls due along with all the others.
fn time_all_pods_in_mixed_flood(port: net.Port) {
  quiet_count = stranger_count - flooder_count
  quiet = join_own_pods(port, quiet_count, 0, "")
  var flooders = join_own_pods(port, flooder_count * 3 / 4, quiet_count, "start\n")
  var floods = List.filled_by(flooders.size, i => player_floods[i % player_floods.size])
  while flooders.size < flooder_count {
    floods.push(newcomer_floods[flooders.size % newcomer_floods.size])
    flooders.push(net.connect("127.0.0.1", port))
  }

  tasks.cancel_when(
    () => tasks.each_index(quiet_count, i => time_night(quiet[i])),
    () => crowd(flooders, floods),
  )
}

fn with_server(trial: fn(net.Port) fails error.Error) {
  server = harness.start_server(["--seed", "7"])
  trial(harness.port())
  _ = exec.stop(server, :kill, 10s)
}

fn main() {
  with_server(time_all_pods_in_mixed_flood)
  with_server(time_reef_in_flood_of_looks)
}
