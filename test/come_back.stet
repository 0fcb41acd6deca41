// Has a full pod come back to the built server on real sockets, each past a connection that has
// stopped reading, with more on its way than the system will buffer.
import net
import streams
import tasks
import ./harness { read_to }

const pod_size = 8
const reminder = "If you're cut off, come back as: "

// Nobody leaves, and nothing counts that an old connection sent after it stopped reading.
const forbidden: [Str] = ["swims off", "stale"]

fn come_back(port: net.Port, name: Str) -> net.Conn {
  first = net.connect("127.0.0.1", port)
  var first_lines = streams.LineReader.new_fail_fast(4096)
  first.add("{name}@reef\n".bytes)
  way_back = read_to(first, edit first_lines, reminder, forbidden)

  // That asks for 38 MB.
  first.add(("?\n".repeat(40_000) + "say stale\n").bytes)
  _ = tasks.sleep(1s)

  second = net.connect("127.0.0.1", port)
  var second_lines = streams.LineReader.new_fail_fast(4096)
  second.add("{way_back}\n".bytes)
  if read_to(second, edit second_lines, reminder, forbidden) != way_back {
    panic("{name}'s code changed")
  }

  _ = read_to(first, edit first_lines, "You've come back on another line. Goodbye.", forbidden)
  if first.next_line(edit first_lines) { panic("{name}'s old connection went on") }

  second.add("say back\n".bytes)
  _ = read_to(second, edit second_lines, "<{name}> back", forbidden)
  second
}

fn main() {
  port = harness.port()
  server = harness.start_server()

  // The new connections stay open until all are back, so that nobody swims off.
  _ = tasks.limit_waits(50s, () => tasks.map_index(pod_size, seat => come_back(port, "p{seat}")))
  harness.stop_cleanly(server)
}
