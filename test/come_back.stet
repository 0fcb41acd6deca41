// Has a full pod come back to the built server on real sockets, each past a connection that has
// stopped reading, with more on its way than the system will buffer.
import exec
import net
import settings
import streams
import tasks

const pod_size = 8
const reminder = "If you're cut off, come back as: "

// Reads on to a line that begins with `start`, and returns the rest of it.
fn read_to(client: net.Conn, edit lines: streams.LineReader, start: Str) -> Text {
  while client.next_line(edit lines) {
    line = lines.line().utf8_lossy()
    if line.contains("swims off") or line.contains("stale") { panic("someone was sent: {line}") }
    if line.strip_prefix(start) is some(rest) { return rest }
  }

  panic("the connection ended before: {start}")
}

fn come_back(port: net.Port, name: Str) -> net.Conn {
  first = net.connect("127.0.0.1", port)
  var first_lines = streams.LineReader.new_fail_fast(4096)
  first.add("{name}@reef\n".bytes)
  way_back = read_to(first, edit first_lines, reminder)

  // That asks for 38 MB.
  first.add(("?\n".repeat(40_000) + "say stale\n").bytes)
  _ = tasks.sleep(1s)

  second = net.connect("127.0.0.1", port)
  var second_lines = streams.LineReader.new_fail_fast(4096)
  second.add("{way_back}\n".bytes)
  if read_to(second, edit second_lines, reminder) != way_back { panic("{name}'s code changed") }

  _ = read_to(first, edit first_lines, "You've come back on another line. Goodbye.")
  if first.next_line(edit first_lines) { panic("{name}'s old connection went on") }

  second.add("say back\n".bytes)
  _ = read_to(second, edit second_lines, "<{name}> back")
  second
}

fn main() {
  program = Env.get("PROGRAM") else panic("PROGRAM isn't set")
  port = settings.port("PORT") else panic("PORT isn't set")
  command = exec.any_program(program, ["--listen", "127.0.0.1:{port}"])
  :started(server) = exec.start(command, exec.Start { output: :pipe, error: :inherit })
    else panic("the server didn't start")
  if Exec.stream(server, :output)?.next() is none { panic("the server didn't start") }

  // The new connections stay open until all are back, so that nobody swims off.
  _ = tasks.limit_waits(50s, () => tasks.map_index(pod_size, seat => come_back(port, "p{seat}")))
  if exec.stop(server, :term, 10s) is not :exited(0) { panic("the server didn't stop cleanly") }
}
