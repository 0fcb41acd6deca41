// Tries the built server on real sockets.
import exec
import net
import settings
import streams

const pod_count = 25

// Reads lines until one has `wanted` in it.
fn read_until(client: net.Conn, edit lines: streams.LineReader, wanted: Str) {
  while client.next_line(edit lines) {
    if lines.line().contains(wanted) { return }
  }

  panic("the connection ended before: {wanted}")
}

fn main() {
  program = Env.get("PROGRAM") else panic("PROGRAM isn't set")
  port = settings.port("PORT") else panic("PORT isn't set")
  command = exec.any_program(program, ["--listen", "127.0.0.1:{port}"])
  :started(server) = exec.start(command, exec.Start { output: :pipe, error: :inherit })
    else panic("the server didn't start")
  if Exec.stream(server, :output)?.next() is none { panic("the server didn't start") }

  for pod in 0..pod_count {
    client = net.connect("127.0.0.1", port)
    var lines = streams.LineReader.new_fail_fast(4096)
    client.add("ann@pod{pod}\n".bytes)
    read_until(client, edit lines, "ann swims in")
  }

  if exec.stop(server, :term, 10s) is not :exited(0) { panic("the server didn't stop cleanly") }
}
