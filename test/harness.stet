// What the scripts share. This file has no main, so it isn't run as one.
import exec
import net
import settings
import streams

pub fn port() -> net.Port { settings.port("PORT") else panic("PORT isn't set") }

// Starts the built server with these options, and returns once it's listening.
pub fn start_server(options: [Text] = []) -> exec.Child {
  program = Env.get("PROGRAM") else panic("PROGRAM isn't set")
  command = exec.any_program(program, ["--listen", "127.0.0.1:{port()}"] + options)
  :started(server) = exec.start(command, exec.Start { output: :pipe, error: :inherit })
    else panic("the server didn't start")
  if Exec.stream(server, :output)?.next() is none { panic("the server didn't start") }
  server
}

pub fn stop_cleanly(server: exec.Child) {
  if exec.stop(server, :term, 10s) is not :exited(0) { panic("the server didn't stop cleanly") }
}

// Reads on to a line that begins with `start`, and returns the rest of it. No line on the way may
// have any of `forbidden` in it.
pub fn read_to(
  client: net.Conn,
  edit lines: streams.LineReader,
  start: Str,
  forbidden: [Str] = [],
) -> Text {
  while client.next_line(edit lines) {
    line = lines.line()
    if forbidden.any(words => line.contains(words)) {
      panic("someone was sent: {line.utf8_lossy()}")
    }

    if line.strip_prefix(start) is some(rest) { return rest.utf8_lossy() }
  }

  panic("the connection ended before: {start}")
}
