// Times a pod's first turns on the built server, while thousands of strangers play in pods of their
// own and some of them flood it.
import exec
import net
import settings
import streams
import tasks

const stranger_count = 6000
const flooder_count = 1000
const max_delay = 2s

// The first phases of a night: how long each should take, and the line that follows it.
table Phase | time: Duration | next_line: Str {
  settling  | 3s             | "Nap 1, turn 1."
  choosing  | 10s            | "The bubbles rise"
  revealing | 3s             | "Nap 1, turn 2."
}

fn read_to(client: net.Conn, edit lines: streams.LineReader, start: Str) {
  while client.next_line(edit lines) {
    if lines.line().starts_with(start) { return }
  }

  panic("the connection ended before: {start}")
}

fn join(port: net.Port, typed: Str) -> net.Conn {
  client = net.connect("127.0.0.1", port)
  client.add(typed.bytes)
  var lines = streams.LineReader.new_fail_fast(4096)
  read_to(client, edit lines, "Type start")
  client
}

// Starts a night, and checks that its first phases end on time. A line takes a varying time to
// arrive, so whether a phase ended early can only be told by counting from the start.
fn time_night(client: net.Conn) {
  var lines = streams.LineReader.new_fail_fast(4096)
  var began = Clock.monotonic()
  var earliest = began
  client.add("start\n".bytes)
  for phase in Phase.all {
    tasks.limit_waits(
      phase.time + max_delay,
      () => read_to(client, edit lines, phase.next_line),
    ) catch _ {
      panic("{phase.name} hadn't ended after {Clock.monotonic() - began}")
    }

    began = Clock.monotonic()
    earliest += phase.time
    if began < earliest { panic("{phase.name} ended {earliest - began} early") }
  }
}

fn read_everything(client: net.Conn) {
  while client.next() is not none {}
  panic("a stranger was cut off")
}

// Sends this over and over, and reads the answers, until it's canceled.
fn flood(client: net.Conn, typed: Str) {
  burst = typed.repeat(1000)
  _ = tasks.all(
    () => read_everything(client),
    () => {
      while not tasks.is_canceled() { client.add(burst.bytes) }
    },
  )
}

fn main() {
  program = Env.get("PROGRAM") else panic("PROGRAM isn't set")
  port = settings.port("PORT") else panic("PORT isn't set")
  command = exec.any_program(program, ["--listen", "127.0.0.1:{port}", "--seed", "7"])
  :started(server) = exec.start(command, exec.Start { output: :pipe, error: :inherit })
    else panic("the server didn't start")
  if Exec.stream(server, :output)?.next() is none { panic("the server didn't start") }

  reef = ["ann", "bob"].map(name => join(port, "{name}@reef\n"))
  strangers = tasks.map_index(stranger_count, max_tasks: 100, i => join(port, "s@pod{i}\nstart\n"))
  tasks.cancel_when(
    () => time_night(reef[0]),
    () => {
      tasks.each_index(stranger_count, i => {
        if i < flooder_count {
          flood(strangers[i], "look\n")
        } else {
          read_everything(strangers[i])
        }
      }) catch e {
        if not tasks.is_canceled() { panic("a stranger was cut off: {e}") }
      }
    },
  )

  _ = exec.stop(server, :kill, 10s)
}
