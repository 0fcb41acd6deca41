// Plays whole nights against the built server on real sockets, with many full pods at once.
import net
import streams
import tasks
import ./harness

const pod_count = 25
const pod_size = 8
const traitors = "Most treacherous: "

// What a player read: each nap's line about who called it, and the lines from dawn on.
data Ending { calls: Text, dawn: Text }

fn name_at(seat: Int) -> Text { "p{seat}".pad_end(16, 'z') }

// Plays one night under the longest name allowed. In every other pod, the players offer truces over
// and over, and then blow just the same. A player who has woken bets on everyone in turn.
fn play(port: net.Port, player: Int) -> Ending {
  seat = player % pod_size
  client = net.connect("127.0.0.1", port)
  client.add("{name_at(seat)}@pod{player / pod_size}\n".bytes)
  var lines = streams.LineReader.new_fail_fast(4096)
  var calls = ""
  var dawn = ""
  var has_seen_betrayal = false
  while client.next_line(edit lines) {
    line = lines.line().utf8_lossy()
    if seat == 0 and line.contains("Here now") and line.count(",") == pod_size - 1 {
      client.add("say {"z".repeat(1020)}\nstart\n".bytes)
    }

    // The last seat stays silent, so that some whale always drifts.
    if line.starts_with("Your bubbles") and seat < pod_size - 1 {
      if (player / pod_size) % 2 == 1 { client.add("tl\ntr\n".repeat(20).bytes) }
      client.add((if seat % 2 == 0 { "l1\n" } else { "r1\n" }).bytes)
    }

    if line.starts_with("Type bet NAME") {
      for pick in 0..3 * pod_size { client.add("bet {name_at(pick % pod_size)}\n".bytes) }
    }

    if line.starts_with("Called it: ") { calls.add("{line}\n") }
    if line.starts_with("BETRAYAL!") { has_seen_betrayal = true }
    if line.contains("another night") {
      if dawn.contains(traitors) != has_seen_betrayal { panic("the traitors are wrong: {dawn}") }
      return Ending { calls, dawn }
    }

    if line == "=== Dawn ===" or not dawn.is_empty() { dawn.add("{line}\n") }
  }

  panic("player {player} was cut off before dawn")
}

fn main() {
  port = harness.port()
  server = harness.start_server(["--turn", "100ms"])

  player_count = pod_count * pod_size
  endings = tasks.limit_waits(60s, () => {
    tasks.map_index(player_count, max_tasks: player_count, player => play(port, player))
  })

  for pod in endings.chunks(pod_size) {
    if pod.any(each => each.calls != pod[0].calls) { panic("a pod's players saw different calls") }
  }

  if endings.all(ending => ending.calls.is_empty()) { panic("nobody called it") }
  dawns = endings.map(ending => ending.dawn)
  for scores in dawns.chunks(pod_size) {
    line_count = pod_size + 2 + scores[0].count(traitors)
    if scores[0].lines().size != line_count { panic("the scores are incomplete: {scores[0]}") }
    if scores.any(each => each != scores[0]) { panic("a pod's players saw different scores") }
  }

  if not dawns.any(dawn => dawn.contains(traitors)) { panic("nobody betrayed anyone") }
  harness.stop_cleanly(server)
}
