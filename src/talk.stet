// Handles one connection. Once the door has let a player in, it passes lines to and from their pod.
import net
import shared_state
import tasks
import server/listener
import ./command { Command }
import ./door
import ./link
import ./pod { Pod }
import ./sea { Player, Shared }

const max_line_size = 1024

pub const options: listener.Options = listener.Options {
  idle_timeout: 5m,
  shutdown_timeout: 4s,
  files_per_connection: 0,
  memory_per_connection: 160 << 10,  // A full outbox, and another that's being sent.
  limits: tasks.Limits { cpu: :per_slice(10s), memory: 8 << 20 },
}

// However the connection ends, even in a panic, this is dropped, and the player leaves their pod,
// unless they've come back on another.
unique type Presence { player: Player } cleanup leave(player)

fn leave(player: Player) { change_pod(player, here => here.leave(player.name)) }

fn change_pod(player: Player, change: pure fn(edit Pod)) {
  shared_state.change(Shared, (state, tx) => state.act(edit tx, player, change))
}

pub fn handle_connection(edit connection: listener.Connection) {
  // Nothing else ends a silent player's connection, and only slow/dead_link.py would notice.
  claim before converse(_, _) { link.drop_when_dead called }

  presence = Presence { player: door.admit(edit connection, max_line_size) }
  player = presence.player
  connection.idle_timeout = forever  // A player may stay silent.
  link.drop_when_dead(connection.socket)
  wait_for_greeting(player)
  var failure: listener.EndReason? = none
  converse(edit connection, player) catch reason { failure = reason }

  // The place isn't given up until the allowance is full, or reconnecting would get around it.
  wait_until_full(player)
  if is_replaced(player) {
    return connection.send("You've come back on another line. Goodbye.\n")
  }

  if failure is some(reason) { fail reason }
}

fn is_replaced(player: Player) -> Bool {
  shared_state.read(Shared, state => state.is_replaced(player))
}

// Returns false if the wait was canceled. It ends early if a newer connection takes the place.
fn pause_for(player: Player, pause: Duration) -> Bool {
  _ = sea.news_of(player.pod_key).wait_until(pause, () => is_replaced(player))
  not tasks.is_canceled()
}

// A return takes the place at once, and only then waits for the allowance. Otherwise the old
// connection could go on spending it, and of several that were waiting, an older one could get in
// last.
fn wait_for_greeting(player: Player) {
  loop {
    now = Clock.monotonic()
    pause = shared_state.change(Shared, (state, tx) => state.try_greet(edit tx, player, now))
    if pause == 0s or not pause_for(player, pause) { return }
  }
}

// Waits until all that was spent has come back, unless the server is shutting down.
fn wait_until_full(player: Player) {
  while not listener.is_draining() {
    now = Clock.monotonic()
    pause = shared_state.read(Shared, state => state.time_until_refill(player, now))
    if pause == 0s or not pause_for(player, pause) { return }
  }
}

fn converse(edit connection: listener.Connection, player: Player) {
  var is_line_too_long = false
  loop {
    outbox = shared_state.change(Shared, (state, _) => state.take_outbox(player))
    connection.send(outbox.text)
    if outbox.is_last { break }

    typed = next_command(edit connection, player, edit is_line_too_long) else continue
    if typed is :quit and not is_replaced(player) {
      connection.send("Sleep well.\n")
      break
    }

    obey(player, typed)
  }

  connection.flush()
}

// Returns none if there's something to send to the player first. A stray paste shouldn't cost them
// the game, so a line that's too long is dropped a piece at a time, and news can go out meanwhile.
fn next_command(
  edit connection: listener.Connection,
  player: Player,
  edit is_line_too_long: Bool,
) -> Command? {
  connection.mark_idle()
  arrived = connection.read_line_or(
    max_line_size,
    sea.news_of(player.pod_key),
    () => shared_state.read(Shared, state => state.has_output(player)),
  ) catch :too_long {
    connection.skip(max_line_size)
    is_line_too_long = true
    return none
  }

  line = try arrived
  if not is_line_too_long { return command.parse(line.utf8_lossy()) }
  is_line_too_long = false
  answer(player, "That line was too long.")
  none
}

// Every answer goes through the player's outbox, which keeps it in order with the pod's news.
fn answer(player: Player, text: Str) { change_pod(player, here => here.tell(player.name, text)) }

fn obey(player: Player, typed: Command) {
  name = player.name
  now = Clock.monotonic()
  match typed {
    :blow(bubbles, side) => change_pod(player, here => here.choose(name, bubbles, side))
    :offer(whom) => change_pod(player, here => here.offer(name, whom))
    :bet(on) => change_pod(player, here => here.bet(name, on, now))
    :say(message) => change_pod(player, here => {
      if here.try_spend(name, message, now) { here.say(name, message) }
    })
    :tell(to, message) => change_pod(player, here => {
      if here.try_spend(name, message, now) { here.whisper(name, to, message) }
    })
    :start => shared_state.change(Shared, (state, tx) => state.start(edit tx, player, now))
    :look => change_pod(player, here => here.look(name, now))
    :help => change_pod(player, here => here.help(name))
    :unknown => answer(player, command.hint)
    :blank | :quit => {}
  }
}

// The listener calls this whenever a connection ends, unless handle_connection returned normally.
pub fn send_goodbye(socket: net.Conn, reason: listener.EndReason) {
  match reason {
    :full => _ = Net.write(socket, "The sea is full. Try again soon.\n")
    :draining => _ = Net.write(socket, "The server is shutting down. Sleep well.\n")
    :idle => _ = Net.write(socket, "You seem to be asleep already. Goodbye.\n")
    :too_long => _ = Net.write(socket, "That line is too long. Goodbye.\n")
    :stopped(_) | :closed | :aborted => {}
  }
}
