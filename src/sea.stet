// The state that all connections share: every pod that has someone in it, and when each is due to
// move on. A change runs on a draft, so if it fails or panics, the state stays as it was.
import random
import shared_state { PriorityQueue, SharedState, Table, Tx, Visitor }
import tasks
import ./codes { Code }
import ./names { Identity }
import ./places { ConnectionId }
import ./pod { Pod }
import ./roster { Outbox }

const output_added = tasks.Notify.new()
pub const alarm_added = tasks.Notify.new()

pub shared port Shared = SharedState<Sea>

// A connection that has been let in.
pub type Player { pub readonly name: Text, pub readonly pod_key: Text, connection: ConnectionId }

pub type Sea {
  seed: Int,
  turn_time: Duration,
  nights_started: Int = 0,
  connections_admitted: Int = 0,
  pods: Table<Text, Pod> = Table(),  // by key
  // An alarm is never withdrawn. One that's out of date does nothing, since its pod isn't due.
  alarms: PriorityQueue<(MonotonicTime, Text)> = PriorityQueue(),
}

fn Sea.visit_tables(edit self, edit visitor: Visitor) {
  @pods.visit(edit visitor)
  @alarms.visit(edit visitor)
}

pub fn new(seed: Int, turn_time: Duration) -> SharedState<Sea> {
  shared_state.new(Sea { seed, turn_time }, Sea.visit_tables)
}

// What a player's task waits on, to hear that their pod has said something.
pub fn news_of(pod_key: Str) -> tasks.Notify { output_added.derive_from_text(pod_key) }

// Changes a pod if it's still there, and then wakes its players and sets its alarm.
pub fn Sea.change_pod<E>(edit self, edit tx: Tx, pod_key: Str, change: fn(edit Pod) fails E)
    fails E {
  edit changed = @pods.get_to_edit(pod_key) else return
  was_due = changed.due_at()
  change(edit changed)
  if changed.roster.is_empty() { return @pods.remove(pod_key) }

  tx.wake_all(news_of(pod_key))
  if changed.due_at() is some(due) and due != was_due {
    @alarms.push((due, pod_key))
    tx.wake_all(alarm_added)
  }
}

// Whether a newer connection has taken this one's place. The pod may even have gone since.
pub fn Sea.is_replaced(self, player: Player) -> Bool {
  @pods.get(player.pod_key)?.places.connection_of(player.name) != player.connection
}

// All that a connection does to its pod goes through here, so that only the newest one counts.
pub fn Sea.act(edit self, edit tx: Tx, player: Player, change: fn(edit Pod)) {
  claim if (old self).is_replaced(player) { identical(self, old self) }

  if not @is_replaced(player) { @change_pod(edit tx, player.pod_key, change) }
}

// Returns the name and pod that this player's place is held under, if one is.
pub fn Sea.find(self, asked: Identity) -> Identity? {
  held = (try @pods.get(asked.pod_key())).places
  Identity { name: try held.find(asked.name), pod_name: held.pod_name }
}

pub fn Sea.is_code_for(self, asked: Identity, guess: Code) -> Bool {
  @pods.get(asked.pod_key()) is some(here) and here.places.is_code_for(asked.name, guess)
}

// A place that's held takes its code. With a name that's free, `given` is ignored.
pub fn Sea.join(
  edit self,
  edit tx: Tx,
  asked: Identity,
  given: Code?,
  now: MonotonicTime,
) -> Player {
  pod_key = asked.pod_key()
  connection = ConnectionId(@connections_admitted)
  @connections_admitted += 1
  if @find(asked) is some(Identity { name, .. }) {
    @change_pod(edit tx, pod_key, here => here.come_back(name, given, connection))
    return Player { name, pod_key, connection }
  }

  if not @pods.has(pod_key) { @pods.put(pod_key, Pod.new(asked.pod_name, @turn_time)) }
  code = Code.draw()
  @change_pod(edit tx, pod_key, here => here.join(asked.name, code, connection, now))
  Player { name: asked.name, pod_key, connection }
}

// Each night draws from its own stream of the seed, so that no two are alike.
pub fn Sea.start(edit self, edit tx: Tx, player: Player, now: MonotonicTime) {
  if @is_replaced(player) { return }
  rng = random.stream(@seed, @nights_started)
  if not @pods.at(player.pod_key).is_playing() { @nights_started += 1 }
  @act(edit tx, player, started => started.start(player.name, rng, now))
}

// Returns how long until it's worth another try, or 0s if there's no need of one.
pub fn Sea.try_greet(edit self, edit tx: Tx, player: Player, now: MonotonicTime) -> Duration {
  var pause = 0s
  @act(edit tx, player, here => {
    if not here.try_greet(player.name, now) {
      pause = here.places.time_until_refill(player.name, now)
    }
  })

  pause
}

pub fn Sea.next_alarm(self) -> MonotonicTime? { (try @alarms.first()).0 }

// Removes the earliest alarm if it was due by this time, and returns its pod's key.
pub fn Sea.take_alarm(edit self, due_by: MonotonicTime) -> Text? {
  if (try @next_alarm()) > due_by { return none }
  (try @alarms.pop()).1
}

pub fn Sea.time_until_refill(self, player: Player, now: MonotonicTime) -> Duration {
  if @is_replaced(player) { return 0s }
  @pods.at(player.pod_key).places.time_until_refill(player.name, now)
}

pub fn Sea.has_output(self, player: Player) -> Bool {
  @is_replaced(player) or @pods.at(player.pod_key).roster.has_output(player.name)
}

pub fn Sea.take_outbox(edit self, player: Player) -> Outbox {
  if @is_replaced(player) { return Outbox { is_last: true } }
  @pods.at_to_edit(player.pod_key).take_outbox(player.name)
}
