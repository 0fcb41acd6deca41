// Proofs that compare two runs of a pod. The server never calls this code.
part of pod

// All that can be done to a pod but `advance`, which during a turn either does nothing or reveals
// the choices. Add a case for each new method, and only then list it in Pod's claim about them.
pub type Event =
  | join(name: Text, code: Code, connection: ConnectionId)
  | come_back(name: Text, code: Code?, connection: ConnectionId)
  | try_greet(name: Text)
  | leave(name: Text)
  | try_spend(name: Text, message: Text)
  | say(name: Text, message: Text)
  | whisper(name: Text, to: Text, message: Text)
  | tell(name: Text, text: Text)
  | start(name: Text, rng: random.Rng)
  | choose(name: Text, bubbles: u64, side: Side)
  | offer(name: Text, whom: Whom)
  | bet(name: Text, on: Text)
  | look(name: Text)
  | help(name: Text)
  | take_outbox(name: Text)

// Whether two pods differ only in this turn's choices, and in what's been said to other players.
spec fn look_the_same(a: Pod, b: Pod, viewer: Str) -> Bool {
  a.is_same_but_for_choices(b)
    and a.turn_time == b.turn_time
    and identical(a.places, b.places)
    and a.roster.names() == b.roster.names()
    and a.roster.unsent(viewer) == b.roster.unsent(viewer)
}

// A pod in which someone else has made a choice looks the same as one in which they haven't.
pub fn choosing_shows_nothing(
  pod: Pod,
  viewer: Str,
  name: Str,
  bubbles: u64,
  side: Side,
) -> ProofOnly<Bool> {
  require name != viewer
  claim result

  var chosen = pod
  chosen.choose(name, bubbles, side)
  proof_only(look_the_same(chosen, pod, viewer))
}

// Pods that look the same go on looking the same, whatever anyone does, even a newcomer. So until
// the turn ends, nothing that the viewer is sent depends on another's choice.
pub fn choices_stay_hidden(
  edit a: Pod,
  edit b: Pod,
  viewer: Str,
  event: Event,
  now: MonotonicTime,
) -> Bool fails nothing {
  proved require look_the_same(a, b, viewer)
  claim result and look_the_same(a, b, viewer)

  match event {
    :join(name, code, connection) =>
      return join_both(edit a, edit b, viewer, name, code, connection, now)
    :come_back(name, code, connection) =>
      return come_back_to_both(edit a, edit b, viewer, name, code, connection)
    :try_greet(name) => return a.try_greet(name, now) == b.try_greet(name, now)
    :leave(name) => {
      a.leave(name)
      b.leave(name)
    }
    :try_spend(name, message) =>
      return a.try_spend(name, message, now) == b.try_spend(name, message, now)
    :say(name, message) => {
      a.say(name, message)
      b.say(name, message)
    }
    :whisper(name, to, message) => {
      a.whisper(name, to, message)
      b.whisper(name, to, message)
    }
    :tell(name, text) => {
      a.tell(name, text)
      b.tell(name, text)
    }
    :start(name, rng) => {
      a.start(name, rng, now)
      b.start(name, rng, now)
    }
    :choose(name, bubbles, side) => {
      a.choose(name, bubbles, side)
      b.choose(name, bubbles, side)
    }
    :offer(name, whom) => {
      a.offer(name, whom)
      b.offer(name, whom)
    }
    :bet(name, on) => {
      a.bet(name, on, now)
      b.bet(name, on, now)
    }
    :look(name) => {
      a.look(name, now)
      b.look(name, now)
    }
    :help(name) => {
      a.help(name)
      b.help(name)
    }
    :take_outbox(name) => return a.take_outbox(name) == b.take_outbox(name) or name != viewer
  }

  true
}

// Returns whether both let the player in, or both refused for the same reason.
fn join_both(
  edit a: Pod,
  edit b: Pod,
  viewer: Str,
  name: Str,
  code: Code,
  connection: ConnectionId,
  now: MonotonicTime,
) -> Bool {
  proved require look_the_same(a, b, viewer)
  claim result and look_the_same(a, b, viewer)

  proof maps_go_by_entries()
  var by_a: JoinRefusal? = none, by_b: JoinRefusal? = none
  a.join(name, code, connection, now) catch refusal { by_a = refusal }
  b.join(name, code, connection, now) catch refusal { by_b = refusal }
  prove a.roster.names() == b.roster.names()
  prove if viewer != name { a.roster.unsent(viewer) == b.roster.unsent(viewer) }
  by_a == by_b
}

fn come_back_to_both(
  edit a: Pod,
  edit b: Pod,
  viewer: Str,
  name: Str,
  code: Code?,
  connection: ConnectionId,
) -> Bool {
  proved require look_the_same(a, b, viewer)
  claim result and look_the_same(a, b, viewer)

  var by_a: JoinRefusal? = none, by_b: JoinRefusal? = none
  a.come_back(name, code, connection) catch refusal { by_a = refusal }
  b.come_back(name, code, connection) catch refusal { by_b = refusal }
  by_a == by_b
}

pub data Choice { name: Text, bubbles: u64, side: Side }

// Typing first gives no advantage: in either order, two players' choices leave the same game, and
// everyone is told the same.
pub fn order_is_ignored(pod: Pod, viewer: Str, one: Choice, other: Choice) -> ProofOnly<Bool> {
  require pod.roster.names().has(one.name),
    pod.roster.names().has(other.name),
    one.name != other.name
  claim result

  // The two can't share a seat, so neither choice replaces the other.
  prove not names.are_same(one.name, other.name)
  prove if pod.play is some(play) and play.game.seat_of(one.name) is some(seat) {
    play.game.seat_of(other.name) != seat
  }

  var a = pod, b = pod
  a.choose(one.name, one.bubbles, one.side)
  a.choose(other.name, other.bubbles, other.side)
  b.choose(other.name, other.bubbles, other.side)
  b.choose(one.name, one.bubbles, one.side)

  proof_only(identical(a.play, b.play) and look_the_same(a, b, viewer))
}
