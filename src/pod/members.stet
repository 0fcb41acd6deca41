// Joining, coming back and leaving, and the reminders of a player's code.
part of pod

// Gives a newcomer a place, which `code` will bring them back to. `try_greet` announces them.
pub fn Pod.join(edit self, name: Str, code: Code, connection: ConnectionId, now: MonotonicTime) {
  claim never panics
  claim if fails {
    identical(self, old self)
  } else {
    @roster.names() == (old @roster).names() + [name]
  }

  claim if succeeds {
    @places.code_of(name) == code and @places.connection_of(name) == connection
  }

  @places.add(name, code, connection, now)
  proof has_room(@roster, @places, name)
  @roster.add(name)
  @roster.tell(name, "\n{command.help}\n")
}

// Gives a player their place back, on a new connection. `name` is spelled as it's held. Nobody is
// told until `try_greet`.
pub fn Pod.come_back(edit self, name: Str, code: Code?, connection: ConnectionId) {
  // The right code always works, and no other changes anything.
  claim succeeds == (code is not none and code == (old @places).code_of(name))
  claim if fails { identical(self, old self) }
  claim if succeeds {
    @places.connection_of(name) == connection and @roster.names().has(name)
  }

  claim never panics

  // It's good for that place alone, and brings no more chat.
  claim every player: Text {
    @places.allowance_of(player) == (old @places).allowance_of(player)
      and (player == name
        or (@places.connection_of(player) == (old @places).connection_of(player)
          and @roster.unsent(player) == (old @roster).unsent(player)))
  }

  @places.take_over(name, code, connection)
  if @roster.names().has(name) {
    // The outbox was for the old connection, which may have fallen too far behind.
    _ = @roster.take_outbox(name)
  } else {
    proof has_room(@roster, @places, name)
    @roster.add(name)
  }
}

// The roster has room for anyone who has a place.
proof fn has_room(present: Roster, held: Places, name: Text) {
  require held.has(name), not present.names().has(name)
  require every player in present.names() { held.has(player) }
  claim present.names().size < roster.max_players
  claim not computer.has_name(name)
  claim every player in present.names() { not names.are_same(player, name) }

  pigeonhole(present.names() + [name], player => player, held.holders())
}

// Announces an arrival and shows them how things stand, unless their allowance is spent.
pub fn Pod.try_greet(edit self, name: Str, now: MonotonicTime) -> Bool {
  claim never panics

  if not @places.try_arrive(name, now) { return false }
  @roster.tell_everyone(arrival(name, @roster.names()))
  remind(edit @roster, @places, name)
  @roster.tell(name, @welcome(name, now))
  true
}

fn arrival(name: Str, present: [Text]) -> Text {
  "{name} swims in. Here now: {present.join(", ")}."
}

fn Pod.welcome(self, name: Str, now: MonotonicTime) -> Text {
  play = @play else return start_hint
  role = if @has_whale(name) { "Your whale is yours again." } else { "You'll play in the next." }
  "A night is under way. {role}\n{play.view(name, now)}"
}

fn Pod.has_whale(self, name: Str) -> Bool {
  @play is some(play) and play.game.seat_of(name) is not none
}

pub fn Pod.leave(edit self, name: Str) {
  claim every player in (old @roster).names() { @roster.names().has(player) == (player != name) }

  @roster.remove(name)
  if not @has_whale(name) { @places.release(name) }
  @roster.tell_everyone("{name} swims off.")
}

pub fn Pod.help(edit self, name: Str) {
  @roster.tell(name, command.help)
  remind(edit @roster, @places, name)
}

// What's waiting for a player once they've been reminded of their code.
spec fn with_reminder(waiting: Unsent?, held: Places, name: Str) -> Unsent? {
  if held.reminder(name) is some(line) { roster.with_line(waiting, line) } else { waiting }
}

fn remind(edit present: Roster, held: Places, name: Str) {
  // Nobody else is sent the code.
  claim present.names() == (old present).names() and every player: Text {
    present.unsent(player)
      == if player == name {
        with_reminder((old present).unsent(player), held, name)
      } else {
        (old present).unsent(player)
      }
  }

  if held.reminder(name) is some(line) { present.tell(name, line) }
}

fn remind_everyone(edit present: Roster, held: Places) {
  claim present.names() == (old present).names()
  claim every player: Text {
    present.unsent(player) == with_reminder((old present).unsent(player), held, player)
  }

  players = present.names()
  for at, name in players {
    invariant every player: Text {
      present.unsent(player)
        == if players[..at].has(player) {
          with_reminder((old present).unsent(player), held, player)
        } else {
          (old present).unsent(player)
        }
    }

    remind(edit present, held, name)
  }
}
