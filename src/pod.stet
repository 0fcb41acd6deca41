// One group of friends. Nothing here waits or touches a socket.
import ./roster { Roster }

pub type Pod { pub roster: Roster = Roster.new() }

pub fn Pod.join(edit self, name: Str) {
  @roster.add(name)
  @roster.tell_everyone("{name} swims in. Here now: {@roster.names().join(", ")}.")
}

pub fn Pod.leave(edit self, name: Str) {
  @roster.remove(name)
  @roster.tell_everyone("{name} swims off.")
}
