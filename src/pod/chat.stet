// What players say to each other.
part of pod

// Takes a message out of its speaker's allowance, or tells them that there isn't enough.
pub fn Pod.try_spend(edit self, name: Str, message: Str, now: MonotonicTime) -> Bool {
  if @places.try_spend(name, message, now) { return true }
  @roster.tell(name, "Shh, whales are sleeping. Nobody heard that.")
  false
}

pub fn Pod.say(edit self, name: Str, message: Str) {
  @roster.tell_everyone(story.speech(name, message))
}

pub fn Pod.whisper(edit self, name: Str, to: Str, message: Str) {
  // Nobody overhears.
  claim every player: Text {
    player == name
      or names.are_same(player, to)
      or @roster.unsent(player) == (old @roster).unsent(player)
  }

  listener = @roster.find(to) else {
    excuse = if computer.has_name(to) { "only snores" } else { "isn't here" }
    return @roster.tell(name, "{to} {excuse}.")
  }

  line = story.speech("{name} whispers to {listener}", message)
  @roster.tell(listener, line)
  if listener != name { @roster.tell(name, line) }
}
