// The places that one pod is holding, each under its player's name as they first spelled it. A
// place is held while its player is on the roster, and until dawn if they left a whale.
import ./allowance { Allowance }
import ./codes { Code }
import ./computer
import ./names
import ./roster

// Tells one connection from every other.
pub type ConnectionId = distinct Int

// Why someone isn't given a place.
pub type JoinRefusal =
  | name_taken    // by a computer whale
  | name_held     // for another player, and it didn't come with their code
  | name_is_code  // or has a code in it
  | pod_full

// `connection` is the newest to have taken the place. Changes of bet have an allowance of
// their own, so that neither they nor chat can use up the other.
data Place { code: Code, connection: ConnectionId, allowance: Allowance, bet_changes: Allowance }

pub type Places { pub readonly pod_name: Text, held: Map<Text, Place> = Map() }
  claim @held.size <= roster.max_players
  claim every name, _ in @held { not computer.has_name(name) }
  claim every name, _ in @held {
    every other, _ in @held { name == other or not names.are_same(name, other) }
  }

pub spec fn Places.has(self, name: Str) -> Bool { @held.has(name) }

pub spec fn Places.holders(self) -> [Text] { @held.keys() }

pub spec fn Places.code_of(self, name: Str) -> Code? { @held.get(name)?.code }

pub spec fn Places.allowance_of(self, name: Str) -> Allowance? { @held.get(name)?.allowance }

pub fn Places.new(pod_name: Str) -> Places { Places { pod_name } }

// Returns the name that a place is held under, however it's spelled here.
pub fn Places.find(self, typed: Str) -> Text? {
  claim if result is some(name) { @has(name) and names.are_same(name, typed) }
  claim every name: Text {
    if @has(name) and names.are_same(name, typed) { result == name }
  }

  @held.keys().first_where(name => names.are_same(name, typed))
}

// Whether this is the code of the place that's held under that name, however it's spelled.
pub fn Places.is_code_for(self, typed: Str, guess: Code) -> Bool {
  @find(typed) is some(name) and @held[name].code.matches(guess)
}

fn Places.has_code(self, typed: Code) -> Bool { @held.any((_, place) => place.code.matches(typed)) }

fn Places.is_full(self) -> Bool { @held.size >= roster.max_players }

// Everyone is told a newcomer's name, so it can't have anyone's code in it. A full pod looks only
// at the whole name, or a long one would be many guesses at once, for free. It does look at that,
// or it would advise someone who typed just their code to be announced under it in another pod.
fn Places.spots_code_in(self, name: Str) -> Bool {
  if @is_full() { return codes.parse(name) is some(typed) and @has_code(typed) }
  codes.all_in(name).any(typed => @has_code(typed))
}

pub fn Places.add(edit self, name: Str, code: Code, connection: ConnectionId, now: MonotonicTime) {
  if computer.has_name(name) { fail JoinRefusal.name_taken }
  if @find(name) is not none { fail JoinRefusal.name_held }
  if @spots_code_in(name) { fail JoinRefusal.name_is_code }
  if @is_full() { fail JoinRefusal.pod_full }
  @held[name] = Place {
    code,
    connection,
    allowance: Allowance.full(now),
    bet_changes: Allowance.full(now),
  }
}

// Moves a place to another connection, for whoever has its code.
pub fn Places.take_over(edit self, name: Str, guess: Code?, connection: ConnectionId) {
  edit place = @held.get(name) else fail JoinRefusal.name_held
  if not (guess is some(given) and place.code.matches(given)) { fail JoinRefusal.name_held }
  place.connection = connection
}

pub fn Places.connection_of(self, name: Str) -> ConnectionId? { @held.get(name)?.connection }

// Everyone hears of an arrival, so it counts as a message.
pub fn Places.try_arrive(edit self, name: Str, now: MonotonicTime) -> Bool {
  edit place = @held.get(name) else return false
  place.allowance.try_spend_one(now)
}

pub fn Places.try_spend(edit self, name: Str, message: Str, now: MonotonicTime) -> Bool {
  edit place = @held.get(name) else return false
  place.allowance.try_spend(message, now)
}

pub fn Places.try_change_bet(edit self, name: Str, now: MonotonicTime) -> Bool {
  edit place = @held.get(name) else return false
  place.bet_changes.try_spend_one(now)
}

pub fn Places.time_until_refill(self, name: Str, now: MonotonicTime) -> Duration {
  @held[name].allowance.time_until_refill(now)
}

pub fn Places.release(edit self, name: Str) { @held.retain((holder, _) => holder != name) }

pub fn Places.keep_only(edit self, present: [Text]) { @held.retain((name, _) => present.has(name)) }

// For this player's eyes only.
pub fn Places.reminder(self, name: Str) -> Text? {
  place = try @held.get(name)
  "If you're cut off, come back as: {name}@{@pod_name} {place.code.expose()}"
}

// A player's reminder tells nothing of anyone else's code.
pub proof fn reminder_is_ones_own(a: Places, b: Places, name: Str) {
  require a.pod_name == b.pod_name, a.code_of(name) == b.code_of(name)
  claim a.reminder(name) == b.reminder(name)
}
