// One group of friends, and the game that they're playing. Nothing here waits or touches a socket:
// the caller passes in the time, and calls `advance` when `due_at` comes.
part pod/betting, pod/chat, pod/choosing, pod/fairness
part pod/members, pod/offering, pod/play

import random
import ./ballot { Ballot }
import ./bets { Bet, Bets }
import ./codes { Code }
import ./command { Whom }
import ./computer
import ./game { Game }
import ./names
import ./nap { Blow, Breath, Side }
import ./night
import ./places { ConnectionId, JoinRefusal, Places }
import ./roster { Outbox, Roster, Unsent }
import ./story

const start_hint = "Type start when everyone's here. Computer whales fill the gaps."

// A nap is a pause, and then two phases for each turn.
const max_phases_per_nap = 1 + 2 * night.max_turns

pub type Pod {
  pub readonly roster: Roster = Roster.new(),
  pub readonly places: Places,
  turn_time: Duration,
  play: Play? = none,
}
  claim if @play is some(play) { play.can_go_on() }
  // Coming, going, looking and talking leave the game, the choices and the clock as they were.
  claim every method except [start, choose, offer, bet, advance] { identical(@play, old @play) }
  // A night is never dropped or dealt again before dawn, whoever comes or goes.
  claim every method {
    if old @play is some(before) {
      if @play is some(after) {
        after.game.follows(before.game)
      } else {
        before.game.night.is_over()
      }
    }
  }
  // Dawn is never far off, and nothing puts it back. `advance` always brings it nearer.
  claim @is_playing() == (@phases_left() > 0)
  claim @phases_left() <= night.nap_count * max_phases_per_nap
  claim every method {
    if (old self).is_playing() { @phases_left() <= (old self).phases_left() }
  }
  claim every method { @turn_time == old @turn_time }
  // Nobody else can hurry a player who has a choice to make, whether by choosing, coming or going.
  // So the clock tells them nothing of the others, and leaves them as long whoever types first.
  claim every method except [advance] {
    every seat, choice in (old self).slots() {
      if (old self).has_sleeping_player_at(seat) and @slots()[seat] == choice {
        @due_at() == (old self).due_at()
      }
    }
  }
  // A place is held for everyone who's here, and until dawn for everyone who has a whale.
  claim every name in @roster.names() { @places.has(name) }
  claim if @play is some(play) {
    every seat in play.game.seats { seat.computer is not none or @places.has(seat.name) }
  }
  // While a place is held, its code stays the same, and only that code moves it to another
  // connection.
  claim every method {
    every name: Text {
      if (old @places).has(name) and @places.has(name) {
        @places.code_of(name) == (old @places).code_of(name)
      }
    }
  }
  claim every method except [come_back] {
    every name: Text {
      if (old @places).has(name) and @places.has(name) {
        @places.connection_of(name) == (old @places).connection_of(name)
      }
    }
  }
  // Nobody is put out of the pod.
  claim every method except [leave] {
    every name in (old @roster).names() { @roster.names().has(name) }
  }
  // No whale passes to someone who has only given its name. `come_back` asks for the code.
  claim every method except [come_back] {
    if old @play is some(play) {
      every name in @roster.names() {
        (old @roster).names().has(name) or play.game.seat_of(name) is none
      }
    }
  }
  // Nothing but `offer` commits a player to a truce, and one begins to bind only as a turn ends.
  claim every method except [offer] {
    every seat: Int {
      every other: Int {
        if @commits_player(seat, other) { (old self).commits_player(seat, other) }
      }
    }
  }
  claim every method {
    every a: Int {
      every b: Int {
        if @binds(a, b) and not (old self).binds(a, b) {
          not (old self).slots().is_empty() and @slots().is_empty()
        }
      }
    }
  }
  // Nothing but `bet` places, changes or drops a bet within a nap, and each nap begins with none.
  claim every method except [bet] {
    every seat: Int {
      @latest_bet(seat)
        == if @nap_index() == (old self).nap_index() { (old self).latest_bet(seat) } else { none }
    }
  }
  // These are the `Event`s that fairness.stet proves to keep the choices secret. During a turn, any
  // other method has to do nothing, or end it.
  claim every method except [
    join,
    come_back,
    try_greet,
    leave,
    try_spend,
    say,
    whisper,
    tell,
    start,
    choose,
    offer,
    bet,
    look,
    help,
    take_outbox,
  ] {
    (old self).slots().is_empty() or @slots().is_empty() or identical(self, old self)
  }

// The most phases that there can be until dawn, counting this one.
spec fn Pod.phases_left(self) -> Int {
  play = @play else return 0
  tonight = play.game.night
  in_later_naps = (night.nap_count - 1 - tonight.nap_index) * max_phases_per_nap
  in_turns = 2 * (night.max_turns - tonight.turns_played)
  in_later_naps + match play.phase {
    :settling if tonight.is_nap_over() => 0
    :choosing(_) => in_turns
    :settling | :revealing => 1 + in_turns
  }
}

// This turn's choices, with a slot for each seat. It's empty between turns.
spec fn Pod.slots(self) -> [Blow?] {
  if @play is some(play) and play.phase is :choosing(choices) { choices.slots() } else { [] }
}

spec fn Pod.has_sleeping_player_at(self, seat: Int) -> Bool {
  @play is some(play)
    and 0 <= seat < play.game.seats.size
    and play.game.seats[seat].computer is none
    and play.game.night.whales[seat].depth > 0
}

spec fn Pod.commits_player(self, seat: Int, other: Int) -> Bool {
  @play is some(play) and play.game.commits_player(seat, other)
}

spec fn Pod.binds(self, a: Int, b: Int) -> Bool {
  @play is some(play) and play.game.truces.stance(a, b) is :bound
}

spec fn Pod.nap_index(self) -> Int? { (try @play).game.night.nap_index }

spec fn Pod.latest_bet(self, seat: Int) -> Bet? { (try @play).bets.latest_of(seat) }

// Whether nothing but its ballot's slots sets this pod's game apart from the other's.
spec fn Pod.is_same_but_for_choices(self, other: Pod) -> Bool {
  if @play is some(mine) and mine.phase is :choosing(_) {
    other.play is some(theirs)
      and theirs.phase is :choosing(_)
      and identical(mine.game, theirs.game)
      and identical(mine.bets, theirs.bets)
      and mine.phase_ends == theirs.phase_ends
  } else {
    identical(@play, other.play)
  }
}

pub fn Pod.new(name: Str, turn_time: Duration) -> Pod {
  Pod { places: Places.new(name), turn_time }
}

pub fn Pod.tell(edit self, name: Str, text: Str) { @roster.tell(name, text) }

pub fn Pod.take_outbox(edit self, name: Str) -> Outbox { @roster.take_outbox(name) }

pub fn Pod.is_playing(self) -> Bool { @play is not none }

pub fn Pod.start(edit self, name: Str, rng: random.Rng, now: MonotonicTime) {
  claim if old @play is not none { identical(@play, old @play) }

  claim if old @play is none and @turn_time >= 0s {
    @play is some(play) and play.phase_ends <= now + @turn_time
  }

  // Everyone who's here gets a whale.
  claim if old @play is none {
    @play is some(play)
      and every player in (old @roster).names() { play.game.seat_of(player) is not none }
  }

  if @is_playing() { return @roster.tell(name, "A night is already under way.") }
  dealt = Game.new(@roster.names(), rng)
  @roster.tell_everyone("\n{name} yawns, and the pod tips upright: {dealt.names().join(", ")}.")
  @roster.tell_everyone("It's a ring, so the two ends are neighbors.")
  remind_everyone(edit @roster, @places)
  @play = Play {
    bets: Bets.new(dealt.seats.size),
    game: dealt,
    phase: :settling,
    phase_ends: now + @turn_time * 3 / 10,
  }
}

// A turn ends early only if no player is asleep, or just one is and has chosen. If it ended once
// several had all chosen, only those who typed first could change their minds.
fn Play.can_end_early(self) -> Bool {
  proved require @can_go_on()
  claim result
    == (@phase is :choosing(choices) and every seat in 0..@game.seats.size {
      if @game.is_sleeping_player(seat) {
        choices.slots()[seat] is not none and every other in 0..@game.seats.size {
          other == seat or not @game.is_sleeping_player(other)
        }
      }
    })

  :choosing(choices) = @phase else return false
  var has_seen_player = false
  for seat in 0..@game.seats.size {
    if not @game.is_sleeping_player(seat) { continue }
    if has_seen_player or not choices.has_chosen(seat) { return false }
    has_seen_player = true
  }

  true
}

// When the game next moves on by itself, or none if there's no game.
pub fn Pod.due_at(self) -> MonotonicTime? {
  claim (result is not none) == @is_playing()
  claim if result is some(due) { @play is some(play) and due <= play.phase_ends }

  play = try @play
  if play.can_end_early() { MonotonicTime.distant_past() } else { play.phase_ends }
}

// Moves on to the next phase, if it's time.
pub fn Pod.advance(edit self, now: MonotonicTime) {
  // The metronome wouldn't try again, so a panic here would stall the pod for good.
  claim never panics
  claim terminates

  // No turn is cut short while a player might still choose.
  claim if old @play is some(before) and now < before.phase_ends {
    before.can_end_early() or identical(self, old self)
  }

  // Nobody can hold up a phase whose time has come, or a turn that can end early. A turn gets
  // its full time, and no pause is longer.
  claim if old @play is some(before) and (now >= before.phase_ends or before.can_end_early()) {
    @phases_left() < (old self).phases_left()
  }

  claim if @play is some(after) and not identical(self, old self) and @turn_time >= 0s {
    if after.phase is :choosing(_) {
      after.phase_ends == now + @turn_time
    } else {
      after.phase_ends <= now + @turn_time
    }
  }

  // What's played is the ballot as it stood, and that's the only way for a turn to end.
  claim if old @play is some(before) and before.phase is :choosing(choices) {
    identical(self, old self)
      or (@play is some(after)
        and after.phase is :revealing
        and after.game.night.whales == before.game.whales_after(choices.open()))
  }

  // Between turns, no whale moves, dreams or breathes until the next nap.
  claim if old @play is some(before) and before.phase is not :choosing(_) and @play is some(after) {
    identical(after.game.night, before.game.night)
      or after.game.night.nap_index > before.game.night.nap_index
  }

  // Each turn begins with no player's choice made.
  claim if (old self).slots().is_empty() and @play is some(after) {
    every seat, choice in @slots() {
      choice is none or after.game.seats[seat].computer is not none
    }
  }

  if not (@due_at() is some(due) and due <= now) { return }
  edit play = @play else panic("only a game falls due")
  match play.phase {
    :settling => {
      if play.game.night.is_nap_over() {
        play.game.begin_next_nap()
        play.bets = Bets.new(play.game.seats.size)
      }

      @roster.tell_everyone("\n=== Nap {play.game.night.nap_index + 1} of {night.nap_count} ===")
      play.begin_turn(edit @roster, now + @turn_time, now)
    }
    :choosing(choices) => {
      @roster.tell_everyone(play.game.end_turn(choices))
      play.enter(:revealing, now + @turn_time * 3 / 10)
    }
    :revealing if not play.game.night.is_nap_over() => {
      play.begin_turn(edit @roster, now + @turn_time, now)
    }
    :revealing => {
      callers = story.called_it(play.game.names(), play.bets.won(play.game.night.whales))
      @roster.tell_everyone("{play.game.draw()}\n{play.game.nap_ending()}{callers}")
      if not play.game.night.is_over() { return play.enter(:settling, now + @turn_time / 2) }
      @roster.tell_everyone("{play.game.dawn()}\nType start for another night.")
      @play = none
      @places.keep_only(@roster.names())
    }
  }
}

fn Play.enter(edit self, take phase: Phase, ends: MonotonicTime) {
  @phase = phase
  @phase_ends = ends
}

fn Play.begin_turn(edit self, edit present: Roster, ends: MonotonicTime, now: MonotonicTime) {
  proved require not @game.night.is_nap_over(), @bets.seat_count() == @game.seats.size
  claim @can_go_on() and @phase is :choosing(_) and @phase_ends == ends
  claim identical(@game.night, (old @game).night)

  choices = @game.begin_turn()
  @enter(:choosing(choices), ends)
  present.tell_everyone(@game.draw())
  for line in @game.plead_and_offer() { present.tell_everyone(line) }
  for name in present.names() { present.tell(name, @prompt(name, now)) }
}
