// One group of friends, and the game that they're playing. Nothing here waits or touches a socket:
// the caller passes in the time, and calls `advance` when `due_at` comes. This file has a pod's
// state and the rules that all of its methods keep, and each of its jobs has a part.
part pod/betting, pod/chat, pod/choosing, pod/clock
part pod/fairness, pod/members, pod/offering, pod/play

import random
import ./ballot { Ballot }
import ./bets { Bet, Bets }
import ./codes { Code }
import ./command { Whom }
import ./computer
import ./game { Game }
import ./names
import ./nap { Blow, Breath, Side }
import ./night
import ./places { ConnectionId, JoinRefusal, Places }
import ./roster { Outbox, Roster, Unsent }
import ./story

const start_hint = "Type start when everyone's here. Computer whales fill the gaps."

// A nap is a pause, and then two phases for each turn.
const max_phases_per_nap = 1 + 2 * night.max_turns

pub type Pod {
  pub readonly roster: Roster = Roster.new(),
  pub readonly places: Places,
  turn_time: Duration,
  play: Play? = none,
}
  claim if @play is some(play) { play.can_go_on() }
  // Coming, going, looking and talking leave the game, the choices and the clock as they were.
  claim every method except [start, choose, offer, bet, advance] { identical(@play, old @play) }
  // A night is never dropped or dealt again before dawn, whoever comes or goes.
  claim every method {
    if old @play is some(before) {
      if @play is some(after) {
        after.game.follows(before.game)
      } else {
        before.game.night.is_over()
      }
    }
  }
  // Dawn is never far off, and nothing puts it back. `advance` always brings it nearer.
  claim @is_playing() == (@phases_left() > 0)
  claim @phases_left() <= night.nap_count * max_phases_per_nap
  claim every method {
    if (old self).is_playing() { @phases_left() <= (old self).phases_left() }
  }
  claim every method { @turn_time == old @turn_time }
  // Nobody else can hurry a player who has a choice to make, whether by choosing, coming or going.
  // So the clock tells them nothing of the others, and leaves them as long whoever types first.
  claim every method except [advance] {
    every seat, choice in (old self).slots() {
      if (old self).has_sleeping_player_at(seat) and @slots()[seat] == choice {
        @due_at() == (old self).due_at()
      }
    }
  }
  // A place is held for everyone who's here, and until dawn for everyone who has a whale.
  claim every name in @roster.names() { @places.has(name) }
  claim if @play is some(play) {
    every seat in play.game.seats { seat.computer is not none or @places.has(seat.name) }
  }
  // While a place is held, its code stays the same, and only that code moves it to another
  // connection.
  claim every method {
    every name: Text {
      if (old @places).has(name) and @places.has(name) {
        @places.code_of(name) == (old @places).code_of(name)
      }
    }
  }
  claim every method except [come_back] {
    every name: Text {
      if (old @places).has(name) and @places.has(name) {
        @places.connection_of(name) == (old @places).connection_of(name)
      }
    }
  }
  // Nobody is put out of the pod.
  claim every method except [leave] {
    every name in (old @roster).names() { @roster.names().has(name) }
  }
  // No whale passes to someone who has only given its name. `come_back` asks for the code.
  claim every method except [come_back] {
    if old @play is some(play) {
      every name in @roster.names() {
        (old @roster).names().has(name) or play.game.seat_of(name) is none
      }
    }
  }
  // Nothing but `offer` commits a player to a truce, and one begins to bind only as a turn ends.
  claim every method except [offer] {
    every seat: Int {
      every other: Int {
        if @commits_player(seat, other) { (old self).commits_player(seat, other) }
      }
    }
  }
  claim every method {
    every a: Int {
      every b: Int {
        if @binds(a, b) and not (old self).binds(a, b) {
          not (old self).slots().is_empty() and @slots().is_empty()
        }
      }
    }
  }
  // Nothing but `bet` places, changes or drops a bet within a nap, and each nap begins with none.
  claim every method except [bet] {
    every seat: Int {
      @latest_bet(seat)
        == if @nap_index() == (old self).nap_index() { (old self).latest_bet(seat) } else { none }
    }
  }
  // These are the `Event`s that fairness.stet proves to keep the choices secret. During a turn, any
  // other method has to do nothing, or end it.
  claim every method except [
    join,
    come_back,
    try_greet,
    leave,
    try_spend,
    say,
    whisper,
    tell,
    start,
    choose,
    offer,
    bet,
    look,
    help,
    take_outbox,
  ] {
    (old self).slots().is_empty() or @slots().is_empty() or identical(self, old self)
  }

// The most phases that there can be until dawn, counting this one.
spec fn Pod.phases_left(self) -> Int {
  play = @play else return 0
  tonight = play.game.night
  in_later_naps = (night.nap_count - 1 - tonight.nap_index) * max_phases_per_nap
  in_turns = 2 * (night.max_turns - tonight.turns_played)
  in_later_naps + match play.phase {
    :settling if tonight.is_nap_over() => 0
    :choosing(_) => in_turns
    :settling | :revealing => 1 + in_turns
  }
}

// This turn's choices, with a slot for each seat. It's empty between turns.
spec fn Pod.slots(self) -> [Blow?] {
  if @play is some(play) and play.phase is :choosing(choices) { choices.slots() } else { [] }
}

spec fn Pod.has_sleeping_player_at(self, seat: Int) -> Bool {
  @play is some(play)
    and 0 <= seat < play.game.seats.size
    and play.game.seats[seat].computer is none
    and play.game.night.whales[seat].depth > 0
}

spec fn Pod.commits_player(self, seat: Int, other: Int) -> Bool {
  @play is some(play) and play.game.commits_player(seat, other)
}

spec fn Pod.binds(self, a: Int, b: Int) -> Bool {
  @play is some(play) and play.game.truces.stance(a, b) is :bound
}

spec fn Pod.nap_index(self) -> Int? { (try @play).game.night.nap_index }

spec fn Pod.latest_bet(self, seat: Int) -> Bet? { (try @play).bets.latest_of(seat) }

// Whether nothing but its ballot's slots sets this pod's game apart from the other's.
spec fn Pod.is_same_but_for_choices(self, other: Pod) -> Bool {
  if @play is some(mine) and mine.phase is :choosing(_) {
    other.play is some(theirs)
      and theirs.phase is :choosing(_)
      and identical(mine.game, theirs.game)
      and identical(mine.bets, theirs.bets)
      and mine.phase_ends == theirs.phase_ends
  } else {
    identical(@play, other.play)
  }
}

pub fn Pod.new(name: Str, turn_time: Duration) -> Pod {
  Pod { places: Places.new(name), turn_time }
}

pub fn Pod.tell(edit self, name: Str, text: Str) { @roster.tell(name, text) }

pub fn Pod.take_outbox(edit self, name: Str) -> Outbox { @roster.take_outbox(name) }

pub fn Pod.is_playing(self) -> Bool { @play is not none }
