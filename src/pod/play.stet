// A night that's under way, how it looks to a player, and what the three kinds of move share.
part of pod

const no_night = "Nobody's asleep yet. {start_hint}"

type Phase =
  | settling  // before a nap, while players read the seating or the last nap's ending
  | choosing(Ballot)
  | revealing  // while players read what everyone chose

// The bets are kept beside the game, so that neither its rules nor its computer whales can see
// them.
data Play { game: Game, bets: Bets, phase: Phase, phase_ends: MonotonicTime }

// Whether the next phase can follow this one. Nobody can have chosen more than they can blow.
spec fn Play.can_go_on(self) -> Bool {
  @bets.seat_count() == @game.seats.size and match @phase {
    :settling => not @game.night.is_over()
    :choosing(choices) => not @game.night.is_nap_over() and choices.fits(@game.night.whales)
    :revealing => true
  }
}

// Why a player can't choose, offer a truce or bet.
table Sidelined | message: Str {
  watching      | "You're only watching tonight."
  between_turns | "Not now. Wait until you're asked."
  awake         | "You're awake until the next nap."
}

// The seat of a player who may act in this turn.
fn Play.acting_seat(self, name: Str) -> Size {
  seat = @game.seat_of(name) else fail Sidelined.watching
  if @phase is not :choosing(_) { fail Sidelined.between_turns }
  if not @game.night.whales[seat].is_asleep() { fail Sidelined.awake }
  seat
}

// What's said of a choice, an offer or a bet, and who hears it.
type Reply = to_player(Text) | to_everyone(Text)

fn deliver(edit present: Roster, name: Str, reply: Reply) {
  match reply {
    :to_player(text) => present.tell(name, text)
    :to_everyone(text) => present.tell_everyone(text)
  }
}

pub fn Pod.look(edit self, name: Str, now: MonotonicTime) {
  claim never panics

  play =
    @play else return @roster.tell(name, "Here now: {@roster.names().join(", ")}. {start_hint}")
  @roster.tell(name, play.view(name, now))
}

fn Play.view(self, name: Str, now: MonotonicTime) -> Text {
  proved require @can_go_on()

  if @phase is :choosing(_) { "{@game.draw()}\n{@prompt(name, now)}" } else { @game.draw() }
}

fn Play.prompt(self, name: Str, now: MonotonicTime) -> Text {
  proved require not @game.night.is_nap_over(), @bets.seat_count() == @game.seats.size

  tonight = @game.night
  seat = @game.seat_of(name) else return story.watcher_prompt(tonight)
  if not tonight.whales[seat].is_asleep() {
    pick = @bets.standing(tonight.whales, seat).map(bet => @game.seats[bet.on].name)
    return story.woken_prompt(tonight, pick)
  }

  story.sleeper_prompt(@game.names(), tonight, @game.truces, seat, @phase_ends - now)
}
