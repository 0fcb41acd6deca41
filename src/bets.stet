// One nap's bets on the last whale asleep, which are no secret. A whale is known by its seat.
import ./nap { Whale }

// `turn` counts from 1, as players read it.
pub data Bet { on: Size, turn: Int }

pub table Refusal | message: Str {
  still_asleep    | "Only the woken may bet."
  not_a_sleeper   | "That isn't a sleeping whale."
  already_placed  | "That's already your bet."
}

// The last bet that each seat placed, whether or not it still stands.
pub type Bets { latest: List<Bet?> }
  claim every placed in @latest {
    if placed is some(bet) { bet.on < @latest.size }
  }

pub spec fn Bets.seat_count(self) -> Int { @latest.size }

// For claims. Code can't call this.
pub spec fn Bets.latest_of(self, seat: Int) -> Bet? {
  if 0 <= seat < @latest.size { @latest[seat] } else { none }
}

pub fn Bets.new(seat_count: Size) -> Bets {
  claim result.seat_count() == seat_count and every seat: Int { result.latest_of(seat) is none }

  Bets { latest: List.filled_by(seat_count, _ => none) }
}

// A bet ends when the whale that it's on wakes, and no whale goes back to sleep within a nap.
pub fn Bets.standing(self, whales: [Whale], seat: Int) -> Bet? {
  proved require whales.size == @seat_count(), 0 <= seat < whales.size

  bet = try @latest[seat]
  if whales[bet.on].is_asleep() { bet } else { none }
}

// Each seat's bet, if it's on the last whale asleep.
pub fn Bets.won(self, whales: [Whale]) -> List<Bet?> {
  proved require whales.size == @seat_count(), nap.is_over(whales)
  claim result.size == whales.size

  // A seat wins just if its last bet is on a whale that's still asleep.
  claim every seat, winner in result {
    if @latest_of(seat) is some(bet) and whales[bet.on].depth > 0 {
      winner == bet
    } else {
      winner is none
    }
  }

  // Nobody is named for a whale that wasn't the very last.
  claim every winner in result {
    if winner is some(bet) {
      every seat, whale in whales { (whale.depth > 0) == (seat == bet.on) }
    }
  }

  List.filled_by(whales.size, seat => @standing(whales, seat))
}

// Returns the seat that's picked, if this one may bet on it. `on` is none if no whale has the name
// that was given.
pub fn Bets.check(self, whales: [Whale], seat: Int, on: Size?) -> Size {
  proved require whales.size == @seat_count(), 0 <= seat < whales.size
  proved require if on is some(pick) { pick < whales.size }

  if whales[seat].is_asleep() { fail Refusal.still_asleep }
  pick = on else fail Refusal.not_a_sleeper
  if not whales[pick].is_asleep() { fail Refusal.not_a_sleeper }
  if @latest[seat]?.on == pick { fail Refusal.already_placed }
  pick
}

pub fn Bets.has_placed_for(self, seat: Int, turn: Int) -> Bool {
  proved require 0 <= seat < @seat_count()

  @latest[seat]?.turn == turn
}

// Replaces any earlier bet from this seat.
pub fn Bets.place(edit self, seat: Int, bet: Bet) {
  proved require 0 <= seat < @seat_count(), bet.on < @seat_count()

  @latest[seat] = bet
}
