// One turn's secret choices. A ballot has a slot for each seat and no record of when it was filled,
// and `open` is the only way to read one.
import ./nap { Blow, Whale }

pub type Ballot { choices: List<Blow?> }

// For claims. Code can't call this.
pub spec fn Ballot.slots(self) -> [Blow?] { @choices }

// Whether it has a slot for each whale, and only choices that sleepers have the breath for.
pub spec fn Ballot.fits(self, whales: [Whale]) -> Bool {
  @choices.size == whales.size and every seat, choice in @choices {
    if choice is some(blow) {
      whales[seat].depth > 0 and blow.bubbles <= whales[seat].breath
    }
  }
}

pub fn Ballot.new(seat_count: Size) -> Ballot {
  claim result.choices.size == seat_count and every choice in result.choices { choice is none }

  Ballot { choices: List.filled_by(seat_count, _ => none) }
}

// Replaces any earlier choice from this seat.
pub fn Ballot.cast(edit self, seat: Int, blow: Blow) {
  require 0 <= seat < @choices.size
  claim @choices.size == (old @choices).size
  claim every at, choice in @choices {
    choice == if at == seat { blow } else { (old @choices)[at] }
  }

  @choices[seat] = blow
}

pub fn Ballot.has_chosen(self, seat: Int) -> Bool { @choices[seat] is not none }

pub fn Ballot.open(self) -> List<Blow> {
  claim result.size == @choices.size
  claim every seat, choice in @choices {
    if choice is some(blow) { result[seat] == blow }
  }

  // A silent player simply drifts.
  claim every seat, choice in @choices {
    if choice is none { result[seat].bubbles == 0 }
  }

  @choices.map(choice => choice else nap.no_bubbles)
}
