// One night's offers and truces, which are no secret. A whale is known by its seat. Two neighbors
// stay neighbors for as long as both are asleep, so a truce needn't say which side it's on.
import ./nap { Blow, Side, Whale }

// Where one whale stands with another.
pub type Stance = uncommitted | offered_this_turn | offered_last_turn | bound

pub table Refusal | message: Str {
  too_few_asleep  | "No truces with only two asleep."
  not_a_neighbor  | "That isn't a neighbor."
  already_bound   | "You already have a truce."
  already_offered | "You've already offered."
}

// How one whale thinks of another. A `traitor` has betrayed it tonight.
pub type Regard = neutral | partner | traitor

// What a computer whale says to an offer, at the reveal.
pub type Answer = silence | agrees | refuses

// `answers[a][b]` is what `a` says to `b`.
pub type Answers = List<List<Answer>>

data Betrayal { traitor: Int, victim: Int }

pub type Truces {
  stances: List<List<Stance>>,     // `stances[a][b]` is where `a` stands with `b`
  betrayals: List<Betrayal> = [],  // all that tonight's reveals have shown
}
  claim every row in @stances { row.size == @stances.size }
  // A truce binds both whales or neither.
  claim every a in 0..@stances.size {
    every b in 0..@stances.size { (@stances[a][b] is :bound) == (@stances[b][a] is :bound) }
  }

pub spec fn Truces.seat_count(self) -> Int { @stances.size }

// For claims. Code can't call this.
pub spec fn Truces.stance(self, from: Int, to: Int) -> Stance {
  if 0 <= from < @stances.size and 0 <= to < @stances[from].size {
    @stances[from][to]
  } else {
    :uncommitted
  }
}

pub spec fn are_answers(answers: Answers, seat_count: Int) -> Bool {
  answers.size == seat_count and every row in answers { row.size == seat_count }
}

pub fn Truces.new(seat_count: Size) -> Truces {
  claim result.seat_count() == seat_count
  claim every a: Int {
    every b: Int { result.stance(a, b) is :uncommitted }
  }

  Truces { stances: List.filled_by(seat_count, _ => List.filled(seat_count, Stance.uncommitted)) }
}

pub fn Truces.binds(self, a: Int, b: Int) -> Bool { @stances[a][b] is :bound }

// Whether this seat has a truce with the nearest sleeper on that side.
pub fn Truces.has_partner(self, whales: [Whale], seat: Int, side: Side) -> Bool {
  nap.neighbor(whales, seat, side) is some(other) and @binds(seat, other)
}

pub fn Truces.has_offered(self, from: Int, to: Int) -> Bool {
  @stances[from][to] is :offered_this_turn | :offered_last_turn
}

pub fn Truces.is_unanswered(self, from: Int, to: Int) -> Bool {
  @has_offered(from, to) and not @has_offered(to, from)
}

pub fn Truces.betrayals_by(self, seat: Int) -> Int {
  @betrayals.count(betrayal => betrayal.traitor == seat)
}

pub fn Truces.regard(self, seat: Int, other: Int) -> Regard {
  if @binds(seat, other) { return :partner }
  if @betrayals.has(Betrayal { traitor: other, victim: seat }) { :traitor } else { :neutral }
}

fn are_enough_asleep(whales: [Whale]) -> Bool { whales.count(whale => whale.is_asleep()) >= 3 }

// Whether there can be an offer or a truce between these two.
pub fn can_deal(whales: [Whale], a: Int, b: Int) -> Bool {
  are_enough_asleep(whales) and whales[a].is_asleep() and whales[b].is_asleep()
}

// `to` is none if no whale has the name that was given. Returns the seat that the offer went to.
pub fn Truces.offer(edit self, whales: [Whale], from: Int, to: Size?) -> Size {
  proved require whales.size == @seat_count(), 0 <= from < whales.size
  claim @seat_count() == (old self).seat_count()
  claim if succeeds { result < whales.size and to == result }
  claim if fails { identical(self, old self) }

  // It's allowed just once, to a neighbor, and commits nobody but the whale that makes it.
  claim succeeds
    == (whales.count(whale => whale.depth > 0) >= 3
      and to is some(other)
      and (nap.neighbor(whales, from, :left) == other
        or nap.neighbor(whales, from, :right) == other)
      and (old self).stance(from, other) is :uncommitted)
  claim if succeeds {
    every a: Int {
      every b: Int {
        @stance(a, b)
          == if a == from and b == result {
            Stance.offered_this_turn
          } else {
            (old self).stance(a, b)
          }
      }
    }
  }

  if not are_enough_asleep(whales) { fail Refusal.too_few_asleep }
  other = to else fail Refusal.not_a_neighbor
  if nap.neighbor(whales, from, :left) != other and nap.neighbor(whales, from, :right) != other {
    fail Refusal.not_a_neighbor
  }

  if @binds(from, other) { fail Refusal.already_bound }
  if @has_offered(from, other) { fail Refusal.already_offered }
  @stances[from][other] = :offered_this_turn
  other
}

// The partner that this choice would betray, if any.
pub fn Truces.victim_of(self, whales: [Whale], seat: Int, blow: Blow) -> Size? {
  proved require whales.size == @seat_count(), 0 <= seat < whales.size

  target = try nap.neighbor(whales, seat, blow.side)
  if blow.bubbles > 0 and @binds(seat, target) { target } else { none }
}

pub fn Truces.victims(self, whales: [Whale], blows: [Blow]) -> List<Size?> {
  proved require whales.size == @seat_count(), blows.size == whales.size
  claim nap.are_victims(result, whales.size)

  // Blowing any bubbles beneath a partner is betrayal, and nothing else is.
  claim every seat, blow in blows {
    if blow.bubbles > 0
        and nap.neighbor(whales, seat, blow.side) is some(target)
        and @stance(seat, target) is :bound {
      result[seat] == target
    } else {
      result[seat] is none
    }
  }

  List.filled_by(whales.size, seat => @victim_of(whales, seat, blows[seat]))
}

fn Truces.next_stance(self, answers: Answers, from: Int, to: Int) -> Stance {
  if @binds(from, to) { return :bound }
  is_willing = @has_offered(from, to) or answers[from][to] is :agrees
  if is_willing and (@has_offered(to, from) or answers[to][from] is :agrees) { return :bound }
  if answers[to][from] is :refuses { return :uncommitted }
  if @stances[from][to] is :offered_this_turn { :offered_last_turn } else { :uncommitted }
}

// What stands once a turn with these betrayals and answers has left the whales like this.
pub fn Truces.after_turn(self, whales: [Whale], victims: [Size?], answers: Answers) -> Truces {
  proved require whales.size == @seat_count(),
    victims.size == whales.size,
    are_answers(answers, whales.size)
  claim result.seat_count() == @seat_count()

  // A whale that gives no answer is committed to nothing that it hadn't offered.
  claim every a in 0..whales.size {
    every b in 0..whales.size {
      if @stance(a, b) is :uncommitted and answers[a][b] is not :agrees {
        result.stance(a, b) is :uncommitted
      }
    }
  }

  var betrayals = @betrayals
  for traitor, betrayed in victims {
    if betrayed is some(victim) { betrayals.push(Betrayal { traitor, victim }) }
  }

  Truces {
    betrayals,
    stances: List.filled_by(whales.size, from => {
      List.filled_by(whales.size, to => {
        is_over = not can_deal(whales, from, to) or victims[from] == to or victims[to] == from
        if is_over { Stance.uncommitted } else { @next_stance(answers, from, to) }
      })
    }),
  }
}
