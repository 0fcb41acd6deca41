// One night's offers and truces, which are no secret. A whale is known by its seat. Two neighbors
// stay neighbors for as long as both are asleep, so a truce needn't say which side it's on.
import ./nap { Blow, Side, Whale }

// Where one whale stands with another.
type Stance = uncommitted | offered_this_turn | offered_last_turn | bound

pub table Refusal | message: Str {
  too_few_asleep  | "No truces with only two asleep."
  not_a_neighbor  | "That isn't a neighbor."
  already_bound   | "You already have a truce."
  already_offered | "You've already offered."
}

data Betrayal { traitor: Int, victim: Int }

pub type Truces {
  stances: List<List<Stance>>,     // `stances[a][b]` is where `a` stands with `b`
  betrayals: List<Betrayal> = [],  // all that tonight's reveals have shown
}
  claim every row in @stances { row.size == @stances.size }

pub fn Truces.new(seat_count: Size) -> Truces {
  Truces { stances: List.filled_by(seat_count, _ => List.filled(seat_count, Stance.uncommitted)) }
}

pub fn Truces.binds(self, a: Int, b: Int) -> Bool { @stances[a][b] is :bound }

// Whether this seat has a truce with the nearest sleeper on that side.
pub fn Truces.has_partner(self, whales: [Whale], seat: Int, side: Side) -> Bool {
  nap.neighbor(whales, seat, side) is some(other) and @binds(seat, other)
}

pub fn Truces.has_offered(self, from: Int, to: Int) -> Bool {
  @stances[from][to] is :offered_this_turn | :offered_last_turn
}

pub fn Truces.is_unanswered(self, from: Int, to: Int) -> Bool {
  @has_offered(from, to) and not @has_offered(to, from)
}

pub fn Truces.betrayals_by(self, seat: Int) -> Int {
  @betrayals.count(betrayal => betrayal.traitor == seat)
}

fn are_enough_asleep(whales: [Whale]) -> Bool { whales.count(whale => whale.is_asleep()) >= 3 }

// Whether there can be an offer or a truce between these two.
fn can_deal(whales: [Whale], a: Int, b: Int) -> Bool {
  are_enough_asleep(whales) and whales[a].is_asleep() and whales[b].is_asleep()
}

// `to` is none if no whale has the name that was given. Returns the seat that the offer went to.
pub fn Truces.offer(edit self, whales: [Whale], from: Int, to: Size?) -> Size {
  if not are_enough_asleep(whales) { fail Refusal.too_few_asleep }
  other = to else fail Refusal.not_a_neighbor
  if nap.neighbor(whales, from, :left) != other and nap.neighbor(whales, from, :right) != other {
    fail Refusal.not_a_neighbor
  }

  if @binds(from, other) { fail Refusal.already_bound }
  if @has_offered(from, other) { fail Refusal.already_offered }
  @stances[from][other] = :offered_this_turn
  other
}

// The partner that this choice would betray, if any.
pub fn Truces.victim_of(self, whales: [Whale], seat: Int, blow: Blow) -> Size? {
  target = try nap.neighbor(whales, seat, blow.side)
  if blow.bubbles > 0 and @binds(seat, target) { target } else { none }
}

pub fn Truces.victims(self, whales: [Whale], blows: [Blow]) -> List<Size?> {
  List.filled_by(whales.size, seat => @victim_of(whales, seat, blows[seat]))
}

fn Truces.next_stance(self, whales: [Whale], victims: [Size?], from: Int, to: Int) -> Stance {
  if not can_deal(whales, from, to) { return :uncommitted }
  if victims[from] == to or victims[to] == from { return :uncommitted }
  if @has_offered(from, to) and @has_offered(to, from) { return :bound }
  match @stances[from][to] {
    :bound => :bound
    :offered_this_turn => :offered_last_turn
    :offered_last_turn | :uncommitted => :uncommitted
  }
}

// What stands once a turn with these betrayals has left the whales like this.
pub fn Truces.after_turn(self, whales: [Whale], victims: [Size?]) -> Truces {
  var betrayals = @betrayals
  for traitor, betrayed in victims {
    if betrayed is some(victim) { betrayals.push(Betrayal { traitor, victim }) }
  }

  Truces {
    betrayals,
    stances: List.filled_by(whales.size, from => {
      List.filled_by(whales.size, to => @next_stance(whales, victims, from, to))
    }),
  }
}
