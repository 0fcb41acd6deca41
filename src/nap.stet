// The rules of one nap: a ring of whales drifts up and blows bubbles, until at most one is asleep.
// A whale is known by its seat, which is its place from the left. The last seat is beside the
// first.

pub const full_breath = 5
pub const deepest_start = 6

// No whale scores more in one nap, though a traitor's fine may leave it with more.
pub const max_dreams = dreams_at(1) * (deepest_start + full_breath)

pub type Breath = Int where 0 <= it <= full_breath
pub type StartDepth = Int where 1 <= it <= deepest_start

// As deep as a whale can get: from the deepest start, with all of its breath blown in one turn.
pub type SleepingDepth = Int where 1 <= it <= deepest_start + full_breath - 1

pub type Side = left | right

// One whale's choice for a turn.
pub data Blow { bubbles: Breath, side: Side }

pub const no_bubbles = Blow { bubbles: 0, side: :left }

pub type Whale {
  // Steps below the air. A whale that has woken stays at 0, or as far above as it was launched.
  pub readonly depth: Int,
  pub readonly breath: Breath,
  // What it has dreamed in this nap. Once it has woken, what's left of that.
  pub readonly dreams: Int,
}
  claim @depth + @breath <= deepest_start + full_breath
  claim @dreams >= 0

// Its dreams, and the most that it could still score in this nap. A turn costs a sleeper a step of
// depth or of breath, and earns it the top score at most.
pub spec fn Whale.prospects(self) -> Int {
  @dreams + dreams_at(1) * (if @depth > 0 { @depth + @breath } else { 0 })
}

pub fn Whale.new(depth: StartDepth) -> Whale {
  claim result.depth == depth and result.breath == full_breath and result.dreams == 0

  Whale { depth, breath: full_breath, dreams: 0 }
}

pub fn Whale.is_asleep(self) -> Bool { @depth > 0 }

pub fn Whale.can_blow(self, blow: Blow) -> Bool {
  blow.bubbles == 0 or (@is_asleep() and blow.bubbles <= @breath)
}

// What a whale scores for ending a turn at this depth.
pub table dreams_at(depth: SleepingDepth) -> Int {
  1  => 40
  2  => 20
  3  => 12
  4  => 8
  5  => 6
  6  => 5
  7  => 4
  8  => 3
  9  => 2
  10 => 1
}

claim every shallow: SleepingDepth {
  every deep: SleepingDepth {
    if shallow < deep { dreams_at(shallow) > dreams_at(deep) > 0 }
  }
}

pub fn is_over(whales: [Whale]) -> Bool { whales.count(whale => whale.is_asleep()) <= 1 }

// How many seats it is from one to another, going around the ring toward `side`.
spec fn distance(size: Int, from: Int, to: Int, side: Side) -> Int {
  ahead = if side is :right { to - from } else { from - to }
  if ahead > 0 { ahead } else { ahead + size }
}

// The nearest sleeper on that side of a seat, or none if no other whale is asleep.
pub fn neighbor(whales: [Whale], seat: Int, side: Side) -> Size? {
  require 0 <= seat < whales.size
  claim if result is some(found) {
    found < whales.size and found != seat and whales[found].depth > 0
  }

  claim every other in 0..whales.size {
    if other != seat and whales[other].depth > 0 {
      result is some(found)
        and distance(whales.size, seat, found, side) <= distance(whales.size, seat, other, side)
    }
  }

  for steps in 1..whales.size {
    ahead = if side is :right { seat + steps } else { seat + whales.size - steps }
    at = if ahead < whales.size { ahead } else { ahead - whales.size }
    if whales[at].is_asleep() { return at }
  }

  none
}

// Whether these are choices that the whales could make, one for each seat.
pub fn are_allowed(whales: [Whale], blows: [Blow]) -> Bool {
  blows.size == whales.size and every seat in 0..whales.size { whales[seat].can_blow(blows[seat]) }
}

// How many bubbles the first `count` whales blow beneath the one at `seat`.
spec fn bubbles_beneath(whales: [Whale], blows: [Blow], seat: Int, count: Int) -> Int {
  from = count - 1
  if not (0 <= from < whales.size and from < blows.size) { return 0 }
  is_aimed_here = neighbor(whales, from, blows[from].side) is some(target) and target == seat
  bubbles_beneath(whales, blows, seat, from) + if is_aimed_here { blows[from].bubbles } else { 0 }
}

// How far the bubbles lift each whale.
pub fn lifts(whales: [Whale], blows: [Blow]) -> List<Int> {
  require not is_over(whales), blows.size == whales.size
  claim result.size == whales.size
  claim every seat, lift in result { lift == bubbles_beneath(whales, blows, seat, whales.size) }
  claim every seat, lift in result { lift >= 0 and (lift == 0 or whales[seat].depth > 0) }
  claim result.sum() == blows.sum(blow => blow.bubbles)

  var lifted = List.filled(whales.size, 0)
  for from, blow in blows {
    target = neighbor(whales, from, blow.side) else panic("a nap goes on only with two sleepers")
    lifted[target] += blow.bubbles
  }

  lifted
}

fn Whale.after_turn(self, bubbles: Breath, lift: Int) -> Whale {
  require lift >= 0
  proved require bubbles <= @breath

  if not @is_asleep() { return self }
  depth = @depth - 1 + bubbles - lift
  dreams = if depth > 0 { @dreams + dreams_at(depth) } else { @dreams - @dreams / 2 }
  Whale { depth, breath: @breath - bubbles, dreams }
}

// Plays every choice at once, and returns the whales as that leaves them.
pub fn play_turn(whales: [Whale], blows: [Blow]) -> List<Whale> {
  require not is_over(whales), are_allowed(whales, blows)
  claim result.size == whales.size

  // A sleeper drifts up a step, sinks by its own bubbles, and rises by those blown beneath it.
  claim every seat, whale in whales {
    if whale.depth > 0 {
      result[seat].depth
        == whale.depth - 1 + blows[seat].bubbles - bubbles_beneath(whales, blows, seat, whales.size)
    } else {
      result[seat] == whale
    }
  }

  // Bubbles never make depth or destroy it. The pod as a whole loses just the drift.
  claim result.sum(whale => whale.depth)
    == whales.sum(whale => whale.depth) - whales.count(whale => whale.depth > 0)

  // Every bubble is paid for, and no breath comes back.
  claim every seat, whale in whales { result[seat].breath == whale.breath - blows[seat].bubbles }

  // A whale that stays under dreams by its new depth. One that wakes loses half, rounded down.
  claim every seat, whale in whales {
    if result[seat].depth > 0 {
      result[seat].dreams == whale.dreams + dreams_at(result[seat].depth)
    } else if whale.depth > 0 {
      whale.dreams <= 2 * result[seat].dreams <= whale.dreams + 1
    }
  }

  claim result.sum(whale => whale.prospects()) <= whales.sum(whale => whale.prospects())

  lifted = lifts(whales, blows)
  var after = List<Whale>()
  for seat, whale in whales {
    invariant after.size == seat
    invariant after.sum(each => each.prospects()) <= whales[..seat].sum(each => each.prospects())

    // The last two sums cancel at the end, since every bubble lifts someone.
    invariant after.sum(each => each.depth)
      == whales[..seat].sum(each => each.depth)
        - whales[..seat].count(each => each.depth > 0)
        + blows[..seat].sum(each => each.bubbles)
        - lifted[..seat].sum()

    after.push(whale.after_turn(blows[seat].bubbles, lifted[seat]))
  }

  after
}

// What it would pay for breaking a truce.
pub fn Whale.fine(self) -> Int { @dreams / 4 }

// Whether it names one of this many seats, or none, for each of them.
pub spec fn are_victims(victims: [Size?], seat_count: Int) -> Bool {
  victims.size == seat_count and every victim in victims {
    if victim is some(seat) { seat < seat_count }
  }
}

// What the whale at `seat` owes: a quarter of its own dreams, rounded down, if it betrayed anyone.
spec fn owed_by(whales: [Whale], victims: [Size?], seat: Int) -> Int {
  if 0 <= seat < whales.size and seat < victims.size and victims[seat] is not none {
    whales[seat].dreams / 4
  } else {
    0
  }
}

// What the first `count` whales owe to the one at `seat`.
spec fn owed_to(whales: [Whale], victims: [Size?], seat: Int, count: Int) -> Int {
  claim result >= 0

  from = count - 1
  if not (0 <= from < victims.size) { return 0 }
  is_owed_here = victims[from] is some(victim) and victim == seat
  owed_to(whales, victims, seat, from)
    + if is_owed_here { owed_by(whales, victims, from) } else { 0 }
}

// Has each traitor pay its victim. `victims` has the seat that each whale betrayed, if any. Every
// fine is worked out from `whales`, so none depends on another.
pub fn pay_fines(whales: [Whale], victims: [Size?]) -> List<Whale> {
  proved require are_victims(victims, whales.size)
  proved require whales.sum(whale => whale.dreams) <= whales.size * max_dreams
  claim never panics
  claim result.size == whales.size

  // A whale loses just its own fine, and gains just the fines of those who betrayed it.
  claim every seat, whale in whales {
    result[seat].depth == whale.depth
      and result[seat].breath == whale.breath
      and result[seat].dreams
        == whale.dreams
          - owed_by(whales, victims, seat)
          + owed_to(whales, victims, seat, whales.size)
  }

  // Betrayal never makes dreams or destroys them.
  claim result.sum(whale => whale.dreams) == whales.sum(whale => whale.dreams)
  claim result.sum(whale => whale.prospects()) == whales.sum(whale => whale.prospects())

  var paid = List.filled(whales.size, 0), received = List.filled(whales.size, 0)
  for traitor, victim in victims {
    invariant paid.sum() == received.sum()
    invariant paid.sum() <= whales[..traitor].sum(each => each.dreams)

    invariant every seat, fines in received { fines == owed_to(whales, victims, seat, traitor) }

    seat = victim else continue
    paid[traitor] = whales[traitor].fine()
    received[seat] += paid[traitor]
  }

  var after = List<Whale>()
  for seat, whale in whales {
    invariant after.size == seat
    invariant after.sum(each => each.dreams)
      == whales[..seat].sum(each => each.dreams) - paid[..seat].sum() + received[..seat].sum()
    invariant after.sum(each => each.prospects())
      == whales[..seat].sum(each => each.prospects()) - paid[..seat].sum() + received[..seat].sum()

    prove whale.dreams <= whales.sum(each => each.dreams) and received[seat] <= received.sum()
    after.push(Whale { ..whale, dreams: whale.dreams - paid[seat] + received[seat] })
  }

  after
}
