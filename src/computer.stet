// The computer whales. They decide from the whales and the truces alone, which everyone can see.
import random
import ./names
import ./nap { Blow, Side, Whale }
import ./truces { Regard }

// `comfort` is the depth that one likes to end a turn at. `malice` is how often, in percent, it
// takes a chance to launch a neighbor.
pub table Computer | title: Str | comfort: Int | malice: Int {
  greedy           | "Moby"     | 1            | 15
  spiteful         | "Gnash"    | 2            | 65
  timid            | "Mildred"  | 3            | 0
}

// They only pick on a neighbor that's this shallow, so none is a bully on the first turn.
const tempting_depth = 3

// Any deeper, and Moby sees no need of friends.
const needy_depth = 3

pub fn has_name(name: Str) -> Bool { Computer.all.any(each => names.are_same(each.title, name)) }

// `me` is this whale as the turn began.
pub fn Computer.would_agree(self, me: Whale, regard: Regard) -> Bool {
  regard is not :traitor and (self is not :greedy or me.depth <= needy_depth)
}

pub fn Computer.choose(self, whales: [Whale], seat: Int, edit rng: random.Rng) -> Blow {
  require 0 <= seat < whales.size, whales[seat].is_asleep(), not nap.is_over(whales)
  claim whales[seat].can_blow(result)

  me = whales[seat]
  left = whales[nap.neighbor(whales, seat, :left) else panic("the nap isn't over")]
  right = whales[nap.neighbor(whales, seat, :right) else panic("the nap isn't over")]
  side = @aim(left, right, edit rng)

  // The extra step now and then keeps its neighbors from knowing just what it takes to wake it.
  var wanted = @comfort - (me.depth - 1) + if rng.below(3) == 0 { 1 } else { 0 }
  target = if side is :left { left } else { right }
  if target.depth <= min(me.breath + 1, tempting_depth) and rng.below(100) < @malice {
    wanted = max(wanted, target.depth)  // A step more than it takes, in case the target sinks.
  }

  Blow { bubbles: wanted.clamp(0, me.breath), side }
}

fn Computer.aim(self, left: Whale, right: Whale, edit rng: random.Rng) -> Side {
  leaning_left = match self {
    :greedy => left.dreams - right.dreams  // at the richer
    :spiteful => right.depth - left.depth  // at the shallower
    :timid => left.depth - right.depth     // at the one who can best bear it
  }

  if leaning_left > 0 or (leaning_left == 0 and rng.below(2) == 0) { :left } else { :right }
}

table Computer.plea(self, friend: Str, which: Int) -> Text {
  :greedy   | _ | 0 => "Five more minutes, {friend}. I'm just getting to the good part."
  :greedy   | _ | 1 => "Spare me, {friend}, and I'll cut you in on the krill."
  :greedy   | _ | _ => "Call me asleep, {friend}."
  :spiteful | _ | 0 => "Truce, {friend}? You can trust this face."
  :spiteful | _ | 1 => "Go on, {friend}. I remember every bubble."
  :spiteful | _ | _ => "I would never, {friend}. Never ever."
  :timid    | _ | 0 => "Oh dear, it's awfully bright up here. Not me, {friend}, please?"
  :timid    | _ | 1 => "I knitted you a fluke warmer, {friend}. Just mentioning it."
  :timid    | _ | _ => "The other way, {friend}, if it's no trouble."
}

// Near the air, one sometimes pleads with a neighbor. That's no clue to what it has chosen.
pub fn Computer.banter(self, whale: Whale, friend: Str, edit rng: random.Rng) -> Text? {
  if whale.depth > 2 or rng.below(3) > 0 { return none }
  @plea(friend, rng.below(3))
}
