// The computer whales. They decide from the whales and the truces alone, which everyone can see.
import random
import ./names
import ./nap { Blow, Side, Whale }
import ./truces { Regard }

// `comfort` is the depth that one likes to end a turn at. `malice` is how often, in percent, it
// takes a chance to launch a neighbor, and `treachery` how often it turns on a tempting partner.
pub table Computer | title: Str | comfort: Int | malice: Int | treachery: Int {
  greedy           | "Moby"     | 1            | 15          | 35
  spiteful         | "Gnash"    | 2            | 65          | 65
  timid            | "Mildred"  | 3            | 0           | 0
}

// They only pick on a neighbor that's this shallow, so none is a bully on the first turn.
const tempting_depth = 3

// Any deeper, and Moby sees no need of friends.
const needy_depth = 3

pub fn has_name(name: Str) -> Bool { Computer.all.any(each => names.are_same(each.title, name)) }

// `me` is this whale as the turn began.
pub fn Computer.would_agree(self, me: Whale, regard: Regard) -> Bool {
  regard is not :traitor and (self is not :greedy or me.depth <= needy_depth)
}

fn can_launch(me: Whale, target: Whale) -> Bool {
  target.depth <= min(me.breath + 1, tempting_depth)
}

fn Computer.is_tempted(self, me: Whale, partner: Whale) -> Bool {
  match self {
    :greedy => partner.dreams > me.dreams
    :spiteful => can_launch(me, partner)
    :timid => false
  }
}

// What it has in mind for a neighbor. Its bubbles go to the one that's later in this list.
type Intent = spare | nothing_special | betray | avenge

fn Computer.intent(self, me: Whale, other: Whale, regard: Regard, edit rng: random.Rng) -> Intent {
  match regard {
    :partner if @is_tempted(me, other) and rng.below(100) < @treachery => :betray
    :partner => :spare
    :neutral => :nothing_special
    :traitor => :avenge
  }
}

// `regards` is how it thinks of the whale in each seat. Where there has been no truce, it has to
// draw just the numbers that it always has, or old seeds would give other nights.
pub fn Computer.choose(
  self,
  whales: [Whale],
  regards: [Regard],
  seat: Int,
  edit rng: random.Rng,
) -> Blow {
  require 0 <= seat < whales.size, whales[seat].is_asleep(), not nap.is_over(whales)
  claim whales[seat].can_blow(result)

  me = whales[seat]
  left = nap.neighbor(whales, seat, :left) else panic("the nap isn't over")
  right = nap.neighbor(whales, seat, :right) else panic("the nap isn't over")
  to_left = @intent(me, whales[left], regards[left], edit rng)
  to_right = @intent(me, whales[right], regards[right], edit rng)
  side: Side = if to_left == to_right {
    @aim(whales[left], whales[right], edit rng)
  } else if Int(to_left) > Int(to_right) {
    :left
  } else {
    :right
  }

  // Between two partners, it holds its breath until it's cornered.
  (target, intent) = if side is :left { (whales[left], to_left) } else { (whales[right], to_right) }
  if intent is :spare and me.depth > 1 { return nap.no_bubbles }

  // The extra step now and then keeps its neighbors from knowing just what it takes to wake it.
  var wanted = @comfort - (me.depth - 1) + if rng.below(3) == 0 { 1 } else { 0 }
  if can_launch(me, target) and (intent is :betray or rng.below(100) < @malice) {
    wanted = max(wanted, target.depth)  // A step more than it takes, in case the target sinks.
  }

  Blow { bubbles: wanted.clamp(0, me.breath), side }
}

fn Computer.aim(self, left: Whale, right: Whale, edit rng: random.Rng) -> Side {
  leaning_left = match self {
    :greedy => left.dreams - right.dreams  // at the richer
    :spiteful => right.depth - left.depth  // at the shallower
    :timid => left.depth - right.depth     // at the one who can best bear it
  }

  if leaning_left > 0 or (leaning_left == 0 and rng.below(2) == 0) { :left } else { :right }
}

table Computer.plea(self, friend: Str, which: Int) -> Text {
  :greedy   | _ | 0 => "Five more minutes, {friend}. I'm just getting to the good part."
  :greedy   | _ | 1 => "Spare me, {friend}, and I'll cut you in on the krill."
  :greedy   | _ | _ => "Call me asleep, {friend}."
  :spiteful | _ | 0 => "Truce, {friend}? You can trust this face."
  :spiteful | _ | 1 => "Go on, {friend}. I remember every bubble."
  :spiteful | _ | _ => "I would never, {friend}. Never ever."
  :timid    | _ | 0 => "Oh dear, it's awfully bright up here. Not me, {friend}, please?"
  :timid    | _ | 1 => "I knitted you a fluke warmer, {friend}. Just mentioning it."
  :timid    | _ | _ => "The other way, {friend}, if it's no trouble."
}

// Near the air, one sometimes pleads with a neighbor. That's no clue to what it has chosen.
pub fn Computer.banter(self, whale: Whale, friend: Str, edit rng: random.Rng) -> Text? {
  if whale.depth > 2 or rng.below(3) > 0 { return none }
  @plea(friend, rng.below(3))
}
