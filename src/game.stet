// A night with its cast: who sits where, what they dream of, and what the last turn looked like.
import random
import ./ballot { Ballot }
import ./computer { Computer }
import ./names
import ./nap { Blow, Whale }
import ./night { Night }
import ./picture { Column }
import ./story { Turn }
import ./truces { Answer, Truces }

// Computer whales bring a smaller pod up to this size.
const min_whales = 4

// `computer` is none for a player's seat.
pub data Seat { name: Text, computer: Computer? = none }

pub type Game {
  pub readonly seats: List<Seat>,
  pub readonly night: Night,
  pub readonly truces: Truces,
  dreams: List<Text>,  // one for each seat in each nap
  last_turn: Turn? = none,
  rng: random.Rng,
}
  claim @seats.size == @night.whales.size and @seats.size >= min_whales
  claim @truces.seat_count() == @seats.size
  claim @dreams.size == @seats.size * night.nap_count
  claim if @last_turn is some(turn) { turn.is_for(@seats.size) }
  claim every seat in @seats {
    if seat.computer is some(mind) { seat.name == mind.title }
  }
  claim every method { @follows(old self) }
  // Only an offer of their own commits a player to a truce, and it binds only once a turn has
  // ended.
  claim every method except [offer] {
    every seat: Int {
      every other: Int {
        if @commits_player(seat, other) { (old self).commits_player(seat, other) }
      }
    }
  }
  claim every method except [end_turn] {
    every a: Int {
      every b: Int {
        (@truces.stance(a, b) is :bound) == ((old @truces).stance(a, b) is :bound)
      }
    }
  }

// Whether this is a player's seat, and has an offer standing to the other or a truce with it.
pub spec fn Game.commits_player(self, seat: Int, other: Int) -> Bool {
  0 <= seat < @seats.size
    and @seats[seat].computer is none
    and @truces.stance(seat, other) is not :uncommitted
}

// Whether it has the same seats, spent breath still spent, and earlier naps' dreams intact. Only a
// nap that's over gives way to the next, which banks its dreams and brings back all the breath.
pub spec fn Game.follows(self, earlier: Game) -> Bool {
  (was, now) = (earlier.night, @night)
  @seats == earlier.seats
    and if now.nap_index == was.nap_index {
      now.banked == was.banked
        and every seat, whale in was.whales { now.whales[seat].breath <= whale.breath }
    } else {
      was.is_nap_over() and now.nap_index == was.nap_index + 1 and every seat, whale in was.whales {
        now.banked[seat] == was.banked[seat] + whale.dreams
          and now.whales[seat].dreams == 0
          and now.whales[seat].breath == nap.full_breath
      }
    }
}

pub fn Game.new(players: [Text], seeded: random.Rng) -> Game {
  require not players.is_empty()
  proved require players.size * night.nap_count <= story.dreams.size
  claim result.seats.size == max(players.size, min_whales)
  claim every name in players { result.seats.has(Seat { name }) }
  claim every seat in result.seats { seat.computer is not none or players.has(seat.name) }
  claim every a: Int {
    every b: Int { result.truces.stance(a, b) is :uncommitted }
  }

  // Sorting the players first makes the order that they joined in count for nothing.
  var rng = seeded, seats = players.sorted().map(name => Seat { name })
  for filler in rng.sample(Computer.all, max(min_whales - players.size, 0)) {
    seats.push(Seat { name: filler.title, computer: filler })
  }

  rng.shuffle(edit seats)
  dealt = Night.new(seats.size, edit rng)
  dreams = rng.sample(story.dreams, seats.size * night.nap_count).map(dream => "{dream}")
  Game { truces: Truces.new(seats.size), seats, night: dealt, dreams, rng }
}

pub fn Game.seat_of(self, name: Str) -> Size? {
  claim (result is not none) == @seats.any(seat => names.are_same(seat.name, name))
  claim if result is some(at) { at < @seats.size and names.are_same(@seats[at].name, name) }
  claim if result is some(at) and not computer.has_name(name) { @seats[at].computer is none }

  @seats.find_where(seat => names.are_same(seat.name, name))
}

pub fn Game.names(self) -> List<Text> { @seats.map(seat => seat.name) }

pub fn Game.is_sleeping_player(self, seat: Int) -> Bool {
  proved require 0 <= seat < @seats.size
  claim result == (@seats[seat].computer is none and @night.whales[seat].depth > 0)

  @seats[seat].computer is none and @night.whales[seat].is_asleep()
}

fn Game.dreaming(self) -> [Text] { @dreams[@night.nap_index * @seats.size..][..@seats.size] }

// Returns the turn's ballot. The computer whales fill in theirs now, before any player can.
pub fn Game.begin_turn(edit self) -> Ballot {
  proved require not @night.is_nap_over()
  claim result.fits(@night.whales) and identical(@night, old @night)

  // No player's choice is carried over from an earlier turn.
  claim every at, seat in @seats {
    if seat.computer is none { result.slots()[at] is none }
  }

  var choices = Ballot.new(@seats.size)
  for at, seat in @seats {
    if seat.computer is some(mind) and @night.whales[at].is_asleep() {
      regards = List.filled_by(@seats.size, other => @truces.regard(at, other))

      // allow(slow-guard): a pod has at most eight whales.
      choices.cast(at, mind.choose(@night.whales, regards, at, edit @rng))
    }
  }

  choices
}

// Returns what the pod is told of the offer.
pub fn Game.offer(edit self, from: Int, to: Size?) -> Text {
  proved require 0 <= from < @seats.size
  claim identical(self, Game { ..old self, truces: @truces })
  claim if fails { identical(self, old self) }
  claim every a: Int {
    every b: Int {
      a == from or @truces.stance(a, b) == (old @truces).stance(a, b)
    }
  }

  other = @truces.offer(@night.whales, from, to)
  story.offer(@seats[from].name, @seats[other].name)
}

// Has the computer whales plead and offer truces as a turn begins. Returns what the pod is told.
pub fn Game.plead_and_offer(edit self) -> List<Text> {
  proved require not @night.is_nap_over()
  claim identical(@night, old @night)

  var lines = List<Text>()
  for at, seat in @seats {
    mind = seat.computer else continue
    if not @night.whales[at].is_asleep() { continue }
    beside = nap.Side.all.filter_map(side => nap.neighbor(@night.whales, at, side))
    players = beside.filter(other => @seats[other].computer is none)
    friend = @rng.choice(players) else beside[0]  // A player is the better audience.
    plea = mind.banter(@night.whales[at], @seats[friend].name, edit @rng) else continue
    lines.push(story.speech(seat.name, plea))

    is_player = @seats[friend].computer is none
    if is_player and mind.would_agree(@night.whales[at], @truces.regard(at, friend)) {
      _ = @truces.offer(@night.whales, at, friend) catch _ { continue }
      lines.push(story.offer(seat.name, @seats[friend].name))
    }
  }

  lines
}

// What the whale at `seat` says as this turn ends to an offer from `other`. A player says nothing.
fn Game.answer(self, turn: Turn, seat: Int, other: Int) -> Answer {
  proved require turn.is_for(@seats.size), 0 <= seat < @seats.size, 0 <= other < @seats.size
  claim @seats[seat].computer is not none or result is :silence

  mind = @seats[seat].computer else return :silence
  if not (@truces.is_unanswered(other, seat) and truces.can_deal(turn.after, seat, other)) {
    return :silence
  }

  if mind.would_agree(turn.before[seat], @truces.regard(seat, other)) { :agrees } else { :refuses }
}

// The whales as these choices leave them: scoring and waking come first, and then the fines.
pub spec fn Game.whales_after(self, blows: [Blow]) -> [Whale] {
  nap.pay_fines(nap.play_turn(@night.whales, blows), @truces.victims(@night.whales, blows))
}

// Plays the choices, and returns the story of what happened.
pub fn Game.end_turn(edit self, choices: Ballot) -> Text {
  proved require not @night.is_nap_over(), choices.fits(@night.whales)
  claim @night.whales == (old self).whales_after(choices.open())
  claim @night.nap_index == (old @night).nap_index
  claim @night.turns_played == (old @night).turns_played + 1

  // The pod as a whole keeps all that it scored. A whale ends up with less only if it blew beneath
  // one that was its partner as the turn began, and even then it keeps three quarters.
  claim @night.whales.sum(whale => whale.dreams)
    == nap.play_turn((old @night).whales, choices.open()).sum(whale => whale.dreams)
  claim every seat, scored in nap.play_turn((old @night).whales, choices.open()) {
    kept = @night.whales[seat].dreams
    blow = choices.open()[seat]
    kept >= scored.dreams
      or (4 * kept >= 3 * scored.dreams
        and blow.bubbles > 0
        and nap.neighbor((old @night).whales, seat, blow.side) is some(target)
        and (old @truces).stance(seat, target) is :bound)
  }

  blows = choices.open()
  before = @night.whales

  // allow(slow-guard): a pod has at most eight whales.
  @night.play_turn(blows)
  turn = Turn { before, blows, after: @night.whales }
  @last_turn = turn

  earlier = @truces
  victims = earlier.victims(turn.before, turn.blows)
  answers = List.filled_by(@seats.size, seat => {
    List.filled_by(@seats.size, other => @answer(turn, seat, other))
  })

  prove every seat in 0..@seats.size {
    every other in 0..@seats.size {
      @seats[seat].computer is not none or answers[seat][other] is :silence
    }
  }

  @night.pay_fines(victims)
  @truces = earlier.after_turn(turn.after, victims, answers)
  story.recount(@names(), @dreaming(), turn)
    + story.betrayals(@names(), turn.after, victims)
    + story.deals(@names(), answers, earlier, @truces)
}

pub fn Game.begin_next_nap(edit self) {
  proved require @night.is_nap_over(), not @night.is_over()
  claim @night.nap_index == (old @night).nap_index + 1 and not @night.is_nap_over()

  // allow(slow-guard): a pod has at most eight whales.
  @night.begin_next_nap()
  @last_turn = none
}

pub fn Game.nap_ending(self) -> Text { story.nap_ending(@names(), @dreaming(), @night.whales) }

pub fn Game.dawn(self) -> Text {
  counts = List.filled_by(@seats.size, seat => @truces.betrayals_by(seat))
  story.dawn(@names(), @night.totals()) + story.most_treacherous(@names(), counts)
}

pub fn Game.draw(self) -> Text {
  totals = @night.totals()
  var columns = List.filled_by(@seats.size, at => {
    Column {
      name: @seats[at].name,
      whale: @night.whales[at],
      total: totals[at],
      has_left_partner: @truces.has_partner(@night.whales, at, :left),
      has_right_partner: @truces.has_partner(@night.whales, at, :right),
    }
  })

  if @last_turn is some(turn) {
    for at, lift in nap.lifts(turn.before, turn.blows) {
      columns[at].lift = lift
      columns[at].has_just_woken = turn.woke(at)
    }
  }

  "\n{picture.draw(columns)}"
}
