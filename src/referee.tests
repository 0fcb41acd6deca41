// Follows a night as a watcher could, from the printed text and the rules in README.md. It shares
// no code with the game, so keep it that way.

const dreams_by_depth = [40, 20, 12, 8, 6, 5, 4, 3, 2, 1]

const computers: [Str] = ["Moby", "Gnash", "Mildred"]

// `offers` has the seats that its offers stand to, and how many more turns each will see end.
// `bet` has the seat that it's on, and the turn that it was placed for.
pub data Whale {
  name: Text,
  depth: Int,
  breath: Int = 5,
  dreams: Int = 0,
  banked: Int = 0,
  offers: Map<Int, Int> = Map(),
  partners: Set<Int> = Set(),
  victims: List<Int> = [],
  bet: (Int, Int)? = none,
}

// `side` is "left" or "right".
pub data Choice { bubbles: Int = 0, side: Text = "left" }

// The names, depths, breath, any truces, dreams and totals that a picture ends with.
pub fn rows_under(picture: Str) -> List<List<Text>> {
  count = if picture.lines().last_items(3)[0].starts_with("truce") { 6 } else { 5 }
  picture.lines().last_items(count).map(line => line.words().map(word => "{word}"))
}

pub fn expected_rows(whales: [Whale]) -> List<List<Text>> {
  arrows = sleepers(whales).filter(seat => not whales[seat].partners.is_empty()).map(seat => {
    left = if whales[seat].partners.has(beside(whales, seat, "left")) { "<" } else { "" }
    right = if whales[seat].partners.has(beside(whales, seat, "right")) { ">" } else { "" }
    "{left}{right}"
  })

  rows: List<List<Text>> = [
    whales.map(whale => whale.name),
    ["depth"] + whales.map(whale => "{max(whale.depth, 0)}"),
    ["breath"] + whales.map(whale => {
      if whale.depth > 0 { "O".repeat(whale.breath).pad_end(5, '.') } else { "awake" }
    }),
    ["truce"] + arrows,
    ["dreams"] + whales.map(whale => "{whale.dreams}"),
    ["total"] + whales.map(whale => "{whale.banked + whale.dreams}"),
  ]
  rows.filter(row => row.size > 1)
}

// Takes the depths from a nap's first picture, and the rest from how the last nap ended, if any
// did.
pub fn begin_nap(picture: Str, earlier: [Whale]) -> List<Whale> {
  rows = rows_under(picture)
  List.filled_by(rows[0].size, seat => {
    depth = rows[1][seat + 1].to_int() else panic("there's no depth in {picture}")
    was = earlier.get(seat) else return Whale { name: rows[0][seat], depth }
    Whale { name: was.name, depth, banked: was.banked + was.dreams, victims: was.victims }
  })
}

// The seats of the whales that are asleep.
pub fn sleepers(whales: [Whale]) -> List<Int> {
  List.filled_by(whales.size, seat => seat).filter(seat => whales[seat].depth > 0)
}

// The nearest sleeper on that side of a sleeper.
pub fn beside(whales: [Whale], seat: Int, side: Str) -> Int {
  ring = sleepers(whales)
  place = ring.find(seat) else panic("{whales[seat].name} is awake")
  ring[(place + if side == "left" { -1 } else { 1 }).floor_mod(ring.size)]
}

// What a player should be told on offering a truce to that side.
pub fn answer_to_offer(whales: [Whale], seat: Int, side: Str) -> Text {
  if whales[seat].depth <= 0 { return "You're awake until the next nap." }
  if sleepers(whales).size < 3 { return "No truces with only two asleep." }
  other = beside(whales, seat, side)
  if whales[seat].partners.has(other) { return "You already have a truce." }
  if whales[seat].offers.has(other) { return "You've already offered." }
  "{whales[seat].name} offers {whales[other].name} a truce."
}

// Notes each offer in this text, and checks that it was allowed.
pub fn hear_offers(edit whales: List<Whale>, text: Str) {
  for line in text.lines() {
    [name, "offers", other_name, "a", "truce."] = line.words().list() else continue
    seat = whales.find_where(whale => whale.name == name) else panic("{line}")
    other = whales.find_where(whale => whale.name == other_name) else panic("{line}")
    expect ["left", "right"].any(side => answer_to_offer(whales, seat, side) == line)
    if computers.has(name) {
      expect not computers.has(other_name) and would_agree(whales, seat, other)
    }

    whales[seat].offers[other] = 2
  }
}

// What a player should be told on betting on `on` while a nap is under way.
pub fn answer_to_bet(whales: [Whale], seat: Int, on: Int) -> Text {
  if whales[seat].depth > 0 { return "Only the woken may bet." }
  if whales[on].depth <= 0 { return "That isn't a sleeping whale." }
  if whales[seat].bet is some((pick, _)) and pick == on { return "That's already your bet." }
  "{whales[seat].name} bets on {whales[on].name}."
}

// Notes each bet in this text, and checks that it was allowed.
pub fn hear_bets(edit whales: List<Whale>, text: Str, turn: Int) {
  for line in text.lines() {
    [name, "bets", "on", pick] = line.words().list() else continue
    seat = whales.find_where(whale => whale.name == name) else panic("{line}")
    on = whales.find_where(whale => "{whale.name}." == pick) else panic("{line}")
    expect answer_to_bet(whales, seat, on) == line and not computers.has(name)
    whales[seat].bet = (on, turn)
  }
}

// What the last line of a woken player's prompt should be.
pub fn bet_line(whales: [Whale], seat: Int) -> Text {
  (on, _) = whales[seat].bet else return "Type bet NAME to pick the last whale asleep."
  "Your bet is on {whales[on].name}."
}

// What should follow the lines about the last whale asleep, if anything should.
pub fn called_it(whales: [Whale]) -> Text? {
  var callers = List<Text>()
  for whale in whales {
    if whale.bet is some((on, turn)) and sleepers(whales) == [on] {
      callers.push("{whale.name} (turn {turn})")
    }
  }

  last = try callers.pop()
  if callers.is_empty() {
    "Called it: {last}."
  } else {
    "Called it: {callers.join(", ")} and {last}."
  }
}

fn would_agree(whales: [Whale], computer: Int, player: Int) -> Bool {
  me = whales[computer]
  not whales[player].victims.has(computer) and (me.name != "Moby" or me.depth <= 3)
}

// What a turn's story says that this whale chose.
pub fn revealed(story: Str, name: Str) -> Choice {
  for line in story.lines() {
    words = line.words().list()
    if words == [name, "drifts"] { return Choice {} }
    if words is [who, "blows", count, _, side, ..] and who == name {
      return Choice { bubbles: count.to_int() else panic("{line}"), side: side.trim_suffix(",") }
    }
  }

  panic("{name} isn't in {story}")
}

// Plays the choices a bubble at a time, and checks that the story names each one's target.
pub fn play_turn(edit whales: List<Whale>, story: Str) {
  before = copy whales
  ring = sleepers(whales)
  var betrayals = List<(Int, Int)>()
  for seat in ring {
    choice = revealed(story, whales[seat].name)
    target = beside(before, seat, choice.side)
    if choice.bubbles > 0 {
      if before[seat].partners.has(target) { betrayals.push((seat, target)) }
      if computers.has(before[seat].name) { check_temper(before, seat, target) }
    }

    whales[seat].depth -= 1
    for _ in 0..choice.bubbles {
      whales[seat].breath -= 1
      whales[seat].depth += 1
      whales[target].depth -= 1
    }

    expect whales[seat].breath >= 0
    expect choice.bubbles == 0 or story.lines().any(line => {
      line.starts_with("  {whales[seat].name} ") and line.ends_with("beneath {whales[target].name}")
    })
  }

  for seat in ring {
    edit whale = whales[seat]
    expect story.contains("SNORT! {whale.name} ") == (whale.depth <= 0)
    if whale.depth > 0 {
      whale.dreams += dreams_by_depth[whale.depth - 1]
    } else {
      kept = (whale.dreams + 1) / 2
      expect loss_told(story, whale.name) == whale.dreams - kept
      whale.dreams = kept
    }
  }

  for edit whale in whales {
    if whale.bet is some((on, _)) and story.contains("SNORT! {before[on].name} ") {
      whale.bet = none
    }
  }

  expected = pay(edit whales, betrayals) + deal(edit whales, before)
  marks: [Str] = ["BETRAYAL", "make a truce", " turns "]
  told = story.lines().filter(line => marks.any(mark => line.contains(mark)))
  expect told.join("\n") == expected.join("\n")
}

// Checks that this computer whale may blow beneath `target`.
fn check_temper(whales: [Whale], seat: Int, target: Int) {
  (me, other) = (whales[seat], whales[target])
  if ["left", "right"].any(side => whales[beside(whales, seat, side)].victims.has(seat)) {
    expect other.victims.has(seat)
  }

  expect not me.partners.has(target)
    or (me.depth == 1 and me.partners.size == 2)
    or (me.name == "Moby" and other.dreams > me.dreams)
    or (me.name == "Gnash" and other.depth - 1 <= me.breath)
}

// Has each traitor pay, and returns the lines that should tell of it.
fn pay(edit whales: List<Whale>, betrayals: [(Int, Int)]) -> List<Text> {
  fines = whales.map(whale => whale.dreams / 4)
  var lines = List<Text>()
  for (traitor, victim) in betrayals {
    whales[traitor].dreams -= fines[traitor]
    whales[victim].dreams += fines[traitor]
    whales[traitor].victims.push(victim)
    whales[traitor].partners.swap_remove(victim)
    whales[victim].partners.swap_remove(traitor)
    price = ["nothing", "1 dream"].get(fines[traitor]) else "{fines[traitor]} dreams"
    (name, other) = (whales[traitor].name, whales[victim].name)
    lines.push("BETRAYAL! {name} breaks a truce with {other}, and pays {price}.")
  }

  lines
}

// Ends, answers and pairs up the offers, and returns the lines that should tell of it.
fn deal(edit whales: List<Whale>, before: [Whale]) -> List<Text> {
  ring = sleepers(whales)
  for seat, edit whale in whales {
    may_deal = ring.size >= 3 and ring.has(seat)
    whale.offers.retain((other, _) => may_deal and ring.has(other))
    whale.partners.retain(other => may_deal and ring.has(other))
  }

  var lines = List<(Int, Int, Text)>()
  for seat in ring {
    for other in ring {
      if not whales[other].offers.has(seat) { continue }
      is_computer = computers.has(whales[seat].name)
      if whales[seat].offers.has(other) or (is_computer and would_agree(before, seat, other)) {
        whales[seat].partners.add(other)
        whales[other].partners.add(seat)
        (a, b) = (min(seat, other), max(seat, other))
        lines.push((a, b, "{whales[a].name} and {whales[b].name} make a truce."))
      } else if is_computer {
        lines.push((seat, other, "{whales[seat].name} turns {whales[other].name} down."))
      } else {
        continue
      }

      _ = whales[seat].offers.swap_remove(other)
      _ = whales[other].offers.swap_remove(seat)
    }
  }

  for edit whale in whales {
    for other in whale.offers.keys() { whale.offers[other] -= 1 }
    whale.offers.retain((_, turns) => turns > 0)
  }

  lines.sorted().map(line => line.2)
}

// What dawn should say between the winner and the offer of another night.
pub fn most_treacherous(whales: [Whale]) -> Text {
  most = whales.map(whale => whale.victims.size).max() else 0
  if most == 0 { return "" }
  var worst = whales.filter(whale => whale.victims.size == most).map(whale => whale.name)
  last = worst.pop() else panic("someone betrayed")
  others = if worst.is_empty() { "" } else { "{worst.join(", ")} and " }
  "Most treacherous: {others}{last} ({most} betrayal{if most > 1 { "s" } else { "" }}).\n"
}

// How many dreams a turn's story says that this whale lost, or none if that isn't good English.
pub fn loss_told(story: Str, name: Str) -> Int? {
  line = try story.lines().first_where(each => each.starts_with("SNORT! {name} "))
  loss = try line.cut('(').1
  if loss == "no dreams lost)" { return 0 }
  if loss == "-1 dream)" { return 1 }
  count = try (try (try loss.strip_prefix("-")).strip_suffix(" dreams)")).to_int()
  if count >= 2 { count } else { none }
}
