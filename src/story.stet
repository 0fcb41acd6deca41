// Puts a night into words: what a player is asked, and what has happened. Every list here has one
// item for each seat.
import unicode
import ./bets { Bet }
import ./nap { Blow, Breath, Side, Whale }
import ./night { Night }
import ./truces { Answers, Truces }

// Each follows "a dream of". There are enough that none comes up twice in a night.
pub const dreams: [Str] = [
  "a squid who finally says sorry",
  "having knees, and crossing them",
  "winning the Tour de France on a borrowed bicycle",
  "a bathtub that fits",
  "being small enough to be carried to bed",
  "a very long noodle, very nearly finished",
  "reviewing Moby-Dick (two stars)",
  "parallel parking on the first try",
  "a tiny hat that stays on",
  "conducting an orchestra of nervous shrimp",
  "being thrown back for being too little",
  "a submarine who loves them back",
  "sitting an exam on being a fish",
  "hide-and-seek, and not being found at once",
  "a giraffe, and having so many questions",
  "their barnacles throwing them a surprise party",
  "jumping on a hotel bed",
  "running a lighthouse, from the inside",
  "a turtleneck, and a neck to put in it",
  "eight-armed hugs from someone who isn't dinner",
  "tiptoeing",
  "being asked for ID at the krill bar",
  "falling from the sky beside a bowl of petunias",
  "a blowhole solo at the Royal Albert Hall",
  "scratching that one spot",
  "going down a water slide, all of them at once",
  "a promising career in upholstery",
  "explaining ambergris to a horrified perfumer",
  "the moon, and getting one good bite of it",
  "being the little spoon",
]

fn listed(words: [Text]) -> Text {
  if words.size <= 1 { return words.join("") }
  "{words[..words.size - 1].join(", ")} and {words[words.size - 1]}"
}

fn seats(count: Size) -> List<Int> { List.filled_by(count, seat => seat) }

fn bubbles(count: Int) -> Text { count.with_noun("bubble", "bubbles") }

// The brackets keep a player's words from passing for the game's.
pub fn speech(speaker: Str, words: Str) -> Text { "<{speaker}> {words}" }

pub fn offer(from: Str, to: Str) -> Text { "{from} offers {to} a truce." }

pub fn bet(bettor: Str, on: Str) -> Text { "{bettor} bets on {on}." }

fn neighbor_name(names: [Text], whales: [Whale], seat: Int, side: Side) -> Text {
  proved require names.size == whales.size, 0 <= seat < whales.size, not nap.is_over(whales)

  names[nap.neighbor(whales, seat, side) else panic("a turn has at least two sleepers")]
}

fn heading(tonight: Night) -> Text {
  "Nap {tonight.nap_index + 1}, turn {tonight.turns_played + 1}."
}

pub fn watcher_prompt(tonight: Night) -> Text {
  "{heading(tonight)} You're watching until the next night."
}

// `pick` is the whale that their bet is on, if one stands.
pub fn woken_prompt(tonight: Night, pick: Str?) -> Text {
  bet_line: Text = if pick is some(name) {
    "Your bet is on {name}."
  } else {
    "Type bet NAME to pick the last whale asleep."
  }

  "{heading(tonight)} You're awake until the next nap.\n{bet_line}"
}

pub fn sleeper_prompt(
  names: [Text],
  tonight: Night,
  truces: Truces,
  seat: Int,
  time_left: Duration,
) -> Text {
  proved require names.size == tonight.whales.size, truces.seat_count() == names.size
  proved require 0 <= seat < names.size, not tonight.is_nap_over()

  whales = tonight.whales
  me = whales[seat]
  left = effect(names, whales, truces, seat, :left)
  right = effect(names, whales, truces, seat, :right)
  seconds = max(time_left.ms(), 0).ceil_div(1000)
  warning = if me.depth == 1 { " The air is one step away!" } else { "" }
  question = if me.breath == 0 {
    "You're out of breath. Plead, or type 0."
  } else {
    "Your bubbles: {forms("l", me.breath)} {left}, {forms("r", me.breath)} {right}, or 0?"
  }

  offers =
    open_offer(names, whales, truces, seat, :left) + open_offer(names, whales, truces, seat, :right)
  "{offers}{heading(tonight)} You're at depth {me.depth}, {names[seat]}.{warning}\n"
    + "{question} ({seconds}s)"
}

fn forms(letter: Str, breath: Breath) -> Text {
  if breath == 1 { "{letter}1" } else { "{letter}1..{letter}{breath}" }
}

// What this seat's bubbles would do on that side, such as `lifts bob`.
fn effect(names: [Text], whales: [Whale], truces: Truces, seat: Int, side: Side) -> Text {
  proved require names.size == whales.size, 0 <= seat < whales.size, not nap.is_over(whales)

  verb = if truces.has_partner(whales, seat, side) { "BETRAYS" } else { "lifts" }
  "{verb} {neighbor_name(names, whales, seat, side)}"
}

// A line about the neighbor on that side, if it has made an offer that this seat hasn't answered.
fn open_offer(names: [Text], whales: [Whale], truces: Truces, seat: Int, side: Side) -> Text {
  other = nap.neighbor(whales, seat, side) else return ""
  if not truces.is_unanswered(other, seat) { return "" }
  reply = if side is :left { "tl" } else { "tr" }
  "{names[other]} has offered a truce. Type {reply} to agree.\n"
}

pub fn too_little_breath(me: Whale) -> Text {
  "You have only {bubbles(me.breath)} left, so that didn't count."
}

pub const secretly_holds = "(Secretly: you'll hold your breath.)"

pub fn secretly_blows(
  names: [Text],
  whales: [Whale],
  truces: Truces,
  seat: Int,
  blow: Blow,
) -> Text {
  proved require names.size == whales.size, 0 <= seat < whales.size, not nap.is_over(whales)

  target = neighbor_name(names, whales, seat, blow.side)
  warning = if truces.has_partner(whales, seat, blow.side) {
    " That breaks your truce."
  } else {
    ""
  }

  "(Secretly: {bubbles(blow.bubbles)} {blow.side.name}, beneath {target}.{warning})"
}

// One turn, with the whales as they were before it, and after it but before any fines.
pub data Turn { before: List<Whale>, blows: List<Blow>, after: List<Whale> }

// Whether it's a turn that this many whales could have played.
pub spec fn Turn.is_for(self, seat_count: Int) -> Bool {
  @before.size == seat_count
    and @blows.size == seat_count
    and @after.size == seat_count
    and not nap.is_over(@before)
}

pub fn Turn.woke(self, seat: Int) -> Bool {
  proved require 0 <= seat < @before.size, seat < @after.size

  @before[seat].is_asleep() and not @after[seat].is_asleep()
}

// What everyone chose, and then who woke. `dreaming` is what each whale is dreaming of.
pub fn recount(names: [Text], dreaming: [Text], turn: Turn) -> Text {
  proved require turn.is_for(names.size), dreaming.size == names.size

  var lines: List<Text> = ["", "The bubbles rise..."]
  width = names.map(name => unicode.display_width(name)).max() else 0
  for seat, blow in turn.blows {
    if not turn.before[seat].is_asleep() { continue }
    deed = if blow.bubbles == 0 {
      "drifts"
    } else {
      target = neighbor_name(names, turn.before, seat, blow.side)
      "blows {bubbles(blow.bubbles)} {blow.side.name}, beneath {target}"
    }

    lines.push("  {unicode.pad_end(names[seat], width)}  {deed}")
  }

  for seat, name in names {
    if not turn.woke(seat) { continue }
    lost = turn.before[seat].dreams - turn.after[seat].dreams
    lines.push("SNORT! {name} {how_it_woke(names, turn, seat)}. ({loss(lost)})")
    lines.push("  So ends a dream of {dreaming[seat]}.")
  }

  lines.join("\n")
}

fn loss(count: Int) -> Text {
  if count == 0 { "no dreams lost" } else { "-{count.with_noun("dream", "dreams")}" }
}

fn how_it_woke(names: [Text], turn: Turn, seat: Int) -> Text {
  proved require turn.is_for(names.size), 0 <= seat < names.size

  culprits = seats(names.size).filter(other => {
    blow = turn.blows[other]
    blow.bubbles > 0 and nap.neighbor(turn.before, other, blow.side) == seat
  })

  by = listed(culprits.map(other => names[other]))
  match culprits.size {
    0 => "drifts into the air"
    1 => if turn.after[seat].depth < 0 { "is launched by {by}" } else { "is nudged awake by {by}" }
    else => "is LAUNCHED FROM BOTH SIDES by {by}"
  }
}

// A line for each traitor, given the whales before any of them pays. Each begins with a line break.
pub fn betrayals(names: [Text], whales: [Whale], victims: [Size?]) -> Text {
  proved require whales.size == names.size, nap.are_victims(victims, names.size)

  var text = ""
  for traitor, name in names {
    victim = victims[traitor] else continue
    fine = whales[traitor].fine()
    price = if fine == 0 { "nothing" } else { fine.with_noun("dream", "dreams") }
    text.add("\nBETRAYAL! {name} breaks a truce with {names[victim]}, and pays {price}.")
  }

  text
}

// The lines that close a turn's story, given the truces before and after it. Each begins with a
// line break.
pub fn deals(names: [Text], answers: Answers, earlier: Truces, later: Truces) -> Text {
  proved require earlier.seat_count() == names.size, later.seat_count() == names.size
  proved require truces.are_answers(answers, names.size)

  var text = ""
  for seat, name in names {
    for other, other_name in names {
      if seat < other and later.binds(seat, other) and not earlier.binds(seat, other) {
        text.add("\n{name} and {other_name} make a truce.")
      }

      if answers[seat][other] is :refuses { text.add("\n{name} turns {other_name} down.") }
    }
  }

  text
}

pub fn nap_ending(names: [Text], dreaming: [Text], whales: [Whale]) -> Text {
  proved require whales.size == names.size, dreaming.size == names.size

  last = whales.find_where(whale => whale.is_asleep())
    else return "Nobody is left asleep. There is a long and awkward silence."
  "{names[last]} is the LAST WHALE ASLEEP, and keeps all {whales[last].dreams} dreams,\n"
    + "  including one of {dreaming[last]}."
}

// A nap's last line, after a line break, given each seat's winning bet. It's empty if none won.
pub fn called_it(names: [Text], won: [Bet?]) -> Text {
  proved require won.size == names.size

  callers = seats(names.size).filter_map(seat => "{names[seat]} (turn {(try won[seat]).turn})")
  if callers.is_empty() { "" } else { "\nCalled it: {listed(callers)}." }
}

// The final scores, best first. Whales with the same total share a place.
pub fn dawn(names: [Text], totals: [Int]) -> Text {
  proved require totals.size == names.size, every total in totals { total >= 0 }

  var lines: List<Text> = ["", "=== Dawn ==="], winners = List<Text>()
  for seat in seats(names.size).sorted_by(each => -totals[each]) {
    place = 1 + totals.count(total => total > totals[seat])
    if place == 1 { winners.push(names[seat]) }
    lines.push("  {place}. {"{totals[seat]}".pad_start(3)}  {names[seat]}")
  }

  verb = if winners.size == 1 { "wins" } else { "share" }
  lines.push("{listed(winners)} {verb} the night, and the smug look at breakfast.")
  lines.join("\n")
}

// Dawn's last line, after a line break, given how often each whale betrayed. It's empty if none
// did.
pub fn most_treacherous(names: [Text], counts: [Int]) -> Text {
  proved require counts.size == names.size

  most = counts.max() else 0
  if most == 0 { return "" }
  worst = seats(names.size).filter(seat => counts[seat] == most).map(seat => names[seat])
  "\nMost treacherous: {listed(worst)} ({most.with_noun("betrayal", "betrayals")})."
}
