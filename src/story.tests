import ./referee
import ./roster

const four: List<Text> = ["ann", "bob", "cy", "Moby"]
const dreaming: List<Text> = ["kelp", "knees", "krill", "kites"]

fn turn_from(depths: [nap.StartDepth], blows: [Blow]) -> Turn {
  before = nap.play_turn(depths.map(depth => Whale.new(depth)), [nap.no_bubbles; 4])
  Turn { after: nap.play_turn(before, blows), before, blows }
}

expect dreams.size >= roster.max_players * night.nap_count

test "a launch from both sides names the culprits, the loss and the dream" {
  blows = [
    Blow { bubbles: 2, side: :right },
    nap.no_bubbles,
    Blow { bubbles: 1, side: :left },
    nap.no_bubbles,
  ]
  expect recount(four, dreaming, turn_from([5, 3, 5, 2], blows)).lines() == [
    "",
    "The bubbles rise...",
    "  ann   blows 2 bubbles right, beneath bob",
    "  bob   drifts",
    "  cy    blows 1 bubble left, beneath bob",
    "  Moby  drifts",
    "SNORT! bob is LAUNCHED FROM BOTH SIDES by ann and cy. (-10 dreams)",
    "  So ends a dream of knees.",
    "SNORT! Moby drifts into the air. (-20 dreams)",
    "  So ends a dream of kites.",
  ]
}

test "a loss of any size is told rightly" {
  // Bob may score once, for the depth that he sinks to, and then both neighbors launch him.
  var before: List<Whale> = [Whale.new(6), Whale.new(each(2..=6)), Whale.new(6), Whale.new(6)]
  if each(true, false) {
    sink = Blow { bubbles: each(0..=4), side: :left }
    before = nap.play_turn(before, [nap.no_bubbles, sink, nap.no_bubbles, nap.no_bubbles])
  }

  var blows = [nap.no_bubbles; 4]
  blows[0] = Blow { bubbles: 5, side: :right }
  blows[2] = Blow { bubbles: 5, side: :left }
  turn = Turn { after: nap.play_turn(before, blows), before, blows }
  text = recount(four, dreaming, turn)
  expect referee.loss_told(text, "bob") == before[1].dreams / 2
}

test "a whale that was already awake isn't mentioned" {
  var blows = [nap.no_bubbles; 4]
  blows[0] = Blow { bubbles: 1, side: :right }
  text = recount(four, dreaming, turn_from([5, 1, 3, 5], blows))
  expect text.contains("SNORT! cy is nudged awake by ann")
  expect not text.contains("bob")
}

test "a nap ends with one whale asleep, or none" {
  one = turn_from([2, 2, 3, 2], [nap.no_bubbles; 4]).after
  expect nap_ending(four, dreaming, one)
    == "cy is the LAST WHALE ASLEEP, and keeps all 60 dreams,\n  including one of krill."
  nobody = turn_from([2, 2, 2, 2], [nap.no_bubbles; 4]).after
  expect nap_ending(four, dreaming, nobody).starts_with("Nobody is left asleep")
}

test "whales that tie share a place" {
  expect dawn(four, [9, 120, 30, 120]).lines()[2..] == [
    "  1. 120  bob",
    "  1. 120  Moby",
    "  3.  30  cy",
    "  4.   9  ann",
    "bob and Moby share the night, and the smug look at breakfast.",
  ]
  expect dawn(four, [1, 2, 4, 3]).contains("cy wins the night")
}

test "dawn lists every whale once, beside its own total, best first" (totals: [u16; 4]) {
  rows = dawn(four, totals.map(total => Int(total))).lines()[2..6].map(row => row.words().list())
  shown = rows.map(words => words[1].to_int() else panic("{words[1]} isn't a total"))
  expect shown.reversed().is_sorted()
  for seat, name in four {
    row = rows.find_where(words => words[2] == name) else panic("{name} is missing")
    expect shown[row] == totals[seat]
  }
}

test "a fine of nothing, or of one dream, is told in good English" {
  // Ann has 6 dreams, and bob, who has woken, has 3.
  var blows = [nap.no_bubbles; 4]
  blows[2] = Blow { bubbles: 4, side: :left }
  turn = turn_from([6, 6, 6, 6], blows)
  whales = [turn.before[0], turn.after[1], turn.after[2], turn.after[3]]
  expect betrayals(four, whales, [1, 0, none, none]).lines() == [
    "",
    "BETRAYAL! ann breaks a truce with bob, and pays 1 dream.",
    "BETRAYAL! bob breaks a truce with ann, and pays nothing.",
  ]
}

expect most_treacherous(four, [0, 0, 0, 0]) == ""
expect most_treacherous(four, [1, 0, 2, 0]) == "\nMost treacherous: cy (2 betrayals)."
expect most_treacherous(four, [1, 1, 0, 1]) == "\nMost treacherous: ann, bob and Moby (1 betrayal)."

fn won_in(turns: [Int?]) -> List<Bet?> { turns.map(turn => Bet { on: 3, turn: try turn }) }

expect called_it(four, won_in([none, none, none, none])) == ""
expect called_it(four, won_in([none, 2, none, none])) == "\nCalled it: bob (turn 2)."

expect called_it(four, won_in([10, 2, 4, none]))
  == "\nCalled it: ann (turn 10), bob (turn 2) and cy (turn 4)."
