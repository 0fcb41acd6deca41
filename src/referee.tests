// Follows a night as a watcher could, from the printed text and the rules in README.md. It shares
// no code with the game, so keep it that way.

const dreams_by_depth = [40, 20, 12, 8, 6, 5, 4, 3, 2, 1]

pub data Whale { name: Text, depth: Int, breath: Int = 5, dreams: Int = 0, banked: Int = 0 }

// `side` is "left" or "right".
pub data Choice { bubbles: Int = 0, side: Text = "left" }

// The names, depths, breath, dreams and totals that a picture ends with.
pub fn rows_under(picture: Str) -> List<List<Text>> {
  picture.lines().last_items(5).map(line => line.words().map(word => "{word}"))
}

pub fn expected_rows(whales: [Whale]) -> List<List<Text>> {
  [
    whales.map(whale => whale.name),
    ["depth"] + whales.map(whale => "{max(whale.depth, 0)}"),
    ["breath"] + whales.map(whale => {
      if whale.depth > 0 { "O".repeat(whale.breath).pad_end(5, '.') } else { "awake" }
    }),
    ["dreams"] + whales.map(whale => "{whale.dreams}"),
    ["total"] + whales.map(whale => "{whale.banked + whale.dreams}"),
  ]
}

// Takes the depths from a nap's first picture, and the rest from how the last nap ended, if any
// did.
pub fn begin_nap(picture: Str, earlier: [Whale]) -> List<Whale> {
  rows = rows_under(picture)
  List.filled_by(rows[0].size, seat => {
    depth = rows[1][seat + 1].to_int() else panic("there's no depth in {picture}")
    was = earlier.get(seat) else return Whale { name: rows[0][seat], depth }
    Whale { name: was.name, depth, banked: was.banked + was.dreams }
  })
}

// The seats of the whales that are asleep.
pub fn sleepers(whales: [Whale]) -> List<Int> {
  List.filled_by(whales.size, seat => seat).filter(seat => whales[seat].depth > 0)
}

// What a turn's story says that this whale chose.
pub fn revealed(story: Str, name: Str) -> Choice {
  for line in story.lines() {
    words = line.words().list()
    if words == [name, "drifts"] { return Choice {} }
    if words is [who, "blows", count, _, side, ..] and who == name {
      return Choice { bubbles: count.to_int() else panic("{line}"), side: side.trim_suffix(",") }
    }
  }

  panic("{name} isn't in {story}")
}

// Plays the choices a bubble at a time, and checks that the story names each one's target.
pub fn play_turn(edit whales: List<Whale>, story: Str) {
  ring = sleepers(whales)
  for place, seat in ring {
    choice = revealed(story, whales[seat].name)
    target = ring[(place + if choice.side == "left" { -1 } else { 1 }).floor_mod(ring.size)]
    whales[seat].depth -= 1
    for _ in 0..choice.bubbles {
      whales[seat].breath -= 1
      whales[seat].depth += 1
      whales[target].depth -= 1
    }

    expect whales[seat].breath >= 0
    expect choice.bubbles == 0 or story.lines().any(line => {
      line.starts_with("  {whales[seat].name} ") and line.ends_with("beneath {whales[target].name}")
    })
  }

  for seat in ring {
    edit whale = whales[seat]
    expect story.contains("SNORT! {whale.name} ") == (whale.depth <= 0)
    if whale.depth > 0 {
      whale.dreams += dreams_by_depth[whale.depth - 1]
    } else {
      kept = (whale.dreams + 1) / 2
      expect loss_told(story, whale.name) == whale.dreams - kept
      whale.dreams = kept
    }
  }
}

// How many dreams a turn's story says that this whale lost, or none if that isn't good English.
pub fn loss_told(story: Str, name: Str) -> Int? {
  line = try story.lines().first_where(each => each.starts_with("SNORT! {name} "))
  loss = try line.cut('(').1
  if loss == "no dreams lost)" { return 0 }
  if loss == "-1 dream)" { return 1 }
  count = try (try (try loss.strip_prefix("-")).strip_suffix(" dreams)")).to_int()
  if count >= 2 { count } else { none }
}
